// Checks deadlines for a timer that only fires on its ticks.
import ./setup {
  add_trained, add_trained_pair, fall_asleep, ms, new_governor, panics, train, us, usual,
  usual_member,
}
import pollwake { Governor, Limits, MemberLimits, Tuning, WakerAction }

const tick = 50 * us
const last_instant = 1 << 62

// With this gap, a batch has 5 events, and is held for 80 us if the limit allows.
const gap = 10 * us

test "a deadline is rounded up to the next tick, unless it's on one" {
  var governor = new_governor(tick: tick)
  id = add_trained(edit governor, gap)
  (at, deadline) = each((1000 * us, 1100 * us), (1020 * us, 1100 * us), (1020 * us + 1, 1150 * us))
  expect governor.arrived(id, at) == :gather(deadline)
}

test "a tick can be any length, and is 1 ns by default" {
  var (governor, deadline) = each(
    (new_governor(tick: 7 * us), 1085 * us),
    (new_governor(tick: 1), 1080 * us),
    (Governor.new(spin_allowance: 10 * ms, period: 10 * ms), 1080 * us),
  )

  id = add_trained(edit governor, gap)
  expect governor.arrived(id, 1000 * us) == :gather(deadline)
}

test "a tuning's hold isn't rounded" {
  var governor = new_governor(tick: tick)
  id = add_trained(edit governor, gap)
  expect governor.tuning(id) == Tuning { spin: 0, batch: 5, hold: 80 * us }
}

test "a batch goes on gathering until its rounded deadline" {
  var governor = new_governor(tick: tick)
  id = add_trained(edit governor, gap)
  expect governor.arrived(id, 1000 * us) == :gather(1100 * us)
  expect governor.timer_fired(id, 1080 * us) == :gather(1100 * us)
  expect governor.arrived(id, 1090 * us) == :gather(1100 * us)
  answer = if each(false, true) {
    governor.timer_fired(id, 1100 * us)
  } else {
    governor.arrived(id, 1100 * us)
  }

  expect answer == :wake
}

test "an event that's reported late brings the deadline forward by whole ticks" {
  var governor = new_governor(tick: tick)
  id = add_trained(edit governor, gap)
  (at, deadline) = each((990 * us, 1100 * us), (960 * us, 1050 * us))
  expect governor.arrived(id, 1000 * us) == :gather(1100 * us)
  expect governor.arrived(id, at) == :gather(deadline)
}

test "a full batch doesn't wait for a tick" {
  var governor = new_governor(tick: tick)
  id = add_trained(edit governor, gap)
  for at in 1000 * us..1004 * us by us { expect governor.arrived(id, at) == :gather(1100 * us) }
  expect governor.arrived(id, 1004 * us) == :wake
}

test "an event whose hold is 0 doesn't wait for a tick" {
  var governor = new_governor(tick: tick)
  id = governor.add_source(usual)
  expect governor.arrived(id, 1001 * us) == :wake
}

test "a spin's deadline isn't rounded" {
  var governor = new_governor(tick: tick)
  id = governor.add_source(usual)
  train(edit governor, [:lone(id)])
  expect governor.polled(id, 31 * us, found: 0) == :spin(36 * us)
}

test "a deadline is rounded for a worker that was refused its spin" {
  var governor = new_governor(allowance: 0, tick: tick)
  id = governor.add_source(usual)
  train(edit governor, [:lone(id)])
  fall_asleep(edit governor, :lone(id), 31 * us)
  expect governor.arrived(id, 100 * us) == :gather(200 * us)
}

test "a deadline is the tick before, if the next leaves no time to wake within the limit" {
  (limit, deadline) = each((105 * us, 1100 * us), (105 * us - 1, 1050 * us), (55 * us, 1050 * us))
  var governor = new_governor(tick: tick)
  id = add_trained(edit governor, gap, Limits { delay_limit: limit })
  expect governor.arrived(id, 1000 * us) == :gather(deadline)
  expect governor.timer_fired(id, deadline) == :wake
}

test "an event is woken for at once if no tick falls within its slack" {
  (at, answer) = each(
    (1000 * us, WakerAction.wake),
    (1009 * us, WakerAction.wake),
    (1010 * us, WakerAction.gather(1050 * us)),
  )
  var governor = new_governor(tick: tick)
  id = add_trained(edit governor, gap, Limits { delay_limit: 45 * us })
  expect governor.arrived(id, at) == answer
}

test "an event that's reported late keeps its limit, though its hold ends in the same tick" {
  var governor = new_governor(tick: tick)
  id = add_trained(edit governor, gap, Limits { delay_limit: 105 * us })
  expect governor.arrived(id, 1000 * us) == :gather(1100 * us)
  expect governor.arrived(id, 999 * us) == :gather(1050 * us)
}

test "a late event wakes the worker if an earlier arrival shows that its deadline has passed" {
  var governor = new_governor(tick: tick)
  id = add_trained(edit governor, gap, Limits { delay_limit: 110 * us })
  (first, answer) = each(
    (1060 * us, WakerAction.wake),
    (1050 * us, WakerAction.wake),
    (1049 * us, WakerAction.gather(1050 * us)),
  )
  expect governor.arrived(id, first) == :gather(1150 * us)
  expect governor.arrived(id, 960 * us) == answer
}

test "a late event wakes the worker if any timer or arrival in its batch shows that" {
  var governor = new_governor(tick: tick)
  id = add_trained(edit governor, gap, Limits { delay_limit: 110 * us })
  expect governor.arrived(id, 1010 * us) == :gather(1100 * us)
  for time in [1060 * us, 1020 * us] {
    answer = if each(false, true) {
      governor.timer_fired(id, time)
    } else {
      governor.arrived(id, time)
    }

    expect answer == :gather(1100 * us)
  }

  expect governor.arrived(id, 960 * us) == :wake
}

test "polls, and reports from before a batch began, don't show that its deadline has passed" {
  var governor = new_governor(tick: tick)
  id = add_trained(edit governor, gap, Limits { delay_limit: 110 * us })
  expect governor.arrived(id, 1060 * us) == :gather(1150 * us)
  expect governor.polled(id, 1070 * us, found: 1) == :poll_again
  fall_asleep(edit governor, :lone(id), 1070 * us)
  expect governor.timer_fired(id, 1150 * us) == :nothing
  expect governor.arrived(id, 960 * us) == :gather(1050 * us)
}

test "a batch rounds within the slack that it began with" {
  var governor = new_governor(tick: tick)
  id = add_trained(edit governor, gap, Limits { delay_limit: 105 * us })
  expect governor.arrived(id, 1000 * us) == :gather(1100 * us)
  governor.woke(id, 50 * us)
  expect governor.arrived(id, 1001 * us) == :gather(1100 * us)
}

test "no deadline is later than the clock's last tick" {
  var governor = new_governor(tick: tick)
  id = add_trained(edit governor, gap)
  last_tick = last_instant - last_instant % tick
  expect governor.arrived(id, last_tick - 1) == :gather(last_tick)
  expect governor.timer_fired(id, last_tick) == :wake

  other = add_trained(edit governor, gap)
  expect governor.arrived(other, each(last_tick, last_tick + 1, last_instant)) == :wake
}

test "the longest tick doesn't overflow" {
  var governor = new_governor(tick: 1 << 55)
  id = add_trained(edit governor, gap, Limits { delay_limit: 1 << 55 })
  (at, answer) = each(
    (0, WakerAction.wake),
    (5 * us, WakerAction.gather(1 << 55)),
    (last_instant - 1, WakerAction.gather(last_instant)),
  )

  expect governor.arrived(id, at) == answer
}

test "a tick that's out of range panics" {
  bad_tick = each(0, -1, (1 << 55) + 1)
  expect panics(new_governor(), governor => governor = Governor.new(10 * ms, 10 * ms, bad_tick))
}

test "a member's deadline is rounded too, and stands when it closes" {
  var governor = new_governor(tick: tick)
  limits = MemberLimits { ..usual_member, max_batch: 2 }
  (worker, a, b) = add_trained_pair(edit governor, gap, b_limits: limits)
  expect governor.member_arrived(a, 1001 * us) == :gather(1100 * us)
  expect governor.member_arrived(b, 1005 * us) == :gather(1050 * us)
  governor.close(b)
  expect governor.worker_timer_fired(worker, 1049 * us) == :gather(1050 * us)
  expect governor.worker_timer_fired(worker, 1050 * us) == :wake
}

test "a member's own largest batch doesn't wait for a tick" {
  var governor = new_governor(tick: tick)
  limits = MemberLimits { ..usual_member, max_batch: 2 }
  (_, _, b) = add_trained_pair(edit governor, gap, b_limits: limits)
  expect governor.member_arrived(b, 1005 * us) == :gather(1050 * us)
  expect governor.member_arrived(b, 1006 * us) == :wake
}

test "a member whose hold is 0 doesn't wait for a tick, even one within its limit" {
  var governor = new_governor(tick: tick)
  limits = MemberLimits { delay_limit: 14 * us }
  (_, a, b) = add_trained_pair(edit governor, gap, b_limits: limits)
  expect governor.member_arrived(a, 1001 * us) == :gather(1100 * us)
  expect governor.member_arrived(b, 1049 * us) == :wake
}

test "rounding keeps a member's own limit, in a batch that another began" {
  (limit, answer) = each(
    (100 * us, WakerAction.gather(1100 * us)),
    (99 * us, WakerAction.gather(1050 * us)),
    (49 * us, WakerAction.wake),
  )
  var governor = new_governor(tick: tick)
  limits = MemberLimits { delay_limit: limit }
  (_, a, b) = add_trained_pair(edit governor, gap, b_limits: limits)
  expect governor.member_arrived(a, 1001 * us) == :gather(1100 * us)
  expect governor.member_arrived(b, 1005 * us) == answer
}

test "one member's arrival shows that another's deadline has passed, unless it was closed first" {
  limits = MemberLimits { delay_limit: 110 * us }
  var governor = new_governor(tick: tick)
  (_, a, b) = add_trained_pair(edit governor, gap, limits, limits)
  is_closed = each(false, true)
  if is_closed { governor.close(a) }
  expect governor.member_arrived(a, 1060 * us)
    == if is_closed { :nothing } else { :gather(1150 * us) }
  if each(false, true) { governor.close(a) }
  expect governor.member_arrived(b, 960 * us) == if is_closed { :gather(1050 * us) } else { :wake }
}

test "a member's own limit doesn't give a deadline that has passed" {
  var governor = new_governor(tick: tick)
  limits = MemberLimits { delay_limit: 60 * us }
  (_, a, b) = add_trained_pair(edit governor, gap, b_limits: limits)
  expect governor.member_arrived(a, 1060 * us) == :gather(1150 * us)
  expect governor.member_arrived(b, 1010 * us) == :wake
}
