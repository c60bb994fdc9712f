// Checks deadlines for a timer that only fires on its ticks. The helpers take times in
// microseconds.
import pollwake {
  Found, Governor, Limits, MemberId, MemberLimits, SourceId, Tuning, WakerAction, WorkerAction,
  WorkerId,
}
import sim
import tasks

const us = pollwake.microsecond
const period = 10_000 * us
const usual_tick = 50 * us
const usual = MemberLimits { delay_limit: 1000 * us }
const last_instant = 1 << 62

fn until(deadline: Int) -> WakerAction { :gather(deadline * us) }

// A source with a worker to itself.
type Lone { governor: Governor, id: SourceId }

fn Lone.new(tick: Int? = usual_tick, limit: Int = 1000 * us, allowance: Int = period) -> Lone {
  var governor = match tick {
    some(timer_tick) => Governor.new(allowance, period, timer_tick)
    none => Governor.new(allowance, period)
  }

  id = governor.add_source(Limits { delay_limit: limit })
  Lone { governor, id }
}

fn Lone.arrive(edit self, at: Int) -> WakerAction { @governor.arrived(@id, at * us) }

fn Lone.timer(edit self, now: Int) -> WakerAction { @governor.timer_fired(@id, now * us) }

fn Lone.poll(edit self, now: Int, found: Size = 0) -> WorkerAction {
  @governor.polled(@id, now * us, found)
}

// Reports wake-ups of 5 us, and then 32 polls that each find an event.
fn Lone.train(edit self, gap: Int) {
  for _ in 0..15 { @governor.woke(@id, 5 * us) }
  for n in 0..32 { expect @poll(n * gap, found: 1) == :poll_again }
}

// Its worker is asleep, and its hold is 80 us if the limit allows.
fn trained(tick: Int? = usual_tick, limit: Int = 1000 * us) -> Lone {
  var lone = Lone.new(tick, limit)
  lone.train(gap: 10)
  expect lone.poll(310) == :last_check
  expect lone.poll(310) == :sleep
  lone
}

test "a deadline is rounded up to the next tick, unless it's on one" {
  var lone = trained()
  (at, deadline) = each((1000 * us, 1100), (1020 * us, 1100), (1020 * us + 1, 1150))
  expect lone.governor.arrived(lone.id, at) == until(deadline)
}

test "a tick can be any length, and is 1 ns by default" {
  (tick, deadline) = each((some(7 * us), 1085), (some(1), 1080), (none, 1080))
  var lone = trained(tick)
  expect lone.arrive(1000) == until(deadline)
}

test "a tuning's hold isn't rounded" {
  Lone { governor, id } = trained()
  expect governor.tuning(id) == Tuning { spin: 0, batch: 5, hold: 80 * us }
}

test "a batch goes on gathering until its rounded deadline" {
  var lone = trained()
  expect lone.arrive(1000) == until(1100)
  expect lone.timer(1080) == until(1100)
  expect lone.arrive(1090) == until(1100)
  answer = if each(false, true) { lone.timer(1100) } else { lone.arrive(1100) }
  expect answer == :wake
}

test "an event that's reported late brings the deadline forward by whole ticks" {
  var lone = trained()
  (at, deadline) = each((990, 1100), (960, 1050))
  expect lone.arrive(1000) == until(1100)
  expect lone.arrive(at) == until(deadline)
}

test "a full batch doesn't wait for a tick" {
  var lone = trained()
  for at in 1000..1004 { expect lone.arrive(at) == until(1100) }
  expect lone.arrive(1004) == :wake
}

test "an event whose hold is 0 doesn't wait for a tick" {
  var lone = Lone.new()
  expect lone.arrive(1001) == :wake
}

test "a spin's deadline isn't rounded" {
  var lone = Lone.new()
  lone.train(gap: 1)
  expect lone.poll(31) == :spin(36 * us)
}

test "a deadline is rounded for a worker that was refused its spin" {
  var lone = Lone.new(allowance: 0)
  lone.train(gap: 1)
  expect lone.poll(31) == :last_check
  expect lone.poll(31) == :sleep
  expect lone.arrive(100) == until(200)
}

test "a deadline is the tick before, if the next leaves no time to wake within the limit" {
  (limit, deadline) = each((105 * us, 1100), (105 * us - 1, 1050), (55 * us, 1050))
  var lone = trained(limit: limit)
  expect lone.arrive(1000) == until(deadline)
  expect lone.timer(deadline) == :wake
}

test "an event is woken for at once if no tick falls within its slack" {
  (at, answer) = each((1000, WakerAction.wake), (1009, WakerAction.wake), (1010, until(1050)))
  var lone = trained(limit: 45 * us)
  expect lone.arrive(at) == answer
}

test "an event that's reported late keeps its limit, though its hold ends in the same tick" {
  var lone = trained(limit: 105 * us)
  expect lone.arrive(1000) == until(1100)
  expect lone.arrive(999) == until(1050)
}

test "a late event wakes the worker if an earlier arrival shows that its deadline has passed" {
  var lone = trained(limit: 110 * us)
  (first, answer) = each((1060, WakerAction.wake), (1050, WakerAction.wake), (1049, until(1050)))
  expect lone.arrive(first) == until(1150)
  expect lone.arrive(960) == answer
}

test "a late event wakes the worker if any timer or arrival in its batch shows that" {
  var lone = trained(limit: 110 * us)
  expect lone.arrive(1010) == until(1100)
  for time in [1060, 1020] {
    answer = if each(false, true) { lone.timer(time) } else { lone.arrive(time) }
    expect answer == until(1100)
  }

  expect lone.arrive(960) == :wake
}

test "polls, and reports from before a batch began, don't show that its deadline has passed" {
  var lone = trained(limit: 110 * us)
  expect lone.arrive(1060) == until(1150)
  expect lone.poll(1070, found: 1) == :poll_again
  expect lone.poll(1070) == :last_check
  expect lone.poll(1070) == :sleep
  expect lone.timer(1150) == :nothing
  expect lone.arrive(960) == until(1050)
}

test "a batch rounds within the slack that it began with" {
  var lone = trained(limit: 105 * us)
  expect lone.arrive(1000) == until(1100)
  lone.governor.woke(lone.id, 50 * us)
  expect lone.arrive(1001) == until(1100)
}

test "no deadline is later than the clock's last tick" {
  var lone = trained()
  last_tick = last_instant - last_instant % usual_tick
  expect lone.governor.arrived(lone.id, last_tick - 1) == :gather(last_tick)
  expect lone.governor.timer_fired(lone.id, last_tick) == :wake

  lone = trained()
  expect lone.governor.arrived(lone.id, each(last_tick, last_tick + 1, last_instant)) == :wake
}

test "the longest tick doesn't overflow" {
  var lone = trained(tick: 1 << 55, limit: 1 << 55)
  (at, answer) = each(
    (0, WakerAction.wake),
    (5 * us, WakerAction.gather(1 << 55)),
    (last_instant - 1, WakerAction.gather(last_instant)),
  )

  expect lone.governor.arrived(lone.id, at) == answer
}

test "a tick that's out of range panics" {
  sim.allow_panics(1)
  tick = each(0, -1, (1 << 55) + 1)
  has_panicked = tasks.isolated(() => {
    _ = Lone.new(tick)
    false
  }) catch _ {
    true
  }

  expect has_panicked
}

// A shared worker that's asleep, after rounds that found an event from A and B in turn.
type Shared { governor: Governor, worker: WorkerId, a: MemberId, b: MemberId }

fn Shared.new(b_limits: MemberLimits, a_limits: MemberLimits = usual) -> Shared {
  var governor = Governor.new(spin_allowance: period, period: period, timer_tick: usual_tick)
  worker = governor.add_worker()
  (a, b) = (governor.add_member(worker, a_limits), governor.add_member(worker, b_limits))
  for _ in 0..15 { governor.worker_woke(worker, 5 * us) }
  for n in 0..32 {
    found = Found { member: if n % 2 == 0 { a } else { b }, count: 1 }
    expect governor.worker_polled(worker, n * 10 * us, [found]) == :poll_again
  }

  expect governor.worker_polled(worker, 310 * us, []) == :last_check
  expect governor.worker_polled(worker, 310 * us, []) == :sleep
  Shared { governor, worker, a, b }
}

fn Shared.arrive(edit self, member: MemberId, at: Int) -> WakerAction {
  @governor.member_arrived(member, at * us)
}

test "a member's deadline is rounded too, and stands when it closes" {
  var server = Shared.new(MemberLimits { ..usual, max_batch: 2 })
  expect server.arrive(server.a, 1001) == until(1100)
  expect server.arrive(server.b, 1005) == until(1050)
  server.governor.close(server.b)
  expect server.governor.worker_timer_fired(server.worker, 1049 * us) == until(1050)
  expect server.governor.worker_timer_fired(server.worker, 1050 * us) == :wake
}

test "a member's own largest batch doesn't wait for a tick" {
  var server = Shared.new(MemberLimits { ..usual, max_batch: 2 })
  expect server.arrive(server.b, 1005) == until(1050)
  expect server.arrive(server.b, 1006) == :wake
}

test "a member whose hold is 0 doesn't wait for a tick, even one within its limit" {
  var server = Shared.new(MemberLimits { delay_limit: 14 * us })
  expect server.arrive(server.a, 1001) == until(1100)
  expect server.arrive(server.b, 1049) == :wake
}

test "rounding keeps a member's own limit, in a batch that another began" {
  (limit, answer) = each((100, until(1100)), (99, until(1050)), (49, WakerAction.wake))
  var server = Shared.new(MemberLimits { delay_limit: limit * us })
  expect server.arrive(server.a, 1001) == until(1100)
  expect server.arrive(server.b, 1005) == answer
}

test "one member's arrival shows that another's deadline has passed, unless it was closed first" {
  limits = MemberLimits { delay_limit: 110 * us }
  var server = Shared.new(limits, limits)
  is_closed = each(false, true)
  if is_closed { server.governor.close(server.a) }
  expect server.arrive(server.a, 1060) == if is_closed { :nothing } else { until(1150) }
  if each(false, true) { server.governor.close(server.a) }
  expect server.arrive(server.b, 960) == if is_closed { until(1050) } else { :wake }
}

test "a member's own limit doesn't give a deadline that has passed" {
  var server = Shared.new(MemberLimits { delay_limit: 60 * us })
  expect server.arrive(server.a, 1060) == until(1150)
  expect server.arrive(server.b, 1010) == :wake
}
