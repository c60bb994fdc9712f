// Checks a worker that serves many sources.
import pollwake { Estimates, Found, MemberId, MemberLimits, WakerAction }
import sim
import ./setup { add_trained_pair, new_governor, panics, settle, train, us, usual, usual_member }

const tight = MemberLimits { delay_limit: 30 * us }
const small_batch = MemberLimits { ..usual_member, max_batch: 3 }

// With this gap, a batch has 5 events, and is held for 80 us if the limits allow.
const gap = 10 * us

// A round that found one event for each item.
fn round(members: [MemberId]) -> List<Found> { members.map(member => Found { member, count: 1 }) }

test "a worker learns from all its sources together, and each source from its own events" {
  var governor = new_governor()
  (worker, a, b) = add_trained_pair(edit governor, gap, b_limits: tight)
  c = governor.add_member(worker, small_batch)
  expect governor.worker_estimates(worker)
    == Estimates { typical_gap: 10 * us, typical_wake_cost: 5 * us, slowest_wake_cost: 5 * us }
  expect governor.worker_mode(worker) == :gathered
  expect governor.typical_gap(a) == 20 * us and governor.typical_gap(b) == 20 * us
  expect governor.typical_gap(c) == 1 << 55
}

test "a worker's mode follows its own waking percent" {
  var governor = new_governor()
  worker = governor.add_worker(waking_percent: 50)
  (a, b) = (governor.add_member(worker, usual_member), governor.add_member(worker, tight))
  train(edit governor, [:member(a), :member(b)], gap)
  expect governor.worker_mode(worker) == :immediate
}

test "a round is one poll of its total, even if it lists a source twice" {
  var governor = new_governor()
  worker = governor.add_worker()
  (a, b) = (governor.add_member(worker, usual_member), governor.add_member(worker, tight))
  for n in 0..=8 {
    _ = governor.worker_polled(worker, n * 12 * us, round([a, b, a, a]))
  }

  expect governor.worker_estimates(worker).typical_gap == 3 * us
  expect governor.typical_gap(a) == 4 * us and governor.typical_gap(b) == 12 * us
}

test "a round that lists only sources that gave nothing is empty" {
  var governor = new_governor()
  worker = governor.add_worker()
  (a, b) = (governor.add_member(worker, usual_member), governor.add_member(worker, tight))
  nothing = [Found { member: a, count: 0 }, Found { member: b, count: 0 }]
  expect governor.worker_polled(worker, 0, nothing) == :last_check
  expect governor.worker_polled(worker, 0, nothing) == :sleep
}

test "a worker has the same share as a source that has its own, however many it serves" {
  var governor = new_governor(allowance: 8 * us)
  worker = governor.add_worker()
  (a, b) = (governor.add_member(worker, usual_member), governor.add_member(worker, tight))
  for _ in 0..1000 { _ = governor.add_member(worker, usual_member) }
  _ = governor.add_source(usual)
  train(edit governor, [:member(a), :member(b)])

  // Beyond its half, it can only borrow the little that has been released by now.
  expect governor.worker_polled(worker, 31 * us, []) == :spin(35 * us + 12)
}

test "a batch is due at the earliest of its events' deadlines" {
  var governor = new_governor()
  (worker, a, b) = add_trained_pair(edit governor, gap, b_limits: tight)
  c = governor.add_member(worker, small_batch)
  expect governor.member_arrived(a, 1000 * us) == :gather(1080 * us)
  expect governor.member_arrived(b, 1010 * us) == :gather(1035 * us)
  expect governor.member_arrived(a, 1020 * us) == :gather(1035 * us)
  expect governor.worker_timer_fired(worker, 1034 * us) == :gather(1035 * us)
  expect governor.worker_timer_fired(worker, 1035 * us) == :wake
  expect governor.member_arrived(c, 1036 * us) == :nothing
}

test "an event isn't held if the worker's gap exceeds its source's slack" {
  (limit, answer) = each((15 * us, WakerAction.gather(1020 * us)), (14 * us, WakerAction.wake))
  var governor = new_governor()
  limits = MemberLimits { delay_limit: limit }
  (_, a, b) = add_trained_pair(edit governor, gap, b_limits: limits)
  expect governor.member_arrived(a, 1000 * us) == :gather(1080 * us)
  expect governor.member_arrived(b, 1010 * us) == answer
}

test "all the sources' events fill one batch" {
  var governor = new_governor()
  (worker, a, _) = add_trained_pair(edit governor, gap)
  c = governor.add_member(worker, small_batch)
  for n, member in [a, c, a, c] {
    expect governor.member_arrived(member, (1000 + n) * us) == :gather(1080 * us)
  }

  expect governor.member_arrived(a, 1004 * us) == :wake
}

test "a source's own largest batch wakes the worker, and starts afresh with each batch" {
  var governor = new_governor()
  (worker, a, _) = add_trained_pair(edit governor, gap)
  c = governor.add_member(worker, small_batch)
  for start in [1000 * us, 2000 * us] {
    expect governor.member_arrived(c, start) == :gather(start + 80 * us)
    expect governor.member_arrived(c, start + us) == :gather(start + 80 * us)
    expect governor.member_arrived(c, start + 2 * us) == :wake
    expect governor.worker_polled(worker, start + 7 * us, round([c, c, c])) == :poll_again
    settle(edit governor, :member(a), start + 7 * us)
  }
}

test "a source is held for at most twice the time that its largest batch should take to fill" {
  var governor = new_governor()
  limits = MemberLimits { ..usual_member, max_batch: 2 }
  (_, a, _) = add_trained_pair(edit governor, gap, a_limits: limits)
  expect governor.member_arrived(a, 1000 * us) == :gather(1040 * us)
}

test "a batch keeps the wake-up costs that it began with, for sources that join it later" {
  var governor = new_governor()
  (worker, a, b) = add_trained_pair(edit governor, gap, b_limits: tight)
  expect governor.member_arrived(a, 1000 * us) == :gather(1080 * us)
  governor.worker_woke(worker, 20 * us)
  expect governor.member_arrived(b, 1010 * us) == :gather(1035 * us)
}

test "a cost that's reported before a batch begins counts for all its sources" {
  var governor = new_governor()
  (worker, a, b) = add_trained_pair(edit governor, gap, b_limits: tight)
  governor.worker_woke(worker, 20 * us)
  expect governor.member_arrived(a, 1000 * us) == :gather(1080 * us)
  expect governor.member_arrived(b, 1010 * us) == :gather(1020 * us)
}

test "an event that's reported late is held from its own time" {
  var governor = new_governor()
  (_, a, b) = add_trained_pair(edit governor, gap, b_limits: tight)
  expect governor.member_arrived(a, 1000 * us) == :gather(1080 * us)
  expect governor.member_arrived(b, 990 * us) == :gather(1015 * us)
}

test "an arrival on a source that has just joined cancels the last check" {
  var governor = new_governor()
  worker = governor.add_worker()
  (a, b) = (governor.add_member(worker, usual_member), governor.add_member(worker, tight))
  train(edit governor, [:member(a), :member(b)], gap)
  expect governor.worker_polled(worker, 310 * us, []) == :last_check
  d = governor.add_member(worker, usual_member)
  expect governor.member_arrived(d, 311 * us) == :nothing
  expect governor.worker_polled(worker, 312 * us, []) == :last_check
  expect governor.worker_polled(worker, 313 * us, round([d])) == :poll_again
  expect governor.worker_polled(worker, 314 * us, []) == :last_check
  expect governor.worker_polled(worker, 315 * us, []) == :sleep
}

test "a source that joins during the last check doesn't cancel it, and can wake the worker" {
  var governor = new_governor()
  worker = governor.add_worker()
  _ = governor.add_member(worker, tight)
  expect governor.worker_polled(worker, 0, []) == :last_check
  d = governor.add_member(worker, usual_member)
  expect governor.worker_polled(worker, us, []) == :sleep
  expect governor.member_arrived(d, 2 * us) == :wake
}

test "a worker with many idle sources spins, and is woken at once unless it was refused" {
  (allowance, answer) =
    each((10_000 * us, WakerAction.wake), (5 * us, WakerAction.gather(125 * us)))
  var governor = new_governor(allowance)
  worker = governor.add_worker()
  (a, b) = (governor.add_member(worker, usual_member), governor.add_member(worker, tight))
  for _ in 0..1000 { _ = governor.add_member(worker, usual_member) }
  train(edit governor, [:member(a), :member(b)])
  expect governor.worker_polled(worker, 31 * us, []) == :spin(36 * us)
  expect governor.worker_polled(worker, 33 * us, round([a])) == :poll_again
  settle(edit governor, :member(a), 33 * us)
  expect governor.member_arrived(b, 100 * us) == answer
}

test "a source's late reports don't hide its events after the worker's next sleep" {
  var governor = new_governor()
  worker = governor.add_worker()
  a = governor.add_member(worker, usual_member)
  expect governor.worker_polled(worker, 0, round(List.filled(100, a))) == :poll_again
  expect governor.member_arrived(a, 0, count: 100) == :nothing
  settle(edit governor, :member(a), 0)
  for n in 1..=8 { _ = governor.worker_polled(worker, n * us, round([a])) }
  expect governor.typical_gap(a) == us
}

test "a source's longest limit and largest batch don't overflow, even as the clock ends" {
  var governor = new_governor()
  (worker, _, _) = add_trained_pair(edit governor, gap)
  d = governor.add_member(worker, MemberLimits { delay_limit: 1 << 55 })
  expect governor.member_arrived(d, (1 << 62) - 1) == :gather(1 << 62)
  expect governor.member_arrived(d, 1 << 62, count: each(1, 1 << 56)) == :wake
}

test "a batch keeps its deadline and count when a source closes, and ignores its later arrivals" {
  var governor = new_governor()
  (worker, a, b) = add_trained_pair(edit governor, gap, b_limits: tight)
  expect governor.member_arrived(a, 1000 * us) == :gather(1080 * us)
  expect governor.member_arrived(b, 1010 * us) == :gather(1035 * us)
  governor.close(b)
  d = governor.add_member(worker, usual_member)
  expect governor.member_arrived(b, 1011 * us, count: 5) == :nothing
  expect governor.member_arrived(d, 1012 * us) == :gather(1035 * us)
  expect governor.member_arrived(d, 1013 * us) == :gather(1035 * us)
  expect governor.member_arrived(d, 1014 * us) == :wake
  expect governor.worker_polled(worker, 1019 * us, round([b])) == :poll_again
}

test "an arrival for a closed source doesn't cancel the last check" {
  var governor = new_governor()
  worker = governor.add_worker()
  a = governor.add_member(worker, usual_member)
  _ = governor.add_member(worker, tight)
  governor.close(a)
  expect governor.worker_polled(worker, 0, []) == :last_check
  expect governor.member_arrived(a, 0) == :nothing
  expect governor.worker_polled(worker, 0, []) == :sleep
}

test "a closed source's id doesn't stand for the one that takes its place" {
  var governor = new_governor()
  worker = governor.add_worker()
  a = governor.add_member(worker, usual_member)
  _ = governor.add_member(worker, tight)
  governor.close(a)
  d = governor.add_member(worker, usual_member)
  governor.close(a)
  for n in 0..=8 { _ = governor.worker_polled(worker, n * us, round([a])) }
  expect d != a and governor.is_open(d) and not governor.is_open(a)
  expect governor.worker_estimates(worker).typical_gap == us
  expect governor.typical_gap(d) == 1 << 55 and governor.typical_gap(a) is none
}

test "adding and closing a source a million times takes no more memory" {
  set_time_limit(120s)
  var governor = new_governor()
  (worker, _, _) = add_trained_pair(edit governor, gap)
  governor.close(governor.add_member(worker, usual_member))
  allocated = sim.bytes_allocated(() => {
    for _ in 0..1_000_000 { governor.close(governor.add_member(worker, usual_member)) }
  })

  expect allocated == 0
}

// Growing a list would take time in proportion to its size.
test "closing allocates nothing, however many sources close in a row" {
  var governor = new_governor()
  worker = governor.add_worker()
  members = List.filled_by(1000, _ => governor.add_member(worker, usual_member))
  expect sim.bytes_allocated(() => {
    for member in members { governor.close(member) }
  }) == 0
}

test "one worker's sources reuse the memory that another's have left" {
  var governor = new_governor()
  worker = governor.add_worker()
  other = governor.add_worker()
  var members = List.filled_by(1000, _ => governor.add_member(worker, usual_member))
  for member in members { governor.close(member) }
  allocated = sim.bytes_allocated(() => {
    for edit member in members { member = governor.add_member(other, usual_member) }
  })

  expect allocated == 0
}

test "a round can't list another worker's source, even if it's closed or gave nothing" {
  var governor = new_governor()
  worker = governor.add_worker()
  a = governor.add_member(worker, usual_member)
  stranger = governor.add_member(governor.add_worker(), usual_member)
  if each(false, true) { governor.close(stranger) }
  own = Found { member: a, count: 1 }
  mixed = [own, Found { member: stranger, count: each(0, 1) }]
  expect not panics(governor, tried => _ = tried.worker_polled(worker, 0, [own]))
  expect panics(governor, tried => _ = tried.worker_polled(worker, 0, mixed))
}

test "a round's total has the range of one poll's count" {
  var governor = new_governor()
  worker = governor.add_worker()
  (a, b) = (governor.add_member(worker, usual_member), governor.add_member(worker, tight))
  most = Found { member: a, count: 1 << 56 }
  too_many = [most, Found { member: b, count: 1 }]
  expect not panics(governor, tried => _ = tried.worker_polled(worker, 0, [most]))
  expect panics(governor, tried => _ = tried.worker_polled(worker, 0, too_many))
}
