// Checks a worker that serves many sources. The helpers here take times in microseconds.
import pollwake {
  Estimates, Found, Governor, Limits, MemberId, MemberLimits, Percent, WakerAction, WorkerAction,
  WorkerId,
}
import sim
import tasks

const us = pollwake.microsecond
const usual = MemberLimits { delay_limit: 200 * us }
const tight = MemberLimits { delay_limit: 30 * us }

// An event loop with three sources. B has a tight limit, and C a small batch.
type Server { governor: Governor, worker: WorkerId, a: MemberId, b: MemberId, c: MemberId }

fn Server.new(
  a_limits: MemberLimits = usual,
  b_limits: MemberLimits = tight,
  allowance: Int = 10_000,
  waking_percent: Percent? = none,
) -> Server {
  var governor = Governor.new(spin_allowance: allowance * us, period: 10_000 * us)
  worker = if waking_percent is some(percent) {
    governor.add_worker(percent)
  } else {
    governor.add_worker()
  }

  a = governor.add_member(worker, a_limits)
  b = governor.add_member(worker, b_limits)
  c = governor.add_member(worker, MemberLimits { ..usual, max_batch: 3 })
  Server { governor, worker, a, b, c }
}

fn Server.add(edit self) -> MemberId { @governor.add_member(@worker, usual) }

// Reports a round that found one event for each item.
fn Server.round(edit self, now: Int, members: [MemberId] = []) -> WorkerAction {
  @governor.worker_polled(@worker, now * us, members.map(member => Found { member, count: 1 }))
}

fn Server.arrive(edit self, member: MemberId, at: Int, count: Int = 1) -> WakerAction {
  @governor.member_arrived(member, at * us, count)
}

fn Server.timer(edit self, now: Int) -> WakerAction {
  @governor.worker_timer_fired(@worker, now * us)
}

fn until(deadline: Int) -> WakerAction { :gather(deadline * us) }

fn Server.woke(edit self, cost: Int) { @governor.worker_woke(@worker, cost * us) }

// Reports wake-ups of 5 us, and then 32 rounds that find an event from A and B in turn.
fn Server.train(edit self, gap: Int = 10) {
  for _ in 0..15 { @woke(5) }
  for n in 0..32 {
    expect @round(n * gap, [if n % 2 == 0 { @a } else { @b }]) == :poll_again
  }
}

// Reports empty rounds from `start` on, until the worker is asleep.
fn Server.settle(edit self, start: Int) {
  var now = start, action = @round(start)
  while action is :spin(deadline) {
    now = deadline / us
    action = @round(now)
  }

  expect action == :last_check
  expect @round(now) == :sleep
}

fn trained(a_limits: MemberLimits = usual, b_limits: MemberLimits = tight) -> Server {
  var server = Server.new(a_limits, b_limits)
  server.train()
  server.settle(310)
  server
}

test "a worker learns from all its sources together, and each source from its own events" {
  Server { governor, worker, a, b, c } = trained()
  expect governor.worker_estimates(worker)
    == Estimates { typical_gap: 10 * us, typical_wake_cost: 5 * us, slowest_wake_cost: 5 * us }
  expect governor.worker_mode(worker) == :gathered
  expect governor.typical_gap(a) == 20 * us and governor.typical_gap(b) == 20 * us
  expect governor.typical_gap(c) == 1 << 55
}

test "a worker's mode follows its own waking percent" {
  var server = Server.new(waking_percent: 50)
  server.train()
  expect server.governor.worker_mode(server.worker) == :immediate
}

test "a round is one poll of its total, even if it lists a source twice" {
  var server = Server.new()
  for n in 0..=8 {
    _ = server.round(n * 12, [server.a, server.b, server.a, server.a])
  }

  expect server.governor.worker_estimates(server.worker).typical_gap == 3 * us
  expect server.governor.typical_gap(server.a) == 4 * us
    and server.governor.typical_gap(server.b) == 12 * us
}

test "a round that lists only sources that gave nothing is empty" {
  var server = Server.new()
  nothing = [Found { member: server.a, count: 0 }, Found { member: server.b, count: 0 }]
  expect server.governor.worker_polled(server.worker, 0, nothing) == :last_check
  expect server.governor.worker_polled(server.worker, 0, nothing) == :sleep
}

test "a worker has the same share as a source that has its own, however many it serves" {
  var server = Server.new(allowance: 8)
  for _ in 0..1000 { _ = server.add() }
  _ = server.governor.add_source(Limits { delay_limit: 200 * us })
  server.train(gap: 1)

  // Beyond its half, it can only borrow the little that has been released by now.
  expect server.round(31) == :spin(35 * us + 12)
}

test "a batch is due at the earliest of its events' deadlines" {
  var server = trained()
  expect server.arrive(server.a, 1000) == until(1080)
  expect server.arrive(server.b, 1010) == until(1035)
  expect server.arrive(server.a, 1020) == until(1035)
  expect server.timer(1034) == until(1035)
  expect server.timer(1035) == :wake
  expect server.arrive(server.c, 1036) == :nothing
}

test "an event isn't held if the worker's gap exceeds its source's slack" {
  (limit, answer) = each((15, until(1020)), (14, WakerAction.wake))
  var server = trained(b_limits: MemberLimits { delay_limit: limit * us })
  expect server.arrive(server.a, 1000) == until(1080)
  expect server.arrive(server.b, 1010) == answer
}

test "all the sources' events fill one batch" {
  var server = trained()
  for n, member in [server.a, server.c, server.a, server.c] {
    expect server.arrive(member, 1000 + n) == until(1080)
  }

  expect server.arrive(server.a, 1004) == :wake
}

test "a source's own largest batch wakes the worker, and starts afresh with each batch" {
  var server = trained()
  for start in [1000, 2000] {
    expect server.arrive(server.c, start) == until(start + 80)
    expect server.arrive(server.c, start + 1) == until(start + 80)
    expect server.arrive(server.c, start + 2) == :wake
    expect server.round(start + 7, [server.c, server.c, server.c]) == :poll_again
    server.settle(start + 7)
  }
}

test "a source is held for at most twice the time that its largest batch should take to fill" {
  var server = trained(a_limits: MemberLimits { ..usual, max_batch: 2 })
  expect server.arrive(server.a, 1000) == until(1040)
}

test "a batch keeps the wake-up costs that it began with, for sources that join it later" {
  var server = trained()
  expect server.arrive(server.a, 1000) == until(1080)
  server.woke(20)
  expect server.arrive(server.b, 1010) == until(1035)
}

test "a cost that's reported before a batch begins counts for all its sources" {
  var server = trained()
  server.woke(20)
  expect server.arrive(server.a, 1000) == until(1080)
  expect server.arrive(server.b, 1010) == until(1020)
}

test "an event that's reported late is held from its own time" {
  var server = trained()
  expect server.arrive(server.a, 1000) == until(1080)
  expect server.arrive(server.b, 990) == until(1015)
}

test "an arrival on a source that has just joined cancels the last check" {
  var server = Server.new()
  server.train()
  expect server.round(310) == :last_check
  d = server.add()
  expect server.arrive(d, 311) == :nothing
  expect server.round(312) == :last_check
  expect server.round(313, [d]) == :poll_again
  expect server.round(314) == :last_check
  expect server.round(315) == :sleep
}

test "a source that joins during the last check doesn't cancel it, and can wake the worker" {
  var server = Server.new()
  expect server.round(0) == :last_check
  d = server.add()
  expect server.round(1) == :sleep
  expect server.arrive(d, 2) == :wake
}

test "a worker with many idle sources spins, and is woken at once unless it was refused" {
  (allowance, answer) = each((10_000, WakerAction.wake), (5, until(125)))
  var server = Server.new(allowance: allowance)
  for _ in 0..1000 { _ = server.add() }
  server.train(gap: 1)
  expect server.round(31) == :spin(36 * us)
  expect server.round(33, [server.a]) == :poll_again
  server.settle(33)
  expect server.arrive(server.b, 100) == answer
}

test "a source's late reports don't hide its events after the worker's next sleep" {
  var server = Server.new()
  expect server.round(0, List.filled(100, server.a)) == :poll_again
  expect server.arrive(server.a, 0, count: 100) == :nothing
  server.settle(0)
  for n in 1..=8 { _ = server.round(n, [server.a]) }
  expect server.governor.typical_gap(server.a) == us
}

test "a source's longest limit and largest batch don't overflow, even as the clock ends" {
  var server = trained()
  d = server.governor.add_member(server.worker, MemberLimits { delay_limit: 1 << 55 })
  expect server.governor.member_arrived(d, (1 << 62) - 1) == :gather(1 << 62)
  expect server.governor.member_arrived(d, 1 << 62, count: each(1, 1 << 56)) == :wake
}

test "a batch keeps its deadline and count when a source closes, and ignores its later arrivals" {
  var server = trained()
  expect server.arrive(server.a, 1000) == until(1080)
  expect server.arrive(server.b, 1010) == until(1035)
  server.governor.close(server.b)
  d = server.add()
  expect server.arrive(server.b, 1011, count: 5) == :nothing
  expect server.arrive(d, 1012) == until(1035)
  expect server.arrive(d, 1013) == until(1035)
  expect server.arrive(d, 1014) == :wake
  expect server.round(1019, [server.b]) == :poll_again
}

test "an arrival for a closed source doesn't cancel the last check" {
  var server = Server.new()
  server.governor.close(server.a)
  expect server.round(0) == :last_check
  expect server.arrive(server.a, 0) == :nothing
  expect server.round(0) == :sleep
}

test "a closed source's id doesn't stand for the one that takes its place" {
  var server = Server.new()
  server.governor.close(server.a)
  d = server.add()
  server.governor.close(server.a)
  for n in 0..=8 { _ = server.round(n, [server.a]) }
  expect d != server.a and server.governor.is_open(d) and not server.governor.is_open(server.a)
  expect server.governor.worker_estimates(server.worker).typical_gap == us
  expect server.governor.typical_gap(d) == 1 << 55 and server.governor.typical_gap(server.a) is none
}

test "adding and closing a source a million times takes no more memory" {
  set_time_limit(120s)
  var server = trained()
  server.governor.close(server.add())
  allocated = sim.bytes_allocated(() => {
    for _ in 0..1_000_000 { server.governor.close(server.add()) }
  })

  expect allocated == 0
}

// Growing a list would take time in proportion to its size.
test "closing allocates nothing, however many sources close in a row" {
  var server = Server.new()
  members = List.filled_by(1000, _ => server.add())
  expect sim.bytes_allocated(() => {
    for member in members { server.governor.close(member) }
  }) == 0
}

test "one worker's sources reuse the memory that another's have left" {
  var server = Server.new()
  other = server.governor.add_worker()
  var members = List.filled_by(1000, _ => server.add())
  for member in members { server.governor.close(member) }
  allocated = sim.bytes_allocated(() => {
    for edit member in members { member = server.governor.add_member(other, usual) }
  })

  expect allocated == 0
}

// Whether reporting this round panics.
fn Server.rejects(self, round: [Found]) -> Bool {
  sim.allow_panics(1)
  tasks.isolated(() => {
    var governor = copy @governor
    _ = governor.worker_polled(@worker, 0, round)
    false
  }) catch _ {
    true
  }
}

test "a round can't list another worker's source, even if it's closed or gave nothing" {
  var server = Server.new()
  stranger = server.governor.add_member(server.governor.add_worker(), usual)
  if each(false, true) { server.governor.close(stranger) }
  expect not server.rejects([Found { member: server.a, count: 1 }])
  expect server.rejects([
    Found { member: server.a, count: 1 },
    Found { member: stranger, count: each(0, 1) },
  ])
}

test "a round's total has the range of one poll's count" {
  server = Server.new()
  most = Found { member: server.a, count: 1 << 56 }
  expect not server.rejects([most])
  expect server.rejects([most, Found { member: server.b, count: 1 }])
}
