// Prepares Governors and workers for the tests. All times are in nanoseconds, as the package's are.
import pollwake {
  Found, Governor, Instant, Limits, MemberId, MemberLimits, Mode, SourceId, Span, Tick, WakerAction,
  WorkerAction, WorkerId,
}
import sim
import tasks

pub const us = pollwake.microsecond
pub const ms = pollwake.millisecond
pub const second = 1000 * ms

pub const wake_cost = 5 * us
pub const usual_limit = 200 * us
pub const usual = Limits { delay_limit: usual_limit }
pub const usual_member = MemberLimits { delay_limit: usual_limit }

// By default, there's enough allowance for one worker to spin all the time.
pub fn new_governor(allowance: Span = 10 * ms, period: Span = 10 * ms, tick: Tick = 1) -> Governor {
  Governor.new(allowance, period, tick)
}

// A source of either kind. Its methods make the matching call, for it or for its worker.
pub type Source = lone(SourceId) | member(MemberId)

// Adds a source that has a worker to itself, or is the only member of a shared one.
pub fn Source.add(
  edit governor: Governor,
  is_shared: Bool = false,
  delay_limit: Span = usual_limit,
) -> Source {
  if not is_shared { return :lone(governor.add_source(Limits { delay_limit })) }
  worker = governor.add_worker()
  :member(governor.add_member(worker, MemberLimits { delay_limit }))
}

pub fn Source.arrived(self, edit governor: Governor, at: Instant) -> WakerAction {
  match self {
    :lone(id) => governor.arrived(id, at)
    :member(id) => governor.member_arrived(id, at)
  }
}

pub fn Source.timer_fired(self, edit governor: Governor, now: Instant) -> WakerAction {
  match self {
    :lone(id) => governor.timer_fired(id, now)
    :member(id) => governor.worker_timer_fired(id.worker, now)
  }
}

pub fn Source.polled(self, edit governor: Governor, now: Instant, found: Size = 0) -> WorkerAction {
  match self {
    :lone(id) => governor.polled(id, now, found)
    :member(id) => governor.worker_polled(id.worker, now, [Found { member: id, count: found }])
  }
}

pub fn Source.woke(self, edit governor: Governor, cost: Span) {
  match self {
    :lone(id) => governor.woke(id, cost)
    :member(id) => governor.worker_woke(id.worker, cost)
  }
}

pub fn Source.mode(self, governor: Governor) -> Mode {
  match self {
    :lone(id) => governor.tuning(id).mode()
    :member(id) => governor.worker_mode(id.worker)
  }
}

// Trains the worker of these sources, and leaves it awake. It has 15 wake-ups, and then 32 polls
// that are `gap` apart, from 0 on. Each finds one event, from the sources in turn.
pub fn train(edit governor: Governor, sources: [Source], gap: Span = us) {
  report_wake_ups(edit governor, sources[0])
  report_events(edit governor, sources, gap)
}

// Adds a trained source whose worker is asleep, and has never spun, been refused or been woken.
pub fn add_trained(edit governor: Governor, gap: Span, limits: Limits = usual) -> SourceId {
  id = governor.add_source(limits)
  train_asleep(edit governor, [:lone(id)], gap)
  id
}

// Does the same for a shared worker with two members, whose events came from each in turn.
pub fn add_trained_pair(
  edit governor: Governor,
  gap: Span,
  a_limits: MemberLimits = usual_member,
  b_limits: MemberLimits = usual_member,
) -> (WorkerId, MemberId, MemberId) {
  worker = governor.add_worker()
  (a, b) = (governor.add_member(worker, a_limits), governor.add_member(worker, b_limits))
  train_asleep(edit governor, [:member(a), :member(b)], gap)
  (worker, a, b)
}

// The wake-ups come last, since even a busy worker doesn't spin until they've been measured.
fn train_asleep(edit governor: Governor, sources: [Source], gap: Span) {
  report_events(edit governor, sources, gap)
  fall_asleep(edit governor, sources[0], 31 * gap)
  report_wake_ups(edit governor, sources[0])
}

fn report_wake_ups(edit governor: Governor, source: Source) {
  for _ in 0..15 { source.woke(edit governor, wake_cost) }
}

fn report_events(edit governor: Governor, sources: [Source], gap: Span) {
  for n in 0..32 {
    expect sources[n % sources.size].polled(edit governor, n * gap, found: 1) == :poll_again
  }
}

// Expects the source's worker to make its last check and sleep, without any more spinning.
pub fn fall_asleep(edit governor: Governor, source: Source, now: Instant) {
  expect source.polled(edit governor, now) == :last_check
  expect source.polled(edit governor, now) == :sleep
}

// Reports empty polls from `start` on, through any spins, until the source's worker is asleep.
pub fn settle(edit governor: Governor, source: Source, start: Instant) {
  var now = start, action = source.polled(edit governor, start)
  while action is :spin(deadline) {
    now = deadline
    action = source.polled(edit governor, now)
  }

  expect action == :last_check
  expect source.polled(edit governor, now) == :sleep
}

// Whether a call panics, when it's made on a copy of the governor.
pub fn panics(governor: Governor, call: fn(edit Governor)) -> Bool {
  sim.allow_panics(1)
  tasks.isolated(() => {
    var own = copy governor
    call(edit own)
    false
  }) catch _ {
    true
  }
}
