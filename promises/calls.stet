// The calls that the promises range over. A lone source has a worker to itself, and a member shares
// one. The functions here make the matching call for either kind, so that one promise covers both.
part of proved

pub type NewWorker = lone(Limits) | shared(Percent)
pub type AnyWorker = lone(SourceId) | shared(WorkerId)
pub type Source = lone(SourceId) | member(MemberId)
pub type Poll = single(SourceId, Size) | round(WorkerId, List<Found>)

pub type Call =
  | add_worker(NewWorker)
  | add_member(WorkerId, MemberLimits)
  | close(MemberId)
  | arrived(Source, Instant, Count)
  | timer_fired(AnyWorker, Instant)
  | polled(Poll, Instant)
  | woke(AnyWorker, Span)

fn NewWorker.waking_percent(self) -> Percent {
  match self {
    :lone(limits) => limits.waking_percent
    :shared(percent) => percent
  }
}

fn Source.worker(self) -> AnyWorker {
  match self {
    :lone(id) => :lone(id)
    :member(id) => :shared(id.worker)
  }
}

// Whether this is one of the worker's open sources.
fn Source.is_served_by(self, governor: Governor, worker: AnyWorker) -> Bool {
  @worker() == worker and (self is not :member(id) or governor.is_open(id))
}

fn Poll.worker(self) -> AnyWorker {
  match self {
    :single(id, _) => :lone(id)
    :round(id, _) => :shared(id)
  }
}

fn Poll.is_empty(self) -> Bool {
  match self {
    :single(_, found) => found == 0
    :round(_, round) => not round.any(found => found.count > 0)
  }
}

fn Call.is_report_for(self, worker: AnyWorker) -> Bool {
  match self {
    :add_worker(_) | :add_member(_, _) | :close(_) => false
    :arrived(source, _, _) => source.worker() == worker
    :timer_fired(id, _) | :woke(id, _) => id == worker
    :polled(poll, _) => poll.worker() == worker
  }
}

fn make_call(edit governor: Governor, call: Call) {
  claim governor.timer_tick == old governor.timer_tick
  claim governor.members.revives_nothing(old governor.members)
  claim every worker: AnyWorker {
    is_unaffected(old governor, governor, worker) or call.is_report_for(worker)
  }

  claim every id: MemberId {
    is_unaffected_member(old governor, governor, id)
      or call.is_report_for(:shared(id.worker))
      or call == :close(id)
  }

  claim call is :polled(_, _)
    or every worker: AnyWorker { stays_idle(old governor, governor, worker, call) }

  match call {
    :add_worker(kind) => _ = add_worker(edit governor, kind)
    :add_member(id, limits) => if governor.has_worker(id) { _ = governor.add_member(id, limits) }
    :close(id) => governor.close(id)
    :arrived(source, at, count) => if has(governor, source.worker()) {
      _ = arrived(edit governor, source, at, count)
    }
    :timer_fired(id, now) => if has(governor, id) { _ = timer_fired(edit governor, id, now) }
    :polled(poll, now) => if has(governor, poll.worker()) { _ = polled(edit governor, poll, now) }
    :woke(id, cost) => if has(governor, id) { woke(edit governor, id, cost) }
  }
}

spec fn is_unaffected(before: Governor, after: Governor, worker: AnyWorker) -> Bool {
  if has(before, worker) {
    has(after, worker) and identical(after.workers[worker.index()], before.workers[worker.index()])
  }
}

spec fn is_unaffected_member(before: Governor, after: Governor, id: MemberId) -> Bool {
  if before.is_open(id) {
    identical(after.members.get(id.key), before.members.get(id.key))
  }
}

// Only a poll starts or ends a spin, and only a poll or an arrival ends a last check.
spec fn stays_idle(before: Governor, after: Governor, worker: AnyWorker, call: Call) -> Bool {
  was = idle_phase(before, worker)
  has_arrival = call is :arrived(source, _, _) and source.is_served_by(after, worker)
  first_spin(after, worker) == first_spin(before, worker)
    and idle_phase(after, worker) == if was is some(:checking) and has_arrival { none } else { was }
}

spec fn first_spin(governor: Governor, worker: AnyWorker) -> Instant? {
  if has(governor, worker) { governor.workers[worker.index()].first_spin } else { none }
}

// The worker's phase, if it's spinning or making its last check.
spec fn idle_phase(governor: Governor, worker: AnyWorker) -> Phase? {
  if not has(governor, worker) { return none }
  phase = governor.workers[worker.index()].phase
  if phase is :spinning(_) | :checking { phase } else { none }
}

fn add_worker(edit governor: Governor, kind: NewWorker) -> AnyWorker {
  match kind {
    :lone(limits) => :lone(governor.add_source(limits))
    :shared(percent) => :shared(governor.add_worker(percent))
  }
}

// Adds a member to a shared worker. A lone source's worker has its source already.
fn join(edit governor: Governor, worker: AnyWorker, limits: MemberLimits) -> Source {
  match worker {
    :lone(id) => :lone(id)
    :shared(id) => :member(governor.add_member(id, limits))
  }
}

fn has(governor: Governor, worker: AnyWorker) -> Bool {
  match worker {
    :lone(id) => governor.has(id)
    :shared(id) => governor.has_worker(id)
  }
}

fn arrived(edit governor: Governor, source: Source, at: Instant, count: Count) -> WakerAction {
  spec index = source.worker().index()

  claim if source.is_served_by(old governor, source.worker()) {
    follows_arrival(old governor.workers[index].phase, governor.workers[index].phase, at, result)
  }

  claim if result is :gather(deadline) { is_on_tick(deadline, governor.timer_tick) }

  match source {
    :lone(id) => governor.arrived(id, at, count)
    :member(id) => governor.member_arrived(id, at, count)
  }
}

fn timer_fired(edit governor: Governor, worker: AnyWorker, now: Instant) -> WakerAction {
  match worker {
    :lone(id) => governor.timer_fired(id, now)
    :shared(id) => governor.worker_timer_fired(id, now)
  }
}

fn polled(edit governor: Governor, poll: Poll, now: Instant) -> WorkerAction {
  spec index = poll.worker().index()

  claim follows_poll(
    old governor.workers[index].phase,
    governor.workers[index].phase,
    poll.is_empty(),
    result,
  )

  match poll {
    :single(id, found) => governor.polled(id, now, found)
    :round(id, round) => governor.worker_polled(id, now, round)
  }
}

fn woke(edit governor: Governor, worker: AnyWorker, cost: Span) {
  match worker {
    :lone(id) => governor.woke(id, cost)
    :shared(id) => governor.worker_woke(id, cost)
  }
}

fn estimates(governor: Governor, worker: AnyWorker) -> Estimates {
  match worker {
    :lone(id) => governor.estimates(id)
    :shared(id) => governor.worker_estimates(id)
  }
}

fn mode(governor: Governor, worker: AnyWorker) -> Mode {
  match worker {
    :lone(id) => governor.tuning(id).mode()
    :shared(id) => governor.worker_mode(id)
  }
}
