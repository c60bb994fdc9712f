// Decides, for each source of events, whether its worker should poll, be woken for a batch of
// events, or be woken at once. A source either has a worker to itself, or is one of the members
// that share a worker.
//
// The caller reports what happens, and each report returns what to do next. The package never reads
// a clock, sleeps or wakes anything itself. All times are in nanoseconds.

pub module

must only panic explicitly

import ./core/allowance { Allowance }
import ./core/member { Member }
import ./core/roster { Key, Roster }
import ./core/tuning { default_waking_percent }
import ./core/units
import ./core/worker { Worker }

pub type Instant = units.Instant
pub type Span = units.Span
pub type Period = allowance.Period
pub type Tick = units.Tick
pub type Count = units.Count
pub type Percent = tuning.Percent
pub type Limits = tuning.Limits
pub type MemberLimits = tuning.MemberLimits
pub type Estimates = tuning.Estimates
pub type Tuning = tuning.Tuning
pub type Mode = tuning.Mode
pub type WorkerAction = worker.WorkerAction
pub type WakerAction = worker.WakerAction

pub const microsecond = 1000
pub const millisecond = 1_000_000

// Stands for a source that has a worker to itself. Use an id only with the Governor that it came
// from.
pub type SourceId { internal readonly index: Size }
SourceId is Equal

// Stands for a worker that sources can share.
pub type WorkerId { internal readonly index: Size }
WorkerId is Equal

// Stands for one of the sources that share a worker.
pub type MemberId { pub readonly worker: WorkerId, internal readonly key: Key }
MemberId is Equal

// How many events a member gave in a round.
pub data Found { member: MemberId, count: Size }

// Governs any number of workers, and the sources that they serve.
pub type Governor {
  internal readonly workers: List<Worker> = [],
  internal readonly members: Roster = Roster.new(),
  internal readonly allowance: Allowance,
  internal readonly timer_tick: Tick,
}
  claim @allowance.accounts.size == @workers.size
  claim every worker in @workers { worker.tick == @timer_tick }
  claim every key: Key {
    if @members.get(key) is some(open) {
      open.worker < @workers.size and open.fits(@workers[open.worker])
    }
  }

// Grants the workers at most `spin_allowance` of spinning between them in each `period`. The
// allowance may be longer than the period, if several workers can spin at once.
//
// Every `:gather` deadline is a multiple of `timer_tick`. It's rounded up, unless that would
// overrun an event's delay limit or the clock, and then it's rounded down.
pub fn Governor.new(spin_allowance: Span, period: Period, timer_tick: Tick = 1) -> Governor {
  Governor { allowance: Allowance.new(spin_allowance, period), timer_tick }
}

// Adds a source with a worker to itself, which may start either asleep or polling.
pub fn Governor.add_source(edit self, limits: Limits) -> SourceId {
  claim @has(result) and not (old self).has(result)

  @workers.push(Worker.new(limits, @timer_tick))
  @allowance.add_worker()
  SourceId { index: @workers.size - 1 }
}

pub fn Governor.has(self, id: SourceId) -> Bool {
  id.index < @workers.size and not @workers[id.index].is_shared
}

// Reports events that have been put where the worker's next poll will find them. Their delay is
// counted from `at`, which is when the oldest of them arrived.
//
// Arrivals have to be reported from each `:last_check` until the worker is told to keep polling,
// and before its first poll. At other times it's optional.
pub fn Governor.arrived(edit self, id: SourceId, at: Instant, count: Count = 1) -> WakerAction {
  require @has(id)

  claim never allocates

  @workers[id.index].arrived(at, count)
}

// Reports that the timer for a `:gather` has fired, and is no longer set. One that's early or out
// of date is harmless, and has to be reported too, since the answer may be to set it again.
pub fn Governor.timer_fired(edit self, id: SourceId, now: Instant) -> WakerAction {
  require @has(id)

  claim never allocates

  @workers[id.index].timer_fired(now)
}

// Reports how many events the worker's poll found, which is 0 for an empty poll.
pub fn Governor.polled(edit self, id: SourceId, now: Instant, found: Size) -> WorkerAction {
  require @has(id)

  claim (result is :poll_again) == (found > 0)
  claim if result is :spin(deadline) { deadline > now }
  claim never allocates

  @workers[id.index].polled(now, found, edit @allowance, id.index)
}

// Reports how long a wake-up took, from when it was ordered until the worker ran. This is only a
// measurement, so either side can report it, at any time. It only counts from the next batch.
pub fn Governor.woke(edit self, id: SourceId, cost: Span) {
  require @has(id)

  claim never allocates

  @workers[id.index].woke(cost)
}

// Returns what has been learned of a source.
pub fn Governor.estimates(self, id: SourceId) -> Estimates {
  require @has(id)

  @workers[id.index].estimates()
}

// Returns what a source's traffic calls for now.
pub fn Governor.tuning(self, id: SourceId) -> Tuning {
  require @has(id)

  @workers[id.index].tuning()
}

// Returns how much spinning can still be granted in the period that `now` is in.
pub fn Governor.allowance_left(self, now: Instant) -> Span { @allowance.left_at(now) }

// Adds a worker that sources can share, which may start either asleep or polling. It has one share
// of the allowance, however many members it has. `waking_percent` is as in `Limits`.
pub fn Governor.add_worker(
  edit self,
  waking_percent: Percent = default_waking_percent,
) -> WorkerId {
  claim @has_worker(result) and not (old self).has_worker(result)

  @workers.push(Worker.new_shared(waking_percent, @timer_tick))
  @allowance.add_worker()
  WorkerId { index: @workers.size - 1 }
}

pub fn Governor.has_worker(self, id: WorkerId) -> Bool {
  id.index < @workers.size and @workers[id.index].is_shared
}

// Adds a source to a shared worker, at any time. The worker's next round has to poll it.
pub fn Governor.add_member(edit self, id: WorkerId, limits: MemberLimits) -> MemberId {
  require @has_worker(id)

  claim @is_open(result) and not (old self).is_open(result) and result.worker == id

  MemberId { worker: id, key: @members.add(Member.new(id.index, limits)) }
}

// Closes a member, if it's still open. Events that were already reported for it stay in the batch.
pub fn Governor.close(edit self, id: MemberId) {
  claim not @is_open(id)
  claim never allocates

  if @is_open(id) { @members.remove(id.key) }
}

pub fn Governor.is_open(self, id: MemberId) -> Bool { find(@members, id) is not none }

// Reports events for a member, as `arrived` does. The answer is about its worker, and that worker's
// one timer. For a closed member it's `:nothing`.
//
// A new member's arrivals have to be reported from the start, including any events that it already
// has, since a last check that was made before it joined still counts.
pub fn Governor.member_arrived(
  edit self,
  id: MemberId,
  at: Instant,
  count: Count = 1,
) -> WakerAction {
  require @has_worker(id.worker)

  claim if not (old self).is_open(id) { result is :nothing and identical(self, old self) }
  claim never allocates

  edit reported = find(edit @members, id) else return :nothing
  reported.arrived(edit @workers[id.worker.index], at, count)
}

// Reports that a shared worker's timer has fired, as `timer_fired` does.
pub fn Governor.worker_timer_fired(edit self, id: WorkerId, now: Instant) -> WakerAction {
  require @has_worker(id)

  claim never allocates

  @workers[id.index].timer_fired(now)
}

// Reports a round, which is one poll of all a worker's members. Those that gave nothing may be left
// out. A closed member may be listed, and its events count for the worker. Listing another worker's
// member panics.
pub fn Governor.worker_polled(
  edit self,
  id: WorkerId,
  now: Instant,
  round: [Found],
) -> WorkerAction {
  require @has_worker(id)

  claim (result is :poll_again) == round.any(found => found.count > 0)
  claim if result is :spin(deadline) { deadline > now }
  claim never allocates

  total = total_of(id, round)
  learn_from_round(edit @members, id, round, now, @workers[id.index].sleeps)
  @workers[id.index].polled(now, total, edit @allowance, id.index)
}

// This checks the round too. A `require` would do that in a loop of its own, and warn every caller.
fn total_of(worker: WorkerId, round: [Found]) -> Size {
  claim (result > 0) == round.any(found => found.count > 0)
  claim every found in round { found.member.worker == worker }

  var total: Size = 0
  for found in round {
    if found.member.worker != worker { panic("a round lists another worker's source") }
    total = Size.of(total + found.count) else panic("a round found more than 2^56 events")
  }

  total
}

fn learn_from_round(
  edit members: Roster,
  worker: WorkerId,
  round: [Found],
  now: Instant,
  sleeps: Int,
) {
  proved require every found in round { found.member.worker == worker }

  claim only_learned(old members, members, worker, sleeps)
  claim members.revives_nothing(old members)

  for found in round {
    if edit find(edit members, found.member) is some(listed) { listed.add_to_round(found.count) }
  }

  for found in round {
    if edit find(edit members, found.member) is some(listed) { listed.finish_round(now, sleeps) }
  }
}

// All the members are still there with their limits. At most, this worker's have caught up with it.
spec fn only_learned(before: Roster, after: Roster, worker: WorkerId, sleeps: Int) -> Bool {
  every key: Key {
    match (before.get(key), after.get(key)) {
      (none, none) => true
      (some(was), some(now)) => now.worker == was.worker
        and now.limits == was.limits
        and now.part_in(now.sleeps_seen) == was.part_in(now.sleeps_seen)
        and (now.sleeps_seen == was.sleeps_seen
          or (now.worker == worker.index and now.sleeps_seen == sleeps))
      else => false
    }
  }
}

// Returns the member, unless it's closed. Another Governor's id may have the key of a member here,
// so the worker has to match too.
fn find(members: Roster, id: MemberId) -> edit Member? {
  edit keyed = try members.get(id.key)
  if keyed.worker == id.worker.index { keyed } else { none }
}

// Reports how long a shared worker's wake-up took, as `woke` does.
pub fn Governor.worker_woke(edit self, id: WorkerId, cost: Span) {
  require @has_worker(id)

  claim never allocates

  @workers[id.index].woke(cost)
}

// Returns what has been learned of a shared worker, from all its members' events together.
pub fn Governor.worker_estimates(self, id: WorkerId) -> Estimates {
  require @has_worker(id)

  @workers[id.index].estimates()
}

// Returns what a shared worker's traffic calls for now, before any member's limits are applied.
pub fn Governor.worker_mode(self, id: WorkerId) -> Mode {
  require @has_worker(id)

  @workers[id.index].tuning().mode()
}

// Returns what has been learned of a member's own gaps, or none if it's closed.
pub fn Governor.typical_gap(self, id: MemberId) -> Span? {
  (try find(@members, id)).traffic.typical_gap()
}
