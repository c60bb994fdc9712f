// Decides, for each source of events, whether its worker should poll, be woken for a batch of
// events, or be woken at once.
//
// The caller reports what happens, and each report returns what to do next. The package never reads
// a clock, sleeps or wakes anything itself. All times are in nanoseconds.

pub module

must only panic explicitly

import ./core/allowance { Allowance }
import ./core/worker { Worker }
import ./core/tuning
import ./core/units

pub type Instant = units.Instant
pub type Span = units.Span
pub type Period = allowance.Period
pub type Count = units.Count
pub type Limits = tuning.Limits
pub type Estimates = tuning.Estimates
pub type Tuning = tuning.Tuning
pub type Mode = tuning.Mode
pub type WorkerAction = worker.WorkerAction
pub type WakerAction = worker.WakerAction

pub const microsecond = 1000
pub const millisecond = 1_000_000

// Stands for a source. Use it only with the Governor that it came from.
pub type SourceId { internal readonly index: Size }
SourceId is Equal

// Governs any number of sources, each of which has one worker.
pub type Governor {
  internal readonly workers: List<Worker> = [],
  internal readonly allowance: Allowance,
}
  claim @allowance.accounts.size == @workers.size

// Grants the sources at most `spin_allowance` of spinning between them in each `period`. The
// allowance may be longer than the period, if several workers can spin at once.
pub fn Governor.new(spin_allowance: Span, period: Period) -> Governor {
  Governor { allowance: Allowance.new(spin_allowance, period) }
}

// Adds a source, whose worker may start either asleep or polling.
pub fn Governor.add_source(edit self, limits: Limits) -> SourceId {
  claim @has(result) and not (old self).has(result)

  @workers.push(Worker.new(limits))
  @allowance.add_worker()
  SourceId { index: @workers.size - 1 }
}

pub fn Governor.has(self, id: SourceId) -> Bool { id.index < @workers.size }

// Reports events that have been put where the worker's next poll will find them. Their delay is
// counted from `at`, which is when the oldest of them arrived.
//
// Arrivals have to be reported from each `:last_check` until the worker is told to keep polling,
// and before its first poll. At other times it's optional.
pub fn Governor.arrived(edit self, id: SourceId, at: Instant, count: Count = 1) -> WakerAction {
  require @has(id)

  claim never allocates

  @workers[id.index].arrived(at, count)
}

// Reports that the timer for a `:gather` has fired, and is no longer set. One that's early or out
// of date is harmless, and has to be reported too, since the answer may be to set it again.
pub fn Governor.timer_fired(edit self, id: SourceId, now: Instant) -> WakerAction {
  require @has(id)

  claim never allocates

  @workers[id.index].timer_fired(now)
}

// Reports how many events the worker's poll found, which is 0 for an empty poll.
pub fn Governor.polled(edit self, id: SourceId, now: Instant, found: Size) -> WorkerAction {
  require @has(id)

  claim (result is :poll_again) == (found > 0)
  claim if result is :spin(deadline) { deadline > now }
  claim never allocates

  edit polled = @workers[id.index]
  if found > 0 {
    polled.found_events(now, found)
    return :poll_again
  }

  polled.found_nothing(now, edit @allowance, id.index)
}

// Reports how long a wake-up took, from when it was ordered until the worker ran. This is only a
// measurement, so either side can report it, at any time. It only counts from the next batch.
pub fn Governor.woke(edit self, id: SourceId, cost: Span) {
  require @has(id)

  claim never allocates

  @workers[id.index].woke(cost)
}

// Returns what has been learned of a source.
pub fn Governor.estimates(self, id: SourceId) -> Estimates {
  require @has(id)

  @workers[id.index].estimates()
}

// Returns what a source's traffic calls for now.
pub fn Governor.tuning(self, id: SourceId) -> Tuning {
  require @has(id)

  @workers[id.index].tuning()
}

// Returns how much spinning can still be granted in the period that `now` is in.
pub fn Governor.allowance_left(self, now: Instant) -> Span { @allowance.left_at(now) }
