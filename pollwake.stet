// Decides, for each source of events, whether its worker should poll, be woken for a batch of
// events, or be woken at once.
//
// The caller reports what happens, and each report returns what to do next. The package never reads
// a clock, sleeps or wakes anything itself. All times are in nanoseconds.

pub module

must only panic explicitly

import ./core/source { Source }

pub type WorkerAction = source.WorkerAction
pub type WakerAction = source.WakerAction

// Stands for a source. Use it only with the Governor that it came from.
pub type SourceId { index: Size }
SourceId is Equal

// Governs any number of sources, each of which has one worker.
pub type Governor { sources: List<Source> = [] }

pub fn Governor.new() -> Governor { Governor {} }

// Adds a source, whose worker may start either asleep or polling.
pub fn Governor.add_source(edit self) -> SourceId {
  claim @has(result) and not (old self).has(result)

  @sources.push(Source.new())
  SourceId { index: @sources.size - 1 }
}

pub fn Governor.has(self, id: SourceId) -> Bool { id.index < @sources.size }

// Reports that an event has been put where the worker's next poll will find it.
pub fn Governor.arrived(edit self, id: SourceId) -> WakerAction {
  require @has(id)

  @sources[id.index].arrived()
}

// Reports how many events the worker's poll found, which is 0 for an empty poll.
pub fn Governor.polled(edit self, id: SourceId, found: Size) -> WorkerAction {
  require @has(id)

  edit polled = @sources[id.index]
  if found > 0 {
    polled.found_events()
    return :poll_again
  }

  polled.wind_down()
}
