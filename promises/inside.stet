// All that the promises read from inside a Governor to judge its answers, since no call returns it.
// That's what the caller knows from setting it up, and how long a shared worker is tuned to spin.
part of proved

// A worker's position, in the order that they were added.
fn AnyWorker.index(self) -> Size {
  match self {
    :lone(id) => id.index
    :shared(id) => id.index
  }
}

fn timer_tick(governor: Governor) -> Tick { governor.timer_tick }

fn open_member(governor: Governor, id: MemberId) -> Member {
  governor.members.get(id.key) else panic("the member is open")
}

fn delay_limit(governor: Governor, source: Source) -> Span {
  match source {
    :lone(id) => governor.workers[id.index].limits.delay_limit
    :member(id) => open_member(governor, id).limits.delay_limit
  }
}

// How long a worker's traffic calls for it to spin.
fn spin_time(governor: Governor, worker: AnyWorker) -> Int {
  match worker {
    :lone(id) => governor.tuning(id).spin
    :shared(id) => governor.workers[id.index].tuning().spin
  }
}
