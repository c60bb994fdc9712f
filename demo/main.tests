import random

// A clock that moves whenever it's read, so that time passes while a core spins.
locked type TickingClock { micros: Int = 0 }

TickingClock is Clock {
  fn monotonic_micros(edit self) -> Int {
    @micros += 1
    @micros
  }

  forward now, monotonic
}

// A stranded event would leave the worker waiting forever, which fails the test.
test "every event is handled, however the two cores interleave" with Clock = TickingClock {} {
  gap = each(0, 10, 60) * microsecond
  simulate(only: [], () => run(Load { events: 40, gap }))
  expect Console.print.calls[0].args.t.starts_with("40 events")
}

// Has an event for each of the chosen polls, and one more once the worker has gone to sleep.
locked type ScriptedInbox { busy_polls: List<Int>, polls: Int = 0, has_slept: Bool = false }

ScriptedInbox is Inbox {
  fn take_all(edit self) -> List<Instant> {
    @polls += 1
    if @busy_polls.has(@polls) or @has_slept { [0] } else { [] }
  }

  fn answer(edit self) -> Instant? {
    @has_slept = true
    0
  }

  fn push(edit self, _event: Instant) {}
  fn ring(edit self, _at: Instant) {}
}

// Returns how long the worker spun for after its last event. Its wake-ups cost 100 us, and its
// events have come all at once, so it's tuned to spin for 100 us.
fn final_spin(busy_polls: [Int]) -> Int {
  var governor = Governor.new(spin_allowance: millisecond, period: millisecond)
  source = governor.add_source(Limits { delay_limit: millisecond })
  for _ in 0..16 {
    _ = governor.polled(source, 0, found: 1)
    governor.woke(source, 100 * microsecond)
  }

  with Governed = take governor, Inbox = ScriptedInbox { busy_polls }, Clock = TickingClock {} {
    _ = work(source, tasks.Notify.new(), expected_events: busy_polls.size + 1)
    polls = Governed.polled.calls
    stop = polls.find_where(poll => poll.result == :last_check) else panic("it never stopped")
    event = polls[..stop].last_where(poll => poll.args.found > 0) else panic("it found no event")

    // The worker reads the clock twice before its spin starts, and once after the deadline.
    polls[stop].args.now - event.args.now - 3 * microsecond
  }
}

test "an event early in a spin doesn't double it" { expect final_spin([2]) == 100 * microsecond }

test "the worker spins for as long as it's tuned to, whenever its events came" (seed: u64) {
  var rng = random.new(seed), busy_polls = List<Int>()
  for _ in 0..rng.between(1, 30) {
    busy_polls.push((busy_polls.last() else 0) + rng.between(1, 15))
  }

  expect final_spin(busy_polls) == 100 * microsecond
}
