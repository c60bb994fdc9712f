// A clock that moves whenever it's read, so that time passes while a core spins.
locked type TickingClock { micros: Int = 0 }

TickingClock is Clock {
  fn monotonic_micros(edit self) -> Int {
    @micros += 1
    @micros
  }

  forward now, monotonic
}

// A stranded event would leave the worker waiting forever, which fails the test.
test "every event is handled, however the two cores interleave" with Clock = TickingClock {} {
  gap = each(0, 10, 60) * microsecond
  simulate(only: [], () => run(Load { events: 40, gap }))
  expect Console.print.calls[0].args.t.starts_with("40 events")
}

// Has one event just after the worker starts to spin, and another once it has gone to sleep.
locked type ScriptedInbox { polls: Int = 0, has_slept: Bool = false }

ScriptedInbox is Inbox {
  fn take_all(edit self) -> List<Instant> {
    @polls += 1
    if @polls == 2 or @has_slept { [0] } else { [] }
  }

  fn answer(edit self) -> Instant? {
    @has_slept = true
    0
  }

  fn push(edit self, _event: Instant) {}
  fn ring(edit self, _at: Instant) {}
}

test "the worker stops spinning five gaps after its last event"
    with Clock = TickingClock { micros: 1000 } {
  gap = 20 * microsecond
  var governor = Governor.new(spin_allowance: millisecond, period: millisecond)
  source = governor.add_source(Limits { delay_limit: millisecond })
  for n in 0..16 {
    _ = governor.polled(source, n * gap, found: 1)
    governor.woke(source, 50 * microsecond)
  }

  with Governed = take governor, Inbox = ScriptedInbox {} {
    _ = work(source, tasks.Notify.new(), expected_events: 2)
    polls = Governed.polled.calls
    event = polls.first_where(poll => poll.args.found > 0) else panic("no event was found")
    stop = polls.first_where(poll => poll.result == :last_check) else panic("it never stopped")

    // The first empty poll is one tick of the clock after the event.
    expect stop.args.now - event.args.now <= 5 * gap + 2 * microsecond
  }
}
