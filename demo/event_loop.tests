// A clock that moves whenever it's read, so that time passes while a core spins.
locked type TickingClock { micros: Int = 0 }

TickingClock is Clock {
  fn monotonic_micros(edit self) -> Int {
    @micros += 1
    @micros
  }

  forward now, monotonic
}

// A stranded event would leave the worker waiting forever, which fails the test.
test "every event is handled as connections come and go, however the cores interleave"
    with Clock = TickingClock {} {
  gap = each(0, 10, 60) * microsecond
  simulate(only: [], () => run(Load { connections: 3, events: 40, gap }))
  expect Console.print.calls[0].args.t.starts_with("40 events")
}
