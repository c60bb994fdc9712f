// Checks that a worker sleeps after a second of spinning, so that its wake-ups are measured again.
import pollwake { Governor }
import ./setup { Source, fall_asleep, ms, new_governor, second, train, us }
import ./simulation { Habits, Simulation, Stream, even_times }

const period = 10 * ms

test "a quiet source stops spinning once its wake-ups have become cheap" {
  var simulation = Simulation.new(duration: 10 * second, allowance: period)
  simulation.add(
    [Stream { times: even_times(500 * us, 0, simulation.duration), delay_limit: 2 * ms }],
    Habits { is_shared: each(false, true), reports_every_poll: false, slow_wake_ups: 8 },
  )

  simulation.run()
  expect simulation.totals(from: 7 * second, until: 8 * second).spin_time > second / 2
  expect simulation.totals(from: 9 * second).spin_time == 0
  expect simulation.mode(0) == :immediate
}

// Adds a source whose first spin was at 31 us, and which has just found an event at one second.
fn add_long_spinner(edit governor: Governor) -> Source {
  source = Source.add(edit governor, is_shared: each(false, true))
  train(edit governor, [source])
  expect source.polled(edit governor, 31 * us) == :spin(36 * us)
  expect source.polled(edit governor, second, found: 1) == :poll_again
  source
}

test "a worker spins until a second after its first spin" {
  var governor = new_governor()
  source = add_long_spinner(edit governor)
  expect source.polled(edit governor, second + 31 * us - 1) == :spin(second + 36 * us - 1)
}

test "after a second, a worker sleeps before it spins again, and is woken at once" {
  var governor = new_governor()
  source = add_long_spinner(edit governor)
  now = second + 31 * us
  expect source.polled(edit governor, now) == :last_check
  expect source.polled(edit governor, now, found: 1) == :poll_again
  fall_asleep(edit governor, source, now)
  expect governor.allowance_left(now) == period
  expect source.arrived(edit governor, second + 40 * us) == :wake
  expect source.polled(edit governor, second + 45 * us, found: 1) == :poll_again
  expect source.polled(edit governor, second + 45 * us) == :spin(second + 50 * us)
}

test "the second ends a grant that's under way, and an arrival doesn't start it again" {
  var governor = new_governor()
  source = add_long_spinner(edit governor)
  expect source.polled(edit governor, second + 30 * us) == :spin(second + 35 * us)
  now = second + 31 * us
  expect source.polled(edit governor, now) == :last_check
  expect source.arrived(edit governor, now) == :nothing
  expect source.polled(edit governor, now) == :last_check
}

test "a busy worker loses only one wake-up's time in each second" {
  var simulation = Simulation.new(duration: 2500 * ms, allowance: period)
  simulation.add([Stream { times: even_times(4 * us, 0, simulation.duration) }], Habits {
    is_shared: each(false, true),
    reports_every_poll: false,
  })

  simulation.run()

  // It takes eight wake-ups to learn that spinning pays, and then one after each second.
  expect simulation.totals().wake_ups == 8 + 2
}
