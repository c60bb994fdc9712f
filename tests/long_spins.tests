// Checks that a worker sleeps after a second of spinning, so that its wake-ups are measured again.
import pollwake { Governor, WorkerAction }
import ./simulation { Load, Simulation, Source }

const us = pollwake.microsecond
const second = 1_000_000 * us
const period = 10_000 * us

test "a quiet source stops spinning once its wake-ups have become cheap" {
  var simulation = Simulation.new(allowance: period, periods: 1000)
  simulation.add(Load {
    gap: 500 * us,
    delay_limit: 2000 * us,
    is_shared: each(false, true),
    reports_every_poll: false,
    slow_wake_ups: 8,
  })

  simulation.run()
  spun = simulation.workers[0].spun
  expect spun[700..800].sum() > second / 2
  expect spun[900..].sum() == 0
  expect simulation.mode(0) == :immediate
}

type Spinner { governor: Governor, source: Source }

fn Spinner.poll(edit self, now: Int, found: Size = 0) -> WorkerAction {
  @source.polled(edit @governor, now, found)
}

// Its first spin was at 31 us, and it has just found an event at one second.
fn Spinner.new() -> Spinner {
  var governor = Governor.new(spin_allowance: period, period: period)
  source = Source.add(edit governor, is_shared: each(false, true), delay_limit: 200 * us)
  for _ in 0..15 { source.woke(edit governor, 5 * us) }
  var spinner = Spinner { governor, source }
  for n in 0..32 { expect spinner.poll(n * us, found: 1) == :poll_again }
  expect spinner.poll(31 * us) == :spin(36 * us)
  expect spinner.poll(second, found: 1) == :poll_again
  spinner
}

test "a worker spins until a second after its first spin" {
  var spinner = Spinner.new()
  expect spinner.poll(second + 31 * us - 1) == :spin(second + 36 * us - 1)
}

test "after a second, a worker sleeps before it spins again, and is woken at once" {
  var spinner = Spinner.new()
  now = second + 31 * us
  expect spinner.poll(now) == :last_check
  expect spinner.poll(now, found: 1) == :poll_again
  expect spinner.poll(now) == :last_check
  expect spinner.poll(now) == :sleep
  expect spinner.governor.allowance_left(now) == period
  expect spinner.source.arrived(edit spinner.governor, second + 40 * us) == :wake
  expect spinner.poll(second + 45 * us, found: 1) == :poll_again
  expect spinner.poll(second + 45 * us) == :spin(second + 50 * us)
}

test "the second ends a grant that's under way, and an arrival doesn't start it again" {
  var spinner = Spinner.new()
  expect spinner.poll(second + 30 * us) == :spin(second + 35 * us)
  now = second + 31 * us
  expect spinner.poll(now) == :last_check
  expect spinner.source.arrived(edit spinner.governor, now) == :nothing
  expect spinner.poll(now) == :last_check
}

test "a busy worker loses only one wake-up's time in each second" {
  var simulation = Simulation.new(allowance: period, periods: 250)
  simulation.add(Load { gap: 4 * us, is_shared: each(false, true), reports_every_poll: false })
  simulation.run()

  // It takes eight wake-ups to learn that spinning pays, and then one after each second.
  expect simulation.workers[0].wake_ups == 8 + 2
}
