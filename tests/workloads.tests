// Runs simulated workers on made-up traffic, to see that the tuning saves what it's meant to. Each
// workload runs with every arrival reported, and again with none reported while the worker polls.
import random { Rng }
import ./setup { ms, us, wake_cost }
import ./simulation { Habits, Simulation, Stream, Totals, even_times, random_times }

const period = ms
const run_time = 20 * ms
const slow_poll = 500
const quick_poll = 100

fn each_habit(poll_time: Int = slow_poll) -> Habits {
  Habits { poll_time, reports_every_poll: false, masks_arrivals: each(false, true) }
}

fn each_rng() -> Rng { random.new(each(1, 2, 3)) }

// Runs a source that has the allowance to itself.
fn run_alone(stream: Stream, allowance: Int) -> Totals {
  var simulation = Simulation.new(run_time, allowance, period)
  simulation.add([stream], each_habit())
  simulation.run()
  simulation.totals()
}

test "a source follows its traffic from quiet to heavy and back" {
  // Each stage lasts for the usual run time, and has its own mean gap.
  var rng = each_rng(), times = List<Int>()
  for stage, mean_gap in [500 * us, 20 * us, 2 * us, 500 * us, 500 * us] {
    times += random_times(edit rng, mean_gap, stage * run_time, (stage + 1) * run_time)
  }

  var simulation = Simulation.new(5 * run_time, allowance: period, period: period)
  simulation.add([Stream { times }], each_habit())
  simulation.run()
  (quiet, moderate, heavy, quiet_again) =
    (simulation.stage(0), simulation.stage(1), simulation.stage(2), simulation.stage(4))

  expect quiet.spin_time == 0 and quiet.longest_wait == wake_cost
  expect moderate.wake_ups * wake_cost <= run_time / 10
  expect moderate.spin_time <= run_time / 20
  expect moderate.longest_wait <= 200 * us
  expect heavy.wake_ups <= heavy.events / 50
  expect quiet_again.spin_time == 0 and quiet_again.longest_wait == wake_cost
}

fn Simulation.stage(self, stage: Size) -> Totals {
  @totals(from: stage * run_time, until: (stage + 1) * run_time)
}

test "heavy traffic with no allowance is gathered" {
  var rng = each_rng()
  heavy = run_alone(Stream { times: random_times(edit rng, 2 * us, 0, run_time) }, allowance: 0)
  expect heavy.spin_time == 0 and heavy.wake_ups * wake_cost <= run_time / 10
}

test "a tight delay limit is met at any rate, counting the time to wake" {
  var rng = each_rng()
  times = random_times(edit rng, each(1, 5, 20, 100) * us, 0, run_time)
  totals = run_alone(Stream { times, delay_limit: 25 * us }, allowance: period / 10)
  expect totals.longest_wait <= 25 * us
}

test "bursts are polled, and the pauses between them are slept through" {
  var rng = each_rng(), times = List<Int>()
  for start in 0..run_time by ms { times += random_times(edit rng, us, start, start + 100 * us) }
  bursty = run_alone(Stream { times }, allowance: period)
  expect bursty.wake_ups <= bursty.events / 50
  expect bursty.spin_time <= run_time / 10
  expect bursty.longest_wait == wake_cost
}

test "two busy sources among idle ones use most of the allowance, and neither is starved" {
  var simulation = Simulation.new(run_time, allowance: period / 2, period: period), rng = each_rng()
  habits = each_habit()
  for _ in 0..2 {
    simulation.add([Stream { times: random_times(edit rng, 2 * us, 0, run_time) }], habits)
  }

  simulation.add_idle(each(0, 18))
  simulation.run()
  spun = [simulation.totals(0).spin_time, simulation.totals(1).spin_time]
  allowed = run_time / 2
  expect allowed / 2 <= spun.sum() <= allowed
  expect spun.all(time => time >= allowed / 3)
}

// A burst begins in each `interval`, and its events are `gap` apart.
data Bursts { events: Int, gap: Int, interval: Int }

// Runs a new source with an ample allowance. A burst is cut short when the next one begins.
fn Bursts.run(self, duration: Int, poll_time: Int = quick_poll) -> Totals {
  var times = List<Int>()
  for start in 0..duration by @interval {
    times += even_times(@gap, start, start + min(@events * @gap, @interval))
  }

  var simulation = Simulation.new(duration, allowance: 10 * ms)
  simulation.add([Stream { times }], each_habit(poll_time))
  simulation.run()
  simulation.totals()
}

test "short, frequent bursts take little waking or spinning" {
  totals = Bursts { events: 3, gap: 100, interval: 15 * us }.run(100 * ms)
  expect totals.wake_ups * wake_cost < 6 * ms
  expect totals.spin_time < 6 * ms
  expect totals.longest_wait <= 200 * us
}

// A burst that lands in this worker's spin pays three times, so its events are gathered less often.
test "a worker that polls between the events of a short burst still wakes for under a tenth" {
  bursts = Bursts { events: 3, gap: 100, interval: 15 * us }
  totals = bursts.run(100 * ms, poll_time: each(20, 50))
  expect totals.wake_ups * wake_cost < 10 * ms
  expect totals.spin_time < 10 * ms
  expect totals.longest_wait <= 200 * us
}

// Each burst is polled, comes too soon after the one before, and is too quick for more than one
// spin to pay. Pairs are left out, since the gap between two of them becomes the typical one.
test "waking keeps to its tenth of the time for quick bursts, however frequent" (seed: u64) {
  var rng = random.new(seed)
  bursts = Bursts {
    events: rng.between(3, 10),
    gap: quick_poll,
    interval: quick_poll * rng.between(20, 499),
  }

  totals = bursts.run(run_time)
  expect totals.wake_ups * wake_cost <= run_time / 10

  // Unless a pause outlasts a spin and its last check, the worker just goes on polling.
  pause = bursts.interval - bursts.events * bursts.gap
  if pause > wake_cost + quick_poll { expect totals.spin_time <= run_time / 10 }
}

test "no event waits past its limit, whatever the shape of the bursts" (seed: u64) {
  var rng = random.new(seed)
  (gap, interval) = (slow_poll * rng.between(1, 8), slow_poll * rng.between(1, 200))
  totals = Bursts { events: rng.between(1, 20), gap, interval }.run(run_time, poll_time: slow_poll)
  expect totals.longest_wait <= 200 * us
}

test "bursts that are far apart are never gathered, whether they're short or long" {
  (events, gap) = each((3, 100), (100, us))
  expect Bursts { events, gap, interval: ms }.run(100 * ms).gathers == 0
}
