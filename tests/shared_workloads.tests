// Runs a simulated event loop on made-up traffic, to see that sharing a worker saves what it's
// meant to. Each workload runs with every arrival reported, and again with none reported while the
// worker polls. The simulation itself checks that each event is found within its source's limit.
import random
import ./setup { ms, us, wake_cost }
import ./simulation { Habits, Simulation, Stream, Totals, random_times }

const run_time = 100 * ms
const connection_limit = 200 * us
const control_limit = 10 * us

// Runs a loop with 64 connections, and a quiet control channel for each of `control_limits`. It
// goes on for a little after the last event, and expects them all to have been found.
fn run_event_loop(control_limits: [Int], seed: u64, tick: Int = 1) -> Totals {
  var rng = random.new(seed), streams = List<Stream>()
  mean_gap = each(128, 640) * us
  for _ in 0..64 {
    times = random_times(edit rng, mean_gap, 0, run_time)
    streams.push(Stream { times, delay_limit: connection_limit })
  }

  for delay_limit in control_limits {
    streams.push(Stream { times: random_times(edit rng, ms, 0, run_time), delay_limit })
  }

  var simulation = Simulation.new(run_time + ms, allowance: 2 * ms, tick: tick)
  habits = Habits { is_shared: true, poll_time: 200, masks_arrivals: each(false, true) }
  simulation.add(streams, habits)
  simulation.run()
  totals = simulation.totals()
  expect totals.events == streams.sum(stream => stream.times.size)
  totals
}

test "64 connections and a control channel wake their worker for under a tenth of the time" {
  totals = run_event_loop([control_limit], seed: each(1, 2, 3))
  expect totals.wake_ups * wake_cost < run_time / 10

  // The last spin may run into an eleventh period.
  expect totals.spin_time <= 10 * 2 * ms + 5 * wake_cost
}

test "every limit is met on a timer wheel, even one whose tick is longer than the limits" {
  tick = each(7, 50, 1000) * us
  totals = run_event_loop([control_limit, 30 * us], seed: 1, tick: tick)
  if tick < connection_limit { expect totals.wake_ups * wake_cost < run_time / 10 }
}
