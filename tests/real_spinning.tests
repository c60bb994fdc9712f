// Checks the time that workers really spin. It's more than they're granted, since the last poll of
// a grant ends after its deadline.
import random { Rng }
import ./setup { Source, ms, new_governor, train, us }
import ./simulation { Habits, Simulation, Stream, even_times, random_times }

test "a busy worker beside an idle one is told to make its last check" {
  var governor = new_governor(allowance: 2000 * us)
  busy = Source.add(edit governor, is_shared: each(false, true))
  _ = Source.add(edit governor)
  train(edit governor, [busy], gap: 2 * us)

  var now = 62 * us + 100
  while busy.polled(edit governor, now, if now % (2 * us) == 0 { 1 } else { 0 }) != :last_check {
    now += 100
    expect now < 2200 * us
  }
}

const run_time = 50 * ms

fn steady(gap: Int, start: Int = 0) -> Stream { Stream { times: even_times(gap, start, run_time) } }

test "a busy worker spins for about the allowance, however many are idle" {
  var simulation = Simulation.new(run_time, allowance: 2000 * us)
  habits = Habits { is_shared: each(false, true), poll_time: each(100, 20) }
  simulation.add([steady(2 * us)], habits)
  simulation.add_idle(each(0, 1, 100))
  simulation.run()
  expect simulation.most_spun() <= 2200 * us
  expect simulation.mean_spun(0) >= 1500 * us
}

test "a small allowance, or faster traffic, isn't overrun beside an idle worker" {
  (allowance, gap, most) = each((300 * us, 2 * us, 330 * us), (2000 * us, 300, 2200 * us))
  var simulation = Simulation.new(run_time, allowance)
  simulation.add([steady(gap)], Habits { is_shared: each(false, true) })
  simulation.add_idle(1)
  simulation.run()
  expect simulation.most_spun() <= most
}

test "two busy workers beside an idle one split the allowance" {
  var simulation = Simulation.new(run_time, allowance: 2000 * us)
  is_shared = each(false, true)
  for start in [0, 500] {
    simulation.add([steady(2 * us, start)], Habits { is_shared })
  }

  simulation.add_idle(1)
  simulation.run()
  expect simulation.most_spun() <= 2200 * us
  for worker in 0..2 { expect simulation.mean_spun(worker) >= 700 * us }
}

fn pick(edit rng: Rng, choices: [Int]) -> Int { choices[rng.below(choices.size)] }

// Adds a worker whose start, limit and habits are drawn at random.
fn Simulation.add_drawn(edit self, edit rng: Rng, gap: Int, is_random: Bool) {
  start = rng.below(10 * us)
  times = if is_random {
    [start] + random_times(edit rng, gap, start, @duration)
  } else {
    even_times(gap, start, @duration)
  }

  stream = Stream { times, delay_limit: pick(edit rng, [5 * us, 20 * us, 200 * us]) }
  habits = Habits {
    is_shared: rng.chance(0.5),
    poll_time: pick(edit rng, [20, 99, 100, rng.between(1, 100)]),
    reports_every_poll: rng.chance(0.2),
  }

  @add([stream], habits)
}

// README.md gives this limit. It's 30 of the slowest polls.
const least_per_worker = 3 * us

test "workers spin at most a tenth over the allowance, whatever their traffic" (seed: u64) {
  var rng = random.new(seed)
  busy = pick(edit rng, [1, 1, 2, 3, 8])
  period = rng.between(least_per_worker, pick(edit rng, [20 * us, 200 * us, 2000 * us]))
  allowance =
    busy * rng.between(least_per_worker, max(period / pick(edit rng, [1, 30]), least_per_worker))
  var simulation = Simulation.new((4000 * us / period + 1) * period, allowance, period)
  for _ in 0..busy {
    (gap, is_random) = (rng.between(200, 4 * us), rng.chance(0.5))
    simulation.add_drawn(edit rng, gap, is_random)
  }

  simulation.add_idle(pick(edit rng, [0, 1, 2, 10, 1000]))
  simulation.run()
  expect simulation.most_spun() <= allowance + allowance / 10
}

test "busy workers get their own shares, and most of what idle ones leave" (seed: u64) {
  var rng = random.new(seed)
  (busy, idle) = (pick(edit rng, [1, 2, 3]), pick(edit rng, [1, 2, 10, 1000]))
  allowance = busy * rng.between(50 * us, 500 * us)
  var simulation = Simulation.new(10 * ms, allowance, period: 2 * ms)
  for _ in 0..busy {
    gap = rng.between(1500, 4 * us)
    simulation.add_drawn(edit rng, gap, is_random: false)
  }

  simulation.add_idle(idle)
  simulation.run()
  share = allowance / (busy + idle)
  spun = List.filled_by(busy, worker => simulation.mean_spun(worker))
  expect spun.all(time => time >= share)
  expect spun.sum(time => time - share) > idle * share / 2
}
