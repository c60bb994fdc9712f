// Checks the time that workers really spin. It's more than they're granted, since the last poll of
// a grant ends after its deadline.
import pollwake { Governor }
import ./simulation { Load, Simulation, Source }

const us = pollwake.microsecond

test "a busy worker beside an idle one is told to make its last check" {
  var governor = Governor.new(spin_allowance: 2000 * us, period: 10_000 * us)
  busy = Source.add(edit governor, is_shared: each(false, true), delay_limit: 200 * us)
  _ = Source.add(edit governor, is_shared: false, delay_limit: 200 * us)
  for _ in 0..15 { busy.woke(edit governor, 5 * us) }
  for now in 0..=16 * us by 2 * us { _ = busy.polled(edit governor, now, found: 1) }

  var now = 16 * us + 100
  while busy.polled(edit governor, now, if now % (2 * us) == 0 { 1 } else { 0 }) != :last_check {
    now += 100
    expect now < 2200 * us
  }
}

test "a busy worker spins for about the allowance, however many are idle" {
  var simulation = Simulation.new()
  simulation.add(Load { gap: 2 * us, is_shared: each(false, true), poll_time: each(100, 20) })
  simulation.add_idle(each(0, 1, 100))
  simulation.run()
  expect simulation.most_spun() <= 2200 * us
  expect simulation.workers[0].mean_spun() >= 1500 * us
}

test "a small allowance, or faster traffic, isn't overrun beside an idle worker" {
  (allowance, gap, most) = each((300 * us, 2 * us, 330 * us), (2000 * us, 300, 2200 * us))
  var simulation = Simulation.new(allowance)
  simulation.add(Load { gap, is_shared: each(false, true) })
  simulation.add_idle(1)
  simulation.run()
  expect simulation.most_spun() <= most
}

test "two busy workers beside an idle one split the allowance" {
  var simulation = Simulation.new()
  is_shared = each(false, true)
  for start in [0, 500] { simulation.add(Load { gap: 2 * us, start, is_shared }) }
  simulation.add_idle(1)
  simulation.run()
  expect simulation.most_spun() <= 2200 * us
  expect simulation.workers.all(worker => worker.mean_spun() >= 700 * us)
}
