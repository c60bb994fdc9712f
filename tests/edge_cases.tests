// Checks rules that only show in unusual cases.
import pollwake { Mode, WakerAction, WorkerAction }
import ./setup { Source, fall_asleep, ms, new_governor, panics, second, train, us, usual }

test "a worker whose second is up isn't refused, even if the allowance has nothing left" {
  var governor = new_governor(allowance: 5 * us)
  source = Source.add(edit governor)
  train(edit governor, [source])
  expect source.polled(edit governor, 31 * us) == :spin(36 * us)
  expect source.polled(edit governor, second, found: 1) == :poll_again
  expect source.polled(edit governor, second) == :spin(second + 5 * us)

  (now, answer) = each(
    (second + 31 * us, WakerAction.wake),
    (second + 30 * us, WakerAction.gather(second + 138 * us)),
  )

  expect source.polled(edit governor, now, found: 1) == :poll_again
  fall_asleep(edit governor, source, now)
  expect source.arrived(edit governor, second + 40 * us) == answer
}

test "a refusal still counts an hour later" {
  var governor = new_governor(allowance: 3 * us)
  source = Source.add(edit governor)
  train(edit governor, [source])
  expect source.polled(edit governor, 31 * us) == :spin(34 * us)
  fall_asleep(edit governor, source, 34 * us)
  expect source.arrived(edit governor, 3600 * second) == :gather(3600 * second + 98 * us)
}

test "a worker gets no spin in a period that another has closed, but does in the latest one" {
  var governor = new_governor()
  (a, b) = (Source.add(edit governor), Source.add(edit governor))
  for source in [a, b] { train(edit governor, [source]) }
  expect a.polled(edit governor, 50 * ms) == :spin(50 * ms + 5 * us)
  fall_asleep(edit governor, b, 50 * ms - us)
  expect b.polled(edit governor, 50 * ms) == :spin(50 * ms + 5 * us)
}

test "an allowance that's longer than the period lets two workers spin throughout it" {
  (allowance, answer) =
    each((20 * us, WorkerAction.spin(50 * us)), (10 * us, WorkerAction.last_check))
  var governor = new_governor(allowance, period: 10 * us)
  sources = [Source.add(edit governor), Source.add(edit governor)]
  for source in sources { train(edit governor, [source]) }
  for source in sources {
    expect source.polled(edit governor, 40 * us) == :spin(45 * us)
  }

  for source in sources {
    expect source.polled(edit governor, 45 * us, found: 1) == :poll_again
    expect source.polled(edit governor, 45 * us) == answer
  }

  expect governor.allowance_left(45 * us) == 0
}

test "a shared worker has a share even if it's asleep and has no members" {
  (has_other, deadline) = each((true, 35 * us + 12), (false, 36 * us))
  var governor = new_governor(allowance: 8 * us)
  if has_other {
    worker = governor.add_worker()
    expect governor.worker_polled(worker, 0, []) == :last_check
    expect governor.worker_polled(worker, 0, []) == :sleep
  }

  source = Source.add(edit governor)
  train(edit governor, [source])
  expect source.polled(edit governor, 31 * us) == :spin(deadline)
}

test "a mode can read gathered though a member's limit or the tick has events woken at once" {
  (limit, tick, lone_mode) = each((14 * us, 1, Mode.immediate), (200 * us, ms, Mode.gathered))
  var governor = new_governor(tick: tick)
  lone = Source.add(edit governor, delay_limit: limit)
  member = Source.add(edit governor, is_shared: true, delay_limit: limit)
  for source in [lone, member] {
    train(edit governor, [source], gap: 10 * us)
    fall_asleep(edit governor, source, 310 * us)
  }

  expect lone.mode(governor) == lone_mode and member.mode(governor) == :gathered
  for source in [lone, member] { expect source.arrived(edit governor, 1100 * us) == :wake }
}

test "another Governor's id panics if it has no worker of that kind here" {
  var x = new_governor(), y = new_governor()
  source = [x.add_source(usual), x.add_source(usual)][each(0, 1)]
  worker = y.add_worker()
  expect x.has(source) and not y.has(source)
  expect y.has_worker(worker) and not x.has_worker(worker)
  expect panics(y, governor => _ = governor.arrived(source, 0))
  expect panics(x, governor => _ = governor.worker_polled(worker, 0, []))
}
