// Tunes a source whose wake-ups usually cost 5 us, and at worst 8 us.
fn tuned(gap: Span, limits: Limits = Limits { delay_limit: 1_000_000 }) -> Tuning {
  tune(Estimates { typical_gap: gap, typical_wake_cost: 5000, slowest_wake_cost: 8000 }, limits)
}

test "the mode goes from polling to gathered to immediate as the gaps grow" {
  expect tuned(each(0, 1, 4999)).mode() == :polling
  expect tuned(each(5000, 49_999)).mode() == :gathered
  expect tuned(each(50_000, 1 << 55)) == Tuning { spin: 0, batch: 1, hold: 0 }
}

test "a spin lasts for five gaps, and at least for the cost of a wake-up" {
  expect tuned(2000).spin == 10_000
  expect tuned(100).spin == 5000
}

test "a batch is large enough for waking to take its share of the time" {
  expect tuned(10_000) == Tuning { spin: 0, batch: 5, hold: 80_000 }
  expect tuned(1000) == Tuning { spin: 5000, batch: 50, hold: 98_000 }
  expect tuned(10_000, Limits { delay_limit: 1_000_000, waking_percent: 2 }).batch == 25
}

test "a hold leaves time for the slowest wake-up" {
  expect tuned(10_000, Limits { delay_limit: 30_000 }).hold == 22_000
}

test "nothing is held if no other event is likely to come in time" {
  expect tuned(10_000, Limits { delay_limit: each(0, 8000, 17_999) }).mode() == :immediate
  expect tuned(10_000, Limits { delay_limit: 18_000 }).mode() == :gathered
}

test "a busy source is polled even if its limit is too tight to gather" {
  expect tuned(2000, Limits { delay_limit: each(0, 9999) })
    == Tuning { spin: 10_000, batch: 1, hold: 0 }
}

test "events that share a reading of the clock are taken to be a nanosecond apart" {
  expect tuned(each(0, 1)) == Tuning { spin: 5000, batch: 50_000, hold: 99_998 }
}

test "a batch fits in the source's queue" {
  expect tuned(10_000, Limits { delay_limit: 1_000_000, max_batch: 3 }).batch == 3
  expect tuned(10_000, Limits { delay_limit: 1_000_000, max_batch: 1 }).mode() == :immediate
}

test "free wake-ups are always immediate" (gap: Span, limits: Limits) {
  free = Estimates { typical_gap: gap, typical_wake_cost: 0, slowest_wake_cost: 0 }
  expect tune(free, limits) == Tuning { spin: 0, batch: 1, hold: 0 }
}

test "events are held exactly when there's a batch to fill" (estimates: Estimates, limits: Limits) {
  tuning = tune(estimates, limits)
  expect (tuning.hold > 0) == (tuning.batch > 1)
}
