// Checks sources that have workers to themselves.
import ./tests/setup { add_trained, new_governor, usual }

test "a sleeping worker is woken once, however many events follow" {
  var governor = new_governor()
  id = governor.add_source(usual)
  expect governor.arrived(id, 0) == :wake
  expect governor.arrived(id, 0) == :nothing
}

test "a worker sleeps only after a last check" {
  var governor = new_governor()
  id = governor.add_source(usual)
  expect governor.polled(id, 0, found: 0) == :last_check
  expect governor.polled(id, 0, found: 0) == :sleep
  expect governor.arrived(id, 0) == :wake
}

test "a last check that finds an event has to be made again" {
  var governor = new_governor()
  id = governor.add_source(usual)
  expect governor.polled(id, 0, found: 0) == :last_check
  expect governor.polled(id, 0, found: 1) == :poll_again
  expect governor.polled(id, 0, found: 0) == :last_check
}

test "an event that arrives between the last check and its report keeps the worker up" {
  var governor = new_governor()
  id = governor.add_source(usual)
  expect governor.polled(id, 0, found: 0) == :last_check
  expect governor.arrived(id, 0) == :nothing
  expect governor.polled(id, 0, found: 0) == :last_check
}

test "one source's last check doesn't count for another" {
  var governor = new_governor()
  id = governor.add_source(usual)
  other = governor.add_source(usual)
  expect governor.polled(id, 0, found: 0) == :last_check
  expect governor.polled(other, 0, found: 0) == :last_check
}

// A time that's well after any training, and at the start of a period.
const start = 1000 * millisecond

test "each source is tuned by its own traffic" {
  var governor = new_governor()
  steady = add_trained(edit governor, gap: 20_000)
  quiet = add_trained(edit governor, gap: millisecond)
  expect governor.estimates(steady)
    == Estimates { typical_gap: 20_000, typical_wake_cost: 5000, slowest_wake_cost: 5000 }
  expect governor.tuning(steady) == Tuning { spin: 0, batch: 3, hold: 80_000 }
  expect governor.estimates(quiet).typical_gap == millisecond
  expect governor.tuning(quiet) == Tuning { spin: 0, batch: 1, hold: 0 }
  expect governor.arrived(quiet, start) == :wake
}

test "each source has its own batch and timer" {
  var governor = new_governor()
  id = add_trained(edit governor, gap: 20_000)
  other = add_trained(edit governor, gap: 20_000)
  expect governor.arrived(id, start) == :gather(start + 80_000)
  expect governor.arrived(other, start + 1000) == :gather(start + 81_000)
  expect governor.timer_fired(other, start + 80_000) == :gather(start + 81_000)
  expect governor.timer_fired(id, start + 80_000) == :wake
}

test "a full batch wakes the worker before its deadline" {
  var governor = new_governor()
  id = add_trained(edit governor, gap: 20_000)
  expect governor.arrived(id, start) == :gather(start + 80_000)
  expect governor.arrived(id, start + 20_000) == :gather(start + 80_000)
  expect governor.arrived(id, start + 40_000) == :wake
  expect governor.timer_fired(id, start + 80_000) == :nothing
}

test "one report can fill a batch" {
  var governor = new_governor()
  id = add_trained(edit governor, gap: 20_000)
  expect governor.arrived(id, start, count: each(3, 1 << 56)) == :wake
}

test "each event of a report counts toward max_batch" {
  var governor = new_governor()
  id = add_trained(edit governor, gap: 5000, limits: Limits { ..usual, max_batch: 6 })
  (first, second) = each((1, 4), (4, 1), (2, 3))
  expect governor.arrived(id, start, count: first) == :gather(start + 50_000)
  expect governor.arrived(id, start, count: second) == :gather(start + 50_000)
  expect governor.arrived(id, start) == :wake
}

test "a report that overfills a batch wakes the worker" {
  var governor = new_governor()
  id = add_trained(edit governor, gap: 20_000)
  expect governor.arrived(id, start) == :gather(start + 80_000)
  expect governor.arrived(id, start, count: each(3, 1 << 56)) == :wake
}

test "a batch that doesn't fill is handed over at its deadline, and no sooner" {
  var governor = new_governor()
  id = add_trained(edit governor, gap: 20_000)
  expect governor.arrived(id, start) == :gather(start + 80_000)
  expect governor.timer_fired(id, start + 79_999) == :gather(start + 80_000)
  expect governor.timer_fired(id, start + 80_000) == :wake
}

test "an arrival after the deadline doesn't wait for a late timer" {
  var governor = new_governor()
  id = add_trained(edit governor, gap: 20_000)
  _ = governor.arrived(id, start)
  expect governor.arrived(id, start + 80_000) == :wake
}

test "an older event that's reported late brings the deadline forward" {
  var governor = new_governor()
  id = add_trained(edit governor, gap: 20_000, limits: Limits { delay_limit: 50_000 })
  expect governor.arrived(id, start) == :gather(start + 45_000)
  expect governor.arrived(id, start - 10_000) == :gather(start + 35_000)
}

test "a deadline leaves time for the slowest of the last 15 wake-ups" {
  var governor = new_governor()
  id = add_trained(edit governor, gap: 20_000, limits: Limits { delay_limit: 50_000 })
  (faster_since, hold) = each((0, 26_000), (14, 26_000), (15, 45_000))
  governor.woke(id, 24_000)
  for _ in 0..faster_since { governor.woke(id, 5000) }
  expect governor.arrived(id, start) == :gather(start + hold)
}

test "a batch keeps its size and deadline if a slower wake-up is reported meanwhile" {
  var governor = new_governor()
  id = add_trained(edit governor, gap: 20_000, limits: Limits { delay_limit: 50_000 })
  expect governor.arrived(id, start) == :gather(start + 45_000)
  governor.woke(id, each(24_000, 60_000))
  expect governor.arrived(id, start + 1000) == :gather(start + 45_000)
  expect governor.arrived(id, start + 2000) == :wake
}

test "a wake-up that's slower than the limit stops gathering until 15 more have been measured" {
  var governor = new_governor()
  id = add_trained(edit governor, gap: 20_000)
  governor.woke(id, 2 * millisecond)
  for _ in 0..15 {
    expect governor.tuning(id).mode() == :immediate
    governor.woke(id, 5000)
  }

  expect governor.tuning(id).mode() == :gathered
}

test "a cost that's reported after the worker is asleep again doesn't strand the next event" {
  var governor = new_governor()
  id = add_trained(edit governor, gap: millisecond)
  governor.woke(id, 5000)
  expect governor.arrived(id, start) == :wake
}

test "a busy source spins, and makes a last check when nothing comes" {
  var governor = new_governor(allowance: 25_000, period: millisecond)
  id = add_trained(edit governor, gap: 2000)
  expect governor.polled(id, start, found: 0) == :spin(start + 10_000)
  expect governor.polled(id, start + 9999, found: 0) == :spin(start + 10_000)
  expect governor.polled(id, start + 10_000, found: 0) == :last_check
  expect governor.polled(id, start + 10_001, found: 0) == :sleep
  expect governor.allowance_left(start) == 15_000
}

test "one grant serves several events, and is extended while they keep coming" {
  var governor = new_governor(allowance: 25_000, period: millisecond)
  id = add_trained(edit governor, gap: 2000)
  expect governor.polled(id, start, found: 0) == :spin(start + 10_000)
  expect governor.arrived(id, start + 2000) == :nothing
  expect governor.polled(id, start + 2000, found: 1) == :poll_again
  expect governor.polled(id, start + 3000, found: 0) == :spin(start + 10_000)
  expect governor.polled(id, start + 10_000, found: 0) == :spin(start + 13_000)
  expect governor.allowance_left(start) == 12_000
}

test "when the allowance runs out, a busy source makes a last check and then gathers" {
  var governor = new_governor(allowance: 3000, period: millisecond)
  id = add_trained(edit governor, gap: 2000)
  expect governor.polled(id, start, found: 0) == :spin(start + 3000)
  expect governor.polled(id, start + 3000, found: 0) == :last_check
  expect governor.polled(id, start + 3000, found: 0) == :sleep
  expect governor.arrived(id, start + 4000) == :gather(start + 100_000)
}

test "a spin that crosses into the next period is charged to both" {
  var governor = new_governor(allowance: 25_000, period: millisecond)
  id = add_trained(edit governor, gap: 2000)
  next = start + millisecond
  expect governor.polled(id, next - 4000, found: 0) == :spin(next)
  expect governor.allowance_left(start) == 21_000 and governor.allowance_left(next) == 25_000
  expect governor.polled(id, next, found: 0) == :spin(next + 6000)
  expect governor.allowance_left(start) == 0 and governor.allowance_left(next) == 19_000
}

test "a spin ends on time, even if short periods keep renewing the allowance" {
  var governor = new_governor(allowance: 1000, period: 1000)
  id = add_trained(edit governor, gap: 2000)
  for now in start..start + 10_000 by 1000 {
    expect governor.polled(id, now, found: 0) == :spin(now + 1000)
  }

  expect governor.polled(id, start + 10_000, found: 0) == :last_check
}

test "a worker whose clock goes back to an earlier period stops spinning" {
  var governor = new_governor(allowance: 25_000, period: millisecond)
  id = add_trained(edit governor, gap: 2000)
  expect governor.polled(id, start, found: 0) == :spin(start + 10_000)
  expect governor.polled(id, start - each(1, 500_000, start), found: 0) == :last_check
}

test "a worker whose clock goes back within a period starts a new spin, and is charged for it" {
  var governor = new_governor(allowance: 25_000, period: millisecond)
  id = add_trained(edit governor, gap: 2000)
  expect governor.polled(id, start + 500_000, found: 0) == :spin(start + 510_000)
  expect governor.polled(id, start, found: 0) == :spin(start + 10_000)
  expect governor.allowance_left(start) == 5000
}

test "sources spin on the same allowance" {
  var governor = new_governor(allowance: 25_000, period: millisecond)
  id = add_trained(edit governor, gap: 2000)
  other = add_trained(edit governor, gap: 100)
  expect governor.polled(id, start, found: 0) == :spin(start + 10_000)
  expect governor.polled(other, start, found: 0) == :spin(start + 5000)
  expect governor.allowance_left(start) == 10_000
}

// Has a worker find an event and then nothing, and returns how long it's told to spin for.
fn Governor.spin_after_event(edit self, id: SourceId, now: Instant) -> Int {
  _ = @polled(id, now, found: 1)
  if @polled(id, now, found: 0) is :spin(deadline) { deadline - now } else { 0 }
}

test "a busy source is refused the time that's held for one that starts late" {
  var governor = new_governor(allowance: 20_000, period: millisecond)
  busy = add_trained(edit governor, gap: 2000)
  late = add_trained(edit governor, gap: 2000)
  expect governor.spin_after_event(busy, start) == 10_000
  expect governor.spin_after_event(busy, start + 250_000) == 2500
  expect governor.spin_after_event(late, start + 300_000) == 7500
}

test "a source that could only borrow less than half a wake-up is refused, and isn't charged" {
  var governor = new_governor(allowance: 20_000, period: millisecond)
  busy = add_trained(edit governor, gap: 2000)
  _ = add_trained(edit governor, gap: 2000)
  expect governor.spin_after_event(busy, start) == 10_000
  now = start + 249_999
  expect governor.spin_after_event(busy, now) == 0
  expect governor.allowance_left(now) == 10_000
  expect governor.polled(busy, now, found: 0) == :sleep
  expect governor.arrived(busy, now) is :gather(_)
}

test "the time that's held for several sources goes to the first that asks within its share" {
  var governor = new_governor(allowance: 9000, period: millisecond)
  busy = add_trained(edit governor, gap: 2000)
  first = add_trained(edit governor, gap: 2000)
  second = add_trained(edit governor, gap: 2000)
  expect governor.spin_after_event(busy, start + 500_000) == 6000
  expect governor.spin_after_event(first, start + 500_000) == 3000
  expect governor.spin_after_event(second, start + 500_000) == 0
}

test "nothing spins without an allowance" {
  var governor = new_governor(allowance: 0, period: millisecond)
  id = add_trained(edit governor, gap: 2000)
  expect governor.polled(id, start, found: 0) == :last_check
}

test "a busy source that slept through a lull is woken at once" {
  var governor = new_governor(allowance: 25_000, period: millisecond)
  id = add_trained(edit governor, gap: 2000)
  expect governor.polled(id, start, found: 0) == :spin(start + 10_000)
  expect governor.polled(id, start + 10_000, found: 0) == :last_check
  expect governor.polled(id, start + 10_000, found: 0) == :sleep
  expect governor.arrived(id, start + 11_000) == :wake
}

test "a source that was refused in one period is woken at once after a lull in the next" {
  var governor = new_governor(allowance: 10_000, period: millisecond)
  id = add_trained(edit governor, gap: 2000)
  expect governor.polled(id, start, found: 0) == :spin(start + 10_000)
  expect governor.polled(id, start + 9000, found: 1) == :poll_again
  expect governor.polled(id, start + 10_000, found: 0) == :last_check
  expect governor.polled(id, start + 10_000, found: 0) == :sleep
  expect governor.arrived(id, start + 11_000) == :gather(start + 107_000)
  expect governor.timer_fired(id, start + 107_000) == :wake
  expect governor.polled(id, start + 112_000, found: 1) == :poll_again

  next = start + millisecond
  expect governor.polled(id, next, found: 0) == :spin(next + 10_000)
  expect governor.polled(id, next + 10_000, found: 0) == :last_check
  expect governor.polled(id, next + 10_000, found: 0) == :sleep
  expect governor.arrived(id, next + 11_000) == :wake
}

test "an event that's gathered just before the clock's last reading is still handed over" {
  var governor = new_governor()
  id = add_trained(edit governor, gap: 20_000)
  expect governor.arrived(id, (1 << 62) - 1) == :gather(1 << 62)
  expect governor.timer_fired(id, 1 << 62) == :wake
}

test "a spin ends at the clock's last reading" {
  var governor = new_governor(allowance: 25_000, period: millisecond)
  id = add_trained(edit governor, gap: 2000)
  expect governor.polled(id, (1 << 62) - 1, found: 0) == :spin(1 << 62)
  expect governor.polled(id, 1 << 62, found: 0) == :last_check
}
