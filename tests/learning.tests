// Checks what a Governor learns, above all from a caller that stops reporting arrivals as it polls.
import pollwake { Estimates, millisecond }
import random
import ./setup { new_governor, usual }

test "events that are found together are spread over the time since the last ones" {
  var governor = new_governor()
  id = governor.add_source(usual)
  found = each(1, 2, 6)
  for n in 0..=8 { _ = governor.polled(id, n * 6000, found) }
  expect governor.estimates(id).typical_gap == 6000 / found
}

test "steady traffic keeps its mode when it's reported in groups of different sizes" {
  var governor = new_governor()
  id = governor.add_source(usual)
  for _ in 0..15 { governor.woke(id, 5000) }
  var at = 0
  for report in 0..20 {
    count = if report % 2 == 0 { 1 } else { 8 }
    _ = governor.arrived(id, at, count)
    at += count * 20_000
    if report >= 15 { expect governor.tuning(id).mode() == :gathered }
  }
}

test "events that are found before they're reported don't hide those after the next sleep" {
  var governor = new_governor()
  id = governor.add_source(usual)
  expect governor.polled(id, 0, found: 100) == :poll_again
  expect governor.arrived(id, 0, count: 100) == :nothing
  expect governor.polled(id, 0, found: 0) == :last_check
  expect governor.polled(id, 0, found: 0) == :sleep
  expect governor.arrived(id, 1000) == :wake
  for n in 1..=8 { _ = governor.polled(id, n * 1000, found: 1) }
  expect governor.estimates(id).typical_gap == 1000
}

test "reported events aren't counted again when they're found a few at a time" {
  var governor = new_governor()
  id = governor.add_source(usual)
  for n in 0..20 { _ = governor.arrived(id, n * 1000) }
  for n in 0..20 { _ = governor.polled(id, 20_000 + n, found: 1) }
  expect governor.estimates(id).typical_gap == 1000
}

test "an event that's reported between an empty poll and its report is counted once" {
  var governor = new_governor()
  id = governor.add_source(usual)
  for n in 0..=8 {
    _ = governor.arrived(id, n * 1000)
    expect governor.polled(id, n * 1000, found: 0) == :last_check
    expect governor.polled(id, n * 1000 + 100, found: 1) == :poll_again
  }

  expect governor.estimates(id).typical_gap == 1000
}

test "events that are reported out of order share the next gap" {
  var governor = new_governor()
  id = governor.add_source(usual)
  (late_reports, count) = (each(1, 7), each(1, 3))
  for n in 1..=9 {
    _ = governor.arrived(id, n * 88_000)
    for _ in 0..late_reports { _ = governor.arrived(id, n * 88_000 - 1, count) }
  }

  expect governor.estimates(id).typical_gap == 88_000 / (1 + late_reports * count)
}

test "events that share a reading of the clock aren't out of order" {
  var governor = new_governor()
  id = governor.add_source(usual)
  for _ in 0..=8 { _ = governor.arrived(id, 1000) }
  expect governor.estimates(id).typical_gap == 0
}

test "gaps are measured again from the eighth report in a row that's out of order" {
  var governor = new_governor()
  id = governor.add_source(usual)
  _ = governor.arrived(id, millisecond)
  for n in 1..=16 {
    expect governor.estimates(id).typical_gap == 1 << 55
    _ = governor.arrived(id, n * 1000)
  }

  expect governor.estimates(id).typical_gap == 1000
}

test "steady traffic keeps its mode when one of two senders reports late" {
  var governor = new_governor()
  id = governor.add_source(usual)
  for _ in 0..15 { governor.woke(id, 5000) }
  for round in 1..20 {
    for at in [round * 40_000, round * 40_000 - 20_000] {
      _ = governor.arrived(id, at)
      if round >= 15 { expect governor.tuning(id).mode() == :gathered }
    }
  }
}

test "a new source is woken at once until 8 gaps and 8 wake-ups have been measured" {
  var governor = new_governor()
  id = governor.add_source(usual)
  (gaps, wake_ups) = (each(7, 8), each(7, 8))
  for n in 0..=gaps { _ = governor.arrived(id, n * 1000) }
  for _ in 0..wake_ups { governor.woke(id, 5000) }
  expect governor.tuning(id).mode()
    == if gaps == 8 and wake_ups == 8 { :polling } else { :immediate }
}

test "evenly spaced events are learned exactly, however they're grouped" (seed: u64) {
  var governor = new_governor()
  id = governor.add_source(usual)
  var rng = random.new(seed), oldest = 0, reported = 0
  gap = rng.between(1, millisecond)
  for group in 0..60 {
    count = rng.between(1, 64)
    newest = oldest + (count - 1) * gap
    if rng.below(2) == 0 {
      _ = governor.arrived(id, oldest, count)
      reported += count
    } else {
      _ = governor.polled(id, newest, found: replace(edit reported, 0) + count)
    }

    oldest = newest + gap
    if group >= 8 { expect governor.estimates(id).typical_gap == gap }
  }
}

// A late event can be counted in another gap than its own, but only among those of one round.
test "senders that take turns are learned from, however late each of them reports" (seed: u64) {
  var governor = new_governor()
  id = governor.add_source(usual)
  var rng = random.new(seed)
  (senders, gap) = (each(2, 3, 4), rng.between(1, millisecond))
  lags = List.filled_by(senders, _ => rng.below(20 * gap))
  events = List.filled_by(200, n => n).sorted_by(n => n * gap + lags[n % senders])

  // The last reports are left out, since by then the quicker senders have stopped.
  for position, event in events[..150] {
    _ = governor.arrived(id, event * gap)
    learned = governor.estimates(id).typical_gap
    if position >= 100 { expect gap / (senders - 1) <= learned <= gap * (senders - 1) }
  }
}

// A plain version of the learning, which keeps every measurement.
type History {
  gaps: List<Int> = List.filled(15, 1 << 55),
  costs: List<Int> = List.filled(15, 0),
  // Every event so far, with its time if that's known.
  arrivals: List<Int?> = [],
}

fn History.see_event(edit self, at: Int) {
  if @arrivals.find_last_where(time => time is not none) is some(position)
      and @arrivals[position] is some(previous) {
    @gaps.push((at - previous) / (@arrivals.size - position))
  }

  @arrivals.push(at)
}

fn History.see_untimed_events(edit self, count: Size) { @arrivals.grow_by(count, none) }

fn History.estimates(self) -> Estimates {
  (gaps, costs) = (@gaps.last_items(15).sorted(), @costs.last_items(15).sorted())
  Estimates { typical_gap: gaps[7], typical_wake_cost: costs[7], slowest_wake_cost: costs[14] }
}

test "each event is learned from once, when it's reported or else when it's found" (seed: u64) {
  var governor = new_governor(allowance: millisecond / 10, period: millisecond)
  id = governor.add_source(usual)
  var rng = random.new(seed), history = History {}
  var now = 0, reported = 0, unreported = 0, must_report = true
  for _ in 0..300 {
    now += rng.below(5000)
    count = rng.between(1, 4)
    match rng.below(6) {
      0 | 1 => if must_report or rng.below(3) == 0 {
        _ = governor.arrived(id, now, count)
        history.see_event(now)
        history.see_untimed_events(count - 1)
        reported += count
      } else {
        unreported += count
      }
      2 => {
        cost = rng.below(10_000)
        governor.woke(id, cost)
        history.costs.push(cost)
      }
      else => {
        must_report = governor.polled(id, now, reported + unreported) is :last_check | :sleep
        if unreported > 0 {
          history.see_untimed_events(unreported - 1)
          history.see_event(now)
        }

        (reported, unreported) = (0, 0)
      }
    }

    expect governor.estimates(id) == history.estimates()
  }
}
