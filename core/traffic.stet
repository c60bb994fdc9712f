// Learns one source's gaps and waking costs from what's reported of it.
import ./tuning { Estimates }
import ./units { Count, Instant, Span, longest_span }
import ./window { Window }

pub type Traffic {
  gaps: Window,
  pub readonly wake_costs: Window,
  last_arrival: Instant? = none,
  // The events that are known to have come since then, but not when. They share the next gap.
  untimed: Size = 0,
  // The events that were reported as they arrived, and that no poll has found yet. They mustn't be
  // counted again when one does.
  unfound: i128 where it >= 0 = 0,
}

// Until it's measured, a source is taken to be quiet and free to wake, so nothing is held or spun.
pub fn Traffic.new() -> Traffic {
  Traffic { gaps: Window.new(longest_span), wake_costs: Window.new(0) }
}

pub fn Traffic.estimates(self) -> Estimates {
  Estimates {
    typical_gap: @gaps.median(),
    typical_wake_cost: @wake_costs.median(),
    slowest_wake_cost: @wake_costs.longest(),
  }
}

pub fn Traffic.note_wake_up(edit self, cost: Span) { @wake_costs.add(cost) }

// `at` is when the oldest of the events arrived, so the rest came after it.
pub fn Traffic.note_arrived(edit self, at: Instant, count: Count) {
  @unfound += count
  @learn_gap(at, 1)
  @untimed = count - 1
}

// Events that nobody has reported are taken to have arrived by `now`.
pub fn Traffic.note_found(edit self, now: Instant, count: Count) {
  reported = Int(min(@unfound, count))
  @unfound -= reported
  if reported < count { @learn_gap(now, count - reported) }
}

// Notes that the queue is empty. Whatever is still unfound was found before it was reported.
pub fn Traffic.note_drained(edit self) { @unfound = 0 }

// `at` is when the newest of the events arrived. Those between two known times are taken to be
// evenly spread.
fn Traffic.learn_gap(edit self, at: Instant, count: Count) {
  events = replace(edit @untimed, 0) + count
  previous = replace(edit @last_arrival, at) else return

  // Two threads can report out of order, and that counts as no gap.
  @gaps.add(((at - previous) / events).clamp(0, longest_span))
}
