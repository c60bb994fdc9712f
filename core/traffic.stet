// Learns the gaps between events from the arrivals and polls that are reported.
import ./units { Count, Instant, Span, longest_span }
import ./window { Window }

// If more reports than this in a row are older than the last arrival, it's taken to be mistimed.
// Otherwise one time that's far ahead would stop the learning for good.
const max_late_reports = 7

pub type Traffic {
  gaps: Window,
  last_arrival: Instant? = none,
  // The events that will share the next gap: those that came after the oldest of their report, and
  // those that were reported late.
  untimed: Int where it >= 0 = 0,
  late_reports: Int where 0 <= it <= max_late_reports = 0,
  // The events that were reported as they arrived, and that no poll has found yet. They mustn't be
  // counted again when one does.
  unfound: i128 where it >= 0 = 0,
}
  // Only a few reports ever share a gap, so their total can't overflow.
  claim @untimed <= (@late_reports + 1) * (1 << 57)

// Until it's measured, traffic is taken to be quiet, so nothing is held or spun.
pub fn Traffic.new() -> Traffic { Traffic { gaps: Window.new(longest_span) } }

pub fn Traffic.typical_gap(self) -> Span { @gaps.median() }

// `at` is when the oldest of the events arrived, so the rest came after it.
pub fn Traffic.note_arrived(edit self, at: Instant, count: Count) {
  @unfound += count
  @learn_gap(at, by_then: 1, after: count - 1)
}

// Events that nobody has reported are taken to have arrived by `now`.
pub fn Traffic.note_found(edit self, now: Instant, count: Count) {
  reported = Int(min(@unfound, count))
  @unfound -= reported
  if reported < count { @learn_gap(now, by_then: count - reported, after: 0) }
}

// Notes that the queue is empty. Whatever is still unfound was found before it was reported.
pub fn Traffic.note_drained(edit self) { @unfound = 0 }

// Notes that an event arrived `at` this time. `by_then` counts it and the new events before it, and
// `after` those that followed. The events between two such times are taken to be evenly spread.
fn Traffic.learn_gap(edit self, at: Instant, by_then: Count, after: Size) {
  events = @untimed + by_then

  // Threads can report out of order. Going back to an older time would count the time since twice.
  if at < (@last_arrival else at) and @late_reports < max_late_reports {
    (@untimed, @late_reports) = (events + after, @late_reports + 1)
    return
  }

  (@untimed, @late_reports) = (after, 0)
  if replace(edit @last_arrival, at) is some(previous) and previous <= at {
    @gaps.add(min((at - previous) / events, longest_span))
  }
}
