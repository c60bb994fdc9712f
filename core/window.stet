// Keeps the last few measurements of a length of time. Their median ignores the pause between two
// bursts, or one stalled wake-up, which would mislead an average for a long while.
import ./units { Span, longest_span }

// This is odd, so that one sample is in the middle.
const capacity = 15

pub type Window {
  ring: [Span; capacity],
  oldest: Int where 0 <= it < capacity = 0,
  ascending: [Span; capacity],
}

// Returns a window that gives `assumed` as its median until most of its samples are real.
pub fn Window.new(assumed: Span) -> Window {
  Window { ring: [assumed; capacity], ascending: [assumed; capacity] }
}

// Adds a sample, and forgets the oldest.
pub fn Window.add(edit self, sample: Span) {
  forgotten = replace(edit @ring[@oldest], sample)
  @oldest = (@oldest + 1) % capacity

  // One pass skips the forgotten sample and merges in the new one. It never stops early, since a
  // branch on random gaps can't be predicted.
  var carried: Span = sample
  for at in 0..capacity - 1 {
    (here, next) = (@ascending[at], @ascending[at + 1])
    kept: Span = if here < forgotten { here } else { next }
    @ascending[at] = min(kept, carried)
    carried = max(kept, carried)
  }

  @ascending[capacity - 1] = carried
}

pub fn Window.median(self) -> Span { @ascending[capacity / 2] }

pub fn Window.longest(self) -> Span { @ascending[capacity - 1] }
