// Keeps the last few measurements of a length of time. Their median ignores the pause between two
// bursts, or one stalled wake-up, which would mislead an average for a long while.
import ./units { Span, longest_span }

// This is odd, so that one sample is in the middle.
const capacity = 15

pub type Window {
  ring: [Span; capacity],
  oldest: Int where 0 <= it < capacity = 0,
  ascending: [Span; capacity],
}
  claim @ascending.is_sorted() and is_permutation(@ascending, @ring)

// Returns a window that gives `assumed` as its median until most of its samples are real.
pub fn Window.new(assumed: Span) -> Window {
  Window { ring: [assumed; capacity], ascending: [assumed; capacity] }
}

// Adds a sample, and forgets the oldest.
pub fn Window.add(edit self, sample: Span) {
  claim @samples() == (old self).samples()[1..] + [sample]

  forgotten = replace(edit @ring[@oldest], sample)
  @oldest = (@oldest + 1) % capacity

  // For the proof, `rest` is the sorted samples without the first that equals the forgotten one.
  spec before = @ascending
  prove before.has(forgotten)
  spec skipped = before.find(forgotten) else 0
  spec rest = before[..].without(skipped)
  prove every i in 0..capacity { (before[i] < forgotten) == (i < skipped) }
  prove is_permutation(rest + [sample], @ring)

  // One pass skips the forgotten sample and merges in the new one. It never stops early, since a
  // branch on random gaps can't be predicted.
  var carried: Span = sample
  for at in 0..capacity - 1 {
    invariant every i in at..capacity { @ascending[i] == before[i] }
    invariant every i in 1..at { @ascending[i - 1] <= @ascending[i] }
    invariant if at > 0 { @ascending[at - 1] <= min(carried, rest[at - 1]) }
    invariant is_permutation(@ascending[..at] + [carried], rest[..at] + [sample])

    (here, next) = (@ascending[at], @ascending[at + 1])
    kept: Span = if here < forgotten { here } else { next }
    spec done = @ascending[..at]
    prove kept == rest[at]
    prove rest[..at + 1] == rest[..at] + [kept]
    proof merging_keeps_samples(done, carried, kept, rest[..at], sample)
    @ascending[at] = min(kept, carried)
    carried = max(kept, carried)
    prove @ascending[..at + 1] == done + [@ascending[at]]
  }

  @ascending[capacity - 1] = carried
}

pub fn Window.median(self) -> Span {
  claim @samples().has(result)

  @ascending[capacity / 2]
}

pub fn Window.longest(self) -> Span {
  claim every sample in @samples() { sample <= result }

  @ascending[capacity - 1]
}

// The samples in the order that they were added.
pub spec fn Window.samples(self) -> [Span] { @ring[@oldest..] + @ring[..@oldest] }

pub proof fn window_agrees_with_sorting(window: Window) {
  claim window.median() == window.samples().sorted()[7]
  claim window.longest() == window.samples().sorted()[14]

  prove is_permutation(window.samples().sorted(), window.ascending)
}

// One step of the pass in `add` neither loses a sample nor repeats one.
proof fn merging_keeps_samples(
  done: [Span],
  carried: Span,
  kept: Span,
  seen: [Span],
  sample: Span,
) {
  require is_permutation(done + [carried], seen + [sample])

  claim is_permutation(done + [min(kept, carried)] + [max(kept, carried)], seen + [kept] + [sample])
}
