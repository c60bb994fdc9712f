import random

test "it agrees with sorting the last 15 samples" (seed: u64, assumed: Span) {
  largest = each(3, longest_span)  // A small range makes many ties.
  var rng = random.new(seed), window = Window.new(assumed), samples = List.filled(15, assumed)
  for _ in 0..60 {
    sample = rng.between(0, largest)
    window.add(sample)
    samples.push(sample)
    recent = samples.last_items(15).sorted()
    expect window.median() == recent[7] and window.longest() == recent[14]
  }
}

test "the median follows a change at its eighth sample" {
  var window = Window.new(1000)
  for _ in 0..7 { window.add(5) }
  expect window.median() == 1000
  window.add(5)
  expect window.median() == 5
}
