test "gaps are learned from arrivals, or from polls alone" {
  var reported = Traffic.new(), polled = Traffic.new()
  for n in 0..20 {
    reported.note_arrived(n * 900, 3)
    polled.note_found(n * 900, 3)
  }

  expect reported.typical_gap() == 300 and polled.typical_gap() == 300
}

test "an event that's reported and then found is counted once" {
  var traffic = Traffic.new()
  for n in 0..20 { traffic.note_arrived(n * 1000, 1) }
  for n in 0..20 { traffic.note_found(20_000 + n, 1) }
  expect traffic.typical_gap() == 1000
}

test "late reports don't hide the events that come after the queue has drained" {
  var traffic = Traffic.new()
  traffic.note_found(0, 100)
  traffic.note_arrived(0, 100)
  traffic.note_drained()
  for n in 1..20 { traffic.note_found(n * 1000, 1) }
  expect traffic.typical_gap() == 1000
}

test "a pause between bursts doesn't change the typical gap" {
  var traffic = Traffic.new()
  for burst in 0..10 {
    for n in 0..4 {
      traffic.note_arrived(burst * 1_000_000_000 + n * 1000, 1)
      if burst >= 3 { expect traffic.typical_gap() == 1000 }
    }
  }
}

test "one wrong time, however far off, doesn't spoil the gaps after it" {
  var traffic = Traffic.new()
  traffic.note_arrived(5000, 1)
  traffic.note_arrived(each(0, 1 << 62), 1)
  for n in 6..26 { traffic.note_arrived(n * 1000, 1) }
  expect traffic.typical_gap() == 1000
}
