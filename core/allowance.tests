// Returns an allowance of 400 in each period of 1000.
fn shared_among(sources: Size) -> Allowance {
  var allowance = Allowance.new(400, 1000)
  for _ in 0..sources { allowance.add_worker() }
  allowance
}

// Has the first few sources ask to spin throughout a period, and returns what each one got.
fn Allowance.compete(edit self, busy: Size, from: Instant = 0) -> List<Int> {
  var totals = List.filled(busy, 0)
  for now in from..from + 1000 {
    for source in 0..busy { totals[source] += @grant(source, now, 1) }
  }

  totals
}

test "the allowance runs out, and is renewed in the next period" {
  var allowance = shared_among(1)
  expect allowance.grant(0, 0, 300) == 300
  expect allowance.grant(0, 300, 300) == 100
  expect allowance.grant(0, 999, 300) == 0
  expect allowance.grant(0, 1000, 300) == 300
}

test "quiet periods don't save time up" {
  var allowance = shared_among(1)
  expect allowance.grant(0, 0, 1) == 1
  expect allowance.grant(0, 50_000, 1000) == 400
}

test "a grant stops at the end of its period" {
  var allowance = shared_among(1)
  expect allowance.grant(0, 990, 300) == 10
}

test "nothing is granted in a period that's over" {
  var allowance = shared_among(2)
  expect allowance.grant(0, 1000, 10) == 10
  expect allowance.grant(1, 999, 10) == 0
}

test "busy sources get equal amounts, whoever asks first" {
  var allowance = shared_among(4)
  expect allowance.compete(4) == [100, 100, 100, 100]
}

test "a busy source borrows what idle ones leave" {
  var allowance = shared_among(4)
  expect allowance.compete(1) == [399]
}

test "a source that starts late finds time held for it" {
  var allowance = shared_among(2)
  expect allowance.grant(0, 0, 1000) == 200
  expect allowance.grant(0, 250, 1000) == 50
  expect allowance.grant(1, 300, 1000) == 150
}

test "a loan isn't cut to less than the shortest, but a source's own share may be shorter" {
  var allowance = shared_among(2)
  expect allowance.grant(0, 0, 199, shortest_loan: 50) == 199
  expect allowance.grant(0, 5, 1000, shortest_loan: 50) == 2
  expect allowance.grant(0, 254, 1000, shortest_loan: 50) == 0
  expect allowance.grant(0, 255, 1000, shortest_loan: 50) == 50
}

test "a short loan is made if that's all that's wanted, or is left of the period or the allowance" {
  var allowance = shared_among(2)
  expect allowance.grant(0, 0, 200, shortest_loan: 500) == 200
  expect allowance.grant(0, 200, 10, shortest_loan: 500) == 10
  expect allowance.grant(0, 990, 1000, shortest_loan: 500) == 10

  allowance = shared_among(401)  // Every share rounds down to nothing.
  expect allowance.grant(0, 0, 1000, shortest_loan: 500) == 400
}

test "a source that's added during a period has a share from the next one" {
  var allowance = shared_among(1)
  expect allowance.grant(0, 0, 100) == 100
  allowance.add_worker()
  expect allowance.grant(1, 100, 1000) == 30
  expect allowance.grant(1, 1000, 1000) == 200
}

test "sources that are added during a period split its spare time almost evenly" {
  var allowance = shared_among(1)
  expect allowance.grant(0, 0, 1) == 1
  for _ in 0..2 { allowance.add_worker() }
  var totals = [0, 0]
  for now in 0..1000 {
    for newcomer in 0..2 { totals[newcomer] += allowance.grant(1 + newcomer, now, 1) }
  }

  expect totals == [205, 193]
}

test "busy sources split what idle ones leave almost evenly" {
  var allowance = shared_among(8)
  expect allowance.compete(2) == [203, 196]
}

test "a rival that asks only once doesn't keep a busy source from the rest" {
  var allowance = shared_among(8)
  expect allowance.grant(7, 0, 1) == 1
  expect allowance.compete(1) == [398]
}

test "those who asked in one period don't affect the split in the next" {
  var allowance = shared_among(8)
  _ = allowance.compete(each(1, 2, 8))
  expect allowance.compete(2, from: 1000) == [203, 196]
}

test "what's left is known for the latest period and those after it" {
  var allowance = shared_among(1)
  expect allowance.grant(0, 1500, 100) == 100
  expect [999, 1000, 1999, 2000].map(now => allowance.left_at(now)) == [0, 300, 300, 400]
}
