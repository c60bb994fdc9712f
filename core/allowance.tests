// Returns an allowance of 400 in each period of 1000.
fn shared_among(workers: Size) -> Allowance {
  var allowance = Allowance.new(400, 1000)
  for _ in 0..workers { allowance.add_worker() }
  allowance
}

// A real call's shortest loan is half a wake-up, so it's only 0 if wake-ups take under 2 ns. A test
// that uses this has the same answers for both.
fn each_shortest_loan() -> Span { each(0, 25) }

// Has the first few workers ask to spin throughout a period, and returns what each one got.
fn Allowance.compete(edit self, busy: Size, shortest_loan: Span, from: Instant = 0) -> List<Int> {
  var totals = List.filled(busy, 0)
  for now in from..from + 1000 {
    for worker in 0..busy { totals[worker] += @grant(worker, now, 1, shortest_loan) }
  }

  totals
}

test "the allowance runs out, and is renewed in the next period" {
  var allowance = shared_among(1)
  shortest_loan = each_shortest_loan()
  expect allowance.grant(0, 0, 300, shortest_loan) == 300
  expect allowance.grant(0, 300, 300, shortest_loan) == 100
  expect allowance.grant(0, 999, 300, shortest_loan) == 0
  expect allowance.grant(0, 1000, 300, shortest_loan) == 300
}

test "quiet periods don't save time up" {
  var allowance = shared_among(1)
  shortest_loan = each_shortest_loan()
  expect allowance.grant(0, 0, 1, shortest_loan) == 1
  expect allowance.grant(0, 50_000, 1000, shortest_loan) == 400
}

test "a grant stops at the end of its period" {
  var allowance = shared_among(1)
  shortest_loan = each_shortest_loan()
  expect allowance.grant(0, 990, 300, shortest_loan) == 10
}

test "nothing is granted in a period that's over" {
  var allowance = shared_among(2)
  shortest_loan = each_shortest_loan()
  expect allowance.grant(0, 1000, 10, shortest_loan) == 10
  expect allowance.grant(1, 999, 10, shortest_loan) == 0
}

test "busy workers get equal amounts, whoever asks first" {
  var allowance = shared_among(4)
  shortest_loan = each_shortest_loan()
  expect allowance.compete(4, shortest_loan) == [100, 100, 100, 100]
}

test "a busy worker borrows what idle ones leave" {
  var allowance = shared_among(4)
  shortest_loan = each_shortest_loan()
  expect allowance.compete(1, shortest_loan) == [399]
}

test "a worker that starts late finds time held for it" {
  var allowance = shared_among(2)
  shortest_loan = each_shortest_loan()
  expect allowance.grant(0, 0, 1000, shortest_loan) == 200
  expect allowance.grant(0, 250, 1000, shortest_loan) == 50
  expect allowance.grant(1, 300, 1000, shortest_loan) == 150
}

test "a loan isn't cut to less than the shortest, but a worker's own share may be shorter" {
  var allowance = shared_among(2)
  expect allowance.grant(0, 0, 199, shortest_loan: 50) == 199
  expect allowance.grant(0, 5, 1000, shortest_loan: 50) == 2
  expect allowance.grant(0, 254, 1000, shortest_loan: 50) == 0
  expect allowance.grant(0, 255, 1000, shortest_loan: 50) == 50
}

test "a short loan is made if that's all that's wanted, or is left of the period or the allowance" {
  var allowance = shared_among(2)
  expect allowance.grant(0, 0, 200, shortest_loan: 500) == 200
  expect allowance.grant(0, 200, 10, shortest_loan: 500) == 10
  expect allowance.grant(0, 990, 1000, shortest_loan: 500) == 10

  allowance = shared_among(401)  // Every share rounds down to nothing.
  expect allowance.grant(0, 0, 1000, shortest_loan: 500) == 400
}

test "a worker that's added during a period has a share from the next one" {
  var allowance = shared_among(1)
  shortest_loan = each_shortest_loan()
  expect allowance.grant(0, 0, 100, shortest_loan) == 100
  allowance.add_worker()
  expect allowance.grant(1, 100, 1000, shortest_loan) == 30
  expect allowance.grant(1, 1000, 1000, shortest_loan) == 200
}

// The splits differ because a new worker that's refused a loan is counted as an asker again.
test "workers that are added during a period split its spare time almost evenly" {
  var allowance = shared_among(1)
  (shortest_loan, split) = each((0, [205, 193]), (25, [207, 191]))
  expect allowance.grant(0, 0, 1, shortest_loan) == 1
  for _ in 0..2 { allowance.add_worker() }
  var totals = [0, 0]
  for now in 0..1000 {
    for newcomer in 0..2 {
      totals[newcomer] += allowance.grant(1 + newcomer, now, 1, shortest_loan)
    }
  }

  expect totals == split
}

test "busy workers split what idle ones leave almost evenly" {
  var allowance = shared_among(8)
  shortest_loan = each_shortest_loan()
  expect allowance.compete(2, shortest_loan) == [203, 196]
}

test "a rival that asks only once doesn't keep a busy worker from the rest" {
  var allowance = shared_among(8)
  shortest_loan = each_shortest_loan()
  expect allowance.grant(7, 0, 1, shortest_loan) == 1
  expect allowance.compete(1, shortest_loan) == [398]
}

test "those who asked in one period don't affect the split in the next" {
  var allowance = shared_among(8)
  shortest_loan = each_shortest_loan()
  _ = allowance.compete(each(1, 2, 8), shortest_loan)
  expect allowance.compete(2, shortest_loan, from: 1000) == [203, 196]
}

test "what's left is known for the latest period and those after it" {
  var allowance = shared_among(1)
  shortest_loan = each_shortest_loan()
  expect allowance.grant(0, 1500, 100, shortest_loan) == 100
  expect [999, 1000, 1999, 2000].map(now => allowance.left_at(now)) == [0, 300, 300, 400]
}
