// Checks when a polled source is gathered because its spins keep finding nothing.
import pollwake { Governor, Instant, Limits, SourceId, Span, Tuning, WakerAction, millisecond }
import ./setup { add_trained, new_governor, settle, usual }

// Sends bursts 20 us apart. Each wakes the worker, whose spin then fails.
fn Governor.send_bursts(edit self, id: SourceId, start: Instant, bursts: Size) {
  for burst in 0..bursts {
    at = start + burst * 20_000
    expect @arrived(id, at) == :wake
    for later in [1000, 2000] { expect @arrived(id, at + later) == :nothing }
    expect @polled(id, at + 5000, found: 3) == :poll_again
    settle(edit self, :lone(id), at + 5000)
  }
}

// Has each of these spins find an event after 1 us.
fn Governor.pay_spins(edit self, id: SourceId, start: Instant, spins: Size) {
  for now in start..start + spins * 1000 by 1000 {
    expect @polled(id, now, found: 0) is :spin(_)
    expect @polled(id, now + 1000, found: 1) == :poll_again
  }
}

// The eighth burst is at 240 us.
fn after_bursts(
  bursts: Size,
  limits: Limits = usual,
  allowance: Span = 10 * millisecond,
) -> (Governor, SourceId) {
  var governor = new_governor(allowance)
  id = add_trained(edit governor, gap: 1000, limits: limits)
  governor.send_bursts(id, 100_000, bursts)
  (governor, id)
}

test "after eight failed spins, an event that comes too soon is gathered" {
  var (governor, id) = after_bursts(8)
  expect governor.arrived(id, 260_000) == :gather(358_000)
  expect governor.tuning(id) == Tuning { spin: 5000, batch: 50, hold: 98_000 }
  expect governor.tuning(id).mode() == :polling
}

test "an event comes too soon until ten wake-up costs after the last wake-up" {
  var (governor, id) = after_bursts(8)
  (at, answer) = each(
    (290_000, WakerAction.wake),
    (289_999, WakerAction.gather(387_999)),
    (239_000, WakerAction.gather(337_000)),
  )

  expect governor.arrived(id, at) == answer
}

test "an event that comes too soon is held within its delay limit" {
  var (governor, id) = after_bursts(8, Limits { delay_limit: 25_000 })
  expect governor.arrived(id, 260_000) == :gather(280_000)
}

test "failed spins hold nothing if the limits leave no room, or allow that much waking" {
  limits = each(Limits { ..usual, max_batch: 1 }, Limits { ..usual, waking_percent: 25 })
  var (governor, id) = after_bursts(8, limits)
  expect governor.arrived(id, 260_000) == :wake
}

test "a timer's wake-up counts from when the timer was reported" {
  var (governor, id) = after_bursts(8)
  expect governor.arrived(id, 260_000) == :gather(358_000)
  expect governor.timer_fired(id, 360_000) == :wake
  expect governor.polled(id, 365_000, found: 1) == :poll_again
  settle(edit governor, :lone(id), 365_000)
  (at, answer) = each((409_000, WakerAction.gather(507_000)), (410_000, WakerAction.wake))
  expect governor.arrived(id, at) == answer
}

test "a worker is woken at once again when most of its last 15 spins have paid" {
  var (governor, id) = after_bursts(8)
  (paid, answer) = each((7, WakerAction.gather(428_000)), (8, WakerAction.wake))
  expect governor.arrived(id, 300_000) == :wake
  expect governor.polled(id, 305_000, found: 1) == :poll_again
  governor.pay_spins(id, 305_000, paid)
  settle(edit governor, :lone(id), 305_000 + paid * 1000)
  expect governor.arrived(id, 330_000) == answer
}

test "a full batch that began too soon wakes the worker, and counts as its last wake-up" {
  var (governor, id) = after_bursts(8, Limits { ..usual, max_batch: 3 })
  expect governor.arrived(id, 260_000, count: 2) == :gather(264_000)
  expect governor.arrived(id, 262_000) == :wake
  expect governor.polled(id, 267_000, found: 3) == :poll_again
  settle(edit governor, :lone(id), 267_000)
  (at, answer) = each((311_999, WakerAction.gather(315_999)), (312_000, WakerAction.wake))
  expect governor.arrived(id, at) == answer
}

test "a spin has failed even if the last check then finds an event" {
  var (governor, id) = after_bursts(7)
  expect governor.polled(id, 240_000, found: 0) == :spin(245_000)
  expect governor.polled(id, 245_000, found: 0) == :last_check
  expect governor.polled(id, 245_000, found: 1) == :poll_again

  // These eight spins leave exactly eight failures among the last 15, counting the one above.
  governor.pay_spins(id, 245_000, 7)
  settle(edit governor, :lone(id), 252_000)
  expect governor.arrived(id, 260_000) == :gather(358_000)
}

test "a spin has failed if it's ended after a second of spinning, which isn't a refusal" {
  var (governor, id) = after_bursts(6)
  governor.pay_spins(id, 220_000, 1)
  later = 220_000 + 1000 * millisecond
  expect governor.polled(id, later - 1, found: 0) == :spin(later + 4999)
  expect governor.polled(id, later, found: 0) == :last_check
  expect governor.polled(id, later, found: 0) == :sleep

  // One more failure makes eight.
  governor.send_bursts(id, later + 20_000, 1)
  expect governor.arrived(id, later + 40_000) == :gather(later + 138_000)
}

test "a spin that's answered with another isn't counted" {
  var (governor, id) = after_bursts(6)
  for now in 220_000..220_020 { expect governor.polled(id, now, found: 0) == :spin(225_000) }
  settle(edit governor, :lone(id), 225_000)
  expect governor.arrived(id, 230_000) == :wake
  expect governor.polled(id, 235_000, found: 1) == :poll_again
  settle(edit governor, :lone(id), 235_000)
  expect governor.arrived(id, 250_000) == :gather(348_000)
}

test "a spin that the allowance cuts short isn't counted" {
  var (governor, id) = after_bursts(6, allowance: 32_000)
  expect governor.polled(id, 220_000, found: 0) == :spin(222_000)
  settle(edit governor, :lone(id), 222_000)

  // It takes two more failures, in the next period, to make eight. The first ends the refusal.
  next = 10 * millisecond
  settle(edit governor, :lone(id), next)
  governor.send_bursts(id, next + 20_000, 1)
  expect governor.arrived(id, next + 40_000) == :gather(next + 138_000)
}

test "nothing comes too soon for a source that was never woken, though another was" {
  var (governor, _) = after_bursts(8)
  id = add_trained(edit governor, gap: 1000)
  for spin in 0..15 { settle(edit governor, :lone(id), 20_000 + spin * 5000) }
  expect governor.arrived(id, each(0, 260_000)) == :wake
}
