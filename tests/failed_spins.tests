// Checks when a polled source is gathered because its spins keep finding nothing.
import pollwake { Governor, Instant, Limits, SourceId, Span, Tuning, WakerAction, millisecond }

const usual = Limits { delay_limit: 200_000 }

// Reports empty polls from `start` on, until the worker is asleep.
fn Governor.settle(edit self, id: SourceId, start: Instant) {
  var now = start, action = @polled(id, start, found: 0)
  while action is :spin(deadline) {
    now = deadline
    action = @polled(id, now, found: 0)
  }

  expect action == :last_check
  expect @polled(id, now, found: 0) == :sleep
}

// Adds a polled source whose worker is asleep, and has never spun or been woken.
fn Governor.add_trained(edit self, limits: Limits = usual) -> SourceId {
  id = @add_source(limits)
  for now in 0..=15_000 by 1000 { _ = @polled(id, now, found: 1) }
  @settle(id, 15_000)
  for _ in 0..15 { @woke(id, 5000) }
  id
}

// Sends bursts 20 us apart, from 100 us on. Each wakes the worker, whose spin then fails.
fn Governor.send_bursts(edit self, id: SourceId, bursts: Size) {
  for burst in 0..bursts {
    at = 100_000 + burst * 20_000
    expect @arrived(id, at) == :wake
    for later in [1000, 2000] { expect @arrived(id, at + later) == :nothing }
    expect @polled(id, at + 5000, found: 3) == :poll_again
    @settle(id, at + 5000)
  }
}

// The eighth burst is at 240 us.
fn after_bursts(
  bursts: Size,
  limits: Limits = usual,
  spin_allowance: Span = 10 * millisecond,
) -> (Governor, SourceId) {
  var governor = Governor.new(spin_allowance, period: 10 * millisecond)
  id = governor.add_trained(limits)
  governor.send_bursts(id, bursts)
  (governor, id)
}

test "after eight failed spins, an event that comes too soon is gathered" {
  var (governor, id) = after_bursts(8)
  expect governor.arrived(id, 260_000) == :gather(358_000)
  expect governor.tuning(id) == Tuning { spin: 5000, batch: 50, hold: 98_000 }
  expect governor.tuning(id).mode() == :polling
}

test "an event comes too soon until ten wake-up costs after the last wake-up" {
  var (governor, id) = after_bursts(8)
  (at, answer) = each(
    (290_000, WakerAction.wake),
    (289_999, WakerAction.gather(387_999)),
    (239_000, WakerAction.gather(337_000)),
  )

  expect governor.arrived(id, at) == answer
}

test "an event that comes too soon is held within its delay limit" {
  var (governor, id) = after_bursts(8, Limits { delay_limit: 25_000 })
  expect governor.arrived(id, 260_000) == :gather(280_000)
}

test "failed spins hold nothing if the limits leave no room, or allow that much waking" {
  limits = each(Limits { ..usual, max_batch: 1 }, Limits { ..usual, waking_percent: 25 })
  var (governor, id) = after_bursts(8, limits)
  expect governor.arrived(id, 260_000) == :wake
}

test "a timer's wake-up counts from when the timer was reported" {
  var (governor, id) = after_bursts(8)
  expect governor.arrived(id, 260_000) == :gather(358_000)
  expect governor.timer_fired(id, 360_000) == :wake
  expect governor.polled(id, 365_000, found: 1) == :poll_again
  governor.settle(id, 365_000)
  (at, answer) = each((409_000, WakerAction.gather(507_000)), (410_000, WakerAction.wake))
  expect governor.arrived(id, at) == answer
}

test "a worker is woken at once again when most of its last 15 spins have paid" {
  var (governor, id) = after_bursts(8)
  (paid, answer) = each((7, WakerAction.gather(428_000)), (8, WakerAction.wake))
  expect governor.arrived(id, 300_000) == :wake
  expect governor.polled(id, 305_000, found: 1) == :poll_again
  end = 305_000 + paid * 1000
  for now in 305_000..end by 1000 {
    expect governor.polled(id, now, found: 0) is :spin(_)
    expect governor.polled(id, now + 1000, found: 1) == :poll_again
  }

  governor.settle(id, end)
  expect governor.arrived(id, 330_000) == answer
}
