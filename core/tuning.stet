// Decides how long to spin and how many events to gather, from what's been learned of a source.
import ./units { Instant, Span, Tick, last_instant, longest_span }

pub type Percent = Int where 1 <= it <= 100

pub const default_waking_percent = 10

// What a source asks for.
pub data Limits {
  // The longest that an event may be scheduled to wait, from its arrival until its worker runs.
  delay_limit: Span,
  // Wakes the worker once this many events are waiting. Set it if the source's queue can fill up,
  // and leave room for those that arrive while the worker is waking.
  max_batch: Int where it >= 1 = Int.max_value(),
  // Gathers enough events for wake-ups to take about this much of the time, if the limits allow.
  waking_percent: Percent = default_waking_percent,
}

// What a source that shares a worker asks for. These mean the same as in `Limits`.
pub data MemberLimits { delay_limit: Span, max_batch: Int where it >= 1 = Int.max_value() }

// What's been learned of a source, from its recent arrivals and wake-ups.
pub data Estimates { typical_gap: Span, typical_wake_cost: Span, slowest_wake_cost: Span }

// How long an event can be held, and still leave time for a slow wake-up within its limit.
type Slack = Int where -longest_span <= it <= longest_span

pub fn Estimates.slack(self, delay_limit: Span) -> Slack { delay_limit - @slowest_wake_cost }

// What a source's traffic calls for.
pub data Tuning {
  // How long to spin on an empty queue, if the allowance permits.
  spin: Int where 0 <= it <= 1 << 60,
  // How many events to gather before waking a sleeping worker.
  batch: Int where it >= 1,
  // How long the oldest of them may be held.
  hold: Span,
}

pub type Mode = polling | gathered | immediate

// A source in `:polling` also has a batch and a hold, for when it can't spin.
pub fn Tuning.mode(self) -> Mode {
  if @spin > 0 { :polling } else if @batch > 1 { :gathered } else { :immediate }
}

pub fn tune(estimates: Estimates, limits: Limits) -> Tuning {
  // An event is only held if that leaves time for a slow wake-up.
  claim result.hold == 0 or result.hold + estimates.slowest_wake_cost <= limits.delay_limit
  claim result.batch <= limits.max_batch

  spin = spin_time(estimates.typical_gap, estimates.typical_wake_cost)
  gap = max(estimates.typical_gap, 1)  // Events can share a reading of the clock.
  slack = estimates.slack(limits.delay_limit)

  // Holding an event gains nothing unless another is likely to join it.
  if gap > slack { return Tuning { spin, batch: 1, hold: 0 } }

  batch = time_between_wake_ups(estimates, limits).ceil_div(gap).clamp(1, limits.max_batch)

  // If a batch takes twice as long as expected, the traffic has probably stopped.
  time_to_fill = (batch - 1) * gap
  Tuning { spin, batch, hold: min(2 * time_to_fill, slack) }
}

// How long a member's own limits let its events be held, in a batch that began with its worker's
// `estimates`. The batch's own hold applies too.
pub fn member_hold(estimates: Estimates, limits: MemberLimits, own_gap: Span) -> Span {
  claim result == 0 or result + estimates.slowest_wake_cost <= limits.delay_limit

  // Any member's event can join this one, so it's the worker's gap that decides if holding gains.
  slack = estimates.slack(limits.delay_limit)
  if max(estimates.typical_gap, 1) > slack { return 0 }

  time_to_fill = i128(limits.max_batch - 1) * max(own_gap, 1)
  Int(min(2 * time_to_fill, slack))
}

// When to wake the worker for an event that came `at` this time. That's the end of its hold rounded
// up to a tick, or the tick before if that would overrun its slack or the clock. A time that isn't
// after `at` means at once.
pub fn end_on_tick(at: Instant, hold: Span, slack: Slack, tick: Tick) -> Int {
  claim result <= at or (is_on_tick(result, tick) and result <= min(at + slack, last_instant))
  claim if 0 < hold <= slack {
    result == rounded(at + hold, min(at + slack, last_instant), tick)
  }

  if hold == 0 { return at }
  latest = min(at + min(hold + tick - 1, slack), last_instant)
  latest - latest % tick
}

pub spec fn is_on_tick(time: Int, tick: Tick) -> Bool {
  opaque

  claim result or tick > 1

  time % tick == 0
}

// A time rounded up to a tick. If that's past `latest`, it's the last tick that isn't.
pub spec fn rounded(time: Int, latest: Int, tick: Tick) -> Int {
  opaque

  claim result <= latest
  claim if tick == 1 { result == min(time, latest) }

  next_tick = time.ceil_div(tick) * tick
  if next_tick <= latest { next_tick } else { latest.floor_div(tick) * tick }
}

// Wake-ups that are this far apart take `waking_percent` of the time.
pub fn time_between_wake_ups(estimates: Estimates, limits: Limits) -> Int {
  estimates.typical_wake_cost * 100 / limits.waking_percent
}

// Spinning pays if the next event tends to come in less time than a wake-up costs. Of random gaps,
// 97% are within five times their median. And it's always worth spinning for as long as one
// wake-up costs, since that at most doubles the cost of going to sleep at once.
fn spin_time(gap: Span, wake_cost: Span) -> Int {
  if gap < wake_cost { max(5 * gap, wake_cost) } else { 0 }
}
