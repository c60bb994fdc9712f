// Follows a worker as it spins, goes to sleep and is woken, and says what to do next.
//
// This file has its state. gathering.stet answers arrivals and timers, spinning.stet answers polls,
// and transitions.stet says how those answers may change its phase.
part gathering, spinning, transitions

import ./allowance { Allowance }
import ./spins { Spins }
import ./traffic { Traffic }
import ./tuning {
  Estimates, Limits, Percent, Tuning, end_on_tick, is_on_tick, rounded, time_between_wake_ups, tune,
}
import ./units { Count, Instant, Span, Tick, last_instant, longest_span }
import ./window { Window }

// What a worker does after it has reported a poll.
pub type WorkerAction =
  // Handle the events that were found, and poll again.
  | poll_again
  // Keep polling until an event is found or this deadline comes, and then report the last poll.
  | spin(Instant)
  // Make sure that arrivals are being reported, and then poll again.
  | last_check
  // Sleep until woken.
  | sleep

// What to do after reporting an arrival or a timer. Never cancel or postpone a timer, since another
// thread may have set it for a newer answer than yours.
pub type WakerAction =
  // Wake the worker now.
  | wake
  // Leave the worker asleep, and set the timer for this deadline, unless it's set for sooner. It's
  // always a multiple of the timer's tick.
  | gather(Instant)
  // Leave the worker and its timer as they are.
  | nothing

pub type Phase =
  // The worker is running or has been woken, so it's going to poll.
  | awake
  // The worker has found nothing since this time, and is polling on granted time.
  | spinning(Instant)
  // The worker is making its last check, and nothing has arrived since it was told to.
  | checking
  | asleep
  // The worker is asleep, and events are waiting for it.
  | gathering(Batch)

// A batch keeps the estimates and the tuning that it began with.
pub data Batch {
  estimates: Estimates,
  hold: Span,
  deadline: Instant,
  missing: Int where it >= 1,
  // The latest time of its arrivals and timers, which the caller's clock must have reached.
  latest_report: Instant = 0,
}

pub type Worker {
  // Whether it serves members, and not one source that has it to itself.
  pub readonly is_shared: Bool = false,
  pub readonly limits: Limits,
  pub readonly tick: Tick,
  pub readonly traffic: Traffic = Traffic.new(),
  // Until they're measured, wake-ups are taken to be free, so nothing is held or spun.
  pub readonly wake_costs: Window = Window.new(0),
  // A worker starts asleep. If it's really awake, that costs at most one needless wake-up,
  // where the opposite mistake would strand an event.
  pub readonly phase: Phase = :asleep,
  // The latest grant. It outlasts the events that are found, so one grant serves many.
  pub readonly granted_from: Instant = 0,
  pub readonly granted_until: Instant = 0,
  // The time of the poll that got its first `:spin` since it last slept.
  pub readonly first_spin: Instant? = none,
  // Whether the worker last stopped polling because the allowance had nothing for it.
  pub readonly was_refused: Bool = false,
  pub readonly spins: Spins = Spins.new(),
  // The time that was given to the last call that was answered `:wake`.
  pub readonly woken_at: Instant? = none,
  // How many times it has been told to sleep. Each sleep has at most one batch.
  pub readonly sleeps: Int = 0,
}
  claim if @phase is :gathering(batch) {
    is_on_tick(batch.deadline, @tick) and batch.deadline > batch.latest_report
  }

pub fn Worker.new(limits: Limits, tick: Tick) -> Worker { Worker { limits, tick } }

// A shared worker acts as that of one source with the loosest limits. Its members have their own.
pub fn Worker.new_shared(waking_percent: Percent, tick: Tick) -> Worker {
  Worker { is_shared: true, limits: Limits { delay_limit: longest_span, waking_percent }, tick }
}

pub fn Worker.estimates(self) -> Estimates {
  Estimates {
    typical_gap: @traffic.typical_gap(),
    typical_wake_cost: @wake_costs.median(),
    slowest_wake_cost: @wake_costs.longest(),
  }
}

pub fn Worker.tuning(self) -> Tuning { tune(@estimates(), @limits) }

pub fn Worker.woke(edit self, cost: Span) { @wake_costs.add(cost) }
