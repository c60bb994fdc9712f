// Follows a worker as it spins, goes to sleep and is woken, and says what to do next.
import ./allowance { Allowance }
import ./spins { Spins }
import ./traffic { Traffic }
import ./tuning {
  Estimates, Limits, Percent, Tuning, end_on_tick, is_on_tick, rounded, time_between_wake_ups, tune,
}
import ./units { Count, Instant, Span, Tick, last_instant, longest_span }
import ./window { Window }

// A worker sleeps after spinning for this long, since only a wake-up can show that waking is cheap.
const longest_stint = 1_000_000_000

// What a worker does after it has reported a poll.
pub type WorkerAction =
  // Handle the events that were found, and poll again.
  | poll_again
  // Keep polling until an event is found or this deadline comes, and then report the last poll.
  | spin(Instant)
  // Make sure that arrivals are being reported, and then poll again.
  | last_check
  // Sleep until woken.
  | sleep

// What to do after reporting an arrival or a timer. Never cancel or postpone a timer, since another
// thread may have set it for a newer answer than yours.
pub type WakerAction =
  // Wake the worker now.
  | wake
  // Leave the worker asleep, and set the timer for this deadline, unless it's set for sooner. It's
  // always a multiple of the timer's tick.
  | gather(Instant)
  // Leave the worker and its timer as they are.
  | nothing

pub type Phase =
  // The worker is running or has been woken, so it's going to poll.
  | awake
  // The worker has found nothing since this time, and is polling on granted time.
  | spinning(Instant)
  // The worker is making its last check, and nothing has arrived since it was told to.
  | checking
  | asleep
  // The worker is asleep, and events are waiting for it.
  | gathering(Batch)

// A batch keeps the estimates and the tuning that it began with.
pub data Batch {
  estimates: Estimates,
  hold: Span,
  deadline: Instant,
  missing: Int where it >= 1,
  // The latest time of its arrivals and timers, which the caller's clock must have reached.
  latest_report: Instant = 0,
}

pub type Worker {
  // Whether it serves members, and not one source that has it to itself.
  pub readonly is_shared: Bool = false,
  pub readonly limits: Limits,
  pub readonly tick: Tick,
  pub readonly traffic: Traffic = Traffic.new(),
  // Until they're measured, wake-ups are taken to be free, so nothing is held or spun.
  pub readonly wake_costs: Window = Window.new(0),
  // A worker starts asleep. If it's really awake, that costs at most one needless wake-up,
  // where the opposite mistake would strand an event.
  pub readonly phase: Phase = :asleep,
  // The latest grant. It outlasts the events that are found, so one grant serves many.
  pub readonly granted_from: Instant = 0,
  pub readonly granted_until: Instant = 0,
  // The time of the poll that got its first `:spin` since it last slept.
  pub readonly first_spin: Instant? = none,
  // Whether the worker last stopped polling because the allowance had nothing for it.
  pub readonly was_refused: Bool = false,
  pub readonly spins: Spins = Spins.new(),
  // The time that was given to the last call that was answered `:wake`.
  pub readonly woken_at: Instant? = none,
  // How many times it has been told to sleep. Each sleep has at most one batch.
  pub readonly sleeps: Int = 0,
}
  claim if @phase is :gathering(batch) {
    is_on_tick(batch.deadline, @tick) and batch.deadline > batch.latest_report
  }

pub fn Worker.new(limits: Limits, tick: Tick) -> Worker { Worker { limits, tick } }

// A shared worker acts as that of one source with the loosest limits. Its members have their own.
pub fn Worker.new_shared(waking_percent: Percent, tick: Tick) -> Worker {
  Worker { is_shared: true, limits: Limits { delay_limit: longest_span, waking_percent }, tick }
}

pub fn Worker.estimates(self) -> Estimates {
  Estimates {
    typical_gap: @traffic.typical_gap(),
    typical_wake_cost: @wake_costs.median(),
    slowest_wake_cost: @wake_costs.longest(),
  }
}

pub fn Worker.tuning(self) -> Tuning { tune(@estimates(), @limits) }

pub fn Worker.woke(edit self, cost: Span) { @wake_costs.add(cost) }

pub fn Worker.arrived(edit self, at: Instant, count: Count) -> WakerAction {
  claim follows_arrival(old @phase, @phase, at, result)

  @traffic.note_arrived(at, count)
  match @phase {
    :awake | :spinning(_) => :nothing
    :checking => {
      // The check may have looked just before this event came, so it no longer counts.
      @phase = :awake
      :nothing
    }
    :asleep => {
      Tuning { spin, batch, hold } = @tuning()

      // After a lull, a busy worker goes straight back to polling, if it's allowed to and it pays.
      if spin > 0 and not @was_refused and not (@comes_too_soon(at) and @spins.mostly_failed()) {
        return @wake(at)
      }

      empty = Batch { estimates: @estimates(), hold, deadline: last_instant, missing: batch }
      @add_to_batch(empty, at, count)
    }
    :gathering(batch) => @add_to_batch(batch, at, count)
  }
}

// An arrival cancels a last check, and either wakes a sleeping worker or gives its batch's
// deadline.
pub spec fn follows_arrival(before: Phase, after: Phase, at: Instant, action: WakerAction) -> Bool {
  match action {
    :wake => before is :asleep | :gathering(_) and after is :awake
    :gather(deadline) => before is :asleep | :gathering(_)
      and after is :gathering(batch)
      and batch.deadline == deadline
      and deadline > batch.latest_report
      and batch.latest_report == max(before.latest_report(), at)
    :nothing => before is not :asleep | :gathering(_)
      and after == if before is :checking { Phase.awake } else { before }
  }
}

pub spec fn Phase.latest_report(self) -> Instant {
  if self is :gathering(batch) { batch.latest_report } else { 0 }
}

// Whether waking for an event `at` this time would take more than `waking_percent` of the time.
fn Worker.comes_too_soon(self, at: Instant) -> Bool {
  @woken_at is some(last) and at < last + time_between_wake_ups(@estimates(), @limits)
}

fn Worker.add_to_batch(edit self, batch: Batch, at: Instant, count: Count) -> WakerAction {
  proved require is_on_tick(batch.deadline, @tick) or batch.deadline == last_instant

  // Reports can come out of order, so this event may be the oldest.
  deadline = @deadline_with(batch, at, batch.hold, @limits.delay_limit)
  latest_report = max(batch.latest_report, at)
  if count >= batch.missing or latest_report >= deadline { return @wake(at) }
  @phase = :gathering(Batch { ..batch, deadline, missing: batch.missing - count, latest_report })
  :gather(deadline)
}

// Brings the batch's deadline forward, if an event that it has just taken can't be held that long.
pub fn Worker.limit_hold(edit self, at: Instant, hold: Span, delay_limit: Span) -> WakerAction {
  require @phase is :gathering(_)

  :gathering(batch) = @phase else never
  deadline = @deadline_with(batch, at, hold, delay_limit)
  if max(batch.latest_report, at) >= deadline { return @wake(at) }
  @phase = :gathering(Batch { ..batch, deadline })
  :gather(deadline)
}

// The batch's deadline, once it has an event with this time, hold and limit.
inline fn Worker.deadline_with(self, batch: Batch, at: Instant, hold: Span, limit: Span) -> Int {
  spec slack = batch.estimates.slack(limit)

  claim if hold == 0 { result == min(batch.deadline, at) }
  claim if 0 < hold <= slack {
    result == min(batch.deadline, rounded(at + hold, min(at + slack, last_instant), @tick))
  }

  // Every time is on a tick of 1 ns, so that needn't pay for a division.
  if @tick == 1 { return min(batch.deadline, at + hold) }
  min(batch.deadline, end_on_tick(at, hold, batch.estimates.slack(limit), @tick))
}

pub fn Worker.timer_fired(edit self, now: Instant) -> WakerAction {
  claim if result is :gather(deadline) { deadline > max((old @phase).latest_report(), now) }

  :gathering(batch) = @phase else return :nothing
  if now >= batch.deadline { return @wake(now) }
  @phase = :gathering(Batch { ..batch, latest_report: max(batch.latest_report, now) })
  :gather(batch.deadline)
}

fn Worker.wake(edit self, at: Instant) -> WakerAction {
  @woken_at = at
  @phase = :awake
  :wake
}

// `account` is this worker's position in the allowance.
pub fn Worker.polled(
  edit self,
  now: Instant,
  found: Size,
  edit allowance: Allowance,
  account: Size,
) -> WorkerAction {
  require account < allowance.accounts.size

  claim follows_poll(old @phase, @phase, found == 0, result)

  if found == 0 { return @found_nothing(now, edit allowance, account) }
  @found_events(now, found)
  :poll_again
}

// A poll ends any batch, and only an empty last check leads to sleep.
pub spec fn follows_poll(
  before: Phase,
  after: Phase,
  is_empty: Bool,
  action: WorkerAction,
) -> Bool {
  match action {
    :poll_again => not is_empty and after is :awake
    :spin(_) => is_empty and before is not :checking and after is :spinning(_)
    :last_check => is_empty and before is not :checking and after is :checking
    :sleep => is_empty and before is :checking and after is :asleep
  }
}

fn Worker.found_events(edit self, now: Instant, count: Count) {
  @traffic.note_found(now, count)
  if @phase is :spinning(_) { @spins.add(:paid) }
  @phase = :awake
}

fn Worker.found_nothing(
  edit self,
  now: Instant,
  edit allowance: Allowance,
  account: Size,
) -> WorkerAction {
  require account < allowance.accounts.size

  if @phase is :checking {
    @traffic.note_drained()
    @phase = :asleep
    @sleeps += 1
    @first_spin = none
    return :sleep
  }

  if @first_spin is some(first) and now - first >= longest_stint {
    return @begin_last_check(is_refused: false)
  }

  // A clock that goes back starts a new spin, or the worker would spin all the way to the old one.
  idle_since: Instant = if @phase is :spinning(since) { min(since, now) } else { now }
  if not @granted_from <= now < @granted_until {
    wanted = idle_since + @tuning().spin - now
    asked = min(wanted, last_instant - now)
    granted = if asked > 0 { allowance.grant(account, now, asked, @shortest_loan()) } else { 0 }
    if granted == 0 { return @begin_last_check(is_refused: wanted > 0) }
    (@granted_from, @granted_until) = (now, now + granted)
  }

  if @first_spin is none { @first_spin = now }
  @phase = :spinning(idle_since)
  :spin(@granted_until)
}

fn Worker.begin_last_check(edit self, is_refused: Bool) -> WorkerAction {
  @was_refused = is_refused
  if @phase is :spinning(_) and not is_refused { @spins.add(:failed) }
  @phase = :checking
  :last_check
}

// Polls are far quicker than wake-ups, so one more poll adds little to a loan of this length. With
// a longer one, a busy worker would get less of a small allowance.
fn Worker.shortest_loan(self) -> Span { @wake_costs.median() / 2 }
