// Answers arrivals and timers, by waking a sleeping worker or gathering its events in a batch.
part of worker

pub fn Worker.arrived(edit self, at: Instant, count: Count) -> WakerAction {
  claim follows_arrival(old @phase, @phase, at, result)

  @traffic.note_arrived(at, count)
  match @phase {
    :awake | :spinning(_) => :nothing
    :checking => {
      // The check may have looked just before this event came, so it no longer counts.
      @phase = :awake
      :nothing
    }
    :asleep => {
      tuning = @tuning()
      if @resumes_polling(tuning, at) { @wake(at) } else { @begin_batch(tuning, at, count) }
    }
    :gathering(batch) => @add_to_batch(batch, at, count)
  }
}

pub fn Worker.timer_fired(edit self, now: Instant) -> WakerAction {
  claim if result is :gather(deadline) { deadline > max((old @phase).latest_report(), now) }

  :gathering(batch) = @phase else return :nothing
  @gather_or_wake(batch, now)
}

// After a lull, a busy worker goes straight back to polling, if it's allowed to and it pays.
fn Worker.resumes_polling(self, tuning: Tuning, at: Instant) -> Bool {
  tuning.spin > 0 and not @was_refused and not (@comes_too_soon(at) and @spins.mostly_failed())
}

// Whether waking for an event `at` this time would take more than `waking_percent` of the time.
fn Worker.comes_too_soon(self, at: Instant) -> Bool {
  @woken_at is some(last) and at < last + time_between_wake_ups(@estimates(), @limits)
}

// A batch begins with its first event's deadline.
fn Worker.begin_batch(edit self, tuning: Tuning, at: Instant, count: Count) -> WakerAction {
  proved require tuning == @tuning()

  if count >= tuning.batch { return @wake(at) }
  (estimates, hold) = (@estimates(), tuning.hold)
  deadline = min(@deadline_for(estimates, at, hold, @limits.delay_limit), last_instant)
  @gather_or_wake(Batch { estimates, hold, deadline, missing: tuning.batch - count }, at)
}

fn Worker.add_to_batch(edit self, batch: Batch, at: Instant, count: Count) -> WakerAction {
  proved require is_on_tick(batch.deadline, @tick)

  if count >= batch.missing { return @wake(at) }

  // Reports can come out of order, so this event may be the oldest.
  @limit_hold(
    Batch { ..batch, missing: batch.missing - count },
    at,
    batch.hold,
    @limits.delay_limit,
  )
}

// Goes on with a batch, and brings its deadline forward if this event can't be held that long.
pub fn Worker.limit_hold(
  edit self,
  batch: Batch,
  at: Instant,
  hold: Span,
  delay_limit: Span,
) -> WakerAction {
  proved require is_on_tick(batch.deadline, @tick)

  deadline = min(batch.deadline, @deadline_for(batch.estimates, at, hold, delay_limit))
  @gather_or_wake(Batch { ..batch, deadline }, at)
}

// The tick until which an event can be held. If it can't be held at all, that's `at` itself.
inline fn Worker.deadline_for(
  self,
  estimates: Estimates,
  at: Instant,
  hold: Span,
  delay_limit: Span,
) -> Int {
  spec slack = estimates.slack(delay_limit)

  claim if hold == 0 { result == at }
  claim if 0 < hold <= slack {
    min(result, last_instant) == max(rounded(at + hold, min(at + slack, last_instant), @tick), at)
  }

  // Every time is on a tick of 1 ns, so that needn't pay for a division.
  if @tick == 1 { return at + hold }
  max(end_on_tick(at, hold, estimates.slack(delay_limit), @tick), at)
}

// Leaves the worker asleep with this batch, unless one of its reports shows that the deadline has
// come. Every `:gather` answer is made here.
fn Worker.gather_or_wake(edit self, batch: Batch, now: Instant) -> WakerAction {
  proved require is_on_tick(batch.deadline, @tick) or batch.deadline <= now

  latest_report = max(batch.latest_report, now)
  if latest_report >= batch.deadline { return @wake(now) }
  @phase = :gathering(Batch { ..batch, latest_report })
  :gather(batch.deadline)
}

// `at` is the time that was given to the call that's being answered.
pub fn Worker.wake(edit self, at: Instant) -> WakerAction {
  @woken_at = at
  @phase = :awake
  :wake
}
