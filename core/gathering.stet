// Answers arrivals and timers, by waking a sleeping worker or gathering its events in a batch.
part of worker

pub fn Worker.arrived(edit self, at: Instant, count: Count) -> WakerAction {
  claim follows_arrival(old @phase, @phase, at, result)

  @traffic.note_arrived(at, count)
  match @phase {
    :awake | :spinning(_) => :nothing
    :checking => {
      // The check may have looked just before this event came, so it no longer counts.
      @phase = :awake
      :nothing
    }
    :asleep => {
      Tuning { spin, batch, hold } = @tuning()

      // After a lull, a busy worker goes straight back to polling, if it's allowed to and it pays.
      if spin > 0 and not @was_refused and not (@comes_too_soon(at) and @spins.mostly_failed()) {
        return @wake(at)
      }

      empty = Batch { estimates: @estimates(), hold, deadline: last_instant, missing: batch }
      @add_to_batch(empty, at, count)
    }
    :gathering(batch) => @add_to_batch(batch, at, count)
  }
}

// Whether waking for an event `at` this time would take more than `waking_percent` of the time.
fn Worker.comes_too_soon(self, at: Instant) -> Bool {
  @woken_at is some(last) and at < last + time_between_wake_ups(@estimates(), @limits)
}

fn Worker.add_to_batch(edit self, batch: Batch, at: Instant, count: Count) -> WakerAction {
  proved require is_on_tick(batch.deadline, @tick) or batch.deadline == last_instant

  // Reports can come out of order, so this event may be the oldest.
  deadline = @deadline_with(batch, at, batch.hold, @limits.delay_limit)
  latest_report = max(batch.latest_report, at)
  if count >= batch.missing or latest_report >= deadline { return @wake(at) }
  @phase = :gathering(Batch { ..batch, deadline, missing: batch.missing - count, latest_report })
  :gather(deadline)
}

// Brings the batch's deadline forward, if an event that it has just taken can't be held that long.
pub fn Worker.limit_hold(edit self, at: Instant, hold: Span, delay_limit: Span) -> WakerAction {
  require @phase is :gathering(_)

  :gathering(batch) = @phase else never
  deadline = @deadline_with(batch, at, hold, delay_limit)
  if max(batch.latest_report, at) >= deadline { return @wake(at) }
  @phase = :gathering(Batch { ..batch, deadline })
  :gather(deadline)
}

// The batch's deadline, once it has an event with this time, hold and limit.
inline fn Worker.deadline_with(self, batch: Batch, at: Instant, hold: Span, limit: Span) -> Int {
  spec slack = batch.estimates.slack(limit)

  claim if hold == 0 { result == min(batch.deadline, at) }
  claim if 0 < hold <= slack {
    result == min(batch.deadline, rounded(at + hold, min(at + slack, last_instant), @tick))
  }

  // Every time is on a tick of 1 ns, so that needn't pay for a division.
  if @tick == 1 { return min(batch.deadline, at + hold) }
  min(batch.deadline, end_on_tick(at, hold, batch.estimates.slack(limit), @tick))
}

pub fn Worker.timer_fired(edit self, now: Instant) -> WakerAction {
  claim if result is :gather(deadline) { deadline > max((old @phase).latest_report(), now) }

  :gathering(batch) = @phase else return :nothing
  if now >= batch.deadline { return @wake(now) }
  @phase = :gathering(Batch { ..batch, latest_report: max(batch.latest_report, now) })
  :gather(batch.deadline)
}

fn Worker.wake(edit self, at: Instant) -> WakerAction {
  @woken_at = at
  @phase = :awake
  :wake
}
