// The first event after a lull gets exactly the answer that the rules give.
part of proved

// The first event for a sleeping worker whose mode is polling wakes it at once, with two
// exceptions: the worker was last told to stop before it had spun for as long as its traffic called
// for or for a second in all, or 8 of its last 15 spins failed and the event comes too soon. Then
// the event is gathered, if there's room.
pub fn polling_resumes_after_a_lull(
  edit governor: Governor,
  kind: NewWorker,
  calls: [Call],
) -> Bool {
  claim result

  watched = add_worker(edit governor, kind)
  var history = History { worker: watched, waking_percent: kind.waking_percent() }
  for call in calls {
    invariant history.agrees_with(governor) and history.worker == watched

    match call {
      :polled(poll, now) if poll.worker() == watched => history.polled(edit governor, poll, now)
      :arrived(source, at, count) if source.is_served_by(governor, watched) => {
        before = copy history
        action = history.arrived(edit governor, source, at, count)
        if before.is_in_lull and mode(governor, watched) is :polling {
          if action != before.answer_after_lull(governor, source, at, count) { return false }
        }
      }
      :timer_fired(id, now) if id == watched => {
        if timer_fired(edit governor, id, now) is :wake { history.woken_at = now }
      }
      else => make_call(edit governor, call)
    }
  }

  true
}

// What a caller can work out about a worker's spins and wake-ups, from the answers.
type History {
  worker: AnyWorker,
  waking_percent: Percent,
  spinning_since: Instant? = none,
  stint: Stint = Stint {},
  spun_in_full: Bool = true,
  is_in_lull: Bool = true,
  recent_spins: List<Outcome> = List.filled(15, Outcome.paid),
  woken_at: Instant? = none,
}

// The rule itself. `governor` has already counted the event, so its estimates include the lull.
fn History.answer_after_lull(
  self,
  governor: Governor,
  source: Source,
  at: Instant,
  count: Count,
) -> WakerAction {
  learned = estimates(governor, @worker)
  if @spun_in_full and not @would_spin_in_vain(learned, at) { return :wake }
  slack = delay_limit(governor, source) - learned.slowest_wake_cost
  tuning = first_tuning(governor, source, @waking_percent)
  gather_if_room(tuning, slack, timer_tick(governor), at, count)
}

fn History.would_spin_in_vain(self, learned: Estimates, at: Instant) -> Bool {
  spacing = learned.typical_wake_cost * 100 / @waking_percent
  is_too_soon = @woken_at is some(last) and at < last + spacing
  is_too_soon and @recent_spins.count(outcome => outcome is :failed) >= 8
}

// The batch and hold for a source's event, if it's the first of a batch.
fn first_tuning(governor: Governor, source: Source, waking_percent: Percent) -> Tuning {
  match source {
    :lone(id) => governor.tuning(id)
    :member(id) => {
      own_gap = governor.typical_gap(id) else panic("the member is open")
      limits = open_member(governor, id).limits
      member_tuning(governor.worker_estimates(id.worker), waking_percent, limits, own_gap)
    }
  }
}

// The rule for a member's batch and hold, as README.md gives it.
fn member_tuning(
  learned: Estimates,
  waking_percent: Percent,
  limits: MemberLimits,
  own_gap: Span,
) -> Tuning {
  // The code gets there by tuning the worker with no limits, and then applying the member's.
  spec unlimited = tune(learned, loosest(waking_percent))

  claim result.hold == min(unlimited.hold, member_hold(learned, limits, own_gap))
  claim result.hold == 0 or result.batch == min(unlimited.batch, limits.max_batch)

  gap = max(learned.typical_gap, 1)
  size = max((learned.typical_wake_cost * 100 / waking_percent).ceil_div(gap), 1)
  slack = limits.delay_limit - learned.slowest_wake_cost
  times_to_fill = min(i128(size - 1) * gap, i128(limits.max_batch - 1) * max(own_gap, 1))
  hold = if gap > slack { 0 } else { Int(min(2 * times_to_fill, slack)) }
  Tuning { spin: 0, batch: min(size, limits.max_batch), hold }
}

// There's no room to gather events that fill a batch by themselves, or can't be held for any time.
fn gather_if_room(
  tuning: Tuning,
  slack: Int,
  tick: Tick,
  at: Instant,
  count: Count,
) -> WakerAction {
  if count >= tuning.batch or tuning.hold == 0 { return :wake }
  deadline = tick_for(at + tuning.hold, min(at + slack, last_instant), tick)
  if at < deadline { :gather(deadline) } else { :wake }
}

// A deadline is rounded up, unless that's too late for the delay limit or the clock.
fn tick_for(time: Int, latest: Int, tick: Tick) -> Int {
  claim result == rounded(time, latest, tick)

  next_tick = time.round_up(tick)
  if next_tick <= latest { next_tick } else { latest - latest.floor_mod(tick) }
}

// Reports a poll, and notes the answer.
fn History.polled(edit self, edit governor: Governor, poll: Poll, now: Instant) {
  proved require @agrees_with(governor) and poll.worker() == @worker

  claim @agrees_with(governor)

  since: Instant = min(@spinning_since else now, now)
  action = polled(edit governor, poll, now)
  if action is :last_check {
    @spun_in_full = now - since >= spin_time(governor, @worker) or @stint.is_over(now)
  }

  if @spinning_since is not none {
    if not poll.is_empty() { @recent_spins = @recent_spins[1..] + [:paid] }
    if action is :last_check and @spun_in_full { @recent_spins = @recent_spins[1..] + [:failed] }
  }

  @spinning_since = if action is :spin(_) { since } else { none }
  @stint.note(action, now)
  @is_in_lull = action is :sleep
}

// Reports an arrival, and notes the answer.
fn History.arrived(
  edit self,
  edit governor: Governor,
  source: Source,
  at: Instant,
  count: Count,
) -> WakerAction {
  proved require @agrees_with(governor) and source.is_served_by(governor, @worker)

  claim @agrees_with(governor)
  claim if old @is_in_lull and mode(governor, @worker) is :polling {
    result == (old self).answer_after_lull(governor, source, at, count)
  }

  action = arrived(edit governor, source, at, count)
  proof if source is :member(id) { holds_round_together(governor, id, at) }
  if action is :wake { @woken_at = at }
  @is_in_lull = false
  action
}

// The rest is only for the proof.

spec fn History.agrees_with(self, governor: Governor) -> Bool {
  if not has(governor, @worker) { return false }
  worker = governor.workers[@worker.index()]
  worker.limits.waking_percent == @waking_percent
    and (if worker.is_shared { worker.limits == loosest(@waking_percent) })
    and worker.spins.outcomes() == @recent_spins
    and worker.woken_at == @woken_at
    and worker.first_spin == @stint.first_spin
    and worker.was_refused != @spun_in_full
    and @is_in_lull == (worker.phase is :asleep)
    and match worker.phase {
      :spinning(since) => @spinning_since == since
      else => @spinning_since is none
    }
}

spec fn loosest(waking_percent: Percent) -> Limits {
  Limits { delay_limit: longest_span, waking_percent }
}

spec fn own_hold(worker: Worker, member: Member) -> Span {
  member_hold(worker.estimates(), member.limits, member.traffic.typical_gap())
}

// The code rounds the worker's hold and the member's apart, where the rule rounds the least.
proof fn holds_round_together(governor: Governor, id: MemberId, at: Instant) {
  require governor.is_open(id)

  spec worker = governor.workers[id.worker.index]
  spec member = open_member(governor, id)
  spec learned = worker.estimates()
  spec (time, latest) =
    (at + worker.tuning().hold, min(at + learned.slack(worker.limits.delay_limit), last_instant))
  spec (own_time, own_latest) = (
    at + own_hold(worker, member),
    min(at + learned.slack(member.limits.delay_limit), last_instant),
  )
  spec tick = governor.timer_tick

  claim min(rounded(time, latest, tick), rounded(own_time, own_latest, tick))
    == rounded(min(time, own_time), min(latest, own_latest), tick)

  rounding_keeps_order(time, latest, own_time, own_latest, tick)
}

proof fn rounding_keeps_order(
  time: Int,
  latest: Int,
  other_time: Int,
  other_latest: Int,
  tick: Tick,
) {
  claim min(rounded(time, latest, tick), rounded(other_time, other_latest, tick))
    == rounded(min(time, other_time), min(latest, other_latest), tick)
}
