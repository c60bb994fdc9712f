// The `:spin` answers stay within the allowance, and respect each worker's share of it.
part of proved

// The stretch of the clock that a worker was last told to spin through.
type Stretch { from: Int = 0, until: Int = 0 }

// Where a spin that starts at `now` leaves this stretch, and so begins to be new time.
fn Stretch.new_time_from(self, now: Instant) -> Int {
  if @from <= now < @until { @until } else { now }
}

// Notes a `:spin` answer, and returns where its new time begins.
fn Stretch.note_spin(edit self, now: Instant, until: Int) -> Int {
  from = @new_time_from(now)
  if from == now { @from = now }
  @until = until
  from
}

spec fn Stretch.is_granted_to(self, worker: Worker) -> Bool {
  @from == worker.granted_from and @until == worker.granted_until
}

// The time that the `:spin` answers add up to, within any one period, is at most the allowance.
// Each counts from its poll to its deadline, apart from what its worker had just been given.
pub fn spinning_stays_within_allowance(
  allowance: Span,
  period: Period,
  tick: Tick,
  period_start: Instant,
  calls: [Call],
) -> Bool {
  require period_start % period == 0

  claim result

  period_end = period_start + period
  var governor = Governor.new(allowance, period, tick), spins = List<Stretch>(), granted = 0
  for call in calls {
    invariant spins.size == governor.workers.size
    invariant every index, worker in governor.workers { spins[index].is_granted_to(worker) }

    // The total is zero before the period, is what's been charged during it, and then stays put.
    invariant 0 <= granted <= allowance
    invariant if governor.allowance.period_end < period_end { granted == 0 }
    invariant if governor.allowance.period_end == period_end {
      granted + governor.allowance.left == allowance
    }

    :polled(poll, now) = call else {
      make_call(edit governor, call)
      if call is :add_worker(_) { spins.push(Stretch {}) }
      continue
    }

    id = poll.worker()
    if has(governor, id) and polled(edit governor, poll, now) is :spin(until) {
      from = spins[id.index()].note_spin(now, until)
      spec latest_end = governor.allowance.period_end

      // Any new time lies in the latest period, and periods don't overlap.
      prove from == until or (latest_end - period <= from and until <= latest_end)
      prove latest_end == period_end
        or latest_end <= period_start
        or latest_end - period >= period_end
      granted += max(min(until, period_end) - max(from, period_start), 0)
    }
  }

  granted <= allowance
}

// What a caller can work out about the latest period, from the `:spin` answers alone.
type Ledger {
  allowance: Span,
  period: Period,
  period_end: Int = 0,
  left: Int = 0,
  // These have an item for each worker.
  spins: List<Stretch> = [],
  unused_shares: List<Int> = [],
}

// Makes a call that isn't a poll.
fn Ledger.pass_on(edit self, edit governor: Governor, call: Call) {
  proved require @agrees_with(governor) and call is not :polled(_, _)

  claim @agrees_with(governor)
  claim every worker: AnyWorker { stays_idle(old governor, governor, worker, call) }

  make_call(edit governor, call)
  if call is :add_worker(_) {
    @spins.push(Stretch {})
    @unused_shares.push(0)
  }
}

// Reports a poll, and charges the worker for any new time that the answer grants.
fn Ledger.poll(edit self, edit governor: Governor, poll: Poll, now: Instant) -> WorkerAction {
  proved require @agrees_with(governor) and has(governor, poll.worker())

  claim @agrees_with(governor)

  id = poll.worker()
  action = polled(edit governor, poll, now)
  :spin(until) = action else return action
  granted = until - @spins[id.index()].note_spin(now, until)
  if granted == 0 { return action }
  if now >= @period_end {
    @period_end = (now / @period + 1) * @period
    @left = @allowance
    @unused_shares = List.filled(@spins.size, @allowance / @spins.size)
  }

  @unused_shares[id.index()] = max(@unused_shares[id.index()] - granted, 0)
  @left -= granted
  action
}

spec fn Ledger.agrees_with(self, governor: Governor) -> Bool {
  @allowance > 0
    and @allowance == governor.allowance.per_period
    and @period == governor.allowance.period
    and @period_end == governor.allowance.period_end
    and @left == governor.allowance.left
    and @spins.size == governor.workers.size
    and @unused_shares.size == governor.workers.size
    and (every index, worker in governor.workers { @spins[index].is_granted_to(worker) })
    and every index, unused in @unused_shares { governor.allowance.unused_share(index) == unused }
}

// What's left of a worker's equal share, in the period of a poll at `now`.
fn Ledger.share_at(self, id: AnyWorker, now: Instant) -> Int {
  if now < @period_end { @unused_shares[id.index()] } else { @allowance / @spins.size }
}

// A worker that's granted more than its equal share of a period leaves the others their unused
// shares, in proportion to how much of the period remains.
pub fn borrowing_leaves_time_for_the_others(
  allowance: Span,
  period: Period,
  tick: Tick,
  calls: [Call],
) -> ProofOnly<Bool> {
  require allowance > 0

  claim result

  var governor = Governor.new(allowance, period, tick), ledger = Ledger { allowance, period }
  spec var is_fair = true
  for call in calls {
    :polled(poll, now) = call else {
      ledger.pass_on(edit governor, call)
      continue
    }

    id = poll.worker()
    if not has(governor, id) { continue }
    share_ends = ledger.spins[id.index()].new_time_from(now) + ledger.share_at(id, now)
    if ledger.poll(edit governor, poll, now) is :spin(until) and until > share_ends {
      proof unused_shares_add_up(governor.allowance, ledger.unused_shares)
      prove governor.allowance.left * governor.allowance.period
        >= governor.allowance.unused_shares * (governor.allowance.period_end - now)
      spec held = ledger.unused_shares.sum() * (ledger.period_end - now)
      spec is_fair = is_fair and ledger.left * period >= held
    }
  }

  proof_only(is_fair)
}

// A worker whose spin isn't over is granted the rest of it, as far as its equal share, the period
// and what's left of the allowance go. That leaves out a poll that's timed before the latest
// period, or a second or more after the worker's first `:spin` since it slept.
pub fn a_worker_gets_its_share(
  allowance: Span,
  period: Period,
  tick: Tick,
  watched: AnyWorker,
  calls: [Call],
) -> Bool {
  require allowance > 0

  claim result

  var governor = Governor.new(allowance, period, tick), ledger = Ledger { allowance, period }
  var spinning_since: Instant? = none, is_checking = false, stint = Stint {}
  for call in calls {
    invariant stint.first_spin == first_spin(governor, watched)
    invariant match idle_phase(governor, watched) {
      some(:spinning(since)) => spinning_since == since and not is_checking
      some(:checking) => spinning_since is none and is_checking
      else => spinning_since is none and not is_checking
    }

    :polled(poll, now) = call else {
      ledger.pass_on(edit governor, call)
      if call is :arrived(source, _, _) and source.is_served_by(governor, watched) {
        is_checking = false
      }

      continue
    }

    id = poll.worker()
    if not has(governor, id) { continue }
    if id != watched {
      _ = ledger.poll(edit governor, poll, now)
      continue
    }

    since: Instant = min(spinning_since else now, now)
    is_asking =
      poll.is_empty() and not is_checking and ledger.spins[id.index()].new_time_from(now) == now
    owed_until = min(since + spin_time(governor, id), now + ledger.owed_at(id, now))
    action = ledger.poll(edit governor, poll, now)
    spins_until = if action is :spin(until) { until } else { now }
    is_owed = is_asking and not stint.is_over(now)
    if is_owed and spins_until < min(owed_until, last_instant) { return false }
    stint.note(action, now)
    spinning_since = if action is :spin(_) { since } else { none }
    is_checking = action is :last_check
  }

  true
}

// The most that a worker can count on being granted at `now`.
fn Ledger.owed_at(self, id: AnyWorker, now: Instant) -> Int {
  if now < @period_end - @period { return 0 }
  if now < @period_end {
    return min(@share_at(id, now), min(@left, @period_end - now))
  }

  min(@share_at(id, now), (now / @period + 1) * @period - now)
}
