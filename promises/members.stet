// A member's own limits are kept, whatever the other members of its worker do.
part of proved

// While a member's events wait for its sleeping worker, every answer either wakes that worker or
// gives a deadline that leaves time for a wake-up within the member's own delay limit. That time is
// the slowest of the last 15 costs that were reported before the batch began, with any member's
// event. A timer that fires at the deadline wakes it. And once `max_batch` of the member's events
// have been reported, a wake-up has been ordered.
//
// The member joins before the call at `joins_at`, and any later call may close it.
pub fn a_member_keeps_its_own_limits(
  edit governor: Governor,
  waking_percent: Percent,
  limits: MemberLimits,
  joins_at: Size,
  calls: [Call],
) -> Bool {
  claim result

  worker = governor.add_worker(waking_percent)
  var watch = Watch { worker, limits, room: limits.max_batch }
  for position, call in calls {
    invariant watch.agrees_with(governor) and watch.worker == worker
    invariant position > joins_at or not watch.has_joined

    if position == joins_at { watch.join(edit governor) }
    match call {
      :arrived(:member(id), at, count) if id.worker == worker =>
        watch.arrived(edit governor, id, at, count)
      :timer_fired(:shared(id), now) if id == worker => watch.timer_fired(edit governor, now)
      :polled(:round(id, round), now) if id == worker => watch.polled(edit governor, now, round)
      :woke(:shared(id), cost) if id == worker => watch.woke(edit governor, cost)
      else => watch.pass_on(edit governor, call)
    }

    is_late = watch.due is some(latest) and (watch.deadline > latest or watch.was_ignored)
    if is_late or (watch.is_asleep and watch.room <= 0) { return false }
  }

  true
}

// What a caller can work out about one member's waiting events, from the answers alone.
type Watch {
  worker: WorkerId,
  limits: MemberLimits,
  has_joined: Bool = false,
  member: MemberId? = none,  // This is none unless it's open.
  is_asleep: Bool = true,
  has_batch: Bool = false,
  recent_costs: List<Span> = List.filled(15, 0),
  time_to_wake: Span = 0,
  // The latest that the worker can be woken for the member's waiting events, if it has any.
  due: Int? = none,
  // The last deadline that was given.
  deadline: Int = 0,
  // Whether the last report for the sleeping worker was left without a wake-up that it needed, or
  // without a deadline.
  was_ignored: Bool = false,
  // How many more of the member's events make its largest batch.
  room: Int,
}

fn Watch.join(edit self, edit governor: Governor) {
  proved require @agrees_with(governor) and not @has_joined

  claim @agrees_with(governor)

  (@member, @has_joined) = (governor.add_member(@worker, @limits), true)
}

fn Watch.arrived(edit self, edit governor: Governor, id: MemberId, at: Instant, count: Count) {
  proved require @agrees_with(governor) and id.worker == @worker

  claim @agrees_with(governor)

  is_open = id == @member or governor.is_open(id)
  answer = governor.member_arrived(id, at, count)
  if not is_open or not @is_asleep { return }
  if not replace(edit @has_batch, true) { @time_to_wake = @recent_costs.max() else 0 }
  if id == @member {
    own_due = at + @limits.delay_limit - @time_to_wake
    @due = min(@due else own_due, own_due)
    @room -= count
  }

  @obey(answer)
}

fn Watch.timer_fired(edit self, edit governor: Governor, now: Instant) {
  proved require @agrees_with(governor)

  claim @agrees_with(governor)

  answer = governor.worker_timer_fired(@worker, now)
  is_due = now >= @deadline
  @obey(answer)
  if is_due and answer != :wake { @was_ignored = true }
}

fn Watch.obey(edit self, answer: WakerAction) {
  @was_ignored = answer is :nothing
  if answer is :gather(time) { @deadline = time }
  if answer is :wake { (@is_asleep, @due) = (false, none) }
}

fn Watch.polled(edit self, edit governor: Governor, now: Instant, round: [Found]) {
  proved require @agrees_with(governor)

  claim @agrees_with(governor)

  @is_asleep = governor.worker_polled(@worker, now, round) is :sleep
  (@has_batch, @due, @room) = (false, none, @limits.max_batch)
}

fn Watch.woke(edit self, edit governor: Governor, cost: Span) {
  proved require @agrees_with(governor)

  claim @agrees_with(governor)

  governor.worker_woke(@worker, cost)
  @recent_costs = @recent_costs[1..] + [cost]
}

fn Watch.pass_on(edit self, edit governor: Governor, call: Call) {
  proved require @agrees_with(governor) and not call.is_report_for(:shared(@worker))

  claim @agrees_with(governor)

  make_call(edit governor, call)
  if call is :close(id) and id == @member { @member = none }
}

spec fn Watch.agrees_with(self, governor: Governor) -> Bool {
  if not governor.has_worker(@worker) { return false }
  worker = governor.workers[@worker.index]
  @recent_costs == worker.wake_costs.samples()
    and (@has_joined or (@member is none and @room == @limits.max_batch))
    and (if @member is some(id) { @agrees_with_member(governor, id) })
    and match worker.phase {
      :asleep => @is_asleep and not @has_batch and @due is none and @room == @limits.max_batch
      :gathering(batch) => @is_asleep
        and @has_batch
        and @room > 0
        and batch.estimates.slowest_wake_cost == @time_to_wake
        and batch.deadline == @deadline
        and if @due is some(latest) { @deadline <= latest and not @was_ignored }
      else => not @is_asleep and @due is none
    }
}

spec fn Watch.agrees_with_member(self, governor: Governor, id: MemberId) -> Bool {
  member = governor.members.get(id.key) else return false
  worker = governor.workers.get(@worker.index) else return false
  id.worker == @worker
    and member.worker == @worker.index
    and member.limits == @limits
    and if worker.phase is :gathering(_) {
      match member.part_in(worker.sleeps) {
        some(part) => part.missing == @room and part.hold + @time_to_wake <= @limits.delay_limit
        none => @room == @limits.max_batch
      }
    }
}

// A member stays open until it's closed, so the promises about open sources apply to it.
pub fn a_member_is_open_until_closed(
  edit governor: Governor,
  worker: WorkerId,
  limits: MemberLimits,
  calls: [Call],
) -> Bool {
  require governor.has_worker(worker)

  claim result

  watched = governor.add_member(worker, limits)
  for call in calls {
    invariant governor.is_open(watched)

    make_call(edit governor, call)
    if call is :close(id) and id == watched { return not governor.is_open(watched) }
  }

  governor.is_open(watched)
}

// A closed member's id is never open again, so no member that's added later has that id.
pub fn a_closed_member_stays_closed(
  edit governor: Governor,
  watched: MemberId,
  calls: [Call],
) -> Bool {
  require governor.is_open(watched)

  claim result

  governor.close(watched)
  for call in calls {
    invariant governor.members.has_expired(watched.key)

    make_call(edit governor, call)
  }

  not governor.is_open(watched)
}
