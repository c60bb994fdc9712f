// A sleeping worker is woken in time, and only once, and its deadlines suit the caller's timer.
part of proved

// While events wait for a sleeping worker, every answer either wakes it or gives a deadline that
// leaves time for a wake-up within the oldest one's delay limit. That time is the slowest of the
// last 15 costs that were reported before the batch began. A timer that fires at the deadline wakes
// it.
pub fn no_event_waits_too_long(edit governor: Governor, limits: Limits, calls: [Call]) -> Bool {
  claim result

  watched = governor.add_source(limits)
  var is_asleep = true, due: Int? = none, deadline = 0
  var recent_costs: List<Span> = List.filled(15, 0), time_to_wake: Span = 0
  for call in calls {
    invariant governor.has(watched) and governor.workers[watched.index].limits == limits
    invariant recent_costs == governor.workers[watched.index].wake_costs.samples()
    invariant match governor.workers[watched.index].phase {
      :asleep => is_asleep and due is none
      :gathering(batch) => is_asleep
        and batch.estimates.slowest_wake_cost == time_to_wake
        and batch.hold + time_to_wake <= limits.delay_limit
        and batch.deadline == deadline
        and due is some(latest)
        and deadline <= latest
      else => not is_asleep and due is none
    }

    var answer: WakerAction? = none
    match call {
      :arrived(:lone(id), at, count) if id == watched => {
        answer = governor.arrived(id, at, count)
        if due is none { time_to_wake = recent_costs.max() else 0 }
        own_due = at + limits.delay_limit - time_to_wake
        if is_asleep { due = min(due else own_due, own_due) }
        prove if governor.workers[watched.index].phase is :gathering(batch) {
          batch.estimates.slowest_wake_cost == time_to_wake
        }

        prove if governor.workers[watched.index].phase is :gathering(batch) {
          0 < batch.hold <= limits.delay_limit - time_to_wake
        }

        prove if answer is some(:gather(time)) { time <= own_due }
        prove if answer is some(:gather(time)) { due is some(latest) and time <= latest }
      }
      :timer_fired(:lone(id), now) if id == watched => {
        answer = governor.timer_fired(id, now)
        if due is not none and now >= deadline and answer != :wake { return false }
      }
      :polled(:single(id, found), now) if id == watched => {
        is_asleep = governor.polled(id, now, found) is :sleep
        due = none
      }
      :woke(:lone(id), cost) if id == watched => {
        governor.woke(id, cost)
        recent_costs = recent_costs[1..] + [cost]
      }
      else => make_call(edit governor, call)
    }

    match answer else continue {
      :wake => (is_asleep, due) = (false, none)
      :gather(time) => deadline = time
      :nothing => if due is not none { return false }
    }

    if due is some(latest) and deadline > latest { return false }
  }

  true
}

// Every `:gather` deadline, for any worker, is a multiple of the tick that the Governor was given.
pub fn deadlines_fall_on_ticks(allowance: Span, period: Period, tick: Tick, calls: [Call]) -> Bool {
  claim result

  var governor = Governor.new(allowance, period, tick)
  for call in calls {
    invariant governor.timer_tick == tick

    var answer = WakerAction.nothing
    match call {
      :arrived(source, at, count) if has(governor, source.worker()) =>
        answer = arrived(edit governor, source, at, count)
      :timer_fired(id, now) if has(governor, id) => answer = timer_fired(edit governor, id, now)
      else => make_call(edit governor, call)
    }

    if answer is :gather(deadline) and deadline % tick != 0 { return false }
  }

  true
}

// A `:gather` deadline is later than every arrival and timer that has been reported for its batch.
// A batch lasts until its worker is woken or polls.
pub fn no_deadline_is_known_to_be_past(
  edit governor: Governor,
  kind: NewWorker,
  calls: [Call],
) -> Bool {
  claim result

  watched = add_worker(edit governor, kind)
  var latest_report: Instant = 0
  for call in calls {
    invariant has(governor, watched)
    invariant latest_report == governor.workers[watched.index()].phase.latest_report()

    var answer = WakerAction.nothing, time: Instant = 0
    match call {
      :arrived(source, at, count) if source.is_served_by(governor, watched) =>
        (answer, time) = (arrived(edit governor, source, at, count), at)
      :timer_fired(id, now) if id == watched =>
        (answer, time) = (timer_fired(edit governor, id, now), now)
      :polled(poll, now) if poll.worker() == watched => {
        _ = polled(edit governor, poll, now)
        latest_report = 0
      }
      else => make_call(edit governor, call)
    }

    if answer is :wake { latest_report = 0 }
    if answer is :gather(deadline) {
      latest_report = max(latest_report, time)
      if deadline <= latest_report { return false }
    }
  }

  true
}

// Once `max_batch` events have been reported for a sleeping worker, a wake-up has been ordered.
pub fn a_full_batch_wakes_the_worker(
  edit governor: Governor,
  limits: Limits,
  calls: [Call],
) -> Bool {
  claim result

  watched = governor.add_source(limits)
  var is_asleep = true, room: Int = limits.max_batch
  for call in calls {
    invariant governor.has(watched) and governor.workers[watched.index].limits == limits
    invariant match governor.workers[watched.index].phase {
      :asleep => room == limits.max_batch
      :gathering(batch) => batch.missing <= room
      else => not is_asleep
    }

    match call {
      :arrived(:lone(id), at, count) if id == watched => {
        if governor.arrived(id, at, count) is :wake { is_asleep = false }
        if is_asleep { room -= count }
      }
      :timer_fired(:lone(id), now) if id == watched => {
        if governor.timer_fired(id, now) is :wake { is_asleep = false }
      }
      :polled(:single(id, found), now) if id == watched => {
        is_asleep = governor.polled(id, now, found) is :sleep
        room = limits.max_batch
      }
      else => make_call(edit governor, call)
    }

    if is_asleep and room <= 0 { return false }
  }

  true
}

// A wake-up is only ordered for a sleeping worker that has an event waiting, and only once, however
// many more events and timers are reported before it sleeps again.
pub fn a_worker_is_woken_once_per_sleep(
  edit governor: Governor,
  kind: NewWorker,
  calls: [Call],
) -> Bool {
  claim result

  watched = add_worker(edit governor, kind)
  var is_asleep = true, has_event = false
  for call in calls {
    invariant has(governor, watched)
    invariant match governor.workers[watched.index()].phase {
      :asleep => is_asleep
      :gathering(_) => is_asleep and has_event
      else => true
    }

    var answer = WakerAction.nothing
    match call {
      :arrived(source, at, count) if source.is_served_by(governor, watched) => {
        answer = arrived(edit governor, source, at, count)
        has_event = true
      }
      :timer_fired(id, now) if id == watched => answer = timer_fired(edit governor, id, now)
      :polled(poll, now) if poll.worker() == watched => {
        is_asleep = polled(edit governor, poll, now) is :sleep
        has_event = false
      }
      else => make_call(edit governor, call)
    }

    if answer is :wake {
      if not (is_asleep and has_event) { return false }
      is_asleep = false
    }
  }

  true
}
