// The package's promises, for every sequence of calls. Each function here plays a caller, and
// judges the governor only by the answers that it gives. Only the invariants look inside it.
part promises/sharing, promises/threads

import ./core/allowance { unused_shares_add_up }
import ./core/worker as source { Worker }
import ./core/spins { Outcome }
import ./core/units { last_instant }
import ./pollwake {
  Count, Governor, Instant, Limits, Period, SourceId, Span, Tuning, WakerAction, WorkerAction,
}

pub type Call =
  | add_source(Limits)
  | arrived(SourceId, Instant, Count)
  | timer_fired(SourceId, Instant)
  | polled(SourceId, Instant, Size)
  | woke(SourceId, Span)

fn Call.is_for(self, source: SourceId) -> Bool {
  match self {
    :add_source(_) => false
    :arrived(id, _, _) | :timer_fired(id, _) | :polled(id, _, _) | :woke(id, _) => id == source
  }
}

fn make_call(edit governor: Governor, call: Call) {
  match call {
    :add_source(limits) => _ = governor.add_source(limits)
    :arrived(id, at, count) => if governor.has(id) { _ = governor.arrived(id, at, count) }
    :timer_fired(id, now) => if governor.has(id) { _ = governor.timer_fired(id, now) }
    :polled(id, now, found) => if governor.has(id) { _ = governor.polled(id, now, found) }
    :woke(id, cost) => if governor.has(id) { governor.woke(id, cost) }
  }
}

// While events wait for a sleeping worker, every answer either wakes it or gives a deadline that
// leaves time for a wake-up within the oldest one's delay limit. That time is the slowest of the
// last 15 costs that were reported before the batch began. A timer that fires at the deadline wakes
// it.
pub fn no_event_waits_too_long(edit governor: Governor, limits: Limits, calls: [Call]) -> Bool {
  claim result

  watched = governor.add_source(limits)
  var is_asleep = true, due: Int? = none, deadline = 0
  var recent_costs: List<Span> = List.filled(15, 0), time_to_wake: Span = 0
  for call in calls {
    invariant governor.has(watched) and governor.workers[watched.index].limits == limits
    invariant recent_costs == governor.workers[watched.index].wake_costs.samples()
    invariant match governor.workers[watched.index].phase {
      :asleep => is_asleep and due is none
      :gathering(batch) => is_asleep
        and batch.hold + time_to_wake <= limits.delay_limit
        and batch.deadline == deadline
        and due is some(latest)
        and deadline <= latest
      else => not is_asleep and due is none
    }

    var answer: WakerAction? = none
    match call {
      :arrived(id, at, count) if id == watched => {
        answer = governor.arrived(id, at, count)
        if due is none { time_to_wake = recent_costs.max() else 0 }
        own_due = at + limits.delay_limit - time_to_wake
        if is_asleep { due = min(due else own_due, own_due) }
      }
      :timer_fired(id, now) if id == watched => {
        answer = governor.timer_fired(id, now)
        if due is not none and now >= deadline and answer != :wake { return false }
      }
      :polled(id, now, found) if id == watched => {
        is_asleep = governor.polled(id, now, found) is :sleep
        due = none
      }
      :woke(id, cost) if id == watched => {
        governor.woke(id, cost)
        recent_costs = recent_costs[1..] + [cost]
      }
      else => make_call(edit governor, call)
    }

    match answer else continue {
      :wake => (is_asleep, due) = (false, none)
      :gather(time) => deadline = time
      :nothing => if due is not none { return false }
    }

    if due is some(latest) and deadline > latest { return false }
  }

  true
}

// Once `max_batch` events have been reported for a sleeping worker, a wake-up has been ordered.
pub fn a_full_batch_wakes_the_worker(
  edit governor: Governor,
  limits: Limits,
  calls: [Call],
) -> Bool {
  claim result

  watched = governor.add_source(limits)
  var is_asleep = true, room: Int = limits.max_batch
  for call in calls {
    invariant governor.has(watched) and governor.workers[watched.index].limits == limits
    invariant match governor.workers[watched.index].phase {
      :asleep => room == limits.max_batch
      :gathering(batch) => batch.missing <= room
      else => not is_asleep
    }

    match call {
      :arrived(id, at, count) if id == watched => {
        if governor.arrived(id, at, count) is :wake { is_asleep = false }
        if is_asleep { room -= count }
      }
      :timer_fired(id, now) if id == watched => {
        if governor.timer_fired(id, now) is :wake { is_asleep = false }
      }
      :polled(id, now, found) if id == watched => {
        is_asleep = governor.polled(id, now, found) is :sleep
        room = limits.max_batch
      }
      else => make_call(edit governor, call)
    }

    if is_asleep and room <= 0 { return false }
  }

  true
}

// A wake-up is only ordered for a sleeping worker that has an event waiting, and only once, however
// many more events and timers are reported before it sleeps again.
pub fn a_worker_is_woken_once_per_sleep(
  edit governor: Governor,
  limits: Limits,
  calls: [Call],
) -> Bool {
  claim result

  watched = governor.add_source(limits)
  var is_asleep = true, has_event = false
  for call in calls {
    invariant match governor.workers[watched.index].phase {
      :asleep => is_asleep
      :gathering(_) => is_asleep and has_event
      else => true
    }

    var answer = WakerAction.nothing
    match call {
      :arrived(id, at, count) if id == watched => {
        answer = governor.arrived(id, at, count)
        has_event = true
      }
      :timer_fired(id, now) if id == watched => answer = governor.timer_fired(id, now)
      :polled(id, now, found) if id == watched => {
        is_asleep = governor.polled(id, now, found) is :sleep
        has_event = false
      }
      else => make_call(edit governor, call)
    }

    if answer is :wake {
      if not (is_asleep and has_event) { return false }
      is_asleep = false
    }
  }

  true
}

// A worker is told to sleep exactly when its last check was empty, and nothing has been reported
// since it was told to make that check.
pub fn sleep_follows_a_last_check(edit governor: Governor, limits: Limits, calls: [Call]) -> Bool {
  claim result

  watched = governor.add_source(limits)
  var is_checking = false
  for call in calls {
    invariant governor.has(watched)
    invariant is_checking == (governor.workers[watched.index].phase is :checking)

    match call {
      :polled(id, now, found) if id == watched => {
        action = governor.polled(id, now, found)
        if (action is :sleep) != (is_checking and found == 0) { return false }
        is_checking = action is :last_check
      }
      else => {
        make_call(edit governor, call)
        if call is :arrived(id, _, _) and id == watched { is_checking = false }
      }
    }
  }

  true
}

// A worker whose polls stay empty is never told to spin for longer, in all, than five of the
// slowest wake-up that has been reported. Once that time has passed, it's told to make its last
// check.
pub fn an_idle_worker_stops_spinning(
  edit governor: Governor,
  limits: Limits,
  calls: [Call],
) -> Bool {
  claim result

  watched = governor.add_source(limits)
  var slowest: Span = 0, idle_since: Instant? = none, is_checking = false
  for call in calls {
    invariant every cost in governor.workers[watched.index].wake_costs.samples() { cost <= slowest }

    invariant governor.workers[watched.index].granted_until
      <= governor.workers[watched.index].granted_from + 5 * slowest
    invariant is_checking == (governor.workers[watched.index].phase is :checking)
    invariant if governor.workers[watched.index].phase is :spinning(since) {
      idle_since == since and governor.workers[watched.index].granted_until <= since + 5 * slowest
    } else {
      idle_since is none
    }

    match call {
      :polled(id, now, found) if id == watched => {
        since: Instant = min(idle_since else now, now)
        stop_by = since + 5 * slowest
        action = governor.polled(id, now, found)
        if action is :spin(deadline) and deadline > stop_by { return false }
        if found == 0 and now >= stop_by and not is_checking and action != :last_check {
          return false
        }

        idle_since = if action is :spin(_) { since } else { none }
        is_checking = action is :last_check
      }
      else => {
        make_call(edit governor, call)
        if call is :woke(id, cost) and id == watched { slowest = max(slowest, cost) }
        if call is :arrived(id, _, _) and id == watched { is_checking = false }
      }
    }
  }

  true
}

// The first event for a polled source's sleeping worker wakes it at once, with two exceptions: the
// worker was last told to stop before it had spun for as long as its traffic called for, or 8 of
// its last 15 spins failed and the event comes too soon. Then the event is gathered, if there's
// room.
pub fn polling_resumes_after_a_lull(
  edit governor: Governor,
  limits: Limits,
  calls: [Call],
) -> Bool {
  claim result

  watched = governor.add_source(limits)
  var spinning_since: Instant? = none, spun_in_full = true, is_in_lull = true
  var recent_spins: List<Outcome> = List.filled(15, Outcome.paid), woken_at: Instant? = none
  for call in calls {
    invariant governor.workers[watched.index].limits == limits
    invariant governor.workers[watched.index].spins.outcomes() == recent_spins
    invariant governor.workers[watched.index].woken_at == woken_at
    invariant governor.workers[watched.index].was_refused != spun_in_full
    invariant is_in_lull == (governor.workers[watched.index].phase is :asleep)
    invariant match governor.workers[watched.index].phase {
      :spinning(since) => spinning_since == since
      else => spinning_since is none
    }

    match call {
      :polled(id, now, found) if id == watched => {
        since: Instant = min(spinning_since else now, now)
        action = governor.polled(id, now, found)
        if action is :last_check { spun_in_full = now - since >= governor.tuning(id).spin }
        if spinning_since is not none {
          if found > 0 { recent_spins = recent_spins[1..] + [:paid] }
          if action is :last_check and spun_in_full { recent_spins = recent_spins[1..] + [:failed] }
        }

        spinning_since = if action is :spin(_) { since } else { none }
        is_in_lull = action is :sleep
      }
      :arrived(id, at, count) if id == watched => {
        action = governor.arrived(id, at, count)
        tuning = governor.tuning(id)
        spacing = governor.estimates(id).typical_wake_cost * 100 / limits.waking_percent
        is_too_soon = woken_at is some(last) and at < last + spacing
        is_in_vain = is_too_soon and recent_spins.count(outcome => outcome is :failed) >= 8
        expected: WakerAction = if spun_in_full and not is_in_vain {
          :wake
        } else {
          gather_if_room(tuning, at, count)
        }

        if is_in_lull and tuning.mode() is :polling and action != expected { return false }

        is_in_lull = false
        if action is :wake { woken_at = at }
      }
      :timer_fired(id, now) if id == watched => {
        if governor.timer_fired(id, now) is :wake { woken_at = now }
      }
      else => make_call(edit governor, call)
    }
  }

  true
}

// There's no room to gather events that fill a batch by themselves, or can't be held for any time.
fn gather_if_room(tuning: Tuning, at: Instant, count: Count) -> WakerAction {
  deadline = min(at + tuning.hold, last_instant)
  if count < tuning.batch and at < deadline { :gather(deadline) } else { :wake }
}
