// A worker stops spinning in good time, and only sleeps after an empty last check.
part of proved

// A worker is told to sleep exactly when its last check was empty, and no arrival has been
// reported for any of its open sources since it was told to make that check.
pub fn sleep_follows_a_last_check(edit governor: Governor, kind: NewWorker, calls: [Call]) -> Bool {
  claim result

  watched = add_worker(edit governor, kind)
  var is_checking = false
  for call in calls {
    invariant is_checking == (governor.workers[watched.index()].phase is :checking)

    match call {
      :polled(poll, now) if poll.worker() == watched => {
        action = polled(edit governor, poll, now)
        if (action is :sleep) != (is_checking and poll.is_empty()) { return false }
        is_checking = action is :last_check
      }
      else => {
        make_call(edit governor, call)
        if call is :arrived(source, _, _) and source.is_served_by(governor, watched) {
          is_checking = false
        }
      }
    }
  }

  true
}

// A worker whose polls stay empty is never told to spin for longer, in all, than five of the
// slowest wake-up that has been reported. Once that time has passed, it's told to make its last
// check.
pub fn an_idle_worker_stops_spinning(
  edit governor: Governor,
  kind: NewWorker,
  calls: [Call],
) -> Bool {
  claim result

  watched = add_worker(edit governor, kind)
  var slowest: Span = 0, idle_since: Instant? = none, is_checking = false
  for call in calls {
    invariant has(governor, watched)
    invariant every cost in governor.workers[watched.index()].wake_costs.samples() {
      cost <= slowest
    }

    invariant governor.workers[watched.index()].granted_until
      <= governor.workers[watched.index()].granted_from + 5 * slowest
    invariant is_checking == (governor.workers[watched.index()].phase is :checking)
    invariant if governor.workers[watched.index()].phase is :spinning(since) {
      idle_since == since and governor.workers[watched.index()].granted_until <= since + 5 * slowest
    } else {
      idle_since is none
    }

    match call {
      :polled(poll, now) if poll.worker() == watched => {
        since: Instant = min(idle_since else now, now)
        stop_by = since + 5 * slowest
        action = polled(edit governor, poll, now)
        if action is :spin(deadline) and deadline > stop_by { return false }
        if poll.is_empty() and now >= stop_by and not is_checking and action != :last_check {
          return false
        }

        idle_since = if action is :spin(_) { since } else { none }
        is_checking = action is :last_check
      }
      else => {
        make_call(edit governor, call)
        if call is :woke(id, cost) and id == watched { slowest = max(slowest, cost) }
        if call is :arrived(source, _, _) and source.is_served_by(governor, watched) {
          is_checking = false
        }
      }
    }
  }

  true
}

// However its events keep coming, a worker is never told to spin a second or more after its first
// `:spin`, until it has been told to sleep. So it can't spin for good on an old wake-up cost.
pub fn a_worker_sleeps_after_a_second_of_spinning(
  edit governor: Governor,
  kind: NewWorker,
  calls: [Call],
) -> Bool {
  claim result

  watched = add_worker(edit governor, kind)
  var stint = Stint {}
  for call in calls {
    invariant has(governor, watched)
    invariant stint.first_spin == governor.workers[watched.index()].first_spin

    match call {
      :polled(poll, now) if poll.worker() == watched => {
        action = polled(edit governor, poll, now)
        if action is :spin(_) and stint.is_over(now) { return false }
        stint.note(action, now)
      }
      else => make_call(edit governor, call)
    }
  }

  true
}
