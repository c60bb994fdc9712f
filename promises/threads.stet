// No event is stranded, however the threads around a source interleave.
part of proved

// One step of the threads around a source. Touching the queue and reporting it are separate steps,
// so anything can happen between them.
pub type Step =
  | push_event
  | report_arrival(Instant)
  | fire_timer(Instant)
  // Takes at most this many events. If the worker was asleep, it has woken for some other reason.
  | poll(Count)
  | report_poll(Instant)
  | report_cost(Span)
  | call_for_another_source(Call)

type Worker = asleep | about_to_poll | about_to_report(Size)

// However the threads interleave, a worker never sleeps beside a queued event unless an arrival is
// about to be reported or a timer is set. That holds even though this caller stops reporting
// arrivals whenever it's allowed to.
pub fn no_event_is_stranded(edit governor: Governor, limits: Limits, steps: [Step]) -> Bool {
  claim result

  id = governor.add_source(limits)
  var worker = Worker.asleep, queued = 0, unreported = 0, is_reporting = true, has_timer = false
  for step in steps {
    invariant governor.has(id) and queued >= 0 and unreported >= 0
    invariant match governor.sources[id.index].phase {
      :awake | :spinning(_) => worker is not :asleep
      :checking => is_reporting
        and worker is not :asleep
        and (worker is not :about_to_report(0) or queued <= unreported)
      :asleep => is_reporting and queued <= unreported
      :gathering(_) => has_timer
    }

    var answer: WakerAction? = none
    match step {
      :push_event => {
        queued += 1
        if is_reporting { unreported += 1 }
      }
      :report_arrival(at) => if unreported > 0 {
        unreported -= 1
        answer = governor.arrived(id, at)
      }
      :fire_timer(now) => answer = governor.timer_fired(id, now)
      :poll(most) => if worker is not :about_to_report(_) {
        found = min(queued, most)
        queued -= found
        worker = :about_to_report(found)
      }
      :report_poll(now) => if worker is :about_to_report(found) {
        action = governor.polled(id, now, found)
        if action is not :sleep { is_reporting = action is :last_check }
        worker = if action is :sleep { :asleep } else { :about_to_poll }
      }
      :report_cost(cost) => governor.woke(id, cost)
      :call_for_another_source(call) => if not call.is_for(id) { make_call(edit governor, call) }
    }

    action = answer else continue
    has_timer = action is :gather(_)
    if action is :wake and worker is :asleep { worker = :about_to_poll }
  }

  is_stranded = worker is :asleep and queued > 0 and unreported == 0 and not has_timer
  not is_stranded
}
