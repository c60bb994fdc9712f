// No event is stranded, however the threads around a source interleave. The promise watches one
// source's queue. If its worker is shared, it may join at any time, and other members may arrive,
// join and close.
part of proved

// One step of threads that hold the governor's lock only to report. Touching the queue, reporting
// that, and obeying the answer are separate steps, so anything can happen between them. Any number
// of senders and timers can be about to obey an answer.
pub type LateStep =
  | join(MemberLimits)
  | push_events(Count)
  | report_arrivals(Instant, Count)
  // A sender sees that arrivals aren't being reported, some time after it queued an event.
  | skip_report
  // The timer may fire at any time, and is no longer set afterward.
  | fire_timer
  | report_timer(Instant)
  // Obeys any one of the answers that senders and timers have been given, by its position.
  | obey_as_waker(Size)
  // Takes at most this many events.
  | poll(Count)
  | report_poll(Poll, Instant)
  | obey_as_worker
  // The worker wakes, with or without a reason, and uses up any wake-up that was remembered.
  | wake_up
  | report_cost(Span)
  | report_for_another_member(MemberId, Instant, Count)
  | other_call(Call)

type Activity = asleep | about_to_poll | about_to_report(Size) | about_to_obey(WorkerAction)

// However late the answers are obeyed, and in whatever order, a worker never sleeps beside a queued
// event unless a report or a wake-up is on its way, or a timer is set or about to be for no later
// than the latest deadline. This needs a timer that's never canceled or postponed.
pub fn late_answers_strand_no_event(
  edit governor: Governor,
  kind: NewWorker,
  steps: [LateStep],
) -> Bool {
  claim result

  id = add_worker(edit governor, kind)
  var watched: Source? = none
  var worker = Activity.asleep, queued = 0, unreported = 0, is_reporting = true
  var unobeyed = List<WakerAction>(), is_signaled = false
  var timer: Int? = none, unreported_timers = 0, deadline = 0
  for step in steps {
    invariant has(governor, id) and queued >= 0 and unreported >= 0 and unreported_timers >= 0
    invariant if watched is some(source) { source.is_served_by(governor, id) }
    invariant match governor.workers[id.index()].phase {
      :awake | :spinning(_) =>
        worker is not :asleep | :about_to_obey(:sleep) or is_signaled or unobeyed.has(:wake)
      :checking => match worker {
        :asleep => false
        :about_to_poll => is_reporting
        :about_to_report(found) => is_reporting and (found > 0 or queued <= unreported)
        :about_to_obey(action) => action is :last_check
      }
      :asleep => is_reporting
        and queued <= unreported
        and worker is not :about_to_obey(:poll_again | :spin(_))
      :gathering(batch) => batch.deadline == deadline
        and (unreported_timers > 0 or will_fire_by(deadline, timer, unobeyed))
    }

    var answer: WakerAction? = none
    match step {
      :join(limits) => if watched is none { watched = join(edit governor, id, limits) }
      :push_events(count) => {
        queued += count
        unreported += count
      }
      :report_arrivals(at, count) => if unreported >= count and watched is some(source) {
        unreported -= count
        answer = arrived(edit governor, source, at, count)
      }
      :skip_report => if unreported > 0 and not is_reporting { unreported -= 1 }
      :fire_timer => {
        timer = none
        unreported_timers += 1
      }
      :report_timer(now) => if unreported_timers > 0 {
        unreported_timers -= 1
        answer = timer_fired(edit governor, id, now)
      }
      :obey_as_waker(position) => if position < unobeyed.size {
        match unobeyed.remove(position) {
          :wake => is_signaled = true
          :gather(time) => timer = min(timer else time, time)
          :nothing => {}
        }
      }
      :poll(most) => if worker is :about_to_poll {
        found = min(queued, most)
        queued -= found
        worker = :about_to_report(found)
      }
      :report_poll(poll, now) => if worker is :about_to_report(found)
          and poll.can_report(id, found) {
        worker = :about_to_obey(polled(edit governor, poll, now))
      }
      :obey_as_worker => if worker is :about_to_obey(action) {
        if action is not :sleep { is_reporting = action is :last_check }
        worker = if action is :sleep { :asleep } else { :about_to_poll }
      }
      :wake_up => if worker is :asleep { (worker, is_signaled) = (:about_to_poll, false) }
      :report_cost(cost) => woke(edit governor, id, cost)
      :report_for_another_member(member, at, count) => if id == :shared(member.worker) {
        answer = governor.member_arrived(member, at, count)
      }
      :other_call(call) => if call.leaves_alone(id, watched) { make_call(edit governor, call) }
    }

    action = answer else continue
    unobeyed.push(action)
    if action is :gather(time) { deadline = time }
  }

  will_be_woken = is_signaled or unobeyed.has(:wake)
  has_timer = unreported_timers > 0 or will_fire_by(deadline, timer, unobeyed)
  is_stranded = worker is :asleep and queued > unreported and not will_be_woken and not has_timer
  not is_stranded
}

// A round may have found anything on the other members, but it isn't empty if this one gave events.
fn Poll.can_report(self, worker: AnyWorker, found: Size) -> Bool {
  @worker() == worker and (found == 0 or not @is_empty())
}

// The other steps make the worker's reports, and the watched source stays open.
fn Call.leaves_alone(self, worker: AnyWorker, watched: Source?) -> Bool {
  if self is :close(id) { watched != Source.member(id) } else { not @is_report_for(worker) }
}

fn will_fire_by(deadline: Int, timer: Int?, unobeyed: [WakerAction]) -> Bool {
  (timer is some(time) and time <= deadline) or unobeyed.has(:gather(deadline))
}
