// An event loop that serves many connections and a control channel, with one worker. Another core
// sends the events, and now and then replaces a connection with a new one.
import cores
import pollwake {
  Found, Governor, Instant, MemberId, MemberLimits, WakerAction, WorkerId, microsecond, millisecond,
}
import tasks

const connection_limits = MemberLimits { delay_limit: 2 * millisecond }
const control_limits = MemberLimits { delay_limit: 100 * microsecond }

// Both cores report to the same governor.
locked port Governed = Governor {
  add_member,
  close,
  member_arrived,
  worker_timer_fired,
  worker_polled,
  worker_woke,
  worker_mode,
}

locked port Network = ReadyList { push, poll_all, ring, answer }

// Lists the connections that have events, as epoll does.
type ReadyList { bell: tasks.Notify, ready: List<Found> = [], rung_at: Instant? = none }

fn ReadyList.push(edit self, member: MemberId) { @ready.push(Found { member, count: 1 }) }

fn ReadyList.poll_all(edit self) -> List<Found> { replace(edit @ready, []) }

// The ring is remembered, since it can come just before the worker starts to wait for it.
fn ReadyList.ring(edit self, at: Instant) {
  @rung_at = at
  @bell.wake_all()
}

fn ReadyList.answer(edit self) -> Instant? { @rung_at.take() }

data Load { connections: Size, events: Size, gap: Int }
data Totals { events: Int = 0, wake_ups: Int = 0 }

fn now() -> Instant { Clock.monotonic_micros() * microsecond }

// The sender also keeps the worker's one timer, since it's watching the clock anyway.
fn send(worker: WorkerId, load: Load) {
  control = Governed.add_member(worker, control_limits)
  var connections =
    List.filled_by(load.connections, _ => Governed.add_member(worker, connection_limits))
  var sent = 0, next_at = now(), timer: Instant? = none
  while sent < load.events or timer is not none {
    time = now()
    if timer is some(deadline) and time >= deadline {
      timer = none
      obey(Governed.worker_timer_fired(worker, time), edit timer, due: deadline)
    } else if sent < load.events and time >= next_at {
      edit connection = connections[sent % load.connections]
      member = if sent % 100 == 0 { control } else { connection }
      Network.push(member)  // An event has to be in the queue before it's reported.
      obey(Governed.member_arrived(member, time, 1), edit timer, due: time)

      // This connection's last event is still handed over on time.
      if sent % 7 == 0 {
        Governed.close(replace(edit connection, Governed.add_member(worker, connection_limits)))
      }

      sent += 1
      next_at = time + load.gap
    }
  }
}

// A wake-up's cost is counted from when it was due, and the timer is only ever brought forward.
fn obey(action: WakerAction, edit timer: Instant?, due: Instant) {
  match action {
    :wake => Network.ring(due)
    :gather(deadline) => timer = min(timer else deadline, deadline)
    :nothing => {}
  }
}

fn serve(worker: WorkerId, bell: tasks.Notify, expected_events: Size) -> Totals {
  var totals = Totals {}, spin_until = 0
  while totals.events < expected_events {
    var round = Network.poll_all()
    while round.is_empty() and now() < spin_until { round = Network.poll_all() }

    match Governed.worker_polled(worker, now(), round) {
      :poll_again => {
        spin_until = 0  // The next empty round is reported at once, since a spin counts from it.
        totals.events += round.sum(found => found.count)
      }
      :spin(deadline) => spin_until = deadline
      :last_check => {}  // This sender reports every arrival, so there's nothing to turn back on.
      :sleep => {
        :ok(rung_at) = bell.wait_for_item(() => Network.answer()) else break
        Governed.worker_woke(worker, now() - rung_at)
        totals.wake_ups += 1
      }
    }
  }

  totals
}

fn run(load: Load) {
  var governor = Governor.new(spin_allowance: 5 * millisecond, period: 10 * millisecond)
  worker = governor.add_worker()
  bell = tasks.Notify.new()
  with Governed = take governor, Network = ReadyList { bell } {
    cores.each(2, core => {
      if core == 0 { return send(worker, load) }
      Totals { events, wake_ups } = serve(worker, bell, load.events)
      Console.print(
        "{events} events, {load.gap / microsecond} us apart: {Governed.worker_mode(worker)}, "
          + "{wake_ups} wake-ups"
      )
    })
  }
}

fn main() {
  for gap in [2000, 100, 20, 2] {
    run(Load { connections: 64, events: 200_000 / gap, gap: gap * microsecond })
  }
}
