// Two senders, a timer and a worker share a Governor through a lock, and obey its answers late.
// Everything here is slow, since a simulated sleep lasts a whole number of milliseconds.
import cores
import pollwake { Governor, Instant, Limits, SourceId, WakerAction, microsecond, millisecond }
import sim
import tasks

const delay_limit = 250 * millisecond
const time_between_bursts = 1000 * millisecond
const bursts = 6
const events_per_burst = 3

locked port Governed = Governor { arrived, timer_fired, polled }

locked port Inbox = Mailbox {
  push,
  take_all,
  obey,
  take_signal,
  take_due_timer,
  has_timer,
  is_finished,
}

type Mailbox {
  changed: tasks.Notify,
  untaken: Int,
  sent_times: List<Instant> = [],
  is_signaled: Bool = false,
  timer: Int? = none,
}

fn Mailbox.push(edit self, sent_at: Instant) { @sent_times.push(sent_at) }

fn Mailbox.take_all(edit self) -> List<Instant> {
  @untaken -= @sent_times.size
  @changed.wake_all()
  replace(edit @sent_times, [])
}

fn Mailbox.obey(edit self, action: WakerAction) {
  match action {
    :wake => @is_signaled = true
    :gather(deadline) => @timer = min(@timer else deadline, deadline)
    :nothing => {}
  }

  @changed.wake_all()
}

fn Mailbox.take_signal(edit self) -> Bool { replace(edit @is_signaled, false) }

fn Mailbox.take_due_timer(edit self, time: Instant) -> Bool {
  is_due = @timer is some(deadline) and deadline <= time
  if is_due { @timer = none }
  is_due
}

fn Mailbox.has_timer(self) -> Bool { @timer is not none }

fn Mailbox.is_finished(self) -> Bool { @untaken == 0 }

fn now() -> Instant { Clock.monotonic_micros() * microsecond }

fn stall() { _ = tasks.sleep(10ms * Sim.below(4)) }

// Each burst is followed by a long pause, so an event that's stranded waits far too long.
fn send(source: SourceId, start: Instant) {
  for burst in 0..bursts {
    _ = tasks.sleep(1us * ((start + burst * time_between_bursts - now()) / microsecond))
    for _ in 0..events_per_burst {
      sent_at = now()
      Inbox.push(sent_at)
      stall()
      action = Governed.arrived(source, sent_at, 1)
      stall()
      Inbox.obey(action)
    }
  }
}

fn keep_time(source: SourceId, changed: tasks.Notify) {
  while not Inbox.is_finished() {
    _ = changed.wait_until(() => Inbox.has_timer() or Inbox.is_finished())
    _ = tasks.sleep(10ms)
    if Inbox.take_due_timer(now()) {
      action = Governed.timer_fired(source, now())
      stall()
      Inbox.obey(action)
    }
  }
}

fn work(source: SourceId, changed: tasks.Notify) {
  while not Inbox.is_finished() {
    sent_times = Inbox.take_all()
    for sent_at in sent_times { expect now() - sent_at <= delay_limit }
    if Governed.polled(source, now(), sent_times.size) is :sleep {
      _ = changed.wait_until(() => Inbox.take_signal())
    }
  }
}

test "every event is handled within its limit, though threads obey their answers out of order" {
  // With no allowance, these bursts are gathered. A hold is under 100 ms, so the stalls fit the
  // limit.
  var governor = Governor.new(spin_allowance: 0, period: millisecond)
  source = governor.add_source(Limits { delay_limit })
  for _ in 0..15 { governor.woke(source, 5 * millisecond) }
  changed = tasks.Notify.new()
  with Governed = take governor,
      Inbox = Mailbox { changed, untaken: 2 * bursts * events_per_burst } {
    sim.set_max_delay(0s)
    start = now()
    simulate(only: [], () => cores.each(4, core => match core {
      0 => work(source, changed)
      1 => keep_time(source, changed)
      else => send(source, start)
    }))
  }
}
