// A program that uses the package. One core sends events, slowly at first and then faster, and a
// worker on another core handles them. The governor tells both what to do.
import cores
import pollwake { Governor, Instant, Limits, SourceId, WakerAction, microsecond, millisecond }
import tasks

// Both cores report to the same governor.
locked port Governed = Governor { arrived, timer_fired, polled, woke, tuning }
locked port Inbox = Mailbox { push, take_all, ring, answer }

// Each event is just the time when it was sent.
type Mailbox { bell: tasks.Notify, events: List<Instant> = [], rung_at: Instant? = none }

fn Mailbox.push(edit self, event: Instant) { @events.push(event) }

fn Mailbox.take_all(edit self) -> List<Instant> { replace(edit @events, []) }

// The ring is remembered, since it can come just before the worker starts to wait for it.
fn Mailbox.ring(edit self, at: Instant) {
  @rung_at = at
  @bell.wake_all()
}

fn Mailbox.answer(edit self) -> Instant? { @rung_at.take() }

data Load { events: Size, gap: Int }
data Totals { events: Int = 0, wake_ups: Int = 0, waited: Int = 0 }

fn now() -> Instant { Clock.monotonic_micros() * microsecond }

// The sender also keeps the timer, since it's watching the clock anyway.
fn send(source: SourceId, load: Load) {
  var unsent = load.events, next_at = now(), timer: Instant? = none
  while unsent > 0 or timer is not none {
    time = now()
    if timer is some(deadline) and time >= deadline {
      timer = none
      obey(Governed.timer_fired(source, time), edit timer, due: deadline)
    } else if unsent > 0 and time >= next_at {
      Inbox.push(time)  // An event has to be in the queue before it's reported.
      obey(Governed.arrived(source, time, 1), edit timer, due: time)
      unsent -= 1
      next_at = time + load.gap
    }
  }
}

// A wake-up's cost is counted from when it was due, so that the governor learns to allow for a late
// timer. The timer is only ever brought forward, which stays safe if several threads share it.
fn obey(action: WakerAction, edit timer: Instant?, due: Instant) {
  match action {
    :wake => Inbox.ring(due)
    :gather(deadline) => timer = min(timer else deadline, deadline)
    :nothing => {}
  }
}

fn work(source: SourceId, bell: tasks.Notify, expected_events: Size) -> Totals {
  var totals = Totals {}, spin_until = 0
  while totals.events < expected_events {
    var events = Inbox.take_all()
    while events.is_empty() and now() < spin_until { events = Inbox.take_all() }

    time = now()
    match Governed.polled(source, time, events.size) {
      :poll_again => {
        spin_until = 0  // The next empty poll is reported at once, since a spin counts from it.
        totals.events += events.size
        totals.waited += events.sum(sent_at => time - sent_at)
      }
      :spin(deadline) => spin_until = deadline
      :last_check => {}  // This sender reports every arrival, so there's nothing to turn back on.
      :sleep => {
        :ok(rung_at) = bell.wait_for_item(() => Inbox.answer()) else break
        Governed.woke(source, now() - rung_at)
        totals.wake_ups += 1
      }
    }
  }

  totals
}

fn run(load: Load) {
  var governor = Governor.new(spin_allowance: 5 * millisecond, period: 10 * millisecond)
  source = governor.add_source(Limits { delay_limit: 2 * millisecond })
  bell = tasks.Notify.new()
  with Governed = take governor, Inbox = Mailbox { bell } {
    cores.each(2, core => {
      if core == 0 { return send(source, load) }
      Totals { events, wake_ups, waited } = work(source, bell, load.events)
      Console.print(
        "{events} events, {load.gap / microsecond} us apart: {Governed.tuning(source).mode()}, "
          + "{wake_ups} wake-ups, mean wait {waited / load.events / microsecond} us"
      )
    })
  }
}

fn main() {
  for gap in [2000, 500, 100, 20, 2] { run(Load { events: 200_000 / gap, gap: gap * microsecond }) }
}
