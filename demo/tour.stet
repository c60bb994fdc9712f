// The example in README.md. It plays both the sender and the worker, with made-up times.
import pollwake { Governor, Limits, microsecond, millisecond }

const us = microsecond

fn main() {
  var governor = Governor.new(spin_allowance: 2 * millisecond, period: 10 * millisecond)
  packets = governor.add_source(Limits { delay_limit: 200 * us })

  // Events come 20 us apart, and a wake-up takes 5 us. Until the Governor has measured that, it
  // has the worker woken for each one.
  for at in 0..160 * us by 20 * us {
    _ = governor.arrived(packets, at)  // The answer is to wake the worker.
    governor.woke(packets, cost: 5 * us)
    _ = governor.polled(packets, now: at + 5 * us, found: 1)  // It's told to poll again,
    _ = governor.polled(packets, now: at + 6 * us, found: 0)  // then to make a last check,
    _ = governor.polled(packets, now: at + 7 * us, found: 0)  // and then to sleep.
  }

  // Now it gathers three events for each wake-up, with a timer in case they don't come.
  Console.print("{governor.arrived(packets, at: 160 * us)}")  // gather(240000)
  Console.print("{governor.arrived(packets, at: 180 * us)}")  // gather(240000)
  Console.print("{governor.arrived(packets, at: 200 * us)}")  // wake
  governor.woke(packets, cost: 5 * us)
  Console.print("{governor.polled(packets, now: 205 * us, found: 3)}")  // poll_again

  // Events speed up to one every 1 us. So when the queue is empty, the worker spins for a while.
  for now in 206 * us..220 * us by us { _ = governor.polled(packets, now, found: 1) }
  Console.print("{governor.polled(packets, now: 220 * us, found: 0)}")  // spin(225000)
  Console.print("{governor.polled(packets, now: 225 * us, found: 0)}")  // last_check
  Console.print("{governor.polled(packets, now: 226 * us, found: 0)}")  // sleep

  // The timer is never canceled, so it still fires.
  Console.print("{governor.timer_fired(packets, now: 240 * us)}")  // nothing
}
