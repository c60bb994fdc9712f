# pollwake
Waking a worker for every event is costly under heavy traffic, and constant polling wastes effort when things are quiet. This package chooses for each source of events. You report arrivals, polls and the cost of each wake-up, and it returns the next action and its deadline. It never reads a clock, sleeps or wakes anything itself.

| Mode | When | What happens |
|-|-|-|
| polling | Events come more often than a wake-up takes | The worker spins on an empty queue, on time from an allowance that all the sources share. When that runs out, its events are gathered |
| gathered | Waking for each event would take over a tenth of the time | The worker is woken for a batch, or at a deadline within the source's delay limit |
| immediate | Traffic is quiet, or the delay limit is too tight to gather | The worker is woken at once |

## Using it
Add the package with `stet add PATH_TO_THIS_FOLDER local/pollwake`. All times are nanoseconds, on one monotonic clock.

```stet
import local/pollwake { Governor, Limits, microsecond, millisecond }

fn main() {
  var governor = Governor.new(spin_allowance: 2 * millisecond, period: 10 * millisecond)
  packets = governor.add_source(Limits { delay_limit: 200 * microsecond })

  Console.print("{governor.arrived(packets, at: 1000)}")  // wake
  governor.woke(packets, cost: 5000)
  Console.print("{governor.polled(packets, now: 6000, found: 1)}")  // poll_again
  Console.print("{governor.polled(packets, now: 7000, found: 0)}")  // last_check
  Console.print("{governor.polled(packets, now: 7100, found: 0)}")  // sleep
}
```

[demo/main.stet](demo/main.stet) is a whole program to start from, with a sender and a worker on two cores. Build it with `stet build demo/main.stet -o tmp/demo`, and run `tmp/demo` to see the mode change with the traffic.

**Each source has one worker,** which calls `polled(source, now, found)` after a poll:

| Answer | The worker should |
|-|-|
| `:poll_again` | Handle what it found, and poll again |
| `:spin(deadline)` | Keep polling until it finds something or the deadline comes, and report that last poll |
| `:last_check` | Make sure that arrivals are being reported, and then poll again |
| `:sleep` | Sleep until it's woken |

**Whoever delivers an event** queues it first, and then calls `arrived(source, at, count)`:

| Answer | The caller should |
|-|-|
| `:wake` | Wake the worker |
| `:gather(deadline)` | Set the source's timer for the deadline, unless it's set for sooner. When it fires, mark it as unset and then call `timer_fired(source, now)`, which has these same answers |
| `:nothing` | Do nothing, and leave any timer set |

- After a wake-up, call `woke(source, cost)` with the time from ordering it until the worker ran. If a timer ordered it, count from the deadline, so that later deadlines allow for a late timer.
- Wake with something that's remembered, such as a semaphore or an eventfd, since `:wake` can come just before the worker begins to sleep.
- You may stop reporting arrivals, as by masking an interrupt, from a `:poll_again` or a `:spin` until the next `:last_check`.
- Threads share a Governor through a lock, as the demo does. Their reports may come out of order, and they may obey the answers later, outside the lock. So never cancel or postpone a timer: another thread may have set it for a newer answer than yours.
- `Limits` also has `max_batch`, for a queue that can fill up, and `waking_percent`, which changes the tenth above.
- `estimates(source)`, `tuning(source)` and `allowance_left(now)` show what's been learned and spent.

A report takes constant time: we measured about 7 ns with a thousand sources, and 25 ns with a million.

## What's proved
The first four hold for every sequence of calls, and are in [proved.stet](proved.stet).
- **No event is scheduled to wait past its delay limit.** An event that's reported for a sleeping worker either wakes it or gets a deadline within the limit, and a timer at that deadline wakes it.
- **A worker is only told to sleep after an empty last check,** with no arrival reported since it was told to make it.
- **No event is stranded.** However a sender, a timer and a worker that follow the tables above interleave, the worker never sleeps beside a queued event unless a report is on its way or a timer is set.
- **The spinning time granted in a period never exceeds the allowance.**
- A source that asks for time within its equal share gets it, unless the period or the whole allowance has run out. One that takes more leaves the others their unused shares, in proportion to how much of the period remains.
- The hold that's chosen for a batch leaves time for the slowest recent wake-up. Finding that wake-up, and setting the deadline that early, are only tested.
- Reports don't allocate memory.

## What's only tested or checked
Learning the gaps and costs, the choice of mode and batch, and how evenly busy sources split spare time are only tested, by examples and on simulated traffic. Each call checks that its source's number is in range, and panics if it isn't, but can't otherwise tell a source of another Governor. Whether your timers and wake-ups are really on time is up to your system.
