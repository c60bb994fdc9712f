# pollwake
Waking a worker for every event is costly under heavy traffic, and constant polling wastes effort when things are quiet. This package chooses between them for each source of events, such as a socket or a queue. You report arrivals, polls and the cost of each wake-up to a `Governor`, and it returns the next action and its deadline. It never reads a clock, sleeps or wakes anything itself.

| Mode | When | What happens |
|-|-|-|
| immediate | Traffic is quiet, or the source's delay limit is too tight to gather. | The worker is woken at once. |
| gathered | Waking for each event would take over a tenth of the time. | The worker is woken for a batch, or at a deadline within the delay limit. |
| polling | Events come more often than a wake-up takes. | The worker *spins*, which is to keep polling an empty queue. All the workers share one allowance for that. |

## Using it
Add the package with `stet add PATH_TO_THIS_FOLDER local/pollwake`. All times are nanoseconds, on one monotonic clock with [fine steps](#limits-and-warnings). This program takes a source through all three modes, with made-up times:

```stet
import local/pollwake { Governor, Limits, microsecond, millisecond }

const us = microsecond

fn main() {
  var governor = Governor.new(spin_allowance: 2 * millisecond, period: 10 * millisecond)
  packets = governor.add_source(Limits { delay_limit: 200 * us })

  // Events come 20 us apart, and a wake-up takes 5 us. Until the Governor has measured that, it
  // has the worker woken for each one.
  for at in 0..160 * us by 20 * us {
    _ = governor.arrived(packets, at)  // The answer is to wake the worker.
    governor.woke(packets, cost: 5 * us)
    _ = governor.polled(packets, now: at + 5 * us, found: 1)  // It's told to poll again,
    _ = governor.polled(packets, now: at + 6 * us, found: 0)  // then to make a last check,
    _ = governor.polled(packets, now: at + 7 * us, found: 0)  // and then to sleep.
  }

  // Now it gathers three events for each wake-up, with a timer in case they don't come.
  Console.print("{governor.arrived(packets, at: 160 * us)}")  // gather(240000)
  Console.print("{governor.arrived(packets, at: 180 * us)}")  // gather(240000)
  Console.print("{governor.arrived(packets, at: 200 * us)}")  // wake
  governor.woke(packets, cost: 5 * us)
  Console.print("{governor.polled(packets, now: 205 * us, found: 3)}")  // poll_again

  // Events speed up to one every 1 us. So when the queue is empty, the worker spins for a while.
  for now in 206 * us..220 * us by us { _ = governor.polled(packets, now, found: 1) }
  Console.print("{governor.polled(packets, now: 220 * us, found: 0)}")  // spin(225000)
  Console.print("{governor.polled(packets, now: 225 * us, found: 0)}")  // last_check
  Console.print("{governor.polled(packets, now: 226 * us, found: 0)}")  // sleep

  // The timer is never canceled, so it still fires.
  Console.print("{governor.timer_fired(packets, now: 240 * us)}")  // nothing
}
```

[demo/main.stet](demo/main.stet) is a real program to start from, with a sender and a worker on two cores. Build it with `stet build demo/main.stet -o tmp/demo`, and run `tmp/demo`. If one worker serves many sources, as in an event loop, see [below](#one-worker-for-many-sources).

The worker calls `polled(source, now, found)` after a poll:

| Answer | The worker should |
|-|-|
| `:poll_again` | Handle what it found, and poll again. |
| `:spin(deadline)` | Keep polling until it finds something or the deadline comes, and report that last poll. |
| `:last_check` | Make sure that arrivals are being reported, and then poll again. |
| `:sleep` | Sleep until it's woken. |

Whoever delivers an event queues it first, and then calls `arrived(source, at, count)`:

| Answer | The caller should |
|-|-|
| `:wake` | Wake the worker. |
| `:gather(deadline)` | Set the source's timer for the deadline, unless it's set for sooner. When it fires, mark it as unset and then call `timer_fired(source, now)`, which has these same answers. |
| `:nothing` | Do nothing, and leave any timer set. |

- **Report each wake-up** with `woke(source, cost)`, before the worker sleeps again. The cost is the time from ordering it until the worker ran. If a timer ordered it, count from the deadline, so that later deadlines allow for a late timer.
- **Wake with something that's remembered,** such as a semaphore or an eventfd, since `:wake` can come just before the worker begins to sleep.
- **Never cancel or postpone a timer,** since another thread may have set it for a newer answer than yours. Threads share a Governor through a lock. They may report out of order, and obey the answers later, outside the lock.
- You may stop reporting arrivals, as by masking an interrupt, from a `:poll_again` or a `:spin` until the next `:last_check`.

`Limits` also has `max_batch`, for a queue that can fill up, and `waking_percent`, which changes the tenth above. `estimates(source)`, `tuning(source)` and `allowance_left(now)` show what's been learned and spent.

## What's proved
These promises hold for every sequence of calls and any timer tick, whether a worker has one source or many. [proved.stet](proved.stet) is their index.

- **No event is scheduled to wait past its source's delay limit.** An event on an open source either wakes its sleeping worker, or gets a deadline at which a timer will, even if the source has closed by then. That leaves time for the slowest of the last 15 wake-ups before its batch began. The [real wait](#limits-and-warnings) can be longer.
- **No event is stranded,** however your threads interleave, if they follow the instructions above. While a worker sleeps beside an open source's queued event, a report or a wake-up is on its way, or the timer is set, or about to be, for no later than the last deadline.
- **A worker is told to sleep exactly when its last check is empty,** and no arrival has been reported on its open sources since it was told to make that check.
- **A wake-up has been ordered once an open source's `max_batch` events are reported** for its sleeping worker.
- **A worker is woken at most once each time it sleeps,** and only after an arrival has been reported.
- **The spinning time granted in a period never exceeds the allowance,** even if a clock runs backward. A `:spin` counts from its poll to its deadline, unless it only repeats the grant that its worker is still in.
- **A worker gets the spin that its traffic calls for, up to its equal share,** while the period and the allowance last. That leaves out a poll that's timed in an earlier period than the latest grant, and a worker whose second of spinning is up. A worker that takes more than its share leaves the total of the others' unused shares, in proportion to how much of the period remains.
- **Spinning ends.** A worker whose polls stay empty is told to make its last check within five times the slowest wake-up that was ever reported for it. And no poll is answered `:spin` a second or more after the worker's first `:spin` since it slept.
- **After a lull, the first event wakes a worker at once if its mode is still polling** once that event is counted. If the worker was [refused spinning time](#spinning) just before it slept, or [its spins fail](#when-spins-fail) and the event comes too soon, the event is gathered as far as the limits allow.
- **Every deadline is within the clock's range.** A `:gather` deadline is a multiple of the timer tick, and is later than every timer and open source's arrival that was reported for its batch.
- **A member is open until it's closed, and its id never stands for another source.** An arrival for a closed member is answered `:nothing`, and changes nothing.
- **Reports and closing don't allocate memory.**
- **The median and the longest of the last 15 measurements are worked out correctly.** That the right gaps go into them is only tested.

## What's only tested
- The learning of gaps and typical wake-up costs is tested by examples and against a plain version, with reports that are grouped or out of order.
- The choice of mode, spin, batch and hold is tested by examples and on simulated traffic, with and without arrivals reported while the worker polls. So are the effort that's saved, and how evenly busy workers split spare time.
- The time that workers really spin is tested on random workloads, since only the time that's granted is proved. Recovery from slow wake-ups is simulated.
- A shared worker's exact answers are tested against a plain version. One with a single member is compared with a source that has its own worker.
- Which tick a deadline falls on is only proved for the first event after a polling worker's lull. Otherwise it's tested by examples, against the plain version and on a simulated timer wheel.
- The least that a worker can borrow, `allowance_left` and the reuse of closed members' memory are tested by examples. The [work that calls take](#speed-and-memory) is only measured.
- The example above is run by a test. The two-core demos are tested under simulated interleavings, and so is a caller with two senders and a timer.

## Limits and warnings
- **The clock's steps should be at most half a wake-up's cost,** and no longer than the usual gap between events. So 1 us suits wake-ups of 5 us. Coarser steps distort what's learned. Once they're over twice a wake-up's cost, most wake-ups measure as free, which turns gathering and spinning off with no warning. In one simulation, steps of 20 us raised waking from 7% of the time to 32%.
- **An event's real wait can pass its limit** if its report or your timer is late, if a wake-up is slower than the recent ones or than the limit, or if a worker that's awake is slow to poll.
- **A `:gather` deadline may have passed when you get it,** as when all its batch's reports are late. Fire the timer at once then, since waiting for a wheel's next tick can overrun the limit.
- **A queue needs more room than `max_batch`,** which doesn't limit the size of one report, or what arrives while the worker is waking or awake.
- **Use an id only with the Governor that gave it.** Another one may panic, find it closed, or take it for one of its own.
- **Workers can't be removed,** and a source that has a worker to itself can't be closed.
- **A caller's mistake panics.** Clock readings run from 0 to 2^62 ns, lengths of time to 2^55 ns, and counts to 2^56, as does a round's total. A period or a tick is at least 1 ns. An id's worker has to exist and be of the right kind, and a round can only list its own worker's members. The package also checks that the memory a new member reuses is vacant.

## One worker for many sources
An event loop adds one worker, and each of its connections as a *member* of it, with its own delay limit and largest batch. The worker learns, spins and makes its last check as one source would that got all their reports. It has one batch, one timer and one share of the allowance.

```stet
worker = governor.add_worker(waking_percent: 10)
control = governor.add_member(worker, MemberLimits { delay_limit: 30 * microsecond })
client = governor.add_member(worker, MemberLimits { delay_limit: 200 * microsecond, max_batch: 64 })
```

The loop reports each *round*, which has to poll all its members, as a list of `Found { member, count }`. Those that gave nothing may be left out. The answers and the rules for obeying them are the same as above, and [demo/event_loop.stet](demo/event_loop.stet) is a whole program.

| In place of | Call |
|-|-|
| `arrived` | `member_arrived(member, at, count)`, whose answer is about `member.worker` and its timer |
| `polled` | `worker_polled(worker, now, round)` |
| `timer_fired`, `woke` | `worker_timer_fired(worker, now)`, `worker_woke(worker, cost)` |
| `estimates`, `tuning` | `worker_estimates(worker)`, `worker_mode(worker)`, `typical_gap(member)` |

You can add a member at any time. Report its arrivals from the start, including any events that it already has, since the worker may be past its last check. `close(member)` leaves the batch's deadline and count as they are, and closing twice is harmless. A later arrival for it wakes nobody, but a round may still list it, and those events count for the worker.

## The finer rules
### Gathering
A source's typical gap and wake-up cost are the medians of the last 15 of each. So a new source is woken at once, and never spins, until 8 of each have been measured.

A batch has enough events for waking to take `waking_percent` of the time. An event is held for at most twice the time that the batch should take to fill, and at most its *slack*, which is its delay limit minus the slowest of the last 15 wake-ups. It isn't held at all if the worker's typical gap exceeds its slack, so one wake-up that's slower than the limit stops gathering until 15 more have been measured. A batch keeps the estimates that it began with.

The worker is woken at the earliest of its events' deadlines, when the batch is full, or when one source's events in it reach that source's `max_batch`. So a late report can bring the deadline forward, and its answer is `:wake` if the batch's arrivals or timers show that the new one has passed.

### Timers that tick
If your timers can only fire at multiples of some length, as on a wheel, give that to `Governor.new` as `timer_tick`. It's 1 ns by default, and applies to all the workers.

A `:gather` deadline is then rounded up to a tick, and the batch goes on gathering until then. If that would overrun an event's slack or the clock's range, the deadline is the tick before, and if that isn't after the event's time, the worker is woken at once. So a tight limit can cost more wake-ups than `waking_percent` asks for. A full batch, or an event whose hold is 0, doesn't wait for a tick. `:spin` deadlines aren't rounded, and nor is the hold that `tuning` gives.

### Spinning
A worker spins for five typical gaps, or for one wake-up's cost if that's longer. Each worker has an equal share of every period's allowance. Beyond that, it borrows from the others' unused shares, which are released steadily as the period goes by. Nothing carries over. Periods start at multiples of their length on your clock, so a stretch of that length across two of them can hold twice the allowance.

A worker that's *refused* more time makes its last check, and its next events are gathered. That can happen in these ways:
- **The allowance is used up.** Time is held for the other workers together, and goes to whichever asks first, so the same worker may get nothing in every period.
- **Idle workers keep their shares.** Among many of them, a burst early in a period gets little spinning. A worker that's added after a period's first grant has no share until the next period.
- **The loan would be too short.** A worker that has used its share is refused if the time that's held for others would cut its grant to under half its typical wake-up cost. It borrows again once more has been released.
- **The poll is timed in a closed period.** A poll that asks for time closes every earlier period, for every worker. So one that's timed far ahead stops all spinning until the clock gets there.

**After a second of spinning, a worker also has to sleep,** since only a wake-up can show that waking has become cheap. The second counts from its first `:spin` since it last slept, and then each empty poll gets `:last_check` in place of any `:spin`. That isn't a refusal. It costs a busy worker one wake-up each second, and the events that come meanwhile wait for it. A quiet source that's only spinning because its wake-ups were slow can take about 8 seconds to stop.

**Workers spin for a little longer than they're granted,** since a grant's last poll ends after its deadline. Count from each `:spin` to that worker's next reported poll. With wake-ups of 5 us and polls of up to 100 ns, they spin for at most a tenth over the allowance in any period, however many are idle. For that, the period has to be at least 30 polls long, and the allowance needs that much for each worker that spins. We measured up to 19% over with 10 polls for each, and 65% with 3. Slower polls overrun by more too. A busy worker still gets most of what idle ones leave, unless the period is so short that it sleeps through much of one while a batch is gathered.

### When spins fail
Short, frequent bursts would each wake a polled worker, only for it to spin in vain. So when 8 or more of its last 15 counted spins failed, an event that comes too soon is gathered, if the limits leave room.

- A spin *pays* if the next reported poll finds something. It *fails* if that poll is answered `:last_check` without a refusal, whatever the check then finds. Otherwise it isn't counted. A new worker starts as if all 15 had paid.
- An event *comes too soon* if its time is before that of the last `:wake` plus typical wake-up cost × 100 / `waking_percent`.

The mode is still polling, and the worker still spins after each wake-up, so it's woken at once again when its spins pay. Bursts that are further apart, or whose spins mostly pay, still cost a wake-up and a failed spin each. One burst can pay several spins, if the worker is fast enough to poll between its events.

### Speed and memory
A round's work grows only with what it lists, and other reports and closing take constant work. We measured 7 to 25 ns for a report with a thousand sources, and 25 to 260 ns with a million. Reporting a member's event and then listing it took about 50 ns with a thousand members, and 75 to 600 ns with a million. Memory follows the most members that were open at once, at under 400 bytes each.
