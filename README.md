# pollwake
Waking a worker for every event is costly under heavy traffic, and constant polling wastes effort when things are quiet. This package chooses for each source of events, or for [a worker that serves many](#one-worker-for-many-sources). You report arrivals, polls and the cost of each wake-up, and it returns the next action and its deadline. It never reads a clock, sleeps or wakes anything itself.

| Mode | When | What happens |
|-|-|-|
| polling | Events come more often than a wake-up takes | The worker spins on an empty queue, on time from an allowance that all the workers share. When that runs out, its events are gathered, and they can be [when its spins fail](#when-spins-fail) |
| gathered | Waking for each event would take over a tenth of the time | The worker is woken for a batch, or at a deadline within the source's delay limit |
| immediate | Traffic is quiet, or the delay limit is too tight to gather | The worker is woken at once |

## Using it
Add the package with `stet add PATH_TO_THIS_FOLDER local/pollwake`. All times are nanoseconds, on one monotonic clock.

**The clock has to be fine.** Its steps should be at most half a wake-up's cost, and no longer than the usual gap between events, so 1 us suits wake-ups of 5 us. Coarser steps distort what's learned. Once they're over twice a wake-up's cost, most wake-ups measure as free, which turns gathering and spinning off, and nothing warns you. With random events 10 us apart on average and a limit of 10 ms, waking takes 7% of the time with steps of 1 us, and 32% with steps of 20 us.

```stet
import local/pollwake { Governor, Limits, microsecond, millisecond }

fn main() {
  var governor = Governor.new(spin_allowance: 2 * millisecond, period: 10 * millisecond)
  packets = governor.add_source(Limits { delay_limit: 200 * microsecond })

  Console.print("{governor.arrived(packets, at: 1000)}")  // wake
  governor.woke(packets, cost: 5000)
  Console.print("{governor.polled(packets, now: 6000, found: 1)}")  // poll_again
  Console.print("{governor.polled(packets, now: 7000, found: 0)}")  // last_check
  Console.print("{governor.polled(packets, now: 7100, found: 0)}")  // sleep
}
```

[demo/main.stet](demo/main.stet) is a whole program to start from, with a sender and a worker on two cores. Build it with `stet build demo/main.stet -o tmp/demo`, and run `tmp/demo` to see the mode change with the traffic.

**A source from `add_source` has a worker to itself,** which calls `polled(source, now, found)` after a poll:

| Answer | The worker should |
|-|-|
| `:poll_again` | Handle what it found, and poll again |
| `:spin(deadline)` | Keep polling until it finds something or the deadline comes, and report that last poll |
| `:last_check` | Make sure that arrivals are being reported, and then poll again |
| `:sleep` | Sleep until it's woken |

**Whoever delivers an event** queues it first, and then calls `arrived(source, at, count)`:

| Answer | The caller should |
|-|-|
| `:wake` | Wake the worker |
| `:gather(deadline)` | Set the source's timer for the deadline, unless it's set for sooner. When it fires, mark it as unset and then call `timer_fired(source, now)`, which has these same answers |
| `:nothing` | Do nothing, and leave any timer set |

- After a wake-up, call `woke(source, cost)` with the time from ordering it until the worker ran. If a timer ordered it, count from the deadline, so that later deadlines allow for a late timer. Report it before the worker sleeps again, or it may be too late for the next batch.
- Wake with something that's remembered, such as a semaphore or an eventfd, since `:wake` can come just before the worker begins to sleep.
- You may stop reporting arrivals, as by masking an interrupt, from a `:poll_again` or a `:spin` until the next `:last_check`.
- Threads share a Governor through a lock, as the demo does. Their reports may come out of order, and they may obey the answers later, outside the lock. So never cancel or postpone a timer: another thread may have set it for a newer answer than yours.
- A late report can bring a batch's deadline forward. If one of the batch's arrivals or timers was timed at or after the new deadline, the answer is `:wake`. Polls don't count for this, and nor do arrivals for members that were already closed.
- `Limits` also has `max_batch`, for a queue that can fill up, and `waking_percent`, which changes the tenth above.
- `estimates(source)`, `tuning(source)` and `allowance_left(now)` show what's been learned and spent.

Two things can cost a worker its spinning:
- **Idle workers keep their shares,** which are only released as the period goes by. So among many idle workers, a burst early in a period gets little spinning, and is gathered instead.
- **One poll that's timed far ahead stops all spinning until the clock gets there.** If it asks for time, that closes every earlier period, for every worker.

A report does a constant amount of work. We measured 7 to 25 ns with a thousand sources, and 25 to 260 ns with a million, where it's slowest if they're visited in a scattered order.

## How long workers spin
A grant's last poll ends after its deadline, so workers spin for a little longer than they're granted. To keep that small, a worker that has used its own share is refused if the time that's held for others would cut its grant to less than half its typical wake-up cost. It sleeps, and borrows again once more has been released.

Count spinning from each `:spin` to that worker's next reported poll. With wake-ups of 5 us and polls of up to 100 ns, workers that obey every answer spin for at most a tenth over the allowance in any period, however many are idle. A busy worker still gets most of what the idle ones leave, unless the period is so short that it sleeps through much of one while a batch is gathered.

**Shares or periods that are only a few polls long can overrun.** The period should be at least 30 polls long, which is 3 us here, and the allowance should have that much for each worker that spins. With 10 polls for each, we measured up to 19% over, and with 3 polls, 65%. Polls that are slower, compared with a wake-up, overrun by more too.

**After a second of spinning, a worker sleeps before it spins again,** since only a wake-up can show that waking has become cheap. The second counts from the poll that got its first `:spin` since it last slept, or was added. An empty poll that's timed a second or more after that is answered `:last_check` in place of any `:spin`, even within the worker's share, until it's told to sleep.
- That isn't a refusal by the allowance, so the next event wakes the worker as it would after any lull. A spin that ends this way has [failed](#when-spins-fail).
- It costs a busy worker one sleep and wake-up each second, and the events that come meanwhile wait for that wake-up. If its last checks keep finding events, it goes on making them, without spinning, until one is empty.
- The typical wake-up cost is the median of the last 15. So a quiet source that's only spinning because its wake-ups were slow stops after 8 cheap ones, which takes about 8 seconds if nothing else sends it to sleep.

## Timers that tick
If your timers can only fire at multiples of some length, as on a wheel, give that length as `timer_tick`. It has the same range as the period, from 1 ns to 2^55 ns, and is 1 ns by default. It applies to all the Governor's workers, shared or not.

```stet
var governor = Governor.new(
  spin_allowance: 2 * millisecond,
  period: 10 * millisecond,
  timer_tick: 50 * microsecond,
)
```

Every `:gather` deadline is then a multiple of the tick on your clock, so you needn't round it.
- **A deadline is rounded up to the next tick,** unless it's already on one. An event at 1,000 us with a hold of 80 us is gathered until 1,100. That's the batch's deadline, so an arrival or a timer before it leaves the batch gathering.
- **Delay limits come first.** If that tick leaves no time for the slowest recent wake-up within an event's limit, or is past the clock's last reading, the deadline is the tick before. If that isn't after the event's time, the worker is woken at once. With wake-ups of 5 us, the event above is gathered until 1,050 if its limit is 100 us. So a tight limit can cost more wake-ups than `waking_percent` asks for.
- A full batch still wakes the worker at once, and so does an event whose hold is 0.
- `:spin` deadlines aren't rounded, and nor is the hold that `tuning` gives.

## One worker for many sources
An event loop adds one worker, and each of its connections as a *member* of it, with its own delay limit and largest batch. The worker learns, spins and makes its last check as one source would that got all their reports. It has one batch, one timer and one share of the allowance.

```stet
worker = governor.add_worker(waking_percent: 10)
control = governor.add_member(worker, MemberLimits { delay_limit: 30 * microsecond })
client = governor.add_member(worker, MemberLimits { delay_limit: 200 * microsecond, max_batch: 64 })
```

The loop reports each *round*, which is one poll of all its members, as a list of `Found { member, count }`. Those that gave nothing may be left out. Here `poll_all`, `handle`, `report_arrivals`, `sleep` and `now` are yours:

```stet
var spin_until = 0
loop {
  var round = poll_all()
  while round.is_empty() and now() < spin_until { round = poll_all() }

  match governor.worker_polled(worker, now(), round) {
    :poll_again => {
      spin_until = 0
      handle(round)  // This may add and close members.
    }
    :spin(deadline) => spin_until = deadline
    :last_check => report_arrivals()  // Turns reports back on, for all the members.
    :sleep => {
      ordered_at = sleep()
      governor.worker_woke(worker, cost: now() - ordered_at)
    }
  }
}
```

[demo/event_loop.stet](demo/event_loop.stet) is a whole program, with the sender and the lock. The answers and the rules for obeying them are the same as above. The ids have their own types, so a call of the wrong kind doesn't compile, and a round that lists another worker's member panics.

| In place of | Call |
|-|-|
| `arrived` | `member_arrived(member, at, count)`, whose answer is about `member.worker` and its timer |
| `polled` | `worker_polled(worker, now, round)` |
| `timer_fired`, `woke` | `worker_timer_fired(worker, now)`, `worker_woke(worker, cost)` |
| `estimates`, `tuning` | `worker_estimates(worker)`, `worker_mode(worker)`, `typical_gap(member)` |

**Gathering.** A batch keeps the worker's estimates from when it began. Its gap is the worker's typical gap, and its size is enough events for waking to take `waking_percent` of the time. A member's hold is fixed by its first event in the batch, and is the least of:
- its slack, which is its delay limit minus the slowest wake-up cost
- 2 × (size − 1) × the batch's gap
- 2 × (its `max_batch` − 1) × its own typical gap.

Gaps count as at least 1 ns, and the hold is 0 if the batch's gap exceeds the slack. The deadline is the earliest of each event's time plus its member's hold, [rounded to a tick](#timers-that-tick). The worker is woken at that deadline, when the batch reaches its size, or when one member's events in it reach that member's `max_batch`.

**Joining and closing.** You can add a member at any time. Report its arrivals from the start, including any events that it already has, since the worker may be past its last check. `close(member)` leaves the batch's deadline and count as they are, and closing twice is harmless. A later arrival for it is answered `:nothing` and wakes nobody, but a round may still list it, and those events count for the worker. Workers aren't removed.

We simulated 64 connections with a limit of 200 us and a control channel with a limit of 10 us, with wake-ups of 5 us. Waking takes under 10% of the time, whether each connection's mean gap is 128 us or 640 us.

A round's work grows only with what it lists, and the other reports and closing take constant work. We measured about 50 ns to report an event and then list it with a thousand members, and 75 to 600 ns with a million. Memory follows the most members that were open at once, at under 400 bytes each.

## When spins fail
Short, frequent bursts would each wake a polled source's worker, only for it to spin in vain. So **when 8 or more of a source's last 15 counted spins failed, an event that comes too soon for its sleeping worker is gathered,** just as it is after the allowance refuses. It still wakes the worker at once if the limits leave no room to gather. A shared worker follows the same rule.

- A spin *pays* if the next poll that's reported after a `:spin` finds something. It *fails* if that poll is answered `:last_check`, whatever the check then finds. It isn't counted if the answer is another `:spin`, or if the allowance refused more time. A new source starts as if all 15 had paid.
- An event *comes too soon* if its time is before that of the last wake-up plus typical wake-up cost × 100 / `waking_percent`, rounded down. A wake-up's time is the one given to the call that was answered `:wake`. Nothing comes too soon for a source that was never woken.

The mode is still polling, and the worker still spins after each wake-up, so it's woken at once again when its spins pay. Bursts that are further apart, or whose spins mostly pay, still cost a wake-up and a failed spin each.

We simulated three events 100 ns apart every 15 us, with wake-ups of 5 us. Waking and spinning each take about 4% of the time if a poll takes 100 ns. They take 9% to 10% if the worker is fast enough to report an empty poll between the events, since each event then pays a spin.

## What's proved
The rules in bold are proved of a Governor's answers, for any timer tick and every sequence of calls, including calls for other sources and workers. They hold for an event loop's shared worker too, with a round as its poll, while its members get events, join and close.

In [proved.stet](proved.stet), [promises/members.stet](promises/members.stet) and [promises/lulls.stet](promises/lulls.stet):
- **No event is scheduled to wait past its own source's delay limit.** An event that's reported on an open source for a sleeping worker either wakes it or gets a deadline, and a timer at that deadline wakes it, even if the source has closed by then. The deadline leaves time, within the limit, for the slowest of the last 15 wake-ups that were reported before its batch began. The [real wait](#whats-up-to-you) can be longer.
- **Every `:gather` deadline is a multiple of the timer tick.**
- **A `:gather` deadline is later than every arrival and timer that has been reported for its batch,** apart from arrivals for members that were already closed.
- **A wake-up has been ordered once an open source's `max_batch` events are reported for its sleeping worker.** That doesn't limit the size of one report, or what arrives while the worker is waking or awake, so a queue needs room for those too.
- **A worker is woken at most once each time it sleeps,** and only after an arrival has been reported.
- **A worker is told to sleep exactly when its last check is empty,** with no arrival reported on any of its open sources since it was told to make it. It's up to you that a round polls them all.
- **A worker whose traffic has stopped is told to make its last check.** From its first empty poll, it's never told to spin for longer than five times the slowest wake-up that has ever been reported for it.
- **After a second of spinning, a worker sleeps before it spins again.** No poll that's timed a second or more after its first `:spin` since it last slept is answered `:spin`.
- **After a lull, the first event wakes a worker at once if its mode is still polling.** That's its mode once the event is counted, so the lull itself can change it. There are two exceptions: the worker was refused spinning time just before it slept, or most of its recent [spins failed](#when-spins-fail) and the event comes too soon. Then the event is gathered for its hold, [rounded to a tick](#timers-that-tick), unless its report fills a batch or there's no time to hold it.
- **A member is open until it's closed, and its id never stands for another source after that.**

In [promises/threads.stet](promises/threads.stet):
- **No event is stranded.** If a worker is asleep while an open source has an event queued, then a report or a wake-up is on its way, or the timer is set, or about to be, for no later than the last deadline given. That holds however the threads interleave, and however late they obey their answers. It needs you to follow [the rules for callers](#using-it), with a wake-up that's remembered and a timer that's never canceled or postponed.

In [promises/sharing.stet](promises/sharing.stet):
- **The spinning time granted in a period never exceeds the allowance,** even if a clock runs backward. A `:spin` counts from its poll to its deadline, unless it only repeats the grant that its worker is still in. Periods start at multiples of their length on your clock, so a stretch of that length across two of them can hold up to twice the allowance.
- **A worker that takes more than its equal share leaves time for the others:** the total of their unused shares, in proportion to how much of the period remains. That time is held for them together, so one of them may find that another has had it.
- **A worker gets the spin that its traffic calls for, up to its equal share, while the period and the allowance last.** The others can use up the allowance first, so the same worker may get nothing in every period. A worker has one share however many sources it has, and if it's added after a period's first grant, it has none until the next period. A poll that's timed in an earlier period than the latest grant gets no new time, and nor does a worker whose second of spinning is up.

In [core/window.stet](core/window.stet) and [pollwake.stet](pollwake.stet):
- The median and the longest of the last 15 measurements are worked out correctly. Until there are 15, the missing wake-ups count as free, and the missing gaps as 2^55 ns.
- Reports and closing don't allocate memory.
- An arrival for a closed member is answered `:nothing`, and changes nothing.
- Every deadline is within the clock's range, so it can be passed back as a time.

## What's only tested or checked
- Turning arrivals and polls into gaps is tested by examples, against a plain version, and on evenly spaced events that are reported in groups or out of order.
- The choice of mode, spin, batch and hold, within the limits above, is tested by examples and on simulated traffic. So are the effort that's saved on short bursts, and how evenly busy sources split spare time. Each workload runs with every arrival reported, and again with none reported while the worker polls.
- The time that workers [really spin](#how-long-workers-spin) is tested on simulated workloads that are drawn at random. Only the time that's granted is proved. The least that a worker can borrow is tested by examples, and recovery from slow wake-ups is simulated.
- A shared worker's exact answers and its members' gaps are tested against a plain version, on random reports. One with a single member is compared in the same way with a source that has its own worker. The effort that it saves is only simulated.
- Which tick a deadline falls on is only proved for the first event after a polling worker's lull. Otherwise it's tested by examples and against the plain version, and an event loop is simulated on a timer wheel. That a tick of 1 ns changes no answer is tested in the same ways.
- That closed members' memory is reused is tested, and the work that calls take is only measured.
- That the typical gap and wake-up cost are the medians of the last 15 is tested by examples and against a plain version.
- `allowance_left` is tested by examples.
- Both demos are tested under simulated interleavings, and so is a caller with two senders and a timer of its own.

Some things are checked at run time, and panic if they're wrong: that your numbers and a round's total are in range, that an id's worker exists and is of the right kind, that a round lists only its own worker's members, and that the memory a new member reuses is vacant.

## What's up to you
- The proofs are about deadlines, and an event's real wait can still pass its limit. That happens if its report or your timer is late, if a wake-up is slower than the recent ones or than the limit, or if a worker that's awake is slow to poll.
- A `:gather` deadline may still have passed when you get it, if its batch's reports don't show that, as when they're all late. Fire the timer at once then, since waiting for a wheel's next tick can overrun the limit.
- Use an id only with the Governor that gave it. Another one may take it for one of its own.
