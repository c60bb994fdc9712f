# Notes

## Open questions
- **Does spinning time that was granted, but not needed, go back to the allowance?** We say no, since the spec limits what's *granted*. A grant is a stretch of the clock, and is charged in full even if the worker spends part of it handling events. So real spinning can be well under the allowance.
- **Is a period fixed or sliding?** We say fixed: one starts at each multiple of its length on the caller's clock.
- **When does an event's wait end?** We say when its worker is running. So a wake-up is scheduled early enough for the slowest recent one to finish within the delay limit. Time in the queue of a worker that's awake isn't scheduled by the package, and isn't counted.
- **What is a wake-up's cost?** We take one length of time, from ordering the wake-up until the worker runs, as both its effort and its delay.

## Rules that must always hold
1. No event is scheduled to wait past its source's delay limit.
2. A worker is never sent to sleep without one last check, so an event that arrives during the switch is never stranded.
3. An event that arrives for a sleeping worker either wakes it, or has a deadline that will.
4. The spinning time granted in a period, to all sources together, never exceeds the allowance.
5. A busy source can't take the spinning time that's being held for the others.

## Other rules
- A source's typical gap and wake-up cost are the medians of the last 15 of each, so its mode follows a change after 8.
- A new source is woken at once, and never spins, until 8 gaps and 8 wake-ups have been measured.
- Events that are reported or found together count as one gap, as if they had been evenly spread since the previous arrival.
- A worker spins for five typical gaps, or for one wake-up's cost if that's longer.
- A polled source that falls asleep in a lull is woken at once. It's only gathered after the allowance has refused it.
- A batch is held for at most twice the time that it should take to fill, and keeps the size and hold that it began with.
- One wake-up that's slower than the delay limit stops gathering until 15 more have been measured.
- Every source has an equal share of each period, even if it's idle. Unused shares are released to the others steadily through the period, and nothing carries over.
- A source that's added during a period can only borrow until the next one. Sources can't be removed.
- A poll that's timed in a period before the latest one that anyone asked in gets no new spinning time.
- Clock readings run from 0 to 2^62 ns, and lengths of time to 2^55 ns, which is over a year. A number outside its range is the caller's mistake, and panics.
