# Notes

## Open questions
- **Does spinning time that was granted, but not needed, go back to the allowance?** We say no, since the spec limits what's *granted*. A grant is a stretch of the clock, and is charged in full even if the worker spends part of it handling events. So real spinning can be well under the allowance.
- **Is a period fixed or sliding?** We say fixed: one starts at each multiple of its length on the caller's clock.
- **When does an event's wait end?** We say when its worker is running. So a wake-up is scheduled early enough for the slowest recent one to finish within the delay limit. Time in the queue of a worker that's awake isn't scheduled by the package, and isn't counted.
- **What is a wake-up's cost?** We take one length of time, from ordering the wake-up until the worker runs, as both its effort and its delay.

## Rules that must always hold
1. No event is scheduled to wait past its source's delay limit.
2. A worker is never sent to sleep without one last check, so an event that arrives during the switch is never stranded.
3. An event that arrives for a sleeping worker either wakes it, or has a deadline that will.
4. The spinning time granted in a period, to all sources together, never exceeds the allowance.
5. A busy source can't take the spinning time that's being held for the others.
