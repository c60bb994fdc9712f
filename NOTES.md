# Notes

## Open questions
- **Should one burst be able to pay several spins?** We say yes, since the rule counts every `:spin` whose next poll finds something. So the saving depends on how fast the worker polls. With three events 100 ns apart every 15 us, and wake-ups of 5 us, waking and spinning each take 4% of the time if a poll takes 100 ns. If it takes 50 ns or less, each event pays a spin, and they each take over 9%, where the owner expects under 6%. Counting one paid spin for each grant should close that gap, and polling would come back more slowly.
- **Should bursts of two events be gathered steadily too?** We say no, since the rule about failed spins leaves the tuning alone. Half of their gaps are long, so the typical gap is the pause just as each burst begins, and the batch is sized for that. With pairs every 11 to 49 us, waking takes 10% to 19% of the time. Mending that would change how gaps are learned.

## Rules that must always hold
1. No event is scheduled to wait past its source's delay limit.
2. A worker is never sent to sleep without one last check, so an event that arrives during the switch is never stranded.
3. An event that arrives for a sleeping worker either wakes it, or has a deadline that will.
4. The spinning time granted in a period, to all sources together, never exceeds the allowance.
5. A busy source can't take the spinning time that's being held for the others.
6. A source that asks within its share is granted that time, as far as the period and the allowance go.
7. A wake-up has been ordered once `max_batch` events are reported for a sleeping worker.
8. A worker whose traffic has stopped is told to make its last check, and then to sleep.
9. Rules 2 and 3 hold even if threads obey their answers out of order, provided that no timer is canceled or postponed.
10. A worker is woken at most once each time it sleeps, and only after an arrival has been reported.
11. A polled source's sleeping worker is woken at once after a lull, unless the allowance refused it, or most of its recent spins failed and the event comes too soon. Rules 1, 3 and 7 hold for an event that's gathered for either reason.

## Other rules
- A source's typical gap and wake-up cost are the medians of the last 15 of each, so its mode follows a change after 8.
- A wake-up's cost is one length of time, from ordering it until the worker runs, and stands for both its effort and its delay.
- A new source is woken at once, and never spins, until 8 gaps and 8 wake-ups have been measured.
- A report gives the time of its oldest event, and a poll that of the newest unreported one that it found. The events between two such times count as one gap, as if they had been evenly spread.
- Events that are reported with an earlier time than the latest so far share the next gap. At the eighth such report in a row, that latest time is taken to be wrong, and gaps are measured from this one.
- A worker spins for five typical gaps, or for one wake-up's cost if that's longer.
- A spin that's cut short by the clock's last reading counts as refused, so it neither pays nor fails.
- A refusal doesn't lapse with its period. The first event after a refused worker falls asleep is gathered, within its limit, even an hour later.
- An event's wait ends when its worker is running, so a wake-up is scheduled early enough for the slowest of the last 15 to finish within the delay limit. A cost that's reported while a batch is being gathered only counts from the next batch. Time in the queue of a worker that's awake isn't counted.
- A batch is held for at most twice the time that it should take to fill, and keeps the size and hold that it began with.
- One wake-up that's slower than the delay limit stops gathering until 15 more have been measured.
- Periods are fixed, and one starts at each multiple of their length on the caller's clock. So a stretch of that length across a boundary can hold up to twice the allowance.
- A grant is a stretch of the clock, and is charged in full even if the worker spends part of it handling events. Time that wasn't needed doesn't go back to the allowance.
- Every source has an equal share of each period, however long it has been idle. Unused shares are released to the others steadily through the period, and nothing carries over.
- Spinning time is held for the other sources together, and goes to whichever first asks within its own share. So the same source can get nothing in every period.
- A source that's added after a period's first grant can only borrow until the next period. Sources can't be removed.
- A poll that's timed in a period before the latest one that anyone asked in gets no new spinning time. So after one worker asks with a time that's far ahead, nothing is granted until the clock reaches that period.
- If a worker's clock goes back to before its grant began, it has to ask again, and its spin counts from the earlier time.
- A Governor only checks that a source's number is in range, so another Governor's id acts on the wrong source.
- Clock readings run from 0 to 2^62 ns, and lengths of time to 2^55 ns, which is over a year. A number outside its range is the caller's mistake, and panics. No deadline is later than the clock's last reading.
