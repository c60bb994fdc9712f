# Notes

## Open questions
- **Should a new worker count only once toward the average that a loan is measured against?** If it's added after a period's first grant, it counts again each time that it asks after being refused a loan that's too short, until it gets one. That lowers the average, so the workers that are ahead can borrow a little less for the rest of that period. It looks like a slip, but mending it would change some `:spin` deadlines, so we've kept it. No rule that must always hold depends on it.

## Rules that must always hold
1. No event is scheduled to wait past its own source's delay limit, whatever the timer's tick is, and whatever other sources arrive, join or close.
2. A worker is never sent to sleep without an empty last check of all its sources, and an arrival on any open one cancels that check. So an event that arrives during the switch is never stranded.
3. An event that arrives on an open source for a sleeping worker either wakes it, or has a deadline that will.
4. The spinning time granted in a period, to all workers together, never exceeds the allowance.
5. A busy worker can't take the spinning time that's being held for the others.
6. A worker that asks within its share is granted that time, as far as the period and the allowance go, unless rule 18 has it sleep first. It has one share, however many sources it has.
7. A wake-up has been ordered once a source's `max_batch` events are reported for its sleeping worker, whatever other sources arrive, join or close.
8. A worker whose traffic has stopped is told to make its last check, and then to sleep.
9. Rules 2 and 3 hold even if threads obey their answers out of order, provided that no timer is canceled or postponed.
10. A worker is woken at most once each time it sleeps, and only after an arrival has been reported.
11. A sleeping worker whose mode is polling is woken at once after a lull, unless the allowance refused it, or most of its recent spins failed and the event comes too soon. Rules 1, 3 and 7 hold for an event that's gathered for either reason.
12. A worker with one source answers every report as it would if that source had been added with a worker to itself.
13. A closed source's id never stands for another source, and an arrival for it changes nothing. Memory follows the most sources that were open at once, among all the workers.
14. Reports don't allocate. A round's work grows only with what it lists, and other reports and closing take constant work.
15. Every `:gather` deadline is a multiple of the timer's tick. It's rounded up, unless that would break rule 1. Then it's the tick before, and the worker is woken at once if that isn't after the event's time.
16. A tick of 1 ns, which is the default, changes no answer.
17. Idle workers never let a busy one spin for more than a tenth over the allowance, counted from each `:spin` to the next reported poll. README.md gives the polls, wake-ups and shares that this is for.
18. After a second of spinning, a worker sleeps before it spins again.
19. A `:gather` deadline is later than its batch's reported arrivals and timers.

## Other rules
- A worker whose second of spinning is up doesn't ask the allowance. So it isn't refused, even if the allowance has nothing left, and its next event wakes it as after any lull.
- A mode doesn't depend on the tick. So it can read gathered while a coarse tick has most events woken at once.
- Adding a source doesn't cancel a last check that's under way. Only an arrival does.
- A shared worker's mode follows from its estimates and waking percent alone. So it reads gathered even if every source's limit is too tight to gather, where a source with a worker to itself reads immediate.
- A closed source no longer has a typical gap.
- A round that lists a source more than once found the sum of those counts. A round's total has the range of one poll's count, up to 2^56.
- A source's typical gap and wake-up cost are the medians of the last 15 of each, so its mode follows a change after 8.
- A wake-up's cost is one length of time, from ordering it until the worker runs, and stands for both its effort and its delay.
- A new source is woken at once, and never spins, until 8 gaps and 8 wake-ups have been measured.
- A report gives the time of its oldest event, and a poll that of the newest unreported one that it found. The events between two such times count as one gap, as if they had been evenly spread.
- Events that are reported with an earlier time than the latest so far share the next gap. At the eighth such report in a row, that latest time is taken to be wrong, and gaps are measured from this one.
- A worker spins for five typical gaps, or for one wake-up's cost if that's longer.
- Every `:spin` whose next poll finds something has paid, so one burst can pay several spins. With three events 100 ns apart every 15 us, and wake-ups of 5 us, waking and spinning each take 4% of the time if a poll takes 100 ns, and over 9% if it takes 50 ns or less.
- Bursts of two events aren't gathered steadily. Half of their gaps are long, so the typical gap is the pause just as each burst begins, and the batch is sized for that. With pairs every 11 to 49 us, waking takes 10% to 19% of the time.
- A worker asks for time at an empty poll that's outside its latest grant, if its spin isn't over and rule 18 doesn't have it sleep. It's refused in exactly these cases:
  - The period's allowance is used up.
  - The poll is timed in a period before the latest one that anyone asked in, or at the clock's last reading.
  - Its own share is used up, and it can borrow nothing, or too little. Too little is less than each of: half its typical wake-up cost, rounded down; the rest of its spin; and what's left of the period, the clock and the allowance.
- A worker can borrow what's left of the allowance, less the time that's held. That's the others' unused shares plus its own lead over the average worker that has asked in this period, in proportion to how much of the period remains.
- A spin that's cut short by the clock's last reading counts as refused, so it neither pays nor fails.
- A refusal doesn't lapse with its period. The first event after a refused worker falls asleep is gathered, within its limit, even an hour later.
- An event's wait ends when its worker is running, so a wake-up is scheduled early enough for the slowest of the last 15 to finish within the delay limit. A cost that's reported while a batch is being gathered only counts from the next batch. Time in the queue of a worker that's awake isn't counted.
- A batch is held for at most twice the time that it should take to fill, rounded up to a tick, and keeps the size and hold that it began with.
- One wake-up that's slower than the delay limit stops gathering until 15 more have been measured.
- Periods are fixed, and one starts at each multiple of their length on the caller's clock. So a stretch of that length across a boundary can hold up to twice the allowance.
- A grant is a stretch of the clock, and is charged in full even if the worker spends part of it handling events. Time that wasn't needed doesn't go back to the allowance.
- Every worker has an equal share of each period, however long it has been idle. Unused shares are released to the others steadily through the period, and nothing carries over.
- Spinning time is held for the other workers together, and goes to whichever first asks within its own share. So the same worker can get nothing in every period.
- A worker that's added after a period's first grant can only borrow until the next period. Workers can't be removed, and a source that has a worker to itself can't be closed.
- A poll that's timed in a period before the latest one that anyone asked in gets no new spinning time. So after one worker asks with a time that's far ahead, nothing is granted until the clock reaches that period.
- If a worker's clock goes back to before its grant began, it has to ask again, and its spin counts from the earlier time.
- A Governor can't tell its own ids from another Governor's, so one of those may panic, seem closed, or act on the wrong source or worker.
- Clock readings run from 0 to 2^62 ns, and lengths of time to 2^55 ns, which is over a year. A number outside its range is the caller's mistake, and panics. No deadline is later than the clock's last reading.
