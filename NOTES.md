# Notes

## Open questions
- **Should a new worker count only once toward the average that a loan is measured against?** If it's added after a period's first grant, it counts again each time that it asks after being refused a loan that's too short, until it gets one. That lowers the average, so the workers that are ahead can borrow a little less for the rest of that period. It looks like a slip, but mending it would change some `:spin` deadlines, so we've kept it. No rule that must always hold depends on it.

## Rules that must always hold
1. No event is scheduled to wait past its own source's delay limit, and a wake-up has been ordered once a source's `max_batch` events are reported for its sleeping worker. That holds whatever the timer's tick is, and whatever other sources arrive, join or close.
2. No event is stranded. A worker only sleeps after an empty last check of all its sources, and an arrival on any open one cancels that check. Such an arrival for a sleeping worker either wakes it, or has a deadline that will. That holds even if threads obey their answers out of order, provided that no timer is canceled or postponed.
3. A worker is woken at most once each time it sleeps, and only after an arrival has been reported.
4. Every `:gather` deadline is a multiple of the timer's tick, and is later than its batch's reported arrivals and timers. It's rounded up, unless that would break rule 1. Then it's the tick before, and the worker is woken at once if that's too early.
5. The spinning time granted in a period, to all workers together, never exceeds the allowance. Idle workers never let a busy one really spin for more than a tenth over it, for the polls, wake-ups and shares that README.md gives.
6. A worker has one share, however many sources it has. If it asks within that share, it's granted the time, as far as the period, the allowance and rule 7 go. A busy worker can't take the time that's being held for the others.
7. Spinning ends. A worker whose traffic has stopped is told to make its last check, and then to sleep. After a second of spinning, any worker sleeps before it spins again.
8. A sleeping worker whose mode is polling is woken at once after a lull, unless the allowance refused it, or most of its recent spins failed and the event comes too soon. Rules 1 and 2 hold for an event that's gathered for either reason.
9. A worker with one source answers every report as it would if that source had been added with a worker to itself.
10. A closed source's id never stands for another source, and an arrival for it changes nothing.
11. Reports don't allocate. A round's work grows only with what it lists, and other reports and closing take constant work. Memory follows the most sources that were open at once, among all the workers.

## Other rules
Learning:
- A wake-up's cost is one length of time, and stands for both its effort and its delay. Until there are 15 measurements, the missing wake-ups count as free, and the missing gaps as 2^55 ns.
- A report gives the time of its oldest event, and a poll that of the newest unreported one that it found. The events between two such times count as one gap, as if they had been evenly spread.
- Events that are reported with an earlier time than the latest so far share the next gap. At the eighth such report in a row, that latest time is taken to be wrong, and gaps are measured from this one.
- A round that lists a source more than once found the sum of those counts.
- A closed source no longer has a typical gap.

Gathering:
- A mode doesn't depend on the tick, and a shared worker's doesn't depend on its members' limits. So it can read gathered while most events are woken at once.
- A source's hold is fixed by its first event in a batch. It's the least of its slack, 2 × (the batch's size − 1) × the worker's typical gap, and 2 × (its `max_batch` − 1) × its own typical gap. Gaps count as at least 1 ns.
- Polls don't show that a batch's deadline has passed, and nor do arrivals for members that were already closed.
- Bursts of two events aren't gathered steadily. Half of their gaps are long, so the typical gap is the pause just as each burst begins, and the batch is sized for that. With pairs every 11 to 49 us, waking takes 10% to 19% of the time.
- Whether an event comes too soon is measured from the time that was given to the call that was answered `:wake`, and the spacing is rounded down. Nothing comes too soon for a worker that was never woken.
- Adding a source doesn't cancel a last check that's under way.

Spinning:
- A worker asks for time at an empty poll that's outside its latest grant, if its spin isn't over. If its clock has gone back to before that grant began, its spin counts from the earlier time.
- A worker whose second of spinning is up doesn't ask. So it isn't refused, even if the allowance has nothing left, and its next event wakes it as after any lull. If its last checks keep finding events, it goes on making them, without spinning, until one is empty.
- A worker can borrow what's left of the allowance, less the time that's held. That's the others' unused shares plus its own lead over the average worker that has asked in this period, in proportion to how much of the period remains.
- A loan is too short if it's nothing, or less than each of: half the worker's typical wake-up cost, rounded down; the rest of its spin; and what's left of the period, the clock and the allowance.
- Besides the refusals that README.md lists, there's only one: a worker that asks at the clock's last reading is refused, so that spin neither pays nor fails.
- A refusal doesn't lapse with its period. The first event after a refused worker falls asleep is gathered, within its limit, even an hour later.
- A grant is a stretch of the clock, and is charged in full even if the worker spends part of it handling events. Time that wasn't needed doesn't go back to the allowance.
