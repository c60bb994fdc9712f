# Reviews

## 2027-01-08, at 8ad2cd3
**No bug found.**

### What was tried
All of it but the demos ran from a separate project that added the package as README.md says.
- README.md's first example, both demos, and a tick or period that's out of range.
- 3.8 million random calls on 4,000 Governors, against a Python model of the rules. They mixed lone and shared workers, joins and closes, ties, late reports, ticks from 1 ns to 2^55, counts of 2^56 and the clock's last reading. Every answer agreed, and nothing panicked. The model was written after reading the code, and takes from it how spare spinning time is split.
- Simulated workers on even, random, bursty and late-reported traffic, with and without a tick. No event was stranded, and limits were only overrun by a wake-up that was slower than the limit.
- A million members, with two million closes and joins: about 500 ns to report and list an event, and under 400 bytes a member.

### For the owner to decide
These follow the written rules, but could hurt a user. Unless a case says otherwise, wake-ups cost 5 us, the delay limit is 200 us, and the allowance is 2 ms in each 10 ms.

1. **A few slow wake-ups can leave a quiet source spinning for good.** Allow 10 ms in each 10 ms, with a limit of 2 ms and an event every 500 us. If the first 8 wake-ups cost 1 ms, the worker never sleeps again, so no cheaper one is ever measured. It spun for 99.9% of 10 s, where waking would take 1%. With an allowance of 5 ms it recovers. Neither README.md nor NOTES.md warns of this.
2. **One poll that's timed far ahead stops everyone's spinning.** After one worker's empty poll timed an hour ahead, another busy worker got `:last_check` in place of `:spin` until that hour came.
3. **A `:gather` deadline can already be past, and a wheel may then fire too late.** Train as in the tick ticket, with a tick of 50 us and a limit of 110 us. Report an arrival at 1,060 us, and then a late one timed 960. The answer is `:gather` for 1,050. Reporting the timer at once gives `:wake` and meets the limit, but a wheel that next turns at 1,100 would make the wait 145 us.
4. **Reports that are later than the hold aren't gathered.** With an event every 10 us and a limit of 1 ms, reporting 7 of every 8 events 100 us late raises waking from 10% of the time to 44%. With 8 of every 9, the typical gap also reads 100 us, and the mode immediate.
5. **A coarse tick multiplies wake-ups, while the mode still reads gathered.** With an event every 10 us, a tick of 1 ms raises waking from 10% to 42%. With a limit of 30 us, a tick of 50 us raises it from 12.5% to 30%. This is the price in NOTES.md's open question.
6. **Pairs of events cost twice what NOTES.md suggests.** With a pair 100 ns apart every 26 us, waking takes 19% of the time as it says, and spinning in vain takes another 19%.
7. **A worker can miss nearly all of its share in every period.** Of three sources with events 2 us apart, one is always busy, one starts 7 ms into each period and one at 8 ms. They spun for 12.8%, 6.1% and 0.1% of the time, where a share is 6.7%.
8. **Idle workers keep a burst from spinning.** A source that's busy for each period's first 1 ms spun for 9.5% of the time alone, and 2.1% beside 100 idle ones. Its longest wait rose from 5 us to 101 us.
9. **A refusal never lapses.** A worker's spin was cut short, and its next event, an hour later, was still gathered for 98 us.
10. **Another Governor's id acts silently on the wrong member.** With two Governors of one member each, `b.close(member_of_a)` closed b's own, whose next arrival was answered `:nothing`.
