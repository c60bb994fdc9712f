# Reviews

## 2027-01-08, at 8ad2cd3
**No bug found.**

### What was tried
All of it but the demos ran from a separate project that added the package as README.md says.
- README.md's first example, both demos, and a tick or period that's out of range.
- 3.8 million random calls on 4,000 Governors, against a Python model of the rules. They mixed lone and shared workers, joins and closes, ties, late reports, ticks from 1 ns to 2^55, counts of 2^56 and the clock's last reading. Every answer agreed, and nothing panicked. The model was written after reading the code, and takes from it how spare spinning time is split.
- Simulated workers on even, random, bursty and late-reported traffic, with and without a tick. No event was stranded, and limits were only overrun by a wake-up that was slower than the limit.
- A million members, with two million closes and joins: about 500 ns to report and list an event, and under 400 bytes a member.

### For the owner to decide
These follow the written rules, but could hurt a user. Unless a case says otherwise, wake-ups cost 5 us, the delay limit is 200 us, and the allowance is 2 ms in each 10 ms.

1. **A few slow wake-ups can leave a quiet source spinning for good.** Allow 10 ms in each 10 ms, with a limit of 2 ms and an event every 500 us. If the first 8 wake-ups cost 1 ms, the worker never sleeps again, so no cheaper one is ever measured. It spun for 99.9% of 10 s, where waking would take 1%. With an allowance of 5 ms it recovers. Neither README.md nor NOTES.md warns of this.
2. **One poll that's timed far ahead stops everyone's spinning.** After one worker's empty poll timed an hour ahead, another busy worker got `:last_check` in place of `:spin` until that hour came.
3. **A `:gather` deadline can already be past, and a wheel may then fire too late.** Train as in the tick ticket, with a tick of 50 us and a limit of 110 us. Report an arrival at 1,060 us, and then a late one timed 960. The answer is `:gather` for 1,050. Reporting the timer at once gives `:wake` and meets the limit, but a wheel that next turns at 1,100 would make the wait 145 us.
4. **Reports that are later than the hold aren't gathered.** With an event every 10 us and a limit of 1 ms, reporting 7 of every 8 events 100 us late raises waking from 10% of the time to 44%. With 8 of every 9, the typical gap also reads 100 us, and the mode immediate.
5. **A coarse tick multiplies wake-ups, while the mode still reads gathered.** With an event every 10 us, a tick of 1 ms raises waking from 10% to 42%. With a limit of 30 us, a tick of 50 us raises it from 12.5% to 30%. This is the price in NOTES.md's open question.
6. **Pairs of events cost twice what NOTES.md suggests.** With a pair 100 ns apart every 26 us, waking takes 19% of the time as it says, and spinning in vain takes another 19%.
7. **A worker can miss nearly all of its share in every period.** Of three sources with events 2 us apart, one is always busy, one starts 7 ms into each period and one at 8 ms. They spun for 12.8%, 6.1% and 0.1% of the time, where a share is 6.7%.
8. **Idle workers keep a burst from spinning.** A source that's busy for each period's first 1 ms spun for 9.5% of the time alone, and 2.1% beside 100 idle ones. Its longest wait rose from 5 us to 101 us.
9. **A refusal never lapses.** A worker's spin was cut short, and its next event, an hour later, was still gathered for 98 us.
10. **Another Governor's id acts silently on the wrong member.** With two Governors of one member each, `b.close(member_of_a)` closed b's own, whose next arrival was answered `:nothing`.

## 2027-01-08, at 80d5734
**One bug found.** Unless a case says otherwise, wake-ups cost 5 us, a poll takes 100 ns, the delay limit is 200 us, and the allowance is 2 ms in each 10 ms.

### Bug: beside an idle worker, a busy one spins far beyond the allowance
**Input.** Add two sources, and never report anything for the second. For the first, report 15 wake-ups, and polls at 0, 2, … 16 us that each find one event. Then report a poll every 100 ns until 10 ms. Those at multiples of 2 us find one event, and the rest are empty.

**The right answer** is `:last_check` after about 2 ms of spinning at most. README.md says that a worker spins "on time from an allowance", and "when that runs out, its events are gathered". A worker that does nothing shouldn't let another spin for longer. Without the second source, that answer comes at 2.0161 ms.

**What it did.** It answered `:spin` to all 94,848 empty polls, which took 9.5 ms of the 10, and never `:last_check`. For example, the poll at 5,000,200 ns got `:spin(5_000_210)`, and the next, at 5,000,300, got `:spin(5_000_310)`. A shared worker gave the same answers. The time that's *granted* stays within the allowance, so the proved rule holds, but it doesn't limit a worker that obeys every answer.

Simulated workers spent this much of their time on the empty polls that follow a `:spin`:

| Traffic | Allowance | Alone | Beside 1 or 100 idle workers |
|-|-|-|-|
| An event every 2 us | 20% | 18% | 90% |
| The same, with polls of 20 ns | 20% | 19.6% | 98% |
| The same, with polls of 1 ns | 20% | 20% | 20% |
| An event every 2 us | 3% | 2.7% | 90% |
| Random events with a mean gap of 2 us, unreported while polling, that take 100 ns to handle | 20% | 17% | 76% |
| The quiet source of case 1 above | 20% | 0%, as it recovers | 99.8% of 10 s |

- It happens on a real clock too. Copies of both demos ran with this allowance and an event every 2 us. Alone, they spun for at most 9% of the time in 6 runs. Beside idle workers, they spun for 25% to 53% in 9 of 12 runs, and within the allowance in the other three.
- README.md says that among many idle workers, an early burst "gets little spinning, and is gathered instead". With events 2 us apart for each period's first 1 ms, a worker beside 100 idle ones spun for 9% of the time, just as it did alone, and no event waited over 5 us. So case 8 above doesn't hold with polls of 100 ns.
- A worker that's alone also spins for 90% of the time if its period is no longer than a poll, as with 20 ns in each 100 ns.

### What else was tried
Nothing went wrong in these.
- 2,000 simulated event loops of 5,000 events each, from a separate project. They mixed rounds that take only part of the queue, masked arrivals, wake-ups for other reasons, ties, members that close with events queued, and four ticks, on a clock that starts at 1.8 × 10^18 ns. No event was stranded or woken for after its limit, and every `:gather` deadline was on a tick.
- Both demos on a single core, and a member's id as a Map's key.

### For the owner to decide
These follow the written rules, but could hurt a user. The numbers go on from the first review's.

11. **More allowance can mean more waking.** With 8 events 1 us apart every 15 us and no allowance, waking takes 5% of the time. With 2 ms it takes 17%, and with 10 ms it takes 33%, while spinning takes another 44%. In return, the longest wait falls from 103 us to 5 us. README.md names this gap, of bursts whose spins mostly pay, but not its price.
12. **An occasional slow wake-up can turn gathering off for good.** With an event every 10 us and a limit of 100 us, let every 15th wake-up take 100 us. Wake-ups rise from 20,000 a second to 60,000. If it's every 30th, they rise to 30,000.
13. **A coarse clock turns gathering off, with no warning.** Take random events with a mean gap of 10 us, and a limit of 10 ms. If the caller's clock moves in steps of 20 us or 1 ms, most wake-ups measure as free, and waking rises from 7% of the time to over 32%. Steps of 1 us do no harm. README.md only asks for a monotonic clock.
14. **A worker can be refused while the allowance is nearly untouched.** Allow 10 ms in each 10 ms to ten workers, of which one has an event every 2 us and polls of 1 ns. If the other nine are idle, it's never refused. If each takes one spin of 10 us as the period starts, it's refused at 1.1 ms, with 8.8 ms left.
