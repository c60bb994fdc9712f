// The package's promises, for every sequence of calls. This file is their index.
//
// Each promise is a `pub fn` that plays a caller, and is proved to return true. It judges a
// Governor by its answers, and by the few things that promises/inside.stet reads from within it.
// Apart from those, only the proofs look inside: the invariants, steps and helpers' claims.

// The promises:
//   gathering  delay limits, ticks, full batches, and one wake-up for each sleep
//   members    the same limits for a member, and how long its id lasts
//   sleeping   the last check, and when spinning has to stop
//   lulls      the answer to the first event after a lull
//   sharing    the allowance, and each worker's share of it
//   threads    that no event is stranded
part promises/gathering
part promises/members
part promises/sleeping
part promises/lulls
part promises/sharing
part promises/threads

// What they have in common:
//   calls      the calls that they range over
//   inside     what they read that no call returns
//   stint      how long a worker has spun since it slept
part promises/calls, promises/inside, promises/stint

import ./core/allowance { unused_shares_add_up }
import ./core/worker { Phase, Worker, follows_arrival, follows_poll }
import ./core/spins { Outcome }
import ./core/member { Member }
import ./core/tuning { is_on_tick, member_hold, rounded, tune }
import ./core/units { last_instant, longest_span }
import ./pollwake {
  Count, Estimates, Found, Governor, Instant, Limits, MemberId, MemberLimits, Mode, Percent, Period,
  SourceId, Span, Tick, Tuning, WakerAction, WorkerAction, WorkerId,
}
