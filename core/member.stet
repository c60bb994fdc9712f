// Follows one of the sources that share a worker.
//
// A worker can't visit its members when it falls asleep, since there may be very many. So it counts
// its sleeps, and each member catches up when it's next reported.
import ./traffic { Traffic }
import ./tuning { MemberLimits, member_hold }
import ./units { Count, Instant, Span }
import ./worker { Batch, WakerAction, Worker, follows_arrival }

// A member's part in its worker's batch. `missing` more of its events would fill its largest batch.
pub data Part { hold: Span, missing: Int where it >= 1 }

pub type Member {
  // Its worker's position in the Governor.
  pub readonly worker: Size,
  pub readonly limits: MemberLimits,
  pub readonly traffic: Traffic = Traffic.new(),
  // Its worker's count of sleeps, when it last caught up.
  pub readonly sleeps_seen: Int = 0,
  // Its part in the batch of that sleep, if it had one.
  pub readonly part: Part? = none,
  // What it gave in the round that's being reported, which may list it more than once.
  found_in_round: Size = 0,
}

pub fn Member.new(worker: Size, limits: MemberLimits) -> Member { Member { worker, limits } }

pub fn Member.arrived(edit self, edit worker: Worker, at: Instant, count: Count) -> WakerAction {
  claim follows_arrival(old worker.phase, worker.phase, at, result)

  @catch_up(worker.sleeps)
  @traffic.note_arrived(at, count)

  // The worker answers as if there were no limits. If it would gather, this member's are applied.
  action = worker.arrived(at, count)
  :gathering(batch) = worker.phase else return action
  part = @part else @new_part(batch)
  if count >= part.missing { return worker.wake(at) }
  @part = Part { ..part, missing: part.missing - count }
  worker.limit_hold(batch, at, part.hold, @limits.delay_limit)
}

fn Member.new_part(self, batch: Batch) -> Part {
  Part {
    hold: member_hold(batch.estimates, @limits, @traffic.typical_gap()),
    missing: @limits.max_batch,
  }
}

pub fn Member.add_to_round(edit self, count: Size) {
  @found_in_round = Size.of(@found_in_round + count) else panic("the round's total is a Size")
}

// Learns from all that was added to the round. `sleeps` is its worker's count of them.
pub fn Member.finish_round(edit self, now: Instant, sleeps: Int) {
  count = Count.of(replace(edit @found_in_round, 0)) else return
  @catch_up(sleeps)
  @traffic.note_found(now, count)
}

// If the worker has slept again, its last check emptied this member's queue, and its batch is over.
fn Member.catch_up(edit self, sleeps: Int) {
  if sleeps == @sleeps_seen { return }
  @traffic.note_drained()
  (@sleeps_seen, @part) = (sleeps, none)
}

// A part is only ever in the batch of its worker's present sleep, or of an earlier one.
pub spec fn Member.fits(self, worker: Worker) -> Bool {
  @part is none
    or @sleeps_seen < worker.sleeps
    or (@sleeps_seen == worker.sleeps and worker.phase is not :asleep)
}

// Its part in the batch of this sleep.
pub spec fn Member.part_in(self, sleeps: Int) -> Part? {
  if @sleeps_seen == sleeps { @part } else { none }
}
