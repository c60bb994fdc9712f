// Follows one of the sources that share a worker.
//
// A worker can't visit its members when it falls asleep, since there may be very many. So it counts
// its sleeps, and each member catches up when it's next reported.
import ./traffic { Traffic }
import ./units { Count, Instant, Span }

// What a member asks for. These mean the same as in `Limits`.
pub data MemberLimits { delay_limit: Span, max_batch: Int where it >= 1 = Int.max_value() }

pub type Member {
  // Its worker's position in the Governor.
  pub readonly worker: Size,
  pub readonly limits: MemberLimits,
  pub readonly traffic: Traffic = Traffic.new(),
  sleeps_seen: Int = 0,
  // What it gave in the round that's being reported, which may list it more than once.
  found_in_round: Size = 0,
}

pub fn Member.new(worker: Size, limits: MemberLimits) -> Member { Member { worker, limits } }

pub fn Member.add_to_round(edit self, count: Size) {
  @found_in_round = Size.of(@found_in_round + count) else panic("the round's total is a Size")
}

// Learns from all that was added to the round. `sleeps` is its worker's count of them.
pub fn Member.finish_round(edit self, now: Instant, sleeps: Int) {
  count = Count.of(replace(edit @found_in_round, 0)) else return
  @catch_up(sleeps)
  @traffic.note_found(now, count)
}

// A worker only sleeps when all its members' queues are empty.
fn Member.catch_up(edit self, sleeps: Int) {
  if replace(edit @sleeps_seen, sleeps) != sleeps { @traffic.note_drained() }
}
