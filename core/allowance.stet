// Shares the spinning time of each period among the workers.
//
// Every worker has an equal share, and up to that it's granted whatever is left. Beyond that it
// borrows from the shares that others haven't used. Those are released steadily as the period goes
// by, so a busy worker can use nearly everything, and one that starts late still finds some.
// A worker that has had more than its rivals also leaves some for them to catch up.
import ./units { Instant, Span }

pub type Period = Span where it >= 1

// An account from an earlier period has its whole share, so a new period needn't visit them all.
data Account { period_end: Int, unused_share: Span, granted: Span = 0, has_asked: Bool = false }

pub type Allowance {
  pub readonly per_period: Span,
  pub readonly period: Period,
  pub readonly accounts: List<Account> = [],
  // The rest is about the latest period in which anyone asked for time.
  pub readonly period_end: Int where it >= 0 = 0,
  pub readonly left: Span = 0,
  share: Span = 0,
  pub readonly unused_shares: Span = 0,
  askers: Size = 0,  // How many workers have asked for time.
}
  claim @left <= @per_period and @period_end % @period == 0
  claim every account in @accounts { account.period_end <= @period_end }
  claim every account in @accounts {
    if account.period_end == @period_end {
      0 <= account.granted <= @per_period - @left and (@askers > 0 or not account.has_asked)
    }
  }

  claim @unused_shares == @accounts.sum(account => account.unused_in(@period_end, @share))

pub fn Allowance.new(per_period: Span, period: Period) -> Allowance {
  Allowance { per_period, period }
}

// The new worker can borrow at once, and has a share from the next period on.
pub fn Allowance.add_worker(edit self) {
  @accounts.push(Account { period_end: @period_end, unused_share: 0 })
}

// Returns how long a worker may spin for, starting at `now`, and charges it for that time.
// `offer` has the rule for how much that is.
pub fn Allowance.grant(
  edit self,
  worker: Size,
  now: Instant,
  wanted: Int,
  shortest_loan: Span,
) -> Span {
  require worker < @accounts.size, wanted >= 0

  // All that's granted is charged to the period that it lies in.
  claim result <= wanted
  claim if result > 0 { @period_end - @period <= now and now + result <= @period_end }
  claim if now < old @period_end {
    @period_end == old @period_end and @left == old @left - result
  } else {
    @period_end - @period <= now < @period_end and @left == @per_period - result
  }

  // A worker that goes beyond its own share leaves the others theirs, in proportion to how much of
  // the period is still to come.
  spec entitled = (old self).share_at(worker, now)

  claim @unused_share(worker) == max(entitled - result, 0)
  claim every other in 0..@accounts.size {
    other == worker or @unused_share(other) == (old self).share_at(other, now)
  }

  claim if result > entitled { @left * @period >= @unused_shares * (@period_end - now) }

  // Within its share, it's only cut short by the end of the period or of the whole allowance.
  claim if now >= @period_end - @period and result < min(wanted, entitled) {
    now + result == @period_end or @left == 0
  }

  // The first to ask in a period is never refused, so the grants show when each period began.
  claim if now >= old @period_end {
    @period_end == (now / @period + 1) * @period and (result > 0 or wanted == 0 or @per_period == 0)
  }

  if now >= @period_end { @start_period(now) }

  // A report can be overtaken by another thread's, and its period is then closed.
  time_left = @period_end - now
  if time_left > @period { return 0 }

  account = @current_account(worker)
  if not account.has_asked { @askers += 1 }

  // A loan that's too short leaves the account as it was, so a new worker's next request counts it
  // as an asker again. NOTES.md has an open question about that.
  granted = @offer(account, wanted, time_left, shortest_loan) else return 0
  @charge(worker, granted)
  granted
}

// A worker can have the rest of its own share, or else all that isn't being held for the others.
// Returns none if it has no share left, and what's held would cut it to under `shortest_loan`.
fn Allowance.offer(
  self,
  account: Account,
  wanted: Int,
  time_left: Span,
  shortest_loan: Span,
) -> Span? {
  proved require @askers > 0 and time_left <= @period and wanted >= 0

  most = min(min(wanted, time_left), @left)
  available = max(account.unused_share, @left - @held_for_others(account, time_left))

  // A grant's last poll runs past its end, and more time is released meanwhile. If each such scrap
  // were lent, it would pay for another whole poll, and the worker would never stop.
  if account.unused_share == 0 and available < min(most, shortest_loan) { return none }
  min(most, available)
}

// The time that this account can't borrow. It shrinks to nothing as the period goes by.
fn Allowance.held_for_others(self, account: Account, time_left: Span) -> Int {
  proved require @askers > 0 and time_left <= @period

  their_shares = @unused_shares - account.unused_share

  // The lead is how far this worker is ahead of the average asker. If that weren't held back too,
  // whoever is spinning would take each bit of time as soon as it's released.
  lead = max(account.granted - (@per_period - @left) / @askers, 0)
  (their_shares + lead).mul_div(time_left, @period, :ceiling) else never
}

// Takes a grant from the allowance, and from the worker's own share as far as that goes.
fn Allowance.charge(edit self, worker: Size, granted: Span) {
  proved require worker < @accounts.size and granted <= @left and @askers > 0

  account = @current_account(worker)
  from_own = min(granted, account.unused_share)
  @accounts[worker] = Account {
    period_end: @period_end,
    unused_share: account.unused_share - from_own,
    granted: account.granted + granted,
    has_asked: true,
  }

  @unused_shares -= from_own
  @left -= granted
}

// A worker's account for the latest period.
fn Allowance.current_account(self, worker: Size) -> Account {
  require worker < @accounts.size

  account = @accounts[worker]
  if account.period_end == @period_end { return account }
  Account { period_end: @period_end, unused_share: @share }
}

pub fn Allowance.left_at(self, now: Instant) -> Span {
  if now >= @period_end { @per_period } else if now >= @period_end - @period { @left } else { 0 }
}

// Time that wasn't granted in one period doesn't carry over to the next.
fn Allowance.start_period(edit self, now: Instant) {
  require now >= @period_end, @accounts.size > 0

  @period_end = (now / @period + 1) * @period
  @left = @per_period
  @share = @per_period / @accounts.size
  @unused_shares = @share * @accounts.size
  @askers = 0
}

// What's left of a worker's own share, if time is asked for at `now`.
spec fn Allowance.share_at(self, worker: Size, now: Instant) -> Int {
  require worker < @accounts.size

  if now < @period_end { @unused_share(worker) } else { @per_period / @accounts.size }
}

pub spec fn Allowance.unused_share(self, worker: Size) -> Span {
  require worker < @accounts.size

  @accounts[worker].unused_in(@period_end, @share)
}

spec fn Account.unused_in(self, period_end: Int, share: Span) -> Span {
  if @period_end == period_end { @unused_share } else { share }
}

pub proof fn unused_shares_add_up(allowance: Allowance, shares: [Int]) {
  require shares.size == allowance.accounts.size
  require every worker, share in shares { allowance.unused_share(worker) == share }

  claim shares.sum() == allowance.unused_shares
}
