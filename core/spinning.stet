// Answers polls, by keeping a worker polling, or taking it through its last check to sleep.
part of worker

// A worker sleeps after spinning for this long, since only a wake-up can show that waking is cheap.
const longest_stint = 1_000_000_000

// `account` is this worker's position in the allowance.
pub fn Worker.polled(
  edit self,
  now: Instant,
  found: Size,
  edit allowance: Allowance,
  account: Size,
) -> WorkerAction {
  require account < allowance.accounts.size

  claim follows_poll(old @phase, @phase, found == 0, result)

  if found == 0 { return @found_nothing(now, edit allowance, account) }
  @found_events(now, found)
  :poll_again
}

fn Worker.found_events(edit self, now: Instant, count: Count) {
  @traffic.note_found(now, count)
  if @phase is :spinning(_) { @spins.add(:paid) }
  @phase = :awake
}

fn Worker.found_nothing(
  edit self,
  now: Instant,
  edit allowance: Allowance,
  account: Size,
) -> WorkerAction {
  require account < allowance.accounts.size

  if @phase is :checking { return @fall_asleep() }
  if @is_stint_over(now) { return @begin_last_check(is_refused: false) }

  // A clock that goes back starts a new spin, or the worker would spin all the way to the old one.
  idle_since: Instant = if @phase is :spinning(since) { min(since, now) } else { now }
  if not @granted_from <= now < @granted_until {
    wanted = idle_since + @tuning().spin - now
    asked = min(wanted, last_instant - now)
    granted = if asked > 0 { allowance.grant(account, now, asked, @shortest_loan()) } else { 0 }
    if granted == 0 { return @begin_last_check(is_refused: wanted > 0) }
    (@granted_from, @granted_until) = (now, now + granted)
  }

  if @first_spin is none { @first_spin = now }
  @phase = :spinning(idle_since)
  :spin(@granted_until)
}

fn Worker.is_stint_over(self, now: Instant) -> Bool {
  @first_spin is some(first) and now - first >= longest_stint
}

fn Worker.begin_last_check(edit self, is_refused: Bool) -> WorkerAction {
  @was_refused = is_refused
  if @phase is :spinning(_) and not is_refused { @spins.add(:failed) }
  @phase = :checking
  :last_check
}

fn Worker.fall_asleep(edit self) -> WorkerAction {
  @traffic.note_drained()
  @phase = :asleep
  @sleeps += 1
  @first_spin = none
  :sleep
}

// Polls are far quicker than wake-ups, so one more poll adds little to a loan of this length. With
// a longer one, a busy worker would get less of a small allowance.
fn Worker.shortest_loan(self) -> Span { @wake_costs.median() / 2 }
