// Compares shared workers with sources that have their own, and with a plain version of gathering.
import pollwake {
  Estimates, Found, Governor, Limits, MemberId, MemberLimits, Percent, SourceId, Tick, WakerAction,
  WorkerAction,
}
import random { Rng }

const reports = 2000
const second = 1_000_000_000

// Makes up reports. Its pace changes now and then, so that a run goes through all the modes.
type Caller { rng: Rng, now: Int = 0, longest_gap: Int = 1000, empty_polls_due: Int = 0 }

type Report = arrival | timer | cost | poll | empty_poll

fn Caller.pick(edit self, choices: [Int]) -> Int { choices[@rng.below(choices.size)] }

fn Caller.next(edit self) -> Report {
  if @rng.below(150) == 0 { @longest_gap = @pick([1, 500, 3000, 10_000, 50_000]) }
  if @rng.below(100) == 0 { @now += second }  // A worker that was spinning now has to sleep.

  // Empty polls come in runs, or the worker would seldom get to sleep.
  if @empty_polls_due > 0 {
    @empty_polls_due -= 1
    @now += @pick([0, 6000])
    return :empty_poll
  }

  @now += @rng.below(@longest_gap)
  match @rng.below(16) {
    0 => :timer
    1 => :cost
    2 => :poll
    3 => {
      @empty_polls_due = @rng.below(5)
      :empty_poll
    }
    else => :arrival
  }
}

// Some reports are late.
fn Caller.time(edit self) -> Int {
  if @rng.below(10) == 0 { max(@now - @rng.below(20_000), 0) } else { @now }
}

fn Caller.count(edit self) -> Int { @pick([1, 1, 1, 1, 2, 5]) }

fn Caller.cost(edit self) -> Int { @pick([3000, 5000, 5000, 5000, 5000, 9000]) }

fn Caller.limits(edit self) -> MemberLimits {
  MemberLimits {
    delay_limit: @pick([0, 10_000, 30_000, 200_000, 200_000, 1 << 55]),
    max_batch: @pick([1, 2, 3, 8, Int.max_value(), Int.max_value()]),
  }
}

// Every run is made with the default tick, and again with a longer one.
fn Caller.tick(edit self) -> Tick {
  if each(false, true) { @pick([2, 7, 1000, 7000, 50_000, 50_000, 300_000, 1 << 55]) } else { 1 }
}

fn Caller.governor(edit self, timer_tick: Tick) -> Governor {
  Governor.new(
    spin_allowance: @pick([0, 20_000, 1_000_000]),
    period: 1_000_000,
    timer_tick: timer_tick,
  )
}

test "a worker with one source answers as a source that has its own does" (seed: u64) {
  var caller = Caller { rng: random.new(seed) }
  var alone = caller.governor(caller.tick()), sharing = copy alone
  (limits, waking_percent) = (caller.limits(), caller.pick([1, 10, 10, 100]))
  source = alone.add_source(Limits {
    delay_limit: limits.delay_limit,
    max_batch: limits.max_batch,
    waking_percent,
  })

  worker = sharing.add_worker(waking_percent)
  member = sharing.add_member(worker, limits)
  for _ in 0..reports {
    (report, time, count) = (caller.next(), caller.time(), caller.count())
    match report {
      :arrival =>
        expect sharing.member_arrived(member, time, count) == alone.arrived(source, time, count)
      :timer => expect sharing.worker_timer_fired(worker, time) == alone.timer_fired(source, time)
      :cost => {
        cost = caller.cost()
        sharing.worker_woke(worker, cost)
        alone.woke(source, cost)
      }
      :poll => {
        first = caller.rng.between(0, count)
        round = [Found { member, count: first }, Found { member, count: count - first }]
        expect sharing.worker_polled(worker, time, round) == alone.polled(source, time, count)
      }
      :empty_poll => expect sharing.worker_polled(worker, time, []) == alone.polled(source, time, 0)
    }

    expect sharing.worker_estimates(worker) == alone.estimates(source)
    expect sharing.typical_gap(member) == alone.estimates(source).typical_gap
  }
}

type PlainSource { limits: MemberLimits, learner: SourceId, is_open: Bool = true }
type PlainEvent { source: Size, at: Int, hold: Int }

// A plain version of a shared worker, which keeps every event of its batch. It leaves learning and
// spinning to sources that have their own workers: `total` gets all the reports, and each source's
// learner gets its own.
type PlainWorker {
  waking_percent: Percent,
  tick: Tick,
  governor: Governor,
  total: SourceId,
  learners: Governor = Governor.new(spin_allowance: 0, period: 1),
  sources: List<PlainSource> = [],
  is_asleep: Bool = true,
  batch: List<PlainEvent> = [],
  batch_estimates: Estimates,
  timers: List<Int> = [],  // Those that were reported for the batch.
  spinning_since: Int? = none,
  first_spin: Int? = none,
  was_refused: Bool = false,
  spin_failures: List<Bool> = [],
  woken_at: Int? = none,
}

fn PlainWorker.new(take governor: Governor, waking_percent: Percent, tick: Tick) -> PlainWorker {
  total = governor.add_source(Limits { delay_limit: 0 })
  batch_estimates = governor.estimates(total)
  PlainWorker { waking_percent, tick, governor, total, batch_estimates }
}

fn PlainWorker.add(edit self, limits: MemberLimits) {
  @sources.push(PlainSource { limits, learner: @learners.add_source(Limits { delay_limit: 0 }) })
}

fn PlainWorker.own_gap(self, source: Size) -> Int {
  @learners.estimates(@sources[source].learner).typical_gap
}

fn PlainWorker.spacing(self) -> Int { @batch_estimates.typical_wake_cost * 100 / @waking_percent }

fn PlainWorker.gap(self) -> Int { max(@batch_estimates.typical_gap, 1) }

fn PlainWorker.size(self) -> Int { max(@spacing().ceil_div(@gap()), 1) }

fn PlainWorker.hold(self, source: Size) -> Int {
  if @batch.first_where(event => event.source == source) is some(first) { return first.hold }
  limits = @sources[source].limits
  slack = limits.delay_limit - @batch_estimates.slowest_wake_cost
  if @gap() > slack { return 0 }
  own = 2 * i128(limits.max_batch - 1) * max(@own_gap(source), 1)
  Int(min(own, min(slack, 2 * (@size() - 1) * @gap())))
}

fn PlainWorker.arrived(edit self, source: Size, at: Int, count: Int) -> WakerAction {
  if not @sources[source].is_open { return :nothing }
  _ = @governor.arrived(@total, at, count)
  _ = @learners.arrived(@sources[source].learner, at, count)
  if not @is_asleep { return :nothing }
  if @batch.is_empty() {
    @batch_estimates = @governor.estimates(@total)
    @timers.clear()
    is_too_soon = @woken_at is some(last) and at < last + @spacing()
    is_in_vain = is_too_soon and @spin_failures.last_items(15).count(failed => failed) >= 8
    is_polling = @governor.tuning(@total).mode() is :polling
    if is_polling and not @was_refused and not is_in_vain { return @wake(at) }
  }

  event = PlainEvent { source, at, hold: @hold(source) }
  @batch.grow_by(count, event)
  own_events = @batch.count(other => other.source == source)
  if @batch.size >= @size() or own_events >= @sources[source].limits.max_batch { return @wake(at) }
  if event.hold == 0 { @wake(at) } else { @answer_at(at) }
}

fn PlainWorker.timer_fired(edit self, now: Int) -> WakerAction {
  @timers.push(now)
  @answer_at(now)
}

fn PlainWorker.answer_at(edit self, now: Int) -> WakerAction {
  earliest = @batch.map(event => event.at + event.hold).min() else return :nothing
  var deadline = earliest.round_up(@tick)
  while @batch.any(event => @is_overrun(event, deadline)) { deadline -= @tick }
  reported = @batch.map(event => event.at) + @timers
  if reported.any(time => time >= deadline) { @wake(now) } else { :gather(deadline) }
}

fn PlainWorker.is_overrun(self, event: PlainEvent, deadline: Int) -> Bool {
  wait = deadline + @batch_estimates.slowest_wake_cost - event.at
  wait > @sources[event.source].limits.delay_limit
}

fn PlainWorker.wake(edit self, now: Int) -> WakerAction {
  (@is_asleep, @woken_at) = (false, now)
  @batch.clear()
  :wake
}

// The round has an item for each event, which is its source.
fn PlainWorker.polled(edit self, now: Int, round: [Int]) -> WorkerAction {
  action = @governor.polled(@total, now, round.size)
  for position, source in @sources {
    found = round.count(listed => listed == position)
    if found > 0 { _ = @learners.polled(source.learner, now, found) }
    if action is :sleep {
      while @learners.polled(source.learner, now, 0) is not :sleep {}
    }
  }

  since = min(@spinning_since else now, now)
  must_sleep = @first_spin is some(first) and now >= first + second
  if action is :last_check {
    @was_refused = not must_sleep and now - since < @governor.tuning(@total).spin
  }

  if @spinning_since is not none {
    if action is :poll_again { @spin_failures.push(false) }
    if action is :last_check and not @was_refused { @spin_failures.push(true) }
  }

  @spinning_since = if action is :spin(_) { since } else { none }
  if action is :spin(_) { @first_spin = @first_spin else now }
  if action is :sleep { @first_spin = none }
  @is_asleep = action is :sleep
  @batch.clear()
  action
}

// Most picks are among the newest few sources, since many of the older ones are closed.
fn Caller.source(edit self, sources: Size) -> Size {
  sources - 1 - @rng.below(if @rng.below(10) == 0 { sources } else { min(sources, 4) })
}

test "a worker agrees with the plain version, as sources arrive, join and close" (seed: u64) {
  var caller = Caller { rng: random.new(seed) }
  tick = caller.tick()
  var governor = caller.governor(tick), members = List<MemberId>()
  waking_percent = caller.pick([1, 10, 10, 50])
  var plain = PlainWorker.new(governor, waking_percent, tick)
  worker = governor.add_worker(waking_percent)
  for _ in 0..reports {
    if members.size < 3 or caller.rng.below(100) == 0 {
      limits = caller.limits()
      members.push(governor.add_member(worker, limits))
      plain.add(limits)
    }

    source = caller.source(members.size)
    if caller.rng.below(200) == 0 {
      governor.close(members[source])
      plain.sources[source].is_open = false
    }

    (report, time, count) = (caller.next(), caller.time(), caller.count())
    match report {
      :arrival => expect governor.member_arrived(members[source], time, count)
        == plain.arrived(source, time, count)
      :timer => expect governor.worker_timer_fired(worker, time) == plain.timer_fired(time)
      :cost => {
        cost = caller.cost()
        governor.worker_woke(worker, cost)
        plain.governor.woke(plain.total, cost)
      }
      :poll | :empty_poll => {
        events =
          List.filled_by(if report is :poll { count } else { 0 }, _ => caller.source(members.size))
        round = events.map(listed => Found { member: members[listed], count: 1 })
        expect governor.worker_polled(worker, time, round) == plain.polled(time, events)
      }
    }

    expect governor.worker_estimates(worker) == plain.governor.estimates(plain.total)
    expect governor.typical_gap(members[source])
      == if plain.sources[source].is_open { some(plain.own_gap(source)) } else { none }
  }
}
