// Simulates workers that obey every answer, and fails the test if an event waits past its limit.
//
// Spinning is counted as README.md counts it, from each `:spin` to that worker's next reported
// poll. So it includes a poll that runs past the deadline. Handling events takes no time.
import pollwake { Found, Governor, MemberLimits, Mode, WakerAction, WorkerAction }
import random { Rng }
import ./setup { Source, ms, new_governor, usual_limit, wake_cost }

const slow_wake_cost = ms

// A source's events. Their times are in order.
pub data Stream { times: List<Int>, delay_limit: Int = usual_limit }

pub fn even_times(gap: Int, from: Int, until: Int) -> List<Int> {
  List.filled_by((until - from).ceil_div(gap), n => from + n * gap)
}

// Each event is as likely to come at any time as at another.
pub fn random_times(edit rng: Rng, mean_gap: Int, from: Int, until: Int) -> List<Int> {
  var times = List<Int>(), time = from
  loop {
    time += (-(1.0 - rng.float()).ln() * F64(mean_gap)).to_int() else panic("a gap is finite")
    if time >= until { return times }
    times.push(time)
  }
}

// How a worker behaves.
pub data Habits {
  is_shared: Bool = false,  // It has to be, if it has several sources.
  poll_time: Int = 100,
  // If not, it only reports the last poll of each spin.
  reports_every_poll: Bool = true,
  // Whether it stops reporting arrivals whenever it may, as if it masked an interrupt.
  masks_arrivals: Bool = false,
  slow_wake_ups: Size = 0,  // How many of the first ones are slow.
}

// What a worker did in one or more periods.
pub data Totals {
  events: Int = 0,  // Those that it found.
  wake_ups: Int = 0,
  gathers: Int = 0,
  spin_time: Int = 0,
  longest_wait: Int = 0,
}

type Event { at: Int, source: Source, delay_limit: Int }

type Worker {
  habits: Habits,
  source: Source,  // Any one of its sources.
  // All its events, in order. Those from `found` up to `arrived` are in its queue.
  events: List<Event>,
  arrived: Size = 0,
  found: Size = 0,
  is_masked: Bool = false,
  timer: Int? = none,
  next_poll: Int? = none,        // This is none while it's asleep.
  unreported_cost: Int? = none,  // This is none unless it's waking.
  wake_ups: Size = 0,
  period: Int,
  totals: List<Totals>,  // These are for each period.
}

pub type Simulation {
  governor: Governor,
  pub readonly duration: Int,
  period: Int,
  tick: Int,  // Timers only fire at multiples of this.
  workers: List<Worker> = [],
}

pub fn Simulation.new(
  duration: Int,
  allowance: Int,
  period: Int = 10 * ms,
  tick: Int = 1,
) -> Simulation {
  Simulation { governor: new_governor(allowance, period, tick), duration, period, tick }
}

// Adds a worker, with a source for each stream.
pub fn Simulation.add(edit self, streams: [Stream], habits: Habits) {
  first = Source.add(edit @governor, habits.is_shared, streams[0].delay_limit)
  var events = List<Event>()
  for position, Stream { times, delay_limit } in streams {
    source = if position == 0 { first } else { @add_beside(first, delay_limit) }
    for at in times { events.push(Event { at, source, delay_limit }) }
  }

  if streams.size > 1 { events.sort_by_int(event => event.at) }
  totals = List.filled(@duration.ceil_div(@period), Totals {})
  @workers.push(Worker { habits, source: first, events, period: @period, totals })
}

fn Simulation.add_beside(edit self, source: Source, delay_limit: Int) -> Source {
  :member(id) = source else panic("only a shared worker has several sources")
  :member(@governor.add_member(id.worker, MemberLimits { delay_limit }))
}

// Adds workers that never have an event.
pub fn Simulation.add_idle(edit self, workers: Size) {
  for _ in 0..workers { _ = Source.add(edit @governor) }
}

pub fn Simulation.run(edit self) {
  var steps = Heap<(Int, Int)>()
  for position, worker in @workers { steps.push((worker.next_step(), position), is_sooner) }
  while steps.peek() is some((now, position)) and now < @duration {
    edit worker = @workers[position]
    worker.step(edit @governor, now, @tick)
    steps.replace_first((worker.next_step(), position), is_sooner)
  }

  // Events that are still queued count too, so a stranded one would show.
  for edit worker in @workers { worker.note_waits(@duration, worker.totals.size - 1) }
}

fn is_sooner(a: (Int, Int), b: (Int, Int)) -> Bool { a < b }

// What a worker did between two times, which are at the ends of periods.
pub fn Simulation.totals(self, worker: Size = 0, from: Int = 0, until: Int? = none) -> Totals {
  periods = @workers[worker].totals[from / @period..(until else @duration).ceil_div(@period)]
  Totals {
    events: periods.sum(totals => totals.events),
    wake_ups: periods.sum(totals => totals.wake_ups),
    gathers: periods.sum(totals => totals.gathers),
    spin_time: periods.sum(totals => totals.spin_time),
    longest_wait: periods.map(totals => totals.longest_wait).max() else 0,
  }
}

// The most that the workers spun together in one period.
pub fn Simulation.most_spun(self) -> Int {
  List
      .filled_by(
        @duration.ceil_div(@period),
        period => @workers.sum(worker => worker.totals[period].spin_time),
      )
      .max()
    else 0
}

// How long a worker spun for in each period, on average.
pub fn Simulation.mean_spun(self, worker: Size) -> Int {
  @totals(worker).spin_time / @duration.ceil_div(@period)
}

pub fn Simulation.mode(self, worker: Size) -> Mode { @workers[worker].source.mode(@governor) }

const never_due = Int.max_value()

fn Worker.next_event(self) -> Int {
  if @arrived < @events.size { @events[@arrived].at } else { never_due }
}

fn Worker.next_step(self) -> Int {
  min(@next_event(), min(@timer else never_due, @next_poll else never_due))
}

// If several things are due at once, an event comes first, and a poll last.
fn Worker.step(edit self, edit governor: Governor, now: Int, tick: Int) {
  if now == @next_event() {
    source = @events[@arrived].source
    @arrived += 1
    if not @is_masked { @obey(source.arrived(edit governor, now), now, tick) }
  } else if now == @timer {
    @timer = none
    @obey(@source.timer_fired(edit governor, now), now, tick)
  } else {
    @poll(edit governor, now)
  }
}

fn Worker.obey(edit self, action: WakerAction, now: Int, tick: Int) {
  match action {
    :wake => {
      cost = if @wake_ups < @habits.slow_wake_ups { slow_wake_cost } else { wake_cost }
      (@unreported_cost, @next_poll) = (cost, now + cost)
      @wake_ups += 1
      @totals[now / @period].wake_ups += 1
    }
    :gather(deadline) => {
      @timer = min(@timer else never_due, deadline.round_up(tick))
      @totals[now / @period].gathers += 1
    }
    :nothing => {}
  }
}

fn Worker.poll(edit self, edit governor: Governor, now: Int) {
  if @unreported_cost.take() is some(cost) { @source.woke(edit governor, cost) }
  action = @report_poll(edit governor, now)
  if @found < @arrived {
    @note_waits(now, now / @period)
    @totals[now / @period].events += @arrived - @found
    @found = @arrived
  }

  @is_masked = @habits.masks_arrivals and action is :poll_again | :spin(_)
  match action {
    :poll_again | :last_check => @next_poll = now + @habits.poll_time
    :spin(deadline) => @spin(now, deadline)
    :sleep => @next_poll = none
  }
}

fn Worker.report_poll(self, edit governor: Governor, now: Int) -> WorkerAction {
  queued = @events[@found..@arrived]
  :member(id) = @source else return @source.polled(edit governor, now, queued.size)
  round = queued.map(event => match event.source {
    :member(member) => Found { member, count: 1 }
    :lone(_) => panic("a shared worker only has members")
  })

  governor.worker_polled(id.worker, now, round)
}

// Checks how long the queued events have waited.
fn Worker.note_waits(edit self, now: Int, period: Size) {
  for event in @events[@found..@arrived] {
    expect now - event.at <= event.delay_limit
    @totals[period].longest_wait = max(@totals[period].longest_wait, now - event.at)
  }
}

// Polls until the next one that it reports, and charges that time to the periods that it's in.
fn Worker.spin(edit self, now: Int, deadline: Int) {
  stop = if @habits.reports_every_poll { now + 1 } else { min(deadline, @next_event()) }
  until = now + (stop - now).round_up(@habits.poll_time)
  @next_poll = until
  for period in now / @period..min(until.ceil_div(@period), @totals.size) {
    @totals[period].spin_time += min(until, (period + 1) * @period) - max(now, period * @period)
  }
}
