// Simulates workers that obey every answer, and counts the time that they really spin: from each
// `:spin` to that worker's next reported poll. Every arrival is reported, and handling is free.
import pollwake { Governor, Limits, Mode, WakerAction, microsecond, millisecond }
import random { Rng }
import ./setup { Source }

const usual_wake_cost = 5 * microsecond
const slow_wake_cost = millisecond

// A source's traffic, and how its worker behaves.
pub data Load {
  gap: Int,
  is_random: Bool = false,  // Whether `gap` is only the mean.
  start: Int = 0,
  delay_limit: Int = 200 * microsecond,
  is_shared: Bool = false,
  poll_time: Int = 100,
  // If not, it only reports the last poll of each spin.
  reports_every_poll: Bool = true,
  slow_wake_ups: Size = 0,  // How many of the first ones are slow.
}

pub type Worker {
  source: Source,
  load: Load,
  next_event: Int,
  next_poll: Int? = none,  // This is none while it's asleep.
  timer: Int? = none,
  pub readonly wake_ups: Size = 0,
  wake_cost: Int? = none,  // This is none unless it's waking.
  queued: Size = 0,
  oldest_event: Int = 0,
  // How long it spun in each period.
  pub readonly spun: List<Int>,
}

pub type Simulation {
  governor: Governor,
  period: Int,
  periods: Size,
  rng: Rng,
  pub readonly workers: List<Worker> = [],
}

pub fn Simulation.new(
  allowance: Int = 2 * millisecond,
  period: Int = 10 * millisecond,
  periods: Size = 5,
  seed: u64 = 0,
) -> Simulation {
  Simulation { governor: Governor.new(allowance, period), period, periods, rng: random.new(seed) }
}

pub fn Simulation.add(edit self, load: Load) {
  source = Source.add(edit @governor, load.is_shared, load.delay_limit)
  @workers.push(Worker { source, load, next_event: load.start, spun: List.filled(@periods, 0) })
}

pub fn Simulation.add_idle(edit self, workers: Size) {
  for _ in 0..workers {
    _ = @governor.add_source(Limits { delay_limit: 200 * microsecond })
  }
}

// Runs to the end, and fails the test if an event waits past its limit.
pub fn Simulation.run(edit self) {
  var steps = Heap<(Int, Int)>()
  for position, worker in @workers { steps.push((worker.next_step(), position), is_sooner) }
  while steps.peek() is some((now, position)) and now < @periods * @period {
    edit worker = @workers[position]
    worker.step(edit @governor, edit @rng, now, @period)
    steps.replace_first((worker.next_step(), position), is_sooner)
  }
}

fn is_sooner(a: (Int, Int), b: (Int, Int)) -> Bool { a < b }

// The most that the workers spun together in one period.
pub fn Simulation.most_spun(self) -> Int {
  List.filled_by(@periods, period => @workers.sum(worker => worker.spun[period])).max() else 0
}

pub fn Simulation.mode(self, worker: Size) -> Mode { @workers[worker].source.mode(@governor) }

pub fn Worker.mean_spun(self) -> Int { @spun.sum() / @spun.size }

fn Worker.next_step(self) -> Int {
  min(@next_event, min(@timer else @next_event, @next_poll else @next_event))
}

fn Worker.step(edit self, edit governor: Governor, edit rng: Rng, now: Int, period: Int) {
  if @queued > 0 { expect now - @oldest_event <= @load.delay_limit }
  if now == @next_event {
    if @queued == 0 { @oldest_event = now }
    @queued += 1
    @next_event += if @load.is_random { random_gap(edit rng, @load.gap) } else { @load.gap }
    @obey(@source.arrived(edit governor, now), now)
  } else if now == @timer {
    @timer = none
    @obey(@source.timer_fired(edit governor, now), now)
  } else {
    @poll(edit governor, now, period)
  }
}

fn random_gap(edit rng: Rng, mean: Int) -> Int {
  (-(1.0 - rng.float()).ln() * F64(mean)).to_int() else panic("a gap is finite")
}

fn Worker.obey(edit self, action: WakerAction, now: Int) {
  match action {
    :wake => {
      cost = if @wake_ups < @load.slow_wake_ups { slow_wake_cost } else { usual_wake_cost }
      (@wake_cost, @next_poll) = (cost, now + cost)
      @wake_ups += 1
    }
    :gather(deadline) => @timer = min(@timer else deadline, deadline)
    :nothing => {}
  }
}

fn Worker.poll(edit self, edit governor: Governor, now: Int, period: Int) {
  if @wake_cost.take() is some(cost) { @source.woke(edit governor, cost) }
  match @source.polled(edit governor, now, replace(edit @queued, 0)) {
    :poll_again | :last_check => @next_poll = now + @load.poll_time
    :sleep => @next_poll = none
    :spin(deadline) => {
      unreported = if @load.reports_every_poll { 1 } else { min(deadline, @next_event) - now }
      until = now + unreported.round_up(@load.poll_time)
      @next_poll = until
      for spun_in in now / period..min(until.ceil_div(period), @spun.size) {
        @spun[spun_in] += min(until, (spun_in + 1) * period) - max(now, spun_in * period)
      }
    }
  }
}
