// Runs simulated workers on made-up traffic, to see that the tuning saves what it's meant to.
import pollwake { Governor, Limits, SourceId, WakerAction, microsecond, millisecond }
import random

// Each tick has at most one arrival and one poll for each source.
const tick = 500
const wake_cost = 5 * microsecond
const period = millisecond
const run_time = 20 * millisecond

type Activity = asleep | waking(Int) | polling | spinning(Int)

data Totals {
  events: Int = 0,
  wake_ups: Int = 0,
  gathers: Int = 0,
  spin_time: Int = 0,
  longest_wait: Int = 0,
}

type Worker {
  id: SourceId,
  // Whether it stops reporting arrivals whenever it may, as if it masked an interrupt.
  masks_arrivals: Bool,
  poll_time: Int = tick,  // It has to be advanced this often.
  is_masked: Bool = false,
  activity: Activity = :asleep,
  timer: Int? = none,
  arrival_times: List<Int> = [],
  totals: Totals = Totals {},
}

fn Worker.obey(edit self, action: WakerAction, now: Int) {
  if action is :gather(deadline) {
    @timer = min(@timer else deadline, deadline)
    @totals.gathers += 1
  }

  if action is :wake {
    @activity = :waking(now + wake_cost)
    @totals.wake_ups += 1
  }
}

fn Worker.advance(edit self, edit governor: Governor, now: Int, has_arrival: Bool) {
  if @timer is some(deadline) and deadline <= now {
    @timer = none
    @obey(governor.timer_fired(@id, deadline), deadline)
  }

  if has_arrival {
    @arrival_times.push(now)
    if not @is_masked { @obey(governor.arrived(@id, now), now) }
  }

  match @activity {
    :asleep => {}
    :waking(ready) => if ready <= now {
      governor.woke(@id, wake_cost)
      @poll(edit governor, now)
    }
    :polling => @poll(edit governor, now)
    :spinning(deadline) => {
      @totals.spin_time += min(now, deadline) - (now - @poll_time)
      if deadline <= now or not @arrival_times.is_empty() { @poll(edit governor, now) }
    }
  }

  // Events that are still queued count too, so a stranded one would show.
  if @arrival_times.first() is some(oldest) {
    @totals.longest_wait = max(@totals.longest_wait, now + @poll_time - oldest)
  }
}

fn Worker.poll(edit self, edit governor: Governor, now: Int) {
  found = @arrival_times.size
  @arrival_times.clear()
  @totals.events += found
  action = governor.polled(@id, now, found)
  @is_masked = @masks_arrivals and action is :poll_again | :spin(_)
  @activity = match action {
    :poll_again | :last_check => :polling
    :spin(deadline) => :spinning(deadline)
    :sleep => :asleep
  }
}

type World { governor: Governor, workers: List<Worker>, rng: random.Rng, now: Int = 0 }

fn World.new(
  spin_allowance: Int,
  sources: Size = 1,
  delay_limit: Int = 200 * microsecond,
) -> World {
  masks_arrivals = each(false, true)
  var governor = Governor.new(spin_allowance, period), workers = List<Worker>()
  for _ in 0..sources {
    workers.push(Worker { id: governor.add_source(Limits { delay_limit }), masks_arrivals })
  }

  World { governor, workers, rng: random.new(each(1, 2, 3)) }
}

// `mean_gap` takes a source's position and the time, and returns none while that source is silent.
fn World.run(edit self, mean_gap: fn(Int, Int) -> Int?) -> List<Totals> {
  for edit worker in @workers { worker.totals = Totals {} }
  for _ in 0..run_time / tick {
    for index, edit worker in @workers {
      has_arrival = mean_gap(index, @now) is some(gap) and @rng.below(gap) < tick
      worker.advance(edit @governor, @now, has_arrival)
    }

    @now += tick
  }

  @workers.map(worker => worker.totals)
}

fn World.run_steady(edit self, mean_gap: Int) -> Totals { @run((_, _) => mean_gap)[0] }

test "a source follows its traffic from quiet to heavy and back" {
  var world = World.new(spin_allowance: period)
  quiet = world.run_steady(500 * microsecond)
  expect quiet.spin_time == 0 and quiet.longest_wait == wake_cost

  moderate = world.run_steady(20 * microsecond)
  expect moderate.wake_ups * wake_cost <= run_time / 10
  expect moderate.spin_time <= run_time / 20
  expect moderate.longest_wait <= 200 * microsecond

  heavy = world.run_steady(2 * microsecond)
  expect heavy.wake_ups <= heavy.events / 50

  _ = world.run_steady(500 * microsecond)
  quiet_again = world.run_steady(500 * microsecond)
  expect quiet_again.spin_time == 0 and quiet_again.longest_wait == wake_cost
}

test "heavy traffic with no allowance is gathered" {
  var world = World.new(spin_allowance: 0)
  heavy = world.run_steady(2 * microsecond)
  expect heavy.spin_time == 0 and heavy.wake_ups * wake_cost <= run_time / 10
}

test "a tight delay limit is met at any rate, counting the time to wake" {
  var world = World.new(spin_allowance: period / 10, delay_limit: 25 * microsecond)
  expect world.run_steady(each(1, 5, 20, 100) * microsecond).longest_wait <= 25 * microsecond
}

test "bursts are polled, and the pauses between them are slept through" {
  var world = World.new(spin_allowance: period)
  bursty =
    world.run((_, now) => if now % millisecond < 100 * microsecond { microsecond } else { none })[0]
  expect bursty.wake_ups <= bursty.events / 50
  expect bursty.spin_time <= run_time / 10
  expect bursty.longest_wait == wake_cost
}

test "two busy sources among idle ones use most of the allowance, and neither is starved" {
  var world = World.new(spin_allowance: period / 2, sources: each(2, 20))
  totals = world.run((index, _) => if index < 2 { 2 * microsecond } else { none })
  allowed = run_time / 2
  expect allowed / 2 <= totals.sum(total => total.spin_time) <= allowed
  expect totals[..2].all(total => total.spin_time >= allowed / 3)
}

const fine_tick = 100

// A burst begins in each `interval`, and its events are `gap` apart.
data Bursts { events: Int, gap: Int, interval: Int }

// Runs a new source with an ample allowance. The bursts' times must be multiples of `poll_time`.
fn Bursts.run(self, duration: Int, poll_time: Int = fine_tick) -> Totals {
  var governor = Governor.new(spin_allowance: 10 * millisecond, period: 10 * millisecond)
  id = governor.add_source(Limits { delay_limit: 200 * microsecond })
  var worker = Worker { id, masks_arrivals: each(false, true), poll_time }
  for poll in 0..duration / poll_time {
    now = poll * poll_time
    offset = now % @interval
    worker.advance(edit governor, now, has_arrival: offset < @events * @gap and offset % @gap == 0)
  }

  worker.totals
}

test "short, frequent bursts take little waking or spinning" {
  totals = Bursts { events: 3, gap: 100, interval: 15 * microsecond }.run(100 * millisecond)
  expect totals.wake_ups * wake_cost < 6 * millisecond
  expect totals.spin_time < 6 * millisecond
  expect totals.longest_wait <= 200 * microsecond
}

// A burst that lands in this worker's spin pays three times, so its events are gathered less often.
test "a worker that polls between the events of a short burst still wakes for under a tenth" {
  bursts = Bursts { events: 3, gap: 100, interval: 15 * microsecond }
  totals = bursts.run(100 * millisecond, poll_time: each(20, 50))
  expect totals.wake_ups * wake_cost < 10 * millisecond
  expect totals.spin_time < 10 * millisecond
  expect totals.longest_wait <= 200 * microsecond
}

// Each burst is polled, comes too soon after the one before, and is too quick for more than one
// spin to pay. Pairs are left out, since the gap between two of them becomes the typical one.
test "waking keeps to its tenth of the time for quick bursts, however frequent" (seed: u64) {
  var rng = random.new(seed)
  bursts = Bursts {
    events: rng.between(3, 10),
    gap: fine_tick,
    interval: fine_tick * rng.between(20, 499),
  }

  totals = bursts.run(run_time)
  expect totals.wake_ups * wake_cost <= run_time / 10

  // Unless a pause outlasts a spin and its last check, the worker just goes on polling.
  pause = bursts.interval - bursts.events * bursts.gap
  if pause > wake_cost + fine_tick { expect totals.spin_time <= run_time / 10 }
}

test "no event waits past its limit, whatever the shape of the bursts" (seed: u64) {
  var rng = random.new(seed)
  (gap, interval) = (tick * rng.between(1, 8), tick * rng.between(1, 200))
  totals = Bursts { events: rng.between(1, 20), gap, interval }.run(run_time, poll_time: tick)
  expect totals.longest_wait <= 200 * microsecond
}

test "bursts that are far apart are never gathered, whether they're short or long" {
  (events, gap) = each((3, 100), (100, microsecond))
  expect Bursts { events, gap, interval: millisecond }.run(100 * millisecond).gathers == 0
}
