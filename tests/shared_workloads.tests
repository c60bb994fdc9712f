// Runs a simulated event loop on made-up traffic, to see that sharing a worker saves what it's
// meant to.
import pollwake {
  Found, Governor, MemberId, MemberLimits, WakerAction, WorkerId, microsecond, millisecond,
}
import random { Rng }

const wake_cost = 5 * microsecond
const round_time = 200
const run_time = 100 * millisecond
const connection_limit = 200 * microsecond
const control_limit = 10 * microsecond

type Connection { id: MemberId, delay_limit: Int, mean_gap: Int }
type Arrival { at: Int, connection: Size }

type EventLoop {
  governor: Governor,
  worker: WorkerId,
  timer_tick: Int = 1,  // Its timer can only fire at multiples of this.
  connections: List<Connection> = [],
  // Whether it stops reporting arrivals whenever it may, as if it masked an interrupt.
  masks_arrivals: Bool,
  is_masked: Bool = false,
  is_waking: Bool = false,
  next_round: Int? = none,  // This is none while it's asleep.
  timer: Int? = none,
  queued: List<Arrival> = [],
  wake_ups: Int = 0,
  spin_time: Int = 0,
  longest_overrun: Int = 0,
}

fn EventLoop.connect(edit self, delay_limit: Int, mean_gap: Int) {
  id = @governor.add_member(@worker, MemberLimits { delay_limit })
  @connections.push(Connection { id, delay_limit, mean_gap })
}

fn EventLoop.random_arrivals(self, edit rng: Rng) -> List<Arrival> {
  var arrivals = List<Arrival>()
  for connection, Connection { mean_gap, .. } in @connections {
    var at = 0
    loop {
      at += (-(1.0 - rng.float()).ln() * F64(mean_gap)).to_int() else panic("a gap is finite")
      if at >= run_time { break }
      arrivals.push(Arrival { at, connection })
    }
  }

  arrivals.sort_by_int(arrival => arrival.at)
  arrivals
}

fn EventLoop.obey(edit self, action: WakerAction, now: Int) {
  match action {
    :wake => {
      (@is_waking, @next_round) = (true, now + wake_cost)
      @wake_ups += 1
    }
    :gather(deadline) => {
      fires_at = deadline.round_up(@timer_tick)
      @timer = min(@timer else fires_at, fires_at)
    }
    :nothing => {}
  }
}

fn EventLoop.make_round(edit self, now: Int) {
  if replace(edit @is_waking, false) { @governor.worker_woke(@worker, wake_cost) }
  var round = List<Found>()
  for arrival in replace(edit @queued, []) {
    connection = @connections[arrival.connection]
    @longest_overrun = max(@longest_overrun, now - arrival.at - connection.delay_limit)
    round.push(Found { member: connection.id, count: 1 })
  }

  action = @governor.worker_polled(@worker, now, round)
  @is_masked = @masks_arrivals and action is :poll_again | :spin(_)
  @next_round = match action {
    :poll_again | :last_check => now + round_time
    :spin(deadline) => min(now + round_time, deadline)
    :sleep => none
  }

  if action is :spin(deadline) { @spin_time += min(round_time, deadline - now) }
}

// Fires the timer and makes the rounds that are due before `time`, in order.
fn EventLoop.run_until(edit self, time: Int) {
  loop {
    if @timer is some(deadline) and deadline < min(@next_round else time, time) {
      @timer = none
      @obey(@governor.worker_timer_fired(@worker, deadline), deadline)
    } else if @next_round is some(now) and now < time {
      @make_round(now)
    } else {
      return
    }
  }
}

fn EventLoop.run(edit self, arrivals: [Arrival]) {
  for arrival in arrivals {
    @run_until(arrival.at)
    @queued.push(arrival)
    id = @connections[arrival.connection].id
    if not @is_masked { @obey(@governor.member_arrived(id, arrival.at), arrival.at) }
  }

  @run_until(run_time + millisecond)
}

test "64 connections and a control channel wake their worker for under a tenth of the time" {
  var governor = Governor.new(spin_allowance: 2 * millisecond, period: 10 * millisecond)
  worker = governor.add_worker()
  var event_loop = EventLoop { governor, worker, masks_arrivals: each(false, true) }
  mean_gap = each(128, 640) * microsecond
  for _ in 0..64 { event_loop.connect(connection_limit, mean_gap) }
  event_loop.connect(control_limit, mean_gap: millisecond)

  var rng = random.new(each(1, 2, 3))
  event_loop.run(event_loop.random_arrivals(edit rng))
  expect event_loop.wake_ups * wake_cost < run_time / 10
  expect event_loop.longest_overrun == 0 and event_loop.queued.is_empty()

  // The last spin may run into an eleventh period.
  expect event_loop.spin_time <= 10 * 2 * millisecond + 5 * wake_cost
}

test "every limit is met on a timer wheel, even one whose tick is longer than the limits" {
  timer_tick = each(7, 50, 1000) * microsecond
  var governor = Governor.new(2 * millisecond, 10 * millisecond, timer_tick)
  worker = governor.add_worker()
  var event_loop = EventLoop { governor, worker, timer_tick, masks_arrivals: each(false, true) }
  mean_gap = each(128, 640) * microsecond
  for _ in 0..64 { event_loop.connect(connection_limit, mean_gap) }
  for limit in [control_limit, 30 * microsecond] {
    event_loop.connect(limit, mean_gap: millisecond)
  }

  var rng = random.new(1)
  event_loop.run(event_loop.random_arrivals(edit rng))
  expect event_loop.longest_overrun == 0 and event_loop.queued.is_empty()
  if timer_tick < connection_limit { expect event_loop.wake_ups * wake_cost < run_time / 10 }
}
