// Follows one source's worker as it goes to sleep and is woken, and says what to do next.

// What a worker does after it has reported a poll.
pub type WorkerAction =
  // Handle the events that were found, and poll again.
  | poll_again
  // Make sure that arrivals are being reported, and then poll again.
  | last_check
  // Sleep until woken.
  | sleep

// What to do after reporting an arrival.
pub type WakerAction =
  // Wake the worker now.
  | wake
  // There's no need to wake the worker.
  | nothing

type Phase =
  // The worker is running or has been woken, so it's going to poll.
  | awake
  // The worker is making its last check, and nothing has arrived since it was told to.
  | checking
  | asleep

// A source starts asleep. If its worker is really awake, that costs at most one needless wake-up,
// where the opposite mistake would strand an event.
pub type Source { phase: Phase = :asleep }

pub fn Source.new() -> Source { Source {} }

pub fn Source.arrived(edit self) -> WakerAction {
  match @phase {
    :awake => :nothing
    :checking => {
      // The check may have looked just before this event came, so it no longer counts.
      @phase = :awake
      :nothing
    }
    :asleep => {
      @phase = :awake
      :wake
    }
  }
}

pub fn Source.found_events(edit self) { @phase = :awake }

// Takes the next step toward sleep, after an empty poll.
pub fn Source.wind_down(edit self) -> WorkerAction {
  if @phase is :checking {
    @phase = :asleep
    :sleep
  } else {
    @phase = :checking
    :last_check
  }
}
