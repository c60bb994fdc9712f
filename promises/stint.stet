// The rule about a second of spinning, which the promises about sleeping, lulls and sharing use.
part of proved

// A worker's spinning since it last slept or was added, as its answers show it.
type Stint { first_spin: Instant? = none }

fn Stint.note(edit self, action: WorkerAction, now: Instant) {
  if action is :spin(_) and @first_spin is none { @first_spin = now }
  if action is :sleep { @first_spin = none }
}

fn Stint.is_over(self, now: Instant) -> Bool {
  @first_spin is some(first) and now - first >= 1_000_000_000
}
