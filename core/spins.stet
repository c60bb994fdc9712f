// Remembers whether a worker's last few spins found anything.

// This is odd, so that there's never a tie.
const capacity = 15

pub type Outcome = paid | failed

pub type Spins { ring: [Outcome; capacity], oldest: u8 where it < capacity = 0 }

// A new worker starts as if every spin had paid.
pub fn Spins.new() -> Spins { Spins { ring: [:paid; capacity] } }

// Adds a spin, and forgets the oldest.
pub fn Spins.add(edit self, outcome: Outcome) {
  claim @outcomes() == (old self).outcomes()[1..] + [outcome]

  @ring[@oldest] = outcome
  @oldest = (@oldest + 1) % capacity
}

pub fn Spins.mostly_failed(self) -> Bool {
  claim result == (@outcomes().count(outcome => outcome is :failed) >= 8)

  @ring.count(outcome => outcome is :failed) > capacity / 2
}

// The outcomes in the order that they were added.
pub spec fn Spins.outcomes(self) -> [Outcome] { @ring[@oldest..] + @ring[..@oldest] }
