// Times are counted in nanoseconds, since a busy source's gaps are finer than a Duration can hold.

// The range is that of `FineClock.nanos`.
pub const last_instant = 1 << 62

// A reading of the caller's monotonic clock.
pub type Instant = Int where 0 <= it <= last_instant

// A little over a year, which leaves room to add a Span to an Instant or multiply it by 200.
pub const longest_span = 1 << 55

// A length of time.
pub type Span = Int where 0 <= it <= longest_span

// How far apart the times are at which the caller's timers can fire.
pub type Tick = Span where it >= 1

// A number of events.
pub type Count = Size where it >= 1
