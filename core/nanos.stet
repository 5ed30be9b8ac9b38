// The unit of time.

// A time on the host's clock, or a length of time, of up to 146 years. A Duration won't do, since
// the periods of real timers aren't whole microseconds.
pub type Nanos = Int where 0 <= it < 1 << 62
pub type Period = Nanos where it >= 1
