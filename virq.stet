// Holds interrupts for a guest system while its host has taken the processor away.

pub module

import ./core/bitmaps { Bitmaps, Rank }
import ./core/lines { Lines }

pub type Priority = lines.Priority
pub type Line = lines.Line

// Only the priorities below the limit get through, so 0 holds back all lines and 256 none.
pub type PriorityLimit = Int where 0 <= it <= 256

pub data Config {
  lines: List<Line>,  // A line's number is its position here.
}

// Why a call was refused. A call that's refused changes nothing.
pub type Refusal = no_such_line(Int) | nothing_active

Refusal is Shown {
  fn text(self) -> Text {
    match self {
      :no_such_line(line) => "the guest has no line {line}"
      :nothing_active => "the guest isn't handling an interrupt"
    }
  }
}

// The interrupt state of a guest with one processor.
pub type Guest { lines: Lines, bitmaps: Bitmaps, pub readonly priority_limit: PriorityLimit = 256 }

pub fn Guest.new(config: Config) -> Guest {
  Guest { lines: Lines.new(config.lines), bitmaps: Bitmaps.new(config.lines.size) }
}

// What devices do

// Signals an interrupt. If the line is already pending, the two are delivered as one.
pub fn Guest.raise(edit self, line: Int) fails Refusal {
  @bitmaps.set_pending(@rank_of(line), true)
}

// What the guest does

// Takes the most urgent interrupt and returns its line, which is then active. Returns none if
// nothing may interrupt the guest now.
pub fn Guest.acknowledge(edit self) -> Size? {
  rank = try @deliverable()
  @bitmaps.set_pending(rank, false)
  @bitmaps.set_active(rank, true)
  @lines.at(rank).number
}

// Ends the innermost handler, and returns its line.
pub fn Guest.complete(edit self) -> Size fails Refusal {
  // Each handler is more urgent than the one that it interrupted, so there's no need for a stack.
  rank = @bitmaps.first_active() else fail :nothing_active
  @bitmaps.set_active(rank, false)
  @lines.at(rank).number
}

pub fn Guest.set_priority_limit(edit self, limit: PriorityLimit) { @priority_limit = limit }

// Holds a line back. It can still become pending, and is delivered once it's unmasked.
pub fn Guest.mask(edit self, line: Int) fails Refusal { @bitmaps.set_masked(@rank_of(line), true) }

pub fn Guest.unmask(edit self, line: Int) fails Refusal {
  @bitmaps.set_masked(@rank_of(line), false)
}

// What anyone can read

pub fn Guest.is_pending(self, line: Int) -> Bool fails Refusal {
  @bitmaps.is_pending(@rank_of(line))
}

pub fn Guest.is_active(self, line: Int) -> Bool fails Refusal { @bitmaps.is_active(@rank_of(line)) }

pub fn Guest.is_masked(self, line: Int) -> Bool fails Refusal { @bitmaps.is_masked(@rank_of(line)) }

// The rules that those calls share

fn Guest.rank_of(self, line: Int) -> Rank fails Refusal {
  @lines.rank_of(line) else fail :no_such_line(line)
}

// The interrupt that the guest would take now. If the most urgent can't be taken, no other can.
fn Guest.deliverable(self) -> Rank? {
  rank = try @bitmaps.first_wanted()
  if @can_interrupt(rank) { rank } else { none }
}

// Whether a line is urgent enough to pass the guest's limit and interrupt the handler that it's
// in. An active line never is.
fn Guest.can_interrupt(self, rank: Rank) -> Bool {
  priority = @lines.at(rank).priority
  if priority >= @priority_limit { return false }
  innermost = @bitmaps.first_active() else return true
  priority < @lines.at(innermost).priority
}
