// A record of what happened to a guest's interrupts, kept in a ring so that it never allocates.
import ./exits { ExitReason }
import ./nanos { Nanos }

// Each number is a line's, apart from the count in `lost`.
pub type Event =
  | raised(Size)
  | coalesced(Size)  // It was raised while it was already pending.
  | lowered(Size)
  | pushed_out(Size)  // A more urgent line took its slot.
  | delivered(Size)
  | completed(Size)
  | resampled(Size)  // It was still asserted when its handler ended.
  | woke(Size)
  | resumed
  | exited(ExitReason)
  | lost(Int)  // This many entries were overwritten before they were read, the first at this time.

pub data TraceEntry { at: Nanos, event: Event }

pub type Trace {
  ring: List<TraceEntry>,
  oldest: Size = 0,
  size: Size = 0,
  lost_count: Int = 0,  // It stops at 2^63 - 1.
  first_lost_at: Nanos = 0,
}
  claim @size <= @ring.size and (@oldest < @ring.size or @ring.is_empty())

// A capacity of 0 turns tracing off.
pub fn Trace.new(capacity: Size) -> Trace {
  Trace { ring: List.filled(capacity, TraceEntry { at: 0, event: :resumed }) }
}

pub inline fn Trace.add(edit self, at: Nanos, event: Event) {
  if @ring.is_empty() { return }
  if @size == @ring.size { @lose_oldest() }
  @ring[@position(@size)] = TraceEntry { at, event }
  @size += 1
}

// Removes and returns the oldest entry. Any loss is reported where the lost entries would be.
pub fn Trace.next(edit self) -> TraceEntry? {
  if @lost_count > 0 {
    return TraceEntry { at: @first_lost_at, event: :lost(replace(edit @lost_count, 0)) }
  }

  if @size == 0 { none } else { @remove_oldest() }
}

fn Trace.lose_oldest(edit self) {
  require @size > 0

  entry = @remove_oldest()
  if @lost_count == 0 { @first_lost_at = entry.at }
  if @lost_count < Int.max_value() { @lost_count += 1 }
}

fn Trace.remove_oldest(edit self) -> TraceEntry {
  require @size > 0

  entry = @ring[@oldest]
  @oldest = @position(1)
  @size -= 1
  entry
}

// Where the entry is that's this many after the oldest.
fn Trace.position(self, offset: Size) -> Size {
  require offset <= @ring.size

  at = @oldest + offset
  if at < @ring.size { at } else { at - @ring.size }
}
