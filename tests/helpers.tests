// What the tests share.
import random
import virq { Config, Event, Guest, Line, Nanos, Priority, SlotCount, Timer, TraceEntry }

pub const microsecond = 1000
pub const millisecond = 1_000_000
pub const second = 1_000_000_000
pub const last_time: Nanos = (1 << 62) - 1

// Most tests of the timer use one of these, or change a field of one.
pub const repaying = Timer { line: 0, period: 1000, policy: :repay(250) }
pub const paced = Timer { ..repaying, catch_up_rate: 200 }
pub const gapless = Timer { ..repaying, policy: :repay(0) }
pub const merging = Timer { ..repaying, policy: :merge }

const one_level_line: List<Line> = [Line { priority: 0, trigger: :level }]

pub fn config_for(timer: Timer, lines: [Line] = one_level_line) -> Config {
  Config { lines, timer, trace_capacity: 16 }
}

// A guest that started at 0, and has just got the processor for the first time.
pub fn resumed_at(now: Nanos, timer: Timer, lines: [Line] = one_level_line) -> Guest {
  var guest = Guest.new(config_for(timer, lines))
  guest.advance_to(now)
  guest.resume()
  guest
}

// Takes the processor away from a running guest, and gives it back later.
pub fn pause(edit guest: Guest, until: Nanos) {
  guest.preempt()
  guest.advance_to(until)
  guest.resume()
}

pub fn edge_lines(priorities: [Priority]) -> List<Line> {
  priorities.map(priority => Line { priority })
}

pub fn running_guest(priorities: [Priority], slot_count: SlotCount = 4) -> Guest {
  started(Config { lines: edge_lines(priorities), slot_count })
}

pub fn started(config: Config) -> Guest {
  var guest = Guest.new(config)
  guest.resume()
  guest
}

pub fn lines_in_slots(guest: Guest) -> List<Size> { guest.loaded_slots().map(slot => slot.line) }

pub fn read_trace(edit guest: Guest) -> List<TraceEntry> {
  var entries = List<TraceEntry>()
  while guest.next_trace_entry() is some(entry) { entries.push(entry) }
  entries
}

pub fn read_events(edit guest: Guest) -> List<Event> {
  read_trace(edit guest).map(entry => entry.event)
}

// Takes and completes interrupts until there are none left, and returns their lines in order.
pub fn handle_all(edit guest: Guest) -> List<Size> {
  var handled = List<Size>()
  while guest.acknowledge() is not none { handled.push(guest.complete()) }
  handled
}

// Runs the guest as a host would, by its deadlines, and returns when it took each tick.
pub fn tick_times(edit guest: Guest, until: Nanos) -> List<Nanos> {
  var times = List<Nanos>()
  loop {
    for _ in handle_all(edit guest) { times.push(guest.now) }
    deadline = guest.next_deadline() else return times
    if deadline > until { return times }
    guest.advance_to(deadline)
  }
}

// Any catch-up rate, though three in four are slow.
pub fn random_rate(edit rng: random.Rng, slow_up_to: Int) -> Int {
  fastest = if rng.below(4) == 0 { 10_000 } else { slow_up_to }
  101 + rng.below(fastest - 100)
}
