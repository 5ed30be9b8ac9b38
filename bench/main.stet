// Times the package's main paths, from a small machine's number of lines up to a very large one's.
import random
import virq { Config, Guest, Line, Nanos, Timer }

const interrupts = 1 << 23

fn running_guest(line_count: Size, trace_capacity: Size = 0) -> Guest {
  var rng = random.new(1)
  lines = List.filled_by(line_count, _ => Line { priority: u8(rng.below(256)) })
  var guest = Guest.new(Config { lines, trace_capacity })
  guest.resume()
  guest
}

fn handle_all(edit guest: Guest) -> Int {
  var handled = 0
  while guest.acknowledge() is not none {
    _ = guest.complete()
    handled += 1
  }

  handled
}

// Steps through all of a power of two of lines, in an order that jumps about.
fn scattered(n: Size, line_count: Size) -> Int { (n * 40_503) & (line_count - 1) }

// Each interrupt arrives while the guest runs, and is handled before the next.
fn one_by_one(edit guest: Guest, line_count: Size) -> Int {
  var handled = 0
  for n in 0..interrupts {
    guest.raise(scattered(n, line_count))
    handled += handle_all(edit guest)
  }

  handled
}

// Every line is raised while the guest is away, and they all have to pass through its four slots.
fn backlog(edit guest: Guest, line_count: Size) -> Int {
  var handled = 0
  for _ in 0..interrupts / line_count {
    guest.preempt()
    for n in 0..line_count { guest.raise(scattered(n, line_count)) }
    guest.resume()
    handled += handle_all(edit guest)
  }

  handled
}

// The guest is away for over two hours, and is then repaid each millisecond's tick.
fn repayment(catch_up_rate: Int? = none) -> Int {
  timer = Timer { line: 0, period: 1_000_000, policy: :repay(1000), catch_up_rate }
  var guest = Guest.new(Config { lines: [Line { priority: 0, trigger: :level }], timer })
  guest.advance_to(interrupts * timer.period)
  guest.resume()
  var handled = handle_all(edit guest)
  while guest.clock_lag() > 0 {
    guest.advance_to(guest.next_deadline() else panic("a tick is owed, and none is pending"))
    handled += handle_all(edit guest)
  }

  handled
}

// The guest is owed all of an absence, and keeps changing the period in which that's counted.
fn settings(absence: Nanos, catch_up_rate: Int? = none) -> Int {
  timer = Timer { line: 0, period: 1000, policy: :repay(0), catch_up_rate }
  var guest = Guest.new(Config { lines: [Line { priority: 0, trigger: :level }], timer })
  guest.advance_to(absence)
  guest.resume()
  for n in 0..interrupts { guest.set_timer(:periodic(1 + (n & 1023))) }
  guest.total_exits()
}

fn report<E>(name: Str, run: fn() -> Int fails E) fails E {
  start = Clock.monotonic()
  handled = run()
  nanos = F64((Clock.monotonic() - start).micros()) * 1000.0 / F64(handled)
  Console.print("{name.pad_end(36)} {nanos.to_fixed(1).pad_start(6)} ns each for {handled}")
}

fn main() {
  for line_count in [64, 1024, 65_536, 1 << 20] {
    var guest = running_guest(line_count)
    report("{line_count} lines, one by one", () => one_by_one(edit guest, line_count))
    report("{line_count} lines, all at once", () => backlog(edit guest, line_count))
  }

  var traced = running_guest(1024, trace_capacity: 1024)
  report("1024 lines, one by one, traced", () => one_by_one(edit traced, 1024))
  report("repaid ticks", () => repayment())
  report("repaid ticks, at 200%", () => repayment(200))
  report("new periods, with 2 us owed", () => settings(2000))
  report("new periods, with 146 years owed", () => settings((1 << 62) - 1))
  report("new periods, at 200%", () => settings((1 << 62) - 1, 200))
}
