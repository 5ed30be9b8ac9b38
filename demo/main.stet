// A small host, on which three guests share one processor. Two are always busy and miss ticks
// whenever the other runs. The third sleeps until its devices need it.
import virq { Config, ExitReason, Guest, Line, Nanos, TickPolicy, Timer }

const microsecond = 1000
const millisecond = 1_000_000
const time_slice = 4 * millisecond
const report_interval = 2 * millisecond
const burst_time = 5 * millisecond
const end_time = 20 * millisecond

const clock = 0
const disk = 1
const network = 2
const keyboard = 3
const mouse = 4

const lines: List<Line> = [
  Line { priority: 0, trigger: :level },
  Line { priority: 20, trigger: :level },
  Line { priority: 10 },
  Line { priority: 30 },
  Line { priority: 30 },
]

data Machine { name: Text, guest: Guest, is_busy: Bool }

// The queue has the machines that are awake, and the one at its front has the processor.
type Host { machines: List<Machine>, queue: Deque<Size>, slice_end: Nanos = 0 }

const sleeper = 0

fn Host.new() -> Host {
  var idle = Guest.new(Config { lines, slot_count: 2, trace_capacity: 64 })
  idle.mask(mouse)
  var queue = Deque<Size>()
  for id in 0..3 { queue.push_back(id) }
  machines: List<Machine> = [
    Machine { name: "sleeping", guest: idle, is_busy: false },
    busy_machine("repaying", :repay(250 * microsecond)),
    busy_machine("merging", :merge),
  ]

  Host { machines, queue }
}

fn busy_machine(name: Str, policy: TickPolicy) -> Machine {
  timer = Timer { line: clock, period: millisecond, policy }
  Machine { name, guest: Guest.new(Config { lines, timer }), is_busy: true }
}

fn Host.advance_to(edit self, now: Nanos) {
  for id, edit machine in @machines {
    if machine.guest.advance_to(now) == :woke { @queue.push_back(id) }
  }
}

fn Host.raise(edit self, id: Size, line: Int) {
  if @machines[id].guest.raise(line) == :woke { @queue.push_back(id) }
}

// Gives the processor to each guest in turn, until one keeps it.
fn Host.schedule(edit self, now: Nanos) {
  while @queue.first() is some(id) {
    edit machine = @machines[id]
    if machine.guest.state == :runnable {
      machine.guest.resume()
      @slice_end = now + time_slice
    }

    run_handlers(edit machine.guest)
    if not machine.is_busy and machine.guest.halt() {
      _ = @queue.pop_front()
    } else if now >= @slice_end {
      machine.guest.preempt()
      @queue.push_back(id)
      _ = @queue.pop_front()
    } else {
      return
    }
  }
}

// What the guest's own kernel does. Its handlers take no time.
fn run_handlers(edit guest: Guest) {
  while guest.acknowledge() is some(line) {
    if line == disk { guest.lower(disk) }  // Reading the disk's status makes it let go.
    _ = guest.complete()
  }
}

// The next time at which anything happens.
fn Host.next_event(self, now: Nanos) -> Nanos {
  var next = (now + 1).round_up(report_interval)
  if not @queue.is_empty() { next = min(next, @slice_end) }  // An idle processor has no slice.
  if now < burst_time { next = min(next, burst_time) }
  for machine in @machines {
    if machine.guest.next_deadline() is some(deadline) { next = min(next, deadline) }
  }

  next
}

fn print_lag(host: Host, now: Nanos) {
  bars = host.machines.filter(machine => machine.is_busy).map(machine => {
    bar = "#".repeat(machine.guest.clock_lag() / millisecond)
    "{machine.name} {bar.pad_end(8)}"
  })

  Console.print("{stamp(now)}  {bars.join(" ").trim_end()}")
}

fn print_exits(machine: Machine) {
  guest = machine.guest
  counts = ExitReason.all
    .filter(reason => guest.exit_count(reason) > 0)
    .map(reason => "{guest.exit_count(reason)} {reason}")

  Console.print("  {machine.name}: {counts.join(", ")}")
}

fn stamp(time: Nanos) -> Text { "{time / microsecond} us".pad_start(10) }

fn main() {
  var host = Host.new(), now: Nanos = 0
  Console.print("Clock lag, with a # for each millisecond:")
  while now <= end_time {
    host.advance_to(now)
    if now == burst_time {
      for line in [mouse, keyboard, disk, network] { host.raise(sleeper, line) }
    }

    host.schedule(now)
    if now % report_interval == 0 { print_lag(host, now) }
    now = host.next_event(now)
  }

  Console.print("\nThe sleeping guest's trace, in which line {mouse} is masked:")
  while host.machines[sleeper].guest.next_trace_entry() is some(entry) {
    Console.print("{stamp(entry.at)}  {entry.event}")
  }

  Console.print("\nExits to the host:")
  for machine in host.machines { print_exits(machine) }
}
