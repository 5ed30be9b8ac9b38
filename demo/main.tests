import system { FakeLog, FakeStdout }
import virq { Period }

test "the repaying guest catches up, the merging one doesn't, and the masked line wakes nobody" {
  var stdout = FakeStdout.new()
  code = with Console = edit stdout, Log = FakeLog.new() { main() }
  expect code == 0
  expect stdout.out.utf8_lossy().trim_end() == """
    Clock lag, with a # for each millisecond:
          0 us  repaying          merging
       2000 us  repaying          merging ##
       4000 us  repaying          merging ###
       6000 us  repaying ##       merging ###
       8000 us  repaying ###      merging ###
      10000 us  repaying          merging #####
      12000 us  repaying          merging ######
      14000 us  repaying ##       merging ######
      16000 us  repaying ###      merging ######
      18000 us  repaying          merging ########
      20000 us  repaying          merging #########

    The sleeping guest's trace, in which line 4 is masked:
          0 us  resumed
          0 us  exited(halt)
       5000 us  raised(4)
       5000 us  raised(3)
       5000 us  woke(3)
       5000 us  raised(1)
       5000 us  raised(2)
      12000 us  resumed
      12000 us  delivered(2)
      12000 us  completed(2)
      12000 us  delivered(1)
      12000 us  lowered(1)
      12000 us  completed(1)
      12000 us  exited(resample)
      12000 us  delivered(3)
      12000 us  completed(3)
      12000 us  exited(halt)

    Exits to the host:
      sleeping: 1 resample, 2 halt
      repaying: 18 tick, 20 resample, 3 preemption
      merging: 8 tick, 11 resample, 2 preemption
    """
}

test "time still passes once every guest is asleep" {
  var host = Host.new()
  host.machines.truncate(1)
  host.queue.retain(id => id == sleeper)
  host.schedule(0)
  host.advance_to(time_slice)
  host.schedule(time_slice)
  expect host.next_event(time_slice) == burst_time
}

// A guest's timer has a period of this many milliseconds, or with 0 it has no timer.
type Milliseconds = Int where 0 <= it <= 12
data Tenant { is_busy: Bool, period: Milliseconds, repays: Bool }

fn host_of(tenants: [Tenant]) -> Host {
  var host = Host { machines: [], queue: Deque() }
  for id, tenant in tenants {
    policy: TickPolicy = if tenant.repays { :repay(250 * microsecond) } else { :merge }
    timer =
      Period.of(tenant.period * millisecond).map(period => Timer { line: clock, period, policy })
    guest = Guest.new(Config { lines, timer })
    host.machines.push(Machine { name: "{id}", guest, is_busy: tenant.is_busy })
    host.queue.push_back(id)
  }

  host
}

test "with any mix of guests, time moves on and skips nothing that's due" (tenants: List<Tenant>) {
  var host = host_of(tenants), now: Nanos = 0
  while now <= end_time {
    host.advance_to(now)
    host.schedule(now)
    next = host.next_event(now)
    expect next > now
    for machine in host.machines {
      if machine.guest.next_deadline() is some(deadline) { expect next <= deadline }
      if machine.guest.state == :running { expect next <= host.slice_end }
    }

    now = next
  }
}
