import system { FakeLog, FakeStdout }

test "the repaying guest catches up, the merging one doesn't, and the masked line wakes nobody" {
  var stdout = FakeStdout.new()
  code = with Console = edit stdout, Log = FakeLog.new() { main() }
  expect code == 0
  expect stdout.out.utf8_lossy().trim_end() == """
    Clock lag, with a # for each millisecond:
          0 us  repaying          merging
       2000 us  repaying          merging ##
       4000 us  repaying          merging ###
       6000 us  repaying ##       merging ###
       8000 us  repaying ###      merging ###
      10000 us  repaying          merging #####
      12000 us  repaying          merging ######
      14000 us  repaying ##       merging ######
      16000 us  repaying ###      merging ######
      18000 us  repaying          merging ########
      20000 us  repaying          merging #########

    The sleeping guest's trace, in which line 4 is masked:
          0 us  resumed
          0 us  exited(halt)
       5000 us  raised(4)
       5000 us  raised(3)
       5000 us  woke(3)
       5000 us  raised(1)
       5000 us  raised(2)
      12000 us  resumed
      12000 us  delivered(2)
      12000 us  completed(2)
      12000 us  delivered(1)
      12000 us  lowered(1)
      12000 us  completed(1)
      12000 us  exited(resample)
      12000 us  delivered(3)
      12000 us  completed(3)
      12000 us  exited(halt)

    Exits to the host:
      sleeping: 1 resample, 2 halt
      repaying: 18 tick, 20 resample, 3 preemption
      merging: 8 tick, 11 resample, 2 preemption
    """
}

test "time still passes once every guest is asleep" {
  var host = Host.new()
  host.machines.truncate(1)
  host.queue.retain(id => id == sleeper)
  host.schedule(0)
  host.advance_to(time_slice)
  host.schedule(time_slice)
  expect host.next_event(time_slice) == burst_time
}
