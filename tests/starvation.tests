// How long the repayment of missed ticks can keep a less urgent line waiting.
import virq { Line, Nanos, Timer }
import ./helpers { gapless, paced, repaying, resumed_at, tick_times }

const clock = 0
const device = 1
const lines: List<Line> = [Line { priority: 0, trigger: :level }, Line { priority: 8 }]

const rate_only = Timer { ..gapless, catch_up_rate: 200 }

// Counts the timer's handlers that the device waits for, after a pause of 100 ticks. A count of 100
// or more is the whole repayment, with the ticks that elapse during it.
fn handlers_before_device(timer: Timer, handler_time: Nanos, pause_at: Nanos = 0) -> Int {
  var guest = resumed_at(0, timer, lines)
  ticks_before = tick_times(edit guest, until: pause_at).size
  guest.preempt()
  guest.advance_to(pause_at + 100 * timer.period)
  guest.raise(device)
  guest.resume()
  while guest.acknowledge() == clock {
    guest.advance_to(guest.now + handler_time)
    _ = guest.complete()
  }

  expect guest.is_active(device)
  guest.tick_counts().delivered - ticks_before
}

test "with no gap and no rate, a device waits for the whole repayment" {
  expect handlers_before_device(gapless, handler_time: 1) == 100
}

test "a device waits for the whole repayment only if the timer's handler fills the gap" {
  expect handlers_before_device(repaying, handler_time: 249) == 1
  expect handlers_before_device(repaying, handler_time: 250) == 133
}

test "with only a rate, a device waits for the whole repayment if a handler fills the spacing" {
  expect handlers_before_device(rate_only, handler_time: 499) == 1
  expect handlers_before_device(rate_only, handler_time: 500) == 199
}

test "a device gets in after a handler that fills the gap but not the spacing" {
  expect handlers_before_device(paced, handler_time: 250) == 1
}

test "with only a rate, a device waits for one short handler, or two if ticks came earlier" {
  expect handlers_before_device(rate_only, handler_time: 10) == 1
  expect handlers_before_device(rate_only, handler_time: 10, pause_at: 5000) == 2
}
