// What a guest can do to its own timer.
import virq { TickCounts, Timer }
import ./helpers { handle_all, merging, millisecond, read_events, repaying, resumed_at, tick_times }

test "a longer period turns the owed ticks into fewer" {
  var guest = resumed_at(3500, repaying)
  expect guest.tick_counts().owed == 3 and guest.timer_setting() == :periodic(1000)
  guest.set_timer(:periodic(2000))
  expect guest.timer_setting() == :periodic(2000)
  expect guest.tick_counts() == TickCounts { elapsed: 1, owed: 1 } and guest.clock_lag() == 2000
  expect handle_all(edit guest) == [0]
  expect guest.clock() == 2000 and guest.clock_lag() == 0 and guest.next_deadline() == 4000
}

test "a shorter period turns the owed ticks into more, which still wait for the gap" {
  var guest = resumed_at(3500, repaying)
  expect handle_all(edit guest) == [0]
  exits = guest.total_exits()
  for times in 1..=2 {
    guest.set_timer(:periodic(400))
    expect guest.tick_counts() == TickCounts { elapsed: 7, delivered: 1, owed: 6 }
    expect guest.clock() == 1000 and guest.clock_lag() == 2400
    expect guest.acknowledge() is none and guest.next_deadline() == 3750
    expect guest.total_exits() == exits + times and guest.exit_count(:timer_change) == times
  }
}

test "under merging, a new period leaves one tick owed and merges the rest" {
  var guest = resumed_at(3500, merging)
  guest.set_timer(:periodic(400))
  expect guest.tick_counts() == TickCounts { elapsed: 5, owed: 1, merged: 4 }
  expect guest.clock_lag() == 3200
  expect handle_all(edit guest) == [0]
  expect guest.clock() == 400 and guest.clock_lag() == 2800 and guest.next_deadline() == 3600
}

test "a shorter period puts a merging guest's clock behind for good, though it was never away" {
  var guest = resumed_at(0, Timer { ..merging, period: 10 * millisecond })
  guest.advance_to(9 * millisecond)
  guest.set_timer(:periodic(millisecond))
  expect handle_all(edit guest) == [0] and guest.clock_lag() == 8 * millisecond
  _ = tick_times(edit guest, until: 100 * millisecond)
  expect guest.clock() == 92 * millisecond and guest.clock_lag() == 8 * millisecond
}

test "a new period can withdraw the pending tick, or offer one at once" {
  var guest = resumed_at(1500, each(merging, repaying))
  _ = read_events(edit guest)
  guest.set_timer(:periodic(2000))
  expect guest.loaded_slots() == [] and guest.next_deadline() == 2000
  guest.set_timer(:periodic(1500))
  guest.set_timer(:periodic(1400))
  expect read_events(edit guest) == [
    :lowered(0),
    :exited(:timer_change),
    :raised(0),
    :exited(:timer_change),
    :exited(:timer_change),
  ]
  expect handle_all(edit guest) == [0]
}

test "a timer that starts stopped does nothing until it's given a period" {
  var guest = resumed_at(5000, Timer { ..repaying, starts_stopped: true })
  expect guest.timer_setting() == :stopped and guest.tick_counts() == TickCounts {}
  expect guest.acknowledge() is none and guest.next_deadline() is none
  guest.set_timer(:periodic(2000))
  expect guest.next_deadline() == 7000
  guest.advance_to(7000)
  expect handle_all(edit guest) == [0] and guest.clock() == 2000 and guest.clock_lag() == 0
}

test "stopping freezes the ticks that are owed, and the part of a period that had passed" {
  var guest = resumed_at(3500, repaying)
  _ = read_events(edit guest)
  guest.set_timer(:stopped)
  expect read_events(edit guest) == [:lowered(0), :exited(:timer_change)]
  expect guest.loaded_slots() == []
  expect guest.advance_to(10_000) == :held and guest.next_deadline() is none
  expect guest.tick_counts().owed == 3 and guest.clock_lag() == 3000

  guest.set_timer(:periodic(1000))
  expect handle_all(edit guest) == [0]
  for deadline in [10_250, 10_500, 10_750] {
    expect guest.next_deadline() == deadline
    guest.advance_to(deadline)
    expect handle_all(edit guest) == [0]
  }

  expect guest.clock() == 4000 and guest.clock_lag() == 0 and guest.next_deadline() == 11_500
}

test "under merging, a one-shot freezes the owed time too" {
  var guest = resumed_at(3500, merging)
  guest.set_timer(:one_shot(20_000))
  guest.advance_to(10_000)
  guest.set_timer(:periodic(400))
  expect guest.tick_counts() == TickCounts { elapsed: 5, owed: 1, merged: 4 }
  expect guest.clock_lag() == 3200
  expect handle_all(edit guest) == [0]
  expect guest.clock() == 400 and guest.clock_lag() == 2800 and guest.next_deadline() == 10_100
}

test "an idle guest sleeps until its one-shot, and takes it once" {
  var guest = resumed_at(0, repaying)
  guest.set_timer(:one_shot(1_000_000_000))
  expect guest.timer_setting() == :one_shot(1_000_000_000)
  expect guest.halt() and guest.next_deadline() == 1_000_000_000
  expect guest.advance_to(999_999_999) == :held and guest.state == :asleep
  expect guest.advance_to(1_000_000_000) == :woke
  guest.resume()
  expect handle_all(edit guest) == [0]
  expect guest.timer_setting() == :stopped and guest.next_deadline() is none
  expect guest.tick_counts() == TickCounts {} and guest.clock() == 0 and guest.clock_lag() == 0
  expect guest.total_exits() == 3
  expect guest.exit_count(each(:timer_change, :halt, :resample)) == 1
}

test "a one-shot isn't a tick, and waits behind a mask until another setting replaces it" {
  var guest = resumed_at(3000, repaying)
  expect handle_all(edit guest) == [0]
  guest.advance_to(3100)
  guest.set_timer(:one_shot(0))
  expect handle_all(edit guest) == [0]
  expect guest.tick_counts() == TickCounts { elapsed: 3, delivered: 1, owed: 2 }
  guest.set_timer(:periodic(1000))
  expect guest.next_deadline() == 3250

  guest.set_timer(:one_shot(3500))
  guest.mask(0)
  expect guest.halt() and guest.next_deadline() is none
  expect guest.advance_to(3600) == :held and guest.state == :asleep and guest.is_pending(0)
  expect guest.unmask(0) == :woke
  guest.resume()
  guest.set_timer(:one_shot(3900))
  expect guest.acknowledge() is none and guest.next_deadline() == 3900
}

test "a one-shot that's set in the timer's own handler comes once that has ended" {
  var guest = resumed_at(1000, repaying)
  expect guest.acknowledge() == 0
  guest.set_timer(:one_shot(1000))
  expect guest.is_pending(0) and guest.acknowledge() is none
  expect guest.complete() == 0 and handle_all(edit guest) == [0]
  expect guest.tick_counts().delivered == 1 and guest.timer_setting() == :stopped
}
