import virq { Config, Guest, Line }
import ./helpers { read_trace, started }

fn traced_guest(trace_capacity: Size) -> Guest {
  lines: List<Line> = [Line { priority: 0 }, Line { priority: 1, trigger: :level }]
  started(Config { lines, slot_count: 1, trace_capacity })
}

fn trace_text(edit guest: Guest) -> List<Text> {
  read_trace(edit guest).map(entry => "{entry.at} {entry.event}")
}

test "the trace follows each interrupt from its arrival to its end" {
  var guest = traced_guest(100)
  expect guest.halt()
  guest.advance_to(10)
  guest.raise(1)
  guest.resume()
  expect trace_text(edit guest)
    == ["0 resumed", "0 exited(halt)", "10 raised(1)", "10 woke(1)", "10 resumed"]

  guest.advance_to(20)
  guest.raise(0)
  guest.raise(0)
  expect trace_text(edit guest)
    == ["20 raised(0)", "20 exited(arrival)", "20 pushed_out(1)", "20 coalesced(0)"]

  guest.advance_to(30)
  expect guest.acknowledge() == 0 and guest.complete() == 0
  expect trace_text(edit guest) == ["30 delivered(0)", "30 completed(0)", "30 exited(refill)"]

  expect guest.acknowledge() == 1 and guest.complete() == 1
  expect trace_text(edit guest)
    == ["30 delivered(1)", "30 completed(1)", "30 exited(resample)", "30 resampled(1)"]

  guest.lower(1)
  expect trace_text(edit guest) == ["30 lowered(1)", "30 exited(withdrawal)"]
}

test "a trace that overflows says how much it lost" {
  var guest = traced_guest(1)
  guest.advance_to(5)
  guest.raise(0)
  expect trace_text(edit guest) == ["0 lost(2)", "5 exited(arrival)"]
}

test "nothing is traced unless it's asked for" {
  var guest = traced_guest(0)
  guest.raise(0)
  expect trace_text(edit guest) == []
}
