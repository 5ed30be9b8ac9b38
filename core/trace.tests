type Capacity = Int where 1 <= it <= 4
type Step = add | read

test "every entry is read in order, or counted as lost" (capacity: Capacity, steps: List<Step>) {
  // The entries are numbered by their times, and those from `unread` up to `added` are unread.
  var trace = Trace.new(capacity), unread = 0, added = 0
  for step in steps {
    if step == :add {
      trace.add(added, :raised(added))
      added += 1
    } else if added - unread > capacity {
      expect trace.next() == TraceEntry { at: unread, event: :lost(added - unread - capacity) }
      unread = added - capacity
    } else if unread < added {
      expect trace.next() == TraceEntry { at: unread, event: :raised(unread) }
      unread += 1
    } else {
      expect trace.next() is none
    }
  }
}

test "the count of lost entries stops at 2^63 - 1" {
  var trace = Trace.new(2)
  for at in 0..3 { trace.add(at, :raised(at)) }
  trace.lost_count = Int.max_value() - 1
  for at in 3..6 { trace.add(at, :raised(at)) }

  expect trace.next() == TraceEntry { at: 0, event: :lost(Int.max_value()) }
  expect trace.next() == TraceEntry { at: 4, event: :raised(4) }
  expect trace.next() == TraceEntry { at: 5, event: :raised(5) }
  expect trace.next() is none
}
