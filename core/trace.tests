type Capacity = Int where 1 <= it <= 4
type Step = add | read

test "every entry is read in order, or counted as lost" (capacity: Capacity, steps: List<Step>) {
  // The entries are numbered by their times, and those from `unread` up to `added` are unread.
  var trace = Trace.new(capacity), unread = 0, added = 0
  for step in steps {
    if step == :add {
      trace.add(added, :raised(added))
      added += 1
    } else if added - unread > capacity {
      expect trace.next() == TraceEntry { at: unread, event: :lost(added - unread - capacity) }
      unread = added - capacity
    } else if unread < added {
      expect trace.next() == TraceEntry { at: unread, event: :raised(unread) }
      unread += 1
    } else {
      expect trace.next() is none
    }
  }
}
