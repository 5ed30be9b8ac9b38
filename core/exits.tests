// The counts of a guest that has already taken more exits than a test could wait for.
pub fn exits_after(count: Int, reason: ExitReason) -> Exits {
  var counts = [0; ExitReason.all.size]
  counts[Int(reason)] = count
  Exits { counts, total: count }
}
