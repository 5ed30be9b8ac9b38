fn Bitmaps.wanted_up_to(self, limit: Size) -> List<Rank> {
  var found = List<Rank>.filled(limit, 0)
  (count, _) = @find_wanted(edit found)
  found.truncate(count)
  found
}

test "a search finds the most urgent lines first, and stops when it has no more room" {
  var bitmaps = Bitmaps.new(5000)
  for rank in [4999, 64, 3, 4096] { bitmaps.set_pending(rank, true) }
  expect bitmaps.wanted_up_to(9) == [3, 64, 4096, 4999]
  expect bitmaps.wanted_up_to(2) == [3, 64]
}

test "a masked line wants a slot only while it's active" {
  var bitmaps = Bitmaps.new(1)
  bitmaps.set_pending(0, true)
  bitmaps.set_masked(0, true)
  expect bitmaps.is_pending(0) and not bitmaps.is_wanted(0)
  bitmaps.set_masked(0, false)
  bitmaps.activate(0, stays_pending: true)
  bitmaps.set_masked(0, true)
  expect bitmaps.is_wanted(0)
}

// These are on both sides of the edges of banks and summaries.
const ranks: List<Rank> = [0, 1, 63, 64, 127, 4095, 4096, 8192]

type Pick = Int where 0 <= it < 8
type Change = pending(Pick, Bool) | activate(Pick, Bool) | deactivate(Pick) | masked(Pick, Bool)

test "the bitmaps agree with plain lists of flags" (changes: List<Change>) {
  var bitmaps = Bitmaps.new(8193), pending = [false; 8], active = [false; 8], masked = [false; 8]
  for change in changes {
    match change {
      :pending(pick, is_on) => {
        bitmaps.set_pending(ranks[pick], is_on)
        pending[pick] = is_on
      }
      :activate(pick, stays_pending) => {
        if not bitmaps.is_wanted(ranks[pick]) { continue }
        bitmaps.activate(ranks[pick], stays_pending)
        active[pick] = true
        pending[pick] = stays_pending
      }
      :deactivate(pick) => {
        bitmaps.deactivate(ranks[pick])
        active[pick] = false
      }
      :masked(pick, is_on) => {
        bitmaps.set_masked(ranks[pick], is_on)
        masked[pick] = is_on
      }
    }

    var wanted = List<Rank>()
    for pick, rank in ranks {
      expect bitmaps.is_pending(rank) == pending[pick]
      expect bitmaps.is_active(rank) == active[pick]
      expect bitmaps.is_masked(rank) == masked[pick]
      if active[pick] or (pending[pick] and not masked[pick]) { wanted.push(rank) }
    }

    expect bitmaps.wanted_up_to(9) == wanted
    expect ranks.filter(rank => bitmaps.is_wanted(rank)) == wanted
  }
}
