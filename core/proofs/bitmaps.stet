// Why a search of the bitmaps skips no line that wants a slot.

part of bitmaps

// Whether these are all the lines below a rank that want a slot, in order.
spec fn Bitmaps.are_wanted_below(self, ranks: [Rank], limit: Int) -> Bool {
  is_rising(ranks)
    and (every rank in ranks { rank < limit and @has_wanted(rank) })
    and every other: Int {
      if other < limit and @has_wanted(other) { ranks.any(rank => rank == other) }
    }
}

// Whether `left` has the bits of `word` from a position up, and no others.
spec fn has_bits_from(left: u64, word: u64, from: Int) -> Bool {
  every k in 0..64 { is_set(left, k) == (k >= from and is_set(word, k)) }
}

proof fn skips_idle_banks(bitmaps: Bitmaps, group: Int, from: Int, to: Int) {
  require 0 <= group < bitmaps.summary.size, 0 <= from, to <= 64
  require every k in from..to { not is_set(bitmaps.summary[group], k) }

  claim every rank in (group * 64 + from) * 64..(group * 64 + to) * 64 {
    not bitmaps.has_wanted(rank)
  } by {
    prove not is_set(bitmaps.summary[group], rank / 64 % 64)
  }
}

proof fn skips_idle_lines(bitmaps: Bitmaps, index: Int, from: Int, to: Int) {
  require 0 <= index < bitmaps.banks.size, 0 <= from, to <= 64
  require every k in from..to { not is_set(bitmaps.banks[index].wanted(), k) }

  claim every rank in index * 64 + from..index * 64 + to { not bitmaps.has_wanted(rank) } by {
    prove not is_set(bitmaps.banks[index].wanted(), rank % 64)
  }
}

proof fn lowest_bit(word: u64) {
  require word != 0

  claim word.trailing_zeros() < 64 and is_set(word, word.trailing_zeros())
  claim every k in 0..64 {
    if is_set(word, k) { k >= word.trailing_zeros() }
  }

  claim every k in 0..64 {
    is_set(word & (word - 1), k) == (is_set(word, k) and k != word.trailing_zeros())
  }
}
