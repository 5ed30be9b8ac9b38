// Which of a guest's interrupts are pending, active and masked.
//
// Bits are in order of urgency and not of line number, so the most urgent interrupt is the lowest
// bit that's set. A summary has one bit for each bank of 64, so a search passes over 4,096 idle
// lines with each word that it reads.

part proofs/bitmaps

// A line's place in the order of urgency, where 0 is the most urgent.
pub type Rank = Size

// The three bitmaps are interleaved, so that all of a line's state is in one place in memory.
type Bank { pending: u64 = 0, active: u64 = 0, masked: u64 = 0 }

// A line wants a slot while it's being handled, or is pending and not masked.
fn Bank.wanted(self) -> u64 { @active | (@pending & ~@masked) }

pub type Bitmaps { banks: List<Bank>, summary: List<u64> }
  // A bank's bit in the summary is set if any of its lines wants a slot.
  claim @summary.size == (@banks.size + 63) / 64
  claim every index in 0..@summary.size * 64 {
    is_set(@summary[index / 64], index) == (index < @banks.size and @banks[index].wanted() != 0)
  }

pub fn Bitmaps.new(line_count: Size) -> Bitmaps {
  claim result.capacity() >= line_count
  claim every rank: Int {
    not result.has_pending(rank) and not result.has_active(rank) and not result.has_masked(rank)
  }

  bank_count = line_count.ceil_div(64)
  Bitmaps {
    banks: List.filled(bank_count, Bank {}),
    summary: List.filled(bank_count.ceil_div(64), u64(0)),
  }
}

pub fn Bitmaps.is_pending(self, rank: Rank) -> Bool {
  require rank < @capacity()
  claim result == @has_pending(rank)

  is_set(@banks[rank / 64].pending, rank)
}

pub fn Bitmaps.is_active(self, rank: Rank) -> Bool {
  require rank < @capacity()
  claim result == @has_active(rank)

  is_set(@banks[rank / 64].active, rank)
}

pub fn Bitmaps.is_masked(self, rank: Rank) -> Bool {
  require rank < @capacity()
  claim result == @has_masked(rank)

  is_set(@banks[rank / 64].masked, rank)
}

internal fn Bitmaps.is_wanted(self, rank: Rank) -> Bool {
  require rank < @capacity()
  claim result == @has_wanted(rank)

  is_set(@banks[rank / 64].wanted(), rank)
}

internal inline fn Bitmaps.set_pending(edit self, rank: Rank, is_on: Bool) {
  require rank < @capacity()
  claim @has_pending(rank) == is_on and @same_pending_except(old self, rank)
  claim @same_active_except(old self, none) and @same_masked_except(old self, none)

  edit bank = @banks[rank / 64]
  bank.pending = with_bit(bank.pending, rank, is_on)
  summarize(edit @summary, rank / 64, bank)
}

internal inline fn Bitmaps.set_masked(edit self, rank: Rank, is_on: Bool) {
  require rank < @capacity()
  claim @has_masked(rank) == is_on and @same_masked_except(old self, rank)
  claim @same_pending_except(old self, none) and @same_active_except(old self, none)

  edit bank = @banks[rank / 64]
  bank.masked = with_bit(bank.masked, rank, is_on)
  summarize(edit @summary, rank / 64, bank)
}

// Makes a line active that wants a slot. It still wants one, so the summary doesn't change.
internal inline fn Bitmaps.activate(edit self, rank: Rank, stays_pending: Bool) {
  require rank < @capacity() and @is_wanted(rank)
  claim @has_active(rank) and @same_active_except(old self, rank)
  claim @has_pending(rank) == stays_pending and @same_pending_except(old self, rank)
  claim @same_masked_except(old self, none)

  edit bank = @banks[rank / 64]
  bank.active = with_bit(bank.active, rank, true)
  bank.pending = with_bit(bank.pending, rank, stays_pending)
}

internal inline fn Bitmaps.deactivate(edit self, rank: Rank) {
  require rank < @capacity()
  claim not @has_active(rank) and @same_active_except(old self, rank)
  claim @same_pending_except(old self, none) and @same_masked_except(old self, none)

  edit bank = @banks[rank / 64]
  bank.active = with_bit(bank.active, rank, false)
  summarize(edit @summary, rank / 64, bank)
}

inline fn summarize(edit summary: [u64], index: Size, bank: Bank) {
  summary[index / 64] = with_bit(summary[index / 64], index, bank.wanted() != 0)
}

// Fills `found` with the most urgent of the lines that want a slot. Returns how many there were,
// and whether any didn't fit.
pub inline fn Bitmaps.find_wanted(self, edit found: [Rank]) -> (Size, Bool) {
  claim terminates
  claim result.0 <= found.size and @are_most_urgent(found[..result.0], result.1)
  claim if result.1 {
    result.0 == found.size and any rank: Int { @has_wanted(rank) }
  }

  var count: Size = 0
  for group, word in @summary {
    invariant count <= found.size and @are_wanted_below(found[..count], group * 4096)

    var banks_left = word
    spec var next_bank = 0
    while banks_left != 0 {
      invariant 0 <= next_bank <= 64 and has_bits_from(banks_left, word, next_bank)
      invariant count <= found.size
        and @are_wanted_below(found[..count], (group * 64 + next_bank) * 64)
      decreases 64 - next_bank

      proof lowest_bit(banks_left)
      index = group * 64 + banks_left.trailing_zeros()
      proof skips_idle_banks(self, group, next_bank, banks_left.trailing_zeros())
      var lines_left = @banks[index].wanted()
      spec var next_line = 0
      while lines_left != 0 {
        invariant 0 <= next_line <= 64
          and has_bits_from(lines_left, @banks[index].wanted(), next_line)
        invariant count <= found.size and @are_wanted_below(found[..count], index * 64 + next_line)
        decreases 64 - next_line

        proof lowest_bit(lines_left)
        proof skips_idle_lines(self, index, next_line, lines_left.trailing_zeros())
        prove @has_wanted(index * 64 + lines_left.trailing_zeros())
        if count == found.size { return (count, true) }
        found[count] = index * 64 + lines_left.trailing_zeros()
        count += 1
        spec next_line = lines_left.trailing_zeros() + 1
        lines_left &= lines_left - 1
      }

      proof skips_idle_lines(self, index, next_line, 64)
      spec next_bank = banks_left.trailing_zeros() + 1
      banks_left &= banks_left - 1
    }

    proof skips_idle_banks(self, group, next_bank, 64)
  }

  (count, false)
}

// The number of lines, rounded up to whole banks.
pub fn Bitmaps.capacity(self) -> Int { @banks.size * 64 }

// These four are false of a rank that no line has.
pub spec fn Bitmaps.has_pending(self, rank: Int) -> Bool {
  opaque

  0 <= rank < @capacity() and is_set(@banks[rank / 64].pending, rank)
}

pub spec fn Bitmaps.has_active(self, rank: Int) -> Bool {
  opaque

  0 <= rank < @capacity() and is_set(@banks[rank / 64].active, rank)
}

pub spec fn Bitmaps.has_masked(self, rank: Int) -> Bool {
  opaque

  0 <= rank < @capacity() and is_set(@banks[rank / 64].masked, rank)
}

pub spec fn Bitmaps.has_wanted(self, rank: Int) -> Bool {
  @has_active(rank) or (@has_pending(rank) and not @has_masked(rank))
}

pub spec fn Bitmaps.same_pending_except(self, before: Bitmaps, changed: Rank?) -> Bool {
  @capacity() == before.capacity() and every rank: Int {
    changed == rank or @has_pending(rank) == before.has_pending(rank)
  }
}

pub spec fn Bitmaps.same_active_except(self, before: Bitmaps, changed: Rank?) -> Bool {
  every rank: Int {
    changed == rank or @has_active(rank) == before.has_active(rank)
  }
}

pub spec fn Bitmaps.same_masked_except(self, before: Bitmaps, changed: Rank?) -> Bool {
  every rank: Int {
    changed == rank or @has_masked(rank) == before.has_masked(rank)
  }
}

// Whether these lines want a slot and are in order, and any other that wants one is less urgent
// and accounted for by `has_more`.
pub spec fn Bitmaps.are_most_urgent(self, ranks: [Rank], has_more: Bool) -> Bool {
  is_rising(ranks) and (every rank in ranks { @has_wanted(rank) }) and every other: Int {
    if @has_wanted(other) and not ranks.any(rank => rank == other) {
      has_more and every rank in ranks { rank < other }
    }
  }
}

spec fn is_rising(ranks: [Rank]) -> Bool {
  every j in 0..ranks.size {
    every i in 0..j { ranks[i] < ranks[j] }
  }
}

// These two take a position in a whole bitmap, and the word of it that has that position.
fn is_set(word: u64, position: Size) -> Bool { ((word >> (position % 64)) & 1) == 1 }

fn with_bit(word: u64, position: Size, is_on: Bool) -> u64 {
  claim every k in 0..64 {
    is_set(result, k) == if k == position % 64 { is_on } else { is_set(word, k) }
  }

  bit = u64(1) << (position % 64)
  if is_on { word | bit } else { word & ~bit }
}
