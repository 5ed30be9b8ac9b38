// Which of a guest's interrupts are pending, active and masked.
//
// Bits are in order of urgency and not of line number, so the most urgent interrupt is the lowest
// bit that's set. A summary has one bit for each bank of 64, so a search passes over 4,096 idle
// lines with each word that it reads.

// A line's place in the order of urgency, where 0 is the most urgent.
pub type Rank = Size

// The three bitmaps are interleaved, so that all of a line's state is in one place in memory.
type Bank { pending: u64 = 0, active: u64 = 0, masked: u64 = 0 }

// A line wants a slot while it's being handled, or is pending and not masked.
fn Bank.wanted(self) -> u64 { @active | (@pending & ~@masked) }

// A bank's bit in the summary is set if any of its lines wants a slot.
pub type Bitmaps { banks: List<Bank>, summary: List<u64> }

pub fn Bitmaps.new(line_count: Size) -> Bitmaps {
  bank_count = line_count.ceil_div(64)
  Bitmaps {
    banks: List.filled(bank_count, Bank {}),
    summary: List.filled(bank_count.ceil_div(64), u64(0)),
  }
}

pub fn Bitmaps.is_pending(self, rank: Rank) -> Bool { is_set(@banks[rank / 64].pending, rank) }
pub fn Bitmaps.is_active(self, rank: Rank) -> Bool { is_set(@banks[rank / 64].active, rank) }
pub fn Bitmaps.is_masked(self, rank: Rank) -> Bool { is_set(@banks[rank / 64].masked, rank) }
pub fn Bitmaps.is_wanted(self, rank: Rank) -> Bool { is_set(@banks[rank / 64].wanted(), rank) }

pub inline fn Bitmaps.set_pending(edit self, rank: Rank, is_on: Bool) {
  claim @is_pending(rank) == is_on and @same_pending_except(old self, rank)
  claim @is_masked(rank) == (old self).is_masked(rank)
  claim @is_active(rank) == (old self).is_active(rank)

  edit bank = @banks[rank / 64]
  bank.pending = with_bit(bank.pending, rank, is_on)
  @summarize(rank / 64)
}

pub inline fn Bitmaps.set_masked(edit self, rank: Rank, is_on: Bool) {
  claim @is_masked(rank) == is_on and @same_pending_except(old self, none)

  edit bank = @banks[rank / 64]
  bank.masked = with_bit(bank.masked, rank, is_on)
  @summarize(rank / 64)
}

// Makes a line active that wants a slot. It still wants one, so the summary doesn't change.
pub inline fn Bitmaps.activate(edit self, rank: Rank, stays_pending: Bool) {
  claim @is_pending(rank) == stays_pending and @same_pending_except(old self, rank)

  edit bank = @banks[rank / 64]
  bank.active = with_bit(bank.active, rank, true)
  bank.pending = with_bit(bank.pending, rank, stays_pending)
}

pub inline fn Bitmaps.deactivate(edit self, rank: Rank) {
  claim @same_pending_except(old self, none)

  edit bank = @banks[rank / 64]
  bank.active = with_bit(bank.active, rank, false)
  @summarize(rank / 64)
}

inline fn Bitmaps.summarize(edit self, index: Size) {
  @summary[index / 64] = with_bit(@summary[index / 64], index, @banks[index].wanted() != 0)
}

// Visits the lines that want a slot, most urgent first, for as long as `visit` returns true.
pub inline fn Bitmaps.each_wanted(self, visit: fn(Rank) -> Bool) {
  for group, word in @summary {
    var banks_left = word
    while banks_left != 0 {
      index = group * 64 + banks_left.trailing_zeros()
      var lines_left = @banks[index].wanted()
      while lines_left != 0 {
        if not visit(index * 64 + lines_left.trailing_zeros()) { return }
        lines_left &= lines_left - 1
      }

      banks_left &= banks_left - 1
    }
  }
}

// The number of lines, rounded up to whole banks.
pub spec fn Bitmaps.capacity(self) -> Int { @banks.size * 64 }

pub spec fn Bitmaps.same_pending_except(self, before: Bitmaps, changed: Rank?) -> Bool {
  @capacity() == before.capacity() and every rank in 0..@capacity() {
    changed == rank or @is_pending(rank) == before.is_pending(rank)
  }
}

// These two take a position in a whole bitmap, and the word of it that has that position.
fn is_set(word: u64, position: Size) -> Bool { ((word >> (position % 64)) & 1) == 1 }

fn with_bit(word: u64, position: Size, is_on: Bool) -> u64 {
  claim every k in 0..64 {
    is_set(result, k) == if k == position % 64 { is_on } else { is_set(word, k) }
  }

  bit = u64(1) << (position % 64)
  if is_on { word | bit } else { word & ~bit }
}
