// Which of a guest's interrupts are pending, active and masked.
//
// Bits are in order of urgency and not of line number, so the most urgent interrupt is the lowest
// bit that's set. A summary has one bit for each bank of 64, so a search passes over 4,096 idle
// lines with each word that it reads.

// A line's place in the order of urgency, where 0 is the most urgent.
pub type Rank = Size

// The three bitmaps are interleaved, so that all of a line's state is in one place in memory.
type Bank { pending: u64 = 0, active: u64 = 0, masked: u64 = 0 }

// A line wants a slot while it's being handled, or is pending and not masked.
fn Bank.wanted(self) -> u64 { @active | (@pending & ~@masked) }

// For each of 64 banks, whether it has any line that wants a slot, and any that's active.
type Summary { wanted: u64 = 0, active: u64 = 0 }

pub type Bitmaps { banks: List<Bank>, summaries: List<Summary> }

pub fn Bitmaps.new(line_count: Size) -> Bitmaps {
  bank_count = line_count.ceil_div(64)
  Bitmaps {
    banks: List.filled(bank_count, Bank {}),
    summaries: List.filled(bank_count.ceil_div(64), Summary {}),
  }
}

pub fn Bitmaps.is_pending(self, rank: Rank) -> Bool { is_set(@banks[rank / 64].pending, rank) }
pub fn Bitmaps.is_active(self, rank: Rank) -> Bool { is_set(@banks[rank / 64].active, rank) }
pub fn Bitmaps.is_masked(self, rank: Rank) -> Bool { is_set(@banks[rank / 64].masked, rank) }
pub fn Bitmaps.is_wanted(self, rank: Rank) -> Bool { is_set(@banks[rank / 64].wanted(), rank) }

pub inline fn Bitmaps.set_pending(edit self, rank: Rank, is_on: Bool) {
  edit bank = @banks[rank / 64]
  bank.pending = with_bit(bank.pending, rank, is_on)
  @summarize(rank / 64)
}

pub inline fn Bitmaps.set_active(edit self, rank: Rank, is_on: Bool) {
  edit bank = @banks[rank / 64]
  bank.active = with_bit(bank.active, rank, is_on)
  @summarize(rank / 64)
}

pub inline fn Bitmaps.set_masked(edit self, rank: Rank, is_on: Bool) {
  edit bank = @banks[rank / 64]
  bank.masked = with_bit(bank.masked, rank, is_on)
  @summarize(rank / 64)
}

inline fn Bitmaps.summarize(edit self, index: Size) {
  bank = @banks[index]
  edit summary = @summaries[index / 64]
  summary.wanted = with_bit(summary.wanted, index, bank.wanted() != 0)
  summary.active = with_bit(summary.active, index, bank.active != 0)
}

pub fn Bitmaps.first_active(self) -> Rank? {
  for group, summary in @summaries {
    if summary.active == 0 { continue }
    index = group * 64 + summary.active.trailing_zeros()
    return index * 64 + @banks[index].active.trailing_zeros()
  }

  none
}

// Visits the lines that want a slot, most urgent first, for as long as `visit` returns true.
pub inline fn Bitmaps.each_wanted(self, visit: fn(Rank) -> Bool) {
  for group, summary in @summaries {
    var banks_left = summary.wanted
    while banks_left != 0 {
      index = group * 64 + banks_left.trailing_zeros()
      var lines_left = @banks[index].wanted()
      while lines_left != 0 {
        if not visit(index * 64 + lines_left.trailing_zeros()) { return }
        lines_left &= lines_left - 1
      }

      banks_left &= banks_left - 1
    }
  }
}

// These two take a position in a whole bitmap, and the word of it that has that position.
fn is_set(word: u64, position: Size) -> Bool { ((word >> (position % 64)) & 1) == 1 }

fn with_bit(word: u64, position: Size, is_on: Bool) -> u64 {
  bit = u64(1) << (position % 64)
  if is_on { word | bit } else { word & ~bit }
}
