// A guest's interrupt lines, and the order of their urgency.
import ./bitmaps { Rank }

// As on Arm's GIC, 0 is the most urgent.
pub type Priority = u8

// An edge line signals an event, which is pending until the guest takes it. A level line is pending
// for as long as its device asserts it, even while the guest is handling it.
pub type Trigger = edge | level

pub data Line { priority: Priority, trigger: Trigger = :edge }

pub data RankedLine { number: Size, priority: Priority, trigger: Trigger }

// Sorting the lines once lets every later search for the most urgent be a scan for a set bit.
pub type Lines { by_rank: List<RankedLine>, rank_by_number: List<Rank> }
  // A line's number and its rank lead to each other.
  claim @by_rank.size == @rank_by_number.size
  claim every number, rank in @rank_by_number {
    rank < @by_rank.size and @by_rank[rank].number == number
  }
  claim every rank, line in @by_rank {
    line.number < @rank_by_number.size and @rank_by_number[line.number] == rank
  }

pub fn Lines.new(declared: [Line]) -> Lines {
  var by_rank = List.filled_by(declared.size, number => {
    RankedLine { number, priority: declared[number].priority, trigger: declared[number].trigger }
  })

  // The sort is stable, so a tie goes to the lower line number.
  by_rank.sort_by_int(line => Int(line.priority))

  var rank_by_number = List<Rank>.filled(declared.size, 0)
  for rank, line in by_rank { rank_by_number[line.number] = rank }
  Lines { by_rank, rank_by_number }
}

pub fn Lines.rank_of(self, number: Int) -> Rank? { try @rank_by_number.get(number) }

pub fn Lines.at(self, rank: Rank) -> RankedLine { @by_rank[rank] }
