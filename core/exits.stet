// Why a running guest stopped so that its host could work, and how often.

pub type ExitReason =
  | arrival               // An interrupt arrived that couldn't wait for a refill.
  | tick                  // The same, for the timer's tick or one-shot.
  | refill                // The guest emptied its slots while more interrupts were waiting.
  | unslotted_completion  // The guest completed an interrupt that had lost its slot.
  | resample              // The guest completed a level line, which the host has to look at again.
  | withdrawal            // A level line was lowered while it was pending in a slot.
  | mask_change
  | halt
  | preemption
  | timer_change  // The guest gave its timer a setting.

pub type Exits {
  counts: [Int; ExitReason.all.size] = [0; ExitReason.all.size],
  pub readonly total: Int = 0,
}
  claim @total == @counts.sum()
  claim every count in @counts { count >= 0 }

pub fn Exits.new() -> Exits { Exits {} }

pub fn Exits.count(self, reason: ExitReason) -> Int { @counts[Int(reason)] }

// Once the total is full no reason is counted either, so the total is still their sum.
pub fn Exits.add(edit self, reason: ExitReason) {
  @total = @total.checked_add(1) else return
  @counts[Int(reason)] += 1
}
