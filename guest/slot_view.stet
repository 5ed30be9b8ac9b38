// How `loaded_slots` shows a slot.

part of virq

pub type SlotState = pending | active | active_and_pending
pub data Slot { line: Size, state: SlotState }

fn Guest.slot_state(self, rank: Rank) -> SlotState {
  require rank < @controller.lines.count()

  if not @controller.bitmaps.is_active(rank) { return :pending }
  if @controller.awaits_resample(rank) or @controller.bitmaps.is_masked(rank) { return :active }
  if @controller.bitmaps.is_pending(rank) { :active_and_pending } else { :active }
}
