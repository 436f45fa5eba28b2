// Maps blocks to frames. Each call makes dozens of lookups, and one here reads a single slot where
// a Map would read two places in turn.

const min_slots = 16

// Block 0 is a header, and so is never a page.
pub type Block = u32 where it > 0

data Slot { block: u32 = 0, frame: u32 = 0 }

// At least half of the slots are empty. An entry is in the first one that was free from its home
// on.
pub type FrameTable { slots: List<Slot>, pub readonly size: Size = 0 }

pub fn FrameTable.new() -> FrameTable { FrameTable { slots: List.filled(min_slots, Slot {}) } }

inline fn FrameTable.home(self, block: u32) -> Size {
  Size((u64(block *% 0x9e37_79b1) * u64(@slots.size)) >> 32)
}

inline fn FrameTable.after(self, at: Size) -> Size {
  if at + 1 == @slots.size { 0 } else { at + 1 }
}

// Returns the slot that has this block, or else the empty one where it would go.
inline fn FrameTable.slot_for(self, block: u32) -> Size {
  var at = @home(block)
  while @slots[at].block != block and @slots[at].block != 0 { at = @after(at) }
  at
}

pub inline fn FrameTable.get(self, block: u32) -> u32? {
  slot = @slots[@slot_for(block)]
  if slot.block == 0 { none } else { slot.frame }
}

// Adds a block that isn't in the table.
pub fn FrameTable.add(edit self, block: Block, frame: u32) {
  @size += 1
  if 2 * @size > @slots.size {
    for slot in replace(edit @slots, List.filled(2 * @slots.size, Slot {})) {
      if slot.block != 0 { @place(slot) }
    }
  }

  @place(Slot { block, frame })
}

fn FrameTable.place(edit self, slot: Slot) { @slots[@slot_for(slot.block)] = slot }

pub fn FrameTable.remove(edit self, block: u32) -> u32? {
  var at = @slot_for(block)
  frame = try @get(block)
  @slots[at] = Slot {}
  @size -= 1

  // The entries that follow may have been placed past this slot, so they're placed again.
  at = @after(at)
  while @slots[at].block != 0 {
    @place(replace(edit @slots[at], Slot {}))
    at = @after(at)
  }

  frame
}
