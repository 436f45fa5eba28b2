part of frame_table

spec fn used_count(slots: [Slot]) -> Int { slots.count(slot => slot.block != 0) }

spec fn home_of(block: u32, slot_count: Int) -> Int {
  opaque

  claim if slot_count > 0 { 0 <= result < slot_count }

  Int(block *% 0x9e37_79b1) * slot_count / (1 << 32)
}

// Whether a search from `start` passes `i` before it gets to `end`.
spec fn is_between(start: Int, i: Int, end: Int) -> Bool {
  if start <= end { start <= i < end } else { start <= i or i < end }
}

spec fn distance(start: Int, end: Int, slot_count: Int) -> Int {
  if start <= end { end - start } else { end + slot_count - start }
}

spec fn empty_slot(slots: [Slot]) -> Int {
  opaque

  claim if used_count(slots) < slots.size { 0 <= result < slots.size and slots[result].block == 0 }

  slots.find_where(slot => slot.block == 0) else 0
}

// Whether the search for the entry in slot `at` passes slot `i`.
spec fn passes(slots: [Slot], at: Int, i: Int) -> Bool {
  require 0 <= at < slots.size

  slots[at].block != 0 and is_between(home_of(slots[at].block, slots.size), i, at)
}

spec fn has_no_twins(slots: [Slot]) -> Bool {
  every i in 0..slots.size {
    every j in 0..slots.size {
      i == j or slots[i].block == 0 or slots[i].block != slots[j].block
    }
  }
}

// No search meets an empty slot before its entry.
spec fn is_probed(slots: [Slot]) -> Bool {
  opaque

  has_no_twins(slots) and every at in 0..slots.size {
    every i in 0..slots.size {
      if passes(slots, at, i) { slots[i].block != 0 }
    }
  }
}

// The same, except that the entries from `next` on may have to pass the hole.
spec fn is_mending(slots: [Slot], hole: Int, next: Int) -> Bool {
  opaque

  require 0 <= hole < slots.size

  has_no_twins(slots)
    and slots[hole].block == 0
    and (every at in 0..slots.size {
      every i in 0..slots.size {
        if passes(slots, at, i) {
          slots[i].block != 0 or (i == hole and not is_between(hole, at, next))
        }
      }
    })
}

spec fn stands_for(slots: [Slot], entries: SpecMap<u32, u32>) -> Bool {
  opaque

  (every slot in slots { slot.block == 0 or entries.get(slot.block) == slot.frame })
    and every block: u32 {
      if entries.has(block) {
        block != 0 and any slot in slots { slot.block == block }
      }
    }
}

spec fn is_found(slots: [Slot], block: u32, at: Int) -> Bool {
  0 <= at < slots.size
    and (slots[at].block == block or slots[at].block == 0)
    and every i in 0..slots.size {
      if is_between(home_of(block, slots.size), i, at) {
        slots[i].block != block and slots[i].block != 0
      }
    }
}

// An entry that's placed again goes in the hole, or else back where it was.
proof fn moves(slots: [Slot], entries: SpecMap<u32, u32>, hole: Int, at: Int, to: Int, empty: Int) {
  require 0 <= at < slots.size, 0 <= hole < slots.size, slots[at].block != 0
  require 0 <= empty < slots.size,
    slots[empty].block == 0,
    empty != hole,
    not is_between(hole, empty, at)
  require is_mending(slots, hole, at), stands_for(slots, entries)
  require is_found(slots.with_item_at(at, Slot {}), slots[at].block, to)

  spec moved = slots.with_item_at(at, Slot {}).with_item_at(to, slots[at])
  claim to == at or to == hole
  claim slots[hole].block == 0
  claim stands_for(moved, entries)
  claim is_mending(
    moved,
    if to == at { hole } else { at },
    if at + 1 == slots.size { 0 } else { at + 1 },
  )
}
