// Maps blocks to frames. Each call makes dozens of lookups, and one here reads a single slot where
// a Map would read two places in turn.

part proofs/frame_table

const min_slots = 16

// Block 0 is a header, and so is never a page.
pub type Block = u32 where it > 0

data Slot { block: u32 = 0, frame: u32 = 0 }

// At least half of the slots are empty. An entry is in the first one that was free from its home
// on.
pub type FrameTable {
  slots: List<Slot>,
  pub readonly size: Size = 0,

  // The plain map that the slots stand for.
  pub readonly entries: ProofOnly<SpecMap<u32, u32>> = proof_only(SpecMap()),
} where slots.size >= min_slots
  claim 2 * @size <= @slots.size and @size == used_count(@slots)
  claim is_probed(@slots) and stands_for(@slots, @entries)

pub fn FrameTable.new() -> FrameTable {
  claim result.size == 0 and every block: u32 { not result.entries.has(block) }

  FrameTable { slots: empty_slots(min_slots) }
}

fn empty_slots(count: Size) -> List<Slot> {
  claim result.size == count and used_count(result) == 0
  claim is_probed(result) and stands_for(result, SpecMap())

  List.filled(count, Slot {})
}

inline fn home(block: u32, slot_count: Size) -> Size {
  require slot_count > 0
  claim result == home_of(block, slot_count) and result < slot_count

  Size((u64(block *% 0x9e37_79b1) * u64(slot_count)) >> 32)
}

inline fn after(slots: [Slot], at: Size) -> Size {
  require at < slots.size

  if at + 1 == slots.size { 0 } else { at + 1 }
}

// Returns the slot that has this block, or else the empty one where it would go.
inline fn slot_for(slots: [Slot], block: u32) -> Size {
  require slots.size > 0
  proved require used_count(slots) < slots.size
  claim result < slots.size and (slots[result].block == block or slots[result].block == 0)
  claim every i in 0..slots.size {
    if is_between(home_of(block, slots.size), i, result) {
      slots[i].block != block and slots[i].block != 0
    }
  }

  spec empty = empty_slot(slots)
  var at = home(block, slots.size)
  for step in 0..slots.size {
    invariant at < slots.size and step + distance(at, empty, slots.size) < slots.size

    if slots[at].block == block or slots[at].block == 0 { break }
    at = after(slots, at)
  }

  at
}

pub inline fn FrameTable.get(self, block: u32) -> u32? {
  claim result == @entries.get(block)

  at = slot_for(@slots, block)
  slot = @slots[at]
  if slot.block == 0 { none } else { slot.frame }
}

// Adds a block that isn't in the table.
pub fn FrameTable.add(edit self, block: Block, frame: u32) {
  require @get(block) is none
  claim @entries == (old @entries).with_entry(block, frame) and @size == old @size + 1

  if 2 * (@size + 1) > @slots.size { @slots = doubled(@slots, @entries) }
  place(edit @slots, Slot { block, frame }, @entries)
  @size += 1
  @entries = proof_only(@entries.with_entry(block, frame))
}

fn doubled(slots: [Slot], entries: ProofOnly<SpecMap<u32, u32>>) -> List<Slot> {
  proved require slots.size > 0 and is_probed(slots) and stands_for(slots, entries)
  claim result.size == 2 * slots.size and used_count(result) == used_count(slots)
  claim is_probed(result) and stands_for(result, entries)

  var larger = empty_slots(2 * slots.size)
  spec var moved = SpecMap<u32, u32>()
  for at, slot in slots {
    invariant is_probed(larger) and stands_for(larger, moved) and stands_for(slots[..at], moved)

    if slot.block != 0 {
      place(edit larger, slot, proof_only(moved))
      spec moved = moved.with_entry(slot.block, slot.frame)
    }
  }

  larger
}

fn place(edit slots: [Slot], slot: Slot, entries: ProofOnly<SpecMap<u32, u32>>) {
  require slots.size > 0
  proved require used_count(slots) < slots.size and is_probed(slots) and stands_for(slots, entries)
  proved require slot.block != 0 and not entries.has(slot.block)
  claim used_count(slots) == used_count(old slots) + 1 and is_probed(slots)
  claim stands_for(slots, entries.with_entry(slot.block, slot.frame))

  at = slot_for(slots, slot.block)
  slots[at] = slot
}

pub fn FrameTable.remove(edit self, block: u32) -> u32? {
  claim result == (old @entries).get(block) and @entries == (old @entries).without(block)
  claim @size == old @size - Int(result is not none)

  at = slot_for(@slots, block)
  frame = try @get(block)
  take_out(edit @slots, at, @entries)
  @size -= 1
  @entries = proof_only(@entries.without(block))
  frame
}

fn take_out(edit slots: [Slot], first: Size, entries: ProofOnly<SpecMap<u32, u32>>) {
  require first < slots.size
  proved require slots[first].block != 0
  proved require used_count(slots) < slots.size and is_probed(slots) and stands_for(slots, entries)
  claim used_count(slots) == used_count(old slots) - 1 and is_probed(slots)
  claim stands_for(slots, entries.without((old slots)[first].block))

  spec empty = empty_slot(slots)
  spec kept = entries.without(slots[first].block)
  spec var hole: Int = first
  slots[first] = Slot {}

  // The entries that follow may have been placed past this slot, so they're placed again.
  var at = after(slots, first)
  for step in 0..slots.size {
    invariant step + distance(at, empty, slots.size) < slots.size

    // The empty slot that ends the run stays empty.
    invariant at < slots.size and 0 <= hole < slots.size and slots[empty].block == 0
    invariant empty != hole and not is_between(hole, empty, at) and at != hole

    // No other entry is lost.
    invariant used_count(slots) == used_count(old slots) - 1 and stands_for(slots, kept)

    // Only the entries that have yet to be placed again may lie past the hole.
    invariant is_mending(slots, hole, at)

    if slots[at].block == 0 { break }
    spec before = slots
    slot = replace(edit slots[at], Slot {})
    to = slot_for(slots, slot.block)

    // It lands in the hole or back where it was, so there is only ever one hole.
    proof moves(before, kept, hole, at, to, empty)
    slots[to] = slot
    spec hole = if to == at { hole } else { at }
    at = after(slots, at)
  }
}
