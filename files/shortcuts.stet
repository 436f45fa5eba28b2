// A hash table that says where in the cache a name's cell was last seen. That's only a hint, which
// has to be checked against the page, so nothing needs to be told when a cell moves or goes.

import ./node { Key }

// A hint that isn't within this many slots of its first choice is dropped.
const max_probes = 16

const min_slots = 64

// A slot has the hash, the frame and the cell's offset, from its top down. An empty one is 0.
const offset_bits = 12
const frame_bits = 20

pub data Shortcut { frame: u32, cell_start: Size }

const most_slots = 128 << frame_bits

pub type Shortcuts { max_slots: Int where 0 <= it <= most_slots, slots: List<u64>, count: Size = 0 }
  where min_slots <= slots.size <= most_slots

// This takes no more than a quarter of the memory that the cache does.
pub fn Shortcuts.new(cache_pages: Size) -> Shortcuts {
  Shortcuts { max_slots: min(cache_pages, 1 << frame_bits) * 128, slots: List.filled(min_slots, 0) }
}

pub inline fn hash_of(key: Key) -> u32 {
  name = key.name
  var hash = mix(key.owner ^ (u64(name.size) <<% 56)), at = 0
  while at + 8 < name.size {
    hash = mix(hash ^ name.load_le64(at))
    at += 8
  }

  last = if name.size >= 8 { name.load_le64(name.size - 8) } else { name.load_le64_padded() }
  u32(mix(hash ^ last) >> 32)
}

inline fn mix(n: u64) -> u64 { (n ^ (n >> 32)) *% 0x9e37_79b9_7f4a_7c15 }

// Slots are in the order of their hashes, so that growing the table reads and writes in order.
inline fn Shortcuts.first_choice(self, hash: u32) -> Size {
  claim result + max_probes <= @slots.size

  Size((u64(hash) * u64(@slots.size - max_probes)) >> 32)
}

// Returns the slot that has this hash, or else the one where it would go.
inline fn Shortcuts.slot_for(self, hash: u32) -> Size {
  claim result < @slots.size

  first = @first_choice(hash)
  for at in first..first + max_probes {
    if @slots[at] == 0 or @slots[at] >> 32 == u64(hash) { return at }
  }

  first
}

pub fn Shortcuts.prefetch(self, hash: u32) { @slots.prefetch(@first_choice(hash)) }

pub inline fn Shortcuts.find(self, hash: u32) -> Shortcut? {
  slot = @slots[@slot_for(hash)]
  if slot == 0 or slot >> 32 != u64(hash) { return none }
  Shortcut { frame: u32.wrap(slot) >> offset_bits, cell_start: Size(slot % (1 << offset_bits)) }
}

pub inline fn Shortcuts.add(edit self, hash: u32, shortcut: Shortcut) {
  require shortcut.cell_start < 1 << offset_bits

  if shortcut.frame >= 1 << frame_bits { return }
  if @count > @slots.size / 2 and 2 * @slots.size <= @max_slots { @grow() }
  @store((u64(hash) << 32) | (u64(shortcut.frame) << offset_bits) | u64(shortcut.cell_start))
}

inline fn Shortcuts.store(edit self, slot: u64) {
  at = @slot_for(u32(slot >> 32))
  @count += Int(replace(edit @slots[at], slot) == 0)
}

fn Shortcuts.grow(edit self) {
  require 2 * @slots.size <= @max_slots

  @count = 0
  for slot in replace(edit @slots, List.filled(2 * @slots.size, 0)) {
    if slot != 0 { @store(slot) }
  }
}
