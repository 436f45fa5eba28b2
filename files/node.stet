// One page of the tree. It has a header, the offsets of its cells in the order of their keys, free
// space, and then the cells, which grow down from the end. A change moves only offsets, so its
// patch is small. A page of zeros is an empty leaf.

import ../journal/page { Page, PageBytes, body_size }

const level_at = 0   // This is 0 in a leaf.
const credit_at = 1  // How many more words a leaf can lose before its neighbors are looked at.
const count_at = 2
const heap_size_at = 4  // Includes the cells that have been removed.
const slots_at = 6
const slot_size = 2

// These are offsets in a cell, which starts with its key's owner.
const offset_at = 8
const number_at = 16
const tag_at = 24
const name_size_at = 28
const name_at = 29

pub const max_name_size = 255
pub const max_count = (body_size - slots_at) / (slot_size + name_at)

// A merged node has room for two of the largest cells, so that a key that comes and goes can't
// split it and merge it by turns.
pub const max_merged_size = body_size - slots_at - 2 * (slot_size + name_at + max_name_size)

const max_credit = 32

// Keys are ordered by these fields, in turn.
pub data Key { owner: u64, offset: u64, name: [u8] }

// Above the leaves, `tag` is the block of the child that has the keys from this one to the next.
pub data Value { number: u64, tag: u32 }

pub data Cell { key: Key, value: Value }

pub fn level(node: PageBytes) -> u8 { node[level_at] }
pub fn count(node: PageBytes) -> Size { node.load_le16(count_at) }

pub inline fn cell_start(node: PageBytes, i: Int) -> Size {
  node.load_le16(slots_at + i * slot_size)
}

fn space_for(key: Key) -> Size { slot_size + name_at + key.name.size }

pub inline fn cell(node: PageBytes, i: Int) -> Cell { cell_at(node, cell_start(node, i)) }

// Returns a key's value, if this is a leaf and has that key's cell at `start`.
pub fn value_at(node: PageBytes, start: Size, key: Key) -> Value? {
  // Wherever `start` points, it can't give a removed cell, another key's, or a branch's.
  claim if is_readable(node) and result is some(value) {
    level(node) == 0 and any i in 0..count(node) { cell(node, i) == Cell { key, value } }
  }

  node.prefetch(start)
  node.prefetch(start + name_at + key.name.size)
  if level(node) > 0 or not has_cell_at(node, start) { return none }
  found = cell_at(node, start)
  if found.key == key { found.value } else { none }
}

// The heap also has cells that have been removed, so this asks the slots.
inline fn has_cell_at(node: PageBytes, start: Size) -> Bool {
  for i in 0..count(node) {
    if cell_start(node, i) == start { return true }
  }

  false
}

inline fn cell_at(node: PageBytes, start: Size) -> Cell {
  bytes = node[start..]
  name = bytes[name_at..name_at + Int(bytes[name_size_at])]
  Cell {
    key: Key { owner: bytes.load_le64(0), offset: bytes.load_le64(offset_at), name },
    value: Value { number: bytes.load_le64(number_at), tag: bytes.load_le32(tag_at) },
  }
}

pub fn cells(node: Page) -> List<Cell> {
  List.filled_by(count(node.bytes), i => cell(node.bytes, i))
}

// Returns the cells that lie inside a page, which may be anything at all.
pub fn readable_cells(node: Page) -> List<Cell> {
  var found = List<Cell>()
  for i in 0..min(count(node.bytes), max_count) {
    start = cell_start(node.bytes, i)
    if start + name_at <= body_size
        and start + name_at + node.bytes[start + name_size_at] <= body_size {
      found.push(cell_at(node.bytes, start))
    }
  }

  found
}

// Only the root is ever empty.
pub fn is_well_formed(node: Page) -> Bool { 0 < count(node.bytes) == readable_cells(node).size }

// Whether each of a node's cells lies inside it.
pub spec fn is_readable(node: PageBytes) -> Bool {
  slots_at + count(node) * slot_size <= node.size and every i in 0..count(node) {
    start = cell_start(node, i)
    start + name_at <= node.size and start + name_at + node[start + name_size_at] <= node.size
  }
}

pub spec fn precedes(a: Key, b: Key) -> Bool {
  if a.owner != b.owner { return a.owner < b.owner }
  if a.offset != b.offset { return a.offset < b.offset }
  a.name.less(b.name)
}

// Whether `key` lies between the cell before `end` and the one at `end`.
pub spec fn belongs_at(node: PageBytes, key: Key, end: Int) -> Bool {
  first = if level(node) > 0 { 1 } else { 0 }
  first <= end <= max(count(node), first)
    and (end == first or not precedes(key, cell(node, end - 1).key))
    and (end >= count(node) or precedes(key, cell(node, end).key))
}

// If a node's keys are in order, there's only one such place.
pub proof fn belongs_once(node: PageBytes, key: Key, a: Int, b: Int) {
  require is_readable(node), belongs_at(node, key, a), belongs_at(node, key, b)
  require every j in 0..count(node) {
    every i in Int(level(node) > 0)..j { precedes(cell(node, i).key, cell(node, j).key) }
  }

  claim a == b
}

// Returns where the cells after `key` start. Above the leaves, the first cell stands for every key
// before the second, whatever its own key is.
pub fn end_of(node: PageBytes, key: Key) -> Size {
  claim if is_readable(node) { belongs_at(node, key, result) }

  var low = Int(level(node) > 0), high = count(node)
  while low < high {
    invariant Int(level(node) > 0) <= low <= max(high, Int(level(node) > 0)) and high <= count(node)

    invariant if is_readable(node) and high < count(node) { precedes(key, cell(node, high).key) }

    middle = (low + high) / 2
    if is_before(key, node[cell_start(node, middle)..]) { high = middle } else { low = middle + 1 }
  }

  low
}

// Reads no more of the cell than it takes to tell.
inline fn is_before(key: Key, cell_bytes: [u8]) -> Bool {
  require cell_bytes.size >= name_at

  owner = cell_bytes.load_le64(0)
  if key.owner != owner { return key.owner < owner }
  offset = cell_bytes.load_le64(offset_at)
  if key.offset != offset { return key.offset < offset }
  is_name_before(key.name, cell_bytes[name_at..name_at + Int(cell_bytes[name_size_at])])
}

// Gives the order of `less`, without the cost of a call for names of a few words.
inline fn is_name_before(a: [u8], b: [u8]) -> Bool {
  claim result == a.less(b)

  common = min(a.size, b.size)
  var at = 0
  while at + 8 <= common {
    if a.load_le64(at) != b.load_le64(at) { return a.load_be64(at) < b.load_be64(at) }
    at += 8
  }

  while at < common {
    if a[at] != b[at] { return a[at] < b[at] }
    at += 1
  }

  proof less_past(a, b, at)
  a.size < b.size
}

// Starts loading all of a node at once. A search would otherwise wait for memory at each step.
pub fn prefetch(node: PageBytes) {
  for at in 0..body_size by 64 { node.prefetch(at) }
}

// Adds a cell to a leaf, or changes its key's value. Returns where the cell starts, or none if
// `insert` has no room for it.
pub fn put(edit leaf: Page, new: Cell) -> Size? {
  end = end_of(leaf.bytes, new.key)
  if end == 0 or cell(leaf.bytes, end - 1).key != new.key {
    return if insert(edit leaf, end, new) { cell_start(leaf.bytes, end) } else { none }
  }

  start = cell_start(leaf.bytes, end - 1)
  put_value(edit leaf.span(start + number_at, start + name_size_at), new.value)
  start
}

fn put_value(edit bytes: [u8], value: Value) {
  require bytes.size >= name_size_at - number_at

  bytes.store_le64(0, value.number)
  bytes.store_le32(tag_at - number_at, value.tag)
}

// Returns false if the cell doesn't fit in the free space, though it might once the node is
// rebuilt.
pub fn insert(edit node: Page, i: Int, new: Cell) -> Bool {
  require 0 <= i <= count(node.bytes), new.key.name.size <= max_name_size

  slots_end = slots_at + count(node.bytes) * slot_size
  heap_start = body_size - Int(node.bytes.load_le16(heap_size_at))
  size = name_at + new.key.name.size
  if slots_end + slot_size > heap_start { return false }
  start = if slots_end + slot_size + size <= heap_start {
    heap_start - size
  } else {
    find_gap(node.bytes, heap_start, size) else return false
  }

  edit slots = node.span(slots_at + i * slot_size, slots_end + slot_size)
  slots.copy_items(0, slot_size, slots.size - slot_size)
  slots.store_le16(0, u16(start))
  node.store_le16(count_at, u16(count(node.bytes) + 1))
  node.store_le16(heap_size_at, u16(body_size - min(start, heap_start)))

  edit bytes = node.span(start, start + size)
  bytes.store_le64(0, new.key.owner)
  bytes.store_le64(offset_at, new.key.offset)
  put_value(edit bytes[number_at..], new.value)
  bytes[name_size_at] = u8(new.key.name.size)
  bytes[name_at..].copy_from(new.key.name)
  true
}

// Looks for room that removed cells have left. Using it saves a rebuild, whose patch is a whole
// page.
fn find_gap(node: PageBytes, heap_start: Size, size: Size) -> Size? {
  var starts = [u64(0); body_size / 64 + 1], previous_end = heap_start
  for i in 0..count(node) {
    starts[cell_start(node, i) / 64] |= u64(1) << (cell_start(node, i) % 64)
  }

  for word, all in starts {
    var bits = all
    while bits != 0 {
      start = 64 * word + bits.trailing_zeros()
      if start - previous_end >= size { return previous_end }
      previous_end = start + name_at + Int(node[start + name_size_at])
      bits &= bits - 1
    }
  }

  if body_size - previous_end >= size { previous_end } else { none }
}

pub fn remove(edit node: Page, i: Int) {
  require 0 <= i < count(node.bytes)

  left = count(node.bytes) - 1
  edit slots = node.span(slots_at + i * slot_size, slots_at + (left + 1) * slot_size)
  slots.copy_items(slot_size, 0, slots.size - slot_size)
  node.store_le16(count_at, u16(left))
}

// Takes note that a leaf has lost a key. Returns whether it's time to try merging it, as it is
// after its first loss, and then after each 256 bytes or quarter of its cells.
pub fn note_loss(edit leaf: Page, key: Key) -> Bool {
  credit = Int(leaf.bytes[credit_at]) - space_for(key).ceil_div(8)
  next = if credit < 0 { min(count(leaf.bytes), max_credit) } else { credit }
  leaf.span(credit_at, credit_at + 1).fill(u8(next))
  credit < 0
}

// Returns how many bytes a node's cells and their slots take.
pub fn size(node: PageBytes) -> Int {
  var total = count(node) * (slot_size + name_at)
  for i in 0..count(node) { total += node[cell_start(node, i) + name_size_at] }
  total
}

pub fn fits(all: [Cell]) -> Bool { slots_at + all.sum(each => space_for(each.key)) <= body_size }

// Returns how many of the first cells fit in a node.
pub fn count_that_fit(all: [Cell]) -> Size { count_within(all, body_size - slots_at) }

// Returns how many of the cells make up half of their bytes.
pub fn half_of(all: [Cell]) -> Size { count_within(all, all.sum(each => space_for(each.key)) / 2) }

fn count_within(all: [Cell], room: Int) -> Size {
  var left = room
  for i, each in all {
    left -= space_for(each.key)
    if left < 0 { return i }
  }

  all.size
}

pub fn rebuild(edit node: Page, new_level: u8, all: [Cell]) {
  edit bytes = node.span(0, body_size)
  bytes.fill(0)
  bytes[level_at] = new_level
  for i, each in all {
    if not insert(edit node, i, each) { panic("a node is only built from cells that fit") }
  }
}
