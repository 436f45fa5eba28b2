// How a mount finds the batches that the versions from before copies wrote (see versions.stet).
//
// Those wrote all of a batch's blocks at once, and each just once. With sharing, the versions of
// the last block went in turn to its own place and, flagged as a copy, to the place after it.

part of ring

// These are offsets in a block.
const part_at = 20  // How many blocks of the batch come before this one.
const part_count_at = 24
const batch_checksum_at = 28  // Tells a batch's blocks from those of one that a crash cut short.

const extended_flag: u16 = 0x4000  // Later batches have been added to the block.

fn has_flag(block: [u8], flag: u16) -> Bool {
  require block.size == block_size

  block.load_le16(end_at) & flag != 0
}

// Visits the records of each whole batch in the window, and returns the journal's head.
fn Reader.scan_before_copies(
  edit self,
  window: Window,
  visit: fn(Position, Record) fails Problem,
) -> Position {
  claim if succeeds { window.saved.head <= result <= window.end() }

  // It visits only the blocks of whole batches, and goes on until one is missing. It fails rather
  // than stop short of a later batch.
  claim before visit_block(position, _, _) {
    last Window.batch_at returned some(positions) and positions.has(position)
  }

  claim if succeeds { last Window.batch_at(_, result) returned none }
  claim if succeeds { Window.has_batch_after(_, result) returned false }

  var head = window.saved.head
  for step in 0..=long_window_blocks {
    invariant window.saved.head + step <= head <= window.end()

    positions = window.batch_at(head) else break
    for position in positions { @visit_and_keep(window, position, visit) }
    head = positions[positions.size - 1] + 1
  }

  if window.has_batch_after(head) { fail Problem.damaged(@layout.block_at(head)) }
  head
}

// Returns whether a block is there, and was written for this checkpoint.
fn Window.is_current(self, position: Int) -> Bool {
  require position >= @saved.head
  claim if result { position < @end() }

  position < @end()
    and is_intact(@block(position), position)
    and @block(position).load_le64(generation_at) == u64(@saved.generation)
}

// Whether `place` has a whole version of the block at `position`: that block itself, or a copy.
spec fn Window.is_version(self, position: Int, place: Int) -> Bool {
  @saved.head <= position <= place <= position + 1
    and place < @end()
    and @is_current(place)
    and has_flag(@block(place), copy_flag) == (place > position)
}

spec fn Window.is_latest(self, position: Int, place: Int) -> Bool {
  @is_version(position, place) and every other in position..=position + 1 {
    not @is_version(position, other) or end_of(@block(other)) <= end_of(@block(place))
  }
}

// Returns where the latest whole version of a block is. One that's only in a copy stays there.
fn Window.latest(self, position: Position) -> Position? {
  require position >= @saved.head
  claim (result is none)
    == not (@is_version(position, position) or @is_version(position, position + 1))
  claim if result is some(place) { @is_latest(position, place) }

  has_own = @is_current(position) and not has_flag(@block(position), copy_flag)
  next = position + 1
  has_copy = next < @end() and has_flag(@block(next), copy_flag) and @is_current(next)
  if has_copy and not (has_own and end_of(@block(position)) >= end_of(@block(next))) { return next }
  if has_own { position } else { none }
}

spec fn Window.is_part(self, start: Int, first: Position, part: Int, place: Position) -> Bool {
  @is_version(start, first)
    and @is_latest(start + part, place)
    and @block(place).load_le32(part_at) == part
    and @block(place).load_le32(batch_checksum_at) == @block(first).load_le32(batch_checksum_at)
}

// Returns where the blocks are of the batch that starts at `start`, if all of them are there.
fn Window.batch_at(self, start: Position) -> List<Position>? {
  require start >= @saved.head
  claim if result is some(positions) {
    positions.size > 0
      and (every i, place in positions { @is_part(start, positions[0], i, place) })
      and positions.size == @block(positions[0]).load_le32(part_count_at)
  }

  // A batch is only missing if one of its blocks is, or belongs to another batch.
  claim if result is none and @latest(start) is some(first) {
    count = @block(first).load_le32(part_count_at)
    count == 0 or any part in 0..count {
      start + part <= 1 << 56
        and not (@latest(start + part) is some(place) and @is_part(start, first, part, place))
    }
  }

  first = try @latest(start)
  var positions = List<Position>()
  for part in 0..@block(first).load_le32(part_count_at) {
    invariant positions.size == part and (part == 0 or positions[0] == first)

    position = if part == 0 { first } else { try @latest(start + part) }
    block = @block(position)
    is_part = block.load_le32(part_at) == part
      and block.load_le32(batch_checksum_at) == @block(first).load_le32(batch_checksum_at)
    if not is_part { return none }
    positions.push(position)
  }

  if positions.is_empty() { none } else { positions }
}

// Each batch is flushed before the next is written. So if there's a later one than that at `head`,
// that one wasn't cut short by a crash, and stopping there would silently lose changes.
fn Window.has_batch_after(self, head: Position) -> Bool {
  require head >= @saved.head

  for position in head..@end() {
    block = @block(position)
    if not is_intact(block, position) { continue }
    own = position - Int(has_flag(block, copy_flag))
    if own - Int(block.load_le32(part_at)) > head { return true }
    if own >= head and has_flag(block, extended_flag) { return true }
  }

  false
}
