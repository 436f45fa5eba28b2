// The journal itself: a ring of blocks that's written a batch at a time.
//
// A block has a header and then whole records. A batch always starts a new block, so that a torn
// write can't harm an earlier batch.

import crc
import ../device { block_size }
import ../problem { Problem }
import ./checkpoint { Checkpoint }
import ./disk
import ./index { Kind, Position }
import ./layout { Layout, window_blocks }
import ./page

// These are offsets in a block, which starts with a checksum of the rest of it.
const position_at = 4
const generation_at = 12  // That of the checkpoint before the batch, or 0 if a mount is to skip it.
const part_at = 20        // How many blocks of the batch come before this one.
const part_count_at = 24
const batch_checksum_at = 28  // Tells a batch's blocks from those of one that a crash cut short.
const end_at = 32
const records_at = 34

// A record has its block (4 bytes), its kind (1), and the size of the patch that follows (2).
const record_header_size = 7

pub const frees_per_block = (block_size - records_at) / record_header_size

// Neighboring records tend to be replayed together, so this many blocks are kept once they're read.
const cached_blocks = 256

pub data Record { block: u32, kind: Kind, patch: [u8] }

pub type Batch { bytes: List<u8> = [], end: Size = block_size } where end <= block_size

pub fn Batch.new() -> Batch { Batch {} }
pub fn Batch.block_count(self) -> Size { @bytes.size / block_size }

// Adds a record to the batch's last block, after starting a new one if there's no room.
pub fn Batch.add(edit self, record: Record) {
  require record.patch.size <= page.max_patch_size

  size = record_header_size + record.patch.size
  if @end + size > block_size {
    @bytes.grow_by(block_size, 0)
    @end = records_at
  }

  edit last = @bytes.last_items(block_size)
  last.store_le32(@end, record.block)
  last[@end + 4] = u8(Int(record.kind))
  last.store_le16(@end + 5, u16(record.patch.size))
  last[@end + record_header_size..@end + size].copy_from(record.patch)
  @end += size
  last.store_le16(end_at, u16(@end))
}

// Writes a batch at `head`, without flushing it. A mount will find it only if `is_findable`.
pub fn write(saved: Checkpoint, head: Position, take batch: Batch, is_findable: Bool) {
  require saved.tail <= head <= saved.tail + saved.layout.journal_blocks - batch.block_count()

  // Nothing is overwritten that the checkpoint on the disk, or a batch since then, depends on.
  claim before disk.write(first, bytes) {
    every position in saved.tail..head {
      not first <= saved.layout.block_at(position) < first + bytes.size / block_size
    }
  }

  count = batch.block_count()
  var bytes = take batch.bytes
  batch_checksum = crc.crc32c(0, bytes)
  for part in 0..count {
    edit block = bytes.chunk(part, block_size)
    block.store_le64(position_at, u64(head + part))
    block.store_le64(generation_at, if is_findable { u64(saved.generation) } else { 0 })
    block.store_le32(part_at, u32(part))
    block.store_le32(part_count_at, u32(count))
    block.store_le32(batch_checksum_at, batch_checksum)
    block.store_le32(0, crc.crc32c(0, block[position_at..]))
  }

  layout = saved.layout
  straight = min(count, layout.data_start() - layout.block_at(head))
  disk.write(layout.block_at(head), bytes[..straight * block_size])
  if straight < count {
    disk.write(layout.journal_start(), bytes[straight * block_size..count * block_size])
  }
}

fn is_intact(block: [u8], position: Position) -> Bool {
  require block.size == block_size

  block.load_le64(position_at) == u64(position)
    and block.load_le32(0) == crc.crc32c(0, block[position_at..])
}

// Returns a block's records, or none if they're malformed.
fn records_in(block: [u8]) -> List<Record>? {
  require block.size == block_size
  claim never panics

  var records = List<Record>(), rest = try block.slice(records_at, block.load_le16(end_at))
  while not rest.is_empty() {
    decreases rest.size

    end = record_header_size + Int(try rest.le16(5))
    patch = try rest.slice(record_header_size, end)
    records.push(Record { block: rest.load_le32(0), kind: try Kind.all.get(rest[4]), patch })
    rest = rest[end..]
  }

  records
}

type Slot { position: Position? = none, bytes: List<u8> = [] }

pub type Reader { layout: Layout, slots: List<Slot> } where slots.size == cached_blocks

pub fn Reader.new(layout: Layout) -> Reader {
  Reader { layout, slots: List.filled(cached_blocks, Slot {}) }
}

// Applies the record that `block` has at this position to `bytes`.
pub fn Reader.replay(edit self, position: Position, block: u32, edit bytes: [u8]) {
  damage = Problem.damaged(@layout.block_at(position))
  edit slot = @slots[position % cached_blocks]
  if slot.position != position {
    slot.position = none
    slot.bytes.grow_to(block_size, 0)
    disk.read(@layout.block_at(position), edit slot.bytes)
    if not is_intact(slot.bytes, position) { fail damage }
    slot.position = position
  }

  records = records_in(slot.bytes) else fail damage
  record = records.first_where(record => record.block == block) else fail damage
  if not page.apply_patch(edit bytes, record.patch) { fail damage }
}

// Visits the records of each whole batch since the checkpoint, and returns the journal's head.
pub fn Reader.scan(
  edit self,
  saved: Checkpoint,
  visit: fn(Position, Record) fails Problem,
) -> Position {
  var window = List.filled(window_blocks * block_size, u8(0))
  straight = min(window_blocks, @layout.data_start() - @layout.block_at(saved.head)) * block_size
  disk.read(@layout.block_at(saved.head), edit window[..straight])
  if straight < window.size { disk.read(@layout.journal_start(), edit window[straight..]) }

  var head = saved.head
  while batch_at(window[(head - saved.head) * block_size..], head, saved) is some(blocks) {
    for bytes in blocks.chunks(block_size) {
      records = records_in(bytes) else fail Problem.damaged(@layout.block_at(head))
      for record in records { visit(head, record) }
      @slots[head % cached_blocks] = Slot { position: head, bytes: copy bytes }
      head += 1
    }
  }

  // Each batch is flushed before the next is written. So if there's a later one, this one wasn't
  // cut short by a crash, and stopping here would silently lose changes.
  for position in head..saved.head + window_blocks {
    bytes = window.chunk(position - saved.head, block_size)
    if is_intact(bytes, position) and position - Int(bytes.load_le32(part_at)) > head {
      fail Problem.damaged(@layout.block_at(head))
    }
  }

  head
}

// Returns the batch that `blocks` starts with, if all of it is there.
fn batch_at(blocks: [u8], position: Position, saved: Checkpoint) -> [u8]? {
  from blocks

  count = Int(try blocks.le32(part_count_at))
  batch = try blocks.slice(0, count * block_size)
  for part in 0..count {
    block = batch.chunk(part, block_size)
    is_part = is_intact(block, position + part)
      and block.load_le64(generation_at) == u64(saved.generation)
      and block.load_le32(part_at) == u32(part)
      and block.load_le32(batch_checksum_at) == batch.load_le32(batch_checksum_at)
    if not is_part { return none }
  }

  if count > 0 { batch } else { none }
}
