// The journal itself: a ring of blocks that's written a batch at a time.
//
// A block has a header and then whole records. A batch that fits is added to the last block, and
// any other starts a new one. The batch is committed by a version of that last block, which is
// written to two places once all that comes before it is on the disk. So if either is there, any
// earlier block that's missing is damaged, and damage to one of the two loses nothing.
//
// A torn write mustn't harm the version before, so three spare blocks take the copies. The versions
// go in turn to the block's own place and one spare, and to the other two spares.

part scan, scan_before_copies, proofs/ring

import crc
import ../device { block_size }
import ../problem { Problem }
import ./checkpoint { Checkpoint }
import ./disk
import ./index { Kind, Position }
import ./layout { Layout, Spare, long_window_blocks, spare_count }
import ./page { Page }

// These are offsets in a block, which starts with a checksum of the rest of it.
const position_at = 4
const generation_at = 12  // That of the checkpoint before it, if the block commits a batch, or 0.
const place_at = 20  // Where it was written, so that a read of one copy can't pass for another.
const end_at = 32
const records_at = 34

// These share the field at `end_at`.
const end_mask: u16 = 0x1fff
const copy_flag: u16 = 0x8000  // This stands for the block before it.

// A record has its block (4 bytes), its kind (1), and the size of the patch that follows (2).
const record_header_size = 7

pub const frees_per_block = (block_size - records_at) / record_header_size

// Neighboring records tend to be replayed together, so this many blocks are kept once they're read.
const cached_blocks = 256

pub data Record { block: u32, kind: Kind, patch: [u8] }

// The records that lie end to end in these bytes, up to any that's malformed.
pub spec fn records_of(bytes: [u8]) -> [Record] {
  opaque

  decreases bytes.size

  record = record_at(bytes) else return []
  [record] + records_of(bytes[record_header_size + record.patch.size..])
}

// Whether none of them is malformed.
pub spec fn is_whole(bytes: [u8]) -> Bool {
  opaque

  decreases bytes.size

  record = record_at(bytes) else return bytes.size == 0
  is_whole(bytes[record_header_size + record.patch.size..])
}

// The byte that a block's records leave at an offset of its page, if they touch that one. A record
// that starts or ends a chain sets aside those before it.
pub spec fn left_by(records: [Record], block: u32, at: Int) -> u8? {
  last = records.last() else return none
  earlier = left_by(records[..records.size - 1], block, at)
  if last.block != block { return earlier }
  page.written(last.patch, at) else if last.kind == :next { earlier } else { none }
}

// Returns the one record that `after` has beyond those of `before`, if both are whole.
pub spec fn added(before: [u8], after: [u8]) -> Record? {
  record = records_of(after).last() else return none
  if is_whole(after) and records_of(after) == records_of(before) + [record] { record } else { none }
}

// Appends the record of a page's change.
pub fn put_change(edit out: List<u8>, block: u32, kind: Kind, changed: Page) {
  claim if is_whole(old out) {
    added(old out, out) is some(record)
      and record.block == block
      and record.kind == kind
      and changed.is_described_by(record.patch, kind == :image)
  }

  put_header(edit out, block, kind)
  start = out.size
  if kind == :image { changed.put_image(edit out) } else { changed.put_patch(edit out) }
  spec patch = out[start..]
  out.store_le16(start - 2, u16(out.size - start))
  proof adds_record(old out, block, kind, patch)
}

pub fn put_free(edit out: List<u8>, block: u32) {
  claim if is_whole(old out) {
    added(old out, out) is some(record) and record.block == block and record.kind == :freed
  }

  put_header(edit out, block, :freed)
  proof adds_record(old out, block, :freed, [])
}

// Appends the header of a record that has no patch yet.
inline fn put_header(edit out: List<u8>, block: u32, kind: Kind) {
  claim out == old out + header_of(block, kind, 0)

  out.put_le32(block)
  out.push(u8(Int(kind)))
  out.put_le16(0)
}

// The records that have yet to be read.
pub data Records { bytes: [u8] }

// Takes the first record, unless there's none or it's malformed.
pub inline fn Records.next(edit self) -> Record? {
  claim never panics
  claim is_whole(@bytes) == is_whole(old @bytes)
  claim if result is not none { @bytes.size < old @bytes.size }
  claim match result {
    some(record) => records_of(old @bytes) == [record] + records_of(@bytes)
    none => @bytes == old @bytes
      and records_of(@bytes).size == 0
      and is_whole(@bytes) == (@bytes.size == 0)
  }

  record = try first_record(@bytes)
  @bytes = @bytes[record_header_size + record.patch.size..]
  record
}

inline fn first_record(records: [u8]) -> Record? {
  claim never panics
  claim result == record_at(records)

  patch = try records.slice(record_header_size, record_header_size + Int(try records.le16(5)))
  Record { block: records.load_le32(0), kind: try Kind.all.get(records[4]), patch }
}

// A batch that starts a new block.
pub type Batch { bytes: List<u8> = [], end: Size = block_size }
  where end <= block_size and (end == block_size or bytes.size >= block_size)

pub fn Batch.new() -> Batch { Batch {} }
pub fn Batch.block_count(self) -> Size { @bytes.size / block_size }

// Adds a record to the batch's last block, after starting a new one if there's no room.
pub fn Batch.add(edit self, record: Record) {
  require record.patch.size <= page.max_patch_size

  size = record_header_size + record.patch.size
  if @end + size > block_size {
    @bytes.grow_by(block_size, 0)
    @end = records_at
  }

  edit last = @bytes.last_items(block_size)
  last.store_le32(@end, record.block)
  last[@end + 4] = u8(Int(record.kind))
  last.store_le16(@end + 5, u16(record.patch.size))
  last[@end + record_header_size..@end + size].copy_from(record.patch)
  @end += size
  last.store_le16(end_at, u16(@end))
}

// Writes the first `count` blocks of a batch at `head`, without flushing them. They commit nothing.
pub fn write(saved: Checkpoint, head: Position, edit batch: Batch, count: Size) {
  require saved.tail <= head <= saved.tail + saved.layout.journal_blocks - count
  require 0 < count <= batch.block_count()
  require head == saved.head or head + count <= saved.spares_start()
  claim batch.block_count() == (old batch).block_count()

  // Nothing is overwritten that the checkpoint on the disk, or a batch since then, depends on.
  claim before disk.write(first, bytes) {
    every position in saved.tail..head {
      not first <= saved.layout.block_at(position) < first + bytes.size / block_size
    }
  }

  claim before disk.write(first, bytes) {
    head == saved.head or every spare: Spare {
      not first <= saved.spare_block(spare) < first + bytes.size / block_size
    }
  }

  for part in 0..count {
    edit block = batch.bytes.chunk(part, block_size)
    label(edit block, head + part, 0)
    seal(edit block)
  }

  layout = saved.layout
  straight = min(count, layout.data_start() - layout.block_at(head))
  disk.write(layout.block_at(head), batch.bytes[..straight * block_size])
  if straight < count {
    disk.write(layout.journal_start(), batch.bytes[straight * block_size..count * block_size])
  }
}

fn label(edit block: [u8], position: Position, generation: Size) {
  require block.size == block_size

  block.store_le64(position_at, u64(position))
  block.store_le64(generation_at, u64(generation))
}

fn seal(edit block: [u8]) {
  require block.size == block_size

  block.store_le32(0, crc.crc32c(0, block[position_at..]))
}

// The journal's last block, until its own place is sure to have its latest version.
pub type OpenBlock {
  pub readonly position: Position,
  bytes: List<u8>,

  // If so, the latest version is in the block's own place and in `spare`. If not, it's in the other
  // two spares.
  pub readonly is_in_place: Bool,
  pub readonly spare: Spare,
} where bytes.size == block_size

// Returns the two blocks of the disk that the latest version is in.
pub fn OpenBlock.places(self, saved: Checkpoint) -> [Size; 2] {
  if @is_in_place {
    return [saved.layout.block_at(@position), saved.spare_block(@spare)]
  }

  [saved.spare_block(next_spare(@spare)), saved.spare_block(next_spare(next_spare(@spare)))]
}

fn next_spare(spare: Spare) -> Spare { (spare + 1) % spare_count }

// Commits a batch by writing its last block, without flushing it. The rest of the batch has to have
// been flushed, and so has the block before it, in its own place. That one's spare is `taken`.
pub fn OpenBlock.start(saved: Checkpoint, head: Position, batch: Batch, taken: Spare) -> OpenBlock {
  require saved.tail <= saved.head <= head and batch.block_count() > 0
  require head + batch.block_count() < saved.spares_start()
  claim if succeeds { result.is_committed(saved) }

  // The batch before keeps its copy, and no live block is overwritten.
  claim before disk.write(first, bytes) {
    bytes.size == block_size and first != saved.spare_block(taken)
  }

  claim before disk.write(first, _) {
    every position in saved.tail..head + batch.block_count() - 1 {
      first != saved.layout.block_at(position)
    }
  }

  var open = OpenBlock {
    position: head + batch.block_count() - 1,
    bytes: copy batch.bytes.last_items(block_size),
    is_in_place: true,
    spare: next_spare(taken),
  }

  label(edit open.bytes, open.position, saved.generation)
  open.write_version(saved)
  open
}

pub fn OpenBlock.room(self) -> Int { block_size - end_of(@bytes) }
pub fn OpenBlock.rank(self) -> Rank { (@position, end_of(@bytes)) }

// Commits another batch, without flushing it. The block's last version has to have been flushed.
pub fn OpenBlock.extend(edit self, saved: Checkpoint, records: [u8]) {
  require records.size <= @room()
  require saved.tail <= saved.head <= @position and @position + 1 < saved.spares_start()
  claim if succeeds { @is_committed(saved) }

  // Neither copy of the block's latest version is overwritten, and nor is any block before it.
  claim before disk.write(first, bytes) {
    bytes.size == block_size and not (old self).places(saved).has(first)
  }

  claim before disk.write(first, _) {
    every position in saved.tail..old @position { first != saved.layout.block_at(position) }
  }

  end = end_of(@bytes)
  @bytes[end..end + records.size].copy_from(records)
  @bytes.store_le16(end_at, u16(end + records.size))
  @is_in_place = not @is_in_place
  @write_version(saved)
}

// Whether this version has been written to two different blocks.
spec fn OpenBlock.is_committed(self, saved: Checkpoint) -> Bool {
  places = @places(saved)
  places[0] != places[1]
    and disk.write(first: places[0]) returned _
    and disk.write(first: places[1]) returned _
}

fn OpenBlock.write_version(edit self, saved: Checkpoint) {
  [first, second] = @places(saved)
  @write_to(first)
  @write_to(second)
}

fn OpenBlock.write_to(edit self, place: Size) {
  @bytes.store_le64(place_at, u64(place))
  seal(edit @bytes)
  disk.write(place, @bytes)
}

// Leaves the latest version in the block's own place. Returns whether that took a write, which has
// to be flushed before the next block commits.
pub fn OpenBlock.close(take self, saved: Checkpoint) -> Bool {
  require saved.tail <= saved.head <= @position < saved.spares_start()

  // It overwrites no spare, and no block before this one.
  claim before disk.write(first, bytes) {
    bytes.size == block_size
      and (every spare: Spare { first != saved.spare_block(spare) })
      and every position in saved.tail..old @position { first != saved.layout.block_at(position) }
  }

  if @is_in_place { return false }
  @write_to(saved.layout.block_at(@position))
  true
}

// Has `close` write the block even if it's in its own place, where it may have been damaged.
pub fn OpenBlock.distrust(edit self) { @is_in_place = false }

// Applies the records that `block` has here to `bytes`.
pub fn OpenBlock.replay(self, block: u32, edit bytes: [u8]) {
  require bytes.size == block_size
  claim apply_block(@bytes, block) returned true

  if not apply_block(@bytes, block, edit bytes) { panic("the index says that it has records") }
}

fn end_of(block: [u8]) -> Size {
  require block.size == block_size

  block.load_le16(end_at) & end_mask
}

fn is_intact(block: [u8], position: Int) -> Bool {
  require block.size == block_size, position >= 0

  block.load_le64(position_at) == u64(position)
    and block.load_le32(0) == crc.crc32c(0, block[position_at..])
}

// Returns a block's records, or none if its header is malformed.
fn records_in(block: [u8]) -> [u8]? {
  require block.size == block_size
  claim never panics

  block.slice(records_at, end_of(block))
}

// Applies the records of `block`'s chain. Returns false if there are none, or any is malformed.
pub fn apply_records(records: [u8], block: u32, edit bytes: [u8]) -> Bool {
  require bytes.size == block_size
  spec all = records_of(records)
  claim never panics
  claim if result {
    every at in 0..block_size { bytes[at] == (left_by(all, block, at) else (old bytes)[at]) }
  }

  claim if is_whole(records)
      and (any record in all { record.block == block })
      and (every record in all { page.is_patch(record.patch) }) {
    result
  }

  var rest = Records { bytes: records }, chain = copy rest, seen = 0, first = 0, end = 0
  loop {
    invariant records_of(rest.bytes) == all[seen..] and is_whole(rest.bytes) == is_whole(records)
    invariant records_of(chain.bytes) == all[first..]
    invariant every i in end..seen { all[i].block != block }
    invariant end == 0
      or (first < end
        and all[first].block == block
        and (all[first].kind != :next or every i in 0..first { all[i].block != block }))
    invariant every i in first + 1..end { all[i].block != block or all[i].kind == :next }
    decreases rest.bytes.size

    here = rest.bytes
    record = rest.next() else break
    if record.block == block {
      // Whatever comes before the start of a chain belongs to an earlier one.
      if end == 0 or record.kind != :next { (chain.bytes, first) = (here, seen) }
      end = seen + 1
    }

    seen += 1
  }

  if not rest.bytes.is_empty() or end == 0 { return false }
  for i in first..end {
    invariant records_of(chain.bytes) == all[i..]
    invariant every at in 0..block_size {
      bytes[at] == (left_by(all[first..i], block, at) else (old bytes)[at])
    }

    record = chain.next() else return false
    if record.block == block and not page.apply_patch(edit bytes, record.patch) { return false }
  }

  proof only_chain_counts(all, block, first, end, all.size)
  true
}

// Returns false if the journal block has no records for `block`, or is malformed.
fn apply_block(journal_block: [u8], block: u32, edit bytes: [u8]) -> Bool {
  require journal_block.size == block_size, bytes.size == block_size
  claim if result {
    records_in(journal_block) is some(records) and every at in 0..block_size {
      bytes[at] == (left_by(records_of(records), block, at) else (old bytes)[at])
    }
  }

  records_in(journal_block) is some(records) and apply_records(records, block, edit bytes)
}

type Slot { position: Position? = none, bytes: List<u8> = [] }
  where bytes.size == block_size or (bytes.size == 0 and position is none)

pub type Reader { layout: Layout, slots: List<Slot> } where slots.size == cached_blocks
  // A block is only kept if it has its checksum and its position.
  claim every slot in @slots { slot.is_sound() }

spec fn Slot.is_sound(self) -> Bool {
  some(position) = @position else return true
  is_intact(@bytes, position)
}

pub fn Reader.new(layout: Layout) -> Reader {
  Reader { layout, slots: List.filled(cached_blocks, Slot {}) }
}

// Applies the records that `block` has at this position to `bytes`.
pub fn Reader.replay(edit self, position: Position, block: u32, edit bytes: [u8]) {
  require bytes.size == block_size

  // They come from the block that has this position, and never from a later one in its place.
  claim before apply_block(source, target, _) {
    target == block and source.size == block_size and is_intact(source, position)
  }

  claim if succeeds { apply_block returned true }
  claim disk.read.calls.size <= 1

  damage = Problem.damaged(@layout.block_at(position))
  edit slot = @slots[position % cached_blocks]
  if slot.position != position {
    slot.position = none
    slot.bytes.grow_to(block_size, 0)
    disk.read(@layout.block_at(position), edit slot.bytes)
    if not is_intact(slot.bytes, position) { fail damage }
    slot.position = position
  }

  if not apply_block(slot.bytes, block, edit bytes) { fail damage }
}

// Writes a block again as it was read, if it's still kept. It can't be one that has been released.
pub fn Reader.write_back(self, position: Position) {
  claim before disk.write(first, bytes) {
    first == @layout.block_at(position) and bytes.size == block_size and is_intact(bytes, position)
  }

  slot = @slots[position % cached_blocks]
  if slot.position == position { disk.write(@layout.block_at(position), slot.bytes) }
}
