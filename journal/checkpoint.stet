// A checkpoint saves the index, and the part of the journal that it describes.
//
// Most checkpoints write only a header, which has the entries that have changed since the base was
// written. When those outgrow it, the whole index is written as a new base, in the unused area.

import crc
import ../device { Device, block_size }
import ../problem { Problem }
import ./disk
import ./index { Index, Position }
import ./layout {
  JournalBlocks, Layout, Spare, long_window_blocks, header_count, spare_count, window_blocks,
}
import ./versions { Format, format_of, magic_size }

// A header has the magic, a checksum of all that follows, its fields, and the recent entries.
const checked_from = 12
const recent_at = 57

data Base { is_in_second_area: Bool = false, size: u32 = 0, checksum: u32 = 0 }

// What a header's block has, compared with the latest checkpoint.
type Condition = current | stale | torn

pub type Checkpoint {
  pub readonly layout: Layout,

  // Counts checkpoints, from 1.
  pub readonly generation: Size = 0,

  // The saved index covers the journal from `tail` up to `head`.
  pub readonly tail: Position = 0,
  pub readonly head: Position = 0,
  base: Base = Base {},
  pub readonly format: Format = :current,

  // The other header is known to be current, so this is the one that's safe to overwrite first.
  first_header: Int where 0 <= it < header_count = 0,
  first_condition: Condition = :current,
}

// Returns the state before the first checkpoint.
pub fn Checkpoint.new(layout: Layout) -> Checkpoint { Checkpoint { layout } }

// Returns how many journal blocks from `head` on may have batches for a mount to find.
pub fn Checkpoint.window_blocks(self) -> Size {
  if @format == :before_sharing { long_window_blocks } else { window_blocks }
}

// The spares are the last blocks that the head would reach, so they stay put until the tail moves.
pub fn Checkpoint.spares_start(self) -> Int { @tail + @layout.journal_blocks - spare_count }

pub fn Checkpoint.spare_block(self, spare: Spare) -> Size {
  @layout.block_at(@spares_start() + spare)
}

// Returns false if damage to one header could undo this checkpoint. Saving another one mends that.
pub fn Checkpoint.has_both_headers(self) -> Bool { @first_condition == :current }

// Makes every earlier write durable, and then the index. With `needs_base`, it's written in full.
pub fn Checkpoint.save(edit self, edit entries: Index, head: Position, needs_base: Bool = false) {
  // The journal is reused up to `tail`, so that moves only when the disk has the index to match.
  claim if succeeds { @tail == old entries.tail } else { @tail == old @tail }
  claim if succeeds {
    @head == head and @generation == old @generation + 1 and @has_both_headers()
  }

  claim if fails { self == old self }
  claim @layout == old @layout
    and identical(entries.chains, old entries.chains)
    and entries.tail == old entries.tail

  // What a header describes is on the disk before it is, and one header is whole while the other is
  // written. The one that may be out of date goes first.
  claim before write_header(slot, _) {
    disk.flush returned _
      and disk.is_flushed()
      and (slot == old @first_header or write_header(slot: old @first_header) returned _)
  }

  // Both headers are on the disk when it returns.
  claim if succeeds {
    write_header(slot: 0) returned _ and write_header(slot: 1) returned _
  }

  claim if succeeds { disk.is_flushed() and disk.flush returned _ }
  claim if succeeds { disk.has_no_failure() }

  // They have this checkpoint, with the entries that its base lacks.
  claim if succeeds {
    any Checkpoint.encode(encoded, recent) returned header {
      encoded == self
        and entries.has_recent(recent)
        and every write_header(_, bytes) returned _ { bytes == header }
    }
  }

  claim if succeeds {
    (@base == old @base and Index.encode_all never called)
      or any Checkpoint.write_base(_, _) returned base { base == @base }
  }

  claim before Checkpoint.write_base(_, bytes) { last Index.encode_all returned bytes }

  var recent = entries.encode_recent(), base = @base
  if needs_base or recent.size > block_size - recent_at or entries.chains.is_empty() {
    base = @write_base(entries.encode_all())
    recent.clear()
  }

  next = Checkpoint {
    ..self,
    generation: @generation + 1,
    tail: entries.tail,
    head,
    base,
    format: :current,
    first_condition: :current,
  }

  header = next.encode(recent)
  if @first_condition == :torn { spoil(@first_header) }
  disk.flush()
  write_header(@first_header, header)
  disk.flush()

  // With a second copy, damage to one header can't take the volume back to an older checkpoint.
  write_header(1 - @first_header, header)
  disk.flush()
  self = next
}

fn write_header(slot: Size, header: [u8]) {
  require header.size == block_size
  claim if succeeds { disk.write(slot, header) returned _ }

  disk.write(slot, header)
}

// A torn write over a torn header could supply just the bytes that it lacks, and so bring back a
// checkpoint that a mount has passed over. This changes nothing but its checksum.
fn spoil(slot: Size) {
  var header = List.filled(block_size, u8(0))
  disk.read(slot, edit header)
  header.store_le32(magic_size, 0)
  disk.write(slot, header)
}

fn Checkpoint.write_base(self, take bytes: List<u8>) -> Base {
  // The base that the headers name is left alone.
  claim before disk.write(first, _) { first == @layout.index_area(not @base.is_in_second_area) }
  claim if succeeds { result.is_in_second_area != @base.is_in_second_area }

  base = Base {
    is_in_second_area: not @base.is_in_second_area,
    size: u32(bytes.size),
    checksum: crc.crc32c(0, bytes),
  }

  bytes.grow_to(bytes.size.round_up(block_size), 0)
  if not bytes.is_empty() {
    disk.write(@layout.index_area(base.is_in_second_area), bytes)
  }

  base
}

fn Checkpoint.encode(self, recent: [u8]) -> List<u8> {
  require recent.size <= block_size - recent_at
  claim result.size == block_size

  var out = copy Format.current.magic.bytes
  out.put_le32(0)
  out.put_le32(@layout.block_count)
  out.put_le32(u32(@layout.journal_blocks))
  out.put_le64(u64(@generation))
  out.put_le64(u64(@tail))
  out.put_le64(u64(@head))
  out.put_le32(@base.size)
  out.put_le32(@base.checksum)
  out.push(u8(Int(@base.is_in_second_area)))
  out.put_le32(u32(recent.size))
  out.extend(recent)
  out.grow_to(block_size, 0)
  out.store_le32(magic_size, crc.crc32c(0, out[checked_from..]))
  out
}

data Header { checkpoint: Checkpoint, recent: List<u8> }

fn decode(bytes: [u8], slot: Size) -> Header? {
  require bytes.size == block_size, slot < header_count
  claim never panics

  format = try format_of(bytes)
  if bytes.load_le32(magic_size) != crc.crc32c(0, bytes[checked_from..]) { return none }
  checkpoint = Checkpoint {
    layout: Layout {
      block_count: bytes.load_le32(12),
      journal_blocks: try JournalBlocks.of(bytes.load_le32(16)),
    },
    generation: try Size.of(bytes.load_le64(20)),
    tail: try Position.of(bytes.load_le64(28)),
    head: try Position.of(bytes.load_le64(36)),
    base: Base {
      size: bytes.load_le32(44),
      checksum: bytes.load_le32(48),
      is_in_second_area: bytes[52] != 0,
    },
    format,
    first_header: 1 - slot,
  }

  layout = checkpoint.layout
  if not 0 <= checkpoint.head - checkpoint.tail <= layout.journal_blocks { return none }
  if checkpoint.base.size > layout.index_area_blocks() * block_size { return none }
  if layout.data_start() > layout.block_count { return none }
  Header { checkpoint, recent: try bytes.slice(recent_at, recent_at + Int(bytes.load_le32(53))) }
}

// A header reads back as it was written.
pub proof fn header_reads_back(saved: Checkpoint, recent: [u8], slot: Size) {
  require slot < header_count, recent.size <= block_size - recent_at
  require 0 <= saved.head - saved.tail <= saved.layout.journal_blocks
  require saved.base.size <= saved.layout.index_area_blocks() * block_size
  require saved.layout.data_start() <= saved.layout.block_count
  claim decode(saved.encode(recent), slot) is some(header)
    and header.recent == recent
    and header.checkpoint
      == Checkpoint { ..saved, format: :current, first_header: 1 - slot, first_condition: :current }
}

// A bad read could hide the newer header, even behind a whole one, so both are read twice. If the
// two reads differ, then one was bad, and a third is believed.
fn read_headers() -> List<u8> {
  var bytes = List.filled(header_count * block_size, u8(0)), again = copy bytes
  disk.read(0, edit bytes)
  disk.read(0, edit again)
  if bytes != again { disk.read(0, edit bytes) }
  bytes
}

// Reads the latest checkpoint and its index.
pub fn load() -> (Checkpoint, Index) {
  // The index is loaded for the newest header that's whole.
  claim if succeeds {
    every decode(_, _) returned found {
      if found is some(header) { header.checkpoint.generation <= result.0.generation }
    }
  }

  claim before index.load(_, recent, tail, head) {
    any decode(_, _) returned some(header) {
      header.recent == recent and header.checkpoint.tail == tail and header.checkpoint.head == head
    }
  }

  claim if succeeds and result.0.has_both_headers() {
    decode.calls.size == header_count
      and every decode(_, _) returned found { found?.checkpoint.generation == result.0.generation }
  }

  // It reads the two headers and the index's base, and nothing else.
  claim if succeeds {
    every disk.read(first, into) returned _ {
      into.size
        == if first == 0 {
          header_count * block_size
        } else {
          (result.0.base.size + block_size - 1) / block_size * block_size
        }
    }
  }

  claim disk.read.calls.size <= 4 and disk.read(0).calls.size <= 3
  claim before disk.read(_, _) {
    every disk.read(earlier, _) returned _ { earlier == 0 }
  }

  if Device.block_count() < header_count { fail Problem.not_formatted }
  bytes = read_headers()
  headers = [0, 1].filter_map(slot => decode(bytes.chunk(slot, block_size), slot))
  Header { checkpoint, recent } = headers.max_by(header => header.checkpoint.generation) else {
    is_volume = bytes.chunks(block_size).any(header => format_of(header) is not none)
    fail if is_volume { Problem.damaged(0) } else { Problem.not_formatted }
  }

  if checkpoint.layout.block_count > Device.block_count() {
    fail Problem.damaged(Device.block_count())
  }

  area = checkpoint.layout.index_area(checkpoint.base.is_in_second_area)
  var base = List.filled(Int(checkpoint.base.size).round_up(block_size), u8(0))
  if not base.is_empty() { disk.read(area, edit base) }
  base.truncate(checkpoint.base.size)
  if crc.crc32c(0, base) != checkpoint.base.checksum { fail Problem.damaged(area) }
  entries =
    index.load(base, recent, checkpoint.tail, checkpoint.head) else fail Problem.damaged(area)
  first_condition = match headers {
    [a, b] if a.checkpoint.generation == b.checkpoint.generation => Condition.current
    [_, _] => :stale
    else => :torn
  }

  (Checkpoint { ..checkpoint, first_condition }, entries)
}
