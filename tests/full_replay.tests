// The plain way to recover: read the whole journal, and apply its records in order. It ignores the
// index, and has its own reader for the journal's blocks.

import crc
import ../journal/checkpoint { Checkpoint }
import ../journal/disk
import ../journal/index { Index }

data Change { block: u32, kind: u8, patch: List<u8> }

const image = 1
const freed = 3

fn block_at(block: Size) -> List<u8> {
  var bytes = List.filled(4096, u8(0))
  disk.read(block, edit bytes)
  bytes
}

fn journal_block(saved: Checkpoint, position: Size) -> List<u8>? {
  bytes = block_at(saved.layout.block_at(position))
  is_whole = bytes.load_le32(0) == crc.crc32c(0, bytes[4..]) and bytes.load_le64(4) == u64(position)
  if is_whole { bytes } else { none }
}

fn end_of(bytes: [u8]) -> Size { bytes.load_le16(32) % 0x2000 }
fn is_copy(bytes: [u8]) -> Bool { bytes.load_le16(32) >= 0x8000 }

// Returns the position and the bytes of a block's longest version since the checkpoint.
fn latest(saved: Checkpoint, position: Size) -> (Size, List<u8>)? {
  var best: (Size, List<u8>)? = none
  for place in position..=position + 1 {
    bytes = journal_block(saved, place) else continue
    if bytes.load_le64(12) != u64(saved.generation) or is_copy(bytes) != (place > position) {
      continue
    }

    if best is some((_, other)) and end_of(other) >= end_of(bytes) { continue }
    best = (place, bytes)
  }

  best
}

// Returns the position after the last batch that a version from before copies committed.
fn find_head_before_copies(saved: Checkpoint) -> Size {
  var head = saved.head
  while latest(saved, head) is some((_, first)) {
    var end = head
    for part in 0..Int(first.load_le32(24)) {
      (place, bytes) = latest(saved, head + part) else return head
      if bytes.load_le32(20) != u32(part) or bytes[24..32] != first[24..32] { return head }
      end = place + 1
    }

    head = end
  }

  head
}

// Returns the latest block that committed a batch since the checkpoint, wherever in the ring it is.
fn last_commit(saved: Checkpoint) -> List<u8>? {
  if saved.format is :before_sharing | :before_copies { return none }
  commits = List
    .filled_by(saved.layout.journal_blocks, i => block_at(saved.layout.journal_start() + i))
    .filter(bytes => {
      bytes.load_le64(12) == u64(saved.generation)
        and bytes.load_le32(0) == crc.crc32c(0, bytes[4..])
    })

  commits.max_by(bytes => (bytes.load_le64(4), end_of(bytes)))
}

// Returns the blocks of the disk that have that commit.
pub fn copies_of_last_commit() -> List<Int> {
  saved = checkpoint.load().0
  last = last_commit(saved) else return []

  // Copies differ in their checksums, and in where they say that they are.
  List
    .filled_by(saved.layout.journal_blocks, i => saved.layout.journal_start() + i)
    .filter(block => {
      bytes = block_at(block)
      bytes[4..20] == last[4..20] and bytes[32..] == last[32..]
    })
}

fn find_head(saved: Checkpoint) -> Size {
  if saved.format is :before_sharing | :before_copies { return find_head_before_copies(saved) }
  last_commit(saved).map(bytes => Size(bytes.load_le64(4) + 1)) else saved.head
}

// Returns how many journal blocks have been committed since the device was formatted.
pub fn blocks_committed() -> Size { find_head(checkpoint.load().0) }

fn changes_in(bytes: [u8]) -> List<Change> {
  var changes = List<Change>(), at = 34
  while at < end_of(bytes) {
    end = at + 7 + Int(bytes.load_le16(at + 5))
    changes.push(Change {
      block: bytes.load_le32(at),
      kind: bytes[at + 4],
      patch: bytes[at + 7..end],
    })

    at = end
  }

  changes
}

// Returns the blocks from the checkpoint's tail up to `head`, each in its latest version.
fn live_blocks(saved: Checkpoint, head: Size) -> List<List<u8>> {
  var blocks = List<List<u8>>(), position = head - 1, last = last_commit(saved)
  while position >= saved.tail {
    found = last.take() else journal_block(saved, position)
    bytes = found else panic("a block that's still needed was overwritten")

    // A copy that's still in the journal stands for the block before it, which may be torn.
    position -= if is_copy(bytes) { 2 } else { 1 }
    blocks.push(bytes)
  }

  blocks.reversed()
}

// Leaves the device with every page at home, and an empty journal.
pub fn replay_everything() {
  var saved = checkpoint.load().0, changes = List<Change>()
  head = find_head(saved)
  for bytes in live_blocks(saved, head) {
    for change in changes_in(bytes) {
      if change.kind == freed {
        changes.retain(earlier => earlier.block != change.block)
      } else {
        changes.push(change)
      }
    }
  }

  for change in changes {
    var bytes = block_at(change.block), rest = change.patch[..]
    if change.kind == image { bytes.fill(0) }
    while not rest.is_empty() {
      size = Int(rest.load_le16(2))
      bytes[rest.load_le16(0)..][..size].copy_from(rest[4..4 + size])
      rest = rest[4 + size..]
    }

    disk.write(change.block, bytes)
  }

  var empty = Index.new()
  empty.release(head)
  saved.save(edit empty, head)
}
