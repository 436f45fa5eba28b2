// The plain way to recover: read the whole journal, and apply its records in order. It ignores the
// index, and has its own reader for the journal's blocks.

import crc
import ../journal/checkpoint { Checkpoint }
import ../journal/disk
import ../journal/index { Index }

data Change { block: u32, kind: u8, patch: List<u8> }

const image = 1
const freed = 3

fn block_at(block: Size) -> List<u8> {
  var bytes = List.filled(4096, u8(0))
  disk.read(block, edit bytes)
  bytes
}

fn journal_block(saved: Checkpoint, position: Size) -> List<u8>? {
  bytes = block_at(saved.layout.block_at(position))
  is_whole = bytes.load_le32(0) == crc.crc32c(0, bytes[4..]) and bytes.load_le64(4) == u64(position)
  if is_whole { bytes } else { none }
}

// Returns the position after the last batch that was committed.
fn find_head(saved: Checkpoint) -> Size {
  var head = saved.head
  while journal_block(saved, head) is some(first) and first.load_le64(12) == u64(saved.generation) {
    count = Int(first.load_le32(24))
    for part in 0..count {
      bytes = journal_block(saved, head + part) else return head
      if bytes.load_le32(20) != u32(part) or bytes[24..32] != first[24..32] { return head }
    }

    head += count
  }

  head
}

fn changes_in(bytes: [u8]) -> List<Change> {
  var changes = List<Change>(), at = 34
  while at < bytes.load_le16(32) {
    end = at + 7 + Int(bytes.load_le16(at + 5))
    changes.push(Change {
      block: bytes.load_le32(at),
      kind: bytes[at + 4],
      patch: bytes[at + 7..end],
    })

    at = end
  }

  changes
}

// Leaves the device with every page at home, and an empty journal.
pub fn replay_everything() {
  var saved = checkpoint.load().0, changes = List<Change>()
  head = find_head(saved)
  for position in saved.tail..head {
    bytes = journal_block(saved, position) else panic("a block that's still needed was overwritten")
    for change in changes_in(bytes) {
      if change.kind == freed {
        changes.retain(earlier => earlier.block != change.block)
      } else {
        changes.push(change)
      }
    }
  }

  for change in changes {
    var bytes = block_at(change.block), rest = change.patch[..]
    if change.kind == image { bytes.fill(0) }
    while not rest.is_empty() {
      size = Int(rest.load_le16(2))
      bytes[rest.load_le16(0)..][..size].copy_from(rest[4..4 + size])
      rest = rest[4 + size..]
    }

    disk.write(change.block, bytes)
  }

  var empty = Index.new()
  empty.release(head)
  saved.save(edit empty, head)
}
