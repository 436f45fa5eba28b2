// A page is a block of the file system's own records. Only pages are journaled, as patches.
//
// A patch is a list of runs. Each has its offset and its length (2 bytes each), and then its bytes.
// Since it only sets bytes, replaying it twice does no harm, and nor does a torn write under it.

import crc
import ../device { block_size }

// A page has this many bytes for its user, and then its checksum. The rest of its block stays zero,
// so that a patch of a whole page fits in one journal block.
pub const body_size = 4024

const word_size = 8
const used_size = body_size + word_size
const run_header_size = 4

pub const max_patch_size = used_size + run_header_size

pub const zeros: [u8; block_size] = [0; block_size]

// The block's number is part of the checksum, so that a page in the wrong place doesn't pass.
pub fn seal(edit page: [u8], block: u32) {
  require page.size == block_size

  page.store_le32(body_size, crc.crc32c(block, page[..body_size]))
}

pub fn is_sealed(page: [u8], block: u32) -> Bool {
  require page.size == block_size

  page.load_le32(body_size) == crc.crc32c(block, page[..body_size])
}

// Appends the patch that turns `before` into `after`.
pub fn put_patch(edit out: List<u8>, before: [u8], after: [u8]) {
  require before.size == block_size, after.size == block_size
  tested claim out.size <= old out.size + max_patch_size

  var at = 0
  while at < used_size {
    start = at
    while at < used_size and before.load_le64(at) != after.load_le64(at) { at += word_size }
    if at > start {
      out.put_le16(u16(start))
      out.put_le16(u16(at - start))
      out.extend(after[start..at])
    }

    at += word_size
  }
}

// Returns false if the patch is malformed, in which case part of it may have been applied.
pub fn apply_patch(edit page: [u8], patch: [u8]) -> Bool {
  require page.size == block_size
  claim never panics

  var rest = patch
  while not rest.is_empty() {
    decreases rest.size

    if rest.size < run_header_size { return false }
    start = Int(rest.load_le16(0))
    size = Int(rest.load_le16(2))
    if start + size > used_size or run_header_size + size > rest.size { return false }
    page[start..start + size].copy_from(rest[run_header_size..run_header_size + size])
    rest = rest[run_header_size + size..]
  }

  true
}
