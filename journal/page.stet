// A page is a block of the file system's own records. Only pages are journaled, as patches.
//
// A patch is a list of runs. Each has its offset and its length (2 bytes each), and then its bytes.
// Since it only sets bytes, replaying it twice does no harm, and nor does a torn write under it.

import crc
import ../device { block_size }

// A page has this many bytes for its user, and then its checksum. The rest of its block stays zero,
// so that a patch of a whole page fits in one journal block.
pub const body_size = 4024

const word_size = 8
const used_size = body_size + word_size
const run_header_size = 4

pub const max_patch_size = used_size + run_header_size

pub const zeros: [u8; block_size] = [0; block_size]

const mask_size = 8

// Has a bit for each word of a page, and none past its checksum.
type Mask = [u64; mask_size] where it[mask_size - 1] < 1 << (used_size / word_size % 64)

// An image leaves out each line of this many bytes that's all zeros.
const line_size = 8 * word_size

// A page in memory. It notes which words are changed, so that a patch needs no comparing.
pub type Page { pub readonly bytes: [u8; block_size], changed: [u64; mask_size] }

pub fn Page.new() -> Page { Page { bytes: zeros, changed: [0; mask_size] } }

// Returns some bytes to change.
pub inline fn Page.span(edit self, start: Size, end: Size) -> edit [u8] {
  require start <= end <= used_size

  var word = start / word_size
  last = end.ceil_div(word_size)
  while word < last {
    count = min(last - word, 64 - word % 64)
    @changed[word / 64] |= (~u64(0) >> (64 - count)) << (word % 64)
    word += count
  }

  @bytes[start..end]
}

pub inline fn Page.store_le16(edit self, at: Size, n: u16) { @span(at, at + 2).store_le16(0, n) }
pub inline fn Page.store_le32(edit self, at: Size, n: u32) { @span(at, at + 4).store_le32(0, n) }
pub inline fn Page.store_le64(edit self, at: Size, n: u64) { @span(at, at + 8).store_le64(0, n) }

// Returns the whole block, to be filled with a page that has no changes yet.
pub fn Page.reset(edit self) -> edit [u8] {
  @forget_changes()
  @bytes[..]
}

pub fn Page.forget_changes(edit self) { @changed = [0; mask_size] }

// The block's number is part of the checksum, so that a page in the wrong place doesn't pass.
pub fn Page.seal(edit self, block: u32) {
  @store_le32(body_size, crc.crc32c(block, @bytes[..body_size]))
}

pub fn is_sealed(page: [u8], block: u32) -> Bool {
  require page.size == block_size

  page.load_le32(body_size) == crc.crc32c(block, page[..body_size])
}

// Returns whether so much has changed that an image would serve as well as a patch.
pub fn Page.is_rewritten(self) -> Bool { @changed[..mask_size - 1].all(bits => ~bits == 0) }

// Appends the patch that makes the page's changes.
pub fn Page.put_patch(self, edit out: List<u8>) { put_runs(edit out, @bytes, @changed) }

// Appends the patch that turns a page of zeros into this one.
pub fn Page.put_image(self, edit out: List<u8>) {
  var mask = [u64(0); mask_size]
  for line in 0..used_size / line_size {
    var bits = u64(0)
    for word in 0..8 {
      bits |= @bytes.load_le64(line * line_size + word * word_size)
    }

    if bits != 0 { mask[line / 8] |= u64(0xff) << (line % 8 * 8) }
  }

  put_runs(edit out, @bytes, mask)
}

fn put_runs(edit out: List<u8>, page: [u8; block_size], mask: Mask) {
  tested claim out.size <= old out.size + max_patch_size

  // Each run starts and ends at an edge, where a bit differs from the one before it.
  var carry = u64(0), start: Int? = none
  for i, bits in mask {
    var edges = bits ^ ((bits <<% 1) | carry)
    carry = bits >> 63
    while edges != 0 {
      at = (64 * i + edges.trailing_zeros()) * word_size
      edges &= edges - 1
      if start.take() is some(first) {
        out.put_le16(u16(first))
        out.put_le16(u16(at - first))
        out.extend(page[first..at])
      } else {
        start = at
      }
    }
  }
}

// Returns false if the patch is malformed, in which case part of it may have been applied.
pub fn apply_patch(edit page: [u8], patch: [u8]) -> Bool {
  require page.size == block_size
  claim never panics

  var rest = patch
  while not rest.is_empty() {
    decreases rest.size

    if rest.size < run_header_size { return false }
    start = Int(rest.load_le16(0))
    size = Int(rest.load_le16(2))
    if start + size > used_size or run_header_size + size > rest.size { return false }
    page[start..start + size].copy_from(rest[run_header_size..run_header_size + size])
    rest = rest[run_header_size + size..]
  }

  true
}
