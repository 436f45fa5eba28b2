// A page is a block of the file system's own records. Only pages are journaled, as patches.
//
// A patch is a list of runs. Each has its offset and its length (2 bytes each), and then its bytes.
// Since it only sets bytes, replaying it twice does no harm, and nor does a torn write under it.

part proofs/page

import crc
import ../device { block_size }

// A page has this many bytes for its user, and then its checksum and its stamp. The rest of its
// block stays zero, so that a patch of a whole page fits in one journal block.
pub const body_size = 4024

const word_size = 8
const used_size = body_size + word_size
const run_header_size = 4

pub const max_patch_size = used_size + run_header_size

pub type PageBytes = [u8; block_size]

pub const zeros: PageBytes = [0; block_size]

const mask_size = 8

// Has a bit for each word of a page, and none past its checksum.
type Mask = [u64; mask_size] where it[mask_size - 1] < 1 << (used_size / word_size % 64)

// An image leaves out each line of this many bytes that's all zeros.
const line_size = 8 * word_size

// A page in memory. It notes which words are changed, so that a patch needs no comparing.
pub type Page { pub readonly bytes: PageBytes, changed: Mask }

pub fn Page.new() -> Page { Page { bytes: zeros, changed: [0; mask_size] } }

spec fn has_word(mask: [u64; mask_size], word: Int) -> Bool {
  0 <= word < 64 * mask_size and has_bit(mask[word / 64], word % 64)
}

// Returns some bytes to change.
pub inline fn Page.span(edit self, start: Size, end: Size) -> edit [u8] {
  require start <= end <= used_size

  mark(edit @changed, start / word_size, end.ceil_div(word_size))
  @bytes[start..end]
}

inline fn mark(edit mask: Mask, first: Size, last: Size) {
  require first <= last <= used_size / word_size
  claim every each: Int {
    has_word(mask, each) == (has_word(old mask, each) or first <= each < last)
  }

  var word = first
  while word < last {
    invariant first <= word <= last

    count = min(last - word, 64 - word % 64)
    mask[word / 64] = with_bits(mask[word / 64], word % 64, count)
    word += count
  }
}

inline fn with_bits(bits: u64, first: Size, count: Size) -> u64 {
  require 0 < count, first + count <= 64
  claim every k in 0..64 {
    has_bit(result, k) == (has_bit(bits, k) or first <= k < first + count)
  }

  claim if bits < 1 << 56 and first + count <= 56 { result < 1 << 56 }

  bits | ((~u64(0) >> (64 - count)) <<% first)
}

// An offset in a page that has room for any number.
pub type Offset = Int where 0 <= it <= body_size

pub inline fn Page.store_le16(edit self, at: Offset, n: u16) { @span(at, at + 2).store_le16(0, n) }
pub inline fn Page.store_le32(edit self, at: Offset, n: u32) { @span(at, at + 4).store_le32(0, n) }
pub inline fn Page.store_le64(edit self, at: Offset, n: u64) { @span(at, at + 8).store_le64(0, n) }

// Returns the whole block, to be filled with a page that has no changes yet.
pub fn Page.reset(edit self) -> edit [u8] {
  @forget_changes()
  @bytes[..]
}

pub fn Page.forget_changes(edit self) { @changed = [0; mask_size] }

// The block's number is part of the checksum, so that a page in the wrong place doesn't pass.
pub fn Page.seal(edit self, block: u32) {
  @store_le32(body_size, crc.crc32c(block, @bytes[..body_size]))
}

// The stamp shares a word with the checksum, so it adds nothing to a patch.
pub fn Page.stamp(self) -> u32 { stamp_in(@bytes) }

pub fn stamp_in(page: PageBytes) -> u32 { page.load_le32(body_size + 4) }

pub fn Page.set_stamp(edit self, stamp: u32) {
  @span(body_size + 4, used_size).store_le32(0, stamp)
}

// Gives it a checksum that's sure to be wrong.
pub fn Page.spoil(edit self, block: u32) {
  claim not is_sealed(@bytes, block)

  @store_le32(body_size, ~crc.crc32c(block, @bytes[..body_size]))
}

pub fn Page.is_spoiled(self, block: u32) -> Bool {
  @bytes.load_le32(body_size) == ~crc.crc32c(block, @bytes[..body_size])
}

pub fn is_sealed(page: [u8], block: u32) -> Bool {
  require page.size == block_size

  page.load_le32(body_size) == crc.crc32c(block, page[..body_size])
}

// Returns whether so much has changed that an image would serve as well as a patch.
pub fn Page.is_rewritten(self) -> Bool { @changed[..mask_size - 1].all(bits => ~bits == 0) }

// Has the page journaled as an image, which needs nothing that's on the disk now.
pub fn Page.mark_rewritten(edit self) { _ = @span(0, body_size) }

// Whether this is the page's image, or else the patch that has just the words that were changed.
pub spec fn Page.is_described_by(self, patch: [u8], is_image: Bool) -> Bool {
  opaque

  if not is_image { return has_words(patch, @bytes, @changed, block_size) }
  is_patch(patch) and every at in 0..used_size { (written(patch, at) else 0) == @bytes[at] }
}

// Appends the patch that makes the page's changes.
pub fn Page.put_patch(self, edit out: List<u8>) {
  claim old out.size <= out.size <= old out.size + max_patch_size and out[..old out.size] == old out
  claim @is_described_by(out[old out.size..], false)

  put_runs(edit out, @bytes, @changed)
}

// Appends the patch that turns a page of zeros into this one.
pub fn Page.put_image(self, edit out: List<u8>) {
  claim old out.size <= out.size <= old out.size + max_patch_size and out[..old out.size] == old out
  claim @is_described_by(out[old out.size..], true)

  var mask: Mask = [0; mask_size]
  for line in 0..used_size / line_size {
    invariant every at in 0..line * line_size { @bytes[at] == 0 or has_word(mask, at / word_size) }

    if not is_blank(@bytes, line * line_size) { mark(edit mask, 8 * line, 8 * line + 8) }
  }

  put_runs(edit out, @bytes, mask)
}

inline fn is_blank(page: PageBytes, start: Size) -> Bool {
  require start + line_size <= block_size
  claim if result {
    every at in start..start + line_size { page[at] == 0 }
  }

  var bits = u64(0)
  for word in 0..8 { bits |= page.load_le64(start + word * word_size) }

  bits == 0
}

// Whether these bytes are whole runs, each inside the used part of a page.
pub spec fn is_patch(patch: [u8]) -> Bool {
  decreases patch.size

  if patch.size < run_header_size { return patch.size == 0 }
  end = run_header_size + run_size(patch)
  run_start(patch) + run_size(patch) <= used_size and end <= patch.size and is_patch(patch[end..])
}

// The byte that a patch leaves at an offset, or none if it doesn't touch that one.
pub spec fn written(patch: [u8], at: Int) -> u8? {
  decreases patch.size

  if patch.size < run_header_size { return none }
  end = run_header_size + run_size(patch)
  if end > patch.size { return none }
  if written(patch[end..], at) is some(later) { return later }
  offset = at - run_start(patch)
  if 0 <= offset < run_size(patch) { patch[run_header_size + offset] } else { none }
}

spec fn run_start(run: [u8]) -> Int {
  require run.size >= run_header_size

  Int(run[0]) + 256 * Int(run[1])
}

spec fn run_size(run: [u8]) -> Int {
  require run.size >= run_header_size

  Int(run[2]) + 256 * Int(run[3])
}

// Whether a patch has just those words of a page that are in the mask and before `end`.
spec fn has_words(patch: [u8], page: PageBytes, mask: [u64; mask_size], end: Int) -> Bool {
  is_patch(patch) and every at in 0..block_size {
    written(patch, at)
      == if at < end and has_word(mask, at / word_size) { some(page[at]) } else { none }
  }
}

fn put_runs(edit out: List<u8>, page: PageBytes, mask: Mask) {
  claim old out.size <= out.size <= old out.size + max_patch_size and out[..old out.size] == old out
  claim has_words(out[old out.size..], page, mask, block_size)

  // Each run starts and ends at an edge, where a bit differs from the one before it.
  var carry = u64(0), start: Int? = none
  spec var patch: [u8] = []
  for i, bits in mask {
    invariant out == old out + patch and is_progress(patch, page, mask, start, 64 * i)
    invariant carry == if has_word(mask, 64 * i - 1) { 1 } else { 0 }

    var edges = edges_of(bits, carry)
    spec var done = 0
    carry = bits >> 63
    while edges != 0 {
      invariant 0 <= done <= 64
      invariant out == old out + patch and is_progress(patch, page, mask, start, 64 * i + done)
      invariant every k in 0..64 {
        has_bit(edges, k) == (k >= done and is_edge(mask, 64 * i + k))
      }

      decreases 64 - done

      bit = take_lowest(edit edges)
      at = (64 * i + bit) * word_size
      proof skip_words(patch, page, mask, start, 64 * i + done, 64 * i + bit)
      if start.take() is some(first) {
        put_run(edit out, page, first, at)
        proof end_run(patch, page, mask, first, 64 * i + bit)
        spec patch = patch + run_of(page, first, at)
      } else {
        start = at
      }

      spec done = bit + 1
    }

    proof skip_words(patch, page, mask, start, 64 * i + done, 64 * i + 64)
  }

  prove out[old out.size..] == patch
}

// `carry` is the bit before the lowest.
inline fn edges_of(bits: u64, carry: u64) -> u64 {
  require carry <= 1
  claim has_bit(result, 0) == (has_bit(bits, 0) != (carry == 1))
  claim every k in 1..64 {
    has_bit(result, k) == (has_bit(bits, k) != has_bit(bits, k - 1))
  }

  bits ^ ((bits <<% 1) | carry)
}

inline fn take_lowest(edit bits: u64) -> Int {
  require bits != 0
  claim 0 <= result < 64 and has_bit(old bits, result)
  claim every k in 0..64 {
    if k < result { not has_bit(old bits, k) }
  }

  claim every k in 0..64 { has_bit(bits, k) == (has_bit(old bits, k) and k != result) }

  lowest = bits.trailing_zeros()
  bits &= bits - 1
  lowest
}

inline fn put_run(edit out: List<u8>, page: PageBytes, start: Int, end: Int) {
  require 0 <= start <= end <= block_size
  claim out == old out + run_of(page, start, end)

  out.put_le16(u16(start))
  out.put_le16(u16(end - start))
  out.extend(page[start..end])
}

// Returns false if the patch is malformed, in which case part of it may have been applied.
pub fn apply_patch(edit page: [u8], patch: [u8]) -> Bool {
  require page.size == block_size
  claim never panics
  claim result == is_patch(patch)
  claim if result {
    every at in 0..block_size { page[at] == (written(patch, at) else (old page)[at]) }
  }

  var rest = patch
  while not rest.is_empty() {
    invariant is_patch(rest) == is_patch(patch)
    invariant every at in 0..block_size {
      (written(rest, at) else page[at]) == (written(patch, at) else (old page)[at])
    }

    decreases rest.size

    if rest.size < run_header_size { return false }
    start = Int(rest.load_le16(0))
    size = Int(rest.load_le16(2))
    if start + size > used_size or run_header_size + size > rest.size { return false }
    page[start..start + size].copy_from(rest[run_header_size..run_header_size + size])
    rest = rest[run_header_size + size..]
  }

  true
}
