part of page

pub data Change { at: Size, bytes: [u8] } where at + bytes.size <= body_size

// However a page is changed, its patch gives the new page. That holds on top of the old page, and
// of any mix of the two that a torn write could leave.
pub fn patch_rebuilds_page(
  before: Page,
  changes: [Change],
  block: u32,
  is_torn: [Bool; block_size],
) -> Bool {
  claim result

  var after = copy before, patch = List<u8>()
  after.forget_changes()
  for change in changes {
    invariant every at in 0..block_size {
      has_word(after.changed, at / word_size) or after.bytes[at] == before.bytes[at]
    }

    after.span(change.at, change.at + change.bytes.size).copy_from(change.bytes)
  }

  after.seal(block)
  after.put_patch(edit patch)
  var home =
    List.filled_by(block_size, at => if is_torn[at] { after.bytes[at] } else { before.bytes[at] })
  apply_patch(edit home, patch) and home == after.bytes
}

// An image gives all of a page that's in use, on top of zeros.
pub fn image_rebuilds_page(page: Page) -> Bool {
  claim result

  var image = List<u8>(), bytes = List.filled(block_size, u8(0))
  page.put_image(edit image)
  apply_patch(edit bytes, image) and bytes[..used_size] == page.bytes[..used_size]
}

spec fn run_of(page: PageBytes, start: Int, end: Int) -> [u8] {
  require 0 <= start <= end <= block_size

  size = end - start
  [u8(start % 256), u8(start / 256), u8(size % 256), u8(size / 256)] + page[start..end]
}

spec fn is_edge(mask: [u64; mask_size], word: Int) -> Bool {
  has_word(mask, word) != has_word(mask, word - 1)
}

// What `put_runs` has after it has looked at the words before `done`. A run's header is paid for by
// the word that was left out before it.
spec fn is_progress(
  patch: [u8],
  page: PageBytes,
  mask: [u64; mask_size],
  start: Int?,
  done: Int,
) -> Bool {
  match start {
    none => not has_word(mask, done - 1)
      and has_words(patch, page, mask, done * word_size)
      and patch.size <= min(done * word_size, max_patch_size)
    some(first) => 0 <= first < done * word_size
      and first % word_size == 0
      and (every word in first / word_size..done { has_word(mask, word) })
      and has_words(patch, page, mask, first)
      and patch.size <= first
  }
}

proof fn skip_words(
  patch: [u8],
  page: PageBytes,
  mask: [u64; mask_size],
  start: Int?,
  done: Int,
  end: Int,
) {
  require 0 <= done <= end, is_progress(patch, page, mask, start, done)
  require every word in done..end { not is_edge(mask, word) }
  claim is_progress(patch, page, mask, start, end)
  decreases end - done

  if done < end { skip_words(patch, page, mask, start, done + 1, end) }
}

proof fn end_run(patch: [u8], page: PageBytes, mask: Mask, first: Int, word: Int) {
  require 0 <= word < 64 * mask_size,
    is_progress(patch, page, mask, first, word),
    is_edge(mask, word)
  claim is_progress(patch + run_of(page, first, word * word_size), page, mask, none, word + 1)

  append_run(patch, page, first, word * word_size)
}

proof fn append_run(patch: [u8], page: PageBytes, start: Int, end: Int) {
  require is_patch(patch), 0 <= start <= end <= used_size
  claim is_patch(patch + run_of(page, start, end))
  claim every at in 0..block_size {
    written(patch + run_of(page, start, end), at)
      == if start <= at < end { some(page[at]) } else { written(patch, at) }
  }

  decreases patch.size

  if patch.size == 0 {} else {
    next = run_header_size + run_size(patch)
    append_run(patch[next..], page, start, end)
  }
}
