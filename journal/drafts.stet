// The calls that read pages, and that change them in the cache until the next commit.

part of journal

// A page that has changed since the last commit.
data Draft { block: u32, frame: u32, is_new: Bool }

// Returns how many pages have changed since the last commit.
pub fn Journal.draft_count(self) -> Size { @drafts.size }

pub fn Journal.drafted_blocks(self) -> List<u32> { @drafts.map(draft => draft.block) }

// Shows `look` a page with every change so far, after replaying its chain if need be.
pub inline fn Journal.view<R: Owned>(edit self, block: u32, look: fn(PageBytes) -> R) -> R {
  frame = @fetch(block)
  look(@pages.page(frame).bytes)
}

// Shows `look` the page that's in a frame now, and its block. It may not be the one that was there.
pub inline fn Journal.view_frame<R: Owned>(
  edit self,
  frame: u32,
  look: fn(u32, PageBytes) -> R?,
) -> R? {
  block = try @pages.use_frame(frame)
  look(block, @pages.page(frame).bytes)
}

// Returns a page to change. Only its first `page.body_size` bytes may be used.
pub fn Journal.change(edit self, block: u32) -> edit Page fails Problem {
  frame = @draft(block)
  @pages.page(frame)
}

// Makes a page part of the batch, and returns its frame.
inline fn Journal.draft(edit self, block: u32) -> u32 {
  claim if succeeds { @pages.frame_of(block) == result and @pages.is_pinned(block) }

  frame = @fetch(block)
  if @pages.pin(frame) { @drafts.push(Draft { block, frame, is_new: false }) }
  frame
}

// Makes an unused block a page of zeros.
pub fn Journal.create(edit self, block: u32) {
  require @is_unused(block)

  frame = @pages.admit(block)
  @pages.page(frame).reset().fill(0)
  @pages.pin(frame)
  @drafts.push(Draft { block, frame, is_new: true })
}

// Replaces all of a page without reading it, so it may be a damaged one.
pub fn Journal.overwrite(edit self, block: u32, body: [u8]) {
  require body.size == page.body_size

  frame = @pages.peek(block) else @pages.admit(block)
  if @pages.pin(frame) { @drafts.push(Draft { block, frame, is_new: false }) }
  edit replaced = @pages.page(frame)
  replaced.reset().fill(0)

  // With every word changed, it's journaled as an image.
  replaced.span(0, page.body_size).copy_from(body)
}

// Gives up a page. Its block can't be reused until the next commit, as a crash could bring it back.
pub fn Journal.free(edit self, block: u32) {
  claim @pages.frame_of(block) is none and @freed.has_all(old @freed)
  claim @freed.has(block) or any draft in old @drafts { draft.block == block and draft.is_new }

  @pages.remove(block)
  draft = @drafts.find_last_where(each => each.block == block).map(i => @drafts.swap_remove(i))
  if not (draft?.is_new else false) { @freed.add(block) }
}

// Writes a file's contents straight to blocks that aren't pages. They're durable by the next
// commit.
pub fn Journal.write_contents(edit self, first: u32, bytes: [u8]) {
  require bytes.size % block_size == 0
  require every i in 0..bytes.size / block_size { @is_unused(u32(first + i)) }
  claim if succeeds { disk.write(first, bytes) returned _ and @has_direct_writes }
  claim if succeeds { @is_sturdy() }

  @make_sturdy()
  @has_direct_writes = true
  disk.write(first, bytes)
}

fn Journal.is_unused(self, block: u32) -> Bool {
  @layout().is_data(block)
    and not (@entries.chains.has(block) or @pages.peek(block) is not none or @freed.has(block))
}
