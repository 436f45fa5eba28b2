// Rebuilds a page from its chain, when it's needed and isn't in the cache.

part of journal

// Returns the frame that has a page.
pub inline fn Journal.fetch(edit self, block: u32) -> u32 {
  claim if succeeds { @pages.frame_of(block) == result }

  if @pages.peek(block) is some(frame) {
    @pages.use_frame(frame)
    return frame
  }

  @load(block)
}

// Brings a page into the cache, and returns its frame.
fn Journal.load(edit self, block: u32) -> u32 {
  claim if succeeds { @pages.frame_of(block) == result }

  // No call is shown a page that fails its checksum.
  claim before Cache.admit(pages, admitted) {
    admitted == block
      and pages.next_spare() is some(spare)
      and pages.page_in(spare) is some(loaded)
      and page.is_sealed(loaded.bytes, block)
  }

  if @replay(block).damage is some(at) { fail Problem.damaged(at) }
  @pages.admit(block)
}

// If the page in this frame isn't right, `damage` is the block that's to blame.
data Replayed { frame: u32, damage: Int? }

// Rebuilds a committed page from the disk, in the cache's spare frame.
fn Journal.replay(edit self, block: u32) -> Replayed {
  claim if succeeds { @pages.next_spare() == result.frame }
  claim every other: u32 { @pages.keeps_or_evicts(old @pages, other) }
  claim disk.write never called
  claim if succeeds and result.damage is none {
    @pages.page_in(result.frame) is some(found) and page.is_sealed(found.bytes, block)
  }

  // It's this block's own chain that's replayed.
  spec own = (old @entries).chains.get(block)
  claim if succeeds { rebuild(block: block, chain: own) returned _ }

  // It's only rebuilt a second time if a journal block is damaged.
  claim rebuild.calls.size <= 2
  claim before rebuild(_, _, _, _, _) { not rebuild returned none }

  // A page never passes without its latest record, since an older version has a checksum too.
  claim if succeeds and result.damage is none and own is some(whole) {
    last rebuild(chain: used) returned gap and used?.last() == whole.last() and gap != whole.last()
  }

  if not @layout().is_data(block) { fail Problem.damaged(block) }
  frame = @pages.spare_frame()
  edit bytes = @pages.page(frame).reset()
  chain = @entries.chains.get(block)
  Replayed { frame, damage: restore(edit bytes, block, chain, @open, edit @reader, @saved.layout) }
}

// Rebuilds a page and checks it. If it isn't right, returns the block that's to blame.
fn restore(
  edit bytes: [u8],
  block: u32,
  chain: Chain?,
  open: OpenBlock?,
  edit reader: Reader,
  shape: Layout,
) -> Int? {
  require bytes.size == block_size
  claim if succeeds and result is none { page.is_sealed(bytes, block) }
  claim if succeeds { rebuild(block: block, chain: chain) returned _ }
  claim rebuild.calls.size <= 2
  claim if succeeds and result is none and chain is some(whole) {
    last rebuild(chain: used) returned gap and used?.last() == whole.last() and gap != whole.last()
  }

  gap = rebuild(edit bytes, block, chain, open, edit reader)
    else return if page.is_sealed(bytes, block) { none } else { block }

  // Later records may set all that the damaged block did, or the home block may have that already.
  // The last of them has the checksum that tells.
  is_rebuilt = chain?.after(gap) is some(rest)
    and (page.is_sealed(bytes, block)
      or (rebuild(edit bytes, block, rest, open, edit reader) is none
        and page.is_sealed(bytes, block)))
  if is_rebuilt { none } else { shape.block_at(gap) }
}

// Applies a chain, and goes past any journal block that's damaged. Returns the last of those.
fn rebuild(
  edit bytes: [u8],
  block: u32,
  chain: Chain?,
  open: OpenBlock?,
  edit reader: Reader,
) -> Position? {
  require bytes.size == block_size
  spec positions = if chain is some(own) { own.positions() } else { [] }

  // Each journal block of the chain is applied once and in order, and no other is.
  claim before apply_at(position, target, _, _, _) {
    target == block
      and apply_at.calls.size < positions.size
      and position == positions[apply_at.calls.size]
  }

  claim if succeeds { apply_at.calls.size == positions.size }

  // They're applied to the home block, or to zeros if the chain starts with an image.
  claim before apply_at(_, _, start, _, _) {
    apply_at called
      or if chain?.from_zeros == true {
        start.all(byte => byte == 0)
      } else {
        disk.read(first: block) returned _
      }
  }

  claim disk.read.calls.size <= 1 + index.max_chain
  claim if succeeds and result is none { apply_at never failed }
  claim if succeeds and chain is some(own) and result != own.last() { last apply_at returned _ }

  var gap: Position? = none
  if chain?.from_zeros == true { bytes.fill(0) } else { disk.read(block, edit bytes) }
  if chain is some(own) {
    for i, position in own.positions() {
      invariant apply_at.calls.size == i and disk.read.calls.size <= 1 + i

      apply_at(position, block, edit bytes, open, edit reader) catch :damaged(_) { gap = position }
    }
  }

  gap
}

// The open block's latest version may not be in its own place, so that one is taken from memory.
fn apply_at(
  position: Position,
  block: u32,
  edit bytes: [u8],
  open: OpenBlock?,
  edit reader: Reader,
) {
  require bytes.size == block_size
  claim disk.read.calls.size <= 1
  claim if succeeds and open?.position == position { OpenBlock.replay(block: block) returned _ }
  claim if succeeds and open?.position != position { Reader.replay(_, position, block) returned _ }

  match open {
    some(last) if last.position == position => last.replay(block, edit bytes)
    else => reader.replay(position, block, edit bytes)
  }
}
