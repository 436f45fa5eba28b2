// Holds pages in memory, each in a numbered frame.

import ./page { Page }

// Frames are allocated this many at a time, so that dropping a large cache is quick.
const slab_size = 16

pub type Capacity = Int where 1 <= it <= 1 << 30

// A pinned page is never evicted, and doesn't count toward the capacity.
data Slot { frame: u32, is_pinned: Bool = false, is_recent: Bool = false }

pub type Cache {
  capacity: Capacity,
  slabs: List<List<Page>> = [],
  slots: Map<u32, Slot> = Map(),
  frame_count: Size = 0,
  pinned_count: Size = 0,
  vacant: List<u32> = [],

  // Goes around the slots like a clock's, and evicts a page that hasn't been used since it passed.
  hand: Size = 0,
}

pub fn Cache.new(capacity: Capacity) -> Cache { Cache { capacity } }

pub inline fn Cache.page(self, frame: u32) -> edit Page {
  @slabs[frame / slab_size][frame % slab_size]
}

// Returns a block's frame, without counting that as a use.
pub fn Cache.peek(self, block: u32) -> u32? { @slots.get(block)?.frame }

pub fn Cache.peek_unpinned(self, block: u32) -> u32? {
  slot = try @slots.get(block)
  if slot.is_pinned { none } else { slot.frame }
}

pub inline fn Cache.find(edit self, block: u32) -> u32? {
  edit slot = try @slots.get(block)
  slot.is_recent = true
  slot.frame
}

// Returns the frame that `admit` will use next. It has whatever was left in it.
pub fn Cache.spare_frame(edit self) -> u32 {
  if @vacant.last() is some(frame) { return frame }
  if @slots.size - @pinned_count >= @capacity { return @evict() }
  if @frame_count % slab_size == 0 { @slabs.push(List.filled(slab_size, Page.new())) }
  frame = u32(@frame_count)
  @frame_count += 1
  @vacant.push(frame)
  frame
}

fn Cache.evict(edit self) -> u32 {
  // One turn leaves no page marked as recent.
  for _ in 0..2 * @slots.size {
    @hand = (@hand + 1) % @slots.size
    edit slot = @slots.value_at(@hand)
    if not replace(edit slot.is_recent, false) and not slot.is_pinned {
      frame = slot.frame
      @remove(@slots.key_at(@hand))
      return frame
    }
  }

  panic("a full cache has a page that isn't pinned")
}

// Gives the spare frame to a block, and returns it.
pub fn Cache.admit(edit self, block: u32) -> u32 {
  frame = @spare_frame()
  @vacant.pop()
  @slots[block] = Slot { frame, is_recent: true }
  frame
}

pub fn Cache.remove(edit self, block: u32) {
  slot = @slots.swap_remove(block) else return
  @pinned_count -= Int(slot.is_pinned)
  @vacant.push(slot.frame)
}

// Returns whether the page wasn't pinned before.
pub fn Cache.pin(edit self, block: u32) -> ignorable Bool {
  was_pinned = replace(edit @slots[block].is_pinned, true)
  @pinned_count += Int(not was_pinned)
  not was_pinned
}

pub fn Cache.unpin(edit self, block: u32) {
  @pinned_count -= Int(replace(edit @slots[block].is_pinned, false))
}
