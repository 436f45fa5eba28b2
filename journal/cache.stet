// Holds pages in memory, each in a numbered frame.

import ./frame_table { FrameTable }
import ./page { Page }

// Frames are allocated this many at a time, so that dropping a large cache is quick.
const slab_size = 64

pub type Capacity = Int where 1 <= it <= 1 << 30

// What a frame has. A pinned page is never evicted, and doesn't count toward the capacity.
data Tenant { block: u32, is_pinned: Bool = false, is_recent: Bool = true }

pub type Cache {
  pub readonly capacity: Capacity,
  slabs: List<List<Page>> = [],
  tenants: List<Tenant?> = [],
  frames: FrameTable,
  pinned_count: Size = 0,
  vacant: List<u32> = [],

  // Goes around the frames like a clock's, and evicts a page that hasn't been used since it passed.
  hand: Size = 0,
}

pub fn Cache.new(capacity: Capacity) -> Cache { Cache { capacity, frames: FrameTable.new() } }

pub inline fn Cache.page(self, frame: u32) -> edit Page {
  @slabs[frame / slab_size][frame % slab_size]
}

// Returns a block's frame, without counting that as a use.
pub inline fn Cache.peek(self, block: u32) -> u32? { @frames.get(block) }

pub fn Cache.peek_unpinned(self, block: u32) -> u32? {
  frame = try @peek(block)
  if @tenant(frame).is_pinned { none } else { frame }
}

// Returns the block whose page is in a frame, and counts that as a use.
pub inline fn Cache.use_frame(edit self, frame: u32) -> ignorable u32? {
  edit tenant = try @tenants[frame]
  tenant.is_recent = true
  tenant.block
}

inline fn Cache.tenant(self, frame: u32) -> edit Tenant {
  @tenants[frame] else panic("the frame has a page")
}

// Returns the frame that `admit` will use next. It has whatever was left in it.
pub fn Cache.spare_frame(edit self) -> u32 {
  if @vacant.last() is some(frame) { return frame }
  if @frames.size - @pinned_count >= @capacity { return @evict() }
  frame = u32(@tenants.size)
  if frame % slab_size == 0 { @slabs.push([]) }
  edit slab = @slabs[frame / slab_size]
  slab.reserve_exact(slab_size - slab.size)
  slab.push(Page.new())
  @tenants.push(none)
  @vacant.push(frame)
  frame
}

fn Cache.evict(edit self) -> u32 {
  // One turn leaves no page marked as recent.
  for _ in 0..2 * @tenants.size {
    @hand = (@hand + 1) % @tenants.size
    edit tenant = @tenant(u32(@hand))
    if not replace(edit tenant.is_recent, false) and not tenant.is_pinned {
      @remove(tenant.block)
      return u32(@hand)
    }
  }

  panic("a full cache has a page that isn't pinned")
}

// Gives the spare frame to a block, and returns it.
pub fn Cache.admit(edit self, block: u32) -> u32 {
  frame = @spare_frame()
  @vacant.pop()
  @tenants[frame] = Tenant { block }

  // allow(slow-guard): the check is one lookup, after a page has been read or made.
  @frames.add(block, frame)
  frame
}

pub fn Cache.remove(edit self, block: u32) {
  frame = @frames.remove(block) else return
  @unpin(frame)
  @tenants[frame] = none
  @vacant.push(frame)
}

// Returns whether the page wasn't pinned before.
pub fn Cache.pin(edit self, frame: u32) -> ignorable Bool {
  was_pinned = replace(edit @tenant(frame).is_pinned, true)
  @pinned_count += Int(not was_pinned)
  not was_pinned
}

pub fn Cache.unpin(edit self, frame: u32) {
  @pinned_count -= Int(replace(edit @tenant(frame).is_pinned, false))
}
