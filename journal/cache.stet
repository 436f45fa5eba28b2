// Holds pages in memory, each in a numbered frame.

import ./frame_table { FrameTable }
import ./page { Page }

// Frames are allocated this many at a time, so that dropping a large cache is quick.
const slab_size = 64

pub type Capacity = Int where 1 <= it <= 1 << 30

// What a frame has. A pinned page is never evicted, and doesn't count toward the capacity.
data Tenant { block: u32, is_pinned: Bool = false, is_recent: Bool = true }

pub type Cache {
  pub readonly capacity: Capacity,
  slabs: List<List<Page>> = [],
  tenants: List<Tenant?> = [],
  frames: FrameTable,
  pinned_count: Size = 0,
  vacant: List<u32> = [],

  // Goes around the frames like a clock's, and evicts a page that hasn't been used since it passed.
  hand: Size = 0,
}
  // The table and the frames agree, so no two blocks share a frame, and no block has two.
  claim is_listed(@frames.entries, @tenants)

  // A frame that's handed out as spare has nobody's page in it.
  claim are_vacant(@vacant, @tenants)

spec fn is_listed(entries: SpecMap<u32, u32>, tenants: [Tenant?]) -> Bool {
  (every block: u32 {
    if entries.get(block) is some(frame) { frame < tenants.size and tenants[frame]?.block == block }
  })
    and every frame in 0..tenants.size {
      if tenants[frame] is some(tenant) { entries.get(tenant.block) is some(own) and own == frame }
    }
}

spec fn are_vacant(frames: [u32], tenants: [Tenant?]) -> Bool {
  (every frame in frames { frame < tenants.size and tenants[frame] is none })
    and every j in 0..frames.size {
      every i in 0..j { frames[i] != frames[j] }
    }
}

pub spec fn Cache.frame_of(self, block: u32) -> u32? { @frames.entries.get(block) }

pub spec fn Cache.is_pinned(self, block: u32) -> Bool {
  @frame_of(block) is some(frame) and frame < @tenants.size and @tenants[frame]?.is_pinned == true
}

// Whether a block has the frame and the pin that it had.
pub spec fn Cache.keeps(self, before: Cache, block: u32) -> Bool {
  @frame_of(block) == before.frame_of(block) and @is_pinned(block) == before.is_pinned(block)
}

// The same, unless it wasn't pinned and has been evicted.
pub spec fn Cache.keeps_or_evicts(self, before: Cache, block: u32) -> Bool {
  @keeps(before, block) or (@frame_of(block) is none and not before.is_pinned(block))
}

// Whether every page that was in memory still has its bytes and its changes.
spec fn Cache.has_pages_of(self, before: Cache) -> Bool {
  before.slabs.size <= @slabs.size
    and every i, slab in before.slabs { slab.is_prefix_of(@slabs[i]) }
}

pub fn Cache.new(capacity: Capacity) -> Cache {
  claim every block: u32 { result.frame_of(block) is none }

  Cache { capacity, frames: FrameTable.new() }
}

pub inline fn Cache.page(self, frame: u32) -> edit Page {
  @slabs[frame / slab_size][frame % slab_size]
}

pub spec fn Cache.page_in(self, frame: u32) -> Page? {
  slab = try @slabs.get(frame / slab_size)
  slab.get(frame % slab_size)
}

// Returns a block's frame, without counting that as a use.
pub inline fn Cache.peek(self, block: u32) -> u32? {
  claim result == @frame_of(block)

  @frames.get(block)
}

pub fn Cache.blocks(self) -> List<u32> { @tenants.filter_map(tenant => tenant?.block) }

pub fn Cache.peek_unpinned(self, block: u32) -> u32? {
  claim result == if @is_pinned(block) { none } else { @frame_of(block) }

  frame = try @peek(block)
  if @tenant(frame).is_pinned { none } else { frame }
}

// Returns the block whose page is in a frame, and counts that as a use.
pub inline fn Cache.use_frame(edit self, frame: u32) -> ignorable u32? {
  claim every block: u32 { (result == block) == (@frame_of(block) == frame) }
  claim every block: u32 { @keeps(old self, block) }

  edit tenant = try @tenants[frame]
  tenant.is_recent = true
  tenant.block
}

inline fn Cache.tenant(self, frame: u32) -> edit Tenant {
  @tenants[frame] else panic("the frame has a page")
}

pub spec fn Cache.next_spare(self) -> u32? {
  if @vacant.size == 0 { none } else { @vacant[@vacant.size - 1] }
}

// Returns the frame that `admit` will use next. It has whatever was left in it.
pub fn Cache.spare_frame(edit self) -> u32 {
  claim @next_spare() == result
    and if (old self).next_spare() is not none { identical(self, old self) }
  claim every block: u32 {
    @frame_of(block) != result and @keeps_or_evicts(old self, block)
  }

  claim @has_pages_of(old self)

  if @vacant.last() is some(frame) { return frame }
  if @frames.size - @pinned_count >= @capacity { return @evict() }
  frame = u32(@tenants.size)
  if frame % slab_size == 0 { @slabs.push([]) }
  edit slab = @slabs[frame / slab_size]
  slab.reserve_exact(slab_size - slab.size)
  slab.push(Page.new())
  @tenants.push(none)
  @vacant.push(frame)
  frame
}

fn Cache.evict(edit self) -> u32 {
  claim @next_spare() == result
  claim every block: u32 { @keeps_or_evicts(old self, block) }

  // One turn leaves no page marked as recent.
  for _ in 0..2 * @tenants.size {
    @hand = (@hand + 1) % @tenants.size
    edit tenant = @tenant(u32(@hand))
    if not replace(edit tenant.is_recent, false) and not tenant.is_pinned {
      @remove(tenant.block)
      return u32(@hand)
    }
  }

  panic("a full cache has a page that isn't pinned")
}

// Gives the spare frame to a block, and returns it.
pub fn Cache.admit(edit self, block: u32) -> u32 {
  claim @frame_of(block) == result and not @is_pinned(block)
  claim if (old self).next_spare() is some(spare) { result == spare }
  claim every other: u32 { other == block or @keeps_or_evicts(old self, other) }
  claim @has_pages_of(old self)

  frame = @spare_frame()
  @vacant.pop()
  @tenants[frame] = Tenant { block }

  // allow(slow-guard): the check is one lookup, after a page has been read or made.
  @frames.add(block, frame)
  frame
}

pub fn Cache.remove(edit self, block: u32) {
  claim @frame_of(block) is none
  claim if (old self).frame_of(block) is some(frame) { @next_spare() == frame }
  claim every other: u32 { other == block or @keeps(old self, other) }

  frame = @frames.remove(block) else return
  @pinned_count -= Int(@tenants[frame].take()?.is_pinned else false)
  @vacant.push(frame)
}

// Returns whether the page wasn't pinned before.
pub fn Cache.pin(edit self, frame: u32) -> ignorable Bool {
  claim every block: u32 {
    if @frame_of(block) == frame {
      @is_pinned(block) and result != (old self).is_pinned(block)
    } else {
      @keeps(old self, block)
    }
  }

  claim identical(@frames, old @frames)

  was_pinned = replace(edit @tenant(frame).is_pinned, true)
  @pinned_count += Int(not was_pinned)
  not was_pinned
}

pub fn Cache.unpin(edit self, frame: u32) {
  claim every block: u32 {
    if @frame_of(block) == frame { not @is_pinned(block) } else { @keeps(old self, block) }
  }

  claim identical(@frames, old @frames)

  @pinned_count -= Int(replace(edit @tenant(frame).is_pinned, false))
}
