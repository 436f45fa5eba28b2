// Hands out the blocks that follow the journal, and takes them back. They start with fixed pages:
//
//   | the summary | the tree's root | a bitmap of the pool | the pool |

part ledger, stamping, summary

import ../journal/journal { CachePages, Examiner, Journal }
import ../journal/layout { Layout }
import ../journal/page { Page, PageBytes }
import ../problem { Problem }
import ./block_set { BlockSet }
import ./marks { NewMark, Removal, no_mark }
import ./stamps { Secret, Stamping, no_secret }

pub const bits_per_page = 8 * page.body_size

// One call can change all of the bitmap, and up to this many other pages that were already there:
// the summary, and a few at each level of the tree. New and freed pages take no room in the
// journal, apart from one block that's also counted here.
const pages_per_call = 124

// These bound a batch's memory, and how long its commit takes.
const max_drafts = 1024
const max_released_runs = 65_536

const max_holes = 64

pub data Run { first: u32, count: u32 }

pub fn Run.end(self) -> Size { Int(@first) + @count }

pub type Space {
  pub log: Journal,

  // Blocks that were given up since the last commit. They stay marked as used until the next, so
  // that nothing overwrites what a crash would bring back.
  pub readonly released: List<Run> = [],
  released_count: Size = 0,

  // Whether a file has been cut short inside a block since the last commit. If so, the rest of
  // that block may have bytes that a crash would bring back.
  pub readonly has_cut_block: Bool = false,

  // Some runs that were freed lately, and are reused first to keep the blocks in use few and warm.
  // They only say where to look, since the bitmap decides what's free.
  holes: List<Run> = [],

  // How many more pages the pool has than it had at the last commit.
  added_nodes: Int = 0,

  // The secret that the volume gets, if it needs a new one.
  next_secret: Secret = no_secret,
}
  // Only a commit makes it safe to write over what was cut off, or to reuse what was released.
  claim every pub method {
    if old @has_cut_block { @has_cut_block or Journal.commit returned _ }
  }

  claim every pub method except [commit, commit_around, commit_anew] {
    (old @released).is_prefix_of(@released)
  }

pub fn bitmap_pages(block_count: u32) -> Size { Int(block_count).ceil_div(bits_per_page) }

pub fn pool_start(shape: Layout) -> Size {
  shape.data_start() + 2 + bitmap_pages(shape.block_count)
}

fn largest_call(block_count: u32) -> Size { pages_per_call + bitmap_pages(block_count) }
pub fn min_journal_blocks(block_count: u32) -> Size { largest_call(block_count) + 3 }

pub fn format(shape: Layout, cache_pages: CachePages) -> Space {
  require pool_start(shape) < shape.block_count

  var space = Space { log: journal.format(shape, cache_pages) }

  // allow(slow-guard): the check is one lookup in each of three tables.
  for block in shape.data_start()..pool_start(shape) { space.log.create(u32(block)) }
  space.set_free_count(space.pool_size())
  space.commit()
  space
}

pub fn mount(cache_pages: CachePages) -> Space {
  Space { log: journal.mount(cache_pages), next_secret: stamps.new_secret() }
}

fn Space.summary(self) -> u32 { u32(@log.layout().data_start()) }
pub fn Space.root(self) -> u32 { @summary() + 1 }
fn Space.bitmap_for(self, bit: Size) -> u32 { u32(@summary() + 2 + bit / bits_per_page) }
fn Space.pool_size(self) -> Int { @log.layout().block_count - pool_start(@log.layout()) }

pub fn Space.free_after_commit(edit self) -> Size { Int(@free_now()) + @released_count }

// Returns some free blocks in a row, and at least one. Callers check first that there's room.
pub fn Space.allocate(edit self, max_count: Size) -> Run {
  require max_count > 0

  if @free_now() == 0 { panic("each call sets aside the most that it could need") }
  start = pool_start(@log.layout())
  if @take_hole(max_count) is some(first) and @take_run(first - start, max_count) is some(run) {
    return run
  }

  size = @pool_size()
  var bit = Int(@cursor())

  // The first page is looked at twice, since the search starts partway through it.
  for _ in 0..=size.ceil_div(bits_per_page) {
    if bit >= size { bit = 0 }
    if @take_run(bit, max_count) is some(run) {
      @set_cursor(u32(run.first + run.count - start))
      return run
    }

    bit += bits_per_page - bit % bits_per_page
  }

  fail Problem.damaged(@summary())
}

// Takes `count` blocks off the smallest hole that has them, and returns the first.
fn Space.take_hole(edit self, count: Size) -> u32? {
  best = try @holes.find_min_by(hole => (hole.count < count, hole.count))
  Run { first, count: available } = @holes[best]
  if available < count { return none }
  @holes[best] = Run { first: u32(first + count), count: u32(available - count) }
  if available == count { @holes.remove(best) }
  first
}

// Allocates the first free run from `bit` on, if its page of the bitmap has one.
fn Space.take_run(edit self, bit: Size, max_count: Size) -> Run? {
  // It takes only blocks that the bitmap shows as free.
  claim before flip_bits(_, start, end) {
    any find_bit(bits, _, _, _) returned _ {
      every each in start..end { not is_set(bits, each) }
    }
  }

  base = bit - bit % bits_per_page
  limit = min(bits_per_page, @pool_size() - base)
  (start, end) = @log.view(@bitmap_for(base), bits => {
    first = find_bit(bits, false, bit - base, limit)
    (first, find_bit(bits, true, first, min(limit, first + max_count)))
  })

  if start == end { return none }
  flip_bits(edit @log.change(@bitmap_for(base)), start, end)
  @set_free_count(Int(@free_now()) - (end - start))
  Run { first: u32(pool_start(@log.layout()) + base + start), count: u32(end - start) }
}

pub fn Space.release(edit self, run: Run) {
  @released.push(run)
  @released_count += run.count
}

pub fn Space.note_cut_block(edit self) { @has_cut_block = true }

pub fn Space.new_page(edit self) -> u32 {
  block = @allocate(1).first

  // allow(slow-guard): the check is one lookup in each of three tables.
  @log.create(block)
  secret = @secret()
  @stamp_node(block, secret)
  @added_nodes += 1
  block
}

pub fn Space.release_page(edit self, block: u32) {
  @log.free(block)
  @added_nodes -= 1
  @release(Run { first: block, count: 1 })
}

// Returns whether to commit before the next call. If not, any call still fits in the journal.
pub fn Space.is_batch_full(self) -> Bool { not @has_room_for(pages_per_call) }

// Returns whether the batch can go on to change this many pages, and all of the bitmap.
pub fn Space.has_room_for(self, pages: Size) -> Bool {
  require pages <= pages_per_call

  shape = @log.layout()
  room = shape.journal_blocks - largest_call(shape.block_count)
  @log.draft_count() + pages <= min(room / 2, max_drafts) + pages_per_call
    and @released.size <= max_released_runs
}

pub fn Space.commit(edit self) {
  claim if succeeds { Journal.commit returned _ and @released.is_empty() }

  if @released_count > 0 { @set_free_count(@free_after_commit()) }
  @released_count = 0
  if @added_nodes != 0 { @save_stamping(@stamping_to_change()) }
  @holes.extend(@released.last_items(max_holes))
  @holes.remove_range(0, max(@holes.size - max_holes, 0))
  for run in @released.take() {
    var bit = run.first - pool_start(@log.layout())
    end = bit + run.count
    while bit < end {
      base = bit - bit % bits_per_page
      flip_bits(edit @log.change(@bitmap_for(base)), bit - base, min(end - base, bits_per_page))
      bit = base + bits_per_page
    }
  }

  @stamp_batch()
  @log.commit()
  @has_cut_block = false
}

spec fn is_set(bits: [u8], bit: Int) -> Bool {
  0 <= bit and bit / 64 * 8 + 8 <= bits.size and has_bit(bits.load_le64(bit / 64 * 8), bit % 64)
}

proof fn first_match(word: u64, value: Bool, skip: Int, matches: u64) {
  require 0 <= skip < 64, matches == (if value { word } else { ~word }) >> skip

  spec end = if matches == 0 { 64 } else { skip + matches.trailing_zeros() }
  claim every k in 0..64 {
    if skip <= k < end { has_bit(word, k) != value }
  }

  claim if matches != 0 { skip <= end < 64 and has_bit(word, end) == value }
}

// Returns the first bit from `start` that has this value, or else `limit`.
fn find_bit(bits: [u8], value: Bool, start: Size, limit: Size) -> Size {
  require start <= limit <= bits_per_page, bits.size >= page.body_size
  claim start <= result <= limit and (result == limit or is_set(bits, result) == value)
  claim every bit in start..result { is_set(bits, bit) != value }

  var at = start
  while at < limit {
    word = bits.load_le64(at / 64 * 8)
    matches = (if value { word } else { ~word }) >> (at % 64)
    proof first_match(word, value, at % 64, matches)

    if matches != 0 { return min(at + matches.trailing_zeros(), limit) }
    at += 64 - at % 64
  }

  limit
}

fn flip_bits(edit bits: Page, start: Size, end: Size) {
  require end <= bits_per_page

  var at = start
  while at < end {
    count = min(end - at, 64 - at % 64)
    mask = (~u64(0) >> (64 - count)) << (at % 64)
    bits.store_le64(at / 64 * 8, bits.bytes.load_le64(at / 64 * 8) ^ mask)
    at += count
  }
}
