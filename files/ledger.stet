// Reads and replaces the summary and the bitmap as a whole, for a repair.

part of space

// What the summary and the bitmap say, as far as they can be read.
pub data Ledger {
  summary: Page?,

  // This has the blocks that were released since the last commit too.
  marked: BlockSet,
  is_bitmap_whole: Bool,
  stamping: Stamping,
}

// Whether some nodes are known to have been made without stamps.
pub fn Ledger.shows_unstamped_nodes(self) -> Bool {
  @stamping.secret == no_secret or (@summary is not none and @stamping.node_count is none)
}

pub fn Space.ledger(self, edit examiner: Examiner) -> Ledger {
  var marked = @no_blocks(), is_bitmap_whole = true, spare_secret = no_secret
  for i in 0..bitmap_pages(@log.layout().block_count) {
    bits = examiner.read(@log, @bitmap_for(i * bits_per_page)) else {
      is_bitmap_whole = false
      continue
    }

    marked.put_part(i, bits.bytes[..page.body_size])
    if marked.parts.has(i) and spare_secret == no_secret {
      spare_secret = stamps.secret_of_bitmap(bits)
    }
  }

  summary = examiner.read(@log, @summary())
  stamping = match summary {
    some(found) => @stamping_in(found)
    none => Stamping { secret: spare_secret, node_count: none }
  }

  Ledger { summary, marked, is_bitmap_whole, stamping }
}

pub fn Space.no_blocks(self) -> BlockSet { BlockSet.new(pool_start(@log.layout())) }

// Returns the first `count` blocks of the pool that aren't taken, if it has that many.
pub fn Space.first_outside(self, taken: BlockSet, count: Int) -> List<u32>? {
  claim if result is some(blocks) {
    blocks.size == count and every block in blocks { not taken.has(block) }
  }

  var found = List<u32>()
  for block in pool_start(@log.layout())..@log.layout().block_count {
    if found.size == count { break }
    if not taken.has(block) { found.push(u32(block)) }
  }

  if found.size == count { found } else { none }
}

pub fn Ledger.last_id(self) -> u64? { @summary.map(found => last_id_in(found.bytes)) }

pub fn Ledger.unfinished_removal(self) -> Removal? { removal_in((try @summary).bytes) }

// Commits as `commit` does, but reads neither the summary nor the bitmap. A page of theirs that's
// lost stays so.
pub fn Space.commit_around(edit self, before: Ledger) {
  claim if succeeds { Space.commit returned _ and Space.commit.calls.size == 1 }

  var used = before.marked
  used.remove_all(@released.take())
  for i, part in used.parts {
    block = @bitmap_for(i * bits_per_page)
    @log.overwrite(block, part)
    if before.summary is none { @stamp_bitmap(block, before.stamping.secret) }
  }

  if before.summary is some(summary) {
    @log.overwrite(@summary(), summary.bytes[..page.body_size])
    @convert_summary(before.stamping)
    @set_free_count(@free_after_commit())
  }

  @released_count = 0
  @added_nodes = 0
  @commit()
}

pub data Totals { last_id: u64, stamping: Stamping, removal: Removal? }

// Commits with just these blocks in use. It reads neither the summary nor the bitmap.
pub fn Space.commit_anew(
  edit self,
  before: Ledger,
  damaged: Set<u32>,
  used: BlockSet,
  totals: Totals,
) {
  claim if succeeds { Space.commit returned _ and Space.commit.calls.size == 1 }

  for i in 0..bitmap_pages(@log.layout().block_count) {
    block = @bitmap_for(i * bits_per_page)
    if used.parts.has(i) or before.marked.parts.has(i) or damaged.has(block) {
      @log.overwrite(block, used.parts.get(i) else [0; page.body_size])
    }
  }

  @log.overwrite(@summary(), page.zeros[..page.body_size])
  @convert_summary(totals.stamping)
  @set_free_count(@pool_size() - used.size())
  @set_last_id(totals.last_id)
  @save_removal(totals.removal)
  @released.clear()
  @released_count = 0
  @commit()
}
