// Reads and replaces the summary and the bitmap as a whole, for a repair.

part of space

// What the summary and the bitmap say, as far as they can be read.
pub data Ledger {
  summary: Page?,

  // This has the blocks that were released since the last commit too.
  marked: BlockSet,
  is_bitmap_whole: Bool,
  secret: Secret,
  node_count: Size?,
}

// Whether some nodes are known to have been made without stamps.
pub fn Ledger.lacks_stamps(self) -> Bool {
  @secret == 0 or (@summary is not none and @node_count is none)
}

pub fn Space.ledger(self, edit examiner: Examiner) -> Ledger {
  var marked = @no_blocks(), is_bitmap_whole = true, spare_secret: Secret = 0
  for i in 0..bitmap_pages(@log.layout().block_count) {
    bits = examiner.read(@log, @bitmap_for(i * bits_per_page)) else {
      is_bitmap_whole = false
      continue
    }

    marked.put_part(i, bits.bytes[..page.body_size])
    if marked.parts.has(i) and spare_secret == 0 and not stamps.are_alike(bits.stamp(), 0) {
      spare_secret = bits.stamp()
    }
  }

  summary = examiner.read(@log, @summary())
  secret = summary.map(found => secret_in(found.bytes)) else spare_secret
  node_count = if summary is some(found) { @node_count_in(found) } else { none }
  Ledger { summary, marked, is_bitmap_whole, secret, node_count }
}

pub fn Space.no_blocks(self) -> BlockSet { BlockSet.new(pool_start(@log.layout())) }

// Returns the first `count` blocks of the pool that aren't taken, if it has that many.
pub fn Space.first_outside(self, taken: BlockSet, count: Int) -> List<u32>? {
  claim if result is some(blocks) {
    blocks.size == count and every block in blocks { not taken.has(block) }
  }

  var found = List<u32>()
  for block in pool_start(@log.layout())..@log.layout().block_count {
    if found.size == count { break }
    if not taken.has(block) { found.push(u32(block)) }
  }

  if found.size == count { found } else { none }
}

pub fn Ledger.last_id(self) -> u64? { @summary.map(found => found.bytes.load_le64(last_id_at)) }

pub fn Ledger.unfinished_removal(self) -> Removal? { removal_in((try @summary).bytes) }

// Commits as `commit` does, but reads neither the summary nor the bitmap. A page of theirs that's
// lost stays so.
pub fn Space.commit_around(edit self, before: Ledger) {
  claim if succeeds { Space.commit returned _ and Space.commit.calls.size == 1 }

  var used = before.marked
  for run in @released.take() { used.remove(run) }
  for i, part in used.parts { @overwrite_bitmap(i, part, before.secret) }
  if before.summary is some(summary) {
    @log.overwrite(@summary(), summary.bytes[..page.body_size])
    @set_secret(before.secret, before.node_count)
    @set_free_count(@free_after_commit())
  }

  @released_count = 0
  @added_nodes = 0
  @commit()
}

pub data Totals { last_id: u64, stamping: Stamping, removal: Removal? }

// Commits with just these blocks in use. It reads neither the summary nor the bitmap.
pub fn Space.commit_anew(
  edit self,
  before: Ledger,
  damaged: Set<u32>,
  used: BlockSet,
  totals: Totals,
) {
  claim if succeeds { Space.commit returned _ and Space.commit.calls.size == 1 }

  for i in 0..bitmap_pages(@log.layout().block_count) {
    block = @bitmap_for(i * bits_per_page)
    if used.parts.has(i) or before.marked.parts.has(i) or damaged.has(block) {
      @overwrite_bitmap(i, used.parts.get(i) else [0; page.body_size], totals.stamping.secret)
    }
  }

  @log.overwrite(@summary(), page.zeros[..page.body_size])
  @set_secret(totals.stamping.secret, totals.stamping.node_count)
  @set_free_count(@pool_size() - used.size())
  @log.change(@summary()).store_le64(last_id_at, totals.last_id)
  @save_removal(totals.removal)
  @released.clear()
  @released_count = 0
  @commit()
}

fn Space.overwrite_bitmap(edit self, i: Int, part: Part, secret: Secret) {
  block = @bitmap_for(i * bits_per_page)
  @log.overwrite(block, part)
  @log.change(block).set_stamp(secret)
}
