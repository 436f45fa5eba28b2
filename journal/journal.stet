// Keeps pages, and commits changes to them atomically, a batch at a time.
//
// A committed change stays in the journal until its page is written to its home block. Until then
// the page is rebuilt from its chain whenever it isn't in the cache. That's the same before a crash
// and after one, so a mount has nothing to replay.
//
// This file has the journal's state, and the flushes and checkpoints that its parts share.

part commit, drafts, encoding, examine, mounting, recovery, replay, proofs/journal

import ../device { Device, block_size }
import ../problem { Problem }
import ./cache { Cache }
import ./checkpoint { Checkpoint }
import ./disk
import ./index { Chain, Index, Kind, Position }
import ./layout { Layout, header_count, spare_count, window_blocks }
import ./page { Page, PageBytes }
import ./ring { Batch, End, OpenBlock, Rank, Reader, Record, Records, records_of }

pub type CachePages = cache.Capacity

pub type Journal {
  saved: Checkpoint,
  entries: Index,
  head: Position,
  reader: Reader,
  open: OpenBlock? = none,

  // A crash may have left most of a batch at the head, which a torn write there could complete. A
  // new checkpoint disowns it.
  may_have_remains: Bool = false,

  // Whether a mount found just one copy of the last batch, and no checkpoint has followed.
  is_fragile: Bool = false,

  // The last commit that the mount found after the checkpoint.
  found_last: Rank? = none,

  // Pages are changed where they are, so a draft is pinned in the cache until it's committed.
  pages: Cache,
  drafts: List<Draft> = [],
  freed: Set<u32> = Set(),
  records: List<u8> = [],  // Those of the batch that's being committed.

  // Whether there are writes outside the batch that have to be flushed before it.
  has_direct_writes: Bool = false,

  // The pages that have been written home since the last flush, and so still have their chains.
  homeward: List<u32> = [],

  // The pages that recovery has yet to deal with. The oldest chains are last, and go first. They're
  // only listed when the index is about to change, so that the first file doesn't wait for that.
  backlog: Set<u32> = Set(),
  is_backlog_listed: Bool = false,
  replayed: Size = 0,
  skipped: Size = 0,
  damaged: Size = 0,
}
  // A page that's being changed stays in its frame until it's committed, and is in the batch.
  claim are_pinned(@drafts, @pages)

  // Writes outside the batch are never taken to be durable without a flush.
  claim every method except [change] {
    if old @has_direct_writes { @has_direct_writes or disk.flush returned _ }
  }

  // A page is only listed as homeward once it has been written there.
  claim every method except [change] { is_sent(@homeward, old @homeward) }

  claim every method except [change] {
    (if (old @saved).has_both_headers() { @saved.has_both_headers() })
      and if (old self).is_sturdy() { @is_sturdy() }
  }

  claim every method except [change] {
    if old @is_fragile { @is_fragile or Checkpoint.save returned _ }
  }

  // A write or a flush that fails is never passed over.
  claim every method except [change] {
    if succeeds { disk.has_no_failure() }
  }

// Whether damage to no one header or journal block could silently undo what has been committed.
fn Journal.is_sturdy(self) -> Bool { @saved.has_both_headers() and not @is_fragile }

spec fn are_pinned(drafts: [Draft], pages: Cache) -> Bool {
  (every draft in drafts {
    pages.frame_of(draft.block) == draft.frame and pages.is_pinned(draft.block)
  })
    and (every j in 0..drafts.size {
      every i in 0..j { drafts[i].block != drafts[j].block }
    })
    and every block: u32 {
      if pages.is_pinned(block) {
        any draft in drafts { draft.block == block }
      }
    }
}

spec fn is_sent(homeward: [u32], before: [u32]) -> Bool {
  every block in homeward { before.has(block) or disk.write(first: block) returned _ }
}

pub fn Journal.cache_pages(self) -> CachePages { @pages.capacity }
pub fn Journal.layout(self) -> Layout { @saved.layout }

fn Journal.flush_direct_writes(edit self) {
  if @has_direct_writes { @flush() }
}

// Makes every write so far durable, and drops the chains of the pages that have gone home.
fn Journal.flush(edit self) {
  // A chain is only dropped once the page that it rebuilds is safely in its home block.
  claim before Index.forget(_, block) { disk.flush returned _ and (old @homeward).has(block) }
  claim every block: u32 {
    (old @homeward).has(block) or @entries.chains.get(block) == (old @entries).chains.get(block)
  }

  claim every block: u32 {
    (old @entries).chains.has(block) or not @entries.chains.has(block)
  }

  claim if succeeds { @homeward.is_empty() } else { @homeward == old @homeward }
  claim disk.write never called
  claim if succeeds { disk.flush returned _ and not @has_direct_writes }

  disk.flush()
  @has_direct_writes = false
  while @homeward.pop() is some(block) {
    invariant @homeward.is_prefix_of(old @homeward)

    @entries.forget(block)
    if @backlog.swap_remove(block) { @replayed += 1 }
  }
}

fn Journal.send_home(edit self, block: u32, frame: u32) {
  claim if fails { @homeward == old @homeward } else { disk.write(first: block) returned _ }
  claim before disk.write(_, bytes) {
    (old @pages).page_in(frame) is some(sent) and bytes == sent.bytes
  }

  disk.write(block, @pages.page(frame).bytes)
  @homeward.push(block)
}

fn Journal.close_open_block(edit self) {
  if @open.take() is some(open) and open.close(@saved) { @has_direct_writes = true }
}

// Nothing is built on a checkpoint or a batch that a mount found in just one place.
fn Journal.make_sturdy(edit self) {
  claim if succeeds { @is_sturdy() and disk.is_flushed() }

  if not @is_sturdy() { @save() }
}

fn Journal.save(edit self, needs_base: Bool = false) {
  @close_open_block()
  @saved.save(edit @entries, @head, needs_base)
  @has_direct_writes = false
  @may_have_remains = false
  @is_fragile = false
}
