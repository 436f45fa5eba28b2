// Keeps pages, and commits changes to them atomically, a batch at a time.
//
// A committed change stays in the journal until its page is written to its home block. Until then
// the page is rebuilt from its chain whenever it isn't in the cache. That's the same before a crash
// and after one, so a mount has nothing to replay.

part examine, proofs/journal

import ../device { Device, block_size }
import ../problem { Problem }
import ./cache { Cache }
import ./checkpoint { Checkpoint }
import ./disk
import ./index { Chain, Index, Kind, Position }
import ./layout { Layout, header_count, spare_count, window_blocks }
import ./page { Page, PageBytes }
import ./ring { Batch, End, OpenBlock, Rank, Reader, Record, Records, records_of }

// A full journal is given up to this many blocks more than it needs, to save on checkpoints.
const extra_blocks = 64

// These are kept free after a batch: the spares, and one that a mount may move the last block to.
const reserved_blocks = spare_count + 1

// A commit writes a page home once its chain is this long. That keeps replays short, and spares the
// journal the image that a full chain would need.
const long_chain = 4

// Recovery saves its progress each time that it has replayed this many pages.
const pages_per_checkpoint = 256

pub type CachePages = cache.Capacity

// A page that has changed since the last commit.
data Draft { block: u32, frame: u32, is_new: Bool }

// What has become of the pages that had changes outstanding at the mount.
pub data Progress {
  waiting: Size,
  replayed: Size,     // These are up to date in their home blocks.
  skipped: Size,      // These were freed before their turn came.
  damaged: Size = 0,  // These couldn't be rebuilt, and the calls that need them fail.
}

pub type Journal {
  saved: Checkpoint,
  entries: Index,
  head: Position,
  reader: Reader,
  open: OpenBlock? = none,

  // A crash may have left most of a batch at the head, which a torn write there could complete. A
  // new checkpoint disowns it.
  may_have_remains: Bool = false,

  // Whether a mount found just one copy of the last batch, and no checkpoint has followed.
  is_fragile: Bool = false,

  // The last commit that the mount found after the checkpoint.
  found_last: Rank? = none,

  // Pages are changed where they are, so a draft is pinned in the cache until it's committed.
  pages: Cache,
  drafts: List<Draft> = [],
  freed: Set<u32> = Set(),
  records: List<u8> = [],  // Those of the batch that's being committed.

  // Whether there are writes outside the batch that have to be flushed before it.
  has_direct_writes: Bool = false,

  // The pages that have been written home since the last flush, and so still have their chains.
  homeward: List<u32> = [],

  // The pages that recovery has yet to deal with. The oldest chains are last, and go first. They're
  // only listed when the index is about to change, so that the first file doesn't wait for that.
  backlog: Set<u32> = Set(),
  is_backlog_listed: Bool = false,
  replayed: Size = 0,
  skipped: Size = 0,
  damaged: Size = 0,
}
  // A page that's being changed stays in its frame until it's committed, and is in the batch.
  claim are_pinned(@drafts, @pages)

  // Writes outside the batch are never taken to be durable without a flush.
  claim every method except [change] {
    if old @has_direct_writes { @has_direct_writes or disk.flush returned _ }
  }

  // A page is only listed as homeward once it has been written there.
  claim every method except [change] { is_sent(@homeward, old @homeward) }

  claim every method except [change] {
    (if (old @saved).has_both_headers() { @saved.has_both_headers() })
      and if (old self).is_sturdy() { @is_sturdy() }
  }

  claim every method except [change] {
    if old @is_fragile { @is_fragile or Checkpoint.save returned _ }
  }

  // A write or a flush that fails is never passed over.
  claim every method except [change] {
    if succeeds { disk.has_no_failure() }
  }

// Whether damage to no one header or journal block could silently undo what has been committed.
fn Journal.is_sturdy(self) -> Bool { @saved.has_both_headers() and not @is_fragile }

spec fn are_pinned(drafts: [Draft], pages: Cache) -> Bool {
  (every draft in drafts {
    pages.frame_of(draft.block) == draft.frame and pages.is_pinned(draft.block)
  })
    and (every j in 0..drafts.size {
      every i in 0..j { drafts[i].block != drafts[j].block }
    })
    and every block: u32 {
      if pages.is_pinned(block) {
        any draft in drafts { draft.block == block }
      }
    }
}

spec fn is_sent(homeward: [u32], before: [u32]) -> Bool {
  every block in homeward { before.has(block) or disk.write(first: block) returned _ }
}

// Wipes the disk's journal. The disk can't be mounted until the first commit.
pub fn format(shape: Layout, cache_pages: CachePages) -> Journal {
  zeros = List.filled(256 * block_size, u8(0))
  disk.write(0, zeros[..header_count * block_size])
  disk.flush()

  // A batch of an earlier volume could otherwise pass for one of this volume's.
  for block in shape.journal_start()..shape.data_start() by 256 {
    disk.write(block, zeros.first_items((shape.data_start() - block) * block_size))
  }

  Journal {
    saved: Checkpoint.new(shape),
    entries: Index.new(),
    head: 0,
    reader: Reader.new(shape),
    pages: Cache.new(cache_pages),
  }
}

// Reads the saved index, and adds the few batches that came after it.
pub fn mount(cache_pages: CachePages) -> Journal {
  claim Device.write never called

  // It reads the checkpoint and the window after it, and replays nothing.
  claim never uses disk.read except [checkpoint.load, Reader.scan]
  claim checkpoint.load.calls.size <= 1 and Reader.scan.calls.size <= 1
  claim before checkpoint.load { disk.flush returned _ }
  claim if succeeds { result.may_have_remains }

  // A program that was killed may have left writes that a power cut could still take back.
  disk.flush()
  read_journal(cache_pages)
}

fn read_journal(cache_pages: CachePages) -> Journal {
  (saved, loaded) = checkpoint.load()
  var entries = loaded, reader = Reader.new(saved.layout)
  End { head, open, is_fragile, last } = reader.scan(saved, (position, record) => {
    if not entries.add(record.block, record.kind, position) {
      fail Problem.damaged(saved.layout.block_at(position))
    }
  })

  Journal {
    saved,
    entries,
    head,
    reader,
    open,
    is_fragile,
    found_last: last,
    may_have_remains: true,
    pages: Cache.new(cache_pages),
  }
}

pub fn Journal.cache_pages(self) -> CachePages { @pages.capacity }
pub fn Journal.layout(self) -> Layout { @saved.layout }

// Returns how many pages have changed since the last commit.
pub fn Journal.draft_count(self) -> Size { @drafts.size }

pub fn Journal.drafted_blocks(self) -> List<u32> { @drafts.map(draft => draft.block) }

// Shows `look` a page with every change so far, after replaying its chain if need be.
pub inline fn Journal.view<R: Owned>(edit self, block: u32, look: fn(PageBytes) -> R) -> R {
  frame = @fetch(block)
  look(@pages.page(frame).bytes)
}

// Shows `look` the page that's in a frame now, and its block. It may not be the one that was there.
pub inline fn Journal.view_frame<R: Owned>(
  edit self,
  frame: u32,
  look: fn(u32, PageBytes) -> R?,
) -> R? {
  block = try @pages.use_frame(frame)
  look(block, @pages.page(frame).bytes)
}

// Returns a page to change. Only its first `page.body_size` bytes may be used.
pub fn Journal.change(edit self, block: u32) -> edit Page fails Problem {
  frame = @draft(block)
  @pages.page(frame)
}

// Makes a page part of the batch, and returns its frame.
inline fn Journal.draft(edit self, block: u32) -> u32 {
  claim if succeeds { @pages.frame_of(block) == result and @pages.is_pinned(block) }

  frame = @fetch(block)
  if @pages.pin(frame) { @drafts.push(Draft { block, frame, is_new: false }) }
  frame
}

// Makes an unused block a page of zeros.
pub fn Journal.create(edit self, block: u32) {
  require @is_unused(block)

  frame = @pages.admit(block)
  @pages.page(frame).reset().fill(0)
  @pages.pin(frame)
  @drafts.push(Draft { block, frame, is_new: true })
}

// Replaces all of a page without reading it, so it may be a damaged one.
pub fn Journal.overwrite(edit self, block: u32, body: [u8]) {
  require body.size == page.body_size

  frame = @pages.peek(block) else @pages.admit(block)
  if @pages.pin(frame) { @drafts.push(Draft { block, frame, is_new: false }) }
  edit replaced = @pages.page(frame)
  replaced.reset().fill(0)

  // With every word changed, it's journaled as an image.
  replaced.span(0, page.body_size).copy_from(body)
}

// Gives up a page. Its block can't be reused until the next commit, as a crash could bring it back.
pub fn Journal.free(edit self, block: u32) {
  claim @pages.frame_of(block) is none and @freed.has_all(old @freed)
  claim @freed.has(block) or any draft in old @drafts { draft.block == block and draft.is_new }

  @pages.remove(block)
  draft = @drafts.find_last_where(each => each.block == block).map(i => @drafts.swap_remove(i))
  if not (draft?.is_new else false) { @freed.add(block) }
}

// Writes a file's contents straight to blocks that aren't pages. They're durable by the next
// commit.
pub fn Journal.write_contents(edit self, first: u32, bytes: [u8]) {
  require bytes.size % block_size == 0
  require every i in 0..bytes.size / block_size { @is_unused(u32(first + i)) }
  claim if succeeds { disk.write(first, bytes) returned _ and @has_direct_writes }
  claim if succeeds { @is_sturdy() }

  @make_sturdy()
  @has_direct_writes = true
  disk.write(first, bytes)
}

fn Journal.is_unused(self, block: u32) -> Bool {
  @layout().is_data(block)
    and not (@entries.chains.has(block) or @pages.peek(block) is not none or @freed.has(block))
}

// Whether a flush has followed each batch that has been written.
spec fn is_batch_flushed() -> Bool {
  are_new_blocks_flushed() and after OpenBlock.extend(_, _, _) returned _ { disk.flush returned _ }
}

spec fn are_new_blocks_flushed() -> Bool {
  (after ring.write(_, _, _, _) returned _ { disk.flush returned _ })
    and after OpenBlock.start(_, _, _, _) returned _ { disk.flush returned _ }
}

// Whether all that a batch relies on is on the disk: contents, new pages and earlier blocks.
spec fn is_ready_for_batch(had_direct_writes: Bool) -> Bool {
  disk.is_flushed() and (not had_direct_writes or disk.flush returned _)
}

spec fn is_indexed(entries: Index, drafts: [Draft], freed: Set<u32>) -> Bool {
  (every block in freed { not entries.chains.has(block) }) and every draft in drafts {
    draft.is_new or freed.has(draft.block) or entries.chains.has(draft.block)
  }
}

spec fn Journal.has_committed(self, block: u32, frame: u32) -> Bool {
  @pages.frame_of(block) == frame and not @pages.is_pinned(block)
}

// Whether the pages that have gone home are unchanged since, so that it's safe to drop their
// chains.
spec fn Journal.is_homeward_current(self) -> Bool {
  every block in @homeward { not @pages.is_pinned(block) }
}

// Makes every change so far durable. After a failure, the journal has to be mounted again.
pub fn Journal.commit(edit self) {
  // Every earlier write is on the disk before the block that commits the batch, in either way.
  claim before OpenBlock.start(_, _, _, _) { is_ready_for_batch(old @has_direct_writes) }
  claim before OpenBlock.extend(_, _, _) { is_ready_for_batch(old @has_direct_writes) }

  // The batch is on the disk before any of its pages goes home, and before the call returns. So the
  // open block's latest version is durable whenever the next one is written.
  claim before Journal.send_home(_, _, _) { is_batch_flushed() }
  claim before OpenBlock.close(_, _) { is_batch_flushed() }
  claim if succeeds { is_batch_flushed() and not @has_direct_writes }

  // A page that has gone home and changed since loses its old chain before the batch is noted. Its
  // new change would otherwise be dropped with that chain.
  claim before Journal.extend_open_block(journal) { journal.is_homeward_current() }
  claim before Journal.write_batch(journal) { journal.is_homeward_current() }

  // Damage to one header, or to a batch that a mount found, can't undo it. That's so even if it had
  // nothing to write.
  claim if succeeds { @is_sturdy() }

  // No freed page has a chain left to replay, and every changed one has a chain.
  claim if succeeds { is_indexed(@entries, old @drafts, old @freed) }
  claim if succeeds { @drafts.is_empty() and @freed.is_empty() }

  @prepare_batch()
  if @extend_open_block() { @flush() } else { @write_batch() }
  @finish_batch()
}

fn Journal.prepare_batch(edit self) {
  claim if succeeds {
    @has_direct_writes or is_ready_for_batch(old @has_direct_writes)
  }

  claim if succeeds { @is_homeward_current() and @is_sturdy() }

  @make_sturdy()
  @list_backlog()

  // No record takes more than a block, and the frees take one between them.
  @make_room(@drafts.count(draft => not draft.is_new) + Int(not @freed.is_empty()))

  for i in 0..@drafts.size {
    invariant @has_direct_writes or is_ready_for_batch(old @has_direct_writes)

    @seal(@drafts[i])
  }

  // A page that has gone home has to lose its old chain before it can start a new one.
  if @homeward.any(block => @pages.peek_unpinned(block) is none) { @flush() }
}

fn Journal.finish_batch(edit self) {
  claim if succeeds { @drafts.is_empty() and @freed.is_empty() }
  claim before Journal.send_home(journal, block, frame) { journal.has_committed(block, frame) }

  while @drafts.pop() is some(draft) {
    invariant disk.has_no_failure() and is_sent(@homeward, old @homeward)
    invariant are_pinned(@drafts, @pages)

    @pages.page(draft.frame).forget_changes()
    @pages.unpin(draft.frame)
    if @entries.chain_size(draft.block) >= long_chain { @send_home(draft.block, draft.frame) }
  }

  if @freed.is_empty() { return }
  for block in replace(edit @freed, Set()) {
    if @backlog.swap_remove(block) { @skipped += 1 }
  }
}

fn Journal.seal(edit self, draft: Draft) {
  edit changed = @pages.page(draft.frame)
  changed.seal(draft.block)
  if draft.is_new {
    // Nothing on the disk refers to it yet, so it needs no record.
    disk.write(draft.block, changed.bytes)
    @has_direct_writes = true
  }
}

// Whether a record has the changes of this draft's page.
spec fn is_recorded(draft: Draft, records: [Record], pages: Cache) -> Bool {
  any record in records {
    record.block == draft.block
      and record.kind != :freed
      and pages.page_in(draft.frame) is some(changed)
      and changed.is_described_by(record.patch, record.kind == :image)
  }
}

spec fn is_listed(block: u32, records: [Record]) -> Bool {
  any record in records { record.block == block and record.kind == :freed }
}

// Encodes the batch for the journal from `position` on. Returns false if it's over `max_size`.
fn Journal.encode(
  edit self,
  position: Position,
  max_size: Int = Int.max_value(),
) -> ignorable Bool {
  claim ring.is_whole(@records)
    and is_orderly(records_of(@records), @freed)
    and are_drafted(records_of(@records), @pages)
  claim result == (@records.size <= max_size)
  claim if result {
    every draft in @drafts {
      draft.is_new or is_recorded(draft, records_of(@records), @pages)
    }
  }

  claim if result and @are_frees_listed() {
    every block in @freed { is_listed(block, records_of(@records)) }
  }

  @records.clear()
  for i, draft in @drafts {
    invariant ring.is_whole(@records)
    invariant every record in records_of(@records) {
      record.kind != :freed and @pages.is_pinned(record.block)
    }

    invariant every done in @drafts[..i] {
      done.is_new or is_recorded(done, records_of(@records), @pages)
    }

    if draft.is_new { continue }
    changed = @pages.page(draft.frame)
    kind = if changed.is_rewritten() {
      Kind.image
    } else {
      @entries.next_kind(draft.block, position)
    }

    ring.put_change(edit @records, draft.block, kind, changed)
    if @records.size > max_size { return false }
  }

  // Every free is recorded, even if its page has no chain here. The saved index may still have
  // one, which would be replayed onto whatever the block is used for next.
  if @are_frees_listed() {
    for block in @freed {
      invariant ring.is_whole(@records)
        and is_orderly(records_of(@records), @freed)
        and are_drafted(records_of(@records), @pages)
      invariant every draft in @drafts {
        draft.is_new or is_recorded(draft, records_of(@records), @pages)
      }

      invariant every done in @freed { _rest.has(done) or is_listed(done, records_of(@records)) }

      ring.put_free(edit @records, block)
    }
  }

  @records.size <= max_size
}

fn Journal.are_frees_listed(self) -> Bool { @freed.size <= ring.frees_per_block }

// Writes the batch in the journal's last block, unless it doesn't fit there.
fn Journal.extend_open_block(edit self) -> Bool {
  claim if (old self).is_homeward_current() { @is_homeward_current() }
  claim if succeeds and result {
    is_indexed(@entries, @drafts, @freed) and not @has_direct_writes
  }

  claim if succeeds and not result {
    OpenBlock.extend never called and @has_direct_writes == old @has_direct_writes
  }

  claim if succeeds and not result { disk.write never called }
  claim before OpenBlock.extend(_, _, _) { is_ready_for_batch(old @has_direct_writes) }

  // A block that a mount found takes no more batches.
  if @may_have_remains { return false }
  room = @open?.room() else return false
  position = @open?.position else return false
  if not @are_frees_listed() or not @encode(position, room) or @records.is_empty() { return false }
  @flush_direct_writes()
  if edit @open is some(open) { open.extend(@saved, @records) }
  note_all(edit @entries, @records, position, proof_only(@freed))
  true
}

fn note_all(edit entries: Index, records: [u8], position: Position, freed: ProofOnly<Set<u32>>) {
  spec all = records_of(records)
  claim if is_orderly(all, freed) { has_noted(entries, all, freed) }

  var rest = Records { bytes: records }
  spec var seen = 0
  while rest.next() is some(record) {
    invariant 0 <= seen <= all.size and records_of(rest.bytes) == all[seen..]
    invariant if is_orderly(all, freed) { has_noted(entries, all[..seen], freed) }

    note(edit entries, record.block, record.kind, position)
    spec seen += 1
  }
}

// Commits the batch in new blocks.
fn Journal.write_batch(edit self) {
  claim if succeeds {
    is_indexed(@entries, @drafts, @freed) and not @has_direct_writes
  }

  claim if succeeds { are_new_blocks_flushed() }
  claim before OpenBlock.start(_, _, _, _) { is_ready_for_batch(old @has_direct_writes) }

  // A mount will find the batch: its last block is inside the window, or else a checkpoint follows.
  claim before OpenBlock.start(saved, head, batch, _) {
    head == old @head and head + batch.block_count() <= saved.head + window_blocks
  }

  claim before ring.write(_, head, _, _) { head == old @head }
  claim if succeeds {
    after ring.write(_, _, _, _) returned _ {
      OpenBlock.start returned _ or Checkpoint.save returned _
    }
  }

  // It can't complete what a crash left there, or take the place of the open block's copy.
  claim before ring.write(_, _, _, _) { not old @may_have_remains or Checkpoint.save returned _ }
  claim before OpenBlock.start(_, _, _, taken) {
    (not old @may_have_remains or Checkpoint.save returned _)
      and (old @open is none or (OpenBlock.close returned _ and (old @open)?.spare == taken))
  }

  @encode(@head)
  (batch, positions) = pack(@records, @head)

  // A mount reads only a window of the journal. If no window could tell it all of this batch, then
  // it's a new checkpoint that commits it.
  count = batch.block_count()
  is_findable = @are_frees_listed() and count <= window_blocks and @saved.generation > 0
  if count == 0 { @flush_direct_writes() } else { @write_blocks(batch, is_findable) }

  spec all = records_of(@records)
  for i, (block, kind, position) in positions {
    invariant has_noted(@entries, all[..i], @freed)

    prove all[i].block == block and all[i].kind == kind
    note(edit @entries, block, kind, position)
  }

  if not is_findable {
    for block in @freed {
      invariant every done in @freed { _rest.has(done) or not @entries.chains.has(done) }
      invariant has_noted(@entries, all, @freed)

      note(edit @entries, block, :freed, @head)
    }

    @save()
  }
}

// Writes a batch at the head. If a mount is to find it, then its last block commits it.
fn Journal.write_blocks(edit self, take batch: Batch, is_findable: Bool) {
  require batch.block_count() > 0

  taken = @open?.spare else 0
  @close_open_block()
  if @may_have_remains { @save() }

  // These blocks share a flush with the contents and the new pages.
  count = batch.block_count()
  if count > Int(is_findable) {
    @has_direct_writes = true
    ring.write(@saved, @head, edit batch, count - Int(is_findable))
  }

  if is_findable {
    if @head + count > @saved.head + window_blocks { @save() }
    @flush_direct_writes()
    open = OpenBlock.start(@saved, @head, batch, taken)
    @flush()
    @open = open
  }

  @head += count
}

// Puts records in the journal blocks from `head` on, and says where each one went.
fn pack(records: [u8], head: Position) -> (Batch, List<(u32, Kind, Position)>) {
  spec all = records_of(records)
  claim result.1.size == all.size
  claim every i, place in result.1 { place.0 == all[i].block and place.1 == all[i].kind }

  var batch = Batch.new()
  var positions = List<(u32, Kind, Position)>()
  var rest = Records { bytes: records }
  while rest.next() is some(record) {
    invariant positions.size <= all.size and records_of(rest.bytes) == all[positions.size..]
    invariant every i, place in positions { place.0 == all[i].block and place.1 == all[i].kind }

    prove all[positions.size] == record
    batch.add(record)
    positions.push((record.block, record.kind, head + batch.block_count() - 1))
  }

  (batch, positions)
}

fn Journal.flush_direct_writes(edit self) {
  if @has_direct_writes { @flush() }
}

// Makes every write so far durable, and drops the chains of the pages that have gone home.
fn Journal.flush(edit self) {
  // A chain is only dropped once the page that it rebuilds is safely in its home block.
  claim before Index.forget(_, block) { disk.flush returned _ and (old @homeward).has(block) }
  claim every block: u32 {
    (old @homeward).has(block) or @entries.chains.get(block) == (old @entries).chains.get(block)
  }

  claim every block: u32 {
    (old @entries).chains.has(block) or not @entries.chains.has(block)
  }

  claim if succeeds { @homeward.is_empty() } else { @homeward == old @homeward }
  claim disk.write never called
  claim if succeeds { disk.flush returned _ and not @has_direct_writes }

  disk.flush()
  @has_direct_writes = false
  while @homeward.pop() is some(block) {
    invariant @homeward.is_prefix_of(old @homeward)

    @entries.forget(block)
    if @backlog.swap_remove(block) { @replayed += 1 }
  }
}

fn Journal.send_home(edit self, block: u32, frame: u32) {
  claim if fails { @homeward == old @homeward } else { disk.write(first: block) returned _ }
  claim before disk.write(_, bytes) {
    (old @pages).page_in(frame) is some(sent) and bytes == sent.bytes
  }

  disk.write(block, @pages.page(frame).bytes)
  @homeward.push(block)
}

fn Journal.close_open_block(edit self) {
  if @open.take() is some(open) and open.close(@saved) { @has_direct_writes = true }
}

// Nothing is built on a checkpoint or a batch that a mount found in just one place.
fn Journal.make_sturdy(edit self) {
  claim if succeeds { @is_sturdy() and disk.is_flushed() }

  if not @is_sturdy() { @save() }
}

fn Journal.save(edit self, needs_base: Bool = false) {
  @close_open_block()
  @saved.save(edit @entries, @head, needs_base)
  @has_direct_writes = false
  @may_have_remains = false
  @is_fragile = false
}

fn note(edit entries: Index, block: u32, kind: Kind, position: Position) {
  claim entries.chains.has(block) == (kind != :freed) and entries.tail == old entries.tail
  claim every other: u32 {
    other == block or entries.chains.get(other) == (old entries).chains.get(other)
  }

  if not entries.add(block, kind, position) { panic("the index chose this kind") }
}

pub fn Journal.progress(self) -> Progress {
  waiting = if @is_backlog_listed { @backlog.size } else { @entries.chains.size }
  Progress { waiting, replayed: @replayed, skipped: @skipped, damaged: @damaged }
}

fn Journal.list_backlog(edit self) {
  if replace(edit @is_backlog_listed, true) { return }
  var starts = @entries.chains.map((block, chain) => (block, chain.positions()[0]))
  starts.sort_by_int(((_, start)) => -start)
  @backlog = Set.of(starts.map(((block, _)) => block))
}

// Writes up to `max_pages` pages of the backlog to their home blocks, or gives them up.
pub fn Journal.recover(edit self, max_pages: Size) {
  @list_backlog()
  count = min(max_pages, @backlog.size)
  if count == 0 { return }
  @make_sturdy()
  is_due = (@replayed + @damaged) % pages_per_checkpoint + count >= pages_per_checkpoint
  @write_home(List.filled_by(count, i => @backlog.key_at(@backlog.size - 1 - i)))
  if is_due or @backlog.is_empty() { @release() }
}

// Replays just the chains that hold the oldest part of the journal, if that part is needed.
fn Journal.make_room(edit self, needed: Size) {
  claim if succeeds and not @has_direct_writes { is_ready_for_batch(old @has_direct_writes) }

  capacity = @layout().journal_blocks
  if needed > capacity { panic("a batch is kept smaller than the journal") }

  // A batch that's too large to leave the spares alone gets an empty journal, which needs none.
  least_tail = @head + needed + reserved_blocks - capacity
  if needed == 0 or least_tail <= @saved.tail { return }
  limit = least_tail + min(extra_blocks, capacity / 8)
  @write_home(@entries.blocks_before(limit))
  @release()
}

fn Journal.write_home(edit self, take blocks: List<u32>) {
  claim if succeeds { is_ready_for_batch(true) and @homeward.is_empty() }

  // What goes home is the committed page, and never one that's being changed.
  claim before Journal.send_home(journal, block, frame) {
    journal.has_committed(block, frame) or last Journal.replay_or_give_up(_, block) returned frame
  }

  blocks.sort()
  for block in blocks {
    // This isn't admitted to the cache, so as not to push out the pages that are in use.
    @send_home(block, @pages.peek_unpinned(block) else @replay_or_give_up(block))
  }

  @flush()
}

// Returns the frame that has what's to go home. If the page can't be rebuilt, that's one that fails
// its checksum, so that no older version can pass for it once its chain is gone.
fn Journal.replay_or_give_up(edit self, block: u32) -> u32 {
  // It's either a page that was rebuilt, or else one that no call will be shown.
  claim if succeeds {
    last Journal.replay(_, block) returned replayed
      and replayed.frame == result
      and (replayed.damage is none
        or (@pages.page_in(result) is some(sent) and not page.is_sealed(sent.bytes, block)))
  }

  // One bad read is never enough to give a page up.
  claim before Page.spoil(_, _) {
    Journal.replay.calls.size == 2
      and every Journal.replay(_, _) returned replayed { replayed.damage is not none }
  }

  var replayed = @replay(block)
  if replayed.damage is not none { replayed = @replay(block) }
  if replayed.damage is none { return replayed.frame }

  // A page that's being changed is all in memory, so its own batch can bring it back.
  if @pages.peek(block) is some(draft) {
    @pages.page(draft).mark_rewritten()
  } else if @backlog.swap_remove(block) {
    @damaged += 1
  }

  @pages.page(replayed.frame).spoil(block)
  replayed.frame
}

fn Journal.release(edit self) {
  @entries.release(@head)
  @save()
}

// Returns the frame that has a page.
pub inline fn Journal.fetch(edit self, block: u32) -> u32 {
  claim if succeeds { @pages.frame_of(block) == result }

  if @pages.peek(block) is some(frame) {
    @pages.use_frame(frame)
    return frame
  }

  @load(block)
}

// Brings a page into the cache, and returns its frame.
fn Journal.load(edit self, block: u32) -> u32 {
  claim if succeeds { @pages.frame_of(block) == result }

  // No call is shown a page that fails its checksum.
  claim before Cache.admit(pages, admitted) {
    admitted == block
      and pages.next_spare() is some(spare)
      and pages.page_in(spare) is some(loaded)
      and page.is_sealed(loaded.bytes, block)
  }

  if @replay(block).damage is some(at) { fail Problem.damaged(at) }
  @pages.admit(block)
}

// If the page in this frame isn't right, `damage` is the block that's to blame.
data Replayed { frame: u32, damage: Int? }

// Rebuilds a committed page from the disk, in the cache's spare frame.
fn Journal.replay(edit self, block: u32) -> Replayed {
  claim if succeeds { @pages.next_spare() == result.frame }
  claim every other: u32 { @pages.keeps_or_evicts(old @pages, other) }
  claim disk.write never called
  claim if succeeds and result.damage is none {
    @pages.page_in(result.frame) is some(found) and page.is_sealed(found.bytes, block)
  }

  // It's this block's own chain that's replayed.
  spec own = (old @entries).chains.get(block)
  claim if succeeds { rebuild(block: block, chain: own) returned _ }

  // It's only rebuilt a second time if a journal block is damaged.
  claim rebuild.calls.size <= 2
  claim before rebuild(_, _, _, _, _) { not rebuild returned none }

  // A page never passes without its latest record, since an older version has a checksum too.
  claim if succeeds and result.damage is none and own is some(whole) {
    last rebuild(chain: used) returned gap and used?.last() == whole.last() and gap != whole.last()
  }

  if not @layout().is_data(block) { fail Problem.damaged(block) }
  frame = @pages.spare_frame()
  edit bytes = @pages.page(frame).reset()
  chain = @entries.chains.get(block)
  Replayed { frame, damage: restore(edit bytes, block, chain, @open, edit @reader, @saved.layout) }
}

// Rebuilds a page and checks it. If it isn't right, returns the block that's to blame.
fn restore(
  edit bytes: [u8],
  block: u32,
  chain: Chain?,
  open: OpenBlock?,
  edit reader: Reader,
  shape: Layout,
) -> Int? {
  require bytes.size == block_size
  claim if succeeds and result is none { page.is_sealed(bytes, block) }
  claim if succeeds { rebuild(block: block, chain: chain) returned _ }
  claim rebuild.calls.size <= 2
  claim if succeeds and result is none and chain is some(whole) {
    last rebuild(chain: used) returned gap and used?.last() == whole.last() and gap != whole.last()
  }

  gap = rebuild(edit bytes, block, chain, open, edit reader)
    else return if page.is_sealed(bytes, block) { none } else { block }

  // Later records may set all that the damaged block did, or the home block may have that already.
  // The last of them has the checksum that tells.
  is_rebuilt = chain?.after(gap) is some(rest)
    and (page.is_sealed(bytes, block)
      or (rebuild(edit bytes, block, rest, open, edit reader) is none
        and page.is_sealed(bytes, block)))
  if is_rebuilt { none } else { shape.block_at(gap) }
}

// Applies a chain, and goes past any journal block that's damaged. Returns the last of those.
fn rebuild(
  edit bytes: [u8],
  block: u32,
  chain: Chain?,
  open: OpenBlock?,
  edit reader: Reader,
) -> Position? {
  require bytes.size == block_size
  spec positions = if chain is some(own) { own.positions() } else { [] }

  // Each journal block of the chain is applied once and in order, and no other is.
  claim before apply_at(position, target, _, _, _) {
    target == block
      and apply_at.calls.size < positions.size
      and position == positions[apply_at.calls.size]
  }

  claim if succeeds { apply_at.calls.size == positions.size }

  // They're applied to the home block, or to zeros if the chain starts with an image.
  claim before apply_at(_, _, start, _, _) {
    apply_at called
      or if chain?.from_zeros == true {
        start.all(byte => byte == 0)
      } else {
        disk.read(first: block) returned _
      }
  }

  claim disk.read.calls.size <= 1 + index.max_chain
  claim if succeeds and result is none { apply_at never failed }
  claim if succeeds and chain is some(own) and result != own.last() { last apply_at returned _ }

  var gap: Position? = none
  if chain?.from_zeros == true { bytes.fill(0) } else { disk.read(block, edit bytes) }
  if chain is some(own) {
    for i, position in own.positions() {
      invariant apply_at.calls.size == i and disk.read.calls.size <= 1 + i

      apply_at(position, block, edit bytes, open, edit reader) catch :damaged(_) { gap = position }
    }
  }

  gap
}

// The open block's latest version may not be in its own place, so that one is taken from memory.
fn apply_at(
  position: Position,
  block: u32,
  edit bytes: [u8],
  open: OpenBlock?,
  edit reader: Reader,
) {
  require bytes.size == block_size
  claim disk.read.calls.size <= 1
  claim if succeeds and open?.position == position { OpenBlock.replay(block: block) returned _ }
  claim if succeeds and open?.position != position { Reader.replay(_, position, block) returned _ }

  match open {
    some(last) if last.position == position => last.replay(block, edit bytes)
    else => reader.replay(position, block, edit bytes)
  }
}
