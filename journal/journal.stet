// Keeps pages, and commits changes to them atomically, a batch at a time.
//
// A committed change stays in the journal until its page is written to its home block. Until then
// the page is rebuilt from its chain whenever it isn't in the cache. That's the same before a crash
// and after one, so a mount has nothing to replay.

import lru { Lru }
import ../device { Device, block_size }
import ../problem { Problem }
import ./checkpoint { Checkpoint }
import ./disk
import ./index { Index, Position }
import ./layout { Layout, header_count, window_blocks }
import ./page
import ./ring { Batch, Reader, Record }

// A full journal is given up to this many blocks more than it needs, to save on checkpoints.
const spare_blocks = 64

// Recovery saves its progress each time that it has replayed this many pages.
const pages_per_checkpoint = 256

pub type CachePages = Int where 1 <= it <= 1 << 30

// A page that has changed since the last commit.
type Draft { bytes: List<u8>, is_new: Bool }

// What has become of the pages that had changes outstanding at the mount.
pub data Progress {
  waiting: Size,
  replayed: Size,  // These are up to date in their home blocks.
  skipped: Size,   // These were freed before their turn came.
}

pub type Journal {
  saved: Checkpoint,
  entries: Index,
  head: Position,
  reader: Reader,

  // The cache has only what's committed.
  cache: Lru<u32, List<u8>>,
  drafts: Map<u32, Draft> = Map(),
  freed: Set<u32> = Set(),

  // Whether there are writes outside the journal that have to be flushed before the next batch.
  has_direct_writes: Bool = false,

  // The pages that recovery has yet to deal with. The oldest chains are last, and go first.
  backlog: Set<u32> = Set(),
  replayed: Size = 0,
  skipped: Size = 0,
}

// Wipes the disk's journal. The disk can't be mounted until the first commit.
pub fn format(shape: Layout, cache_pages: CachePages) -> Journal {
  zeros = List.filled(256 * block_size, u8(0))
  disk.write(0, zeros[..header_count * block_size])
  disk.flush()

  // A batch of an earlier volume could otherwise pass for one of this volume's.
  for block in shape.journal_start()..shape.data_start() by 256 {
    disk.write(block, zeros.first_items((shape.data_start() - block) * block_size))
  }

  Journal {
    saved: Checkpoint.new(shape),
    entries: Index.new(),
    head: 0,
    reader: Reader.new(shape),
    cache: Lru.new(cache_pages, 0),
  }
}

// Reads the saved index, and adds the few batches that came after it.
pub fn mount(cache_pages: CachePages) -> Journal {
  claim Device.write never called

  // A program that was killed may have left writes that a power cut could still take back.
  disk.flush()
  (saved, loaded) = checkpoint.load()
  var entries = loaded, reader = Reader.new(saved.layout)
  head = reader.scan(saved, (position, record) => {
    if not entries.add(record.block, record.kind, position) {
      fail Problem.damaged(saved.layout.block_at(position))
    }
  })

  var starts = entries.chains.map((block, chain) => (block, chain.positions[0]))
  starts.sort_by_int(((_, start)) => -start)
  backlog = Set.of(starts.map(((block, _)) => block))
  Journal { saved, entries, head, reader, cache: Lru.new(cache_pages, 0), backlog }
}

pub fn Journal.layout(self) -> Layout { @saved.layout }

// Returns how many pages have changed since the last commit.
pub fn Journal.draft_count(self) -> Size { @drafts.size }

// Shows `look` a page with every change so far, after replaying its chain if need be.
pub fn Journal.view<R: Owned>(edit self, block: u32, look: fn([u8]) -> R) -> R {
  if @drafts.get(block) is some(draft) { return look(draft.bytes) }
  slot = @fetch(block)
  look(@cache.value(slot))
}

// Returns a page to change. Only its first `page.body_size` bytes may be used.
pub fn Journal.change(edit self, block: u32) -> edit [u8] fails Problem {
  if not @drafts.has(block) {
    slot = @fetch(block)
    @drafts[block] = Draft { bytes: @cache.value(slot), is_new: false }
  }

  @drafts[block].bytes[..]
}

// Makes an unused block a page of zeros.
pub fn Journal.create(edit self, block: u32) {
  require @is_unused(block)

  @drafts[block] = Draft { bytes: copy page.zeros[..], is_new: true }
}

// Gives up a page. Its block can't be reused until the next commit, as a crash could bring it back.
pub fn Journal.free(edit self, block: u32) {
  is_new = @drafts.swap_remove(block)?.is_new else false
  if not is_new { @freed.add(block) }
}

// Writes a file's contents straight to unused blocks. They're durable by the next commit.
pub fn Journal.write_contents(edit self, first: u32, bytes: [u8]) {
  require bytes.size % block_size == 0
  require every i in 0..bytes.size / block_size { @is_unused(u32(first + i)) }

  @has_direct_writes = true
  disk.write(first, bytes)
}

fn Journal.is_unused(self, block: u32) -> Bool {
  @layout().is_data(block)
    and not (@entries.chains.has(block) or @drafts.has(block) or @freed.has(block))
}

// Makes every change so far durable. After a failure, the journal has to be mounted again.
pub fn Journal.commit(edit self) {
  // No record takes more than a block, and the frees take one between them.
  @make_room(@drafts.count((_, draft) => not draft.is_new) + Int(not @freed.is_empty()))

  var batch = Batch.new()
  for (block, draft) in take replace(edit @drafts, Map()).into_list() {
    @commit_page(block, draft, edit batch)
  }

  // Every free is recorded, even if its page has no chain here. The saved index may still have
  // one, which would be replayed onto whatever the block is used for next.
  are_frees_listed = @freed.size <= ring.frees_per_block
  for block in replace(edit @freed, Set()) {
    record = Record { block, kind: :freed, patch: [] }
    if are_frees_listed { batch.add(record) }
    @note(record, @head)
    @cache.remove(block)
    if @backlog.swap_remove(block) { @skipped += 1 }
  }

  // A mount reads only a window of the journal. If that can't tell it all of this batch, then it's
  // a new checkpoint that commits the batch.
  end = @head + batch.block_count()
  is_findable = are_frees_listed and end <= @saved.head + window_blocks and @saved.generation > 0
  if replace(edit @has_direct_writes, false) { disk.flush() }
  if end > @head {
    ring.write(@saved, @head, batch, is_findable)
    @head = end
    if is_findable { disk.flush() }
  }

  if not is_findable { @saved.save(edit @entries, @head) }
}

fn Journal.commit_page(edit self, block: u32, take draft: Draft, edit batch: Batch) {
  var bytes = take draft.bytes
  page.seal(edit bytes, block)
  if draft.is_new {
    // Nothing on the disk refers to it yet, so it needs no record.
    disk.write(block, bytes)
    @has_direct_writes = true
  } else {
    kind = @entries.next_kind(block)
    slot = @fetch(block)
    before = @cache.value(slot)
    if bytes == before { return }
    var patch = List<u8>()
    page.put_patch(edit patch, if kind == :image { page.zeros[..] } else { before[..] }, bytes)
    record = Record { block, kind, patch }
    batch.add(record)
    @note(record, @head + batch.block_count() - 1)
  }

  _ = @cache.put(block, bytes, 0)
}

fn Journal.note(edit self, record: Record, position: Position) {
  if not @entries.add(record.block, record.kind, position) { panic("the index chose this kind") }
}

pub fn Journal.progress(self) -> Progress {
  Progress { waiting: @backlog.size, replayed: @replayed, skipped: @skipped }
}

// Writes up to `max_pages` pages of the backlog to their home blocks.
pub fn Journal.recover(edit self, max_pages: Size) {
  count = min(max_pages, @backlog.size)
  if count == 0 { return }
  is_due = @replayed % pages_per_checkpoint + count >= pages_per_checkpoint
  @write_home(List.filled_by(count, i => @backlog.key_at(@backlog.size - 1 - i)))
  if is_due or @backlog.is_empty() { @release() }
}

// Replays just the chains that hold the oldest part of the journal, if that part is needed.
fn Journal.make_room(edit self, needed: Size) {
  capacity = @layout().journal_blocks
  if needed > capacity { panic("a batch is kept smaller than the journal") }
  if @head + needed <= @saved.tail + capacity { return }
  limit = @head + needed - capacity + min(spare_blocks, capacity / 8)
  @write_home(@entries.blocks_before(limit))
  @release()
}

fn Journal.write_home(edit self, take blocks: List<u32>) {
  // A chain is only dropped once the page that it rebuilds is safely in its home block.
  claim before Index.forget(_, _) { disk.flush returned _ }
  claim before disk.write(_, _) { disk.flush never called }

  blocks.sort()
  for block in blocks {
    // This goes around the cache, so as not to push out the pages that are in use.
    match @cache.peek_index(block) {
      some(slot) => disk.write(block, @cache.value(slot))
      none => disk.write(block, @replay(block))
    }
  }

  disk.flush()
  for block in blocks {
    @entries.forget(block)
    if @backlog.swap_remove(block) { @replayed += 1 }
  }
}

fn Journal.release(edit self) {
  @entries.release(@head)
  @saved.save(edit @entries, @head)
}

// Returns where the committed page is in the cache.
fn Journal.fetch(edit self, block: u32) -> Int {
  if @cache.find_index(block) is some(slot) { return slot }
  _ = @cache.put(block, @replay(block), 0)
  @cache.peek_index(block) else panic("a cache has room for the page that was just put in it")
}

// Rebuilds a committed page from the disk.
fn Journal.replay(edit self, block: u32) -> List<u8> {
  if not @layout().is_data(block) { fail Problem.damaged(block) }
  var bytes = copy page.zeros[..]
  match @entries.chains.get(block) {
    none => disk.read(block, edit bytes)
    some(chain) => {
      if not chain.from_zeros { disk.read(block, edit bytes) }
      for position in chain.positions { @reader.replay(position, block, edit bytes) }
    }
  }

  if not page.is_sealed(bytes, block) { fail Problem.damaged(block) }
  bytes
}
