// A journaling file system that serves requests as soon as it's mounted after a crash.
//
// Each call that changes a volume is atomic, and is safe from a crash once `sync` has returned.
// Every call reaches the disk through the port device.Device.

pub module

import ./device { Device }
import ./files/names { Item, Slot }
import ./files/space { Space }
import ./files/tree
import ./journal/journal
import ./journal/layout { JournalBlocks, Layout }
import ./problem

pub type Problem = problem.Problem
pub type Kind = names.Kind
pub type Entry = names.Entry
pub type Progress = journal.Progress
pub type CachePages = journal.CachePages

// A page is 4 KiB.
const default_cache_pages = 16_384

// Dropping a volume is like a crash, so call `sync` first.
pub unique type Volume {
  pool: Space,

  // Stays true if a change stops partway, so that half of it is never seen or committed.
  is_changing: Bool = false,
}

// Erases the device, and makes an empty volume that fills it. Unless it's given a size, the journal
// takes 1/32 of the device, up to 1 GiB. It needs 128 blocks, and one more for each 125 MiB.
pub fn format(journal_blocks: Int? = none) fails Problem uses Device {
  block_count = u32.of(Device.block_count()) else fail Problem.bad_size
  least = space.min_journal_blocks(block_count)
  size = journal_blocks else max(least, min(Int(block_count) / 32, 1 << 18))
  shape = Layout { block_count, journal_blocks: JournalBlocks.of(size) else fail Problem.bad_size }
  if size < least or space.pool_start(shape) >= block_count { fail Problem.bad_size }
  _ = space.format(shape, 1)
}

// Reads the index and 18 other blocks. It writes nothing, and leaves all of the replay for later.
pub fn mount(cache_pages: CachePages = default_cache_pages) -> Volume fails Problem uses Device {
  Volume { pool: space.mount(cache_pages) }
}

// Does a step of the background work: brings up to `max_pages` blocks up to date on the disk. Call
// it when there's time to spare, until nothing is waiting. No call's result depends on it.
pub fn Volume.recover(edit self, max_pages: Size = 32) -> ignorable Progress fails Problem
    uses Device {
  @check_usable()
  if @progress().waiting > 0 {
    @change(0, (edit pool) => {
      // A freed page can only be skipped once a crash can't bring it back.
      pool.commit()
      pool.log.recover(max_pages)
    })
  }

  @progress()
}

pub fn Volume.progress(self) -> Progress { @pool.log.progress() }

// Makes every change so far safe from a crash.
pub fn Volume.sync(edit self) fails Problem uses Device {
  @check_usable()
  @change(0, (edit pool) => pool.commit())
}

pub fn Volume.make_folder(edit self, path: Str) fails Problem uses Device {
  slot = @vacant_slot(path)
  @change(@tree_blocks(1), (edit pool) => {
    names.link(edit pool, slot, Item { id: pool.new_id(), kind: :folder })
  })
}

// Returns a folder's entries, in the order of their names' bytes.
pub fn Volume.list(edit self, path: Str) -> List<Entry> fails Problem uses Device {
  folder = @find(path)
  if folder.kind != :folder { fail Problem.not_a_folder }
  names.entries(edit @pool, folder.id)
}

// Removes a file or an empty folder. This works even on a full disk.
pub fn Volume.remove(edit self, path: Str) fails Problem uses Device {
  slot = @find_slot(path)
  item = slot.item else fail Problem.missing
  @check_removable(item)
  @change(0, (edit pool) => names.unlink(edit pool, slot))
}

fn Volume.check_usable(self) {
  if @is_changing { fail Problem.needs_mount }
}

fn Volume.check_removable(edit self, item: Item) {
  if item.kind == :folder and not names.entries(edit @pool, item.id, 1).is_empty() {
    fail Problem.not_empty
  }
}

fn Volume.find(edit self, path: Str) -> Item {
  @check_usable()
  names.find(edit @pool, names.split(path))
}

fn Volume.find_slot(edit self, path: Str) -> Slot {
  from path

  @check_usable()
  names.find_slot(edit @pool, names.split(path))
}

fn Volume.vacant_slot(edit self, path: Str) -> Slot {
  from path

  slot = @find_slot(path)
  if slot.item is not none { fail Problem.exists }
  slot
}

// Returns the most blocks that the tree could take to add this many keys, if it grows a level too.
fn Volume.tree_blocks(edit self, keys: Size) -> Size { keys * (tree.height(edit @pool) + 2) }

// Every change goes through here. It's refused before it starts unless the blocks that it could
// need are free, so there's never anything to undo.
fn Volume.change<R: Owned>(edit self, needed: Size, work: fn(edit Space) -> R fails Problem) -> R {
  if needed > 0 and needed > @pool.free_after_commit() { fail Problem.no_space }
  is_commit_due = @pool.is_batch_full() or (needed > 0 and needed > @pool.free_now())
  @is_changing = true
  if is_commit_due { @pool.commit() }
  result = work(edit @pool)
  @is_changing = false
  result
}
