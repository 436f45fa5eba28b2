// A journaling file system that serves requests as soon as it's mounted after a crash.
//
// Each call that changes a volume is atomic, and is safe from a crash once `sync` has returned.
// Every call reaches the disk through the port device.Device.

pub module

import ./device { Device, block_size }
import ./files/contents
import ./files/handles { Given, Handles }
import ./files/locations { Locations }
import ./files/names { Item, Slot }
import ./files/removal { Step, Sweep }
import ./files/space { Space }
import ./files/tree { Tree }
import ./journal/cache { Cache }
import ./journal/disk
import ./journal/index { Index }
import ./journal/journal { Journal }
import ./journal/layout { JournalBlocks, Layout }
import ./problem
import ./repair/repair

pub type Problem = problem.Problem
pub type Kind = names.Kind
pub type Entry = names.Entry
pub type Progress = journal.Progress
pub type CachePages = journal.CachePages
pub type Report = repair.Report

// The claims about the order of writes and flushes name these functions, so there's no other way.
claim never uses Device.write except [disk.write]
claim never uses Device.flush except [disk.flush]

claim never uses disk.write except [
  space.format,
  Space.commit,
  Journal.recover,
  Journal.start_afresh,
  Journal.write_contents,
]

claim never uses Journal.commit except [Space.commit]
claim never uses Sweep.resume except [Volume.clear_leftovers]

// Short of a record, only a flush can end a page's chain.
claim never uses Index.forget except [Journal.flush]

// A page in the cache is new, or has been replaced whole, or has had its checksum checked.
claim never uses Cache.admit except [Journal.create, Journal.overwrite, Journal.load]

// A page is 4 KiB.
const default_cache_pages = 16_384

// An open file. It needs no closing, and follows its file through a rename. Once the file is
// removed, calls fail with `missing`. On any mount but the one that gave it, they fail with
// `stale`.
pub type File = handles.File

// Dropping a volume is like a crash, so call `sync` first.
pub unique type Volume {
  tree: Tree,
  known: Locations,
  handles: Handles,
  given: Given = Given.new(),

  // Stays true if a change stops partway, so that half of it is never seen or committed.
  is_changing: Bool = false,
}
  // Once a call has failed partway through a change, the volume never starts another. The claims
  // about a commit rest on this, since they take it that the one before succeeded.
  claim every pub method except [progress] {
    if fails and not @is_changing { has_changed_nothing() or Volume.clear_leftovers failed }
  }

  claim every pub method except [progress] {
    if old @is_changing { fails and @is_changing and has_changed_nothing() }
  }

  // No commit has half of a call, since none comes after a call has begun to change the tree.
  // Clearing leftovers is no part of the call, and comes first. `remove_all` has its own claims.
  claim every pub method except [progress, remove_all] {
    before Space.commit(_) {
      (Tree.put never called and Tree.remove never called) or is_clearing_leftovers()
    }
  }

  claim every pub method except [progress, remove_all] {
    before Volume.clear_leftovers(_, _) { has_changed_nothing() }
  }

  // No call that changes a file leaves its old location to be found.
  claim every pub method except [progress] {
    if succeeds {
      (every contents.write(_, id, _, _, _) returned location {
        @known.remembered(id) is none or @known.remembered(id) == location
      })
        and (contents.write called
          or every contents.cut_off(_, id, _) returned _ { @known.remembered(id) is none })
        and (contents.write called
          or every contents.set_size(_, id, _) returned _ { @known.remembered(id) is none })
    }
  }

spec fn has_changed_nothing() -> Bool {
  Tree.put never called
    and Tree.remove never called
    and Space.commit never called
    and Journal.recover never called
    and Journal.start_afresh never called
    and Journal.write_contents never called
}

// A rule only sees the calls that have ended.
spec fn is_clearing_leftovers() -> Bool {
  Sweep.resume called and Volume.clear_leftovers never called
}

// Erases the device, and makes an empty volume that fills it. Unless it's given a size, the journal
// takes 1/32 of the device, up to 1 GiB. It needs 128 blocks, and one more for each 125 MiB.
pub fn format(journal_blocks: Int? = none) fails Problem uses Device {
  block_count = u32.of(Device.block_count()) else fail Problem.bad_size
  least = space.min_journal_blocks(block_count)
  size = journal_blocks else max(least, min(Int(block_count) / 32, 1 << 18))
  shape = Layout { block_count, journal_blocks: JournalBlocks.of(size) else fail Problem.bad_size }
  if size < least or space.pool_start(shape) >= block_count { fail Problem.bad_size }
  _ = space.format(shape, 1)
}

// Reads the index and under 20 other blocks. It writes nothing, and leaves the replay for later.
pub fn mount(cache_pages: CachePages = default_cache_pages) -> Volume fails Problem
    uses Device, Random {
  Volume {
    tree: Tree.new(space.mount(cache_pages)),
    known: Locations.new(cache_pages),
    handles: Handles.new(),
  }
}

// Does a step of the background work: brings up to `max_pages` blocks up to date on the disk. Call
// it when there's time to spare, until nothing is waiting. On a sound disk no call's result depends
// on it, unless it fails, and then the volume has to be mounted again. A page that can't be rebuilt
// is given up, and counted as `damaged`. If you suspect damage, `repair` first, which can keep
// more.
pub fn Volume.recover(edit self, max_pages: Size = 32) -> ignorable Progress fails Problem
    uses Device {
  @check_usable()
  if @progress().waiting > 0 {
    @change(0, (edit tree) => {
      // A freed page can only be skipped once a crash can't bring it back.
      tree.pool.commit()
      tree.pool.log.recover(max_pages)
    })
  }

  @progress()
}

pub fn Volume.progress(self) -> Progress { @tree.pool.log.progress() }

// Makes every change so far safe from a crash.
pub fn Volume.sync(edit self) fails Problem uses Device {
  claim if succeeds { Space.commit returned _ }

  @check_usable()
  @change(0, (edit tree) => tree.pool.commit())
}

pub fn Volume.make_folder(edit self, path: Str) fails Problem uses Device {
  slot = @vacant_slot(path)
  @change(@tree_blocks(1), (edit tree) => {
    names.link(edit tree, slot, Item { id: tree.new_id(), kind: :folder })
  })
}

// Returns a folder's entries, in the order of their names' bytes.
pub fn Volume.list(edit self, path: Str) -> List<Entry> fails Problem uses Device {
  folder = @find(path)
  if folder.kind != :folder { fail Problem.not_a_folder }
  names.entries(edit @tree, folder.id)
}

// Removes a file or an empty folder. This works even on a full disk.
pub fn Volume.remove(edit self, path: Str) fails Problem uses Device {
  slot = @find_slot(path)
  item = slot.item else fail Problem.missing
  @check_removable(item)
  @known.note(item.id, none)
  @change(0, (edit tree) => {
    names.unlink(edit tree, slot)
    if item.kind == :file { contents.delete(edit tree, item.id) }
  })
}

// Removes a file, or a folder with all that's in it, and returns how many files that was. This
// works even on a full disk, and is atomic however large the folder is.
pub fn Volume.remove_all(edit self, path: Str) -> ignorable Size fails Problem uses Device {
  // These have their own claims about where a commit can come.
  claim never uses Tree.put except [Volume.remove, removal.detach, Volume.clear_leftovers]
  claim never uses Tree.remove except [Volume.remove, removal.detach, Volume.clear_leftovers]

  // An earlier removal is finished first, and this one can't fail partway and leave handles
  // working.
  claim before removal.detach(_, _, _, _) { Volume.clear_leftovers returned _ }
  claim if fails and removal.detach called { @is_changing }

  slot = @find_slot(path)
  item = slot.item else fail Problem.missing
  if not names.has_entries(edit @tree, item) {
    @remove(path)
    return Int(item.kind == :file)
  }

  census = removal.census_of(edit @tree, item.id)
  @clear_leftovers()
  @change(0, (edit tree) => removal.detach(edit tree, slot, item.id, census))
  @clear_leftovers() catch problem {
    // The handles of the files that are left over would still work on this mount.
    @is_changing = true
    fail problem
  }

  census.files.size
}

// Moves a file or a folder. A file replaces any file at `new_path`, and a folder an empty folder.
pub fn Volume.rename(edit self, path: Str, new_path: Str) fails Problem uses Device {
  source = @find_slot(path)
  item = source.item else fail Problem.missing
  target = @find_slot(new_path)
  if target.item == item { return }
  if names.parse(new_path).is_within(names.parse(path)) { fail Problem.into_itself }
  if target.item is some(replaced) {
    if replaced.kind == :file and item.kind == :folder { fail Problem.not_a_folder }
    if replaced.kind == :folder and item.kind == :file { fail Problem.not_a_file }
    @check_removable(replaced)
    @known.note(replaced.id, none)
  }

  @change(if target.item is none { @tree_blocks(1) } else { 0 }, (edit tree) => {
    names.link(edit tree, target, item)
    names.unlink(edit tree, source)
    if target.item is some(replaced) and replaced.kind == :file {
      contents.delete(edit tree, replaced.id)
    }
  })
}

// Makes an empty file, under a name that isn't taken.
pub fn Volume.create(edit self, path: Str) -> File fails Problem uses Device {
  slot = @vacant_slot(path)
  created = @change(@tree_blocks(2), (edit tree) => {
    id = tree.new_id()
    names.link(edit tree, slot, Item { id, kind: :file })
    contents.set_size(edit tree, id, 0)
    id
  })

  @known.note(created, none)
  @given.note_created(created)
  @handles.give(created)
}

pub fn Volume.open(edit self, path: Str) -> File fails Problem uses Device {
  item = @find(path)
  if item.kind != :file { fail Problem.not_a_file }
  @given.note_opened(item.id)
  @handles.give(item.id)
}

pub fn Volume.size(edit self, file: File) -> Size fails Problem uses Device {
  @size_of(@handles.id_of(file))
}

// Fills `into` with the bytes from `at`, and returns how many there were before the file's end.
pub fn Volume.read(edit self, file: File, at: Size, edit into: [u8]) -> Size fails Problem
    uses Device {
  id = @handles.id_of(file)
  count = min(into.size, max(@size_of(id) - at, 0))
  if count == 0 { return 0 }
  match @known.find(edit @tree, id) {
    some(location) => location.read(at, edit into[..count])
    none => contents.read(edit @tree, id, at, edit into[..count])
  }

  count
}

// Returns a whole file. If someone else could have made it larger than memory, check `size` first.
pub fn Volume.read_all(edit self, file: File) -> List<u8> fails Problem uses Device {
  id = @handles.id_of(file)
  @check_usable()
  if @known.find(edit @tree, id) is some(location) { return location.read_all() }
  var bytes = List.filled(@size_of(id), u8(0))
  contents.read(edit @tree, id, 0, edit bytes)
  bytes
}

// Writes all of the bytes or none, and grows the file if need be. A gap reads as zeros, and takes
// no space. The old bytes are kept until the write is committed, so even overwriting needs free
// space.
pub fn Volume.write(edit self, file: File, at: Size, bytes: [u8]) fails Problem uses Device {
  id = @handles.id_of(file)
  size = @size_of(id)
  if bytes.is_empty() { return }
  end = Size.of(at + bytes.size) else fail Problem.too_large
  blocks = end.ceil_div(block_size) - at / block_size

  // At worst each block is an extent. Those are added in order, so it takes over 60 to split a
  // node. Only the two ends of the write and of its whole blocks can add keys out of order.
  written = @change(blocks + blocks / 32 + Int(@tree_blocks(6)), (edit tree) => {
    contents.write(edit tree, id, size, at, bytes)
  })

  @known.note(id, written)
}

// Cuts a file short, or pads it with zeros. This works even on a full disk.
pub fn Volume.resize(edit self, file: File, new_size: Size) fails Problem uses Device {
  id = @handles.id_of(file)
  size = @size_of(id)
  @known.note(id, none)
  @change(0, (edit tree) => {
    if new_size < size { contents.cut_off(edit tree, id, new_size) }
    contents.set_size(edit tree, id, new_size)
  })
}

// Returns how many bytes are free. A call needs a little to spare, and a write about 3% more.
// After a crash in `remove_all`, this first clears whatever is left over of the folder.
pub fn Volume.free_bytes(edit self) -> Size fails Problem uses Device {
  @check_usable()
  @clear_leftovers() * block_size
}

// Reads every page, and returns the report that `repair` would. It changes nothing.
pub fn Volume.check(self) -> Report fails Problem uses Device {
  claim never uses Device.write
  claim never uses Device.flush

  @check_usable()
  repair.plan(@tree, @known, @given).report
}

// Makes the volume whole in one atomic change, syncs it, and says what the damage has cost. Unless
// just the summary or the bitmap is damaged, it needs about as much free as the pages take.
pub fn Volume.repair(edit self) -> ignorable Report fails Problem uses Device {
  claim if succeeds { Space.commit returned _ }

  // With no damaged page, it changes no page and no name.
  claim if succeeds and result.damaged.is_empty() { repair.has_changed_no_page() }

  @check_usable()
  plan = repair.plan(@tree, @known, @given)
  steps = plan.steps(@tree.pool)

  // This doesn't go through `change`, which may need the damaged pages.
  @is_changing = true
  plan.carry_out(edit @tree, steps)
  @is_changing = false
  plan.report
}

fn Volume.check_usable(self) {
  if @is_changing { fail Problem.needs_mount }
}

fn Volume.size_of(edit self, id: u64) -> Size {
  @check_usable()
  if @known.find(edit @tree, id) is some(location) { return location.size }
  contents.size(edit @tree, id) else fail Problem.missing
}

fn Volume.check_removable(edit self, item: Item) {
  if names.has_entries(edit @tree, item) { fail Problem.not_empty }
}

fn Volume.find(edit self, path: Str) -> Item {
  @check_usable()
  names.find(edit @tree, names.parse(path))
}

fn Volume.find_slot(edit self, path: Str, guess: names.Guess = :taken) -> Slot {
  from path

  @check_usable()
  names.find_slot(edit @tree, names.parse(path), guess)
}

fn Volume.vacant_slot(edit self, path: Str) -> Slot {
  from path
  claim if succeeds { not @is_changing }

  slot = @find_slot(path, :vacant)
  if slot.item is not none { fail Problem.exists }
  slot
}

// Returns the most blocks that the tree could take to add this many keys, if it grows a level too.
fn Volume.tree_blocks(edit self, keys: u8) -> u32 { u32(keys) * u32(@tree.height() + 2) }

// Clears what's left of a removed folder, and returns how many blocks are free. If a call needs
// some, it clears just enough and commits that, or else refuses the call.
fn Volume.clear_leftovers(edit self, needed: Size? = none) -> ignorable Size {
  proved require not @is_changing
  claim before Space.commit(_) { Sweep.resume called }
  claim if succeeds { not @is_changing }
  claim if Step.carry_out failed or Space.commit failed { @is_changing }
  claim every contents.cut_off(_, id, _) returned _ { @known.remembered(id) is none }
  claim every id: u64 {
    @known.remembered(id) is none or (old @known).remembered(id) is not none
  }

  var sweep = Sweep.resume(edit @tree, needed)
  while sweep.next(edit @tree) is some(step) {
    if step is :erase(link) { @known.note(link.item.id, none) }
    @is_changing = true
    step.carry_out(edit @tree)
    @is_changing = false
  }

  free = @tree.pool.free_after_commit()
  if needed is some(count) {
    if count > free { fail Problem.no_space }
    @is_changing = true
    @tree.pool.commit()
    @is_changing = false
  }

  free
}

// Every other change goes through here. It's refused before it starts unless the blocks that it
// could need are free, so there's never anything to undo.
fn Volume.change<R: Owned>(edit self, needed: Size, work: fn(edit Tree) -> R fails Problem) -> R {
  proved require not @is_changing
  claim if needed == 0 { identical(@known, old @known) }

  @begin_change(needed)
  result = work(edit @tree)
  @is_changing = false
  result
}

fn Volume.begin_change(edit self, needed: Size) {
  proved require not @is_changing
  claim if succeeds { @is_changing }
  claim if not @is_changing { has_changed_nothing() or Volume.clear_leftovers failed }
  claim if needed == 0 {
    Volume.clear_leftovers never called
      and Tree.put never called
      and Tree.remove never called
      and contents.cut_off never called
      and identical(@known, old @known)
      and @is_changing
  }

  claim before Volume.clear_leftovers(_, _) { has_changed_nothing() }
  claim before Space.commit(_) {
    (Tree.put never called and Tree.remove never called) or is_clearing_leftovers()
  }

  claim every contents.cut_off(_, id, _) returned _ { @known.remembered(id) is none }

  if needed > 0 and needed > @tree.pool.free_after_commit() {
    @clear_leftovers(needed)
  } else if @tree.pool.is_batch_full() or (needed > 0 and needed > @tree.pool.free_now()) {
    @is_changing = true
    @tree.pool.commit()
  }

  @is_changing = true
}
