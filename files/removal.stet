// Removes a folder with all that's in it.
//
// That can change more pages than the journal holds, and has to work with no free block. So one
// small change takes the folder's name away, and notes its id in the summary. Nothing in it can be
// reached from then on, and a sweep clears its records in as many batches as that takes. If a crash
// cuts the sweep short, the rest are left over until their space is asked for.
// They're marked beforehand, so that a repair can tell what they are (see marks.stet).

import ./contents
import ./marks { NewMark, Removal }
import ./names { Link, Slot }
import ./space { Space }
import ./tree { Tree }

// A step removes one name and one run of keys. So it changes the summary and up to three pages at
// each level, and no tree has 20 levels.
const pages_per_step = 1 + 3 * 20

// What a folder has, at any depth.
pub data Census { files: List<u64> = [], folders: List<Link> = [] }

// This reads every record that the removal will, so that damage is met before anything has changed.
pub fn census_of(edit tree: Tree, top: u64) -> Census {
  var found = Census {}, pending: List<u64> = [top]
  while pending.pop() is some(folder) {
    for link in names.links(edit tree, folder) {
      if link.item.kind == :file {
        found.files.push(link.item.id)
      } else {
        pending.push(link.item.id)
        found.folders.push(link)
      }
    }
  }

  found.files.sort()
  for file in found.files { contents.read_records(edit tree, file) }
  found
}

// Takes a folder's name away, and leaves its records for a sweep. The summary has room for one
// removal, so any earlier one has to have been finished.
pub fn detach(edit tree: Tree, slot: Slot, folder: u64, census: Census) {
  // All of the census has the removal's mark before the folder loses its name.
  claim before Space.set_unfinished_removal(_, noted) {
    noted is some(removal)
      and removal.folder == folder
      and any mark_all(_, marked, mark) returned _ { marked == census and mark == removal.mark }
  }

  // No commit comes between the loss of the name and the summary saying so.
  claim before Space.commit(_) { Tree.remove never called }
  claim if succeeds {
    names.unlink returned _ and Space.set_unfinished_removal returned _
  }

  mark = tree.pool.new_mark()
  mark_all(edit tree, census, mark)
  names.unlink(edit tree, slot)
  tree.pool.set_unfinished_removal(Removal { folder, mark })
}

fn mark_all(edit tree: Tree, census: Census, mark: NewMark) {
  claim if succeeds {
    (every file in census.files { contents.set_mark(file: file, mark: mark) returned _ })
      and every link in census.folders { names.set_mark(entry: link, mark: mark) returned _ }
  }

  for file in census.files {
    contents.set_mark(edit tree, file, mark)
    pause(edit tree)
  }

  for link in census.folders {
    names.set_mark(edit tree, link, mark)
    pause(edit tree)
  }
}

// Goes through a folder that's been removed. It holds the folders that it's in, from the top down.
// It stops early if `wanted` blocks are free.
pub type Sweep { folders: List<u64>, wanted: Size? }

// Takes up the unfinished removal. If there's none, the sweep has no steps.
pub fn Sweep.resume(edit tree: Tree, wanted: Size?) -> Sweep {
  match tree.pool.unfinished_removal() {
    some(removal) => Sweep { folders: [removal.folder], wanted }
    none => Sweep { folders: [], wanted }
  }
}

// Only a file or an empty folder is erased, so whatever is left can still be found from the top.
pub type Step = erase(Link) | finish

// This only reads. The step has to be carried out before the next call.
pub fn Sweep.next(edit self, edit tree: Tree) -> Step? {
  if @wanted is some(enough) and tree.pool.free_after_commit() >= enough { return none }
  while @folders.last() is some(folder) {
    [link] = names.links(edit tree, folder, 1) else {
      @folders.pop()
      if @folders.is_empty() { return :finish }
      continue
    }

    if link.item.kind == :file { contents.read_records(edit tree, link.item.id) }
    if not names.has_entries(edit tree, link.item) { return :erase(link) }
    @folders.push(link.item.id)
  }

  none
}

pub fn Step.carry_out(self, edit tree: Tree) {
  claim before Space.commit(_) { Tree.remove never called }
  claim if Space.commit failed { fails }
  claim every contents.cut_off(_, id, _) returned _ { self is :erase(link) and link.item.id == id }

  pause(edit tree)
  match self {
    :erase(link) => {
      names.unlink(edit tree, link.slot())
      if link.item.kind == :file { contents.delete(edit tree, link.item.id) }
    }
    :finish => tree.pool.set_unfinished_removal(none)
  }
}

// This comes between steps, where a crash would leave half of nothing.
fn pause(edit tree: Tree) {
  if not tree.pool.has_room_for(pages_per_step) { tree.pool.commit() }
}
