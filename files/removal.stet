// Removes a folder with all that's in it.

import ./contents
import ./names { Link, Slot }
import ./tree { Tree }

// What a folder has, at any depth.
pub data Census { files: List<u64> = [], folders: List<Link> = [] }

// This reads every record that the removal will, so that damage is met before anything has changed.
pub fn census_of(edit tree: Tree, top: u64) -> Census {
  var found = Census {}, pending: List<u64> = [top]
  while pending.pop() is some(folder) {
    for link in names.links(edit tree, folder) {
      if link.item.kind == :file {
        found.files.push(link.item.id)
      } else {
        pending.push(link.item.id)
        found.folders.push(link)
      }
    }
  }

  found.files.sort()
  for file in found.files { contents.read_records(edit tree, file) }
  found
}

pub fn remove_folder(edit tree: Tree, slot: Slot, folder: u64) {
  names.unlink(edit tree, slot)
  var sweep = Sweep { folders: [folder] }
  while sweep.next(edit tree) is some(link) { erase(edit tree, link) }
}

// Goes through a folder that's being emptied. It holds the folders that it's in, from the top down.
type Sweep { folders: List<u64> }

// Returns a file or an empty folder, which has to be erased before the next call.
fn Sweep.next(edit self, edit tree: Tree) -> Link? {
  while @folders.last() is some(folder) {
    [link] = names.links(edit tree, folder, 1) else {
      @folders.pop()
      continue
    }

    if not names.has_entries(edit tree, link.item) { return link }
    @folders.push(link.item.id)
  }

  none
}

fn erase(edit tree: Tree, link: Link) {
  names.unlink(edit tree, link.slot())
  if link.item.kind == :file { contents.delete(edit tree, link.item.id) }
}
