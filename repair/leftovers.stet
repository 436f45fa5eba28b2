// Finds what a crash left over of a removed folder, so that a repair doesn't bring it back.

import ../files/names
import ../files/space { Ledger, Removal, Run }
import ./inventory { Inventory }

// `removal` can only be relied on if no node is lost. `runs` has the contents of the files.
pub data Leftovers { removal: Removal? = none, runs: List<Run> = [] }

pub fn take_from(edit all: Inventory, ledger: Ledger) -> Leftovers {
  if all.marks.is_empty() { return Leftovers {} }
  gone = removed_ids(all.marks, ids_with_paths(all), ledger)
  top = all.links.first_where(link => gone.has(link.item.id) and not gone.has(link.folder))
  found = Leftovers {
    removal: top.map(link => Removal { folder: link.folder, mark: all.marks[link.item.id] }),
    runs: all.files
      .filter_map((id, file) => if gone.has(id) { file.extents } else { none })
      .flat_map(extents => extents.map(extent => extent.run())),
  }

  all.links.retain(link => not gone.has(link.item.id))
  all.files.retain((id, _) => not gone.has(id))
  found
}

// A mark may be from a removal that a crash undid. The summary says which one wasn't. If that's
// lost, a removal is known to have been undone only if something with its mark still has a path.
fn removed_ids(marks: Map<u64, u32>, with_paths: Set<u64>, ledger: Ledger) -> Set<u64> {
  // Nothing is taken for a leftover if it has a path, or has no mark.
  claim every id in result { marks.has(id) and not with_paths.has(id) }

  // If the summary is whole, then they're just the items with the unfinished removal's mark.
  claim every id, mark in marks {
    if ledger.summary is not none and not with_paths.has(id) {
      result.has(id) == (ledger.unfinished_removal()?.mark == mark)
    }
  }

  undone = Set.of(marks.filter_map((id, mark) => if with_paths.has(id) { mark } else { none }))
  unfinished = ledger.unfinished_removal()
  var gone = Set<u64>()
  for id, mark in marks {
    is_done = if ledger.summary is none { not undone.has(mark) } else { unfinished?.mark == mark }
    if is_done and not with_paths.has(id) { gone.add(id) }
  }

  gone
}

fn ids_with_paths(all: Inventory) -> Set<u64> {
  entries = all.links.group_by(link => link.folder)
  var found = Set<u64>(), pending: List<u64> = [names.root.id]
  while pending.pop() is some(id) {
    if found.add(id) and entries.get(id) is some(links) {
      pending.extend(links.map(link => link.item.id))
    }
  }

  found
}
