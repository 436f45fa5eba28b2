// Finds what a crash left over of a removed folder, so that a repair doesn't bring it back.

import ../files/handles { Given }
import ../files/marks { Mark, Removal }
import ../files/names
import ../files/space { Ledger, Run }
import ../files/stamps { Stamp }
import ./inventory { Inventory }
import ./survey { Survey }

// `removal` can only be relied on if no node is lost. `runs` has the contents of the files.
pub data Leftovers { removal: Removal? = none, runs: List<Run> = [] }

pub fn take_from(edit all: Inventory, surveyed: Survey, given: Given) -> Leftovers {
  // Whatever is lost, a file that has been opened is never taken for a leftover.
  claim every id: u64 {
    if given.has_opened(id) and (old all.files).has(id) { all.files.has(id) }
  }

  if all.marks.is_empty() { return Leftovers {} }
  var reachable = ids_with_paths(all)
  reachable.extend(all.marks.keys().filter(id => given.has_opened(id)))

  // With no leaf lost, paths tell for certain, and a stamp has no checksum.
  root_stamp = if surveyed.gaps.is_empty() { none } else { surveyed.root_stamp }
  gone = removed_ids(all.marks, reachable, surveyed.ledger, root_stamp)
  top = all.links.first_where(link => gone.has(link.item.id) and not gone.has(link.folder))
  found = Leftovers {
    removal: top.map(link => Removal { folder: link.folder, mark: all.marks[link.item.id] }),
    runs: all.files
      .filter_map((id, file) => if gone.has(id) { file.extents } else { none })
      .flat_map(extents => extents.map(extent => extent.run())),
  }

  all.links.retain(link => not gone.has(link.item.id))
  all.files.retain((id, _) => not gone.has(id))
  found
}

// A mark may be from a removal that a crash undid. The summary says which one wasn't. If that's
// lost, a removal is known to have been undone if the root's stamp says so, or if something with
// its mark can still be reached, by a path or a handle.
fn removed_ids(
  marks: Map<u64, Mark>,
  reachable: Set<u64>,
  ledger: Ledger,
  root_stamp: Stamp?,
) -> Set<u64> {
  // Nothing is taken for a leftover if it can be reached, or has no mark.
  claim every id in result { marks.has(id) and not reachable.has(id) }

  // If the summary is whole, then they're just the items with the unfinished removal's mark.
  claim every id, mark in marks {
    if ledger.summary is not none and not reachable.has(id) {
      result.has(id) == (ledger.unfinished_removal()?.mark == mark)
    }
  }

  // If it's lost, then none has a mark that the root rules out.
  claim every id, mark in marks {
    if ledger.summary is none and result.has(id) { not stamps.rules_out(root_stamp, mark) }
  }

  undone = Set.of(marks.filter_map((id, mark) => if reachable.has(id) { mark } else { none }))
  unfinished = ledger.unfinished_removal()
  var gone = Set<u64>()
  for id, mark in marks {
    is_done = if ledger.summary is none {
      not undone.has(mark) and not stamps.rules_out(root_stamp, mark)
    } else {
      unfinished?.mark == mark
    }

    if is_done and not reachable.has(id) { gone.add(id) }
  }

  gone
}

fn ids_with_paths(all: Inventory) -> Set<u64> {
  entries = all.links.group_by(link => link.folder)
  var found = Set<u64>(), pending: List<u64> = [names.root.id]
  while pending.pop() is some(id) {
    if found.add(id) and entries.get(id) is some(links) {
      pending.extend(links.map(link => link.item.id))
    }
  }

  found
}
