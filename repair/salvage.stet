// Decides what to keep of a tree that has lost some leaves, and where to put what lost its name.

import ../device { block_size }
import ../files/contents { Extent }
import ../files/locations { Locations }
import ../files/names { Item, Link }
import ./inventory { FileRecord, Inventory }
import ./repair { Report }
import ./spans { Span }

const home_name = "lost+found"

// Drops each file that lost its size, or may have lost an extent in one of the gaps.
pub fn drop_broken(edit all: Inventory, gaps: [Span], known: Locations) {
  all.files.retain((id, file) => is_whole(id, file, gaps))

  // A file whose location is remembered can still be read, whatever became of its leaf.
  known.each((id, location) => if not all.files.has(id) {
    extent = Extent { start: 0, end: location.size, first: location.first }
    all.files[id] = FileRecord { size: extent.end, extents: [extent].filter(_ => extent.end > 0) }
  })
}

// Leaves each item with one name, and reports all but the damaged blocks.
pub fn mend_names(edit all: Inventory, gaps: [Span]) -> Report {
  orphans = orphans_in(all)
  folders = all.links.map(link => link.item).filter(item => item.kind == :folder)
    + orphans.filter(item => item.kind == :folder)
    + [names.root]
  if not orphans.is_empty() { adopt(edit all, orphans) }

  links = Map.of(all.links, link => (link.item.id, link))
  report = Report {
    lost: paths_of(all.links.map(link => link.item).filter(item => not all.has(item)), links),
    incomplete: paths_of(folders.filter(item => spans.entries_of(item.id).meets(gaps)), links),
    found: paths_of(orphans, links),
  }

  all.links = all.links.filter(link => all.has(link.item))
  report
}

// A file is whole if it has its size, and no lost key could be that of an extent in one of its
// gaps.
fn is_whole(id: u64, file: FileRecord, gaps: [Span]) -> Bool {
  // It's never padded with zeros: no block that it would lack could have started a lost extent.
  claim if result {
    file.size is some(size) and every at in 0..size {
      at % block_size != 0 or has_block_at(file.extents, at) or is_safe(id, at, gaps)
    }
  }

  // It's kept if no gap has any of its keys, as is so for a file that a search could read.
  claim if file.size is some(size)
      and (every extent in file.extents { extent.start <= size })
      and every gap in gaps { gap.high <= (id, 1) or gap.low >= (id, u64(size + 1)) } {
    result
  }

  size = file.size else return false
  var start: Size = 0
  for extent in file.extents {
    invariant every at in 0..start {
      at % block_size != 0 or has_block_at(file.extents, at) or is_safe(id, at, gaps)
    }

    if spans.extents_of(id, start, extent.start).meets(gaps) { return false }
    start = extent.end.round_up(block_size)
  }

  not spans.extents_of(id, start, size).meets(gaps)
}

spec fn has_block_at(extents: [Extent], at: Int) -> Bool {
  any extent in extents { extent.start <= at < extent.end }
}

spec fn is_safe(id: u64, at: Size, gaps: [Span]) -> Bool {
  every gap in gaps { not gap.has((id, u64(at + 1))) }
}

// Returns the files that have no name, and the folders that have entries but no name.
fn orphans_in(all: Inventory) -> List<Item> {
  named = Set.of(all.links.map(link => link.item) + [names.root])
  folders =
    Set.of(all.links.filter_map(link => if all.has(link.item) { link.folder } else { none }))
  items = all.files.map((id, _) => Item { id, kind: :file })
    + folders.map(id => Item { id, kind: :folder })
  items.filter(item => not named.has(item)).sorted_by(item => item.id)
}

fn adopt(edit all: Inventory, orphans: [Item]) {
  folder = home_in(edit all)
  taken = all.entries_of(folder)
  var number = 0
  for item in orphans {
    number += 1
    while taken.has("{number}") { number += 1 }
    all.links.push(Link { folder, name: "{number}", item })
  }
}

// Returns the folder for whatever lost its name, after making it if need be.
fn home_in(edit all: Inventory) -> u64 {
  taken = all.entries_of(names.root.id)
  var name: Text = home_name, number = 0
  while taken.get(name) is some(item) {
    if item.kind == :folder { return item.id }
    number += 1
    name = "{home_name}.{number}"
  }

  all.last_id += 1
  all.links.push(Link {
    folder: names.root.id,
    name,
    item: Item { id: all.last_id, kind: :folder },
  })

  all.last_id
}

// `links` has each item's link, by its id. This leaves out an item that has no path.
fn paths_of(items: [Item], links: Map<u64, Link>) -> List<Text> {
  items.filter_map(item => path_of(item.id, links)).sorted()
}

fn path_of(item: u64, links: Map<u64, Link>) -> Text? {
  var parts = List<Str>(), id = item

  // No path has more names than the volume does.
  for _ in 0..=links.size {
    if id == names.root.id { return "/{parts.reversed().join("/")}" }
    link = try links.get(id)
    parts.push(link.name)
    id = link.folder
  }

  none
}
