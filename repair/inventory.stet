// What a volume's leaves record: its names, and each file's size and extents.

import ../files/block_set { BlockSet }
import ../files/contents { Extent }
import ../files/marks { Mark, no_mark }
import ../files/names { Item, Link }
import ../files/node { Cell }
import ../journal/page { Page }

pub data FileRecord { size: Size? = none, extents: List<Extent> = [] }

pub data Inventory {
  links: List<Link> = [],
  files: Map<u64, FileRecord> = Map(),

  // The mark of each item that has one, by its id.
  marks: Map<u64, Mark> = Map(),

  // No new file, folder or mark may have this id, or a lower one.
  last_id: u64,
}

pub fn of(leaves: [Page], last_id: u64) -> Inventory {
  var found = Inventory { last_id }
  for leaf in leaves {
    for cell in node.cells(leaf) {
      found.last_id = max(found.last_id, cell.key.owner)
      if names.slot_in(cell) is some(slot) and slot.item is some(item) {
        found.last_id = max(found.last_id, item.id)
        found.links.push(Link { folder: slot.folder, name: slot.name, item })
        found.note_mark(item.id, names.mark_in(cell))
        continue
      }

      if cell.key.offset == 0 { found.note_mark(cell.key.owner, contents.mark_in(cell)) }
      edit file = found.files.get_or_insert(cell.key.owner, FileRecord {})
      match contents.extent_in(cell) {
        some(extent) => file.extents.push(extent)
        none => file.size = Size(cell.value.number)
      }
    }
  }

  for _, edit file in found.files { file.extents.sort_by_int(extent => extent.start) }
  found
}

fn Inventory.note_mark(edit self, id: u64, mark: Mark) {
  if mark == no_mark { return }
  @marks[id] = mark
  @last_id = max(@last_id, u64(mark))
}

// Returns the cells that record all of this but the marks, in order.
pub fn Inventory.cells(self) -> List<Cell> {
  var all = @links.map(link => names.cell_of(link.folder, link.name, link.item))
  for id, file in @files {
    if file.size is some(size) { all.push(contents.size_cell(id, size)) }
    for extent in file.extents { all.push(contents.extent_cell(id, extent)) }
  }

  all.sort_by(cell => (cell.key.owner, cell.key.offset, cell.key.name))
  all
}

// A folder has no record but its name and its entries.
pub fn Inventory.has(self, item: Item) -> Bool { item.kind == :folder or @files.has(item.id) }

pub fn Inventory.entries_of(self, folder: u64) -> Map<Text, Item> {
  Map.of(@links.filter(link => link.folder == folder), link => (link.name, link.item))
}

pub fn Inventory.add_contents_to(self, edit blocks: BlockSet) {
  for _, file in @files {
    for extent in file.extents { blocks.add(extent.run()) }
  }
}
