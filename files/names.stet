// Paths and folders. A folder's entries are the tree's keys that have its id and a name.

import ../problem { Problem }
import ./node { Key, Value }
import ./tree { Tree }

pub table Kind {
  file
  folder
}

pub data Entry { name: Text, kind: Kind }
pub data Item { id: u64, kind: Kind }

const root = Item { id: 0, kind: :folder }

// A name in a folder, and what has that name now.
pub data Slot { folder: u64, name: Str, item: Item? }

// Returns the names in a path. Extra slashes are ignored.
pub fn split(path: Str) -> List<Str> {
  names = path.split('/').filter(name => not name.is_empty())
  if names.any(name => name.size > node.max_name_size or name == "." or name == "..") {
    fail Problem.bad_path
  }

  names
}

pub fn find(edit tree: Tree, names: [Str]) -> Item {
  var item = root
  for name in names {
    item = slot_in(edit tree, item, name).item else fail Problem.missing
  }

  item
}

// Returns the slot of a path's last name. The root has none.
pub fn find_slot(edit tree: Tree, names: [Str]) -> Slot {
  from names

  name = names.last() else fail Problem.bad_path
  slot_in(edit tree, find(edit tree, names[..names.size - 1]), name)
}

fn slot_in(edit tree: Tree, folder: Item, name: Str) -> Slot {
  from name

  if folder.kind != :folder { fail Problem.not_a_folder }
  Slot { folder: folder.id, name, item: tree.get(key_of(folder.id, name)).map(item_of) }
}

pub fn link(edit tree: Tree, slot: Slot, item: Item) {
  value = Value { number: item.id, tag: u32(Int(item.kind)) }
  tree.put(key_of(slot.folder, slot.name), value)
}

pub fn unlink(edit tree: Tree, slot: Slot) { tree.remove(key_of(slot.folder, slot.name)) }

// Returns a folder's first entries, in the order of their names' bytes.
pub fn entries(edit tree: Tree, folder: u64, max_count: Int = Int.max_value()) -> List<Entry> {
  var found = List<Entry>()
  tree.each_after(key_of(folder, ""), cell => {
    if cell.key.owner != folder { return false }
    name = cell.key.name.utf8() else panic("a name is saved from text, and its page has a checksum")
    found.push(Entry { name, kind: item_of(cell.value).kind })
    found.size < max_count
  })

  found
}

fn key_of(folder: u64, name: Str) -> Key { Key { owner: folder, offset: 0, name } }
fn item_of(value: Value) -> Item { Item { id: value.number, kind: Kind.all[value.tag] } }
