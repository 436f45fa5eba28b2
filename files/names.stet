// Paths and folders. A folder's entries are the tree's keys that have its id and a name.

import ../problem { Problem }
import ./marks { Mark, NewMark }
import ./node { Cell, Key, Value }
import ./tree { Tree }

pub table Kind {
  file
  folder
}

pub data Entry { name: Text, kind: Kind }
pub data Item { id: u64, kind: Kind }

pub const root = Item { id: 0, kind: :folder }

// A name in a folder, and what has that name now.
pub data Slot { folder: u64, name: Str, item: Item? }

// An item, and the name that it has.
pub data Link { folder: u64, name: Text, item: Item }

pub fn Link.slot(self) -> Slot { Slot { folder: @folder, name: @name, item: @item } }

// A path whose names have been checked.
pub type CheckedPath { text: Str }

pub fn parse(path: Str) -> CheckedPath {
  var rest = path
  while next_name(edit rest) is some(name) {
    if name.size > node.max_name_size or name == "." or name == ".." { fail Problem.bad_path }
  }

  CheckedPath { text: path }
}

// Takes the first name off a path. Extra slashes are ignored.
inline fn next_name(edit rest: Str) -> Str? {
  while not rest.is_empty() {
    decreases rest.size

    (name, after) = rest.cut('/')
    rest = after else ""
    if not name.is_empty() { return name }
  }

  none
}

// Returns whether this is `other`, or leads through it.
pub fn CheckedPath.is_within(self, other: CheckedPath) -> Bool {
  var own = @text, others = other.text
  while next_name(edit others) is some(name) {
    if next_name(edit own) != name { return false }
  }

  true
}

pub fn find(edit tree: Tree, path: CheckedPath) -> Item {
  var item = root, rest = path.text
  while next_name(edit rest) is some(name) {
    if item.kind != :folder { fail Problem.not_a_folder }
    item = item_of(tree.get(key_of(item.id, name)) else fail Problem.missing)
  }

  item
}

// What a caller expects of a slot. This only decides which way of finding it is tried.
pub type Guess = taken | vacant

// Returns the slot of a path's last name. The root has none.
pub fn find_slot(edit tree: Tree, path: CheckedPath, guess: Guess) -> Slot {
  from path

  (parent, name) = match path.text.trim_end_chars("/").cut_last('/') {
    (only, none) => ("", only)
    (before, some(last)) => (before, last)
  }

  if name.is_empty() { fail Problem.bad_path }
  folder = find(edit tree, CheckedPath { text: parent })
  if folder.kind != :folder { fail Problem.not_a_folder }
  key = key_of(folder.id, name)
  value = if guess == :taken { tree.get(key) } else { tree.search(key) }
  Slot { folder: folder.id, name, item: value.map(item_of) }
}

pub fn link(edit tree: Tree, slot: Slot, item: Item) {
  Cell { key, value } = cell_of(slot.folder, slot.name, item)
  tree.put(key, value)
}

pub fn cell_of(folder: u64, name: Str, item: Item) -> Cell {
  Cell { key: key_of(folder, name), value: Value { number: item.id, tag: u32(Int(item.kind)) } }
}

// A name's tag has its item's kind in the lowest bit, and any mark above that.
pub fn set_mark(edit tree: Tree, entry: Link, mark: NewMark) {
  Cell { key, value } = cell_of(entry.folder, entry.name, entry.item)
  tree.put(key, Value { ..value, tag: value.tag + 2 * mark })
}

pub fn mark_in(cell: Cell) -> Mark { cell.value.tag / 2 }

pub fn unlink(edit tree: Tree, slot: Slot) { tree.remove(key_of(slot.folder, slot.name)) }

pub fn entries(edit tree: Tree, folder: u64) -> List<Entry> {
  first_entries(edit tree, folder, Int.max_value(), (name, item) => Entry { name, kind: item.kind })
}

pub fn links(edit tree: Tree, folder: u64, max_count: Int = Int.max_value()) -> List<Link> {
  first_entries(edit tree, folder, max_count, (name, item) => Link { folder, name, item })
}

pub fn has_entries(edit tree: Tree, item: Item) -> Bool {
  item.kind == :folder and not links(edit tree, item.id, 1).is_empty()
}

// Returns a folder's first entries, in the order of their names' bytes.
fn first_entries<T: Owned>(
  edit tree: Tree,
  folder: u64,
  max_count: Int,
  make: fn(Str, Item) -> T,
) -> List<T> {
  var found = List<T>()
  tree.each_after(key_of(folder, ""), cell => {
    if cell.key.owner != folder { return false }
    found.push(make(name_in(cell), item_of(cell.value)))
    found.size < max_count
  })

  found
}

// Returns none if it's some other kind of cell.
pub fn slot_in(cell: Cell) -> Slot? {
  if cell.key.name.is_empty() { return none }
  Slot { folder: cell.key.owner, name: name_in(cell), item: item_of(cell.value) }
}

fn name_in(cell: Cell) -> Str {
  cell.key.name.utf8() else panic("a name is saved from text, and its page has a checksum")
}

fn key_of(folder: u64, name: Str) -> Key { Key { owner: folder, offset: 0, name } }
fn item_of(value: Value) -> Item { Item { id: value.number, kind: Kind.all[value.tag % 2] } }
