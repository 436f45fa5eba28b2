// The B+ tree that has all of a volume's names, sizes and extents.
//
// Its root never moves. A node is freed when it's empty, and isn't merged before that, so removing
// a key or changing its value never needs a free block.

import ../journal/page { body_size }
import ./node { Cell, Key, Value }
import ./space { Space }

pub fn height(edit pool: Space) -> Size { Int(pool.log.view(pool.root(), node.level)) + 1 }

pub fn get(edit pool: Space, key: Key) -> Value? {
  var place = locate(edit pool, pool.root(), key)
  while place.level > 0 { place = locate(edit pool, place.child(), key) }
  if place.is_exact { place.previous } else { none }
}

// Where a key belongs in a node: before the cell at `end`, and after the one that has `previous`.
data Place { level: u8, count: Size, end: Size, previous: Value? = none, is_exact: Bool = false }

fn Place.child(self) -> u32 {
  @previous?.tag else panic("a branch's first cell precedes any key")
}

fn locate(edit pool: Space, block: u32, key: Key) -> Place {
  pool.log.view(block, bytes => {
    place = Place {
      level: node.level(bytes),
      count: node.count(bytes),
      end: node.end_of(bytes, key),
    }

    if place.end == 0 { return place }
    cell = node.cell(bytes, place.end - 1)
    Place { ..place, previous: cell.value, is_exact: cell.key == key }
  })
}

fn child(edit pool: Space, block: u32, i: Int) -> u32 {
  pool.log.view(block, bytes => node.cell(bytes, i).value.tag)
}

// Visits the cells after `key` in order, until `visit` returns false.
pub fn each_after(edit pool: Space, key: Key, visit: fn(Cell) -> Bool) {
  _ = walk(edit pool, pool.root(), key, :forward, visit)
}

// Visits the cells at or before `key`, last first, until `visit` returns false.
pub fn each_back_from(edit pool: Space, key: Key, visit: fn(Cell) -> Bool) {
  _ = walk(edit pool, pool.root(), key, :backward, visit)
}

type Direction = forward | backward

fn walk(edit pool: Space, block: u32, key: Key, way: Direction, visit: fn(Cell) -> Bool) -> Bool {
  place = locate(edit pool, block, key)
  step = if way == :forward { 1 } else { -1 }
  var i = if way == :forward and place.level == 0 { place.end } else { place.end - 1 }
  if place.level == 0 {
    return pool.log.view(block, bytes => {
      while 0 <= i < place.count and visit(node.cell(bytes, i)) { i += step }
      not 0 <= i < place.count
    })
  }

  while 0 <= i < place.count {
    // allow(may-not-terminate): each call is a level lower in the tree.
    if not walk(edit pool, child(edit pool, block, i), key, way, visit) { return false }
    i += step
  }

  true
}

// Adds a key or changes its value. That takes at most one free block more than the tree's height.
pub fn put(edit pool: Space, key: Key, value: Value) {
  _ = put_under(edit pool, pool.root(), Cell { key, value })
}

// A new node, and the first key that belongs in it.
data Sibling { block: u32, owner: u64, offset: u64, name: List<u8> }

fn Sibling.cell(self) -> Cell {
  key = Key { owner: @owner, offset: @offset, name: @name }
  Cell { key, value: Value { number: 0, tag: @block } }
}

fn put_under(edit pool: Space, block: u32, cell: Cell) -> Sibling? {
  place = locate(edit pool, block, cell.key)
  if place.level > 0 {
    // allow(may-not-terminate): each call is a level lower in the tree.
    sibling = try put_under(edit pool, place.child(), cell)
    return insert(edit pool, block, place, sibling.cell())
  }

  if not place.is_exact { return insert(edit pool, block, place, cell) }
  node.set_value(edit pool.log.change(block), place.end - 1, cell.value)
  none
}

// Inserts a cell in a node, and returns the node's new sibling if it had to be split.
fn insert(edit pool: Space, block: u32, place: Place, cell: Cell) -> Sibling? {
  if node.insert(edit pool.log.change(block), place.end, cell) { return none }
  before = pool.log.view(block, bytes => copy bytes)
  var cells = node.cells(before)
  cells.insert(place.end, cell)
  if node.fits(cells) {
    node.rebuild(edit pool.log.change(block), place.level, cells)
    return none
  }

  // New ids only go up, so a leaf that's split at its end is left nearly full. The sibling takes an
  // old cell too, or keys that came in falling order would each split it again.
  is_at_end = place.level == 0 and place.end == place.count
  cut = if is_at_end { place.count - 1 } else { node.half_of(cells) }
  right = new_node(edit pool, place.level, cells[cut..])
  if block != pool.root() {
    node.rebuild(edit pool.log.change(block), place.level, cells[..cut])
    return right
  }

  left = new_node(edit pool, place.level, cells[..cut])
  node.rebuild(edit pool.log.change(block), place.level + 1, [left.cell(), right.cell()])
  none
}

fn new_node(edit pool: Space, level: u8, cells: [Cell]) -> Sibling {
  block = pool.new_page()
  node.rebuild(edit pool.log.change(block), level, cells)
  key = cells[0].key
  Sibling { block, owner: key.owner, offset: key.offset, name: key.name }
}

// Removes a key, if it's there.
pub fn remove(edit pool: Space, key: Key) {
  root = pool.root()
  _ = remove_under(edit pool, root, key)
  while pool.log.view(root, bytes => node.level(bytes) > 0 and node.count(bytes) == 1) {
    only = child(edit pool, root, 0)
    bytes = pool.log.view(only, each => copy each)
    pool.log.change(root).span(0, body_size).copy_from(bytes[..body_size])
    pool.release_page(only)
  }
}

// Returns whether the node is left empty.
fn remove_under(edit pool: Space, block: u32, key: Key) -> Bool {
  place = locate(edit pool, block, key)
  if place.level > 0 {
    below = place.child()

    // allow(may-not-terminate): each call is a level lower in the tree.
    if not remove_under(edit pool, below, key) { return false }
    pool.release_page(below)
  } else if not place.is_exact {
    return false
  }

  node.remove(edit pool.log.change(block), place.end - 1)
  place.count == 1
}
