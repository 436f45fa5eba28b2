// The B+ tree that has all of a volume's names, sizes and extents.
//
// Its root never moves. A node is freed when it's empty, or is merged with its neighbor. Cells are
// never shared out between two, so removing a key or changing its value never needs a free block.

part merging

import ../journal/journal { Journal }
import ../journal/page { Page, PageBytes, body_size }
import ../problem { Problem }
import ./marks { no_mark }
import ./node { Cell, Key, Value }
import ./shortcuts { Shortcut, Shortcuts }
import ./space { Space }
import ./stamps { Stamp }

const finger_count = 4

// A key without its name.
pub type Prefix = (u64, u64)

// A leaf that was used lately. Every key with a prefix from `low` up to `high` belongs in it.
pub data Finger { leaf: u32, low: Prefix, high: Prefix }

spec fn Finger.covers(self, key: Key) -> Bool {
  @low <= (key.owner, key.offset) and (key.owner, key.offset) < @high
}

const no_finger = Finger { leaf: 0, low: (0, 0), high: (0, 0) }

pub type Tree {
  pub pool: Space,

  // Calls on a file come back to the same few leaves, and these save searching from the root. They
  // hold until a node is split or freed.
  fingers: [Finger; finger_count] = [no_finger; finger_count],
  next_finger: Int where 0 <= it < finger_count = 0,
  names: Shortcuts,

  // The root's stamp, as the last search from there saw it.
  root_stamp: Stamp = stamps.blank,
}
  // No finger outlives a split, or the freeing of a node.
  claim every pub method {
    if has_reshaped() { are_forgotten(@fingers) }
  }

spec fn has_reshaped() -> Bool {
  Space.new_page called or Space.release_page called or Journal.free called
}

spec fn are_forgotten(fingers: [Finger]) -> Bool { fingers.all(finger => finger == no_finger) }

pub fn Tree.new(take pool: Space) -> Tree {
  Tree { names: Shortcuts.new(pool.log.cache_pages()), pool }
}

pub fn Tree.recent_leaves(self) -> List<Finger> { @fingers.filter(finger => finger != no_finger) }

// Whether the root is known to say that no removal has leftovers.
pub fn Tree.is_clear_of_leftovers(self) -> Bool {
  stamps.are_alike(@root_stamp, stamps.for_root(no_mark))
}

pub type Height = Int where 1 <= it <= 256

pub fn Tree.height(edit self) -> Height { Int(@pool.log.view(@pool.root(), node.level)) + 1 }

// Returns a number above 0 that no file or folder has had.
pub fn Tree.new_id(edit self) -> u64 {
  if @height() == 1 { @pool.start_stamping() }
  @pool.new_id()
}

pub fn Tree.get(edit self, key: Key) -> Value? {
  is_name = not key.name.is_empty()
  if is_name and @by_shortcut(key) is some(value) { return value }
  leaf = @leaf_for(key)
  place = @locate(leaf, key)
  if not place.is_exact { return none }
  if is_name { @add_shortcuts(leaf) }
  place.previous
}

// Returns what `get` would, and is quicker for a name that's likely to be missing and then added.
pub fn Tree.search(edit self, key: Key) -> Value? {
  @names.prefetch(shortcuts.hash_of(key))
  place = @locate(@leaf_for(key), key)
  if place.is_exact { place.previous } else { none }
}

fn Tree.by_shortcut(edit self, key: Key) -> Value? {
  // A hint only says where to look. The answer is from a cell that a page in the cache has now.
  claim if result is some(value) { node.value_at(key: key) returned some(value) }

  Shortcut { frame, cell_start } = try @names.find(shortcuts.hash_of(key))
  root = @pool.root()
  first = space.pool_start(@pool.log.layout())

  // The frame may have another page by now. But any leaf that has the key is the one to ask.
  @pool.log.view_frame(frame, (block, bytes) => {
    if block >= first or block == root { node.value_at(bytes, cell_start, key) } else { none }
  })
}

// Once a leaf has been loaded for one name, noting all of its names costs little more.
fn Tree.add_shortcuts(edit self, leaf: u32) {
  frame = @pool.log.fetch(leaf)
  var found = [(u32(0), Size(0)); node.max_count], count = 0
  @pool.log.view(
    leaf,
    bytes => for i in 0..node.count(bytes) {
      key = node.cell(bytes, i).key
      if key.name.is_empty() { continue }
      found[count] = (shortcuts.hash_of(key), node.cell_start(bytes, i))
      @names.prefetch(found[count].0)
      count += 1
    },
  )

  for (hash, cell_start) in found[..count] { @names.add(hash, Shortcut { frame, cell_start }) }
}

// Visits every cell of the leaf where a key belongs, in order.
pub fn Tree.each_near(edit self, key: Key, visit: fn(Cell)) {
  @pool.log.view(@leaf_for(key), bytes => {
    for i in 0..node.count(bytes) { visit(node.cell(bytes, i)) }
  })
}

inline fn Tree.leaf_for(edit self, key: Key) -> u32 {
  claim if succeeds {
    Tree.descend(key: key) returned result
      or any finger in old @fingers { finger.covers(key) and finger.leaf == result }
  }

  prefix = (key.owner, key.offset)
  for finger in @fingers {
    if finger.low <= prefix and prefix < finger.high { return finger.leaf }
  }

  @descend(key)
}

fn Tree.descend(edit self, key: Key) -> u32 {
  var finger = Finger { leaf: @pool.root(), low: (0, 0), high: (u64.max_value(), 0) }
  (top, stamp) = @pool.log.view(finger.leaf, bytes => (node.level(bytes), page.stamp_in(bytes)))
  @root_stamp = stamp
  var level = Int(top)
  while level > 0 {
    finger = @pool.log.view(finger.leaf, bytes => narrowed(finger, bytes, key))
    level -= 1
  }

  // A name's leaf is seldom wanted twice, and would only displace one that is.
  if key.name.is_empty() {
    @fingers[@next_finger] = finger
    @next_finger = (@next_finger + 1) % finger_count
  }

  @pool.log.view(finger.leaf, node.prefetch)
  finger.leaf
}

spec fn leads_to(branch: PageBytes, key: Key, child: u32) -> Bool {
  node.is_readable(branch) and any end in 1..=node.count(branch) {
    node.belongs_at(branch, key, end) and child == node.cell(branch, end - 1).value.tag
  }
}

// Moves a finger from a branch to its child that has the key.
inline fn narrowed(finger: Finger, branch: PageBytes, key: Key) -> Finger {
  spec is_branch = node.is_readable(branch) and node.level(branch) > 0 and node.count(branch) > 0
  claim if is_branch { leads_to(branch, key, result.leaf) }

  // Every key that the new finger covers would have come to this branch, and gone on to that child.
  claim every other: Key {
    if is_branch and result.covers(other) {
      finger.covers(other) and leads_to(branch, other, result.leaf)
    }
  }

  if node.level(branch) == 1 { node.prefetch(branch) }
  end = node.end_of(branch, key)
  Cell { key: first, value } = node.cell(branch, end - 1)
  var result = Finger { ..finger, leaf: value.tag }

  // If the child starts at a name, then other keys with that prefix are in the child before it.
  if end > 1 {
    low = (first.owner, first.offset + u64(Int(not first.name.is_empty())))
    if low > finger.low { result.low = low }
  }

  if end < node.count(branch) {
    next = node.cell(branch, end).key
    if (next.owner, next.offset) < finger.high { result.high = (next.owner, next.offset) }
  }

  result
}

fn Tree.forget_fingers(edit self) { @fingers = [no_finger; finger_count] }

// Where a key belongs in a node: before the cell at `end`, and after the one that has `previous`.
data Place { level: u8, count: Size, end: Size, previous: Value? = none, is_exact: Bool = false }

fn Place.child(self) -> u32 {
  @previous?.tag else panic("a branch's first cell precedes any key")
}

fn Tree.locate(edit self, block: u32, key: Key) -> Place {
  @pool.log.view(block, bytes => {
    place = Place {
      level: node.level(bytes),
      count: node.count(bytes),
      end: node.end_of(bytes, key),
    }

    if place.end == 0 { return place }
    cell = node.cell(bytes, place.end - 1)
    Place { ..place, previous: cell.value, is_exact: cell.key == key }
  })
}

fn Tree.child(edit self, block: u32, i: Int) -> u32 {
  @pool.log.view(block, bytes => node.cell(bytes, i).value.tag)
}

// Visits the cells after `key` in order, until `visit` returns false.
pub fn Tree.each_after(edit self, key: Key, visit: fn(Cell) -> Bool) { @each(key, :forward, visit) }

// Visits the cells at or before `key`, last first, until `visit` returns false.
pub fn Tree.each_back_from(edit self, key: Key, visit: fn(Cell) -> Bool) {
  @each(key, :backward, visit)
}

table Direction | step: Int {
  forward       | 1
  backward      | -1
}

fn Tree.each(edit self, key: Key, way: Direction, visit: fn(Cell) -> Bool) {
  leaf = @leaf_for(key)
  if @walk_leaf(leaf, key, way, visit) { _ = @walk(@pool.root(), leaf, key, way, visit) }
}

// This and `walk` return false if `visit` did.
fn Tree.walk_leaf(edit self, leaf: u32, key: Key, way: Direction, visit: fn(Cell) -> Bool) -> Bool {
  @pool.log.view(leaf, bytes => {
    count = node.count(bytes)
    var i = node.end_of(bytes, key) - Int(way == :backward)
    while 0 <= i < count and visit(node.cell(bytes, i)) {
      decreases if way == :forward { count - i } else { i }

      i += way.step
    }

    not 0 <= i < count
  })
}

// Goes on from the leaf `done`, which has been visited.
fn Tree.walk(
  edit self,
  block: u32,
  done: u32,
  key: Key,
  way: Direction,
  visit: fn(Cell) -> Bool,
) -> Bool {
  if block == done { return true }
  if @pool.log.view(block, node.level) == 0 { return @walk_leaf(block, key, way, visit) }
  place = @locate(block, key)
  var i = place.end - 1
  while 0 <= i < place.count {
    // allow(may-not-terminate): each call is a level lower in the tree.
    if not @walk(@child(block, i), done, key, way, visit) { return false }
    i += way.step
  }

  true
}

// Adds a key or changes its value. That takes at most one free block more than the tree's height.
pub fn Tree.put(edit self, key: Key, value: Value) {
  leaf = @leaf_for(key)
  if node.put(edit @pool.log.change(leaf), Cell { key, value }) is some(cell_start) {
    if key.name.is_empty() { return }
    @names.add(shortcuts.hash_of(key), Shortcut { frame: @pool.log.fetch(leaf), cell_start })
    return
  }

  @forget_fingers()
  _ = @put_under(@pool.root(), Cell { key, value })
}

// A new node, and the first key that belongs in it.
data Sibling { block: u32, owner: u64, offset: u64, name: List<u8> }

fn Sibling.cell(self) -> Cell {
  key = Key { owner: @owner, offset: @offset, name: @name }
  Cell { key, value: Value { number: 0, tag: @block } }
}

// Adds a key that isn't in the tree.
fn Tree.put_under(edit self, block: u32, cell: Cell) -> Sibling? {
  place = @locate(block, cell.key)
  if place.level > 0 {
    // allow(may-not-terminate): each call is a level lower in the tree.
    sibling = try @put_under(place.child(), cell)
    return @insert(block, place, sibling.cell())
  }

  @insert(block, place, cell)
}

// Inserts a cell in a node, and returns the node's new sibling if it had to be split.
fn Tree.insert(edit self, block: u32, place: Place, cell: Cell) -> Sibling? {
  edit changed = @pool.log.change(block)
  if node.insert(edit changed, place.end, cell) { return none }
  before = copy changed
  var cells = node.cells(before)
  cells.insert(place.end, cell)
  if node.fits(cells) {
    node.rebuild(edit changed, place.level, cells)
    return none
  }

  // New ids only go up, so a leaf that's split at its end is left nearly full. The sibling takes an
  // old cell too, or keys that came in falling order would each split it again.
  is_at_end = place.level == 0 and place.end == place.count
  cut = if is_at_end { place.count - 1 } else { node.half_of(cells) }
  right = @new_node(place.level, cells[cut..])
  if block != @pool.root() {
    edit left = @pool.log.change(block)
    if is_at_end {
      node.remove(edit left, cut)
    } else {
      node.rebuild(edit left, place.level, cells[..cut])
    }

    return right
  }

  left = @new_node(place.level, cells[..cut])
  node.rebuild(edit @pool.log.change(block), place.level + 1, [left.cell(), right.cell()])
  none
}

fn Tree.new_node(edit self, level: u8, cells: [Cell]) -> Sibling {
  block = @pool.new_page()
  node.rebuild(edit @pool.log.change(block), level, cells)
  key = cells[0].key
  Sibling { block, owner: key.owner, offset: key.offset, name: key.name }
}

// Removes a key, if it's there.
pub fn Tree.remove(edit self, key: Key) {
  // It works on a full disk.
  claim never uses Space.allocate

  leaf = @leaf_for(key)
  place = @locate(leaf, key)
  if not place.is_exact { return }
  if place.count > 1 {
    edit changed = @pool.log.change(leaf)
    node.remove(edit changed, place.end - 1)
    if node.note_loss(edit changed, key) and @merge_around(key, :leaf) { @lower_root() }
    return
  }

  @forget_fingers()
  _ = @remove_under(@pool.root(), key)
  _ = @merge_around(key, :any_node)
  @lower_root()
}

// Has the root take the place of an only child.
fn Tree.lower_root(edit self) {
  claim if has_reshaped() or are_forgotten(old @fingers) { are_forgotten(@fingers) }

  root = @pool.root()
  while @pool.log.view(root, bytes => node.level(bytes) > 0 and node.count(bytes) == 1) {
    only = @child(root, 0)
    bytes = @pool.log.view(only, each => copy each)
    @pool.log.change(root).span(0, body_size).copy_from(bytes[..body_size])
    @forget_fingers()
    @pool.release_page(only)
  }
}

// Removes a key that's in the tree, and returns whether the node is left empty.
fn Tree.remove_under(edit self, block: u32, key: Key) -> Bool {
  place = @locate(block, key)
  if place.level > 0 {
    below = place.child()

    // allow(may-not-terminate): each call is a level lower in the tree.
    if not @remove_under(below, key) { return false }
    @pool.release_page(below)
  }

  node.remove(edit @pool.log.change(block), place.end - 1)
  place.count == 1
}

// Packs cells that are in order into the nodes of a new tree, and returns its root. `store` is
// given each other node, and returns its block.
pub fn build(take cells: List<Cell>, store: fn(edit Page) -> u32 fails Problem) -> Page {
  var row = cells, level = u8(0), built = Page.new()
  while not node.fits(row) {
    var above = List<Cell>(), rest = row[..]
    while not rest.is_empty() {
      count = node.count_that_fit(rest)
      node.rebuild(edit built, level, rest[..count])
      above.push(Cell { key: rest[0].key, value: Value { number: 0, tag: store(edit built) } })
      rest = rest[count..]
    }

    row = above
    level += 1
  }

  node.rebuild(edit built, level, row)
  built
}

// Switches to a tree that was built in unused blocks. The caller has to replace the bitmap too.
pub fn Tree.replace_with(edit self, root: Page, old_nodes: [u32]) {
  @forget_fingers()
  for block in old_nodes { @pool.log.free(block) }
  @pool.log.overwrite(@pool.root(), root.bytes[..body_size])
}
