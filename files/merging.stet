// Merges neighboring nodes that removals have left small, so that the keys that stay don't hold on
// to the space of those that went. Two neighbors that stay apart have about 3/4 of a page between
// them, or more.
//
// No removal depends on this, so a node that can't be read is left as it is.

part of tree

// Which of the nodes that lead to a key may have become smaller.
type Shrunk = leaf | any_node

// Merges the nodes that lead to a key with their neighbors, from the leaf up. Returns whether the
// root may have lost a child.
fn Tree.merge_around(edit self, key: Key, shrunk: Shrunk) -> Bool {
  claim if has_reshaped() or are_forgotten(old @fingers) { are_forgotten(@fingers) }

  path = @if_readable((edit tree) => tree.branches_above(key)) else return false

  // The rest of a call can change up to four pages at each level, and the summary. A merge needs
  // three.
  reserve = 4 * (path.size + 1) + 4
  for (branch, place) in reverse path {
    has_next = place.end < place.count and @merge(branch, place.end, reserve)
    has_previous = place.end > 1 and @merge(branch, place.end - 1, reserve)
    if shrunk == :leaf and not (has_next or has_previous) { return false }
  }

  true
}

// Returns the branches that lead to a key, from the root down.
fn Tree.branches_above(edit self, key: Key) -> List<(u32, Place)> {
  var path = List<(u32, Place)>(), block = @pool.root()
  for _ in 1..@height() {
    place = @locate(block, key)
    path.push((block, place))
    block = place.child()
  }

  path
}

// Moves a branch's child `i` into the one before it, if they're small enough, and the batch has
// room for `reserve` more pages.
fn Tree.merge(edit self, branch: u32, i: Int, reserve: Size) -> Bool {
  claim if has_reshaped() or are_forgotten(old @fingers) { are_forgotten(@fingers) }

  if not @pool.has_room_for(reserve) { return false }
  if @if_readable((edit tree) => tree.prepare_merge(branch, i)) != true { return false }

  parent = copy @pool.log.change(branch)
  (left, right) = (@child(branch, i - 1), @child(branch, i))
  (first, second) = (copy @pool.log.change(left), copy @pool.log.change(right))
  (level, seam) = (node.level(first.bytes), node.count(first.bytes))
  var cells = node.cells(first) + node.cells(second)

  // A branch's first key means nothing, and its parent has the one that belongs there.
  if level > 0 { cells[seam].key = node.cell(parent.bytes, i).key }
  @forget_fingers()
  node.rebuild(edit @pool.log.change(left), level, cells)
  node.remove(edit @pool.log.change(branch), i)
  @pool.release_page(right)

  prove are_forgotten(@fingers)

  // allow(may-not-terminate): each call is a level lower in the tree.
  if level > 0 { _ = @merge(left, seam, reserve) }
  true
}

// Returns whether a merge is due. If so, its pages are put in the batch, so it can't fail partway.
fn Tree.prepare_merge(edit self, branch: u32, i: Int) -> Bool {
  (left, right) = (@child(branch, i - 1), @child(branch, i))
  size = @pool.log.view(left, node.size) + @pool.log.view(right, node.size)
  if size > node.max_merged_size { return false }
  for block in [branch, left, right] { _ = @pool.log.change(block) }
  true
}

// Tries twice, so that one bad read changes nothing.
fn Tree.if_readable<R: Owned>(edit self, work: fn(edit Tree) -> R fails Problem) -> R? {
  for _ in 0..2 {
    return work(edit self) catch :damaged(_) | :device_failed { continue }
  }

  none
}
