// Reads every page of a volume that can be found.

import ../files/block_set { BlockSet }
import ../files/node
import ../files/space { Ledger, Run, Space }
import ../files/tree { Tree }
import ../journal/journal { Examiner }
import ../journal/page { Page }
import ./spans { Span }
import ./strays

pub data Survey {
  examiner: Examiner,
  ledger: Ledger,

  // The blocks of the tree's nodes, apart from the root.
  nodes: List<u32> = [],
  leaves: List<Page> = [],

  // Where lost leaves may have had keys.
  gaps: List<Span> = [],
}

pub fn of(tree: Tree) -> Survey {
  var examiner = Examiner.new(tree.pool.log)
  ledger = tree.pool.ledger(edit examiner)
  var survey = Survey { examiner, ledger }
  under_lost_branches = survey.walk(tree)
  if not under_lost_branches.is_empty() { survey.search(tree, under_lost_branches) }
  survey
}

// A node, and the keys that belong under it.
data Place { block: u32, span: Span, is_leaf: Bool }

// Reads the nodes that the root leads to, and returns the keys that were under lost branches.
fn Survey.walk(edit self, tree: Tree) -> List<Span> {
  var cut_off = List<Span>()
  var pending: List<Place> = [
    Place { block: tree.pool.root(), span: spans.everything, is_leaf: false },
  ]
  while pending.pop() is some(place) {
    if place.block != tree.pool.root() { @nodes.push(place.block) }
    match @examiner.read(tree.pool.log, place.block) {
      some(leaf) if node.level(leaf.bytes) == 0 => @leaves.push(leaf)
      some(branch) => pending.extend(children_of(branch, place.span).reversed())
      none if place.is_leaf => @gaps.push(place.span)
      none => cut_off.push(place.span)
    }
  }

  cut_off
}

fn children_of(branch: Page, whole: Span) -> List<Place> {
  cells = node.cells(branch)
  List.filled_by(cells.size, i => {
    low = if i == 0 { whole.low } else { spans.start_at(cells[i].key) }
    high = cells.get(i + 1).map(next => spans.end_before(next.key)) else whole.high
    Place {
      block: cells[i].value.tag,
      span: Span { low, high },
      is_leaf: node.level(branch.bytes) == 1,
    }
  })
}

// Adds the nodes that no branch leads to any more.
fn Survey.search(edit self, tree: Tree, cut_off: [Span]) {
  var has_lost_leaf = not @gaps.is_empty()
  reached = Set.of(@nodes)
  for block in Set.of(tree.pool.log.known_pages()) {
    if block < space.pool_start(tree.pool.log.layout()) or reached.has(block) { continue }
    match @examiner.read(tree.pool.log, block) {
      some(found) => @add(block, found)
      none => {
        @nodes.push(block)
        has_lost_leaf = true
      }
    }
  }

  blocks = @unexplained(tree.pool).list()
  candidates = @worth_reading(tree, blocks).filter_map(strays.read)
  choice = strays.choose(candidates, blocks, @ledger.is_bitmap_whole)

  // If the root was a branch, it had two children. If not, it's the lost leaf of every upload.
  is_trusted = choice.fit != :broken
    and @ledger.is_bitmap_whole
    and not has_lost_leaf
    and @nodes.size + choice.chosen.size >= 2
  if is_trusted {
    for stray in choice.chosen { @add(stray.block, stray.found) }
  }

  if is_trusted and choice.fit == :exact { return }
  whole = @leaves.map(spans.inside).sorted_by(span => span.low)
  for span in cut_off { @gaps.extend(span.without(whole)) }
}

// If a lost root was the only leaf, then what's left of it may still say that these are contents.
fn Survey.worth_reading(edit self, tree: Tree, blocks: [u32]) -> List<u32> {
  root = tree.pool.root()
  remains = if @examiner.lost.has(root) { @examiner.remains(tree.pool.log, root) } else { none }
  runs = remains.map(strays.contents_of) else []
  blocks.filter(block => not runs.any(run => run.first <= block < run.end()))
}

fn Survey.add(edit self, block: u32, take found: Page) {
  @nodes.push(block)
  if node.level(found.bytes) == 0 { @leaves.push(found) }
}

// Returns the blocks that are in use, but aren't known to be nodes or contents.
pub fn Survey.unexplained(self, pool: Space) -> BlockSet {
  var blocks = @ledger.marked
  for run in pool.released + @leaves.flat_map(strays.contents_of) { blocks.remove(run) }
  for block in @nodes { blocks.remove(Run { first: block, count: 1 }) }
  blocks
}
