// Reads every page of a volume that can be found.

import ../files/block_set { BlockSet }
import ../files/node
import ../files/space { Ledger, Run, Space }
import ../files/stamps { Secret, Stamping, no_secret }
import ../files/tree { Tree }
import ../journal/journal { Examiner }
import ../journal/page { Page }
import ./spans { Span }
import ./strays { Choice, Stray }

pub data Survey {
  examiner: Examiner,
  ledger: Ledger,

  // The blocks of the tree's nodes, apart from the root.
  nodes: List<u32> = [],
  leaves: List<Page> = [],

  // The branches that were under a lost one.
  stray_branches: List<Page> = [],

  // How many of the nodes that the root leads to seem to have been stamped with each secret.
  secrets: Map<Secret, Int> = Map(),

  // This is blank if the root is lost.
  root_stamp: u32 = 0,

  // Where lost leaves may have had keys.
  gaps: List<Span> = [],
}

pub fn of(tree: Tree) -> Survey {
  var examiner = Examiner.new(tree.pool.log)
  ledger = tree.pool.ledger(edit examiner)
  var survey = Survey { examiner, ledger }
  lost_branches = survey.walk(tree)
  if not lost_branches.is_empty() { survey.search(tree, lost_branches) }
  survey
}

// A node, and the keys that belong under it.
data Place { block: u32, span: Span, is_leaf: Bool }

// Reads the nodes that the root leads to, and returns the lost branches.
fn Survey.walk(edit self, tree: Tree) -> List<Place> {
  var cut_off = List<Place>()
  var pending: List<Place> = [
    Place { block: tree.pool.root(), span: spans.everything, is_leaf: false },
  ]
  while pending.pop() is some(place) {
    found = @examiner.read(tree.pool.log, place.block)
    if place.block == tree.pool.root() {
      @root_stamp = found?.stamp() else 0
    } else {
      @nodes.push(place.block)
      if found is some(whole) { @secrets.increment(stamps.secret_of(whole, place.block)) }
    }

    match found {
      some(leaf) if node.level(leaf.bytes) == 0 => @leaves.push(leaf)
      some(branch) => pending.extend(children_of(branch, place.span).reversed())
      none if place.is_leaf => @gaps.push(place.span)
      none => cut_off.push(place)
    }
  }

  cut_off
}

fn children_of(branch: Page, whole: Span) -> List<Place> {
  cells = node.cells(branch)
  List.filled_by(cells.size, i => {
    low = if i == 0 { whole.low } else { spans.start_at(cells[i].key) }
    high = cells.get(i + 1).map(next => spans.end_before(next.key)) else whole.high
    Place {
      block: cells[i].value.tag,
      span: Span { low, high },
      is_leaf: node.level(branch.bytes) == 1,
    }
  })
}

// Adds the nodes that no branch leads to any more, and the gaps between them if any may be missing.
fn Survey.search(edit self, tree: Tree, cut_off: [Place]) {
  has_lost_leaf = not @gaps.is_empty()
  are_known_whole = @add_known(tree)
  if @ledger.stamping.secret != no_secret { @add_stamped(tree) }
  has_all = if are_known_whole and not has_lost_leaf and @ledger.is_bitmap_whole {
    @add_unstamped(tree, cut_off)
  } else {
    are_known_whole and @has_every_node(tree)
  }

  if has_all { return }
  fingered = tree.recent_leaves().filter(finger => not @examiner.lost.has(finger.leaf))
  var whole =
    @leaves.map(spans.inside) + fingered.map(finger => Span { low: finger.low, high: finger.high })
  whole.sort_by(span => span.low)
  for branch in cut_off { @gaps.extend(branch.span.without(whole)) }
}

// Adds the nodes that the mount knows of. Returns false if any is lost.
fn Survey.add_known(edit self, tree: Tree) -> Bool {
  var reached = Set.of(@nodes), are_whole = true
  for block in tree.pool.log.known_pages() + tree.recent_leaves().map(finger => finger.leaf) {
    if block < space.pool_start(tree.pool.log.layout()) or not reached.add(block) { continue }
    @nodes.push(block)
    match @examiner.read(tree.pool.log, block) {
      some(found) => @keep(found)
      none => are_whole = false
    }
  }

  are_whole
}

fn Survey.add_stamped(edit self, tree: Tree) {
  // With no nodes under it, the root was a leaf.
  if @ledger.stamping.node_count == 0 { return }

  blocks = @unexplained(tree.pool).list()
  candidates = blocks.filter_map(block => strays.read(block, @ledger.stamping.secret))
  @add(strays.choose(candidates, blocks, @ledger.is_bitmap_whole).chosen)
}

// This is for when the lost branches are all the damage that's known, so that the nodes have to
// account for every used block. Returns whether they do.
fn Survey.add_unstamped(edit self, tree: Tree, lost_branches: [Place]) -> Bool {
  blocks = @unexplained(tree.pool).list()
  is_needed = not blocks.is_empty() and @lacks_stamps(tree, lost_branches, blocks)
  readable = if is_needed { @worth_reading(tree, blocks) } else { [] }
  candidates = readable.filter_map(block => strays.read(block, 0))
  Choice { chosen, fit } = strays.choose(candidates, blocks, true)

  // If the root was a branch, it had two children. If not, it's the lost leaf of every upload.
  if fit == :broken or @nodes.size + chosen.size < 2 { return false }
  @add(chosen)
  fit == :exact
}

// Whether there's a sign of nodes without stamps among these blocks that no upload could give.
// Without one, they may be a lost leaf and its files, and one of those may look like a leaf.
fn Survey.lacks_stamps(edit self, tree: Tree, lost_branches: [Place], blocks: [u32]) -> Bool {
  if @ledger.lacks_stamps() { return true }

  // No node that was counted is missing, so nothing else could have left blocks unexplained.
  if @ledger.stamping.node_count is some(count) and not @nodes.is_empty() and count <= @nodes.size {
    return true
  }

  remains = lost_branches.filter_map(branch => @examiner.remains(tree.pool.log, branch.block))
  children = Set.of((remains + @stray_branches).flat_map(strays.children_of))
  blocks.any(block => children.has(block) and strays.read(block, 0) is not none)
}

// This is for when there's other damage, which can leave blocks unexplained.
fn Survey.has_every_node(self, tree: Tree) -> Bool {
  if @nodes.is_empty() { return false }
  blocks = @unexplained(tree.pool).list()
  count = @ledger.stamping.node_count else return @ledger.is_bitmap_whole and blocks.is_empty()
  @nodes.size == count and blocks.all(block => strays.read(block, 0) is none)
}

// If a lost root was the only leaf, then what's left of it may still say that these are contents.
fn Survey.worth_reading(edit self, tree: Tree, blocks: [u32]) -> List<u32> {
  root = tree.pool.root()
  if not @examiner.lost.has(root) { return blocks }
  runs = @examiner.remains(tree.pool.log, root).map(strays.contents_of) else []
  blocks.filter(block => not runs.any(run => run.first <= block < run.end()))
}

fn Survey.add(edit self, chosen: [Stray]) {
  for stray in chosen {
    @nodes.push(stray.block)
    @keep(stray.found)
  }
}

fn Survey.keep(edit self, found: Page) {
  if node.level(found.bytes) == 0 { @leaves.push(found) } else { @stray_branches.push(found) }
}

// Returns how the nodes are stamped, if none is lost. Any one stamp may have been misread, so
// unless the summary has the secret, it takes two that agree.
pub fn Survey.stamping(self) -> Stamping {
  agreed = @secrets.keys()
    .filter(found => @secrets[found] + Int(found == @ledger.stamping.secret) > 1)
    .max_by(found => @secrets[found])
  is_saved = @ledger.summary is not none and @ledger.stamping.secret != no_secret
  secret = if is_saved { @ledger.stamping.secret } else { agreed else no_secret }
  are_stamped = @secrets.all((found, _) => stamps.are_alike(found, secret))
  Stamping { secret, node_count: if are_stamped { @nodes.size } else { none } }
}

// Returns the gaps that may have had extents. None did if every used block is accounted for.
pub fn Survey.extent_gaps(self, pool: Space) -> List<Span> {
  if @ledger.is_bitmap_whole and @unexplained(pool).size() == 0 { [] } else { @gaps }
}

// Returns the blocks that are in use, but aren't known to be nodes or contents.
fn Survey.unexplained(self, pool: Space) -> BlockSet {
  var blocks = @ledger.marked
  for run in pool.released + @leaves.flat_map(strays.contents_of) { blocks.remove(run) }
  for block in @nodes { blocks.remove(Run { first: block, count: 1 }) }
  blocks
}
