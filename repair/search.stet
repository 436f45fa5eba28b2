// Looks for the nodes that were under a lost branch, without ever taking an upload for one.

part of survey

// What else is known to be damaged, beside the lost branches.
type OtherDamage =
  | nothing
  | leaf_or_bitmap  // Used blocks may then be unexplained, though every stray node has been found.
  | stray_node      // A node under a lost branch is lost too, and nothing says what it had.

// Tries three kinds of evidence, the surest first. Each leaves fewer blocks unexplained for the
// next. If a node may still be missing, the gaps between the leaves that were found are noted.
fn Survey.search(edit self, tree: Tree, lost_branches: [Place]) {
  // 1. What the mount knows. No upload is in the cache, or has a chain or a finger.
  known = @known_strays(tree)
  for block in known { @add_node(block, @examiner.read(tree.pool.log, block)) }
  other = @other_damage(known)
  var unexplained = @unexplained(tree.pool)

  // 2. Stamps. No upload has the secret, but a node from before stamps has none either.
  @add_strays(@stamped_strays(unexplained), edit unexplained)

  // 3. Which blocks account for all the rest. That only rules out an upload if its own leaf is
  // among them, so it isn't tried when there's other damage.
  if other == :nothing {
    @add_strays(@unstamped_strays(tree, lost_branches, unexplained), edit unexplained)
  }

  if not @has_every_node(other, unexplained) { @add_gaps(tree, lost_branches) }
}

// Whether it's certain that no node is missing under the lost branches.
fn Survey.has_every_node(self, other: OtherDamage, unexplained: BlockSet) -> Bool {
  match other {
    :nothing => @nodes.size >= min_children and unexplained.size() == 0
    :leaf_or_bitmap => not @nodes.is_empty() and match @ledger.stamping.node_count {
      // A version from before stamps may have added nodes that the count lacks.
      some(count) => @nodes.size == count and not unexplained.list().any(strays.could_be_node)
      none => @ledger.is_bitmap_whole and unexplained.size() == 0
    }
    :stray_node => false
  }
}

// A root that's a branch has this many. With fewer, a lost root was the leaf of every upload.
const min_children = 2

fn Survey.other_damage(self, known: [u32]) -> OtherDamage {
  if known.any(block => @examiner.lost.has(block)) { return :stray_node }
  if @gaps.is_empty() and @ledger.is_bitmap_whole { :nothing } else { :leaf_or_bitmap }
}

// ## The evidence

// Returns the blocks that the mount knows to be nodes, and that the root didn't lead to.
fn Survey.known_strays(self, tree: Tree) -> List<u32> {
  var reached = Set.of(@nodes), found = List<u32>()
  for block in tree.pool.log.known_pages() + tree.recent_leaves().map(finger => finger.leaf) {
    if block >= space.pool_start(tree.pool.log.layout()) and reached.add(block) {
      found.push(block)
    }
  }

  found
}

fn Survey.stamped_strays(self, unexplained: BlockSet) -> List<Stray> {
  Stamping { secret, node_count } = @ledger.stamping

  // With no nodes under it, the root was a leaf.
  if secret == no_secret or node_count == 0 { return [] }

  blocks = unexplained.list()
  candidates = blocks.filter_map(block => strays.read(block, :stamped(secret)))
  strays.choose(candidates, blocks, @ledger.is_bitmap_whole).chosen
}

fn Survey.unstamped_strays(
  edit self,
  tree: Tree,
  lost_branches: [Place],
  unexplained: BlockSet,
) -> List<Stray> {
  blocks = unexplained.list()
  if blocks.is_empty() or not @has_sign_of_unstamped(tree, lost_branches, blocks) { return [] }
  candidates = @worth_reading(tree, blocks).filter_map(block => strays.read(block, :any_stamp))
  Choice { chosen, is_consistent } = strays.choose(candidates, blocks, true)
  if is_consistent and @nodes.size + chosen.size >= min_children { chosen } else { [] }
}

// Whether there's a sign of nodes without stamps among these blocks that no upload could give.
// Without one, they may be a lost leaf and its files, and one of those may look like a leaf.
fn Survey.has_sign_of_unstamped(
  edit self,
  tree: Tree,
  lost_branches: [Place],
  blocks: [u32],
) -> Bool {
  if @ledger.shows_unstamped_nodes() { return true }

  // No node that was counted is missing, so nothing else could have left blocks unexplained.
  if @ledger.stamping.node_count is some(count) and not @nodes.is_empty() and count <= @nodes.size {
    return true
  }

  // A branch, or what's left of one, names a node that the stamps didn't find.
  remains = lost_branches.filter_map(branch => @examiner.remains(tree.pool.log, branch.block))
  children = Set.of((remains + @stray_branches).flat_map(strays.children_of))
  blocks.any(block => children.has(block) and strays.could_be_node(block))
}

// If a lost root was the only leaf, then what's left of it may still say that these are contents.
fn Survey.worth_reading(edit self, tree: Tree, blocks: [u32]) -> List<u32> {
  root = tree.pool.root()
  if not @examiner.lost.has(root) { return blocks }
  runs = @examiner.remains(tree.pool.log, root).map(strays.contents_of) else []
  blocks.filter(block => not runs.any(run => run.first <= block < run.end()))
}

// ## Noting what was found

fn Survey.add_node(edit self, block: u32, take found: Page?) {
  @nodes.push(block)
  match take found {
    some(leaf) if node.level(leaf.bytes) == 0 => @leaves.push(leaf)
    some(branch) => @stray_branches.push(branch)
    none => {}
  }
}

fn Survey.add_strays(edit self, chosen: [Stray], edit unexplained: BlockSet) {
  for stray in chosen {
    @add_node(stray.block, stray.found)
    unexplained.remove_all(stray.runs())
  }
}

// Notes the keys under the lost branches that no whole leaf is known to cover.
fn Survey.add_gaps(edit self, tree: Tree, lost_branches: [Place]) {
  fingered = tree.recent_leaves().filter(finger => not @examiner.lost.has(finger.leaf))
  var whole =
    @leaves.map(spans.inside) + fingered.map(finger => Span { low: finger.low, high: finger.high })
  whole.sort_by(span => span.low)
  for branch in lost_branches { @gaps.extend(branch.span.without(whole)) }
}
