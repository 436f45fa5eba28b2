// Reads every page of a volume that can be found.

part search

import ../files/block_set { BlockSet }
import ../files/node
import ../files/space { Ledger, Run, Space }
import ../files/stamps { Secret, Stamp, Stamping, no_secret }
import ../files/tree { Tree }
import ../journal/journal { Examiner }
import ../journal/page { Page }
import ./spans { Span }
import ./strays { Choice, Stray }

pub data Survey {
  examiner: Examiner,
  ledger: Ledger,

  // The blocks of the tree's nodes, apart from the root.
  nodes: List<u32> = [],
  leaves: List<Page> = [],

  // The branches that were under a lost one.
  stray_branches: List<Page> = [],

  // How many of the nodes that the root leads to seem to have been stamped with each secret.
  secrets: Map<Secret, Int> = Map(),

  // There's none if the root is lost.
  root_stamp: Stamp? = none,

  // Where lost leaves may have had keys.
  gaps: List<Span> = [],
}

pub fn of(tree: Tree) -> Survey {
  var examiner = Examiner.new(tree.pool.log)
  ledger = tree.pool.ledger(edit examiner)
  var survey = Survey { examiner, ledger }
  lost_branches = survey.walk(tree)
  if not lost_branches.is_empty() { survey.search(tree, lost_branches) }
  survey
}

// A node, and the keys that belong under it.
data Place { block: u32, span: Span, is_leaf: Bool }

// Reads the nodes that the root leads to, and returns the lost branches.
fn Survey.walk(edit self, tree: Tree) -> List<Place> {
  var cut_off = List<Place>()
  var pending: List<Place> = [
    Place { block: tree.pool.root(), span: spans.everything, is_leaf: false },
  ]
  while pending.pop() is some(place) {
    found = @examiner.read(tree.pool.log, place.block)
    if place.block == tree.pool.root() {
      @root_stamp = found?.stamp()
    } else {
      @nodes.push(place.block)
      if found is some(whole) { @secrets.increment(stamps.secret_of(whole, place.block)) }
    }

    match found {
      some(leaf) if node.level(leaf.bytes) == 0 => @leaves.push(leaf)
      some(branch) => pending.extend(places_under(branch, place.span).reversed())
      none if place.is_leaf => @gaps.push(place.span)
      none => cut_off.push(place)
    }
  }

  cut_off
}

fn places_under(branch: Page, whole: Span) -> List<Place> {
  cells = node.cells(branch)
  List.filled_by(cells.size, i => {
    low = if i == 0 { whole.low } else { spans.start_at(cells[i].key) }
    high = cells.get(i + 1).map(next => spans.end_before(next.key)) else whole.high
    Place {
      block: cells[i].value.tag,
      span: Span { low, high },
      is_leaf: node.level(branch.bytes) == 1,
    }
  })
}

// Returns how the nodes are stamped, if none is lost. Any one stamp may have been misread, so
// unless the summary has the secret, it takes two that agree.
pub fn Survey.stamping(self) -> Stamping {
  agreed = @secrets.keys()
    .filter(found => @secrets[found] + Int(found == @ledger.stamping.secret) > 1)
    .max_by(found => @secrets[found])
  is_saved = @ledger.summary is not none and @ledger.stamping.secret != no_secret
  secret = if is_saved { @ledger.stamping.secret } else { agreed else no_secret }
  are_stamped = @secrets.all((found, _) => stamps.are_alike(found, secret))
  Stamping { secret, node_count: if are_stamped { @nodes.size } else { none } }
}

// Returns the gaps that may have had extents. None did if every used block is accounted for.
pub fn Survey.extent_gaps(self, pool: Space) -> List<Span> {
  if @ledger.is_bitmap_whole and @unexplained(pool).size() == 0 { [] } else { @gaps }
}

// Returns the blocks that are in use, but aren't known to be nodes or contents.
fn Survey.unexplained(self, pool: Space) -> BlockSet {
  var blocks = @ledger.marked
  blocks.remove_all(pool.released + @leaves.flat_map(strays.contents_of))
  for block in @nodes { blocks.remove(Run { first: block, count: 1 }) }
  blocks
}
