// Reads every page of a volume that can be found.

import ../files/node
import ../files/space { Ledger }
import ../files/tree { Tree }
import ../journal/journal { Examiner }
import ../journal/page { Page }
import ./spans { Span }

pub data Survey {
  examiner: Examiner,
  ledger: Ledger,

  // The blocks of the tree's nodes, apart from the root.
  nodes: List<u32> = [],

  // These are in the order of their keys.
  leaves: List<Page> = [],

  // Where lost leaves may have had keys.
  gaps: List<Span> = [],
  lost_branches: List<Place> = [],
}

pub fn of(tree: Tree) -> Survey {
  var examiner = Examiner.new(tree.pool.log)
  ledger = tree.pool.ledger(edit examiner)
  var survey = Survey { examiner, ledger }
  survey.walk(tree)
  survey
}

// A node, and the keys that belong under it.
pub data Place { block: u32, span: Span, is_leaf: Bool }

fn Survey.walk(edit self, tree: Tree) {
  var pending: List<Place> = [
    Place { block: tree.pool.root(), span: spans.everything, is_leaf: false },
  ]
  while pending.pop() is some(place) {
    if place.block != tree.pool.root() { @nodes.push(place.block) }
    match @examiner.read(tree.pool.log, place.block) {
      some(leaf) if node.level(leaf.bytes) == 0 => @leaves.push(leaf)
      some(branch) => pending.extend(children_of(branch, place.span).reversed())
      none if place.is_leaf => @gaps.push(place.span)
      none => @lost_branches.push(place)
    }
  }
}

fn children_of(branch: Page, whole: Span) -> List<Place> {
  cells = node.cells(branch)
  List.filled_by(cells.size, i => {
    low = if i == 0 { whole.low } else { spans.start_at(cells[i].key) }
    high = cells.get(i + 1).map(next => spans.end_before(next.key)) else whole.high
    Place {
      block: cells[i].value.tag,
      span: Span { low, high },
      is_leaf: node.level(branch.bytes) == 1,
    }
  })
}
