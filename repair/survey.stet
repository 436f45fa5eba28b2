// Reads every page of a volume that can be found.

import ../files/node
import ../files/space { Ledger }
import ../files/tree { Tree }
import ../journal/journal { Examiner }
import ../journal/page { Page }

pub data Survey {
  examiner: Examiner,
  ledger: Ledger,

  // The blocks of the tree's nodes, apart from the root.
  nodes: List<u32> = [],

  // These are in the order of their keys.
  leaves: List<Page> = [],
}

pub fn of(tree: Tree) -> Survey {
  var examiner = Examiner.new(tree.pool.log)
  ledger = tree.pool.ledger(edit examiner)
  var survey = Survey { examiner, ledger }
  survey.walk(tree)
  survey
}

fn Survey.walk(edit self, tree: Tree) {
  var pending: List<u32> = [tree.pool.root()]
  while pending.pop() is some(block) {
    if block != tree.pool.root() { @nodes.push(block) }
    found = @examiner.read(tree.pool.log, block) else continue
    if node.level(found.bytes) == 0 {
      @leaves.push(found)
    } else {
      for cell in reverse node.cells(found) { pending.push(cell.value.tag) }
    }
  }
}
