// Reads every page of a volume that can be found.

import ../files/node
import ../files/space
import ../files/tree { Tree }
import ../journal/journal { Examiner }

pub data Survey { examiner: Examiner }

pub fn of(tree: Tree) -> Survey {
  log = tree.pool.log
  var survey = Survey { examiner: Examiner.new(log) }
  for block in tree.pool.summary()..space.pool_start(log.layout()) {
    if block != tree.pool.root() { _ = survey.examiner.read(log, u32(block)) }
  }

  survey.walk(tree)
  survey
}

fn Survey.walk(edit self, tree: Tree) {
  var pending: List<u32> = [tree.pool.root()]
  while pending.pop() is some(block) {
    found = @examiner.read(tree.pool.log, block) else continue
    if node.level(found.bytes) == 0 { continue }
    for cell in reverse node.cells(found) { pending.push(cell.value.tag) }
  }
}
