// Works out what damage has cost a volume, and makes the volume whole.

import ../files/space { Run }
import ../files/tree { Tree }
import ../problem { Problem }
import ./inventory { Inventory }
import ./survey { Survey }

// Each list is sorted. Paths begin with "/", and say where things are after the repair.
pub data Report {
  damaged: List<Int> = [],      // The blocks of the damaged pages that were found.
  lost: List<Text> = [],        // The files that are removed, where they still had a path.
  incomplete: List<Text> = [],  // The folders that may have lost entries.
  found: List<Text> = [],       // The new paths of whatever lost its name.
}

// All that a repair needs is read first, so it can't meet damage partway.
pub type Plan {
  pub readonly report: Report,
  survey: Survey,
  kept: Inventory = Inventory {},
  last_id: u64 = 0,
}

// No id up to `last_given` is used again, since a handle may have it.
pub fn plan(tree: Tree, last_given: u64) -> Plan {
  found = survey.of(tree)
  report = Report { damaged: found.examiner.damaged.map(block => Int(block)).sorted() }
  if report.damaged.is_empty() { return Plan { report, survey: found } }

  kept = inventory.of(found.leaves)
  last_id = found.ledger.last_id() else max(kept.last_id(), last_given)
  Plan { report, survey: found, kept, last_id }
}

// Fails if the repair can't be made.
pub fn Plan.check_possible(self, tree: Tree) {
  for block in @survey.nodes + [tree.pool.root()] {
    if @survey.examiner.damaged.has(block) { fail Problem.damaged(block) }
  }
}

pub fn Plan.carry_out(self, edit tree: Tree) {
  var used = tree.pool.no_blocks()
  @kept.add_contents_to(edit used)
  for block in @survey.nodes { used.add(Run { first: block, count: 1 }) }
  tree.pool.commit_anew(@survey.ledger, @survey.examiner.damaged, used, @last_id)
}
