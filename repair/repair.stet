// Works out what damage has cost a volume.

import ../files/tree { Tree }
import ./survey

// Each list is sorted. Paths begin with "/", and say where things are after the repair.
pub data Report {
  damaged: List<Int> = [],      // The blocks of the damaged pages that were found.
  lost: List<Text> = [],        // The files that are removed, where they still had a path.
  incomplete: List<Text> = [],  // The folders that may have lost entries.
  found: List<Text> = [],       // The new paths of whatever lost its name.
}

pub fn check(tree: Tree) -> Report {
  Report { damaged: survey.of(tree).examiner.damaged.map(block => Int(block)).sorted() }
}
