// Works out what damage has cost a volume, and makes the volume whole.

import ../device { block_size }
import ../files/block_set { BlockSet, is_in }
import ../files/handles { Given }
import ../files/locations { Locations }
import ../files/space { Run, Space, Totals }
import ../files/stamps { Stamping }
import ../files/tree { Tree }
import ../journal/journal { Journal }
import ../problem { Problem }
import ./inventory { Inventory }
import ./leftovers { Leftovers }
import ./salvage
import ./survey { Survey }

// Each list is sorted. Paths begin with "/", and say where things are after the repair.
pub data Report {
  damaged: List<Int> = [],      // The blocks of the damaged pages that were found.
  lost: List<Text> = [],        // The files that are removed, where they still had a path.
  incomplete: List<Text> = [],  // The folders that may have lost entries.
  found: List<Text> = [],       // The new paths of whatever lost its name.
}

// All that a repair needs is read first, so it can't meet damage partway.
pub type Plan {
  pub readonly report: Report,
  survey: Survey,
  kept: Inventory,
  removed: Leftovers = Leftovers {},
}

pub fn plan(records: Tree, known: Locations, given: Given) -> Plan {
  found = survey.of(records)
  damaged = found.examiner.damaged.map(block => Int(block)).sorted()
  if damaged.is_empty() {
    return Plan { report: Report {}, survey: found, kept: Inventory { last_id: 0 } }
  }

  var kept = inventory.of(found.leaves, found.ledger.last_id() else given.last)
  removed = leftovers.take_from(edit kept, found, given)
  salvage.drop_broken(edit kept, found.extent_gaps(records.pool), known)
  report = Report { ..salvage.mend_names(edit kept, found.gaps), damaged }
  Plan { report, survey: found, kept, removed }
}

// What a repair has to write. Each kind but the first starts with a checkpoint.
pub type Steps = sync | checkpoint | new_ledger | new_tree(Room)

// The blocks that a new tree will take. If some were only just released, a commit has to come
// first.
pub data Room { blocks: List<u32>, needs_commit: Bool }

pub fn Plan.steps(self, pool: Space) -> Steps {
  claim if succeeds {
    (result is :sync | :checkpoint) == @report.damaged.is_empty()
  }

  claim if succeeds and result is :new_tree(room) { Plan.find_room returned room }

  // It only needs free blocks if a node of the tree is damaged.
  claim before Plan.find_room(_, _) {
    any block in @survey.nodes + [pool.root()] { @survey.examiner.damaged.has(block) }
  }

  if @report.damaged.is_empty() {
    return if pool.log.has_hidden_damage() { :checkpoint } else { :sync }
  }

  old_nodes = @survey.nodes + [pool.root()]
  if not old_nodes.any(block => @survey.examiner.damaged.has(block)) { return :new_ledger }
  :new_tree(@find_room(pool))
}

// Where a new tree's blocks can come from. Each is only used if those before it aren't enough.
type Source =
  | free_blocks
  | leftovers  // A crash can't bring back a leftover, so nothing will read its contents.
  | released   // A crash could bring these back, so they cost a commit.

// The old tree has to stay as it is until the new one is committed.
fn Plan.find_room(self, pool: Space) -> Room {
  // No block that the bitmap has as used is taken, unless it was released and that's committed, or
  // has the contents of a removed file.
  claim if succeeds {
    every block in result.blocks {
      not @survey.ledger.marked.has(block)
        or (result.needs_commit and is_in(pool.released, block))
        or is_in(@removed.runs, block)
    }
  }

  var count = 0
  _ = tree.build(@kept.cells(), (edit _) => {
    count += 1
    0
  })

  // The bitmap has all of these, unless it's damaged.
  var taken = @survey.ledger.marked
  @add_used(edit taken, @survey.nodes)
  for run in pool.released { taken.add(run) }

  var needs_commit = false
  for source in Source.all {
    invariant every block: Int {
      taken.has(block)
        or not @survey.ledger.marked.has(block)
        or (needs_commit and is_in(pool.released, block))
        or is_in(@removed.runs, block)
    }

    match source {
      :free_blocks => {}
      :leftovers => taken.remove_all(@removed.runs)
      :released => {
        taken.remove_all(pool.released)
        needs_commit = true
      }
    }

    if pool.first_outside(taken, count) is some(blocks) { return Room { blocks, needs_commit } }
  }

  fail Problem.no_space
}

fn Plan.add_used(self, edit used: BlockSet, nodes: [u32]) {
  claim every block: Int { used.has(block) or not (old used).has(block) }

  @kept.add_contents_to(edit used)
  for block in nodes { used.add(Run { first: block, count: 1 }) }
}

pub spec fn has_changed_no_page() -> Bool {
  Journal.overwrite never called
    and Journal.free never called
    and Journal.write_contents never called
}

pub fn Plan.carry_out(self, edit records: Tree, steps: Steps) {
  // A new tree goes only in the blocks that were found for it.
  claim before Journal.write_contents(_, block, bytes) {
    steps is :new_tree(room)
      and room.blocks.has(block)
      and bytes.size == block_size
      and (not room.needs_commit or Space.commit_around returned _)
  }

  // One commit has all of the repair. The only other comes before any of it.
  claim if succeeds {
    Space.commit.calls.size == if steps is :new_tree(room) and room.needs_commit { 2 } else { 1 }
  }

  claim before Space.commit_around(_, _) { Tree.replace_with never called }
  claim before Space.commit_anew(_, _, _, _, _) {
    Journal.start_afresh returned _ and (steps is :new_ledger or Tree.replace_with returned _)
  }

  claim if steps is :sync | :checkpoint { has_changed_no_page() }

  if steps is not :sync { records.pool.log.start_afresh() }
  match steps {
    :sync | :checkpoint => records.pool.commit()
    :new_ledger => {
      stamping = if @survey.nodes.is_empty() {
        records.pool.new_stamping(0)
      } else {
        @survey.stamping()
      }

      // The tree stays as it is, and so do any leftovers in it.
      @commit(edit records.pool, @survey.nodes, stamping, @removed)
    }
    :new_tree(room) => {
      if room.needs_commit { records.pool.commit_around(@survey.ledger) }
      @rebuild(edit records, room.blocks)
      stamping = records.pool.new_stamping(room.blocks.size)
      @commit(edit records.pool, room.blocks, stamping, Leftovers {})
    }
  }
}

fn Plan.commit(self, edit pool: Space, nodes: [u32], stamping: Stamping, left: Leftovers) {
  var used = pool.no_blocks()
  @add_used(edit used, nodes)
  for run in left.runs { used.add(run) }
  totals = Totals { last_id: @kept.last_id, stamping, removal: left.removal }
  pool.commit_anew(@survey.ledger, @survey.examiner.damaged, used, totals)
}

// The new nodes go straight to the disk, as contents do, so that they needn't fit in the cache.
fn Plan.rebuild(self, edit records: Tree, blocks: [u32]) {
  var count = 0
  root = tree.build(@kept.cells(), (edit built) => {
    block = blocks[count]
    count += 1
    records.pool.stamp_rebuilt(edit built, block)
    built.seal(block)

    // allow(slow-guard): a lookup costs little beside writing a block, and protects the pages.
    records.pool.log.write_contents(block, built.bytes)
    block
  })

  records.replace_with(root, @survey.nodes)
}
