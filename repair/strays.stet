// Finds the nodes that were under a lost branch, among the used blocks that nothing accounts for.
//
// Without stamps, an upload can look just like a node, and even say that the real ones are
// contents. But each of those blocks is either a real node or in an extent of one. So if just one
// candidate could account for a block, it's real, and any other that claims one of its blocks
// isn't.

import ../files/contents
import ../files/node
import ../files/space { Run }
import ../files/stamps { Secret }
import ../journal/disk
import ../journal/page { Page }

pub data Stray { block: u32, found: Page }

// Returns the blocks that it would account for: its contents, and its own.
pub fn Stray.runs(self) -> List<Run> { contents_of(@found) + [Run { first: @block, count: 1 }] }

// What a block's stamp has to be, for it to pass as a node.
pub type Wanted = stamped(Secret) | any_stamp

pub fn could_be_node(block: u32) -> Bool { read(block, :any_stamp) is not none }

// Returns the block as a node, if it could be one.
pub fn read(block: u32, wanted: Wanted) -> Stray? {
  claim if succeeds and result is some(stray) {
    stray.block == block and page.is_sealed(stray.found.bytes, block)
  }

  // One bad read is never enough to take a node for contents.
  claim if succeeds and result is none { disk.read.calls.size == 2 }

  var found = Page.new()
  for _ in 0..2 {
    disk.read(block, edit found.reset())
    if wanted is :stamped(secret) and not stamps.has_stamp(found, block, secret) { continue }
    if page.is_sealed(found.bytes, block) and node.is_well_formed(found) {
      return Stray { block, found }
    }
  }

  none
}

// Returns the blocks that a node says are contents. It may be forged, or damaged.
pub fn contents_of(found: Page) -> List<Run> {
  if node.level(found.bytes) > 0 { return [] }
  node.readable_cells(found).filter_map(contents.extent_in).map(extent => extent.run())
}

// Returns the blocks that a damaged branch names. Its cells have the number 0, as no extent does.
pub fn children_of(found: Page) -> List<u32> {
  if node.level(found.bytes) == 0 { return [] }
  node.readable_cells(found).filter(cell => cell.value.number == 0).map(cell => cell.value.tag)
}

// If it's consistent, each of the chosen candidates is real. They may still leave blocks over, as
// when an upload mirrors the leaf that has it. If it isn't, then no choice could account for the
// blocks, so there's more damage, and an upload's own leaf may be gone.
pub data Choice { chosen: List<Stray>, is_consistent: Bool }

// The places, in the list of blocks, of a candidate and of its contents.
data Cover { candidate: Size, ranges: List<(Size, Size)> }

// `blocks` is sorted. If the bitmap is whole, then it has every block that a real node could claim.
pub fn choose(candidates: [Stray], blocks: [u32], is_bitmap_whole: Bool) -> Choice {
  var covers = List<Cover>()
  for candidate, stray in candidates {
    runs = stray.runs()
    ranges = runs.map(run => (place_of(run.first, blocks), place_of(run.end(), blocks)))
    is_inside = ranges.sum(((start, end)) => end - start) == runs.sum(run => Int(run.count))
    if is_inside or not is_bitmap_whole { covers.push(Cover { candidate, ranges }) }
  }

  loop {
    decreases covers.size

    possible = tally(covers, blocks.size)
    needed = covers.filter(cover => cover.has(possible, count => count == 1))
    certain = tally(needed, blocks.size)
    left = covers.filter(cover => {
      cover.has(possible, count => count == 1) or not cover.has(certain, count => count > 0)
    })

    if left.size == covers.size {
      return Choice {
        chosen: needed.map(cover => candidates[cover.candidate]),
        is_consistent: not possible.has(0) and certain.all(count => count <= 1),
      }
    }

    covers = left
  }
}

fn place_of(block: Int, blocks: [u32]) -> Size { blocks.partition_point(each => each < block) }

// Returns how many of the covers have each block.
fn tally(covers: [Cover], block_count: Size) -> List<Int> {
  var counts = List.filled(block_count, 0)
  for cover in covers {
    for (start, end) in cover.ranges {
      for edit count in counts[start..end] { count += 1 }
    }
  }

  counts
}

fn Cover.has(self, counts: [Int], is_wanted: fn(Int) -> Bool) -> Bool {
  @ranges.any(((start, end)) => counts[start..end].any(is_wanted))
}
