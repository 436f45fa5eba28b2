import random
import ../files/contents { Extent }
import ../device { block_size }

fn leaf_at(block: Int, runs: [(Int, Int)]) -> Stray {
  var found = Page.new()
  cells = List.filled_by(runs.size, i => {
    (first, count) = runs[i]
    contents.extent_cell(1, Extent {
      start: i << 20,
      end: (i << 20) + count * block_size,
      first: u32(first),
    })
  })

  node.rebuild(edit found, 0, cells)
  Stray { block: u32(block), found }
}

test "only real nodes are chosen, whatever uploads claim, and all of them if no block is left" (
  seed: u32,
) {
  var rng = random.new(seed)
  for _ in 0..200 {
    blocks = List.filled_by(2 + rng.below(6), i => u32(100 + i))
    real = blocks.filter(block => block == 100 or rng.chance(0.3))
    owners = blocks.map(block => if real.has(block) { none } else { rng.choice(real) })
    candidates = blocks.filter(block => real.has(block) or rng.chance(0.7)).map(block => {
      runs = if real.has(block) {
        blocks.filter(each => owners[each - 100] == block).map(each => (Int(each), 1))
      } else {
        List.filled_by(rng.below(3), _ => (99 + rng.below(8), 1 + rng.below(2)))
      }

      leaf_at(block, runs)
    })

    Choice { chosen, is_consistent } = choose(candidates, blocks, true)
    expect is_consistent and chosen.all(stray => real.has(stray.block))
    runs = chosen.flat_map(stray => stray.runs())
    is_exact = blocks.all(block => runs.any(run => run.first <= block < run.end()))
    expect is_exact == (chosen.size == real.size)
  }
}
