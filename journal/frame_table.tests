import random

test "a table agrees with a Map" (seed: u32) {
  var rng = random.new(seed), frames = FrameTable.new(), model = Map<u32, u32>()
  blocks = List.filled_by(1 + rng.below(60), _ => u32(1 + rng.below(0xffff_ffff)))
  for step in 0..300 {
    block = blocks[rng.below(blocks.size)]
    if model.has(block) or rng.chance(0.1) {
      expect frames.remove(block) == model.swap_remove(block)
    } else {
      frames.add(block, u32(step))
      model[block] = u32(step)
    }

    expect frames.size == model.size and blocks.all(each => frames.get(each) == model.get(each))
    expect frames.get(0) is none
  }
}
