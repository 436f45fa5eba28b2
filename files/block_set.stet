// A set of the pool's blocks. It's in parts that are laid out as the bitmap's pages are.

import ../journal/page { body_size }
import ./space { Run, bits_per_page }

pub type Part = [u8; body_size]

// A part that has never had a block is left out, so that a huge device needs no huge set.
pub type BlockSet { pool_start: Size, pub readonly parts: Map<Int, Part> = Map() }

pub fn BlockSet.new(pool_start: Size) -> BlockSet { BlockSet { pool_start } }

pub fn BlockSet.put_part(edit self, i: Int, bits: [u8]) {
  require bits.size == body_size

  if bits.any(byte => byte != 0) { @part(i).copy_from(bits) }
}

fn BlockSet.part(edit self, i: Int) -> edit Part {
  @parts.get_or_insert_by(i, () => [0; body_size])
}

pub fn BlockSet.has(self, block: Int) -> Bool {
  if block < @pool_start { return false }
  bit = block - @pool_start
  part = @parts.get(bit / bits_per_page) else return false
  (part[bit % bits_per_page / 8] >> (bit % 8)) & 1 == 1
}

pub fn BlockSet.add(edit self, run: Run) {
  require run.first >= @pool_start
  claim every block: Int {
    @has(block) == ((old self).has(block) or run.first <= block < run.end())
  }

  for bit in run.first - @pool_start..run.end() - @pool_start {
    invariant every block: Int {
      @has(block) == ((old self).has(block) or run.first <= block < @pool_start + bit)
    }

    @part(bit / bits_per_page)[bit % bits_per_page / 8] |= u8(1 << (bit % 8))
  }
}

pub fn BlockSet.remove(edit self, run: Run) {
  require run.first >= @pool_start
  claim every block: Int {
    @has(block) == ((old self).has(block) and not run.first <= block < run.end())
  }

  for bit in run.first - @pool_start..run.end() - @pool_start {
    invariant every block: Int {
      @has(block) == ((old self).has(block) and not run.first <= block < @pool_start + bit)
    }

    edit part = @parts.get(bit / bits_per_page) else continue
    part[bit % bits_per_page / 8] &= ~u8(1 << (bit % 8))
  }
}

pub spec fn is_in(runs: [Run], block: Int) -> Bool {
  any run in runs { run.first <= block < run.end() }
}

pub fn BlockSet.remove_all(edit self, runs: [Run]) {
  claim every block: Int {
    @has(block) == ((old self).has(block) and not is_in(runs, block))
  }

  for run in runs { @remove(run) }
}

// Returns its blocks in order.
pub fn BlockSet.list(self) -> List<u32> {
  var blocks = List<u32>()
  for i in @parts.keys().sorted() {
    first = @pool_start + i * bits_per_page
    for block in first..first + bits_per_page {
      if @has(block) { blocks.push(u32(block)) }
    }
  }

  blocks
}

pub fn BlockSet.size(self) -> Int {
  var count = 0
  for _, part in @parts { count += part.sum(byte => byte.count_ones()) }
  count
}
