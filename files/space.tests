import ../device { Device }
import ../simulated { SimulatedDisk }

// This takes three bitmap pages.
const shape = Layout { block_count: 70_000, journal_blocks: 32 }

type Step = allocate(u16) | release(u8) | commit | remount

fn overlap(a: Run, b: Run) -> Bool { a.first < b.first + b.count and b.first < a.first + a.count }

test "no block is handed out twice, or before its release is committed" (steps: List<Step>)
    with Device = SimulatedDisk.new(70_000) {
  var space = format(shape, 8), used = List<Run>(), released = List<Run>()
  for step in steps {
    match step {
      :allocate(count) => if space.free_now() > 0 {
        run = space.allocate(Int(count) + 1)
        expect 1 <= run.count <= Int(count) + 1
        expect pool_start(shape) <= run.first and run.first + run.count <= shape.block_count
        expect not (used + released).any(other => overlap(run, other))
        used.push(run)
      }
      :release(pick) => if not used.is_empty() {
        run = used.swap_remove(Int(pick) % used.size)
        space.release(run)
        released.push(run)
      }
      :commit | :remount => {
        space.commit()
        released.clear()
        if step == :remount { space = mount(8) }
      }
    }

    expect space.free_after_commit() == space.pool_size() - used.sum(run => Int(run.count))
  }
}

test "every block can be used, and used again" with Device = SimulatedDisk.new(70_000) {
  var space = format(shape, 8)
  for _ in 0..2 {
    var total = 0
    while space.free_now() > 0 { total += space.allocate(9999).count }
    expect total == 70_000 - pool_start(shape)
    space.release(Run { first: u32(pool_start(shape)), count: u32(total) })
    expect space.free_now() == 0
    space.commit()
  }
}

test "a search wraps around to just before where it began" with Device = SimulatedDisk.new(70_000) {
  var space = format(shape, 8)
  while space.free_now() > 0 { _ = space.allocate(70_000) }
  for block in [u32(5000), 4999] {
    space.release(Run { first: block, count: 1 })
    space.commit()
    expect space.allocate(5) == Run { first: block, count: 1 }
  }
}

test "a freed run is reused by what fits in it" with Device = SimulatedDisk.new(70_000) {
  var space = format(shape, 8)
  (large, small, last) = (space.allocate(9), space.allocate(2), space.allocate(1))
  space.release(large)
  space.release(small)
  space.commit()
  expect space.allocate(10).first == last.first + 1
  expect space.allocate(2) == small and space.allocate(4).first == large.first
  expect space.allocate(5).first == large.first + 4
}

test "a hole that the search has since filled isn't handed out again"
    with Device = SimulatedDisk.new(70_000) {
  var space = format(shape, 8)
  while space.free_now() > 0 { _ = space.allocate(70_000) }
  for first in [u32(5000), 6000] { space.release(Run { first, count: 2 }) }
  space.commit()
  expect space.allocate(3) == Run { first: 5000, count: 2 }
  expect space.allocate(2) == Run { first: 6000, count: 2 }
}
