import random
import ../device { Device }
import ../journal/layout { Layout }
import ../simulated { SimulatedDisk }

const shape = Layout { block_count: 3000, journal_blocks: 400 }

// Keys sort as their numbers do. Most have long names, so that a few hundred make three levels. The
// first of each prefix has no name, and so leaves a finger.
fn name_for(n: Int) -> List<u8> {
  if n % 10 == 0 { return [] }
  concat([n.zero_pad(5), "x".repeat(if n % 7 == 0 { 0 } else { 250 })])
}

fn key_for(n: Int, name: [u8]) -> Key { Key { owner: u64(n / 200), offset: u64(n / 10), name } }

fn put_number(edit tree: Tree, n: Int, tag: u32) {
  tree.put(key_for(n, name_for(n)), Value { number: u64(n), tag })
}

fn expect_same(edit tree: Tree, model: Map<Int, u32>, n: Int) {
  name = name_for(n)
  key = key_for(n, name)
  expect tree.get(key)?.tag == model.get(n)

  var after = List<Int>(), before = List<Int>()
  tree.each_after(key, cell => {
    after.push(Int(cell.value.number))
    true
  })

  tree.each_back_from(key, cell => {
    before.push(Int(cell.value.number))
    before.size < 20
  })

  numbers = model.keys().sorted()
  expect after == numbers.filter(each => each > n)
  expect before == numbers.filter(each => each <= n).last_items(20).reversed()
}

test "the tree agrees with a map as it grows and shrinks, and gives every page back" (seed: u32)
    with Device = SimulatedDisk.new(3000) {
  var rng = random.new(seed), tree = Tree.new(space.format(shape, 16)), model = Map<Int, u32>()
  free = tree.pool.free_now()
  for step in 0..900 {
    n = rng.below(600)
    if rng.chance(0.8) {
      put_number(edit tree, n, u32(step))
      model[n] = u32(step)
    } else {
      tree.remove(key_for(n, name_for(n)))
      model.swap_remove(n)
    }

    if step % 60 == 0 {
      tree.pool.commit()
      expect_same(edit tree, model, rng.below(600))
    }
  }

  expect tree.height() == 3
  var numbers = model.keys()
  rng.shuffle(edit numbers)
  for n in numbers {
    tree.remove(key_for(n, name_for(n)))
    model.swap_remove(n)
    if model.size % 25 == 0 { expect_same(edit tree, model, rng.below(600)) }
  }

  expect tree.height() == 1 and tree.pool.free_after_commit() == free
}

test "keys in rising or falling order don't waste pages" with Device = SimulatedDisk.new(3000) {
  is_rising = each(true, false)
  var tree = Tree.new(space.format(shape, 16))
  free = tree.pool.free_now()

  // These fill the first leaf, so that falling keys arrive at its end.
  for n in 1..=15 { put_number(edit tree, n, 0) }
  for i in 0..300 {
    put_number(edit tree, if is_rising { 100 + i } else { 1000 - i }, 0)
  }

  expect free - tree.pool.free_now() <= if is_rising { 26 } else { 50 }
}

test "every answer is right while a small cache keeps giving its frames to other pages" (seed: u32)
    with Device = SimulatedDisk.new(3000) {
  var rng = random.new(seed), model = Map<Int, u32>()
  var tree = Tree.new(space.format(shape, 1 + rng.below(8)))
  for step in 0..1000 {
    n = rng.below(120)
    match rng.below(8) {
      0 | 1 => {
        put_number(edit tree, n, u32(step))
        model[n] = u32(step)
      }
      2 => {
        tree.remove(key_for(n, name_for(n)))
        model.swap_remove(n)
      }
      3 => tree.pool.commit()
      else => {}
    }

    expect tree.get(key_for(n, name_for(n)))?.tag == model.get(n)
  }
}

test "a tree that's built at once agrees with a map, and takes more keys"
    with Device = SimulatedDisk.new(3000) {
  var tree = Tree.new(space.format(shape, 16)), model = Map<Int, u32>()
  for n in 0..each(0, 1, 18, 19, 600) { model[2 * n] = u32(n) }
  names = model.map((n, _) => name_for(n))
  cells = List.filled_by(names.size, i => Cell {
    key: key_for(2 * i, names[i]),
    value: Value { number: u64(2 * i), tag: u32(i) },
  })

  root = build(cells, (edit built) => {
    block = tree.pool.new_page()
    tree.pool.log.overwrite(block, built.bytes[..body_size])
    block
  })

  tree.replace_with(root, [])
  for n in 1..1200 by 74 {
    expect_same(edit tree, model, n - 1)
    put_number(edit tree, n, 0)
    model[n] = 0
  }
}
