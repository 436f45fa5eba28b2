fn filled(byte: u8) -> List<u8> { List.filled(block_size, byte) }

test "a power cut keeps what was flushed, and may keep, lose or tear the rest" {
  var outcomes = Set<(Bool, Bool)>()
  for seed in 0..40 {
    var disk = SimulatedDisk.new(2)
    with Device = edit disk {
      expect Device.write(0, filled(1) + filled(1)) is :done
      expect Device.flush() is :done
      expect Device.write(1, filled(2)) is :done
    }

    disk.cut_power(seed)
    expect disk.block(0) == filled(1) and not disk.block(1).has(0)
    outcomes.add((disk.block(1).has(1), disk.block(1).has(2)))
  }

  expect outcomes == Set.of([(true, false), (false, true), (true, true)])
}

test "a stopped disk fails every call until it's restarted" {
  var disk = SimulatedDisk.new(2), bytes = filled(0)
  disk.stop_after(1)
  with Device = edit disk {
    expect Device.write(0, filled(1)) is :done
    expect Device.flush() is :failed
    expect Device.read(0, edit bytes) is :failed
  }

  disk.restart()
  with Device = edit disk { expect Device.read(0, edit bytes) is :done }
  expect bytes == filled(1) and disk.counts == Counts { blocks_read: 1 }
}

// The plain version, which keeps a list of each block's versions.
type PlainDisk { blocks: List<List<u8>>, earlier: Map<Int, List<List<u8>>> = Map() }

fn PlainDisk.write(edit self, block: Int, take bytes: List<u8>) {
  @earlier.get_or_insert(block, []).push(replace(edit @blocks[block], bytes))
}

fn PlainDisk.cut_power(edit self, seed: Int) {
  var rng = random.new(seed)
  harm = [0.0, 0.1, 0.5, 1.0][rng.below(4)]
  for block, versions in replace(edit @earlier, Map()) {
    if not rng.chance(harm) { continue }
    var bytes = copy versions[rng.below(versions.size)]
    if rng.chance(0.5) {
      for at in 0..4096 by 512 {
        if rng.chance(0.5) { bytes[at..at + 512].copy_from(@blocks[block][at..at + 512]) }
      }
    }

    @blocks[block] = bytes
  }
}

// A write sets the bytes up to `end`, and has zeros after them.
type Step = write(first: u8, byte: u8, end: u16) | flush | cut_power(u8) | keep_copy

// The six blocks that are used lie on both sides of the edge of a slab and its group.
const first_used = group_blocks - 3

fn expect_same(edit disk: SimulatedDisk, plain: PlainDisk) {
  var bytes = filled(9).repeat(6)
  with Device = edit disk { expect Device.read(first_used, edit bytes) is :done }
  expect bytes == plain.blocks.flatten()
  for i, block in plain.blocks { expect disk.block(first_used + i) == block }
}

test "a disk and its copy agree with the plain version" (steps: List<Step>) {
  var disk = SimulatedDisk.new(1 << 20), plain = PlainDisk { blocks: List.filled(6, filled(0)) }
  var kept_disk = copy disk, kept_plain = copy plain
  for step in steps {
    match step {
      :write(pick, byte, end) => {
        first = Int(pick) % 5
        var bytes = List.filled(Int(end) % (2 * block_size + 1), byte)
        bytes.grow_to(2 * block_size, 0)
        with Device = edit disk { expect Device.write(first_used + first, bytes) is :done }
        for i in 0..2 { plain.write(first + i, bytes.chunk(i, block_size)) }
      }
      :flush => {
        with Device = edit disk { expect Device.flush() is :done }
        plain.earlier.clear()
      }
      :cut_power(seed) => {
        disk.cut_power(seed)
        plain.cut_power(seed)
      }
      :keep_copy => (kept_disk, kept_plain) = (copy disk, copy plain)
    }

    expect_same(edit disk, plain)
  }

  expect_same(edit kept_disk, kept_plain)
}
