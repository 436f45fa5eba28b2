// The space of what's removed comes back, though files that stay shared its pages.

import random { Rng }
import ../device { Device, block_size }
import ../quickmount { Volume }
import ../simulated { SimulatedDisk }
import ./disks
import ./model
import ./volumes

test "a thousand practice rounds don't fill the disk" with Device = SimulatedDisk.new(1024) {
  set_time_limit(120s)
  var volume = volumes.fresh()
  (free, is_at_once) = (volume.free_bytes(), each(true, false))
  for round in 0..1000 {
    volume.make_folder("practice")
    for i in 0..300 { _ = volume.create("practice/s{i}") }
    _ = volume.create("done{round}")
    if is_at_once {
      volume.remove_all("practice")
    } else {
      for i in 0..300 { volume.remove("practice/s{i}") }
      volume.remove("practice")
    }
  }

  // By themselves, the files that are left take 106,496 bytes.
  expect free - volume.free_bytes() <= 442_368
}

test "when all but one team is removed, little more than that one's space stays in use"
    with Device = SimulatedDisk.new(262_144) {
  set_time_limit(120s)
  var volume = volumes.fresh()
  free = volume.free_bytes()
  for team in 0..50 { volume.make_folder("t{team}") }
  for i in 0..200_000 {
    volume.write(volume.create("t{i % 50}/s{i}"), 0, "x".repeat(30))
  }

  for team in 1..50 { volume.remove_all("t{team}") }

  // By itself, that team takes 16,945,152 bytes, of which 16,384,000 are contents.
  expect free - volume.free_bytes() <= 18_644_992
}

test "the space of the files that renames replace comes back"
    with Device = SimulatedDisk.new(4096) {
  var volume = volumes.fresh()
  free = volume.free_bytes()
  for i in 0..3000 { _ = volume.create("s{i}") }
  expect free - volume.free_bytes() == 299_008
  for i in 0..3000 {
    if i % 100 != 0 { volume.rename("s{i}", "last") }
  }

  expect volume.list("").size == 31 and volume.free_bytes() == free
}

test "the space of the extents that resizes cut off comes back"
    with Device = SimulatedDisk.new(16_384) {
  var volume = volumes.fresh()
  free = volume.free_bytes()
  for i in 0..100 {
    make(edit volume, Made { path: "f{i}", extent_count: 100, stays: true })
  }

  expect free - volume.free_bytes() == 41_291_776
  for i in 0..100 { volume.resize(volume.open("f{i}"), 0) }

  // The 100 empty files take as much by themselves.
  expect free - volume.free_bytes() == 12_288
}

// A file has a byte in every other block, so that each byte takes an extent and a block.
data Made { path: Text, extent_count: Int, stays: Bool }

fn make(edit volume: Volume, made: Made) {
  file = volume.create(made.path)
  for i in 0..made.extent_count { volume.write(file, 2 * i * block_size, "x") }
}

// Those that stay are scattered, evenly spaced or in runs. They're in /kept, or in /both among some
// that go. The rest are in /gone.
fn some_round(edit rng: Rng, round: Int) -> List<Made> {
  (period, run) = ([2, 5, 30, 130, 700][rng.below(5)], [1, 1, 3, 60][rng.below(4)])
  (is_scattered, mixed_share) = (rng.chance(0.5), [0.0, 0.5, 1.0][rng.below(3)])
  lengths = List.filled_by(2, _ => [0, 20, 255][rng.below(3)])
  List.filled_by(rng.below(2000), i => {
    stays = if is_scattered { rng.below(period) == 0 } else { i % (period + run) < run }
    folder = if rng.chance(mixed_share) { "both" } else if stays { "kept" } else { "gone" }
    Made {
      path: "{folder}/{"{round}.{i}".pad_end(lengths[Int(stays)], 'x')}",
      extent_count: if rng.chance(0.02) { rng.below(4) } else { 0 },
      stays,
    }
  })
}

fn with_folders() -> Volume {
  var volume = volumes.fresh()
  for folder in ["kept", "both"] { volume.make_folder(folder) }
  volume
}

test "the records of the files that stay take at most four times their own space, and four blocks" (
  seed: u32,
) {
  set_time_limit(120s)
  var rng = random.new(seed), disk = SimulatedDisk.new(3000), alone = SimulatedDisk.new(3000)
  var volume = with Device = edit disk { with_folders() }
  var twin = with Device = edit alone { with_folders() }
  var free = with Device = edit disk { volume.free_bytes() }
  for round in 0..1 + rng.below(3) {
    all = some_round(edit rng, round)
    var going = all.filter(made => not made.stays).map(made => made.path)
    if rng.chance(0.5) { going.retain(path => path.starts_with("both")) }
    match rng.below(3) {
      0 => rng.shuffle(edit going)
      1 => going.reverse()
      else => {}
    }

    left = with Device = edit disk {
      volume.make_folder("gone")
      for made in all { make(edit volume, made) }
      for path in going { volume.remove(path) }
      volume.remove_all("gone")
      volume.free_bytes()
    }

    with Device = edit alone {
      for made in all.filter(each => each.stays) {
        make(edit twin, made)
        free -= made.extent_count * block_size
      }

      expect free - left <= 4 * (free - twin.free_bytes()) + 4 * block_size
    }
  }

  expected = with Device = edit alone { model.dump(edit twin) }
  with Device = edit disk {
    expect model.dump(edit volume) == expected
    volume.sync()
  }

  disks.expect_whole(disk)
}

// The long names become the branches' keys, and stay there when they're removed.
test "records take at most four times their space when every other leaf is all but emptied" {
  set_time_limit(120s)
  (percent, long_every) = (each(20, 45, 55, 70, 85), each(1, 8, 10_000))
  paths =
    List.filled_by(6000, i => i.zero_pad(4).pad_end(if i % long_every == 0 { 255 } else { 0 }, 'x'))
  var kept = List<Text>(), rng = random.new(percent)
  used = with Device = SimulatedDisk.new(1024) {
    var volume = volumes.fresh()
    free = volume.free_bytes()
    for path in paths { volume.make_folder(path) }
    volume.sync()
    leaves = disks.leaves()
    for parity in 0..2 {
      for at in parity..leaves.size by 2 {
        for i, name in reverse leaves[at].names {
          stays = if parity == 0 { i == 1 } else { i > 0 and rng.below(100) < percent }
          if stays { kept.push(name) } else { volume.remove(name) }
        }
      }
    }

    free - volume.free_bytes()
  }

  with Device = SimulatedDisk.new(1024) {
    var volume = volumes.fresh()
    free = volume.free_bytes()
    for path in kept.sorted() { volume.make_folder(path) }
    expect used <= 4 * (free - volume.free_bytes()) + 4 * block_size
  }
}

test "a removal doesn't fail for a neighboring page that's damaged, or a root that it doesn't need"
    with Device = SimulatedDisk.new(1024) {
  var volume = volumes.fresh()
  file = volume.create("sparse")
  for i in 0..380 { volume.write(file, 2 * i * block_size, "x") }
  volume.sync()
  _ = volumes.recovered()
  leaves = disks.leaves()
  (block, kept) = (each(leaves[1].block, disks.root()), 2 * 270 * block_size)

  // With room for one page, the volume only has fingers on the first and last leaves.
  volume = quickmount.mount(1)
  opened = volume.open("sparse")
  var byte = [u8(0)]
  _ = volume.read(opened, kept, edit byte)
  Device.flip_bit(block, 300)
  volume.resize(opened, kept)
  volume.sync()
  expect leaves.size == 3 and volume.size(opened) == kept
}
