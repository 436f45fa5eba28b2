// A volume with stamps goes on working after a version from before stamps has used it.

import random { Rng }
import ../device { Device, block_size }
import ../journal/page
import ../quickmount { Report, Volume }
import ../simulated { SimulatedDisk }
import ./disks
import ./earlier_versions
import ./model { Model }
import ./volumes

test "a volume can be emptied after a version from before stamps took one block and freed one" {
  all_free = with Device = SimulatedDisk.new(4096) {
    var volume = volumes.fresh()
    volume.free_bytes()
  }

  with Device = earlier_versions.before_stamps_disk() {
    var volume = quickmount.mount()
    for entry in volume.list("") { volume.remove(entry.name) }
    volume.sync()
    expect volume.list("").is_empty() and volume.free_bytes() == all_free
  }
}

test "a damaged root costs nothing after a version from before stamps took one block and freed one"
    with Device = disks.recovered(earlier_versions.before_stamps_disk()) {
  var volume = quickmount.mount()
  before = model.dump(edit volume)
  root = disks.root()
  Device.flip_bit(root, 300)
  volume = quickmount.mount()
  expect volume.repair() == Report { damaged: [root] }
  expect before.size == 359 and model.dump(edit volume) == before
}

// Removals are what free nodes, so they get half of the runs.
const shrinking_chance = 0.5

// Grows or shrinks "/pad" until this much is free.
fn even_out(edit volume: Volume, edit state: Model, free: Size) {
  while volume.free_bytes() != free {
    size = volume.size(volume.open("/pad"))
    model.compare(
      edit volume,
      edit state,
      if volume.free_bytes() > free {
        :write("/pad", size, List.filled(block_size, u8(1)))
      } else {
        :resize("/pad", size - block_size)
      },
    )
  }
}

// Makes random calls as a version from before stamps would: its new nodes have no stamps, and the
// summary's secret, count of nodes and stamp stay as the version from before restamping left them.
// Returns whether it left no sign in the summary, and either freed a node or had none to start
// with.
fn make_calls_before_stamps(edit state: Model, edit rng: Rng) -> Bool {
  var volume = volumes.recovered()
  (free, before, summary) = (volume.free_bytes(), disks.pages(), disks.page_at(disks.summary()))
  count = rng.below([10, 150][rng.below(2)])
  model.make_calls(edit volume, edit state, edit rng, count, shrinking_chance, spared: "/pad")
  if rng.chance(0.8) { even_out(edit volume, edit state, free) }
  volume.sync()

  is_even = volumes.recovered().free_bytes() == free
  after = disks.pages()
  for block in after.filter(each => not before.has(each)) {
    disks.rewrite(block, (edit found) => found.set_stamp(0))
  }

  earlier_versions.make_summary_before_restamping(summary)
  is_even and (before.size == 3 or not before.all(block => after.has(block)))
}

test "after any calls from before stamps, a damaged branch costs nothing and no space is lost" (
  seed: u32,
) {
  set_time_limit(120s)
  var rng = random.new(seed), state = Model(), disk = SimulatedDisk.new(1500)
  is_hidden = with Device = edit disk {
    var volume = volumes.fresh()
    model.compare(edit volume, edit state, :create("/pad"))
    model.compare(edit volume, edit state, :write("/pad", 0, List.filled(400 * block_size, u8(1))))
    for i in 0..rng.below(250) {
      model.compare(edit volume, edit state, :create("/{i}{"y".repeat(250)}"))
    }

    volume.sync()
    make_calls_before_stamps(edit state, edit rng)
  }

  if rng.chance(0.5) {
    with Device = edit disk {
      var volume = quickmount.mount()
      model.make_calls(edit volume, edit state, edit rng, 20, shrinking_chance, spared: "/pad")
      volume.sync()
    }
  }

  disk = disks.recovered(disk)
  disks.expect_whole(disk)
  for branch in with Device = copy disk { disks.nodes().filter(each => each.level > 0) } {
    with Device = copy disk {
      // README.md has the one case in which something has to be left of the branch.
      if is_hidden or rng.chance(0.5) {
        Device.flip_bit(branch.block, 8 * page.body_size)
      } else {
        expect Device.write(branch.block, page.zeros) is :done
      }

      var volume = quickmount.mount()
      expect volume.repair() == Report { damaged: [branch.block] }
      expect model.dump(edit volume) == state
    }
  }
}
