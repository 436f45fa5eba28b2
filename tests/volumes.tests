// Helpers for any test's volume, on the device that the test provides.

import ../device { block_size }
import ../files/space
import ../journal/checkpoint
import ../quickmount { Report, Volume }
import ./model { Model }

pub fn fresh() -> Volume {
  quickmount.format()
  quickmount.mount()
}

pub fn recovered() -> Volume {
  var volume = quickmount.mount()
  while volume.recover().waiting > 0 {}
  volume
}

// Returns all that a new mount finds.
pub fn everything() -> Model {
  var volume = quickmount.mount()
  model.dump(edit volume)
}

// Repairs, and expects a check to have given the same report.
pub fn repaired(edit volume: Volume) -> ignorable Report {
  report = volume.check()
  expect volume.repair() == report
  report
}

// Writes a block at a time until that's refused.
pub fn fill_up(edit volume: Volume) {
  file = volume.create("filler")
  for count in [64, 1] {
    piece = List.filled(count * block_size, u8(1))
    loop {
      volume.write(file, volume.size(file), piece) catch :no_space { break }
    }
  }

  volume.sync()
}

// Expects a check to find nothing, every folder and file to work, and no space to be lost. The
// volume is left empty.
pub fn expect_whole_and_clear(edit volume: Volume) {
  expect volume.check() == Report {}
  all = model.dump(edit volume)
  for folder in all.keys().filter(path => all[path] is :folder) + [""] {
    _ = volume.create("{folder}/another") catch :no_space { continue }
    volume.remove("{folder}/another")
  }

  for path in reverse all.keys().sorted() { volume.remove(path) }
  layout = checkpoint.load().0.layout
  expect volume.free_bytes() == (layout.block_count - space.pool_start(layout)) * block_size
}
