// The contest disk: 300 small files, each synced, and then a power cut.

import ../device { Device }
import ../journal/layout { Layout }
import ../quickmount { Volume }
import ../simulated { SimulatedDisk }

pub const shape = Layout { block_count: 4000, journal_blocks: 128 }
pub const file_count = 300

pub fn contents_of(file: Int) -> List<u8> { "file {file}".pad_end(100, '.').into_bytes() }

pub fn add_file(edit volume: Volume, file: Int) {
  volume.write(volume.create("s{file}"), 0, contents_of(file))
  volume.sync()
}

pub fn crashed_disk() -> SimulatedDisk {
  var disk = SimulatedDisk.new(shape.block_count)
  with Device = edit disk {
    quickmount.format(shape.journal_blocks)
    var volume = quickmount.mount()
    for file in 0..file_count { add_file(edit volume, file) }
  }

  disk.cut_power(0)
  disk
}

// Returns which of the first `count` files fail with `damaged`. The others have to read right.
pub fn damaged_files(edit volume: Volume, count: Int = file_count) -> List<Int> {
  var damaged = List<Int>()
  for file in 0..count {
    bytes = volume.read_all(volume.open("s{file}")) catch :damaged(_) {
      damaged.push(file)
      continue
    }

    expect bytes == contents_of(file)
  }

  damaged
}
