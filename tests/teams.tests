// The teams' disk: 50 folders with 2,000 submissions, each synced, and then a power cut.

import ../device { Device }
import ../journal/layout { Layout }
import ../quickmount { Volume }
import ../simulated { SimulatedDisk }
import ./volumes

pub const shape = Layout { block_count: 16_384, journal_blocks: 512 }
pub const file_count = 2000

pub const summary = shape.data_start()
pub const root = summary + 1
pub const bitmap = summary + 2

pub fn path_of(file: Int) -> Text { "/t{file % 50}/s{file}" }

pub fn contents_of(file: Int) -> List<u8> { "file {file.zero_pad(4)}.".repeat(300).into_bytes() }

pub fn crashed_disk() -> SimulatedDisk {
  var disk = SimulatedDisk.new(shape.block_count)
  with Device = edit disk {
    var volume = volumes.fresh()
    for team in 0..50 { volume.make_folder("t{team}") }
    for file in 0..file_count {
      volume.write(volume.create(path_of(file)), 0, contents_of(file))
      volume.sync()
    }
  }

  disk.cut_power(0)
  disk
}

pub fn expect_every_file(edit volume: Volume) {
  for file in 0..file_count {
    expect volume.read_all(volume.open(path_of(file))) == contents_of(file)
  }
}
