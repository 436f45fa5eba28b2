// Damage that a repair can't undo, as README.md's limits describe it.

import ../device { Device }
import ../quickmount { Report }
import ../simulated { SimulatedDisk }
import ./disks
import ./model
import ./teams
import ./volumes

with Device = teams.crashed_disk()

test "losing the root and the bitmap costs every file, and the report doesn't list them" {
  _ = volumes.recovered()
  for block in [teams.root, teams.bitmap] { Device.flip_bit(block, 300) }
  var volume = quickmount.mount()
  report = Report { damaged: [teams.root, teams.bitmap], incomplete: ["/"] }
  expect volume.check() == report and volume.repair() == report

  // That's as much as on a fresh volume.
  expect volume.list("").is_empty() and volume.free_bytes() == 63_942_656
}

test "a full disk with a damaged root can't be repaired, and is left as it was" {
  var volume = volumes.recovered()
  volumes.fill_up(edit volume)
  _ = volumes.recovered()
  Device.flip_bit(teams.root, 300)
  Device.restart()

  volume = quickmount.mount()
  expect volume.check() == Report { damaged: [teams.root] }
  expect volume.repair() fails :no_space
  expect volume.remove("filler") fails :damaged(_)
  expect Device.counts.blocks_written == 0

  Device.flip_bit(teams.root, 300)
  volume = quickmount.mount()
  expect volume.check() == Report {} and model.file_count(model.dump(edit volume)) == 2001
}

// Once the teams' disk has this many files, the summary, the root and the bitmap all need this
// block of its journal.
const more_files = 2782
const shared_block = 526

fn with_shared_block_damaged() -> SimulatedDisk {
  var disk = teams.crashed_disk()
  with Device = edit disk {
    var volume = quickmount.mount()
    for file in teams.file_count..more_files {
      volume.write(volume.create(teams.path_of(file)), 0, List.filled(30_000, u8(1)))
      volume.sync()
    }
  }

  disk.cut_power(0)
  disks.with_damage(disk, shared_block)
}

test "a repair before recovery keeps most files when one journal block costs the root and bitmap"
    with Device = with_shared_block_damaged() {
  var volume = quickmount.mount()
  Report { damaged, lost, incomplete, found } = volume.repair()
  expect (damaged.size, lost.size, incomplete.size, found.size) == (12, 450, 39, 564)
  expect model.file_count(model.dump(edit volume)) == 2169
}

test "a repair after recovery keeps no file when one journal block costs the root and bitmap"
    with Device = disks.recovered(with_shared_block_damaged()) {
  var volume = quickmount.mount()
  report = volume.repair()
  expect report.damaged == [teams.summary, teams.root, teams.bitmap] and report.incomplete == ["/"]
  expect model.file_count(model.dump(edit volume)) == 0
}
