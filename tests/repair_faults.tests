// A repair takes nothing away, whatever else goes wrong.

import ../device { Device }
import ../journal/checkpoint
import ../quickmount { Report, Volume }
import ../simulated { SimulatedDisk }
import ./contest
import ./full_replay

// The journal of this volume has chains that have been dropped since its last checkpoint, and
// others that are about to be.
fn busy_volume(edit disk: SimulatedDisk, file_count: Int) -> Volume {
  with Device = edit disk {
    var volume = quickmount.mount()
    expect contest.damaged_files(edit volume).is_empty()
    for file in contest.file_count..file_count { contest.add_file(edit volume, file) }
    volume
  }
}

test "a repair mends damage that only the next mount would meet, in any block before the pages" {
  set_time_limit(120s)
  file_count = each(300, 301, 302, 420)
  crashed = contest.crashed_disk()
  for block in [0, 1] + List.filled_by(128, i => contest.shape.journal_start() + i) {
    var disk = copy crashed, volume = busy_volume(edit disk, file_count)
    disk.flip_bit(block, 300)
    with Device = edit disk { expect volume.repair().lost.is_empty() }

    // With no damage left, the volume survives some more.
    disk.cut_power(block)
    if block < 2 { disk.flip_bit(1 - block, 300) }
    with Device = edit disk {
      volume = quickmount.mount()
      expect contest.damaged_files(edit volume, file_count).is_empty()
    }
  }
}

// It takes over 1,300 chains for the index to outgrow a header.
test "a repair writes the index again if it has been damaged"
    with Device = SimulatedDisk.new(20_000) {
  quickmount.format(2000)
  var volume = quickmount.mount()
  paths = List.filled_by(24_000, i => "{i.zero_pad(5)}{"x".repeat(250)}")
  for path in paths { volume.make_folder(path) }
  volume.sync()
  for i in 0..paths.size by 10 { volume.remove(paths[i]) }
  volume.sync()

  layout = checkpoint.load().0.layout
  for is_second in [false, true] { Device.flip_bit(layout.index_area(is_second), 300) }
  expect quickmount.mount() fails :damaged(_)
  expect volume.repair() == Report {}
  expect quickmount.mount().check() == Report {}
}

test "a crash in a repair doesn't lose the copy of a last journal block that's damaged" {
  file_count = each(300, 301, 302)
  crashed = contest.crashed_disk()
  for steps in 0..100 {
    var disk = copy crashed, volume = busy_volume(edit disk, file_count)
    head = with Device = edit disk { full_replay.blocks_committed() }
    disk.flip_bit(contest.shape.block_at(head - 1), 300)
    disk.stop_after(steps)
    with Device = edit disk {
      _ = volume.repair() catch :device_failed { Report {} }
    }

    is_finished = not disk.has_stopped
    disk.cut_power(steps)
    with Device = edit disk {
      volume = quickmount.mount()
      expect contest.damaged_files(edit volume, file_count).is_empty()
    }

    if is_finished { return }
  }

  panic("the repair never finished")
}
