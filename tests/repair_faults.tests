// A repair takes nothing away, whatever else goes wrong.

import random
import ../device { Device }
import ../journal/checkpoint
import ../journal/page
import ../quickmount { Report, Volume }
import ../simulated { SimulatedDisk }
import ./contest
import ./disks
import ./full_replay
import ./misreads { Garbling, Misreader }
import ./model
import ./teams

// The journal of this volume has chains that have been dropped since its last checkpoint, and
// others that are about to be.
fn busy_volume(edit disk: SimulatedDisk, file_count: Int) -> Volume {
  with Device = edit disk {
    var volume = quickmount.mount()
    expect contest.damaged_files(edit volume).is_empty()
    for file in contest.file_count..file_count { contest.add_file(edit volume, file) }
    volume
  }
}

test "a repair mends damage that only the next mount would meet, in any block before the pages" {
  set_time_limit(120s)
  file_count = each(300, 301, 302, 420)
  crashed = contest.crashed_disk()
  for block in [0, 1] + List.filled_by(128, i => contest.shape.journal_start() + i) {
    var disk = copy crashed, volume = busy_volume(edit disk, file_count)
    disk.flip_bit(block, 300)
    with Device = edit disk { expect volume.repair().lost.is_empty() }

    // With no damage left, the volume survives some more.
    disk.cut_power(block)
    if block < 2 { disk.flip_bit(1 - block, 300) }
    with Device = edit disk {
      volume = quickmount.mount()
      expect contest.damaged_files(edit volume, file_count).is_empty()
    }
  }
}

// Damages each block that has the latest version of the journal's last block.
fn damage_last_commit(edit disk: SimulatedDisk) -> ignorable List<Int> {
  blocks = with Device = copy disk { full_replay.copies_of_last_commit() }
  for block in blocks { disk.flip_bit(block, 300) }
  blocks
}

test "a repair keeps the last synced file when both copies of its commit are damaged" {
  var disk = teams.crashed_disk(), volume = with Device = edit disk { quickmount.mount() }
  paths = List.filled_by(each(1, 2, 3), i => "n{i}")
  with Device = edit disk {
    for path in paths {
      volume.write(volume.create(path), 0, "hello")
      volume.sync()
    }
  }

  expect damage_last_commit(edit disk).size == 2
  with Device = edit disk {
    expect volume.repair() == Report {}
    Device.cut_power(0)
    volume = quickmount.mount()
    for path in paths { expect volume.read_all(volume.open(path)) == "hello".bytes }
  }
}

// It takes over 1,300 chains for the index to outgrow a header.
test "a repair writes the index again if it has been damaged"
    with Device = SimulatedDisk.new(20_000) {
  quickmount.format(2000)
  var volume = quickmount.mount()
  paths = List.filled_by(24_000, i => "{i.zero_pad(5)}{"x".repeat(250)}")
  for path in paths { volume.make_folder(path) }
  volume.sync()
  for i in 0..paths.size by 10 { volume.remove(paths[i]) }
  volume.sync()

  layout = checkpoint.load().0.layout
  for is_second in [false, true] { Device.flip_bit(layout.index_area(is_second), 300) }
  expect quickmount.mount() fails :damaged(_)
  expect volume.repair() == Report {}
  expect quickmount.mount().check() == Report {}
}

test "a crash in a repair doesn't lose the copy of a last journal block that's damaged" {
  file_count = each(300, 301, 302)
  crashed = contest.crashed_disk()
  for steps in 0..100 {
    var disk = copy crashed, volume = busy_volume(edit disk, file_count)
    head = with Device = edit disk { full_replay.blocks_committed() }
    disk.flip_bit(contest.shape.block_at(head - 1), 300)
    disk.stop_after(steps)
    with Device = edit disk {
      _ = volume.repair() catch :device_failed { Report {} }
    }

    is_finished = not disk.has_stopped
    disk.cut_power(steps)
    with Device = edit disk {
      volume = quickmount.mount()
      expect contest.damaged_files(edit volume, file_count).is_empty()
    }

    if is_finished { return }
  }

  panic("the repair never finished")
}

test "whichever page is damaged partway through recovery, a repair keeps what a mount would find" {
  set_time_limit(120s)
  crashed = contest.crashed_disk()
  for block in with Device = copy crashed { disks.pages() } {
    for steps in 0..100 {
      var disk = copy crashed, volume = with Device = edit disk { quickmount.mount(1) }
      with Device = edit disk { volume.recover(volume.progress().waiting - 1) }
      disk.flip_bit(block, 300)
      is_whole = with Device = copy disk { quickmount.mount().check() == Report {} }
      if not is_whole { break }

      disk.stop_after(steps)
      with Device = edit disk {
        _ = volume.repair() catch :device_failed { Report {} }
      }

      is_finished = not disk.has_stopped
      disk.cut_power(steps)
      with Device = edit disk {
        volume = quickmount.mount()
        expect contest.damaged_files(edit volume).is_empty()
      }

      if is_finished { break }
    }
  }
}

test "after a crash at any write or flush of a repair, it's all done or not begun" {
  set_time_limit(120s)
  clean = disks.recovered(teams.crashed_disk())
  block = each(with Device = copy clean { disks.leaf_with("t0") }, teams.root, teams.bitmap)
  damaged = disks.with_damage(clean, block)
  (report, expected) = with Device = copy damaged {
    var volume = quickmount.mount()
    (volume.repair(), model.dump(edit volume))
  }

  for steps in 0..1000 {
    var stopped = copy damaged
    var volume = with Device = edit stopped { quickmount.mount() }
    stopped.stop_after(steps)
    with Device = edit stopped {
      _ = volume.repair() catch :device_failed { report }
    }

    for seed in 0..6 {
      var disk = copy stopped
      disk.cut_power(6 * steps + seed)
      with Device = edit disk {
        volume = quickmount.mount()
        if volume.check() != Report {} { expect stopped.has_stopped and volume.repair() == report }
        expect volume.check() == Report {} and model.dump(edit volume) == expected
      }
    }

    if not stopped.has_stopped { return }
  }

  panic("the repair never finished")
}

test "whichever read of a repair is bad, it reports the same and loses no file" {
  set_time_limit(120s)
  var rng = random.new(1), disk = teams.crashed_disk(), report = Report {}

  // Of the search past a lost root, this only tries the reads of pages.
  if each(false, true) {
    disk = disks.with_damage(disks.recovered(disk), teams.root)
    report.damaged = [teams.root]
  }

  var trial = Misreader { disk }
  var volume = with Device = edit trial { quickmount.mount() }
  mount_reads = trial.reads.size
  with Device = edit trial { volume.repair() }

  for bad_read in mount_reads..trial.reads.size {
    block = trial.reads[bad_read]
    if block > teams.bitmap and not page.is_sealed(disk.block(block), u32(block)) { continue }
    for garbling in [Garbling.flipped_bit(301), misreads.some_garbling(edit rng, block)] {
      var device = Misreader { disk, bad_read, garbling }
      with Device = edit device {
        volume = quickmount.mount()
        expect volume.repair() == report
      }

      device.bad_read = none
      device.disk.cut_power(bad_read)
      with Device = edit device.disk {
        volume = quickmount.mount()
        teams.expect_every_file(edit volume)
      }
    }
  }
}

test "a block that can't be read at all fails a repair, and nothing is given up" {
  with Device = disks.with_damage(disks.recovered(teams.crashed_disk()), teams.root) {
    var volume = quickmount.mount()
    Device.read.answer_next(:failed)
    expect volume.repair() fails :device_failed
    expect Device.counts.blocks_written == 0
    expect volume.repair() == Report { damaged: [teams.root] }
  }
}
