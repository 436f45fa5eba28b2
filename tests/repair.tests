// What a repair keeps, gives up and reports.

import ../device { Device, block_size }
import ../quickmount { Report, Volume }
import ../simulated { SimulatedDisk }
import ./teams

// Expects a check to give the report that the repair then does.
pub fn repaired(edit volume: Volume) -> Report {
  report = volume.check()
  expect volume.repair() == report
  report
}

test "with no damage, a repair does just what a sync does" {
  has_changes = each(false, true)
  crashed = teams.crashed_disk()
  [synced, mended] = [false, true].map(is_repair => {
    var disk = copy crashed
    with Device = edit disk {
      var volume = quickmount.mount()
      if has_changes { volume.make_folder("new") }
      if is_repair { expect repaired(edit volume) == Report {} } else { volume.sync() }
      expect volume.list("lost+found") fails :missing
    }

    disk
  }) else panic("there are two")

  expect mended.counts.blocks_written == synced.counts.blocks_written
  expect mended.counts.flushes == synced.counts.flushes
  for block in 0..teams.shape.block_count { expect mended.block(block) == synced.block(block) }
}

test "damage to the summary or the bitmap loses nothing, even on a full disk" {
  var disk = teams.crashed_disk()
  if each(false, true) {
    with Device = edit disk {
      var volume = quickmount.mount()
      teams.fill_up(edit volume)
    }
  }

  block = each(teams.summary, teams.bitmap)
  disk = teams.with_damage(teams.recovered(disk), block)
  with Device = edit disk {
    var volume = quickmount.mount()
    expect repaired(edit volume) == Report { damaged: [block] }
    teams.expect_every_file(edit volume)
  }

  teams.expect_whole(disk)
}

test "a repair syncs a removal that the damage would have stopped"
    with Device = teams.recovered(teams.crashed_disk()) {
  Device.flip_bit(each(teams.summary, teams.bitmap), 300)
  var volume = quickmount.mount()
  last = volume.open(teams.path_of(1999))
  volume.remove(teams.path_of(1999))
  volume.repair()

  // The summary had the only record of that file's id.
  _ = volume.create("new")
  expect volume.size(last) fails :missing

  Device.cut_power(0)
  volume = quickmount.mount()
  expect volume.open(teams.path_of(1999)) fails :missing
  teams.expect_whole_and_clear(edit volume)
}

test "each page of a larger bitmap is repaired, whether or not its blocks are in use"
    with Device = SimulatedDisk.new(70_000) {
  quickmount.format()
  var volume = quickmount.mount()
  volume.write(volume.create("large"), 0, List.filled(33_000 * block_size, u8(0)))
  volume.sync()
  free = teams.recovered_volume().free_bytes()
  for block in teams.pages()[2..] {
    Device.flip_bit(block, 300)
    volume = quickmount.mount()
    expect repaired(edit volume) == Report { damaged: [block] }
    volume = teams.recovered_volume()
    expect volume.free_bytes() == free and volume.check() == Report {}
  }

  volume.remove("large")
  teams.fill_up(edit volume)
  expect volume.size(volume.open("filler")) > 65_000 * block_size
}

test "a damaged page that's whole in memory loses nothing" with Device = teams.crashed_disk() {
  var volume = teams.recovered_volume()
  teams.expect_every_file(edit volume)
  block = each(teams.leaf_with("t0"), teams.root)
  file = volume.open(teams.path_of(7))
  Device.flip_bit(block, 300)
  expect repaired(edit volume) == Report { damaged: [block] }
  expect volume.read_all(file) == teams.contents_of(7)

  Device.cut_power(each(0..4))
  volume = quickmount.mount()
  teams.expect_every_file(edit volume)
  teams.expect_whole_and_clear(edit volume)
}

test "a repair that has no room changes nothing, and can have blocks that were freed since a sync"
    with Device = teams.crashed_disk() {
  var volume = quickmount.mount()
  teams.fill_up(edit volume)
  volume = teams.recovered_volume()
  filler = volume.open("filler")
  _ = volume.size(filler)
  damaged = [teams.leaf_with("t0"), teams.bitmap].first_items(each(1, 2)).sorted()
  for block in damaged { Device.flip_bit(block, 300) }
  Device.restart()
  report = volume.check()
  expect report == Report { damaged }
  expect volume.repair() fails :no_space
  expect Device.counts.blocks_written == 0 and volume.check() == report

  volume.resize(filler, volume.size(filler) - 61 * block_size)
  expect volume.repair() == report
  Device.cut_power(0)
  volume = quickmount.mount()
  teams.expect_every_file(edit volume)
  teams.expect_whole_and_clear(edit volume)
}
