// What a repair keeps, gives up and reports.

import ../device { Device, block_size }
import ../quickmount { File, Report, Volume }
import ../simulated { SimulatedDisk }
import ./disks
import ./earlier_versions
import ./model
import ./teams
import ./volumes

test "with no damage, a repair does just what a sync does" {
  has_changes = each(false, true)
  crashed = teams.crashed_disk()
  [synced, mended] = [false, true].map(is_repair => {
    var disk = copy crashed
    with Device = edit disk {
      var volume = quickmount.mount()
      if has_changes { volume.make_folder("new") }
      if is_repair { expect volumes.repaired(edit volume) == Report {} } else { volume.sync() }
      expect volume.list("lost+found") fails :missing
    }

    disk
  }) else panic("there are two")

  expect mended.counts.blocks_written == synced.counts.blocks_written
  expect mended.counts.flushes == synced.counts.flushes
  for block in 0..teams.shape.block_count { expect mended.block(block) == synced.block(block) }
}

test "damage to the summary or the bitmap loses nothing, even on a full disk" {
  var disk = teams.crashed_disk()
  if each(false, true) {
    with Device = edit disk {
      var volume = quickmount.mount()
      volumes.fill_up(edit volume)
    }
  }

  block = each(teams.summary, teams.bitmap)
  disk = disks.with_damage(disks.recovered(disk), block)
  with Device = edit disk {
    var volume = quickmount.mount()
    expect volumes.repaired(edit volume) == Report { damaged: [block] }
    teams.expect_every_file(edit volume)
  }

  disks.expect_whole(disk)
}

test "a repair syncs a removal that the damage would have stopped"
    with Device = disks.recovered(teams.crashed_disk()) {
  Device.flip_bit(each(teams.summary, teams.bitmap), 300)
  var volume = quickmount.mount()
  last = volume.open(teams.path_of(1999))
  volume.remove(teams.path_of(1999))
  volume.repair()

  // The summary had the only record of that file's id.
  _ = volume.create("new")
  expect volume.size(last) fails :missing

  Device.cut_power(0)
  volume = quickmount.mount()
  expect volume.open(teams.path_of(1999)) fails :missing
  volumes.expect_whole_and_clear(edit volume)
}

test "each page of a larger bitmap is repaired, whether or not its blocks are in use"
    with Device = SimulatedDisk.new(70_000) {
  var volume = volumes.fresh()
  volume.write(volume.create("large"), 0, List.filled(33_000 * block_size, u8(0)))
  volume.sync()
  free = volumes.recovered().free_bytes()
  for block in disks.pages()[2..] {
    Device.flip_bit(block, 300)
    volume = quickmount.mount()
    expect volumes.repaired(edit volume) == Report { damaged: [block] }
    volume = volumes.recovered()
    expect volume.free_bytes() == free and volume.check() == Report {}
  }

  volume.remove("large")
  volumes.fill_up(edit volume)
  expect volume.size(volume.open("filler")) > 65_000 * block_size
}

test "a damaged page that's whole in memory loses nothing" with Device = teams.crashed_disk() {
  var volume = volumes.recovered()
  teams.expect_every_file(edit volume)
  block = each(disks.leaf_with("t0"), teams.root)
  file = volume.open(teams.path_of(7))
  Device.flip_bit(block, 300)
  expect volumes.repaired(edit volume) == Report { damaged: [block] }
  expect volume.read_all(file) == teams.contents_of(7)

  Device.cut_power(each(0..4))
  volume = quickmount.mount()
  teams.expect_every_file(edit volume)
  volumes.expect_whole_and_clear(edit volume)
}

test "a repair that has no room changes nothing, and can have blocks that were freed since a sync"
    with Device = teams.crashed_disk() {
  var volume = quickmount.mount()
  volumes.fill_up(edit volume)
  volume = volumes.recovered()
  filler = volume.open("filler")
  _ = volume.size(filler)
  damaged = [disks.leaf_with("t0"), teams.bitmap].first_items(each(1, 2)).sorted()
  for block in damaged { Device.flip_bit(block, 300) }
  Device.restart()
  report = volume.check()
  expect report == Report { damaged }
  expect volume.repair() fails :no_space
  expect Device.counts.blocks_written == 0 and volume.check() == report

  volume.resize(filler, volume.size(filler) - 61 * block_size)
  expect volume.repair() == report
  Device.cut_power(0)
  volume = quickmount.mount()
  teams.expect_every_file(edit volume)
  volumes.expect_whole_and_clear(edit volume)
}

// Returns the contents of each file in the report's `found`, or under a folder that is.
fn found_contents(edit volume: Volume, report: Report) -> Set<List<u8>> {
  Set.of(model.dump(edit volume).filter_map((path, found) => {
    :file(bytes) = found else return none
    if report.found.any(top => "{path}/".starts_with("{top}/")) { bytes } else { none }
  }))
}

test "when the teams' folders lose their names, every file is in lost+found"
    with Device = disks.recovered(teams.crashed_disk()) {
  names = disks.leaf_with("t0")
  Device.flip_bit(names, 300)
  var volume = quickmount.mount()
  report = volumes.repaired(edit volume)
  expect report.damaged == [names] and report.lost.is_empty() and report.incomplete.has("/")
  expect volume.list("").map(entry => entry.name) == ["lost+found"]
  expect report.found == volume.list("lost+found").map(entry => "/lost+found/{entry.name}")
  expect found_contents(edit volume, report) == Set.of(List.filled_by(2000, teams.contents_of))
  volumes.expect_whole_and_clear(edit volume)
}

test "a file that has the name of lost+found is left alone" with Device = teams.crashed_disk() {
  var volume = quickmount.mount()
  taken = ["/lost+found", "/lost+found.1"].first_items(each(1, 2))
  for path in taken { volume.write(volume.create(path), 0, "ten bytes.") }
  volume.sync()
  _ = volumes.recovered()
  Device.flip_bit(disks.leaf_with("s25"), 300)
  volume = quickmount.mount()
  found = volumes.repaired(edit volume).found
  expect not found.is_empty() and found.all(path => path.starts_with("/lost+found.{taken.size}/"))
  for path in taken {
    expect volume.read_all(volume.open(path)) == "ten bytes.".bytes
  }
}

test "a second repair adds to lost+found, under numbers that are free, and a file keeps its handle"
    with Device = disks.recovered(teams.crashed_disk()) {
  Device.flip_bit(disks.leaf_with("s10"), 300)
  var volume = quickmount.mount()
  first = volume.repair().found
  volume.remove("/lost+found/2")
  volume.sync()
  _ = volumes.recovered()
  names = disks.leaf_with("s30")

  volume = quickmount.mount(1)
  file = volume.open(teams.path_of(30))
  expect volume.list("").size == 51
  Device.flip_bit(names, 300)
  second = volumes.repaired(edit volume).found
  expect second.filter(path => first.has(path)) == ["/lost+found/2"]
  expect volume.list("lost+found").size == first.size + second.size - 1
  expect volume.open(teams.path_of(30)) fails :missing
  expect volume.read_all(file) == teams.contents_of(30)
}

test "a file that lost where some of its bytes are is removed, and its handle fails"
    with Device = SimulatedDisk.new(16_384) {
  var volume = volumes.fresh()
  volume.write(volume.create("small"), 0, List.filled(100, u8(7)))
  made = volume.create("big")
  for i in 0..1000 { volume.write(made, i * 8192, "x") }
  volume.sync()
  _ = volumes.recovered()
  leaves = disks.leaves()
  block = leaves[each(1..leaves.size)].block
  Device.flip_bit(block, 300)

  volume = quickmount.mount()
  (small, big) = (volume.open("small"), volume.open("big"))
  expect volumes.repaired(edit volume) == Report { damaged: [block], lost: ["/big"] }
  for i in 0..100 { _ = volume.create("{i}") }
  expect volume.read_all(small) == List.filled(100, u8(7))
  expect volume.size(big) fails :missing
  volumes.expect_whole_and_clear(edit volume)
}

// Returns which files read right at their own paths. The others have to fail.
fn readable_files(edit volume: Volume) -> Set<Int> {
  var files = Set<Int>()
  for file in 0..teams.file_count {
    bytes = volume.read_all(volume.open(teams.path_of(file))) catch :damaged(_) | :missing {
      continue
    }

    expect bytes == teams.contents_of(file)
    files.add(file)
  }

  files
}

test "whichever page is damaged, a repair keeps what could be read and accounts for the rest" {
  set_time_limit(120s)
  clean = disks.recovered(teams.crashed_disk())
  for block in with Device = copy clean { disks.pages() } {
    var disk = disks.with_damage(clean, block)
    var volume = with Device = edit disk { quickmount.mount() }
    with Device = edit disk {
      before = readable_files(edit volume)
      report = volumes.repaired(edit volume)
      after = readable_files(edit volume)
      expect report.damaged == [block] and after.has_all(before)
      if block <= teams.bitmap {
        expect report == Report { damaged: [block] } and after.size == 2000
      }

      moved = found_contents(edit volume, report)
      for file in 0..teams.file_count {
        expect after.has(file)
          or moved.has(teams.contents_of(file))
          or report.lost.has(teams.path_of(file))
          or report.incomplete.has("/t{file % 50}")
      }
    }

    disks.expect_whole(disk)
    with Device = edit disk { volumes.expect_whole_and_clear(edit volume) }
  }
}

test "whichever journal block is damaged before a mount, a repair keeps what could be read" {
  set_time_limit(120s)
  crashed = teams.crashed_disk()
  var most_damaged = 0
  for block in teams.shape.journal_start()..teams.shape.data_start() {
    with Device = disks.with_damage(crashed, block) {
      var volume = quickmount.mount() catch :damaged(_) { continue }
      (before, waiting) = (readable_files(edit volume), volume.progress().waiting)
      most_damaged = max(most_damaged, volumes.repaired(edit volume).damaged.size)
      expect readable_files(edit volume).has_all(before)
      now = volume.recover(1000)
      expect now.waiting == 0 and now.replayed + now.skipped + now.damaged == waiting
      volumes.expect_whole_and_clear(edit volume)
    }
  }

  expect most_damaged > 1
}

test "a file is kept if its leaf is lost, but the volume remembers where it is"
    with Device = disks.recovered(teams.crashed_disk()) {
  // Ids start at 1, and the folders came first.
  leaf =
    disks.leaves().first_where(each => each.owners.has(1551))?.block else panic("it has a size")
  var volume = quickmount.mount(2)
  file = volume.open(teams.path_of(1500))
  expect volume.size(file) == 3000
  for team in 0..50 { _ = volume.list("t{team}") }
  Device.flip_bit(leaf, 300)

  // These two are only partly in the leaf, so it didn't learn where they are.
  lost = [1495, 1559].map(teams.path_of)
  expect volumes.repaired(edit volume) == Report { damaged: [leaf], lost }
  expect volume.read_all(file) == teams.contents_of(1500)

  Device.cut_power(0)
  volume = quickmount.mount()
  expect readable_files(edit volume).size == teams.file_count - lost.size
  volumes.expect_whole_and_clear(edit volume)
}

// Makes "sparse" with a byte in every other block, up to this many.
fn sparse_file(edit volume: Volume, count: Int) -> File {
  file = volume.create("sparse")
  for i in 0..count { volume.write(file, 2 * i * block_size, "x") }
  file
}

test "a file with a gap is kept if the lost leaf after it can't have had any extents"
    with Device = SimulatedDisk.new(2000) {
  var volume = volumes.fresh()
  file = sparse_file(edit volume, 128)
  _ = volume.create("empty")

  // These keep the last leaf too full to be merged.
  volume.make_folder("full")
  for i in 0..13 { volume.make_folder("full/{i}{"x".repeat(250)}") }

  // The last leaf's range still starts inside the first file.
  volume.resize(file, 1)
  volume.resize(file, 400 * block_size)
  volume.sync()
  _ = volumes.recovered()
  leaf = disks.leaves()[1].block
  Device.flip_bit(leaf, 300)
  volume = quickmount.mount()
  expect volumes.repaired(edit volume).lost == ["/empty"]
  expect volume.size(volume.open("sparse")) == 400 * block_size
}

test "a file is kept if its leaf can still be reached, though the root and the bitmap are lost"
    with Device = teams.crashed_disk() {
  var volume = quickmount.mount()
  volume.resize(sparse_file(edit volume, 2), 9 * block_size)
  volume.sync()
  _ = volumes.recovered()

  // With room for one page, the volume only has a finger on the file's leaf.
  volume = quickmount.mount(1)
  file = volume.open("sparse")
  bytes = volume.read_all(file)
  _ = volume.free_bytes()
  for block in [teams.root, teams.bitmap] { Device.flip_bit(block, 300) }
  expect volumes.repaired(edit volume).damaged == [teams.root, teams.bitmap]
  expect volume.read_all(file) == bytes
  volumes.expect_whole_and_clear(edit volume)
}

test "whichever page of a volume from before copies is damaged, it's repaired" {
  crashed = each(earlier_versions.before_sharing_disk(), earlier_versions.before_copies_disk())
  (pages, before) = with Device = copy crashed {
    var volume = quickmount.mount()
    (disks.pages(), model.dump(edit volume))
  }

  for i, block in pages {
    var disk = copy crashed
    with Device = edit disk {
      expect Device.write(block, [u8(0xff); block_size]) is :done
      var volume = quickmount.mount()
      expect volumes.repaired(edit volume).damaged.all(each => each == block)

      // The first three are the summary, the root and the bitmap.
      if i < 3 { expect model.dump(edit volume) == before }
    }

    disks.expect_whole(disk)
  }
}
