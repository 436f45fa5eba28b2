// A repair after a crash in `remove_all` brings back nothing that was removed, and loses nothing
// that wasn't.

import random
import ../device { Device, block_size }
import ../journal/page
import ../quickmount { Report, Volume }
import ../simulated { SimulatedDisk }
import ./disks
import ./large_removals { Scene, has_leftovers, round_count, shape }
import ./model { Model }
import ./volumes

const summary = shape.data_start()
const bitmap = summary + 2

// A new tree needs some free blocks.
fn with_room(take disk: SimulatedDisk) -> SimulatedDisk {
  with Device = edit disk {
    var volume = quickmount.mount()
    volume.resize(volume.open("filler"), 0)
    volume.sync()
  }

  disks.recovered(disk)
}

// Returns a disk that lost power when many marks had been committed, but not the removal.
fn undone(scene: Scene) -> SimulatedDisk {
  var last = copy scene.disk
  for steps in 0..5000 {
    var disk = scene.stopped_after(steps)
    disk.cut_power(0)
    if has_leftovers(disk) { return last }
    last = disk
  }

  panic("the removal took one batch")
}

// Counts the files that have a record in a leaf, of the filler and those in these folders. A round
// takes six ids, of which the third is for its file in /old, and the last for its file in /kept.
fn files_in(leaf: disks.Node, tops: [Text]) -> Int {
  Set.of(leaf.owners).count(id => {
    if id > 2 + 6 * round_count { return true }
    id > 2 and id % 3 == 2 and tops.has(if id % 2 == 1 { "old" } else { "kept" })
  })
}

fn expect_no_leak(edit volume: Volume) {
  expect volume.check() == Report {}
  for entry in volume.list("") { volume.remove_all(entry.name) }
  expect volume.free_bytes() == (shape.block_count - bitmap - 1) * block_size
}

// Each file and folder in a round has a name that says whose it is.
fn has_any_of(state: Model, top: Str) -> Bool {
  state.any((path, found) => path.contains(top) or (found is :file(bytes) and bytes.contains(top)))
}

test "whichever page is damaged, leftovers don't come back, and their space does" {
  set_time_limit(120s)
  scene = Scene.new()
  clean = with_room(scene.cut_short())
  expect has_leftovers(clean)
  leaves = with Device = copy clean { disks.leaves() }
  is_summary_lost = each(false, true)
  for block in with Device = copy clean { disks.pages() } {
    var disk = disks.with_damage(clean, block)
    if is_summary_lost { disk.flip_bit(summary, 200) }
    with Device = edit disk {
      var volume = quickmount.mount()
      (report, found) = (volumes.repaired(edit volume), model.dump(edit volume))
      expect report.damaged.has(block) and not has_any_of(found, "old")
      expect not (report.lost + report.incomplete).any(path => path.contains("old"))

      // Only a file whose records were in the damaged page is lost.
      match leaves.first_where(leaf => leaf.block == block) {
        some(leaf) =>
          expect model.file_count(found) == model.file_count(scene.after) - files_in(leaf, ["kept"])
        none => expect found.keys().sorted() == scene.after.keys().sorted()
      }

      expect_no_leak(edit volume)
    }
  }
}

test "the summary or the bitmap is repaired on a full disk, and the leftovers are still cleared" {
  scene = Scene.new()
  block = each(summary, bitmap)
  with Device = disks.with_damage(disks.recovered(scene.cut_short()), block) {
    var volume = quickmount.mount()
    expect volumes.repaired(edit volume) == Report { damaged: [block] }
    expect model.dump(edit volume) == scene.after
    Device.cut_power(0)
    volume = quickmount.mount()
    expect volume.free_bytes() == scene.free_after
  }
}

test "leftovers don't come back from memory, or after an earlier repair" {
  set_time_limit(120s)
  scene = Scene.new()
  var clean = with_room(scene.cut_short())
  if each(false, true) {
    clean.flip_bit(summary, 300)
    with Device = edit clean { _ = volumes.recovered().repair() }
    clean = disks.recovered(clean)
  }

  for leaf in with Device = copy clean { disks.leaves() } {
    with Device = copy clean {
      // Its cache is large enough to remember where files are, and too small for every leaf.
      var volume = quickmount.mount(40)
      _ = model.dump(edit volume)
      Device.flip_bit(leaf.block, 300)
      volumes.repaired(edit volume)
      expect not has_any_of(model.dump(edit volume), "old")
    }
  }
}

test "a removal that a crash undid costs a repair nothing, even while a later one has leftovers" {
  set_time_limit(120s)
  scene = Scene.new()
  var clean = with_room(undone(scene))
  (has_later, is_summary_lost) = each((false, false), (true, false), (true, true))
  tops: List<Text> = if has_later { ["old"] } else { ["old", "kept"] }
  if has_later {
    clean = disks.recovered(Scene { ..scene, disk: clean }.cut_short("kept"))
  }

  before = with Device = copy clean { volumes.everything() }
  for leaf in with Device = copy clean { disks.leaves() } {
    with Device = disks.with_damage(clean, leaf.block) {
      if is_summary_lost { Device.flip_bit(summary, 300) }
      var volume = quickmount.mount()
      volumes.repaired(edit volume)
      found = model.dump(edit volume)

      expect model.file_count(found) == model.file_count(before) - files_in(leaf, tops)
    }
  }

  with Device = disks.with_damage(clean, summary) {
    var volume = quickmount.mount()
    expect volumes.repaired(edit volume) == Report { damaged: [summary] }
    expect model.dump(edit volume) == before
  }
}

// Mounts and reads some files, so that their pages or their locations are in memory. Then it
// damages some pages and repairs.
fn cost_of(damaged: [Int], take disk: SimulatedDisk, paths: [Text]) -> (Report, Model) {
  var volume = with Device = edit disk { quickmount.mount(40) }
  with Device = edit disk {
    for path in paths { _ = volume.read_all(volume.open(path)) }
  }

  for block in damaged { disk.flip_bit(block, 300) }
  with Device = edit disk { (volumes.repaired(edit volume), model.dump(edit volume)) }
}

test "any two damaged pages cost just what they would have without a removal that was undone" {
  set_time_limit(120s)
  scene = Scene.new()
  (plain, marked) = (with_room(scene.disk), with_room(undone(scene)))
  pages = with Device = copy plain { disks.pages() }
  likely = pages[..3] + [with Device = copy plain { disks.leaf_with("old") }]
  files = scene.before.keys().filter(path => scene.before[path] is :file(_))
  var rng = random.new(each(0..3))
  for _ in 0..100 {
    damaged = Set.of(List.filled_by(2, _ => {
      rng.choice(if rng.chance(0.6) { likely } else { pages }) else panic("there are pages")
    })).keys()

    share = [0.0, 0.01, 0.5][rng.below(3)]
    paths = files.filter(_ => rng.chance(share))
    expect cost_of(damaged, marked, paths) == cost_of(damaged, plain, paths)
  }
}

// Makes the root say nothing about removals, as it did before restamping, or else damages it.
fn without_roots_word(take disk: SimulatedDisk, is_damaged: Bool) -> SimulatedDisk {
  if is_damaged { return disks.with_damage(disk, summary + 1) }
  var bytes = copy disk.block(summary + 1)
  bytes.store_le32(page.body_size + 4, 0)
  with Device = edit disk {
    expect Device.write(summary + 1, bytes) is :done and Device.flush() is :done
  }

  disk
}

test "where nothing on the disk tells, a file with a handle is kept, and leftovers still go" {
  set_time_limit(120s)
  scene = Scene.new()
  (is_undone, is_root_damaged) = (each(true, false), each(true, false))
  var disk = with_room(if is_undone { undone(scene) } else { scene.cut_short() })
  top = if is_undone { "old" } else { "kept" }
  var volume = with Device = edit disk { quickmount.mount(2) }
  (names, file) = with Device = edit disk {
    (disks.leaf_with("kept"), volume.open("{top}/{top}5/{top.pad_end(250, 'f')}"))
  }

  disk = without_roots_word(disk, is_root_damaged)
  for block in [summary, names] { disk.flip_bit(block, 300) }
  with Device = edit disk {
    volumes.repaired(edit volume)
    found = model.dump(edit volume)
    expect volume.read_all(file) == "{top}/{top}5".bytes
    expect model.file_count(found)
      == model.file_count(if is_undone { scene.before } else { scene.after })
  }
}

test "damage to leftovers fails only the calls that need their space, until a repair" {
  scene = Scene.new()
  clean = with_room(scene.cut_short())
  block = with Device = copy clean { disks.leaves()[100].block }
  with Device = disks.with_damage(clean, block) {
    var volume = volumes.recovered()
    file = volume.create("new")
    expect volume.free_bytes() fails :damaged(_)
    expect volume.write(file, 0, List.filled(800 * block_size, u8(1))) fails :damaged(_)
    volume.write(file, 0, "accepted")
    volumes.repaired(edit volume)
    expect not has_any_of(model.dump(edit volume), "old")
    expect_no_leak(edit volume)
  }
}

test "on a full disk a new tree takes the space of leftovers, and a crash in that loses nothing" {
  set_time_limit(120s)
  scene = Scene.new()
  damaged = disks.with_damage(disks.recovered(scene.cut_short()), summary + 1)
  for steps in 0..1000 {
    var disk = copy damaged, volume = with Device = edit disk { quickmount.mount() }
    disk.stop_after(steps)
    with Device = edit disk {
      _ = volume.repair() catch :device_failed { Report {} }
    }

    is_finished = not disk.has_stopped
    disk.cut_power(steps)
    with Device = edit disk {
      volume = quickmount.mount()
      volumes.repaired(edit volume)
      expect model.dump(edit volume) == scene.after
      expect_no_leak(edit volume)
    }

    if is_finished { return }
  }

  panic("the repair never finished")
}
