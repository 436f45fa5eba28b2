// A repair after a crash in `remove_all` brings back nothing that was removed, and loses nothing
// that wasn't. The crash may have cut the removal short, or undone it and left only its marks.

import random
import ../device { Device, block_size }
import ../quickmount { Report, Volume }
import ../simulated { SimulatedDisk }
import ./contest
import ./disks
import ./large_removals { Scene, round_count, shape }
import ./model { Model }
import ./removals { Crashes, Removal, has_leftovers }
import ./volumes

// ## A full disk, with any page damaged

const summary = shape.data_start()
const root = summary + 1
const bitmap = summary + 2

// A new tree needs some free blocks.
fn with_room(take disk: SimulatedDisk) -> SimulatedDisk {
  with Device = edit disk {
    var volume = quickmount.mount()
    volume.resize(volume.open("filler"), 0)
    volume.sync()
  }

  disks.recovered(disk)
}

// Counts the files that have a record in a leaf, of the filler and those in these folders. A round
// takes six ids, of which the third is for its file in /old, and the last for its file in /kept.
fn files_in(leaf: disks.Node, tops: [Text]) -> Int {
  Set.of(leaf.owners).count(id => {
    if id > 2 + 6 * round_count { return true }
    id > 2 and id % 3 == 2 and tops.has(if id % 2 == 1 { "old" } else { "kept" })
  })
}

fn expect_no_leak(edit volume: Volume) {
  expect volume.check() == Report {}
  for entry in volume.list("") { volume.remove_all(entry.name) }
  expect volume.free_bytes() == (shape.block_count - bitmap - 1) * block_size
}

// Each file and folder in a round has a name that says whose it is.
fn has_any_of(state: Model, top: Str) -> Bool {
  state.any((path, found) => path.contains(top) or (found is :file(bytes) and bytes.contains(top)))
}

test "whichever page is damaged, leftovers don't come back, and their space does" {
  set_time_limit(120s)
  scene = Scene.new()
  clean = with_room(scene.cut_short())
  expect has_leftovers(clean)
  leaves = with Device = copy clean { disks.leaves() }
  is_summary_lost = each(false, true)
  for block in with Device = copy clean { disks.pages() } {
    var disk = disks.with_damage(clean, block)
    if is_summary_lost { disk.flip_bit(summary, 200) }
    with Device = edit disk {
      var volume = quickmount.mount()
      (report, found) = (volumes.repaired(edit volume), model.dump(edit volume))
      expect report.damaged.has(block) and not has_any_of(found, "old")
      expect not (report.lost + report.incomplete).any(path => path.contains("old"))

      // Only a file whose records were in the damaged page is lost.
      match leaves.first_where(leaf => leaf.block == block) {
        some(leaf) =>
          expect model.file_count(found) == model.file_count(scene.after) - files_in(leaf, ["kept"])
        none => expect found.keys().sorted() == scene.after.keys().sorted()
      }

      expect_no_leak(edit volume)
    }
  }
}

test "the summary or the bitmap is repaired on a full disk, and the leftovers are still cleared" {
  scene = Scene.new()
  block = each(summary, bitmap)
  with Device = disks.with_damage(disks.recovered(scene.cut_short()), block) {
    var volume = quickmount.mount()
    expect volumes.repaired(edit volume) == Report { damaged: [block] }
    expect model.dump(edit volume) == scene.after
    Device.cut_power(0)
    volume = quickmount.mount()
    expect volume.free_bytes() == scene.free_after
  }
}

test "leftovers don't come back from memory, or after an earlier repair" {
  set_time_limit(120s)
  scene = Scene.new()
  var clean = with_room(scene.cut_short())
  if each(false, true) {
    clean.flip_bit(summary, 300)
    with Device = edit clean { _ = volumes.recovered().repair() }
    clean = disks.recovered(clean)
  }

  for leaf in with Device = copy clean { disks.leaves() } {
    with Device = copy clean {
      // Its cache is large enough to remember where files are, and too small for every leaf.
      var volume = quickmount.mount(40)
      _ = model.dump(edit volume)
      Device.flip_bit(leaf.block, 300)
      volumes.repaired(edit volume)
      expect not has_any_of(model.dump(edit volume), "old")
    }
  }
}

test "a removal that a crash undid costs a repair nothing, even while a later one has leftovers" {
  set_time_limit(120s)
  scene = Scene.new()
  var clean = with_room(scene.undone())
  (has_later, is_summary_lost) = each((false, false), (true, false), (true, true))
  tops: List<Text> = if has_later { ["old"] } else { ["old", "kept"] }
  if has_later {
    clean = disks.recovered(Scene { ..scene, disk: clean }.cut_short("kept"))
  }

  before = with Device = copy clean { volumes.everything() }
  for leaf in with Device = copy clean { disks.leaves() } {
    with Device = disks.with_damage(clean, leaf.block) {
      if is_summary_lost { Device.flip_bit(summary, 300) }
      var volume = quickmount.mount()
      volumes.repaired(edit volume)
      found = model.dump(edit volume)

      expect model.file_count(found) == model.file_count(before) - files_in(leaf, tops)
    }
  }

  with Device = disks.with_damage(clean, summary) {
    var volume = quickmount.mount()
    expect volumes.repaired(edit volume) == Report { damaged: [summary] }
    expect model.dump(edit volume) == before
  }
}

// Mounts and reads some files, so that their pages or their locations are in memory. Then it
// damages some pages and repairs.
fn cost_of(damaged: [Int], take disk: SimulatedDisk, paths: [Text]) -> (Report, Model) {
  var volume = with Device = edit disk { quickmount.mount(40) }
  with Device = edit disk {
    for path in paths { _ = volume.read_all(volume.open(path)) }
  }

  for block in damaged { disk.flip_bit(block, 300) }
  with Device = edit disk { (volumes.repaired(edit volume), model.dump(edit volume)) }
}

test "any two damaged pages cost just what they would have without a removal that was undone" {
  set_time_limit(120s)
  scene = Scene.new()
  (plain, marked) = (with_room(scene.disk), with_room(scene.undone()))
  pages = with Device = copy plain { disks.pages() }
  likely = pages[..3] + [with Device = copy plain { disks.leaf_with("old") }]
  files = scene.before.keys().filter(path => scene.before[path] is :file(_))
  var rng = random.new(each(0..3))
  for _ in 0..100 {
    damaged = Set.of(List.filled_by(2, _ => {
      rng.choice(if rng.chance(0.6) { likely } else { pages }) else panic("there are pages")
    })).keys()

    share = [0.0, 0.01, 0.5][rng.below(3)]
    paths = files.filter(_ => rng.chance(share))
    expect cost_of(damaged, marked, paths) == cost_of(damaged, plain, paths)
  }
}

// Makes the root say nothing about removals, as it did before restamping, or else damages it.
fn without_root_stamp(take disk: SimulatedDisk, is_damaged: Bool) -> SimulatedDisk {
  if is_damaged { return disks.with_damage(disk, root) }
  with Device = edit disk { disks.rewrite(root, (edit found) => found.set_stamp(0)) }
  disk
}

test "with no summary or root's stamp, a repair keeps a file with a handle, and no leftover" {
  set_time_limit(120s)
  scene = Scene.new()
  (is_undone, is_root_damaged) = (each(true, false), each(true, false))
  var disk = with_room(if is_undone { scene.undone() } else { scene.cut_short() })
  top = if is_undone { "old" } else { "kept" }
  var volume = with Device = edit disk { quickmount.mount(2) }
  (names, file) = with Device = edit disk {
    (disks.leaf_with("kept"), volume.open("{top}/{top}5/{top.pad_end(250, 'f')}"))
  }

  disk = without_root_stamp(disk, is_root_damaged)
  for block in [summary, names] { disk.flip_bit(block, 300) }
  with Device = edit disk {
    volumes.repaired(edit volume)
    found = model.dump(edit volume)
    expect volume.read_all(file) == "{top}/{top}5".bytes
    expect model.file_count(found)
      == model.file_count(if is_undone { scene.before } else { scene.after })
  }
}

test "damage to leftovers fails only the calls that need their space, until a repair" {
  scene = Scene.new()
  clean = with_room(scene.cut_short())
  block = with Device = copy clean { disks.leaves()[100].block }
  with Device = disks.with_damage(clean, block) {
    var volume = volumes.recovered()
    file = volume.create("new")
    expect volume.free_bytes() fails :damaged(_)
    expect volume.write(file, 0, List.filled(800 * block_size, u8(1))) fails :damaged(_)
    volume.write(file, 0, "accepted")
    volumes.repaired(edit volume)
    expect not has_any_of(model.dump(edit volume), "old")
    expect_no_leak(edit volume)
  }
}

test "on a full disk a new tree takes the space of leftovers, and a crash in that loses nothing" {
  set_time_limit(120s)
  scene = Scene.new()
  damaged = disks.with_damage(disks.recovered(scene.cut_short()), root)
  for steps in 0..1000 {
    var disk = copy damaged, volume = with Device = edit disk { quickmount.mount() }
    disk.stop_after(steps)
    with Device = edit disk {
      _ = volume.repair() catch :device_failed { Report {} }
    }

    is_finished = not disk.has_stopped
    disk.cut_power(steps)
    with Device = edit disk {
      volume = quickmount.mount()
      volumes.repaired(edit volume)
      expect model.dump(edit volume) == scene.after
      expect_no_leak(edit volume)
    }

    if is_finished { return }
  }

  panic("the repair never finished")
}

// ## Two large folders, with the summary and a name lost

// The folders a and b have 6,000 files each, whose records share leaves. Returns the crashes in a
// removal of a, once recovery has finished.
fn two_folders() -> Crashes {
  var disk = SimulatedDisk.new(3000)
  with Device = edit disk {
    quickmount.format(journal_blocks: 130)
    var volume = quickmount.mount()
    for path in ["a", "b"] { volume.make_folder(path) }
    for i in 0..20 { volume.make_folder("a/d{i}") }
    for i in 0..12_000 {
      file = volume.create(if i % 2 == 0 { "b/s{i}" } else { "a/d{i % 40 / 2}/s{i}" })
      if i % 10 == 1 { volume.write(file, 0, contest.contents_of(i)) }
    }

    volume.sync()
  }

  crashes = Removal { disk, top: "a", file_count: 6000, cache_pages: 16_384 }.crashes()
  Crashes { undone: disks.recovered(crashes.undone), cut_short: disks.recovered(crashes.cut_short) }
}

fn damage_summary_and_name(edit disk: SimulatedDisk, name: Str) {
  disk.flip_bit(with Device = copy disk { disks.leaf_with(name) }, 300)
  disk.flip_bit(with Device = copy disk { disks.summary() }, 300)
}

fn files_kept_without_summary_and_name(take disk: SimulatedDisk, name: Str) -> Model {
  damage_summary_and_name(edit disk, name)
  with Device = edit disk {
    var volume = quickmount.mount()
    volumes.repaired(edit volume)
    model.files_of(model.dump(edit volume))
  }
}

test "after an undone removal, losing the summary and the folder's name costs none of its files" {
  set_time_limit(120s)
  disk = two_folders().undone
  files = files_kept_without_summary_and_name(disk, "a")
  expect files.size == 12_000 and files.any((path, _) => path.starts_with("/lost+found/"))
}

// Opens and reads a file of "a", and then pushes all that it took out of the cache.
fn with_handle() -> (Volume, quickmount.File) {
  var volume = quickmount.mount(2)
  file = volume.open("a/d10/s6021")
  for i in 0..12_000 by 100 { _ = volume.read_all(volume.open("b/s{i}")) }
  (volume, file)
}

test "after an undone removal, losing the summary and the folder's name breaks no handle" {
  set_time_limit(120s)
  var disk = two_folders().undone
  var (volume, file) = with Device = edit disk { with_handle() }
  damage_summary_and_name(edit disk, "a")
  with Device = edit disk {
    expect volume.read_all(file) == contest.contents_of(6021)
    volume.repair()
    expect volume.read_all(file) == contest.contents_of(6021)
  }
}

test "a repair keeps a file that left its folder between an undone removal and a real one" {
  set_time_limit(120s)
  var disk = two_folders().undone
  with Device = edit disk {
    var volume = quickmount.mount()
    volume.rename("a/d10/s6021", "kept")
    volume.remove_all("a")
    volume.sync()
  }

  disk = disks.recovered(disk)
  files = files_kept_without_summary_and_name(disk, "kept")
  expect files.size == 6001 and files.any((path, found) => {
    path.starts_with("/lost+found/")
      and found is :file(bytes)
      and bytes == contest.contents_of(6021)
  })
}

test "losing the summary and the root's names brings back no file of a folder that had just gone" {
  set_time_limit(120s)
  disk = two_folders().cut_short
  files = files_kept_without_summary_and_name(disk, "b")
  expect files.size == 6000 and files.all((_, found) => found is :file([]))
}
