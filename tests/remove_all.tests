// Removing a folder with all that's in it.

import random { Rng }
import ../device { Device, block_size }
import ../quickmount { File, Report, Volume }
import ../simulated { SimulatedDisk }
import ./disks
import ./earlier_versions
import ./model { Call, Model }
import ./teams
import ./volumes

with Device = SimulatedDisk.new(1024)

fn add_file(edit volume: Volume, path: Str, bytes: [u8]) -> ignorable File {
  file = volume.create(path)
  volume.write(file, 0, bytes)
  file
}

fn names_in(edit volume: Volume, path: Str) -> List<Text> {
  volume.list(path).map(entry => entry.name)
}

test "a folder goes with all that's in it, and its space comes back" {
  var volume = volumes.fresh()
  free = volume.free_bytes()
  for path in ["", "t1", "t1/old", "t2"] { volume.make_folder("practice/{path}") }
  for (path, size) in [("notes", 0), ("t1/a", 100), ("t1/old/b", 10_000)] {
    add_file(edit volume, "practice/{path}", "x".repeat(size))
  }

  expect volume.remove_all("practice") == 3
  for _ in 0..2 {
    expect volume.list("").is_empty() and volume.free_bytes() == free
    expect volume.open("practice/t1/a") fails :missing
    volume.sync()
    Device.cut_power(0)
    volume = quickmount.mount()
  }
}

test "`remove_all` leaves alone the names that only start alike" {
  var volume = volumes.fresh()
  for path in ["t1", "t10"] { volume.make_folder(path) }
  add_file(edit volume, "t1/a", "first")
  (inner, outer) =
    (add_file(edit volume, "t10/a", "inner"), add_file(edit volume, "t1.txt", "outer"))
  expect volume.remove_all("/t1//") == 1
  expect names_in(edit volume, "") == ["t1.txt", "t10"]
  expect volume.read_all(inner) == "inner".bytes and volume.read_all(outer) == "outer".bytes
}

test "`remove_all` ends the handles of the files that are in the folder now, and no others" {
  var volume = volumes.fresh(), bytes = [u8(0); 4]
  for path in ["t1", "other"] { volume.make_folder(path) }
  var files = List<File>()
  for path in ["t1/a", "t1/b", "other/c"] {
    files.push(add_file(edit volume, path, path))
    expect volume.read_all(files[files.size - 1]) == path.bytes
  }

  volume.rename("t1/b", "other/b")
  volume.rename("other/c", "t1/c")
  expect volume.remove_all("t1") == 2
  for file in [files[0], files[2]] {
    expect volume.size(file) fails :missing
    expect volume.read(file, 0, edit bytes) fails :missing
    expect volume.write(file, 0, "x") fails :missing
  }

  volume.write(files[1], 4, "!")
  expect volume.size(files[1]) == 5 and volume.read_all(files[1]) == "t1/b!".bytes
  volume.make_folder("t1")
  expect volume.list("t1").is_empty()
  add_file(edit volume, "t1/a", "new")
  expect volume.size(files[0]) fails :missing
}

test "`remove_all` refuses a path as `remove` does, and counts only files" {
  var volume = volumes.fresh()
  for path in ["t1", "empty"] { volume.make_folder(path) }
  for path in ["t1/a", "f"] { add_file(edit volume, path, path) }
  (before, free) = (model.dump(edit volume), volume.free_bytes())
  expect volume.remove_all("nope") fails :missing
  expect volume.remove_all("f/x") fails :not_a_folder
  expect volume.remove_all("/") fails :bad_path
  expect volume.remove_all("t1/..") fails :bad_path
  expect volume.remove("t1") fails :not_empty
  expect model.dump(edit volume) == before and volume.free_bytes() == free

  expect volume.remove_all("empty") == 0
  expect volume.remove_all("f") == 1
  expect names_in(edit volume, "") == ["t1"]
}

test "a folder is removed from a full disk" {
  var volume = volumes.fresh(), filled = List<u8>()
  volume.make_folder("t1")
  for i in 0..10 { add_file(edit volume, "t1/{i}", "x".repeat(40_000)) }
  filler = volume.create("filler")
  loop {
    block = List.filled(block_size, u8.wrap(filled.size / block_size))
    volume.write(filler, filled.size, block) catch :no_space { break }
    filled.extend(block)
  }

  free = volume.free_bytes()
  expect volume.remove_all("t1") == 10
  expect volume.free_bytes() == free + 409_600
  add_file(edit volume, "new", "y".repeat(200_000))
  expect volume.read_all(filler) == filled
}

test "a folder that's 1,000 deep is removed" {
  var volume = volumes.fresh()
  free = volume.free_bytes()
  for depth in 1..=1000 { volume.make_folder("d/".repeat(depth)) }
  add_file(edit volume, "{"d/".repeat(1000)}file", "bytes")
  expect volume.remove_all("d") == 1
  expect volume.free_bytes() == free
}

test "a team's folder is removed before recovery has begun" with Device = teams.crashed_disk() {
  var volume = quickmount.mount()
  expect volume.progress().waiting > 0
  expect volume.remove_all("t7") == 40
  for _ in 0..2 {
    expect volume.list("t7") fails :missing
    for file in 0..teams.file_count {
      if file % 50 == 7 { continue }
      expect volume.read_all(volume.open(teams.path_of(file))) == teams.contents_of(file)
    }

    expect volume.check() == Report {}
    volume.sync()
    Device.cut_power(0)
    volume = quickmount.mount()
  }
}

test "`remove_all` leaves a folder with a damaged record as it is, and the volume goes on serving" {
  clean = disks.recovered(teams.crashed_disk())
  with Device = disks.with_damage(clean, with Device = copy clean { disks.leaves()[30].block }) {
    var volume = quickmount.mount()
    expect volume.remove_all("t7") fails :damaged(_)
    expect volume.list("t7").size == 40 and Device.counts.blocks_written == 0
  }
}

test "a volume from before copies is emptied, and all of its space comes back"
    with Device =
      each(earlier_versions.before_sharing_disk(), earlier_versions.before_copies_disk()) {
  var volume = quickmount.mount(), state = model.dump(edit volume)
  for name in names_in(edit volume, "") {
    model.compare(edit volume, edit state, :remove_all("/{name}"))
  }

  expect volume.list("").is_empty()
  volumes.expect_whole_and_clear(edit volume)
}

// Most of what these calls make is in a folder, and now and then one of those goes.
pub fn some_call(edit rng: Rng, state: Model) -> Call {
  folders = state.keys().filter(path => state[path] is :folder)
  if rng.chance(0.02) { return :remove_all(rng.choice(folders) else "/none") }
  if rng.chance(0.1) {
    return :make_folder("{rng.choice(folders + [""]) else ""}/{rng.below(12)}")
  }

  match model.some_call(edit rng, state, false) {
    :remove(path) => :remove_all(path)
    other => other
  }
}

test "among random calls, `remove_all` agrees with the model and leaves other handles working" (
  seed: u32,
) with Device = SimulatedDisk.new(360) {
  quickmount.format()
  var rng = random.new(seed), volume = quickmount.mount([3, 1000][rng.below(2)]), state = Model()
  free = volume.free_bytes()
  for _ in 0..400 {
    call = some_call(edit rng, state)
    paths = state.keys().filter(path => call is :remove_all(_) and state[path] is :file(_))
    files = paths.map(path => volume.open(path))
    for file in files { _ = volume.size(file) }
    model.compare(edit volume, edit state, call)
    for i, file in files {
      match state.get(paths[i]) {
        some(:file(bytes)) => expect volume.read_all(file) == bytes
        else => expect volume.size(file) fails :missing
      }
    }
  }

  expect model.dump(edit volume) == state
  for name in names_in(edit volume, "") { volume.remove_all(name) }
  expect volume.free_bytes() == free
}
