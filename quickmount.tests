import ./simulated { SimulatedDisk }
import ./tests/volumes

with Device = SimulatedDisk.new(2000)

fn Volume.names_in(edit self, path: Str) -> List<Text> { @list(path).map(entry => entry.name) }

test "folders are made, listed in order and removed" {
  var volume = volumes.fresh()
  for path in ["teams", "/teams/zebra", "teams//émus/", "teams/ant"] { volume.make_folder(path) }
  expect volume.list("/") == [Entry { name: "teams", kind: :folder }]
  volume.remove("teams/zebra")
  expect volume.names_in("teams") == ["ant", "émus"]

  expect volume.make_folder("teams") fails :exists
  expect volume.make_folder("judges/ann") fails :missing
  expect volume.remove("teams") fails :not_empty
  expect volume.remove("teams/zebra") fails :missing
}

test "bad paths are refused" {
  var volume = volumes.fresh()
  volume.make_folder("n".repeat(255))
  expect volume.make_folder(each("", "/", ".", "a/..", "n".repeat(256))) fails :bad_path
}

test "a crash keeps what was synced" {
  var volume = volumes.fresh()
  volume.make_folder("kept")
  volume.sync()
  volume.make_folder("lost")
  Device.cut_power(each(0..4))

  volume = mount()
  expect volume.names_in("") == ["kept"] and volume.progress().waiting == 2
  expect volume.recover().waiting == 0 and volume.names_in("") == ["kept"]
}

test "damage to one header loses nothing of a batch that a checkpoint committed"
    with Device = SimulatedDisk.new(16_384) {
  var volume = volumes.fresh()
  paths = List.filled_by(200, i => "{i.zero_pad(3)}{"x".repeat(200)}")
  for path in paths { volume.make_folder(path) }
  volume.sync()
  for path in paths { volume.rename(path, "{path}y") }
  volume.sync()
  Device.cut_power(each(0..8))
  Device.flip_bit(each(0, 1), 200)

  volume = mount()
  expect volume.names_in("") == paths.map(path => "{path}y")
}

test "after a failed change, every call is refused until the next mount" {
  var volume = volumes.fresh()
  volume.make_folder("a")
  Device.stop_after(0)
  expect volume.sync() fails :device_failed
  Device.restart()
  expect volume.sync() fails :needs_mount
  expect volume.list("") fails :needs_mount
  expect volume.recover() fails :needs_mount
  volume = mount()
  expect volume.list("").is_empty()
}

test "a failed read does no lasting harm" {
  var volume = volumes.fresh()
  Device.read.answer_next(each(:failed, :canceled))
  expect volume.make_folder("a") fails :device_failed
  expect volume.make_folder("a") succeeds
}

test "sizes that can't work are refused" {
  expect mount() fails :not_formatted
  expect format(each(-1, 127, 2000, 1 << 40)) fails :bad_size
  expect format(128) succeeds
  with Device = SimulatedDisk.new(each(0, 130, 1 << 32)) { expect format() fails :bad_size }
}

test "a file is written, read and resized" {
  var volume = volumes.fresh(), part = [u8(9); 4]
  file = volume.create("notes")
  volume.write(file, 0, "hello world")
  volume.write(file, 6, "there")
  expect volume.read_all(volume.open("notes")) == "hello there".bytes
  expect volume.read(file, 9, edit part) == 2 and part == ['r', 'e', 9, 9]
  expect volume.read(file, 99, edit part) == 0

  // What was cut off doesn't come back.
  volume.resize(file, 2)
  volume.resize(file, 4)
  volume.write(file, 5, "!")
  expect volume.read_all(file) == ['h', 'e', 0, 0, 0, '!']
}

test "an append uses the rest of its block, and a crash before the sync leaves no trace of it" {
  var volume = volumes.fresh()
  log = volume.create("log")
  volume.write(log, 0, "one")
  volume.sync()
  free = volume.tree.pool.free_now()
  volume.write(log, 3, " two")
  expect volume.tree.pool.free_now() == free and volume.read_all(log) == "one two".bytes
  Device.cut_power(each(0..8))

  volume = mount()
  again = volume.open("log")
  expect volume.read_all(again) == "one".bytes
  volume.write(again, 3, "!")
  volume.resize(again, 7)
  expect volume.read_all(again) == ['o', 'n', 'e', '!', 0, 0, 0]
}

test "an append doesn't overwrite bytes that were cut off since the last sync" {
  var volume = volumes.fresh()
  log = volume.create("log")
  volume.write(log, 0, "one two")
  volume.sync()
  volume.resize(log, 3)
  volume.write(log, 3, " six")
  Device.restart()

  volume = mount()
  expect volume.read_all(volume.open("log")) == "one two".bytes
}

test "a file that's been read is read right after each kind of change" {
  var volume = volumes.fresh()
  for i in 0..600 { volume.write(volume.create("{i}"), 0, "file {i}") }
  volume.sync()
  volume = mount(each(1, 1000))
  files = List.filled_by(600, i => volume.open("{i}"))
  for i, file in files { expect volume.read_all(file) == "file {i}".bytes }

  volume.write(files[590], 0, "F")
  volume.write(files[591], 8, "!")
  volume.write(files[592], block_size, "far")
  volume.resize(files[593], 4)
  volume.remove("594")
  volume.rename("595", "596")
  for _ in 0..2 {
    expect volume.read_all(files[590]) == "File 590".bytes
    expect volume.read_all(files[591]) == "file 591!".bytes
    expect volume.read_all(files[592]).ends_with("\0far")
    expect volume.read_all(files[593]) == "file".bytes
    expect volume.size(files[each(594, 596)]) fails :missing
    expect volume.size(files[0]) == 6
  }
}

test "files and folders aren't mistaken for each other" {
  var volume = volumes.fresh()
  _ = volume.create("file")
  expect volume.create("file") fails :exists
  expect volume.create("file/inside") fails :not_a_folder
  expect volume.list("file") fails :not_a_folder
  expect volume.open("") fails :not_a_file
}

test "a removed file's handle doesn't reach the file that takes its name" {
  var volume = volumes.fresh()
  removed = volume.create("a")
  volume.remove("a")
  _ = volume.create("a")
  expect volume.write(removed, 0, "x") fails :missing
}

test "a file can be as long as a size can be, and its gap takes no space" {
  var volume = volumes.fresh(), last = [u8(9); 3]
  file = volume.create("sparse")
  free = volume.free_bytes()
  volume.write(file, (1 << 56) - 1, "z")
  expect volume.read(file, (1 << 56) - 2, edit last) == 2 and last == [0, 'z', 9]
  expect volume.write(file, 1 << 56, "z") fails :too_large
  expect volume.free_bytes() == free - block_size
  volume.remove("sparse")
  expect volume.free_bytes() == free
}

// Writes a block at a time until the disk is full, to each file in turn.
fn Volume.fill_with(edit self, files: [File]) {
  block = List.filled(block_size, u8(1))
  loop {
    for file in files {
      @write(file, @size(file), block) catch :no_space { return }
    }
  }
}

// On the larger disk, the last write's extents take dozens of new pages.
test "a full disk refuses a write whole, and space comes back without a sync"
    with Device = SimulatedDisk.new(each(2000, 16_000)) {
  var volume = volumes.fresh()
  free = volume.free_bytes()
  (odd, even) = (volume.create("odd"), volume.create("even"))
  volume.fill_with([odd, even])
  before = volume.read_all(even)
  expect volume.write(even, 0, List.filled(9000, u8(2))) fails :no_space
  expect volume.read_all(even) == before

  // The largest write that's accepted has to fit, though no two free blocks are side by side.
  volume.remove("odd")
  bytes = List.filled_by(volume.free_bytes(), i => u8(i % 251))
  var size = bytes.size
  while size > 0 {
    volume.write(even, 100, bytes[..size]) catch :no_space {
      size -= block_size
      continue
    }

    break
  }

  expect size > bytes.size * 9 / 10 and volume.read_all(even)[100..100 + size] == bytes[..size]
  volume.remove("even")
  expect volume.free_bytes() == free
}

test "a write can have the blocks that were freed since the last sync" {
  format(400)
  var volume = mount()
  bytes = List.filled(1000 * block_size, u8(1))
  volume.write(volume.create("a"), 0, bytes)
  volume.sync()
  volume.remove("a")
  file = volume.create("b")
  volume.write(file, 0, bytes)
  expect volume.read_all(file) == bytes
}

// The sizes put the disk's last free blocks at each stage of the tree's growth.
test "a new name is refused whole, however few blocks are left"
    with Device = SimulatedDisk.new(each(138..180)) {
  var volume = volumes.fresh(), names = List<Text>()
  is_folder = each(false, true)
  loop {
    name: Text = "{names.size.zero_pad(3)}{"x".repeat(250)}"
    if is_folder {
      volume.make_folder(name) catch :no_space { break }
    } else {
      _ = volume.create(name) catch :no_space { break }
    }

    names.push(name)
  }

  expect volume.free_bytes() < 12 * block_size
  volume.sync()
  volume = mount()
  expect volume.names_in("") == names
}

test "a rename to a longer name is refused whole on a full disk"
    with Device = SimulatedDisk.new(160) {
  var volume = volumes.fresh(), names = List.filled_by(500, i => Text("{i.zero_pad(3)}"))
  for name in names { volume.make_folder(name) }
  for edit name in names {
    longer = name + "x".repeat(250)
    volume.rename(name, longer) catch :no_space { break }
    name = longer
  }

  expect volume.names_in("") == names and names[0].size > 3 and names[499].size == 3
}

test "calls that change more pages than the journal holds need no sync between them" {
  format(128)
  var volume = mount()
  paths = List.filled_by(3000, i => "{i.zero_pad(4)}{"x".repeat(250)}")
  for path in paths { volume.make_folder(path) }
  volume.sync()
  for i in 0..paths.size by 5 { volume.remove(paths[i]) }
  volume.sync()
  volume = mount()
  expect volume.list("").size == 2400
}

test "recovery skips the pages that were freed since the last sync" {
  format(1000)
  var volume = mount()
  paths = List.filled_by(200, i => "{i.zero_pad(3)}{"x".repeat(250)}")
  for path in paths {
    volume.make_folder(path)
    volume.sync()
  }

  volume = mount()
  waiting = volume.progress().waiting
  for path in paths { volume.remove(path) }

  // Only the summary, the root and the bitmap are left.
  progress = volume.recover(1000)
  expect waiting > 10 and progress.waiting == 0 and progress.skipped >= waiting - 3
}

test "a rename replaces a file, and a handle follows it" {
  var volume = volumes.fresh()
  volume.make_folder("in")
  (draft, replaced) = (volume.create("draft"), volume.create("in/final"))
  volume.write(replaced, 0, "old")
  free = volume.free_bytes()
  volume.rename("draft", "in/final")
  volume.rename("in", "out")
  volume.rename("out", "/out/")
  volume.write(draft, 0, "new")
  expect volume.names_in("") == ["out"] and volume.free_bytes() == free
  expect volume.read_all(volume.open("out/final")) == "new".bytes
  expect volume.size(replaced) fails :missing
}

test "a rename that would lose something is refused" {
  var volume = volumes.fresh()
  for path in ["a", "a/b", "c"] { volume.make_folder(path) }
  _ = volume.create("file")
  expect volume.rename("a", "a/b/a") fails :into_itself
  expect volume.rename("c", "a") fails :not_empty
  expect volume.rename("c", "file") fails :not_a_folder
  expect volume.rename("file", "c") fails :not_a_file
  expect volume.rename("a", "ab") succeeds
}

// Tries every call that takes a handle, with nothing to read or write as well.
fn Volume.expect_stale(edit self, file: File) {
  var bytes = List.filled(100, u8(9))
  expect @size(file) fails :stale
  expect @read_all(file) fails :stale
  expect @resize(file, 0) fails :stale
  for count in [100, 0] {
    expect @read(file, 0, edit bytes[..count]) fails :stale
    expect @write(file, 0, bytes[..count]) fails :stale
  }

  expect bytes.all(byte => byte == 9)
}

test "a handle from before a crash is stale, whether or not its file survived" {
  var volume = volumes.fresh()
  kept = volume.create("kept")
  volume.sync()
  lost = volume.create("lost")
  Device.cut_power(0)

  volume = mount()
  new = volume.create("new")
  contents = List.filled(100, u8(7))
  volume.write(new, 0, contents)
  volume.expect_stale(lost)
  volume.expect_stale(kept)
  expect volume.read_all(new) == contents
  volume.write(volume.open("kept"), 0, "works")
  expect volume.read_all(volume.open("kept")) == "works".bytes
}

test "a handle from another volume is stale, even if the two are alike" {
  var first = volumes.fresh()
  file = first.create("a")
  with Device = SimulatedDisk.new(2000) {
    var second = volumes.fresh()
    _ = second.create("a")
    second.expect_stale(file)
  }

  first.write(file, 0, "works")
  expect first.read_all(file) == "works".bytes
}

test "a handle from another mount is stale even when the volume needs mounting" {
  var volume = volumes.fresh()
  earlier = volume.create("a")
  volume = mount()
  own = volume.create("a")
  Device.stop_after(0)
  expect volume.sync() fails :device_failed
  volume.expect_stale(earlier)
  expect volume.size(own) fails :needs_mount
}
