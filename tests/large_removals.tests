// Removing a folder whose records are in more pages than the journal holds.

import random
import ../device { Device, block_size }
import ../journal/layout { Layout }
import ../quickmount { Report, Volume }
import ../simulated { SimulatedDisk }
import ./crashes { History }
import ./disks
import ./misreads { Misreader }
import ./model { Model }
import ./removals { Removal, has_leftovers }
import ./remove_all
import ./volumes

pub const shape = Layout { block_count: 800, journal_blocks: 128 }
pub const round_count = 500

// A full disk with the smallest journal, on which /old and /kept share about 150 leaves.
pub data Scene {
  disk: SimulatedDisk,
  before: Model,
  after: Model,
  free_before: Int,
  free_after: Int,
}

pub fn Scene.new() -> Scene {
  var disk = SimulatedDisk.new(shape.block_count), before = Model(), after = Model()
  free_before = with Device = edit disk {
    quickmount.format(shape.journal_blocks)
    var volume = quickmount.mount()
    for top in ["old", "kept"] { volume.make_folder(top) }
    for round in 0..round_count {
      for top in ["old", "kept"] { add_round(edit volume, top, round) }
    }

    volumes.fill_up(edit volume)
    before = model.dump(edit volume)
    volume.free_bytes()
  }

  // What should be left, and free, is worked out without `remove_all`.
  free_after = with Device = copy disk {
    var volume = quickmount.mount()
    for path in reverse before.keys().sorted() {
      if path.starts_with("/old") { volume.remove(path) }
    }

    after = model.dump(edit volume)
    volume.free_bytes()
  }

  Scene { disk: disks.recovered(disk), before, after, free_before, free_after }
}

// Each name says which of the two folders it's in.
fn add_round(edit volume: Volume, top: Str, round: Int) {
  folder = "{top}/{top}{round}"
  volume.make_folder(folder)
  volume.make_folder("{folder}/{top.pad_end(250, 'd')}")
  file = volume.create("{folder}/{top.pad_end(250, 'f')}")
  if round % 5 == 0 { volume.write(file, 0, folder) }
}

// Its cache is much smaller than the folder's records.
fn Scene.removal(self, top: Str = "old") -> Removal {
  Removal { disk: @disk, top, file_count: round_count, cache_pages: 8 }
}

pub fn Scene.undone(self) -> SimulatedDisk { @removal().crashes().undone }

pub fn Scene.cut_short(self, top: Str = "old") -> SimulatedDisk {
  @removal(top).crashes().cut_short
}

test "a crash at any step of a removal leaves all of the folder, or none and all of its space" {
  set_time_limit(120s)
  scene = Scene.new()
  removal = scene.removal()
  var with_leftovers = 0
  for steps in 0..5000 {
    var disk = removal.stopped_after(steps)
    is_synced = not disk.has_stopped
    disk.cut_power(steps)
    with_leftovers += Int(has_leftovers(disk))
    with Device = edit disk {
      var volume = quickmount.mount()
      found = model.dump(edit volume)
      expect found == scene.after or (found == scene.before and not is_synced)
      expect volume.check() == Report {} and Device.counts.blocks_written == 0
      expect volume.free_bytes()
        == if found == scene.after { scene.free_after } else { scene.free_before }
    }

    if is_synced {
      expect with_leftovers > 5 and not has_leftovers(disk)
      return
    }
  }

  panic("the removal never finished")
}

test "a mount and the first file don't wait for leftovers, and a write clears only what it needs" {
  scene = Scene.new()
  var disk = scene.cut_short()
  with Device = edit disk {
    var volume = quickmount.mount()
    expect Device.counts.blocks_read <= 19
    _ = volume.open("filler")
    expect Device.counts.blocks_read <= 19 + 4 * 9 and Device.counts.blocks_written == 0
    volume.write(volume.create("new"), 0, List.filled(30 * block_size, u8(1)))
    volume.sync()
  }

  expect has_leftovers(disk)
}

test "a write can have the space of the leftovers, and is refused whole if that's too little" {
  scene = Scene.new()
  with Device = scene.cut_short() {
    var volume = quickmount.mount()
    file = volume.create("new")
    if each(false, true) {
      expect volume.write(file, 0, List.filled(scene.free_after, u8(1))) fails :no_space
      expect volume.size(file) == 0
    }

    bytes = List.filled(scene.free_after * 96 / 100 - 36 * block_size, u8(2))
    volume.write(file, 0, bytes)
    expect volume.read_all(file) == bytes
    volume.remove("new")
    expect model.dump(edit volume) == scene.after
  }
}

test "a removed folder's name can be used again while it has leftovers, and no space is lost" {
  scene = Scene.new()
  with Device = scene.cut_short() {
    var volume = quickmount.mount()
    volume.make_folder("old")
    expect volume.list("old").is_empty()
    _ = volume.create("old/0")
    expect volume.remove_all("old") == 1
    expect model.dump(edit volume) == scene.after
    volumes.expect_whole_and_clear(edit volume)
  }
}

test "whichever read of a removal is bad, the next mount has all of the folder or none" {
  set_time_limit(120s)
  scene = Scene.new()
  var trial = Misreader { disk: scene.disk }, rng = random.new(1)
  with Device = edit trial {
    var volume = quickmount.mount(8)
    volume.remove_all("old")
  }

  for bad_read in 20..trial.reads.size by 7 {
    garbling = misreads.some_garbling(edit rng, trial.reads[bad_read])
    var device = Misreader { disk: scene.disk, bad_read, garbling }
    is_done = with Device = edit device {
      var volume = quickmount.mount(8)
      {
        volume.remove_all("old")
        volume.sync()
        true
      } catch :damaged(_) {
        false
      }
    }

    device.disk.cut_power(bad_read)
    with Device = edit device.disk {
      var volume = quickmount.mount()
      found = (model.dump(edit volume), volume.free_bytes())
      expect found == (scene.after, scene.free_after)
        or (found == (scene.before, scene.free_before) and not is_done)
    }
  }
}

// Makes a few calls, of which one is a large removal, until the device stops.
fn serve(edit history: History, seed: Int) {
  var rng = random.new(seed), state = history[0], volume = quickmount.mount([2, 1000][rng.below(2)])
  for _ in 0..8 {
    call = match rng.below(8) {
      0 | 1 => model.Call.remove_all(if state.has("/old") { "/old" } else { "/kept" })
      2 => :write("/filler", 0, List.filled(rng.below(150) * block_size, u8(3)))
      else => remove_all.some_call(edit rng, state)
    }

    // A removal can be committed before it returns.
    var next = copy state
    expected = model.expected_answer(edit next, call)
    if call is :remove_all(_) { history.push(next) }
    answer = model.answer_to(edit volume, call)

    // The most that a write could need is 103% of its blocks, and 36 for this tree's four levels.
    if answer == :refused(:no_space) and call is not :remove_all(_) {
      size = if call is :write(_, _, bytes) { bytes.size } else { 0 }
      expect volume.free_bytes() < size * 33 / 32 + (2 + 36) * block_size
      continue
    }

    expect answer == expected
    state = next
    history.push(state)
    if rng.chance(0.2) { volume.recover(4) }
    if rng.chance(0.3) {
      volume.sync()
      history = [state]
    }
  }
}

test "crash after crash, with other calls between removals, nothing is half done or leaks" {
  set_time_limit(120s)
  scene = Scene.new()
  for seed in 0..20 {
    var rng = random.new(seed), disk = copy scene.disk, state = scene.before
    for _ in 0..5 {
      var history: History = [state]
      disk.stop_after(1 + rng.below(500))
      with Device = edit disk {
        serve(edit history, rng.below(1 << 30)) catch :device_failed {}
      }

      crashes.cut_power_finely(edit disk, edit rng)
      state = crashes.state_of(disk, history)
    }

    disks.expect_whole(disk)
  }
}
