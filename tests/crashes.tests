import crc
import random { Rng }
import ../device { Device }
import ../quickmount { Volume }
import ../simulated { SimulatedDisk }
import ./full_replay
import ./model { Model }
import ./volumes

// What a crash may leave: the state at the last sync, or after any call since.
pub type History = List<Model>

// Makes random calls, with syncs and steps of recovery between them, until the device stops.
pub fn serve(edit history: History, seed: Int, call_count: Int) {
  var rng = random.new(seed), state = history.last() else panic("a history starts with a state")
  var volume = quickmount.mount([1, 1000][rng.below(2)])
  sync_chance = [0.01, 0.5, 1.0][rng.below(3)]
  recover_chance = [0.0, 0.2][rng.below(2)]
  is_shrinking = state.size > 30 and rng.chance(0.5)
  for _ in 0..call_count {
    model.compare(edit volume, edit state, model.some_call(edit rng, state, is_shrinking))
    history.push(state)
    if rng.chance(recover_chance) { volume.recover(1 + rng.below(2)) }
    if rng.chance(sync_chance) {
      volume.sync()
      history = [state]
    }
  }
}

// Returns the crashed disk's state, which has to be the same however it's recovered.
pub fn state_of(crashed: SimulatedDisk, history: History) -> Model {
  replayed = with Device = copy crashed {
    full_replay.replay_everything()
    volumes.everything()
  }

  expect history.has(replayed)
  with Device = copy crashed {
    var volume = quickmount.mount()
    expect model.dump(edit volume) == replayed
    volume.recover(1 << 20)
    volume = quickmount.mount()
    expect volume.progress().waiting == 0 and model.dump(edit volume) == replayed
  }

  replayed
}

// Damages a header, unless the crash has torn the other. That mustn't lose anything that was
// synced.
fn expect_survives_damage(crashed: SimulatedDisk, history: History, header: Int) {
  other = crashed.block(1 - header)
  if other.load_le32(8) != crc.crc32c(0, other[12..]) { return }
  var disk = copy crashed
  disk.flip_bit(header, 200)
  with Device = edit disk { expect history.has(volumes.everything()) }
}

// The simulated disk tears writes between sectors, but a device may tear them anywhere. So this
// takes each word from one of two outcomes.
pub fn cut_power_finely(edit disk: SimulatedDisk, edit rng: Rng) {
  var other = copy disk
  other.cut_power(rng.below(1 << 30))
  disk.cut_power(rng.below(1 << 30))
  with Device = edit disk {
    for block in 0..Device.block_count() {
      if Device.block(block) == other.block(block) { continue }
      var bytes = copy Device.block(block)
      for at in 0..4096 by 4 {
        if rng.chance(0.5) { bytes.store_le32(at, other.block(block).load_le32(at)) }
      }

      expect Device.write(block, bytes) is :done
    }

    expect Device.flush() is :done
  }
}

// The disk is small, so that the journal wraps around and freed blocks are soon reused.
pub fn formatted() -> SimulatedDisk {
  var disk = SimulatedDisk.new(260)
  with Device = edit disk { quickmount.format() }
  disk
}

fn crash_repeatedly(seed: u32) {
  var rng = random.new(seed), disk = formatted(), history: History = [Model()]
  var state = Model(), is_durable = true
  for _ in 0..10 {
    steps = rng.below([20, 700][rng.below(2)])
    disk.stop_after(steps)

    // What a killed program left is only safe once a mount has flushed it, which takes one step.
    is_durable = is_durable or steps > 0
    if is_durable { history = [state] }
    with Device = edit disk {
      serve(edit history, rng.below(1 << 30), 300) catch :device_failed {}
    }

    is_durable = rng.chance(0.8)
    if is_durable { disk.cut_power(rng.below(1 << 30)) } else { disk.restart() }
    state = state_of(disk, history)
    expect_survives_damage(disk, history, steps % 2)
  }
}

test "crash after crash, every call answers as it would after a full replay" (seed: u32) {
  set_time_limit(120s)
  crash_repeatedly(seed)
}

test "nothing synced is lost if a program is killed, and the power fails before the next mount" {
  set_time_limit(120s)
  crash_repeatedly(579)
}

test "a second crash at each write and flush of a recovery loses nothing" {
  set_time_limit(120s)
  seed = each(0..4)
  var crashed = formatted(), first: History = [Model()]
  with Device = edit crashed { serve(edit first, seed, 250) }
  crashed.cut_power(seed)
  state = state_of(crashed, first)

  for steps in 0..1000 {
    var disk = copy crashed, history: History = [state]
    disk.stop_after(steps)
    with Device = edit disk {
      recover_while_writing(edit history, seed) catch :device_failed {}
    }

    is_finished = not disk.has_stopped
    disk.cut_power(steps)
    _ = state_of(disk, history)
    if is_finished { return }
  }

  panic("recovery never finished")
}

// Its journal has room for hundreds of calls in a batch, and its names take about 30 leaves.
pub fn crowded(edit state: Model) -> SimulatedDisk {
  var disk = SimulatedDisk.new(1500)
  with Device = edit disk {
    quickmount.format(300)
    var volume = quickmount.mount()
    for i in 0..300 {
      model.compare(edit volume, edit state, :create("/{i}{"y".repeat(250)}"))
    }

    volume.sync()
  }

  disk
}

// Makes calls and syncs once. The device stops somewhere in that sync, or not at all.
pub fn serve_batch(
  edit disk: SimulatedDisk,
  edit history: History,
  edit rng: Rng,
  call_count: Int,
) {
  var state = history[0], volume = with Device = edit disk { quickmount.mount(4) }
  with Device = edit disk {
    for _ in 0..call_count {
      model.compare(edit volume, edit state, model.some_call(edit rng, state, false))
    }
  }

  history.push(state)
  disk.stop_after(rng.below(24))
  with Device = edit disk {
    volume.sync() catch :device_failed { return }
  }

  history = [state]
}

test "a batch of many calls is all there or all gone, however its writes are torn" (seed: u32) {
  set_time_limit(120s)
  var rng = random.new(seed), state = Model(), disk = crowded(edit state)

  // The batches take from one journal block to more than a mount's window.
  for call_count in [15, 500, 5, 100, 40, 200] {
    var history: History = [state]
    serve_batch(edit disk, edit history, edit rng, call_count)
    cut_power_finely(edit disk, edit rng)
    state = state_of(disk, history)
    expect_survives_damage(disk, history, rng.below(2))
  }
}

test "a crash at each write and flush of a batch of many calls leaves all of it or none" {
  set_time_limit(120s)

  // A mount finds the first batch in the journal, and a checkpoint commits the second.
  (call_count, least_blocks, most_blocks) = each((40, 2, 7), (500, 9, 60))
  var before = Model(), start = crowded(edit before)
  for steps in 0..1000 {
    var disk = copy start, rng = random.new(1), after = copy before
    var volume = with Device = edit disk { quickmount.mount() }
    head = with Device = edit disk {
      for _ in 0..call_count {
        model.compare(edit volume, edit after, model.some_call(edit rng, after, false))
      }

      full_replay.blocks_committed()
    }

    disk.stop_after(steps)
    with Device = edit disk {
      volume.sync() catch :device_failed {}
    }

    is_synced = not disk.has_stopped
    history: History = if is_synced { [after] } else { [before, after] }
    rng = random.new(steps)
    cut_power_finely(edit disk, edit rng)
    _ = state_of(disk, history)
    for header in 0..2 { expect_survives_damage(disk, history, header) }
    if is_synced {
      new_head = with Device = edit disk { full_replay.blocks_committed() }
      expect least_blocks <= new_head - head <= most_blocks
      return
    }
  }

  panic("the sync never finished")
}

fn recover_while_writing(edit history: History, seed: Int) {
  var rng = random.new(seed), volume = quickmount.mount(), state = history[0]
  expect volume.progress().waiting > 3
  while volume.recover(1).waiting > 0 {
    history = [state]
    model.compare(edit volume, edit state, model.some_call(edit rng, state, false))
    history.push(state)
  }
}

test "a folder's old changes aren't replayed onto the file that gets its blocks" {
  var disk = formatted()
  contents = List.filled(97 * 4096, u8(7))
  paths = List.filled_by(300, i => "{i}{"x".repeat(250)}")
  with Device = edit disk {
    var volume = quickmount.mount()
    for path in paths {
      volume.make_folder(path)
      volume.sync()
    }
  }

  disk.cut_power(0)
  with Device = edit disk {
    var volume = quickmount.mount()
    for path in paths { volume.remove(path) }
    volume.write(volume.create("data"), 0, contents)
    volume.sync()
    expect volume.progress().skipped > 5
  }

  disk.cut_power(0)
  _ = state_of(disk, [Map.of_pairs([(Text("/data"), Frozen.of(model.Node.file(contents)))])])
}
