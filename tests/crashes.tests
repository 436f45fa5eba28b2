import random { Rng }
import ../device { Device }
import ../quickmount { Volume }
import ../simulated { SimulatedDisk }
import ./full_replay
import ./model { Model }

// What a crash may leave: the state at the last sync, or after any call since.
type History = List<Model>

// Makes random calls, with syncs and steps of recovery between them, until the device stops.
fn serve(edit history: History, seed: Int, call_count: Int) {
  var rng = random.new(seed), state = history.last() else panic("a history starts with a state")
  var volume = quickmount.mount([1, 1000][rng.below(2)])
  sync_chance = [0.01, 0.5, 1.0][rng.below(3)]
  recover_chance = [0.0, 0.2][rng.below(2)]
  is_shrinking = state.size > 30 and rng.chance(0.5)
  for _ in 0..call_count {
    model.compare(edit volume, edit state, model.some_call(edit rng, state, is_shrinking))
    history.push(state)
    if rng.chance(recover_chance) { volume.recover(1 + rng.below(2)) }
    if rng.chance(sync_chance) {
      volume.sync()
      history = [state]
    }
  }
}

// Returns the crashed disk's state, which has to be the same however it's recovered.
fn state_of(crashed: SimulatedDisk, history: History) -> Model {
  replayed = with Device = copy crashed {
    full_replay.replay_everything()
    var volume = quickmount.mount()
    model.dump(edit volume)
  }

  expect history.has(replayed)
  with Device = copy crashed {
    var volume = quickmount.mount()
    expect model.dump(edit volume) == replayed
    volume.recover(1 << 20)
    volume = quickmount.mount()
    expect volume.progress().waiting == 0 and model.dump(edit volume) == replayed
  }

  replayed
}

// The disk is small, so that the journal wraps around and freed blocks are soon reused.
fn formatted() -> SimulatedDisk {
  var disk = SimulatedDisk.new(260)
  with Device = edit disk { quickmount.format() }
  disk
}

fn crash_repeatedly(seed: u32) {
  var rng = random.new(seed), disk = formatted(), history: History = [Model()]
  var state = Model(), is_durable = true
  for _ in 0..10 {
    steps = rng.below([20, 700][rng.below(2)])
    disk.stop_after(steps)

    // What a killed program left is only safe once a mount has flushed it, which takes one step.
    is_durable = is_durable or steps > 0
    if is_durable { history = [state] }
    with Device = edit disk {
      serve(edit history, rng.below(1 << 30), 300) catch :device_failed {}
    }

    is_durable = rng.chance(0.8)
    if is_durable { disk.cut_power(rng.below(1 << 30)) } else { disk.restart() }
    state = state_of(disk, history)
  }
}

test "crash after crash, every call answers as it would after a full replay" (seed: u32) {
  set_time_limit(120s)
  crash_repeatedly(seed)
}

test "a program is killed, and then the power fails before the next one's mount has flushed" {
  set_time_limit(120s)
  crash_repeatedly(579)
}

test "a second crash at each write and flush of a recovery loses nothing" {
  set_time_limit(120s)
  seed = each(0..4)
  var crashed = formatted(), first: History = [Model()]
  with Device = edit crashed { serve(edit first, seed, 250) }
  crashed.cut_power(seed)
  state = state_of(crashed, first)

  for steps in 0..1000 {
    var disk = copy crashed, history: History = [state]
    disk.stop_after(steps)
    with Device = edit disk {
      recover_while_writing(edit history, seed) catch :device_failed {}
    }

    is_finished = not disk.has_stopped
    disk.cut_power(steps)
    _ = state_of(disk, history)
    if is_finished { return }
  }

  panic("recovery never finished")
}

fn recover_while_writing(edit history: History, seed: Int) {
  var rng = random.new(seed), volume = quickmount.mount(), state = history[0]
  expect volume.progress().waiting > 3
  while volume.recover(1).waiting > 0 {
    history = [state]
    model.compare(edit volume, edit state, model.some_call(edit rng, state, false))
    history.push(state)
  }
}

test "a folder's old changes aren't replayed onto the file that gets its blocks" {
  var disk = formatted()
  contents = List.filled(97 * 4096, u8(7))
  paths = List.filled_by(300, i => "{i}{"x".repeat(250)}")
  with Device = edit disk {
    var volume = quickmount.mount()
    for path in paths {
      volume.make_folder(path)
      volume.sync()
    }
  }

  disk.cut_power(0)
  with Device = edit disk {
    var volume = quickmount.mount()
    for path in paths { volume.remove(path) }
    volume.write(volume.create("data"), 0, contents)
    volume.sync()
    expect volume.progress().skipped > 5
  }

  disk.cut_power(0)
  _ = state_of(disk, [Map.of_pairs([(Text("/data"), Frozen.of(model.Node.file(contents)))])])
}
