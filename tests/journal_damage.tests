// What damage to one journal block may cost.

import random { Rng }
import ../device { Device, block_size }
import ../journal/checkpoint
import ../journal/layout { Layout }
import ../quickmount { Volume }
import ../simulated { SimulatedDisk }
import ./contest
import ./crashes { History }
import ./damage
import ./disks
import ./earlier_versions
import ./full_replay
import ./misreads
import ./model { Answer, Call, Model }
import ./teams

test "a removed file doesn't come back with the bytes of the file that took its blocks" {
  shape = Layout { block_count: 1000, journal_blocks: 128 }
  var disk = SimulatedDisk.new(shape.block_count)
  with Device = edit disk {
    quickmount.format(shape.journal_blocks)
    var volume = quickmount.mount()
    (a, b) = (volume.create("a"), volume.create("b"))
    volume.write(a, 0, List.filled(600 * block_size, u8(1)))
    volume.sync()
    volume.remove("a")
    volume.sync()
    volume.write(b, 0, List.filled(600 * block_size, u8(2)))
  }

  disk.cut_power(1)
  for block in shape.journal_start()..shape.data_start() {
    with Device = disks.with_damage(disk, block) {
      var volume = quickmount.mount() catch :damaged(_) { continue }
      expect volume.open("a") fails :missing | :damaged(_)
    }
  }
}

// Makes 20 files, and lets this many writes and flushes of another through.
fn stopped_after(shape: Layout, steps: Size) -> SimulatedDisk {
  var disk = SimulatedDisk.new(shape.block_count)
  with Device = edit disk { quickmount.format(shape.journal_blocks) }
  var volume = with Device = edit disk { quickmount.mount() }
  with Device = edit disk {
    for file in 0..20 { contest.add_file(edit volume, file) }
  }

  disk.stop_after(steps)
  with Device = edit disk {
    contest.add_file(edit volume, 20) catch :device_failed {}
  }

  disk
}

test "a crash that tears a commit, and damage to any journal block, silently lose no synced file" {
  set_time_limit(120s)
  shape = Layout { block_count: 4000, journal_blocks: 1000 }
  seed = each(0..24)
  for steps in 0..100 {
    var disk = stopped_after(shape, steps)
    is_finished = not disk.has_stopped
    disk.cut_power(seed)
    with Device = copy disk {
      var volume = quickmount.mount()
      expect contest.damaged_files(edit volume, 20).is_empty()
    }

    for block in shape.journal_start()..shape.data_start() {
      with Device = disks.with_damage(disk, block) {
        var volume = quickmount.mount() catch :damaged(_) { continue }
        _ = contest.damaged_files(edit volume, 20)
      }
    }

    if is_finished { return }
  }

  panic("the commit never finished")
}

test "once a volume from before copies has been synced, damage to its last batch isn't silent" {
  var disk = earlier_versions.before_copies_disk()
  with Device = edit disk {
    var volume = quickmount.mount()
    volume.sync()
  }

  for block in contest.shape.journal_start()..contest.shape.data_start() {
    with Device = disks.with_damage(disk, block) {
      var volume = quickmount.mount()
      _ = contest.damaged_files(edit volume)
    }
  }
}

// Lists each folder and reads each file that can be reached. Leaves out what fails with `damaged`.
fn survey(edit volume: Volume) -> List<(Call, Answer)> {
  var seen = List<(Call, Answer)>(), folders: List<Text> = [""]
  while folders.pop() is some(folder) {
    entries = volume.list(folder) catch :damaged(_) { continue }
    seen.push((:list(folder), :names(entries.map(entry => entry.name))))
    for entry in entries {
      path = "{folder}/{entry.name}"
      if entry.kind == :folder {
        folders.push(path)
      } else {
        bytes = volume.read_all(volume.open(path)) catch :damaged(_) { continue }
        seen.push((:read(path, 0, bytes.size + 1), :bytes(bytes)))
      }
    }
  }

  seen
}

fn is_seen_in(seen: [(Call, Answer)], take state: Model) -> Bool {
  seen.all(((call, answer)) => model.expected_answer(edit state, call) == answer)
}

// Serves calls until a crash. What a mount shows after that isn't synced yet, so it joins the
// history.
fn crash_once(edit disk: SimulatedDisk, edit history: History, edit rng: Rng) {
  disk.stop_after(rng.below([8, 20, 300][rng.below(3)]))
  with Device = edit disk {
    crashes.serve(edit history, rng.below(1 << 30), 100) catch :device_failed {}
  }

  crashes.cut_power_finely(edit disk, edit rng)
  history.push(crashes.state_of(disk, history))
}

// Damages each journal block that a mount reads, in turn.
fn expect_no_silent_loss(crashed: SimulatedDisk, history: History) {
  shape = with Device = copy crashed { checkpoint.load().0.layout }
  for block in Set.of(misreads.reads_of_mount(crashed)) {
    if block < shape.journal_start() { continue }
    with Device = disks.with_damage(crashed, block) {
      var volume = quickmount.mount() catch :damaged(_) { continue }
      seen = survey(edit volume)
      expect history.any(state => is_seen_in(seen, state))
    }
  }
}

test "after any crash, damage to a block that a mount reads silently loses nothing" (seed: u32) {
  set_time_limit(120s)
  var rng = random.new(seed), disk = crashes.formatted(), history: History = [Model()]
  for _ in 0..8 {
    crash_once(edit disk, edit history, edit rng)
    expect_no_silent_loss(disk, history)
  }
}

test "a batch of many calls isn't silently undone by damage, however its writes are torn" {
  set_time_limit(120s)
  var rng = random.new(each(0..12)), state = Model(), disk = crashes.crowded(edit state)

  // The batches take from one journal block to more than a mount's window.
  var history: History = [state]
  for call_count in [15, 40, 500, 5, 100, 25] {
    var outcomes: History = [state]
    crashes.serve_batch(edit disk, edit outcomes, edit rng, call_count)
    history = if disk.has_stopped { history + outcomes } else { outcomes }
    crashes.cut_power_finely(edit disk, edit rng)
    state = crashes.state_of(disk, outcomes)
    expect_no_silent_loss(disk, history)
  }
}

test "damage to the last block of a commit that's too large for a mount's window isn't silent" {
  var disk = disks.recovered(teams.crashed_disk())
  last = with Device = edit disk {
    var volume = quickmount.mount()
    for file in 0..teams.file_count {
      volume.write(volume.open(teams.path_of(file)), 0, teams.contents_of(file + 1))
    }

    volume.sync()
    teams.shape.block_at(full_replay.blocks_committed() - 1)
  }

  with Device = disks.with_damage(disk, last) {
    var volume = quickmount.mount(), failed = List<Text>()
    for file in 0..teams.file_count {
      bytes = volume.read_all(volume.open(teams.path_of(file))) catch :damaged(_) {
        failed.push(teams.path_of(file))
        continue
      }

      expect bytes == teams.contents_of(file + 1)
    }

    expect not failed.is_empty() and volume.repair().lost == failed.sorted()
  }
}

fn can_add_file(disk: SimulatedDisk) -> Bool {
  with Device = copy disk {
    var volume = quickmount.mount()
    contest.add_file(edit volume, contest.file_count) catch :damaged(_) { return false }
  }

  true
}

test "whichever journal block is damaged, recovery finishes and writes go on" {
  set_time_limit(120s)
  crashed = contest.crashed_disk()
  var most_damaged = 0
  for block in contest.shape.journal_start()..contest.shape.data_start() {
    disk = disks.with_damage(crashed, block)
    damaged = with Device = copy disk {
      var volume = quickmount.mount() catch :damaged(_) { continue }
      contest.damaged_files(edit volume)
    }

    most_damaged = max(most_damaged, damaged.size)
    with Device = copy disk {
      var volume = quickmount.mount()
      while volume.recover().waiting > 0 {}
      expect damaged.is_empty() or volume.progress().damaged > 0
      expect contest.damaged_files(edit volume) == damaged
      Device.cut_power(block)
      volume = quickmount.mount()
      expect contest.damaged_files(edit volume) == damaged
    }

    if not can_add_file(disk) { continue }
    with Device = copy disk {
      var volume = quickmount.mount()
      for i in 0..2000 {
        volume.write(volume.create("z{i}".pad_end(200, 'x')), 0, contest.contents_of(i))
        volume.sync()
      }

      expect contest.damaged_files(edit volume) == damaged
    }
  }

  expect most_damaged > 0
}

// Recovers a few pages at a time, and checks the counts at each step.
fn recover_counting(edit rng: Rng, waiting: Int, damaged: Int) {
  var volume = quickmount.mount([1, 1000][rng.below(2)])
  if rng.chance(0.5) { _ = survey(edit volume) }
  loop {
    now = volume.recover(1 + rng.below(4))
    expect now.waiting + now.replayed + now.skipped + now.damaged == waiting
    if now.waiting == 0 { break }
  }

  expect volume.progress().damaged == damaged
}

test "through crash after crash, recovery past damage changes no answer, and counts each loss" (
  seed: u32,
) {
  set_time_limit(120s)
  shape = Layout { block_count: 400, journal_blocks: 128 }
  var rng = random.new(seed), disk = SimulatedDisk.new(shape.block_count)
  state = with Device = edit disk { damage.fill(edit rng) }
  disk.cut_power(seed)
  chains = with Device = edit disk { damage.waiting_chains() }
  page = rng.choice(chains.keys()) else return
  position = rng.choice(chains[page].positions()) else return
  disk.flip_bit(
    if rng.chance(0.8) { shape.block_at(position) } else { page },
    rng.below(8 * block_size),
  )
  seen = with Device = edit disk {
    var volume = quickmount.mount() catch :damaged(_) { return }
    survey(edit volume)
  }

  expect is_seen_in(seen, state)
  for steps in [rng.below(10), rng.below(20), rng.below(40), 10_000] {
    waiting = with Device = edit disk { damage.waiting_chains().keys() }
    damaged = with Device = edit disk { waiting.count(block => damage.is_damaged(block)) }
    disk.stop_after(steps)
    with Device = edit disk {
      recover_counting(edit rng, waiting.size, damaged) catch :device_failed {}
    }

    crashes.cut_power_finely(edit disk, edit rng)
    with Device = edit disk {
      var volume = quickmount.mount()
      expect survey(edit volume) == seen
    }
  }

  with Device = edit disk { expect quickmount.mount().progress().waiting == 0 }
}
