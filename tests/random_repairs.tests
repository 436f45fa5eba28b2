// Repairs random volumes after random damage, and compares what's left with a plain model.

import random { Rng }
import ../device { Device, block_size }
import ../journal/checkpoint
import ../journal/page
import ../quickmount { File, Report, Volume }
import ../simulated { SimulatedDisk }
import ./crashes { History }
import ./disks
import ./earlier_versions
import ./full_replay
import ./misreads { Misreader }
import ./model { Model }
import ./volumes

// A damaged volume. The same seed always gives the same one.
type Scene {
  disk: SimulatedDisk,
  volume: Volume,
  state: Model,
  damaged: List<Int>,

  // The ids that have keys in the damaged leaves.
  owners: Set<u64> = Set(),
  handles: Map<Text, File> = Map(),
  is_synced: Bool,
}

fn some_disk(edit rng: Rng, edit state: Model) -> SimulatedDisk {
  var disk = SimulatedDisk.new(1500)
  match rng.below(4) {
    0 => (disk, state) =
      (earlier_versions.before_sharing_disk(), earlier_versions.before_sharing_contents())
    1 => disk = crashes.crowded(edit state)
    else => with Device = edit disk { quickmount.format() }
  }

  with Device = edit disk {
    var volume = quickmount.mount()
    for _ in 0..rng.below(20) {
      model.make_calls(edit volume, edit state, edit rng, rng.below(40))
      volume.sync()
    }

    if rng.chance(0.3) {
      size = max(volume.free_bytes() * 96 / 100 - 30 * block_size, 0)
      model.compare(edit volume, edit state, :create("/filler"))
      model.compare(edit volume, edit state, :write("/filler", 0, List.filled(size, u8(1))))
      for _ in 0..100 {
        model.compare(edit volume, edit state, :create("/{rng.below(999)}{"z".repeat(250)}"))
      }

      model.make_calls(edit volume, edit state, edit rng, 100)
      volume.sync()
    }
  }

  disk.cut_power(0)
  if rng.chance(0.5) { disks.recovered(disk) } else { disk }
}

fn spoil(block: Int, edit rng: Rng) {
  var bytes = List.filled(block_size, u8(0))
  match rng.below(4) {
    0 => {}
    1 => expect Device.read(block + 1, edit bytes) is :done
    else => {
      expect Device.read(block, edit bytes) is :done
      bytes[rng.below(page.body_size)] ^= u8(1 << rng.below(8))
    }
  }

  expect Device.write(block, bytes) is :done and Device.flush() is :done
}

fn Scene.new(seed: Int, is_damaged: Bool = true) -> Scene {
  var rng = random.new(seed), state = Model(), disk = some_disk(edit rng, edit state)
  (pages, nodes) = with Device = edit disk { (disks.pages(), disks.nodes()) }
  branches = nodes.filter(each => each.level > 0).map(each => each.block)
  last_leaves = nodes.last_items(2).map(each => each.block)  // These have the most extents.
  damaged = List.filled_by([1, 1, 2, 3][rng.below(4)], _ => {
    rng.choice([pages, last_leaves, pages[..3], branches + pages[..1]][rng.below(4)])
      else panic("there are pages")
  })

  volume = with Device = edit disk { quickmount.mount([1, 4, 1000][rng.below(3)]) }
  var scene = Scene { disk, volume, state, damaged, is_synced: rng.chance(0.7) }
  with Device = edit scene.disk {
    if not scene.is_synced {
      // With no commit, the same blocks are still pages.
      model.compare(
        edit scene.volume,
        edit scene.state,
        :resize("/filler", rng.below(9) * block_size),
      )
      model.make_calls(edit scene.volume, edit scene.state, edit rng, 1 + rng.below(5))
    }

    (share, read_share) = ([0.0, 0.1, 1.0][rng.below(3)], [0.0, 0.5][rng.below(2)])
    for path, found in scene.state {
      if found is :folder or not rng.chance(share) { continue }
      scene.handles[path] = scene.volume.open(path)
      if rng.chance(read_share) { _ = scene.volume.size(scene.handles[path]) }
    }

    if is_damaged {
      for block in damaged { spoil(block, edit rng) }
    }
  }

  for leaf in nodes {
    if leaf.level == 0 and damaged.has(leaf.block) { scene.owners.extend(leaf.owners) }
  }

  scene
}

fn readable(edit volume: Volume, state: Model) -> List<Text> {
  state.keys().filter(path => {
    :file(bytes) = state[path] else return false
    (volume.read_all(volume.open(path)) catch :damaged(_) | :missing { return false }) == bytes
  })
}

fn files_in(state: Model) -> List<List<u8>> {
  state.filter_map((_, found) => if found is :file(bytes) { bytes } else { none })
}

fn is_under(path: Str, tops: [Text]) -> Bool { tops.any(top => "{path}/".starts_with("{top}/")) }

fn expect_short_of_space(seed: Int) {
  var sound = Scene.new(seed, is_damaged: false)
  with Device = edit sound.disk {
    sound.volume.sync()
    expect sound.volume.free_bytes() < disks.pages().size * block_size
  }
}

// Nothing is made up, nothing is there twice, and the report explains whatever moved or went.
fn expect_explained(before: Model, after: Model, report: Report) {
  var unplaced = files_in(before.filter((path, _) => not after.has(path)))
  for path, found in after {
    if before.has(path) {
      expect before[path] == found
    } else if path != "/lost+found" {
      expect is_under(path, report.found)
      if found is :file(bytes) {
        unplaced.swap_remove(unplaced.find(bytes) else panic("{path} is made up"))
      }
    }
  }

  for path, _ in before {
    parent = path.cut_last('/').0
    if after.has(path) or not (parent == "" or after.has(parent)) { continue }
    expect report.lost.has(path) or report.incomplete.has(if parent == "" { "/" } else { parent })
  }

  expect report.found.all(path => after.has(path)) and not report.lost.any(path => after.has(path))
}

test "a repair keeps what could be read, makes nothing up, and leaves a volume that works" (
  seed: u32,
) {
  set_time_limit(120s)
  var twin = Scene.new(seed), scene = Scene.new(seed)
  could_read = with Device = edit twin.disk { readable(edit twin.volume, twin.state) }
  after = with Device = edit scene.disk {
    edit volume = scene.volume
    report = volume.check()
    _ = volume.repair() catch :no_space {
      expect volume.check() == report
      expect_short_of_space(seed)
      return
    }

    expect report.damaged.all(block => scene.damaged.has(block))
    found = model.dump(edit volume)
    expect_explained(scene.state, found, report)
    expect could_read.all(path => found.has(path))
    for path, file in scene.handles {
      bytes = volume.read_all(file) catch :missing {
        expect not found.has(path)
        continue
      }

      expect scene.state[path] is :file(own) and own == bytes
    }

    // The file before a lost leaf may have a gap that can't be told from a lost extent.
    if scene.damaged.size == 1 and scene.is_synced {
      lost_count = files_in(scene.state).size - files_in(found).size
      expect lost_count <= scene.owners.size + Int(not scene.owners.is_empty())
    }

    found
  }

  disks.expect_whole(scene.disk)
  var rng = random.new(seed), state = after
  with Device = edit scene.disk {
    model.make_calls(edit scene.volume, edit state, edit rng, 60)
    scene.volume.sync()
  }

  scene.disk.cut_power(seed)
  with Device = edit scene.disk {
    var volume = quickmount.mount()
    expect model.dump(edit volume) == state
    volumes.expect_whole_and_clear(edit volume)
  }
}

test "a repair that meets a crash or a bad read takes away no file that the disk had" (seed: u32) {
  set_time_limit(120s)
  expect_survives_faults(seed)
}

test "a repair keeps a leaf that's damaged at home, when only the saved index still has its chain" {
  expect_survives_faults(1_207_276_705)
}

fn expect_survives_faults(seed: Int) {
  var scene = Scene.new(seed), rng = random.new(seed)
  (could_read, report) = with Device = copy scene.disk {
    var volume = quickmount.mount()
    (readable(edit volume, scene.state), volume.check())
  }

  var device = Misreader {
    disk: scene.disk,
    bad_read: rng.below(100),
    garbling: misreads.some_garbling(edit rng, 0),
  }

  device.disk.stop_after(rng.below([12, 80][rng.below(2)]))
  with Device = edit device {
    _ = scene.volume.repair() catch :device_failed | :no_space { report }
  }

  crashes.cut_power_finely(edit device.disk, edit rng)
  with Device = edit device.disk {
    var volume = quickmount.mount()
    now = volume.check()
    expect now == Report {} or now == report or not scene.is_synced
    _ = volume.repair() catch :no_space { return }
    expect Set.of(readable(edit volume, scene.state)).has_all(Set.of(could_read))
    volumes.expect_whole_and_clear(edit volume)
  }
}

// Syncs a few more calls, and then damages blocks that only a mount or a replay reads.
fn Scene.with_journal_damage(seed: Int) -> Scene {
  var scene = Scene.new(seed, is_damaged: false), rng = random.new(seed)
  with Device = edit scene.disk {
    for _ in 0..rng.below(4) + Int(not scene.is_synced) {
      model.make_calls(edit scene.volume, edit scene.state, edit rng, [1, 3, 40][rng.below(3)])
      scene.volume.sync()
    }

    if rng.chance(0.3) { scene.volume.recover(2) }
    share = [0.0, 0.0, 0.05, 1.0][rng.below(4)]
    others = List.filled_by(checkpoint.load().0.layout.data_start(), block => block)
    damaged = full_replay.copies_of_last_commit().filter(_ => rng.chance(0.9))
      + others.filter(_ => rng.chance(share))
    for block in damaged { spoil(block, edit rng) }
  }

  scene
}

test "however much of the journal is damaged, the mount after a repair has what could be read" (
  seed: u32,
) {
  set_time_limit(120s)
  var twin = Scene.with_journal_damage(seed), scene = Scene.with_journal_damage(seed)
  could_read = with Device = edit twin.disk { readable(edit twin.volume, twin.state) }
  report = with Device = edit scene.disk {
    scene.volume.repair() catch :no_space { return }
  }

  scene.disk.cut_power(seed)
  with Device = edit scene.disk {
    var volume = quickmount.mount()
    found = model.dump(edit volume)
    expect could_read.all(path => found.has(path))
    expect_explained(scene.state, found, report)
    volumes.expect_whole_and_clear(edit volume)
  }
}

test "whatever state a sound volume is in, a repair writes and flushes as a sync does" (seed: u32) {
  set_time_limit(120s)
  var synced = Scene.new(seed, is_damaged: false), mended = Scene.new(seed, is_damaged: false)
  for round in 0..5 {
    with Device = edit synced.disk { synced.volume.sync() }
    with Device = edit mended.disk { expect mended.volume.repair() == Report {} }
    expect mended.disk.counts.blocks_written == synced.disk.counts.blocks_written
    expect mended.disk.counts.flushes == synced.disk.counts.flushes
    expect mended.volume.progress() == synced.volume.progress()
    synced.carry_on(round)
    mended.carry_on(round)
  }
}

fn Scene.carry_on(edit self, seed: Int) {
  var rng = random.new(seed)
  with Device = edit @disk {
    @volume.recover(1)
    model.make_calls(edit @volume, edit @state, edit rng, 20)
  }
}
