// A volume that an earlier version of the package wrote has to open, and to go on working.
// journal/versions.stet says what each version lacks.

import leb128
import random
import ../device { Device }
import ../journal/journal
import ../journal/page { Page }
import ../quickmount { Report }
import ../simulated { SimulatedDisk }
import ./contest
import ./disks
import ./model { Model }
import ./volumes

const before_sharing_runs = embed "before_sharing.runs"
const before_copies_runs = embed "before_copies.runs"
const before_stamps_runs = embed "before_stamps.runs"

// This disk of 260 blocks lost power with 13 journal blocks after its last checkpoint.
pub fn before_sharing_disk() -> SimulatedDisk { disk_of(before_sharing_runs) }

// This is the contest disk, as the version from before copies wrote it.
pub fn before_copies_disk() -> SimulatedDisk { disk_of(before_copies_runs) }

// The version from before restamping wrote "old" to a0 to a299. Then the one from before stamps
// made b0 to b59 and removed a0, which took one block and freed one.
pub fn before_stamps_disk() -> SimulatedDisk { disk_of(before_stamps_runs) }

// A disk is stored as runs of equal bytes, each a count and a byte.
fn disk_of(runs: [u8]) -> SimulatedDisk {
  var bytes = List<u8>(), at = 0
  while leb128.read(runs, edit at) is some(count) {
    bytes.grow_by(Int(count), runs[at])
    at += 1
  }

  expect bytes.size % 4096 == 0
  var disk = SimulatedDisk.new(bytes.size / 4096)
  with Device = edit disk {
    expect Device.write(0, bytes) is :done and Device.flush() is :done
  }

  disk
}

pub fn before_sharing_contents() -> Model {
  var state = Model()
  for team in 0..2 { state["/team{team}"] = Frozen.of(:folder) }
  for file in 0..48 {
    if file % 3 == 0 { continue }
    gap = List.filled(file * 100, u8(0))
    bytes = if file % 4 == 0 { concat([gap, "file {file}"]) } else { List<u8>() }
    state["/team{file % 2}/{file}{"x".repeat(200)}"] = Frozen.of(:file(bytes))
  }

  state["/log"] = Frozen.of(:file(copy "one".bytes))
  state
}

// These are offsets in the summary. A version from before stamps had nothing from the secret on.
const free_count_at = 0
const secret_at = 16
const node_count_end = 24  // The count of nodes follows the secret.
const has_restamping_at = 36
const summary_end = 40

// Leaves the device's summary with no secret, as a version from before stamps made it. From then
// on, stamps count for nothing.
pub fn make_summary_before_stamps() {
  var log = journal.mount(1)
  log.change(u32(disks.summary())).span(secret_at, summary_end).fill(0)
  log.commit()
  _ = volumes.recovered()
}

// Leaves the device's summary as if the version from before restamping had written `earlier`, and
// the one from before stamps had made the changes since. It has to be up to date in its own block.
pub fn make_summary_before_restamping(earlier: Page) {
  disks.rewrite(disks.summary(), (edit found) => {
    found.span(secret_at, node_count_end).copy_from(earlier.bytes[secret_at..node_count_end])
    found.span(has_restamping_at, summary_end).fill(0)
    found.set_stamp(earlier.bytes.load_le32(free_count_at))
  })
}

test "a volume from before sharing opens, and takes new changes on top of its old chains" (
  seed: u32,
) with Device = before_sharing_disk() {
  var rng = random.new(seed), volume = quickmount.mount(), state = before_sharing_contents()
  expect volume.progress().waiting > 3 and model.dump(edit volume) == state

  model.compare(edit volume, edit state, :write("/log", 3, copy " two".bytes))
  for _ in 0..3 {
    for _ in 0..rng.below(30) {
      model.compare(edit volume, edit state, model.some_call(edit rng, state, false))
      volume.sync()
    }

    volume.sync()
    Device.cut_power(rng.below(100))
    volume = quickmount.mount()
    expect model.dump(edit volume) == state
    volume.recover(2)
  }
}

test "a lost append leaves no trace in a file from before sharing, whose extent covers its block"
    with Device = before_sharing_disk() {
  var volume = quickmount.mount()
  volume.write(volume.open("log"), 3, " two")
  Device.restart()

  volume = quickmount.mount()
  log = volume.open("log")
  volume.resize(log, 5)
  expect volume.read_all(log) == ['o', 'n', 'e', 0, 0]
}

test "a volume from before copies opens, and takes a new file" with Device = before_copies_disk() {
  var volume = quickmount.mount()
  expect contest.damaged_files(edit volume).is_empty()
  contest.add_file(edit volume, 300)
  Device.cut_power(0)
  volume = quickmount.mount()
  expect contest.damaged_files(edit volume, 301).is_empty()
}

test "an earlier version's volume is closed to earlier versions by its first commit" {
  var disk = each(before_sharing_disk(), before_copies_disk(), before_stamps_disk())
  with Device = edit disk {
    var volume = quickmount.mount()
    volume.make_folder("new")
    volume.sync()
  }

  expect [0, 1].all(header => disk.block(header).starts_with("QKMOUNT4"))
}

test "an earlier version's volume is converted by its first commit, and not by being read"
    with Device = before_stamps_disk() {
  Device.restart()
  var volume = quickmount.mount()
  expect model.dump(edit volume).size == 359
  expect volume.check() == Report {} and volume.free_bytes() == 14_696_448
  expect Device.counts.blocks_written == 0
  expect [0, 1].all(header => Device.block(header).starts_with("QKMOUNT3"))

  volume.make_folder("new")
  volume.sync()
  expect [0, 1].all(header => Device.block(header).starts_with("QKMOUNT4"))
}
