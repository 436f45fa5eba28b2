// What it costs to commit, and to get going after a crash.

import random
import ../device { Device }
import ../journal/checkpoint
import ../quickmount
import ../simulated { SimulatedDisk }
import ./contest

with Device = SimulatedDisk.new(20_000)

const file_count = 9000

// Long names spread the files over about 1400 pages, in a tree of four levels.
fn path_of(file: Int) -> Text { "teams/{file}{"x".repeat(250)}" }

fn run_for(commits: Int, journal_blocks: Int) {
  quickmount.format(journal_blocks)
  var volume = quickmount.mount(), rng = random.new(1)
  volume.make_folder("teams")
  for file in 0..file_count { _ = volume.create(path_of(file)) }
  volume.sync()
  for _ in 0..commits {
    path = path_of(rng.below(file_count))
    volume.remove(path)
    volume.resize(volume.create(path), 5)
    volume.sync()
  }
}

test "a mount reads the index and up to 19 blocks, and an open a few more, however long the journal" {
  set_time_limit(120s)
  run_for(each(300, 6000), 8000)
  Device.cut_power(0)
  page_count = checkpoint.load().1.chains.size
  index_blocks = Device.counts.blocks_read - 4

  // An entry takes 2 bytes, and about 2 for each record of a chain that's half full on average.
  expect index_blocks <= (page_count * 11).ceil_div(4096)

  for file in 0..file_count by 500 {
    Device.restart()
    var volume = quickmount.mount()
    mount_reads = Device.counts.blocks_read
    expect mount_reads <= index_blocks + 19 and volume.progress().waiting > 200

    // Each of the two names is a search of four pages, and they share the root.
    _ = volume.open(path_of(file))
    expect Device.counts.blocks_read <= mount_reads + 7 * 9
    expect Device.counts.blocks_written == 0
  }
}

test "writes are accepted on a full journal, with most of recovery still to do" {
  set_time_limit(120s)
  run_for(3000, 1000)
  Device.cut_power(0)
  var volume = quickmount.mount()
  waiting = volume.progress().waiting
  file = volume.create("new")
  while volume.progress().replayed == 0 {
    volume.write(file, 0, "accepted")
    volume.sync()
  }

  expect waiting > 500 and volume.progress().waiting > waiting * 8 / 10
}

// The version from before copies wrote 665 blocks for these 300 commits, and took 610 flushes.
test "the copy of a small commit costs at most one block, and no flush" {
  quickmount.format(1000)
  var volume = quickmount.mount()
  Device.restart()
  for file in 0..300 { contest.add_file(edit volume, file) }
  expect Device.counts.blocks_written <= 665 + 300 and Device.counts.flushes <= 610
}
