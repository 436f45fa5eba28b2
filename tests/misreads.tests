// One bad read from a good disk mustn't do any lasting harm.

import crc
import random { Rng }
import ../device { Device, block_size }
import ../journal/checkpoint
import ../journal/page
import ../quickmount
import ../simulated { SimulatedDisk }
import ./contest
import ./crashes { History }
import ./earlier_versions
import ./full_replay
import ./model { Model }
import ./volumes

// What a bad read returns in place of a block.
pub type Garbling = flipped_bit(Size) | zeros | other_block(Size)

// A disk that gets one read of one block wrong: the one at this place in `reads`.
pub data Misreader {
  disk: SimulatedDisk,
  bad_read: Int? = none,
  garbling: Garbling = :flipped_bit(8 * 3000),
  reads: List<Int> = [],
}

pub Misreader is Device {
  fn block_count(self) -> Size {
    with Device = copy @disk { Device.block_count() }
  }

  fn read(edit self, first: Size, edit into: [u8]) -> Device.read {
    outcome = with Device = edit @disk { Device.read(first, edit into) }
    for i in 0..into.size / block_size {
      if @bad_read == @reads.size {
        edit bytes = into.chunk(i, block_size)
        match @garbling {
          :flipped_bit(bit) => bytes[bit / 8] ^= u8(1 << (bit % 8))
          :zeros => bytes.fill(0)
          :other_block(block) => bytes.copy_from(@disk.block(block))
        }
      }

      @reads.push(first + i)
    }

    if outcome is :done { :done } else { :failed }
  }

  fn write(edit self, first: Size, bytes: [u8]) -> Device.write {
    outcome = with Device = edit @disk { Device.write(first, bytes) }
    if outcome is :done { :done } else { :failed }
  }

  fn flush(edit self) -> Device.flush {
    outcome = with Device = edit @disk { Device.flush() }
    if outcome is :done { :done } else { :failed }
  }
}

// Takes the journal round several times, and mounts again if a call fails.
fn make_empty_files() {
  var volume = quickmount.mount() catch :damaged(_) { quickmount.mount() }
  for i in 0..2000 {
    {
      _ = volume.create("z{i}".pad_end(200, 'x'))
      volume.sync()
    } catch :damaged(_) {
      volume = quickmount.mount()
    }
  }
}

fn work_on(edit device: Misreader, is_recovering: Bool) {
  with Device = edit device {
    if is_recovering {
      _ = volumes.recovered() catch :damaged(_) { return }
    } else {
      make_empty_files()
    }
  }
}

test "whichever block is misread in a recovery, or as the journal comes round, no file is lost" {
  set_time_limit(120s)
  is_recovering = each(true, false)
  crashed = contest.crashed_disk()
  var trial = Misreader { disk: crashed }
  work_on(edit trial, is_recovering)

  // A block that's never read can't be misread.
  for block in Set.of(trial.reads) {
    var device = Misreader { disk: crashed, bad_read: trial.reads.find(block) }
    work_on(edit device, is_recovering)
    device.disk.cut_power(block)
    with Device = edit device.disk {
      var volume = quickmount.mount()
      expect contest.damaged_files(edit volume).is_empty()
      contest.add_file(edit volume, 300)
    }
  }
}

pub fn some_garbling(edit rng: Rng, block: Size) -> Garbling {
  match rng.below(4) {
    0 => :zeros
    1 => :other_block(block + 1)
    else => :flipped_bit(rng.below(8 * block_size))
  }
}

// Returns what a mount finds, or none if it meets damage.
fn mounted() -> Model? {
  some(volumes.everything()) catch :damaged(_) { none }
}

pub fn reads_of_mount(disk: SimulatedDisk) -> List<Int> {
  var trial = Misreader { disk }
  with Device = edit trial { _ = quickmount.mount() }
  trial.reads
}

// A mount that overlooked a batch or a checkpoint would go on to write over what that refers to.
fn expect_mounts_alike(crashed: SimulatedDisk, edit rng: Rng) {
  expected = with Device = copy crashed { mounted() }
  generation = with Device = copy crashed { checkpoint.load().0.generation }
  for i, block in reads_of_mount(crashed) {
    device = Misreader { disk: crashed, bad_read: i, garbling: some_garbling(edit rng, block) }
    with Device = copy device {
      if mounted() is some(found) { expect found == expected }
    }

    with Device = copy device {
      expect (checkpoint.load().0.generation catch :damaged(_) { generation }) == generation
    }
  }
}

test "a mount of a volume from before copies finds the same, whichever of its reads is bad" {
  var rng = random.new(each(0..4))
  expect_mounts_alike(
    each(earlier_versions.before_sharing_disk(), earlier_versions.before_copies_disk()),
    edit rng,
  )
}

test "a bad read doesn't hide the version that stands for a torn last block from before copies" {
  var rng = random.new(1), disk = earlier_versions.before_copies_disk()
  head = with Device = copy disk { full_replay.blocks_committed() }
  own = contest.shape.block_at(head - 1)

  // A copy has the next position, and a flag in the top bit of its end.
  var bytes = copy disk.block(own)
  bytes.store_le64(4, u64(head))
  bytes[33] |= 0x80
  bytes.store_le32(0, crc.crc32c(0, bytes[4..]))
  disk.flip_bit(own, 300)
  with Device = edit disk {
    expect Device.write(contest.shape.block_at(head), bytes) is :done
    var volume = quickmount.mount()
    expect contest.damaged_files(edit volume).is_empty()
  }

  expect_mounts_alike(disk, edit rng)
}

// Serves random calls until the disk stops or a call meets damage.
fn serve_on(edit device: Misreader, edit history: History, seed: Int) {
  with Device = edit device {
    crashes.serve(edit history, seed, 150) catch :device_failed | :damaged(_) {}
  }
}

test "between any two crashes, a bad read of anything but contents loses nothing" (seed: u32) {
  set_time_limit(120s)
  var rng = random.new(seed)
  var disk = earlier_versions.before_sharing_disk()
  var state = earlier_versions.before_sharing_contents()
  if rng.chance(0.7) { (disk, state) = (crashes.formatted(), Model()) }
  data_start = with Device = copy disk { checkpoint.load().0.layout.data_start() }
  for _ in 0..6 {
    expect_mounts_alike(disk, edit rng)
    var stopping = copy disk
    stopping.stop_after(rng.below([20, 500][rng.below(2)]))
    calls = rng.below(1 << 30)
    var trial = Misreader { disk: stopping }, history: History = [state]
    serve_on(edit trial, edit history, calls)

    // A block that's a page both before and after is taken to be one in between.
    candidates = List.filled_by(trial.reads.size, i => i).filter(i => {
      block = trial.reads[i]
      block < data_start
        or [disk, trial.disk].all(at => page.is_sealed(at.block(block), u32(block)))
    })

    bad_read = rng.choice(candidates) else continue
    garbling = some_garbling(edit rng, trial.reads[bad_read])
    var device = Misreader { disk: stopping, bad_read, garbling }
    history = [state]
    serve_on(edit device, edit history, calls)
    disk = device.disk
    disk.cut_power(rng.below(1 << 30))
    state = crashes.state_of(disk, history)
  }
}
