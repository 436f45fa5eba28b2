// One bad read from a good disk mustn't do any lasting harm.

import ../device { Device, block_size }
import ../quickmount
import ../simulated { SimulatedDisk }
import ./contest

// What a bad read returns in place of a block.
type Garbling = flipped_bit(Size) | zeros | other_block(Size)

// A disk that gets one read of one block wrong: the one at this place in `reads`.
type Misreader {
  disk: SimulatedDisk,
  bad_read: Int? = none,
  garbling: Garbling = :flipped_bit(8 * 3000),
  reads: List<Int> = [],
}

Misreader is Device {
  fn block_count(self) -> Size {
    with Device = copy @disk { Device.block_count() }
  }

  fn read(edit self, first: Size, edit into: [u8]) -> Device.read {
    outcome = with Device = edit @disk { Device.read(first, edit into) }
    for i in 0..into.size / block_size {
      if @bad_read == @reads.size {
        edit bytes = into.chunk(i, block_size)
        match @garbling {
          :flipped_bit(bit) => bytes[bit / 8] ^= u8(1 << (bit % 8))
          :zeros => bytes.fill(0)
          :other_block(block) => bytes.copy_from(@disk.block(block))
        }
      }

      @reads.push(first + i)
    }

    if outcome is :done { :done } else { :failed }
  }

  fn write(edit self, first: Size, bytes: [u8]) -> Device.write {
    outcome = with Device = edit @disk { Device.write(first, bytes) }
    if outcome is :done { :done } else { :failed }
  }

  fn flush(edit self) -> Device.flush {
    outcome = with Device = edit @disk { Device.flush() }
    if outcome is :done { :done } else { :failed }
  }
}

fn recover_all() {
  var volume = quickmount.mount()
  while volume.recover().waiting > 0 {}
}

// Takes the journal round several times, and mounts again if a call fails.
fn make_empty_files() {
  var volume = quickmount.mount() catch :damaged(_) { quickmount.mount() }
  for i in 0..2000 {
    {
      _ = volume.create("z{i}".pad_end(200, 'x'))
      volume.sync()
    } catch :damaged(_) {
      volume = quickmount.mount()
    }
  }
}

fn work_on(edit device: Misreader, is_recovering: Bool) {
  with Device = edit device {
    if is_recovering {
      recover_all() catch :damaged(_) {}
    } else {
      make_empty_files()
    }
  }
}

test "whichever block is misread in a recovery, or as the journal comes round, no file is lost" {
  set_time_limit(120s)
  is_recovering = each(true, false)
  crashed = contest.crashed_disk()
  var trial = Misreader { disk: crashed }
  work_on(edit trial, is_recovering)

  // A block that's never read can't be misread.
  for block in Set.of(trial.reads) {
    var device = Misreader { disk: crashed, bad_read: trial.reads.find(block) }
    work_on(edit device, is_recovering)
    device.disk.cut_power(block)
    with Device = edit device.disk {
      var volume = quickmount.mount()
      expect contest.damaged_files(edit volume).is_empty()
      contest.add_file(edit volume, 300)
    }
  }
}
