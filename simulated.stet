// A disk in memory that counts what's asked of it, and can lose power.

pub module

import random
import ./device { Device, block_size }

const sector_size = 512

type Block = Frozen<List<u8>>

pub data Counts { blocks_read: Int = 0, blocks_written: Int = 0, flushes: Int = 0 }

// A block takes no memory until it's written, and a copy of a disk shares its blocks.
pub type SimulatedDisk {
  size: Size,
  zeros: Block,
  blocks: Map<Int, Block> = Map(),

  // What each block has held since the last flush, apart from what it holds now.
  earlier: Map<Int, List<Block>> = Map(),
  steps_left: Size? = none,
  pub readonly has_stopped: Bool = false,

  // These start again from 0 at each restart.
  pub readonly counts: Counts = Counts {},
}

pub fn SimulatedDisk.new(block_count: Size) -> SimulatedDisk {
  SimulatedDisk { size: block_count, zeros: Frozen.of(List.filled(block_size, u8(0))) }
}

// Lets this many more writes and flushes through, and then fails every call until a restart.
pub fn SimulatedDisk.stop_after(edit self, steps: Size) { @steps_left = steps }

// Starts again with nothing lost or flushed, as when a program is killed and its machine stays up.
pub fn SimulatedDisk.restart(edit self) {
  @steps_left = none
  @has_stopped = false
  @counts = Counts {}
}

// Cuts the power and restarts. The seed decides which unflushed writes are kept, lost or torn.
pub fn SimulatedDisk.cut_power(edit self, seed: Int) {
  var rng = random.new(seed)
  harm = [0.0, 0.1, 0.5, 1.0][rng.below(4)]
  for block, versions in replace(edit @earlier, Map()) {
    if not rng.chance(harm) { continue }
    var bytes = copy versions[rng.below(versions.size)][..]
    if rng.chance(0.5) {
      for at in 0..block_size by sector_size {
        if rng.chance(0.5) {
          bytes[at..at + sector_size].copy_from(@block(block)[at..at + sector_size])
        }
      }
    }

    @blocks[block] = Frozen.of(bytes)
  }

  @restart()
}

// Returns what a block holds, without counting a read.
pub fn SimulatedDisk.block(self, block: Int) -> [u8] {
  if @blocks.get(block) is some(bytes) { bytes[..] } else { @zeros[..] }
}

// Changes one bit, as a failing disk might.
pub fn SimulatedDisk.flip_bit(edit self, block: Int, bit: Int) {
  require 0 <= block < @size, 0 <= bit < 8 * block_size

  var bytes = copy @block(block)
  bytes[bit / 8] ^= u8(1 << (bit % 8))
  @blocks[block] = Frozen.of(bytes)
}

fn SimulatedDisk.take_step(edit self) -> Bool {
  if @steps_left is some(steps) {
    if steps == 0 { @has_stopped = true } else { @steps_left = steps - 1 }
  }

  not @has_stopped
}

fn SimulatedDisk.blocks_in(self, first: Size, byte_count: Size) -> Size {
  if byte_count % block_size != 0 { panic("a buffer has to be a whole number of blocks") }
  if first + byte_count / block_size > @size { panic("that's past the end of the disk") }
  byte_count / block_size
}

pub SimulatedDisk is Device {
  fn block_count(self) -> Size { @size }

  fn read(edit self, first: Size, edit into: [u8]) -> Device.read {
    if @has_stopped { return :failed }
    for i in 0..@blocks_in(first, into.size) {
      into.chunk(i, block_size).copy_from(@block(first + i))
      @counts.blocks_read += 1
    }

    :done
  }

  fn write(edit self, first: Size, bytes: [u8]) -> Device.write {
    if not @take_step() { return :failed }
    for i in 0..@blocks_in(first, bytes.size) {
      before = @blocks.put(first + i, Frozen.of(copy bytes.chunk(i, block_size))) else @zeros
      @earlier.get_or_insert(first + i, []).push(before)
      @counts.blocks_written += 1
    }

    :done
  }

  fn flush(edit self) -> Device.flush {
    if not @take_step() { return :failed }
    @earlier = Map()
    @counts.flushes += 1
    :done
  }
}
