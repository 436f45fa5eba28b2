// A disk in memory that counts what's asked of it, and can lose power.

pub module

import random
import ./device { Device, block_size }

const sector_size = 512

// Blocks are looked up in groups, so that the map is small enough to stay in the processor's cache.
const group_size = 256

const zeros: [u8; block_size] = [0; block_size]

// A flush keeps up to this many of the buffers that it frees.
const max_spares = 64

type Block = Frozen<[u8; block_size]>

// What a block held before a write. Here and in a group, none stands for zeros.
data Version { block: Int, bytes: Block? }

pub data Counts { blocks_read: Int = 0, blocks_written: Int = 0, flushes: Int = 0 }

// A block takes no memory until it's written, and a copy of a disk shares its blocks.
pub type SimulatedDisk {
  size: Size,
  groups: Map<Int, List<Block?>> = Map(),

  // What each write since the last flush replaced, oldest first.
  earlier: List<Version> = [],
  spares: List<Block> = [],
  steps_left: Size? = none,
  pub readonly has_stopped: Bool = false,

  // These start again from 0 at each restart.
  pub readonly counts: Counts = Counts {},
}

pub fn SimulatedDisk.new(block_count: Size) -> SimulatedDisk { SimulatedDisk { size: block_count } }

// Lets this many more writes and flushes through, and then fails every call until a restart.
pub fn SimulatedDisk.stop_after(edit self, steps: Size) { @steps_left = steps }

// Starts again with nothing lost or flushed, as when a program is killed and its machine stays up.
pub fn SimulatedDisk.restart(edit self) {
  @steps_left = none
  @has_stopped = false
  @counts = Counts {}
}

// Cuts the power and restarts. The seed decides which unflushed writes are kept, lost or torn.
pub fn SimulatedDisk.cut_power(edit self, seed: Int) {
  var rng = random.new(seed)
  harm = [0.0, 0.1, 0.5, 1.0][rng.below(4)]
  for block, versions in @earlier.take().group_by(version => version.block) {
    if not rng.chance(harm) { continue }
    var bytes = copy bytes_of(versions[rng.below(versions.size)].bytes)
    if rng.chance(0.5) {
      for at in 0..block_size by sector_size {
        if rng.chance(0.5) {
          bytes[at..at + sector_size].copy_from(@block(block)[at..at + sector_size])
        }
      }
    }

    _ = @replace_block(block, bytes)
  }

  @restart()
}

// Returns what a block holds, without counting a read.
pub fn SimulatedDisk.block(self, block: Int) -> [u8] {
  group = @groups.get(block.floor_div(group_size)) else return zeros[..]
  bytes_of(group[block.floor_mod(group_size)])
}

fn bytes_of(block: Block?) -> [u8] {
  if block is some(bytes) { bytes.value[..] } else { zeros[..] }
}

// Returns what the block held.
fn SimulatedDisk.replace_block(edit self, block: Int, bytes: [u8]) -> Block? {
  var buffer: Block? = none
  if bytes != zeros[..] {
    var spare = @spares.pop() else Frozen.of(zeros)
    spare.edit_value(each => each.copy_from(bytes))
    buffer = spare
  }

  edit group = @groups.get_or_insert_by(block / group_size, () => List.filled(group_size, none))
  replace(edit group[block % group_size], buffer)
}

// Changes one bit, as a failing disk might.
pub fn SimulatedDisk.flip_bit(edit self, block: Int, bit: Int) {
  require 0 <= block < @size, 0 <= bit < 8 * block_size

  var bytes = copy @block(block)
  bytes[bit / 8] ^= u8(1 << (bit % 8))
  _ = @replace_block(block, bytes)
}

fn SimulatedDisk.take_step(edit self) -> Bool {
  if @steps_left is some(steps) {
    if steps == 0 { @has_stopped = true } else { @steps_left = steps - 1 }
  }

  not @has_stopped
}

fn SimulatedDisk.blocks_in(self, first: Size, byte_count: Size) -> Size {
  if byte_count % block_size != 0 { panic("a buffer has to be a whole number of blocks") }
  if first + byte_count / block_size > @size { panic("that's past the end of the disk") }
  byte_count / block_size
}

pub SimulatedDisk is Device {
  fn block_count(self) -> Size { @size }

  fn read(edit self, first: Size, edit into: [u8]) -> Device.read {
    if @has_stopped { return :failed }
    for i in 0..@blocks_in(first, into.size) {
      into.chunk(i, block_size).copy_from(@block(first + i))
      @counts.blocks_read += 1
    }

    :done
  }

  fn write(edit self, first: Size, bytes: [u8]) -> Device.write {
    if not @take_step() { return :failed }
    for i in 0..@blocks_in(first, bytes.size) {
      before = @replace_block(first + i, bytes.chunk(i, block_size))
      @earlier.push(Version { block: first + i, bytes: before })
      @counts.blocks_written += 1
    }

    :done
  }

  fn flush(edit self) -> Device.flush {
    if not @take_step() { return :failed }
    while @earlier.pop() is some(version) {
      if take version.bytes is some(buffer) and @spares.size < max_spares { @spares.push(buffer) }
    }

    @counts.flushes += 1
    :done
  }
}
