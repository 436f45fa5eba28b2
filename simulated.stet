// A disk in memory that counts what's asked of it, and can lose power.

pub module

import random
import ./device { Device, block_size }

const sector_size = 512

// Neighboring blocks are kept side by side, so that a read goes straight to them.
const slab_blocks = 64

// Slabs are listed in groups, so that a huge disk needs no huge list.
const group_blocks = 512 * slab_blocks

const zeros: [u8; block_size] = [0; block_size]

// A flush gives back the memory for old versions if they took more than this.
const max_kept_bytes = 1 << 20

// A block whose bit isn't set in `written` has only ever held zeros.
data Slab { bytes: Frozen<SlabBytes>, written: u64 = 0 }

type SlabBytes = List<u8> where it.size == slab_blocks * block_size
type Group = List<Slab?> where it.size == group_blocks / slab_blocks

type Groups = Map<Int, Group>

// What a block held before a write: zeros, or the bytes at this place in `earlier_bytes`.
data Version { block: Size, at: Size? }

pub data Counts { blocks_read: Int = 0, blocks_written: Int = 0, flushes: Int = 0 }

// Memory is taken 256 KiB at a time, as blocks are written, and a copy of a disk shares its blocks.
pub type SimulatedDisk {
  size: Size,
  groups: Groups = Map(),

  // What each write since the last flush replaced, oldest first.
  earlier: List<Version> = [],
  earlier_bytes: List<u8> = [],
  steps_left: Size? = none,
  pub readonly has_stopped: Bool = false,

  // These start again from 0 at each restart.
  pub readonly counts: Counts = Counts {},
}

pub fn SimulatedDisk.new(block_count: Size) -> SimulatedDisk { SimulatedDisk { size: block_count } }

// Lets this many more writes and flushes through, and then fails every call until a restart.
pub fn SimulatedDisk.stop_after(edit self, steps: Size) { @steps_left = steps }

// Starts again with nothing lost or flushed, as when a program is killed and its machine stays up.
pub fn SimulatedDisk.restart(edit self) {
  @steps_left = none
  @has_stopped = false
  @counts = Counts {}
}

// Cuts the power and restarts. The seed decides which unflushed writes are kept, lost or torn.
pub fn SimulatedDisk.cut_power(edit self, seed: Int) {
  var rng = random.new(seed)
  harm = [0.0, 0.1, 0.5, 1.0][rng.below(4)]
  for block, versions in @earlier.group_by(version => version.block) {
    if not rng.chance(harm) { continue }
    var bytes = copy zeros[..]
    if versions[rng.below(versions.size)].at is some(at) {
      bytes.copy_from(@earlier_bytes[at..at + block_size])
    }

    if rng.chance(0.5) {
      for at in 0..block_size by sector_size {
        if rng.chance(0.5) {
          bytes[at..at + sector_size].copy_from(@block(block)[at..at + sector_size])
        }
      }
    }

    @overwrite(block, bytes)
  }

  @forget_earlier()
  @restart()
}

// Returns what a block holds, without counting a read.
pub fn SimulatedDisk.block(self, block: Int) -> [u8] { bytes_in(@groups, block) }

inline fn bytes_in(groups: Groups, block: Int) -> [u8] {
  slab = slab_in(groups, block) else return zeros[..]
  slab.bytes.value.chunk(block.floor_mod(slab_blocks), block_size)
}

inline fn slab_in(groups: Groups, block: Int) -> read Slab? {
  group = try groups.get(block.floor_div(group_blocks))
  group[block.floor_mod(group_blocks) / slab_blocks]
}

fn SimulatedDisk.overwrite(edit self, block: Size, bytes: [u8]) {
  require bytes.size == block_size

  edit group = @groups.get_or_insert_by(block / group_blocks, () => {
    List.filled(group_blocks / slab_blocks, none)
  })

  edit place = group[block % group_blocks / slab_blocks]
  if place is none {
    place = Slab { bytes: Frozen.of(SlabBytes(List.filled(slab_blocks * block_size, u8(0)))) }
  }

  if edit place is some(slab) { slab.store(block % slab_blocks, bytes) }
}

fn Slab.store(edit self, i: Size, block: [u8]) {
  require i < slab_blocks, block.size == block_size

  @written |= u64(1) << i
  @bytes.edit_value(all => all.chunk(i, block_size).copy_from(block))
}

fn SimulatedDisk.write_block(edit self, block: Size, bytes: [u8]) {
  require bytes.size == block_size

  written = slab_in(@groups, block)?.written else 0
  if (written >> (block % slab_blocks)) & 1 == 0 {
    @earlier.push(Version { block, at: none })
    if bytes == zeros[..] { return }
  } else {
    @earlier.push(Version { block, at: @earlier_bytes.size })
    @earlier_bytes.extend(bytes_in(@groups, block))
  }

  @overwrite(block, bytes)
}

fn SimulatedDisk.forget_earlier(edit self) {
  if @earlier.size * block_size > max_kept_bytes {
    @earlier = []
    @earlier_bytes = []
  }

  @earlier.clear()
  @earlier_bytes.clear()
}

// Changes one bit, as a failing disk might.
pub fn SimulatedDisk.flip_bit(edit self, block: Int, bit: Int) {
  require 0 <= block < @size, 0 <= bit < 8 * block_size

  var bytes = copy @block(block)
  bytes[bit / 8] ^= u8(1 << (bit % 8))
  @overwrite(block, bytes)
}

fn SimulatedDisk.take_step(edit self) -> Bool {
  if @steps_left is some(steps) {
    if steps == 0 { @has_stopped = true } else { @steps_left = steps - 1 }
  }

  not @has_stopped
}

fn SimulatedDisk.blocks_in(self, first: Size, byte_count: Size) -> Size {
  if byte_count % block_size != 0 { panic("a buffer has to be a whole number of blocks") }
  if first + byte_count / block_size > @size { panic("that's past the end of the disk") }
  byte_count / block_size
}

pub SimulatedDisk is Device {
  fn block_count(self) -> Size { @size }

  fn read(edit self, first: Size, edit into: [u8]) -> Device.read {
    if @has_stopped { return :failed }
    for i in 0..@blocks_in(first, into.size) {
      into.chunk(i, block_size).copy_from(@block(first + i))
      @counts.blocks_read += 1
    }

    :done
  }

  fn write(edit self, first: Size, bytes: [u8]) -> Device.write {
    if not @take_step() { return :failed }
    for i in 0..@blocks_in(first, bytes.size) {
      @write_block(first + i, bytes.chunk(i, block_size))
      @counts.blocks_written += 1
    }

    :done
  }

  fn flush(edit self) -> Device.flush {
    if not @take_step() { return :failed }
    @forget_earlier()
    @counts.flushes += 1
    :done
  }
}
