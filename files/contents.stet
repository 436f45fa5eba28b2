// A file's size and contents. Its keys in the tree are its size, and then its extents in order.
//
// Contents aren't journaled. A write goes to unused blocks, and then replaces the extents that it
// covers, so a crash leaves all of the old bytes or all of the new.

import ../device { block_size }
import ../journal/disk
import ./node { Key, Value }
import ./space { Run, Space }
import ./tree

// A range of a file that's in consecutive blocks. It starts at a block's start, but needn't end at
// a block's end. Whatever no extent covers is zeros, so shrinking a file never rewrites a block.
data Extent { start: Size, end: Size, first: u32 }

pub fn size(edit pool: Space, file: u64) -> Size? {
  tree.get(edit pool, size_key(file)).map(value => Size(value.number))
}

pub fn set_size(edit pool: Space, file: u64, new_size: Size) {
  tree.put(edit pool, size_key(file), Value { number: u64(new_size), tag: 0 })
}

// Drops everything from `new_size` on. This needs no free block.
pub fn cut_off(edit pool: Space, file: u64, new_size: Size) {
  clear(edit pool, file, new_size, 1 << 56)
}

pub fn delete(edit pool: Space, file: u64) {
  cut_off(edit pool, file, 0)
  tree.remove(edit pool, size_key(file))
}

pub fn read(edit pool: Space, file: u64, at: Size, edit into: [u8]) {
  var done = 0
  for extent in reverse extents_back(edit pool, file, at, at + into.size) {
    start = max(extent.start, at) - at
    end = min(extent.end - at, into.size)
    into[done..start].fill(0)
    read_bytes(Int(extent.first) * block_size + at + start - extent.start, edit into[start..end])
    done = end
  }

  into[done..].fill(0)
}

// Returns how many bytes from `at` to move in one go: whole blocks, or else a part of one block.
fn piece_size(at: Size, left: Size) -> Size {
  require left > 0
  claim 0 < result <= left
  claim (at % block_size == 0 and result % block_size == 0)
    or at % block_size + result <= block_size

  if at % block_size == 0 and left >= block_size { return left - left % block_size }
  min(left, block_size - at % block_size)
}

fn read_bytes(disk_offset: Size, edit into: [u8]) {
  var done = 0
  while done < into.size {
    at = disk_offset + done
    count = piece_size(at, into.size - done)
    if count >= block_size {
      disk.read(at / block_size, edit into[done..done + count])
    } else {
      var block = [u8(0); block_size]
      disk.read(at / block_size, edit block)
      into[done..done + count].copy_from(block[at % block_size..][..count])
    }

    done += count
  }
}

// Leaves the file's size to the caller.
pub fn write(edit pool: Space, file: u64, start: Size, bytes: [u8]) {
  var done = 0
  while done < bytes.size {
    at = start + done
    count = piece_size(at, bytes.size - done)
    if count >= block_size {
      replace_blocks(edit pool, file, at, bytes[done..done + count])
    } else {
      var block = [u8(0); block_size]
      skip = at % block_size
      read(edit pool, file, at - skip, edit block)
      block[skip..skip + count].copy_from(bytes[done..done + count])
      replace_blocks(edit pool, file, at - skip, block)
    }

    done += count
  }
}

fn replace_blocks(edit pool: Space, file: u64, at: Size, bytes: [u8]) {
  require at % block_size == 0, bytes.size % block_size == 0

  clear(edit pool, file, at, at + bytes.size)
  var done = 0
  while done < bytes.size {
    run = pool.allocate((bytes.size - done) / block_size)
    count = Int(run.count) * block_size

    // allow(slow-guard): a lookup costs little beside writing a block, and protects the pages.
    pool.log.write_contents(run.first, bytes[done..done + count])
    var extent = Extent { start: at + done, end: at + done + count, first: run.first }

    // If this carries on from the extent before it, in the file and on the disk, they become one.
    if extents_back(edit pool, file, extent.start - 1, extent.start) is [previous]
        and previous.end - previous.start == (Int(run.first) - previous.first) * block_size {
      extent = Extent { ..previous, end: extent.end }
    }

    put_extent(edit pool, file, extent)
    done += count
  }
}

// Makes a range read as zeros, and releases the blocks that it no longer needs.
fn clear(edit pool: Space, file: u64, start: Size, end: Size) {
  require end % block_size == 0

  for extent in extents_back(edit pool, file, start, end) {
    kept_blocks = max(start - extent.start, 0).ceil_div(block_size)
    end_block = (min(extent.end, end) - extent.start).ceil_div(block_size)
    if kept_blocks < end_block {
      pool.release(Run {
        first: u32(extent.first + kept_blocks),
        count: u32(end_block - kept_blocks),
      })
    }

    if extent.start < start {
      put_extent(edit pool, file, Extent { ..extent, end: start })
    } else {
      tree.remove(edit pool, extent_key(file, extent.start))
    }

    if extent.end > end {
      rest = Extent { start: end, end: extent.end, first: u32(extent.first + end_block) }
      put_extent(edit pool, file, rest)
    }
  }
}

// Returns the extents that end after `start` and begin before `end`, last first.
fn extents_back(edit pool: Space, file: u64, start: Int, end: Size) -> List<Extent> {
  var found = List<Extent>()
  tree.each_back_from(edit pool, extent_key(file, end - 1), cell => {
    if cell.key.owner != file or cell.key.offset == 0 { return false }
    first_byte = Size(cell.key.offset - 1)
    extent = Extent {
      start: first_byte,
      end: first_byte + Size(cell.value.number),
      first: cell.value.tag,
    }

    if extent.end > start { found.push(extent) }
    extent.start > start
  })

  found
}

fn put_extent(edit pool: Space, file: u64, extent: Extent) {
  value = Value { number: u64(extent.end - extent.start), tag: extent.first }
  tree.put(edit pool, extent_key(file, extent.start), value)
}

fn size_key(file: u64) -> Key { Key { owner: file, offset: 0, name: [] } }

fn extent_key(file: u64, start: Int) -> Key {
  Key { owner: file, offset: u64(start + 1), name: [] }
}
