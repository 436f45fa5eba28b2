// A file's size and contents. Its keys in the tree are its size, and then its extents in order.
//
// Contents aren't journaled. A write goes to unused blocks, and then replaces the extents that it
// covers, so a crash leaves all of the old bytes or all of the new. An append may also use the rest
// of its file's last block, since nothing reads those bytes until their extent has grown over them.

import ../device { block_size }
import ../journal/disk
import ../journal/journal { Journal }
import ./marks { Mark, NewMark, no_mark }
import ./node { Cell, Key, Value }
import ./space { Run }
import ./tree { Tree }

// A range of a file that's in consecutive blocks. It starts at a block's start, but needn't end at
// a block's end. Whatever no extent covers is zeros, so shrinking a file never rewrites a block.
pub data Extent { start: Size, end: Size, first: u32 }

// Returns none if it's some other kind of cell, or malformed.
pub fn extent_in(cell: Cell) -> Extent? {
  claim never panics

  if cell.key.offset == 0 or cell.value.number > u64(u32.max_value()) * block_size { return none }
  start = try Size.of(cell.key.offset - 1)
  Extent { start, end: try Size.of(start + try Size.of(cell.value.number)), first: cell.value.tag }
}

pub fn Extent.run(self) -> Run {
  Run { first: @first, count: u32((@end - @start).ceil_div(block_size)) }
}

// Where a file is, if all of it is in one extent.
pub data Location { first: u32, size: u32 }

// Visits the files whose keys are near this one's, and again with each location that's found.
pub fn each_file_near(edit tree: Tree, file: u64, visit: fn(u64, Location?)) {
  var sized: u64? = none, file_size = u64(0)
  are_marks_void = tree.is_clear_of_leftovers()
  tree.each_near(size_key(file), cell => {
    if cell.key.offset == 0 and cell.key.name.is_empty() {
      // A marked file may be gone, and a repair would bring it back if it were remembered.
      sized = if mark_in(cell) == no_mark or are_marks_void { cell.key.owner } else { none }
      file_size = cell.value.number
      visit(cell.key.owner, none)
    } else if cell.key.offset == 1 and sized == cell.key.owner and cell.value.number >= file_size {
      if u32.of(file_size) is some(count) {
        visit(cell.key.owner, Location { first: cell.value.tag, size: count })
      }
    }
  })
}

pub fn Location.read(self, at: Size, edit into: [u8]) {
  require at + into.size <= @size

  read_bytes(Int(@first) * block_size + at, edit into)
}

// Reads whole blocks straight into the result, and cuts off what follows the file.
pub fn Location.read_all(self) -> List<u8> {
  var bytes = List.filled(Int(@size).round_up(block_size), u8(0))
  if @size > 0 { disk.read(@first, edit bytes) }
  bytes.truncate(@size)
  if @size < block_size / 2 { bytes.shrink_to_fit() }
  bytes
}

pub fn size(edit tree: Tree, file: u64) -> Size? {
  tree.get(size_key(file)).map(value => Size(value.number))
}

pub fn set_size(edit tree: Tree, file: u64, new_size: Size) {
  Cell { key, value } = size_cell(file, new_size)
  tree.put(key, value)
}

pub fn size_cell(file: u64, file_size: Size) -> Cell {
  Cell { key: size_key(file), value: Value { number: u64(file_size), tag: 0 } }
}

// A file's mark is in the tag of its size.
pub fn set_mark(edit tree: Tree, file: u64, mark: NewMark) {
  value = tree.get(size_key(file)) else panic("a file that has a name has a size")
  tree.put(size_key(file), Value { ..value, tag: mark })
}

pub fn mark_in(cell: Cell) -> Mark { cell.value.tag }

// Drops everything from `new_size` on. This needs no free block.
pub fn cut_off(edit tree: Tree, file: u64, new_size: Size) {
  claim new_size % block_size == 0 or tree.pool.has_cut_block

  if new_size % block_size != 0 { tree.pool.note_cut_block() }
  clear(edit tree, file, new_size, 1 << 56)
}

pub fn delete(edit tree: Tree, file: u64) {
  cut_off(edit tree, file, 0)
  tree.remove(size_key(file))
}

// Reads the records that `delete` would change, and so fails if any is damaged.
pub fn read_records(edit tree: Tree, file: u64) {
  _ = extents_back(edit tree, file, 0, 1 << 56)
  _ = size(edit tree, file)
}

pub fn read(edit tree: Tree, file: u64, at: Size, edit into: [u8]) {
  var done = 0
  for extent in reverse extents_back(edit tree, file, at, at + into.size) {
    start = max(extent.start, at) - at
    end = min(extent.end - at, into.size)
    into[done..start].fill(0)
    read_bytes(Int(extent.first) * block_size + at + start - extent.start, edit into[start..end])
    done = end
  }

  into[done..].fill(0)
}

// Returns how many bytes from `at` to move in one go: whole blocks, or else a part of one block.
fn piece_size(at: Int, left: Size) -> Size {
  require at >= 0, left > 0
  claim 0 < result <= left
  claim result < block_size or result % block_size == 0
  claim (at % block_size == 0 and result % block_size == 0)
    or at % block_size + result <= block_size

  if at % block_size == 0 and left >= block_size { return left - left % block_size }
  min(left, block_size - at % block_size)
}

fn read_bytes(disk_offset: Size, edit into: [u8]) {
  var done = 0
  while done < into.size {
    at = disk_offset + done
    count = piece_size(at, into.size - done)
    if count >= block_size {
      disk.read(at / block_size, edit into[done..done + count])
    } else {
      var block = [u8(0); block_size]
      disk.read(at / block_size, edit block)
      into[done..done + count].copy_from(block[at % block_size..][..count])
    }

    done += count
  }
}

// Returns the file's location, if this write has given it one.
pub fn write(edit tree: Tree, file: u64, old_size: Size, start: Size, bytes: [u8]) -> Location? {
  new_size = max(old_size, start + bytes.size)
  skip = start % block_size
  head = bytes.first_items(if skip == 0 { 0 } else { block_size - skip })
  is_append = start == old_size and not head.is_empty()
  change = Change { file, old_size, new_size }
  if not head.is_empty() and not (is_append and append_in_place(edit tree, file, start, head)) {
    write_blocks(edit tree, change, start, head)
  }

  rest = bytes[head.size..]
  last = if rest.is_empty() {
    none
  } else {
    write_blocks(edit tree, change, start + head.size, rest)
  }

  if new_size > old_size { set_size(edit tree, file, new_size) }
  extent = try last
  if extent.start > 0 or extent.end < new_size { return none }
  Location { first: extent.first, size: try u32.of(new_size) }
}

// Adds bytes to the block in which an extent ends at `at`. Returns false if there's no such extent,
// or if a crash could bring back a longer one.
fn append_in_place(edit tree: Tree, file: u64, at: Size, bytes: [u8]) -> Bool {
  require at % block_size + bytes.size <= block_size

  // It writes only the block where an extent ends, and only while no crash could make that longer.
  claim never uses Journal.write_contents except [add_to_block]
  claim before add_to_block(_, block, skip, _) {
    skip == at % block_size
      and not old tree.pool.has_cut_block
      and last extents_back returned [extent]
      and extent.end == at
      and block == extent.first + (at - extent.start) / block_size
  }

  if tree.pool.has_cut_block { return false }
  [extent] = extents_back(edit tree, file, at - 1, at) else return false
  if extent.end != at { return false }

  last = u32(extent.first + (at - extent.start) / block_size)
  add_to_block(edit tree.pool.log, last, at % block_size, bytes)
  put_extent(edit tree, file, Extent { ..extent, end: at + bytes.size })
  true
}

fn add_to_block(edit log: Journal, block: u32, skip: Size, bytes: [u8]) {
  require skip + bytes.size <= block_size

  // The file's bytes are written back as they were, so a torn write can't harm them.
  claim before Journal.write_contents(_, target, new) {
    target == block
      and new.size == block_size
      and new[skip..skip + bytes.size] == bytes
      and any disk.read(first, found) returned _ {
        first == block and found.size == block_size and found[..skip] == new[..skip]
      }
  }

  var whole = [u8(0); block_size]
  disk.read(block, edit whole)
  whole[skip..skip + bytes.size].copy_from(bytes)

  // allow(slow-guard): a lookup costs little beside writing a block, and protects the pages.
  log.write_contents(block, whole)
}

data Change { file: u64, old_size: Size, new_size: Size }

// Writes to unused blocks. The bytes have to start at a block's start, or else fit in one block.
// Returns the last extent that this makes.
fn write_blocks(edit tree: Tree, change: Change, start: Size, bytes: [u8]) -> ignorable Extent {
  require not bytes.is_empty()
  require start % block_size == 0 or start % block_size + bytes.size <= block_size

  Change { file, old_size, new_size } = change
  at = start - start % block_size
  whole = bytes[..bytes.size - bytes.size % block_size]
  part = bytes[whole.size..]
  var last = [u8(0); block_size]
  if not part.is_empty() and at + whole.size < old_size {
    read(edit tree, file, at + whole.size, edit last)
  }

  last[start - at..][..part.size].copy_from(part)
  total = bytes.size.round_up(block_size)
  if at < old_size { clear(edit tree, file, at, at + total) }

  var done = 0
  loop {
    run = tree.pool.allocate((total - done) / block_size)
    end = done + Int(run.count) * block_size

    // allow(slow-guard): a lookup costs little beside writing a block, and protects the pages.
    if done < whole.size {
      tree.pool.log.write_contents(run.first, whole[done..min(end, whole.size)])
    }

    // allow(slow-guard): the same.
    if end > whole.size {
      tree.pool.log.write_contents(run.first + run.count - 1, last)
    }

    extent = Extent { start: at + done, end: min(at + end, new_size), first: run.first }
    add_extent(edit tree, file, extent)
    if end == total { return extent }
    done = end
  }
}

// If an extent carries on from the one before it, in the file and on the disk, they become one.
fn add_extent(edit tree: Tree, file: u64, extent: Extent) {
  if extent.start > 0
      and extents_back(edit tree, file, extent.start - 1, extent.start) is [previous]
      and previous.end - previous.start == (Int(extent.first) - previous.first) * block_size {
    put_extent(edit tree, file, Extent { ..previous, end: extent.end })
  } else {
    put_extent(edit tree, file, extent)
  }
}

// Makes a range read as zeros, and releases the blocks that it no longer needs.
fn clear(edit tree: Tree, file: u64, start: Size, end: Size) {
  require end % block_size == 0

  for extent in extents_back(edit tree, file, start, end) {
    kept_blocks = max(start - extent.start, 0).ceil_div(block_size)
    end_block = (min(extent.end, end) - extent.start).ceil_div(block_size)
    if kept_blocks < end_block {
      tree.pool.release(Run {
        first: u32(extent.first + kept_blocks),
        count: u32(end_block - kept_blocks),
      })
    }

    if extent.start < start {
      put_extent(edit tree, file, Extent { ..extent, end: start })
    } else {
      tree.remove(extent_key(file, extent.start))
    }

    if extent.end > end {
      rest = Extent { start: end, end: extent.end, first: u32(extent.first + end_block) }
      put_extent(edit tree, file, rest)
    }
  }
}

// Returns the extents that end after `start` and begin before `end`, last first.
fn extents_back(edit tree: Tree, file: u64, start: Int, end: Size) -> List<Extent> {
  var found = List<Extent>()
  tree.each_back_from(extent_key(file, end - 1), cell => {
    if cell.key.owner != file or cell.key.offset == 0 { return false }
    first_byte = Size(cell.key.offset - 1)
    extent = Extent {
      start: first_byte,
      end: first_byte + Size(cell.value.number),
      first: cell.value.tag,
    }

    if extent.end > start { found.push(extent) }
    extent.start > start
  })

  found
}

fn put_extent(edit tree: Tree, file: u64, extent: Extent) {
  Cell { key, value } = extent_cell(file, extent)
  tree.put(key, value)
}

pub fn extent_cell(file: u64, extent: Extent) -> Cell {
  value = Value { number: u64(extent.end - extent.start), tag: extent.first }
  Cell { key: extent_key(file, extent.start), value }
}

fn size_key(file: u64) -> Key { Key { owner: file, offset: 0, name: [] } }

fn extent_key(file: u64, start: Int) -> Key {
  require -1 <= start <= 1 << 56

  Key { owner: file, offset: u64(start + 1), name: [] }
}
