// How a mount finds the last batch, and so all of those before it.

part of ring

// A version of a block, which committed a batch.
data Version { position: Position, is_in_place: Bool, bytes: [u8] } where bytes.size == block_size

// A later version has a higher rank.
fn Version.rank(self) -> (Position, Size) { (@position, end_of(@bytes)) }

// Returns none unless the block at `place` is whole, and committed a batch after this checkpoint.
fn version_in(block: [u8], place: Size, saved: Checkpoint) -> Version? {
  from block
  require block.size == block_size

  position = try Position.of(block.load_le64(position_at))
  is_current = block.load_le64(generation_at) == u64(saved.generation)
    and block.load_le64(place_at) == u64(place)
    and saved.head <= position < saved.head + saved.window_blocks()
  if not (is_current and is_intact(block, position)) { return none }
  Version { position, is_in_place: place == saved.layout.block_at(position), bytes: block }
}

// One that has no version is read again, in case that was a bad read.
fn read_spares(saved: Checkpoint) -> List<u8> {
  claim if succeeds { result.size == spare_count * block_size }
  claim disk.read.calls.size <= 2 * spare_count
  claim before disk.read(_, into) { into.size == block_size }

  var bytes = List.filled(spare_count * block_size, u8(0))
  for spare in 0..spare_count {
    invariant disk.read.calls.size <= 2 * spare

    place = saved.spare_block(spare)
    edit block = bytes.chunk(spare, block_size)
    disk.read(place, edit block)
    if version_in(block, place, saved) is none { disk.read(place, edit block) }
  }

  bytes
}

// In a full ring the window reaches the spares, whose versions mustn't be counted twice.
fn Window.own_version(self, position: Position) -> Version? {
  require @saved.head <= position < @end()

  found = try version_in(@block(position), @saved.layout.block_at(position), @saved)
  if found.is_in_place { found } else { none }
}

fn spare_version(spares: [u8], spare: Spare, saved: Checkpoint) -> Version? {
  from spares
  require spares.size == spare_count * block_size

  version_in(spares.chunk(spare, block_size), saved.spare_block(spare), saved)
}

// Whether a version of that block is in the list, if there is one.
spec fn has_block_of(versions: [Version], version: Version?) -> Bool {
  some(wanted) = version else return true
  any each in versions { each.position == wanted.position }
}

// Returns each version that's in its own place or in a spare.
fn Window.versions(self, spares: [u8]) -> List<Version> {
  require spares.size == spare_count * block_size
  spec end = @saved.head + @saved.window_blocks()
  claim every version in result { @saved.head <= version.position < end }
  claim every position in @saved.head..@end() { has_block_of(result, @own_version(position)) }
  claim every spare: Spare { has_block_of(result, spare_version(spares, spare, @saved)) }

  var found = List<Version>()
  for position in @saved.head..@end() {
    invariant every version in found { @saved.head <= version.position < end }
    invariant every done in @saved.head..position { has_block_of(found, @own_version(done)) }

    if @own_version(position) is some(own) { found.push(own) }
  }

  for spare in 0..spare_count {
    invariant every version in found { @saved.head <= version.position < end }
    invariant every done in @saved.head..@end() { has_block_of(found, @own_version(done)) }
    invariant every done in 0..spare { has_block_of(found, spare_version(spares, done, @saved)) }

    if spare_version(spares, spare, @saved) is some(other) { found.push(other) }
  }

  found
}

// Visits the records of each block up to the latest version, and then those of that version.
fn Reader.scan_versions(
  edit self,
  window: Window,
  versions: [Version],
  visit: fn(Position, Record) fails Problem,
) -> End {
  spec start = window.saved.head
  proved require every version in versions { start <= version.position < window.end() }
  claim if succeeds { start <= result.head <= window.end() + 1 }

  // It goes through the window in order, and fails rather than skip a block or stop short of one.
  claim before Reader.visit_and_keep(_, _, position, _) {
    position == start + Reader.visit_and_keep.calls.size
  }

  claim if succeeds {
    visit_block.calls.size == result.head - start - Int(result.open is not none)
  }

  claim if succeeds {
    every version in versions { version.position < start + visit_block.calls.size }
  }

  last = versions.max_by(version => version.rank()) else return End { head: window.saved.head }
  copies = versions.filter(version => version.rank() == last.rank())
  is_fragile = copies.size < 2
  for position in window.saved.head..last.position {
    invariant visit_block.calls.size == position - start

    @visit_and_keep(window, position, visit)
  }

  if copies.any(version => version.is_in_place) {
    @visit_and_keep(window, last.position, visit)
    return End { head: last.position + 1, is_fragile }
  }

  // Its own place may have most of a later version, which a torn write there could complete. So it
  // moves to the next place, where it's written with the next checkpoint.
  position = last.position + 1
  var bytes = copy last.bytes
  bytes.store_le16(end_at, bytes.load_le16(end_at) | copy_flag)
  label(edit bytes, position, 0)
  if not visit_block(position, bytes, visit) {
    fail Problem.damaged(@layout.block_at(last.position))
  }

  open = OpenBlock { position, bytes, is_in_place: false, spare: 0 }
  End { head: position + 1, open, is_fragile }
}
