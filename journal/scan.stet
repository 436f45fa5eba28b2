// How a mount finds the last batch, and so all of those before it.

part of ring

// Where a mount finds that the journal ends.
pub data End {
  head: Position,

  // The last block, if it has yet to be written to its place.
  open: OpenBlock? = none,

  // Whether damage to one block could silently undo the last batch. A checkpoint mends that.
  is_fragile: Bool = false,

  // The version that committed the last batch, if there's one since the checkpoint.
  last: Rank? = none,
}

// Visits the records of each batch that has been committed since the checkpoint.
pub fn Reader.scan(edit self, saved: Checkpoint, visit: fn(Position, Record) fails Problem) -> End {
  claim never uses disk.read except [read_window, Window.read_again, read_spares]
  claim read_window.calls.size <= 1 and read_spares.calls.size <= 1
  claim Window.read_again.calls.size <= 1
  claim before Window.read_again(_, max_count) { max_count <= 2 }
  claim if succeeds {
    saved.head <= result.head <= saved.head + saved.window_blocks() + 1
  }

  // The answer is from the search for this format, which is given every version that was read.
  claim if succeeds and saved.format.has_copies {
    last Reader.scan_versions returned end and end.head == result.head
  }

  claim if succeeds and not saved.format.has_copies {
    last Reader.scan_before_copies returned result.head
  }

  claim before Reader.scan_versions(_, scanned, copies, versions, _) {
    last Window.versions(searched, read) returned found
      and found == versions
      and searched == scanned
      and read == copies
      and last read_spares returned copies
  }

  var window = read_window(saved)
  if not saved.format.has_copies {
    // The last batch may be in a block's own place or in the next, and the first may be torn.
    window.read_again(2)
    head = @scan_before_copies(window, visit)
    return End { head, is_fragile: head > saved.head }
  }

  window.read_again(1)
  spares = read_spares(saved)
  @scan_versions(window, spares, window.versions(spares), visit)
}

// Visits the records of a block in the window, and keeps it for their replay.
fn Reader.visit_and_keep(
  edit self,
  window: Window,
  position: Position,
  visit: fn(Position, Record) fails Problem,
) {
  require window.saved.head <= position < window.end()
  claim before visit_block(visited, bytes, _) {
    visited == position and bytes.size == block_size and is_intact(bytes, position)
  }

  bytes = window.block(position)
  if not (is_intact(bytes, position) and visit_block(position, bytes, visit)) {
    fail Problem.damaged(@layout.block_at(position))
  }

  @slots[position % cached_blocks] = Slot { position, bytes: copy bytes }
}

// Returns false if the block is malformed.
fn visit_block(position: Position, bytes: [u8], visit: fn(Position, Record) fails Problem) -> Bool {
  require bytes.size == block_size

  var rest = Records { bytes: records_in(bytes) else return false }
  while rest.next() is some(record) {
    decreases rest.bytes.size

    visit(position, record)
  }

  rest.bytes.is_empty()
}

// ## The window

// The journal blocks that follow a checkpoint.
type Window { saved: Checkpoint, bytes: List<u8> }
  where bytes.size <= long_window_blocks * block_size

fn read_window(saved: Checkpoint) -> Window {
  claim if succeeds {
    result.saved == saved and result.bytes.size == saved.window_blocks() * block_size
  }

  // It takes one read, or two where the ring wraps, and no more bytes than the window has.
  spec total = saved.window_blocks() * block_size
  claim disk.read.calls.size <= 2
  claim before disk.read(_, into) {
    into.size <= total
      and every disk.read(_, earlier) returned _ { earlier.size + into.size == total }
  }

  size = saved.window_blocks()
  layout = saved.layout
  var bytes = List.filled(size * block_size, u8(0))
  straight = min(size, layout.data_start() - layout.block_at(saved.head)) * block_size
  disk.read(layout.block_at(saved.head), edit bytes[..straight])
  if straight < bytes.size { disk.read(layout.journal_start(), edit bytes[straight..]) }
  Window { saved, bytes }
}

// Reads the first few blocks that are missing once more, since a bad read looks like a crash.
fn Window.read_again(edit self, max_count: Size) {
  claim @saved == old @saved and @bytes.size == old @bytes.size
  claim disk.read.calls.size <= max_count
  claim before disk.read(_, into) { into.size == block_size }

  var count = 0
  for position in @saved.head..@end() {
    invariant disk.read.calls.size == count <= max_count

    if count == max_count { return }
    if is_intact(@block(position), position) { continue }
    disk.read(
      @saved.layout.block_at(position),
      edit @bytes.chunk(position - @saved.head, block_size),
    )
    count += 1
  }
}

fn Window.end(self) -> Int { @saved.head + @bytes.size / block_size }

fn Window.block(self, position: Int) -> [u8] {
  require @saved.head <= position < @end()
  claim result.size == block_size

  @bytes.chunk(position - @saved.head, block_size)
}

// ## The versions of the last block

// A version of a block, which committed a batch. If it isn't in a spare, it's in its own place.
data Version { position: Position, end: Size, spare: Spare? }

// Tells a version from any other since the checkpoint. A later one has a higher rank.
pub type Rank = (Position, Size)

fn Version.rank(self) -> Rank { (@position, @end) }

// Returns none unless the block at `place` is whole, and committed a batch after this checkpoint.
fn position_in(block: [u8], place: Size, saved: Checkpoint) -> Position? {
  require block.size == block_size
  claim if result is some(position) { saved.head <= position < saved.head + saved.window_blocks() }

  position = try Position.of(block.load_le64(position_at))
  is_current = block.load_le64(generation_at) == u64(saved.generation)
    and block.load_le64(place_at) == u64(place)
    and saved.head <= position < saved.head + saved.window_blocks()
  if is_current and is_intact(block, position) { position } else { none }
}

// One that has no version is read again, in case that was a bad read.
fn read_spares(saved: Checkpoint) -> List<u8> {
  claim if succeeds { result.size == spare_count * block_size }
  claim disk.read.calls.size <= 2 * spare_count
  claim before disk.read(_, into) { into.size == block_size }

  var bytes = List.filled(spare_count * block_size, u8(0))
  for spare in 0..spare_count {
    invariant disk.read.calls.size <= 2 * spare

    place = saved.spare_block(spare)
    edit block = bytes.chunk(spare, block_size)
    disk.read(place, edit block)
    if position_in(block, place, saved) is none { disk.read(place, edit block) }
  }

  bytes
}

// In a full ring the window reaches the spares, whose versions mustn't be counted twice.
fn Window.own_version(self, position: Position) -> Version? {
  require @saved.head <= position < @end()

  block = @block(position)
  if position_in(block, @saved.layout.block_at(position), @saved) != position { return none }
  Version { position, end: end_of(block), spare: none }
}

fn spare_version(spares: [u8], spare: Spare, saved: Checkpoint) -> Version? {
  require spares.size == spare_count * block_size

  block = spares.chunk(spare, block_size)
  position = try position_in(block, saved.spare_block(spare), saved)
  Version { position, end: end_of(block), spare }
}

spec fn is_listed(versions: [Version], version: Version?) -> Bool {
  some(wanted) = version else return true
  versions.has(wanted)
}

// Whether the list has each version that's in its own place, before `end`.
spec fn Window.are_own_listed(self, versions: [Version], end: Int) -> Bool {
  every position: Position {
    if @saved.head <= position < min(end, @end()) { is_listed(versions, @own_version(position)) }
  }
}

// Returns each version that's in its own place or in a spare.
fn Window.versions(self, spares: [u8]) -> List<Version> {
  require spares.size == spare_count * block_size
  spec end = @saved.head + @saved.window_blocks()
  claim every version in result { @saved.head <= version.position < end }
  claim @are_own_listed(result, @end())
  claim every spare: Spare { is_listed(result, spare_version(spares, spare, @saved)) }

  // It lists nothing else.
  claim every version in result {
    match version.spare {
      some(spare) => spare_version(spares, spare, @saved) == version
      none => version.position < @end() and @own_version(version.position) == version
    }
  }

  @own_versions() + spare_versions(spares, @saved)
}

fn Window.own_versions(self) -> List<Version> {
  claim @are_own_listed(result, @end())
  claim every version in result {
    @saved.head <= version.position < min(@end(), @saved.head + @saved.window_blocks())
      and version.spare is none
      and @own_version(version.position) == version
  }

  var found = List<Version>()
  for position in @saved.head..@end() {
    if @own_version(position) is some(own) { found.push(own) }
  }

  found
}

fn spare_versions(spares: [u8], saved: Checkpoint) -> List<Version> {
  require spares.size == spare_count * block_size
  claim every spare: Spare { is_listed(result, spare_version(spares, spare, saved)) }
  claim every version in result {
    saved.head <= version.position < saved.head + saved.window_blocks()
      and version.spare is some(spare)
      and spare_version(spares, spare, saved) == version
  }

  List
    .filled_by(spare_count, spare => spare_version(spares, spare, saved))
    .filter_map(found => found)
}

// Whether this is one of the versions, and none is of a later block, or has more of the same one.
spec fn is_latest_of(versions: [Version], version: Version) -> Bool {
  versions.has(version) and every other in versions {
    other.position < version.position
      or (other.position == version.position and other.end <= version.end)
  }
}

// Returns the latest version, in its own place if it's there.
fn latest_of(versions: [Version]) -> Version? {
  claim (result is none) == versions.is_empty()
  claim if result is some(version) { is_latest_of(versions, version) }

  versions.max_by(version => (version.position, version.end, version.spare is none))
}

// Visits the records of each block up to the latest version, and then those of that version.
fn Reader.scan_versions(
  edit self,
  window: Window,
  spares: [u8],
  versions: [Version],
  visit: fn(Position, Record) fails Problem,
) -> End {
  require spares.size == spare_count * block_size
  spec start = window.saved.head
  proved require every version in versions { start <= version.position < window.end() }
  claim if succeeds { start <= result.head <= window.end() + 1 }

  // It goes through the window in order, and fails rather than skip a block or stop short of one.
  claim before Reader.visit_and_keep(_, _, position, _) {
    position == start + Reader.visit_and_keep.calls.size
  }

  claim if succeeds {
    visit_block.calls.size == result.head - start - Int(result.open is not none)
  }

  claim if succeeds {
    every version in versions { version.position < start + visit_block.calls.size }
  }

  // The last records that it visits are those of the latest version, and the head follows them.
  claim if succeeds and not versions.is_empty() {
    last latest_of(versions) returned some(latest)
      and result.head == latest.position + 1 + Int(latest.spare is not none)
      and last visit_block(position, bytes, _) returned true
      and position == result.head - 1
      and bytes.size == block_size
      and records_in(bytes) == records_in(match latest.spare {
        some(spare) => spares.chunk(spare, block_size)
        none => window.block(latest.position)
      })
  }

  last = latest_of(versions) else return End { head: window.saved.head }
  is_fragile = versions.count(version => version.rank() == last.rank()) < 2
  for position in window.saved.head..last.position {
    invariant visit_block.calls.size == position - start

    @visit_and_keep(window, position, visit)
  }

  spare = last.spare else {
    @visit_and_keep(window, last.position, visit)
    return End { head: last.position + 1, is_fragile, last: last.rank() }
  }

  // Its own place may have most of a later version, which a torn write there could complete. So it
  // moves to the next place, where it's written with the next checkpoint.
  position = last.position + 1
  var bytes = copy spares.chunk(spare, block_size)
  bytes.store_le16(end_at, bytes.load_le16(end_at) | copy_flag)
  label(edit bytes, position, 0)
  if not visit_block(position, bytes, visit) {
    fail Problem.damaged(@layout.block_at(last.position))
  }

  open = OpenBlock { position, bytes, is_in_place: false, spare: 0 }
  End { head: position + 1, open, is_fragile, last: last.rank() }
}
