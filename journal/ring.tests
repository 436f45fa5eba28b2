import ../device { Device }
import ../simulated { SimulatedDisk }
import ./index { Index }

const small = Layout { block_count: 100, journal_blocks: 20 }

fn checkpoint_at(head: Position) -> Checkpoint {
  var saved = Checkpoint.new(small), entries = Index.new()
  entries.release(head)
  saved.save(edit entries, head)
  saved
}

// Has a record for each block, which fills a page with its number and so takes a journal block.
fn batch_of(blocks: [u8]) -> Batch {
  var batch = Batch.new()
  for block in blocks {
    var patch = List<u8>(), filled = page.Page.new()
    filled.span(0, page.body_size).fill(block)
    filled.put_patch(edit patch)
    batch.add(Record { block, kind: :image, patch })
  }

  batch
}

fn scanned(saved: Checkpoint) -> List<u32> {
  var blocks = List<u32>(), reader = Reader.new(small)
  end = reader.scan(saved, (_, record) => blocks.push(record.block))
  expect end.head == saved.head + blocks.size
  blocks
}

fn freeing(block: u32) -> List<u8> {
  var records = List<u8>()
  put_free(edit records, block)
  records
}

// This leaves room in its second block.
fn two_blocks() -> Batch {
  var batch = Batch.new()
  patch = List.filled(3000, u8(0))
  for block in [u32(1), 2] { batch.add(Record { block, kind: :image, patch }) }
  batch
}

fn blocks_found(saved: Checkpoint) -> List<u32> {
  var blocks = List<u32>(), reader = Reader.new(small)
  _ = reader.scan(saved, (_, record) => blocks.push(record.block))
  blocks
}

// Commits a batch in new blocks, after a block that had this spare.
fn commit(
  saved: Checkpoint,
  head: Position,
  take batch: Batch,
  taken: Spare = 0,
) -> ignorable OpenBlock {
  early = batch.block_count() - 1
  if early > 0 { write(saved, head, edit batch, early) }
  OpenBlock.start(saved, head, batch, taken)
}

test "batches are found and replayed, wherever the ring wraps"
    with Device = SimulatedDisk.new(100) {
  start = each(0, 1, 2, 17, 19, 20)
  saved = checkpoint_at(start)
  first = commit(saved, start, batch_of([1, 2]))
  commit(saved, start + 2, batch_of([3, 4]), first.spare)
  var uncommitted = batch_of([5])
  write(saved, start + 4, edit uncommitted, 1)
  expect scanned(saved) == [1, 2, 3, 4]

  var reader = Reader.new(small), bytes = copy page.zeros[..]
  reader.replay(start + 3, 4, edit bytes)
  expect bytes[0] == 4
  expect reader.replay(start + 3, 3, edit bytes) fails Problem.damaged(_)
  expect reader.replay(start + 23, 4, edit bytes) fails Problem.damaged(_)
}

test "batches that are added to a block are found without either copy, and so are those after it"
    with Device = SimulatedDisk.new(100) {
  start = each(0, 1, 18, 19)
  saved = checkpoint_at(start)
  var open = commit(saved, start, two_blocks(), each(0..3)), expected: List<u32> = [1, 2]
  for block in 3..each(4, 5, 6) {
    open.extend(saved, freeing(u32(block)))
    expected.push(u32(block))
    for place in open.places(saved) {
      Device.flip_bit(place, 900)
      expect blocks_found(saved) == expected
      Device.flip_bit(place, 900)
    }
  }

  taken = open.spare
  _ = open.close(saved)
  commit(saved, start + 2, batch_of([9]), taken)
  expect blocks_found(saved) == expected + [9]
}

test "damage to any block but the last is reported, even if a spare has an older version of it"
    with Device = SimulatedDisk.new(100) {
  saved = checkpoint_at(0)
  var open = commit(saved, 0, two_blocks())
  for block in 3..each(3, 4, 5) { open.extend(saved, freeing(u32(block))) }
  taken = open.spare
  _ = open.close(saved)
  commit(saved, 2, batch_of([8, 9]), taken)
  block = small.block_at(each(0..3))
  Device.flip_bit(block, 900)
  expect blocks_found(saved) fails Problem.damaged(block)
}

test "a last batch is fragile once either copy is gone, even where the window reaches the spares"
    with Device = SimulatedDisk.new(100) {
  var saved = Checkpoint.new(small), entries = Index.new(), reader = Reader.new(small)
  saved.save(edit entries, each(0, 15))
  open = commit(saved, saved.head, batch_of([1]), each(0..3))
  expect not reader.scan(saved, (_, _) => {}).is_fragile
  Device.flip_bit(open.places(saved)[each(0, 1)], 900)
  expect reader.scan(saved, (_, _) => {}).is_fragile and blocks_found(saved) == [1]
}

// ## Batches from before copies

fn checkpoint_before_copies(head: Position) -> Checkpoint {
  _ = checkpoint_at(head)
  var header = copy page.zeros[..]
  disk.read(0, edit header)
  header[..8].copy_from("qkmount2")
  for slot in 0..2 { disk.write(slot, header) }
  checkpoint.load().0
}

type BlockBeforeCopies { position: Position, bytes: List<u8>, is_in_copy: Bool = false }

fn write_before_copies(
  saved: Checkpoint,
  head: Position,
  batch: Batch,
  is_findable: Bool,
) -> ignorable BlockBeforeCopies {
  var block = List<u8>()
  for part in 0..batch.block_count() {
    block = copy batch.bytes.chunk(part, block_size)
    block.store_le32(part_at, u32(part))
    block.store_le32(part_count_at, u32(batch.block_count()))
    block.store_le32(batch_checksum_at, crc.crc32c(0, batch.bytes))
    label(edit block, head + part, if is_findable { saved.generation } else { 0 })
    seal(edit block)
    disk.write(small.block_at(head + part), block)
  }

  BlockBeforeCopies { position: head + batch.block_count() - 1, bytes: block }
}

fn BlockBeforeCopies.extend(edit self, records: [u8]) {
  end = end_of(@bytes)
  @bytes[end..end + records.size].copy_from(records)
  @is_in_copy = not @is_in_copy
  flags = if @is_in_copy { extended_flag | copy_flag } else { extended_flag }
  @bytes.store_le16(end_at, u16(end + records.size) | flags)
  place = @position + Int(@is_in_copy)
  @bytes.store_le64(position_at, u64(place))
  seal(edit @bytes)
  disk.write(small.block_at(place), @bytes)
}

fn BlockBeforeCopies.close(edit self) {
  if @is_in_copy { @extend([]) }
}

test "batches from before copies are found and replayed, wherever the ring wraps"
    with Device = SimulatedDisk.new(100) {
  start = each(0, 17, 19, 20)
  saved = checkpoint_before_copies(start)
  write_before_copies(saved, start, batch_of([1, 2]), true)
  write_before_copies(saved, start + 2, batch_of([3, 4]), true)
  write_before_copies(saved, start + 4, batch_of([5]), false)
  expect scanned(saved) == [1, 2, 3, 4]

  var reader = Reader.new(small), bytes = copy page.zeros[..]
  reader.replay(start + 3, 4, edit bytes)
  expect bytes[0] == 4
  expect reader.replay(start + 3, 3, edit bytes) fails Problem.damaged(_)
  expect reader.replay(start + 23, 4, edit bytes) fails Problem.damaged(_)
}

test "two half-written batches from before copies don't make a whole one"
    with Device = SimulatedDisk.new(100) {
  saved = checkpoint_before_copies(0)
  write_before_copies(saved, 0, batch_of([1, 2]), true)
  leftover = copy Device.block(small.block_at(1))
  write_before_copies(saved, 0, batch_of([3, 4]), true)
  disk.write(small.block_at(1), leftover)
  expect scanned(saved).is_empty()
}

test "a damaged batch from before copies is dropped if it's the last, and reported if not"
    with Device = SimulatedDisk.new(100) {
  saved = checkpoint_before_copies(0)
  for position in 0..3 {
    write_before_copies(saved, position, batch_of([u8(position + 1)]), true)
  }

  Device.flip_bit(small.block_at(2), 900)
  expect scanned(saved) == [1, 2]
  Device.flip_bit(small.block_at(0), 900)
  expect scanned(saved) fails Problem.damaged(4)
}

test "batches from before copies that share a block are found, and so are those after it"
    with Device = SimulatedDisk.new(100) {
  start = each(0, 18, 19)
  saved = checkpoint_before_copies(start)
  var open = write_before_copies(saved, start, two_blocks(), true), expected: List<u32> = [1, 2]
  for block in 3..each(4, 5, 6) {
    open.extend(freeing(u32(block)))
    expected.push(u32(block))
    expect blocks_found(saved) == expected
  }

  open.close()
  write_before_copies(saved, start + 2, batch_of([9]), true)
  expect blocks_found(saved) == expected + [9]
}

test "damage to a batch from before copies is reported if a later one shares its last block"
    with Device = SimulatedDisk.new(100) {
  saved = checkpoint_before_copies(0)
  var open = write_before_copies(saved, 0, two_blocks(), true)
  for block in 3..each(4, 5) { open.extend(freeing(u32(block))) }
  Device.flip_bit(small.block_at(0), 900)
  expect blocks_found(saved) fails Problem.damaged(4)
}
