import ../device { Device }
import ../simulated { SimulatedDisk }
import ./index { Index }

const small = Layout { block_count: 100, journal_blocks: 20 }

fn checkpoint_at(head: Position) -> Checkpoint {
  var saved = Checkpoint.new(small), entries = Index.new()
  entries.release(head)
  saved.save(edit entries, head)
  saved
}

// Has a record for each block, which fills a page with its number and so takes a journal block.
fn batch_of(blocks: [u8]) -> Batch {
  var batch = Batch.new()
  for block in blocks {
    var patch = List<u8>(), filled = page.Page.new()
    filled.span(0, page.body_size).fill(block)
    filled.put_patch(edit patch)
    batch.add(Record { block, kind: :image, patch })
  }

  batch
}

fn scanned(saved: Checkpoint) -> List<u32> {
  var blocks = List<u32>(), reader = Reader.new(small)
  head = reader.scan(saved, (_, record) => blocks.push(record.block))
  expect head == saved.head + blocks.size
  blocks
}

test "batches are found and replayed, wherever the ring wraps"
    with Device = SimulatedDisk.new(100) {
  start = each(0, 17, 19, 20)
  saved = checkpoint_at(start)
  write(saved, start, batch_of([1, 2]), true)
  write(saved, start + 2, batch_of([3, 4]), true)
  write(saved, start + 4, batch_of([5]), false)
  expect scanned(saved) == [1, 2, 3, 4]

  var reader = Reader.new(small), bytes = copy page.zeros[..]
  reader.replay(start + 3, 4, edit bytes)
  expect bytes[0] == 4
  expect reader.replay(start + 3, 3, edit bytes) fails Problem.damaged(_)
  expect reader.replay(start + 23, 4, edit bytes) fails Problem.damaged(_)
}

test "two half-written batches don't make a whole one" with Device = SimulatedDisk.new(100) {
  saved = checkpoint_at(0)
  write(saved, 0, batch_of([1, 2]), true)
  leftover = copy Device.block(small.block_at(1))
  write(saved, 0, batch_of([3, 4]), true)
  disk.write(small.block_at(1), leftover)
  expect scanned(saved).is_empty()
}

test "a bad last batch is dropped, but a bad earlier one is reported"
    with Device = SimulatedDisk.new(100) {
  saved = checkpoint_at(0)
  for position in 0..3 { write(saved, position, batch_of([u8(position + 1)]), true) }
  Device.flip_bit(small.block_at(2), 900)
  expect scanned(saved) == [1, 2]
  Device.flip_bit(small.block_at(0), 900)
  expect scanned(saved) fails Problem.damaged(4)
}

fn freeing(block: u32) -> List<u8> {
  var records = List<u8>()
  put_free(edit records, block)
  records
}

// This leaves room in its second block.
fn two_blocks() -> Batch {
  var batch = Batch.new()
  patch = List.filled(3000, u8(0))
  for block in [u32(1), 2] { batch.add(Record { block, kind: :image, patch }) }
  batch
}

fn blocks_found(saved: Checkpoint) -> List<u32> {
  var blocks = List<u32>(), reader = Reader.new(small)
  _ = reader.scan(saved, (_, record) => blocks.push(record.block))
  blocks
}

test "batches that are added to a block are found, and so are those after it"
    with Device = SimulatedDisk.new(100) {
  start = each(0, 18, 19)
  saved = checkpoint_at(start)
  var open = write(saved, start, two_blocks(), true), expected: List<u32> = [1, 2]
  for block in 3..each(4, 5, 6) {
    open.extend(saved, freeing(u32(block)))
    expected.push(u32(block))
    expect blocks_found(saved) == expected
  }

  _ = open.close(saved)
  write(saved, start + 2, batch_of([9]), true)
  expect blocks_found(saved) == expected + [9]
}

test "damage to a batch is reported if a later one was added to its last block"
    with Device = SimulatedDisk.new(100) {
  saved = checkpoint_at(0)
  var open = write(saved, 0, two_blocks(), true)
  for block in 3..each(4, 5) { open.extend(saved, freeing(u32(block))) }
  Device.flip_bit(small.block_at(0), 900)
  expect blocks_found(saved) fails Problem.damaged(4)
}
