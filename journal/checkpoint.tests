import ../simulated { SimulatedDisk }

const small = Layout { block_count: 8000, journal_blocks: 100 }

// Gives each of the first `count` blocks a record at this position.
fn touch(edit entries: Index, count: Int, position: Position) {
  for block in 0..count {
    expect entries.add(u32(block), entries.next_kind(u32(block), position), position)
  }
}

fn loaded(edit drive: SimulatedDisk) -> (Checkpoint, Index) {
  with Device = edit drive { load() }
}

test "a crash at any point of two checkpoints leaves one of them whole" {
  count = each(10, 1500)  // The second is too many for a header.
  var drive = SimulatedDisk.new(small.block_count)
  var checkpoint = Checkpoint.new(small), entries = Index.new()
  with Device = edit drive { checkpoint.save(edit entries, 0) }

  // The second crash finds the headers as the first one left them.
  for round in 0..2 {
    (checkpoint, entries) = loaded(edit drive)
    before = copy entries.chains
    touch(edit entries, count, round)
    drive.stop_after(each(0..8))
    _ = with Device = edit drive {
      checkpoint.save(edit entries, round + 1)
    } catch :device_failed {}

    is_saved = not drive.has_stopped
    drive.cut_power(each(0..3))
    found = loaded(edit drive).1.chains
    expect found == entries.chains or (found == before and not is_saved)
  }
}

test "damage to one header loses nothing, and other damage is reported" {
  var drive = SimulatedDisk.new(small.block_count)
  expect loaded(edit drive) fails :not_formatted
  var checkpoint = Checkpoint.new(small), entries = Index.new()
  touch(edit entries, 1500, 0)
  with Device = edit drive { checkpoint.save(edit entries, 1) }

  header = each(0, 1)
  drive.flip_bit(header, 200)
  expect loaded(edit drive).1.chains == entries.chains
  drive.flip_bit(small.index_area(true), 9)
  expect loaded(edit drive) fails Problem.damaged(65)
  drive.flip_bit(1 - header, 200)
  expect loaded(edit drive) fails Problem.damaged(0)
}

test "the only current header isn't the first to be overwritten" {
  var drive = SimulatedDisk.new(small.block_count)
  var checkpoint = Checkpoint.new(small), entries = Index.new()
  with Device = edit drive { checkpoint.save(edit entries, 0) }

  // Each checkpoint stops before its second copy, and the last one's first copy is torn.
  last_head = each(2, 3)
  var headers = List<List<u8>>()
  for head in 1..=last_head {
    headers = [0, 1].map(slot => copy drive.block(slot))
    (checkpoint, entries) = loaded(edit drive)
    drive.stop_after(3)
    with Device = edit drive {
      expect checkpoint.save(edit entries, head) fails :device_failed
    }

    drive.restart()
  }

  drive.flip_bit(if drive.block(0) == headers[0] { 1 } else { 0 }, 200)
  expect loaded(edit drive).0.head == last_head - 1
}

test "a torn header that a mount passed over isn't completed by the next one's torn write" {
  var drive = SimulatedDisk.new(small.block_count)
  var checkpoint = Checkpoint.new(small), entries = Index.new()
  with Device = edit drive { checkpoint.save(edit entries, 0) }

  // Only the last sector of this header is missing, and the next one will have the same zeros.
  drive.stop_after(3)
  with Device = edit drive { expect checkpoint.save(edit entries, 1) fails :device_failed }
  drive.restart()
  drive.flip_bit(0, 32_000)
  (checkpoint, entries) = loaded(edit drive)
  expect checkpoint.head == 0

  drive.stop_after(each(1..5))
  _ = with Device = edit drive { checkpoint.save(edit entries, 2) } catch :device_failed {}
  drive.cut_power(each(0..40))
  expect loaded(edit drive).0.head != 1
}

test "no flipped bit makes a header pass for one of another format" {
  var drive = SimulatedDisk.new(small.block_count)
  var checkpoint = Checkpoint.new(small), entries = Index.new()
  with Device = edit drive { checkpoint.save(edit entries, 0) }
  var header = copy drive.block(0)
  header[..magic_size].copy_from(each(Format.all).magic)
  expect decode(header, 0) is not none

  bit = each(0..8 * magic_size)
  header[bit / 8] ^= u8(1 << (bit % 8))
  expect decode(header, 0) is none
}
