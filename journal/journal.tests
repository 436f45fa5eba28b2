import random
import ../simulated { SimulatedDisk }

const small = Layout { block_count: 2000, journal_blocks: 24 }
const roomy = Layout { block_count: 2000, journal_blocks: 700 }
const first_block = 800

fn formatted(page_count: Int, shape: Layout = small) -> Journal {
  var journal = format(shape, 1000)
  for i in 0..page_count { journal.create(u32(first_block + i)) }
  journal.commit()
  journal
}

fn Journal.read(edit self, block: u32) -> List<u8> { @view(block, bytes => copy bytes) }

fn Journal.stamp(edit self, block: u32, at: Int, byte: u8) {
  @change(block).span(at, at + 1).fill(byte)
  @commit()
}

fn Journal.open_places(self) -> [Size; 2] {
  @open?.places(@saved) else panic("a batch has been committed")
}

// Commits a change that's too large to share a journal block.
fn Journal.paint(edit self, block: u32, at: Int, byte: u8) {
  @change(block).span(1000, 4000).fill(byte)
  @stamp(block, at, byte)
}

test "a mount replays nothing, and a read replays one chain" with Device = SimulatedDisk.new(2000) {
  var journal = formatted(2)
  for round in 0..2 * (long_chain - 1) { journal.paint(u32(first_block + round % 2), round, 1) }
  journal.release()
  Device.cut_power(0)

  journal = mount(1000)

  // With no batch to find, the window's first block and the spares are read twice.
  mount_reads = 2 * header_count + window_blocks + 1 + 2 * spare_count
  expect Device.counts.blocks_read == mount_reads
  expect journal.read(801)[..4] == [0, 1, 0, 1]
  expect Device.counts.blocks_read == mount_reads + 1 + (long_chain - 1)
  expect Device.counts.blocks_written == 0 and Device.block(801)[1] == 0
}

test "a page goes home when its chain is long, and a crash on the way loses nothing"
    with Device = SimulatedDisk.new(2000) {
  var journal = formatted(1)
  for round in 0..long_chain { journal.paint(800, round, 1) }
  expect Device.block(800)[long_chain - 1] == 1

  Device.stop_after(each(0..5))
  journal.stamp(800, 9, 1) catch :device_failed {}
  is_committed = not Device.has_stopped
  Device.cut_power(each(0..12))
  bytes = mount(1000).read(800)
  expect bytes[..long_chain].all(byte => byte == 1) and (bytes[9] == 1 or not is_committed)
}

test "a chain that crashes keep from being dropped starts again when it's full"
    with Device = SimulatedDisk.new(2000) {
  var journal = formatted(1)
  for round in 0..=index.max_chain {
    journal.stamp(800, round, 1)
    Device.cut_power(round)
    journal = mount(1000)
    expect journal.entries.chain_size(800) == round % index.max_chain + 1
  }

  expect journal.read(800)[..=index.max_chain].all(byte => byte == 1)
}

test "a damaged page is reported, and the others still read" with Device = SimulatedDisk.new(2000) {
  var journal = formatted(2)
  journal.stamp(800, 0, 1)
  Device.flip_bit(800, 5000)
  journal = mount(1000)
  expect journal.read(800) fails Problem.damaged(800)
  expect journal.read(801)[0] == 0
}

test "formatting again leaves nothing of the old journal" with Device = SimulatedDisk.new(2000) {
  var journal = formatted(1)
  journal.stamp(800, 0, 1)
  _ = formatted(1)
  journal = mount(1000)
  expect journal.read(800)[0] == 0
}

test "what a mount has shown survives a power cut" with Device = SimulatedDisk.new(2000) {
  var journal = formatted(1)
  Device.stop_after(1)
  expect journal.stamp(800, 0, 1) fails :device_failed
  Device.restart()
  for seed in [each(0..12), 0] {
    journal = mount(1000)
    expect journal.read(800)[0] == 1
    Device.cut_power(seed)
  }
}

test "small batches share a block, and damage to it loses none of them"
    with Device = SimulatedDisk.new(2000) {
  count = each(1..6)
  var journal = formatted(1)
  for round in 1..=count { journal.stamp(800, 0, u8(round)) }
  expect journal.head == 1

  Device.flip_bit(small.block_at(each(0..small.journal_blocks)), each(0, 300, 30_000))
  journal = mount(1000)
  expect journal.read(800)[0] == u8(count)
}

test "if the last batch is damaged after its page has gone home, the page still has its change"
    with Device = SimulatedDisk.new(2000) {
  var journal = formatted(1)
  for round in 0..long_chain { journal.paint(800, 8 * round, 1) }
  Device.flip_bit(small.block_at(long_chain - 1), 300)
  expect mount(1000).read(800)[8 * (long_chain - 1)] == 1
}

test "a batch that's only in the spares is safe before the next block takes one of them"
    with Device = SimulatedDisk.new(2000) {
  var journal = formatted(2)
  journal.paint(800, 0, 1)
  journal.stamp(800, 0, 2)
  Device.stop_after(each(0..6))
  journal.paint(801, 0, 1) catch :device_failed {}
  Device.cut_power(each(0..40))
  expect mount(1000).read(800)[0] == 2
}

test "whichever kind of commit a crash tears, damage to one block can't silently undo the one before" {
  var disk = SimulatedDisk.new(2000), journal = with Device = edit disk { formatted(3) }
  count = each(1..5)
  with Device = edit disk {
    journal.paint(800, 0, 1)
    for round in 2..=count { journal.stamp(800, 0, u8(round)) }
  }

  // The next batch is added to the last block, or takes one new block, or two.
  var torn = copy disk
  torn.stop_after(each(0..6))
  with Device = edit torn {
    for i in 1..=each(0..3) {
      journal.change(u32(first_block + i)).span(1000, 4000).fill(1)
    }

    journal.stamp(801, 0, 1) catch :device_failed {}
  }

  for seed in 0..40 {
    var crashed = copy torn
    crashed.cut_power(seed)
    for position in 0..small.journal_blocks {
      with Device = copy crashed {
        Device.flip_bit(small.block_at(position), 300)
        found = mount(1000).read(800)[0] catch :damaged(_) { continue }
        expect found == u8(count)
      }
    }
  }
}

test "a torn batch that a mount didn't find isn't completed by a later torn write"
    with Device = SimulatedDisk.new(2000) {
  var journal = formatted(1)
  journal.stamp(800, 0, 1)

  // Only the last sector of each copy is missing, and the next batch would have the same zeros.
  for place in journal.open_places() { Device.flip_bit(place, 32_000) }
  journal = mount(1000)
  expect journal.read(800)[0] == 0
  Device.stop_after(each(1..8))
  journal.stamp(800, 0, 2) catch :device_failed {}
  Device.cut_power(each(0..40))
  expect mount(1000).read(800)[0] != 1
}

test "a torn version isn't completed as the one before it is brought back from the spares"
    with Device = SimulatedDisk.new(2000) {
  var journal = formatted(1)
  for round in 1..=3 { journal.stamp(800, 0, u8(round)) }

  // The third version overwrote a spare that the second didn't use, and the block's own place.
  for place in journal.open_places() { Device.flip_bit(place, 32_000) }
  journal = mount(1000)
  expect journal.read(800)[0] == 2
  Device.stop_after(each(1..10))
  journal.stamp(800, 0, 4) catch :device_failed {}
  Device.cut_power(each(0..40))
  expect mount(1000).read(800)[0] is 2 | 4
}

test "once anything depends on a batch that a crash left in one place, that can't silently undo it"
    with Device = SimulatedDisk.new(2000) {
  var journal = formatted(2)
  count = each(1..4)
  for round in 1..count { journal.stamp(800, 0, u8(round)) }
  Device.stop_after(1)
  expect journal.stamp(800, 0, u8(count)) fails :device_failed
  Device.restart()

  journal = mount(1000)
  expect journal.read(800)[0] == u8(count)
  match each(0..3) {
    0 => journal.commit()
    1 => journal.write_contents(802, List.filled(block_size, u8(7)))
    else => journal.recover(1)
  }

  Device.cut_power(each(0..4))
  Device.flip_bit(small.block_at(each(0..small.journal_blocks)), 300)
  found = mount(1000).read(800)[0] catch :damaged(_) { return }
  expect found == u8(count)
}

test "a commit with nothing to do writes nothing, even just after a mount"
    with Device = SimulatedDisk.new(2000) {
  var journal = formatted(22)

  // The larger batch leaves less room than another would need.
  if each(false, true) {
    for i in 0..22 { journal.change(u32(first_block + i)).span(0, 4000).fill(1) }
    journal.commit()
  } else {
    for round in 0..each(0..4) { journal.stamp(800, 0, u8(round)) }
  }

  journal = mount(1000)
  Device.restart()
  journal.commit()
  expect Device.counts.blocks_written == 0 and Device.counts.flushes == 0
}

test "a batch that a checkpoint commits leaves the spares to the one before it, however full the ring"
    with Device = SimulatedDisk.new(2000) {
  var journal = formatted(22)
  for round in 1..=each(1, 2) { journal.paint(800, 8 * round, 1) }
  journal.stamp(800, 0, 7)
  for i in 1..=each(15..22) { journal.change(u32(first_block + i)).span(0, 4000).fill(1) }
  Device.stop_after(each(0..8))
  journal.commit() catch :device_failed {}
  Device.cut_power(each(0..4))
  Device.flip_bit(small.block_at(each(0, 1)), 300)
  found = mount(1000).read(800)[0] catch :damaged(_) { return }
  expect found == 7
}

// Returns the journal as it's mounted after a crash, with one change outstanding for each page.
fn crashed(page_count: Int) -> Journal {
  var journal = formatted(page_count, roomy)
  for i in 0..page_count { journal.change(u32(first_block + i)).span(0, 1).fill(1) }
  journal.commit()
  mount(1000)
}

test "recovery skips a freed page, and then releases the journal"
    with Device = SimulatedDisk.new(2000) {
  var journal = crashed(3)
  journal.free(801)
  journal.commit()
  journal.recover(1)
  expect journal.progress() == Progress { waiting: 1, replayed: 1, skipped: 1 }
  expect journal.saved.tail == 0

  journal.recover(5)
  expect [800, 801, 802].map(block => Device.block(block)[0]) == [1, 0, 1]
  expect journal.saved.tail == journal.head and mount(1000).progress().waiting == 0
}

test "a second crash doesn't send recovery back to its start"
    with Device = SimulatedDisk.new(2000) {
  var journal = crashed(600)
  if each(false, true) {
    for i in 0..600 { Device.flip_bit(first_block + i, 5000) }
  }

  for _ in 0..30 { journal.recover(10) }
  Device.cut_power(0)
  expect mount(1000).progress().waiting == 340
}

test "a chain that only the saved index has isn't replayed onto contents"
    with Device = SimulatedDisk.new(2000) {
  // The larger count is too many frees to list in the journal.
  count = each(1, ring.frees_per_block + 1)
  var journal = crashed(count + 2)
  journal.release()
  journal.recover(count)
  done =
    List.filled_by(count + 2, i => u32(first_block + i)).filter(b => not journal.backlog.has(b))
  for block in done { journal.free(block) }
  journal.commit()
  contents = List.filled(block_size, u8(7))
  for block in done { journal.write_contents(block, contents) }
  journal.commit()
  Device.cut_power(0)

  journal = mount(1000)
  journal.recover(1000)
  expect done.size == count and done.all(block => Device.block(block) == contents)
}

test "a freed page's chain ends with its batch, even if that frees more than a block can list"
    with Device = SimulatedDisk.new(2000) {
  count = each(ring.frees_per_block, ring.frees_per_block + 1)
  var journal = crashed(count + 1)
  freed = List.filled_by(count, i => u32(first_block + 1 + i))
  for block in freed { journal.free(block) }
  if each(false, true) { journal.change(800).span(0, 1).fill(2) }
  journal.commit()
  expect journal.entries.chains.keys() == [800]

  contents = List.filled(block_size, u8(7))
  for block in freed { journal.write_contents(block, contents) }
  journal.commit()
  Device.cut_power(0)

  journal = mount(1000)
  expect journal.progress().waiting == 1
  journal.recover(1000)
  expect freed.all(block => Device.block(block) == contents)
}

test "once anything depends on a checkpoint that a crash cut short, either header can be damaged"
    with Device = SimulatedDisk.new(2000) {
  // A checkpoint commits this batch, and stops with just one of its headers on the disk.
  var journal = crashed(ring.frees_per_block + 2)
  journal.save()
  journal.change(800).span(0, 1).fill(2)
  for i in 0..=ring.frees_per_block { journal.free(u32(801 + i)) }
  Device.stop_after(4)
  expect journal.commit() fails :device_failed
  Device.restart()

  journal = mount(1000)
  expect journal.read(800)[0] == 2
  match each(0..3) {
    0 => journal.commit()
    1 => journal.write_contents(801, List.filled(block_size, u8(7)))
    else => journal.recover(1)
  }

  Device.cut_power(each(0..4))
  Device.flip_bit(each(0, 1), 200)
  expect mount(1000).read(800)[0] == 2
}

test "a damaged header is replaced by the next commit, so that the other can be damaged too"
    with Device = SimulatedDisk.new(2000) {
  var journal = crashed(1)
  first = each(0, 1)
  for header in [first, 1 - first, first] {
    Device.flip_bit(header, 200)
    journal = mount(1000)
    expect journal.read(800)[0] == 1
    journal.commit()
  }
}

test "a write to a full journal replays only its oldest chains"
    with Device = SimulatedDisk.new(2000) {
  var journal = formatted(25)
  for i in 0..small.journal_blocks - reserved_blocks { journal.paint(u32(first_block + i), 0, 1) }
  journal = mount(1000)
  journal.stamp(824, 0, 1)
  expect journal.progress() == Progress { waiting: 16, replayed: 4, skipped: 0 }
}

// What each block in use should hold.
type Holding = page(List<u8>) | contents(u8)
type Model = Map<u32, Holding>

// Changes, frees or reuses some of 20 blocks, each at most once.
fn change_some(edit journal: Journal, edit model: Model, edit rng: random.Rng) {
  blocks = List.filled_by(20, i => u32(first_block + i))
  for block in rng.sample(blocks, [1, 2, 3, 20][rng.below(4)]) {
    byte = u8(rng.below(256))
    match model.get(block) {
      none if rng.chance(0.5) => {
        model[block] = :contents(byte)
        journal.write_contents(block, List.filled(block_size, byte))
      }
      none => {
        model[block] = :page(List.filled(page.body_size, u8(0)))
        journal.create(block)
      }
      some(:contents(_)) => model.swap_remove(block)
      some(:page(_)) if rng.chance(0.06) => {
        model.swap_remove(block)
        journal.free(block)
      }
      some(:page(before)) => {
        start = rng.below(page.body_size)
        end = min(start + [5, 3000][rng.below(2)], page.body_size)
        var after = copy before
        after[start..end].fill(byte)
        model[block] = :page(after)
        journal.change(block).span(start, end).fill(byte)
      }
    }
  }

  // Like a file system's own records, this page says which batch is the latest.
  edit counter = journal.change(799)
  counter.store_le32(0, counter.bytes.load_le32(0) + 1)
}

fn expect_holds(edit journal: Journal, model: Model) {
  for block, holding in model {
    match holding {
      :page(bytes) => expect journal.read(block)[..page.body_size] == bytes
      :contents(byte) => {
        var bytes = copy page.zeros[..]
        disk.read(block, edit bytes)
        expect bytes == List.filled(block_size, byte)
      }
    }
  }
}

test "each batch is all there or all gone, through crash after crash" (seed: u32)
    with Device = SimulatedDisk.new(2000) {
  var rng = random.new(seed), journal = formatted(0), model = Model(), count = u32(0)
  journal.create(799)
  journal.commit()
  for _ in 0..12 {
    var next = copy model
    Device.stop_after(rng.below(70))
    while not Device.has_stopped {
      {
        change_some(edit journal, edit next, edit rng)
        journal.recover(rng.below(3))
        journal.commit()
        model = next
        count += 1
      } catch :device_failed {}
    }

    if rng.chance(0.8) { Device.cut_power(rng.below(1 << 30)) } else { Device.restart() }
    journal = mount([1, 1000][rng.below(2)])
    if journal.read(799).load_le32(0) == count + 1 {
      model = next
      count += 1
    }

    expect journal.read(799).load_le32(0) == count
    expect_holds(edit journal, model)
  }
}

// A page's bytes, and for each spot, the journal block that had the latest change to it.
data Tracked { bytes: List<u8>, writers: List<Position?> }

// Commits changes to a few spots of 8 pages, so that later ones often cover earlier ones.
fn change_tracked(edit journal: Journal, edit rng: random.Rng) -> List<Tracked> {
  var tracked =
    List.filled(8, Tracked { bytes: List.filled(page.body_size, 0), writers: List.filled(4, none) })
  for _ in 0..25 {
    i = rng.below(tracked.size)
    spot = rng.below(1 + i % 3)
    byte = u8(rng.below(256))
    journal.change(u32(first_block + i)).span(1000 * spot, 1000 * spot + 1000).fill(byte)
    journal.commit()
    tracked[i].bytes[1000 * spot..][..1000].fill(byte)

    // The last spot stands for the checksum.
    for each in [spot, 3] { tracked[i].writers[each] = journal.head - 1 }
  }

  tracked
}

fn Journal.try_read(edit self, block: u32) -> List<u8>? {
  some(@read(block)[..page.body_size]) catch :damaged(_) { none }
}

test "a page is given up only if it can't be rebuilt without the damaged block, and stays so" (
  seed: u32,
) with Device = SimulatedDisk.new(2000) {
  set_time_limit(120s)
  var rng = random.new(seed), journal = formatted(8)
  tracked = change_tracked(edit journal, edit rng)
  for block in [u32(798), 799] { journal.create(block) }
  journal.commit()
  journal.save()
  lost = rng.below(journal.head)
  Device.flip_bit(small.block_at(lost), rng.below(8 * block_size))

  journal = mount(1)
  before = List.filled_by(8, i => journal.try_read(u32(first_block + i)))
  for i, found in before {
    expect found == tracked[i].bytes or (found is none and tracked[i].writers.has(lost))
  }

  // It's either recovery or the need for space that gets to the damaged block.
  is_recovering = rng.chance(0.5)
  for steps in [rng.below(20), rng.below(100), rng.below(100), 10_000] {
    Device.stop_after(steps)
    {
      if is_recovering { journal.recover(100) }
      for round in 0..30 { journal.paint(u32(798 + round % 2), 0, 1) }
    } catch :device_failed {}

    Device.cut_power(rng.below(1 << 30))
    journal = mount(1)
    expect List.filled_by(8, i => journal.try_read(u32(first_block + i))) == before
  }

  expect journal.saved.tail > lost
}

test "a page that had gone home needs only the records after a damaged block"
    with Device = SimulatedDisk.new(2000) {
  var journal = formatted(1)
  if each(false, true) { journal.change(800).span(0, page.body_size).fill(9) }
  for round in 0..long_chain { journal.paint(800, 8 * (round / 2), u8(round + 1)) }
  expected = journal.read(800)
  journal.save()
  Device.flip_bit(small.block_at(each(0..long_chain - 1)), 300)

  journal = mount(1000)
  expect journal.read(800) == expected
  journal = mount(1000)
  journal.recover(1)
  expect journal.progress() == Progress { waiting: 0, replayed: 1, skipped: 0, damaged: 0 }
  expect mount(1000).read(800) == expected
}

test "a page that's in memory isn't given up, even if it's being changed when its space is needed"
    with Device = SimulatedDisk.new(2000) {
  count = small.journal_blocks - reserved_blocks
  var journal = formatted(count + 1)
  for i in 0..count { journal.paint(u32(first_block + i), 0, 1) }
  journal.save()
  journal = mount(1000)
  _ = journal.read(800)
  journal.reader = Reader.new(small)
  Device.flip_bit(each(small.block_at(0), 800), 300)

  if each(false, true) { journal.change(800).span(8, 9).fill(2) }
  expected = journal.read(800)[..page.body_size]
  journal.stamp(u32(first_block + count), 0, 1)
  expect journal.saved.tail > 0 and journal.progress().damaged == 0
  expect mount(1000).try_read(800) == expected
}

// ## Looking for damage

// Returns a page's first byte, and whether the page is damaged on the disk.
fn Journal.examined(self, block: u32) -> (u8?, Bool) {
  var examiner = Examiner.new(self)
  first = examiner.read(self, block).map(found => found.bytes[0])
  expect examiner.lost.has(block) == (first is none)
  (first, examiner.damaged.has(block))
}

test "a page is damaged but not lost if only memory has a journal block that it needs"
    with Device = SimulatedDisk.new(2000) {
  var journal = formatted(1)
  journal.paint(first_block, 0, 7)
  journal.save()
  place = small.block_at(journal.head - 1)
  journal = mount(1)
  unread = mount(1)
  _ = journal.read(first_block)
  journal.pages.remove(first_block)
  expect journal.examined(first_block) == (7, false)

  Device.flip_bit(place, 300)
  expect journal.examined(first_block) == (7, true)
  expect unread.examined(first_block) == (none, true)
}

test "a page that has just gone home is damaged if it needs the chain that it's about to lose"
    with Device = SimulatedDisk.new(2000) {
  var journal = formatted(1)
  for _ in 0..long_chain { journal.paint(first_block, 0, 7) }
  expect journal.homeward == [first_block]
  journal.pages.remove(first_block)
  Device.flip_bit(first_block, 0)
  expect journal.examined(first_block) == (7, true)
}
