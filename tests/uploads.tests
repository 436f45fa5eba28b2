// Whatever a team uploads, a repair never takes it for the volume's own records.

import ../device { Device, block_size }
import ../files/contents { Extent }
import ../files/names { Item }
import ../files/node { Cell }
import ../journal/page { Page }
import ../quickmount { Report }
import ../simulated { SimulatedDisk }
import ./disks
import ./earlier_versions
import ./teams
import ./volumes

with Device = half_empty()

// Makes a file, finishes recovery, and returns the first of the file's blocks.
fn upload(block_count: Int) -> u32 {
  var volume = quickmount.mount()
  bytes = List.filled(block_count * block_size, u8(0xab))
  volume.write(volume.create("upload"), 0, bytes)
  volume.sync()
  _ = volumes.recovered()
  for block in teams.bitmap..Device.block_count() {
    if disks.page_at(block).bytes == bytes[..block_size] { return u32(block) }
  }

  panic("the upload isn't on the disk")
}

// Has the effect of an upload that foresaw where it would land.
fn forge(block: u32, cells: [Cell], level: u8 = 0) {
  var forged = Page.new()
  node.rebuild(edit forged, level, cells)
  forged.seal(block)
  expect Device.write(block, forged.bytes) is :done and Device.flush() is :done
}

// The teams' 50 folders and 2,000 files have had the ids up to this one.
const evil = Item { id: 2050, kind: :file }

fn claim_of(first: Int, end: Int, start: Size = 0) -> Cell {
  contents.extent_cell(evil.id, Extent {
    start,
    end: start + (end - first) * block_size,
    first: u32(first),
  })
}

// Returns a leaf's cells, with the leaf's block in place of the upload's.
fn mirror_of(leaf: Page, leaf_block: u32, uploaded: u32) -> List<Cell> {
  from leaf

  node.cells(leaf).map(cell => {
    is_upload = cell.key.offset > 0 and cell.value.tag == uploaded
    if is_upload {
      Cell { ..cell, value: node.Value { ..cell.value, tag: leaf_block } }
    } else {
      cell
    }
  })
}

// The teams' disk uses no block from here on.
const past_used_blocks = 2900

type Forgery = name | claims_a_leaf | claims_all | branch | malformed | mirror

fn forge_as(forgery: Forgery, block: u32) {
  last = u32(disks.leaves().last()?.block else panic("there's a leaf"))
  name = names.cell_of(0, "evil", evil)
  size = contents.size_cell(evil.id, 0)
  match forgery {
    :name => forge(block, [name, size])
    :claims_a_leaf => forge(block, [name, size, claim_of(last, last + 1)])
    :claims_all => forge(block, [
      name,
      size,
      claim_of(teams.bitmap + 1, block),
      claim_of(block + 1, past_used_blocks, 1 << 40),
    ])
    :branch => forge(block, [Cell { ..name, value: node.Value { number: 0, tag: last } }], 1)
    :malformed => {
      odd = node.Value { number: u64.max_value(), tag: u32.max_value() }
      forge(block, [Cell { ..claim_of(0, 1), value: odd }, Cell { ..name, value: odd }])
    }
    :mirror => forge(block, mirror_of(disks.page_at(last), last, block))
  }
}

// The teams' disk without its first 1,000 files, whose freed pages still have their checksums.
fn half_empty() -> SimulatedDisk {
  var disk = disks.recovered(teams.crashed_disk())
  with Device = edit disk {
    var volume = quickmount.mount()
    for file in 0..1000 { volume.remove(teams.path_of(file)) }
    volume.sync()
  }

  disk
}

fn repaired_after(damaged: [Int]) -> Report {
  for block in damaged {
    var bytes = disks.page_at(block).bytes
    bytes[37] ^= 0x10
    expect Device.write(block, bytes) is :done
  }

  var volume = quickmount.mount()
  volumes.repaired(edit volume)
}

test "when the root is lost, a forged page adds nothing and hides nothing" {
  (forgery, has_stamps) = (each(Forgery.all), each(true, false))
  if not has_stamps { earlier_versions.make_summary_before_stamps() }
  forge_as(forgery, upload(1))
  before = volumes.everything()
  expect before.size == 50 + 1000 + 1
  report = repaired_after([teams.root])
  if has_stamps or forgery != :mirror {
    expect report == Report { damaged: [teams.root] } and volumes.everything() == before
  } else {
    // Either of the two could be the upload, so both go.
    expect report.lost.has("/upload") and volumes.everything().size > 950
    expect volumes.everything().all((path, kept) => before.get(path) == kept)
  }
}

test "a forged page isn't believed when the bitmap or the leaf that has it is lost too" {
  (forgery, has_stamps) = (each(Forgery.all), each(true, false))
  if not has_stamps { earlier_versions.make_summary_before_stamps() }
  forge_as(forgery, upload(1))
  before = volumes.everything()
  last = disks.leaves().last()?.block else panic("there's a leaf")

  // Without stamps, a mirror of a lost leaf can't be told from a leaf. README.md has that limit.
  other = if has_stamps or forgery != :mirror { each(last, teams.bitmap) } else { teams.bitmap }
  _ = repaired_after([teams.root, other])
  expect volumes.everything().all((path, kept) => before.get(path) == kept)
  if has_stamps and other == last { expect volumes.everything().size > 950 }
}

test "a forged page isn't believed when nothing is left of the leaf that has it, or of the root" {
  forge_as(:mirror, upload(1))
  before = volumes.everything()
  last = disks.leaves().last()?.block else panic("there's a leaf")
  for block in [last, teams.root].first_items(each(1, 2)) {
    expect Device.write(block, page.zeros) is :done
  }

  expect repaired_after([teams.root] + [teams.summary].first_items(each(0, 1))).lost.has("/upload")
  expect volumes.everything().all((path, kept) => before.get(path) == kept)
    and volumes.everything().size > 950
}

test "stamps tell a forged page when the summary is lost with the root" {
  if each(false, true) {
    _ = volumes.recovered()
    _ = repaired_after([teams.bitmap])
  }

  forge_as(:mirror, upload(1))
  before = volumes.everything()
  expect repaired_after([teams.summary, teams.root])
    == Report { damaged: [teams.summary, teams.root] }
  expect volumes.everything() == before
}

test "stamps tell a forged page after a repair of the summary, the bitmap or the root" {
  first = each(teams.summary, teams.bitmap, teams.root)
  _ = volumes.recovered()
  expect repaired_after([first]).damaged == [first]
  forge_as(:mirror, upload(1))
  expect repaired_after([teams.root]) == Report { damaged: [teams.root] }
}

test "a repair finds nodes from before stamps, and one whose stamp has a bit flipped" {
  _ = volumes.recovered()
  leaf = disks.leaves()[3].block
  if each(true, false) {
    for bit in 0..32 { Device.flip_bit(leaf, 8 * (page.body_size + 4) + bit) }
    earlier_versions.make_summary_before_stamps()
    _ = upload(1)
  } else {
    Device.flip_bit(leaf, 8 * (page.body_size + 4))
  }

  expect repaired_after([teams.root]) == Report { damaged: [teams.root] }
}

test "forged pages don't pass for the leaves of a root that was the only one"
    with Device = SimulatedDisk.new(teams.shape.block_count) {
  quickmount.format()
  (count, has_stamps, is_wiped) =
    each((2, true, true), (2, true, false), (2, false, false), (1, false, true))

  first = upload(count)
  if not has_stamps { earlier_versions.make_summary_before_stamps() }
  forge(first, [names.cell_of(0, "evil", Item { id: 1, kind: :folder })])
  if count > 1 {
    forge(first + 1, [names.cell_of(1, "more", Item { id: 2, kind: :folder })])
  }

  if is_wiped { expect Device.write(teams.root, page.zeros) is :done }
  expect repaired_after([teams.root]) == Report { damaged: [teams.root], incomplete: ["/"] }
  var volume = quickmount.mount()
  expect volume.list("").is_empty()
  volumes.expect_whole_and_clear(edit volume)
}
