// Helpers for any test's disk: to recover it, find its pages, damage them and check what's left.

import ../device { Device }
import ../files/node
import ../files/space
import ../journal/checkpoint
import ../journal/journal
import ../journal/page { Page }
import ../quickmount
import ../simulated { SimulatedDisk }
import ./model { Model }
import ./volumes

pub fn recovered(take disk: SimulatedDisk) -> SimulatedDisk {
  with Device = edit disk { _ = volumes.recovered() }
  disk.restart()
  disk
}

// Flips a bit that the checksum of any header, journal block or page covers.
pub fn with_damage(take disk: SimulatedDisk, block: Int) -> SimulatedDisk {
  disk.flip_bit(block, 300)
  disk
}

pub fn files_on(disk: SimulatedDisk) -> Model {
  with Device = copy disk { model.files_of(volumes.everything()) }
}

// These are the blocks of the device's first two pages.
pub fn summary() -> Int { checkpoint.load().0.layout.data_start() }
pub fn root() -> Int { summary() + 1 }

// Returns what a block holds, which may be no page at all.
pub fn page_at(block: Int) -> Page {
  var found = Page.new()
  expect Device.read(block, edit found.reset()) is :done
  found
}

// Changes a page in its own block, which has to be up to date.
pub fn rewrite(block: Int, change: fn(edit Page)) {
  var found = page_at(block)
  change(edit found)
  found.seal(u32(block))
  expect Device.write(block, found.bytes) is :done and Device.flush() is :done
}

// A node of the tree, with the names in it and the ids that its keys have.
pub data Node { block: Int, level: u8, names: List<Text>, owners: List<u64> }

// Returns the nodes that the device has, with the leaves in the order of their keys.
pub fn nodes() -> List<Node> {
  var log = journal.mount(1), found = List<Node>()
  var pending: List<u32> = [u32(root())]
  while pending.pop() is some(block) {
    bytes = log.view(block, each => each)
    cells = List.filled_by(node.count(bytes), i => node.cell(bytes, i))
    found.push(Node {
      block,
      level: node.level(bytes),
      names: cells.map(cell => cell.key.name.utf8_lossy()).filter(name => name != ""),
      owners: cells.map(cell => cell.key.owner),
    })

    if node.level(bytes) > 0 { pending.extend(cells.map(cell => cell.value.tag).reversed()) }
  }

  found
}

pub fn leaves() -> List<Node> { nodes().filter(each => each.level == 0) }

pub fn leaf_with(name: Str) -> Int {
  leaves().first_where(leaf => leaf.names.has(name))?.block else panic("no leaf has that name")
}

// Returns the block of every page that the device has.
pub fn pages() -> List<Int> {
  layout = checkpoint.load().0.layout
  fixed =
    List.filled_by(space.pool_start(layout) - layout.data_start(), i => layout.data_start() + i)
  fixed + nodes()[1..].map(each => each.block)
}

// Does `volumes.expect_whole_and_clear` on a copy of the disk, after a power cut.
pub fn expect_whole(disk: SimulatedDisk) {
  var after = copy disk
  after.cut_power(0)
  with Device = edit after {
    var volume = quickmount.mount()
    volumes.expect_whole_and_clear(edit volume)
  }
}
