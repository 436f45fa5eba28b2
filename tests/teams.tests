// The disk of a contest with 50 teams and 2,000 submissions, and ways to find its pages.

import ../device { Device, block_size }
import ../files/node
import ../files/space
import ../journal/checkpoint
import ../journal/journal
import ../journal/layout { Layout }
import ../quickmount { Report, Volume }
import ../simulated { SimulatedDisk }
import ./model

pub const shape = Layout { block_count: 16_384, journal_blocks: 512 }
pub const file_count = 2000

pub const summary = shape.data_start()
pub const root = summary + 1
pub const bitmap = summary + 2

pub fn path_of(file: Int) -> Text { "/t{file % 50}/s{file}" }

pub fn contents_of(file: Int) -> List<u8> { "file {file.zero_pad(4)}.".repeat(300).into_bytes() }

pub fn crashed_disk() -> SimulatedDisk {
  var disk = SimulatedDisk.new(shape.block_count)
  with Device = edit disk {
    quickmount.format()
    var volume = quickmount.mount()
    for team in 0..50 { volume.make_folder("t{team}") }
    for file in 0..file_count {
      volume.write(volume.create(path_of(file)), 0, contents_of(file))
      volume.sync()
    }
  }

  disk.cut_power(0)
  disk
}

pub fn recovered(take disk: SimulatedDisk) -> SimulatedDisk {
  with Device = edit disk { _ = recovered_volume() }
  disk.restart()
  disk
}

pub fn recovered_volume() -> Volume {
  var volume = quickmount.mount()
  while volume.recover().waiting > 0 {}
  volume
}

pub fn with_damage(take disk: SimulatedDisk, block: Int) -> SimulatedDisk {
  disk.flip_bit(block, 300)
  disk
}

// A node of the tree, with the names in it and the ids that its keys have.
pub data Node { block: Int, level: u8, names: List<Text>, owners: List<u64> }

// Returns the nodes that the device has, with the leaves in the order of their keys.
pub fn nodes() -> List<Node> {
  var log = journal.mount(1), found = List<Node>()
  var pending: List<u32> = [u32(log.layout().data_start() + 1)]
  while pending.pop() is some(block) {
    bytes = log.view(block, each => each)
    cells = List.filled_by(node.count(bytes), i => node.cell(bytes, i))
    found.push(Node {
      block,
      level: node.level(bytes),
      names: cells.map(cell => cell.key.name.utf8_lossy()).filter(name => name != ""),
      owners: cells.map(cell => cell.key.owner),
    })

    if node.level(bytes) > 0 { pending.extend(cells.map(cell => cell.value.tag).reversed()) }
  }

  found
}

pub fn leaves() -> List<Node> { nodes().filter(each => each.level == 0) }

pub fn leaf_with(name: Str) -> Int {
  leaves().first_where(leaf => leaf.names.has(name))?.block else panic("no leaf has that name")
}

// Returns the block of every page that the device has.
pub fn pages() -> List<Int> {
  layout = checkpoint.load().0.layout
  fixed =
    List.filled_by(space.pool_start(layout) - layout.data_start(), i => layout.data_start() + i)
  fixed + nodes()[1..].map(each => each.block)
}

pub fn expect_every_file(edit volume: Volume) {
  for file in 0..file_count {
    expect volume.read_all(volume.open(path_of(file))) == contents_of(file)
  }
}

// Writes a block at a time until that's refused.
pub fn fill_up(edit volume: Volume) {
  file = volume.create("filler")
  for count in [64, 1] {
    piece = List.filled(count * block_size, u8(1))
    loop {
      volume.write(file, volume.size(file), piece) catch :no_space { break }
    }
  }

  volume.sync()
}

// Expects a check to find nothing, every folder and file to work, and no space to be lost. It goes
// by a copy of the device, after a power cut.
pub fn expect_whole(disk: SimulatedDisk) {
  var after = copy disk
  after.cut_power(0)
  with Device = edit after {
    var volume = quickmount.mount()
    expect_whole_and_clear(edit volume)
  }
}

// The same for a mounted volume, which is left empty.
pub fn expect_whole_and_clear(edit volume: Volume) {
  expect volume.check() == Report {}
  all = model.dump(edit volume)
  for folder in all.keys().filter(path => all[path] is :folder) + [""] {
    _ = volume.create("{folder}/another") catch :no_space { continue }
    volume.remove("{folder}/another")
  }

  for path in reverse all.keys().sorted() { volume.remove(path) }
  layout = checkpoint.load().0.layout
  expect volume.free_bytes() == (layout.block_count - space.pool_start(layout)) * block_size
}
