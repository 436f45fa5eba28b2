// Checks and repairs a contest of 200,000 submissions, whose tree has several levels of branches.
import ../device { Device }
import ../files/node
import ../journal/journal
import ../journal/layout { Layout }
import ../quickmount { Report, Volume }
import ../simulated { SimulatedDisk }

const file_count = 200_000
const teams = 2000
const shape = Layout { block_count: 1 << 18, journal_blocks: 1 << 13 }
const root = shape.data_start() + 1

fn path_of(file: Int) -> Text { "/team{file % teams}/submission{file}.cpp" }

fn crashed_disk() -> SimulatedDisk {
  var disk = SimulatedDisk.new(shape.block_count)
  with Device = edit disk {
    quickmount.format(shape.journal_blocks)
    var volume = quickmount.mount()
    for team in 0..teams { volume.make_folder("team{team}") }
    for file in 0..file_count {
      volume.write(volume.create(path_of(file)), 0, path_of(file))
      volume.sync()
    }
  }

  disk.cut_power(0)
  disk
}

// Returns the first node at each level, from the root down.
fn leftmost_nodes() -> List<Int> {
  var log = journal.mount(1), blocks: List<Int> = [root]
  var bytes = log.view(u32(root), each => each)
  while node.level(bytes) > 0 {
    child = node.cell(bytes, 0).value.tag
    blocks.push(child)
    bytes = log.view(child, each => each)
  }

  blocks
}

// Each file has the path that it was made with as its contents.
fn count_files(edit volume: Volume, folder: Str) -> Int {
  var count = 0
  for entry in volume.list(folder) {
    path = "{folder}/{entry.name}"
    if entry.kind == :folder {
      // allow(may-not-terminate): each call is a folder deeper.
      count += count_files(edit volume, path)
      continue
    }

    bytes = volume.read_all(volume.open(path))
    if not path.starts_with("/lost+found/") and bytes != path.bytes { panic("{path} is wrong") }
    count += 1
  }

  count
}

fn repair_after(clean: SimulatedDisk, block: Int) {
  var disk = copy clean
  disk.flip_bit(block, 300)
  with Device = edit disk {
    var volume = quickmount.mount()
    start = Clock.monotonic()
    report = volume.repair()
    Console.print("Repaired block {block} in {Clock.monotonic() - start}")
    if report.damaged != [block] or not report.lost.is_empty() { panic("the report is wrong") }
  }

  disk.cut_power(0)
  with Device = edit disk {
    var volume = quickmount.mount()
    if volume.check() != Report {} { panic("there's still damage") }
    if count_files(edit volume, "") != file_count { panic("a file was lost") }
  }
}

fn main() {
  var disk = crashed_disk()
  nodes = with Device = edit disk {
    var volume = quickmount.mount()
    start = Clock.monotonic()
    if volume.check() != Report {} { panic("a crash isn't damage") }
    took = Clock.monotonic() - start
    Console.print("Checked in {took}, with {volume.progress().waiting} pages waiting")
    if took >= 1s { panic("a check should take under a second") }

    while volume.recover().waiting > 0 {}
    leftmost_nodes()
  }

  if nodes.size < 3 { panic("no branch is under another") }
  for block in nodes + [root - 1, root + 1] { repair_after(disk, block) }
}
