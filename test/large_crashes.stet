// Crashes a volume again and again at a size that the tests can't afford: thousands of leaves, an
// index too large for a header, and batches so long that the volume commits them by itself.
import random { Rng }
import ../device { Device }
import ../journal/layout { Layout }
import ../quickmount { Volume }
import ../simulated { SimulatedDisk }

const file_count = 20_000
const shape = Layout { block_count: 40_000, journal_blocks: 2500 }

// Each call that changes a file gets the next stamp. A rename puts it in the file's name, and a
// write appends it to the contents.
data Entry { name_stamp: Int = 0, contents: Text = "" }
data Change { stamp: Int, file: Int, is_rename: Bool }

fn path_of(file: Int, stamp: Int) -> Text { "{file.zero_pad(5)}{"x".repeat(230)}{stamp}" }

fn apply(edit entry: Entry, change: Change) {
  if change.is_rename {
    entry.name_stamp = change.stamp
  } else {
    entry.contents.add("{change.stamp} ")
  }
}

// What a crash may leave is `synced`, and then any first part of `since`.
type History { synced: List<Entry>, since: List<Change> = [], next_stamp: Int = 1 }

fn History.settle(edit self, last_stamp: Int) {
  for change in @since.take() {
    if change.stamp <= last_stamp { apply(edit @synced[change.file], change) }
  }
}

fn serve(edit history: History, edit rng: Rng) {
  var volume = quickmount.mount([50, 5000][rng.below(2)]), now = copy history.synced
  sync_chance = [0.0002, 0.01, 0.3][rng.below(3)]
  recover_chance = [0.0, 0.001][rng.below(2)]
  loop {
    change = Change {
      stamp: history.next_stamp,
      file: rng.below(file_count),
      is_rename: rng.chance(0.7),
    }

    history.next_stamp += 1
    history.since.push(change)
    edit entry = now[change.file]
    path = path_of(change.file, entry.name_stamp)
    if change.is_rename {
      volume.rename(path, path_of(change.file, change.stamp))
    } else {
      volume.write(volume.open(path), entry.contents.size, "{change.stamp} ")
    }

    apply(edit entry, change)
    if rng.chance(recover_chance) { volume.recover(100) }
    if rng.chance(sync_chance) {
      volume.sync()
      history.settle(change.stamp)
    }
  }
}

fn read_entries(edit volume: Volume) -> List<Entry> {
  volume.list("").map(each => Entry {
    name_stamp: each.name[235..].to_int() else panic("a name is garbled"),
    contents: volume.read_all(volume.open(each.name)).into_text() else panic("a file is garbled"),
  })
}

fn latest_stamp(entry: Entry) -> Int {
  max(entry.name_stamp, entry.contents.words().last().map(word => word.to_int() else 0) else 0)
}

fn check(crashed: SimulatedDisk, edit history: History) {
  with Device = copy crashed {
    var volume = quickmount.mount()
    found = read_entries(edit volume)
    history.settle(found.map(latest_stamp).max() else 0)
    if found != history.synced { panic("a crash left a state that the volume never had") }

    volume.recover(1 << 20)
    volume = quickmount.mount()
    if read_entries(edit volume) != found { panic("recovery changed an answer") }
  }
}

// Returns which files fail with `damaged`. The others have to be right.
fn damaged_files(edit volume: Volume, entries: [Entry]) -> List<Int> {
  var damaged = List<Int>()
  for file, entry in entries {
    bytes = volume.read_all(volume.open(path_of(file, entry.name_stamp))) catch :damaged(_) {
      damaged.push(file)
      continue
    }

    if bytes != entry.contents.bytes { panic("damage changed a file silently") }
  }

  damaged
}

// Damages a journal block, and returns how many pages recovery gives up.
fn recover_past(crashed: SimulatedDisk, block: Int, entries: [Entry]) -> Int {
  var disk = copy crashed
  disk.flip_bit(block, 300)
  with Device = edit disk {
    var volume = quickmount.mount() catch :damaged(_) { return 0 }
    before = damaged_files(edit volume, entries)
    volume = quickmount.mount()
    while volume.recover().waiting > 0 {}
    count = volume.progress().damaged
    if count == 0 and not before.is_empty() { panic("a loss wasn't counted") }

    volume = quickmount.mount()
    if damaged_files(edit volume, entries) != before { panic("recovery changed what's lost") }
    count
  }
}

fn main() {
  var disk = SimulatedDisk.new(shape.block_count), rng = random.new(1), most_reads = 0
  var history = History { synced: List.filled(file_count, Entry {}) }
  with Device = edit disk {
    quickmount.format(shape.journal_blocks)
    var volume = quickmount.mount()
    for file in 0..file_count { _ = volume.create(path_of(file, 0)) }
    volume.sync()
  }

  for round in 0..40 {
    disk.stop_after(rng.below([30, 6000, 6000][round % 3]))
    with Device = edit disk {
      serve(edit history, edit rng) catch :device_failed {}
    }

    disk.cut_power(round)
    check(disk, edit history)
    with Device = edit disk { _ = quickmount.mount() }
    most_reads = max(most_reads, disk.counts.blocks_read)
  }

  if most_reads <= 19 { panic("the index never outgrew its header") }

  var given_up = 0
  for block in shape.journal_start()..shape.data_start() by 100 {
    given_up += recover_past(disk, block, history.synced)
  }

  if given_up == 0 { panic("no damage was in a block that a page needed") }
}
