// Removes folders from a contest of 200,000 submissions that has the smallest journal, and a folder
// that's 200,000 deep. An argument gives another number.
import ../device { Device }
import ../files/space
import ../quickmount { Report, Volume }
import ../simulated { SimulatedDisk }

const teams = 50
const block_count: u32 = 1 << 21

fn path_of(file: Int) -> Text { "/round/team{file % teams}/submission{file}.cpp" }

fn fresh() -> Volume {
  quickmount.format(space.min_journal_blocks(block_count))
  quickmount.mount()
}

fn remove_timed(edit volume: Volume, path: Str, file_count: Int) {
  start = Clock.monotonic()
  if volume.remove_all(path) != file_count { panic("the count is wrong") }
  volume.sync()
  Console.print("Removed {path}, with {file_count} files, in {Clock.monotonic() - start}")
}

fn expect_empty(edit volume: Volume, free: Size) {
  if not volume.list("").is_empty() { panic("the folder is still there") }
  if volume.free_bytes() != free { panic("space was lost") }
  if volume.check() != Report {} { panic("there's damage") }
}

// Every leaf of sizes has some of each team's files.
fn remove_from_contest(file_count: Int) {
  var disk = SimulatedDisk.new(block_count)
  free = with Device = edit disk {
    var volume = fresh()
    before = volume.free_bytes()
    volume.make_folder("round")
    for team in 0..teams { volume.make_folder("round/team{team}") }
    for file in 0..file_count { volume.write(volume.create(path_of(file)), 0, path_of(file)) }
    remove_timed(edit volume, "round/team0", file_count.ceil_div(teams))
    for file in 0..file_count {
      if file % teams == 0 { continue }
      if volume.read_all(volume.open(path_of(file))) != path_of(file).bytes {
        panic("a file changed")
      }
    }

    before
  }

  disk.restart()
  var whole = copy disk
  with Device = edit whole {
    var volume = quickmount.mount()
    remove_timed(edit volume, "round", file_count - file_count.ceil_div(teams))
    expect_empty(edit volume, free)
  }

  // The power fails when the folder has gone, and most of its records haven't.
  disk.stop_after(whole.counts.flushes)
  with Device = edit disk {
    var volume = quickmount.mount()
    _ = volume.remove_all("round") catch :device_failed { 0 }
  }

  if not disk.has_stopped { panic("the removal wasn't cut short") }
  disk.cut_power(0)
  var volume = with Device = edit disk { quickmount.mount() }
  with Device = edit disk {
    volume.write(volume.create("new"), 0, "accepted")
    volume.sync()
  }

  Console.print("After a crash, the first write is synced after {disk.counts.blocks_read} reads")
  if disk.counts.blocks_read > 500 { panic("the write waited for the leftovers") }
  with Device = edit disk {
    volume.remove("new")
    expect_empty(edit volume, free)
  }
}

fn remove_deep_folder(depth: Int) {
  with Device = SimulatedDisk.new(block_count) {
    var volume = fresh()
    free = volume.free_bytes()
    _ = volume.create("deep")
    for _ in 0..depth {
      volume.make_folder("next")
      volume.rename("deep", "next/d")
      volume.rename("next", "deep")
    }

    remove_timed(edit volume, "deep", 1)
    expect_empty(edit volume, free)
  }
}

fn main() {
  count = match Env.args() {
    [] => 200_000
    [given] if given.to_int() is some(n) and n >= 100_000 => n
    else => panic("the only argument is a number of files, of at least 100,000")
  }

  remove_from_contest(count)
  remove_deep_folder(count)
}
