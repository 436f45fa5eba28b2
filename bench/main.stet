// Times a volume of a million files on a 32 GiB disk in memory, and counts the reads after a crash.
// An argument gives another number of files.
import random
import ../device { Device, block_size }
import ../quickmount { Volume }
import ../simulated { SimulatedDisk }

const folders = 1000
const chunk_size = 1 << 20

fn path_of(file: Int) -> Text { "team{file % folders}/submission{file}.cpp" }

fn timed(label: Str, count: Int, work: fn(Int) fails quickmount.Problem) {
  start = Clock.monotonic()
  for i in 0..count { work(i) }
  elapsed = Clock.monotonic() - start
  each = elapsed.float_seconds() * 1e6 / F64(count)
  Console.print("{label.pad_end(36)} {count} in {elapsed}, {each.to_fixed(2)} us each")
}

fn fill(edit volume: Volume, files: Int) {
  var rng = random.new(1), chunk = rng.bytes(chunk_size)
  for folder in 0..folders { volume.make_folder("team{folder}") }
  timed("create", files, i => { _ = volume.create(path_of(i)) })
  timed("open at random", files, _ => { _ = volume.open(path_of(rng.below(files))) })

  large = volume.create("large")
  timed("write 1 MiB", files / 4000, i => volume.write(large, i * chunk_size, chunk))
  timed("read 1 MiB", files / 4000, i => { _ = volume.read(large, i * chunk_size, edit chunk) })
  timed("open, write 4 KiB and sync", files / 5, _ => {
    volume.write(volume.open(path_of(rng.below(files))), 0, chunk[..block_size])
    volume.sync()
  })
}

fn main() {
  files = match Env.args() {
    [] => 1_000_000
    [count] if count.to_int() is some(n) and n >= 4000 => n
    else => panic("the only argument is a number of files, of at least 4000")
  }

  var disk = SimulatedDisk.new(1 << 23)
  with Device = edit disk {
    quickmount.format()
    var volume = quickmount.mount()
    fill(edit volume, files)
  }

  disk.cut_power(1)
  start = Clock.monotonic()
  var volume = with Device = edit disk { quickmount.mount() }
  Console.print("mount: {disk.counts.blocks_read} reads, {Clock.monotonic() - start}")
  _ = with Device = edit disk { volume.open(path_of(files / 2)) }
  Console.print("first open: {disk.counts.blocks_read} reads in all")
  with Device = edit disk {
    volume.write(volume.create("new"), 0, "accepted")
    volume.sync()
  }

  Console.print("first synced write: {disk.counts.blocks_read} reads in all")
  with Device = edit disk {
    while volume.recover().waiting > 0 {}
  }

  Console.print(
    "all {volume.progress().replayed} blocks replayed: {disk.counts.blocks_read} reads in all, {Clock.monotonic() - start}"
  )
  with Device = edit disk { timed("remove", files, i => volume.remove(path_of(i))) }
}
