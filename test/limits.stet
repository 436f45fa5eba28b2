// Tries the largest device, and the largest call that the smallest journal has to take.
import ../device { Device, block_size }
import ../files/space
import ../journal/layout { Layout }
import ../quickmount { Report }
import ../simulated { SimulatedDisk }

// Removing this file frees over a thousand pages at once, and changes several pages of the bitmap.
fn remove_scattered_file() {
  var disk = SimulatedDisk.new(200_000)
  free = with Device = edit disk {
    quickmount.format(134)
    var volume = quickmount.mount()
    before = volume.free_bytes()
    file = volume.create("scattered")
    for i in 0..150_000 { volume.write(file, 2 * i * block_size, "x") }
    volume.remove("scattered")
    volume.sync()
    before
  }

  disk.cut_power(0)
  with Device = edit disk {
    var volume = quickmount.mount()
    if not volume.list("").is_empty() or volume.free_bytes() != free { panic("space was lost") }
  }
}

// This file's pages still have their chains when it's removed, and they're too many for a journal
// block to list. Then contents take their blocks.
fn reuse_scattered_pages() {
  var disk = SimulatedDisk.new(140_000)
  with Device = edit disk {
    quickmount.format(8000)
    var volume = quickmount.mount()
    file = volume.create("scattered")
    for i in 0..120_000 {
      volume.write(file, 2 * i * block_size, "\0")
      if i % 100 == 0 { volume.sync() }
    }

    volume.sync()
  }

  disk.cut_power(0)
  piece = List.filled(16 * block_size, u8(7))
  with Device = edit disk {
    var volume = quickmount.mount()
    volume.remove("scattered")
    file = volume.create("filler")
    while volume.free_bytes() > 3 * piece.size { volume.write(file, volume.size(file), piece) }
    volume.sync()
    if volume.progress().skipped < 800 { panic("too few of the freed pages had chains") }
  }

  disk.cut_power(0)
  with Device = edit disk {
    var volume = quickmount.mount(), found = copy piece
    volume.recover(1 << 20)
    file = volume.open("filler")
    if volume.size(file) < 120_000 * block_size { panic("the disk wasn't filled") }
    for at in 0..volume.size(file) by piece.size {
      if volume.read(file, at, edit found) != piece.size or found != piece {
        panic("an old change was replayed onto contents")
      }
    }
  }
}

fn use_largest_device() {
  shape = Layout { block_count: u32.max_value(), journal_blocks: 133_546 }
  var disk = SimulatedDisk.new(shape.block_count)
  with Device = edit disk {
    quickmount.format(shape.journal_blocks)
    var volume = quickmount.mount()
    volume.write(volume.create("a"), 0, "kept")
    volume.sync()
    volume = quickmount.mount()
    if volume.read_all(volume.open("a")) != "kept".bytes { panic("the file was lost") }
    while volume.recover().waiting > 0 {}
  }

  // These are the summary and the bitmap's last page.
  damaged: List<Int> = [shape.data_start(), space.pool_start(shape) - 1]
  for block in damaged { disk.flip_bit(block, 300) }
  with Device = edit disk {
    var volume = quickmount.mount()
    if volume.repair() != Report { damaged } or volume.check() != Report {} {
      panic("the repair went wrong")
    }

    if volume.read_all(volume.open("a")) != "kept".bytes { panic("the repair lost the file") }
  }
}

fn main() {
  remove_scattered_file()
  reuse_scattered_pages()
  use_largest_device()
}
