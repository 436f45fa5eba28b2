// Tries the largest device, and the largest call that the smallest journal has to take.
import ../device { Device, block_size }
import ../quickmount
import ../simulated { SimulatedDisk }

// Removing this file frees over a thousand pages at once, and changes several pages of the bitmap.
fn remove_scattered_file() {
  var disk = SimulatedDisk.new(200_000)
  free = with Device = edit disk {
    quickmount.format(134)
    var volume = quickmount.mount()
    before = volume.free_bytes()
    file = volume.create("scattered")
    for i in 0..150_000 { volume.write(file, 2 * i * block_size, "x") }
    volume.remove("scattered")
    volume.sync()
    before
  }

  disk.cut_power(0)
  with Device = edit disk {
    var volume = quickmount.mount()
    if not volume.list("").is_empty() or volume.free_bytes() != free { panic("space was lost") }
  }
}

fn use_largest_device() {
  with Device = SimulatedDisk.new((1 << 32) - 1) {
    quickmount.format(133_546)
    var volume = quickmount.mount()
    volume.write(volume.create("a"), 0, "kept")
    volume.sync()
    volume = quickmount.mount()
    if volume.read_all(volume.open("a")) != "kept".bytes { panic("the file was lost") }
  }
}

fn main() {
  remove_scattered_file()
  use_largest_device()
}
