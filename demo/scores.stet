// The README's example, which keeps a volume in an ordinary file.
import io
import ../quickmount
import ../device { Device }
import ../image_file { ImageFile }

fn main() {
  io.make_folders("contest")
  _lock = io.lock("contest/")  // A second run waits here for its turn.
  if not io.exists("contest/volume") {
    // It gets its name last, so that a crash can't leave half of a volume there.
    image = io.open_to_write("contest/new")
    image.resize(4 << 20)
    with Device = ImageFile.new(take image) { quickmount.format() }
    io.rename("contest/new", "contest/volume")
  }

  with Device = ImageFile.new(io.open_to_write("contest/volume")) {
    var volume = quickmount.mount()  // This is the same after a crash.

    file = volume.open("scores") catch :missing { volume.create("scores") }
    volume.write(file, volume.size(file), "team 7 solved B\n")
    volume.sync()  // Now it's safe.
    Console.print(volume.read_all(file).utf8_lossy())

    // A server would take one of these steps whenever it has no request to answer.
    while volume.recover().waiting > 0 {}
    lost = volume.progress().damaged
    if lost > 0 { Log.line("pages that recovery found damaged: {lost}") }
  }
}
