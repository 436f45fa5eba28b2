import system { FakeDisk }
import ./quickmount

with Fs, Disk, FileInfo, FileControl = FakeDisk.new()

test "a volume in a file is there when the file is opened again" {
  file = io.open_to_write("volume.img")
  file.resize(200 * block_size + 5)
  with Device = ImageFile.new(take file) {
    quickmount.format()
    var volume = quickmount.mount()
    volume.write(volume.create("a"), 0, "kept")
    volume.sync()
  }

  Disk.restart(each(0..3))
  with Device = ImageFile.new(io.open_to_write("volume.img")) {
    var volume = quickmount.mount()
    expect volume.read_all(volume.open("a")) == "kept".bytes
  }
}

test "a file that can't be written is reported" {
  io.save("volume.img", List.filled(200 * block_size, u8(0)))
  var image = ImageFile.new(io.open("volume.img"))
  with Device = edit image { expect quickmount.format() fails :device_failed }
  expect image.last_error?.reason == :denied
}

test "a second program can't use an image and write over what the first one syncs" {
  file = io.open_to_write("volume.img")
  file.resize(200 * block_size)
  first = ImageFile.new(take file)
  expect ImageFile.new(io.open_to_write("volume.img")) fails io.Error { reason: :busy, .. }

  _ = take first
  expect ImageFile.new(io.open_to_write("volume.img")) succeeds
}

test "readers share an image with each other, and not with a writer" {
  io.save("volume.img", List.filled(200 * block_size, u8(0)))
  reader = ImageFile.new(io.open("volume.img"))
  expect ImageFile.new(io.open("volume.img")) succeeds
  expect ImageFile.new(io.open_to_write("volume.img")) fails io.Error { reason: :busy, .. }

  _ = take reader
  _writer = ImageFile.new(io.open_to_write("volume.img"))
  expect ImageFile.new(io.open("volume.img")) fails io.Error { reason: :busy, .. }
}

test "a read past the end of a file that's been cut short is reported, with its reason" {
  file = io.open_to_write("volume.img")
  file.resize(200 * block_size)
  var image = ImageFile.new(take file), bytes = List.filled(2 * block_size, u8(0))
  io.open_to_write("volume.img").resize(each(100, 101) * block_size)
  with Device = edit image { expect Device.read(100, edit bytes) is :failed }
  expect image.last_error?.reason == :changed
}

test "an image that was cut short isn't mounted" {
  file = io.open_to_write("volume.img")
  file.resize(200 * block_size)
  with Device = ImageFile.new(take file) { quickmount.format() }
  io.open_to_write("volume.img").resize(200 * block_size - 1)
  with Device = ImageFile.new(io.open_to_write("volume.img")) {
    expect quickmount.mount() fails :damaged(199)
  }
}
