// What `check` finds, and that it changes nothing.

import ../device { Device }
import ../quickmount { Report }
import ../simulated { SimulatedDisk }
import ./disks
import ./teams
import ./volumes

with Device = teams.crashed_disk()

test "a check of a crashed disk finds nothing, writes nothing and leaves recovery as it was" {
  volume = quickmount.mount()
  (counts, progress) = (Device.counts, volume.progress())
  expect volume.check() == Report {}
  expect Device.counts.blocks_written == 0 and Device.counts.flushes == counts.flushes
  expect progress.waiting > 0 and volume.progress() == progress
}

test "a check finds whichever page is damaged" {
  _ = volumes.recovered()
  pages = disks.pages()
  expect pages.size == 61
  for block in pages {
    Device.flip_bit(block, 300)
    expect quickmount.mount().check().damaged == [block]
    Device.flip_bit(block, 300)
  }
}

test "a check reads each page once, and no contents" {
  volume = volumes.recovered()
  Device.restart()
  _ = volume.check()
  expect Device.counts.blocks_read == 61
}

test "a check finds a damaged page that's whole in memory, and leaves it there" {
  _ = volumes.recovered()
  names = disks.leaf_with("t0")
  var volume = quickmount.mount(each(3, 1000))
  expect volume.list("").size == 50
  Device.flip_bit(names, 300)
  expect volume.check() == Report { damaged: [names] }
  expect volume.list("").size == 50
}

test "pages that have yet to be committed aren't taken for damage" {
  var volume = quickmount.mount()
  for i in 0..100 { volume.make_folder("{i}{"x".repeat(250)}") }
  expect volume.check() == Report {}
}

test "a block that can't be read at all fails a check, and does no lasting harm" {
  volume = quickmount.mount()
  Device.read.answer_next(:failed)
  expect volume.check() fails :device_failed
  expect volume.check() == Report {}
}

test "a check is refused after a failed change" {
  var volume = quickmount.mount()
  volume.make_folder("a")
  Device.stop_after(0)
  expect volume.sync() fails :device_failed
  Device.restart()
  expect volume.check() fails :needs_mount
}
