// A `remove_all` that a crash undid has left its marks, and they mustn't cost a repair anything.

import ../device { Device }
import ../journal/layout { Layout }
import ../quickmount { Volume }
import ../simulated { SimulatedDisk }
import ./contest
import ./disks
import ./model { Model }
import ./volumes

const shape = Layout { block_count: 3000, journal_blocks: 130 }
const summary = shape.data_start()

// The folders a and b have 6,000 files each, whose records share leaves.
fn two_folders() -> SimulatedDisk {
  var disk = SimulatedDisk.new(shape.block_count)
  with Device = edit disk {
    quickmount.format(shape.journal_blocks)
    var volume = quickmount.mount()
    for path in ["a", "b"] { volume.make_folder(path) }
    for i in 0..20 { volume.make_folder("a/d{i}") }
    for i in 0..12_000 {
      file = volume.create(if i % 2 == 0 { "b/s{i}" } else { "a/d{i % 40 / 2}/s{i}" })
      if i % 10 == 1 { volume.write(file, 0, contest.contents_of(i)) }
    }

    volume.sync()
  }

  disk
}

// Cuts the power in the removal of "a": at the last write or flush that leaves it whole, and at the
// first that leaves it gone. Then recovery finishes on both.
fn around_removal(before: SimulatedDisk) -> (SimulatedDisk, SimulatedDisk) {
  var whole = copy before
  for steps in 0..5000 {
    var disk = copy before, volume = with Device = edit disk { quickmount.mount() }
    disk.stop_after(steps)
    with Device = edit disk {
      {
        volume.remove_all("a")
        volume.sync()
      } catch :device_failed {}
    }

    disk.cut_power(0)
    is_gone = with Device = edit disk {
      volume = quickmount.mount()
      not volume.list("").any(entry => entry.name == "a")
    }

    if is_gone { return (disks.recovered(whole), disks.recovered(disk)) }
    whole = disk
  }

  panic("the folder never went")
}

fn damage_summary_and_name(edit disk: SimulatedDisk, name: Str) {
  disk.flip_bit(with Device = copy disk { disks.leaf_with(name) }, 300)
  disk.flip_bit(summary, 300)
}

fn files_kept_without_summary_and_name(take disk: SimulatedDisk, name: Str) -> Model {
  damage_summary_and_name(edit disk, name)
  with Device = edit disk {
    var volume = quickmount.mount()
    volumes.repaired(edit volume)
    model.files_of(model.dump(edit volume))
  }
}

test "losing the summary and the folder's name costs none of its files" {
  set_time_limit(120s)
  disk = around_removal(two_folders()).0
  files = files_kept_without_summary_and_name(disk, "a")
  expect files.size == 12_000 and files.any((path, _) => path.starts_with("/lost+found/"))
}

// Opens and reads a file of "a", and then pushes all that it took out of the cache.
fn with_handle() -> (Volume, quickmount.File) {
  var volume = quickmount.mount(2)
  file = volume.open("a/d10/s6021")
  for i in 0..12_000 by 100 { _ = volume.read_all(volume.open("b/s{i}")) }
  (volume, file)
}

test "nor does it cost a file that has a handle" {
  set_time_limit(120s)
  var disk = around_removal(two_folders()).0
  var (volume, file) = with Device = edit disk { with_handle() }
  damage_summary_and_name(edit disk, "a")
  with Device = edit disk {
    expect volume.read_all(file) == contest.contents_of(6021)
    volume.repair()
    expect volume.read_all(file) == contest.contents_of(6021)
  }
}

test "a file that was moved out of the folder is kept, once the rest have been removed" {
  set_time_limit(120s)
  var disk = around_removal(two_folders()).0
  with Device = edit disk {
    var volume = quickmount.mount()
    volume.rename("a/d10/s6021", "kept")
    volume.remove_all("a")
    volume.sync()
  }

  disk = disks.recovered(disk)
  files = files_kept_without_summary_and_name(disk, "kept")
  expect files.size == 6001 and files.any((path, found) => {
    path.starts_with("/lost+found/")
      and found is :file(bytes)
      and bytes == contest.contents_of(6021)
  })
}

test "if the crash came just after the folder went, none of its files comes back" {
  set_time_limit(120s)
  disk = around_removal(two_folders()).1
  files = files_kept_without_summary_and_name(disk, "b")
  expect files.size == 6000 and files.all((_, found) => found is :file([]))
}
