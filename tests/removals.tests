// Helpers that stop a `remove_all` partway, when it takes more than one batch.

import ../device { Device }
import ../files/space
import ../quickmount { CachePages }
import ../simulated { SimulatedDisk }

// The removal of the folder `top`, which is in the root and has this many files.
pub data Removal { disk: SimulatedDisk, top: Text, file_count: Int, cache_pages: CachePages }

// Returns the disk as it is once the removal and a sync have taken this many writes and flushes.
pub fn Removal.stopped_after(self, steps: Size) -> SimulatedDisk {
  var disk = copy @disk, volume = with Device = edit disk { quickmount.mount(@cache_pages) }
  disk.stop_after(steps)
  with Device = edit disk {
    {
      count = volume.remove_all(@top)
      expect count == @file_count
      volume.sync()
    } catch :device_failed {
      expect volume.list("") fails :needs_mount
    }
  }

  disk
}

// What a power cut leaves on either side of the commit that takes the folder's name away.
pub data Crashes {
  undone: SimulatedDisk,     // Many marks have been committed, but the folder is whole.
  cut_short: SimulatedDisk,  // The folder is gone, and most of its records are left over.
}

pub fn Removal.crashes(self) -> Crashes {
  var undone = copy @disk
  for steps in 0..5000 {
    var disk = @stopped_after(steps)
    disk.cut_power(0)
    is_gone = with Device = copy disk {
      var volume = quickmount.mount()
      not volume.list("").any(entry => entry.name == @top)
    }

    expect has_leftovers(disk) == is_gone
    if is_gone { return Crashes { undone, cut_short: disk } }
    undone = disk
  }

  panic("the folder never went")
}

pub fn has_leftovers(disk: SimulatedDisk) -> Bool {
  with Device = copy disk {
    var pool = space.mount(1)
    pool.unfinished_removal() is not none
  }
}
