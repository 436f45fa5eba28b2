// A file's id means nothing on another volume, and a crash can pass it on to a new file. So a
// handle names its mount too, and only that mount can get the id out of it.

import clock
import ../problem { Problem }

pub type File { mount: Int, id: u64 }

pub type Handles { mount: Int }

// Nothing on the disk could tell mounts apart, as a mount writes nothing and a disk can be copied.
pub fn Handles.new() -> Handles { Handles { mount: clock.random_id(Int.max_value()) } }

pub fn Handles.give(self, id: u64) -> File { File { mount: @mount, id } }

pub fn Handles.id_of(self, file: File) -> u64 {
  claim every id: u64 {
    if file == @give(id) { succeeds and result == id }
  }

  claim if succeeds { file == @give(result) }

  if file.mount != @mount { fail Problem.stale }
  file.id
}
