// A file's id means nothing on another volume, and a crash can pass it on to a new file. So a
// handle names its mount too, and only that mount can get the id out of it.

import clock
import ../problem { Problem }

pub type File { mount: Int, id: u64 }

pub type Handles { mount: Int }

// Nothing on the disk could tell mounts apart, as a mount writes nothing and a disk can be copied.
pub fn Handles.new() -> Handles { Handles { mount: clock.random_id(Int.max_value()) } }

pub fn Handles.give(self, id: u64) -> File { File { mount: @mount, id } }

pub fn Handles.id_of(self, file: File) -> u64 {
  claim every id: u64 {
    if file == @give(id) { succeeds and result == id }
  }

  claim if succeeds { file == @give(result) }

  if file.mount != @mount { fail Problem.stale }
  file.id
}

// Which files have been given handles on this mount, as far as a repair needs to know.
pub type Given {
  // No id up to this one may be used again, even if the summary is lost.
  pub readonly last: u64 = 0,

  // Has a bit for each file that has been opened, and is from an earlier mount. Only those can have
  // the mark of a removal that a crash undid.
  opened: Map<u64, u64> = Map(),
  first_created: u64 = u64.max_value(),
}

pub fn Given.new() -> Given { Given {} }

pub fn Given.note_created(edit self, id: u64) {
  @last = max(@last, id)
  @first_created = min(@first_created, id)
}

pub fn Given.note_opened(edit self, id: u64) {
  @last = max(@last, id)
  if id < @first_created { @opened.get_or_insert(id / 64, 0) |= u64(1) << (id % 64) }
}

pub fn Given.has_opened(self, id: u64) -> Bool {
  @opened.get(id / 64) is some(bits) and (bits >> (id % 64)) & 1 == 1
}
