// Calls the device, and fails unless it says that it's done.

import ../device { Device, block_size }
import ../problem { Problem }

// Whether a flush has followed each write so far. A claim sees only its own call's writes.
pub spec fn is_flushed() -> Bool {
  after write(_, _) returned _ { flush returned _ }
}

pub spec fn has_no_failure() -> Bool { write never failed and flush never failed }

pub fn read(first: Size, edit into: [u8]) {
  require into.size % block_size == 0
  claim succeeds == Device.read(first: first) returned :done

  if Device.read(first, edit into) is not :done { fail Problem.device_failed }
}

pub fn write(first: Size, bytes: [u8]) {
  require bytes.size % block_size == 0
  claim succeeds == Device.write(first, bytes) returned :done
  claim Device.write.calls.size == 1

  if Device.write(first, bytes) is not :done { fail Problem.device_failed }
}

pub fn flush() {
  claim succeeds == Device.flush returned :done

  if Device.flush() is not :done { fail Problem.device_failed }
}
