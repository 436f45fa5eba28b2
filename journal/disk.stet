// Calls the device, and fails unless it says that it's done.

import ../device { Device, block_size }
import ../problem { Problem }

pub fn read(first: Size, edit into: [u8]) {
  require into.size % block_size == 0

  if Device.read(first, edit into) is not :done { fail Problem.device_failed }
}

pub fn write(first: Size, bytes: [u8]) {
  require bytes.size % block_size == 0

  if Device.write(first, bytes) is not :done { fail Problem.device_failed }
}

pub fn flush() {
  if Device.flush() is not :done { fail Problem.device_failed }
}
