// A device that's an ordinary file.

pub module

import io
import system { Disk }
import ./device { Device, block_size }

// If a flush ever fails, the operating system may go on showing writes that it will never save, so
// restart the machine before you mount the image again.
pub type ImageFile {
  file: io.File,
  size: Size,

  // Says why the last call that failed did so.
  pub readonly last_error: io.Error? = none,
}

// Uses the whole blocks of a file that's open for writing, and locks it until the result is
// dropped. Fails with `busy` if another ImageFile has it, in this program or any other.
pub fn ImageFile.new(take file: io.File) -> ImageFile fails io.Error uses files {
  lock(file)
  size = file.size() / block_size
  ImageFile { file, size }
}

fn lock(file: io.File) {
  for mode in [system.Lock.exclusive, :shared] {
    match Disk.lock(file.handle, 0, block_size, mode) {
      :done | :failed(:unsupported) => return

      // A file that's only open for reading can't have the lock to itself, and needn't.
      :failed(reason) => if reason == :busy or mode == :shared { fail file.error(reason) }
    }
  }
}

pub ImageFile is Device {
  fn block_count(self) -> Size { @size }

  fn read(edit self, first: Size, edit into: [u8]) -> Device.read uses files.read {
    claim result is :done or @last_error is not none

    count = @file.read_at(first * block_size, edit into) catch error {
      @last_error = error
      return :failed
    }

    if count == into.size { return :done }

    // Another program has cut the file short.
    @last_error = @file.error(:changed)
    :failed
  }

  fn write(edit self, first: Size, bytes: [u8]) -> Device.write uses files {
    claim result is :done or @last_error is not none

    @file.write_at(first * block_size, bytes) catch error {
      @last_error = error
      return :failed
    }

    :done
  }

  fn flush(edit self) -> Device.flush uses files {
    claim result is :done or @last_error is not none

    @file.sync() catch error {
      @last_error = error
      return :failed
    }

    :done
  }
}
