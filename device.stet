// The disk that a volume lives on. A program provides it, as in `with Device = edit disk { … }`.

pub module

pub const block_size = 4096

// A disk of numbered blocks. Each buffer is a whole number of blocks.
//
// A power cut may lose any of the writes since the last flush, in any order, and may tear them. But
// each byte has to end up with a value that it has had since that flush.
pub port Device {
  block_count() readonly -> Size
  read(first: Size, edit into: [u8]) within forever -> done | failed
  write(first: Size, bytes: [u8]) keeps within forever -> done | failed

  // Returns `done` once every earlier write would survive a power cut.
  flush() keeps within forever -> done | failed
}
