part of ring

// Returns the record that `bytes` starts with, or none if it's malformed.
spec fn record_at(bytes: [u8]) -> Record? {
  opaque

  claim if result is some(record) { record_header_size + record.patch.size <= bytes.size }

  if bytes.size < record_header_size or bytes[4] > 3 { return none }
  end = record_header_size + Int(bytes[5]) + 256 * Int(bytes[6])
  if end > bytes.size { return none }
  block = Int(bytes[0]) + 256 * (Int(bytes[1]) + 256 * (Int(bytes[2]) + 256 * Int(bytes[3])))
  Record { block: u32(block), kind: Kind.all[bytes[4]], patch: bytes[record_header_size..end] }
}

spec fn header_of(block: u32, kind: Kind, size: Int) -> [u8] {
  require 0 <= size < 1 << 16

  [
    u8.wrap(block),
    u8.wrap(block >> 8),
    u8.wrap(block >> 16),
    u8.wrap(block >> 24),
    u8(Int(kind)),
    u8(size % 256),
    u8(size / 256),
  ]
}

proof fn adds_record(bytes: [u8], block: u32, kind: Kind, patch: [u8]) {
  require patch.size < 1 << 16
  claim if is_whole(bytes) {
    added(bytes, bytes + header_of(block, kind, patch.size) + patch)
      == Record { block, kind, patch }
  }

  more = header_of(block, kind, patch.size) + patch
  prove more[record_header_size..] == patch
}

// The records before a chain's start, and after its end, make no difference.
proof fn only_chain_counts(records: [Record], block: u32, first: Int, end: Int, upto: Int) {
  require 0 <= first < end <= upto <= records.size, records[first].block == block
  require records[first].kind != :next or every i in 0..first { records[i].block != block }
  require every i in end..upto { records[i].block != block }
  claim every at in 0..block_size {
    left_by(records[..upto], block, at) == left_by(records[first..end], block, at)
  }

  decreases upto

  if upto > end {
    only_chain_counts(records, block, first, end, upto - 1)
  } else {
    if end > first + 1 {
      only_chain_counts(records, block, first, end - 1, end - 1)
    } else if records[first].kind == :next {}
  }
}
