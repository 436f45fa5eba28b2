part of ring

// Returns the record that `bytes` starts with, or none if it's malformed.
spec fn record_at(bytes: [u8]) -> Record? {
  opaque

  claim if result is some(record) { record_header_size + record.patch.size <= bytes.size }

  if bytes.size < record_header_size or bytes[4] > 3 { return none }
  end = record_header_size + Int(bytes[5]) + 256 * Int(bytes[6])
  if end > bytes.size { return none }
  block = Int(bytes[0]) + 256 * (Int(bytes[1]) + 256 * (Int(bytes[2]) + 256 * Int(bytes[3])))
  Record { block: u32(block), kind: Kind.all[bytes[4]], patch: bytes[record_header_size..end] }
}

// The records before a chain's start, and after its end, make no difference.
proof fn only_chain_counts(records: [Record], block: u32, first: Int, end: Int, upto: Int) {
  require 0 <= first < end <= upto <= records.size, records[first].block == block
  require records[first].kind != :next or every i in 0..first { records[i].block != block }
  require every i in end..upto { records[i].block != block }
  claim every at in 0..block_size {
    left_by(records[..upto], block, at) == left_by(records[first..end], block, at)
  }

  decreases upto

  prove records[..upto][..upto - 1] == records[..upto - 1]

  if upto > end {
    only_chain_counts(records, block, first, end, upto - 1)
  } else {
    prove records[first..end][..end - first - 1] == records[first..end - 1]
    if end > first + 1 {
      only_chain_counts(records, block, first, end - 1, end - 1)
    } else if records[first].kind == :next {
      leaves_nothing(records[..first], block)
    }
  }
}

proof fn leaves_nothing(records: [Record], block: u32) {
  require every record in records { record.block != block }
  claim every at in 0..block_size { left_by(records, block, at) is none }
  decreases records.size

  if records.size > 0 { leaves_nothing(records[..records.size - 1], block) }
}
