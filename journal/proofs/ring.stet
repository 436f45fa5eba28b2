part of ring

// Returns the record that `bytes` starts with, or none if it's malformed.
spec fn record_at(bytes: [u8]) -> Record? {
  opaque

  claim if result is some(record) { record_header_size + record.patch.size <= bytes.size }

  if bytes.size < record_header_size or bytes[4] > 3 { return none }
  end = record_header_size + Int(bytes[5]) + 256 * Int(bytes[6])
  if end > bytes.size { return none }
  block = Int(bytes[0]) + 256 * (Int(bytes[1]) + 256 * (Int(bytes[2]) + 256 * Int(bytes[3])))
  Record { block: u32(block), kind: Kind.all[bytes[4]], patch: bytes[record_header_size..end] }
}

spec fn header_of(block: u32, kind: Kind, size: Int) -> [u8] {
  require 0 <= size < 1 << 16

  [
    u8.wrap(block),
    u8.wrap(block >> 8),
    u8.wrap(block >> 16),
    u8.wrap(block >> 24),
    u8(Int(kind)),
    u8(size % 256),
    u8(size / 256),
  ]
}

proof fn adds_record(bytes: [u8], block: u32, kind: Kind, patch: [u8]) {
  require patch.size < 1 << 16
  claim if is_whole(bytes) {
    added(bytes, bytes + header_of(block, kind, patch.size) + patch)
      == Record { block, kind, patch }
  }

  more = header_of(block, kind, patch.size) + patch
  prove more[record_header_size..] == patch
  prove record_at(more) == Record { block, kind, patch }
  prove bytes + header_of(block, kind, patch.size) + patch == bytes + more
  if is_whole(bytes) { append_record(bytes, more, Record { block, kind, patch }) }
}

proof fn append_record(bytes: [u8], more: [u8], record: Record) {
  require is_whole(bytes),
    record_at(more) == record,
    more.size == record_header_size + record.patch.size
  claim is_whole(bytes + more) and records_of(bytes + more) == records_of(bytes) + [record]
  decreases bytes.size

  if record_at(bytes) is some(first) {
    next = record_header_size + first.patch.size
    prove record_at(bytes + more) == first by {
      unfold record_at(bytes + more)
      unfold record_at(bytes)
    }

    prove (bytes + more)[next..] == bytes[next..] + more
    append_record(bytes[next..], more, record)
  } else {
    prove bytes + more == more
    prove record_at(more[more.size..]) is none
  }
}

// The records before a chain's start, and after its end, make no difference.
proof fn only_chain_counts(records: [Record], block: u32, first: Int, end: Int, upto: Int) {
  require 0 <= first < end <= upto <= records.size, records[first].block == block
  require records[first].kind != :next or every i in 0..first { records[i].block != block }
  require every i in end..upto { records[i].block != block }
  claim every at in 0..block_size {
    left_by(records[..upto], block, at) == left_by(records[first..end], block, at)
  }

  decreases upto

  prove records[..upto][..upto - 1] == records[..upto - 1]

  if upto > end {
    only_chain_counts(records, block, first, end, upto - 1)
  } else {
    prove records[first..end][..end - first - 1] == records[first..end - 1]
    if end > first + 1 {
      only_chain_counts(records, block, first, end - 1, end - 1)
    } else if records[first].kind == :next {
      leaves_nothing(records[..first], block)
    }
  }
}

proof fn leaves_nothing(records: [Record], block: u32) {
  require every record in records { record.block != block }
  claim every at in 0..block_size { left_by(records, block, at) is none }
  decreases records.size

  if records.size > 0 { leaves_nothing(records[..records.size - 1], block) }
}
