part of journal

// What the index has once it has noted some of a batch's records.
spec fn has_noted(entries: Index, records: [Record], freed: Set<u32>) -> Bool {
  every record in records {
    if record.kind == :freed {
      not entries.chains.has(record.block)
    } else {
      entries.chains.has(record.block) or freed.has(record.block)
    }
  }
}

// Whether a batch frees only the pages that were freed, and does that last.
spec fn is_orderly(records: [Record], freed: Set<u32>) -> Bool {
  (every record in records { record.kind != :freed or freed.has(record.block) })
    and every j in 0..records.size {
      every i in 0..j { records[i].kind != :freed or records[j].kind == :freed }
    }
}

// Whether it changes only the pages that were changed.
spec fn are_drafted(records: [Record], pages: Cache) -> Bool {
  every record in records { record.kind == :freed or pages.is_pinned(record.block) }
}
