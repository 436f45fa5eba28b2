// Turns a batch into records, packs those in journal blocks, and notes them in the index.

part of journal

// Whether a record has the changes of this draft's page.
spec fn is_recorded(draft: Draft, records: [Record], pages: Cache) -> Bool {
  any record in records {
    record.block == draft.block
      and record.kind != :freed
      and pages.page_in(draft.frame) is some(changed)
      and changed.is_described_by(record.patch, record.kind == :image)
  }
}

spec fn is_listed(block: u32, records: [Record]) -> Bool {
  any record in records { record.block == block and record.kind == :freed }
}

// Encodes the batch for the journal from `position` on. Returns false if it's over `max_size`.
fn Journal.encode(
  edit self,
  position: Position,
  max_size: Int = Int.max_value(),
) -> ignorable Bool {
  claim ring.is_whole(@records)
    and is_orderly(records_of(@records), @freed)
    and are_drafted(records_of(@records), @pages)
  claim result == (@records.size <= max_size)
  claim if result {
    every draft in @drafts {
      draft.is_new or is_recorded(draft, records_of(@records), @pages)
    }
  }

  claim if result and @are_frees_listed() {
    every block in @freed { is_listed(block, records_of(@records)) }
  }

  @records.clear()
  for i, draft in @drafts {
    invariant ring.is_whole(@records)
    invariant every record in records_of(@records) {
      record.kind != :freed and @pages.is_pinned(record.block)
    }

    invariant every done in @drafts[..i] {
      done.is_new or is_recorded(done, records_of(@records), @pages)
    }

    if draft.is_new { continue }
    changed = @pages.page(draft.frame)
    kind = if changed.is_rewritten() {
      Kind.image
    } else {
      @entries.next_kind(draft.block, position)
    }

    ring.put_change(edit @records, draft.block, kind, changed)
    if @records.size > max_size { return false }
  }

  // Every free is recorded, even if its page has no chain here. The saved index may still have
  // one, which would be replayed onto whatever the block is used for next.
  if @are_frees_listed() {
    for block in @freed {
      invariant ring.is_whole(@records)
        and is_orderly(records_of(@records), @freed)
        and are_drafted(records_of(@records), @pages)
      invariant every draft in @drafts {
        draft.is_new or is_recorded(draft, records_of(@records), @pages)
      }

      invariant every done in @freed { _rest.has(done) or is_listed(done, records_of(@records)) }

      ring.put_free(edit @records, block)
    }
  }

  @records.size <= max_size
}

fn Journal.are_frees_listed(self) -> Bool { @freed.size <= ring.frees_per_block }

// Puts records in the journal blocks from `head` on, and says where each one went.
fn pack(records: [u8], head: Position) -> (Batch, List<(u32, Kind, Position)>) {
  spec all = records_of(records)
  claim result.1.size == all.size
  claim every i, place in result.1 { place.0 == all[i].block and place.1 == all[i].kind }

  var batch = Batch.new()
  var positions = List<(u32, Kind, Position)>()
  var rest = Records { bytes: records }
  while rest.next() is some(record) {
    invariant positions.size <= all.size and records_of(rest.bytes) == all[positions.size..]
    invariant every i, place in positions { place.0 == all[i].block and place.1 == all[i].kind }

    prove all[positions.size] == record
    batch.add(record)
    positions.push((record.block, record.kind, head + batch.block_count() - 1))
  }

  (batch, positions)
}

fn note_all(edit entries: Index, records: [u8], position: Position, freed: ProofOnly<Set<u32>>) {
  spec all = records_of(records)
  claim if is_orderly(all, freed) { has_noted(entries, all, freed) }

  var rest = Records { bytes: records }
  spec var seen = 0
  while rest.next() is some(record) {
    invariant 0 <= seen <= all.size and records_of(rest.bytes) == all[seen..]
    invariant if is_orderly(all, freed) { has_noted(entries, all[..seen], freed) }

    note(edit entries, record.block, record.kind, position)
    spec seen += 1
  }
}

fn note(edit entries: Index, block: u32, kind: Kind, position: Position) {
  claim entries.chains.has(block) == (kind != :freed) and entries.tail == old entries.tail
  claim every other: u32 {
    other == block or entries.chains.get(other) == (old entries).chains.get(other)
  }

  if not entries.add(block, kind, position) { panic("the index chose this kind") }
}
