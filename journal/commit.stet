// Commits a batch. The order of its writes and flushes is what makes that atomic.

part of journal

// A commit writes a page home once its chain is this long. That keeps replays short, and spares the
// journal the image that a full chain would need.
const long_chain = 4

// Whether a flush has followed each batch that has been written.
spec fn is_batch_flushed() -> Bool {
  are_new_blocks_flushed() and after OpenBlock.extend(_, _, _) returned _ { disk.flush returned _ }
}

spec fn are_new_blocks_flushed() -> Bool {
  (after ring.write(_, _, _, _) returned _ { disk.flush returned _ })
    and after OpenBlock.start(_, _, _, _) returned _ { disk.flush returned _ }
}

// Whether all that a batch relies on is on the disk: contents, new pages and earlier blocks.
spec fn is_ready_for_batch(had_direct_writes: Bool) -> Bool {
  disk.is_flushed() and (not had_direct_writes or disk.flush returned _)
}

spec fn is_indexed(entries: Index, drafts: [Draft], freed: Set<u32>) -> Bool {
  (every block in freed { not entries.chains.has(block) }) and every draft in drafts {
    draft.is_new or freed.has(draft.block) or entries.chains.has(draft.block)
  }
}

spec fn Journal.has_committed(self, block: u32, frame: u32) -> Bool {
  @pages.frame_of(block) == frame and not @pages.is_pinned(block)
}

// Whether the pages that have gone home are unchanged since, so that it's safe to drop their
// chains.
spec fn Journal.is_homeward_current(self) -> Bool {
  every block in @homeward { not @pages.is_pinned(block) }
}

// Makes every change so far durable. After a failure, the journal has to be mounted again.
pub fn Journal.commit(edit self) {
  // Every earlier write is on the disk before the block that commits the batch, in either way.
  claim before OpenBlock.start(_, _, _, _) { is_ready_for_batch(old @has_direct_writes) }
  claim before OpenBlock.extend(_, _, _) { is_ready_for_batch(old @has_direct_writes) }

  // The batch is on the disk before any of its pages goes home, and before the call returns. So the
  // open block's latest version is durable whenever the next one is written.
  claim before Journal.send_home(_, _, _) { is_batch_flushed() }
  claim before OpenBlock.close(_, _) { is_batch_flushed() }
  claim if succeeds { is_batch_flushed() and not @has_direct_writes }

  // A page that has gone home and changed since loses its old chain before the batch is noted. Its
  // new change would otherwise be dropped with that chain.
  claim before Journal.extend_open_block(journal) { journal.is_homeward_current() }
  claim before Journal.write_batch(journal) { journal.is_homeward_current() }

  // Damage to one header, or to a batch that a mount found, can't undo it. That's so even if it had
  // nothing to write.
  claim if succeeds { @is_sturdy() }

  // No freed page has a chain left to replay, and every changed one has a chain.
  claim if succeeds { is_indexed(@entries, old @drafts, old @freed) }
  claim if succeeds { @drafts.is_empty() and @freed.is_empty() }

  @prepare_batch()
  if @extend_open_block() { @flush() } else { @write_batch() }
  @finish_batch()
}

fn Journal.prepare_batch(edit self) {
  claim if succeeds {
    @has_direct_writes or is_ready_for_batch(old @has_direct_writes)
  }

  claim if succeeds { @is_homeward_current() and @is_sturdy() }

  @make_sturdy()
  @list_backlog()

  // No record takes more than a block, and the frees take one between them.
  @make_room(@drafts.count(draft => not draft.is_new) + Int(not @freed.is_empty()))

  for i in 0..@drafts.size {
    invariant @has_direct_writes or is_ready_for_batch(old @has_direct_writes)

    @seal(@drafts[i])
  }

  // A page that has gone home has to lose its old chain before it can start a new one.
  if @homeward.any(block => @pages.peek_unpinned(block) is none) { @flush() }
}

fn Journal.finish_batch(edit self) {
  claim if succeeds { @drafts.is_empty() and @freed.is_empty() }
  claim before Journal.send_home(journal, block, frame) { journal.has_committed(block, frame) }

  while @drafts.pop() is some(draft) {
    invariant disk.has_no_failure() and is_sent(@homeward, old @homeward)
    invariant are_pinned(@drafts, @pages)

    @pages.page(draft.frame).forget_changes()
    @pages.unpin(draft.frame)
    if @entries.chain_size(draft.block) >= long_chain { @send_home(draft.block, draft.frame) }
  }

  if @freed.is_empty() { return }
  for block in replace(edit @freed, Set()) {
    if @backlog.swap_remove(block) { @skipped += 1 }
  }
}

fn Journal.seal(edit self, draft: Draft) {
  edit changed = @pages.page(draft.frame)
  changed.seal(draft.block)
  if draft.is_new {
    // Nothing on the disk refers to it yet, so it needs no record.
    disk.write(draft.block, changed.bytes)
    @has_direct_writes = true
  }
}

// Writes the batch in the journal's last block, unless it doesn't fit there.
fn Journal.extend_open_block(edit self) -> Bool {
  claim if (old self).is_homeward_current() { @is_homeward_current() }
  claim if succeeds and result {
    is_indexed(@entries, @drafts, @freed) and not @has_direct_writes
  }

  claim if succeeds and not result {
    OpenBlock.extend never called and @has_direct_writes == old @has_direct_writes
  }

  claim if succeeds and not result { disk.write never called }
  claim before OpenBlock.extend(_, _, _) { is_ready_for_batch(old @has_direct_writes) }

  // A block that a mount found takes no more batches.
  if @may_have_remains { return false }
  room = @open?.room() else return false
  position = @open?.position else return false
  if not @are_frees_listed() or not @encode(position, room) or @records.is_empty() { return false }
  @flush_direct_writes()
  if edit @open is some(open) { open.extend(@saved, @records) }
  note_all(edit @entries, @records, position, proof_only(@freed))
  true
}

// Commits the batch in new blocks.
fn Journal.write_batch(edit self) {
  claim if succeeds {
    is_indexed(@entries, @drafts, @freed) and not @has_direct_writes
  }

  claim if succeeds { are_new_blocks_flushed() }
  claim before OpenBlock.start(_, _, _, _) { is_ready_for_batch(old @has_direct_writes) }

  // A mount will find the batch: its last block is inside the window, or else a checkpoint follows.
  claim before OpenBlock.start(saved, head, batch, _) {
    head == old @head and head + batch.block_count() <= saved.head + window_blocks
  }

  claim before ring.write(_, head, _, _) { head == old @head }
  claim if succeeds {
    after ring.write(_, _, _, _) returned _ {
      OpenBlock.start returned _ or Checkpoint.save returned _
    }
  }

  // It can't complete what a crash left there, or take the place of the open block's copy.
  claim before ring.write(_, _, _, _) { not old @may_have_remains or Checkpoint.save returned _ }
  claim before OpenBlock.start(_, _, _, taken) {
    (not old @may_have_remains or Checkpoint.save returned _)
      and (old @open is none or (OpenBlock.close returned _ and (old @open)?.spare == taken))
  }

  @encode(@head)
  (batch, positions) = pack(@records, @head)

  // A mount reads only a window of the journal. If no window could tell it all of this batch, then
  // it's a new checkpoint that commits it.
  count = batch.block_count()
  is_findable = @are_frees_listed() and count <= window_blocks and @saved.generation > 0
  if count == 0 { @flush_direct_writes() } else { @write_blocks(batch, is_findable) }

  spec all = records_of(@records)
  for i, (block, kind, position) in positions {
    invariant has_noted(@entries, all[..i], @freed)

    prove all[i].block == block and all[i].kind == kind
    note(edit @entries, block, kind, position)
  }

  if not is_findable {
    for block in @freed {
      invariant every done in @freed { _rest.has(done) or not @entries.chains.has(done) }
      invariant has_noted(@entries, all, @freed)

      note(edit @entries, block, :freed, @head)
    }

    @save()
  }
}

// Writes a batch at the head. If a mount is to find it, then its last block commits it.
fn Journal.write_blocks(edit self, take batch: Batch, is_findable: Bool) {
  require batch.block_count() > 0

  taken = @open?.spare else 0
  @close_open_block()
  if @may_have_remains { @save() }

  // These blocks share a flush with the contents and the new pages.
  count = batch.block_count()
  if count > Int(is_findable) {
    @has_direct_writes = true
    ring.write(@saved, @head, edit batch, count - Int(is_findable))
  }

  if is_findable {
    if @head + count > @saved.head + window_blocks { @save() }
    @flush_direct_writes()
    open = OpenBlock.start(@saved, @head, batch, taken)
    @flush()
    @open = open
  }

  @head += count
}
