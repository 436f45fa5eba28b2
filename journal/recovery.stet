// Writes pages home and releases their journal space: in the background after a mount, or when a
// commit needs the room.

part of journal

// A full journal is given up to this many blocks more than it needs, to save on checkpoints.
const extra_blocks = 64

// These are kept free after a batch: the spares, and one that a mount may move the last block to.
const reserved_blocks = spare_count + 1

// Recovery saves its progress each time that it has replayed this many pages.
const pages_per_checkpoint = 256

// What has become of the pages that had changes outstanding at the mount.
pub data Progress {
  waiting: Size,
  replayed: Size,     // These are up to date in their home blocks.
  skipped: Size,      // These were freed before their turn came.
  damaged: Size = 0,  // These couldn't be rebuilt, and the calls that need them fail.
}

pub fn Journal.progress(self) -> Progress {
  waiting = if @is_backlog_listed { @backlog.size } else { @entries.chains.size }
  Progress { waiting, replayed: @replayed, skipped: @skipped, damaged: @damaged }
}

fn Journal.list_backlog(edit self) {
  if replace(edit @is_backlog_listed, true) { return }
  var starts = @entries.chains.map((block, chain) => (block, chain.positions()[0]))
  starts.sort_by_int(((_, start)) => -start)
  @backlog = Set.of(starts.map(((block, _)) => block))
}

// Writes up to `max_pages` pages of the backlog to their home blocks, or gives them up.
pub fn Journal.recover(edit self, max_pages: Size) {
  @list_backlog()
  count = min(max_pages, @backlog.size)
  if count == 0 { return }
  @make_sturdy()
  is_due = (@replayed + @damaged) % pages_per_checkpoint + count >= pages_per_checkpoint
  @write_home(List.filled_by(count, i => @backlog.key_at(@backlog.size - 1 - i)))
  if is_due or @backlog.is_empty() { @release() }
}

// Replays just the chains that hold the oldest part of the journal, if that part is needed.
fn Journal.make_room(edit self, needed: Size) {
  claim if succeeds and not @has_direct_writes { is_ready_for_batch(old @has_direct_writes) }

  capacity = @layout().journal_blocks
  if needed > capacity { panic("a batch is kept smaller than the journal") }

  // A batch that's too large to leave the spares alone gets an empty journal, which needs none.
  least_tail = @head + needed + reserved_blocks - capacity
  if needed == 0 or least_tail <= @saved.tail { return }
  limit = least_tail + min(extra_blocks, capacity / 8)
  @write_home(@entries.blocks_before(limit))
  @release()
}

fn Journal.write_home(edit self, take blocks: List<u32>) {
  claim if succeeds { is_ready_for_batch(true) and @homeward.is_empty() }

  // What goes home is the committed page, and never one that's being changed.
  claim before Journal.send_home(journal, block, frame) {
    journal.has_committed(block, frame) or last Journal.replay_or_give_up(_, block) returned frame
  }

  blocks.sort()
  for block in blocks {
    // This isn't admitted to the cache, so as not to push out the pages that are in use.
    @send_home(block, @pages.peek_unpinned(block) else @replay_or_give_up(block))
  }

  @flush()
}

// Returns the frame that has what's to go home. If the page can't be rebuilt, that's one that fails
// its checksum, so that no older version can pass for it once its chain is gone.
fn Journal.replay_or_give_up(edit self, block: u32) -> u32 {
  // It's either a page that was rebuilt, or else one that no call will be shown.
  claim if succeeds {
    last Journal.replay(_, block) returned replayed
      and replayed.frame == result
      and (replayed.damage is none
        or (@pages.page_in(result) is some(sent) and not page.is_sealed(sent.bytes, block)))
  }

  // One bad read is never enough to give a page up.
  claim before Page.spoil(_, _) {
    Journal.replay.calls.size == 2
      and every Journal.replay(_, _) returned replayed { replayed.damage is not none }
  }

  var replayed = @replay(block)
  if replayed.damage is not none { replayed = @replay(block) }
  if replayed.damage is none { return replayed.frame }

  // A page that's being changed is all in memory, so its own batch can bring it back.
  if @pages.peek(block) is some(draft) {
    @pages.page(draft).mark_rewritten()
  } else if @backlog.swap_remove(block) {
    @damaged += 1
  }

  @pages.page(replayed.frame).spoil(block)
  replayed.frame
}

fn Journal.release(edit self) {
  @entries.release(@head)
  @save()
}
