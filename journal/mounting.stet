// Starts a journal: an empty one, or the one that the disk has.

part of journal

// Wipes the disk's journal. The disk can't be mounted until the first commit.
pub fn format(shape: Layout, cache_pages: CachePages) -> Journal {
  zeros = List.filled(256 * block_size, u8(0))
  disk.write(0, zeros[..header_count * block_size])
  disk.flush()

  // A batch of an earlier volume could otherwise pass for one of this volume's.
  for block in shape.journal_start()..shape.data_start() by 256 {
    disk.write(block, zeros.first_items((shape.data_start() - block) * block_size))
  }

  Journal {
    saved: Checkpoint.new(shape),
    entries: Index.new(),
    head: 0,
    reader: Reader.new(shape),
    pages: Cache.new(cache_pages),
  }
}

// Reads the saved index, and adds the few batches that came after it.
pub fn mount(cache_pages: CachePages) -> Journal {
  claim Device.write never called

  // It reads the checkpoint and the window after it, and replays nothing.
  claim never uses disk.read except [checkpoint.load, Reader.scan]
  claim checkpoint.load.calls.size <= 1 and Reader.scan.calls.size <= 1
  claim before checkpoint.load { disk.flush returned _ }
  claim if succeeds { result.may_have_remains }

  // A program that was killed may have left writes that a power cut could still take back.
  disk.flush()
  read_journal(cache_pages)
}

fn read_journal(cache_pages: CachePages) -> Journal {
  (saved, loaded) = checkpoint.load()
  var entries = loaded, reader = Reader.new(saved.layout)
  End { head, open, is_fragile, last } = reader.scan(saved, (position, record) => {
    if not entries.add(record.block, record.kind, position) {
      fail Problem.damaged(saved.layout.block_at(position))
    }
  })

  Journal {
    saved,
    entries,
    head,
    reader,
    open,
    is_fragile,
    found_last: last,
    may_have_remains: true,
    pages: Cache.new(cache_pages),
  }
}
