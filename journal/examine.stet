// Looks for damage, including any that a whole copy in memory is hiding.

part of journal

// It leaves the cache alone, since making room there could drop a page's only whole copy.
pub type Examiner {
  // The journal's own reader may remember a block that has since been damaged.
  reader: Reader,

  // The pages that were found to be damaged on the disk, and those that memory lacks as well.
  pub readonly damaged: Set<u32> = Set(),
  pub readonly lost: Set<u32> = Set(),

  // These are only looked for once a page would otherwise be lost.
  stranded: Map<u32, Page>? = none,
}

pub fn Examiner.new(log: Journal) -> Examiner { Examiner { reader: Reader.new(log.layout()) } }

// Returns a page with every change so far, or none if it's lost.
pub fn Examiner.read(edit self, log: Journal, block: u32) -> Page? {
  // A page that's in the cache is never lost.
  claim if succeeds and log.pages.frame_of(block) is not none { result is not none }
  claim if succeeds {
    @lost.has(block) == (result is none or (old @lost).has(block))
  }

  var found = Page.new()
  is_sound = log.is_new(block) or log.is_sound(block, edit @reader, edit found)
  if not is_sound { @damaged.add(block) }
  if log.pages.peek(block) is some(frame) { return log.pages.page(frame) }
  if is_sound or log.remembers(block, edit found) { return found }
  if @stranded is none { @stranded = log.stranded_pages() }
  if @stranded?.get(block) is some(rebuilt) { return rebuilt }
  @lost.add(block)
  none
}

// Returns what's left of a lost page, unless that may be an older version of it. There's no
// checksum to go by, so if two reads differ, a third is believed.
pub fn Examiner.remains(edit self, log: Journal, block: u32) -> Page? {
  first = @read_remains(log, block)
  if first?.bytes == @read_remains(log, block)?.bytes { first } else { @read_remains(log, block) }
}

fn Examiner.read_remains(edit self, log: Journal, block: u32) -> Page? {
  var found = Page.new()
  chain = log.entries.chains.get(block)
  blamed = restore(edit found.reset(), block, chain, log.open, edit @reader, log.layout())
  if blamed == Int(block) and not found.is_spoiled(block) { found } else { none }
}

// Returns a page's stamp, which has been read as `seen`. It takes two reads to overrule that.
pub fn Journal.confirm_stamp(self, block: u32, seen: u32) -> u32 {
  var reader = Reader.new(@layout()), found = Page.new()
  for _ in 0..2 {
    is_whole = @restores(block, @entries.chains.get(block), edit reader, edit found)
    if not is_whole or found.stamp() == seen { return seen }
  }

  found.stamp()
}

// Returns the blocks that are sure to be pages, since they're in the cache or have a chain.
pub fn Journal.known_pages(self) -> List<u32> {
  @pages.blocks() + @entries.chains.keys().filter(block => not @freed.has(block))
}

fn Journal.is_new(self, block: u32) -> Bool {
  @pages.peek(block) != @pages.peek_unpinned(block)
    and @drafts.any(draft => draft.block == block and draft.is_new)
}

// Whether the disk has a page. One that has gone home is about to lose its chain, so it has to be
// whole without that too.
fn Journal.is_sound(self, block: u32, edit reader: Reader, edit found: Page) -> Bool {
  @restores(block, @entries.chains.get(block), edit reader, edit found)
    and (not @homeward.has(block) or @restores(block, none, edit reader, edit found))
}

// Whether a call could still rebuild a page that isn't sound.
fn Journal.remembers(self, block: u32, edit found: Page) -> Bool {
  chain = @entries.chains.get(block) else return false
  var reader = copy @reader
  @restores(block, chain, edit reader, edit found)
    or (@homeward.has(block) and @restores(block, none, edit reader, edit found))
}

fn Journal.restores(
  self,
  block: u32,
  chain: Chain?,
  edit reader: Reader,
  edit found: Page,
) -> Bool {
  claim if succeeds and result { page.is_sealed(found.bytes, block) }

  // One bad read is never enough to call a page damaged.
  claim if succeeds and not result { restore.calls.size == 2 and not restore returned none }

  edit bytes = found.reset()
  restore(edit bytes, block, chain, @open, edit reader, @layout()) is none
    or restore(edit bytes, block, chain, @open, edit reader, @layout()) is none
}

// What the next mount would find, if it came now.
type Trial =
  | up_to_date(Journal)
  | behind      // With both of its copies damaged, a commit looks like one that was never made.
  | damaged     // The mount would fail for that.
  | unreadable  // The device failed a read.

fn Journal.trial_mount(self) -> Trial {
  next = read_journal(1) catch problem {
    match problem {
      :damaged(_) | :not_formatted => return :damaged
      :device_failed => return :unreadable
      else => fail problem
    }
  }

  if next.last_commit() == @last_commit() { :up_to_date(next) } else { :behind }
}

// Returns the pages that are damaged at home and have no chain here, but that the next mount could
// rebuild, since they went home after the last checkpoint.
fn Journal.stranded_pages(self) -> Map<u32, Page> {
  var stranded = Map<u32, Page>(), reader = Reader.new(@layout()), found = Page.new()

  // Pages are given up on this answer, so a trial that one bad read could have failed is repeated.
  var trial = @trial_mount()
  if trial is :damaged | :unreadable { trial = @trial_mount() }

  // A mount that missed a commit could have an older version, or a page that has been freed.
  :up_to_date(next) = trial else return stranded
  for block, chain in next.entries.chains {
    if @entries.chains.has(block) or @restores(block, none, edit reader, edit found) { continue }
    if next.restores(block, chain, edit reader, edit found) { stranded[block] = found }
  }

  stranded
}

// Whether the next mount would meet damage that this one doesn't, or has only one copy to go by.
// One trial is enough, since a bad read can only cost a checkpoint that wasn't needed.
pub fn Journal.has_hidden_damage(self) -> Bool {
  var found = match @trial_mount() {
    :up_to_date(next) => next
    :behind | :damaged => return true
    :unreadable => fail Problem.device_failed
  }

  if @is_sturdy() and not found.is_sturdy() { return true }

  // The saved index still has the chains of the pages that have gone home since.
  for block in found.entries.chains.keys() {
    if not @entries.chains.has(block) and found.replay(block).damage is not none { return true }
  }

  false
}

// Returns the last commit since the checkpoint. A mount saves one before it commits anything.
fn Journal.last_commit(self) -> Rank? {
  if @may_have_remains { @found_last } else { @open?.rank() }
}

// Saves a checkpoint that needs nothing of the last. Then a page has a chain on the disk only if it
// has one here, so one that's damaged or can't be found needs no record to free it.
pub fn Journal.start_afresh(edit self) {
  claim if succeeds { Checkpoint.save returned _ and @homeward.is_empty() }

  // These keep their chains, in case they've been damaged at home.
  @homeward.clear()

  // These have their chains only in the checkpoint that's being replaced.
  for block, rebuilt in @stranded_pages() { disk.write(block, rebuilt.bytes) }

  // The checkpoint disowns the last block's copy.
  if edit @open is some(open) {
    open.distrust()
  } else if @head > @saved.head {
    @reader.write_back(@head - 1)
  }

  @save(needs_base: true)
}
