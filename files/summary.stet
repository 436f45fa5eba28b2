// The summary: the one page that has a volume's counts, its secret and any unfinished removal.

part of space

// These are offsets in it. A version from before stamps wrote only the first three fields.
const free_count_at = 0
const cursor_at = 4  // The bit where the next search for free blocks starts.
const last_id_at = 8
const secret_at = 16
const node_count_at = 20      // Counts the pool's pages.
const removed_folder_at = 24  // This is 0 unless a removal is unfinished.
const removal_mark_at = 32
const has_restamping_at = 36  // This is 0 until a summary from before restamping is converted.

// This stands for the count of nodes once some of them are known to lack stamps.
const uncounted = u32.max_value()

// Returns the summary to change, after converting it if it's from before restamping.
fn Space.change_summary(edit self) -> edit Page fails Problem {
  if @log.view(@summary(), is_before_restamping) {
    summary = copy @log.change(@summary())
    @convert_summary(@stamping_in(summary))
  }

  @log.change(@summary())
}

fn is_before_restamping(summary: PageBytes) -> Bool { summary.load_le32(has_restamping_at) == 0 }

// Settles for good how the nodes are stamped, so that the summary's own stamp no longer matters.
fn Space.convert_summary(edit self, stamping: Stamping) {
  @log.change(@summary()).store_le32(has_restamping_at, 1)
  @save_stamping(stamping)
}

// ## The allocator's fields

// Returns how many blocks can be allocated before the next commit.
pub fn Space.free_now(edit self) -> u32 {
  @log.view(@summary(), bytes => bytes.load_le32(free_count_at))
}

fn Space.set_free_count(edit self, count: Int) {
  @change_summary().store_le32(free_count_at, u32(count))
}

fn Space.cursor(edit self) -> u32 { @log.view(@summary(), bytes => bytes.load_le32(cursor_at)) }
fn Space.set_cursor(edit self, bit: u32) { @change_summary().store_le32(cursor_at, bit) }

// ## Ids

fn last_id_in(summary: PageBytes) -> u64 { summary.load_le64(last_id_at) }
fn Space.set_last_id(edit self, id: u64) { @change_summary().store_le64(last_id_at, id) }

// Returns a number above 0 that no file or folder has had.
pub fn Space.new_id(edit self) -> u64 {
  claim if succeeds { result > 0 }

  edit summary = @change_summary()
  id = last_id_in(summary.bytes) + 1
  summary.store_le64(last_id_at, id)
  id
}

// ## The secret and the count of nodes

fn secret_in(summary: PageBytes) -> Secret { summary.load_le32(secret_at) }
fn Space.secret(edit self) -> Secret { @log.view(@summary(), secret_in) }

// The count includes the nodes that were added since the last commit. It may be wrong, if a version
// from before stamps has gone unnoticed.
fn Space.stamping_in(self, summary: Page) -> Stamping {
  secret = secret_in(summary.bytes)
  saved = summary.bytes.load_le32(node_count_at)
  is_counted = secret != no_secret and not @has_stale_count(summary) and saved != uncounted
  Stamping {
    secret,
    node_count: if is_counted { Size.of(Int(saved) + @added_nodes) } else { none },
  }
}

// Whether a summary's own stamp shows that a version from before stamps has changed it.
fn Space.has_stale_count(self, summary: Page) -> Bool {
  is_before_restamping(summary.bytes)
    and @log.confirm_stamp(@summary(), summary.stamp())
      != stamps.for_old_summary(summary.bytes.load_le32(free_count_at))
}

// Returns the stamping, and readies the summary for `save_stamping`.
fn Space.stamping_to_change(edit self) -> Stamping {
  summary = copy @change_summary()
  @stamping_in(summary)
}

// The summary has to have been converted.
fn Space.save_stamping(edit self, stamping: Stamping) {
  edit summary = @log.change(@summary())
  summary.store_le32(secret_at, stamping.secret)
  summary.store_le32(node_count_at, stamping.node_count.map(count => u32(count)) else uncounted)
  @added_nodes = 0
}

// ## The unfinished removal

pub fn Space.unfinished_removal(edit self) -> Removal? { @log.view(@summary(), removal_in) }

fn removal_in(summary: PageBytes) -> Removal? {
  folder = summary.load_le64(removed_folder_at)
  if folder == 0 { none } else { Removal { folder, mark: summary.load_le32(removal_mark_at) } }
}

pub fn Space.set_unfinished_removal(edit self, removal: Removal?) {
  @save_removal(removal)
  @stamp_root()
}

fn Space.save_removal(edit self, removal: Removal?) {
  edit summary = @change_summary()
  summary.store_le64(removed_folder_at, removal?.folder else 0)
  summary.store_le32(removal_mark_at, removal?.mark else no_mark)
}

// Returns the mark for a removal, which uses up an id.
pub fn Space.new_mark(edit self) -> NewMark {
  // If the root's stamp is blank, it couldn't show that a crash had undone this removal.
  @stamp_root()
  marks.for_id(@new_id())
}
