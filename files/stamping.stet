// Sets every stamp, and keeps the count of nodes. stamps.stet says what the stamps mean.
//
// `stamp_batch` stamps each changed page at a commit. The others each say why that isn't enough.

part of space

// Has every node stamped and counted from now on. The pool mustn't have any pages.
pub fn Space.start_stamping(edit self) {
  Stamping { secret, node_count } = @stamping_to_change()
  if node_count == 0 { return }
  @save_stamping(Stamping {
    secret: if secret == no_secret { @next_secret } else { secret },
    node_count: 0,
  })
}

// Returns the stamping of a tree whose nodes are all made anew, on this mount.
pub fn Space.new_stamping(self, node_count: Size) -> Stamping {
  Stamping { secret: @next_secret, node_count }
}

// Stamps each changed page anew, so that a stamp that was misread never reaches the disk.
fn Space.stamp_batch(edit self) {
  if @log.draft_count() == 0 { return }

  // Only some changes need the summary, and the rest go on without it.
  secret = @secret() catch :damaged(_) | :device_failed { return }
  for block in @log.drafted_blocks() {
    if block >= pool_start(@log.layout()) {
      @stamp_node(block, secret)
    } else if block > @root() {
      @stamp_bitmap(block, secret)
    } else if block == @root() {
      @stamp_root()
    }
  }
}

// A new node needs this at once. A repair before the commit would take it for one from before
// stamps.
fn Space.stamp_node(edit self, block: u32, secret: Secret) {
  @log.change(block).set_stamp(stamps.for_node(block, secret))
}

// A removal needs this at once. It may change nothing else in the root, and a search or a repair
// may read the stamp before the commit.
fn Space.stamp_root(edit self) {
  mark = @unfinished_removal()?.mark else no_mark
  @log.change(@root()).set_stamp(stamps.for_root(mark))
}

// A repair needs this if it commits while the summary is lost, since `stamp_batch` then has no
// secret.
fn Space.stamp_bitmap(edit self, block: u32, secret: Secret) {
  @log.change(block).set_stamp(stamps.for_bitmap(secret))
}

// A repair's new nodes go straight to the disk, and so are in no batch. They get the secret of
// `new_stamping`.
pub fn Space.stamp_rebuilt(self, edit built: Page, block: u32) {
  built.set_stamp(stamps.for_node(block, @next_secret))
}
