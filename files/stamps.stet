// What the stamp at the end of a page means. stamping.stet says when each is set.
//
// - A node in the pool has its block and the volume's secret, so that no upload can pass for it.
// - The root has the unfinished removal's mark, for when the summary is lost.
// - A page of the bitmap has the secret itself, also for when the summary is lost.
// - The summary's means nothing now. Before restamping, it showed whether the count of nodes held.
//
// No checksum covers a stamp. So one that's read is only believed to within a bit, and is never
// written back.

import clock
import ../journal/page { Page }
import ./marks { Mark }

pub type Stamp = u32

// What a page has if it was never stamped.
pub const blank: Stamp = 0

// A checksum is no secret, so an upload can have one. Only the volume's pages have this number.
pub type Secret = u32

// What a volume has until it gets stamps.
pub const no_secret: Secret = 0

// How a volume's nodes are stamped. The pool's nodes are counted, unless some are known to lack
// stamps, or the summary is lost.
pub data Stamping { secret: Secret, node_count: Size? }

pub fn new_secret() -> Secret { u32(1 + clock.random_id(u32.max_value())) }

// Whether one of these could be a bad read of the other.
pub fn are_alike(a: u32, b: u32) -> Bool { (a ^ b).count_ones() <= 1 }

// ## A node in the pool

pub fn for_node(block: u32, secret: Secret) -> Stamp { secret ^ mix(block) }

// Returns the secret that a node would have been stamped with.
pub fn secret_of(node: Page, block: u32) -> Secret { node.stamp() ^ mix(block) }

pub fn has_stamp(node: Page, block: u32, secret: Secret) -> Bool {
  are_alike(secret_of(node, block), secret)
}

// No two blocks give the same number, so a copy of a node doesn't pass in another block.
fn mix(block: u32) -> u32 {
  product = block *% 0x9e37_79b9
  (product ^ (product >> 16)) *% 0x85eb_ca6b
}

// ## The root

// This is given `no_mark` if no removal is unfinished. Before restamping, the root's was blank.
pub fn for_root(mark: Mark) -> Stamp { mix(mark +% 1) }

// Whether a root's stamp, if there's one to go by, shows that nothing with this mark is left over.
pub fn rules_out(root_stamp: Stamp?, mark: Mark) -> Bool {
  root_stamp is some(stamp) and not are_alike(stamp, blank) and not are_alike(stamp, for_root(mark))
}

// ## A page of the bitmap

pub fn for_bitmap(secret: Secret) -> Stamp { secret }

pub fn secret_of_bitmap(bits: Page) -> Secret {
  if are_alike(bits.stamp(), blank) { no_secret } else { bits.stamp() }
}

// ## A summary from before restamping

// That version kept a copy of the count of free blocks here. The one from before stamps changed the
// count and not the copy, and so gave itself away, unless it took as many blocks as it freed.
pub fn for_old_summary(free_count: u32) -> Stamp { free_count }
