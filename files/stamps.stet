// A checksum is no secret, so an upload can pass for a node. So that a repair can tell them apart,
// each node has a stamp, from its block and a random number that only the volume's pages have.
//
// No checksum covers a stamp. So one that's read is only believed to within a bit, and is never
// written back: a commit stamps its pages anew from the summary.

import clock
import ../journal/page { Page }
import ./marks { Mark }

// This is 0 on a volume that has no stamps.
pub type Secret = u32

// There's no count of the pool's nodes if some are known to lack stamps.
pub data Stamping { secret: Secret, node_count: Size? }

pub fn new_secret() -> Secret { u32(1 + clock.random_id(u32.max_value())) }

pub fn stamp(edit node: Page, block: u32, secret: Secret) { node.set_stamp(secret ^ mix(block)) }

// Returns the secret that a node would have been stamped with.
pub fn secret_of(node: Page, block: u32) -> Secret { node.stamp() ^ mix(block) }

pub fn has_stamp(node: Page, block: u32, secret: Secret) -> Bool {
  are_alike(secret_of(node, block), secret)
}

// The root's stamp repeats the mark of the unfinished removal, or 0 if there's none, for when the
// summary is lost. An earlier version left it blank.
pub fn for_root(mark: Mark) -> u32 { mix(mark +% 1) }

// Whether a root's stamp shows that nothing with this mark is left over from a removal.
pub fn rules_out(root_stamp: u32, mark: Mark) -> Bool {
  not are_alike(root_stamp, 0) and not are_alike(root_stamp, for_root(mark))
}

// Whether one of these could be a bad read of the other.
pub fn are_alike(a: u32, b: u32) -> Bool { (a ^ b).count_ones() <= 1 }

// No two blocks give the same number, so a copy of a node doesn't pass in another block.
fn mix(block: u32) -> u32 {
  product = block *% 0x9e37_79b9
  (product ^ (product >> 16)) *% 0x85eb_ca6b
}
