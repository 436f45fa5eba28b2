// The package has had five versions, and the volumes of all of them still mount. Each earlier one
// is named for the first thing that it lacks, and it lacks all that's listed after that too.
//
// - Before sharing: each batch had journal blocks of its own, so a mount's window was longer.
// - Before copies: the journal's last block was written to just one place, so damage to it could
//   undo a commit. scan_before_copies.stet finds the batches of these first two.
// - Before stamps: nodes were neither stamped nor counted (see files/stamps.stet).
// - Before restamping: a commit wrote back whatever stamps it had read. The summary's stamp had to
//   show whether its count of nodes held, and the root's stamp was blank. Nodes weren't merged.
// - Current.

// What a header says about the version that wrote it. It starts with the magic, which no checksum
// covers, so one flipped bit mustn't turn one of these into another.
//
// The version from before stamps has the same magic as the one before restamping, so those two may
// have taken turns on a volume. The current one has their journal, and its magic keeps them out.
pub table Format    | magic: Str | has_copies: Bool {
  before_sharing    | "qkmount1" | false
  before_copies     | "qkmount2" | false
  before_restamping | "QKMOUNT3" | true
  current           | "QKMOUNT4" | true
}

pub const magic_size = 8

pub fn format_of(header: [u8]) -> Format? {
  for format in Format.all {
    if header.starts_with(format.magic) { return format }
  }

  none
}
