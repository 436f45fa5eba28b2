// Damage could make what a crash left over of a removed folder look like files that lost their
// names. So that a repair can tell them apart, everything in the folder is marked first. The marks
// mean nothing until the summary has the same one, so a crash among them leaves the folder as it
// was. The root's stamp has a copy.

// Says which removal a file or a folder was last meant to go in. One that's read may be any number.
pub type Mark = u32

pub const no_mark: Mark = 0

// One that's given out leaves a bit to spare, since a name's tag has its item's kind too.
pub type NewMark = Mark where it < 1 << 31

// A folder that has lost its name, and whose records have yet to be cleared.
pub data Removal { folder: u64, mark: Mark }

// Returns a mark other than `no_mark`, which won't come again for 2^31 - 1 ids.
pub fn for_id(id: u64) -> NewMark {
  require id > 0

  u32(1 + (id - 1) % ((1 << 31) - 1))
}
