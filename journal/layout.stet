// Where things are on the disk:
//
//   | 2 headers | 2 areas for the index | the journal, as a ring | pages and contents |

import ../device { block_size }
import ./index { Position, max_entry_size }

pub const header_count = 2
pub const max_journal_blocks = 1 << 21

// A mount looks at this many journal blocks after the last checkpoint, and no more.
pub const window_blocks = 8

// The version from before sharing had a block for each batch, and so a longer window.
pub const long_window_blocks = 16

// The ring's last few free blocks take copies of its last block.
pub const spare_count = 3

pub type Spare = Int where 0 <= it < spare_count
pub type JournalBlocks = Int where long_window_blocks <= it <= max_journal_blocks

pub data Layout { block_count: u32, journal_blocks: JournalBlocks }

// An area has room for an entry for every block, so the index can't outgrow it.
pub fn Layout.index_area_blocks(self) -> Size {
  (Int(@block_count) * max_entry_size).ceil_div(block_size)
}

pub fn Layout.index_area(self, is_second: Bool) -> Size {
  header_count + if is_second { @index_area_blocks() } else { 0 }
}

pub fn Layout.journal_start(self) -> Size { header_count + 2 * @index_area_blocks() }

pub fn Layout.block_at(self, position: Position) -> Size {
  @journal_start() + position % @journal_blocks
}

// The blocks from here on belong to the file system.
pub fn Layout.data_start(self) -> Size { @journal_start() + @journal_blocks }

pub fn Layout.is_data(self, block: Int) -> Bool { @data_start() <= block < @block_count }
