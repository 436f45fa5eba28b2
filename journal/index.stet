// The index says, for each page whose home block is out of date, which journal blocks have its
// records. That list is the page's chain.

import leb128

// Counts journal blocks from when the volume was formatted, and so never wraps around.
pub type Position = Size

// No page takes more journal reads than this to replay.
pub const max_chain = 8

// An entry has a block (5 bytes at most), a flag byte and its positions (3 bytes each at most,
// since no journal has more than 2^21 blocks).
pub const max_entry_size = 32

const from_zeros_flag = 0x80

// What a record does to its page's chain.
pub table Kind {
  first  // Starts a chain, with a patch to what's in the home block.
  image  // Starts a chain, with a patch to a page of zeros.
  next   // Adds a patch to a chain.
  freed  // Ends a chain, whose records must never be replayed.
}

pub data Chain { from_zeros: Bool, positions: List<Position> }
  where 1 <= positions.size <= max_chain

pub type Index {
  pub readonly chains: Map<u32, Chain> = Map(),

  // The journal before this position has been released.
  pub readonly tail: Position = 0,

  // The blocks whose entries have changed since the whole index was saved.
  recent: Set<u32> = Set(),
}
  // No chain ever has a record in the part of the journal that has been released.
  claim every _, chain in @chains {
    every position in chain.positions { position >= @tail }
  }

pub fn Index.new() -> Index { Index {} }

// Returns the kind of record for a page's next change. A full chain starts again from an image.
pub fn Index.next_kind(self, block: u32, position: Position) -> Kind {
  chain = @chains.get(block) else return :first
  if chain.positions.size < max_chain or chain.positions.last() == position {
    :next
  } else {
    :image
  }
}

pub fn Index.chain_size(self, block: u32) -> Size { @chains.get(block)?.positions.size else 0 }

// Takes note of a record. Returns false if it doesn't follow from the page's chain.
pub fn Index.add(edit self, block: u32, kind: Kind, position: Position) -> Bool {
  require position >= @tail
  claim result == (kind != :next or (old self).next_kind(block, position) == :next)
  claim if kind == :freed { not @chains.has(block) }
  claim @tail == old @tail
  claim every other: u32 {
    other == block or @chains.get(other) == (old @chains).get(other)
  }

  match kind {
    :first | :image => @chains[block] = Chain { from_zeros: kind == :image, positions: [position] }
    :next => {
      edit chain = @chains.get(block) else return false
      if chain.positions.last() != position {
        if chain.positions.size == max_chain { return false }
        chain.positions.push(position)
      }
    }
    :freed => @chains.swap_remove(block)
  }

  @recent.add(block)
  true
}

// Drops the chain of a page whose home block is now up to date.
pub fn Index.forget(edit self, block: u32) {
  @chains.swap_remove(block)
  @recent.add(block)
}

// Releases as much of the journal before `limit` as no chain depends on.
pub fn Index.release(edit self, limit: Position) {
  require limit >= @tail
  claim identical(@chains, old @chains) and old @tail <= @tail <= limit
  claim @tail == limit or @chains.values().any(chain => chain.positions.has(@tail))

  var oldest = limit
  for _, chain in @chains {
    for position in chain.positions { oldest = min(oldest, position) }
  }

  @tail = oldest
}

// Returns the blocks that have a record before `limit`.
pub fn Index.blocks_before(self, limit: Position) -> List<u32> {
  @chains.filter_map((block, chain) => if chain.positions[0] < limit { block } else { none })
}

// Encodes every entry, as the base that later results of `encode_recent` are to be loaded over.
pub fn Index.encode_all(edit self) -> List<u8> {
  @recent.clear()
  @encode(@chains.keys())
}

pub fn Index.encode_recent(self) -> List<u8> { @encode(@recent.keys()) }

// Each block and position is written as its distance from the one before, which keeps it short.
fn Index.encode(self, take blocks: List<u32>) -> List<u8> {
  var out = List<u8>(), previous_block = 0
  if blocks.is_empty() { return out }
  blocks.sort_by_int(block => Int(block))
  leb128.put(edit out, u64(@tail))
  for block in blocks {
    leb128.put(edit out, u64(block - previous_block))
    previous_block = block
    chain = @chains.get(block) else {
      out.push(0)
      continue
    }

    out.push(u8(chain.positions.size + if chain.from_zeros { from_zeros_flag } else { 0 }))
    var previous = @tail
    for position in chain.positions {
      leb128.put(edit out, u64(position - previous))
      previous = position
    }
  }

  out
}

// Rebuilds an index that was saved with this tail and head, or returns none if it's malformed.
pub fn load(base: [u8], recent: [u8], tail: Position, head: Position) -> Index? {
  var chains = Map<u32, Chain>()
  _ = try decode(base, head, edit chains)
  changed = try decode(recent, head, edit chains)
  if chains.any((_, chain) => chain.positions.any(position => position < tail)) { return none }
  Index { chains, tail, recent: Set.of(changed) }
}

// Applies the entries to `chains`, and returns their blocks.
fn decode(bytes: [u8], head: Position, edit chains: Map<u32, Chain>) -> List<u32>? {
  var blocks = List<u32>(), at = 0, block = u32(0)
  if bytes.is_empty() { return blocks }
  origin = try Position.of(try leb128.read(bytes, edit at))
  while at < bytes.size {
    block = try block.checked_add(try u32.of(try leb128.read(bytes, edit at)))
    flags = Int(try bytes.get(at))
    at += 1
    var positions = List<Position>(), position = origin
    for _ in 0..flags % from_zeros_flag {
      distance = try Position.of(try leb128.read(bytes, edit at))
      if distance >= head - position or positions.size == max_chain { return none }
      position += distance
      positions.push(position)
    }

    blocks.push(block)
    if positions.is_empty() {
      chains.swap_remove(block)
    } else {
      chains[block] = Chain { from_zeros: flags >= from_zeros_flag, positions }
    }
  }

  blocks
}
