// The index says, for each page whose home block is out of date, which journal blocks have its
// records. That list is the page's chain.

import leb128

// Counts journal blocks from when the volume was formatted, and so never wraps around.
pub type Position = Size

// No page takes more journal reads than this to replay.
pub const max_chain = 8

// An entry has a block (5 bytes at most), a flag byte and its positions (3 bytes each at most,
// since no journal has more than 2^21 blocks).
pub const max_entry_size = 32

const from_zeros_flag = 0x80

// What a record does to its page's chain.
pub table Kind {
  first  // Starts a chain, with a patch to what's in the home block.
  image  // Starts a chain, with a patch to a page of zeros.
  next   // Adds a patch to a chain.
  freed  // Ends a chain, whose records must never be replayed.
}

// Its positions are held inline, since a mount loads thousands of chains.
pub type Chain {
  pub readonly from_zeros: Bool,
  pub readonly size: Int where 1 <= it <= max_chain,
  slots: [Position; max_chain],
}

fn Chain.new(from_zeros: Bool, first: Position) -> Chain {
  Chain { from_zeros, size: 1, slots: [first; max_chain] }
}

pub fn Chain.positions(self) -> [Position] { @slots[..@size] }

fn Chain.last(self) -> Position { @slots[@size - 1] }

fn Chain.push(edit self, position: Position) {
  require @size < max_chain

  @slots[@size] = position
  @size += 1
}

pub type Index {
  pub readonly chains: Map<u32, Chain> = Map(),

  // The journal before this position has been released.
  pub readonly tail: Position = 0,

  // The blocks whose entries have changed since the whole index was saved.
  recent: Set<u32> = Set(),
}
  // No chain ever has a record in the part of the journal that has been released.
  claim every _, chain in @chains {
    every position in chain.positions() { position >= @tail }
  }

pub fn Index.new() -> Index { Index {} }

// Returns the kind of record for a page's next change. A full chain starts again from an image.
pub fn Index.next_kind(self, block: u32, position: Position) -> Kind {
  chain = @chains.get(block) else return :first
  if chain.size < max_chain or chain.last() == position { :next } else { :image }
}

pub fn Index.chain_size(self, block: u32) -> Size { @chains.get(block)?.size else 0 }

// Takes note of a record. Returns false if it doesn't follow from the page's chain.
pub fn Index.add(edit self, block: u32, kind: Kind, position: Position) -> Bool {
  require position >= @tail
  claim result == (kind != :next or (old self).next_kind(block, position) == :next)
  claim if kind == :freed { not @chains.has(block) }
  claim if kind is :first | :image {
    @chains.get(block) is some(chain)
      and chain.positions() == [position]
      and chain.from_zeros == (kind == :image)
  }

  claim if kind == :next and result {
    (old @chains).get(block) is some(before)
      and @chains.get(block) is some(chain)
      and chain.from_zeros == before.from_zeros
      and chain.positions()
        == if before.last() == position {
          before.positions()
        } else {
          before.positions() + [position]
        }
  }

  claim @tail == old @tail
  claim every other: u32 {
    other == block or @chains.get(other) == (old @chains).get(other)
  }

  match kind {
    :first | :image => @chains[block] = Chain.new(kind == :image, position)
    :next => {
      edit chain = @chains.get(block) else return false
      if chain.last() != position {
        if chain.size == max_chain { return false }
        chain.push(position)
      }
    }
    :freed => @chains.swap_remove(block)
  }

  @recent.add(block)
  true
}

// Drops the chain of a page whose home block is now up to date.
pub fn Index.forget(edit self, block: u32) {
  @chains.swap_remove(block)
  @recent.add(block)
}

// Releases as much of the journal before `limit` as no chain depends on.
pub fn Index.release(edit self, limit: Position) {
  require limit >= @tail
  claim identical(@chains, old @chains) and old @tail <= @tail <= limit
  claim @tail == limit or @chains.values().any(chain => chain.positions().has(@tail))

  var oldest = limit
  for _, chain in @chains {
    for position in chain.positions() { oldest = min(oldest, position) }
  }

  @tail = oldest
}

// Returns the blocks that have a record before `limit`.
pub fn Index.blocks_before(self, limit: Position) -> List<u32> {
  @chains.filter_map((block, chain) => if chain.positions()[0] < limit { block } else { none })
}

// Encodes every entry, as the base that later results of `encode_recent` are to be loaded over.
pub fn Index.encode_all(edit self) -> List<u8> {
  @recent.clear()
  @encode(List.filled_by(@chains.size, i => (@chains.key_at(i), u32(i))))
}

pub fn Index.encode_recent(self) -> List<u8> {
  @encode(@recent.map(block => (block, u32(@chains.position(block) else @chains.size))))
}

// Takes blocks, each with its place in `chains`, or a place past the end if it has no chain. Each
// block and position is written as its distance from the one before, which keeps it short.
fn Index.encode(self, take blocks: List<(u32, u32)>) -> List<u8> {
  var out = List<u8>(), previous_block = 0
  if blocks.is_empty() { return out }
  out.reserve(8 * blocks.size)
  blocks.sort_by_int(((block, _)) => Int(block))
  leb128.put(edit out, u64(@tail))
  for (block, place) in blocks {
    leb128.put(edit out, u64(block - previous_block))
    previous_block = block
    if place >= @chains.size {
      out.push(0)
      continue
    }

    chain = @chains.value_at(place)
    out.push(u8(chain.size + if chain.from_zeros { from_zeros_flag } else { 0 }))
    var previous = @tail
    for position in chain.positions() {
      leb128.put(edit out, u64(position - previous))
      previous = position
    }
  }

  out
}

// Rebuilds an index that was saved with this tail and head, or returns none if it's malformed.
pub fn load(base: [u8], recent: [u8], tail: Position, head: Position) -> Index? {
  var chains = Map<u32, Chain>(), changed = Set<u32>()

  // An entry takes at least 3 bytes, and usually about 5.
  chains.reserve((base.size + recent.size) / 4)
  if not decode(base, head, edit chains, _ => {}) { return none }
  if not decode(recent, head, edit chains, block => changed.add(block)) { return none }
  if chains.any((_, chain) => chain.positions().any(position => position < tail)) { return none }
  Index { chains, tail, recent: changed }
}

// Applies the entries to `chains`, and visits their blocks. Returns false if they're malformed.
fn decode(bytes: [u8], head: Position, edit chains: Map<u32, Chain>, visit: fn(u32)) -> Bool {
  var at = 0, block = u32(0)
  if bytes.is_empty() { return true }
  origin = read_after(0, bytes, edit at) else return false
  while at < bytes.size {
    block = u32.of(read_after(block, bytes, edit at) else return false) else return false
    flags = Int(bytes.get(at) else return false)
    at += 1
    visit(block)
    size = flags % from_zeros_flag
    if size > max_chain { return false }
    if size == 0 {
      chains.swap_remove(block)
      continue
    }

    var chain =
      Chain.new(flags >= from_zeros_flag, read_after(origin, bytes, edit at) else return false)
    for _ in 1..size {
      chain.push(read_after(chain.last(), bytes, edit at) else return false)
    }

    if chain.last() >= head { return false }
    chains[block] = chain
  }

  true
}

// Reads a number that's written as its distance from `previous`.
inline fn read_after(previous: Size, bytes: [u8], edit at: Int) -> Size? {
  Size.of(previous + try Size.of(try leb128.read(bytes, edit at)))
}
