// The index says, for each page whose home block is out of date, which journal blocks have its
// records. That list is the page's chain.

part proofs/index

import leb128

// Counts journal blocks from when the volume was formatted, and so never wraps around.
pub type Position = Size

// No page takes more journal reads than this to replay.
pub const max_chain = 8

// An entry has a block (5 bytes at most), a flag byte and its positions (3 bytes each at most,
// since no journal has more than 2^21 blocks).
pub const max_entry_size = 32

const from_zeros_flag = 0x80

// What a record does to its page's chain.
pub table Kind {
  first  // Starts a chain, with a patch to what's in the home block.
  image  // Starts a chain, with a patch to a page of zeros.
  next   // Adds a patch to a chain.
  freed  // Ends a chain, whose records must never be replayed.
}

// Its positions are held inline, since a mount loads thousands of chains.
pub type Chain {
  pub readonly from_zeros: Bool,
  pub readonly size: Int where 1 <= it <= max_chain,
  slots: [Position; max_chain],
}

fn Chain.new(from_zeros: Bool, first: Position) -> Chain {
  Chain { from_zeros, size: 1, slots: [first; max_chain] }
}

pub fn Chain.positions(self) -> [Position] { @slots[..@size] }

// Returns the part of the chain that's after a position, as patches to the home block.
pub fn Chain.after(self, position: Position) -> Chain? {
  claim if result is some(rest) { not rest.from_zeros and rest.last() == @last() }
  claim if result is not none { @last() > position }

  if @last() <= position { return none }
  later = @positions().filter(each => each > position)
  var rest = Chain.new(false, later[0])
  for each in later[1..] { rest.push(each) }
  rest
}

pub fn Chain.last(self) -> Position { @slots[@size - 1] }

fn Chain.push(edit self, position: Position) {
  require @size < max_chain
  claim @size == old @size + 1

  @slots[@size] = position
  @size += 1
}

pub type Index {
  pub readonly chains: Map<u32, Chain> = Map(),

  // The journal before this position has been released.
  pub readonly tail: Position = 0,

  // The blocks whose entries have changed since the whole index was saved.
  recent: Set<u32> = Set(),

  // The chains as they were then.
  base: ProofOnly<Map<u32, Chain>> = proof_only(Map()),
}
  claim every block: u32 { @recent.has(block) or @chains.get(block) == @base.get(block) }

  // No chain ever has a record in the part of the journal that has been released.
  claim every _, chain in @chains {
    every position in chain.positions() { position >= @tail }
  }

pub fn Index.new() -> Index { Index {} }

// Returns the kind of record for a page's next change. A full chain starts again from an image.
pub fn Index.next_kind(self, block: u32, position: Position) -> Kind {
  chain = @chains.get(block) else return :first
  if chain.size < max_chain or chain.last() == position { :next } else { :image }
}

pub fn Index.chain_size(self, block: u32) -> Size { @chains.get(block)?.size else 0 }

// Takes note of a record. Returns false if it doesn't follow from the page's chain.
pub fn Index.add(edit self, block: u32, kind: Kind, position: Position) -> Bool {
  require position >= @tail
  claim result == (kind != :next or (old self).next_kind(block, position) == :next)
  claim if kind == :freed { not @chains.has(block) }
  claim if kind is :first | :image {
    @chains.get(block) is some(chain)
      and chain.positions() == [position]
      and chain.from_zeros == (kind == :image)
  }

  claim if kind == :next and result {
    (old @chains).get(block) is some(before)
      and @chains.get(block) is some(chain)
      and chain.from_zeros == before.from_zeros
      and chain.positions()
        == if before.last() == position {
          before.positions()
        } else {
          before.positions() + [position]
        }
  }

  claim @tail == old @tail
  claim every other: u32 {
    other == block or @chains.get(other) == (old @chains).get(other)
  }

  match kind {
    :first | :image => @chains[block] = Chain.new(kind == :image, position)
    :next => {
      edit chain = @chains.get(block) else return false
      if chain.last() != position {
        if chain.size == max_chain { return false }
        chain.push(position)
      }
    }
    :freed => @chains.swap_remove(block)
  }

  @recent.add(block)
  true
}

// Drops the chain of a page whose home block is now up to date.
pub fn Index.forget(edit self, block: u32) {
  claim not @chains.has(block)
  claim every other: u32 {
    other == block or @chains.get(other) == (old @chains).get(other)
  }

  @chains.swap_remove(block)
  @recent.add(block)
}

// Releases as much of the journal before `limit` as no chain depends on.
pub fn Index.release(edit self, limit: Position) {
  require limit >= @tail
  claim identical(@chains, old @chains) and old @tail <= @tail <= limit
  claim @tail == limit or @chains.values().any(chain => chain.positions().has(@tail))

  var oldest = limit
  for _, chain in @chains {
    for position in chain.positions() { oldest = min(oldest, position) }
  }

  @tail = oldest
}

// Returns the blocks that have a record before `limit`.
pub fn Index.blocks_before(self, limit: Int) -> List<u32> {
  @chains.filter_map((block, chain) => if chain.positions()[0] < limit { block } else { none })
}

// Encodes every entry, as the base that later results of `encode_recent` are to be loaded over.
pub fn Index.encode_all(edit self) -> List<u8> {
  claim @has_base(result) and @has_recent([]) and identical(@base, @chains)

  @recent.clear()
  @base = proof_only(@chains)
  prove spells([], Listing { origin: 0, entries: [] })
  @encode(List.filled_by(@chains.size, i => (@chains.key_at(i), u32(i))))
}

pub fn Index.encode_recent(self) -> List<u8> {
  claim @has_recent(result)

  @encode(@recent.map(block => (block, u32(@chains.position(block) else @chains.size))))
}

// Takes blocks, each with its place in `chains`, or a place past the end if it has no chain. Each
// block and position is written as its distance from the one before, which keeps it short.
fn Index.encode(self, take blocks: List<(u32, u32)>) -> List<u8> {
  proved require every (block, place) in blocks { is_place(@chains, block, place) }
  claim any listing: Listing {
    spells(result, listing)
      and is_from(listing, @chains)
      and every (block, _) in old blocks { lists(listing, block) }
  }

  var out = List<u8>(), previous_block = u32(0)
  blocks.sort_by_int(((block, _)) => Int(block))
  spec listing = Listing {
    origin: @tail,
    entries: blocks.map(((block, _)) => entry_of(@chains, block)),
  }

  prove is_from(listing, @chains) and every (block, _) in old blocks { lists(listing, block) }
  if blocks.is_empty() {
    prove spells(out, listing)
    return out
  }

  out.reserve(8 * blocks.size)
  leb128.put(edit out, u64(@tail))
  for i, (block, place) in blocks {
    invariant out + entries_bytes(listing.entries[i..], previous_block, @tail) == bytes_of(listing)
    invariant are_in_order(listing.entries[i..], previous_block, @tail)
      == are_in_order(listing.entries, 0, @tail)

    prove is_place(@chains, block, place) and listing.entries[i] == entry_of(@chains, block)
    prove listing.entries[i..][1..] == listing.entries[i + 1..]
    put_after(edit out, previous_block, block)
    previous_block = block
    if place < @chains.size {
      put_chain(edit out, @chains.value_at(place), @tail)
    } else {
      out.push(0)
    }
  }

  prove spells(out, listing)
  out
}

inline fn put_chain(edit out: List<u8>, chain: Chain, origin: Position) {
  claim out == old out + chain_bytes(chain.from_zeros, chain.positions(), origin)
  claim are_rising(chain.positions(), origin)

  out.push(u8(chain.size + if chain.from_zeros { from_zeros_flag } else { 0 }))
  var previous = origin
  for i, position in chain.positions() {
    invariant are_rising(chain.positions()[i..], previous) == are_rising(chain.positions(), origin)

    put_after(edit out, previous, position)
    previous = position
  }
}

inline fn put_after(edit out: List<u8>, previous: Size, n: Size) {
  claim n >= previous and out == old out + step_bytes(previous, n)

  leb128.put(edit out, u64(n - previous))
}

// Rebuilds an index that was saved with this tail and head, or returns none if it's malformed.
pub fn load(base: [u8], recent: [u8], tail: Position, head: Position) -> Index? {
  // It gives back what was saved, and what's saved later can be loaded over the same base.
  claim every saved: Index {
    if saved.has_base(base)
        and saved.has_recent(recent)
        and saved.tail == tail
        and saved.ends_before(head) {
      result is some(loaded) and loaded.has_chains_of(saved) and loaded.has_base(base)
    }
  }

  claim if result is some(loaded) { loaded.tail == tail }

  var chains = Map<u32, Chain>(), changed = Set<u32>()

  // An entry takes at least 3 bytes, and usually about 5.
  chains.reserve((base.size + recent.size) / 4)
  is_base_whole = decode(base, head, edit chains, edit changed, false)
  spec first = chains
  prove every saved: Index {
    if saved.has_base(base) and saved.ends_before(head) {
      is_base_whole and are_same(first, saved.base)
    }
  }

  if not is_base_whole { return none }
  is_recent_whole = decode(recent, head, edit chains, edit changed, true)
  prove every saved: Index {
    if saved.has_base(base) and saved.has_recent(recent) and saved.ends_before(head) {
      is_recent_whole and are_same(chains, saved.chains)
    }
  }

  if not is_recent_whole { return none }
  if chains.any((_, chain) => chain.positions().any(position => position < tail)) { return none }
  Index { chains, tail, recent: changed, base: proof_only(first) }
}

// Applies the entries to `chains`, and if they're recent, adds their blocks to `changed`. Returns
// false if they're malformed.
fn decode(
  bytes: [u8],
  head: Position,
  edit chains: Map<u32, Chain>,
  edit changed: Set<u32>,
  is_recent: Bool,
) -> Bool {
  claim every listing: Listing {
    if spells(bytes, listing) and end_before(listing.entries, head) {
      result and are_applied(listing.entries, old chains, chains)
    }
  }

  claim if is_recent {
    every block: u32 {
      changed.has(block) or chains.get(block) == (old chains).get(block)
    }
  }

  var at = 0, block = u32(0)
  if bytes.is_empty() { return true }
  origin = read_after(0, bytes, edit at) else return false
  spec var done = 0
  while at < bytes.size {
    invariant 0 <= at <= bytes.size and done >= 0
    invariant if is_recent {
      every each: u32 {
        changed.has(each) or chains.get(each) == (old chains).get(each)
      }
    }

    invariant every listing: Listing {
      if spells(bytes, listing) and end_before(listing.entries, head) {
        origin == listing.origin
          and done <= listing.entries.size
          and bytes[at..] == entries_bytes(listing.entries[done..], block, origin)
          and are_in_order(listing.entries[done..], block, origin)
          and are_applied(listing.entries[..done], old chains, chains)
      }
    }

    decreases bytes.size - at

    (next, chain) = read_entry(block, origin, bytes, edit at) else return false
    block = next
    if is_recent { changed.add(block) }
    match chain {
      none => chains.swap_remove(block)
      some(own) => {
        if own.last() >= head { return false }
        chains[block] = own
      }
    }

    spec done += 1
  }

  true
}

inline fn read_entry(previous: u32, origin: Position, bytes: [u8], edit at: Int) -> (u32, Chain?)? {
  require 0 <= at <= bytes.size
  claim if result is not none { old at < at <= bytes.size }
  claim every entries: List<Entry> {
    if entries.size > 0
        and bytes[old at..] == entries_bytes(entries, previous, origin)
        and are_in_order(entries, previous, origin) {
      result is some((block, chain))
        and entry_for(block, chain) == entries[0]
        and bytes[at..] == entries_bytes(entries[1..], block, origin)
    }
  }

  block = try u32.of(try read_after(previous, bytes, edit at))
  flags = Int(try bytes.get(at))
  at += 1
  size = flags % from_zeros_flag
  if size > max_chain { return none }
  if size == 0 { return (block, none) }
  (block, try read_chain(flags >= from_zeros_flag, size, origin, bytes, edit at))
}

inline fn read_chain(
  from_zeros: Bool,
  size: Size,
  origin: Position,
  bytes: [u8],
  edit at: Int,
) -> Chain? {
  require 1 <= size <= max_chain, 0 <= at <= bytes.size
  claim old at <= at <= bytes.size
  claim if result is some(chain) { chain.from_zeros == from_zeros }
  claim every positions: List<Position> {
    if positions.size == size
        and are_rising(positions, origin)
        and bytes[old at..].starts_with(positions_bytes(positions, origin)) {
      result is some(chain)
        and chain.positions() == positions
        and bytes[old at..] == positions_bytes(positions, origin) + bytes[at..]
    }
  }

  var chain = Chain.new(from_zeros, try read_after(origin, bytes, edit at))
  for i in 1..size {
    invariant chain.size == i
    invariant chain.from_zeros == from_zeros and old at <= at <= bytes.size
    invariant every positions: List<Position> {
      if positions.size == size
          and are_rising(positions, origin)
          and bytes[old at..].starts_with(positions_bytes(positions, origin)) {
        chain.positions() == positions[..i]
          and are_rising(positions[i..], chain.last())
          and positions_bytes(positions, origin)
            == bytes[old at..at] + positions_bytes(positions[i..], chain.last())
      }
    }

    chain.push(try read_after(chain.last(), bytes, edit at))
  }

  chain
}

// Reads a number that's written as its distance from `previous`.
inline fn read_after(previous: Size, bytes: [u8], edit at: Int) -> Size? {
  require 0 <= at <= bytes.size
  claim old at <= at <= bytes.size and (result is none or old at < at)
  claim every n: Size {
    if n >= previous and bytes[old at..].starts_with(step_bytes(previous, n)) {
      result == n and bytes[old at..] == step_bytes(previous, n) + bytes[at..]
    }
  }

  proof every_step_reads_back(bytes[at..], previous)
  Size.of(previous + try Size.of(try leb128.read(bytes, edit at)))
}
