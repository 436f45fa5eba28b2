part of index

// A block's chain. It has no positions if the block has no chain.
spec data Entry { block: u32, from_zeros: Bool, positions: List<Position> }

// What one call of `encode` writes.
spec data Listing { origin: Position, entries: List<Entry> }

spec fn entry_for(block: u32, chain: Chain?) -> Entry {
  some(own) = chain else return Entry { block, from_zeros: false, positions: [] }
  Entry { block, from_zeros: own.from_zeros, positions: own.positions() }
}

spec fn entry_of(chains: Map<u32, Chain>, block: u32) -> Entry {
  entry_for(block, chains.get(block))
}

spec fn are_same(a: Map<u32, Chain>, b: Map<u32, Chain>) -> Bool {
  every block: u32 { entry_of(a, block) == entry_of(b, block) }
}

pub spec fn Index.has_chains_of(self, other: Index) -> Bool { are_same(@chains, other.chains) }

// Whether these bytes list all of the base's chains.
pub spec fn Index.has_base(self, bytes: [u8]) -> Bool {
  any listing: Listing {
    spells(bytes, listing)
      and is_from(listing, @base)
      and every block, _ in @base { lists(listing, block) }
  }
}

// Whether these bytes list all that has changed since.
pub spec fn Index.has_recent(self, bytes: [u8]) -> Bool {
  any listing: Listing {
    spells(bytes, listing)
      and is_from(listing, @chains)
      and every block in @recent { lists(listing, block) }
  }
}

pub spec fn Index.ends_before(self, head: Position) -> Bool {
  (every _, chain in @chains { chain.last() < head })
    and every _, chain in @base { chain.last() < head }
}

spec fn end_before(entries: [Entry], head: Position) -> Bool {
  every entry in entries {
    entry.positions.size == 0 or entry.positions[entry.positions.size - 1] < head
  }
}

spec fn is_from(listing: Listing, chains: Map<u32, Chain>) -> Bool {
  every entry in listing.entries { entry == entry_of(chains, entry.block) }
}

spec fn lists(listing: Listing, block: u32) -> Bool {
  any entry in listing.entries { entry.block == block }
}

spec fn is_place(chains: Map<u32, Chain>, block: u32, place: u32) -> Bool {
  if place < chains.size { chains.key_at(place) == block } else { not chains.has(block) }
}

spec fn are_applied(entries: [Entry], before: Map<u32, Chain>, after: Map<u32, Chain>) -> Bool {
  every block: u32 {
    entries.has(entry_of(after, block))
      or (after.get(block) == before.get(block) and every entry in entries { entry.block != block })
  }
}

// ## The format

spec fn spells(bytes: [u8], listing: Listing) -> Bool {
  bytes == bytes_of(listing) and are_in_order(listing.entries, 0, listing.origin)
}

spec fn bytes_of(listing: Listing) -> [u8] {
  if listing.entries.size == 0 { return [] }
  step_bytes(0, listing.origin) + entries_bytes(listing.entries, 0, listing.origin)
}

spec fn entries_bytes(entries: [Entry], previous: u32, origin: Position) -> [u8] {
  claim (result.size == 0) == (entries.size == 0)

  entry = entries.first() else return []
  step_bytes(previous, entry.block)
    + chain_bytes(entry.from_zeros, entry.positions, origin)
    + entries_bytes(entries[1..], entry.block, origin)
}

spec fn chain_bytes(from_zeros: Bool, positions: [Position], origin: Position) -> [u8] {
  [u8(min(positions.size, max_chain) + if from_zeros { from_zeros_flag } else { 0 })]
    + positions_bytes(positions, origin)
}

spec fn positions_bytes(positions: [Position], previous: Position) -> [u8] {
  position = positions.first() else return []
  step_bytes(previous, position) + positions_bytes(positions[1..], position)
}

spec fn step_bytes(previous: Int, n: Int) -> [u8] {
  opaque

  claim result.size > 0

  leb128.encoding(max(n - previous, 0))
}

spec fn are_in_order(entries: [Entry], previous: u32, origin: Position) -> Bool {
  entry = entries.first() else return true
  entry.block >= previous
    and entry.positions.size <= max_chain
    and (entry.positions.size > 0 or not entry.from_zeros)
    and are_rising(entry.positions, origin)
    and are_in_order(entries[1..], entry.block, origin)
}

spec fn are_rising(positions: [Position], previous: Position) -> Bool {
  position = positions.first() else return true
  position >= previous and are_rising(positions[1..], position)
}

proof fn every_step_reads_back(bytes: [u8], previous: Size) {
  claim every n: Size {
    if n >= previous and bytes.starts_with(step_bytes(previous, n)) {
      leb128.end(bytes, 0) == step_bytes(previous, n).size
        and leb128.first(bytes) == u64(n - previous)
    }
  }
}
