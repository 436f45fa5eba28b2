// Ranges of the tree's keys. They go by prefixes, so a folder's entries are all in one or all out.

import ../files/node { Key }
import ../files/tree { Prefix }

// The keys with a prefix from `low` up to `high`.
pub data Span { low: Prefix, high: Prefix }

pub const everything = Span { low: (0, 0), high: (u64.max_value(), 0) }

pub spec fn Span.has(self, prefix: Prefix) -> Bool { @low <= prefix and prefix < @high }

// Returns the `low` of a span that has this key and those after it.
pub fn start_at(key: Key) -> Prefix { (key.owner, key.offset) }

// Returns the `high` of a span that has all of the keys before this one.
pub fn end_before(key: Key) -> Prefix {
  (key.owner, if key.name.is_empty() { key.offset } else { 1 })
}

pub fn entries_of(folder: u64) -> Span { Span { low: (folder, 0), high: (folder, 1) } }

// Returns the keys of any extents of a file that start from `start` up to `end`.
pub fn extents_of(file: u64, start: Size, end: Size) -> Span {
  Span { low: (file, u64(start + 1)), high: (file, u64(end + 1)) }
}

pub fn Span.meets(self, others: [Span]) -> Bool {
  @low < @high and others.any(other => other.low < @high and @low < other.high)
}
