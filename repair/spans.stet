// Ranges of the tree's keys. They go by prefixes, so a folder's entries are all in one or all out.

import ../files/node { Key }
import ../files/tree { Prefix }
import ../journal/page { Page }

// The keys with a prefix from `low` up to `high`.
pub data Span { low: Prefix, high: Prefix }

pub const everything = Span { low: (0, 0), high: (u64.max_value(), 0) }

pub spec fn Span.has(self, prefix: Prefix) -> Bool { @low <= prefix and prefix < @high }

// Returns the `low` of a span that has this key and those after it.
pub fn start_at(key: Key) -> Prefix { (key.owner, key.offset) }

// Returns the `high` of a span that has all of the keys before this one.
pub fn end_before(key: Key) -> Prefix {
  (key.owner, if key.name.is_empty() { key.offset } else { 1 })
}

// Returns the keys that no other leaf could have.
pub fn inside(leaf: Page) -> Span {
  cells = node.cells(leaf)
  Span { low: end_before(cells[0].key), high: start_at(cells[cells.size - 1].key) }
}

pub fn entries_of(folder: u64) -> Span { Span { low: (folder, 0), high: (folder, 1) } }

// Returns the keys of any extents of a file that start from `start` up to `end`.
pub fn extents_of(file: u64, start: Size, end: Size) -> Span {
  Span { low: (file, u64(start + 1)), high: (file, u64(end + 1)) }
}

pub fn Span.meets(self, others: [Span]) -> Bool {
  @low < @high and others.any(other => other.low < @high and @low < other.high)
}

spec fn is_in(all: [Span], prefix: Prefix) -> Bool {
  any span in all { span.has(prefix) }
}

// Returns the parts of this span that are in none of the others, which are sorted by `low`.
pub fn Span.without(self, others: [Span]) -> List<Span> {
  // No key is left out unless one of the others has it.
  claim every prefix: Prefix {
    not @has(prefix) or is_in(result, prefix) or is_in(others, prefix)
  }

  var parts = List<Span>(), low = @low
  for other in others {
    invariant every prefix: Prefix {
      not @has(prefix) or prefix >= low or is_in(parts, prefix) or is_in(others, prefix)
    }

    if not other.meets([Span { low, high: @high }]) { continue }
    if low < other.low { parts.push(Span { low, high: other.low }) }
    low = other.high
  }

  if low < @high { parts.push(Span { low, high: @high }) }
  parts
}
