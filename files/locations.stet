// Remembers where the files are that have all of their bytes in one extent, as most do. Reading one
// then needs no search of the tree. Whoever changes a file has to `note` its location, or none.

import ./contents { Location }
import ./tree { Tree }

// Ids that are near each other are in the same leaf, and so are learned together.
const group_size = 1024

// No file starts at block 0, so these can stand in for a location without making it any larger.
const unknown = Location { first: 0, size: 0 }
const in_tree = Location { first: 0, size: 1 }

type Group = List<Location> where it.size == group_size

pub type Locations { max_groups: Size, groups: Map<u64, Group> = Map() }

// Where a file is thought to be.
pub spec fn Locations.remembered(self, file: u64) -> Location? {
  location = @entry(file)
  if location.first == 0 { none } else { location }
}

// This takes about a quarter of the memory that the cache does, at most.
pub fn Locations.new(cache_pages: Size) -> Locations { Locations { max_groups: cache_pages / 8 } }

// Returns none if the tree has to be asked.
pub fn Locations.find(edit self, edit tree: Tree, file: u64) -> Location? {
  claim if succeeds { result == @remembered(file) }

  if @entry(file) == unknown { @learn_around(edit tree, file) }
  location = @entry(file)
  if location.first == 0 { none } else { location }
}

pub fn Locations.each(self, visit: fn(u64, Location)) {
  for number, group in @groups {
    for i, location in group {
      if location.first != 0 { visit(number * group_size + u64(i), location) }
    }
  }
}

inline fn Locations.entry(self, file: u64) -> Location {
  group = @groups.get(file / group_size) else return unknown
  group[Int(file % group_size)]
}

fn Locations.learn_around(edit self, edit tree: Tree, file: u64) {
  @note(file, none)
  contents.each_file_near(edit tree, file, (other, location) => {
    // Where most files have been removed, a leaf could otherwise need a group for each of its own.
    if other / group_size == file / group_size { @note(other, location) }
  })
}

pub inline fn Locations.note(edit self, file: u64, location: Location?) {
  claim @remembered(file) == if location?.first == 0 { none } else { location }

  // It may forget other files, but it never gives one a new location.
  claim every other: u64 {
    other == file
      or @remembered(other) is none
      or @remembered(other) == (old self).remembered(other)
  }

  if @groups.size > @max_groups and not @groups.has(file / group_size) { @groups.clear() }
  edit group = @groups.get_or_insert_by(file / group_size, () => List.filled(group_size, unknown))
  group[Int(file % group_size)] = location else in_tree
}
