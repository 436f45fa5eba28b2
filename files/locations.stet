// Remembers where the files are that have all of their bytes in one extent, as most do. Reading one
// then needs no search of the tree. Whoever changes a file has to `note` its location, or none.

import ./contents { Location }
import ./tree { Tree }

// Ids that are near each other are in the same leaf, and so are learned together.
const group_size = 256

type Knowledge = unknown | in_tree | at(Location)

pub type Locations { max_groups: Size, groups: Map<u64, List<Knowledge>> = Map() }

// This takes less than a quarter of the memory that the cache does.
pub fn Locations.new(cache_pages: Size) -> Locations { Locations { max_groups: cache_pages / 4 } }

// Returns none if the tree has to be asked.
pub fn Locations.find(edit self, edit tree: Tree, file: u64) -> Location? {
  if @knowledge(file) is :unknown { @learn_around(edit tree, file) }
  if @knowledge(file) is :at(location) { location } else { none }
}

inline fn Locations.knowledge(self, file: u64) -> Knowledge {
  group = @groups.get(file / group_size) else return :unknown
  group[Int(file % group_size)]
}

fn Locations.learn_around(edit self, edit tree: Tree, file: u64) {
  @note(file, none)
  contents.each_file_near(edit tree, file, (other, location) => @note(other, location))
}

pub inline fn Locations.note(edit self, file: u64, location: Location?) {
  if @groups.size > @max_groups and not @groups.has(file / group_size) { @groups.clear() }
  edit group =
    @groups.get_or_insert_by(file / group_size, () => List.filled(group_size, Knowledge.unknown))
  group[Int(file % group_size)] = if location is some(known) { :at(known) } else { :in_tree }
}
