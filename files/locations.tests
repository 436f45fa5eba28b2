import ../device { Device }
import ../journal/layout { Layout }
import ../simulated { SimulatedDisk }
import ./space

test "files whose ids are far apart are found, and no more groups are kept than the limit"
    with Device = SimulatedDisk.new(1000) {
  var tree = Tree.new(space.format(Layout { block_count: 1000, journal_blocks: 200 }, 16))
  for i in 0..40 { contents.set_size(edit tree, u64(i * 700), 0) }
  written =
    List.filled_by(40, i => contents.write(edit tree, u64(i * 700), 0, 0, "x".repeat(i + 1)))
  var known = Locations.new(16)
  for _ in 0..2 {
    for i, location in written {
      expect location is not none and known.find(edit tree, u64(i * 700)) == location
      expect known.find(edit tree, u64(i * 700 + 1)) is none and known.groups.size <= 3
    }
  }
}
