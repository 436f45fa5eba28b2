fn link(folder: u64, name: Str, id: u64, kind: names.Kind) -> Link {
  Link { folder, name, item: Item { id, kind } }
}

const empty = FileRecord { size: 0 }

test "a report's paths follow a folder to lost+found, unless none of its entries is left" {
  var all = Inventory {
    links: [
      link(1, "inner", 3, :folder),
      link(1, "gone", 4, :file),
      link(2, "gone too", 5, :file),
      link(3, "kept", 6, :file),
    ],
    files: Map.of_pairs([(u64(6), empty), (7, empty)]),
    last_id: 7,
  }

  gaps = [Span { low: (0, 0), high: (1, 1) }, Span { low: (3, 0), high: (6, 0) }]
  expect mend_names(edit all, gaps) == Report {
    lost: ["/lost+found/1/gone"],
    incomplete: ["/", "/lost+found/1", "/lost+found/1/inner"],
    found: ["/lost+found/1", "/lost+found/2"],
  }

  expect all.links.map(each => each.name) == ["inner", "kept", "lost+found", "1", "2"]
}

test "a file is kept unless a lost key could be that of one of its extents" {
  // Its second and fourth blocks are gaps.
  extents = [0, 2].map(i => Extent { start: i * block_size, end: i * block_size + 9, first: 500 })
  file = FileRecord { size: 4 * block_size, extents }
  block = each(0..6)
  gap = spans.extents_of(7, block * block_size, (block + 1) * block_size)
  expect is_whole(7, file, [gap]) == (block != 1 and block != 3)
}
