fn hash_for(n: Int) -> u32 {
  hash_of(Key { owner: u64(n % 50), offset: 0, name: "file{n}.txt" })
}

test "nearly every hint is kept as the table grows, and a full table stays its size" {
  count = 5000
  cache_pages = each(1, 1000)
  var hints = Shortcuts.new(cache_pages)
  for n in 0..count {
    hints.add(hash_for(n), Shortcut { frame: u32(n), cell_start: 1 + n % 4000 })
  }

  var found = 0
  for n in 0..count {
    hint = hints.find(hash_for(n)) else continue
    expect hint == Shortcut { frame: u32(n), cell_start: 1 + n % 4000 }
    found += 1
  }

  expect if cache_pages == 1 { hints.slots.size == 128 } else { found > count * 99 / 100 }
}
