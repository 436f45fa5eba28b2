type Letters = List<Bool> where it.size <= 12

fn name_of(prefix: u8, letters: Letters) -> List<u8> {
  List.filled(prefix % 20, u8('a')) + letters.map(is_high => if is_high { u8(0xff) } else { 0 })
}

test "names are in the order of their bytes" (prefix: u8, first: Letters, second: Letters) {
  (a, b) = (name_of(prefix, first), name_of(prefix, second))
  expect is_name_before(a, b) == a.less(b)
}

fn numbered(n: Int, name: [u8]) -> Cell {
  Cell { key: Key { owner: u64(n), offset: 0, name }, value: Value { number: u64(n), tag: 0 } }
}

test "a full node takes a cell in the room of removed ones, if that's enough" {
  name = List.filled(255, u8('a'))
  var leaf = Page.new(), total = 0
  while insert(edit leaf, total, numbered(total, name[..100])) { total += 1 }
  first = each(0, 7, total - 2)
  for _ in 0..2 { remove(edit leaf, first) }
  kept = copy leaf

  // The two cells had 258 bytes.
  expect not insert(edit leaf, first, numbered(first, name[..230]))
  expect insert(edit leaf, first, numbered(first, name[..229]))
  var expected = cells(kept)
  expected.insert(first, numbered(first, name[..229]))
  expect cells(leaf) == expected
}
