type Letters = List<Bool> where it.size <= 12

fn name_of(prefix: u8, letters: Letters) -> List<u8> {
  List.filled(prefix % 20, u8('a')) + letters.map(is_high => if is_high { u8(0xff) } else { 0 })
}

test "names are in the order of their bytes" (prefix: u8, first: Letters, second: Letters) {
  (a, b) = (name_of(prefix, first), name_of(prefix, second))
  expect is_name_before(a, b) == a.less(b)
}
