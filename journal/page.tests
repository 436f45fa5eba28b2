data Stroke { at: u16, size: u8, byte: u8 }

fn painted(page: [u8], strokes: [Stroke]) -> List<u8> {
  var result = copy page
  for stroke in strokes {
    start = Int(stroke.at) % body_size
    result[start..min(start + stroke.size, body_size)].fill(stroke.byte)
  }

  seal(edit result, 7)
  result
}

fn patch_between(before: [u8], after: [u8]) -> List<u8> {
  var patch = List<u8>()
  put_patch(edit patch, before, after)
  patch
}

test "a patch gives the new page, from the old one or a torn mix of both" (
  first: List<Stroke>,
  second: List<Stroke>,
  tear: u16,
) {
  before = painted(zeros, first)
  after = painted(before, second)
  cut = Int(tear) % (block_size + 1)
  var page = after[..cut] + before[cut..]
  expect apply_patch(edit page, patch_between(before, after))
  expect page == after and is_sealed(page, 7) and not is_sealed(page, 8)
}

test "a patch is small for a small change, and has a limit for any change" {
  before = painted(zeros, [])
  expect patch_between(before, before).is_empty()
  expect patch_between(before, painted(before, [Stroke { at: 9, size: 1, byte: 1 }])).size == 24
  expect patch_between(zeros, List.filled(block_size, u8(1))).size == max_patch_size
}

test "a malformed patch is refused" {
  var page = copy zeros[..]
  expect not apply_patch(edit page, [0, 0, 8])
  expect not apply_patch(edit page, [0, 0, 2, 0, 1])
  expect not apply_patch(edit page, [0xff, 0x0f, 1, 0, 1])
}
