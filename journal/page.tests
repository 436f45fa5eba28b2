data Stroke { at: u16, size: u8, byte: u8 }

fn painted(take page: Page, strokes: [Stroke]) -> Page {
  page.forget_changes()
  for stroke in strokes {
    start = Int(stroke.at) % body_size
    page.span(start, min(start + stroke.size, body_size)).fill(stroke.byte)
  }

  page.seal(7)
  page
}

fn patch_of(page: Page) -> List<u8> {
  var patch = List<u8>()
  page.put_patch(edit patch)
  patch
}

test "a patch gives the new page, from the old one or a torn mix of both" (
  first: List<Stroke>,
  second: List<Stroke>,
  tear: u16,
) {
  before = painted(Page.new(), first)
  after = painted(before, second)
  cut = Int(tear) % (block_size + 1)
  var page = after.bytes[..cut] + before.bytes[cut..]
  expect apply_patch(edit page, patch_of(after))
  expect page == after.bytes and is_sealed(page, 7) and not is_sealed(page, 8)
}

test "an image gives the whole page, from zeros" (strokes: List<Stroke>) {
  page = painted(painted(Page.new(), strokes), [])
  var image = List<u8>(), bytes = copy zeros[..]
  page.put_image(edit image)
  expect apply_patch(edit bytes, image) and bytes == page.bytes
}

test "a patch is small for a small change, and has a limit for any change" {
  var page = Page.new()
  expect patch_of(page).is_empty()
  expect patch_of(painted(page, [Stroke { at: 9, size: 1, byte: 1 }])).size == 24
  page.span(0, used_size).fill(1)
  expect patch_of(page).size == max_patch_size
}

test "a malformed patch is refused" {
  var page = copy zeros[..]
  expect not apply_patch(edit page, [0, 0, 8])
  expect not apply_patch(edit page, [0, 0, 2, 0, 1])
  expect not apply_patch(edit page, [0xff, 0x0f, 1, 0, 1])
}
