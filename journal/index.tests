type Block = u32 where it < 6
type Step = change(Block) | free(Block) | write_home(Block) | release | save_all

test "a saved index loads as it was" (steps: List<Step>) {
  var index = Index.new(), base = index.encode_all()
  for position, step in steps {
    match step {
      :change(block) => expect index.add(block, index.next_kind(block, position), position)
      :free(block) => expect index.add(block, :freed, position)
      :write_home(block) => index.forget(block)
      :release => index.release(position)
      :save_all => base = index.encode_all()
    }

    loaded = try load(base, index.encode_recent(), index.tail, position + 1)
    expect loaded.chains == index.chains and loaded.recent == index.recent
  }
}

test "a full chain starts again from an image, which lets its records be released" {
  var index = Index.new()
  for position in 0..max_chain { expect index.add(5, index.next_kind(5, position), position) }
  index.release(max_chain)
  expect index.tail == 0 and index.blocks_before(1) == [5]
  expect not index.add(5, :next, max_chain)
  expect index.next_kind(5, max_chain - 1) == :next and index.add(5, :next, max_chain - 1)

  expect index.next_kind(5, max_chain) == :image and index.add(5, :image, max_chain)
  index.release(100)
  expect index.tail == max_chain and index.blocks_before(max_chain).is_empty()
}

test "the longest entry fits its limit" {
  var index = Index.new()
  for i in 1..=max_chain {
    expect index.add(0xffff_ffff, index.next_kind(0xffff_ffff, i << 18), i << 18)
  }

  expect index.encode_all().size <= max_entry_size
}

test "an index that points outside the journal is refused" {
  var index = Index.new()
  expect index.add(1, :first, 5)
  base = index.encode_all()
  expect load(base, [0], 5, 6) is not none
  expect load(base, [0], 6, 6) is none and load(base, [0], 5, 5) is none
  expect load(base[..base.size - 1], [0], 5, 6) is none
}
