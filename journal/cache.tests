type Block = u32 where 1 <= it <= 8
type Step = use(Block) | pin(Block) | unpin(Block) | remove(Block)

fn Cache.use(edit self, block: u32) -> ignorable u32 {
  if @peek(block) is some(frame) {
    expect @use_frame(frame) == block
    return frame
  }

  frame = @admit(block)
  @page(frame).store_le32(0, block)
  frame
}

test "each page keeps its frame, and a pinned one stays" (steps: List<Step>) {
  var cache = Cache.new(2), pinned = Set<u32>(), most_pinned = 0
  for step in steps {
    match step {
      :use(block) => cache.use(block)
      :pin(block) => {
        cache.pin(cache.use(block))
        pinned.add(block)
      }
      :unpin(block) => if pinned.swap_remove(block) { cache.unpin(try cache.peek(block)) }
      :remove(block) => {
        cache.remove(block)
        pinned.swap_remove(block)
      }
    }

    most_pinned = max(most_pinned, pinned.size)
    expect pinned.all(block => cache.peek(block) is not none)
    expect cache.tenants.size <= 2 + most_pinned
    for block in u32(1)..=8 {
      if cache.peek(block) is some(frame) { expect cache.page(frame).bytes.load_le32(0) == block }
    }
  }
}

test "a page that's in steady use outlasts those that are used once" {
  var cache = Cache.new(8), misses = 0
  for block in 2..200 {
    misses += Int(cache.peek(1) is none)
    cache.use(1)
    cache.use(u32(block))
  }

  expect misses <= 2
}
