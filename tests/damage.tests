// What damage to a page costs while that page is waiting to be replayed.

import ../device { Device }
import ../journal/checkpoint
import ../journal/ring
import ../quickmount { Problem }
import ../simulated { SimulatedDisk }

// Leaves one page waiting, the leaf that has the size of the file "100", and returns its block.
fn resize_one_file() -> Int {
  quickmount.format()
  var volume = quickmount.mount()
  for i in 0..300 { _ = volume.create("{i}") }
  volume.sync()
  volume = quickmount.mount()
  while volume.recover().waiting > 0 {}

  volume.resize(volume.open("100"), 5)
  volume.sync()
  [leaf] = waiting_pages() else panic("a resize changes one page")
  leaf
}

fn waiting_pages() -> List<u32> {
  (saved, loaded) = checkpoint.load()
  var entries = loaded, reader = ring.Reader.new(saved.layout)
  _ = reader.scan(saved, (position, record) => {
    expect entries.add(record.block, record.kind, position)
  })

  entries.chains.keys()
}

test "a damaged page that's waiting stops neither recovery nor writes to other files"
    with Device = SimulatedDisk.new(400) {
  leaf = resize_one_file()
  Device.cut_power(0)
  Device.flip_bit(leaf, 20)
  var volume = quickmount.mount()
  if each(true, false) { expect volume.recover().waiting == 0 }

  // These take more than all of the journal.
  var path: Text = "299"
  for round in 0..2000 {
    new_path = "z{round}{"x".repeat(240)}"
    volume.rename(path, new_path)
    volume.sync()
    path = new_path
  }

  expect volume.progress().waiting == 0 and volume.size(volume.open(path)) == 0
  expect volume.size(volume.open("100")) fails Problem.damaged(leaf)
  volume = quickmount.mount()
  expect volume.size(volume.open("100")) fails Problem.damaged(leaf)
}
