// A volume with stamps goes on working after a version from before stamps has used it.

import ../device { Device }
import ../quickmount { Report }
import ../simulated { SimulatedDisk }
import ./model
import ./old_volume
import ./teams

test "when that version has taken one block and freed one, the volume can be emptied" {
  fresh = with Device = SimulatedDisk.new(4096) {
    quickmount.format()
    teams.recovered_volume().free_bytes()
  }

  with Device = old_volume.mixed_disk() {
    var volume = quickmount.mount()
    for entry in volume.list("") { volume.remove(entry.name) }
    volume.sync()
    expect volume.list("").is_empty() and volume.free_bytes() == fresh
  }
}

test "when that version has taken one block and freed one, a damaged root costs nothing"
    with Device = teams.recovered(old_volume.mixed_disk()) {
  var volume = quickmount.mount()
  before = model.dump(edit volume)
  Device.flip_bit(195, 300)
  volume = quickmount.mount()
  expect volume.repair() == Report { damaged: [195] }
  expect before.size == 359 and model.dump(edit volume) == before
}
