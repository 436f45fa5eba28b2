// The space of what's removed comes back, though files that stay shared its pages.

import ../device { Device }
import ../quickmount { Volume }
import ../simulated { SimulatedDisk }

fn fresh() -> Volume {
  quickmount.format()
  quickmount.mount()
}

test "a thousand practice rounds don't fill the disk" with Device = SimulatedDisk.new(1024) {
  set_time_limit(120s)
  var volume = fresh()
  (free, is_at_once) = (volume.free_bytes(), each(true, false))
  for round in 0..1000 {
    volume.make_folder("practice")
    for i in 0..300 { _ = volume.create("practice/s{i}") }
    _ = volume.create("done{round}")
    if is_at_once {
      volume.remove_all("practice")
    } else {
      for i in 0..300 { volume.remove("practice/s{i}") }
      volume.remove("practice")
    }
  }

  // By themselves, the files that are left take 106,496 bytes.
  expect free - volume.free_bytes() <= 442_368
}

test "when all but one team is removed, little more than that one's space stays in use"
    with Device = SimulatedDisk.new(262_144) {
  set_time_limit(120s)
  var volume = fresh()
  free = volume.free_bytes()
  for team in 0..50 { volume.make_folder("t{team}") }
  for i in 0..200_000 {
    volume.write(volume.create("t{i % 50}/s{i}"), 0, "x".repeat(30))
  }

  for team in 1..50 { volume.remove_all("t{team}") }

  // By itself, that team takes 16,945,152 bytes, of which 16,384,000 are contents.
  expect free - volume.free_bytes() <= 18_644_992
}
