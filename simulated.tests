fn filled(byte: u8) -> List<u8> { List.filled(block_size, byte) }

test "a power cut keeps what was flushed, and may keep, lose or tear the rest" {
  var outcomes = Set<(Bool, Bool)>()
  for seed in 0..40 {
    var disk = SimulatedDisk.new(2)
    with Device = edit disk {
      expect Device.write(0, filled(1) + filled(1)) is :done
      expect Device.flush() is :done
      expect Device.write(1, filled(2)) is :done
    }

    disk.cut_power(seed)
    expect disk.block(0) == filled(1) and not disk.block(1).has(0)
    outcomes.add((disk.block(1).has(1), disk.block(1).has(2)))
  }

  expect outcomes == Set.of([(true, false), (false, true), (true, true)])
}

test "a stopped disk fails every call until it's restarted" {
  var disk = SimulatedDisk.new(2), bytes = filled(0)
  disk.stop_after(1)
  with Device = edit disk {
    expect Device.write(0, filled(1)) is :done
    expect Device.flush() is :failed
    expect Device.read(0, edit bytes) is :failed
  }

  disk.restart()
  with Device = edit disk { expect Device.read(0, edit bytes) is :done }
  expect bytes == filled(1) and disk.counts == Counts { blocks_read: 1 }
}
