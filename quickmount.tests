import ./simulated { SimulatedDisk }

with Device = SimulatedDisk.new(2000)

fn fresh() -> Volume {
  format()
  mount()
}

fn Volume.names_in(edit self, path: Str) -> List<Text> { @list(path).map(entry => entry.name) }

test "folders are made, listed in order and removed" {
  var volume = fresh()
  for path in ["teams", "/teams/zebra", "teams//émus/", "teams/ant"] { volume.make_folder(path) }
  expect volume.list("/") == [Entry { name: "teams", kind: :folder }]
  volume.remove("teams/zebra")
  expect volume.names_in("teams") == ["ant", "émus"]

  expect volume.make_folder("teams") fails :exists
  expect volume.make_folder("judges/ann") fails :missing
  expect volume.remove("teams") fails :not_empty
  expect volume.remove("teams/zebra") fails :missing
}

test "bad paths are refused" {
  var volume = fresh()
  volume.make_folder("n".repeat(255))
  expect volume.make_folder(each("", "/", ".", "a/..", "n".repeat(256))) fails :bad_path
}

test "a crash keeps what was synced" {
  var volume = fresh()
  volume.make_folder("kept")
  volume.sync()
  volume.make_folder("lost")
  Device.cut_power(each(0..4))

  volume = mount()
  expect volume.names_in("") == ["kept"] and volume.progress().waiting == 2
  expect volume.recover().waiting == 0 and volume.names_in("") == ["kept"]
}

test "after a failed change, every call is refused until the next mount" {
  var volume = fresh()
  volume.make_folder("a")
  Device.stop_after(0)
  expect volume.sync() fails :device_failed
  Device.restart()
  expect volume.sync() fails :needs_mount
  expect volume.list("") fails :needs_mount
  expect volume.recover() fails :needs_mount
  volume = mount()
  expect volume.list("").is_empty()
}

test "a failed read does no lasting harm" {
  var volume = fresh()
  Device.read.answer_next(each(:failed, :canceled))
  expect volume.make_folder("a") fails :device_failed
  expect volume.make_folder("a") succeeds
}

test "sizes that can't work are refused" {
  expect mount() fails :not_formatted
  expect format(each(-1, 127, 2000, 1 << 40)) fails :bad_size
  expect format(128) succeeds
  with Device = SimulatedDisk.new(each(0, 130, 1 << 32)) { expect format() fails :bad_size }
}
