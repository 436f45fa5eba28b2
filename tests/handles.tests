// A handle never reaches any file but its own.

import ../device { Device }
import ../quickmount { File, Problem, Volume }
import ../simulated { SimulatedDisk }
import ./volumes

type Name = u8 where it < 2
type Use = size | read | read_all | write | resize
type Step = open(Name) | remove(Name) | sync | crash | use(u8, Use) | switch_volume

// Each file is given a mark of its own as its contents. Mounts are numbered across both volumes.
data Held { file: File, mount: Int, mark: List<u8> }
type Server { disk: SimulatedDisk, volume: Volume, mount: Int }

fn Server.new(mount: Int) -> Server {
  var disk = SimulatedDisk.new(260)
  volume = with Device = edit disk { volumes.fresh() }

  Server { disk, volume, mount }
}

fn all_contents(edit volume: Volume) -> List<List<u8>> {
  volume.list("").map(entry => volume.read_all(volume.open(entry.name)))
}

// Returns whether the answer is right for the handle's own file. A change gives that file what it
// has already, so it only shows if it reaches another.
fn use_handle(edit volume: Volume, held: Held, use: Use) -> Bool {
  Held { file, mark, .. } = held
  var bytes = List.filled(mark.size, u8(0))
  match use {
    :size => return volume.size(file) == mark.size
    :read => return volume.read(file, 0, edit bytes) == mark.size and bytes == mark
    :read_all => return volume.read_all(file) == mark
    :write => volume.write(file, 0, mark)
    :resize => volume.resize(file, mark.size)
  }

  true
}

fn expect_own_file(edit volume: Volume, mount: Int, held: Held, use: Use) {
  before = all_contents(edit volume)
  if held.mount != mount {
    expect use_handle(edit volume, held, use) fails Problem.stale
  } else if before.has(held.mark) {
    expect use_handle(edit volume, held, use)
  } else {
    expect use_handle(edit volume, held, use) fails Problem.missing
  }

  expect all_contents(edit volume) == before
}

test "whatever happens on two volumes, a handle reaches its own file or none" (steps: List<Step>) {
  var server = Server.new(-1), other = Server.new(-2), handles = List<Held>()
  for i, step in steps {
    if step == :switch_volume { swap(edit server, edit other) }
    if step == :crash { server.disk.cut_power(i) }
    edit volume = server.volume
    with Device = edit server.disk {
      match step {
        :open(name) => {
          file = volume.open("{name}") catch :missing { volume.create("{name}") }
          if volume.size(file) == 0 { volume.write(file, 0, List.filled(i + 1, u8.wrap(i))) }
          handles.push(Held { file, mount: server.mount, mark: volume.read_all(file) })
        }
        :remove(name) => volume.remove("{name}") catch :missing {}
        :sync => volume.sync()
        :crash => (volume, server.mount) = (quickmount.mount(), i)
        :use(which, use) if not handles.is_empty() => {
          expect_own_file(edit volume, server.mount, handles[Int(which) % handles.size], use)
        }
        :use(_, _) | :switch_volume => {}
      }
    }
  }
}
