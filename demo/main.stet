// A contest's file server loses power, and is serving again before it has replayed its journal.
import ../device { Device }
import ../quickmount
import ../simulated { SimulatedDisk }

const teams = 400
const rounds = 25

fn run_contest() {
  quickmount.format()
  var volume = quickmount.mount()
  for team in 0..teams { volume.make_folder("team{team}") }
  for round in 0..rounds {
    for team in 0..teams {
      volume.write(volume.create("team{team}/try{round}.py"), 0, "print({team * round})")
      volume.sync()
    }
  }
}

fn serve_after_crash(edit disk: SimulatedDisk) {
  var volume = with Device = edit disk { quickmount.mount() }
  waiting = volume.progress().waiting
  Console.print("Mounted after {disk.counts.blocks_read} reads, with {waiting} blocks to replay.")

  source = with Device = edit disk { volume.read_all(volume.open("team7/try6.py")) }
  Console.print("Read \"{source.utf8_lossy()}\" after {disk.counts.blocks_read} reads in all.")

  with Device = edit disk {
    volume.write(volume.create("team7/late.py"), 0, "print('still here')")
    for team in 300..teams {
      for entry in volume.list("team{team}") { volume.remove("team{team}/{entry.name}") }
    }

    volume.sync()
    progress = volume.recover()
    Console.print("Took a new submission, and removed those of 100 teams that withdrew.")
    Console.print(
      "Recovery has skipped {progress.skipped} freed blocks, and has {progress.waiting} to go."
    )
  }
}

fn main() {
  var disk = SimulatedDisk.new(1 << 19)
  with Device = edit disk { run_contest() }
  disk.cut_power(1)
  Console.print("The power fails after {teams * rounds} submissions.")

  var other = copy disk
  with Device = edit other {
    var volume = quickmount.mount()
    while volume.recover().waiting > 0 {}
  }

  Console.print("Replaying everything first would take {other.counts.blocks_read} reads.")
  serve_after_crash(edit disk)

  disk.cut_power(2)
  Console.print("The power fails again.")
  with Device = edit disk {
    var volume = quickmount.mount()
    Console.print("Read \"{volume.read_all(volume.open("team7/late.py")).utf8_lossy()}\".")
    while volume.recover().waiting > 0 {}
    Console.print("Recovery finishes in the background, after {volume.progress().replayed} blocks.")
  }
}
