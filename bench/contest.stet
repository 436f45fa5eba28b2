// Times a contest's file server on an 8 GiB disk in memory, and its wait after each power cut.
// An argument gives another number of submissions.
import random { Rng }
import ../device { Device }
import ../quickmount { File, Volume }
import ../simulated { SimulatedDisk }

const disk_blocks = 1 << 21
const teams = 2000
const smallest_submission = 200
const largest_submission = 8192
const verdict_size = 80
const scoreboard_size = 100 << 10
const submissions_per_cut = 10_000

data Submission { number: u32, team: u16 }

fn Submission.path(self) -> Text { "team{@team}/submission{@number}.cpp" }

type Contest {
  rng: Rng,
  noise: List<u8>,  // Whatever is written is a piece of this.
  kept: List<Submission> = [],

  // Depends on every answer, so that two builds can be compared.
  digest: u64 = 0,
}

fn Contest.note(edit self, number: u64) { @digest = (@digest ^ number) *% 0x100_0000_01b3 }

fn Contest.write(edit self, edit volume: Volume, file: File, at: Size, size: Size) {
  start = @rng.below(@noise.size - size)
  volume.write(file, at, @noise[start..start + size])
}

fn Contest.read_any(edit self, edit volume: Volume) {
  source = volume.read_all(volume.open(@kept[@rng.below(@kept.size)].path()))
  @note(u64(source.size) ^ source.load_le64(0) ^ source.load_le64(source.size - 8))
}

fn Contest.submit(edit self, edit volume: Volume, log: File, number: Int) {
  submission = Submission { number: u32(number), team: u16(@rng.below(teams)) }
  size = @rng.between(smallest_submission, largest_submission)
  @write(edit volume, volume.create(submission.path()), 0, size)
  volume.sync()
  @kept.push(submission)

  for _ in 0..3 { @read_any(edit volume) }
  @write(edit volume, log, volume.size(log), verdict_size)
  volume.sync()

  if number % 20 == 0 { volume.recover() }
  if number % 10 == 0 {
    @note(u64(volume.list("team{@rng.below(teams)}").size))
    volume.remove(@kept.swap_remove(@rng.below(@kept.size)).path())
  }

  if number % 50 == 0 {
    @write(edit volume, volume.create("scoreboard.new"), 0, scoreboard_size)
    volume.rename("scoreboard.new", "scoreboard")
  }
}

fn prepare() -> Volume {
  quickmount.format()
  var volume = quickmount.mount()
  for team in 0..teams { volume.make_folder("team{team}") }
  _ = volume.create("verdicts")
  volume.sync()
  volume
}

fn summary(waits: [Int]) -> Text {
  "{waits.sum() / waits.size} on average, and {waits.max() else 0} at most"
}

fn main() {
  count = match Env.args() {
    [] => 200_000
    [text] if text.to_int() is some(n) and n >= 1 => n
    else => panic("the only argument is a number of submissions")
  }

  start = Clock.monotonic()
  var disk = SimulatedDisk.new(disk_blocks), reads = List<Int>(), micros = List<Int>()
  var contest = Contest { rng: random.new(1), noise: random.new(2).bytes(2 * scoreboard_size) }
  var volume = with Device = edit disk { prepare() }
  for done in 0..count by submissions_per_cut {
    with Device = edit disk {
      log = volume.open("verdicts")
      for number in done + 1..=min(done + submissions_per_cut, count) {
        contest.submit(edit volume, log, number)
      }
    }

    cut_at = Clock.monotonic()
    disk.cut_power(done)
    volume = with Device = edit disk { quickmount.mount() }
    with Device = edit disk { contest.read_any(edit volume) }
    micros.push((Clock.monotonic() - cut_at).micros())
    reads.push(disk.counts.blocks_read)
  }

  Console.print("{count} submissions in {Clock.monotonic() - start}, with digest {contest.digest}")
  Console.print("From a power cut to the first file, blocks read: {summary(reads)}")
  Console.print("From a power cut to the first file, microseconds: {summary(micros)}")
}
