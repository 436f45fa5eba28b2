// No checksum covers the end of a page, where its stamp is. A bad read there mustn't change what a
// repair keeps, then or later.

import random { Rng }
import ../device { Device, block_size }
import ../journal/page
import ../quickmount { Report }
import ../simulated { SimulatedDisk }
import ./contest
import ./disks
import ./earlier_versions
import ./misreads { Misreader }
import ./model
import ./teams

const stamp_bit = 8 * (page.body_size + 4)

type Job = add_file | add_folder | touch_files | repair

// Does a job on a new mount, and returns its report, if it's a repair.
fn Job.run(self) -> Report {
  var volume = quickmount.mount()
  match self {
    :add_file => {
      _ = volume.free_bytes()
      volume.write(volume.open("new") catch :missing { volume.create("new") }, 0, "bytes")
    }
    :add_folder => volume.make_folder("folder") catch :exists {}
    :touch_files => for path, found in model.dump(edit volume) {
      if found is :file(bytes) { volume.resize(volume.open(path), bytes.size) }
    }
    :repair => return volume.repair()
  }

  volume.sync()
  Report {}
}

// Runs it on a device that may misread. If that fails it, it's run again. Then recovery finishes.
fn Job.outcome(self, take device: Misreader) -> (Report, SimulatedDisk) {
  report = with Device = edit device {
    @run() catch :damaged(_) { @run() }
  }

  (report, disks.recovered(device.disk))
}

fn Job.reads_of(self, disk: SimulatedDisk) -> List<Int> {
  var trial = Misreader { disk }
  _ = with Device = edit trial { @run() }
  trial.reads
}

// The same, with a bit of a block's stamp flipped in its first read.
fn Job.misreading(self, disk: SimulatedDisk, block: Int) -> (Report, SimulatedDisk) {
  bad_read = @reads_of(disk).find(block) else panic("the job doesn't read that block")
  @outcome(Misreader { disk, bad_read, garbling: :flipped_bit(stamp_bit) })
}

fn leaf_of(disk: SimulatedDisk, i: Int) -> Int {
  with Device = copy disk { disks.leaves()[i].block }
}

fn without_root_and_leaf(disk: SimulatedDisk) -> SimulatedDisk {
  disks.with_damage(disks.with_damage(disk, teams.root), leaf_of(disk, 30))
}

// Returns how many files a repair keeps, and how many it lists as lost.
fn cost_of_root_and_leaf(disk: SimulatedDisk) -> (Int, Int) {
  (report, after) = Job.repair.outcome(Misreader { disk: without_root_and_leaf(disk) })
  (disks.files_on(after).size, report.lost.size)
}

test "a bad read of the summary in a repair costs no file" {
  disk = without_root_and_leaf(disks.recovered(teams.crashed_disk()))
  (report, after) = Job.repair.misreading(disk, teams.summary)
  expect disks.files_on(after).size == 1935 and report.lost.size == 65
}

test "a bit of the summary that's flipped in ordinary use costs a later repair no file" {
  var disk = disks.recovered(teams.crashed_disk())
  if each(false, true) {
    disk.flip_bit(teams.summary, stamp_bit)
    disk = Job.add_file.outcome(Misreader { disk }).1
  } else {
    disk = Job.add_file.misreading(disk, teams.summary).1
  }

  expect cost_of_root_and_leaf(disk) == (1936, 65)
}

test "a bit that's flipped in the stamp of a summary from before restamping costs no file" {
  clean = disks.recovered(earlier_versions.before_stamps_disk())
  (summary, root, leaf) = with Device = copy clean {
    (disks.summary(), disks.root(), disks.pages()[4])
  }

  [plain, flipped] = [false, true].map(is_flipped => {
    var disk = disks.with_damage(disks.with_damage(clean, root), leaf)
    if is_flipped { disk.flip_bit(summary, stamp_bit) }
    disks.files_on(Job.repair.outcome(Misreader { disk }).1)
  }) else panic("there are two")

  expect flipped == plain and plain.size > 200
}

test "a bad read of a leaf in a harmless repair costs a later repair no file" {
  clean = disks.recovered(teams.crashed_disk())
  disk = disks.with_damage(clean, each(teams.bitmap, teams.summary))
  expect cost_of_root_and_leaf(Job.repair.misreading(disk, leaf_of(clean, 5)).1) == (1935, 65)
}

// Most of these are in the stamp, and the rest are anywhere.
fn some_bit(edit rng: Rng) -> Size {
  if rng.chance(0.8) { stamp_bit + rng.below(32) } else { rng.below(8 * block_size) }
}

// Picks a job. A repair gets damage to one or two pages: the summary, the root, the bitmap or a
// leaf.
fn some_job(edit rng: Rng, pages: [Int], is_last: Bool) -> (Job, List<Int>) {
  leaf = rng.choice(pages[3..]) else panic("there are leaves")
  harmless: List<List<Int>> = [[pages[0]], [pages[2]], [pages[0], pages[2]]]
  grave: List<List<Int>> = [[pages[1], leaf], [pages[1], pages[0]], [pages[1]], [pages[0], leaf]]
  if is_last { return (:repair, grave[rng.below(grave.size)]) }
  if rng.chance(0.3) { return (:repair, harmless[rng.below(harmless.size)]) }
  ([Job.add_file, :add_folder, :touch_files][rng.below(3)], [])
}

test "however often one read of a page is bad, each repair does what it would have anyway" (
  seed: u32,
) {
  set_time_limit(120s)
  var rng = random.new(seed)
  var clean = disks.recovered(match rng.below(4) {
    0 => earlier_versions.before_copies_disk()
    1 => earlier_versions.before_stamps_disk()
    else => contest.crashed_disk()
  })

  // The same page is misread each time, so that any harm adds up.
  var misread = copy clean
  (target, job_count) = (rng.below(6), 1 + rng.below(4))
  for i in 1..=job_count {
    pages = with Device = copy clean { disks.pages() }
    (job, damaged) = some_job(edit rng, pages, i == job_count)
    for block in damaged {
      clean.flip_bit(block, 300)
      misread.flip_bit(block, 300)
    }

    reads = job.reads_of(misread)
    places = List.filled_by(reads.size, at => at).filter(at => reads[at] == pages[target])
    (expected, after) = job.outcome(Misreader { disk: clean })
    (report, misread_after) = job.outcome(Misreader {
      disk: misread,
      bad_read: rng.choice(places),
      garbling: :flipped_bit(some_bit(edit rng)),
    })

    expect report == expected and disks.files_on(misread_after) == disks.files_on(after)
    (clean, misread) = (after, misread_after)
  }
}
