// What damage to a page costs while that page is waiting to be replayed.

import random { Rng }
import ../device { Device }
import ../journal/checkpoint
import ../journal/index { Chain }
import ../journal/journal
import ../journal/page
import ../journal/ring
import ../quickmount { Problem }
import ../simulated { SimulatedDisk }
import ./full_replay
import ./model { Answer, Model }
import ./volumes

// Leaves one page waiting, the leaf that has the size of the file "100", and returns its block.
fn resize_one_file() -> Int {
  var volume = volumes.fresh()
  for i in 0..300 { _ = volume.create("{i}") }
  volume.sync()
  volume = quickmount.mount()
  while volume.recover().waiting > 0 {}

  volume.resize(volume.open("100"), 5)
  volume.sync()
  [leaf] = waiting_pages() else panic("a resize changes one page")
  leaf
}

fn waiting_pages() -> List<u32> { waiting_chains().keys() }

pub fn waiting_chains() -> Map<u32, Chain> {
  (saved, loaded) = checkpoint.load()
  var entries = loaded, reader = ring.Reader.new(saved.layout)
  _ = reader.scan(saved, (position, record) => {
    expect entries.add(record.block, record.kind, position)
  })

  entries.chains
}

test "a damaged page that's waiting stops neither recovery nor writes to other files"
    with Device = SimulatedDisk.new(400) {
  leaf = resize_one_file()
  Device.cut_power(0)
  Device.flip_bit(leaf, 20)
  var volume = quickmount.mount()
  if each(true, false) { expect volume.recover().waiting == 0 }

  // These take more than all of the journal.
  var path: Text = "299"
  for round in 0..2000 {
    new_path = "z{round}{"x".repeat(240)}"
    volume.rename(path, new_path)
    volume.sync()
    path = new_path
  }

  expect volume.progress().waiting == 0 and volume.size(volume.open(path)) == 0
  expect volume.size(volume.open("100")) fails Problem.damaged(leaf)
  volume = quickmount.mount()
  expect volume.size(volume.open("100")) fails Problem.damaged(leaf)
}

pub fn fill(edit rng: Rng) -> Model {
  var volume = volumes.fresh(), state = Model()
  for _ in 0..200 {
    model.compare(edit volume, edit state, model.some_call(edit rng, state, false))
    volume.sync()
  }

  state
}

// Makes random calls between crashes and steps of recovery, and then finishes recovery. A commit
// after a mount starts a new journal block, so frequent crashes use up the journal.
fn answers_from(state: Model, seed: Int) -> List<Answer> {
  var rng = random.new(seed), volume = quickmount.mount(), answers = List<Answer>()
  (crash_chance, recover_chance) = [(0.05, 0.2), (0.9, 0.0)][rng.below(2)]
  for _ in 0..500 {
    answers.push(model.answer_to(edit volume, model.some_call(edit rng, state, false)))
    synced = {
      volume.sync()
      Answer.done
    } catch problem {
      Answer.refused(problem)
    }

    answers.push(synced)
    if rng.chance(crash_chance) or synced != :done { volume = quickmount.mount() }
    if rng.chance(recover_chance) { volume.recover(1) }
  }

  expect volume.recover(1 << 20).waiting == 0
  answers
}

pub fn is_damaged(block: u32) -> Bool {
  var log = journal.mount(1)
  log.view(block, _ => false) catch :damaged(_) { true }
}

test "whichever waiting page is damaged, every call answers as it would after a full replay" (
  seed: u32,
) {
  set_time_limit(120s)
  var rng = random.new(seed), lazy = SimulatedDisk.new(400)
  state = with Device = edit lazy { fill(edit rng) }
  lazy.cut_power(seed)
  var replayed = copy lazy
  with Device = edit replayed { full_replay.replay_everything() }

  waiting = with Device = edit lazy { waiting_pages() }
  block = rng.choice(waiting) else return
  bit = rng.below(8 * page.body_size)
  lazy.flip_bit(block, bit)

  // A chain that sets that byte mends it.
  is_lasting = with Device = edit lazy { is_damaged(block) }
  if is_lasting { replayed.flip_bit(block, bit) }

  expected = with Device = edit replayed { answers_from(state, seed) }
  with Device = edit lazy { expect answers_from(state, seed) == expected }
}
