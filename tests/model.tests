// A plain file system: a map from whole paths to what's there. It shares no code with the package.

import random { Rng }
import ../device { Device }
import ../quickmount { Problem, Volume }
import ../simulated { SimulatedDisk }

pub type Node = folder | file(List<u8>)
pub type Model = Map<Text, Frozen<Node>>

pub type Call =
  | make_folder(Text)
  | create(Text)
  | remove(Text)
  | remove_all(Text)
  | rename(Text, Text)
  | write(Text, Size, List<u8>)
  | resize(Text, Size)
  | read(Text, Size, Size)
  | list(Text)

pub type Answer = done | count(Int) | bytes(List<u8>) | names(List<Text>) | refused(Problem)

fn parent_of(path: Str) -> Str { path[..path.find_last('/') else 0] }

fn check_folder(model: Model, path: Str) {
  if path == "" { return }
  if not is_folder(model, path) { fail Problem.not_a_folder }
}

fn is_folder(model: Model, path: Str) -> Bool {
  check_folder(model, parent_of(path))
  (model.get(path) else fail Problem.missing) is :folder
}

fn contents_of(model: Model, path: Str) -> List<u8> {
  _ = is_folder(model, path)
  :file(bytes) = model[path] else fail Problem.not_a_file
  bytes
}

fn children(model: Model, path: Str) -> List<Text> {
  model.keys()
    .filter(each => parent_of(each) == path)
    .map(each => copy each[path.size + 1..])
    .sorted()
}

fn add(edit model: Model, path: Str, take node: Node) {
  check_folder(model, parent_of(path))
  if model.has(path) { fail Problem.exists }
  model[path] = Frozen.of(node)
}

fn remove_all(edit model: Model, path: Str) -> Int {
  _ = is_folder(model, path)
  count = model.count((each, node) => "{each}/".starts_with("{path}/") and node is :file(_))
  model.retain((each, _) => not "{each}/".starts_with("{path}/"))
  count
}

fn rename(edit model: Model, path: Str, to: Str) {
  moves_folder = is_folder(model, path)
  check_folder(model, parent_of(to))
  if to == path { return }
  if to.starts_with("{path}/") { fail Problem.into_itself }
  if model.has(to) and is_folder(model, to) != moves_folder {
    fail if moves_folder { Problem.not_a_folder } else { Problem.not_a_file }
  }

  if not children(model, to).is_empty() { fail Problem.not_empty }
  for each in model.keys().filter(key => "{key}/".starts_with("{path}/")) {
    model["{to}{each[path.size..]}"] = model[each]
    model.swap_remove(each)
  }
}

fn ask_model(edit model: Model, call: Call) -> Answer {
  match call {
    :make_folder(path) => add(edit model, path, :folder)
    :create(path) => add(edit model, path, :file([]))
    :remove(path) => {
      if is_folder(model, path) and not children(model, path).is_empty() { fail Problem.not_empty }
      model.swap_remove(path)
    }
    :remove_all(path) => return :count(remove_all(edit model, path))
    :rename(path, to) => rename(edit model, path, to)
    :write(path, at, bytes) => {
      var all = contents_of(model, path)
      if bytes.is_empty() { return :done }
      all.grow_to(at + bytes.size, 0)
      all[at..at + bytes.size].copy_from(bytes)
      model[path] = Frozen.of(:file(all))
    }
    :resize(path, size) => {
      var all = contents_of(model, path)
      all.grow_to(size, 0)
      all.truncate(size)
      model[path] = Frozen.of(:file(all))
    }
    :read(path, at, size) => {
      all = contents_of(model, path)
      return :bytes(all[min(at, all.size)..].first_items(size))
    }
    :list(path) => {
      check_folder(model, path)
      return :names(children(model, path))
    }
  }

  :done
}

fn ask_volume(edit volume: Volume, call: Call) -> Answer {
  match call {
    :make_folder(path) => volume.make_folder(path)
    :create(path) => _ = volume.create(path)
    :remove(path) => volume.remove(path)
    :remove_all(path) => return :count(volume.remove_all(path))
    :rename(path, to) => volume.rename(path, to)
    :write(path, at, bytes) => volume.write(volume.open(path), at, bytes)
    :resize(path, size) => volume.resize(volume.open(path), size)
    :read(path, at, size) => {
      var bytes = List.filled(size, u8(0xee))
      count = volume.read(volume.open(path), at, edit bytes)
      return :bytes(bytes[..count])
    }
    :list(path) => return :names(volume.list(path).map(entry => entry.name))
  }

  :done
}

// Makes a call. It fails only if the device does.
pub fn answer_to(edit volume: Volume, call: Call) -> Answer {
  ask_volume(edit volume, call) catch problem {
    if problem is :device_failed { fail problem }
    Answer.refused(problem)
  }
}

// Makes the call on both, and expects the same answer. It fails if the volume meets damage.
pub fn compare(edit volume: Volume, edit model: Model, call: Call) {
  answer = answer_to(edit volume, call)
  if answer is :refused(:damaged(block)) { fail Problem.damaged(block) }

  // The model has no size. A call may be refused only if the disk is nearly full, and mustn't then
  // have changed anything.
  if answer == :refused(:no_space) {
    size = if call is :write(_, _, bytes) { bytes.size } else { 0 }
    expect volume.free_bytes() < size + 34 * 4096
    return
  }

  expect answer == expected_answer(edit model, call)
}

pub fn expected_answer(edit model: Model, call: Call) -> Answer {
  ask_model(edit model, call) catch problem { Answer.refused(problem) }
}

// Reads everything on a volume.
pub fn dump(edit volume: Volume) -> Model {
  var model = Model(), folders: List<Text> = [""]
  while folders.pop() is some(folder) {
    for entry in volume.list(folder) {
      path = "{folder}/{entry.name}"
      if entry.kind == :folder {
        model[path] = Frozen.of(:folder)
        folders.push(path)
      } else {
        model[path] = Frozen.of(:file(volume.read_all(volume.open(path))))
      }
    }
  }

  model
}

// Leaves out the folders.
pub fn files_of(model: Model) -> Model { model.filter((_, found) => found is :file(_)) }

pub fn file_count(model: Model) -> Int { model.count((_, found) => found is :file(_)) }

// Compares random calls, which by some chance are mostly removals. None is given the `spared` path.
pub fn make_calls(
  edit volume: Volume,
  edit model: Model,
  edit rng: Rng,
  count: Int,
  shrinking_chance: F64 = 0.2,
  spared: Text? = none,
) {
  is_shrinking = rng.chance(shrinking_chance)
  for _ in 0..count {
    call = match spared {
      some(path) => some_call(edit rng, model.filter((each, _) => each != path), is_shrinking)
      none => some_call(edit rng, model, is_shrinking)
    }

    compare(edit volume, edit model, call)
  }
}

// Long names make the tree split, and shrinking makes it free its pages again.
pub fn some_call(edit rng: Rng, model: Model, is_shrinking: Bool) -> Call {
  paths = model.keys()
  folders = paths.filter(path => model[path] is :folder)
  parent = if rng.chance(0.5) {
    ""
  } else {
    rng.choice(if rng.chance(0.9) { folders } else { paths }) else ""
  }

  new = "{parent}/{rng.below(60)}{"x".repeat(if rng.chance(0.2) { 0 } else { 250 })}"
  known = if rng.chance(0.95) { rng.choice(paths) else new } else { new }
  if is_shrinking and rng.chance(0.7) { return :remove(known) }
  match rng.below(17) {
    0 => :make_folder(new)
    1..=4 => :create(new)
    5 => :remove(known)
    6 => :rename(known, if rng.chance(0.5) { new } else { rng.choice(paths) else new })
    7..=10 => :write(known, some_size(edit rng), rng.bytes(251).repeat(100)[..some_size(edit rng)])
    11 => :resize(known, some_size(edit rng))
    12 => :read(known, some_size(edit rng), some_size(edit rng))
    13..=15 => :write(known, size_of(model, known), rng.bytes([80, 5000][rng.below(2)]))
    else => :list(parent)
  }
}

fn size_of(model: Model, path: Str) -> Size {
  if model.get(path) is some(:file(bytes)) { bytes.size } else { 0 }
}

// Most sizes are at or next to a block's edge.
fn some_size(edit rng: Rng) -> Size {
  rng.below(5) * 4096 + [0, 0, 1, 4095, rng.below(4096)][rng.below(5)]
}

test "a volume agrees with the model, and ends with all of its space free" (seed: u32)
    with Device = SimulatedDisk.new(360) {
  quickmount.format()
  var rng = random.new(seed), volume = quickmount.mount(3), model = Model()
  free = volume.free_bytes()
  for step in 0..500 {
    compare(edit volume, edit model, some_call(edit rng, model, step % 400 > 300))
  }

  expect dump(edit volume) == model

  for path in reverse model.keys().sorted() { volume.remove(path) }
  expect volume.free_bytes() == free
}
