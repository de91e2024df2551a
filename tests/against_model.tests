// Takes the same steps in the package and in the model, and compares all that a caller can see.
import random
import remake { Error, FileSystem, OldVersion, Recipe, VersionId }
import ./helpers { Crashed }
import ./model { Model }

// The first number of each step picks a name.
type Step =
  | write(u8, u8)
  // This writes the bytes that the second file has, which may be the same file.
  | write_copy(u8, u8)
  | write_at(u8, u8, u8)
  // This edits a file with its own bytes, apart from one that the last number may pick.
  | write_back(u8, u8, u8, u8?)
  | derive(u8, u8, List<u8>, u32)
  | open(u8)
  // In these two, the second number picks which of the call's recipes goes wrong.
  | open_wrongly(u8, u8)
  | derive_and_crash(u8, u8, u8)
  | drop_contents(u8)
  | remove(u8)
  | rename(u8, u8)
  | make_room(u8)
  | made_from(u8)

// `ids` has the package's id for each of the model's versions.
type Pair { files: FileSystem, model: Model, ids: List<VersionId> = [] }

fn Pair.new(capacity: u32, block_size: Int) -> Pair {
  Pair { files: FileSystem.new(capacity, block_size), model: Model { capacity, block_size } }
}

fn name_of(pick: u8) -> Text { "file {pick % 12}" }

// Returns up to 11 bytes that depend on all of the seed's.
fn scramble(seed: [u8], size: u8) -> List<u8> {
  var state: u32 = 1
  for byte in seed { state = state *% 31 +% u32(byte) }
  List.filled_by(size % 12, i => u8.wrap((Int(state) >> i) + i))
}

// A command is the model's id for the version, and then the size to make.
fn run(command: Str, inputs: [List<u8>]) -> List<u8> {
  size = command.split(' ').last()?.to_int() else panic("a command ends with a size")
  scramble(concat([command, inputs.join("|")]), u8(size))
}

fn run_and_log(command: Str, inputs: [List<u8>], edit ran: List<Int>) -> List<u8> {
  ran.push(command.cut(' ').0.to_int() else panic("a command starts with an id"))
  run(command, inputs)
}

// A save returns a new version just when the model has made one.
fn Pair.note_save(edit self, name: Str, id: VersionId) {
  if not @ids.has(id) { @ids.push(id) }
  expect @ids.size == @model.versions.size and id == @ids[@model.names[name]]
}

fn Pair.write(edit self, name: Str, bytes: [u8]) {
  if @model.write(name, bytes) {
    @note_save(name, @files.write(name, bytes))
  } else {
    expect @files.write(name, bytes) fails :full(_)
  }
}

fn Pair.write_at(edit self, name: Str, pick: u8, bytes: [u8]) {
  version = copy @model.versions[@model.names.get(name) else return]
  offset = Int(pick) % (version.bytes.size + 1)
  if not version.is_original {
    expect @files.write_at(name, offset, bytes) fails :not_original(_)
  } else if @model.write_at(name, offset, bytes) {
    @note_save(name, @files.write_at(name, offset, bytes))
  } else {
    expect @files.write_at(name, offset, bytes) fails :full(_)
  }
}

fn Pair.write_back(edit self, name: Str, pick: u8, size: u8, changed: u8?) {
  had = @model.versions[@model.names.get(name) else return].bytes
  var bytes = copy had[Int(pick) % (had.size + 1)..].first_items(size % 12)
  if changed is some(at) and not bytes.is_empty() { bytes[Int(at) % bytes.size] ^= 1 }
  @write_at(name, pick, bytes)
}

fn Pair.derive(edit self, name: Str, size: u8, picks: [u8], work: u32) {
  // Counting from the newest makes long chains likely.
  known = @model.needed().reversed()
  inputs: List<Int> = if known.is_empty() { [] } else { picks.map(n => known[Int(n) % known.size]) }
  recipe = Recipe { command: "{@ids.size} {size}", inputs: inputs.map(id => @ids[id]), work }
  if @model.names.get(name) is some(id) and @model.versions[id].is_original {
    expect @files.derive(name, recipe, run) fails :is_original(_)
    return
  }

  bytes = run(recipe.command, inputs.map(id => @model.versions[id].bytes))
  var ran = List<Int>()
  @ids.push(@files.derive(name, recipe, (command, given) => run_and_log(command, given, edit ran)))
  @model.derive(name, bytes, inputs, work, ran)
}

fn Pair.open(edit self, name: Str) {
  id = copy @model.names.get(name) else {
    expect @files.open(name, run) fails :missing(_)
    return
  }

  var ran = List<Int>()
  bytes = @files.open(name, (command, inputs) => run_and_log(command, inputs, edit ran))
  expect bytes == @model.versions[id].bytes
  @model.open(id, ran)
}

fn Pair.open_wrongly(edit self, name: Str, pick: u8) {
  id = copy @model.names.get(name) else return
  if @model.versions[id].is_stored { return }
  good_runs = Int(pick) % @model.to_run(id).size
  var ran = List<Int>()
  expect @files.open(name, (command, inputs) => {
    var bytes = run_and_log(command, inputs, edit ran)
    if ran.size <= good_runs { return bytes }
    if bytes.is_empty() { bytes.push(0) } else { bytes[0] ^= 1 }
    bytes
  }) fails :mismatch(_)

  expect ran.size == good_runs + 1
  @model.keep_rebuilt(ran[..good_runs])
}

// Tries to replace a file with one that's made from another.
fn Pair.derive_and_crash(edit self, name: Str, pick: u8, input_name: Str) {
  input = copy @model.names.get(input_name) else return
  if @model.names.get(name) is some(id) and @model.versions[id].is_original { return }
  to_rebuild = if @model.versions[input].is_stored { 0 } else { @model.to_run(input).size }
  good_runs = Int(pick) % (to_rebuild + 1)
  recipe = Recipe { command: "crash", inputs: [@ids[input]], work: 1 }
  var ran = List<Int>()
  expect @files.derive(name, recipe, (command, given) => {
    if ran.size == good_runs { fail Crashed {} }
    run_and_log(command, given, edit ran)
  }) fails Crashed {}

  @model.keep_rebuilt(ran)
}

fn Pair.drop_contents(edit self, name: Str) {
  edit version = @model.versions[@model.names.get(name) else return]
  if version.is_original {
    expect @files.drop_contents(name) fails :is_original(_)
  } else {
    version.is_stored = false
    @files.drop_contents(name)
  }
}

fn Pair.rename(edit self, name: Str, new_name: Str) {
  if not @model.names.has(name) {
    expect @files.rename(name, new_name) fails Error.missing(name)
  } else if @model.rename(name, new_name) {
    @files.rename(name, new_name)
  } else {
    expect @files.rename(name, new_name) fails Error.is_original(new_name)
  }
}

// It counts from the newest version, and may pick one that has gone.
fn Pair.check_made_from(self, pick: u8) {
  if @ids.is_empty() { return }
  id = @ids.size - 1 - Int(pick) % @ids.size
  expect @files.made_from(@ids[id]) == @model.made_from(id)
}

fn Pair.step(edit self, step: Step) {
  match step {
    :write(name, size) => @write(name_of(name), scramble("{@ids.size}", size))
    :write_copy(name, source) => if @model.names.get(name_of(source)) is some(id) {
      @write(name_of(name), @model.versions[id].bytes)
    }
    :write_at(name, offset, size) =>
      @write_at(name_of(name), offset, scramble("{@ids.size}", size % 6))
    :write_back(name, offset, size, changed) => @write_back(name_of(name), offset, size, changed)
    :derive(name, size, picks, work) => @derive(name_of(name), size, picks, work)
    :open(name) => @open(name_of(name))
    :open_wrongly(name, pick) => @open_wrongly(name_of(name), pick)
    :derive_and_crash(name, pick, input) => @derive_and_crash(name_of(name), pick, name_of(input))
    :drop_contents(name) => @drop_contents(name_of(name))
    :remove(name) => if @model.remove(name_of(name)) { @files.remove(name_of(name)) }
    :rename(name, new_name) => @rename(name_of(name), name_of(new_name))
    :made_from(pick) => @check_made_from(pick)
    :make_room(count) => if @model.make_room(count % 16) {
      @files.make_room(count % 16)
    } else {
      expect @files.make_room(count % 16) fails :full(_)
    }
  }

  @compare()
}

fn Pair.compare(self) {
  expect @files.list() == @model.names.keys().sorted()
  expect @files.free_blocks() == @model.free()
  expect @files.available_blocks() == @model.available()
  for name, id in @model.names {
    version = @model.versions[id]
    info = @files.info(name) else panic("it was listed")
    expect info.version == @ids[id] and info.size == version.bytes.size
    if version.is_original {
      expect info.state == :original and @files.rebuild_work(name) is none
    } else {
      expect info.state == if version.is_stored { :stored } else { :emptied }
      expect @files.rebuild_work(name) == @model.work(id)
    }
  }

  expect @files.out_of_date() == @model.out_of_date()
  expect @files.old_versions() == @model.old_versions().map(id => OldVersion {
    version: @ids[id],
    file: @model.versions[id].file,
    state: @model.state(id),
    blocks: @model.own_blocks(id),
  })
}

// Every file still reads as it should, and removing them all gives back every block.
fn Pair.finish(edit self) {
  for name in @files.list() { @open(name) }
  for name in @files.list() { @files.remove(name) }
  expect @files.free_blocks() == @model.capacity
}

test "it agrees with the model" (capacity: u8, block_size: u8, steps: List<Step>) {
  var pair = Pair.new(capacity % 40, block_size % 4 + 1)
  for step in steps { pair.step(step) }
  pair.finish()
}

// Generated lists are short, so these runs are for the deep chains that only a long history makes.
test "it agrees with the model over a long history" {
  set_time_limit(120s)
  var pair = Pair.new(each(12, 25, 50), each(1, 3)), rng = random.new(u64(each(0..5)))
  for _ in 0..400 {
    name = u8(rng.below(12))
    a = u8(rng.below(256))
    b = u8(rng.below(256))
    pair.step(match rng.below(24) {
      0 => :write(name % 3, a)
      1 | 2 => :write_at(name % 3, a, b)
      3..=8 => :derive(name, a, List.filled_by(rng.below(3), _ => u8(rng.below(8))), b % 20)
      9..=13 => :open(name)
      14 => :open_wrongly(name, a)
      15 => :drop_contents(name)
      16 => :remove(name)
      17 => :rename(name, a)
      18 => :derive_and_crash(name, a, b)
      19 => :write_copy(name % 3, name % 4)
      20 => :write_back(name % 3, a, b, none)
      21 => :write_back(name % 3, a, b, name)
      else => :make_room(a)
    })

    pair.check_made_from(b % 32)
  }

  pair.finish()
}
