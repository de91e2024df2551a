// Checks refresh in two ways. The model, on a disk that never fills, says what's remade and what
// each file reads as. A second file system has those versions derived by hand, one at a time, and
// says which recipes run and what's on the disk.
import random
import remake { Error, FileSystem, Recipe, VersionId }
import ./helpers { recipe }
import ./model { Circle, Model, Remaking }

// The routine goes wrong after some good runs. It gives other bytes if it's asked to and is
// rebuilding an input, and otherwise it fails.
data Fault { good_runs: u8, gives_other_bytes: Bool }

// The first number of each step picks a name, or for a refresh, the list picks several.
type Step =
  | write(u8, u8)
  | write_at(u8)
  | derive(u8, u8, List<u8>)
  | remove(u8)
  | rename(u8, u8)
  | drop_contents(u8)
  | refresh(List<u8>, Fault?)

// `ids` and `recipes` have the package's id and recipe for each of the model's versions.
type Trio {
  files: FileSystem,
  by_hand: FileSystem,
  model: Model = Model { capacity: 1_000_000, block_size: 2 },
  ids: List<VersionId> = [],
  recipes: Map<Int, Recipe> = Map(),
}

fn Trio.new(capacity: u32) -> Trio {
  Trio { files: FileSystem.new(capacity, 2), by_hand: FileSystem.new(capacity, 2) }
}

fn name_of(pick: u8) -> Text { "file {pick % 8}" }

// Returns up to 7 bytes. They and their number depend on the command and all of the inputs.
fn run(command: Str, inputs: [List<u8>]) -> List<u8> {
  var state: u32 = 1
  for byte in concat([command, inputs.join("|")]) { state = state *% 31 +% u32(byte) }
  List.filled_by(state % 8, i => u8.wrap(state >> (3 * i + 3)))
}

data Crashed {}

// Logs each run. `remakings` has the positions of those that weren't rebuilds, if it's run by hand.
type Routine { fault: Fault?, runs: List<(Text, List<u8>)> = [], remakings: List<Int> = [] }

fn Routine.run(edit self, command: Str, inputs: [List<u8>]) -> List<u8> {
  var bytes = run(command, inputs)
  if @fault is some(fault) and fault.good_runs == @runs.size {
    if fault.gives_other_bytes { bytes.push(0) } else { fail Crashed {} }
  }

  @runs.push((command, bytes))
  bytes
}

fn Trio.write(edit self, name: Str, size: u8) {
  bytes = "{@ids.size}....".first_bytes(size % 5).bytes
  @ids.push_unique(@by_hand.write(name, bytes) catch :full(_) { return })
  @files.write(name, bytes)
  expect @model.write(name, bytes)
}

fn Trio.write_at(edit self, name: Str) {
  bytes = [u8.wrap(@ids.size)]
  @ids.push_unique(@by_hand.write_at(name, 0, bytes) catch _ { return })
  @files.write_at(name, 0, bytes)
  expect @model.write_at(name, 0, bytes)
}

// Most inputs are current versions, and the rest are any that are kept.
fn Trio.derive(edit self, name: Str, work: u8, picks: [u8]) {
  known = @model.names.values() + @model.names.values() + @model.needed()
  inputs: List<Int> = if known.is_empty() { [] } else { picks.map(n => known[Int(n) % known.size]) }
  made = recipe("{@ids.size}", inputs.map(id => @ids[id]), work % 4)
  @ids.push(@by_hand.derive(name, made, run) catch :is_original(_) { return })
  @files.derive(name, made, run)
  id = @model.versions.size
  @recipes[id] = made
  bytes = run(made.command, inputs.map(input => @model.versions[input].bytes))
  @model.derive(name, bytes, inputs, made.work, [id])
}

fn Trio.refresh(edit self, names: [Text], fault: Fault?) {
  if names.first_where(name => not @model.names.has(name)) is some(name) {
    expect @files.refresh(names, (_, _) => panic("nothing runs")) fails Error.missing(name)
    return
  }

  plan = @model.plan_refresh(names) catch Circle(circle) {
    _ = @files.refresh(names, (_, _) => panic("nothing runs")) catch :circle(name) {
      expect circle.names.has(name)
      return
    }

    panic("a circle is refused")
  }

  var routine = Routine { fault: fault.map(asked => @fit_fault(asked, plan)) }
  var by_hand = copy routine
  outcome = ("{@files.refresh(names, (command, inputs) => routine.run(command, inputs))}") catch e {
    "{e}"
  }

  expected = ("{@derive_each(plan, edit by_hand)}") catch e { "{e}" }
  for name in @by_hand.list() {
    if name.starts_with("step") { @by_hand.remove(name) }
  }

  expect outcome == expected and routine.runs == by_hand.runs
  if fault is none { expect not @files.out_of_date().any(name => names.has(name)) }
}

// Tries the plan on a copy, to aim the fault at one of the runs that it takes.
fn Trio.fit_fault(self, fault: Fault, plan: [Remaking]) -> Fault {
  var trial = copy self, sound = Routine { fault: none }
  _ = trial.derive_each(plan, edit sound)
  good_runs = u8(fault.good_runs % max(sound.runs.size, 1))
  Fault {
    good_runs,
    gives_other_bytes: fault.gives_other_bytes and not sound.remakings.has(good_runs),
  }
}

// Returns the names of the files that it remade. It gives each step a name for the time being.
fn Trio.derive_each(edit self, plan: [Remaking], edit routine: Routine) -> List<Text> {
  for at, remaking in plan {
    made = Recipe { ..@recipes[remaking.old_id], inputs: remaking.inputs.map(id => @ids[id]) }
    name = remaking.name else "step {at}"
    @ids.push(@by_hand.derive(name, made, (command, inputs) => routine.run(command, inputs)))
    routine.remakings.push(routine.runs.size - 1)
    @recipes[@model.versions.size] = made
    bytes = run(made.command, remaking.inputs.map(id => @model.versions[id].bytes))
    @model.add_remade(remaking, bytes)
  }

  plan.filter_map(remaking => remaking.name)
}

fn Trio.step(edit self, step: Step) {
  match step {
    :write(name, size) => @write(name_of(name), size)
    :write_at(name) => @write_at(name_of(name))
    :derive(name, work, picks) => @derive(name_of(name), work, picks)
    :remove(name) => if @model.remove(name_of(name)) {
      @files.remove(name_of(name))
      @by_hand.remove(name_of(name))
    }
    :rename(name, new_name) => if @model.names.has(name_of(name))
        and @model.rename(name_of(name), name_of(new_name)) {
      @files.rename(name_of(name), name_of(new_name))
      @by_hand.rename(name_of(name), name_of(new_name))
    }
    :drop_contents(name) => if @files.info(name_of(name))?.state == :stored {
      @files.drop_contents(name_of(name))
      @by_hand.drop_contents(name_of(name))
    }
    :refresh(picks, fault) => @refresh(picks.map(pick => name_of(pick)), fault)
  }

  @compare()
}

fn Trio.compare(self) {
  expect @files.list() == @by_hand.list() and @files.list() == @model.names.keys().sorted()
  expect @files.free_blocks() == @by_hand.free_blocks()
  expect @files.available_blocks() == @by_hand.available_blocks()
  expect @files.out_of_date() == @model.out_of_date()

  kept = @files.old_versions()
  expect kept.map(each => (each.version, each.file))
    == @model.old_versions().map(id => (@ids[id], @model.versions[id].file))
  expect kept.map(each => (each.state, each.blocks))
    == @by_hand.old_versions().map(each => (each.state, each.blocks))

  var opened = copy @files  // Opening a file may change what's on the disk.
  for name, id in @model.names {
    expect @files.version(name) == @ids[id] and @files.info(name) == @by_hand.info(name)
    expect @files.rebuild_work(name) == @by_hand.rebuild_work(name)
    expect opened.open(name, run) == @model.versions[id].bytes
  }
}

test "a refresh agrees with the model, and with deriving by hand" (
  capacity: u8,
  steps: List<Step>,
) {
  var trio = Trio.new(capacity % 30)
  for step in steps { trio.step(step) }
  trio.refresh(trio.files.list(), none)
  trio.compare()
}

test "a refresh agrees with them over a long history" {
  set_time_limit(120s)
  var trio = Trio.new(each(6, 15, 100)), rng = random.new(u64(each(0..12)))
  for _ in 0..300 {
    name = u8(rng.below(8))
    a = u8(rng.below(256))
    picks = List.filled_by(1 + rng.below(2), _ => u8(rng.below(256)))
    trio.step(match rng.below(20) {
      0 | 1 => :write(name % 2, a)
      2 | 3 => :write_at(name % 2)
      4..=9 => :derive(name, a, picks)
      10 | 11 => :remove(name)
      12 => :rename(name, a)
      13 | 14 => :drop_contents(name)
      15..=17 => :refresh(picks, none)
      else => :refresh(picks, Fault { good_runs: a, gives_other_bytes: rng.below(2) == 0 })
    })
  }
}
