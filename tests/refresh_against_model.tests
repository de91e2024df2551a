// Takes the same steps in the package and in the model, and compares what a refresh remakes, which
// recipes it runs, what it leaves on the disk, and what each file then reads as.
import random
import remake { Error, FileSystem, Recipe, State, VersionId }
import ./helpers { Crashed, recipe }
import ./model { Circle, Model, Remaking }

// The routine goes wrong after some good runs. It gives other bytes if it's asked to and is
// rebuilding an input, and otherwise it fails.
data Fault { good_runs: u8, gives_other_bytes: Bool }

// The first number of each step picks a name, or for a refresh, the list picks several.
type Step =
  | write(u8, u8)
  | write_at(u8)
  | derive(u8, u8, List<u8>)
  | remove(u8)
  | rename(u8, u8)
  | drop_contents(u8)
  | refresh(List<u8>, Fault?)

// `ids` and `commands` have the package's id and command for each of the model's versions.
type Pair {
  files: FileSystem,
  model: Model,
  ids: Map<Int, VersionId> = Map(),
  commands: Map<Int, Text> = Map(),
}

fn Pair.new(capacity: u32) -> Pair {
  Pair { files: FileSystem.new(capacity, 2), model: Model { capacity, block_size: 2 } }
}

fn name_of(pick: u8) -> Text { "file {pick % 8}" }

// Returns up to 7 bytes. They and their number depend on the command and all of the inputs.
fn run(command: Str, inputs: [List<u8>]) -> List<u8> {
  var state: u32 = 1
  for byte in concat([command, inputs.join("|")]) { state = state *% 31 +% u32(byte) }
  List.filled_by(state % 8, i => u8.wrap(state >> (3 * i + 3)))
}

// A command, and the inputs that it was given.
type Run = (Text, List<List<u8>>)

type Routine { fault: Fault?, runs: List<Run> = [] }

fn Routine.run(edit self, command: Str, inputs: [List<u8>]) -> List<u8> {
  var bytes = run(command, inputs)
  @runs.push((command, inputs))
  if @fault is some(fault) and fault.good_runs == @runs.size - 1 {
    if fault.gives_other_bytes { bytes.push(0) } else { fail Crashed {} }
  }

  bytes
}

fn Pair.write(edit self, name: Str, size: u8) {
  bytes = "{@model.versions.size}....".first_bytes(size % 5).bytes
  if not @model.write(name, bytes) { return }
  @ids[@model.names[name]] = @files.write(name, bytes)
}

fn Pair.write_at(edit self, name: Str) {
  bytes = [u8.wrap(@model.versions.size)]
  if not @names_original(name) or not @model.write_at(name, 0, bytes) { return }
  @ids[@model.names[name]] = @files.write_at(name, 0, bytes)
}

fn Pair.names_original(self, name: Str) -> Bool {
  @model.names.get(name) is some(id) and @model.versions[id].is_original
}

// Most inputs are current versions, and the rest are any that are kept.
fn Pair.derive(edit self, name: Str, work: u8, picks: [u8]) {
  if @names_original(name) { return }
  known = @model.names.values() + @model.names.values() + @model.needed()
  inputs: List<Int> = if known.is_empty() { [] } else { picks.map(n => known[Int(n) % known.size]) }
  id = @model.versions.size
  made = recipe("{id}", inputs.map(input => @ids[input]), work % 4)
  var routine = Routine { fault: none }
  @ids[id] = @files.derive(name, made, (command, given) => routine.run(command, given))
  @commands[id] = made.command
  (command, given) = routine.runs.pop() else panic("its own recipe runs")
  orders = @orders_of(@model.rebuilds_for([inputs])[0], routine.runs)
  @settle_on(orders.map(order => {
    var model = copy @model
    model.derive(name, run(command, given), inputs, made.work, order + [id])
    model
  }))
}

fn Pair.refresh(edit self, names: [Text], asked: Fault?) {
  if names.first_where(name => not @model.names.has(name)) is some(name) {
    expect @files.refresh(names, (_, _) => panic("nothing runs")) fails Error.missing(name)
    return
  }

  plan = @model.plan_refresh(names) catch Circle(circle) {
    _ = @files.refresh(names, (_, _) => panic("nothing runs")) catch :circle(name) {
      expect circle.names.has(name)
      return
    }

    panic("a circle is refused")
  }

  // This says, for each run that the refresh should take, whether it's a rebuild.
  rebuilds = @model.rebuilds_for(plan.map(remaking => remaking.inputs))
  are_rebuilds = rebuilds.flat_map(ids => List.filled(ids.size, true) + [false])
  fault = if plan.is_empty() { none } else { asked.map(each => aimed(each, are_rebuilds)) }

  var routine = Routine { fault }
  match fault {
    none => {
      expect @files.refresh(names, (command, given) => routine.run(command, given))
        == plan.filter_map(remaking => remaking.name)
      expect not @files.out_of_date().any(name => names.has(name))
    }
    some(wrong) if wrong.gives_other_bytes => {
      var blamed = List<Int>()
      _ = @files.refresh(
        names,
        (command, given) => routine.run(command, given),
      ) catch :mismatch(m) {
        blamed = rebuilds.flat_map(ids => copy ids).filter(id => @ids[id] == m.version)
        []
      }

      expect blamed.map(id => @run_of(id)) == routine.runs.last_items(1)
    }
    some(_) => expect @files.refresh(
      names,
      (command, given) => routine.run(command, given),
    ) fails Crashed {}
  }

  expect routine.runs.size == (fault.map(wrong => Int(wrong.good_runs) + 1) else are_rebuilds.size)
  if fault is not none { routine.runs.pop() }
  @follow(plan, rebuilds, routine.runs)
}

// Moves a fault to one of the runs that a refresh takes.
fn aimed(fault: Fault, are_rebuilds: [Bool]) -> Fault {
  good_runs = u8(fault.good_runs % are_rebuilds.size)
  Fault { good_runs, gives_other_bytes: fault.gives_other_bytes and are_rebuilds[good_runs] }
}

// Carries out a plan in the model, as far as these runs go.
fn Pair.follow(edit self, plan: [Remaking], rebuilds: [List<Int>], runs: [Run]) {
  var models: List<Model> = [@model], done = 0
  for at, remaking in plan {
    orders = @orders_of(rebuilds[at], runs[done..].first_items(rebuilds[at].size))
    models = models.flat_map(model => orders.map(order => after_rebuilding(model, order)))
    done += rebuilds[at].size
    (command, given) = runs.get(done) else break
    done += 1

    expect command == @commands[remaking.old_id]
      and given == remaking.inputs.map(id => models[0].versions[id].bytes)
    @commands[models[0].versions.size] = command
    for edit model in models { model.remake(remaking, run(command, given)) }
  }

  for edit model in models { model.steps.clear() }
  @settle_on(models)
}

fn after_rebuilding(take model: Model, order: [Int]) -> Model {
  for id in order { model.keep_if_free(id) }
  model
}

fn Pair.run_of(self, id: Int) -> Run {
  (@commands[id], @model.versions[id].inputs.map(input => @model.versions[input].bytes))
}

// Returns each way that these runs can be rebuilds of the versions that are due, once each and
// after their inputs. There's more than one only where two versions have the same command and
// inputs.
fn Pair.orders_of(self, due: [Int], runs: [Run]) -> List<List<Int>> {
  var orders: List<List<Int>> = [[]]
  for ran in runs {
    orders = orders.flat_map(order => {
      left = due.filter(id => not order.has(id))
      ready = left.filter(id => not @model.versions[id].inputs.any(input => left.has(input)))
      ready.filter(id => @run_of(id) == ran).map(id => order + [id])
    })
  }

  expect not orders.is_empty()
  orders
}

// Takes whichever of these has on its disk what the package has, and learns its new versions' ids.
fn Pair.settle_on(edit self, models: [Model]) {
  kept = @files.list().map(name => @files.info(name) else panic("it was listed"))
  found = (
    kept.map(info => (info.version, info.state))
      + @files.old_versions().map(each => (each.version, each.state))
  ).sorted_by(each => each.0)
  agreeing = models.filter(model => states(model) == found.map(each => each.1))
  expect not agreeing.is_empty()
  @model = agreeing[0]
  for at, id in @model.needed() { _ = @ids.get_or_insert(id, found[at].0) }
}

// Gives the state of each version that's kept, oldest first.
fn states(model: Model) -> List<State> { model.needed().map(id => model.state(id)) }

fn Pair.step(edit self, step: Step) {
  match step {
    :write(name, size) => @write(name_of(name), size)
    :write_at(name) => @write_at(name_of(name))
    :derive(name, work, picks) => @derive(name_of(name), work, picks)
    :remove(name) => if @model.remove(name_of(name)) { @files.remove(name_of(name)) }
    :rename(name, new_name) => if @model.names.has(name_of(name))
        and @model.rename(name_of(name), name_of(new_name)) {
      @files.rename(name_of(name), name_of(new_name))
    }
    :drop_contents(name) => if @files.info(name_of(name))?.state == :stored {
      @files.drop_contents(name_of(name))
      @model.versions[@model.names[name_of(name)]].is_stored = false
    }
    :refresh(picks, fault) => @refresh(picks.map(pick => name_of(pick)), fault)
  }

  @compare()
}

fn Pair.compare(self) {
  expect @files.list() == @model.names.keys().sorted()
  expect @files.free_blocks() == @model.free() and @files.available_blocks() == @model.available()
  expect @files.out_of_date() == @model.out_of_date()
  expect @files.old_versions().map(kept => (kept.version, kept.file, kept.state, Int(kept.blocks)))
    == @model.old_versions().map(id => {
      (@ids[id], @model.versions[id].file, @model.state(id), @model.own_blocks(id))
    })

  var opened = copy @files  // Opening a file may change what's on the disk.
  for name, id in @model.names {
    version = @model.versions[id]
    info = @files.info(name) else panic("it was listed")
    expect info.version == @ids[id]
      and info.size == version.bytes.size
      and info.state == @model.state(id)
    expect opened.open(name, run) == version.bytes
    if version.is_original { continue }
    inputs = version.inputs.map(input => @ids[input])
    expect info.recipe == Recipe { command: @commands[id], inputs, work: u32(version.work) }
    expect @files.rebuild_work(name) == @model.work(id)
  }
}

test "a refresh agrees with the model" (capacity: u8, steps: List<Step>) {
  var pair = Pair.new(capacity % 30)
  for step in steps { pair.step(step) }
  pair.refresh(pair.files.list(), none)
  pair.compare()
}

test "a refresh agrees with the model over a long history" {
  set_time_limit(120s)
  var pair = Pair.new(each(6, 15, 100)), rng = random.new(u64(each(0..12)))
  for _ in 0..300 {
    name = u8(rng.below(8))
    a = u8(rng.below(256))
    picks = List.filled_by(1 + rng.below(2), _ => u8(rng.below(256)))
    pair.step(match rng.below(20) {
      0 | 1 => :write(name % 2, a)
      2 | 3 => :write_at(name % 2)
      4..=9 => :derive(name, a, picks)
      10 | 11 => :remove(name)
      12 => :rename(name, a)
      13 | 14 => :drop_contents(name)
      15..=17 => :refresh(picks, none)
      else => :refresh(picks, Fault { good_runs: a, gives_other_bytes: rng.below(2) == 0 })
    })
  }
}

// The histories above seldom have a refresh whose files share inputs, so these are made of that.
test "a refresh of many exports that share their inputs agrees with the model" (
  capacity: u8,
  seed: u64,
  fault: Fault?,
) {
  var pair = Pair.new(capacity % 24 + 6), rng = random.new(seed)
  for original in ["poster", "logo"] { pair.write(original, 2) }
  for n in 0..16 {
    picks = List.filled_by(1 + rng.below(3), _ => u8(rng.below(256)))
    pair.derive("export {n}", u8(rng.below(4)), picks)
  }

  for n in 0..16 {
    if rng.below(5) == 0 and pair.model.remove("export {n}") { pair.files.remove("export {n}") }
  }

  pair.write("logo", 2)
  var names = pair.files.out_of_date()
  rng.shuffle(edit names)
  pair.refresh(names, fault)
  pair.compare()
}
