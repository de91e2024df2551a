// Takes the same steps in the package and in the model, and compares all that a caller can see. A
// new call needs a Step here, and a place in the histories of against_model.tests.
import remake { Error, FileSystem, OldVersion, Recipe, State, VersionId }
import ./helpers { Crashed, recipe }
import ./model { Circle, Model, Remaking }
import ./routine { Fault, Routine, Run, run, scramble }

// The first number of each step picks a name, or for a refresh, the list picks several.
pub type Step =
  | write(u8, u8)
  // This writes the bytes that the second file has, which may be the same file.
  | write_copy(u8, u8)
  | write_at(u8, u8, u8)
  // This edits a file with its own bytes, apart from one that the last number may pick.
  | write_back(u8, u8, u8, u8?)
  | derive(u8, Draft)
  | derive_wrongly(u8, Draft, Fault)
  | open(u8)
  | open_wrongly(u8, Fault)
  | refresh(List<u8>, Fault?)
  | drop_contents(u8)
  | remove(u8)
  | rename(u8, u8)
  | make_room(u8)
  | made_from(u8)

// A recipe, with numbers that pick its inputs. With no size, what it makes has one that depends on
// those, and so changes in a refresh.
pub data Draft { pool: Pool, picks: List<u8>, size: u8?, work: u32 }

// The versions to pick from. Counting from the newest makes long chains likely, and taking mostly
// current ones makes files that start out up to date.
pub type Pool = newest_first | mostly_current

// `ids` and `commands` have the package's id and command for each of the model's versions.
pub type Pair {
  pub readonly files: FileSystem,
  model: Model,
  name_count: u8,
  ids: Map<Int, VersionId> = Map(),
  commands: Map<Int, Text> = Map(),
}

pub fn Pair.new(capacity: u32, block_size: Int, name_count: u8) -> Pair {
  Pair {
    files: FileSystem.new(capacity, block_size),
    model: Model { capacity, block_size },
    name_count,
  }
}

pub fn Pair.step(edit self, step: Step) {
  seed = "{@model.versions.size}"
  match step {
    :write(name, size) => @write(@name_of(name), scramble(seed, size))
    :write_copy(name, source) => if @model.names.get(@name_of(source)) is some(id) {
      @write(@name_of(name), @model.versions[id].bytes)
    }
    :write_at(name, offset, size) => @write_at(@name_of(name), offset, scramble(seed, size % 6))
    :write_back(name, offset, size, changed) => @write_back(@name_of(name), offset, size, changed)
    :derive(name, draft) => @derive(@name_of(name), draft, none)
    :derive_wrongly(name, draft, fault) => @derive(@name_of(name), draft, fault)
    :open(name) => @open(@name_of(name), none)
    :open_wrongly(name, fault) => @open(@name_of(name), fault)
    :refresh(picks, fault) => @refresh(picks.map(pick => @name_of(pick)), fault)
    :drop_contents(name) => @drop_contents(@name_of(name))
    :remove(name) => if @model.remove(@name_of(name)) { @files.remove(@name_of(name)) }
    :rename(name, new_name) => @rename(@name_of(name), @name_of(new_name))
    :made_from(pick) => @check_made_from(pick)
    :make_room(count) => if @model.make_room(count % 16) {
      @files.make_room(count % 16)
    } else {
      expect @files.make_room(count % 16) fails :full(_)
    }
  }

  @compare()
}

fn Pair.name_of(self, pick: u8) -> Text { "file {pick % @name_count}" }

pub fn Pair.compare(self) {
  expect @files.list() == @model.names.keys().sorted()
  expect @files.free_blocks() == @model.free() and @files.available_blocks() == @model.available()
  expect @files.out_of_date() == @model.out_of_date()
  expect @files.old_versions() == @model.old_versions().map(id => OldVersion {
    version: @ids[id],
    file: @model.versions[id].file,
    state: @model.state(id),
    blocks: @model.own_blocks(id),
  })

  var opened = copy @files  // Opening a file may change what's on the disk.
  for name, id in @model.names {
    version = @model.versions[id]
    info = @files.info(name) else panic("it was listed")
    expect info.version == @ids[id]
      and info.size == version.bytes.size
      and info.state == @model.state(id)
    expect opened.open(name, run) == version.bytes
    if version.is_original {
      expect info.recipe is none and @files.rebuild_work(name) is none
    } else {
      inputs = version.inputs.map(input => @ids[input])
      expect info.recipe == Recipe { command: @commands[id], inputs, work: u32(version.work) }
      expect @files.rebuild_work(name) == @model.work(id)
    }
  }
}

// Every file still opens as it should, and removing them all gives back every block.
pub fn Pair.finish(edit self) {
  for name in @files.list() { @open(name, none) }
  for name in @files.list() { @files.remove(name) }
  expect @files.free_blocks() == @model.capacity
}

// ---- Calls that run no recipe

fn Pair.write(edit self, name: Str, bytes: [u8]) {
  if @model.write(name, bytes) {
    @note_id(@model.names[name], @files.write(name, bytes))
  } else {
    expect @files.write(name, bytes) fails :full(_)
  }
}

fn Pair.write_at(edit self, name: Str, pick: u8, bytes: [u8]) {
  version = copy @model.versions[@model.names.get(name) else return]
  offset = Int(pick) % (version.bytes.size + 1)
  if not version.is_original {
    expect @files.write_at(name, offset, bytes) fails :not_original(_)
  } else if @model.write_at(name, offset, bytes) {
    @note_id(@model.names[name], @files.write_at(name, offset, bytes))
  } else {
    expect @files.write_at(name, offset, bytes) fails :full(_)
  }
}

fn Pair.write_back(edit self, name: Str, pick: u8, size: u8, changed: u8?) {
  had = @model.versions[@model.names.get(name) else return].bytes
  var bytes = copy had[Int(pick) % (had.size + 1)..].first_items(size % 12)
  if changed is some(at) and not bytes.is_empty() { bytes[Int(at) % bytes.size] ^= 1 }
  @write_at(name, pick, bytes)
}

fn Pair.drop_contents(edit self, name: Str) {
  edit version = @model.versions[@model.names.get(name) else return]
  if version.is_original {
    expect @files.drop_contents(name) fails :is_original(_)
  } else {
    version.is_stored = false
    @files.drop_contents(name)
  }
}

fn Pair.rename(edit self, name: Str, new_name: Str) {
  if not @model.names.has(name) {
    expect @files.rename(name, new_name) fails Error.missing(name)
  } else if @model.rename(name, new_name) {
    @files.rename(name, new_name)
  } else {
    expect @files.rename(name, new_name) fails Error.is_original(new_name)
  }
}

// It counts from the newest version, and may pick one that has gone.
pub fn Pair.check_made_from(self, pick: u8) {
  if @ids.is_empty() { return }
  id = @ids.key_at(@ids.size - 1 - Int(pick) % @ids.size)
  expect @files.made_from(@ids[id]) == @model.made_from(id)
}

// The package has a new version just when the model has made one.
fn Pair.note_id(edit self, id: Int, version: VersionId) {
  if not @ids.has(id) { expect not @ids.values().has(version) }
  expect @ids.get_or_insert(id, version) == version
}

// ---- Calls that run recipes

fn Pair.derive(edit self, name: Str, draft: Draft, fault: Fault?) {
  pool = match draft.pool {
    :newest_first => @model.needed().reversed()
    :mostly_current => @model.names.values() + @model.names.values() + @model.needed()
  }

  inputs: List<Int> = if pool.is_empty() {
    []
  } else {
    draft.picks.map(n => pool[Int(n) % pool.size])
  }

  id = @model.versions.size
  command = draft.size.map(size => "{id} {size}") else "{id}"
  made = recipe(command, inputs.map(input => @ids[input]), draft.work)
  if @model.names.get(name) is some(had) and @model.versions[had].is_original {
    expect @files.derive(name, made, run) fails :is_original(_)
    return
  }

  rebuilds = @model.rebuilds_for([inputs])[0]
  runs = @call(runs_for(rebuilds), fault, (edit files, edit routine) => {
    version = files.derive(name, made, (asked, given) => routine.run(asked, given))
    expect version == files.version(name)
  })

  orders = @orders_of(rebuilds, runs.first_items(rebuilds.size))
  own_run = runs.get(rebuilds.size) else return @settle_after_failure(orders)
  contents = inputs.map(input => @model.versions[input].bytes)
  expect own_run == (command, contents)
  @commands[id] = command
  @settle_on(orders.map(order => {
    var model = copy @model
    model.derive(name, run(command, contents), inputs, draft.work, order + [id])
    model
  }))
}

fn Pair.open(edit self, name: Str, fault: Fault?) {
  id = copy @model.names.get(name) else {
    expect @files.open(name, run) fails :missing(_)
    return
  }

  version = copy @model.versions[id]
  rebuilds: List<Int> = if version.is_stored { [] } else { @model.to_run(id) }
  runs = @call(rebuilds.map(each => some(each)), fault, (edit files, edit routine) => {
    bytes = files.open(name, (command, given) => routine.run(command, given))
    expect bytes == version.bytes
  })

  orders = @orders_of(rebuilds, runs)
  if runs.size < rebuilds.size { return @settle_after_failure(orders) }
  @settle_on(orders.map(order => {
    var model = copy @model
    model.open(id, order)
    model
  }))
}

pub fn Pair.refresh(edit self, names: [Text], fault: Fault?) {
  if names.first_where(name => not @model.names.has(name)) is some(name) {
    expect @files.refresh(names, (_, _) => panic("nothing runs")) fails Error.missing(name)
    return
  }

  plan = @model.plan_refresh(names) catch Circle(circle) {
    _ = @files.refresh(names, (_, _) => panic("nothing runs")) catch :circle(name) {
      expect circle.names.has(name)
      return
    }

    panic("a circle is refused")
  }

  rebuilds = @model.rebuilds_for(plan.map(remaking => remaking.inputs))
  runs = @call(rebuilds.flat_map(ids => runs_for(ids)), fault, (edit files, edit routine) => {
    remade = files.refresh(names, (command, given) => routine.run(command, given))
    expect remade == plan.filter_map(remaking => remaking.name)
    expect not files.out_of_date().any(name => names.has(name))
  })

  @follow(plan, rebuilds, runs)
}

// The runs that make one new version: a rebuild of each of these, and then its own.
fn runs_for(rebuilds: [Int]) -> List<Int?> { rebuilds.map(id => some(id)) + [none] }

// Makes a call, checks that it ends as its fault says, and returns the runs that went well. `due`
// has an item for each run that it should take: a version to rebuild, or none for a new version.
fn Pair.call(
  edit self,
  due: [Int?],
  asked: Fault?,
  make_call: fn(edit FileSystem, edit Routine) fails Error | Crashed,
) -> List<Run> {
  fault = if due.is_empty() { none } else { asked.map(each => aimed(each, due)) }
  var routine = Routine { fault }
  some(wrong) = fault else {
    make_call(edit @files, edit routine)
    expect routine.runs.size == due.size
    return routine.runs
  }

  if wrong.slip == :crash {
    expect make_call(edit @files, edit routine) fails Crashed {}
  } else {
    var blamed = List<Int>()
    make_call(edit @files, edit routine) catch :mismatch(mismatch) {
      blamed = due.filter_map(id => id).filter(id => @ids[id] == mismatch.version)
    }

    expect blamed.map(id => @run_of(id)) == routine.runs.last_items(1)
  }

  expect routine.runs.size == Int(wrong.good_runs) + 1
  routine.runs[..wrong.good_runs]
}

// Moves a fault to one of the runs that are due. A new version can't mismatch, so its run crashes.
fn aimed(fault: Fault, due: [Int?]) -> Fault {
  good_runs = u8(fault.good_runs % due.size)
  Fault { good_runs, slip: if due[good_runs] is none { :crash } else { fault.slip } }
}

// ---- Following the order that the package chose

// Carries out a plan in the model, as far as these runs go.
fn Pair.follow(edit self, plan: [Remaking], rebuilds: [List<Int>], runs: [Run]) {
  var models: List<Model> = [@model], done = 0
  for at, remaking in plan {
    orders = @orders_of(rebuilds[at], runs[done..].first_items(rebuilds[at].size))
    models = models.flat_map(model => orders.map(order => after_rebuilding(model, order)))
    done += rebuilds[at].size
    (command, given) = runs.get(done) else break
    done += 1

    expect command == @commands[remaking.old_id]
      and given == remaking.inputs.map(id => models[0].versions[id].bytes)
    @commands[models[0].versions.size] = command
    for edit model in models { model.remake(remaking, run(command, given)) }
  }

  for edit model in models { model.steps.clear() }
  @settle_on(models)
}

fn after_rebuilding(take model: Model, order: [Int]) -> Model {
  for id in order { model.keep_if_free(id) }
  model
}

fn Pair.run_of(self, id: Int) -> Run {
  (@commands[id], @model.versions[id].inputs.map(input => @model.versions[input].bytes))
}

// Returns each way that these runs can be rebuilds of the versions that are due, once each and
// after their inputs. There's more than one only where two versions have the same command and
// inputs.
fn Pair.orders_of(self, due: [Int], runs: [Run]) -> List<List<Int>> {
  var orders: List<List<Int>> = [[]]
  for ran in runs {
    orders = orders.flat_map(order => {
      left = due.filter(id => not order.has(id))
      ready = left.filter(id => not @model.versions[id].inputs.any(input => left.has(input)))
      ready.filter(id => @run_of(id) == ran).map(id => order + [id])
    })
  }

  expect not orders.is_empty()
  orders
}

// All that a failed `derive` or `open` leaves is the inputs that it rebuilt, in one of these
// orders.
fn Pair.settle_after_failure(edit self, orders: [List<Int>]) {
  @settle_on(orders.map(order => after_rebuilding(@model, order)))
}

// Takes whichever of these has on its disk what the package has, and learns its new versions' ids.
fn Pair.settle_on(edit self, models: [Model]) {
  kept = @files.list().map(name => @files.info(name) else panic("it was listed"))
  found = (
    kept.map(info => (info.version, info.state))
      + @files.old_versions().map(each => (each.version, each.state))
  ).sorted_by(each => each.0)
  agreeing = models.filter(model => states(model) == found.map(each => each.1))
  expect not agreeing.is_empty()
  @model = agreeing[0]
  for at, id in @model.needed() { @note_id(id, found[at].0) }
}

// Gives the state of each version that's kept, oldest first.
fn states(model: Model) -> List<State> { model.needed().map(id => model.state(id)) }
