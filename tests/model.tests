// A slow and plain file system, written from SPEC.md and NOTES.md. It calls nothing of the
// package's, never forgets a version's bytes, and works out everything else afresh when asked.
import remake { State }

pub data Version {
  // The name of the file that it belongs to.
  file: Text?,
  bytes: List<u8>,
  // A label for each block, which two versions have in common if they share that block.
  blocks: List<Int>,
  is_original: Bool,
  is_stored: Bool,
  inputs: List<Int> = [],
  work: Int = 0,
}

// A version's id is its position in `versions`.
pub data Model {
  capacity: Int,
  block_size: Int,
  versions: List<Version> = [],
  names: Map<Text, Int> = Map(),
  // The steps that a refresh has made, which it keeps until it ends.
  steps: List<Int> = [],
  last_label: Int = 0,
}

pub fn Model.needed(self) -> List<Int> {
  var needed = Set.of(@names.values() + @steps)
  for id in reverse 0..@versions.size {
    if needed.has(id) { needed.extend(@versions[id].inputs) }
  }

  needed.keys().sorted()
}

fn Model.blocks_without(self, counts: fn(Version) -> Bool) -> Int {
  counted = @needed().filter(id => counts(@versions[id]))
  @capacity - Set.of(counted.flat_map(id => @versions[id].blocks)).size
}

pub fn Model.free(self) -> Int { @blocks_without(version => version.is_stored) }
pub fn Model.available(self) -> Int { @blocks_without(version => version.is_original) }

pub fn Model.old_versions(self) -> List<Int> { @needed().filter(id => not @names.values().has(id)) }

// Counts the blocks that a version has on the disk, and that no newer version shares.
pub fn Model.own_blocks(self, id: Int) -> Int {
  if not @versions[id].is_stored { return 0 }
  newer = @needed().filter(other => other > id)
  @versions[id].blocks.count(label => not newer.any(other => @versions[other].blocks.has(label)))
}

pub fn Model.state(self, id: Int) -> State {
  version = @versions[id]
  if version.is_original { :original } else if version.is_stored { :stored } else { :emptied }
}

fn Model.is_step(self, input: Int, user: Int) -> Bool {
  @versions[input].file is none or @versions[input].file == @versions[user].file
}

fn Model.is_superseded(self, input: Int, user: Int) -> Bool {
  not @is_step(input, user) and @versions[input].file is some(name) and @names[name] != input
}

fn Model.out_of_date_versions(self) -> Set<Int> {
  var found = Set<Int>()
  for id in @needed() {
    if @versions[id].inputs.any(input => @is_superseded(input, id) or found.has(input)) {
      found.add(id)
    }
  }

  found
}

pub fn Model.out_of_date(self) -> List<Text> {
  found = @out_of_date_versions()
  @names.keys().filter(name => found.has(@names[name])).sorted()
}

// One version that a refresh makes again. A step has no name.
pub data Remaking { old_id: Int, name: Text?, inputs: List<Int> }

// Each of these files would have to be brought up to date before itself.
pub data Circle { names: List<Text> }

// Returns what a refresh of these files would remake, in order, for `remake` to carry out.
pub fn Model.plan_refresh(self, names: [Text]) -> List<Remaking> {
  var model = copy self, plan = List<Remaking>()
  for name in names { _ = model.refresh_file(name, [], edit plan) }
  plan
}

// These two return the version to use from now on. `waiting` has the files that are waiting for it.
fn Model.refresh_file(edit self, name: Str, waiting: [Text], edit plan: List<Remaking>) -> Int {
  if waiting.find(name) is some(at) { fail Circle { names: waiting[at..] } }
  @refresh_version(@names[name], name, waiting + [name], edit plan)
}

fn Model.refresh_version(
  edit self,
  id: Int,
  name: Text?,
  waiting: [Text],
  edit plan: List<Remaking>,
) -> Int {
  if plan.find_where(done => done.old_id == id) is some(at) {
    return @versions.size - plan.size + at
  }

  if not @out_of_date_versions().has(id) { return id }
  var inputs = List<Int>()
  for input in copy @versions[id].inputs {
    if not @is_step(input, id) and copy @versions[input].file is some(file) {
      inputs.push(@refresh_file(file, waiting, edit plan))
    } else {
      inputs.push(@refresh_version(input, none, waiting, edit plan))
    }
  }

  remaking = Remaking { old_id: id, name, inputs }
  @add_remade(remaking, [])
  plan.push(remaking)
  @versions.size - 1
}

// The new version starts out emptied.
fn Model.add_remade(edit self, remaking: Remaking, bytes: [u8]) {
  blocks = @new_blocks(bytes.size)
  id = @versions.size
  if remaking.name is some(name) { @names[name] = id } else { @steps.push(id) }
  was = copy @versions[remaking.old_id]
  @versions.push(Version { ..was, bytes, blocks, is_stored: false, inputs: remaking.inputs })
}

pub fn Model.remake(edit self, remaking: Remaking, bytes: [u8]) {
  @add_remade(remaking, bytes)
  id = @versions.size - 1
  @versions[id].is_stored = @make_room(@versions[id].blocks.size)
}

// Returns the versions that one call rebuilds, for each of the recipes with these inputs in turn.
// It never runs the recipe of a version that it has made already, or that it found stored.
pub fn Model.rebuilds_for(self, recipes: [List<Int>]) -> List<List<Int>> {
  var rebuilt = Set<Int>()
  recipes.map(inputs => {
    var wanted = Set.of(inputs), found = List<Int>()
    for id in reverse 0..@versions.size {
      if wanted.has(id) and not @versions[id].is_stored and not rebuilt.has(id) {
        wanted.extend(@versions[id].inputs)
        found.push(id)
      }
    }

    rebuilt.extend(found)
    found
  })
}

pub fn Model.made_from(self, source: Int) -> List<Text> {
  var found = Set<Int>()
  for id, version in @versions {
    if version.inputs.any(input => input == source or found.has(input)) { found.add(id) }
  }

  @names.keys().filter(name => found.has(@names[name])).sorted()
}

// Returns the versions whose recipes have to run to make this one, oldest first.
pub fn Model.to_run(self, id: Int) -> List<Int> {
  var found = Set.of([id])
  for each in reverse 0..=id {
    if found.has(each) {
      found.extend(@versions[each].inputs.filter(n => not @versions[n].is_stored))
    }
  }

  found.keys().sorted()
}

pub fn Model.work(self, id: Int) -> Int { @to_run(id).sum(each => @versions[each].work) }

// Returns false, and changes nothing, if it can't.
pub fn Model.make_room(edit self, count: Int) -> Bool {
  if count > @available() { return false }
  while @free() < count {
    candidates = @needed().filter(id => {
      version = @versions[id]
      version.is_stored and not version.is_original and version.blocks.size > 0
    })

    best = candidates.min_by(id => {
      size = @versions[id].blocks.size
      (F64(@work(id)) / F64(size), -size, id)
    }) else panic("there's something to drop")

    @versions[best].is_stored = false
  }

  true
}

pub fn Model.write(edit self, name: Str, bytes: [u8]) -> Bool {
  if @names.get(name) is some(id) and @versions[id].is_original and @versions[id].bytes == bytes {
    return true
  }

  blocks = @new_blocks(bytes.size)
  @add_original(name, bytes, blocks)
}

pub fn Model.write_at(edit self, name: Str, offset: Int, change: [u8]) -> Bool {
  before = copy @versions[@names[name]]
  var bytes = copy before.bytes
  for i, byte in change {
    if offset + i == bytes.size { bytes.push(byte) } else { bytes[offset + i] = byte }
  }

  if bytes == before.bytes { return true }

  var blocks = @new_blocks(bytes.size)
  for index, label in before.blocks {
    is_touched = offset / @block_size <= index <= (offset + change.size - 1) / @block_size
    if not is_touched { blocks[index] = label }
  }

  @add_original(name, bytes, blocks)
}

// Returns false, and changes nothing, if an export would take an original's name.
pub fn Model.rename(edit self, name: Str, new_name: Str) -> Bool {
  id = copy @names[name]
  is_over_original = @names.get(new_name) is some(other) and @versions[other].is_original
  if is_over_original and not @versions[id].is_original { return false }
  @names.swap_remove(name)
  @names[new_name] = id
  @move_versions(name, new_name)
  true
}

// Returns false if there's no such file.
pub fn Model.remove(edit self, name: Str) -> Bool {
  @move_versions(name, none)
  @names.swap_remove(name) is not none
}

fn Model.move_versions(edit self, name: Str, new_name: Str?) {
  for edit version in @versions {
    if version.file == name { version.file = new_name }
  }
}

// `ran` is the versions whose recipes the package ran, in its order.
pub fn Model.derive(edit self, name: Str, bytes: [u8], inputs: [Int], work: Int, ran: [Int]) {
  blocks = @new_blocks(bytes.size)
  @versions.push(Version {
    file: name,
    bytes,
    blocks,
    is_original: false,
    is_stored: false,
    inputs,
    work,
  })

  id = @versions.size - 1
  @rebuild_inputs(id, ran)
  @names[name] = id
  @versions[id].is_stored = @make_room(blocks.size)
}

pub fn Model.open(edit self, id: Int, ran: [Int]) {
  if @versions[id].is_stored {
    expect ran.is_empty()
    return
  }

  @rebuild_inputs(id, ran)
  @versions[id].is_stored = @make_room(@versions[id].blocks.size)
}

// Just the recipes that are needed have to run, once each.
fn Model.rebuild_inputs(edit self, id: Int, ran: [Int]) {
  expect ran.sorted() == @to_run(id) and ran.last() == id
  @keep_rebuilt(ran[..ran.size - 1])
}

// These inputs were rebuilt, in any order that puts their own inputs first.
pub fn Model.keep_rebuilt(edit self, ran: [Int]) {
  for at, made in ran {
    expect not @versions[made].is_stored and not ran[..at].has(made)
    expect @versions[made].inputs.all(input => @versions[input].is_stored or ran[..at].has(input))
    @keep_if_free(made)
  }
}

pub fn Model.keep_if_free(edit self, id: Int) {
  @versions[id].is_stored = @versions[id].blocks.size <= @free()
}

// Overfills a copy of the disk, and keeps that if it can be made to fit.
fn Model.add_original(edit self, name: Str, bytes: [u8], blocks: [Int]) -> Bool {
  var after = copy self
  after.versions.push(Version { file: name, bytes, blocks, is_original: true, is_stored: true })
  after.names[name] = @versions.size
  if not after.make_room(0) { return false }
  self = after
  true
}

fn Model.new_blocks(edit self, size: Int) -> List<Int> {
  var labels = List<Int>()
  for _ in 0..size by @block_size {
    @last_label += 1
    labels.push(@last_label)
  }

  labels
}
