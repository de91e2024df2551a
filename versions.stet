// Every version of every file that's still needed, and the recipes that link them.
//
// A version is needed while a name refers to it, or while a needed version's recipe has it as an
// input. What it reads as never changes, since an edit makes a new version.
part proofs/versions, proofs/work

import ./blocks { Contents, Disk, patched }
import ./fingerprint { Fingerprint }
import ./proofs/counting

// Names one exact version of a file, in the file system that it came from. Ids are never reused,
// and a later version has a greater id.
pub type VersionId { number: Size }

VersionId is Ordered

VersionId is Shown {
  fn text(self) -> Text { "version {@number}" }
}

pub data Recipe {
  // What to do, in whatever form the routine that runs recipes understands.
  command: Text,
  inputs: List<VersionId>,
  // The cost of one run, not counting its inputs. Any unit will do if all recipes use the same.
  work: u32,
}

// A version that a recipe made. It has no contents while it's emptied.
pub data Derived { recipe: Recipe, fingerprint: Fingerprint, contents: Contents? }

pub type Version = original(Contents) | derived(Derived)

pub fn Version.inputs(self) -> [VersionId] {
  match self {
    :original(_) => []
    :derived(derived) => derived.recipe.inputs
  }
}

pub fn Version.contents(self) -> read Contents? {
  match self {
    :original(contents) => contents
    :derived(derived) => try derived.contents
  }
}

// The dependents are the versions that have this one as an input.
type Node { version: Version, is_named: Bool, dependents: Set<VersionId> }

pub type Versions { nodes: Map<VersionId, Node> = Map(), next_number: Size = 0 }
  claim every id, _ in @nodes { @has_issued(id) }
  // Every input is still here, is older than what's made from it, and knows that it's needed.
  claim every id, node in @nodes {
    every input in node.version.inputs() {
      input.number < id.number and @nodes.get(input) is some(used) and used.dependents.has(id)
    }
  }
  // No version is listed as a dependent unless it really is one.
  claim every id, node in @nodes {
    every dependent in node.dependents {
      @nodes.get(dependent) is some(user) and user.version.inputs().has(id)
    }
  }
  claim every method { @keeps_records(old self) }

pub fn Versions.new() -> Versions {
  claim every id: VersionId { not result.has(id) }
  claim every block: u32 { result.holders_of(block) == 0 }

  Versions {}
}

pub fn Versions.has(self, id: VersionId) -> Bool { @nodes.has(id) }

pub fn Versions.at(self, id: VersionId) -> read Version { @nodes[id].version }

pub fn Versions.dependents(self, id: VersionId) -> read Set<VersionId> { @nodes[id].dependents }

// Returns a version that's known to have a recipe.
pub fn Versions.derived_at(self, id: VersionId) -> read Derived {
  :derived(derived) = @at(id) else panic("an original has no recipe")
  derived
}

pub fn Versions.is_emptied(self, id: VersionId) -> Bool { @at(id).contents() is none }

// Returns the versions that have to be rebuilt before a recipe can run: its emptied inputs, their
// emptied inputs, and so on.
pub fn Versions.emptied_inputs(self, recipe: Recipe) -> List<VersionId> {
  claim result.all_distinct(id => id)
  claim every id in result {
    @dropped_fingerprint(id) is not none and any input in recipe.inputs { id.is_at_most(input) }
  }

  claim every id: VersionId { result.has(id) == @would_run_for(recipe.inputs, id) }
  claim @is_plan_for(recipe, result)

  var found = Set<VersionId>(), done = 0, inputs = recipe.inputs[..]
  loop {
    invariant 0 <= done <= found.size
    invariant every id in found {
      recipe.inputs.has(id) or any user in found { @inputs_of(user).has(id) }
    }

    invariant inputs == if done == 0 { recipe.inputs } else { @inputs_of(found.keys()[done - 1]) }
    invariant every id in found { @would_run_for(recipe.inputs, id) }
    invariant every id in inputs {
      @dropped_fingerprint(id) is none or @would_run_for(recipe.inputs, id)
    }

    invariant done == 0 or @has_emptied_inputs(found.keys(), recipe.inputs)
    invariant every i in 0..done - 1 {
      @has_emptied_inputs(found.keys(), @inputs_of(found.keys()[i]))
    }

    spec so_far = found.keys()
    for at, input in inputs {
      invariant so_far.is_prefix_of(found.keys())
      invariant every id in found { so_far.has(id) or inputs.has(id) }
      invariant every id in found { @would_run_for(recipe.inputs, id) }
      invariant @has_emptied_inputs(found.keys(), inputs[..at])

      if @is_emptied(input) { found.add(input) }
    }

    if done == found.size {
      prove every id in found {
        every other: VersionId {
          if @would_run(id, other, []) { found.has(other) }
        }
      } by {
        @has_all_that_would_run(found.keys(), id)
      }

      return found.into_list()
    }

    spec middle = found.keys()[done]
    inputs = @at(found.key_at(done)).inputs()
    prove every first in recipe.inputs {
      every input in inputs {
        if @would_run(first, middle, []) and @dropped_fingerprint(input) is not none {
          @would_run(first, input, [])
        }
      }
    } by {
      @would_run_its_input(first, middle, input)
    }

    done += 1
  }
}

// Returns the work of all the recipes that would run if a derived version were rebuilt now.
pub fn Versions.rebuild_work(self, id: VersionId) -> Int {
  claim result == @work_of(id, [])

  recipe = @derived_at(id).recipe
  emptied = @emptied_inputs(recipe)
  prove every other: VersionId { emptied.has(other) == @would_run(id, other, []) }
  proof counting.sum_of_subset(emptied, ids_below(id.number), other => @own_work(other))
  prove emptied.sum(other => @own_work(other))
    == ids_below(id.number).sum(other => @share_of(id, other, []))
  Int(recipe.work) + emptied.sum(input => Int(@derived_at(input).recipe.work))
}

// Fills or empties a derived version, and returns what it had. An original's contents can't be
// changed in this way.
pub fn Versions.swap_contents(edit self, id: VersionId, take contents: Contents?) -> Contents? {
  claim @keeps_files(old self)
  claim if (old self).has_no_leftovers() { @has_no_leftovers() }
  claim (old self).get(id) is some(:derived(before))
    and result == before.contents
    and @get(id) == :derived(Derived { ..before, contents })
  claim every other: VersionId { other == id or @get(other) == (old self).get(other) }
  claim every block: u32 {
    @holders_of(block) + Int((old self).holds(id, block))
      == (old self).holders_of(block) + Int(@holds(id, block))
  }

  if edit @nodes[id].version is :derived(derived) {
    return replace(edit derived.contents, contents)
  }

  panic("an original is never emptied")
}

// Adds a version, which counts as named until it's released.
pub fn Versions.add(edit self, take version: Version) -> VersionId {
  proved require every input in version.inputs() { @has(input) }
  claim if (old self).has_no_leftovers() { @has_no_leftovers() }
  claim not (old self).has_issued(result) and @get(result) == version and @is_named(result)
  claim every other: VersionId {
    other == result
      or (@get(other) == (old self).get(other) and @is_named(other) == (old self).is_named(other))
  }

  claim every block: u32 {
    @holders_of(block) == (old self).holders_of(block) + Int(version.holds(block))
  }

  id = VersionId { number: @next_number }
  @next_number += 1
  inputs = version.inputs()
  for at, input in inputs {
    invariant every other: VersionId { @nodes.has(other) == (old @nodes).has(other) }
    invariant every other, before in old @nodes {
      @nodes[other].version == before.version
        and @nodes[other].is_named == before.is_named
        and every dependent: VersionId {
          @nodes[other].dependents.has(dependent)
            == (before.dependents.has(dependent) or (dependent == id and inputs[..at].has(other)))
        }
    }

    invariant every block: u32 { holders_in(@nodes, block) == holders_in(old @nodes, block) }

    @nodes[input].dependents.add(id)
  }

  @nodes[id] = Node { version, is_named: true, dependents: Set() }
  id
}

// Records that a version has lost its name. Removes and returns every version that's no longer
// needed, which is none of them if a recipe still has this one as an input.
pub fn Versions.release(edit self, id: VersionId) -> List<(VersionId, Version)> {
  claim @has_issued(id)
  claim every other: VersionId {
    @is_named(other) == (other != id and (old self).is_named(other))
  }

  claim @is_rest_of(old self, result)
  claim if (old self).has_no_leftovers() { @has_no_leftovers() }
  claim every other: VersionId { not @has(other) or @get(other) == (old self).get(other) }
  claim if (old self).at(id) is :original(_) {
    result.size == Int(not (old self).is_input(id)) and every (gone, _) in result { gone == id }
  }

  @nodes[id].is_named = false

  var removed = List<(VersionId, Version)>(), to_check: List<VersionId> = [id]
  while to_check.pop() is some(next) {
    invariant @next_number == old @next_number
    invariant every other: VersionId {
      @is_named(other) == (other != id and (old self).is_named(other))
    }

    invariant @is_rest_of(old self, removed)
    invariant if (old self).has_no_leftovers() {
      every other, node in @nodes { node.is_in_use() or to_check.has(other) }
    }

    invariant if (old self).at(id) is :original(_) {
      (every other in to_check { other == id })
        and (every (gone, _) in removed { gone == id })
        and removed.size == Int(not @has(id))
        and (to_check.has(id) or @has(id) == not (old self).dependents(id).is_empty())
        and (@has(id) or (old self).dependents(id).is_empty())
        and (not @has(id) or @dependents(id).is_empty() == (old self).dependents(id).is_empty())
    }

    node = @nodes.get(next) else continue
    if node.is_named or not node.dependents.is_empty() { continue }
    version = @remove(next)
    to_check.extend(version.inputs())
    removed.push((next, version))
  }

  removed
}

// Returns the versions that `release` would remove.
pub fn Versions.released_with(self, id: VersionId) -> List<VersionId> {
  proved require @has_no_leftovers()
  claim result.all_distinct(gone => gone)
  claim every other: VersionId {
    result.has(other) == (@has(other) and not @is_needed(other, id))
  }

  if not @nodes[id].dependents.is_empty() {
    proof @the_rest_are_needed([], id)
    return []
  }

  var found: List<VersionId> = [id], lost_dependents = Map<VersionId, Int>(), done = 0
  while done < found.size {
    invariant 0 <= done <= found.size and found.all_distinct(gone => gone)
    invariant every gone in found { @has(gone) and not @is_needed(gone, id) }
    invariant every other, node in @nodes {
      (lost_dependents.get(other) else 0) == node.users_among(found[..done])
        and found.has(other) == (other == id or node.goes_with(found[..done]))
    }

    spec counted = found[..done]
    spec user = found[done]
    inputs = Set.of(@at(found[done]).inputs())
    prove every other, node in @nodes {
      node.dependents.has(user) == inputs.has(other)
        and node.users_among(counted + [user]) == node.users_among(counted) + Int(inputs.has(other))
    } by {
      node.counts_one_more(counted, user)
    }

    for input in inputs {
      invariant done < found.size
        and found[..done + 1] == counted + [user]
        and found.all_distinct(gone => gone)
      invariant every gone in found { @has(gone) and not @is_needed(gone, id) }
      invariant every other, node in @nodes {
        if _rest.has(other) {
          (lost_dependents.get(other) else 0) == node.users_among(counted) and not found.has(other)
        } else {
          (lost_dependents.get(other) else 0) == node.users_among(counted + [user])
            and found.has(other) == (other == id or node.goes_with(counted + [user]))
        }
      }

      lost_dependents.increment(input)
      node = @nodes[input]
      if not node.is_named and lost_dependents[input] == node.dependents.size { found.push(input) }
    }

    done += 1
  }

  proof @the_rest_are_needed(found, id)
  found
}

fn Versions.remove(edit self, id: VersionId) -> Version {
  proved require @nodes.get(id) is some(unneeded) and unneeded.dependents.is_empty()
  claim every other, node in @nodes {
    node.is_in_use() or not (old @nodes)[other].is_in_use() or result.inputs().has(other)
  }

  claim not @has(id) and result == (old self).at(id) and @next_number == old @next_number
  claim every other: VersionId {
    other == id
      or (@get(other) == (old self).get(other) and @is_named(other) == (old self).is_named(other))
  }

  claim every block: u32 {
    @holders_of(block) == (old self).holders_of(block) - Int(result.holds(block))
  }

  node = @nodes.swap_remove(id) else panic("only a version that exists is removed")
  spec rest = @nodes
  inputs = node.version.inputs()
  for at, input in inputs {
    invariant every other: VersionId { @nodes.has(other) == rest.has(other) }
    invariant every other, before in rest {
      @nodes[other].version == before.version
        and @nodes[other].is_named == before.is_named
        and every dependent: VersionId {
          @nodes[other].dependents.has(dependent)
            == (before.dependents.has(dependent)
              and not (dependent == id and inputs[..at].has(other)))
        }
    }

    invariant every block: u32 { holders_in(@nodes, block) == holders_in(rest, block) }

    @nodes[input].dependents.swap_remove(id)
  }

  node.version
}

// The rest is only for claims, and is never compiled.

// All of a version that mustn't change: an original's blocks, or else its recipe and fingerprint.
pub spec fn Version.record(self) -> Version {
  match self {
    :original(_) => self
    :derived(derived) => :derived(Derived { ..derived, contents: none })
  }
}

pub spec fn Versions.has_issued(self, id: VersionId) -> Bool { id.number < @next_number }

pub spec fn Versions.get(self, id: VersionId) -> Version? { (try @nodes.get(id)).version }

pub spec fn Versions.is_named(self, id: VersionId) -> Bool {
  @nodes.get(id) is some(node) and node.is_named
}

pub spec fn Versions.is_input(self, id: VersionId) -> Bool {
  @nodes.get(id) is some(node) and not node.dependents.is_empty()
}

// The record of a version that still has its name.
pub spec fn Versions.named(self, id: VersionId) -> Version? {
  node = try @nodes.get(id)
  if node.is_named { node.version.record() } else { none }
}

// An original reads as just what was written. A derived version reads as something that has its
// recorded length and checksum.
pub spec fn Versions.may_read_as(self, id: VersionId, bytes: [u8]) -> Bool {
  version = @get(id) else return false
  match version {
    :original(contents) => bytes == contents.written
    :derived(derived) => derived.fingerprint.matches(bytes)
  }
}

// These are the contents of the exact versions that a recipe names, in its order.
pub spec fn Versions.are_inputs_of(self, recipe: Recipe, given: [List<u8>]) -> Bool {
  given.size == recipe.inputs.size and every i, id in recipe.inputs { @may_read_as(id, given[i]) }
}

// This version's recipe has this command, and names inputs that read as these.
pub spec fn Versions.is_recipe_of(self, id: VersionId, command: Str, given: [List<u8>]) -> Bool {
  @get(id) is some(:derived(made))
    and made.recipe.command == command
    and @are_inputs_of(made.recipe, given)
}

pub spec fn Versions.has_recipe(self, command: Str, given: [List<u8>]) -> Bool {
  any id: VersionId { @is_recipe_of(id, command, given) }
}

spec fn Node.is_in_use(self) -> Bool { @is_named or not @dependents.is_empty() }

spec fn Node.users_among(self, ids: [VersionId]) -> Int {
  claim 0 <= result <= @dependents.size
  claim (result == @dependents.size) == every user in @dependents { ids.has(user) }

  @dependents.keys().count(user => ids.has(user))
}

// This version has no use once these have gone.
spec fn Node.goes_with(self, gone: [VersionId]) -> Bool {
  not @is_named and every user in @dependents { gone.has(user) }
}

// Every version has a name, or is an input of another.
pub spec fn Versions.has_no_leftovers(self) -> Bool {
  opaque
  every _, node in @nodes { node.is_in_use() }
}

// A version has a name, or is an input of one that's needed. If `unnamed` is given, this is what
// would be needed once that version had lost its name.
pub spec fn Versions.is_needed(self, id: VersionId, unnamed: VersionId?) -> Bool {
  decreases @next_number - id.number

  node = @nodes.get(id) else return false
  (node.is_named and id != unnamed) or any user in node.dependents { @is_needed(user, unnamed) }
}

// The blocks of a derived version that's stored, and otherwise 0.
pub spec fn Versions.droppable_blocks(self, id: VersionId) -> Int {
  some(:derived(derived)) = @get(id) else return 0
  derived.contents?.blocks.size else 0
}

// No derived version shares a block with any other version.
pub spec fn Versions.only_originals_share(self) -> Bool {
  every id: VersionId {
    every other: VersionId {
      every block: u32 {
        if id != other and @holds(id, block) and @holds(other, block) {
          @get(id) is some(:original(_))
        }
      }
    }
  }
}

// Some original that's needed has this block, so no dropping can free it.
pub spec fn Versions.must_keep(self, block: u32, unnamed: VersionId?) -> Bool {
  any id: VersionId {
    @get(id) is some(:original(_)) and @holds(id, block) and @is_needed(id, unnamed)
  }
}

pub spec fn Version.holds(self, block: u32) -> Bool {
  @contents() is some(contents) and contents.blocks.has(block)
}

pub spec fn Versions.holds(self, id: VersionId, block: u32) -> Bool {
  @get(id) is some(version) and version.holds(block)
}

// The number of versions whose contents have this block.
pub spec fn Versions.holders_of(self, block: u32) -> Int { holders_in(@nodes, block) }

spec fn holders_in(nodes: Map<VersionId, Node>, block: u32) -> Int {
  nodes.entry_list().count(entry => entry.value.version.holds(block))
}

// An id never comes to mean something else, whether or not its version still has a name.
pub spec fn Versions.keeps_records(self, before: Versions) -> Bool {
  @next_number >= before.next_number and every id: VersionId {
    if @get(id) is some(now) and before.has_issued(id) {
      before.get(id) is some(was) and now.record() == was.record()
    }
  }
}

// These versions and the removed ones together are just the ones that there were before.
pub spec fn Versions.is_rest_of(self, before: Versions, removed: [(VersionId, Version)]) -> Bool {
  (every (id, version) in removed { before.get(id) == version and not @has(id) })
    and (every id: VersionId {
      @get(id) == before.get(id) or any (gone, _) in removed { gone == id }
    })
    and every block: u32 {
      before.holders_of(block) == @holders_of(block) + removed.count(gone => gone.1.holds(block))
    }
}

// The fingerprint of a version that's emptied.
pub spec fn Versions.dropped_fingerprint(self, id: VersionId) -> Fingerprint? {
  :derived(derived) = (try @nodes.get(id)).version else return none
  if derived.contents is none { derived.fingerprint } else { none }
}

// No version has come or gone, or lost its name, and each has the record that it had.
pub spec fn Versions.keeps_files(self, before: Versions) -> Bool {
  @next_number == before.next_number and every id: VersionId {
    @has(id) == before.has(id)
      and @is_named(id) == before.is_named(id)
      and @is_input(id) == before.is_input(id)
      and if @has(id) { @at(id).record() == before.at(id).record() }
  }
}

pub spec fn VersionId.is_at_most(self, other: VersionId) -> Bool { @number <= other.number }

// Every version is as it was, or else has been emptied.
pub spec fn Versions.only_empties(self, before: Versions) -> Bool {
  every id: VersionId {
    @get(id) == before.get(id) or @dropped_fingerprint(id) is not none
  }
}

// `added` is a new named version, and no other has changed, apart from the one that it replaced.
pub spec fn Versions.replaces(
  self,
  before: Versions,
  replaced: VersionId?,
  added: VersionId,
) -> Bool {
  @is_named(added)
    and not before.has_issued(added)
    and @keeps_records(before)
    and every id: VersionId {
      id == added or @is_named(id) == (id != replaced and before.is_named(id))
    }
}

// `edited` is an original that reads as `id` did, apart from these bytes at this offset.
pub spec fn Versions.is_edit_of(
  self,
  edited: VersionId,
  before: Versions,
  id: VersionId,
  offset: Size,
  bytes: [u8],
) -> Bool {
  before.get(id) is some(:original(was))
    and offset <= was.size
    and @get(edited) is some(:original(saved))
    and saved.written == patched(was.written, offset, bytes)
}

// The disk holds a version's bytes, or all of its inputs have a route to such data, with no cycle.
pub spec fn Versions.has_route(self, id: VersionId, disk: Disk) -> Bool {
  decreases id.number

  version = @get(id) else return false
  if version.contents() is some(contents) {
    return disk.has(contents) and @may_read_as(id, contents.written)
  }

  every input in version.inputs() { input.number < id.number and @has_route(input, disk) }
}

// Each stored version's blocks hold its own bytes, which for a derived one match its fingerprint.
pub spec fn Versions.is_intact_on(self, disk: Disk) -> Bool {
  every id: VersionId {
    if @get(id) is some(version) and version.contents() is some(contents) {
      disk.has(contents) and @may_read_as(id, contents.written)
    }
  }
}

pub spec fn Versions.inputs_of(self, id: VersionId) -> [VersionId] {
  version = @get(id) else return []
  version.inputs()
}

pub spec fn Versions.counts_as_emptied(self, id: VersionId, also: [VersionId]) -> Bool {
  @dropped_fingerprint(id) is not none or also.has(id)
}

// Rebuilding `id` would rebuild `other` first, since a chain of emptied inputs leads to it. The
// versions in `also` count as emptied, whether or not they are.
pub spec fn Versions.would_run(self, id: VersionId, other: VersionId, also: [VersionId]) -> Bool {
  claim if result { other.number < id.number and @counts_as_emptied(other, also) }
  decreases id.number

  any input in @inputs_of(id) {
    @counts_as_emptied(input, also) and (input == other or @would_run(input, other, also))
  }
}

// The list has the emptied inputs of the recipe and of its own members, and nothing else.
pub spec fn Versions.is_plan_for(self, recipe: Recipe, plan: [VersionId]) -> Bool {
  every id: VersionId {
    plan.has(id)
      == (@dropped_fingerprint(id) is not none
        and (recipe.inputs.has(id) or any user in plan { @inputs_of(user).has(id) }))
  }
}

// How many times the recipe and those of these versions name an input.
pub spec fn Versions.uses_by(self, recipe: Recipe, users: [VersionId], input: VersionId) -> Int {
  recipe.inputs.count_of(input) + users.sum(user => @inputs_of(user).count_of(input))
}

// The same, for a recipe that has these inputs.
pub spec fn Versions.would_run_for(self, inputs: [VersionId], other: VersionId) -> Bool {
  any input in inputs {
    @dropped_fingerprint(input) is not none and (input == other or @would_run(input, other, []))
  }
}

pub spec fn Versions.own_work(self, id: VersionId) -> Int {
  if @get(id) is some(:derived(derived)) { derived.recipe.work } else { 0 }
}

// The work of a version's own recipe, and once each of the others that its rebuild would run.
pub spec fn Versions.work_of(self, id: VersionId, also: [VersionId]) -> Int {
  opaque

  claim result >= @own_work(id)

  @own_work(id) + ids_below(id.number).sum(other => @share_of(id, other, also))
}

spec fn Versions.share_of(self, id: VersionId, other: VersionId, also: [VersionId]) -> Int {
  if @would_run(id, other, also) { @own_work(other) } else { 0 }
}

spec fn ids_below(end: Size) -> [VersionId] {
  claim result.size == end and every i, id in result { id.number == i }
  claim every id: VersionId { result.has(id) == (id.number < end) }

  if end == 0 { [] } else { ids_below(end - 1) + [VersionId { number: end - 1 }] }
}

// It frees more blocks per unit of work. In a tie it's the larger, and then the older.
pub spec fn Versions.drops_before(self, id: VersionId, other: VersionId) -> Bool {
  blocks = @droppable_blocks(id)
  other_blocks = @droppable_blocks(other)
  lead = blocks * @work_of(other, []) - other_blocks * @work_of(id, [])
  lead > 0 or (lead == 0 and (blocks > other_blocks or (blocks == other_blocks and id < other)))
}

// Of all the derived versions that have blocks, this is the one that should go.
pub spec fn Versions.is_first_to_drop(self, id: VersionId) -> Bool {
  opaque
  @droppable_blocks(id) > 0 and every other: VersionId {
    other == id or @droppable_blocks(other) == 0 or @drops_before(id, other)
  }
}
