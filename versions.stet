// Every version of every file that's still needed, and the recipes that link them.
//
// A version is needed while a name refers to it, or while a needed version's recipe has it as an
// input. What it reads as never changes, since an edit makes a new version.
import ./blocks { Contents }
import ./fingerprint { Fingerprint }

// Names one exact version of a file, in the file system that it came from. Ids are never reused,
// and a later version has a greater id.
pub type VersionId { number: Size }

VersionId is Ordered

VersionId is Shown {
  fn text(self) -> Text { "version {@number}" }
}

pub data Recipe {
  // What to do, in whatever form the routine that runs recipes understands.
  command: Text,
  inputs: List<VersionId>,
  // The cost of one run, not counting its inputs. Any unit will do if all recipes use the same.
  work: u32,
}

// A version that a recipe made. It has no contents while it's emptied.
pub data Derived { recipe: Recipe, fingerprint: Fingerprint, contents: Contents? }

pub type Version = original(Contents) | derived(Derived)

pub fn Version.inputs(self) -> [VersionId] {
  match self {
    :original(_) => []
    :derived(derived) => derived.recipe.inputs
  }
}

pub fn Version.contents(self) -> read Contents? {
  match self {
    :original(contents) => contents
    :derived(derived) => try derived.contents
  }
}

// The dependents are the versions that have this one as an input.
type Node { version: Version, is_named: Bool, dependents: Set<VersionId> }

pub type Versions { nodes: Map<VersionId, Node> = Map(), next_number: Size = 0 }
  claim every id, _ in @nodes { @has_issued(id) }
  // Every input is still here, is older than what's made from it, and knows that it's needed.
  claim every id, node in @nodes {
    every input in node.version.inputs() {
      input.number < id.number and @nodes.get(input) is some(used) and used.dependents.has(id)
    }
  }

pub fn Versions.new() -> Versions { Versions {} }

pub fn Versions.has(self, id: VersionId) -> Bool { @nodes.has(id) }

pub fn Versions.at(self, id: VersionId) -> read Version { @nodes[id].version }

pub fn Versions.dependents(self, id: VersionId) -> read Set<VersionId> { @nodes[id].dependents }

// Returns a version that's known to have a recipe.
pub fn Versions.derived_at(self, id: VersionId) -> read Derived {
  :derived(derived) = @at(id) else panic("an original has no recipe")
  derived
}

pub fn Versions.is_emptied(self, id: VersionId) -> Bool { @at(id).contents() is none }

// Returns the versions that have to be rebuilt before a recipe can run: its emptied inputs, their
// emptied inputs, and so on.
pub fn Versions.emptied_inputs(self, recipe: Recipe) -> List<VersionId> {
  var found = Set<VersionId>(), done = 0, inputs = recipe.inputs[..]
  loop {
    for input in inputs {
      if @is_emptied(input) { found.add(input) }
    }

    if done == found.size { return found.into_list() }
    inputs = @at(found.key_at(done)).inputs()
    done += 1
  }
}

// Returns the work of all the recipes that would run if a derived version were rebuilt now.
pub fn Versions.rebuild_work(self, id: VersionId) -> Int {
  recipe = @derived_at(id).recipe
  Int(recipe.work) + @emptied_inputs(recipe).sum(input => Int(@derived_at(input).recipe.work))
}

// Fills or empties a derived version, and returns what it had. An original's contents can't be
// changed in this way.
pub fn Versions.swap_contents(edit self, id: VersionId, take contents: Contents?) -> Contents? {
  claim @keeps_files(old self)
  claim (@dropped_fingerprint(id) is none) == (old contents is not none)

  if edit @nodes[id].version is :derived(derived) {
    return replace(edit derived.contents, contents)
  }

  panic("an original is never emptied")
}

// Adds a version, which counts as named until it's released.
pub fn Versions.add(edit self, take version: Version) -> VersionId {
  proved require every input in version.inputs() { @has(input) }
  claim not (old self).has_issued(result) and @named(result) == (old version).record()
  claim every other: VersionId { other == result or @named(other) == (old self).named(other) }

  id = VersionId { number: @next_number }
  @next_number += 1
  inputs = version.inputs()
  for at, input in inputs {
    invariant every other: VersionId { @nodes.has(other) == (old @nodes).has(other) }
    invariant every other, before in old @nodes {
      @nodes[other].version == before.version
        and @nodes[other].is_named == before.is_named
        and every dependent in before.dependents { @nodes[other].dependents.has(dependent) }
    }

    invariant every i in 0..at { @nodes[inputs[i]].dependents.has(id) }

    @nodes[input].dependents.add(id)
  }

  @nodes[id] = Node { version, is_named: true, dependents: Set() }
  id
}

// Records that a version has lost its name. Removes and returns every version that's no longer
// needed, which is none of them if a recipe still has this one as an input.
pub fn Versions.release(edit self, id: VersionId) -> List<(VersionId, Version)> {
  claim @has_issued(id)
  claim every other: VersionId { other == id or @named(other) == (old self).named(other) }

  @nodes[id].is_named = false

  var removed = List<(VersionId, Version)>(), to_check: List<VersionId> = [id]
  while to_check.pop() is some(next) {
    node = @nodes.get(next) else continue
    if node.is_named or not node.dependents.is_empty() { continue }
    version = @remove(next)
    to_check.extend(version.inputs())
    removed.push((next, version))
  }

  removed
}

// Returns the versions that `release` would remove.
pub fn Versions.released_with(self, id: VersionId) -> List<VersionId> {
  if not @nodes[id].dependents.is_empty() { return [] }

  var found: List<VersionId> = [id], lost_dependents = Map<VersionId, Int>(), done = 0
  while done < found.size {
    for input in Set.of(@at(found[done]).inputs()) {
      lost_dependents.increment(input)
      node = @nodes[input]
      if not node.is_named and lost_dependents[input] == node.dependents.size { found.push(input) }
    }

    done += 1
  }

  found
}

fn Versions.remove(edit self, id: VersionId) -> Version {
  proved require @nodes.get(id) is some(unneeded) and unneeded.dependents.is_empty()
  claim every other: VersionId { other == id or @named(other) == (old self).named(other) }
  claim not @has(id)

  node = @nodes.swap_remove(id) else panic("only a version that exists is removed")
  for input in node.version.inputs() { @nodes[input].dependents.swap_remove(id) }
  node.version
}

// The rest is only for claims, and is never compiled.

// All of a version that mustn't change: an original's blocks, or else its recipe and fingerprint.
pub spec fn Version.record(self) -> Version {
  match self {
    :original(_) => self
    :derived(derived) => :derived(Derived { ..derived, contents: none })
  }
}

pub spec fn Versions.has_issued(self, id: VersionId) -> Bool { id.number < @next_number }

// The record of a version that still has its name.
pub spec fn Versions.named(self, id: VersionId) -> Version? {
  node = try @nodes.get(id)
  if node.is_named { node.version.record() } else { none }
}

// The fingerprint of a version that's emptied.
pub spec fn Versions.dropped_fingerprint(self, id: VersionId) -> Fingerprint? {
  :derived(derived) = (try @nodes.get(id)).version else return none
  if derived.contents is none { derived.fingerprint } else { none }
}

// No version has come or gone, and each named one has the record that it had.
pub spec fn Versions.keeps_files(self, before: Versions) -> Bool {
  every id: VersionId {
    @has(id) == before.has(id)
      and @has_issued(id) == before.has_issued(id)
      and @named(id) == before.named(id)
  }
}

// `added` is a new named version, and no other has changed, apart from the one that it replaced.
pub spec fn Versions.replaces(
  self,
  before: Versions,
  replaced: VersionId?,
  added: VersionId,
) -> Bool {
  @named(added) is not none and before.named(added) is none and every id: VersionId {
    id == added or id == replaced or @named(id) == before.named(id)
  }
}

// A version is stored, or all of its inputs have a route to stored data, with no cycle on the way.
pub spec fn Versions.has_route(self, id: VersionId) -> Bool {
  decreases id.number

  node = @nodes.get(id) else return false
  node.version.contents() is not none
    or every input in node.version.inputs() { input.number < id.number and @has_route(input) }
}

pub proof fn Versions.every_version_has_a_route(self, id: VersionId) {
  require @has(id)
  claim @has_route(id)
  decreases id.number

  prove every input in @at(id).inputs() { @has_route(input) } by {
    @every_version_has_a_route(input)
  }
}
