// Every version of every file that's still needed, and the recipes that link them.
//
// A version is pinned from when it's added until it's released. Each file's current version is
// pinned, and so is each new step of a refresh until that ends. A version is needed while it's
// pinned, or while a needed version's recipe has it as an input.
//
// What a version reads as never changes, since an edit makes a new one.
part terms/versions, proofs/versions, proofs/work

import ./blocks { Contents, Disk, patched }
import ./fingerprint { Fingerprint }
import ./proofs/counting

// Names one exact version of a file, in the file system that it came from. That never reuses an id,
// and a later version has a greater one.
pub type VersionId { number: Size }

VersionId is Ordered

VersionId is Shown {
  fn text(self) -> Text { "version {@number}" }
}

pub data Recipe {
  // What to do, in whatever form the routine that runs recipes understands.
  command: Text,
  inputs: List<VersionId>,
  // The cost of one run, not counting its inputs. Any unit will do if all recipes use the same.
  work: u32,
}

// A version that a recipe made. It has no contents while it's emptied.
pub data Derived { recipe: Recipe, fingerprint: Fingerprint, contents: Contents? }

pub type Version = original(Contents) | derived(Derived)

pub fn Version.inputs(self) -> [VersionId] {
  match self {
    :original(_) => []
    :derived(derived) => derived.recipe.inputs
  }
}

pub fn Version.contents(self) -> read Contents? {
  match self {
    :original(contents) => contents
    :derived(derived) => try derived.contents
  }
}

pub fn Version.is_emptied(self) -> Bool { @contents() is none }

pub fn Version.blocks(self) -> [u32] {
  contents = @contents() else return []
  contents.blocks
}

// The dependents are the versions that have this one as an input.
type Node { version: Version, is_pinned: Bool, dependents: Set<VersionId> }

pub type Versions { nodes: Map<VersionId, Node> = Map(), next_number: Size = 0 }
  claim every id, _ in @nodes { @has_issued(id) }
  // Every input is still here, is older than what's made from it, and knows that it's needed.
  claim every id, node in @nodes {
    every input in node.version.inputs() {
      input.number < id.number and @nodes.get(input) is some(used) and used.dependents.has(id)
    }
  }
  // No version is listed as a dependent unless it really is one.
  claim every id, node in @nodes {
    every dependent in node.dependents {
      @nodes.get(dependent) is some(user) and user.version.inputs().has(id)
    }
  }
  claim every method { @keeps_records(old self) }

pub fn Versions.new() -> Versions {
  claim every id: VersionId { not result.has(id) }
  claim every block: u32 { result.holders_of(block) == 0 }

  Versions {}
}

pub fn Versions.has(self, id: VersionId) -> Bool { @nodes.has(id) }

pub fn Versions.count(self) -> Size { @nodes.size }

// Returns the id that a new version will get, if that many others are added before it.
pub fn Versions.upcoming_id(self, others: Size) -> VersionId {
  claim result.order() == @issued() + others

  VersionId { number: @next_number + others }
}

// Returns all the versions, oldest first. So each comes after its inputs.
pub fn Versions.ids(self) -> List<VersionId> {
  claim every id: VersionId { result.has(id) == @has(id) }
  claim is_oldest_first(result)

  @nodes.keys().sorted()
}

pub fn Versions.at(self, id: VersionId) -> read Version { @nodes[id].version }

pub fn Versions.dependents(self, id: VersionId) -> read Set<VersionId> { @nodes[id].dependents }

// Returns a version that's known to have a recipe.
pub fn Versions.derived_at(self, id: VersionId) -> read Derived {
  :derived(derived) = @at(id) else panic("an original has no recipe")
  derived
}

// Returns the versions that were made from this one, at any depth.
pub fn Versions.made_from(self, id: VersionId) -> Set<VersionId> {
  claim every other: VersionId { result.has(other) == @is_made_from(other, id) }

  var found = copy @dependents(id), done = 0
  while done < found.size {
    invariant 0 <= done <= found.size
    invariant every other in found { @is_made_from(other, id) }
    invariant every user: VersionId { not @inputs_of(user).has(id) or found.has(user) }
    invariant every i in 0..done {
      every user: VersionId { not @inputs_of(user).has(found.keys()[i]) or found.has(user) }
    }

    found.add_all(@dependents(found.key_at(done)))
    done += 1
  }

  prove every other: VersionId { not @is_made_from(other, id) or found.has(other) } by {
    @has_all_made_from(found.keys(), id, other)
  }

  found
}

// Returns a recipe's inputs that pass a test, their own inputs that pass it, and so on.
pub fn Versions.inputs_where(
  self,
  recipe: Recipe,
  passes: pure fn(VersionId) -> Bool,
) -> List<VersionId> {
  proved require every input in recipe.inputs { @has(input) }
  claim result.all_distinct(id => id)
  claim every id in result {
    @has(id) and @is_input_of_any(id, recipe, result) and passes(id)
  }

  claim every id in recipe.inputs { result.has(id) or not passes(id) }
  claim every user in result {
    every id in @inputs_of(user) { result.has(id) or not passes(id) }
  }

  claim every id in result {
    any input in recipe.inputs { id.is_at_most(input) }
  }

  var found = Set<VersionId>(), done = 0, inputs = recipe.inputs[..]
  loop {
    invariant 0 <= done <= found.size
    invariant inputs == if done == 0 { recipe.inputs } else { @inputs_of(found.keys()[done - 1]) }
    invariant every id in found {
      @has(id) and @is_input_of_any(id, recipe, found.keys()) and passes(id)
    }

    invariant every id in found {
      any input in recipe.inputs { id.is_at_most(input) }
    }

    invariant done == 0 or every input in recipe.inputs { found.has(input) or not passes(input) }
    invariant every i in 0..done - 1 {
      every input in @inputs_of(found.keys()[i]) { found.has(input) or not passes(input) }
    }

    spec so_far = found.keys()
    for at, input in inputs {
      invariant so_far.is_prefix_of(found.keys())
      invariant every id in found {
        so_far.has(id) or (inputs.has(id) and @has(id) and passes(id))
      }

      invariant every id in inputs[..at] { found.has(id) or not passes(id) }

      if passes(input) { found.add(input) }
    }

    prove every i in 0..done {
      every input in @inputs_of(so_far[i]) { found.has(input) or not passes(input) }
    } by {
      cases i == done - 1
    }

    prove every i in 0..done { found.keys()[i] == so_far[i] }
    if done == found.size { return found.into_list() }
    inputs = @at(found.key_at(done)).inputs()
    done += 1
  }
}

// Fills or empties a derived version, and returns what it had. An original's contents can't be
// changed in this way.
pub fn Versions.swap_contents(edit self, id: VersionId, take contents: Contents?) -> Contents? {
  claim @only_empties_or_fills(old self)
  claim if (old self).has_no_leftovers() { @has_no_leftovers() }
  claim (old self).get(id) is some(:derived(before))
    and result == before.contents
    and @get(id) == :derived(Derived { ..before, contents })
  claim every other: VersionId { other == id or @get(other) == (old self).get(other) }
  claim every block: u32 {
    @holders_of(block) + Int((old self).holds(id, block))
      == (old self).holders_of(block) + Int(@holds(id, block))
  }

  if edit @nodes[id].version is :derived(derived) {
    return replace(edit derived.contents, contents)
  }

  panic("an original is never emptied")
}

// Adds a version, which is pinned until it's released.
pub fn Versions.add(edit self, take version: Version) -> VersionId {
  proved require every input in version.inputs() { @has(input) }
  claim if (old self).has_no_leftovers() { @has_no_leftovers() }
  claim @has_issued_just(old self, result)
  claim not (old self).has_issued(result) and @get(result) == version and @is_pinned(result)
  claim every other: VersionId {
    other == result
      or (@get(other) == (old self).get(other) and @is_pinned(other) == (old self).is_pinned(other))
  }

  claim every block: u32 {
    @holders_of(block) == (old self).holders_of(block) + Int(version.holds(block))
  }

  id = VersionId { number: @next_number }
  @next_number += 1
  inputs = version.inputs()
  for at, input in inputs {
    invariant every other: VersionId { @nodes.has(other) == (old @nodes).has(other) }
    invariant every other, before in old @nodes {
      @nodes[other].version == before.version
        and @nodes[other].is_pinned == before.is_pinned
        and every dependent: VersionId {
          @nodes[other].dependents.has(dependent)
            == (before.dependents.has(dependent) or (dependent == id and inputs[..at].has(other)))
        }
    }

    invariant every block: u32 { holders_in(@nodes, block) == holders_in(old @nodes, block) }

    @nodes[input].dependents.add(id)
  }

  @nodes[id] = Node { version, is_pinned: true, dependents: Set() }
  id
}

// Unpins a version. Removes and returns every version that's no longer needed, which is none of
// them if a recipe still has this one as an input.
pub fn Versions.release(edit self, id: VersionId) -> List<(VersionId, Version)> {
  claim @has_issued(id) and @issued() == (old self).issued()
  claim every other: VersionId {
    @is_pinned(other) == (other != id and (old self).is_pinned(other))
  }

  claim @is_rest_of(old self, result)
  claim if (old self).has_no_leftovers() { @has_no_leftovers() }
  claim every other: VersionId { not @has(other) or @get(other) == (old self).get(other) }
  claim if (old self).at(id) is :original(_) {
    result.size == Int(not (old self).is_input(id)) and every (gone, _) in result { gone == id }
  }

  @nodes[id].is_pinned = false

  var removed = List<(VersionId, Version)>(), to_check: List<VersionId> = [id]
  while to_check.pop() is some(next) {
    invariant @next_number == old @next_number
    invariant every other: VersionId {
      @is_pinned(other) == (other != id and (old self).is_pinned(other))
    }

    invariant @is_rest_of(old self, removed)
    invariant if (old self).has_no_leftovers() {
      every other, node in @nodes { node.is_in_use() or to_check.has(other) }
    }

    invariant if (old self).at(id) is :original(_) {
      (every other in to_check { other == id })
        and (every (gone, _) in removed { gone == id })
        and removed.size == Int(not @has(id))
        and (to_check.has(id) or @has(id) == not (old self).dependents(id).is_empty())
        and (@has(id) or (old self).dependents(id).is_empty())
        and (not @has(id) or @dependents(id).is_empty() == (old self).dependents(id).is_empty())
    }

    node = @nodes.get(next) else continue
    if node.is_pinned or not node.dependents.is_empty() { continue }
    version = @remove(next)
    to_check.extend(version.inputs())
    removed.push((next, version))
  }

  removed
}

// Returns the versions that `release` would remove.
pub fn Versions.released_with(self, id: VersionId) -> List<VersionId> {
  proved require @has_no_leftovers()
  claim result.all_distinct(gone => gone)
  claim every other: VersionId {
    result.has(other) == (@has(other) and not @is_needed(other, id))
  }

  if not @nodes[id].dependents.is_empty() {
    proof @the_rest_are_needed([], id)
    return []
  }

  var found: List<VersionId> = [id], lost_dependents = Map<VersionId, Int>(), done = 0
  while done < found.size {
    invariant 0 <= done <= found.size and found.all_distinct(gone => gone)
    invariant every gone in found { @has(gone) and not @is_needed(gone, id) }
    invariant every other, node in @nodes {
      (lost_dependents.get(other) else 0) == node.users_among(found[..done])
        and found.has(other) == (other == id or node.goes_with(found[..done]))
    }

    spec counted = found[..done]
    spec user = found[done]
    inputs = Set.of(@at(found[done]).inputs())
    prove every other, node in @nodes {
      node.dependents.has(user) == inputs.has(other)
        and node.users_among(counted + [user]) == node.users_among(counted) + Int(inputs.has(other))
    } by {
      node.counts_one_more(counted, user)
    }

    for input in inputs {
      invariant done < found.size
        and found[..done + 1] == counted + [user]
        and found.all_distinct(gone => gone)
      invariant every gone in found { @has(gone) and not @is_needed(gone, id) }
      invariant every other, node in @nodes {
        if _rest.has(other) {
          (lost_dependents.get(other) else 0) == node.users_among(counted) and not found.has(other)
        } else {
          (lost_dependents.get(other) else 0) == node.users_among(counted + [user])
            and found.has(other) == (other == id or node.goes_with(counted + [user]))
        }
      }

      lost_dependents.increment(input)
      node = @nodes[input]
      if not node.is_pinned and lost_dependents[input] == node.dependents.size { found.push(input) }
    }

    done += 1
  }

  proof @the_rest_are_needed(found, id)
  found
}

fn Versions.remove(edit self, id: VersionId) -> Version {
  proved require @nodes.get(id) is some(unneeded) and unneeded.dependents.is_empty()
  claim every other, node in @nodes {
    node.is_in_use() or not (old @nodes)[other].is_in_use() or result.inputs().has(other)
  }

  claim not @has(id) and result == (old self).at(id) and @next_number == old @next_number
  claim every other: VersionId {
    other == id
      or (@get(other) == (old self).get(other) and @is_pinned(other) == (old self).is_pinned(other))
  }

  claim every block: u32 {
    @holders_of(block) == (old self).holders_of(block) - Int(result.holds(block))
  }

  node = @nodes.swap_remove(id) else panic("only a version that exists is removed")
  spec rest = @nodes
  inputs = node.version.inputs()
  for at, input in inputs {
    invariant every other: VersionId { @nodes.has(other) == rest.has(other) }
    invariant every other, before in rest {
      @nodes[other].version == before.version
        and @nodes[other].is_pinned == before.is_pinned
        and every dependent: VersionId {
          @nodes[other].dependents.has(dependent)
            == (before.dependents.has(dependent)
              and not (dependent == id and inputs[..at].has(other)))
        }
    }

    invariant every block: u32 { holders_in(@nodes, block) == holders_in(rest, block) }

    @nodes[input].dependents.swap_remove(id)
  }

  node.version
}
