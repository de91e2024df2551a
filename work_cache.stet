// Remembers the rebuilding work of emptied versions, while one call is dropping contents. Without
// it, each of a thousand tiles would visit all that their emptied mosaic was made from.
import ./versions { VersionId, Versions }

pub type WorkCache {
  // The work of an emptied version.
  known: Map<VersionId, Int> = Map(),
  // The work of several emptied versions together, which are listed in order and once each.
  known_together: Map<List<VersionId>, Int> = Map(),
  // The emptied versions that were visited for `known_together`.
  visited: Set<VersionId> = Set(),
}

pub fn WorkCache.new() -> WorkCache {
  claim result.is_empty()

  WorkCache {}
}

// Returns what `Versions.rebuild_work` would.
pub fn WorkCache.rebuild_work(edit self, versions: Versions, id: VersionId) -> Int {
  proved require @is_right_for(versions)
  claim result == versions.work_of(id, []) and @is_right_for(versions)

  // With just one emptied input, a version's work is that input's and its own. With more it isn't a
  // sum, since they may have inputs in common.
  var chain = List<VersionId>(), last = id
  while not @known.has(last) and versions.only_emptied_input(last) is some(input) {
    chain.push(last)
    last = input
  }

  var work = @known.get(last) else @weigh_by_inputs(versions, last)
  while chain.pop() is some(user) {
    invariant is_chain(versions, chain, id, last)
    invariant work == versions.work_of(last, []) and @is_right_for(versions)
    invariant @has_counted_inputs(versions, last)

    proof versions.work_adds_to_its_input(user, last)
    @known[last] = work
    work += versions.derived_at(user).recipe.work
    last = user
  }

  work
}

// Does the same, but visits a set of emptied inputs just once for all the versions that have it.
fn WorkCache.weigh_by_inputs(edit self, versions: Versions, id: VersionId) -> Int {
  proved require @is_right_for(versions)
  claim result == versions.work_of(id, []) and @is_right_for(versions)
  claim @has_counted_inputs(versions, id)

  recipe = versions.derived_at(id).recipe
  var inputs = recipe.inputs.filter(input => versions.is_emptied(input))
  if inputs.is_empty() { return recipe.work }
  inputs.sort()
  inputs.dedup()
  prove versions.are_emptied_inputs(inputs, id)
  if @known_together.get(inputs) is some(inputs_work) { return recipe.work + inputs_work }

  emptied = versions.emptied_inputs(recipe)
  inputs_work = versions.total_work(emptied)
  proof versions.work_is_own_and_inputs(id, emptied)
  proof versions.same_inputs_add_the_same(inputs, id)
  @known_together[inputs] = inputs_work
  @visited.extend(emptied)
  recipe.work + inputs_work
}

// Call this before a version is emptied, which adds to the work of the emptied ones made from it.
// If none of those has been counted, all that's remembered stays right.
pub fn WorkCache.note_drop(edit self, versions: Versions, id: VersionId) {
  claim @is_empty() or (identical(self, old self) and not @has_counted_user(versions, id))

  if @is_empty() { return }
  if versions.dependents(id).any(user => @has_counted(user)) { self = WorkCache.new() }
}

// Some work that's remembered includes this version's.
fn WorkCache.has_counted(self, id: VersionId) -> Bool { @known.has(id) or @visited.has(id) }

pub fn WorkCache.is_empty(self) -> Bool {
  @known.is_empty() and @known_together.is_empty() and @visited.is_empty()
}

// The rest is only for claims, and is never compiled.

// All that's remembered is exact, and has counted every version that it depends on.
pub spec fn WorkCache.is_right_for(self, versions: Versions) -> Bool {
  (every id, work in @known { work == versions.work_of(id, []) })
    and (every inputs, work in @known_together {
      versions.is_work_of_inputs(inputs, work) and every input in inputs { @has_counted(input) }
    })
    and every id: VersionId {
      if @has_counted(id) {
        versions.dropped_fingerprint(id) is not none and @has_counted_inputs(versions, id)
      }
    }
}

spec fn WorkCache.has_counted_inputs(self, versions: Versions, id: VersionId) -> Bool {
  every input in versions.inputs_of(id) {
    versions.dropped_fingerprint(input) is none or @has_counted(input)
  }
}

pub spec fn WorkCache.has_counted_user(self, versions: Versions, id: VersionId) -> Bool {
  any user: VersionId { versions.inputs_of(user).has(id) and @has_counted(user) }
}

// It leads from `first` to `last`, and each version is the only emptied input of the one before.
spec fn is_chain(
  versions: Versions,
  chain: [VersionId],
  first: VersionId,
  last: VersionId,
) -> Bool {
  (chain.first() else last) == first and every at, id in chain {
    versions.is_only_emptied_input(chain.get(at + 1) else last, id)
  }
}

pub proof fn WorkCache.stays_right(self, versions: Versions, before: Versions, dropped: VersionId) {
  require @is_right_for(before), @is_empty() or not @has_counted_user(before, dropped)
  require versions.keeps_files(before), versions.dropped_fingerprint(dropped) is not none
  require before.dropped_fingerprint(dropped) is none
  require every id: VersionId { id == dropped or versions.get(id) == before.get(id) }
  claim @is_right_for(versions)

  counted = @known.keys() + @visited.keys()
  prove every id: VersionId { counted.has(id) == @has_counted(id) }
  prove every id: VersionId {
    versions.inputs_of(id) == before.inputs_of(id) and versions.own_work(id) == before.own_work(id)
  }

  prove every id: VersionId {
    if @has_counted_inputs(before, id) and not before.inputs_of(id).has(dropped) {
      versions.work_of(id, []) == before.work_of(id, [])
    }
  } by {
    versions.work_ignores_drop(before, dropped, counted, id)
  }

  prove every inputs, _ in @known_together {
    every id: VersionId {
      if versions.are_emptied_inputs(inputs, id) {
        not before.inputs_of(id).has(dropped)
          and before.are_emptied_inputs(inputs, id)
          and @has_counted_inputs(before, id)
      }
    }
  }
}
