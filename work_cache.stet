// Adds up the work of rebuilding a version. A WorkCache remembers that for as long as one call
// lasts, or each of a thousand tiles would visit all that their emptied mosaic was made from.
part terms/work_cache, proofs/work_cache

import ./versions { Recipe, VersionId, Versions }

// The work of several emptied versions together, and the time at which it was added up.
type Total { work: Int, added_at: Size, emptied: ProofOnly<List<VersionId>> }

// When a version is emptied or filled, each total that depends on it becomes wrong. Totals are
// filed under whole lists of versions, so `forget` can't find those without a search, and leaves
// them.
//
// Instead it takes the version out of `visited_since`, with all the visited ones that are made from
// it. If they're visited again, they come back with a later time. So a total is still valid just if
// each version in its list has been there ever since it was added up.
pub type WorkCache {
  // The work of an emptied version.
  known: Map<VersionId, Int> = Map(),
  // The total for several emptied versions, which are listed in order and once each.
  known_together: Map<List<VersionId>, Total> = Map(),
  // Each emptied version that was visited for a total, with the time at which it was put here.
  visited_since: Map<VersionId, Size> = Map(),
  // The time, which goes up by one with each total.
  clock: Size = 0,
}
  claim every _, total in @known_together { total.added_at < @clock }
  claim every _, since in @visited_since { since < @clock }

// Returns the work of all the recipes that would run if a derived version were rebuilt now.
pub fn rebuild_work(versions: Versions, id: VersionId) -> Int {
  claim result == versions.work_of(id, [])

  recipe = versions.derived_at(id).recipe
  emptied = emptied_inputs(versions, recipe)
  proof versions.work_is_own_and_inputs(id, emptied)
  Int(recipe.work) + total_work(versions, emptied)
}

// Returns a recipe's emptied inputs, their emptied inputs, and so on.
fn emptied_inputs(versions: Versions, recipe: Recipe) -> List<VersionId> {
  proved require every input in recipe.inputs { versions.has(input) }
  claim result.all_distinct(id => id) and versions.are_emptied_behind(recipe, result)
  claim every id: VersionId { result.has(id) == versions.would_run_for(recipe.inputs, id) }

  emptied = versions.inputs_where(recipe, id => versions.at(id).is_emptied())
  proof versions.finds_just_what_would_run(recipe, emptied)
  emptied
}

// Returns the work of running each of these versions' own recipes.
fn total_work(versions: Versions, ids: [VersionId]) -> Int {
  claim result == ids.sum(id => versions.own_work(id))

  ids.sum(id => Int(versions.derived_at(id).recipe.work))
}

// Returns a version's emptied input, if it has just one.
fn only_emptied_input(versions: Versions, id: VersionId) -> VersionId? {
  claim if result is some(input) { versions.is_only_emptied_input(input, id) }

  inputs = versions.at(id).inputs()
  first = try inputs.first_where(input => versions.at(input).is_emptied())
  if inputs.all(input => input == first or not versions.at(input).is_emptied()) {
    first
  } else {
    none
  }
}

pub fn WorkCache.new() -> WorkCache {
  claim every versions: Versions { result.is_right_for(versions) }

  WorkCache {}
}

// Returns what the plain `rebuild_work` would.
pub fn WorkCache.rebuild_work(edit self, versions: Versions, id: VersionId) -> Int {
  proved require @is_right_for(versions) and versions.has(id)
  claim result == versions.work_of(id, []) and @is_right_for(versions)

  // With just one emptied input, a version's work is that input's and its own. With more it isn't a
  // sum, since they may have inputs in common.
  var chain = List<VersionId>(), last = id
  while not @known.has(last) and only_emptied_input(versions, last) is some(input) {
    chain.push(last)
    last = input
  }

  var work = @known.get(last) else @weigh_by_inputs(versions, last)
  while chain.pop() is some(user) {
    invariant is_chain(versions, chain, id, last)
    invariant work == versions.work_of(last, []) and @is_right_for(versions)
    invariant @has_counted_inputs(versions, last)

    proof versions.work_adds_to_its_input(user, last)
    @known[last] = work
    work += versions.derived_at(user).recipe.work
    last = user
  }

  work
}

// Does the same, but visits a set of emptied inputs just once for all the versions that have it.
fn WorkCache.weigh_by_inputs(edit self, versions: Versions, id: VersionId) -> Int {
  proved require @is_right_for(versions) and versions.has(id)
  claim result == versions.work_of(id, []) and @is_right_for(versions)
  claim @has_counted_inputs(versions, id)

  recipe = versions.derived_at(id).recipe
  var inputs = recipe.inputs.filter(input => versions.at(input).is_emptied())
  if inputs.is_empty() {
    proof versions.work_is_own_and_inputs(id, [])
    return recipe.work
  }

  inputs.sort()
  inputs.dedup()
  prove versions.are_emptied_inputs(inputs, id)
  prove every other: VersionId {
    versions.would_run_for(inputs, other) == versions.would_run_for(recipe.inputs, other)
  }

  if @known_together.get(inputs) is some(total) and @is_valid(total, inputs) {
    prove every input in inputs { versions.has(input) and @was_visited_for(total, input) }
    prove versions.is_work_of_inputs(inputs, total.emptied, total.work)
    proof versions.work_is_own_and_inputs(id, total.emptied)
    return recipe.work + total.work
  }

  emptied = emptied_inputs(versions, recipe)
  work = total_work(versions, emptied)
  proof versions.work_is_own_and_inputs(id, emptied)
  @add_total(inputs, emptied, work)
  proof @is_right_with_total(old self, versions, inputs, emptied, work)
  recipe.work + work
}

fn WorkCache.add_total(edit self, inputs: [VersionId], emptied: [VersionId], work: Int) {
  claim @has_one_more_total(old self, inputs, emptied, work)

  for at, other in emptied {
    invariant every each: VersionId {
      @visited_since.get(each)
        == ((old @visited_since).get(each) else if emptied[..at].has(each) { @clock } else { none })
    }

    _ = @visited_since.get_or_insert(other, @clock)
  }

  @known_together[inputs] = Total { work, added_at: @clock, emptied: proof_only(emptied) }
  @clock += 1
}

// None of these inputs has been forgotten since their total was added up.
fn WorkCache.is_valid(self, total: Total, inputs: [VersionId]) -> Bool {
  claim result == every input in inputs { @was_visited_for(total, input) }

  inputs.all(input => @visited_since.get(input) is some(since) and since <= total.added_at)
}

// Call this before a version is emptied or filled, which changes the work of the emptied ones that
// are made from it. It forgets just those, so that it doesn't slow the weighing of other files.
pub fn WorkCache.forget(edit self, versions: Versions, id: VersionId) {
  proved require @is_right_for(versions)
  claim @is_right_for(versions) and @is_apart_from(versions, id)

  if @is_empty() { return }
  var reached = Set.of([id]), done = 0
  while done < reached.size {
    invariant 0 <= done <= reached.size and reached.has(id)
    invariant every other: VersionId {
      if reached.keys()[..done].has(other) {
        not @has_counted(other)
      } else {
        @known.get(other) == (old @known).get(other)
          and @visited_since.get(other) == (old @visited_since).get(other)
      }
    }

    invariant every input in reached.keys()[..done] {
      every user: VersionId {
        if versions.inputs_of(user).has(input) and @has_counted(user) { reached.has(user) }
      }
    }

    next = copy reached.key_at(done)
    @known.swap_remove(next)
    @visited_since.swap_remove(next)
    reached.extend(@counted_users(versions, next))
    done += 1
  }
}

// A mosaic may have thousands of tiles and few of them counted, so this searches the shorter list.
fn WorkCache.counted_users(self, versions: Versions, id: VersionId) -> List<VersionId> {
  claim every user: VersionId {
    result.has(user) == (versions.inputs_of(user).has(id) and @has_counted(user))
  }

  users = versions.dependents(id)
  proof versions.lists_its_dependents(id)
  is_shorter = users.size <= @known.size + @visited_since.size
  candidates = if is_shorter { users.keys() } else { @known.keys() + @visited_since.keys() }
  candidates.filter(user => users.has(user) and @has_counted(user))
}

// Some work that's remembered includes this version's.
fn WorkCache.has_counted(self, id: VersionId) -> Bool { @known.has(id) or @visited_since.has(id) }

fn WorkCache.is_empty(self) -> Bool { @known.is_empty() and @visited_since.is_empty() }
