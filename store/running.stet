// Runs recipes, to make new versions and to rebuild emptied ones, and checks what's rebuilt.
//
// A call first plans all its runs, in a PendingRuns. It keeps one WorkCache too, for as long as it
// lasts, since it may drop contents after each version that it makes.
part of store

// Returns a version's contents, rebuilding them if they were dropped.
pub fn Store.open<E>(
  edit self,
  id: VersionId,
  run: fn(Str, [List<u8>]) -> List<u8> fails E,
) -> List<u8> {
  claim @versions.only_empties_or_fills(old @versions)
  claim if succeeds { (old @versions).may_read_as(id, result) }
  claim if not (old @versions).is_emptied(id) { succeeds }
  claim if succeeds { @is_stored_if_it_fits(id) }
  claim if fails { call_routine failed _ or check_rebuilt failed _ }
  claim before call_routine(command, given) { (old @versions).has_recipe(command, given) }
  claim before Store.drop_contents(now, _) {
    (old @versions).dropped_fingerprint(id) is some(recorded) and now.needs_drop_for(recorded.size)
  }

  if @versions.at(id).contents() is some(contents) { return @disk.read(contents) }

  recipe = copy @versions.derived_at(id).recipe
  var pending = PendingRuns.new(), cache = WorkCache.new()
  pending.plan(@versions, id, recipe.inputs)
  @rebuild_inputs(id, recipe, edit pending, edit cache, run)
  bytes = @run_recipe(id, recipe, edit pending, run)
  check_rebuilt(@versions, id, bytes)
  @keep_if_possible(id, bytes, edit pending, edit cache)
  bytes
}

// Runs a recipe, adds what it makes, and releases the version that it replaces, if there is one.
pub inline fn Store.derive<E>(
  edit self,
  take recipe: Recipe,
  replaced: VersionId?,
  run: fn(Str, [List<u8>]) -> List<u8> fails E,
) -> VersionId {
  proved require if replaced is some(old_id) { @versions.pinned_record(old_id) is not none }

  for input in recipe.inputs {
    if not @versions.has(input) { fail Error.unknown_input(input) }
  }

  var pending = PendingRuns.new(), cache = WorkCache.new()
  pending.plan(@versions, @versions.upcoming_id(0), recipe.inputs)
  @add_derived(recipe, replaced, edit pending, edit cache, run)
}

// Does the same for a recipe that's planned already, under the id that the new version will get.
// A refresh plans all of its recipes first, so that `pending` holds what the later ones need.
pub fn Store.add_derived<E>(
  edit self,
  take recipe: Recipe,
  replaced: VersionId?,
  edit pending: PendingRuns,
  edit cache: WorkCache,
  run: fn(Str, [List<u8>]) -> List<u8> fails E,
) -> VersionId {
  proved require if replaced is some(old_id) { @versions.pinned_record(old_id) is not none }
  proved require is_ready(pending, cache, @versions)
    and pending.is_to_make(@versions, recipe.inputs)
  proved require every input in recipe.inputs { @versions.has(input) }
  claim is_left_ready(pending, cache, @versions, succeeds)
  claim follows_plan(pending, old pending, succeeds)
  claim before Store.run_recipe(_, next) { is_first_run(old pending, next) }
  claim if succeeds {
    pending.keeps_later_runs(old pending, @versions)
      and @versions.has_issued_just(old @versions, result)
  }

  claim if succeeds {
    @versions.pinned_record(result) is some(:derived(made)) and made.recipe == old recipe
  }

  claim if succeeds { @is_stored_if_it_fits(result) }
  claim if succeeds { @versions.adds_only(old @versions, result) }
  claim if succeeds {
    last call_routine(command, given) returned bytes
      and command == recipe.command
      and (old @versions).are_inputs_of(recipe, given)
      and @versions.pinned_record(result) is some(:derived(made))
      and made.fingerprint.matches(bytes)
  }

  claim if succeeds {
    @versions.replaces(old @versions, replaced, result)
  } else {
    @versions.only_empties_or_fills(old @versions)
  }

  claim before Store.drop_contents(now, _) {
    last call_routine(_, _) returned bytes and now.needs_drop_for(bytes.size)
  }

  planned_id = @versions.upcoming_id(0)
  @rebuild_inputs(planned_id, recipe, edit pending, edit cache, run)
  bytes = @run_recipe(planned_id, recipe, edit pending, run)
  spec (earlier, ran) = (@versions, pending)

  // The new version is added first, since the one that it replaces may be among its inputs.
  id = @versions.add(:derived(Derived {
    recipe,
    fingerprint: Fingerprint.of(bytes),
    contents: none,
  }))

  proof @queue.stays_low(@versions, @queue, earlier)
  if replaced is some(old_id) { @release(old_id) }
  proof cache.stays_right(@versions, earlier, none)
  proof pending.stays_sound(@versions, earlier, id)
  @keep_if_possible(id, bytes, edit pending, edit cache)
  if @versions.at(id).is_emptied() and pending.needs(id) { pending.hold(id, bytes) }
  prove pending.has_plan_of(ran) and ran.keeps_later_runs(old pending, @versions)
  id
}

// Gets a planned recipe ready to run, by rebuilding each input that's neither stored nor held.
fn Store.rebuild_inputs<E>(
  edit self,
  id: VersionId,
  recipe: Recipe,
  edit pending: PendingRuns,
  edit cache: WorkCache,
  run: fn(Str, [List<u8>]) -> List<u8> fails E,
) {
  proved require is_ready(pending, cache, @versions) and pending.inputs_for(id) == recipe.inputs
  proved require every input in recipe.inputs { @versions.has(input) and input < id }
  claim is_left_ready(pending, cache, @versions, succeeds)
  claim follows_plan(pending, old pending, succeeds)
  claim before Store.run_recipe(_, next) { is_first_run(old pending, next) }
  claim if succeeds {
    pending.is_next(@versions, id, recipe.inputs)
      and pending.keeps_later_runs(old pending, @versions)
  }

  claim @versions.only_empties_or_fills(old @versions)
    and @versions.get(id) == (old @versions).get(id)
  claim every given: List<List<u8>> {
    @versions.are_inputs_of(recipe, given) == (old @versions).are_inputs_of(recipe, given)
  }

  claim before call_routine(command, given) { (old @versions).has_recipe(command, given) }

  rebuilds = schedule.rebuild_order(@versions, recipe, pending.held)
  prove every rebuild in rebuilds { pending.is_to_run(rebuild) } by {
    pending.has_planned(@versions, id, recipe, rebuilds, rebuild)
  }

  for at, rebuild in rebuilds {
    invariant is_ready(pending, cache, @versions) and has_kept_to_plan(pending, old pending)
    invariant @versions.only_empties_or_fills(old @versions)
    invariant every other: VersionId {
      if rebuilds[..at].has(other) {
        not pending.is_to_run(other)
      } else {
        @versions.get(other) == (old @versions).get(other)
          and pending.inputs_for(other) == (old pending).inputs_for(other)
      }
    }

    proof @versions.had_this_recipe(old @versions, rebuild)
    prove rebuilds[at] == rebuild and not rebuilds[..at].has(rebuild)
    @rebuild_one(rebuild, edit pending, edit cache, run)
  }
}

// Rebuilds and checks an input, and puts it on the disk if there's room, or else in `pending`.
fn Store.rebuild_one<E>(
  edit self,
  id: VersionId,
  edit pending: PendingRuns,
  edit cache: WorkCache,
  run: fn(Str, [List<u8>]) -> List<u8> fails E,
) {
  proved require is_ready(pending, cache, @versions) and @versions.has(id)
  proved require pending.is_next(@versions, id, @versions.inputs_of(id))
  claim is_left_ready(pending, cache, @versions, succeeds)
  claim follows_plan(pending, old pending, succeeds)
  claim before Store.run_recipe(_, next) { is_first_run(old pending, next) }
  claim @versions.only_empties_or_fills(old @versions)
  claim every other: VersionId {
    other == id or @versions.get(other) == (old @versions).get(other)
  }

  claim before call_routine(command, given) { (old @versions).is_recipe_of(id, command, given) }
  claim if succeeds { pending.has_run(old pending, id) }

  bytes = @run_recipe(id, @versions.derived_at(id).recipe, edit pending, run)
  check_rebuilt(@versions, id, bytes)
  spec ran = pending

  // An input only gets blocks that are free.
  if @disk.blocks_for(bytes.size) <= @disk.free_blocks() {
    @fill(id, bytes, edit cache)
  } else if pending.needs(id) {
    pending.hold(id, bytes)
  }

  proof pending.has_kept(@versions, ran, old @versions, id)
}

// Every recipe is run here, which takes it off the call's plan.
fn Store.run_recipe<E>(
  self,
  id: VersionId,
  recipe: Recipe,
  edit pending: PendingRuns,
  run: fn(Str, [List<u8>]) -> List<u8> fails E,
) -> List<u8> {
  proved require pending.is_sound(@versions, []) and pending.is_next(@versions, id, recipe.inputs)
  claim pending.is_sound(@versions, [id]) and pending.has_run(old pending, id)
  claim pending.uses_of(id) == (old pending).uses_of(id)
  claim call_routine.calls.size == 1 and (succeeds or call_routine failed _)
  claim before call_routine(command, given) {
    command == recipe.command and @versions.are_inputs_of(recipe, given)
  }

  claim if succeeds {
    last call_routine(command, given) returned bytes
      and command == recipe.command
      and @versions.are_inputs_of(recipe, given)
      and bytes == result
  }

  call_routine(recipe.command, pending.take_inputs(id, recipe.inputs, @versions, @disk), run)
}

// Claims can't name the calls of a closure, so the caller's routine is always run through this.
fn call_routine<E>(
  command: Str,
  given: [List<u8>],
  run: fn(Str, [List<u8>]) -> List<u8> fails E,
) -> List<u8> {
  run(command, given)
}

fn check_rebuilt(versions: Versions, version: VersionId, bytes: [u8]) {
  claim succeeds == versions.may_read_as(version, bytes)

  derived = versions.derived_at(version)
  recorded = derived.fingerprint
  rebuilt = Fingerprint.of(bytes)
  if rebuilt != recorded {
    fail Error.mismatch(Mismatch { version, command: derived.recipe.command, recorded, rebuilt })
  }
}
