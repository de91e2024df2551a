// Brings files up to date, by remaking the versions that freshness.stet puts in order.
part terms/refresh, proofs/refresh

import ./files { Files }
import ./freshness { is_superseded, todays }
import ./pending_runs { PendingRuns }
import ./store as storage { Store }
import ./versions { Recipe, VersionId, Versions }
import ./work_cache { WorkCache }

// What one call has done so far.
type Progress {
  // The new version of each one that has been remade, which only claims can read.
  remade: ProofOnly<SpecMap<VersionId, VersionId>> = proof_only(SpecMap()),
  names: List<Text> = [],
  // The new steps, which stay pinned until the call ends, so that they're there for their users.
  steps: List<VersionId> = [],
}

// Remakes these versions in turn, and returns the names of those that were files' current ones.
pub fn remake_all<E>(
  edit files: Files,
  edit store: Store,
  order: [VersionId],
  run: fn(Str, [List<u8>]) -> List<u8> fails E,
) -> List<Text> {
  spec start = Snapshot { files: old files, versions: old store.versions }

  proved require Snapshot { files, versions: store.versions }.pins_just([])
  proved require freshness.is_in_order(store.versions, files, order)
  claim Snapshot { files, versions: store.versions }.pins_just([])
  claim Snapshot { files, versions: store.versions }.follows(start)
  claim before Store.run_recipe(_, next) { Store.run_recipe(id: next) never called }
  claim before Store.drop_contents(now, id) { now.versions.is_first_to_drop(id) }
  claim every name: Text {
    files.names.get(name) == start.files.names.get(name)
      or (start.files.names.get(name) is some(was)
        and order.has(was)
        and files.names.get(name) is some(id)
        and store.versions.get(id) is some(:derived(_)))
  }

  claim if succeeds {
    every name: Text {
      result.has(name) == (files.names.get(name) != start.files.names.get(name))
    }
  }

  claim if succeeds {
    every name, was in start.files.names {
      if order.has(was) or not start.is_out_of_date(was) {
        files.names.get(name) is some(id)
          and not freshness.is_out_of_date(store.versions, files, id)
          and is_made_afresh(store.versions, id, start, was)
      }
    }
  }

  claim if fails {
    storage.call_routine failed _ or storage.check_rebuilt failed _
  }

  var pending = PendingRuns.new(), cache = WorkCache.new(), progress = Progress {}
  inputs = plan_runs(files, store.versions, order, edit pending)
  spec planned = pending
  for at, id in order {
    // The files are as the remakings so far should have left them.
    invariant progress.is_sound(Snapshot { files, versions: store.versions }, start)

    // Just the versions so far have been remade.
    invariant every other: VersionId { progress.remade.has(other) == order[..at].has(other) }

    // Each new version got the id that was planned.
    invariant progress.has_planned_ids(start, order)
    invariant store.versions.issued() == start.versions.issued() + at

    // The runs for the rest are still to come.
    invariant storage.is_ready(pending, cache, store.versions)
    invariant start.has_runs(pending, inputs, at) and storage.has_kept_to_plan(pending, planned)

    proof progress.has_planned_inputs(start, order, at, inputs[at])
    spec earlier = progress
    remake(
      edit files,
      edit store,
      edit progress,
      edit pending,
      edit cache,
      id,
      inputs[at],
      proof_only(start),
      run,
    ) catch failure {
      spec made = Snapshot { files, versions: store.versions }
      release_steps(edit store, progress.steps)
      proof progress.changes_just(Snapshot { files, versions: store.versions }, made, start, order)
      fail failure
    }

    proof progress.keeps_planned_ids(earlier, start, order, at)
  }

  spec made = Snapshot { files, versions: store.versions }
  release_steps(edit store, progress.steps)
  proof progress.has_finished(Snapshot { files, versions: store.versions }, made, start)
  proof progress.changes_just(Snapshot { files, versions: store.versions }, made, start, order)
  progress.names
}

// Returns the inputs that each new version will have, and plans in `pending` all the recipes that
// will run. Each remaking adds one version, so their ids are known before they're made.
fn plan_runs(
  files: Files,
  versions: Versions,
  order: [VersionId],
  edit pending: PendingRuns,
) -> List<List<VersionId>> {
  spec start = Snapshot { files, versions }

  proved require pending.is_empty()
  claim pending.is_sound(versions, [])
  claim result.size == order.size and start.has_runs(pending, result, 0)
  claim every at, inputs in result { start.are_planned_inputs(order, at, inputs) }

  var planned = List<List<VersionId>>(), new_ids = Map<VersionId, VersionId>()
  for at, id in order {
    invariant pending.is_sound(versions, []) and pending.rebuilds_only_inputs(versions, none)
    invariant planned.size == at and start.has_runs(pending, planned, 0)
    invariant every i, inputs in planned { start.are_planned_inputs(order, i, inputs) }
    invariant every other: VersionId {
      new_ids.has(other) == order[..at].has(other)
        and (other.order() < versions.issued() + at or not pending.is_to_run(other))
    }

    invariant every was, added in new_ids { start.is_new_id(order, was, added) }

    inputs = versions.at(id).inputs().map(input => {
      source = freshness.source_of(files, input, id)
      new_ids.get(source) else source
    })

    prove start.are_planned_inputs(order, at, inputs)
    new_id = versions.upcoming_id(at)
    pending.plan(versions, new_id, inputs)
    new_ids[id] = new_id
    planned.push(inputs)
  }

  planned
}

// Derives a version again from today's inputs, which are up to date by now.
fn remake<E>(
  edit files: Files,
  edit store: Store,
  edit progress: Progress,
  edit pending: PendingRuns,
  edit cache: WorkCache,
  id: VersionId,
  inputs: [VersionId],
  start: ProofOnly<Snapshot>,
  run: fn(Str, [List<u8>]) -> List<u8> fails E,
) {
  spec before = Snapshot { files: old files, versions: old store.versions }

  proved require progress.is_sound(Snapshot { files, versions: store.versions }, start)
  proved require progress.is_next(start, id) and progress.are_inputs_for(start, id, inputs)
  proved require storage.is_ready(pending, cache, store.versions)
  proved require pending.is_to_make(store.versions, inputs)
  claim storage.is_left_ready(pending, cache, store.versions, succeeds)
  claim storage.follows_plan(pending, old pending, succeeds)
  claim before Store.run_recipe(_, next) { storage.is_first_run(old pending, next) }
  claim before Store.drop_contents(now, dropped) { now.versions.is_first_to_drop(dropped) }
  claim progress.is_sound(Snapshot { files, versions: store.versions }, start)
  claim if succeeds {
    progress.remade.get(id) is some(made)
      and progress.has_one_more(old progress, id, made)
      and store.versions.has_issued_just(before.versions, made)
      and pending.keeps_later_runs(old pending, store.versions)
  } else {
    identical(progress, old progress)
  }

  recipe = Recipe { ..store.versions.derived_at(id).recipe, inputs }
  spec asked = recipe
  proof progress.has_inputs(before, start, id, inputs)
  replaced = if files.current_name(id) is none { none } else { id }
  added = store.add_derived(recipe, replaced, edit pending, edit cache, run) catch failure {
    proof progress.stays_sound(Snapshot { files, versions: store.versions }, before, start)
    fail failure
  }

  proof progress.has_remade(store.versions, before, start, id, asked, added)
  progress.record(edit files, store.versions, id, added, proof_only(before), start)
}

// Puts a version that has just been made in the old one's place, as a file's current one or a step.
fn Progress.record(
  edit self,
  edit files: Files,
  versions: Versions,
  id: VersionId,
  added: VersionId,
  before: ProofOnly<Snapshot>,
  start: ProofOnly<Snapshot>,
) {
  proved require @is_sound(before, start) and @is_next(start, id) and identical(files, before.files)
  proved require before.versions.has(id) and versions.adds_only(before.versions, added)
  proved require versions.replaces(
    before.versions,
    if files.is_current(id) { id } else { none },
    added,
  )
  proved require has_same_command(versions, added, start, id)
    and @are_inputs_for(start, id, versions.inputs_of(added))
  claim @is_sound(Snapshot { files, versions }, start)
  claim @has_one_more(old self, id, added)

  @remade = proof_only(@remade.with_entry(id, added))
  if files.current_name(id) is some(name) {
    files.put(name, added, versions)
    @names.push(name)
  } else {
    files.put_beside(id, added)
    @steps.push(added)
  }

  spec now = Snapshot { files, versions }
  prove now.pins_just(@steps)
  prove now.follows(start) and now.follows(before)
  prove @gives_the_names(files, start)
  prove @has_new_versions(start)
  prove @keeps_new_versions(now, start)
  proof @keeps_right_recipes(versions, old self, before.versions, start, id, added)
  proof @adds_one_up_to_date(now, old self, before, start, id, added)
}

// Each of these stays only if something that was made from it does.
fn release_steps(edit store: Store, steps: [VersionId]) {
  claim store.versions.keeps_records(old store.versions)
  claim every id: VersionId {
    store.versions.is_pinned(id) == ((old store.versions).is_pinned(id) and not steps.has(id))
      and (not store.versions.has(id) or store.versions.get(id) == (old store.versions).get(id))
  }

  claim Store.drop_contents never called

  for at, step in steps {
    invariant store.versions.keeps_records(old store.versions)
    invariant every id: VersionId {
      store.versions.is_pinned(id)
          == ((old store.versions).is_pinned(id) and not steps[..at].has(id))
        and (not store.versions.has(id) or store.versions.get(id) == (old store.versions).get(id))
    }

    store.release(step)
  }
}
