// Brings files up to date, by remaking the versions that freshness.stet plans.
part terms/refresh, proofs/refresh

import ./files { Files }
import ./freshness { is_superseded, todays }
import ./store as storage { Store }
import ./versions { Recipe, VersionId, Versions }

// What one call has done so far.
type Progress {
  // The new version of each one that has been remade.
  remade: Map<VersionId, VersionId> = Map(),
  names: List<Text> = [],
  // The store counts these new steps as named, which keeps them until their users are made.
  steps: List<VersionId> = [],
}

// Remakes each version of a plan, and returns the names of those that were files' current ones.
pub fn carry_out<E>(
  edit files: Files,
  edit store: Store,
  plan: [VersionId],
  run: fn(Str, [List<u8>]) -> List<u8> fails E,
) -> List<Text> {
  spec start = Snapshot { files: old files, versions: old store.versions }

  proved require Snapshot { files, versions: store.versions }.names_just([])
  proved require freshness.is_in_order(store.versions, files, plan)
  claim Snapshot { files, versions: store.versions }.names_just([])
  claim Snapshot { files, versions: store.versions }.follows(start)
  claim every name: Text {
    files.names.get(name) == start.files.names.get(name)
      or (start.files.names.get(name) is some(was)
        and plan.has(was)
        and files.names.get(name) is some(id)
        and store.versions.get(id) is some(:derived(_)))
  }

  claim if succeeds {
    every name: Text {
      result.has(name) == (files.names.get(name) != start.files.names.get(name))
    }
  }

  claim if succeeds {
    every name, was in start.files.names {
      if plan.has(was) or not start.is_out_of_date(was) {
        files.names.get(name) is some(id)
          and not freshness.is_out_of_date(store.versions, files, id)
          and is_made_afresh(store.versions, id, start, was)
      }
    }
  }

  claim if fails {
    storage.call_routine failed _ or storage.check_rebuilt failed _
  }

  var progress = Progress {}
  prove start.keeps_up_to_date(start) and progress.has_right_recipes(start.versions, start)
  for at, id in plan {
    invariant progress.is_sound(Snapshot { files, versions: store.versions }, start)
    invariant every other: VersionId { progress.remade.has(other) == plan[..at].has(other) }

    remake(edit files, edit store, edit progress, id, proof_only(start), run) catch failure {
      release_steps(edit store, progress.steps)
      fail failure
    }
  }

  spec made = Snapshot { files, versions: store.versions }
  release_steps(edit store, progress.steps)
  proof progress.has_finished(Snapshot { files, versions: store.versions }, made, start)
  progress.names
}

// Derives a version again from today's inputs, which are up to date by now.
fn remake<E>(
  edit files: Files,
  edit store: Store,
  edit progress: Progress,
  id: VersionId,
  start: ProofOnly<Snapshot>,
  run: fn(Str, [List<u8>]) -> List<u8> fails E,
) {
  spec before = Snapshot { files: old files, versions: old store.versions }

  proved require progress.is_sound(Snapshot { files, versions: store.versions }, start)
  proved require progress.is_next(start, id)
  claim progress.is_sound(Snapshot { files, versions: store.versions }, start)
  claim every other: VersionId {
    progress.remade.has(other) == ((old progress).remade.has(other) or (succeeds and other == id))
  }

  claim if fails {
    storage.call_routine failed _ or storage.check_rebuilt failed _
  }

  recipe = progress.todays_recipe(files, store.versions, id, start)
  name = files.current_name(id)
  added = store.add_derived(recipe, if name is none { none } else { id }, run) catch failure {
    proof progress.stays_sound(Snapshot { files, versions: store.versions }, before, start)
    fail failure
  }

  prove has_same_command(store.versions, added, start, id)
    and progress.are_inputs_for(start, id, store.versions.inputs_of(added))
  progress.record(edit files, store.versions, id, added, proof_only(before), start)
}

fn Progress.todays_recipe(
  self,
  files: Files,
  versions: Versions,
  id: VersionId,
  start: ProofOnly<Snapshot>,
) -> Recipe {
  proved require @is_sound(Snapshot { files, versions }, start) and @is_next(start, id)
  claim versions.has(id)
    and start.versions.get(id) is some(:derived(was))
    and result.command == was.recipe.command
    and result.work == was.recipe.work
  claim @are_inputs_for(start, id, result.inputs)
  claim every input in result.inputs { versions.has(input) }

  recipe = versions.derived_at(id).recipe
  prove start.versions.inputs_of(id) == recipe.inputs
  prove every input in recipe.inputs {
    @newest(todays(files, input, id)) == @newest(todays(start.files, input, id))
      and versions.has(@newest(todays(files, input, id)))
  }

  inputs = recipe.inputs.map(input => {
    source = freshness.source_of(files, input, id)
    @remade.get(source) else source
  })

  Recipe { ..recipe, inputs }
}

// Puts a version that has just been made in the old one's place, as a file's current one or a step.
fn Progress.record(
  edit self,
  edit files: Files,
  versions: Versions,
  id: VersionId,
  added: VersionId,
  before: ProofOnly<Snapshot>,
  start: ProofOnly<Snapshot>,
) {
  proved require @is_sound(before, start) and @is_next(start, id) and identical(files, before.files)
  proved require before.versions.has(id) and versions.adds_only(before.versions, added)
  proved require versions.replaces(
    before.versions,
    if files.is_current(id) { id } else { none },
    added,
  )
  proved require has_same_command(versions, added, start, id)
    and @are_inputs_for(start, id, versions.inputs_of(added))
  claim @is_sound(Snapshot { files, versions }, start)
  claim every other: VersionId {
    @remade.has(other) == ((old @remade).has(other) or other == id)
  }

  @remade[id] = added
  if files.current_name(id) is some(name) {
    files.put(name, added, versions)
    @names.push(name)
  } else {
    files.put_beside(id, added)
    @steps.push(added)
  }

  spec now = Snapshot { files, versions }
  prove now.names_just(@steps)
  prove now.follows(start) and now.follows(before)
  prove @gives_the_names(files, start)
  prove @has_new_versions(start)
  prove @keeps_new_versions(now, start)
  proof @keeps_right_recipes(versions, old self, before.versions, start, id, added)
  proof @adds_one_up_to_date(now, old self, before, start, id, added)
}

// Each of these stays only if something that was made from it does.
fn release_steps(edit store: Store, steps: [VersionId]) {
  claim store.versions.keeps_records(old store.versions)
  claim every id: VersionId {
    store.versions.is_named(id) == ((old store.versions).is_named(id) and not steps.has(id))
      and (not store.versions.has(id) or store.versions.get(id) == (old store.versions).get(id))
  }

  claim Store.drop_contents never called

  for at, step in steps {
    invariant store.versions.keeps_records(old store.versions)
    invariant every id: VersionId {
      store.versions.is_named(id) == ((old store.versions).is_named(id) and not steps[..at].has(id))
        and (not store.versions.has(id) or store.versions.get(id) == (old store.versions).get(id))
    }

    store.release(step)
  }
}
