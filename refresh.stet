// Brings files up to date, by remaking the versions that freshness.stet plans.
import ./files { Files }
import ./freshness
import ./store { Store }
import ./versions { Recipe, VersionId }

// What one call has done so far.
type Progress {
  // The new version of each one that has been remade.
  remade: Map<VersionId, VersionId> = Map(),
  names: List<Text> = [],
  // The store counts these new steps as named, which keeps them until their users are made.
  steps: List<VersionId> = [],
}

// Brings these current versions' files up to date, and returns the names of those that it remade.
pub fn refresh<E>(
  edit files: Files,
  edit store: Store,
  wanted: [VersionId],
  run: fn(Str, [List<u8>]) -> List<u8> fails E,
) -> List<Text> {
  var progress = Progress {}
  for id in freshness.plan(store.versions, files, wanted) {
    remake(edit files, edit store, edit progress, id, run) catch failure {
      release_steps(edit store, progress.steps)
      fail failure
    }
  }

  release_steps(edit store, progress.steps)
  progress.names
}

// Derives a version again from today's inputs, which have to be up to date by now.
fn remake<E>(
  edit files: Files,
  edit store: Store,
  edit progress: Progress,
  id: VersionId,
  run: fn(Str, [List<u8>]) -> List<u8> fails E,
) {
  old_recipe = store.versions.derived_at(id).recipe
  inputs = old_recipe.inputs.map(input => {
    source = freshness.source_of(files, input, id)
    progress.remade.get(source) else source
  })

  recipe = Recipe { ..old_recipe, inputs }
  if files.current_name(id) is some(name) {
    added = store.add_derived(recipe, id, run)
    files.put(name, added, store.versions)
    progress.remade[id] = added
    progress.names.push(name)
  } else {
    added = store.add_derived(recipe, none, run)
    files.put_beside(id, added)
    progress.remade[id] = added
    progress.steps.push(added)
  }
}

// Each of these stays only if something that was made from it does.
fn release_steps(edit store: Store, steps: [VersionId]) {
  for id in steps { store.release(id) }
}
