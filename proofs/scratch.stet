// Lemmas about a call's plan.
part of scratch

pub proof fn Scratch.counts_each_use(self) {
  claim every id: VersionId { @uses_of(id) >= 0 }
  claim every id: VersionId {
    every input: VersionId {
      if @inputs_for(id) is some(inputs) { @uses_of(input) >= inputs.count_of(input) }
    }
  }
}

// All that has to be rebuilt for a planned run is planned too.
pub proof fn Scratch.has_planned(
  self,
  versions: Versions,
  id: VersionId,
  recipe: Recipe,
  rebuilds: [VersionId],
  rebuild: VersionId,
) {
  require @is_sound(versions, []), @inputs_for(id) == recipe.inputs
  require versions.is_plan_for(recipe, @held, rebuilds), rebuilds.has(rebuild)
  claim @is_to_run(rebuild)
  decreases versions.issued() - rebuild.order()

  @counts_each_use()
  prove every user in rebuilds {
    if versions.inputs_of(user).has(rebuild) { @is_to_run(user) }
  } by {
    @has_planned(versions, id, recipe, rebuilds, user)
  }
}
