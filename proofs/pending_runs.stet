// Lemmas about a call's plan.
part of pending_runs

pub proof fn PendingRuns.counts_each_use(self) {
  claim every id: VersionId { @uses_of(id) >= 0 }
  claim every id: VersionId {
    every input: VersionId {
      if @inputs_for(id) is some(inputs) { @uses_of(input) >= inputs.count_of(input) }
    }
  }
}

// All that has to be rebuilt for a planned run is planned too.
pub proof fn PendingRuns.has_planned(
  self,
  versions: Versions,
  id: VersionId,
  recipe: Recipe,
  rebuilds: [VersionId],
  rebuild: VersionId,
) {
  require @is_sound(versions, []), @inputs_for(id) == recipe.inputs
  require are_absent_inputs(versions, recipe, @held, rebuilds), rebuilds.has(rebuild)
  claim @is_to_run(rebuild)
  decreases versions.issued() - rebuild.order()

  @counts_each_use()
  prove every user in rebuilds {
    if versions.inputs_of(user).has(rebuild) { @is_to_run(user) }
  } by {
    @has_planned(versions, id, recipe, rebuilds, user)
  }
}

// A plan stays sound when the version that it has just made is added, and others are released.
pub proof fn PendingRuns.stays_sound(self, versions: Versions, before: Versions, added: VersionId) {
  require @is_sound(before, [added]), not @is_to_run(added), versions.has_issued_just(before, added)
  require every id: VersionId {
    id == added or not versions.has(id) or versions.get(id) == before.get(id)
  }

  claim @is_sound(versions, [added])
}

// The version that has just been made is no exception once it's stored, or held if it's needed.
pub proof fn PendingRuns.has_kept(
  self,
  versions: Versions,
  before: PendingRuns,
  earlier: Versions,
  id: VersionId,
) {
  require before.is_sound(earlier, [id]), @has_plan_of(before), not @is_to_run(id)
  require versions.only_empties_or_fills(earlier), versions.has(id), not @lacks(versions, id)
  require every other: VersionId {
    other == id
      or (versions.get(other) == earlier.get(other) and @held.get(other) == before.held.get(other))
  }

  require @held.get(id) == before.held.get(id)
    or (@held.get(id) is some(bytes) and versions.may_read_as(id, bytes))
  claim @is_sound(versions, [])
}
