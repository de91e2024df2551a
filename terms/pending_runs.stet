// The terms that claims use for what's in pending_runs.stet. None of this is compiled.
part of pending_runs

pub spec fn PendingRuns.uses_of(self, id: VersionId) -> Int { @uses_left.get(id) else 0 }

// How many times these runs name an input.
spec fn uses_by(runs: SpecMap<VersionId, List<VersionId>>, input: VersionId) -> Int {
  opaque
  runs.entry_list().sum(run => run.value.count_of(input))
}

// The inputs of a version's recipe, if that's still to run.
pub spec fn PendingRuns.inputs_for(self, id: VersionId) -> [VersionId]? { try @runs.get(id) }

pub spec fn PendingRuns.is_to_run(self, id: VersionId) -> Bool { @runs.has(id) }

pub spec fn PendingRuns.is_empty(self) -> Bool {
  @held.is_empty() and every id: VersionId { @uses_of(id) == 0 and not @is_to_run(id) }
}

pub spec fn PendingRuns.has_plan_of(self, before: PendingRuns) -> Bool {
  identical(@uses_left, before.uses_left) and identical(@runs, before.runs)
}

// This run has left the plan, and no other has come or gone.
pub spec fn PendingRuns.has_run(self, before: PendingRuns, id: VersionId) -> Bool {
  every other: VersionId {
    @inputs_for(other) == if other == id { none } else { before.inputs_for(other) }
  }
}

// What's held has the right bytes. No version that's stored or held is to be rebuilt, and every
// other is if it's needed, though those in `excepted` may have been left out for now.
pub spec fn PendingRuns.is_sound(self, versions: Versions, excepted: [VersionId]) -> Bool {
  opaque
  every id: VersionId {
    (if @held.get(id) is some(bytes) {
      versions.has_issued(id) and (not versions.has(id) or versions.may_read_as(id, bytes))
    })
      and if @inputs_for(id) is some(inputs) {
        not versions.has(id) or @may_rebuild(versions, id, inputs)
      } else {
        not @lacks(versions, id) or excepted.has(id)
      }
  }
}

// The version's contents are neither on the disk nor in memory.
pub spec fn is_absent(versions: Versions, id: VersionId, held: Held) -> Bool {
  versions.is_emptied(id) and not held.has(id)
}

// The list has the absent inputs of the recipe and of its own members, and nothing else.
pub spec fn are_absent_inputs(
  versions: Versions,
  recipe: Recipe,
  held: Held,
  ids: [VersionId],
) -> Bool {
  opaque
  (every id in ids {
    is_absent(versions, id, held) and versions.is_input_of_any(id, recipe, ids)
  })
    and (every id in recipe.inputs { ids.has(id) or not is_absent(versions, id, held) })
    and every user in ids {
      every id in versions.inputs_of(user) { ids.has(id) or not is_absent(versions, id, held) }
    }
}

// The version is neither stored nor held, and its recipe has these inputs.
pub spec fn PendingRuns.may_rebuild(
  self,
  versions: Versions,
  id: VersionId,
  inputs: [VersionId],
) -> Bool {
  is_absent(versions, id, @held) and inputs == versions.inputs_of(id)
}

// Apart from the one that's `wanted` for itself, a version is only to be rebuilt for another run.
pub spec fn PendingRuns.rebuilds_only_inputs(self, versions: Versions, wanted: VersionId?) -> Bool {
  every id: VersionId {
    id == wanted or not (versions.has(id) and @is_to_run(id)) or @uses_of(id) > 0
  }
}

pub spec fn PendingRuns.lacks(self, versions: Versions, id: VersionId) -> Bool {
  @uses_of(id) > 0 and is_absent(versions, id, @held)
}

// All that has changed is that what was dropped is held, if it's still needed.
pub spec fn PendingRuns.follows_drops(
  self,
  versions: Versions,
  before: PendingRuns,
  earlier: Versions,
) -> Bool {
  @has_plan_of(before) and every id: VersionId {
    if @uses_of(id) > 0 and versions.get(id) != earlier.get(id) {
      @held.get(id) is some(bytes) and earlier.may_read_as(id, bytes)
    } else {
      @held.get(id) == before.held.get(id)
    }
  }
}

// This run is planned, and isn't waiting for any other.
pub spec fn PendingRuns.is_next(
  self,
  versions: Versions,
  id: VersionId,
  inputs: [VersionId],
) -> Bool {
  @inputs_for(id) == inputs
    and every input in inputs { versions.has(input) and not @is_to_run(input) }
}

// The next version that's added is planned to have these inputs.
pub spec fn PendingRuns.is_to_make(self, versions: Versions, inputs: [VersionId]) -> Bool {
  every id: VersionId { id.order() != versions.issued() or @inputs_for(id) == inputs }
}

// The plan is as it was for each version that has yet to be added.
pub spec fn PendingRuns.keeps_later_runs(self, before: PendingRuns, versions: Versions) -> Bool {
  every id: VersionId {
    versions.has_issued(id) or @inputs_for(id) == before.inputs_for(id)
  }
}

spec fn PendingRuns.awaits_plans(self, versions: Versions, ids: [VersionId]) -> Bool {
  ids.all_distinct(id => id) and every id in ids { @lacks(versions, id) and not @is_to_run(id) }
}

spec fn PendingRuns.is_first_use(
  self,
  versions: Versions,
  inputs: [VersionId],
  id: VersionId,
) -> Bool {
  inputs.has(id) and @uses_of(id) == 0 and versions.is_emptied(id)
}
