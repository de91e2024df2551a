// The terms that claims use for what's in refresh.stet. None of this is compiled.
part of refresh

// The files and their versions at one moment.
pub spec data Snapshot { files: Files, versions: Versions }

pub spec fn Snapshot.is_out_of_date(self, id: VersionId) -> Bool {
  freshness.is_out_of_date(@versions, @files, id)
}

// `id` is what stands for `was` after a refresh. That's the same version if it was up to date, and
// otherwise has its command and work, and inputs that stand in this way for today's.
pub spec fn is_made_afresh(
  versions: Versions,
  id: VersionId,
  start: Snapshot,
  was: VersionId,
) -> Bool {
  decreases id.order()

  if not start.is_out_of_date(was) { return id == was }
  has_same_command(versions, id, start, was) and every i, input in versions.inputs_of(id) {
    start.versions.inputs_of(was).get(i) is some(old_input)
      and is_made_afresh(versions, input, start, todays(start.files, old_input, was))
  }
}

// The two recipes have the same command, work and number of inputs.
spec fn has_same_command(
  versions: Versions,
  id: VersionId,
  start: Snapshot,
  was: VersionId,
) -> Bool {
  versions.get(id) is some(:derived(now))
    and start.versions.get(was) is some(:derived(before))
    and now.recipe.command == before.recipe.command
    and now.recipe.work == before.recipe.work
    and now.recipe.inputs.size == before.recipe.inputs.size
}

// Just the current versions and these steps are pinned.
pub spec fn Snapshot.pins_just(self, steps: [VersionId]) -> Bool {
  every id: VersionId {
    @versions.is_pinned(id) == (@files.is_current(id) or steps.has(id))
      and not (@files.is_current(id) and steps.has(id))
      and (@files.file_of(id) is none or @versions.has_issued(id))
  }
}

// No version that's still here has changed, or moved to another file.
pub spec fn Snapshot.follows(self, start: Snapshot) -> Bool {
  @versions.keeps_records(start.versions) and every id: VersionId {
    if @versions.has(id) and start.versions.has_issued(id) {
      @files.file_of(id) == start.files.file_of(id)
    }
  }
}

spec fn Progress.newest(self, id: VersionId) -> VersionId { @remade.get(id) else id }

// Each file has the newest remaking of the version that it had, and is listed if that's another.
spec fn Progress.gives_the_names(self, files: Files, start: Snapshot) -> Bool {
  every name: Text {
    if start.files.names.get(name) is some(was) {
      files.names.get(name) == @newest(was) and @names.has(name) == @remade.has(was)
    } else {
      not files.names.has(name) and not @names.has(name)
    }
  }
}

// Only what was out of date has been remade, and into a new version.
spec fn Progress.has_new_versions(self, start: Snapshot) -> Bool {
  every was, id in @remade {
    start.is_out_of_date(was) and not start.versions.has_issued(id)
  }
}

// Each new version is kept for now, and belongs where the old one did.
spec fn Progress.keeps_new_versions(self, now: Snapshot, start: Snapshot) -> Bool {
  every was, id in @remade {
    now.versions.is_pinned(id) and now.files.file_of(id) == start.files.file_of(was)
  }
}

// Each of today's inputs for this version was up to date, or has been remade.
spec fn Progress.is_ready_for(self, start: Snapshot, was: VersionId) -> Bool {
  every input in start.versions.inputs_of(was) {
    @remade.has(todays(start.files, input, was))
      or not start.is_out_of_date(todays(start.files, input, was))
  }
}

spec fn Progress.is_next(self, start: Snapshot, was: VersionId) -> Bool {
  start.is_out_of_date(was) and not @remade.has(was) and @is_ready_for(start, was)
}

spec fn Progress.has_one_more(self, earlier: Progress, was: VersionId, added: VersionId) -> Bool {
  every id: VersionId {
    @remade.get(id) == if id == was { added } else { earlier.remade.get(id) }
  }
}

spec fn Progress.are_inputs_for(
  self,
  start: Snapshot,
  was: VersionId,
  inputs: [VersionId],
) -> Bool {
  inputs.size == start.versions.inputs_of(was).size
    and every i, input in start.versions.inputs_of(was) {
      inputs[i] == @newest(todays(start.files, input, was))
    }
}

// Each new version that's still here has the old one's recipe, with today's inputs.
spec fn Progress.has_right_recipes(self, versions: Versions, start: Snapshot) -> Bool {
  opaque
  every was, id in @remade {
    @is_ready_for(start, was)
      and if versions.has(id) {
        has_same_command(versions, id, start, was)
          and @are_inputs_for(start, was, versions.inputs_of(id))
      }
  }
}

// Each version that's new, or was up to date, has only such inputs, and none of them is superseded.
spec fn Snapshot.keeps_up_to_date(self, start: Snapshot) -> Bool {
  opaque
  every id: VersionId {
    start.is_out_of_date(id) or every input in @versions.inputs_of(id) {
      not start.is_out_of_date(input) and not is_superseded(@files, input, id)
    }
  }
}

// All that holds between one remaking and the next.
spec fn Progress.is_sound(self, now: Snapshot, start: Snapshot) -> Bool {
  now.pins_just(@steps)
    and now.follows(start)
    and now.keeps_up_to_date(start)
    and @gives_the_names(now.files, start)
    and @has_new_versions(start)
    and @keeps_new_versions(now, start)
    and @has_right_recipes(now.versions, start)
}

// ---- What's planned before anything runs

// `added` is the id that the remaking of `was` will get, going by its place in the order.
spec fn Snapshot.is_new_id(self, order: [VersionId], was: VersionId, added: VersionId) -> Bool {
  order.get(added.order() - @versions.issued()) == was
}

spec fn Progress.has_planned_ids(self, start: Snapshot, order: [VersionId]) -> Bool {
  opaque
  every was, added in @remade { start.is_new_id(order, was, added) }
}

// These are today's inputs for the version at this place, or the new ids of those remade before it.
spec fn Snapshot.are_planned_inputs(
  self,
  order: [VersionId],
  at: Int,
  inputs: [VersionId],
) -> Bool {
  opaque
  id = order.get(at) else return false
  inputs.size == @versions.inputs_of(id).size and every i, input in @versions.inputs_of(id) {
    source = todays(@files, input, id)
    if order[..at].has(source) { @is_new_id(order, source, inputs[i]) } else { inputs[i] == source }
  }
}

// Each new version from the `first` on is planned to have its own list of inputs.
spec fn Snapshot.has_runs(
  self,
  pending: PendingRuns,
  inputs: [List<VersionId>],
  first: Int,
) -> Bool {
  every id: VersionId {
    at = id.order() - @versions.issued()
    if at >= first and inputs.get(at) is some(listed) { pending.inputs_for(id) == listed }
  }
}
