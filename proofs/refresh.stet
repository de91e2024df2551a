// Lemmas about a refresh.
part of refresh

proof fn Snapshot.is_up_to_date(self, start: Snapshot, id: VersionId) {
  require @keeps_up_to_date(start), not start.is_out_of_date(id)
  claim not @is_out_of_date(id)
  decreases id.order()

  prove every input in @versions.inputs_of(id) { not @is_out_of_date(input) } by {
    @is_up_to_date(start, input)
  }
}

proof fn Progress.has_made_afresh(self, versions: Versions, start: Snapshot, was: VersionId) {
  require @has_right_recipes(versions, start), @has_new_versions(start), versions.has(@newest(was))
  require @remade.has(was) or not start.is_out_of_date(was)
  claim is_made_afresh(versions, @newest(was), start, was)
  decreases @newest(was).order()

  if @remade.get(was) is some(id) {
    prove every i, input in start.versions.inputs_of(was) {
      is_made_afresh(versions, versions.inputs_of(id)[i], start, todays(start.files, input, was))
    } by {
      @has_made_afresh(versions, start, todays(start.files, input, was))
    }
  }
}

// The ids that were planned are the ones that the new versions have been given.
proof fn Progress.has_planned_inputs(
  self,
  start: Snapshot,
  order: [VersionId],
  at: Int,
  inputs: [VersionId],
) {
  require 0 <= at < order.size,
    order.all_distinct(id => id),
    start.are_planned_inputs(order, at, inputs)
  require every id: VersionId { @remade.has(id) == order[..at].has(id) }
  require @has_planned_ids(start, order)
  claim @are_inputs_for(start, order[at], inputs)
}

proof fn Progress.keeps_planned_ids(
  self,
  earlier: Progress,
  start: Snapshot,
  order: [VersionId],
  at: Int,
) {
  require earlier.has_planned_ids(start, order), 0 <= at < order.size
  require @remade.get(order[at]) is some(added)
    and @has_one_more(earlier, order[at], added)
    and added.order() == start.versions.issued() + at
  claim @has_planned_ids(start, order)
}

// Today's inputs are all still here.
proof fn Progress.has_inputs(
  self,
  now: Snapshot,
  start: Snapshot,
  was: VersionId,
  inputs: [VersionId],
) {
  require @is_sound(now, start), @is_next(start, was), @are_inputs_for(start, was, inputs)
  require now.versions.has(was)
  claim every input in inputs { now.versions.has(input) }
}

// The version that has been added has the old one's recipe, with today's inputs.
proof fn Progress.has_remade(
  self,
  versions: Versions,
  before: Snapshot,
  start: Snapshot,
  was: VersionId,
  recipe: Recipe,
  added: VersionId,
) {
  require before.follows(start),
    start.is_out_of_date(was),
    @are_inputs_for(start, was, recipe.inputs)
  require before.versions.get(was) is some(:derived(had))
    and had.recipe.command == recipe.command
    and had.recipe.work == recipe.work
  require versions.pinned_record(added) is some(:derived(made)) and made.recipe == recipe
  claim has_same_command(versions, added, start, was)
  claim @are_inputs_for(start, was, versions.inputs_of(added))
}

// A remaking that fails changes nothing that matters here.
proof fn Progress.stays_sound(self, now: Snapshot, before: Snapshot, start: Snapshot) {
  require @is_sound(before, start), identical(now.files, before.files)
  require now.versions.only_empties_or_fills(before.versions)
  claim @is_sound(now, start)

  prove every id: VersionId { now.versions.inputs_of(id) == before.versions.inputs_of(id) }
  prove @has_right_recipes(now.versions, start)
}

proof fn Progress.keeps_right_recipes(
  self,
  versions: Versions,
  earlier: Progress,
  before: Versions,
  start: Snapshot,
  was: VersionId,
  added: VersionId,
) {
  require earlier.has_right_recipes(before, start), earlier.is_next(start, was)
  require @has_one_more(earlier, was, added), versions.keeps_records(before)
  require every _, id in earlier.remade { before.has_issued(id) }
  require has_same_command(versions, added, start, was)
  require earlier.are_inputs_for(start, was, versions.inputs_of(added))
  claim @has_right_recipes(versions, start)

  prove every other, id in @remade {
    @is_ready_for(start, other)
      and if versions.has(id) {
        has_same_command(versions, id, start, other)
          and @are_inputs_for(start, other, versions.inputs_of(id))
      }
  } by {
    prove earlier.is_ready_for(start, other)
    prove every input in start.versions.inputs_of(other) {
      todays(start.files, input, other) != was
    }

    if other != was and versions.has(id) {
      prove before.has(id) and versions.inputs_of(id) == before.inputs_of(id)
      prove has_same_command(before, id, start, other)
        and earlier.are_inputs_for(start, other, before.inputs_of(id))
    }
  }
}

proof fn Progress.adds_one_up_to_date(
  self,
  now: Snapshot,
  earlier: Progress,
  before: Snapshot,
  start: Snapshot,
  was: VersionId,
  added: VersionId,
) {
  require earlier.is_sound(before, start), earlier.is_next(start, was), before.versions.has(was)
  require @has_one_more(earlier, was, added), now.follows(before), now.follows(start)
  require @gives_the_names(now.files, start),
    @keeps_new_versions(now, start),
    @has_new_versions(start)
  require earlier.are_inputs_for(start, was, now.versions.inputs_of(added))
  require now.versions.adds_only(before.versions, added)
  claim now.keeps_up_to_date(start)

  prove every i, input in now.versions.inputs_of(added) {
    not start.is_out_of_date(input) and not is_superseded(now.files, input, added)
  } by {
    source = todays(start.files, start.versions.inputs_of(was)[i], was)
    prove source != was and input == @newest(source) and now.versions.has(input)
    prove not is_superseded(start.files, source, was)
    prove now.files.file_of(input) == start.files.file_of(source)
  }

  prove every id: VersionId {
    if id != added and not start.is_out_of_date(id) {
      every input in now.versions.inputs_of(id) {
        not start.is_out_of_date(input) and not is_superseded(now.files, input, id)
      }
    }
  } by {
    if now.versions.has(id) {
      prove now.versions.inputs_of(id) == before.versions.inputs_of(id)
      prove every input in now.versions.inputs_of(id) {
        not start.is_out_of_date(input)
          and not is_superseded(before.files, input, id)
          and now.files.file_of(input) == before.files.file_of(input)
      }
    }
  }
}

// What was up to date or has been remade is up to date, once the steps have been released.
proof fn Progress.has_finished(self, now: Snapshot, made: Snapshot, start: Snapshot) {
  require @is_sound(made, start), identical(now.files, made.files), now.pins_just([])
  require every id: VersionId {
    not now.versions.has(id) or now.versions.get(id) == made.versions.get(id)
  }

  claim every _, was in start.files.names {
    if @remade.has(was) or not start.is_out_of_date(was) {
      not now.is_out_of_date(@newest(was))
        and is_made_afresh(now.versions, @newest(was), start, was)
    }
  } by {
    prove now.keeps_up_to_date(start) and @has_right_recipes(now.versions, start)
    if @remade.has(was) or not start.is_out_of_date(was) {
      now.is_up_to_date(start, @newest(was))
      @has_made_afresh(now.versions, start, was)
    }
  }
}

// Only the files that were to be remade have new versions, and those are derived.
proof fn Progress.changes_just(
  self,
  now: Snapshot,
  made: Snapshot,
  start: Snapshot,
  order: [VersionId],
) {
  require @is_sound(made, start), identical(now.files, made.files), now.pins_just([])
  require every was, _ in @remade { order.has(was) }
  require every id: VersionId {
    not now.versions.has(id) or now.versions.get(id) == made.versions.get(id)
  }

  claim every name: Text {
    now.files.names.get(name) == start.files.names.get(name)
      or (start.files.names.get(name) is some(was)
        and order.has(was)
        and now.files.names.get(name) is some(id)
        and now.versions.get(id) is some(:derived(_)))
  }
}
