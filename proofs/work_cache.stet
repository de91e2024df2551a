// Lemmas about the cache of work.
part of work_cache

proof fn WorkCache.is_right_with_total(
  self,
  before: WorkCache,
  versions: Versions,
  inputs: [VersionId],
  emptied: [VersionId],
  work: Int,
) {
  require before.is_right_for(versions), @has_one_more_total(before, inputs, emptied, work)
  require versions.is_work_of_inputs(inputs, emptied, work)
  require every id in emptied {
    versions.is_emptied(id) and @has_counted_inputs(versions, id)
  }

  claim @is_right_for(versions)
}

// It stays right as versions come and go, and as one that it's apart from is emptied or filled.
pub proof fn WorkCache.stays_right(
  self,
  versions: Versions,
  before: Versions,
  changed: VersionId?,
) {
  require @is_right_for(before), versions.keeps_records(before)
  require if changed is some(id) { @is_apart_from(before, id) }
  require every id: VersionId {
    id == changed or not (versions.has(id) and before.has(id)) or versions.get(id) == before.get(id)
  }

  claim @is_right_for(versions)

  counted = @known.keys() + @visited_since.keys()
  prove every id: VersionId { counted.has(id) == @has_counted(id) }
  prove versions.is_as_before_among(before, counted)
  prove every id in counted {
    if versions.has(id) { versions.work_of(id, []) == before.work_of(id, []) }
  } by {
    versions.work_is_as_before(before, counted, id)
  }

  prove every inputs, total in @known_together {
    if every input in inputs { versions.has(input) and @was_visited_for(total, input) } {
      versions.is_work_of_inputs(inputs, total.emptied, total.work)
    }
  } by {
    versions.total_is_as_before(before, counted, inputs, total.emptied, total.work)
  }
}
