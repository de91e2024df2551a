// The terms that claims use for what's in freshness.stet. None of this is compiled.
part of freshness

spec fn is_step(files: Files, input: VersionId, user: VersionId) -> Bool {
  files.file_of(input) is none or files.file_of(input) == files.file_of(user)
}

pub spec fn is_superseded(files: Files, input: VersionId, user: VersionId) -> Bool {
  not is_step(files, input, user) and not files.is_current(input)
}

pub spec fn is_out_of_date(versions: Versions, files: Files, id: VersionId) -> Bool {
  claim if result { versions.get(id) is some(:derived(_)) }
  decreases id.order()

  any input in versions.inputs_of(id) {
    is_superseded(files, input, id) or is_out_of_date(versions, files, input)
  }
}

// A step stands for itself, and any other input for its file's current version.
pub spec fn todays(files: Files, input: VersionId, user: VersionId) -> VersionId {
  if is_step(files, input, user) { return input }
  name = files.file_of(input) else return input
  files.names.get(name) else input
}

// ---- What a refresh has to visit

// `source` has to be up to date before `user` can be.
spec fn waits_for(versions: Versions, files: Files, user: VersionId, source: VersionId) -> Bool {
  any input in versions.inputs_of(user) { todays(files, input, user) == source }
}

// It starts at a wanted version, and each one waits for the next.
spec fn is_path(versions: Versions, files: Files, wanted: [VersionId], path: [VersionId]) -> Bool {
  path.size > 0
    and wanted.has(path[0])
    and every i in 1..path.size { waits_for(versions, files, path[i - 1], path[i]) }
}

// The version is wanted, or a wanted one waits for it, at any depth.
pub spec fn is_needed_for(
  versions: Versions,
  files: Files,
  wanted: [VersionId],
  id: VersionId,
) -> Bool {
  opaque
  any path: List<VersionId> { is_path(versions, files, wanted, path) and path.last() == id }
}

// A wanted version leads to a circle of versions that wait for each other, and this file is on it.
pub spec fn is_on_circle(versions: Versions, files: Files, wanted: [VersionId], name: Str) -> Bool {
  opaque
  any path: List<VersionId> {
    is_path(versions, files, wanted, path) and any at, start in path {
      waits_for(versions, files, path[path.size - 1], start)
        and files.names.get(name) is some(id)
        and path[at..].has(id)
    }
  }
}

// Each version is in the list once, and is out of date. What it waits for is up to date, or
// earlier.
pub spec fn is_in_order(versions: Versions, files: Files, order: [VersionId]) -> Bool {
  order.all_distinct(id => id) and every at, id in order {
    is_out_of_date(versions, files, id) and every input in versions.inputs_of(id) {
      order[..at].has(todays(files, input, id))
        or not is_out_of_date(versions, files, todays(files, input, id))
    }
  }
}
