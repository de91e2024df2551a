// The terms that claims use for what's in freshness.stet. None of this is compiled.
part of freshness

spec fn is_step(files: Files, input: VersionId, user: VersionId) -> Bool {
  files.file_of(input) is none or files.file_of(input) == files.file_of(user)
}

pub spec fn is_superseded(files: Files, input: VersionId, user: VersionId) -> Bool {
  not is_step(files, input, user) and not files.is_current(input)
}

pub spec fn is_out_of_date(versions: Versions, files: Files, id: VersionId) -> Bool {
  decreases id.order()

  any input in versions.inputs_of(id) {
    is_superseded(files, input, id) or is_out_of_date(versions, files, input)
  }
}

// A step stands for itself, and any other input for its file's current version.
pub spec fn todays(files: Files, input: VersionId, user: VersionId) -> VersionId {
  if is_step(files, input, user) { return input }
  name = files.file_of(input) else return input
  files.names.get(name) else input
}
