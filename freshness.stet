// Works out what's out of date.
//
// An input is a step if it belongs to no file, or to the same file as the version that's made from
// it. Any other input is superseded if it isn't its file's current version. A version is out of
// date if any of its inputs is superseded, or is itself out of date.
import ./files { Files }
import ./versions { VersionId, Versions }

// Returns all the versions that are out of date.
pub fn out_of_date(versions: Versions, files: Files) -> Set<VersionId> {
  var found = Set<VersionId>()
  for id in versions.ids() {
    if versions.at(id)
        .inputs()
        .any(input => source_of(files, input, id) != input or found.has(input)) {
      found.add(id)
    }
  }

  found
}

// Returns what stands today for an input of `user`. That's the input itself unless it's superseded.
fn source_of(files: Files, input: VersionId, user: VersionId) -> VersionId {
  name = files.name_of(input) else return input
  if files.name_of(user) == name { input } else { files.names[name] }
}
