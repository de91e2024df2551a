// Works out what's out of date, and in what order to remake it.
//
// An input is a step if it belongs to no file, or to the same file as the version that's made from
// it. Any other input is superseded if it isn't its file's current version. A version is out of
// date if any of its inputs is superseded, or is itself out of date.
part terms/freshness, proofs/freshness

import ./errors { Error }
import ./files { Files }
import ./versions { VersionId, Versions }

// Returns all the versions that are out of date.
pub fn out_of_date(versions: Versions, files: Files) -> Set<VersionId> {
  claim every id: VersionId { result.has(id) == is_out_of_date(versions, files, id) }

  var found = Set<VersionId>()
  ids = versions.ids()
  for at, id in ids {
    invariant every other: VersionId {
      found.has(other) == (ids[..at].has(other) and is_out_of_date(versions, files, other))
    }

    if needs_remaking(versions, files, id, found) { found.add(id) }
  }

  found
}

// Returns the versions to remake so that the wanted ones are up to date, in order. It visits only
// what those lead to, once each, and fails with :circle if one of them leads to itself.
pub fn remaking_order(versions: Versions, files: Files, wanted: [VersionId]) -> List<VersionId> {
  claim if succeeds {
    is_in_order(versions, files, result)
      and (every id in wanted { result.has(id) == is_out_of_date(versions, files, id) })
      and every id in result { is_needed_for(versions, files, wanted, id) }
  }

  claim if fails {
    fails Error.circle(name) and is_on_circle(versions, files, wanted, name)
  }

  var found = Set<VersionId>(), finished = Set<VersionId>()

  // This is the search's stack, since a chain may be too long for recursion. Each version on it is
  // waiting for the next, and has a count of the inputs that it has dealt with.
  var path = List<VersionId>(), inputs_done = Map<VersionId, Size>()
  for at, first in wanted {
    invariant path.is_empty() and inputs_done.is_empty()
    invariant is_in_order(versions, files, found.keys())
    invariant every id: VersionId {
      found.has(id) == (finished.has(id) and is_out_of_date(versions, files, id))
    }

    invariant every id in found { is_needed_for(versions, files, wanted, id) }
    invariant every id in wanted[..at] { finished.has(id) }

    if finished.has(first) { continue }
    path.push(first)
    inputs_done[first] = 0
    while path.last() is some(id) {
      invariant is_in_order(versions, files, found.keys())
      invariant every other: VersionId {
        found.has(other) == (finished.has(other) and is_out_of_date(versions, files, other))
      }

      invariant every other in found { is_needed_for(versions, files, wanted, other) }
      invariant every other in wanted[..at] { finished.has(other) }
      invariant if path.is_empty() {
        finished.has(first)
      } else {
        path[0] == first and is_path(versions, files, wanted, path)
      }

      invariant path.all_distinct(other => other)
      invariant every other: VersionId { inputs_done.has(other) == path.has(other) }
      invariant every user, count in inputs_done {
        not finished.has(user) and every i, input in versions.inputs_of(user) {
          i >= count or finished.has(todays(files, input, user))
        }
      }

      input = versions.at(id).inputs().get(inputs_done[id]) else {
        prove every each in versions.inputs_of(id) { finished.has(todays(files, each, id)) }
        prove not found.has(id) and is_needed_for(versions, files, wanted, id)
        spec earlier = found.keys()
        if needs_remaking(versions, files, id, found) {
          prove is_out_of_date(versions, files, id)
          proof stays_in_order(versions, files, earlier, id)
          found.add(id)
          prove found.keys() == earlier + [id]
        }

        finished.add(id)
        inputs_done.swap_remove(id)
        path.pop()
        continue
      }

      source = source_of(files, input, id)
      if finished.has(source) {
        inputs_done[id] += 1
      } else if inputs_done.has(source) {
        fail Error.circle(file_on_circle(files, path, source))
      } else {
        path.push(source)
        inputs_done[source] = 0
      }
    }
  }

  found.into_list()
}

// Returns what stands today for an input of `user`. That's the input itself unless it's superseded.
pub fn source_of(files: Files, input: VersionId, user: VersionId) -> VersionId {
  claim result == todays(files, input, user)

  name = files.name_of(input) else return input
  if files.name_of(user) == name { input } else { files.names[name] }
}

// One of the version's inputs is superseded, or is among those found to be out of date.
fn needs_remaking(versions: Versions, files: Files, id: VersionId, found: Set<VersionId>) -> Bool {
  claim result
    == any input in versions.inputs_of(id) { is_superseded(files, input, id) or found.has(input) }

  versions.at(id).inputs().any(input => source_of(files, input, id) != input or found.has(input))
}

// The end of the path leads back to `start`, which may be a step and have no name.
fn file_on_circle(files: Files, path: [VersionId], start: VersionId) -> Text {
  claim path.find(start) is some(at) and files.names.get(result) is some(id) and path[at..].has(id)

  circle = path[(path.find(start) else panic("the start is on the path"))..]
  circle.filter_map(id => files.current_name(id)).first()
    else panic("a step is older than its user, so steps alone make no circle")
}
