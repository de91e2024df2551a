import ./bare_versions { add_emptied, add_original }

fn ids_of(removed: [(VersionId, Version)]) -> List<VersionId> {
  removed.map(((id, _)) => id).sorted()
}

test "a version that's released stays until its last dependent goes" {
  var versions = Versions.new()
  photo = add_original(edit versions)
  large = add_emptied(edit versions, [photo])
  small = add_emptied(edit versions, [large, large])
  print = add_emptied(edit versions, [photo])

  expect versions.release(photo).is_empty() and versions.release(large).is_empty()
  expect ids_of(versions.release(small)) == [large, small]
  expect ids_of(versions.release(print)) == [photo, print]
  expect versions.nodes.is_empty()
}

type Step = add(List<u8>) | release(u8)

test "released_with says what release will remove" (steps: List<Step>) {
  var versions = Versions.new(), pinned = List<VersionId>()
  for step in steps {
    match step {
      _ if pinned.is_empty() => pinned.push(add_original(edit versions))
      :add(picks) => {
        pinned.push(add_emptied(edit versions, picks.map(pick => pinned[Int(pick) % pinned.size])))
      }
      :release(pick) => {
        id = pinned.remove(Int(pick) % pinned.size)
        expected = versions.released_with(id).sorted()
        expect ids_of(versions.release(id)) == expected
      }
    }
  }

  for id in pinned { _ = versions.release(id) }
  expect versions.nodes.is_empty()
}
