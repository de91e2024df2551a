import ./fingerprint { Fingerprint }

fn Versions.add_original(edit self) -> VersionId {
  var disk = Disk.new(0, 1)
  @add(:original(disk.store("")))
}

fn Versions.add_derived(edit self, take inputs: List<VersionId>) -> VersionId {
  recipe = Recipe { command: "", inputs, work: 1 }
  @add(:derived(Derived { recipe, fingerprint: Fingerprint.of(""), contents: none }))
}

fn ids_of(removed: [(VersionId, Version)]) -> List<VersionId> {
  removed.map(((id, _)) => id).sorted()
}

test "a version that's released stays until its last dependent goes" {
  var versions = Versions.new()
  photo = versions.add_original()
  large = versions.add_derived([photo])
  small = versions.add_derived([large, large])
  print = versions.add_derived([photo])

  expect versions.release(photo).is_empty() and versions.release(large).is_empty()
  expect ids_of(versions.release(small)) == [large, small]
  expect ids_of(versions.release(print)) == [photo, print]
  expect versions.nodes.is_empty()
}

type Step = add(List<u8>) | release(u8)

test "released_with says what release will remove" (steps: List<Step>) {
  var versions = Versions.new(), pinned = List<VersionId>()
  for step in steps {
    match step {
      _ if pinned.is_empty() => pinned.push(versions.add_original())
      :add(picks) => {
        pinned.push(versions.add_derived(picks.map(pick => pinned[Int(pick) % pinned.size])))
      }
      :release(pick) => {
        id = pinned.remove(Int(pick) % pinned.size)
        expected = versions.released_with(id).sorted()
        expect ids_of(versions.release(id)) == expected
      }
    }
  }

  for id in pinned { _ = versions.release(id) }
  expect versions.nodes.is_empty()
}
