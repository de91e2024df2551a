import ./bare_versions { add_original }

// With so few names, steps often use the same one.
type Name = a | b | c
type Step = put(Name) | remove(Name) | rename(Name, Name) | sweep

test "each version belongs to the file that a plain map says" (steps: List<Step>) {
  var files = Files.new(), versions = Versions.new(), expected = Map<VersionId, Text?>()
  for step in steps {
    match step {
      :put(file) => {
        id = add_original(edit versions)
        files.put(file.name, id, versions)
        expected[id] = file.name
      }
      :remove(file) => if files.remove(file.name) is not none {
        for _, edit name in expected {
          if name == file.name { name = none }
        }
      }
      :rename(file, new_file) => if files.names.has(file.name) {
        _ = files.rename(file.name, new_file.name)
        for _, edit name in expected {
          if name == file.name { name = new_file.name }
        }
      }
      :sweep => files.sweep(versions)
    }

    for id, name in expected { expect files.name_of(id) == name }
  }
}

test "saving through a temporary name leaves nothing behind, and an old version keeps its file" {
  var files = Files.new(), versions = Versions.new()
  first = add_original(edit versions)
  files.put("poster", first, versions)
  for _ in 0..10_000 {
    files.put("tmp", add_original(edit versions), versions)
    if files.rename("tmp", "poster") is some(id) and id != first { _ = versions.release(id) }
    expect files.positions.size < 100 and files.files.size < 100
  }

  expect files.name_of(first) == "poster"
}

test "renaming in either direction keeps the chains short" {
  var files = Files.new(), versions = Versions.new()
  files.put("a", add_original(edit versions), versions)
  for _ in 0..100 {
    files.put("b", add_original(edit versions), versions)
    _ = files.rename("a", "b")
    files.put("a", add_original(edit versions), versions)
    _ = files.rename("a", "b")
    _ = files.rename("b", "a")
  }

  expect files.files.all(file => file.joined is none or file.joined == files.root_of(0))
}
