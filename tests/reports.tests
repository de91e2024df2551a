import remake { FileSystem, OldVersion }
import ./helpers { join, old_files, poster_and_exports, recipe, version_of }

test "an old version is listed while a recipe needs it, with the blocks that it alone has" {
  var files = poster_and_exports()
  expect files.old_versions().is_empty()

  version = version_of(files, "poster")
  files.write_at("poster", 0, "B")
  expect files.old_versions()
    == [OldVersion { version, file: "poster", state: :original, blocks: 1 }]

  for name in ["render", "thumb", "web"] { files.remove(name) }
  expect files.old_versions().is_empty()
}

test "a block that several old versions share counts for the newest of them" {
  var files = FileSystem.new(100, 1)
  files.derive("first", recipe("", [files.write("poster", "abc")]), join)
  files.derive("second", recipe("", [files.write_at("poster", 0, "A")]), join)
  files.write_at("poster", 1, "B")
  expect old_files(files) == [("poster", :original, 1), ("poster", :original, 1)]

  files.remove("poster")
  expect old_files(files) == [(none, :original, 1), (none, :original, 3)]
}

test "an old version that's emptied has no blocks" {
  var files = poster_and_exports()
  files.derive("render", recipe("x", []), join)
  expect old_files(files) == [("render", :stored, 3)]
  files.make_room(files.available_blocks())
  expect old_files(files) == [("render", :emptied, 0)]
}

test "old versions follow a rename, join the file that replaces theirs, and outlive a removal" {
  var files = poster_and_exports()
  files.write("poster", "BBBB")
  files.rename("poster", "final")
  files.write("poster", "unrelated")
  expect old_files(files) == [("final", :original, 2)]

  files.rename("logo", "final")
  files.write("final", "CCCC")
  expect old_files(files) == [("final", :original, 2), ("final", :original, 1)]

  files.remove("final")
  files.write("final", "DDDD")
  expect old_files(files) == [(none, :original, 2), (none, :original, 1)]
}

test "the files made from a version are found through versions that have no name" {
  var files = poster_and_exports()
  poster = version_of(files, "poster")
  expect files.made_from(poster) == ["render", "thumb", "web"]
  expect files.made_from(version_of(files, "logo")) == ["web"]
  expect files.made_from(version_of(files, "web")).is_empty()

  files.derive("render", recipe("x", []), join)
  expect files.made_from(poster) == ["thumb", "web"]

  for name in ["poster", "thumb", "web"] { files.remove(name) }
  expect files.made_from(poster).is_empty()
}

test "a new version puts all that was made from the old one out of date, even with the same bytes" {
  var files = poster_and_exports()
  expect files.out_of_date().is_empty()

  for bytes in ["MM", "LL"] { files.write("logo", bytes) }
  expect files.out_of_date() == ["web"]
  for bytes in ["B", "A"] { files.write_at("poster", 0, bytes) }
  expect files.out_of_date() == ["render", "thumb", "web"]
}

test "a step isn't superseded, but passes on that it's out of date" {
  var files = poster_and_exports()
  files.remove("render")
  files.derive("render", recipe("unrelated", []), join)
  files.derive("thumb", recipe("s", [version_of(files, "thumb")]), join)
  expect files.out_of_date().is_empty()

  files.write("poster", "CCCC")
  expect files.out_of_date() == ["thumb", "web"]
  files.remove("poster")
  expect files.out_of_date().is_empty()
}

test "a file that's renamed over its own input has that as a step" {
  var files = poster_and_exports()
  files.rename("thumb", "render")
  expect files.out_of_date() == ["web"]
}
