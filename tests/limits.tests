// The limits that README.md gives for keeping files up to date, each with what it says to do
// instead.
import remake { FileSystem }
import ./helpers {
  Crashed, join, join_unless, old_files, poster_and_exports, read, recipe, version_of,
}

fn refresh_all(edit files: FileSystem) { files.refresh(files.out_of_date(), join) }

fn derive_from(edit files: FileSystem, name: Str, command: Str, input: Str) {
  files.derive(name, recipe(command, [version_of(files, input)]), join)
}

test "exports keep an original that's removed and written again, but follow one that's replaced" {
  var files = poster_and_exports()
  is_removed = each(true, false)
  if is_removed { files.remove("poster") }
  files.write("poster", "BB")
  expect files.out_of_date().is_empty() == is_removed
  refresh_all(edit files)
  expect read(edit files, "thumb") == if is_removed { "trAAAAAAAA" } else { "trBB" }
}

test "exports follow a file that's renamed as a backup, but not one that's copied" {
  var files = poster_and_exports()
  is_renamed = each(true, false)
  if is_renamed {
    files.rename("poster", "poster.bak")
  } else {
    files.write("poster.bak", files.open("poster", join))
  }

  files.write("poster", "CCCC")
  expect files.out_of_date().is_empty() == is_renamed
  refresh_all(edit files)
  expect read(edit files, "thumb") == if is_renamed { "trAAAAAAAA" } else { "trCCCC" }
}

test "exports follow a temporary name to another job, unless it was removed in between" {
  var files = poster_and_exports()
  derive_from(edit files, "tmp", "x", "poster")
  derive_from(edit files, "print", "p", "tmp")
  is_removed = each(false, true)
  if is_removed { files.remove("tmp") }
  derive_from(edit files, "tmp", "x", "logo")
  refresh_all(edit files)
  expect read(edit files, "print") == if is_removed { "pxAAAAAAAA" } else { "pxLL" }
}

test "a refresh loses the before of a before-and-after sheet, unless that's a copy" {
  var files = poster_and_exports(), before = version_of(files, "poster")
  is_copy = each(false, true)
  if is_copy {
    before = files.write("poster before", files.open("poster", join))
  }

  after = files.write("poster", "BB")
  files.derive("sheet", recipe("s", [before, after]), join)
  expect files.out_of_date().has("sheet") == not is_copy
  refresh_all(edit files)
  expect read(edit files, "sheet") == if is_copy { "sAAAAAAAABB" } else { "sBBBB" }
}

test "a touch-up through two temporary names makes a circle" {
  var files = poster_and_exports()
  derive_from(edit files, "t1", "1", "thumb")
  derive_from(edit files, "t2", "2", "t1")
  if each(false, true) { files.remove("t1") }
  files.rename("t2", "thumb")
  files.write("logo", "MM")
  expect files.refresh(files.out_of_date(), join) fails :circle(_)
  expect files.refresh(["web"], join) == ["web"]
}

test "a touch-up through one temporary name, or under the file's own, can be refreshed" {
  var files = poster_and_exports()
  name = each("tmp", "thumb")
  derive_from(edit files, name, "1", "thumb")
  derive_from(edit files, name, "2", name)
  files.rename(name, "thumb")
  expect files.out_of_date().is_empty()
  files.write("poster", "BB")
  refresh_all(edit files)
  expect read(edit files, "thumb") == "21trBB"
}

test "a failing recipe holds up the files after it, unless its file is left out" {
  var files = poster_and_exports()
  files.write("poster", "BB")
  expect files.refresh(
    files.out_of_date(),
    (command, inputs) => join_unless("t", command, inputs),
  ) fails Crashed {}
  expect files.out_of_date() == ["thumb", "web"]
  expect files.refresh(["web"], (command, inputs) => join_unless("t", command, inputs)) == ["web"]
}

test "files that are refreshed in separate calls stop sharing a step, unless it has a name" {
  var files = poster_and_exports()
  (is_step, names_in_a_call) = each((true, 1), (true, 2), (false, 1))
  if is_step { files.remove("render") }
  files.write("poster", "BB")
  exports: List<Text> = ["thumb", "web"]
  for names in exports.chunks(names_in_a_call) { files.refresh(names, join) }
  expect old_files(files).size == if is_step { 2 / names_in_a_call } else { 0 }
}
