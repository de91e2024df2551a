// A save that would leave an original's bytes as they are is skipped.
import remake { OldVersion }
import ./helpers { describe, emptied, join, poster_and_exports, version_of }

const exports: List<Text> = ["render", "thumb", "web"]

test "writing the bytes that a file has changes nothing" {
  var files = poster_and_exports()
  first = version_of(files, "poster")
  before = describe(files)
  expect files.write("poster", "AAAAAAAA") == first and describe(files) == before
  expect files.out_of_date().is_empty() and files.old_versions().is_empty()
  expect files.free_blocks() == 88 and files.available_blocks() == 97
  expect files.refresh(["web", "thumb"], (_, _) => panic("nothing runs")).is_empty()
}

test "a write that changes one byte, or the length, makes a new version" {
  var files = poster_and_exports()
  first = version_of(files, "poster")
  bytes = each("AAAAAAAB", "AAAAAAA", "AAAAAAAAA", "BAAAAAAA", "AAAA", "")
  expect files.write("poster", bytes) != first and files.open("poster", join) == bytes.bytes
  expect files.out_of_date() == exports and files.free_blocks() == 88 - bytes.size.ceil_div(4)
}

test "going back to an earlier version's bytes makes a new version" {
  var files = poster_and_exports()
  first = version_of(files, "poster")
  second = files.write("poster", "CCCC")
  third = files.write("poster", "AAAAAAAA")
  expect second != first and third != first and third != second
  expect files.write("poster", "AAAAAAAA") == third and files.out_of_date() == exports
  expect files.old_versions()
    == [OldVersion { version: first, file: "poster", state: :original, blocks: 2 }]
  expect files.free_blocks() == 86 and files.available_blocks() == 95
}

test "a skipped save drops nothing, and succeeds on a full disk" {
  var files = poster_and_exports(capacity: 12)
  first = version_of(files, "poster")
  expect files.free_blocks() == 0
  expect files.write("poster", "AAAAAAAA") == first and emptied(files).is_empty()

  files.write("scan", "s".repeat(36))
  expect emptied(files) == exports and files.available_blocks() == 0
  expect files.write("poster", "AAAAAAAA") == first
  expect files.out_of_date().is_empty()
}

test "an empty file is skipped too, but not a save through a temporary name" {
  var files = poster_and_exports()
  blank = files.write("blank", "")
  expect files.write("blank", "") == blank

  expect files.write("tmp", "AAAAAAAA") != version_of(files, "poster") and files.free_blocks() == 86
  files.rename("tmp", "poster")
  expect files.out_of_date() == exports
}

test "writing an export's own bytes over it saves an original, which is never dropped or remade" {
  var files = poster_and_exports()
  export_version = version_of(files, "render")
  if each(false, true) { files.drop_contents("render") }
  expect files.write("render", "rAAAAAAAA") != export_version
  expect files.info("render")?.state == :original and files.out_of_date() == ["thumb", "web"]

  files.write("poster", "CCCC")
  expect files.refresh(files.list(), join) == ["thumb", "web"]
  files.make_room(files.available_blocks())
  expect files.open("render", (_, _) => panic("nothing runs")) == "rAAAAAAAA".bytes
}
