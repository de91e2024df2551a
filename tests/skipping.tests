// A save that would leave an original's bytes as they are is skipped.
import remake { FileSystem, OldVersion }
import ./helpers { describe, emptied, join, poster_and_exports, recipe, version_of }

const exports: List<Text> = ["render", "thumb", "web"]

test "writing the bytes that a file has changes nothing" {
  var files = poster_and_exports()
  first = version_of(files, "poster")
  before = describe(files)
  expect files.write("poster", "AAAAAAAA") == first and describe(files) == before
  expect files.out_of_date().is_empty() and files.old_versions().is_empty()
  expect files.free_blocks() == 88 and files.available_blocks() == 97
  expect files.refresh(["web", "thumb"], (_, _) => panic("nothing runs")).is_empty()
}

test "an edit with the bytes that are there, or with none, changes nothing" {
  var files = poster_and_exports()
  first = version_of(files, "poster")
  before = describe(files)
  expect files.write_at("poster", 3, "AA") == first and files.write_at("poster", 8, "") == first
  expect describe(files) == before and files.out_of_date().is_empty()
  expect files.write_at("poster", 9, "") fails :past_end(8)

  expect files.write_at("poster", 8, "A") != first
  expect files.open("poster", join) == "AAAAAAAAA".bytes and files.out_of_date() == exports
}

test "an edit of an export or a missing file is refused, even if it would change no byte" {
  var files = poster_and_exports()
  bytes = each("", "rA")
  expect files.write_at("render", 0, bytes) fails :not_original("render")
  expect files.write_at("nothing", 0, bytes) fails :missing("nothing")
}

test "an edit that changes one byte takes a block for each that it touches" {
  var files = poster_and_exports()
  files.write_at("poster", 3, each("AB", "BA"))
  expect files.free_blocks() == 86 and files.out_of_date() == exports
}

test "a write that changes one byte, or the length, makes a new version" {
  var files = poster_and_exports()
  first = version_of(files, "poster")
  bytes = each("AAAAAAAB", "AAAAAAA", "AAAAAAAAA", "BAAAAAAA", "AAAA", "")
  expect files.write("poster", bytes) != first and files.open("poster", join) == bytes.bytes
  expect files.out_of_date() == exports and files.free_blocks() == 88 - bytes.size.ceil_div(4)
}

test "going back to an earlier version's bytes makes a new version" {
  var files = poster_and_exports()
  first = version_of(files, "poster")
  second = files.write("poster", "CCCC")
  third = files.write("poster", "AAAAAAAA")
  expect second != first and third != first and third != second
  expect files.write("poster", "AAAAAAAA") == third and files.out_of_date() == exports
  expect files.old_versions()
    == [OldVersion { version: first, file: "poster", state: :original, blocks: 2 }]
  expect files.free_blocks() == 86 and files.available_blocks() == 95
}

test "a skipped save drops nothing, and succeeds on a full disk" {
  var files = poster_and_exports(capacity: 12)
  first = version_of(files, "poster")
  expect files.free_blocks() == 0
  expect files.write("poster", "AAAAAAAA") == first and emptied(files).is_empty()

  files.write("scan", "s".repeat(36))
  expect emptied(files) == exports and files.available_blocks() == 0
  expect files.write("poster", "AAAAAAAA") == first and files.write_at("poster", 0, "A") == first
  expect files.write_at("poster", 0, "B") fails :full(_)
  expect files.out_of_date().is_empty()
}

test "an empty file is skipped too, but not a save through a temporary name" {
  var files = poster_and_exports()
  blank = files.write("blank", "")
  expect files.write("blank", "") == blank

  expect files.write("tmp", "AAAAAAAA") != version_of(files, "poster") and files.free_blocks() == 86
  files.rename("tmp", "poster")
  expect files.out_of_date() == exports
}

test "writing an export's own bytes over it saves an original, which is never dropped or remade" {
  var files = poster_and_exports()
  export_version = version_of(files, "render")
  if each(false, true) { files.drop_contents("render") }
  expect files.write("render", "rAAAAAAAA") != export_version
  expect files.info("render")?.state == :original and files.out_of_date() == ["thumb", "web"]

  files.write("poster", "CCCC")
  expect files.refresh(files.list(), join) == ["thumb", "web"]
  files.make_room(files.available_blocks())
  expect files.open("render", (_, _) => panic("nothing runs")) == "rAAAAAAAA".bytes
}

// If each edit read the whole file, this would reach a test's limit.
test "each block of a large file is edited with the bytes that it has" {
  block = 4096
  var files = FileSystem.new(20_000, block), scan = List<u8>()
  for n in 0..(64 << 20) / 8 { scan.put_le64(u64(n)) }
  first = files.write("scan", scan)
  files.derive("preview", recipe("", [first]), (_, inputs) => copy inputs[0][..block])

  for offset in 0..scan.size by block {
    expect files.write_at("scan", offset, scan[offset..offset + block]) == first
  }

  expect files.out_of_date().is_empty() and files.free_blocks() == 3615
}
