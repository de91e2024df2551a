import remake { FileSystem, Shortage }
import ./helpers { emptied, join, recipe }

test "an edit of any length at any offset changes just those bytes, and no export" {
  var files = FileSystem.new(100, 3)
  before = "0123456789".first_bytes(each(0, 9, 10))
  offset = each(0..=before.size)
  change = "abcdefg".first_bytes(each(0..=7))
  files.derive("copy", recipe("", [files.write("photo", before)]), join)
  files.drop_contents("copy")
  if each(true, false) {  // Then no recipe needs what's edited.
    files.write("photo", "other")
    files.write("photo", before)
  }

  files.write_at("photo", offset, change)
  after = "{before[..offset]}{change}{before[min(offset + change.size, before.size)..]}"
  expect files.open("photo", join) == after.bytes
  expect files.open("copy", join) == before.bytes
}

test "only the old blocks that an edit touched are kept for a recipe" {
  var files = FileSystem.new(10, 4)
  files.derive("copy", recipe("", [files.write("photo", "aaaabbbbcccc")]), join)
  expect files.available_blocks() == 7
  files.write_at("photo", 5, "X")
  expect files.available_blocks() == 6
  files.write_at("photo", 6, "Y")
  expect files.available_blocks() == 6
  files.remove("copy")
  expect files.free_blocks() == 7 and files.open("photo", join) == "aaaabXYbcccc".bytes
}

test "a full disk allows an edit in place, but not one that would lose a recipe's input" {
  var files = FileSystem.new(2, 4)
  files.write("photo", "aaaabbbb")
  photo = files.write_at("photo", 3, "XY")
  files.derive("copy", recipe("", [photo]), join)

  shortage = Shortage { needed_blocks: 1, available_blocks: 0 }
  expect files.write_at("photo", 0, "Z") fails :full(shortage)
  expect files.write("photo", "Z") fails :full(shortage)
  expect files.version("photo") == photo and files.open("copy", join) == "aaaXYbbb".bytes
}

test "an edit may drop the export of the version that it replaces" {
  var files = FileSystem.new(2, 4)
  files.derive("copy", recipe("", [files.write("photo", "aaaa")]), join)
  files.write_at("photo", 0, "b")
  expect emptied(files) == ["copy"] and files.open("copy", join) == "aaaa".bytes
}

test "a block that two old versions share is counted once when both would go" {
  var files = FileSystem.new(3, 1)
  first = files.write("photo", "zb")
  second = files.write_at("photo", 0, "a")
  expect files.derive("x", recipe("", [first]), join) fails :unknown_input(_)
  files.derive("old", recipe("", [second]), join)
  third = files.write_at("photo", 0, "c")
  files.derive("both", recipe("", [second, third]), join)
  for name in ["old", "photo"] { files.remove(name) }

  expect files.write("both", "1234") fails :full(Shortage { needed_blocks: 4, available_blocks: 3 })
  files.write("both", "123")
}

test "an edit needs an original, and an offset inside it" {
  var files = FileSystem.new(10, 4)
  files.derive("copy", recipe("", [files.write("photo", "aaaa")]), join)
  expect files.write_at("copy", 0, "b") fails :not_original("copy")
  expect files.write_at("photo", each(5, 1 << 56), "b") fails :past_end(4)
  expect files.write_at("nothing", 0, "b") fails :missing("nothing")
}
