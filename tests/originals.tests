import remake { FileSystem, Shortage }
import ./helpers { join }

test "a file reads as it was last written" {
  var files = FileSystem.new(4, 4)
  first = files.write("logo", "draft")
  second = files.write("logo", "final cut")
  expect files.open("logo", join) == "final cut".bytes
  expect first != second and files.version("logo") == second
  expect files.free_blocks() == 1
}

test "a write that doesn't fit changes nothing" {
  var files = FileSystem.new(3, 4)
  files.write("a", "1234")
  files.write("b", "1234")
  expect files.write("a", "123456789") fails :full(Shortage {
    needed_blocks: 3,
    available_blocks: 2,
  })

  expect files.open("a", join) == "1234".bytes and files.free_blocks() == 1
}

test "a file on a full disk can be written over" {
  var files = FileSystem.new(2, 4)
  files.write("a", "12345678")
  files.write("a", "abcdefgh")
  files.write("empty", "")
  expect files.open("a", join) == "abcdefgh".bytes and files.open("empty", join).is_empty()
}

test "removing a file frees its blocks and its name" {
  var files = FileSystem.new(2, 4)
  files.write("a", "12345")
  files.remove("a")
  expect files.free_blocks() == 2 and files.list().is_empty()
  expect files.open("a", join) fails :missing("a")
  expect files.remove("a") fails :missing("a")
}

test "a rename replaces another file, but not the file itself" {
  var files = FileSystem.new(2, 4)
  files.write("a", "old")
  files.write("a.tmp", "new")
  files.rename("a.tmp", "a")
  files.rename("a", "a")
  expect files.rename("a.tmp", "a") fails :missing("a.tmp")
  expect files.list() == ["a"] and files.open("a", join) == "new".bytes and files.free_blocks() == 1
}

test "names are any text, compared exactly, and there are no folders" {
  var files = FileSystem.new(100, 4)
  for at, name in ["poster", "a/b", "Poster", "", "a"] { files.write(name, "{at + 1}") }
  files.remove("a")
  expect files.list() == ["", "Poster", "a/b", "poster"] and files.free_blocks() == 96
  expect files.list().map(name => files.open(name, join).utf8_lossy()) == ["4", "3", "2", "1"]
}
