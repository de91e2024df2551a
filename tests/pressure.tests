import remake { FileSystem, Shortage, VersionId }
import ./helpers { commands_to_open, emptied, join, recipe }

// Adds a derived file with no inputs, on a disk of one-byte blocks.
fn add(edit files: FileSystem, name: Str, blocks: Size, work: u32) -> ignorable VersionId {
  files.derive(name, recipe("x".repeat(blocks), [], work), join)
}

// Puts pressure on the disk until it has nothing left to drop, and returns the order that files go.
fn drop_order(edit files: FileSystem) -> List<Text> {
  var order = List<Text>()
  while files.free_blocks() < files.available_blocks() {
    before = emptied(files)
    files.make_room(files.free_blocks() + 1)
    order.append(emptied(files).filter(name => not before.has(name)))
  }

  order
}

test "the most blocks per unit of work go first, and not the largest or the cheapest" {
  var files = FileSystem.new(100, 1)
  add(edit files, "largest", 40, 100)
  add(edit files, "cheapest", 1, 2)
  add(edit files, "best", 30, 10)
  add(edit files, "no work", 1, 0)
  add(edit files, "no blocks", 0, 0)
  expect drop_order(edit files) == ["no work", "best", "cheapest", "largest"]
}

test "in a tie the larger goes first, and then the older" {
  var files = FileSystem.new(100, 1)
  add(edit files, "z", 2, 4)
  add(edit files, "a", 2, 4)
  add(edit files, "m", 4, 8)
  expect drop_order(edit files) == ["m", "z", "a"]
}

// "preview" is the cheapest file to remake while "render" is stored, and otherwise the dearest.
fn preview_of_a_costly_render() -> FileSystem {
  var files = FileSystem.new(100, 1)
  render = add(edit files, "render", 10, 1000)
  middle = files.derive("middle", recipe("", [render], work: 0), join)
  files.derive("preview", recipe("", [middle], work: 1), join)
  add(edit files, "other", 10, 50)
  files.drop_contents("middle")
  files
}

test "inputs that would need rebuilding count too" {
  var with_render = preview_of_a_costly_render(), without = preview_of_a_costly_render()
  without.drop_contents("render")
  expect drop_order(edit with_render) == ["preview", "other", "render"]
  expect drop_order(edit without) == ["other", "preview"]
}

test "a drop raises the cost of what was made from it, even within one write" {
  var files = FileSystem.new(30, 1)
  first = add(edit files, "first", 10, 10)
  files.derive("second", recipe("", [first], work: 11), join)
  add(edit files, "third", 10, 15)
  files.write("scan", "x".repeat(20))
  expect emptied(files) == ["first", "third"]
}

test "an input that's rebuilt stops counting" {
  var files = preview_of_a_costly_render()
  files.drop_contents("render")
  files.make_room(files.free_blocks() + 1)
  expect emptied(files) == ["middle", "other", "render"]

  for name in ["render", "other"] { _ = files.open(name, join) }
  expect drop_order(edit files) == ["preview", "other", "render"]
}

test "a write drops no more than it needs, and nothing if it can't fit" {
  var files = FileSystem.new(10, 1)
  files.write("photo", "1234")
  add(edit files, "a", 3, 1)
  add(edit files, "b", 3, 2)
  shortage = Shortage { needed_blocks: 7, available_blocks: 6 }
  expect files.write("scan", "1234567") fails :full(shortage)
  expect files.make_room(7) fails :full(shortage)
  expect emptied(files).is_empty()

  files.write("scan", "123")
  expect emptied(files) == ["a"] and files.open("photo", join) == "1234".bytes
}

test "writing over an export can use the blocks of an old input that only it needed" {
  var files = FileSystem.new(4, 1)
  files.derive("small", recipe("s", [files.write("photo", "1234")]), join)
  files.remove("photo")
  expect files.write("other", "1") fails :full(_)
  files.write("small", "abcd")
  expect files.open("small", join) == "abcd".bytes
}

test "opening an emptied file makes room for it" {
  var files = FileSystem.new(5, 1)
  add(edit files, "a", 3, 1)
  add(edit files, "b", 3, 1)
  expect emptied(files) == ["a"]
  expect commands_to_open(edit files, "a") == ["xxx"] and emptied(files) == ["b"]
}

test "an export that's larger than the disk can still be read, and pushes nothing out" {
  var files = FileSystem.new(5, 1)
  add(edit files, "small", 3, 1)
  add(edit files, "huge", 50, 1)
  expect files.open("huge", join).size == 50 and emptied(files) == ["huge"]
}

test "a disk of no blocks stores just the files that have no bytes" {
  var files = FileSystem.new(0, 4)
  blank = files.write("blank", "")
  files.derive("copy", recipe("", [blank]), join)
  files.derive("mark", recipe("m", [blank]), join)
  expect files.info("copy")?.state == :stored and emptied(files) == ["mark"]
  expect files.open("mark", join) == "m".bytes and emptied(files) == ["mark"]

  files.drop_contents("copy")
  expect emptied(files) == ["copy", "mark"]
  expect commands_to_open(edit files, "copy") == [""] and files.info("copy")?.state == :stored
  expect files.open("copy", join).is_empty()

  var said = ""
  _ = files.write("note", "x") catch e { said = "{e}" }
  expect said == "the disk is full: 1 block needed, 0 available"
}
