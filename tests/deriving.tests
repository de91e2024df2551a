import remake { FileSystem }
import ./helpers { Crashed, join, join_unless, poster_and_exports, recipe, version_of }

test "a recipe is given its inputs in order" {
  var files = FileSystem.new(100, 1)
  a = files.write("a", "A")
  b = files.write("b", "B")
  files.derive("poster", recipe("+", [b, a, b]), join)
  expect files.open("poster", join) == "+BAB".bytes
}

test "an old input is kept until the last recipe that names it has gone" {
  var files = FileSystem.new(100, 1)
  first = files.write("logo", "12345")
  files.derive("small", recipe("s", [first]), join)
  files.write("logo", "67")
  files.derive("large", recipe("l", [first]), join)
  expect files.free_blocks() == 100 - 5 - 6 - 2 - 6

  files.remove("small")
  expect files.free_blocks() == 100 - 5 - 2 - 6
  files.remove("large")
  expect files.free_blocks() == 100 - 2
  expect files.derive("late", recipe("x", [first]), join) fails :unknown_input(_)
}

test "a derived file can be made from the version that it replaces" {
  var files = FileSystem.new(100, 1)
  first = files.derive("sketch", recipe("a", []), join)
  files.derive("sketch", recipe("b", [first]), join)
  expect files.open("sketch", join) == "ba".bytes
}

test "an export can't be saved over an original" {
  var files = FileSystem.new(100, 1)
  logo = files.write("logo", "L")
  expect files.derive("logo", recipe("s", [logo]), join) fails :is_original("logo")
  expect files.open("logo", join) == "L".bytes
}

test "a recipe that fails leaves the old file in place" {
  var files = FileSystem.new(100, 1)
  files.derive("small", recipe("s", []), join)
  expect files.derive("small", recipe("t", []), (_, _) => fail Crashed {}) fails Crashed {}
  expect files.open("small", join) == "s".bytes and files.free_blocks() == 99
}

test "an input that was rebuilt for a recipe that fails stays on the disk" {
  var files = poster_and_exports(), commands = List<Text>()
  thumb = files.version("thumb")
  files.drop_contents("render")
  expect files.free_blocks() == 91

  expect files.derive("thumb", recipe("x", [version_of(files, "render")]), (command, inputs) => {
    commands.push(command)
    join_unless("x", command, inputs)
  }) fails Crashed {}

  expect commands == ["r", "x"]
  expect files.info("render")?.state == :stored and files.free_blocks() == 88
  expect files.version("thumb") == thumb and files.open("thumb", join) == "trAAAAAAAA".bytes
}
