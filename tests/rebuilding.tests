import remake { FileSystem, Mismatch }
import ./helpers { commands_to_open, emptied, join, poster_and_exports, recipe, version_of }

// "left" and "right" are both made from "base", and "top" from the two of them. All are emptied.
fn emptied_diamond(capacity: u32) -> FileSystem {
  var files = FileSystem.new(capacity, 1)
  base = files.derive("base", recipe("b", [files.write("photo", "P")], work: 1000), join)
  left = files.derive("left", recipe("l", [base], work: 100), join)
  right = files.derive("right", recipe("r", [base], work: 10), join)
  files.derive("top", recipe("t", [right, left], work: 1), join)
  for name in ["base", "left", "right", "top"] { files.drop_contents(name) }
  files
}

test "an emptied file keeps its name, size and recipe, but no blocks" {
  files = emptied_diamond(100)
  left = try files.info("left")
  expect left.state == :emptied and left.size == 3 and left.recipe?.command == "l"
  expect files.free_blocks() == 99
}

test "an input that two recipes share is counted once, and rebuilt once" {
  var files = emptied_diamond(each(1, 3, 100))
  expect files.rebuild_work("top") == 1111
  expect commands_to_open(edit files, "top") == ["b", "l", "r", "t"]
  expect files.open("top", join) == "trbPlbP".bytes
}

test "what's rebuilt is kept if there's room" {
  var files = emptied_diamond(100)
  expect commands_to_open(edit files, "left") == ["b", "l"]
  expect emptied(files) == ["right", "top"]
  expect commands_to_open(edit files, "left").is_empty()
  expect commands_to_open(edit files, "top") == ["r", "t"]
}

test "an export reads the same after its inputs are edited or removed" {
  var files = emptied_diamond(100)
  files.write("photo", "Q")
  files.write("left", "by hand")
  files.remove("base")
  expect files.open("top", join) == "trbPlbP".bytes
}

test "an original can't be emptied" {
  var files = emptied_diamond(100)
  expect files.drop_contents("photo") fails :is_original("photo")
}

test "a wrong rebuild is neither returned nor kept" {
  var files = emptied_diamond(100)
  wrong = each("", "b", "bQ", "Pb", "bP\0")
  expect files.open("base", (_, _) => copy wrong.bytes) fails :mismatch(_)
  expect files.free_blocks() == 99
  expect files.open("base", join) == "bP".bytes
}

test "a wrong input stops the rebuild, and is the one that's blamed" {
  var files = emptied_diamond(100)
  expect files.open("top", (command, inputs) => {
    expect command != "t"
    join(if command == "r" { "R" } else { command }, inputs)
  }) fails :mismatch(Mismatch { command: "r", .. })

  expect emptied(files) == ["right", "top"]
}

test "a chain of 20,000 emptied files is rebuilt on a full disk" {
  var files = FileSystem.new(20_001, 1)
  var previous = files.write("start", "x")
  for n in 0..20_000 { previous = files.derive("{n}", recipe("", [previous]), join) }
  for n in 0..20_000 { files.drop_contents("{n}") }
  files.write("filler", List.filled(20_000, u8(0)))
  expect files.open("19999", join) == "x".bytes
}

test "the largest work adds up exactly" {
  var files = poster_and_exports(), last = version_of(files, "logo")
  for name in ["a", "b", "c"] {
    last = files.derive(name, recipe(name, [last], work: 4_294_967_295), join)
  }

  for name in ["a", "b"] { files.drop_contents(name) }
  expect files.rebuild_work("c") == 12_884_901_885
  _ = files.open("b", join)
  expect files.rebuild_work("c") == 4_294_967_295
}
