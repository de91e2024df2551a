import remake { FileSystem }
import ./helpers { numbered, poster_with_proofs, recipe }

fn lower(_command: Str, inputs: [List<u8>]) -> List<u8> { inputs[0].lower_ascii() }

// The originals "logo" and "photo", and "tmp", which is made from the photo.
fn originals_and_an_export() -> FileSystem {
  var files = FileSystem.new(10, 4)
  files.write("logo", "LOGOLOGO")
  files.derive("tmp", recipe("", [files.write("photo", "PPPP")]), lower)
  expect files.free_blocks() == 6 and files.available_blocks() == 7
  files
}

test "an export can't be renamed over an original" {
  var files = originals_and_an_export()
  before = files.list().map(name => files.version(name))
  expect files.rename("tmp", "logo") fails :is_original("logo")
  expect files.rename("nothing", "logo") fails :missing("nothing")

  expect files.list() == ["logo", "photo", "tmp"]
  expect files.list().map(name => files.version(name)) == before
  expect files.open("logo", lower) == "LOGOLOGO".bytes
  expect files.free_blocks() == 6 and files.available_blocks() == 7
}

test "an emptied export can't be renamed over its own input" {
  var files = originals_and_an_export()
  files.drop_contents("tmp")
  expect files.rename("tmp", "photo") fails :is_original("photo")
  expect files.info("tmp")?.state == :emptied
  expect files.open("photo", lower) == "PPPP".bytes and files.free_blocks() == 7
}

test "an export can take the name of an original that has been removed" {
  var files = originals_and_an_export()
  version = files.version("tmp")
  files.remove("logo")
  files.rename("tmp", "logo")
  expect files.version("logo") == version and files.open("logo", lower) == "pppp".bytes
  expect files.free_blocks() == 8 and files.available_blocks() == 9
}

test "any file can be renamed to its own name, and an original over any file" {
  var files = originals_and_an_export()
  files.rename("tmp", "tmp")
  files.rename("logo", "logo")
  files.rename("photo", "logo")
  expect files.open("logo", lower) == "PPPP".bytes and files.free_blocks() == 8

  files.rename("logo", "tmp")
  expect files.list() == ["tmp"] and files.info("tmp")?.state == :original
  expect files.open("tmp", lower) == "PPPP".bytes and files.free_blocks() == 9
}

// If it did, this would reach a test's limit.
test "renaming a file doesn't visit its old versions, or those of the file that it replaces" {
  many = 100_000
  var files = poster_with_proofs(numbered("proof", many))
  for _ in 0..many {
    files.write("other", "BBBB")
    files.rename("poster", "other")
    files.rename("other", "poster")
  }

  expect files.old_versions().count(version => version.file == "poster") == many - 1
}
