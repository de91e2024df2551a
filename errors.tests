import ./bare_versions { add_original }
import ./remake { FileSystem }
import ./versions { Versions }

test "each refusal says what was wrong" {
  var versions = Versions.new()
  version = add_original(edit versions)

  // The checksums are XXH64's well-known values for these bytes.
  recorded = Fingerprint.of("123456789")
  wrong = Mismatch { version, command: "blur", recorded, rebuilt: Fingerprint.of("") }
  expect "{Error.mismatch(wrong)}"
    == "\"blur\" rebuilt version 0 as 0 bytes with checksum "
      + "ef46db3751d8e999, not 9 bytes with checksum 8cb841db40e6ae83"

  shortage = Shortage { needed_blocks: 1, available_blocks: 0 }
  expect "{Error.full(shortage)}" == "the disk is full: 1 block needed, 0 available"
  expect "{Error.missing("a")}" == "there is no file named a"
  expect "{Error.unknown_input(version)}" == "the recipe's input, version 0, no longer exists"
  expect "{Error.is_original("a")}" == "a is an original, which can't be made again"
  expect "{Error.not_original("a")}"
    == "a is made by a recipe, so it can only be replaced as a whole"
  expect "{Error.past_end(4)}" == "the edit starts past the end of a file of 4 bytes"
  expect "{Error.circle("a")}" == "a would have to be brought up to date before itself"
}

test "a full disk's refusal has commas in both of its numbers" {
  var files = FileSystem.new(5000, 1), said = ""
  files.write("scan", "s".repeat(1000))
  files.make_room(12_000) catch e { said = "{e}" }
  expect said == "the disk is full: 12,000 blocks needed, 4,000 available"
}
