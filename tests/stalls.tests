// Describing files and refreshing them mustn't take time for every pair of files. These tests are
// large enough that code which did would reach a test's limit.
import remake { FileSystem }
import ./helpers { add_chain, numbered, one_block, recipe, write_blocks }

const many = 40_000

fn total_size(files: FileSystem) -> Int {
  files.list().sum(name => files.info(name)?.size else panic("it was listed"))
}

// The tiles are stored, and what they're made from is emptied, all the way back to the photo.
fn tiles_of_a_mosaic() -> FileSystem {
  var files = FileSystem.new(2 * many + 5, 4)
  photo = files.write("photo", "AAAA")
  names = numbered("thumbnail", many)
  thumbnails = names.map(name => files.derive(name, recipe("", [photo]), one_block))
  mosaic = files.derive("mosaic", recipe("", thumbnails), one_block)
  watermark = files.derive("watermark", recipe("", [photo]), one_block)
  for name in numbered("tile", many) {
    files.derive(name, recipe("", [mosaic, watermark], work: 5), one_block)
  }

  for name in names + ["mosaic", "watermark"] { files.drop_contents(name) }
  files
}

// All but three of its 100,000 links are emptied.
fn chain_on_a_full_disk() -> FileSystem {
  var files = FileSystem.new(100_001, 4)
  add_chain(edit files, files.write("photo", "AAAA"), numbered("link", 100_000))
  write_blocks(edit files, "scan", 99_997)
  files
}

test "describing a tile takes no time for its mosaic's thumbnails" {
  files = tiles_of_a_mosaic()
  expect total_size(files) == 320_012
  expect files.rebuild_work("tile 0") == 40_007
  expect files.rebuild_work("photo") is none and files.rebuild_work("nothing") is none
}

test "describing a link takes no time for those before it" {
  expect total_size(chain_on_a_full_disk()) == 799_992
}

// Refreshes files, and returns how many recipes ran.
fn count_runs(edit files: FileSystem, names: [Text]) -> Int {
  var runs = 0
  files.refresh(names, (command, inputs) => {
    runs += 1
    one_block(command, inputs)
  })

  runs
}

test "a refresh that drops tiles doesn't visit their mosaic's thumbnails for each one" {
  var files = tiles_of_a_mosaic()
  logo = files.write("logo", "LLLL")
  exports = numbered("export", many)
  for name in exports {
    files.derive(name, recipe("", [logo], work: 1_000_000), one_block)
    files.drop_contents(name)
  }

  files.write("logo", "MMMM")
  write_blocks(edit files, "scan", 40_002)
  expect files.free_blocks() == 0

  expect count_runs(edit files, exports) == many
  expect files.list().filter(name => files.info(name)?.state == :stored)
    == exports.sorted() + ["tile 39999"]
  expect files.free_blocks() == 0 and files.available_blocks() == 40_001
}

test "a refresh that drops each link of a chain doesn't visit all those before it" {
  var files = chain_on_a_full_disk()
  files.write("photo", "BBBB")
  expect files.available_blocks() == 2

  expect count_runs(edit files, ["link 99999"]) == 100_000
  expect files.out_of_date().is_empty() and files.old_versions().is_empty()
  expect files.available_blocks() == 3
}
