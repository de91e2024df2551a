// Describing files and refreshing them mustn't take time for every pair of files. These tests are
// large enough that code which did would reach a test's limit.
import random
import remake { FileSystem, VersionId }
import ./collage { Base, Collage, watermarked_tiles }
import ./helpers { add_chain, numbered, one_block, recipe, refresh, write_blocks }

const many = 40_000

fn total_size(files: FileSystem) -> Int {
  files.list().sum(name => files.info(name)?.size else panic("it was listed"))
}

// All but three of its 100,000 links are emptied.
fn chain_on_a_full_disk() -> FileSystem {
  var files = FileSystem.new(100_001, 4)
  add_chain(edit files, files.write("photo", "AAAA"), numbered("link", 100_000))
  write_blocks(edit files, "scan", 99_997)
  files
}

test "describing a tile takes no time for its mosaic's thumbnails" {
  files = watermarked_tiles(many)
  expect total_size(files) == 320_012
  expect files.rebuild_work("tile 0") == 40_007
  expect files.rebuild_work("photo") is none and files.rebuild_work("nothing") is none
}

test "describing a link takes no time for those before it" {
  expect total_size(chain_on_a_full_disk()) == 799_992
}

test "a refresh that drops tiles doesn't visit their mosaic's thumbnails for each one" {
  var files = watermarked_tiles(many)
  logo = files.write("logo", "LLLL")
  exports = numbered("export", many)
  for name in exports {
    files.derive(name, recipe("", [logo], work: 1_000_000), one_block)
    files.drop_contents(name)
  }

  files.write("logo", "MMMM")
  write_blocks(edit files, "scan", 40_002)
  expect files.free_blocks() == 0

  expect refresh(edit files, exports, one_block).0.size == many
  expect files.list().filter(name => files.info(name)?.state == :stored)
    == exports.sorted() + ["tile 39999"]
  expect files.free_blocks() == 0 and files.available_blocks() == 40_001
}

test "a refresh that drops each link of a chain doesn't visit all those before it" {
  var files = chain_on_a_full_disk()
  files.write("photo", "BBBB")
  expect files.available_blocks() == 2

  expect refresh(edit files, ["link 99999"], one_block).0.size == 100_000
  expect files.out_of_date().is_empty() and files.old_versions().is_empty()
  expect files.available_blocks() == 3
}

// A command is the number of blocks to make, or else says to make as many as the last input has.
fn sized(command: Str, inputs: [List<u8>]) -> List<u8> {
  size = command.to_int().map(blocks => 4 * blocks) else inputs[inputs.size - 1].size
  List.filled(size, u8(0))
}

// What each remaking does, between one drop of a tile and the next, to files that have been
// weighed.
type Upset = releases_one | refills_one | drops_an_input

// Adds an export that grows with the logo. It's weighed before any tile, and is dropped after them.
fn add_export(edit files: FileSystem, name: Str, upset: Upset, costly: VersionId, logo: VersionId) {
  step = "step of {name}"
  var inputs: List<VersionId> = [costly]
  match upset {
    :releases_one => inputs.push(files.derive(step, recipe("3", [logo]), sized))
    :refills_one => inputs.push(files.derive(step, recipe("1", [], work: 1_000_000), sized))
    :drops_an_input => {
      source = files.derive("source of {name}", recipe("1", [logo], work: 10), sized)
      inputs.push(files.derive(step, recipe("3", [source], work: 0), sized))
    }
  }

  files.derive(name, recipe("as the logo", inputs + [logo]), sized)
  files.drop_contents(step)
}

test "whatever else a refresh does between drops, it doesn't take time for each pair of files" {
  var collage = Collage.new(8 * many)
  base = collage.add_base(each(Base.all), many)
  tiles = numbered("tile", many)
  for name in tiles { collage.files.derive(name, recipe("2", base), sized) }
  var files = collage.finish()
  costly = files.derive("costly", recipe("10", [], work: 1_000_000), sized)
  logo = files.write("logo", "LLLL")
  exports = numbered("export", many / 2)
  upset = each(Upset.all)
  for name in exports { add_export(edit files, name, upset, costly, logo) }
  files.drop_contents("costly")
  write_blocks(edit files, "logo", 4)
  write_blocks(edit files, "scan", files.free_blocks())

  files.refresh(exports, sized)
  expect exports.all(name => files.info(name)?.state == :stored)
  expect tiles.count(name => files.info(name)?.state == :emptied) >= many / 8
}

test "a long chain is refreshed in good time, whatever branches off it and however little fits" {
  var files = FileSystem.new(3 * many + 2, 4), rng = random.new(1)
  var last = files.write("photo", "AAAA"), names = List<Text>()
  depth = each(0, 1, 2)
  most_work = each(1, 1000)
  for n in 0..many {
    var input = last
    for level in 0..=depth {
      names.push("{n} {level}")
      work = u32(1 + rng.below(most_work))
      input = files.derive("{n} {level}", recipe("", [input], work), one_block)
      if level == 0 { last = input }
    }
  }

  files.write("photo", "BBBB")
  write_blocks(edit files, "scan", files.available_blocks() - each(1, 3, 50))
  expect refresh(edit files, names, one_block).0.size == names.size
}
