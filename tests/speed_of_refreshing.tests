// A refresh mustn't take time for every pair of files, in planning or in dropping, or fail on a
// long chain. These tests are large enough that code which did would reach a test's limit.
import random
import remake { FileSystem, VersionId }
import ./collage { Base, Collage, watermarked_tiles }
import ./helpers {
  add_chain, chain_on_a_full_disk, chain_with_a_new_photo, first_input, numbered, one_block,
  poster_with_proofs, recipe, refresh, write_blocks,
}

const many = 40_000
const long = 100_000

test "a long chain is refreshed from first to last" {
  links = numbered("link", long)
  var files = chain_with_a_new_photo(links).0
  expect files.refresh(each(links[long - 1..], links[..]), first_input) == links
  expect files.old_versions().is_empty() and files.out_of_date().is_empty()
  expect files.open(links[long - 1], first_input) == "BBBB".bytes
}

test "a file's many old versions go when their proofs are refreshed" {
  var files = poster_with_proofs(numbered("proof", long))
  proofs = files.out_of_date()

  // A refresh of one file doesn't take time for all the others.
  for names in proofs.chunks(each(long, 1)) { expect files.refresh(names, first_input) == names }
  expect files.old_versions().is_empty()
}

test "a long chain of steps is remade once, however many ways lead to each" {
  var files = FileSystem.new(250_000, 4), last = files.write("photo", "AAAA")
  for _ in 0..long {
    last = files.derive("print", recipe("", [last, last]), first_input)
  }

  files.derive("export", recipe("", [last]), first_input)
  is_removed = each(false, true)
  if is_removed { files.remove("print") }
  files.write("photo", "BBBB")

  (commands, remade) = refresh(edit files, ["export"], first_input)
  expect remade == if is_removed { ["export"] } else { ["print", "export"] }
  expect commands.size == long + 1 and files.old_versions().size == long - 1 + Int(is_removed)
}

test "a long circle is refused" {
  var files = FileSystem.new(250_000, 4)
  first = files.derive("first", recipe("", [files.write("photo", "AAAA")]), first_input)
  last = add_chain(edit files, first, numbered("link", long))
  files.derive("first", recipe("", [last]), first_input)
  expect files.refresh(["first"], first_input) fails :circle("first")
}

test "a refresh that drops tiles doesn't visit their mosaic's thumbnails for each one" {
  var files = watermarked_tiles(many)
  logo = files.write("logo", "LLLL")
  exports = numbered("export", many)
  for name in exports {
    files.derive(name, recipe("", [logo], work: 1_000_000), one_block)
    files.drop_contents(name)
  }

  files.write("logo", "MMMM")
  write_blocks(edit files, "scan", 40_002)
  expect files.free_blocks() == 0

  expect refresh(edit files, exports, one_block).0.size == many
  expect files.list().filter(name => files.info(name)?.state == :stored)
    == exports.sorted() + ["tile 39999"]
  expect files.free_blocks() == 0 and files.available_blocks() == 40_001
}

test "a refresh that drops each link of a chain doesn't visit all those before it" {
  var files = chain_on_a_full_disk()
  files.write("photo", "BBBB")
  expect files.available_blocks() == 2

  expect refresh(edit files, ["link 99999"], one_block).0.size == 100_000
  expect files.out_of_date().is_empty() and files.old_versions().is_empty()
  expect files.available_blocks() == 3
}

// A command is the number of blocks to make, or else says to make as many as the last input has.
fn sized(command: Str, inputs: [List<u8>]) -> List<u8> {
  size = command.to_int().map(blocks => 4 * blocks) else inputs[inputs.size - 1].size
  List.filled(size, u8(0))
}

// What each remaking does, between one drop of a tile and the next, to files that have been
// weighed.
type Upset = releases_one | refills_one | drops_an_input

// Adds an export that grows with the logo. It's weighed before any tile, and is dropped after them.
fn add_export(edit files: FileSystem, name: Str, upset: Upset, costly: VersionId, logo: VersionId) {
  step = "step of {name}"
  var inputs: List<VersionId> = [costly]
  match upset {
    :releases_one => inputs.push(files.derive(step, recipe("3", [logo]), sized))
    :refills_one => inputs.push(files.derive(step, recipe("1", [], work: 1_000_000), sized))
    :drops_an_input => {
      source = files.derive("source of {name}", recipe("1", [logo], work: 10), sized)
      inputs.push(files.derive(step, recipe("3", [source], work: 0), sized))
    }
  }

  files.derive(name, recipe("as the logo", inputs + [logo]), sized)
  files.drop_contents(step)
}

test "whatever else a refresh does between drops, it doesn't take time for each pair of files" {
  var collage = Collage.new(8 * many)
  base = collage.add_base(each(Base.all), many)
  tiles = numbered("tile", many)
  for name in tiles { collage.files.derive(name, recipe("2", base), sized) }
  var files = collage.finish()
  costly = files.derive("costly", recipe("10", [], work: 1_000_000), sized)
  logo = files.write("logo", "LLLL")
  exports = numbered("export", many / 2)
  upset = each(Upset.all)
  for name in exports { add_export(edit files, name, upset, costly, logo) }
  files.drop_contents("costly")
  write_blocks(edit files, "logo", 4)
  write_blocks(edit files, "scan", files.free_blocks())

  files.refresh(exports, sized)
  expect exports.all(name => files.info(name)?.state == :stored)
  expect tiles.count(name => files.info(name)?.state == :emptied) >= many / 8
}

test "a long chain is refreshed in good time, whatever branches off it and however little fits" {
  var files = FileSystem.new(3 * many + 2, 4), rng = random.new(1)
  var last = files.write("photo", "AAAA"), names = List<Text>()
  depth = each(0, 1, 2)
  most_work = each(1, 1000)
  for n in 0..many {
    var input = last
    for level in 0..=depth {
      names.push("{n} {level}")
      work = u32(1 + rng.below(most_work))
      input = files.derive("{n} {level}", recipe("", [input], work), one_block)
      if level == 0 { last = input }
    }
  }

  files.write("photo", "BBBB")
  write_blocks(edit files, "scan", files.available_blocks() - each(1, 3, 50))
  expect refresh(edit files, names, one_block).0.size == names.size
}
