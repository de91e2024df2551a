// Choosing what to drop mustn't take time for every pair of files. These tests are large enough
// that code which did would reach a test's limit.
import random
import remake { FileSystem, VersionId }
import ./helpers { recipe }

const many = 40_000

fn one_byte(_command: Str, _inputs: [List<u8>]) -> List<u8> { [0] }

test "a small write doesn't visit all of a mosaic's thumbnails for each of its tiles" {
  var files = FileSystem.new(2 * many + 1, 1)
  thumbnails = List.filled_by(many, n => files.derive("thumbnail {n}", recipe("", []), one_byte))
  mosaic = files.derive("mosaic", recipe("", thumbnails), one_byte)
  for n in 0..many {
    files.derive("tile {n}", recipe("", [mosaic], work: 5), one_byte)
  }

  files.drop_contents("mosaic")
  for n in 0..many { files.drop_contents("thumbnail {n}") }

  files.write("scan", List.filled(files.free_blocks() + 1, u8(0)))
  expect files.info("tile 0")?.state == :emptied and files.info("tile 1")?.state == :stored
}

test "a small write doesn't stall behind tiles that also have an emptied watermark" {
  count = each(8000, many)
  var files = FileSystem.new(u32(2 * count + 3), 1)
  photo = files.write("photo", "x")
  thumbnails =
    List.filled_by(count, n => files.derive("thumbnail {n}", recipe("", [photo]), one_byte))
  mosaic = files.derive("mosaic", recipe("", thumbnails), one_byte)
  watermark = files.derive("watermark", recipe("", [photo]), one_byte)
  turns: List<List<VersionId>> = [
    [mosaic, watermark],
    [watermark, mosaic],
    [watermark, photo, mosaic, watermark],
  ]
  turns_taken = each(1, 3)
  for n in 0..count {
    files.derive("tile {n}", recipe("", turns[n % turns_taken], work: 5), one_byte)
  }

  for n in 0..count { files.drop_contents("thumbnail {n}") }
  for name in ["mosaic", "watermark"] { files.drop_contents(name) }
  files.write("filler", List.filled(count + 2, u8(0)))
  expect files.free_blocks() == 0

  files.write("note", "x")
  expect files.info("tile 0")?.state == :emptied and files.rebuild_work("tile 0") == count + 7
  expect files.free_blocks() == 0 and files.available_blocks() == count - 1  // The other tiles.
}

// What the files that are to be dropped are all made from.
type Base = chain | gathering

// Adds a derived file that's to be emptied once everything has been made.
fn add_step(
  edit files: FileSystem,
  edit steps: List<Text>,
  take inputs: List<VersionId>,
) -> VersionId {
  name = "step {steps.size}"
  steps.push(name)
  files.derive(name, recipe("", inputs), one_byte)
}

test "a write takes time for the files behind those that it drops, and not for each pair" {
  var files = FileSystem.new(3 * many + 2, 1), steps = List<Text>()
  var base = add_step(edit files, edit steps, [])
  match each(Base.all) {
    :chain => for _ in 1..many { base = add_step(edit files, edit steps, [base]) }
    :gathering => {
      parts = List.filled_by(many, _ => add_step(edit files, edit steps, []))
      base = add_step(edit files, edit steps, parts)
    }
  }

  has_own_step = each(false, true)
  for n in 0..many {
    input = if has_own_step { add_step(edit files, edit steps, [base]) } else { base }
    files.derive("{n}", recipe("", [input]), one_byte)
  }

  for name in steps { files.drop_contents(name) }
  dropped = each(1, many)
  files.write("scan", List.filled(files.free_blocks() + dropped, u8(0)))
  expect files.free_blocks() == 0 and files.available_blocks() == many - dropped
}

test "files with the same emptied inputs are weighed together, however their recipes list them" {
  var files = FileSystem.new(4 * many, 1), steps = List<Text>(), rng = random.new(1)
  parts = List.filled_by(many, _ => add_step(edit files, edit steps, []))

  // Ten inputs have far more orders than there are files. They overlap, so their work isn't a sum.
  bases = List.filled_by(10, n => add_step(edit files, edit steps, parts[n * many / 20..]))
  has_own_step = each(false, true)
  for n in 0..many {
    var inputs = copy bases
    for _ in 0..rng.below(10) { inputs.push(bases[rng.below(bases.size)]) }
    inputs.push(files.write("caption {n}", ""))
    rng.shuffle(edit inputs)
    if has_own_step { inputs = [add_step(edit files, edit steps, inputs)] }
    files.derive("{n}", recipe("", inputs), one_byte)
  }

  for name in steps { files.drop_contents(name) }
  dropped = each(1, many)
  files.write("scan", List.filled(files.free_blocks() + dropped, u8(0)))
  expect files.free_blocks() == 0 and files.available_blocks() == many - dropped
  expect files.info("0")?.state == :emptied
  expect files.rebuild_work("0") == many + bases.size + Int(has_own_step) + 1
}

test "a large write doesn't visit the mosaic again for each tile that has an emptied preview" {
  var files = FileSystem.new(4 * many, 1), steps = List<Text>()
  thumbnails = List.filled_by(many, _ => add_step(edit files, edit steps, []))
  mosaic = add_step(edit files, edit steps, thumbnails)
  watermark = add_step(edit files, edit steps, [])
  for n in 0..many {
    tile = files.derive("tile {n}", recipe("", [mosaic, watermark]), one_byte)
    _ = add_step(edit files, edit steps, [tile])
  }

  for name in steps { files.drop_contents(name) }
  files.write("scan", List.filled(files.available_blocks(), u8(0)))
  expect files.available_blocks() == 0
}

test "whatever is made from the files that it drops, a write doesn't take time for each pair" {
  var files = FileSystem.new(4 * many + 2, 1), steps = List<Text>()
  parts = List.filled_by(many, _ => add_step(edit files, edit steps, []))
  bases = List.filled_by(each(1, 2), _ => add_step(edit files, edit steps, parts))
  tiles = List.filled_by(many, n => files.derive("{n}", recipe("", bases), one_byte))

  // There's an emptied file for each tile, or one for them all. Each of those has a stored icon,
  // which goes before the tiles or else after them.
  group_size = each(1, many)
  icon_work: u32 = each(1, 1_000_000)
  for group in tiles.chunks(group_size) {
    user = add_step(edit files, edit steps, group)
    files.derive("icon of {user}", recipe("", [user], icon_work), one_byte)
  }

  for name in steps { files.drop_contents(name) }
  files.write("scan", List.filled(files.available_blocks(), u8(0)))
  expect files.available_blocks() == 0
}

test "one write drops all of a long chain, link by link" {
  var files = FileSystem.new(many + 1, 1), last = files.write("photo", "x")
  work: u32 = each(0, 1)
  for n in 0..many {
    last = files.derive("{n}", recipe("", [last], work), one_byte)
  }

  files.write("scan", List.filled(many, u8(0)))
  expect files.available_blocks() == 0
}
