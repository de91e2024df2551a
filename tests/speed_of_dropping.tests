// Choosing what to drop mustn't take time for every pair of files. These tests are large enough
// that code which did would reach a test's limit.
import random
import remake { FileSystem, VersionId }
import ./collage { Base, Collage }
import ./helpers { numbered, one_block, recipe, write_blocks }

const many = 40_000

test "a small write doesn't visit all of a mosaic's thumbnails for each of its tiles" {
  var collage = Collage.new(2 * many + 2)
  mosaic = collage.add_base(:mosaic, many)
  collage.add_tiles(many, mosaic, work: 5)
  var files = collage.finish()

  write_blocks(edit files, "scan", files.free_blocks() + 1)
  expect files.info("tile 0")?.state == :emptied and files.info("tile 1")?.state == :stored
}

test "a small write doesn't stall behind tiles that also have an emptied watermark" {
  count = each(8000, many)
  var collage = Collage.new(2 * count + 3)
  [mosaic, watermark] = collage.add_mosaic_and_watermark(count) else panic("there are two")
  turns: List<List<VersionId>> = [
    [mosaic, watermark],
    [watermark, mosaic],
    [watermark, collage.photo, mosaic, watermark],
  ]
  turns_taken = each(1, 3)
  for n in 0..count { collage.add("tile {n}", turns[n % turns_taken], work: 5) }
  var files = collage.finish()
  write_blocks(edit files, "filler", count + 2)
  expect files.free_blocks() == 0

  files.write("note", "x")
  expect files.info("tile 0")?.state == :emptied and files.rebuild_work("tile 0") == count + 7
  expect files.free_blocks() == 0 and files.available_blocks() == count - 1  // The other tiles.
}

test "a write takes time for the files behind those that it drops, and not for each pair" {
  var collage = Collage.new(3 * many + 3)
  base = collage.add_base(each(Base.chain, Base.mosaic), many)
  has_own_draft = each(false, true)
  for n in 0..many {
    var inputs = copy base
    if has_own_draft { inputs = [collage.add_emptied("draft {n}", inputs)] }
    collage.add("tile {n}", inputs)
  }

  var files = collage.finish()
  dropped = each(1, many)
  write_blocks(edit files, "scan", files.free_blocks() + dropped)
  expect files.free_blocks() == 0 and files.available_blocks() == many - dropped
}

test "files with the same emptied inputs are weighed together, however their recipes list them" {
  var collage = Collage.new(4 * many), rng = random.new(1)
  thumbnails = collage.add_thumbnails(many)

  // Ten inputs have far more orders than there are files. They overlap, so their work isn't a sum.
  mosaics = List.filled_by(10, n => collage.add_emptied("mosaic {n}", thumbnails[n * many / 20..]))
  has_own_draft = each(false, true)
  for n in 0..many {
    var inputs = copy mosaics
    for _ in 0..rng.below(10) { inputs.push(mosaics[rng.below(mosaics.size)]) }
    inputs.push(collage.files.write("caption {n}", ""))
    rng.shuffle(edit inputs)
    if has_own_draft { inputs = [collage.add_emptied("draft {n}", inputs)] }
    collage.add("tile {n}", inputs)
  }

  var files = collage.finish()
  dropped = each(1, many)
  write_blocks(edit files, "scan", files.free_blocks() + dropped)
  expect files.free_blocks() == 0 and files.available_blocks() == many - dropped
  expect files.info("tile 0")?.state == :emptied
  expect files.rebuild_work("tile 0") == many + mosaics.size + Int(has_own_draft) + 1
}

test "a large write doesn't visit the mosaic again for each tile that has an emptied preview" {
  var collage = Collage.new(4 * many)
  inputs = collage.add_mosaic_and_watermark(many)
  for n, tile in collage.add_tiles(many, inputs) { collage.add_emptied("preview {n}", [tile]) }
  var files = collage.finish()

  write_blocks(edit files, "scan", files.available_blocks())
  expect files.available_blocks() == 0
}

test "whatever is made from the files that it drops, a write doesn't take time for each pair" {
  var collage = Collage.new(4 * many + 3)
  mosaics = collage.add_base(each(Base.mosaic, Base.two_mosaics), many)
  tiles = collage.add_tiles(many, mosaics)

  // There's an emptied sheet for each tile, or one for them all. Each of those has a stored icon,
  // which goes before the tiles or else after them.
  group_size = each(1, many)
  icon_work: u32 = each(1, 1_000_000)
  for n, group in tiles.chunks(group_size) {
    sheet = collage.add_emptied("sheet {n}", group)
    collage.add("icon {n}", [sheet], icon_work)
  }

  var files = collage.finish()
  write_blocks(edit files, "scan", files.available_blocks())
  expect files.available_blocks() == 0
}

test "one write drops all of a long chain, link by link" {
  var files = FileSystem.new(many + 1, 4), last = files.write("photo", "x")
  work: u32 = each(0, 1)
  for name in numbered("link", many) {
    last = files.derive(name, recipe("", [last], work), one_block)
  }

  write_blocks(edit files, "scan", many)
  expect files.available_blocks() == 0
}
