// Builds the shape that's hardest to weigh: many stored tiles, behind which many files are emptied.
import remake { FileSystem, VersionId }
import ./helpers { numbered, one_block, recipe }

// A disk that's being built. It starts with a photo, and each file takes one block of four bytes.
// Each command is its file's name.
pub data Collage { files: FileSystem, photo: VersionId, to_empty: List<Text> = [] }

pub fn Collage.new(capacity: Int) -> Collage {
  var files = FileSystem.new(u32(capacity), 4)
  photo = files.write("photo", "AAAA")
  Collage { files, photo }
}

// Adds a file that stays stored.
pub fn Collage.add(
  edit self,
  name: Str,
  take inputs: List<VersionId>,
  work: u32 = 1,
) -> ignorable VersionId {
  @files.derive(name, recipe(name, inputs, work), one_block)
}

// Adds a file that `finish` will empty.
pub fn Collage.add_emptied(
  edit self,
  name: Str,
  take inputs: List<VersionId>,
) -> ignorable VersionId {
  @to_empty.push(name)
  @add(name, inputs)
}

pub fn Collage.add_thumbnails(edit self, count: Size) -> List<VersionId> {
  numbered("thumbnail", count).map(name => @add_emptied(name, [@photo]))
}

// What the tiles are made from: the end of a chain, or mosaics that share their thumbnails.
pub type Base = chain | mosaic | two_mosaics

// Adds a base with that many links or thumbnails, and returns the inputs for a tile.
pub fn Collage.add_base(edit self, base: Base, count: Size) -> List<VersionId> {
  if base == :chain {
    var last = @photo
    for name in numbered("link", count) { last = @add_emptied(name, [last]) }
    return [last]
  }

  thumbnails = @add_thumbnails(count)
  numbered("mosaic", if base == :mosaic { 1 } else { 2 })
    .map(name => @add_emptied(name, thumbnails))
}

// Returns a mosaic and a watermark, in that order.
pub fn Collage.add_mosaic_and_watermark(edit self, count: Size) -> List<VersionId> {
  mosaic = @add_base(:mosaic, count)
  mosaic + [@add_emptied("watermark", [@photo])]
}

pub fn Collage.add_tiles(
  edit self,
  count: Size,
  inputs: [VersionId],
  work: u32 = 1,
) -> ignorable List<VersionId> {
  numbered("tile", count).map(name => @add(name, inputs, work))
}

pub fn Collage.finish(take self) -> FileSystem {
  for name in @to_empty { @files.drop_contents(name) }
  take @files
}

// Returns a disk with that many thumbnails and tiles, and two blocks to spare.
pub fn watermarked_tiles(count: Size) -> FileSystem {
  var collage = Collage.new(2 * count + 5)
  inputs = collage.add_mosaic_and_watermark(count)
  collage.add_tiles(count, inputs, work: 5)
  collage.finish()
}
