// Choosing what to drop mustn't take time for every pair of files. These tests are large enough
// that code which did would reach a test's limit.
import remake { FileSystem }
import ./helpers { recipe }

const many = 40_000

fn one_byte(_command: Str, _inputs: [List<u8>]) -> List<u8> { [0] }

test "a small write doesn't visit all of a mosaic's thumbnails for each of its tiles" {
  var files = FileSystem.new(2 * many + 1, 1)
  thumbnails = List.filled_by(many, n => files.derive("thumbnail {n}", recipe("", []), one_byte))
  mosaic = files.derive("mosaic", recipe("", thumbnails), one_byte)
  for n in 0..many {
    files.derive("tile {n}", recipe("", [mosaic], work: 5), one_byte)
  }

  files.drop_contents("mosaic")
  for n in 0..many { files.drop_contents("thumbnail {n}") }

  files.write("scan", List.filled(files.free_blocks() + 1, u8(0)))
  expect files.info("tile 0")?.state == :emptied and files.info("tile 1")?.state == :stored
}
