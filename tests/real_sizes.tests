// The other tests use tiny blocks and tiny disks. These pass the sizes that such tests can't reach.
import random
import remake { FileSystem }
import ./helpers { join, recipe }

// Returns bytes with no pattern, so that one from the wrong place shows.
fn noise(size: Size, seed: u64) -> List<u8> {
  var rng = random.new(seed)
  List.filled_by(size, _ => u8(rng.below(256)))
}

test "a block is 4,096 bytes unless another size is given" {
  (size, blocks) = each((1, 1), (4096, 1), (4097, 2), (8192, 2), (8193, 3))
  var files = FileSystem.new(3)
  files.write("photo", noise(size, 1))
  expect files.free_blocks() == 3 - blocks
}

test "an edit of a shared block of a real size keeps the rest of that block" {
  block_size = each(4096, 70_000)
  before = noise(2 * block_size + 700, 1)
  offset = each(0, block_size - 1, 2 * block_size + 699)
  var files = FileSystem.new(10, block_size)
  files.derive("copy", recipe("", [files.write("photo", before)]), join)
  files.drop_contents("copy")

  files.write_at("photo", offset, "XY")
  after = concat([before[..offset], "XY", before[min(offset + 2, before.size)..]])
  expect files.open("photo", join) == after
  expect files.open("copy", join) == before
}

test "a disk of more than 65,536 blocks keeps them all apart" {
  var files = FileSystem.new(140_000, 2)
  first = noise(2 * 66_000, 1)
  second = noise(2 * 70_000, 2)
  files.write("first", first)
  files.write("second", second)
  expect files.open("first", join) == first and files.open("second", join) == second

  files.write("second", first)  // This reuses blocks.
  expect files.open("first", join) == first and files.open("second", join) == first
}

test "a block that 300 old versions share stays until the last of them goes" {
  var files = FileSystem.new(1000, 4)
  files.write("photo", "keep----")
  for n in 0..300 {
    files.derive("{n}", recipe("", [files.write_at("photo", 4, n.zero_pad(4))]), join)
    files.drop_contents("{n}")
  }

  files.remove("photo")
  for n in 0..300 {
    expect files.available_blocks() == 1000 - 1 - (300 - n)

    // This overwrites every block that's thought to be free.
    files.write("filler", List.filled(4 * files.available_blocks(), u8(0)))
    files.remove("filler")
    expect files.open("{n}", join) == "keep{n.zero_pad(4)}".bytes
    files.remove("{n}")
  }

  expect files.free_blocks() == 1000
}
