// The terms that claims use for what's in blocks.stet. None of this is compiled.
part of blocks

pub spec fn Disk.holders_of(self, block: Int) -> Int {
  if 0 <= block < @holders.size { @holders[block] } else { 0 }
}

// A block that has never been used counts as zeros.
pub spec fn Disk.bytes_of(self, block: u32) -> [u8] {
  opaque

  claim result.size == @block_size

  if block >= @holders.size { return repeated_byte(0, @block_size) }
  @bytes[block * @block_size..block * @block_size + @block_size]
}

// The contents' blocks aren't free, and hold what was written, in order.
pub spec fn Disk.has(self, contents: Contents) -> Bool {
  contents.blocks.size == contents.size.ceil_div(@block_size)
    and every i, block in contents.blocks {
      @holders_of(block) > 0 and @has_piece(block, contents.written, i)
    }
}

spec fn Disk.has_piece(self, block: u32, whole: [u8], index: Int) -> Bool {
  is_piece(@bytes_of(block), whole, index * @block_size)
}

// A block's bytes are those of `whole` from `start` on, as far as it goes.
spec fn is_piece(bytes: [u8], whole: [u8], start: Int) -> Bool {
  opaque
  start >= 0 and every k in 0..min(bytes.size, whole.size - start) { bytes[k] == whole[start + k] }
}

// What a file reads as after `bytes` are written at an offset inside it, or at its end.
pub spec fn patched(before: [u8], offset: Int, bytes: [u8]) -> [u8] {
  require 0 <= offset <= before.size

  before[..offset] + bytes + before[min(offset + bytes.size, before.size)..]
}

// An edit takes a block for each one that it touches and that's shared, or past the end.
pub spec fn Disk.blocks_to_write(
  self,
  contents: Contents,
  offset: Int,
  size: Int,
  will_share: Bool,
) -> Int {
  if size == 0 { return 0 }
  range_list(offset / @block_size, (offset + size).ceil_div(@block_size))
    .count(index => @takes_a_block(contents, index, will_share))
}

spec fn Disk.takes_a_block(self, contents: Contents, index: Int, will_share: Bool) -> Bool {
  block = contents.blocks.get(index) else return true
  will_share or @holders_of(block) > 1
}

pub spec fn holders_among(several: [read Contents], block: u32) -> Int {
  several.count(contents => contents.blocks.has(block))
}

pub spec fn Disk.all_blocks(self) -> [u32] { blocks_below(@capacity) }

spec fn blocks_below(end: u32) -> [u32] {
  claim result.size == end and every i, block in result { block == i }
  claim every block: u32 { result.has(block) == (block < end) }

  if end == 0 { [] } else { blocks_below(end - 1) + [end - 1] }
}

spec fn has_no_repeats(blocks: [u32]) -> Bool {
  every j in 0..blocks.size {
    every i in 0..j { blocks[i] != blocks[j] }
  }
}
