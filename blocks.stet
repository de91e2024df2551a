// The simulated disk: a fixed number of equal blocks, which knows nothing of files or recipes.

pub type BlockSize = Size where it > 0

// Says where some bytes are on the disk. Whoever holds one has to give it back with `release`.
pub type Contents { pub readonly size: Size, pub readonly blocks: List<u32> }

pub type Disk {
  pub readonly capacity: u32,
  pub readonly block_size: BlockSize,
  // This grows as blocks are first used, so an idle disk takes no memory.
  bytes: List<u8> = [],
  // For each block in `bytes`, the number of Contents that have it.
  holders: List<u32> = [],
  // The blocks in `bytes` that have no holder.
  vacant: List<u32> = [],
}

pub fn Disk.new(capacity: u32, block_size: BlockSize) -> Disk { Disk { capacity, block_size } }

pub fn Disk.free_blocks(self) -> Int { Int(@capacity) - @holders.size + @vacant.size }

pub fn Disk.blocks_for(self, size: Size) -> Size { size.ceil_div(@block_size) }

pub fn Disk.store(edit self, bytes: [u8]) -> Contents {
  require @blocks_for(bytes.size) <= @free_blocks()

  var blocks = List<u32>()
  blocks.reserve_exact(@blocks_for(bytes.size))
  for piece in bytes.chunks(@block_size) { blocks.push(@store_block(piece)) }
  Contents { size: bytes.size, blocks }
}

pub fn Disk.read(self, contents: Contents) -> List<u8> {
  var bytes = List<u8>()
  bytes.reserve_exact(contents.size)
  for block in contents.blocks {
    start = @start_of(block)
    bytes.extend(@bytes[start..start + min(@block_size, contents.size - bytes.size)])
  }

  bytes
}

pub fn Disk.release(edit self, contents: Contents) {
  // Going backward leaves the blocks to be reused in their old order, which keeps runs together.
  for block in reverse contents.blocks {
    @holders[block] -= 1
    if @holders[block] == 0 { @vacant.push(block) }
  }
}

fn Disk.start_of(self, block: u32) -> Int { Int(block) * @block_size }

// Takes a free block, and puts `piece` at its start.
fn Disk.store_block(edit self, piece: [u8]) -> u32 {
  if @vacant.pop() is some(block) {
    start = @start_of(block)
    @bytes[start..start + piece.size].copy_from(piece)
    @holders[block] = 1
    return block
  }

  @bytes.extend(piece)
  @bytes.grow_by(@block_size - piece.size, 0)
  @holders.push(1)
  u32(@holders.size - 1)
}
