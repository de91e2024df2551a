// The simulated disk: a fixed number of equal blocks, which knows nothing of files or recipes.
// Contents may share blocks, and a shared block is copied before it's written to.

pub type BlockSize = Size where it > 0

// Says where some bytes are on the disk. Whoever holds one has to give it back with `release`.
pub type Contents { pub readonly size: Size, pub readonly blocks: List<u32> }

pub type Disk {
  pub readonly capacity: u32,
  pub readonly block_size: BlockSize,
  // This grows as blocks are first used, so an idle disk takes no memory.
  bytes: List<u8> = [],
  // For each block in `bytes`, the number of Contents that have it.
  holders: List<u32> = [],
  // The blocks in `bytes` that have no holder.
  vacant: List<u32> = [],
}

pub fn Disk.new(capacity: u32, block_size: BlockSize) -> Disk { Disk { capacity, block_size } }

pub fn Disk.free_blocks(self) -> Int { Int(@capacity) - @holders.size + @vacant.size }

pub fn Disk.blocks_for(self, size: Size) -> Size { size.ceil_div(@block_size) }

pub fn Disk.store(edit self, bytes: [u8]) -> Contents {
  require @blocks_for(bytes.size) <= @free_blocks()

  var blocks = List<u32>()
  blocks.reserve_exact(@blocks_for(bytes.size))
  for piece in bytes.chunks(@block_size) { blocks.push(@store_block(piece)) }
  Contents { size: bytes.size, blocks }
}

pub fn Disk.read(self, contents: Contents) -> List<u8> {
  var bytes = List<u8>()
  bytes.reserve_exact(contents.size)
  for block in contents.blocks {
    start = @start_of(block)
    bytes.extend(@bytes[start..start + min(@block_size, contents.size - bytes.size)])
  }

  bytes
}

pub fn Disk.release(edit self, contents: Contents) {
  // Going backward leaves the blocks to be reused in their old order, which keeps runs together.
  for block in reverse contents.blocks {
    @holders[block] -= 1
    if @holders[block] == 0 { @vacant.push(block) }
  }
}

// Returns how many blocks would become free if all of these were released.
pub fn Disk.blocks_freed_by(self, released: [read Contents]) -> Int {
  var lost_holders = Map<u32, Int>()
  for contents in released {
    for block in contents.blocks { lost_holders.increment(block) }
  }

  lost_holders.count((block, lost) => lost == @holders[block])
}

// Returns contents that read the same, and take no more blocks until one of the two is patched.
pub fn Disk.share(edit self, contents: Contents) -> Contents {
  for block in contents.blocks { @holders[block] += 1 }
  contents
}

// Returns how many free blocks it takes to write `size` bytes at `offset`. With `will_share`,
// that's for contents which are shared first.
pub fn Disk.blocks_to_patch(
  self,
  contents: Contents,
  offset: Size,
  size: Size,
  will_share: Bool,
) -> Size {
  require offset <= contents.size

  if size == 0 { return 0 }
  end = @blocks_for(offset + size)
  touched = contents.blocks[offset / @block_size..min(end, contents.blocks.size)]
  copied = touched.count(block => will_share or @holders[block] > 1)
  copied + max(end - contents.blocks.size, 0)
}

// Writes bytes at an offset, growing the contents if they go past the end.
pub fn Disk.patch(edit self, edit contents: Contents, offset: Size, bytes: [u8]) {
  require offset <= contents.size
  require @blocks_to_patch(contents, offset, bytes.size, false) <= @free_blocks()

  var done = 0
  while done < bytes.size {
    index = (offset + done) / @block_size
    skipped = (offset + done) % @block_size
    piece = bytes[done..].first_items(@block_size - skipped)
    if index == contents.blocks.size {
      contents.blocks.push(@store_block(piece))
    } else {
      contents.blocks[index] = @unshare(contents.blocks[index])
      start = @start_of(contents.blocks[index]) + skipped
      @bytes[start..start + piece.size].copy_from(piece)
    }

    done += piece.size
  }

  contents.size = max(contents.size, offset + bytes.size)
}

// Trades one holder's claim on a block for a block with the same bytes and no other holder.
fn Disk.unshare(edit self, block: u32) -> u32 {
  if @holders[block] == 1 { return block }
  @holders[block] -= 1
  own = @store_block([])
  @bytes.copy_items(@start_of(block), @start_of(own), @block_size)
  own
}

fn Disk.start_of(self, block: u32) -> Int { Int(block) * @block_size }

// Takes a free block, and puts `piece` at its start.
fn Disk.store_block(edit self, piece: [u8]) -> u32 {
  if @vacant.pop() is some(block) {
    start = @start_of(block)
    @bytes[start..start + piece.size].copy_from(piece)
    @holders[block] = 1
    return block
  }

  @bytes.extend(piece)
  @bytes.grow_by(@block_size - piece.size, 0)
  @holders.push(1)
  u32(@holders.size - 1)
}
