// The simulated disk: a fixed number of equal blocks, which knows nothing of files or recipes.
// Contents may share blocks, and a shared block is copied before it's written to.

pub type BlockSize = Size where it > 0

// Says where some bytes are on the disk. Whoever holds one has to give it back with `release`.
pub type Contents { pub readonly size: Size, pub readonly blocks: List<u32> }
  claim has_no_repeats(@blocks)

pub type Disk {
  pub readonly capacity: u32,
  pub readonly block_size: BlockSize,
  // This grows as blocks are first used, so an idle disk takes no memory.
  bytes: List<u8> = [],
  // For each block in `bytes`, the number of Contents that have it.
  holders: List<u32> = [],
  // The blocks in `bytes` that have no holder.
  vacant: List<u32> = [],
}
  claim @holders.size <= @capacity
  // A block is only handed out while nobody holds it, and every such block can be.
  claim every block in @vacant { block < @holders.size and @holders[block] == 0 }
  claim has_no_repeats(@vacant)
  claim @vacant.size == @holders.count(count => count == 0)
  claim every method {
    @capacity == old @capacity and @block_size == old @block_size
  }

pub fn Disk.new(capacity: u32, block_size: BlockSize) -> Disk {
  claim result.capacity == capacity and result.block_size == block_size
  claim every block: u32 { result.holders_of(block) == 0 }

  Disk { capacity, block_size }
}

pub fn Disk.free_blocks(self) -> Int { Int(@capacity) - @holders.size + @vacant.size }

pub fn Disk.blocks_for(self, size: Size) -> Size { size.ceil_div(@block_size) }

pub fn Disk.store(edit self, bytes: [u8]) -> Contents {
  require @blocks_for(bytes.size) <= @free_blocks()
  claim result.size == bytes.size and @has_blocks_of(result)
  claim @free_blocks() == (old self).free_blocks() - result.blocks.size
  claim every block in result.blocks { (old self).holders_of(block) == 0 }
  claim every block: u32 {
    @holders_of(block) == (old self).holders_of(block) + Int(result.blocks.has(block))
  }

  var blocks = List<u32>()
  blocks.reserve_exact(@blocks_for(bytes.size))
  for piece in bytes.chunks(@block_size) {
    invariant @capacity == old @capacity and @block_size == old @block_size
    invariant blocks.size + _rest.remaining().size == @blocks_for(bytes.size)
    invariant @free_blocks() == (old self).free_blocks() - blocks.size
    invariant has_no_repeats(blocks)
    invariant every block in blocks { (old self).holders_of(block) == 0 }
    invariant every block: u32 {
      @holders_of(block) == (old self).holders_of(block) + Int(blocks.has(block))
    }

    blocks.push(@store_block(piece))
  }

  Contents { size: bytes.size, blocks }
}

pub fn Disk.read(self, contents: Contents) -> List<u8> {
  var bytes = List<u8>()
  bytes.reserve_exact(contents.size)
  for block in contents.blocks {
    start = @start_of(block)
    bytes.extend(@bytes[start..start + min(@block_size, contents.size - bytes.size)])
  }

  bytes
}

pub fn Disk.release(edit self, contents: Contents) {
  claim every block: u32 {
    @holders_of(block) == (old self).holders_of(block) - Int(contents.blocks.has(block))
  }

  claim @free_blocks()
    == (old self).free_blocks() + contents.blocks.count(block => (old self).holders_of(block) == 1)

  // Going backward leaves the blocks to be reused in their old order, which keeps runs together.
  for at, block in reverse contents.blocks {
    invariant every other: u32 {
      @holders_of(other) == (old self).holders_of(other) - Int(contents.blocks[at..].has(other))
    }

    invariant @free_blocks()
      == (old self).free_blocks()
        + contents.blocks[at..].count(done => (old self).holders_of(done) == 1)

    @holders[block] -= 1
    if @holders[block] == 0 { @vacant.push(block) }
  }
}

// Returns how many blocks would become free if all of these were released.
pub fn Disk.blocks_freed_by(self, released: [read Contents]) -> Int {
  var lost_holders = Map<u32, Int>()
  for contents in released {
    for block in contents.blocks { lost_holders.increment(block) }
  }

  lost_holders.count((block, lost) => lost == @holders[block])
}

// Returns contents that read the same, and take no more blocks until one of the two is patched.
pub fn Disk.share(edit self, contents: Contents) -> Contents {
  proved require every block in contents.blocks { @holders_of(block) > 0 }
  claim result == contents and @free_blocks() == (old self).free_blocks()
  claim every block: u32 {
    @holders_of(block) == (old self).holders_of(block) + Int(contents.blocks.has(block))
  }

  for at, block in contents.blocks {
    invariant every other: u32 {
      @holders_of(other) == (old self).holders_of(other) + Int(contents.blocks[..at].has(other))
    }

    @holders[block] += 1
  }

  contents
}

// Returns how many free blocks it takes to write `size` bytes at `offset`. With `will_share`,
// that's for contents which are shared first.
pub fn Disk.blocks_to_patch(
  self,
  contents: Contents,
  offset: Size,
  size: Size,
  will_share: Bool,
) -> Size {
  require offset <= contents.size

  if size == 0 { return 0 }
  end = @blocks_for(offset + size)
  touched = contents.blocks[offset / @block_size..min(end, contents.blocks.size)]
  copied = touched.count(block => will_share or @holders[block] > 1)
  copied + max(end - contents.blocks.size, 0)
}

// Writes bytes at an offset, growing the contents if they go past the end.
pub fn Disk.patch(edit self, edit contents: Contents, offset: Size, bytes: [u8]) {
  require offset <= contents.size
  require @blocks_to_patch(contents, offset, bytes.size, false) <= @free_blocks()
  proved require @has_blocks_of(contents)
  claim @has_blocks_of(contents) and contents.size == max(old contents.size, offset + bytes.size)
  claim @free_blocks()
    == (old self).free_blocks()
      - (old self).blocks_to_patch(old contents, offset, bytes.size, false)
  claim every block in contents.blocks {
    (old contents).blocks.has(block) or (old self).holders_of(block) == 0
  }

  claim every block: u32 {
    @holders_of(block) - Int(contents.blocks.has(block))
      == (old self).holders_of(block) - Int((old contents).blocks.has(block))
  }

  spec before = contents.blocks
  spec first = offset / @block_size
  spec var next = first
  var done = 0
  while done < bytes.size {
    invariant 0 <= done <= bytes.size and contents.size == old contents.size
    invariant first <= next and contents.blocks.size == max(before.size, next)
    invariant if done == 0 { next == first } else { next == @blocks_for(offset + done) }
    invariant done == 0 or done == bytes.size or offset + done == next * @block_size
    invariant every i in next..before.size {
      contents.blocks[i] == before[i] and @holders_of(before[i]) == (old self).holders_of(before[i])
    }

    invariant (old self).free_blocks() - @free_blocks()
      == before[first..min(next, before.size)].count(block => (old self).holders_of(block) > 1)
        + max(next - before.size, 0)
    invariant @capacity == old @capacity and @block_size == old @block_size
    invariant has_no_repeats(contents.blocks)
    invariant every block in contents.blocks {
      @holders_of(block) > 0
        and ((old contents).blocks.has(block) or (old self).holders_of(block) == 0)
    }

    invariant every block: u32 {
      @holders_of(block) - Int(contents.blocks.has(block))
        == (old self).holders_of(block) - Int((old contents).blocks.has(block))
    }

    index = (offset + done) / @block_size
    skipped = (offset + done) % @block_size
    piece = bytes[done..].first_items(@block_size - skipped)
    prove index == next and next < @blocks_for(offset + bytes.size)
    prove next + 1 == @blocks_for(offset + done + piece.size)
    spec end = min(@blocks_for(offset + bytes.size), before.size)
    prove before[first..min(next + 1, before.size)].count(block => (old self).holders_of(block) > 1)
      <= before[first..end].count(block => (old self).holders_of(block) > 1)
    prove (old self).blocks_to_patch(old contents, offset, bytes.size, false)
      == before[first..end].count(block => (old self).holders_of(block) > 1)
        + max(@blocks_for(offset + bytes.size) - before.size, 0)
    if index == contents.blocks.size {
      contents.blocks.push(@store_block(piece))
    } else {
      contents.blocks[index] = @unshare(contents.blocks[index])
      start = @start_of(contents.blocks[index]) + skipped
      @bytes[start..start + piece.size].copy_from(piece)
    }

    done += piece.size
    spec next += 1
  }

  contents.size = max(contents.size, offset + bytes.size)
}

// Trades one holder's claim on a block for a block with the same bytes and no other holder.
fn Disk.unshare(edit self, block: u32) -> u32 {
  proved require @holders_of(block) > 0
  proved require @holders_of(block) == 1 or @free_blocks() > 0
  claim @holders_of(result) == 1
  claim if (old self).holders_of(block) == 1 {
    result == block
  } else {
    (old self).holders_of(result) == 0
  }

  claim @free_blocks() == (old self).free_blocks() - Int(result != block)
  claim every other: u32 {
    @holders_of(other) == (old self).holders_of(other) + Int(other == result) - Int(other == block)
  }

  if @holders[block] == 1 { return block }
  @holders[block] -= 1
  own = @store_block([])
  @bytes.copy_items(@start_of(block), @start_of(own), @block_size)
  own
}

fn Disk.start_of(self, block: u32) -> Int { Int(block) * @block_size }

// Takes a free block, and puts `piece` at its start.
fn Disk.store_block(edit self, piece: [u8]) -> u32 {
  proved require @free_blocks() > 0
  claim (old self).holders_of(result) == 0
  claim @free_blocks() == (old self).free_blocks() - 1
  claim every block: u32 {
    @holders_of(block) == (old self).holders_of(block) + Int(block == result)
  }

  if @vacant.pop() is some(block) {
    @holders[block] = 1
    start = @start_of(block)
    @bytes[start..start + piece.size].copy_from(piece)
    return block
  }

  @bytes.extend(piece)
  @bytes.grow_by(@block_size - piece.size, 0)
  @holders.push(1)
  u32(@holders.size - 1)
}

// The rest is only for claims, and is never compiled.

pub spec fn Disk.holders_of(self, block: Int) -> Int {
  if 0 <= block < @holders.size { @holders[block] } else { 0 }
}

// The contents have as many blocks as their size takes, and none of those is free.
pub spec fn Disk.has_blocks_of(self, contents: Contents) -> Bool {
  contents.blocks.size == contents.size.ceil_div(@block_size)
    and every block in contents.blocks { @holders_of(block) > 0 }
}

spec fn has_no_repeats(blocks: [u32]) -> Bool {
  every j in 0..blocks.size {
    every i in 0..j { blocks[i] != blocks[j] }
  }
}
