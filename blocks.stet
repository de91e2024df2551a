// The simulated disk: a fixed number of equal blocks, which knows nothing of files or recipes.
// Contents may share blocks, and a shared block is copied before it's written to.
part terms/blocks, proofs/blocks

import ./proofs/counting

pub type BlockSize = Size where it > 0

// Says where some bytes are on the disk. Whoever holds one has to give it back with `release`.
pub type Contents {
  pub readonly size: Size,
  pub readonly blocks: List<u32>,
  // What was written, which only claims can read. `Disk.has` says that the blocks really hold it.
  pub readonly written: ProofOnly<List<u8>>,
}
  claim @written.size == @size
  claim has_no_repeats(@blocks)

pub type Disk {
  pub readonly capacity: u32,
  pub readonly block_size: BlockSize,
  // This grows as blocks are first used, so an idle disk takes no memory.
  bytes: List<u8> = [],
  // For each block in `bytes`, the number of Contents that have it.
  holders: List<u32> = [],
  // The blocks in `bytes` that have no holder.
  vacant: List<u32> = [],
}
  claim @holders.size <= @capacity and @bytes.size == @holders.size * @block_size
  // A block is only handed out while nobody holds it, and every such block can be.
  claim every block in @vacant { block < @holders.size and @holders[block] == 0 }
  claim has_no_repeats(@vacant)
  claim @vacant.size == @holders.count(count => count == 0)
  claim every method {
    @capacity == old @capacity and @block_size == old @block_size
  }

pub fn Disk.new(capacity: u32, block_size: BlockSize) -> Disk {
  claim result.capacity == capacity and result.block_size == block_size
  claim every block: u32 { result.holders_of(block) == 0 }

  Disk { capacity, block_size }
}

pub fn Disk.free_blocks(self) -> Int { Int(@capacity) - @holders.size + @vacant.size }

pub fn Disk.blocks_for(self, size: Size) -> Size { size.ceil_div(@block_size) }

pub fn Disk.store(edit self, bytes: [u8]) -> Contents {
  require @blocks_for(bytes.size) <= @free_blocks()
  proved require bytes.size.ceil_div(@block_size) <= @free_blocks()
  claim result.written == bytes and @has(result)
  claim every block: u32 {
    (old self).holders_of(block) == 0 or @bytes_of(block) == (old self).bytes_of(block)
  }

  claim @free_blocks() == (old self).free_blocks() - result.blocks.size
  claim every block in result.blocks { (old self).holders_of(block) == 0 }
  claim every block: u32 {
    @holders_of(block) == (old self).holders_of(block) + Int(result.blocks.has(block))
  }

  var blocks = List<u32>()
  blocks.reserve_exact(@blocks_for(bytes.size))
  for piece in bytes.chunks(@block_size) {
    invariant blocks.size + _rest.remaining().size == @blocks_for(bytes.size)
    invariant @free_blocks() == (old self).free_blocks() - blocks.size
    invariant every block: u32 {
      @holders_of(block) == (old self).holders_of(block) + Int(blocks.has(block))
    }

    invariant identical(
      _rest,
      bytes[min(blocks.size * @block_size, bytes.size)..].chunks(@block_size),
    )

    // Each block so far holds its own piece of the bytes.
    invariant every i, block in blocks { @has_piece(block, bytes, i) }

    blocks.push(@store_block(piece))
  }

  Contents { size: bytes.size, blocks, written: proof_only(bytes) }
}

pub fn Disk.read(self, contents: Contents) -> List<u8> {
  proved require @has(contents)
  claim result == contents.written

  var bytes = List<u8>()
  bytes.reserve_exact(contents.size)
  for at, block in contents.blocks {
    invariant bytes == contents.written[..min(at * @block_size, contents.size)]

    start = @start_of(block)
    bytes.extend(@bytes[start..start + min(@block_size, contents.size - bytes.size)])
  }

  bytes
}

// Returns whether the contents have these bytes at an offset. It only reads the blocks that those
// would be in, and stops at the first that differs.
pub fn Disk.has_bytes_at(self, contents: Contents, offset: Size, bytes: [u8]) -> Bool {
  proved require @has(contents)
  claim result
    == (offset + bytes.size <= contents.size
      and contents.written[offset..offset + bytes.size] == bytes)

  if bytes.size > contents.size - offset { return false }
  var done = 0
  while done < bytes.size {
    // The bytes so far are the ones that were written there.
    invariant 0 <= done <= bytes.size and contents.written[offset..offset + done] == bytes[..done]

    index = (offset + done) / @block_size
    skipped = (offset + done) % @block_size
    piece = bytes[done..].first_items(@block_size - skipped)
    start = @start_of(contents.blocks[index]) + skipped
    if @bytes[start..start + piece.size] != piece { return false }
    done += piece.size
  }

  true
}

pub fn Disk.release(edit self, contents: Contents) {
  claim every block: u32 { @bytes_of(block) == (old self).bytes_of(block) }
  claim every block: u32 {
    @holders_of(block) == (old self).holders_of(block) - Int(contents.blocks.has(block))
  }

  claim @free_blocks()
    == (old self).free_blocks() + contents.blocks.count(block => (old self).holders_of(block) == 1)

  // Going backward leaves the blocks to be reused in their old order, which keeps runs together.
  for at, block in reverse contents.blocks {
    invariant every other: u32 {
      @holders_of(other) == (old self).holders_of(other) - Int(contents.blocks[at..].has(other))
    }

    invariant @free_blocks()
      == (old self).free_blocks()
        + contents.blocks[at..].count(done => (old self).holders_of(done) == 1)

    @holders[block] -= 1
    if @holders[block] == 0 { @vacant.push(block) }
  }
}

// Returns how many blocks would become free if all of these were released.
pub fn Disk.blocks_freed_by(self, released: [read Contents]) -> Int {
  proved require every contents in released { @has(contents) }
  claim result
    == @all_blocks().count(block => 0 < holders_among(released, block) == @holders_of(block))

  var lost_holders = Map<u32, Int>()
  for done, contents in released {
    invariant every block, lost in lost_holders { lost > 0 and @holders_of(block) > 0 }
    invariant every block: u32 {
      (lost_holders.get(block) else 0) == holders_among(released[..done], block)
    }

    for at, block in contents.blocks {
      invariant every other, lost in lost_holders { lost > 0 and @holders_of(other) > 0 }
      invariant every other: u32 {
        (lost_holders.get(other) else 0)
          == holders_among(released[..done], other) + Int(contents.blocks[..at].has(other))
      }

      lost_holders.increment(block)
    }
  }

  spec touched = lost_holders.entry_list().map(pair => pair.key)
  prove every block: u32 { touched.has(block) == lost_holders.has(block) }
  proof counting.count_of_subset(
    touched,
    @all_blocks(),
    block => holders_among(released, block) == @holders_of(block),
  )
  prove every pair in lost_holders.entry_list() { pair.value == holders_among(released, pair.key) }
  prove lost_holders.entry_list().count(pair => pair.value == @holders_of(pair.key))
    == touched.count(block => holders_among(released, block) == @holders_of(block))
  prove every block in @all_blocks() { touched.has(block) == (0 < holders_among(released, block)) }
  freed = lost_holders.count((block, lost) => lost == @holders[block])
  prove freed == lost_holders.entry_list().count(pair => pair.value == @holders_of(pair.key))
  freed
}

// Returns contents that read the same, and take no more blocks until one of the two is patched.
pub fn Disk.share(edit self, contents: Contents) -> Contents {
  proved require every block in contents.blocks { @holders_of(block) > 0 }
  claim every block: u32 { @bytes_of(block) == (old self).bytes_of(block) }
  claim result == contents and @free_blocks() == (old self).free_blocks()
  claim every block: u32 {
    @holders_of(block) == (old self).holders_of(block) + Int(contents.blocks.has(block))
  }

  for at, block in contents.blocks {
    invariant every other: u32 {
      @holders_of(other) == (old self).holders_of(other) + Int(contents.blocks[..at].has(other))
    }

    @holders[block] += 1
  }

  contents
}

// Returns how many free blocks it takes to write `size` bytes at `offset`. With `will_share`,
// that's for contents which are shared first.
pub fn Disk.blocks_to_patch(
  self,
  contents: Contents,
  offset: Size,
  size: Size,
  will_share: Bool,
) -> Size {
  require offset <= contents.size
  claim result == @blocks_to_write(contents, offset, size, will_share)

  if size == 0 { return 0 }
  end = @blocks_for(offset + size)
  touched = contents.blocks[offset / @block_size..min(end, contents.blocks.size)]
  copied = touched.count(block => will_share or @holders[block] > 1)

  // Each block past the old end counts.
  spec first = offset / @block_size
  prove range_list(first + touched.size, end)
      .count(index => @takes_a_block(contents, index, will_share))
    == end - first - touched.size
  copied + max(end - contents.blocks.size, 0)
}

// Writes bytes at an offset, growing the contents if they go past the end.
pub fn Disk.patch(edit self, edit contents: Contents, offset: Size, bytes: [u8]) {
  require offset <= contents.size
  require @blocks_to_patch(contents, offset, bytes.size, false) <= @free_blocks()
  proved require @blocks_to_write(contents, offset, bytes.size, false) <= @free_blocks()
  proved require @has(contents)
  claim @has(contents) and contents.written == patched(old contents.written, offset, bytes)

  // A block is only written to if nobody else holds it.
  claim every block: u32 {
    (old self).holders_of(block) == Int((old contents).blocks.has(block))
      or @bytes_of(block) == (old self).bytes_of(block)
  }

  claim @free_blocks()
    == (old self).free_blocks()
      - (old self).blocks_to_write(old contents, offset, bytes.size, false)
  claim every block in contents.blocks {
    (old contents).blocks.has(block) or (old self).holders_of(block) == 0
  }

  claim every block: u32 {
    @holders_of(block) - Int(contents.blocks.has(block))
      == (old self).holders_of(block) - Int((old contents).blocks.has(block))
  }

  spec before = contents.blocks
  spec was = contents.written
  spec after = patched(was, offset, bytes)
  spec first = offset / @block_size
  spec var next = first
  var done = 0
  while done < bytes.size {
    invariant 0 <= done <= bytes.size and contents.size == old contents.size
    invariant first <= next and contents.blocks.size == max(before.size, next)
    invariant if done == 0 { next == first } else { next == @blocks_for(offset + done) }
    invariant done == 0 or done == bytes.size or offset + done == next * @block_size
    invariant every i in next..before.size {
      contents.blocks[i] == before[i] and @holders_of(before[i]) == (old self).holders_of(before[i])
    }

    invariant (old self).free_blocks() - @free_blocks()
      == before[first..min(next, before.size)].count(block => (old self).holders_of(block) > 1)
        + max(next - before.size, 0)
    invariant has_no_repeats(contents.blocks)

    // The blocks before `next` hold the new bytes, and the rest still hold the old ones.
    invariant every i, block in contents.blocks {
      if i < next { @has_piece(block, after, i) } else { @has_piece(block, was, i) }
    }

    invariant every block in contents.blocks {
      @holders_of(block) > 0
        and ((old contents).blocks.has(block) or (old self).holders_of(block) == 0)
    }

    invariant every block: u32 {
      @holders_of(block) - Int(contents.blocks.has(block))
        == (old self).holders_of(block) - Int((old contents).blocks.has(block))
    }

    index = (offset + done) / @block_size
    skipped = (offset + done) % @block_size
    piece = bytes[done..].first_items(@block_size - skipped)
    prove index == next and next < @blocks_for(offset + bytes.size)
    spec end = min(@blocks_for(offset + bytes.size), before.size)
    prove before[first..min(next + 1, before.size)].count(block => (old self).holders_of(block) > 1)
      <= before[first..end].count(block => (old self).holders_of(block) > 1)
    prove (old self).blocks_to_patch(old contents, offset, bytes.size, false)
      == before[first..end].count(block => (old self).holders_of(block) > 1)
        + max(@blocks_for(offset + bytes.size) - before.size, 0)
    if index == contents.blocks.size {
      contents.blocks.push(@store_block(piece))
    } else {
      contents.blocks[index] = @unshare(contents.blocks[index])
      @write_in(contents.blocks[index], skipped, piece)
    }

    done += piece.size
    spec next += 1
  }

  contents.size = max(contents.size, offset + bytes.size)
  contents.written = proof_only(after)
}

// Trades one holder's claim on a block for a block with the same bytes and no other holder.
fn Disk.unshare(edit self, block: u32) -> u32 {
  proved require @holders_of(block) > 0
  proved require @holders_of(block) == 1 or @free_blocks() > 0
  claim @holders_of(result) == 1 and @bytes_of(result) == (old self).bytes_of(block)
  claim every other: u32 {
    other == result or @bytes_of(other) == (old self).bytes_of(other)
  }

  claim if (old self).holders_of(block) == 1 {
    result == block
  } else {
    (old self).holders_of(result) == 0
  }

  claim @free_blocks() == (old self).free_blocks() - Int(result != block)
  claim every other: u32 {
    @holders_of(other) == (old self).holders_of(other) + Int(other == result) - Int(other == block)
  }

  if @holders[block] == 1 { return block }
  @holders[block] -= 1
  own = @store_block([])
  @bytes.copy_items(@start_of(block), @start_of(own), @block_size)
  own
}

fn Disk.start_of(self, block: u32) -> Int { Int(block) * @block_size }

// Takes a free block, and puts `piece` at its start.
fn Disk.store_block(edit self, piece: [u8]) -> u32 {
  proved require @free_blocks() > 0
  proved require piece.size <= @block_size
  claim (old self).holders_of(result) == 0 and @bytes_of(result)[..piece.size] == piece
  claim every other: u32 {
    other == result or @bytes_of(other) == (old self).bytes_of(other)
  }

  claim @free_blocks() == (old self).free_blocks() - 1
  claim every block: u32 {
    @holders_of(block) == (old self).holders_of(block) + Int(block == result)
  }

  if @vacant.pop() is some(block) {
    @holders[block] = 1
    @write_in(block, 0, piece)
    return block
  }

  @bytes.extend(piece)
  @bytes.grow_by(@block_size - piece.size, 0)
  @holders.push(1)
  u32(@holders.size - 1)
}

fn Disk.write_in(edit self, block: u32, skipped: Size, piece: [u8]) {
  proved require @holders_of(block) > 0 and skipped + piece.size <= @block_size
  claim @holders == old @holders and @vacant == old @vacant
  claim @bytes_of(block) == patched((old self).bytes_of(block), skipped, piece)
  claim every other: u32 {
    other == block or @bytes_of(other) == (old self).bytes_of(other)
  }

  start = @start_of(block) + skipped
  @bytes[start..start + piece.size].copy_from(piece)
}
