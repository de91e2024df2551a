// Lemmas about the disk.
part of blocks

pub proof fn Disk.counts_free_blocks(self) {
  claim @free_blocks() == @all_blocks().count(block => @holders_of(block) == 0)
  claim every block: u32 { @holders_of(block) == 0 or @all_blocks().has(block) }

  prove every n in 0..=@holders.size {
    @all_blocks()[..n].count(block => @holders_of(block) == 0)
      == @holders[..n].count(count => count == 0)
  }

  prove @all_blocks()[@holders.size..].count(block => @holders_of(block) == 0)
    == @capacity - @holders.size
}

pub proof fn Disk.sharing_first_costs_the_same(
  self,
  before: Disk,
  contents: Contents,
  offset: Size,
  size: Size,
  is_shared: Bool,
) {
  require before.has(contents), @block_size == before.block_size
  require every block: u32 {
    @holders_of(block) == before.holders_of(block) + Int(is_shared and contents.blocks.has(block))
  }

  claim @blocks_to_write(contents, offset, size, false)
    == before.blocks_to_write(contents, offset, size, is_shared)
}
