// Lemmas about the disk.
part of blocks

pub proof fn Disk.counts_free_blocks(self) {
  claim @free_blocks() == @all_blocks().count(block => @holders_of(block) == 0)
  claim every block: u32 { @holders_of(block) == 0 or @all_blocks().has(block) }

  prove every n in 0..=@holders.size {
    @all_blocks()[..n].count(block => @holders_of(block) == 0)
      == @holders[..n].count(count => count == 0)
  }

  prove @all_blocks()[@holders.size..].count(block => @holders_of(block) == 0)
    == @capacity - @holders.size
}
