// Lemmas about the store.
part of store

pub proof fn Store.available_is_all_but_originals(self) {
  claim @available_blocks() == @room_without(none)

  all = @disk.all_blocks()
  ids = @queue.ids()
  @versions.counts_each_holder()
  @versions.all_are_needed()
  @disk.counts_free_blocks()
  prove every id in ids { @versions.droppable_blocks(id) > 0 }
  @versions.derived_blocks_add_up(ids, all)
  prove @queue.blocks == ids.sum(id => @versions.droppable_blocks(id))
  prove every block in all {
    Int(not @versions.must_keep(block, none))
      == Int(@disk.holders_of(block) == 0) + Int(@versions.any_holds(ids, block))
  }
}
