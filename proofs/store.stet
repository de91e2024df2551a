// Lemmas about the store.
part of store

pub proof fn Store.available_is_all_but_originals(self) {
  claim @available_blocks() == @room_without(none)

  all = @disk.all_blocks()
  ids = @queue.ids()
  @versions.counts_each_holder()
  @versions.all_are_needed()
  @disk.counts_free_blocks()
  prove every id in ids { @versions.droppable_blocks(id) > 0 }
  @versions.derived_blocks_add_up(ids, all)
  prove @queue.blocks == ids.sum(id => @versions.droppable_blocks(id))
  prove every block in all {
    Int(not @versions.must_keep(block, none))
      == Int(@disk.holders_of(block) == 0) + Int(@versions.any_holds(ids, block))
  }
}

proof fn Store.unpinning_only_adds_room(self, unpinned: VersionId?) {
  claim @room_without(unpinned) >= @room_without(none)

  @versions.all_are_needed()
  prove every block in @disk.all_blocks() {
    if @versions.must_keep(block, unpinned) { @versions.must_keep(block, none) }
  }
}

// The originals that a release frees are all of a block's holders just when it no longer has to be
// kept.
proof fn Store.is_freed_with(self, unpinned: VersionId, ids: [VersionId], block: u32) {
  require ids.all_distinct(id => id)
  require every id: VersionId {
    ids.has(id)
      == (@versions.get(id) is some(:original(_)) and not @versions.is_needed(id, unpinned))
  }

  claim Int(0 < ids.count(id => @versions.holds(id, block)) == @disk.holders_of(block))
    == Int(not @versions.must_keep(block, unpinned)) - Int(not @versions.must_keep(block, none))

  @versions.all_are_needed()
  @versions.counts_holders_among(ids, block)
  count_range(ids, id => @versions.holds(id, block))
}

proof fn Store.has_room_after_release(self, before: Store, unpinned: VersionId) {
  require @disk.capacity == before.disk.capacity
  require every id: VersionId {
    not @versions.has(id) or @versions.get(id) == before.versions.get(id)
  }

  require every id: VersionId {
    @versions.is_pinned(id) == (id != unpinned and before.versions.is_pinned(id))
  }

  claim @available_blocks() >= before.room_without(unpinned)

  @available_is_all_but_originals()
  prove every id: VersionId {
    if @versions.has(id) { before.versions.is_needed(id, unpinned) }
  } by {
    @versions.was_needed(before.versions, unpinned, id)
  }

  prove every block in @disk.all_blocks() {
    if @versions.must_keep(block, none) { before.versions.must_keep(block, unpinned) }
  }
}

// What's stored stays intact if no block that it has is freed or written to.
proof fn stays_intact(
  versions: Versions,
  disk: Disk,
  versions_before: Versions,
  disk_before: Disk,
) {
  require versions_before.is_intact_on(disk_before), disk.block_size == disk_before.block_size
  require every id: VersionId {
    not versions.has(id) or versions.get(id) == versions_before.get(id)
  }

  require every block: u32 {
    versions.holders_of(block) == 0
      or (disk.holders_of(block) > 0 and disk.bytes_of(block) == disk_before.bytes_of(block))
  }

  claim versions.is_intact_on(disk)

  versions.counts_each_holder()
}

// Making room can't make an edit any dearer.
proof fn Store.edit_costs_no_more(self, before: Store, id: VersionId, offset: Size, size: Size) {
  require @versions.only_empties_or_fills(before.versions),
    @disk.block_size == before.disk.block_size
  require every block: u32 { @disk.holders_of(block) <= before.disk.holders_of(block) }
  claim if before.edit_cost(id, offset, size) is some(was) {
    @edit_cost(id, offset, size) is some(cost) and cost <= was
  }
}
