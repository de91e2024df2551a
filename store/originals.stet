// Saves and edits originals.
part of store

// Returns whether a version is an original with just these bytes.
pub fn Store.is_original_with(self, id: VersionId, bytes: [u8]) -> Bool {
  claim result == (@versions.get(id) is some(:original(saved)) and saved.written == bytes)

  @versions.at(id) is :original(contents)
    and contents.size == bytes.size
    and @disk.has_bytes_at(contents, 0, bytes)
}

// Returns whether a version is an original that has these bytes at an offset.
pub fn Store.is_original_with_part(self, id: VersionId, offset: Size, bytes: [u8]) -> Bool {
  claim result
    == (@versions.get(id) is some(:original(saved))
      and offset <= saved.size
      and blocks.patched(saved.written, offset, bytes) == saved.written)

  @versions.at(id) is :original(contents) and @disk.has_bytes_at(contents, offset, bytes)
}

// Adds an original, and releases the version that it replaces, if there is one.
pub fn Store.add_original(edit self, bytes: [u8], replaced: VersionId?) -> VersionId {
  proved require if replaced is some(old_id) { @versions.pinned_record(old_id) is not none }
  claim if succeeds {
    @versions.pinned_record(result) is some(:original(saved)) and saved.written == bytes
  }

  claim if succeeds { @versions.replaces(old @versions, replaced, result) }
  claim if fails { identical(self, old self) }
  claim fails == (bytes.size.ceil_div(old @disk.block_size) > (old self).room_without(replaced))
  claim before Store.drop_contents(store, _) {
    store.disk.free_blocks() < bytes.size.ceil_div(store.disk.block_size)
  }

  proof @available_is_all_but_originals()
  proof @unpinning_only_adds_room(replaced)
  needed = @disk.blocks_for(bytes.size)
  if needed > @available_blocks() {
    regained = replaced.map(id => @original_blocks_freed_with(id)) else 0
    check_room(needed, @available_blocks() + regained)
  }

  prove needed <= @room_without(replaced)
  if replaced is some(id) {
    @release(id)
    proof @has_room_after_release(old self, id)
  }

  @make_room(needed)
  spec earlier = @versions
  added = @versions.add(:original(@disk.store(bytes)))
  proof @queue.stays_low(@versions, @queue, earlier)
  added
}

// Derived versions are left out, since their blocks already count as available.
fn Store.original_blocks_freed_with(self, id: VersionId) -> Int {
  claim result == @room_without(id) - @room_without(none)

  var originals = List<read Contents>()
  spec var ids: [VersionId] = []
  released = @versions.released_with(id)
  for at, gone in released {
    invariant ids.all_distinct(each => each)
    invariant every other: VersionId {
      ids.has(other) == (released[..at].has(other) and @versions.get(other) is some(:original(_)))
    }

    invariant every contents in originals { @disk.has(contents) }
    invariant every block: u32 {
      holders_among(originals, block) == ids.count(each => @versions.holds(each, block))
    }

    if @versions.at(gone) is :original(contents) {
      originals.push(contents)
      spec ids = ids + [gone]
    }
  }

  prove every block in @disk.all_blocks() {
    Int(0 < holders_among(originals, block) == @disk.holders_of(block))
      == Int(not @versions.must_keep(block, id)) - Int(not @versions.must_keep(block, none))
  } by {
    @is_freed_with(id, ids, block)
  }

  @disk.blocks_freed_by(originals)
}

// Adds an original that's an edited copy of another, in place of that one. The two share the blocks
// that the edit doesn't touch.
pub fn Store.add_edited(edit self, id: VersionId, offset: Size, bytes: [u8]) -> VersionId {
  proved require @versions.pinned_record(id) is not none
  claim if succeeds {
    @versions.is_edit_of(result, old @versions, id, offset, bytes)
  }

  claim if succeeds { @versions.replaces(old @versions, id, result) }
  claim fails == not (old self).can_edit(id, offset, bytes.size)
  claim if fails { identical(self, old self) }
  claim before Store.drop_contents(now, _) {
    (old self).edit_lacks_room(now, id, offset, bytes.size)
  }

  :original(before) = @versions.at(id) else panic("only an original is edited")
  if offset > before.size { fail Error.past_end(before.size) }
  is_needed = not @versions.dependents(id).is_empty()
  proof @available_is_all_but_originals()
  @make_room(@disk.blocks_to_patch(before, offset, bytes.size, will_share: is_needed))
  proof @edit_costs_no_more(old self, id, offset, bytes.size)
  @replace_with_edited(id, offset, bytes)
}

fn Store.replace_with_edited(edit self, id: VersionId, offset: Size, bytes: [u8]) -> VersionId {
  proved require @versions.is_pinned(id)
    and @edit_cost(id, offset, bytes.size) is some(cost)
    and cost <= @disk.free_blocks()
  claim @versions.is_edit_of(result, old @versions, id, offset, bytes)
  claim @versions.replaces(old @versions, id, result)

  var contents = hand_over(edit @versions, edit @disk, id)
  proof stays_intact(@versions, @disk, old @versions, old @disk)
  spec (released, unpatched) = (@versions, @disk)
  @disk.patch(edit contents, offset, bytes)
  proof @versions.counts_each_holder()
  proof stays_intact(@versions, @disk, released, unpatched)
  added = @versions.add(:original(contents))
  proof @queue.stays_low(@versions, @queue, old @versions)
  added
}

// Releases an original, and returns its contents for a new version to hold. If no recipe needs the
// old version, it goes. Otherwise the two share the blocks.
fn hand_over(edit versions: Versions, edit disk: Disk, id: VersionId) -> Contents {
  spec stays = (old versions).is_input(id)

  proved require versions.has_no_leftovers()
  proved require versions.get(id) is some(:original(contents)) and disk.has(contents)
  claim (old versions).get(id) == :original(result)
  claim versions.has_no_leftovers() and versions.keeps_records(old versions)
  claim every other: VersionId {
    versions.get(other)
        == (if other == id and not stays { none } else { (old versions).get(other) })
      and versions.is_pinned(other) == (other != id and (old versions).is_pinned(other))
  }

  claim disk.capacity == old disk.capacity and disk.block_size == old disk.block_size
  claim disk.free_blocks() == (old disk).free_blocks()
  claim every block: u32 {
    disk.bytes_of(block) == (old disk).bytes_of(block)
      and disk.holders_of(block)
        == (old disk).holders_of(block) + Int(stays and result.blocks.has(block))
      and versions.holders_of(block)
        == (old versions).holders_of(block) - Int(not stays and result.blocks.has(block))
  }

  match take versions.release(id).pop() {
    some((_, :original(unneeded))) => unneeded
    else => disk.share(versions.at(id).contents() else panic("an original has contents"))
  }
}
