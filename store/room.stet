// Drops derived versions' contents to make room, and puts them back on the disk.
part of store

// Returns how many blocks would be free if everything that can be remade were dropped.
pub fn Store.available_blocks(self) -> Int { @disk.free_blocks() + @queue.blocks }

// Drops contents until `needed` blocks are free. If that's impossible, it fails and drops nothing.
pub fn Store.make_room(edit self, needed: Size) {
  claim @versions.only_empties_or_fills(old @versions)
  claim fails == (needed > (old self).available_blocks())
  claim if succeeds { @disk.free_blocks() >= needed } else { identical(self, old self) }
  claim @versions.only_empties(old @versions)
  claim every block: u32 { @disk.holders_of(block) <= (old @disk).holders_of(block) }
  claim before Store.drop_contents(store, _) { store.disk.free_blocks() < needed }

  check_room(needed, @available_blocks())
  var cache = WorkCache.new()
  while @disk.free_blocks() < needed {
    invariant cache.is_right_for(@versions) and @available_blocks() >= needed
    invariant @versions.only_empties_or_fills(old @versions)
      and @versions.only_empties(old @versions)
    invariant every block: u32 { @disk.holders_of(block) <= (old @disk).holders_of(block) }

    id = @queue.best(@versions, edit cache) else panic("there's enough to drop")
    @drop_chosen(id, edit cache)
  }
}

// Makes room as `make_room` does, in a call that has recipes to run. If it drops one of their
// inputs, `pending` holds that from then on.
fn Store.make_room_between_runs(
  edit self,
  needed: Size,
  edit pending: PendingRuns,
  edit cache: WorkCache,
) {
  proved require needed <= @disk.free_blocks() + @queue.blocks and cache.is_right_for(@versions)
  claim cache.is_right_for(@versions)
  claim pending.follows_drops(@versions, old pending, old @versions)
  claim @versions.only_empties_or_fills(old @versions) and @versions.only_empties(old @versions)
  claim @disk.free_blocks() >= needed and @available_blocks() == (old self).available_blocks()
  claim before Store.drop_contents(store, _) {
    store.disk.free_blocks() < needed <= store.disk.free_blocks() + store.queue.blocks
  }

  while @disk.free_blocks() < needed {
    invariant cache.is_right_for(@versions)
    invariant pending.follows_drops(@versions, old pending, old @versions)
    invariant @versions.only_empties_or_fills(old @versions)
      and @versions.only_empties(old @versions)

    id = @queue.best(@versions, edit cache) else panic("there's enough to drop")
    if pending.needs(id) and @versions.at(id).contents() is some(contents) {
      pending.hold(id, @disk.read(contents))
    }

    @drop_chosen(id, edit cache)
  }
}

// Drops the version that the queue chose, and keeps the cache right for the next choice.
fn Store.drop_chosen(edit self, id: VersionId, edit cache: WorkCache) {
  proved require cache.is_right_for(@versions) and @versions.is_first_to_drop(id)
  claim cache.is_right_for(@versions) and @has_dropped_just(old self, id)

  cache.forget(@versions, id)
  @drop_contents(id)
  proof cache.stays_right(@versions, old @versions, id)
}

// Frees a derived version's blocks, if it has any.
pub fn Store.drop_contents(edit self, id: VersionId) {
  claim @has_dropped_just(old self, id)

  proof @versions.counts_each_holder()
  @queue.remove(id)
  if @versions.swap_contents(id, none) is some(contents) { @disk.release(contents) }
  proof @queue.stays_low(@versions, old @queue, old @versions)
}

// Puts an emptied version's contents on the disk, dropping others for it if that would make room.
fn Store.keep_if_possible(
  edit self,
  id: VersionId,
  bytes: [u8],
  edit pending: PendingRuns,
  edit cache: WorkCache,
) {
  proved require @versions.dropped_fingerprint(id) is some(recorded) and recorded.matches(bytes)
  proved require cache.is_right_for(@versions)
  claim cache.is_right_for(@versions)
  claim pending.has_plan_of(old pending)
  claim if (old pending).is_sound(old @versions, [id]) and not pending.is_to_run(id) {
    pending.is_sound(@versions, [id])
  }

  claim @versions.only_empties_or_fills(old @versions) and @is_stored_if_it_fits(id)
  claim before Store.drop_contents(now, _) { now.needs_drop_for(bytes.size) }

  needed = @disk.blocks_for(bytes.size)
  if needed > @available_blocks() { return }
  @make_room_between_runs(needed, edit pending, edit cache)
  @fill(id, bytes, edit cache)
}

fn Store.fill(edit self, id: VersionId, bytes: [u8], edit cache: WorkCache) {
  proved require bytes.size.ceil_div(@disk.block_size) <= @disk.free_blocks()
  proved require @versions.dropped_fingerprint(id) is some(recorded) and recorded.matches(bytes)
  proved require cache.is_right_for(@versions)
  claim cache.is_right_for(@versions)
  claim every other: VersionId {
    other == id or @versions.get(other) == (old @versions).get(other)
  }

  claim @versions.only_empties_or_fills(old @versions) and not @versions.is_emptied(id)

  proof @versions.counts_each_holder()
  cache.forget(@versions, id)
  _ = @versions.swap_contents(id, @disk.store(bytes))
  proof cache.stays_right(@versions, old @versions, id)
  @queue.add(@versions, id, @disk.blocks_for(bytes.size))
  proof @queue.stays_low(@versions, old @queue, old @versions)
}

fn check_room(needed_blocks: Int, available_blocks: Int) {
  if needed_blocks > available_blocks {
    fail Error.full(Shortage { needed_blocks, available_blocks })
  }
}
