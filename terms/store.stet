// The terms that claims use for what's in store.stet and store/. None of this is compiled.
part of store

// The blocks that no needed original has. If `unpinned` is given, that version counts as having
// been released.
pub spec fn Store.room_without(self, unpinned: VersionId?) -> Int {
  @disk.all_blocks().count(block => not @versions.must_keep(block, unpinned))
}

// The blocks that an edit takes, or none unless it starts inside an original or at its end.
spec fn Store.edit_cost(self, id: VersionId, offset: Size, size: Size) -> Int? {
  some(:original(contents)) = @versions.get(id) else return none
  if offset > contents.size { return none }
  @disk.blocks_to_write(contents, offset, size, @versions.is_input(id))
}

// The edit is a valid one, and would fit with everything dropped.
pub spec fn Store.can_edit(self, id: VersionId, offset: Size, size: Size) -> Bool {
  @edit_cost(id, offset, size) is some(cost) and cost <= @room_without(none)
}

// The edit is a valid one, and takes more blocks than `now` has free.
pub spec fn Store.edit_lacks_room(
  self,
  now: Store,
  id: VersionId,
  offset: Size,
  size: Size,
) -> Bool {
  @edit_cost(id, offset, size) is some(cost) and now.disk.free_blocks() < cost
}

// This many bytes don't fit yet, and dropping can make them.
pub spec fn Store.needs_drop_for(self, size: Int) -> Bool {
  @disk.free_blocks() < size.ceil_div(@disk.block_size) <= @disk.free_blocks() + @queue.blocks
}

// This version is emptied, its blocks are free, and nothing else has changed.
pub spec fn Store.has_dropped_just(self, before: Store, id: VersionId) -> Bool {
  @versions.is_emptied(id)
    and @versions.only_empties_or_fills(before.versions)
    and @disk.free_blocks() == before.disk.free_blocks() + before.versions.droppable_blocks(id)
    and @disk.free_blocks() + @queue.blocks == before.disk.free_blocks() + before.queue.blocks
    and (every block: u32 { @disk.holders_of(block) <= before.disk.holders_of(block) })
    and every other: VersionId {
      other == id or @versions.get(other) == before.versions.get(other)
    }
}

// If the version is emptied, it's too large for what dropping everything else would free.
pub spec fn Store.is_stored_if_it_fits(self, id: VersionId) -> Bool {
  recorded = @versions.dropped_fingerprint(id) else return true
  recorded.size.ceil_div(@disk.block_size) > @disk.free_blocks() + @queue.blocks
}

// ---- What every function that runs planned recipes needs, and promises

// The plan and the cache are right for these versions.
pub spec fn is_ready(pending: PendingRuns, cache: WorkCache, versions: Versions) -> Bool {
  pending.is_sound(versions, []) and cache.is_right_for(versions)
}

// They're still right for the next run, though a failure may leave the plan unfinished.
pub spec fn is_left_ready(
  pending: PendingRuns,
  cache: WorkCache,
  versions: Versions,
  has_succeeded: Bool,
) -> Bool {
  cache.is_right_for(versions) and (not has_succeeded or pending.is_sound(versions, []))
}

// It runs only what was `planned`, and stops only if the routine fails or rebuilds wrongly.
pub spec fn follows_plan(pending: PendingRuns, planned: PendingRuns, has_succeeded: Bool) -> Bool {
  has_kept_to_plan(pending, planned)
    and (has_succeeded or call_routine failed _ or check_rebuilt failed _)
}

// Each recipe that has been run was on the plan, has left it, and has only been run once.
pub spec fn has_kept_to_plan(pending: PendingRuns, before: PendingRuns) -> Bool {
  every id: VersionId {
    Store.run_recipe(id: id).calls.size + Int(pending.is_to_run(id)) <= Int(before.is_to_run(id))
  }
}

// This version's recipe was on the plan, and hasn't been run since. Unlike `follows_plan`, which is
// judged when a function ends, this is claimed before each run.
pub spec fn is_first_run(before: PendingRuns, id: VersionId) -> Bool {
  before.is_to_run(id) and Store.run_recipe(id: id) never called
}
