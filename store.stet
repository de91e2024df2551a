// Keeps the versions' contents on the disk. It knows versions only by id, and not by name.
part terms/store, proofs/store

import ./blocks { BlockSize, Contents, Disk, holders_among }
import ./drop_queue { DropQueue }
import ./errors { Error, Mismatch, Shortage }
import ./fingerprint { Fingerprint }
import ./pending_runs { PendingRuns }
import ./versions { Derived, Recipe, VersionId, Versions }
import ./work_cache { WorkCache }

pub type Store { pub readonly disk: Disk, pub readonly versions: Versions, queue: DropQueue }
  // The disk counts as a block's holders just the versions that have it. So a block is never free
  // while a version has it, and never in use while none does.
  claim every block: u32 { @disk.holders_of(block) == @versions.holders_of(block) }
  claim @versions.is_intact_on(@disk)
  claim @versions.has_no_leftovers()
  // The queue has every derived version that has blocks, and dropping one frees all of those.
  claim @queue.has_all_of(@versions)
  claim @versions.only_originals_share()
  claim @queue.is_never_too_high(@versions)
  claim every method { @versions.keeps_records(old @versions) }
  claim every method {
    @disk.capacity == old @disk.capacity and @disk.block_size == old @disk.block_size
  }
  claim every method {
    before Store.drop_contents(store, dropped) { store.versions.is_first_to_drop(dropped) }
  }
  // A mismatch is always the routine's doing: it's what that has just made from the version's own
  // recipe that's checked.
  claim every method {
    before check_rebuilt(versions, checked, rebuilt) {
      last call_routine(command, given) returned made
        and made == rebuilt
        and versions.is_recipe_of(checked, command, given)
    }
  }

pub fn Store.new(capacity: u32, block_size: BlockSize) -> Store {
  disk = Disk.new(capacity, block_size)
  Store { disk, versions: Versions.new(), queue: DropQueue.new() }
}

// Returns how many blocks would be free if everything that can be remade were dropped.
pub fn Store.available_blocks(self) -> Int { @disk.free_blocks() + @queue.blocks }

// Drops contents until `needed` blocks are free. If that's impossible, it fails and drops nothing.
pub fn Store.make_room(edit self, needed: Size) {
  claim @versions.keeps_files(old @versions)
  claim fails == (needed > (old self).available_blocks())
  claim if succeeds { @disk.free_blocks() >= needed } else { identical(self, old self) }
  claim @versions.only_empties(old @versions)
  claim every block: u32 { @disk.holders_of(block) <= (old @disk).holders_of(block) }
  claim before Store.drop_contents(store, _) { store.disk.free_blocks() < needed }

  check_room(needed, @available_blocks())
  var cache = WorkCache.new()
  while @disk.free_blocks() < needed {
    invariant cache.is_right_for(@versions) and @available_blocks() >= needed
    invariant @versions.keeps_files(old @versions) and @versions.only_empties(old @versions)
    invariant every block: u32 { @disk.holders_of(block) <= (old @disk).holders_of(block) }

    id = @choose_drop(edit cache)
    @drop_chosen(id, edit cache)
  }
}

// Returns whether a version is an original with just these bytes.
pub fn Store.is_original_with(self, id: VersionId, bytes: [u8]) -> Bool {
  claim result == (@versions.get(id) is some(:original(saved)) and saved.written == bytes)

  @versions.at(id) is :original(contents)
    and contents.size == bytes.size
    and @disk.has_bytes_at(contents, 0, bytes)
}

// Returns whether a version is an original that has these bytes at an offset.
pub fn Store.is_original_with_part(self, id: VersionId, offset: Size, bytes: [u8]) -> Bool {
  claim result
    == (@versions.get(id) is some(:original(saved))
      and offset <= saved.size
      and blocks.patched(saved.written, offset, bytes) == saved.written)

  @versions.at(id) is :original(contents) and @disk.has_bytes_at(contents, offset, bytes)
}

// Adds an original, in place of the version that had its name, if there was one.
pub fn Store.add_original(edit self, bytes: [u8], replaced: VersionId?) -> VersionId {
  proved require if replaced is some(old_id) { @versions.named(old_id) is not none }
  claim if succeeds {
    @versions.named(result) is some(:original(saved)) and saved.written == bytes
  }

  claim if succeeds { @versions.replaces(old @versions, replaced, result) }
  claim if fails { identical(self, old self) }
  claim fails == (bytes.size.ceil_div(old @disk.block_size) > (old self).room_without(replaced))
  claim before Store.drop_contents(store, _) {
    store.disk.free_blocks() < bytes.size.ceil_div(store.disk.block_size)
  }

  proof @available_is_all_but_originals()
  proof @losing_a_name_only_adds_room(replaced)
  needed = @disk.blocks_for(bytes.size)
  if needed > @available_blocks() {
    regained = replaced.map(id => @original_blocks_freed_with(id)) else 0
    check_room(needed, @available_blocks() + regained)
  }

  prove needed <= @room_without(replaced)
  if replaced is some(id) {
    @release(id)
    proof @has_room_after_release(old self, id)
  }

  @make_room(needed)
  spec earlier = @versions
  added = @versions.add(:original(@disk.store(bytes)))
  proof @queue.stays_low(@versions, @queue, earlier)
  added
}

// Adds an original that's an edited copy of another, in place of that one. The two share the blocks
// that the edit doesn't touch.
pub fn Store.add_edited(edit self, id: VersionId, offset: Size, bytes: [u8]) -> VersionId {
  proved require @versions.named(id) is not none
  claim if succeeds {
    @versions.is_edit_of(result, old @versions, id, offset, bytes)
  }

  claim if succeeds { @versions.replaces(old @versions, id, result) }
  claim fails == not (old self).can_edit(id, offset, bytes.size)
  claim if fails { identical(self, old self) }
  claim before Store.drop_contents(now, _) {
    (old self).edit_lacks_room(now, id, offset, bytes.size)
  }

  :original(before) = @versions.at(id) else panic("only an original is edited")
  if offset > before.size { fail Error.past_end(before.size) }
  is_needed = not @versions.dependents(id).is_empty()
  proof @available_is_all_but_originals()
  @make_room(@disk.blocks_to_patch(before, offset, bytes.size, will_share: is_needed))
  proof @edit_costs_no_more(old self, id, offset, bytes.size)
  @replace_with_edited(id, offset, bytes)
}

fn Store.replace_with_edited(edit self, id: VersionId, offset: Size, bytes: [u8]) -> VersionId {
  proved require @versions.is_named(id)
    and @edit_cost(id, offset, bytes.size) is some(cost)
    and cost <= @disk.free_blocks()
  claim @versions.is_edit_of(result, old @versions, id, offset, bytes)
  claim @versions.replaces(old @versions, id, result)

  var contents = hand_over(edit @versions, edit @disk, id)
  proof stays_intact(@versions, @disk, old @versions, old @disk)
  spec (released, unpatched) = (@versions, @disk)
  @disk.patch(edit contents, offset, bytes)
  proof @versions.counts_each_holder()
  proof stays_intact(@versions, @disk, released, unpatched)
  added = @versions.add(:original(contents))
  proof @queue.stays_low(@versions, @queue, old @versions)
  added
}

// Takes away an original's name, and returns its contents for a new version to hold. If no recipe
// needs the old version, it goes. Otherwise the two share the blocks.
fn hand_over(edit versions: Versions, edit disk: Disk, id: VersionId) -> Contents {
  spec stays = (old versions).is_input(id)

  proved require versions.has_no_leftovers()
  proved require versions.get(id) is some(:original(contents)) and disk.has(contents)
  claim (old versions).get(id) == :original(result)
  claim versions.has_no_leftovers() and versions.keeps_records(old versions)
  claim every other: VersionId {
    versions.get(other)
        == (if other == id and not stays { none } else { (old versions).get(other) })
      and versions.is_named(other) == (other != id and (old versions).is_named(other))
  }

  claim disk.capacity == old disk.capacity and disk.block_size == old disk.block_size
  claim disk.free_blocks() == (old disk).free_blocks()
  claim every block: u32 {
    disk.bytes_of(block) == (old disk).bytes_of(block)
      and disk.holders_of(block)
        == (old disk).holders_of(block) + Int(stays and result.blocks.has(block))
      and versions.holders_of(block)
        == (old versions).holders_of(block) - Int(not stays and result.blocks.has(block))
  }

  match take versions.release(id).pop() {
    some((_, :original(unneeded))) => unneeded
    else => disk.share(versions.at(id).contents() else panic("an original has contents"))
  }
}

// Runs a recipe and adds what it makes, in place of the version that had its name, if there was
// one.
pub inline fn Store.derive<E>(
  edit self,
  take recipe: Recipe,
  replaced: VersionId?,
  run: fn(Str, [List<u8>]) -> List<u8> fails E,
) -> VersionId {
  proved require if replaced is some(old_id) { @versions.named(old_id) is not none }

  for input in recipe.inputs {
    if not @versions.has(input) { fail Error.unknown_input(input) }
  }

  var pending = PendingRuns.new(), cache = WorkCache.new()
  pending.plan(@versions, @versions.upcoming_id(0), recipe.inputs)
  @add_derived(recipe, replaced, edit pending, edit cache, run)
}

// Does the same for a recipe that's planned already, under the id that the new version will get.
// A refresh plans all of its recipes first, so that `pending` holds what the later ones need.
pub fn Store.add_derived<E>(
  edit self,
  take recipe: Recipe,
  replaced: VersionId?,
  edit pending: PendingRuns,
  edit cache: WorkCache,
  run: fn(Str, [List<u8>]) -> List<u8> fails E,
) -> VersionId {
  proved require if replaced is some(old_id) { @versions.named(old_id) is not none }
  proved require is_ready(pending, cache, @versions)
    and pending.is_to_make(@versions, recipe.inputs)
  proved require every input in recipe.inputs { @versions.has(input) }
  claim follows_plan(pending, old pending, cache, @versions, succeeds)
  claim before Store.run_recipe(_, next) { is_first_run(old pending, next) }
  claim if succeeds {
    pending.keeps_later_runs(old pending, @versions)
      and @versions.has_issued_just(old @versions, result)
  }

  claim if succeeds {
    @versions.named(result) is some(:derived(made)) and made.recipe == old recipe
  }

  claim if succeeds { @is_stored_if_it_fits(result) }
  claim if succeeds { @versions.adds_only(old @versions, result) }
  claim if succeeds {
    last call_routine(command, given) returned bytes
      and command == recipe.command
      and (old @versions).are_inputs_of(recipe, given)
      and @versions.named(result) is some(:derived(made))
      and made.fingerprint.matches(bytes)
  }

  claim if succeeds {
    @versions.replaces(old @versions, replaced, result)
  } else {
    @versions.keeps_files(old @versions)
  }

  claim before Store.drop_contents(now, _) {
    last call_routine(_, _) returned bytes and now.needs_drop_for(bytes.size)
  }

  bytes = @rebuild_inputs_and_run(@versions.upcoming_id(0), recipe, edit pending, edit cache, run)

  spec (earlier, ran) = (@versions, pending)

  // The new version is added first, since the one that it replaces may be among its inputs.
  id = @versions.add(:derived(Derived {
    recipe,
    fingerprint: Fingerprint.of(bytes),
    contents: none,
  }))

  proof @queue.stays_low(@versions, @queue, earlier)
  if replaced is some(old_id) { @release(old_id) }
  proof cache.stays_right(@versions, earlier, none)
  proof pending.stays_sound(@versions, earlier, id)
  @keep_if_possible(id, bytes, edit pending, edit cache)
  if @versions.is_emptied(id) and pending.needs(id) { pending.hold(id, bytes) }
  prove pending.has_plan_of(ran) and ran.keeps_later_runs(old pending, @versions)
  id
}

// Records that a version has lost its name, and frees the blocks that are no longer needed.
pub fn Store.release(edit self, id: VersionId) {
  claim @versions.has_issued(id) and @versions.issued() == (old @versions).issued()
  claim every other: VersionId {
    @versions.is_named(other) == (other != id and (old @versions).is_named(other))
  }

  claim every other: VersionId {
    not @versions.has(other) or @versions.get(other) == (old @versions).get(other)
  }

  removed = @versions.release(id)
  for at, (gone, version) in removed {
    invariant @disk.block_size == old @disk.block_size and @disk.capacity == old @disk.capacity
    invariant every other: VersionId {
      @queue.blocks_of(other)
        == if removed[..at].any(done => done.0 == other) {
          0
        } else {
          (old @queue).blocks_of(other)
        }
    }

    invariant every block: u32 { @disk.bytes_of(block) == (old @disk).bytes_of(block) }
    invariant every block: u32 {
      @disk.holders_of(block)
        == (old @disk).holders_of(block) - removed[..at].count(done => done.1.holds(block))
    }

    invariant every other: VersionId {
      not @versions.has(other)
        or (@queue.estimate_of(other) == (old @queue).estimate_of(other)
          and @queue.refilled_ids().has(other) == (old @queue).refilled_ids().has(other))
    }

    @queue.remove(gone)
    if version.contents() is some(contents) { @disk.release(contents) }
  }

  proof @versions.counts_each_holder()
  proof @queue.stays_low(@versions, old @queue, old @versions)
}

// Returns a version's contents, rebuilding them if they were dropped.
pub fn Store.open<E>(
  edit self,
  id: VersionId,
  run: fn(Str, [List<u8>]) -> List<u8> fails E,
) -> List<u8> {
  claim @versions.keeps_files(old @versions)
  claim if succeeds { (old @versions).may_read_as(id, result) }
  claim if (old @versions).dropped_fingerprint(id) is none { succeeds }
  claim if succeeds { @is_stored_if_it_fits(id) }
  claim if fails { call_routine failed _ or check_rebuilt failed _ }
  claim before call_routine(command, given) { (old @versions).has_recipe(command, given) }
  claim before Store.drop_contents(now, _) {
    (old @versions).dropped_fingerprint(id) is some(recorded) and now.needs_drop_for(recorded.size)
  }

  if @versions.at(id).contents() is some(contents) { return @disk.read(contents) }

  recipe = copy @versions.derived_at(id).recipe
  var pending = PendingRuns.new(), cache = WorkCache.new()
  pending.plan(@versions, id, recipe.inputs)
  bytes = @rebuild_inputs_and_run(id, recipe, edit pending, edit cache, run)
  check_rebuilt(@versions, id, bytes)
  @keep_if_possible(id, bytes, edit pending, edit cache)
  bytes
}

// Frees a derived version's blocks, if it has any.
pub fn Store.drop_contents(edit self, id: VersionId) {
  claim @versions.dropped_fingerprint(id) is not none
  claim @disk.free_blocks() == (old @disk).free_blocks() + (old @versions).droppable_blocks(id)
  claim @available_blocks() == (old self).available_blocks()
  claim every block: u32 { @disk.holders_of(block) <= (old @disk).holders_of(block) }
  claim every other: VersionId {
    other == id or @versions.get(other) == (old @versions).get(other)
  }

  claim @versions.keeps_files(old @versions)

  proof @versions.counts_each_holder()
  @queue.remove(id)
  if @versions.swap_contents(id, none) is some(contents) { @disk.release(contents) }
  proof @queue.stays_low(@versions, old @queue, old @versions)
}

// Makes room as `make_room` does, in a call that has recipes to run. If it drops one of their
// inputs, `pending` holds that from then on.
fn Store.make_room_between_runs(
  edit self,
  needed: Size,
  edit pending: PendingRuns,
  edit cache: WorkCache,
) {
  proved require needed <= @disk.free_blocks() + @queue.blocks and cache.is_right_for(@versions)
  claim cache.is_right_for(@versions)
  claim pending.follows_drops(@versions, old pending, old @versions)
  claim @versions.keeps_files(old @versions) and @versions.only_empties(old @versions)
  claim @disk.free_blocks() >= needed and @available_blocks() == (old self).available_blocks()
  claim before Store.drop_contents(store, _) {
    store.disk.free_blocks() < needed <= store.disk.free_blocks() + store.queue.blocks
  }

  while @disk.free_blocks() < needed {
    invariant cache.is_right_for(@versions)
    invariant pending.follows_drops(@versions, old pending, old @versions)
    invariant @versions.keeps_files(old @versions) and @versions.only_empties(old @versions)

    id = @choose_drop(edit cache)
    if pending.needs(id) and @versions.at(id).contents() is some(contents) {
      pending.hold(id, @disk.read(contents))
    }

    @drop_chosen(id, edit cache)
  }
}

fn Store.choose_drop(edit self, edit cache: WorkCache) -> VersionId {
  proved require cache.is_right_for(@versions)

  @queue.best(@versions, edit cache) else panic("the caller checked that there's room")
}

fn Store.drop_chosen(edit self, id: VersionId, edit cache: WorkCache) {
  proved require cache.is_right_for(@versions) and @versions.is_first_to_drop(id)
  claim cache.is_right_for(@versions)

  cache.forget(@versions, id)
  @drop_contents(id)
  proof cache.stays_right(@versions, old @versions, id)
}

// Runs the recipe that's planned for a new or an emptied version, after rebuilding and checking
// each of the inputs that needs it.
fn Store.rebuild_inputs_and_run<E>(
  edit self,
  id: VersionId,
  recipe: Recipe,
  edit pending: PendingRuns,
  edit cache: WorkCache,
  run: fn(Str, [List<u8>]) -> List<u8> fails E,
) -> List<u8> {
  proved require is_ready(pending, cache, @versions) and pending.inputs_for(id) == recipe.inputs
  proved require every input in recipe.inputs { @versions.has(input) and input < id }
  claim follows_plan(pending, old pending, cache, @versions, succeeds)
  claim before Store.run_recipe(_, next) { is_first_run(old pending, next) }
  claim if succeeds {
    not pending.is_to_run(id) and every other: VersionId {
      other == id
        or @versions.has(other)
        or pending.inputs_for(other) == (old pending).inputs_for(other)
    }
  }

  claim @versions.keeps_files(old @versions)
  claim every other: VersionId {
    @versions.get(other) == (old @versions).get(other)
      or any input in recipe.inputs { other.is_at_most(input) }
  }

  claim before call_routine(command, given) {
    (old @versions).has_recipe(command, given)
      or (command == recipe.command and (old @versions).are_inputs_of(recipe, given))
  }

  claim if succeeds {
    last call_routine(command, given) returned bytes
      and command == recipe.command
      and (old @versions).are_inputs_of(recipe, given)
      and bytes == result
  }

  rebuilds = @versions.rebuild_order(recipe, pending.held)
  prove every rebuild in rebuilds { pending.is_to_run(rebuild) } by {
    pending.has_planned(@versions, id, recipe, rebuilds, rebuild)
  }

  for at, rebuild in rebuilds {
    invariant is_ready(pending, cache, @versions) and has_kept_to_plan(pending, old pending)
    invariant @versions.keeps_files(old @versions)
    invariant every other: VersionId {
      if rebuilds[..at].has(other) {
        not pending.is_to_run(other)
      } else {
        @versions.get(other) == (old @versions).get(other)
          and pending.inputs_for(other) == (old pending).inputs_for(other)
      }
    }

    proof @versions.had_this_recipe(old @versions, rebuild)
    prove rebuilds[at] == rebuild and not rebuilds[..at].has(rebuild)
    @rebuild_input(rebuild, edit pending, edit cache, run)
  }

  prove pending.is_next(@versions, id, recipe.inputs)
  prove every given: List<List<u8>> {
    @versions.are_inputs_of(recipe, given) == (old @versions).are_inputs_of(recipe, given)
  }

  @run_recipe(id, recipe, edit pending, run)
}

// Rebuilds and checks an input, and puts it on the disk if there's room, or else in `pending`.
fn Store.rebuild_input<E>(
  edit self,
  id: VersionId,
  edit pending: PendingRuns,
  edit cache: WorkCache,
  run: fn(Str, [List<u8>]) -> List<u8> fails E,
) {
  proved require is_ready(pending, cache, @versions) and @versions.has(id)
  proved require pending.is_next(@versions, id, @versions.inputs_of(id))
  claim follows_plan(pending, old pending, cache, @versions, succeeds)
  claim before Store.run_recipe(_, next) { is_first_run(old pending, next) }
  claim @versions.keeps_files(old @versions)
  claim every other: VersionId {
    other == id or @versions.get(other) == (old @versions).get(other)
  }

  claim before call_routine(command, given) { (old @versions).is_recipe_of(id, command, given) }
  claim if succeeds { pending.has_run(old pending, id) }

  bytes = @run_recipe(id, @versions.derived_at(id).recipe, edit pending, run)
  check_rebuilt(@versions, id, bytes)
  spec ran = pending

  // An input only gets blocks that are free.
  if @disk.blocks_for(bytes.size) <= @disk.free_blocks() {
    @fill(id, bytes, edit cache)
  } else if pending.needs(id) {
    pending.hold(id, bytes)
  }

  proof pending.has_kept(@versions, ran, old @versions, id)
}

// Every recipe is run here, which takes it off the call's plan.
fn Store.run_recipe<E>(
  self,
  id: VersionId,
  recipe: Recipe,
  edit pending: PendingRuns,
  run: fn(Str, [List<u8>]) -> List<u8> fails E,
) -> List<u8> {
  proved require pending.is_sound(@versions, []) and pending.is_next(@versions, id, recipe.inputs)
  claim pending.is_sound(@versions, [id]) and pending.has_run(old pending, id)
  claim pending.uses_of(id) == (old pending).uses_of(id)
  claim call_routine.calls.size == 1 and (succeeds or call_routine failed _)
  claim before call_routine(command, given) {
    command == recipe.command and @versions.are_inputs_of(recipe, given)
  }

  claim if succeeds {
    last call_routine(command, given) returned bytes
      and command == recipe.command
      and @versions.are_inputs_of(recipe, given)
      and bytes == result
  }

  call_routine(recipe.command, pending.take_inputs(id, recipe.inputs, @versions, @disk), run)
}

// Puts an emptied version's contents on the disk, dropping others for it if that would make room.
fn Store.keep_if_possible(
  edit self,
  id: VersionId,
  bytes: [u8],
  edit pending: PendingRuns,
  edit cache: WorkCache,
) {
  proved require @versions.dropped_fingerprint(id) is some(recorded) and recorded.matches(bytes)
  proved require cache.is_right_for(@versions)
  claim cache.is_right_for(@versions)
  claim pending.has_plan_of(old pending)
  claim if (old pending).is_sound(old @versions, [id]) and not pending.is_to_run(id) {
    pending.is_sound(@versions, [id])
  }

  claim @versions.keeps_files(old @versions) and @is_stored_if_it_fits(id)
  claim before Store.drop_contents(now, _) { now.needs_drop_for(bytes.size) }

  needed = @disk.blocks_for(bytes.size)
  if needed > @available_blocks() { return }
  @make_room_between_runs(needed, edit pending, edit cache)
  @fill(id, bytes, edit cache)
}

fn Store.fill(edit self, id: VersionId, bytes: [u8], edit cache: WorkCache) {
  proved require bytes.size.ceil_div(@disk.block_size) <= @disk.free_blocks()
  proved require @versions.dropped_fingerprint(id) is some(recorded) and recorded.matches(bytes)
  proved require cache.is_right_for(@versions)
  claim cache.is_right_for(@versions)
  claim every other: VersionId {
    other == id or @versions.get(other) == (old @versions).get(other)
  }

  claim @versions.keeps_files(old @versions) and @versions.dropped_fingerprint(id) is none

  proof @versions.counts_each_holder()
  cache.forget(@versions, id)
  _ = @versions.swap_contents(id, @disk.store(bytes))
  proof cache.stays_right(@versions, old @versions, id)
  @queue.add(@versions, id, @disk.blocks_for(bytes.size))
  proof @queue.stays_low(@versions, old @queue, old @versions)
}

// Derived versions are left out, since their blocks already count as available.
fn Store.original_blocks_freed_with(self, id: VersionId) -> Int {
  claim result == @room_without(id) - @room_without(none)

  var originals = List<read Contents>()
  spec var ids: [VersionId] = []
  released = @versions.released_with(id)
  for at, gone in released {
    invariant ids.all_distinct(each => each)
    invariant every other: VersionId {
      ids.has(other) == (released[..at].has(other) and @versions.get(other) is some(:original(_)))
    }

    invariant every contents in originals { @disk.has(contents) }
    invariant every block: u32 {
      holders_among(originals, block) == ids.count(each => @versions.holds(each, block))
    }

    if @versions.at(gone) is :original(contents) {
      originals.push(contents)
      spec ids = ids + [gone]
    }
  }

  prove every block in @disk.all_blocks() {
    Int(0 < holders_among(originals, block) == @disk.holders_of(block))
      == Int(not @versions.must_keep(block, id)) - Int(not @versions.must_keep(block, none))
  } by {
    @is_freed_with(id, ids, block)
  }

  @disk.blocks_freed_by(originals)
}

// Claims can't name the calls of a closure, so the caller's routine is always run through this.
fn call_routine<E>(
  command: Str,
  given: [List<u8>],
  run: fn(Str, [List<u8>]) -> List<u8> fails E,
) -> List<u8> {
  run(command, given)
}

fn check_rebuilt(versions: Versions, version: VersionId, bytes: [u8]) {
  claim succeeds == versions.may_read_as(version, bytes)

  derived = versions.derived_at(version)
  recorded = derived.fingerprint
  rebuilt = Fingerprint.of(bytes)
  if rebuilt != recorded {
    fail Error.mismatch(Mismatch { version, command: derived.recipe.command, recorded, rebuilt })
  }
}

fn check_room(needed_blocks: Int, available_blocks: Int) {
  if needed_blocks > available_blocks {
    fail Error.full(Shortage { needed_blocks, available_blocks })
  }
}
