// Chooses which contents to drop next, without looking at every file.
//
// A version's rebuilding work depends on which of its inputs are emptied, so it keeps changing. The
// queue holds an estimate that's never too high, and corrects it only when the version comes to the
// front. If the front's estimate is exact, nothing behind it can be a better choice.
part terms/drop_queue, proofs/drop_queue

import ./versions { VersionId, Versions }
import ./work_cache { WorkCache }

type Entry { id: VersionId, blocks: Size, work: Int }
  claim @blocks > 0

pub type DropQueue {
  // The current entry of each derived version that has blocks.
  entries: Map<VersionId, Entry> = Map(),
  // All the current entries, and some outdated ones, which are skipped.
  heap: Heap<Entry> = Heap(),
  // Inputs that have been refilled since the last choice, so that some estimates may be too high.
  refilled: Set<VersionId> = Set(),
  // The blocks that dropping everything would free.
  pub readonly blocks: Int = 0,
}
  claim @blocks == @entries.values().sum(entry => entry.blocks)
  claim every id, entry in @entries { entry.id == id and @heap.items().has(entry) }
  claim is_heap(@heap.items(), goes_before)

pub fn DropQueue.new() -> DropQueue {
  claim every id: VersionId { result.estimate_of(id) is none }
  claim every id: VersionId { result.blocks_of(id) == 0 }

  DropQueue {}
}

// Call this when a derived version has been given contents of that many blocks.
pub fn DropQueue.add(edit self, versions: Versions, id: VersionId, blocks: Size) {
  proved require @blocks_of(id) == 0
  claim @blocks == old @blocks + blocks
  claim @estimate_of(id) == if blocks > 0 { versions.own_work(id) } else { none }
  claim every other: VersionId {
    other == id or @estimate_of(other) == (old self).estimate_of(other)
  }

  claim every other: VersionId {
    @refilled_ids().has(other)
      == ((old self).refilled_ids().has(other) or (other == id and versions.is_input(id)))
  }

  claim every other: VersionId {
    @blocks_of(other) == if other == id { blocks } else { (old self).blocks_of(other) }
  }

  if not versions.dependents(id).is_empty() { @refilled.add(id) }
  if blocks == 0 { return }  // Dropping it would free nothing.
  @put(Entry { id, blocks, work: versions.derived_at(id).recipe.work })
}

// Call this when a version has been emptied or removed.
pub fn DropQueue.remove(edit self, id: VersionId) {
  claim @blocks == old @blocks - (old self).blocks_of(id)
  claim every other: VersionId {
    other == id or @estimate_of(other) == (old self).estimate_of(other)
  }

  claim every other: VersionId {
    @refilled_ids().has(other) == ((old self).refilled_ids().has(other) and other != id)
  }

  claim every other: VersionId {
    @blocks_of(other) == if other == id { 0 } else { (old self).blocks_of(other) }
  }

  @refilled.swap_remove(id)
  if @entries.swap_remove(id) is some(entry) { @blocks -= entry.blocks }
}

// Returns the version that frees the most blocks for the least rebuilding work, if any has blocks.
pub fn DropQueue.best(edit self, versions: Versions, edit cache: WorkCache) -> VersionId? {
  proved require @is_never_too_high(versions) and @has_all_of(versions)
  proved require cache.is_right_for(versions)
  claim cache.is_right_for(versions)
  claim @has_blocks_as(old self) and @is_never_too_high(versions)
  claim if result is some(id) { versions.is_first_to_drop(id) } else { @blocks == 0 }

  @lower_estimates(versions)
  loop {
    invariant @has_blocks_as(old self) and @is_never_too_high(versions) and @refilled.is_empty()
    invariant cache.is_right_for(versions)

    prove @refilled_ids() == []
    proof goes_before_is_an_order(@heap.items())
    front = copy try @heap.peek()
    if @entries.get(front.id) == front {
      work = cache.rebuild_work(versions, front.id)
      if work == front.work {
        proof @exact_front_is_first(versions, front)
        return front.id
      }

      @put(Entry { ..front, work })  // This makes the front outdated.
    } else {
      @heap.pop(goes_before)
    }
  }
}

// Compares blocks per unit of work exactly, by multiplying across. In a tie the larger goes first,
// and then the older.
fn goes_before(a: Entry, b: Entry) -> Bool {
  a_gain = i128(a.blocks) * i128(b.work)
  b_gain = i128(b.blocks) * i128(a.work)
  if a_gain != b_gain { return a_gain > b_gain }
  if a.blocks != b.blocks { a.blocks > b.blocks } else { a.id < b.id }
}

// Resets each estimate that may have counted a refilled input, to its own recipe's work. Those are
// of the input's dependents, and of theirs in turn where they're emptied.
fn DropQueue.lower_estimates(edit self, versions: Versions) {
  proved require @is_never_too_high(versions) and @has_all_of(versions)
  claim @has_blocks_as(old self) and @is_never_too_high(versions) and @refilled.is_empty()

  spec refilled = @refilled_ids()
  var reached = replace(edit @refilled, Set()), done = 0
  while done < reached.size {
    invariant @has_blocks_as(old self) and @refilled.is_empty() and 0 <= done <= reached.size
    invariant every id in refilled { reached.has(id) }
    invariant every id, entry in @entries { entry.work <= versions.work_of(id, refilled) }
    invariant every i in 0..done {
      every id: VersionId {
        if versions.inputs_of(id).has(reached.keys()[i]) { @is_dealt_with(versions, reached, id) }
      }
    }

    spec so_far = reached.keys()
    dependents = versions.dependents(reached.key_at(done))
    proof versions.lists_its_dependents(so_far[done])
    for id in dependents {
      invariant @has_blocks_as(old self) and @refilled.is_empty()
      invariant so_far.is_prefix_of(reached.keys())
      invariant every other, entry in @entries { entry.work <= versions.work_of(other, refilled) }
      invariant every i in 0..done {
        every other: VersionId {
          if versions.inputs_of(other).has(so_far[i]) { @is_dealt_with(versions, reached, other) }
        }
      }

      invariant every other in dependents {
        _rest.has(other) or @is_dealt_with(versions, reached, other)
      }

      if versions.at(id).is_emptied() {
        reached.add(id)
      } else if @entries.get(id) is some(entry) {
        work = versions.derived_at(id).recipe.work
        if work < entry.work { @put(Entry { ..entry, work }) }
      }
    }

    done += 1
  }

  prove @refilled_ids() == [] and versions.reaches_out_from(refilled, reached.keys())
  prove every id, entry in @entries { entry.work <= versions.work_of(id, []) } by {
    if entry.work > versions.own_work(id) {
      prove @blocks_of(id) == versions.droppable_blocks(id)
      versions.work_ignores_unreached(refilled, reached.keys(), id)
    }
  }
}

fn DropQueue.put(edit self, entry: Entry) {
  proved require entry.blocks > 0
    and (@blocks_of(entry.id) == 0 or @blocks_of(entry.id) == entry.blocks)
  claim @blocks == old @blocks + entry.blocks - (old self).blocks_of(entry.id)
  claim identical(@refilled, old @refilled)
  claim every id: VersionId {
    @entries.get(id) == if id == entry.id { entry } else { (old @entries).get(id) }
  }

  if @entries.put(entry.id, entry) is none { @blocks += entry.blocks }
  proof goes_before_is_an_order(@heap.items() + [entry])
  proof goes_before_is_an_order(@entries.values())
  @heap.push(entry, goes_before)

  // Without this, outdated entries would pile up for as long as the disk never filled.
  if @heap.size > 2 * @entries.size { @heap = Heap.of(@entries.values(), goes_before) }
}
