// Chooses which contents to drop next, without looking at every file.
//
// A version's rebuilding work depends on which of its inputs are emptied, so it keeps changing. The
// queue holds an estimate that's never too high, and corrects it only when the version comes to the
// front. If the front's estimate is exact, nothing behind it can be a better choice.
import ./versions { VersionId, Versions }

type Entry { id: VersionId, blocks: Size, work: Int }

pub type DropQueue {
  // The current entry of each derived version that has blocks.
  entries: Map<VersionId, Entry> = Map(),
  // All the current entries, and some outdated ones, which are skipped.
  heap: Heap<Entry> = Heap(),
  // Inputs that have been refilled since the last choice, so that some estimates may be too high.
  refilled: Set<VersionId> = Set(),
  // The blocks that dropping everything would free.
  pub readonly blocks: Int = 0,
}
  claim @blocks == @entries.values().sum(entry => entry.blocks)
  claim every id, entry in @entries {
    entry.id == id and entry.blocks > 0 and @heap.items().has(entry)
  }

pub fn DropQueue.new() -> DropQueue {
  claim every id: VersionId { result.blocks_of(id) == 0 }

  DropQueue {}
}

// Call this when a derived version has been given contents of that many blocks.
pub fn DropQueue.add(edit self, versions: Versions, id: VersionId, blocks: Size) {
  proved require @blocks_of(id) == 0
  claim @blocks == old @blocks + blocks
  claim every other: VersionId {
    @blocks_of(other) == if other == id { blocks } else { (old self).blocks_of(other) }
  }

  if not versions.dependents(id).is_empty() { @refilled.add(id) }
  if blocks == 0 { return }  // Dropping it would free nothing.
  @put(Entry { id, blocks, work: versions.derived_at(id).recipe.work })
}

// Call this when a version has been emptied or removed.
pub fn DropQueue.remove(edit self, id: VersionId) {
  claim @blocks == old @blocks - (old self).blocks_of(id)
  claim every other: VersionId {
    @blocks_of(other) == if other == id { 0 } else { (old self).blocks_of(other) }
  }

  @refilled.swap_remove(id)
  if @entries.swap_remove(id) is some(entry) { @blocks -= entry.blocks }
}

// Returns the version that frees the most blocks for the least rebuilding work, if any has blocks.
pub fn DropQueue.best(edit self, versions: Versions) -> VersionId? {
  claim @has_blocks_as(old self)
  claim if result is some(id) { @blocks_of(id) > 0 } else { @blocks == 0 }

  @lower_estimates(versions)
  loop {
    invariant @has_blocks_as(old self)

    front = copy try @heap.peek()
    if @entries.get(front.id) == front {
      work = versions.rebuild_work(front.id)
      if work == front.work { return front.id }
      @put(Entry { ..front, work })  // This makes the front outdated.
    } else {
      @heap.pop(goes_before)
    }
  }
}

// Compares blocks per unit of work exactly, by multiplying across. In a tie the larger goes first,
// and then the older.
fn goes_before(a: Entry, b: Entry) -> Bool {
  a_gain = i128(a.blocks) * i128(b.work)
  b_gain = i128(b.blocks) * i128(a.work)
  if a_gain != b_gain { return a_gain > b_gain }
  if a.blocks != b.blocks { a.blocks > b.blocks } else { a.id < b.id }
}

// Resets each estimate that may have counted a refilled input, to its own recipe's work. Those are
// of the input's dependents, and of theirs in turn where they're emptied.
fn DropQueue.lower_estimates(edit self, versions: Versions) {
  claim @has_blocks_as(old self)

  var reached = replace(edit @refilled, Set()), done = 0
  while done < reached.size {
    invariant @has_blocks_as(old self)

    for id in versions.dependents(reached.key_at(done)) {
      invariant @has_blocks_as(old self)

      if versions.is_emptied(id) {
        reached.add(id)
      } else if @entries.get(id) is some(entry) {
        work = versions.derived_at(id).recipe.work
        if work < entry.work { @put(Entry { ..entry, work }) }
      }
    }

    done += 1
  }
}

fn DropQueue.put(edit self, entry: Entry) {
  proved require entry.blocks > 0
    and (@blocks_of(entry.id) == 0 or @blocks_of(entry.id) == entry.blocks)
  claim @blocks == old @blocks + entry.blocks - (old self).blocks_of(entry.id)
  claim identical(@refilled, old @refilled)
  claim every id: VersionId {
    @entries.get(id) == if id == entry.id { entry } else { (old @entries).get(id) }
  }

  if @entries.put(entry.id, entry) is none { @blocks += entry.blocks }
  @heap.push(entry, goes_before)

  // Without this, outdated entries would pile up for as long as the disk never filled.
  if @heap.size > 2 * @entries.size { @heap = Heap.of(@entries.values(), goes_before) }
}

// The rest is only for claims, and is never compiled.

pub spec fn DropQueue.blocks_of(self, id: VersionId) -> Int { @entries.get(id)?.blocks else 0 }

pub spec fn DropQueue.has_blocks_as(self, before: DropQueue) -> Bool {
  @blocks == before.blocks and every id: VersionId { @blocks_of(id) == before.blocks_of(id) }
}

pub spec fn DropQueue.ids(self) -> [VersionId] {
  claim result.all_distinct(id => id)
  claim every id: VersionId { result.has(id) == (@blocks_of(id) > 0) }
  claim result.sum(id => @blocks_of(id)) == @blocks

  @entries.entry_list().map(pair => pair.key)
}
