// Chooses which contents to drop next, without looking at every file.
//
// A version's rebuilding work depends on which of its inputs are emptied, so it keeps changing. The
// queue holds an estimate that's never too high, and corrects it only when the version comes to the
// front. If the front's estimate is exact, nothing behind it can be a better choice.
import ./versions { VersionId, Versions }

type Entry { id: VersionId, blocks: Size, work: Int }

pub type DropQueue {
  // The current entry of each derived version that has blocks.
  entries: Map<VersionId, Entry> = Map(),
  // All the current entries, and some outdated ones, which are skipped.
  heap: Heap<Entry> = Heap(),
  // Inputs that have been refilled since the last choice, so that some estimates may be too high.
  refilled: Set<VersionId> = Set(),
  // The blocks that dropping everything would free.
  pub readonly blocks: Int = 0,
}

pub fn DropQueue.new() -> DropQueue { DropQueue {} }

// Call this when a derived version has been given contents of that many blocks.
pub fn DropQueue.add(edit self, versions: Versions, id: VersionId, blocks: Size) {
  if not versions.dependents(id).is_empty() { @refilled.add(id) }
  if blocks == 0 { return }  // Dropping it would free nothing.
  @blocks += blocks
  @put(Entry { id, blocks, work: versions.derived_at(id).recipe.work })
}

// Call this when a version has been emptied or removed.
pub fn DropQueue.remove(edit self, id: VersionId) {
  @refilled.swap_remove(id)
  if @entries.swap_remove(id) is some(entry) { @blocks -= entry.blocks }
}

// Returns the version that frees the most blocks for the least rebuilding work, if any has blocks.
pub fn DropQueue.best(edit self, versions: Versions) -> VersionId? {
  @lower_estimates(versions)
  loop {
    front = copy try @heap.peek()
    if @entries.get(front.id) == front {
      work = versions.rebuild_work(front.id)
      if work == front.work { return front.id }
      @heap.pop(goes_before)
      @put(Entry { ..front, work })
    } else {
      @heap.pop(goes_before)
    }
  }
}

// Compares blocks per unit of work exactly, by multiplying across. In a tie the larger goes first,
// and then the older.
fn goes_before(a: Entry, b: Entry) -> Bool {
  a_gain = i128(a.blocks) * i128(b.work)
  b_gain = i128(b.blocks) * i128(a.work)
  if a_gain != b_gain { return a_gain > b_gain }
  if a.blocks != b.blocks { a.blocks > b.blocks } else { a.id < b.id }
}

// Resets each estimate that may have counted a refilled input, to its own recipe's work. Those are
// of the input's dependents, and of theirs in turn where they're emptied.
fn DropQueue.lower_estimates(edit self, versions: Versions) {
  var reached = replace(edit @refilled, Set()), done = 0
  while done < reached.size {
    for id in versions.dependents(reached.key_at(done)) {
      if versions.is_emptied(id) {
        reached.add(id)
      } else if @entries.get(id) is some(entry) {
        work = versions.derived_at(id).recipe.work
        if work < entry.work { @put(Entry { ..entry, work }) }
      }
    }

    done += 1
  }
}

fn DropQueue.put(edit self, entry: Entry) {
  @entries[entry.id] = entry
  @heap.push(entry, goes_before)

  // Without this, outdated entries would pile up for as long as the disk never filled.
  if @heap.size > 2 * @entries.size { @heap = Heap.of(@entries.values(), goes_before) }
}
