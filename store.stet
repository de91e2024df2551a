// Keeps the versions' contents on the disk. It knows versions only by id, and not by name.
//
// This file has the rules that every job keeps, and store/ has a part for each job.
part store/originals, store/room, store/running
part terms/store, proofs/store

import ./blocks { BlockSize, Contents, Disk, holders_among }
import ./drop_queue { DropQueue }
import ./errors { Error, Mismatch, Shortage }
import ./fingerprint { Fingerprint }
import ./pending_runs { PendingRuns }
import ./schedule
import ./versions { Derived, Recipe, VersionId, Versions }
import ./work_cache { WorkCache }

pub type Store { pub readonly disk: Disk, pub readonly versions: Versions, queue: DropQueue }
  // The disk counts as a block's holders just the versions that have it. So a block is never free
  // while a version has it, and never in use while none does.
  claim every block: u32 { @disk.holders_of(block) == @versions.holders_of(block) }
  claim @versions.is_intact_on(@disk)
  claim @versions.has_no_leftovers()
  // The queue has every derived version that has blocks, and dropping one frees all of those.
  claim @queue.has_all_of(@versions)
  claim @versions.only_originals_share()
  claim @queue.is_never_too_high(@versions)
  claim every method { @versions.keeps_records(old @versions) }
  claim every method {
    @disk.capacity == old @disk.capacity and @disk.block_size == old @disk.block_size
  }
  claim every method {
    before Store.drop_contents(store, dropped) { store.versions.is_first_to_drop(dropped) }
  }
  // A mismatch is always the routine's doing: it's what that has just made from the version's own
  // recipe that's checked.
  claim every method {
    before check_rebuilt(versions, checked, rebuilt) {
      last call_routine(command, given) returned made
        and made == rebuilt
        and versions.is_recipe_of(checked, command, given)
    }
  }

pub fn Store.new(capacity: u32, block_size: BlockSize) -> Store {
  disk = Disk.new(capacity, block_size)
  Store { disk, versions: Versions.new(), queue: DropQueue.new() }
}

// Unpins a version, and frees the blocks that are no longer needed.
pub fn Store.release(edit self, id: VersionId) {
  claim @versions.has_issued(id) and @versions.issued() == (old @versions).issued()
  claim every other: VersionId {
    @versions.is_pinned(other) == (other != id and (old @versions).is_pinned(other))
  }

  claim every other: VersionId {
    not @versions.has(other) or @versions.get(other) == (old @versions).get(other)
  }

  removed = @versions.release(id)
  for at, (gone, version) in removed {
    invariant @disk.block_size == old @disk.block_size and @disk.capacity == old @disk.capacity
    invariant every other: VersionId {
      @queue.blocks_of(other)
        == if removed[..at].any(done => done.0 == other) {
          0
        } else {
          (old @queue).blocks_of(other)
        }
    }

    invariant every block: u32 { @disk.bytes_of(block) == (old @disk).bytes_of(block) }
    invariant every block: u32 {
      @disk.holders_of(block)
        == (old @disk).holders_of(block) - removed[..at].count(done => done.1.holds(block))
    }

    invariant every other: VersionId {
      not @versions.has(other)
        or (@queue.estimate_of(other) == (old @queue).estimate_of(other)
          and @queue.refilled_ids().has(other) == (old @queue).refilled_ids().has(other))
    }

    @queue.remove(gone)
    if version.contents() is some(contents) { @disk.release(contents) }
  }

  proof @versions.counts_each_holder()
  proof @queue.stays_low(@versions, old @queue, old @versions)
}
