// Lemmas about the drop queue.
part of drop_queue

proof fn goes_before_is_an_order(entries: [Entry]) {
  claim is_strict_weak_order(entries, goes_before)
}

// No estimate becomes too high, so long as an input that's filled is noted as refilled.
pub proof fn DropQueue.stays_low(self, versions: Versions, before: DropQueue, earlier: Versions) {
  require before.is_never_too_high(earlier)
  require versions.keeps_emptied(@refilled_ids(), earlier, before.refilled_ids())
  require every id: VersionId {
    if @estimate_of(id) is some(estimate) {
      estimate <= versions.own_work(id)
        or (before.estimate_of(id) == estimate and versions.has(id) and earlier.has(id))
    }
  }

  claim @is_never_too_high(versions)

  prove every id, entry in @entries { entry.work <= versions.work_of(id, @refilled_ids()) } by {
    if entry.work > versions.own_work(id) {
      versions.work_does_not_fall(@refilled_ids(), earlier, before.refilled_ids(), id)
    }
  }
}

// If the front's estimate is exact, no other version's real work can put it ahead.
proof fn DropQueue.exact_front_is_first(self, versions: Versions, front: Entry) {
  require @is_never_too_high(versions), @refilled.is_empty(), @has_all_of(versions)
  require @heap.items().first() == front, @entries.get(front.id) == front
  require front.work == versions.work_of(front.id, [])
  claim versions.is_first_to_drop(front.id)

  goes_before_is_an_order(@heap.items())
  prove every id, entry in @entries { id == front.id or versions.drops_before(front.id, id) } by {
    prove front.blocks * entry.work <= front.blocks * versions.work_of(id, [])
  }
}
