// Lemmas about the drop queue.
part of drop_queue

proof fn goes_before_is_an_order(entries: [Entry]) {
  claim is_strict_weak_order(entries, goes_before)

  prove every a in entries {
    every b in entries {
      every c in entries {
        (not (goes_before(a, b) and goes_before(b, c)) or goes_before(a, c))
          and (goes_before(a, b) or goes_before(b, c) or not goes_before(a, c))
      }
    }
  } by {
    ratios_are_ordered(a.work, a.blocks, b.work, b.blocks, c.work, c.blocks)
    ratios_are_ordered(c.work, c.blocks, b.work, b.blocks, a.work, a.blocks)
  }
}

// If a / x <= b / y and b / y <= c / z, then a / x <= c / z, and it's less if either of those is.
proof fn ratios_are_ordered(a: Int, x: Int, b: Int, y: Int, c: Int, z: Int) {
  require x > 0, y > 0, z > 0
  claim if y * a <= x * b and z * b <= y * c {
    z * a <= x * c and (z * a < x * c or (y * a == x * b and z * b == y * c))
  }
}

// No estimate becomes too high, so long as an input that's filled is noted as refilled.
pub proof fn DropQueue.stays_low(self, versions: Versions, before: DropQueue, earlier: Versions) {
  require before.is_never_too_high(earlier)
  require versions.keeps_emptied(@refilled_ids(), earlier, before.refilled_ids())
  require every id: VersionId {
    if @estimate_of(id) is some(estimate) {
      estimate <= versions.own_work(id)
        or (before.estimate_of(id) == estimate and versions.has(id) and earlier.has(id))
    }
  }

  claim @is_never_too_high(versions)

  prove every id, entry in @entries { entry.work <= versions.work_of(id, @refilled_ids()) } by {
    prove @estimate_of(id) == entry.work
    if entry.work > versions.own_work(id) {
      versions.work_does_not_fall(@refilled_ids(), earlier, before.refilled_ids(), id)
    }
  }
}

// If the front's estimate is exact, no other version's real work can put it ahead.
proof fn DropQueue.exact_front_is_first(self, versions: Versions, front: Entry) {
  require @is_never_too_high(versions), @refilled.is_empty(), @has_all_of(versions)
  require @heap.items().first() == front, @entries.get(front.id) == front
  require front.work == versions.work_of(front.id, [])
  claim versions.is_first_to_drop(front.id)

  goes_before_is_an_order(@heap.items())
  prove every i in 0..@heap.size { not goes_before(@heap.items()[i], front) }
  prove @refilled_ids() == []
  prove every id, entry in @entries { id == front.id or versions.drops_before(front.id, id) } by {
    prove not goes_before(entry, front)
    prove versions.droppable_blocks(id) == @blocks_of(id)
    prove front.blocks * entry.work <= front.blocks * versions.work_of(id, [])
  }
}
