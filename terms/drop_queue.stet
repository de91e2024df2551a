// The terms that claims use for what's in drop_queue.stet. None of this is compiled.
part of drop_queue

pub spec fn DropQueue.blocks_of(self, id: VersionId) -> Int { @entries.get(id)?.blocks else 0 }

pub spec fn DropQueue.estimate_of(self, id: VersionId) -> Int? { (try @entries.get(id)).work }

pub spec fn DropQueue.refilled_ids(self) -> [VersionId] { @refilled.keys() }

pub spec fn DropQueue.ids(self) -> [VersionId] {
  claim result.all_distinct(id => id)
  claim every id: VersionId { result.has(id) == (@blocks_of(id) > 0) }
  claim result.sum(id => @blocks_of(id)) == @blocks

  @entries.entry_list().map(pair => pair.key)
}

pub spec fn DropQueue.has_blocks_as(self, before: DropQueue) -> Bool {
  @blocks == before.blocks and every id: VersionId { @blocks_of(id) == before.blocks_of(id) }
}

// It has every derived version that has blocks, with the right number of them.
pub spec fn DropQueue.has_all_of(self, versions: Versions) -> Bool {
  every id: VersionId { @blocks_of(id) == versions.droppable_blocks(id) }
}

// No estimate is above what the work would be if the refilled inputs were still emptied.
pub spec fn DropQueue.is_never_too_high(self, versions: Versions) -> Bool {
  opaque
  every id, entry in @entries { entry.work <= versions.work_of(id, @refilled_ids()) }
}

// An emptied version is to be followed in turn, and a stored one's estimate has been reset.
spec fn DropQueue.is_dealt_with(
  self,
  versions: Versions,
  reached: Set<VersionId>,
  id: VersionId,
) -> Bool {
  if versions.is_emptied(id) { return reached.has(id) }
  (@estimate_of(id) else 0) <= versions.own_work(id)
}
