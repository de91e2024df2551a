// The terms that claims use for what's in work_cache.stet. None of this is compiled.
part of work_cache

// All that's remembered is exact, and has counted every version that it depends on. What it has of
// versions that have gone doesn't matter, since their ids are never used again.
pub spec fn WorkCache.is_right_for(self, versions: Versions) -> Bool {
  opaque
  (every id, work in @known { not versions.has(id) or work == versions.work_of(id, []) })
    and (every inputs, total in @known_together {
      if every input in inputs { versions.has(input) and @was_visited_for(total, input) } {
        versions.is_work_of_inputs(inputs, total.emptied, total.work)
      }
    })
    and every id: VersionId {
      if @has_counted(id) {
        versions.has_issued(id)
          and (not versions.has(id) or versions.is_emptied(id))
          and @has_counted_inputs(versions, id)
      }
    }
}

spec fn WorkCache.was_visited_for(self, total: Total, input: VersionId) -> Bool {
  @visited_since.get(input) is some(since) and since <= total.added_at
}

// It has this total too, and has counted what that visited. No earlier total has become valid.
spec fn WorkCache.has_one_more_total(
  self,
  before: WorkCache,
  inputs: [VersionId],
  emptied: [VersionId],
  work: Int,
) -> Bool {
  identical(@known, before.known)
    and (every id: VersionId {
      @visited_since.has(id) == (before.visited_since.has(id) or emptied.has(id))
    })
    and every listed, total in @known_together {
      if listed == inputs {
        total.emptied == emptied and total.work == work
      } else {
        before.known_together.get(listed) is some(was)
          and identical(was, total)
          and every id in listed {
            @was_visited_for(total, id) == before.was_visited_for(total, id)
          }
      }
    }
}

spec fn WorkCache.has_counted_inputs(self, versions: Versions, id: VersionId) -> Bool {
  every input in versions.inputs_of(id) { not versions.is_emptied(input) or @has_counted(input) }
}

// Nothing that's remembered depends on whether this version is stored.
pub spec fn WorkCache.is_apart_from(self, versions: Versions, id: VersionId) -> Bool {
  not @has_counted(id) and every user: VersionId {
    not (versions.inputs_of(user).has(id) and @has_counted(user))
  }
}

// It leads from `first` to `last`, and each version is the only emptied input of the one before.
spec fn is_chain(
  versions: Versions,
  chain: [VersionId],
  first: VersionId,
  last: VersionId,
) -> Bool {
  (chain.first() else last) == first and every at, id in chain {
    versions.is_only_emptied_input(chain.get(at + 1) else last, id)
  }
}
