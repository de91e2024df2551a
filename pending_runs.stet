// The runs of recipes that one call has planned and has yet to make. Any input of theirs that the
// call has in hand, and that isn't on the disk, is held here until its last use. So no recipe has
// to run twice, and a long chain of them needs memory for just a link or two.
part terms/pending_runs, proofs/pending_runs

import ./blocks { Disk }
import ./versions { Recipe, VersionId, Versions }

// Contents that a call has in memory, and not on the disk.
pub type Held = Map<VersionId, List<u8>>

pub type PendingRuns {
  uses_left: Map<VersionId, Int> = Map(),
  pub readonly held: Held = Map(),
  // The inputs of each version whose recipe is still to run, which only claims can read.
  runs: ProofOnly<SpecMap<VersionId, List<VersionId>>> = proof_only(SpecMap()),
}
  claim every id: VersionId { (@uses_left.get(id) else 0) == uses_by(@runs, id) }
  // Nothing is held after its last use.
  claim every id, _ in @held { uses_by(@runs, id) > 0 }

pub fn PendingRuns.new() -> PendingRuns {
  claim result.is_empty()

  PendingRuns {}
}

// Plans to make a version from these inputs. It may be an emptied version, or a new one, whose
// inputs may be new ones that were planned earlier. This also plans to rebuild each emptied version
// that it needs, unless that's planned already.
pub fn PendingRuns.plan(edit self, versions: Versions, id: VersionId, inputs: [VersionId]) {
  proved require @is_sound(versions, []) and @rebuilds_only_inputs(versions, none)
  proved require not @is_to_run(id)
  proved require not versions.has_issued(id) or @may_rebuild(versions, id, inputs)
  claim @is_sound(versions, []) and @rebuilds_only_inputs(versions, id)
  claim @inputs_for(id) == inputs
  claim every other: VersionId {
    other == id or versions.has(other) or @inputs_for(other) == (old self).inputs_for(other)
  }

  var unplanned = List<VersionId>()
  @add_run(versions, id, inputs, edit unplanned)
  while unplanned.pop() is some(next) {
    invariant @is_sound(versions, unplanned) and @awaits_plans(versions, unplanned)
    invariant @rebuilds_only_inputs(versions, id) and every other in unplanned { other < id }
    invariant @inputs_for(id) == inputs

    @add_run(versions, next, versions.at(next).inputs(), edit unplanned)
  }
}

// Counts the uses that one run makes, and lists each emptied input that had none so far.
fn PendingRuns.add_run(
  edit self,
  versions: Versions,
  id: VersionId,
  inputs: [VersionId],
  edit unplanned: List<VersionId>,
) {
  proved require not @is_to_run(id) and unplanned.all_distinct(each => each)
  proved require every other in unplanned { @uses_of(other) > 0 }
  claim identical(@held, old @held) and unplanned.all_distinct(each => each)
  claim every other: VersionId {
    @inputs_for(other) == (if other == id { inputs } else { (old self).inputs_for(other) })
      and @uses_of(other) == (old self).uses_of(other) + inputs.count_of(other)
      and unplanned.has(other)
        == ((old unplanned).has(other) or (old self).is_first_use(versions, inputs, other))
  }

  for at, input in inputs {
    invariant unplanned.all_distinct(each => each)
    invariant every other: VersionId {
      (@uses_left.get(other) else 0) == (old self).uses_of(other) + inputs[..at].count_of(other)
        and unplanned.has(other)
          == ((old unplanned).has(other) or (old self).is_first_use(versions, inputs[..at], other))
    }

    edit uses = @uses_left.get_or_insert(input, 0)
    uses += 1
    if uses == 1 and versions.has(input) and versions.at(input).is_emptied() {
      unplanned.push(input)
    }
  }

  @runs = proof_only(@runs.with_entry(id, inputs))
}

// Returns whether a recipe that's still to run has this version as an input.
pub fn PendingRuns.needs(self, id: VersionId) -> Bool {
  claim result == (@uses_of(id) > 0)

  (@uses_left.get(id) else 0) > 0
}

pub fn PendingRuns.hold(edit self, id: VersionId, take bytes: List<u8>) {
  proved require @uses_of(id) > 0
  claim @has_plan_of(old self)
  claim every other: VersionId {
    @held.get(other) == if other == id { bytes } else { (old @held).get(other) }
  }

  @held[id] = bytes
}

// Takes a run off the plan, and returns its inputs' contents, from memory or else from the disk.
pub fn PendingRuns.take_inputs(
  edit self,
  id: VersionId,
  inputs: [VersionId],
  versions: Versions,
  disk: Disk,
) -> List<List<u8>> {
  proved require @is_sound(versions, []) and @is_next(versions, id, inputs)
  proved require versions.is_intact_on(disk)
  claim result.size == inputs.size
    and every i, input in inputs { versions.may_read_as(input, result[i]) }

  claim @is_sound(versions, [id]) and @has_run(old self, id)
  claim @uses_of(id) == (old self).uses_of(id)

  var given = List<List<u8>>()
  for at, input in inputs {
    invariant given.size == at and every i in 0..at { versions.may_read_as(inputs[i], given[i]) }
    invariant every other: VersionId {
      (@uses_left.get(other) else 0) == (old self).uses_of(other) - inputs[..at].count_of(other)
        and @held.get(other)
          == if (@uses_left.get(other) else 0) > 0 { (old @held).get(other) } else { none }
    }

    @uses_left[input] -= 1
    held = if @uses_left[input] == 0 { @held.swap_remove(input) } else { copy @held.get(input) }
    given.push(held else {
      disk.read(versions.at(input).contents() else panic("an input is stored unless it's held"))
    })
  }

  @runs = proof_only(@runs.without(id))
  given
}
