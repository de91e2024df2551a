// Lemmas about what a rebuild would run, and how much work that is.
part of versions

// Following a recipe's emptied inputs finds just the versions that would be rebuilt for it.
pub proof fn Versions.finds_just_what_would_run(self, recipe: Recipe, found: [VersionId]) {
  require @are_emptied_behind(recipe, found)
  claim every id: VersionId { found.has(id) == @would_run_for(recipe.inputs, id) }

  prove every id in found { @would_run_for(recipe.inputs, id) } by {
    @would_run_what_is_found(recipe, found, id)
  }

  prove every id in found {
    every other: VersionId {
      if @would_run(id, other, []) { found.has(other) }
    }
  } by {
    @has_all_that_would_run(found, id)
  }
}

proof fn Versions.would_run_what_is_found(self, recipe: Recipe, found: [VersionId], id: VersionId) {
  require @are_emptied_behind(recipe, found), found.has(id)
  claim @would_run_for(recipe.inputs, id)
  decreases @next_number - id.number

  prove every user in found {
    if @inputs_of(user).has(id) { @would_run_for(recipe.inputs, id) }
  } by {
    @would_run_what_is_found(recipe, found, user)
    prove every first in recipe.inputs {
      if @would_run(first, user, []) { @would_run(first, id, []) }
    } by {
      @would_run_its_input(first, user, id)
    }
  }
}

// What an input of a rebuilt version needs, the rebuild needs too.
proof fn Versions.would_run_its_input(self, id: VersionId, middle: VersionId, input: VersionId) {
  require @would_run(id, middle, []), @inputs_of(middle).has(input), @is_emptied(input)
  claim @would_run(id, input, [])
  decreases id.number

  prove every first in @inputs_of(id) {
    if @would_run(first, middle, []) { @would_run(first, input, []) }
  } by {
    @would_run_its_input(first, middle, input)
  }
}

// A list that has the emptied inputs of each of its members has all that they would run.
proof fn Versions.has_all_that_would_run(self, found: [VersionId], id: VersionId) {
  require found.has(id)
  require every member in found { @has_emptied_inputs(found, @inputs_of(member)) }
  claim every other: VersionId {
    if @would_run(id, other, []) { found.has(other) }
  }

  decreases id.number

  prove every input in @inputs_of(id) {
    if found.has(input) {
      every other: VersionId {
        if @would_run(input, other, []) { found.has(other) }
      }
    }
  } by {
    @has_all_that_would_run(found, input)
  }
}

spec fn Versions.has_emptied_inputs(self, found: [VersionId], inputs: [VersionId]) -> Bool {
  every input in inputs { not @is_emptied(input) or found.has(input) }
}

pub proof fn Versions.work_adds_to_its_input(self, id: VersionId, input: VersionId) {
  require @is_only_emptied_input(input, id)
  claim @work_of(id, []) == @own_work(id) + @work_of(input, [])

  all = ids_below(id.number)
  prove every other in all {
    @would_run(id, other, []) == (other == input or @would_run(input, other, []))
  }

  sum_differs_at(
    all,
    input.number,
    other => @share_of(id, other, []),
    other => @share_of(input, other, []),
  )
  counting.sum_of_subset(ids_below(input.number), all, other => @share_of(input, other, []))
  prove all.sum(other => @share_of(input, other, []))
    == ids_below(input.number).sum(other => @share_of(input, other, []))
}

pub proof fn Versions.work_is_own_and_inputs(self, id: VersionId, emptied: [VersionId]) {
  require emptied.all_distinct(other => other)
  require every other: VersionId { emptied.has(other) == @would_run_for(@inputs_of(id), other) }
  claim @work_of(id, []) == @own_work(id) + emptied.sum(other => @own_work(other))

  prove every other: VersionId { emptied.has(other) == @would_run(id, other, []) }

  counting.sum_of_subset(emptied, ids_below(id.number), other => @own_work(other))
  prove emptied.sum(other => @own_work(other))
    == ids_below(id.number).sum(other => @share_of(id, other, []))
}

// Each member that's still here has the inputs that it had, which are stored or emptied as they
// were, and those that are emptied are members too.
pub spec fn Versions.is_as_before_among(self, before: Versions, members: [VersionId]) -> Bool {
  @keeps_records(before) and every id in members {
    if @has(id) {
      @get(id) == before.get(id) and every input in @inputs_of(id) {
        @get(input) == before.get(input) and (not @is_emptied(input) or members.has(input))
      }
    }
  }
}

// What happens to other versions makes no difference to the work of such a member.
pub proof fn Versions.work_is_as_before(
  self,
  before: Versions,
  members: [VersionId],
  id: VersionId,
) {
  require @is_as_before_among(before, members), members.has(id), @has(id)
  claim @work_of(id, []) == before.work_of(id, [])

  prove every other in ids_below(id.number) {
    @share_of(id, other, []) == before.share_of(id, other, [])
  } by {
    @would_run_as_before(before, members, id, other)
  }
}

// Nor does it to the work of several together.
pub proof fn Versions.total_is_as_before(
  self,
  before: Versions,
  members: [VersionId],
  inputs: [VersionId],
  emptied: [VersionId],
  work: Int,
) {
  require @is_as_before_among(before, members), before.is_work_of_inputs(inputs, emptied, work)
  require every input in inputs { members.has(input) and @has(input) }
  claim @is_work_of_inputs(inputs, emptied, work)

  prove every input in inputs {
    every other: VersionId {
      @would_run(input, other, []) == before.would_run(input, other, [])
        and (not @would_run(input, other, []) or @get(other) == before.get(other))
    }
  } by {
    @would_run_as_before(before, members, input, other)
  }

  prove every id in emptied { @own_work(id) == before.own_work(id) }
}

proof fn Versions.would_run_as_before(
  self,
  before: Versions,
  members: [VersionId],
  id: VersionId,
  other: VersionId,
) {
  require @is_as_before_among(before, members), members.has(id), @has(id)
  claim @would_run(id, other, []) == before.would_run(id, other, [])
  claim if @would_run(id, other, []) { @get(other) == before.get(other) }
  decreases id.number

  prove every input in @inputs_of(id) {
    if members.has(input) {
      @would_run(input, other, []) == before.would_run(input, other, [])
        and (not @would_run(input, other, []) or @get(other) == before.get(other))
    }
  } by {
    @would_run_as_before(before, members, input, other)
  }
}

// A rebuild gets no cheaper while every input that counted as emptied still does.
pub proof fn Versions.work_does_not_fall(
  self,
  also: [VersionId],
  before: Versions,
  also_before: [VersionId],
  id: VersionId,
) {
  require @keeps_emptied(also, before, also_before), @has(id), before.has(id)
  claim before.work_of(id, also_before) <= @work_of(id, also)

  prove every other in ids_below(id.number) {
    before.share_of(id, other, also_before) <= @share_of(id, other, also)
  } by {
    @still_would_run(also, before, also_before, id, other)
  }
}

proof fn Versions.still_would_run(
  self,
  also: [VersionId],
  before: Versions,
  also_before: [VersionId],
  id: VersionId,
  other: VersionId,
) {
  require @keeps_emptied(also, before, also_before), @has(id), before.has(id)
  claim if before.would_run(id, other, also_before) {
    @would_run(id, other, also) and @own_work(other) == before.own_work(other)
  }

  decreases id.number

  prove @get(id) is some(now) and before.get(id) is some(was) and now.record() == was.record()
  prove @inputs_of(id) == before.inputs_of(id)

  prove every input in @inputs_of(id) {
    if before.would_run(input, other, also_before) {
      @would_run(input, other, also) and @own_work(other) == before.own_work(other)
    }
  } by {
    @still_would_run(also, before, also_before, input, other)
  }
}

pub spec fn Versions.keeps_emptied(
  self,
  also: [VersionId],
  before: Versions,
  also_before: [VersionId],
) -> Bool {
  @keeps_records(before) and every id: VersionId {
    if @is_input(id) and before.counts_as_emptied(id, also_before) { @counts_as_emptied(id, also) }
  }
}

// Refilled versions make no difference to one that doesn't reach them through emptied inputs.
pub proof fn Versions.work_ignores_unreached(
  self,
  refilled: [VersionId],
  reached: [VersionId],
  id: VersionId,
) {
  require @reaches_out_from(refilled, reached),
    every input in @inputs_of(id) { not reached.has(input) }
  claim @work_of(id, refilled) <= @work_of(id, [])

  prove every other in ids_below(id.number) {
    @share_of(id, other, refilled) <= @share_of(id, other, [])
  } by {
    @would_run_anyway(refilled, reached, id, other)
  }
}

proof fn Versions.would_run_anyway(
  self,
  refilled: [VersionId],
  reached: [VersionId],
  id: VersionId,
  other: VersionId,
) {
  require @reaches_out_from(refilled, reached),
    every input in @inputs_of(id) { not reached.has(input) }
  claim if @would_run(id, other, refilled) { @would_run(id, other, []) }
  decreases id.number

  prove every input in @inputs_of(id) {
    if @is_emptied(input) and @would_run(input, other, refilled) { @would_run(input, other, []) }
  } by {
    @would_run_anyway(refilled, reached, input, other)
  }
}

// `reached` has all of `start`, and each emptied version that's made from one that it has.
pub spec fn Versions.reaches_out_from(self, start: [VersionId], reached: [VersionId]) -> Bool {
  (every id in start { reached.has(id) }) and every id: VersionId {
    every input in @inputs_of(id) {
      if reached.has(input) and @is_emptied(id) { reached.has(id) }
    }
  }
}
