// Lemmas about the order of a rebuild.
part of schedule

// A schedule of the jobs that stand for some versions has each version once, after its inputs.
proof fn puts_inputs_first(
  versions: Versions,
  ids: [VersionId],
  jobs: [Job],
  turns: [Size],
  order: [VersionId],
) {
  require ids.all_distinct(id => id), jobs.size == ids.size, is_schedule(jobs, turns)
  require every at, job in jobs {
    every input: Size {
      job.inputs.has(input) == (input < ids.size and versions.inputs_of(ids[at]).has(ids[input]))
    }
  }

  require order.size == turns.size, every turn, at in turns { order[turn] == ids[at] }
  claim order.all_distinct(id => id) and every id: VersionId { order.has(id) == ids.has(id) }
  claim every turn, id in order {
    every input in ids {
      not versions.inputs_of(id).has(input) or order[..turn].has(input)
    }
  }

  prove every at, id in ids { turns.has(at) and order.has(id) }
}

proof fn has_the_same_inputs(
  versions: Versions,
  recipe: Recipe,
  held: Held,
  ids: [VersionId],
  order: [VersionId],
) {
  require are_absent_inputs(versions, recipe, held, ids)
  require every id: VersionId { order.has(id) == ids.has(id) }
  claim are_absent_inputs(versions, recipe, held, order)

  prove every id: VersionId {
    every user in ids {
      if versions.inputs_of(user).has(id) {
        order.has(user) and versions.is_input_of_any(id, recipe, order)
      }
    }
  }
}
