// Chooses the order in which a rebuild runs its recipes. What each one makes may have to be held in
// memory until its last use, so one order can take far more memory than another.
//
// Finding the best order is NP-hard, so this tries three, and keeps the one that holds the least.
part proofs/schedule

import ./pending_runs { Held, are_absent_inputs, is_absent }
import ./versions { Recipe, VersionId, Versions }

// A recipe to run, with the size of what it makes. Its inputs are earlier jobs, by position,
// and each is listed once.
data Job { size: Size, inputs: List<Size> }

// Returns the versions that have to be rebuilt before a recipe can run, in the order to do so.
pub fn rebuild_order(versions: Versions, recipe: Recipe, held: Held) -> List<VersionId> {
  proved require every input in recipe.inputs { versions.has(input) }
  claim are_absent_inputs(versions, recipe, held, result)
    and has_inputs_first(versions, held, result)
  claim every id in result {
    any input in recipe.inputs { id.is_at_most(input) }
  }

  // An input is older than what's made from it, so sorting puts it first.
  absent =
    versions.inputs_where(recipe, id => versions.at(id).is_emptied() and not held.has(id)).sorted()
  prove are_absent_inputs(versions, recipe, held, absent)
  if absent.size <= 1 { return absent }
  jobs = absent.map(id => {
    derived = versions.derived_at(id)
    Job { size: derived.fingerprint.size, inputs: positions_in(absent, derived.recipe.inputs) }
  })

  prove every j in 0..absent.size {
    every i in 0..j { absent[i] < absent[j] }
  }

  prove every at, job in jobs {
    every input: Size {
      job.inputs.has(input)
        == (input < absent.size and versions.inputs_of(absent[at]).has(absent[input]))
    }
  }

  prove every at, job in jobs {
    every input in job.inputs { absent[input] < absent[at] }
  }

  turns = best_order(jobs, positions_in(absent, recipe.inputs))
  order = turns.map(at => absent[at])
  proof puts_inputs_first(versions, absent, jobs, turns, order)
  proof has_the_same_inputs(versions, recipe, held, absent, order)
  order
}

// Returns where these ids are in a sorted list, once each, leaving out those that it doesn't have.
fn positions_in(sorted: [VersionId], ids: [VersionId]) -> List<Size> {
  proved require every j in 0..sorted.size {
    every i in 0..j { sorted[i] < sorted[j] }
  }

  claim every at: Size { result.has(at) == (at < sorted.size and ids.has(sorted[at])) }

  var found = Set<Size>()
  for done, id in ids {
    invariant every at: Size {
      found.has(at) == (at < sorted.size and ids[..done].has(sorted[at]))
    }

    at = sorted.partition_point(other => other < id)
    if sorted.get(at) == id { found.add(at) }
  }

  found.into_list()
}

// Returns the jobs' positions, in the order to run them. The `wanted` ones are held to the end.
fn best_order(jobs: [Job], wanted: [Size]) -> List<Size> {
  proved require has_earlier_inputs(jobs) and every at in wanted { at < jobs.size }
  claim is_schedule(jobs, result)

  var best = List.filled_by(jobs.size, at => Size(at))
  extra = extra_memory(jobs)
  for is_eager in [false, true] {
    order = depth_first(jobs, wanted, extra, is_eager)
    if most_held(jobs, wanted, order) < most_held(jobs, wanted, best) { best = order }
  }

  best
}

// Finishes each input before it starts on the next, beginning with the one that takes the most
// extra memory, since least is held then. If `is_eager`, a job also runs as soon as its inputs are
// made, so that an input with several users needn't wait for the last of them to be asked for.
fn depth_first(jobs: [Job], wanted: [Size], extra: [Int], is_eager: Bool) -> List<Size> {
  proved require has_earlier_inputs(jobs) and every at in wanted { at < jobs.size }
  claim is_schedule(jobs, result)

  users = users_of(jobs)
  var order = Set<Size>(), inputs_left = jobs.map(job => job.inputs.size)

  // This is a stack, with the wanted jobs on top. All of them are below, so that none is missed.
  var to_run = List.filled_by(jobs.size, at => Size(at)) + hardest_last(wanted, extra)
  while to_run.pop() is some(next) {
    invariant is_in_order(jobs, order.keys())
    invariant every at: Size { (order.has(at) or to_run.has(at)) == (at < jobs.size) }

    if order.has(next) { continue }
    missing = jobs[next].inputs.filter(input => not order.has(input))
    if not missing.is_empty() {
      to_run.push(next)
      to_run.append(hardest_last(missing, extra))
      continue
    }

    order.add(next)
    for user in reverse users[next] {
      invariant every at: Size { (order.has(at) or to_run.has(at)) == (at < jobs.size) }

      inputs_left[user] -= 1
      if is_eager and inputs_left[user] == 0 { to_run.push(user) }
    }
  }

  order.into_list()
}

fn hardest_last(positions: [Size], extra: [Int]) -> List<Size> {
  claim every at: Size { result.has(at) == positions.has(at) }

  positions.sorted_by(at => (extra[at], -at))
}

fn users_of(jobs: [Job]) -> List<List<Size>> {
  claim every listed in result {
    every user in listed { user < jobs.size }
  }

  var users = List.filled(jobs.size, List<Size>())
  for at, job in jobs {
    for input in job.inputs { users[input].push(at) }
  }

  users
}

// Returns what each job holds while it's made depth first, beyond its own size. That's exact if no
// input is shared.
fn extra_memory(jobs: [Job]) -> List<Int> {
  var extra = List<Int>()
  for job in jobs {
    var held = 0, most = 0
    for input in reverse hardest_last(job.inputs, extra) {
      held += jobs[input].size
      most = max(most, held + extra[input])
    }

    extra.push(max(most - job.size, held))
  }

  extra
}

// Returns the most bytes that are held at once, if none of them go on the disk.
fn most_held(jobs: [Job], wanted: [Size], order: [Size]) -> Int {
  var uses_left = List.filled(jobs.size, 0), held = 0, most = 0
  for input in wanted + jobs.flat_map(job => job.inputs) { uses_left[input] += 1 }
  for at in order {
    held += jobs[at].size
    most = max(most, held)
    for input in jobs[at].inputs {
      uses_left[input] -= 1
      if uses_left[input] == 0 { held -= jobs[input].size }
    }
  }

  most
}

// The rest is only for claims, and is never compiled.

// No version is in the list twice, and each comes after its absent inputs.
pub spec fn has_inputs_first(versions: Versions, held: Held, order: [VersionId]) -> Bool {
  order.all_distinct(id => id) and every at, id in order {
    every input in versions.inputs_of(id) {
      not is_absent(versions, input, held) or order[..at].has(input)
    }
  }
}

spec fn has_earlier_inputs(jobs: [Job]) -> Bool {
  every at, job in jobs {
    every input in job.inputs { input < at }
  }
}

// Each job runs once, after its inputs.
spec fn is_schedule(jobs: [Job], order: [Size]) -> Bool {
  order.all_distinct(at => at)
    and (every at: Size { order.has(at) == (at < jobs.size) })
    and is_in_order(jobs, order)
}

spec fn is_in_order(jobs: [Job], order: [Size]) -> Bool {
  every turn, at in order {
    at < jobs.size and every input in jobs[at].inputs { order[..turn].has(input) }
  }
}
