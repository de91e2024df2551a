// Lemmas about lists that have no repeats.

// A sum over some of a list's items is a sum over all of them, with 0 for the others.
pub proof fn sum_of_subset<T: Exact + Equal>(some_of: [T], all: [T], f: fn(T) -> Int) {
  require some_of.all_distinct(x => x), all.all_distinct(x => x)
  require every x in some_of { all.has(x) }
  claim some_of.sum(f) == all.sum(x => if some_of.has(x) { f(x) } else { 0 })

  if some_of.last() is some(last) {
    rest = some_of[..some_of.size - 1]
    sum_of_subset(rest, all, f)
    if all.find(last) is some(at) {
      sum_differs_at(
        all,
        at,
        x => if some_of.has(x) { f(x) } else { 0 },
        x => if rest.has(x) { f(x) } else { 0 },
      )
    }
  }
}

pub proof fn count_of_subset<T: Exact + Equal>(some_of: [T], all: [T], f: fn(T) -> Bool) {
  require some_of.all_distinct(x => x), all.all_distinct(x => x)
  require every x in some_of { all.has(x) }
  claim some_of.count(f) == all.count(x => some_of.has(x) and f(x))

  sum_of_subset(some_of, all, x => Int(f(x)))
}
