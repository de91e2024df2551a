import ./bare_versions { add_emptied }

test "outdated entries don't pile up while nothing is chosen" {
  var versions = Versions.new(), queue = DropQueue.new()
  id = add_emptied(edit versions)
  for _ in 0..1000 {
    queue.add(versions, id, 1)
    queue.remove(id)
  }

  var cache = WorkCache.new()
  expect queue.heap.size <= 2 and queue.best(versions, edit cache) is none
}

test "the largest sizes and costs are compared exactly" {
  var versions = Versions.new()
  older = Entry { id: add_emptied(edit versions), blocks: 0xffff_ffff, work: 1 << 62 }
  newer = Entry { id: add_emptied(edit versions), blocks: 0xffff_ffff, work: (1 << 62) - 1 }
  expect goes_before(newer, older) and not goes_before(older, newer)
}
