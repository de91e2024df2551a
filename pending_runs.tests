import ./bare_versions { add_emptied }

test "an input is held until its last planned use, and no longer" {
  var versions = Versions.new(), pending = PendingRuns.new()
  id = add_emptied(edit versions, made: "render")
  (runs, repeats) = (each(1, 2, 5), each(1, 2))
  inputs = List.filled(repeats, id)
  for n in 0..runs { pending.plan(versions, versions.upcoming_id(n), inputs) }
  _ = pending.take_inputs(id, [], versions, Disk.new(0, 1))
  pending.hold(id, copy "render".bytes)
  for n in 0..runs {
    expect pending.held.has(id)
    given = pending.take_inputs(versions.upcoming_id(n), inputs, versions, Disk.new(0, 1))
    expect given == List.filled(repeats, copy "render".bytes)
  }

  expect pending.held.is_empty()
}

test "an emptied chain that many runs need is held a link at a time" {
  var versions = Versions.new(), pending = PendingRuns.new(), links = List<VersionId>()
  for _ in 0..10 {
    links.push(add_emptied(edit versions, links.last_items(1), "render"))
  }

  for n in 0..3 { pending.plan(versions, versions.upcoming_id(n), links[9..]) }
  for link in links {
    _ = pending.take_inputs(link, versions.at(link).inputs(), versions, Disk.new(0, 1))
    pending.hold(link, copy "render".bytes)
    expect pending.held.keys() == [link]
  }
}
