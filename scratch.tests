import ./blocks { Disk }
import ./versions { Versions }

test "an input is held until its last planned use, and no longer" {
  var disk = Disk.new(0, 1), versions = Versions.new(), scratch = Scratch.new()
  id = versions.add(:original(disk.store("")))
  uses = each(1, 2, 5)
  scratch.plan_uses(List.filled(uses, id))
  scratch.hold(id, copy "render".bytes)
  for _ in 0..uses {
    expect scratch.held.has(id)
    expect scratch.use(id) == "render".bytes
  }

  expect scratch.held.is_empty()
}
