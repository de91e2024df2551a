// Holds the inputs that a rebuild has made but couldn't put on the disk, each until its last use.
// So a long chain of recipes needs memory for just a link or two.
import ./versions { VersionId }

pub type Scratch { uses_left: Map<VersionId, Int>, pub readonly held: Map<VersionId, List<u8>> }

pub fn Scratch.new() -> Scratch { Scratch { uses_left: Map(), held: Map() } }

// Notes that a recipe with these inputs is going to run.
pub fn Scratch.plan_uses(edit self, inputs: [VersionId]) {
  for input in inputs { @uses_left.increment(input) }
}

pub fn Scratch.hold(edit self, id: VersionId, take bytes: List<u8>) { @held[id] = bytes }

// Returns an input's contents, for one of its planned uses.
pub fn Scratch.use(edit self, id: VersionId) -> List<u8> {
  claim (old @held).get(id) == result

  // It's let go at its last use, and not before.
  claim @uses_left.get(id) == (old @uses_left)[id] - 1
  claim @held.get(id) == if @uses_left[id] > 0 { result } else { none }
  claim every other: VersionId { other == id or @held.get(other) == (old @held).get(other) }

  @uses_left[id] -= 1
  if @uses_left[id] > 0 { return @held[id] }
  @held.swap_remove(id) else panic("an input is rebuilt before the recipes that use it")
}
