// Holds the inputs that a rebuild has made but couldn't put on the disk, each until its last use.
// So a long chain of recipes needs memory for just a link or two.
import ./versions { VersionId }

pub type Scratch { uses_left: Map<VersionId, Int>, pub readonly held: Map<VersionId, List<u8>> }
  // Nothing is held after its last use.
  claim every id, _ in @held { @uses_of(id) > 0 }

pub fn Scratch.new() -> Scratch { Scratch { uses_left: Map(), held: Map() } }

// Notes that a recipe with these inputs is going to run.
pub fn Scratch.plan_uses(edit self, inputs: [VersionId]) {
  claim identical(@held, old @held)
  claim every id: VersionId { @uses_of(id) == (old self).uses_of(id) + inputs.count_of(id) }

  for at, input in inputs {
    invariant every id: VersionId {
      @uses_of(id) == (old self).uses_of(id) + inputs[..at].count_of(id)
    }

    @uses_left.get_or_insert(input, 0) += 1
  }
}

pub fn Scratch.hold(edit self, id: VersionId, take bytes: List<u8>) {
  proved require @uses_of(id) > 0
  claim identical(@uses_left, old @uses_left)
  claim every other: VersionId {
    @held.get(other) == if other == id { bytes } else { (old @held).get(other) }
  }

  @held[id] = bytes
}

// Returns an input's contents, for one of its planned uses.
pub fn Scratch.use(edit self, id: VersionId) -> List<u8> {
  proved require @held.has(id)
  claim (old @held).get(id) == result
  claim every other: VersionId {
    @uses_of(other) == (old self).uses_of(other) - Int(other == id)
  }

  claim @held.get(id) == if @uses_of(id) > 0 { result } else { none }
  claim every other: VersionId { other == id or @held.get(other) == (old @held).get(other) }

  @uses_left[id] -= 1
  if @uses_left[id] > 0 { return @held[id] }
  @held.swap_remove(id) else panic("an input is rebuilt before the recipes that use it")
}

// The rest is only for claims, and is never compiled.

pub spec fn Scratch.uses_of(self, id: VersionId) -> Int { @uses_left.get(id) else 0 }
