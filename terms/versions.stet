// The terms that claims use for what's in versions.stet. None of this is compiled.
part of versions

// ---- One version

pub spec fn Versions.get(self, id: VersionId) -> Version? { (try @nodes.get(id)).version }

pub spec fn Versions.has_issued(self, id: VersionId) -> Bool { id.number < @next_number }

// The number of ids that have been given out.
pub spec fn Versions.issued(self) -> Int { @next_number }

pub spec fn Versions.is_pinned(self, id: VersionId) -> Bool {
  @nodes.get(id) is some(node) and node.is_pinned
}

pub spec fn Versions.is_input(self, id: VersionId) -> Bool {
  @nodes.get(id) is some(node) and not node.dependents.is_empty()
}

pub spec fn Versions.inputs_of(self, id: VersionId) -> [VersionId] {
  version = @get(id) else return []
  version.inputs()
}

// All of a version that mustn't change: an original's bytes and blocks, or else its recipe and
// fingerprint.
pub spec fn Version.record(self) -> Version {
  match self {
    :original(_) => self
    :derived(derived) => :derived(Derived { ..derived, contents: none })
  }
}

// The record of a version that's pinned.
pub spec fn Versions.pinned_record(self, id: VersionId) -> Version? {
  node = try @nodes.get(id)
  if node.is_pinned { node.version.record() } else { none }
}

// The fingerprint of a version that's emptied.
pub spec fn Versions.dropped_fingerprint(self, id: VersionId) -> Fingerprint? {
  :derived(derived) = (try @nodes.get(id)).version else return none
  if derived.contents is none { derived.fingerprint } else { none }
}

// The version is still here, and has no contents. Code asks that of the Version itself.
pub spec fn Versions.is_emptied(self, id: VersionId) -> Bool {
  @dropped_fingerprint(id) is not none
}

pub spec fn VersionId.is_at_most(self, other: VersionId) -> Bool { @number <= other.number }

// An older version has a smaller one.
pub spec fn VersionId.order(self) -> Int { @number }

pub spec fn is_oldest_first(ids: [VersionId]) -> Bool {
  every j in 0..ids.size {
    every i in 0..j { ids[i] < ids[j] }
  }
}

// A chain of one or more inputs leads from `id` to `source`.
pub spec fn Versions.is_made_from(self, id: VersionId, source: VersionId) -> Bool {
  claim if result { @has(source) }
  decreases id.number

  any input in @inputs_of(id) { input == source or @is_made_from(input, source) }
}

// The version is an input of this recipe, or of one of these users.
pub spec fn Versions.is_input_of_any(
  self,
  id: VersionId,
  recipe: Recipe,
  users: [VersionId],
) -> Bool {
  recipe.inputs.has(id) or any user in users { @inputs_of(user).has(id) }
}

// ---- What a version reads as

// An original reads as just what was written. A derived version reads as something that has its
// recorded length and checksum.
pub spec fn Versions.may_read_as(self, id: VersionId, bytes: [u8]) -> Bool {
  version = @get(id) else return false
  match version {
    :original(contents) => bytes == contents.written
    :derived(derived) => derived.fingerprint.matches(bytes)
  }
}

// These are the contents of the exact versions that a recipe names, in its order.
pub spec fn Versions.are_inputs_of(self, recipe: Recipe, given: [List<u8>]) -> Bool {
  given.size == recipe.inputs.size and every i, id in recipe.inputs { @may_read_as(id, given[i]) }
}

// This version's recipe has this command, and names inputs that read as these.
pub spec fn Versions.is_recipe_of(self, id: VersionId, command: Str, given: [List<u8>]) -> Bool {
  @get(id) is some(:derived(made))
    and made.recipe.command == command
    and @are_inputs_of(made.recipe, given)
}

pub spec fn Versions.has_recipe(self, command: Str, given: [List<u8>]) -> Bool {
  any id: VersionId { @is_recipe_of(id, command, given) }
}

// Each stored version's blocks hold its own bytes, which for a derived one match its fingerprint.
pub spec fn Versions.is_intact_on(self, disk: Disk) -> Bool {
  every id: VersionId {
    if @get(id) is some(version) and version.contents() is some(contents) {
      disk.has(contents) and @may_read_as(id, contents.written)
    }
  }
}

// The disk holds a version's bytes, or all of its inputs have a route to such data, with no cycle.
pub spec fn Versions.has_route(self, id: VersionId, disk: Disk) -> Bool {
  decreases id.number

  version = @get(id) else return false
  if version.contents() is some(contents) {
    return disk.has(contents) and @may_read_as(id, contents.written)
  }

  every input in version.inputs() { input.number < id.number and @has_route(input, disk) }
}

// ---- What a call changes

// An id never comes to mean something else, whether or not its version is still pinned.
pub spec fn Versions.keeps_records(self, before: Versions) -> Bool {
  @next_number >= before.next_number and every id: VersionId {
    if @get(id) is some(now) and before.has_issued(id) {
      before.get(id) is some(was) and now.record() == was.record()
    }
  }
}

// No version has come or gone, or been released, and each has the record that it had. So the most
// that can have happened to one is that it was emptied or filled.
pub spec fn Versions.only_empties_or_fills(self, before: Versions) -> Bool {
  @next_number == before.next_number and every id: VersionId {
    @has(id) == before.has(id)
      and @is_pinned(id) == before.is_pinned(id)
      and @is_input(id) == before.is_input(id)
      and if @has(id) { @at(id).record() == before.at(id).record() }
  }
}

// Every version is as it was, or else has been emptied.
pub spec fn Versions.only_empties(self, before: Versions) -> Bool {
  every id: VersionId { @get(id) == before.get(id) or @is_emptied(id) }
}

// `added` is a new pinned version, and no other has changed, apart from the one that it replaced.
pub spec fn Versions.replaces(
  self,
  before: Versions,
  replaced: VersionId?,
  added: VersionId,
) -> Bool {
  @is_pinned(added)
    and not before.has_issued(added)
    and @keeps_records(before)
    and every id: VersionId {
      id == added or @is_pinned(id) == (id != replaced and before.is_pinned(id))
    }
}

pub spec fn Versions.has_issued_just(self, before: Versions, added: VersionId) -> Bool {
  added.number == before.next_number and @next_number == before.next_number + 1
}

pub spec fn Versions.adds_only(self, before: Versions, added: VersionId) -> Bool {
  every id: VersionId { id == added or before.has(id) or not @has(id) }
}

// `edited` is an original that reads as `id` did, apart from these bytes at this offset.
pub spec fn Versions.is_edit_of(
  self,
  edited: VersionId,
  before: Versions,
  id: VersionId,
  offset: Size,
  bytes: [u8],
) -> Bool {
  before.get(id) is some(:original(was))
    and offset <= was.size
    and @get(edited) is some(:original(saved))
    and saved.written == patched(was.written, offset, bytes)
}

// These versions and the removed ones together are just the ones that there were before.
pub spec fn Versions.is_rest_of(self, before: Versions, removed: [(VersionId, Version)]) -> Bool {
  (every (id, version) in removed { before.get(id) == version and not @has(id) })
    and (every id: VersionId {
      @get(id) == before.get(id) or any (gone, _) in removed { gone == id }
    })
    and every block: u32 {
      before.holders_of(block) == @holders_of(block) + removed.count(gone => gone.1.holds(block))
    }
}

// ---- Who has a block

pub spec fn Version.holds(self, block: u32) -> Bool {
  @contents() is some(contents) and contents.blocks.has(block)
}

pub spec fn Versions.holds(self, id: VersionId, block: u32) -> Bool {
  @get(id) is some(version) and version.holds(block)
}

pub spec fn Versions.newer_one_holds(self, id: VersionId, block: u32) -> Bool {
  any newer: VersionId { id < newer and @holds(newer, block) }
}

// The number of versions whose contents have this block.
pub spec fn Versions.holders_of(self, block: u32) -> Int { holders_in(@nodes, block) }

spec fn holders_in(nodes: Map<VersionId, Node>, block: u32) -> Int {
  nodes.entry_list().count(entry => entry.value.version.holds(block))
}

// The blocks of a derived version that's stored, and otherwise 0.
pub spec fn Versions.droppable_blocks(self, id: VersionId) -> Int {
  some(:derived(derived)) = @get(id) else return 0
  derived.contents?.blocks.size else 0
}

// No derived version shares a block with any other version.
pub spec fn Versions.only_originals_share(self) -> Bool {
  every id: VersionId {
    every other: VersionId {
      every block: u32 {
        if id != other and @holds(id, block) and @holds(other, block) {
          @get(id) is some(:original(_))
        }
      }
    }
  }
}

// ---- What's needed

// A version is pinned, or is an input of one that's needed. If `unpinned` is given, this is what
// would be needed once that version had been released.
pub spec fn Versions.is_needed(self, id: VersionId, unpinned: VersionId?) -> Bool {
  decreases @next_number - id.number

  node = @nodes.get(id) else return false
  (node.is_pinned and id != unpinned) or any user in node.dependents { @is_needed(user, unpinned) }
}

// Some original that's needed has this block, so no dropping can free it.
pub spec fn Versions.must_keep(self, block: u32, unpinned: VersionId?) -> Bool {
  any id: VersionId {
    @get(id) is some(:original(_)) and @holds(id, block) and @is_needed(id, unpinned)
  }
}

// Every version is pinned, or is an input of another.
pub spec fn Versions.has_no_leftovers(self) -> Bool {
  opaque
  every _, node in @nodes { node.is_in_use() }
}

spec fn Node.is_in_use(self) -> Bool { @is_pinned or not @dependents.is_empty() }

// This version has no use once these have gone.
spec fn Node.goes_with(self, gone: [VersionId]) -> Bool {
  not @is_pinned and every user in @dependents { gone.has(user) }
}

spec fn Node.users_among(self, ids: [VersionId]) -> Int {
  claim 0 <= result <= @dependents.size
  claim (result == @dependents.size) == every user in @dependents { ids.has(user) }

  @dependents.keys().count(user => ids.has(user))
}

// ---- What a rebuild runs

pub spec fn Versions.counts_as_emptied(self, id: VersionId, also: [VersionId]) -> Bool {
  @is_emptied(id) or also.has(id)
}

pub spec fn Versions.is_only_emptied_input(self, input: VersionId, id: VersionId) -> Bool {
  @inputs_of(id).has(input)
    and every other in @inputs_of(id) { @is_emptied(other) == (other == input) }
}

pub spec fn Versions.are_emptied_inputs(self, inputs: [VersionId], id: VersionId) -> Bool {
  every other: VersionId {
    inputs.has(other) == (@inputs_of(id).has(other) and @is_emptied(other))
  }
}

// Rebuilding `id` would rebuild `other` first, since a chain of emptied inputs leads to it. The
// versions in `also` count as emptied, whether or not they are.
pub spec fn Versions.would_run(self, id: VersionId, other: VersionId, also: [VersionId]) -> Bool {
  claim if result { other.number < id.number and @counts_as_emptied(other, also) }
  decreases id.number

  any input in @inputs_of(id) {
    @counts_as_emptied(input, also) and (input == other or @would_run(input, other, also))
  }
}

// The same, for a recipe that has these inputs.
pub spec fn Versions.would_run_for(self, inputs: [VersionId], other: VersionId) -> Bool {
  any input in inputs {
    @is_emptied(input) and (input == other or @would_run(input, other, []))
  }
}

// The list has the emptied inputs of the recipe and of its own members, and nothing else.
pub spec fn Versions.are_emptied_behind(self, recipe: Recipe, ids: [VersionId]) -> Bool {
  every id: VersionId {
    ids.has(id) == (@is_emptied(id) and @is_input_of_any(id, recipe, ids))
  }
}

// ---- Work, and the order of dropping

pub spec fn Versions.own_work(self, id: VersionId) -> Int {
  if @get(id) is some(:derived(derived)) { derived.recipe.work } else { 0 }
}

// The work of a version's own recipe, and once each of the others that its rebuild would run.
pub spec fn Versions.work_of(self, id: VersionId, also: [VersionId]) -> Int {
  opaque

  claim result >= @own_work(id)

  @own_work(id) + ids_below(id.number).sum(other => @share_of(id, other, also))
}

// A recipe with these inputs would rebuild just the `emptied` versions, which take this much work.
pub spec fn Versions.is_work_of_inputs(
  self,
  inputs: [VersionId],
  emptied: [VersionId],
  work: Int,
) -> Bool {
  opaque
  emptied.all_distinct(id => id)
    and work == emptied.sum(id => @own_work(id))
    and every id: VersionId { emptied.has(id) == @would_run_for(inputs, id) }
}

spec fn Versions.share_of(self, id: VersionId, other: VersionId, also: [VersionId]) -> Int {
  if @would_run(id, other, also) { @own_work(other) } else { 0 }
}

spec fn ids_below(end: Size) -> [VersionId] {
  claim result.size == end and every i, id in result { id.number == i }
  claim every id: VersionId { result.has(id) == (id.number < end) }

  if end == 0 { [] } else { ids_below(end - 1) + [VersionId { number: end - 1 }] }
}

// It frees more blocks per unit of work. In a tie it's the larger, and then the older.
pub spec fn Versions.drops_before(self, id: VersionId, other: VersionId) -> Bool {
  blocks = @droppable_blocks(id)
  other_blocks = @droppable_blocks(other)
  lead = blocks * @work_of(other, []) - other_blocks * @work_of(id, [])
  lead > 0 or (lead == 0 and (blocks > other_blocks or (blocks == other_blocks and id < other)))
}

// Of all the derived versions that have blocks, this is the one that should go.
pub spec fn Versions.is_first_to_drop(self, id: VersionId) -> Bool {
  opaque
  @droppable_blocks(id) > 0 and every other: VersionId {
    other == id or @droppable_blocks(other) == 0 or @drops_before(id, other)
  }
}
