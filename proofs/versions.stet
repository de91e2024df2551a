// Lemmas about versions.
part of versions

pub proof fn Versions.every_version_is_needed(self, id: VersionId) {
  require @has_no_leftovers()
  claim @is_needed(id, none) == @has(id)
  decreases @next_number - id.number

  if @nodes.get(id) is some(node) {
    prove every user in node.dependents { @is_needed(user, none) } by {
      @every_version_is_needed(user)
    }
  }
}

pub proof fn Versions.counts_each_holder(self) {
  claim every id: VersionId {
    every block: u32 {
      if @holds(id, block) and @holders_of(block) > 1 {
        any other: VersionId { other != id and @holds(other, block) }
      }
    }
  }

  claim every block: u32 {
    @holders_of(block) == 0 or any id: VersionId { @holds(id, block) }
  }

  claim every id: VersionId {
    if @get(id) is some(version) and version.contents() is some(contents) {
      every block in contents.blocks { @holders_of(block) > 0 }
    }
  }
}

pub proof fn Versions.every_version_has_a_route(self, id: VersionId, disk: Disk) {
  require @has(id), @is_intact_on(disk)
  claim @has_route(id, disk)
  decreases id.number

  prove every input in @at(id).inputs() { @has_route(input, disk) } by {
    @every_version_has_a_route(input, disk)
  }
}

pub proof fn Versions.all_are_needed(self) {
  require @has_no_leftovers()
  claim every id: VersionId { @is_needed(id, none) == @has(id) } by { @every_version_is_needed(id) }
}

pub spec fn Versions.any_holds(self, ids: [VersionId], block: u32) -> Bool {
  any id in ids { @holds(id, block) }
}

// Derived versions share no blocks, so together they have the sum of what each has.
pub proof fn Versions.derived_blocks_add_up(self, ids: [VersionId], all: [u32]) {
  require @only_originals_share(), ids.all_distinct(id => id), all.all_distinct(block => block)
  require every id in ids { @droppable_blocks(id) > 0 }
  require every block: u32 { all.has(block) or not @any_holds(ids, block) }
  claim all.count(block => @any_holds(ids, block)) == ids.sum(id => @droppable_blocks(id))

  if ids.last() is some(last)
      and @get(last) is some(version)
      and version.contents() is some(contents) {
    rest = ids[..ids.size - 1]
    @derived_blocks_add_up(rest, all)
    counting.count_of_subset(contents.blocks, all, _ => true)
    prove every block in all {
      Int(@any_holds(ids, block)) == Int(@any_holds(rest, block)) + Int(contents.blocks.has(block))
    }

    prove all.count(block => contents.blocks.has(block)) == @droppable_blocks(last)
  }
}

proof fn Node.counts_one_more(self, ids: [VersionId], next: VersionId) {
  require not ids.has(next)
  claim @users_among(ids + [next]) == @users_among(ids) + Int(@dependents.has(next))
}

// If a list has every version whose only uses are in that list, all the others are needed.
proof fn Versions.the_rest_are_needed(self, gone: [VersionId], unpinned: VersionId) {
  require @leaves_nothing_unused(gone, unpinned)
  claim every id, _ in @nodes { gone.has(id) or @is_needed(id, unpinned) } by {
    @one_of_the_rest_is_needed(gone, unpinned, id)
  }
}

proof fn Versions.one_of_the_rest_is_needed(
  self,
  gone: [VersionId],
  unpinned: VersionId,
  id: VersionId,
) {
  require @leaves_nothing_unused(gone, unpinned), @has(id)
  claim gone.has(id) or @is_needed(id, unpinned)
  decreases @next_number - id.number

  prove every user in @nodes[id].dependents { gone.has(user) or @is_needed(user, unpinned) } by {
    @one_of_the_rest_is_needed(gone, unpinned, user)
  }
}

spec fn Versions.leaves_nothing_unused(self, gone: [VersionId], unpinned: VersionId) -> Bool {
  every id, node in @nodes {
    gone.has(id)
      or (node.is_pinned and id != unpinned)
      or any user in node.dependents { not gone.has(user) }
  }
}

// As many of these hold a block as there are holders, just when they're all of its holders.
pub proof fn Versions.counts_holders_among(self, ids: [VersionId], block: u32) {
  require ids.all_distinct(id => id), every id in ids { @has(id) }
  claim (ids.count(id => @holds(id, block)) == @holders_of(block))
    == every id: VersionId { not @holds(id, block) or ids.has(id) }

  all = @nodes.entry_list().map(pair => pair.key)
  counting.count_of_subset(ids, all, id => @holds(id, block))
}

// What's left after a release is what would have been needed without that pin.
pub proof fn Versions.was_needed(self, before: Versions, unpinned: VersionId, id: VersionId) {
  require @has_no_leftovers(), @has(id)
  require every other: VersionId { not @has(other) or @get(other) == before.get(other) }
  require every other: VersionId {
    @is_pinned(other) == (other != unpinned and before.is_pinned(other))
  }

  claim before.is_needed(id, unpinned)
  decreases @next_number - id.number

  prove before.get(id) == @get(id) and before.is_pinned(id) == before.nodes[id].is_pinned
  prove @is_pinned(id) == @nodes[id].is_pinned
  prove every user in @nodes[id].dependents {
    before.is_needed(user, unpinned) and before.nodes[id].dependents.has(user)
  } by {
    @was_needed(before, unpinned, user)
    prove before.get(user) == @get(user)
  }
}

pub proof fn Versions.lists_its_dependents(self, id: VersionId) {
  require @has(id)
  claim every user: VersionId { @inputs_of(user).has(id) == @dependents(id).has(user) }
}

pub proof fn Versions.had_this_recipe(self, before: Versions, id: VersionId) {
  require @only_empties_or_fills(before)
  claim every command: Text {
    every given: List<List<u8>> {
      if @is_recipe_of(id, command, given) {
        before.is_recipe_of(id, command, given) and before.has_recipe(command, given)
      }
    }
  }
}

// A list that has the users of a version and of its own members has all that's made from it.
proof fn Versions.has_all_made_from(self, found: [VersionId], source: VersionId, id: VersionId) {
  require every user: VersionId {
    every input in @inputs_of(user) {
      found.has(user) or (input != source and not found.has(input))
    }
  }

  claim not @is_made_from(id, source) or found.has(id)
  decreases id.number

  prove every input in @inputs_of(id) { not @is_made_from(input, source) or found.has(input) } by {
    @has_all_made_from(found, source, input)
  }
}
