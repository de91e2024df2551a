// Lemmas about versions.
part of versions

pub proof fn Versions.every_version_is_needed(self, id: VersionId) {
  require @has_no_leftovers()
  claim @is_needed(id, none) == @has(id)
  decreases @next_number - id.number

  if @nodes.get(id) is some(node) {
    prove every user in node.dependents { @is_needed(user, none) } by {
      @every_version_is_needed(user)
    }
  }
}

pub proof fn Versions.counts_each_holder(self) {
  claim every id: VersionId {
    every block: u32 {
      if @holds(id, block) and @holders_of(block) > 1 {
        any other: VersionId { other != id and @holds(other, block) }
      }
    }
  }

  claim every block: u32 {
    @holders_of(block) == 0 or any id: VersionId { @holds(id, block) }
  }

  claim every id: VersionId {
    if @get(id) is some(version) and version.contents() is some(contents) {
      every block in contents.blocks { @holders_of(block) > 0 }
    }
  }
}

pub proof fn Versions.every_version_has_a_route(self, id: VersionId) {
  require @has(id)
  claim @has_route(id)
  decreases id.number

  prove every input in @at(id).inputs() { @has_route(input) } by {
    @every_version_has_a_route(input)
  }
}

pub proof fn Versions.all_are_needed(self) {
  require @has_no_leftovers()
  claim every id: VersionId { @is_needed(id, none) == @has(id) } by { @every_version_is_needed(id) }
}

pub spec fn Versions.any_holds(self, ids: [VersionId], block: u32) -> Bool {
  any id in ids { @holds(id, block) }
}

// Derived versions share no blocks, so together they have the sum of what each has.
pub proof fn Versions.derived_blocks_add_up(self, ids: [VersionId], all: [u32]) {
  require @only_originals_share(), ids.all_distinct(id => id), all.all_distinct(block => block)
  require every id in ids { @droppable_blocks(id) > 0 }
  require every block: u32 { all.has(block) or not @any_holds(ids, block) }
  claim all.count(block => @any_holds(ids, block)) == ids.sum(id => @droppable_blocks(id))

  if ids.last() is some(last)
      and @get(last) is some(version)
      and version.contents() is some(contents) {
    rest = ids[..ids.size - 1]
    @derived_blocks_add_up(rest, all)
    prove every block in contents.blocks { @holds(last, block) and @any_holds(ids, block) }
    counting.count_of_subset(contents.blocks, all, _ => true)
    prove every block in all {
      Int(@any_holds(ids, block)) == Int(@any_holds(rest, block)) + Int(contents.blocks.has(block))
    }

    prove all.count(block => contents.blocks.has(block)) == @droppable_blocks(last)
    prove all.count(block => @any_holds(ids, block))
      == all.count(block => @any_holds(rest, block))
        + all.count(block => contents.blocks.has(block))
    prove ids.sum(id => @droppable_blocks(id))
      == rest.sum(id => @droppable_blocks(id)) + @droppable_blocks(last)
  }
}
