// Keeps the versions' contents on the disk. It knows versions only by id, and not by name.
import crc
import ./blocks { Disk }
import ./errors { Error, Shortage }
import ./versions { Derived, Recipe, VersionId, Versions }

pub type Store { pub readonly disk: Disk, pub readonly versions: Versions }

pub fn Store.new(take disk: Disk) -> Store { Store { disk, versions: Versions.new() } }

// Adds an original, in place of the version that had its name, if there was one.
pub fn Store.add_original(edit self, bytes: [u8], replaced: VersionId?) -> VersionId {
  needed = @disk.blocks_for(bytes.size)
  if needed > @disk.free_blocks() {
    check_room(needed, @disk.free_blocks() + (replaced.map(id => @blocks_freed_with(id)) else 0))
  }

  if replaced is some(id) { @release(id) }
  @versions.add(:original(@disk.store(bytes)))
}

// Runs a recipe and adds what it makes, in place of the version that had its name, if there was
// one.
pub fn Store.add_derived<E>(
  edit self,
  take recipe: Recipe,
  replaced: VersionId?,
  run: fn(Str, [List<u8>]) -> List<u8> fails E,
) -> VersionId {
  for input in recipe.inputs {
    if not @versions.has(input) { fail Error.unknown_input(input) }
  }

  bytes = run(recipe.command, recipe.inputs.map(input => @read(input)))
  check_room(@disk.blocks_for(bytes.size), @disk.free_blocks())
  contents = @disk.store(bytes)
  derived = Derived { recipe, size: bytes.size, checksum: crc.crc64(0, bytes), contents }

  // The new version is added first, since the one that it replaces may be among its inputs.
  id = @versions.add(:derived(derived))
  if replaced is some(old_id) { @release(old_id) }
  id
}

// Records that a version has lost its name, and frees the blocks that are no longer needed.
pub fn Store.release(edit self, id: VersionId) {
  for (_, version) in take @versions.release(id) {
    if version.contents() is some(contents) { @disk.release(contents) }
  }
}

pub fn Store.read(self, id: VersionId) -> List<u8> {
  @disk.read(@versions.at(id).contents() else panic("nothing is dropped yet"))
}

fn Store.blocks_freed_with(self, id: VersionId) -> Int {
  @versions.released_with(id).sum(each => @versions.at(each).contents()?.blocks.size else 0)
}

fn check_room(needed_blocks: Int, available_blocks: Int) {
  if needed_blocks > available_blocks {
    fail Error.full(Shortage { needed_blocks, available_blocks })
  }
}
