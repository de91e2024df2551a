// A file system that frees space by dropping the contents of files that can be made again. It keeps
// their names and recipes, and rebuilds them when they're opened. README.md has an example.

pub module

import xxh
import ./blocks
import ./errors
import ./files { Files }
import ./fingerprint
import ./freshness
import ./refresh
import ./reports
import ./store { Store }
import ./versions
import ./work_cache

pub type BlockSize = blocks.BlockSize
pub type Error = errors.Error
pub type FileInfo = reports.FileInfo
pub type Fingerprint = fingerprint.Fingerprint
pub type Mismatch = errors.Mismatch
pub type OldVersion = reports.OldVersion
pub type Recipe = versions.Recipe
pub type Shortage = errors.Shortage
pub type State = reports.State
pub type VersionId = versions.VersionId

pub type FileSystem { files: Files, store: Store }
  // Every name has a version of its own, which is kept for it.
  claim every _, id in @files.names { @store.versions.pinned_record(id) is not none }
  claim every name, id in @files.names {
    every other, other_id in @files.names { name == other or id != other_id }
  }
  // No version is kept for a name that it has lost.
  claim every id: VersionId {
    if @store.versions.is_pinned(id) {
      any _, named in @files.names { named == id }
    }
  }
  // A new version never finds itself in a file by accident.
  claim every id: VersionId { @files.file_of(id) is none or @store.versions.has_issued(id) }
  // Only two calls move a version that's kept from its file.
  claim every pub method except [remove, rename] {
    every id: VersionId {
      if @store.versions.has(id) and (old @store.versions).has(id) {
        @files.file_of(id) == (old @files).file_of(id)
      }
    }
  }
  // No call changes a version that's still here, even one that has lost its name.
  claim every method { @store.versions.keeps_records(old @store.versions) }
  // No call gives an original's name to a derived file, and only two leave that name unused.
  claim every pub method {
    every name: Text {
      not ((old self).names_original(name) and @names_derived(name))
    }
  }
  claim every pub method except [remove, rename] {
    every name: Text { not (old self).names_original(name) or @names_original(name) }
  }
  // What's dropped for room is what frees the most blocks for the least work, at that moment.
  claim every pub method except [drop_contents] {
    before Store.drop_contents(store, id) { store.versions.is_first_to_drop(id) }
  }

// Contents are emptied in just one way, so that no drop gets round the rule above.
claim never uses versions.Versions.swap_contents except [Store.drop_contents, Store.fill]

// Returns an empty file system on a simulated disk of `capacity` blocks.
pub fn FileSystem.new(capacity: u32, block_size: BlockSize = 4096) -> FileSystem {
  claim result.free_blocks() == capacity and result.store.disk.block_size == block_size
  claim every name: Text { result.version(name) is none }

  FileSystem { files: Files.new(), store: Store.new(capacity, block_size) }
}

// Saves an original, in place of any file with that name, and returns its version. It drops other
// contents if it needs their blocks, and fails with :full, changing nothing, if that won't do.
//
// If the file is already an original with just these bytes, nothing changes, and it keeps its
// version. A derived file is always replaced, or what was saved could be dropped or refreshed.
pub fn FileSystem.write(edit self, name: Str, bytes: [u8]) -> ignorable VersionId fails Error {
  spec is_skipped = (old self).record(name) is some(:original(was)) and was.written == bytes

  claim if succeeds {
    @record(name) is some(:original(saved)) and saved.written == bytes and @version(name) == result
  }

  claim every other: Text { other == name or @record(other) == (old self).record(other) }
  claim if fails or is_skipped { identical(self, old self) }
  claim if succeeds { is_skipped or not (old @store.versions).has_issued(result) }

  // Unless it's skipped, it's refused just when the originals that would still be needed leave too
  // few blocks.
  claim fails
    == (not is_skipped
      and bytes.size.ceil_div(old @store.disk.block_size)
        > (old @store).room_without((old self).version(name)))

  claim before Store.drop_contents(store, _) {
    store.disk.free_blocks() < bytes.size.ceil_div(store.disk.block_size)
  }

  if @version(name) is some(current) and @store.is_original_with(current, bytes) { return current }
  id = @store.add_original(bytes, @version(name))
  @files.put(name, id, @store.versions)
  id
}

// Writes over part of an original, or adds to its end, and returns its new version. If a recipe
// names the old version, only the blocks that the edit touches are kept twice.
//
// If the file already has these bytes there, nothing changes, and it keeps its version.
pub fn FileSystem.write_at(edit self, name: Str, offset: Size, bytes: [u8]) -> ignorable VersionId
    fails Error {
  spec is_skipped = (old self).record(name) is some(:original(had))
    and offset <= had.size
    and blocks.patched(had.written, offset, bytes) == had.written

  claim if succeeds {
    (old self).record(name) is some(:original(was))
      and offset <= was.size
      and @record(name) is some(:original(saved))
      and saved.written == blocks.patched(was.written, offset, bytes)
      and @version(name) == result
  }

  claim every other: Text { other == name or @record(other) == (old self).record(other) }
  claim if fails or is_skipped { identical(self, old self) }
  claim if succeeds { is_skipped or not (old @store.versions).has_issued(result) }

  claim succeeds
    == (is_skipped
      or ((old self).version(name) is some(id) and (old @store).can_edit(id, offset, bytes.size)))
  claim before Store.drop_contents(now, _) {
    (old self).version(name) is some(id)
      and (old @store).edit_lacks_room(now, id, offset, bytes.size)
  }

  old_id = @find(name)
  if @store.versions.at(old_id) is :derived(_) { fail Error.not_original(name) }
  if @store.is_original_with_part(old_id, offset, bytes) { return old_id }
  id = @store.add_edited(old_id, offset, bytes)
  @files.put(name, id, @store.versions)
  id
}

// Makes a file by running a recipe, and returns its version. It may replace another derived file,
// but not an original. If there's no way to make room for it, it starts out emptied.
//
// `run` is given the recipe's command and its inputs' contents, in order. It has to give the same
// bytes whenever it's given the same command and inputs.
pub fn FileSystem.derive<E>(
  edit self,
  name: Str,
  take recipe: Recipe,
  run: fn(Str, [List<u8>]) -> List<u8> fails E,
) -> ignorable VersionId fails Error | E {
  claim if succeeds {
    @record(name) is some(:derived(made)) and made.recipe == old recipe and @version(name) == result
  }

  claim if succeeds { @is_stored_if_it_fits(name) }
  claim if fails {
    (old self).record(name) is some(:original(_))
      or (any input in recipe.inputs { not (old @store.versions).has(input) })
      or store.call_routine failed _
      or store.check_rebuilt failed _
  }

  claim before Store.drop_contents(now, _) {
    last store.call_routine(_, _) returned bytes and now.needs_drop_for(bytes.size)
  }

  // What's recorded is the length and checksum of what the routine made from the recipe's inputs.
  claim if succeeds {
    last store.call_routine(command, given) returned bytes
      and command == recipe.command
      and (old @store.versions).are_inputs_of(recipe, given)
      and @record(name) is some(:derived(made))
      and made.fingerprint.matches(bytes)
  }

  claim every other: Text { other == name or @record(other) == (old self).record(other) }
  claim if fails or (old self).record(name) is some(:original(_)) {
    @record(name) == (old self).record(name)
  }

  @check_not_original(name)
  id = @store.derive(recipe, @version(name), run)
  prove every other, kept in @files.names { other == name or @store.versions.is_pinned(kept) }
  @files.put(name, id, @store.versions)
  id
}

// Returns a file's contents. If they were dropped, it rebuilds them with `run`, which is as for
// `derive`, and fails with :mismatch unless they have the recorded length and checksum.
pub fn FileSystem.open<E>(
  edit self,
  name: Str,
  run: fn(Str, [List<u8>]) -> List<u8> fails E,
) -> List<u8> fails Error | E {
  claim every file: Text { @record(file) == (old self).record(file) }
  claim if (old self).record(name) is some(:original(saved)) {
    succeeds and result == saved.written
  }

  claim if succeeds and (old self).record(name) is some(:derived(made)) {
    result.size == made.fingerprint.size and xxh.xxh64(result) == made.fingerprint.checksum
  }

  claim if succeeds { @is_stored_if_it_fits(name) }
  claim if fails {
    (old self).record(name) is none or store.call_routine failed _ or store.check_rebuilt failed _
  }

  claim before Store.drop_contents(now, _) {
    (old self).dropped_fingerprint(name) is some(recorded) and now.needs_drop_for(recorded.size)
  }

  // A recipe is run on the versions that it names, whatever has become of their files since.
  claim before store.call_routine(command, given) {
    (old @store.versions).has_recipe(command, given)
  }

  @store.open(@find(name), run)
}

// Brings these files up to date in turn, each after its inputs, and returns the names of the files
// that it remade, in order. Each is remade as `derive` would, with the same `run`, except that no
// version's recipe runs twice: whatever the call still needs is held in memory if it isn't stored.
//
// It fails with :missing or :circle before anything runs or changes. After any other failure, the
// files that it had remade stay so.
pub fn FileSystem.refresh<E>(
  edit self,
  names: [Text],
  run: fn(Str, [List<u8>]) -> List<u8> fails E,
) -> ignorable List<Text> fails Error | E {
  spec start = refresh.Snapshot { files: old @files, versions: old @store.versions }

  claim if succeeds {
    every name in names {
      (old self).version(name) is some(was)
        and @version(name) is some(id)
        and not @is_out_of_date(name)
        and refresh.is_made_afresh(@store.versions, id, start, was)
    }
  }

  claim every file: Text {
    (@version(file) == (old self).version(file) and @record(file) == (old self).record(file))
      or ((old self).names_derived(file)
        and (old self).is_out_of_date(file)
        and (old self).is_needed_for(names, file)
        and @names_derived(file))
  }

  claim if succeeds {
    every file: Text {
      result.has(file) == (@version(file) != (old self).version(file))
    }
  }

  // It's refused for just two reasons, and a full disk isn't one of them.
  claim if fails {
    store.call_routine failed _
      or store.check_rebuilt failed _
      or (identical(self, old self)
        and store.call_routine never called
        and ((fails Error.missing(name) and names.has(name) and @version(name) is none)
          or (fails Error.circle(name) and @is_on_circle(names, name))))
  }

  // No version's recipe runs twice, whether to remake it or to rebuild it.
  claim before Store.run_recipe(_, next) { Store.run_recipe(id: next) never called }
  claim never uses store.call_routine except [Store.run_recipe]

  // Recipes are only run, and contents dropped, by the call that `derive` makes, and on its terms.
  claim never uses Store.drop_contents except [Store.add_derived]
  claim never uses store.call_routine except [Store.add_derived]

  wanted = names.map(name => @find(name))
  prove wanted == @versions_of(names)
  order = freshness.remaking_order(@store.versions, @files, wanted)
  refresh.remake_all(edit @files, edit @store, order, run)
}

// Drops contents, as a write would, until at least `count` blocks are free. If that's more than
// `available_blocks`, it fails and drops nothing.
pub fn FileSystem.make_room(edit self, count: Size) fails Error {
  claim every file: Text { @record(file) == (old self).record(file) }
  claim fails == (count > (old self).available_blocks())
  claim if succeeds { @free_blocks() >= count } else { identical(self, old self) }
  claim before Store.drop_contents(store, _) { store.disk.free_blocks() < count }

  @store.make_room(count)
}

// Empties a derived file now, without waiting for the disk to fill up.
pub fn FileSystem.drop_contents(edit self, name: Str) fails Error {
  claim succeeds == ((old self).record(name) is some(:derived(_)))
  claim if succeeds { @is_emptied(name) } else { identical(self, old self) }
  claim every id: VersionId {
    id == @version(name) or @store.versions.get(id) == (old @store.versions).get(id)
  }

  claim every file: Text { @record(file) == (old self).record(file) }

  id = @find(name)
  if @store.versions.at(id) is :original(_) { fail Error.is_original(name) }
  @store.drop_contents(id)
}

pub fn FileSystem.remove(edit self, name: Str) fails Error {
  claim fails == ((old self).record(name) is none) and @record(name) is none
  claim Store.drop_contents never called
  claim @files.has_moved(old @files, name, none)
  claim every other: Text { other == name or @record(other) == (old self).record(other) }

  id = @files.remove(name) else fail Error.missing(name)
  @store.release(id)
}

// Gives a file a new name, in place of any other file with that name. It keeps its version. A
// derived file can't replace an original, so that fails with :is_original and changes nothing.
pub fn FileSystem.rename(edit self, name: Str, new_name: Str) fails Error {
  claim fails
    == ((old self).record(name) is none
      or ((old self).names_derived(name) and (old self).names_original(new_name)))
  claim Store.drop_contents never called
  claim if succeeds { @files.has_moved(old @files, name, new_name) }
  claim if succeeds {
    @record(new_name) == (old self).record(name)
      and @version(new_name) == (old self).version(name)
      and (name == new_name or @record(name) is none)
  } else {
    identical(self, old self)
  }

  claim every other: Text {
    other == name or other == new_name or @record(other) == (old self).record(other)
  }

  id = @find(name)
  if @store.versions.at(id) is :derived(_) { @check_not_original(new_name) }
  if @files.rename(name, new_name) is some(replaced) { @store.release(replaced) }
}

// Returns a file's current version, or none if there's no such file.
pub fn FileSystem.version(self, name: Str) -> VersionId? { try @files.names.get(name) }

// Describes a file without rebuilding it, or returns none if there's no such file.
pub fn FileSystem.info(self, name: Str) -> FileInfo? {
  // It looks at no other version, so it takes no time for what the inputs were made from.
  claim before versions.Versions.at(_, id) { id == @version(name) }

  version = try @version(name)
  reports.describe(version, @store.versions.at(version))
}

// Returns the work of a file's recipe and of the emptied inputs that a rebuild would run now, or
// none for an original or a missing file. It visits each of those inputs.
pub fn FileSystem.rebuild_work(self, name: Str) -> Int? {
  claim (result is not none) == @names_derived(name)
  claim if result is some(work) and @version(name) is some(id) {
    work == @store.versions.work_of(id, [])
  }

  id = try @version(name)
  if @store.versions.at(id) is :original(_) {
    none
  } else {
    work_cache.rebuild_work(@store.versions, id)
  }
}

// Returns the names of all the files, sorted.
pub fn FileSystem.list(self) -> List<Text> { @files.names.keys().sorted() }

// Returns the sorted names of the files that are out of date. README.md says what that means.
pub fn FileSystem.out_of_date(self) -> List<Text> {
  claim every name: Text { result.has(name) == @is_out_of_date(name) }

  @files.names_among(freshness.out_of_date(@store.versions, @files))
}

// Returns the versions that are kept but have no name, oldest first.
pub fn FileSystem.old_versions(self) -> List<OldVersion> {
  claim every id: VersionId {
    result.any(kept => kept.version == id)
      == (@store.versions.has(id) and not @store.versions.is_pinned(id))
  }

  claim every kept in result { reports.is_description(kept, @store.versions, @files) }

  reports.old_versions(@store.versions, @files)
}

// Returns the sorted names of the files that are made from a version, at any depth.
pub fn FileSystem.made_from(self, version: VersionId) -> List<Text> {
  claim every name: Text {
    result.has(name) == (@version(name) is some(id) and @store.versions.is_made_from(id, version))
  }

  if not @store.versions.has(version) { return [] }
  @files.names_among(@store.versions.made_from(version))
}

pub fn FileSystem.free_blocks(self) -> Int { @store.disk.free_blocks() }

// Returns how many blocks would be free if everything that can be remade were dropped.
pub fn FileSystem.available_blocks(self) -> Int { @store.available_blocks() }

fn FileSystem.find(self, name: Str) -> VersionId { @version(name) else fail Error.missing(name) }

// Call this before a name is given to a derived file.
fn FileSystem.check_not_original(self, name: Str) {
  if @version(name) is some(id) and @store.versions.at(id) is :original(_) {
    fail Error.is_original(name)
  }
}

// The rest is only for claims, and is never compiled.

// What makes a file what it is: an original's bytes and blocks, or else its recipe and fingerprint.
spec fn FileSystem.record(self, name: Str) -> versions.Version? {
  @store.versions.pinned_record(try @files.names.get(name))
}

spec fn FileSystem.names_original(self, name: Str) -> Bool { @record(name) is some(:original(_)) }

spec fn FileSystem.names_derived(self, name: Str) -> Bool { @record(name) is some(:derived(_)) }

spec fn FileSystem.is_out_of_date(self, name: Str) -> Bool {
  @files.names.get(name) is some(id) and freshness.is_out_of_date(@store.versions, @files, id)
}

// A refresh of these names has to have this file up to date, since it's named or is waited for.
spec fn FileSystem.is_needed_for(self, names: [Text], file: Str) -> Bool {
  @files.names.get(file) is some(id)
    and freshness.is_needed_for(@store.versions, @files, @versions_of(names), id)
}

// All these names are in use, and lead to a file that would have to be up to date before itself.
spec fn FileSystem.is_on_circle(self, names: [Text], file: Str) -> Bool {
  (every name in names { @files.names.has(name) })
    and freshness.is_on_circle(@store.versions, @files, @versions_of(names), file)
}

spec fn FileSystem.versions_of(self, names: [Text]) -> [VersionId] {
  names.filter_map(name => @files.names.get(name))
}

// A file is only emptied if it wouldn't fit with everything else dropped.
spec fn FileSystem.is_stored_if_it_fits(self, name: Str) -> Bool {
  @files.names.get(name) is some(id) and @store.is_stored_if_it_fits(id)
}

spec fn FileSystem.is_emptied(self, name: Str) -> Bool {
  @files.names.get(name) is some(id) and @store.versions.is_emptied(id)
}

// The fingerprint of a file that's emptied.
spec fn FileSystem.dropped_fingerprint(self, name: Str) -> Fingerprint? {
  @store.versions.dropped_fingerprint(try @files.names.get(name))
}

pub proof fn FileSystem.every_file_has_a_route(self, name: Str) {
  claim if @files.names.get(name) is some(id) { @store.versions.has_route(id, @store.disk) }

  if @files.names.get(name) is some(id) {
    @store.versions.every_version_has_a_route(id, @store.disk)
  }
}

// A block is in use just when some version has it, and a version is only kept while a file needs
// it.
pub proof fn FileSystem.keeps_just_what_is_needed(self, block: u32) {
  claim (@store.disk.holders_of(block) > 0) == any id: VersionId {
    @store.versions.is_needed(id, none) and @store.versions.holds(id, block)
  }

  prove every id: VersionId {
    @store.versions.is_needed(id, none) == @store.versions.has(id)
  } by {
    @store.versions.every_version_is_needed(id)
  }

  @store.versions.counts_each_holder()
}

// All of the disk is available, apart from the blocks of the originals that files need.
pub proof fn FileSystem.only_originals_take_room(self) {
  claim @available_blocks() == @store.room_without(none)

  @store.available_is_all_but_originals()
}
