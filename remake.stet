// A file system that frees space by dropping the contents of files that can be made again. It keeps
// their names and recipes, and rebuilds them when they're opened. README.md has an example.

pub module

import ./blocks
import ./errors
import ./store { Store }
import ./versions

pub type BlockSize = blocks.BlockSize
pub type Error = errors.Error
pub type Recipe = versions.Recipe
pub type Shortage = errors.Shortage
pub type VersionId = versions.VersionId

pub type FileSystem { names: Map<Text, VersionId>, store: Store }

// Returns an empty file system on a simulated disk of `capacity` blocks.
pub fn FileSystem.new(capacity: u32, block_size: BlockSize = 4096) -> FileSystem {
  FileSystem { names: Map(), store: Store.new(blocks.Disk.new(capacity, block_size)) }
}

// Saves an original, in place of any file with that name, and returns its version.
pub fn FileSystem.write(edit self, name: Str, bytes: [u8]) -> ignorable VersionId fails Error {
  id = @store.add_original(bytes, @version(name))
  @names[name] = id
  id
}

// Makes a file by running a recipe, and returns its version. It may replace another derived file,
// but not an original.
//
// `run` is given the recipe's command and its inputs' contents, in order. It has to give the same
// bytes whenever it's given the same command and inputs.
pub fn FileSystem.derive<E>(
  edit self,
  name: Str,
  take recipe: Recipe,
  run: fn(Str, [List<u8>]) -> List<u8> fails E,
) -> ignorable VersionId fails Error | E {
  replaced = @version(name)
  if replaced is some(old_id) and @store.versions.at(old_id) is :original(_) {
    fail Error.is_original(name)
  }

  id = @store.add_derived(recipe, replaced, run)
  @names[name] = id
  id
}

pub fn FileSystem.open(self, name: Str) -> List<u8> fails Error { @store.read(@find(name)) }

pub fn FileSystem.remove(edit self, name: Str) fails Error {
  id = @names.swap_remove(name) else fail Error.missing(name)
  @store.release(id)
}

// Gives a file a new name, in place of any other file with that name. It keeps its version.
pub fn FileSystem.rename(edit self, name: Str, new_name: Str) fails Error {
  id = @names.swap_remove(name) else fail Error.missing(name)
  if @names.put(new_name, id) is some(replaced) { @store.release(replaced) }
}

// Returns a file's current version, or none if there's no such file.
pub fn FileSystem.version(self, name: Str) -> VersionId? { try @names.get(name) }

// Returns the names of all the files, sorted.
pub fn FileSystem.list(self) -> List<Text> { @names.keys().sorted() }

pub fn FileSystem.free_blocks(self) -> Int { @store.disk.free_blocks() }

fn FileSystem.find(self, name: Str) -> VersionId { @version(name) else fail Error.missing(name) }
