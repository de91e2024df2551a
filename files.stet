// The files' names, and which file each version belongs to.
//
// A file may have any number of old versions, so nothing here visits them to rename or remove it.
// Each version points to a File, and a rename over another file points one File to the other, as in
// union-find.
import ./versions { VersionId, Versions }

type File {
  // This is none once the file has been removed, or has joined another.
  name: Text?,
  // The position of the File that now stands for this one.
  joined: Size? = none,
  // The longest chain of Files that leads here.
  depth: Size = 0,
}

pub type Files {
  // Each file's current version.
  pub readonly names: Map<Text, VersionId> = Map(),
  // Each version's position in `files`. Some may have gone since the last sweep.
  positions: Map<VersionId, Size> = Map(),
  files: List<File> = [],
}

// This keeps a file system with few versions from being swept every other call.
const min_sweep_size = 64

pub fn Files.new() -> Files { Files {} }

// Returns the name of the file that a version belongs to, if any. The version has to be kept.
pub fn Files.name_of(self, id: VersionId) -> Str? {
  try @files[@root_of(try @positions.get(id))].name
}

// Returns that name only if the version is its file's current one.
pub fn Files.current_name(self, id: VersionId) -> Text? {
  name = try @name_of(id)
  if @names[name] == id { name } else { none }
}

// Returns the sorted names of the files whose current versions are among these.
pub fn Files.names_among(self, ids: Set<VersionId>) -> List<Text> {
  var found = ids.filter_map(id => @current_name(id))
  found.sort()
  found
}

// Makes a new version the current one of the file with this name, which is created if need be.
pub fn Files.put(edit self, name: Str, id: VersionId, versions: Versions) {
  if @names.put(name, id) is some(replaced) {
    @positions[id] = @positions[replaced]
    if not versions.has(replaced) { @positions.swap_remove(replaced) }
  } else {
    @positions[id] = @files.size
    @files.push(File { name })
  }

  if max(@positions.size, @files.size) > 2 * versions.count() + min_sweep_size { @sweep(versions) }
}

// Makes a new version belong where another does, without making it current.
pub fn Files.put_beside(edit self, other: VersionId, id: VersionId) {
  if @positions.get(other) is some(position) { @positions[id] = position }
}

// Leaves a file's versions with no file, and returns its current one, or none if it's missing.
pub fn Files.remove(edit self, name: Str) -> VersionId? {
  id = try @names.swap_remove(name)
  @files[@root_of(@positions[id])].name = none
  id
}

// Renames a file. If it replaces another, that one's versions join it, and this returns the version
// that had the name.
pub fn Files.rename(edit self, name: Str, new_name: Str) -> VersionId? {
  id = @names.swap_remove(name) else panic("only a file that exists is renamed")
  replaced = @names.put(new_name, id)
  var root = @root_of(@positions[id])
  if replaced is some(old_id) { root = @join(root, @root_of(@positions[old_id])) }
  @files[root].name = new_name
  replaced
}

// Makes one file of two, and returns the one that stands for both. That's the deeper, so that no
// chain is longer than the logarithm of the number of Files.
fn Files.join(edit self, a: Size, b: Size) -> Size {
  (root, other) = if @files[a].depth > @files[b].depth { (a, b) } else { (b, a) }
  @files[root].depth = max(@files[root].depth, @files[other].depth + 1)
  @files[other] = File { name: none, joined: root }
  root
}

fn Files.root_of(self, position: Size) -> Size {
  var at = position
  while @files[at].joined is some(next) { at = next }
  at
}

// Forgets the versions and files that have gone. It waits until they're half of all that's here, so
// on average it adds a fixed time to each call.
fn Files.sweep(edit self, versions: Versions) {
  var positions = Map<VersionId, Size>()
  for id, _ in @positions {
    if versions.has(id) and @name_of(id) is some(name) {
      positions[id] = @names.position(name) else panic("a file's name is in use")
    }
  }

  @files = @names.map((name, _) => File { name })
  @positions = positions
}
