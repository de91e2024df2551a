// The files' names, and which file each version belongs to.
//
// A file may have any number of old versions, so nothing here visits them to rename or remove it.
// Each version points to a File, and a rename over another file points one File to the other, as in
// union-find.
import ./versions { VersionId, Versions }

type File {
  // This is none once the file has been removed, or has joined another.
  name: Text?,
  // The position of the File that now stands for this one.
  joined: Size? = none,
  // The longest chain of Files that leads here.
  depth: Size = 0,
}

pub type Files {
  // Each file's current version.
  pub readonly names: Map<Text, VersionId> = Map(),
  // Each version's position in `files`. Some may have gone since the last sweep.
  positions: Map<VersionId, Size> = Map(),
  files: List<File> = [],
  // Where each File's chain ends, which only claims can read.
  roots: ProofOnly<List<Size>> = proof_only([]),
}
  claim are_roots_of(@roots, @files)
  claim every _, position in @positions { position < @files.size }
  // A file's current version belongs to it, and no other file has its name.
  claim every name, id in @names { @file_of(id) == name }
  claim every at, file in @files {
    if file.name is some(name) {
      @names.get(name) is some(id)
        and @positions.get(id) is some(position)
        and @roots[position] == at
    }
  }

// This keeps a file system with few versions from being swept every other call.
const min_sweep_size = 64

pub fn Files.new() -> Files {
  claim result.names.is_empty() and every id: VersionId { result.file_of(id) is none }

  Files {}
}

// Returns the name of the file that a version belongs to, if any. The version has to be kept.
pub fn Files.name_of(self, id: VersionId) -> Str? {
  claim result == @file_of(id)

  try @files[@root_of(try @positions.get(id))].name
}

// Returns that name only if the version is its file's current one.
pub fn Files.current_name(self, id: VersionId) -> Text? {
  claim result == if @is_current(id) { @file_of(id) } else { none }

  name = try @name_of(id)
  if @names[name] == id { name } else { none }
}

// Returns the sorted names of the files whose current versions are among these.
pub fn Files.names_among(self, ids: Set<VersionId>) -> List<Text> {
  claim every name: Text {
    result.has(name) == (@names.get(name) is some(id) and ids.has(id))
  }

  var found = ids.filter_map(id => @current_name(id))
  found.sort()
  found
}

// Makes a new version the current one of the file with this name, which is created if need be.
pub fn Files.put(edit self, name: Str, id: VersionId, versions: Versions) {
  proved require @file_of(id) is none and versions.has(id)
  proved require every other, current in @names { other == name or versions.has(current) }
  claim every other: Text {
    @names.get(other) == if other == name { id } else { (old @names).get(other) }
  }

  claim @file_of(id) == name and @keeps_owners(old self, versions, id)

  if @names.put(name, id) is some(replaced) {
    @positions[id] = @positions[replaced]
    if not versions.has(replaced) { @positions.swap_remove(replaced) }
  } else {
    @positions[id] = @files.size
    @roots = proof_only(@roots + [@files.size])
    @files.push(File { name })
  }

  if max(@positions.size, @files.size) > 2 * versions.count() + min_sweep_size { @sweep(versions) }
}

// Makes a new version belong where another does, without making it current.
pub fn Files.put_beside(edit self, other: VersionId, id: VersionId) {
  proved require @file_of(id) is none
  claim identical(@names, old @names)
  claim every each: VersionId {
    @file_of(each) == (old self).file_of(if each == id { other } else { each })
  }

  if @positions.get(other) is some(position) { @positions[id] = position }
}

// Leaves a file's versions with no file, and returns its current one, or none if it's missing.
pub fn Files.remove(edit self, name: Str) -> VersionId? {
  claim result == (old @names).get(name)
  claim every other: Text {
    @names.get(other) == if other == name { none } else { (old @names).get(other) }
  }

  claim @has_moved(old self, name, none)

  id = copy try @names.get(name)
  root = @root_of(@positions[id])
  @files[root].name = none
  @names.swap_remove(name)
  id
}

// Renames a file. If it replaces another, that one's versions join it, and this returns the version
// that had the name.
pub fn Files.rename(edit self, name: Str, new_name: Str) -> VersionId? {
  require @names.has(name)
  claim result == if name == new_name { none } else { (old @names).get(new_name) }
  claim @names.get(new_name) == (old @names).get(name)
    and (name == new_name or not @names.has(name))
  claim every other: Text {
    other == name or other == new_name or @names.get(other) == (old @names).get(other)
  }

  claim @has_moved(old self, name, new_name)

  if name == new_name { return none }
  id = copy @names[name]
  var root = @root_of(@positions[id])
  if @names.get(new_name) is some(replaced) {
    root = join(edit @files, edit @roots, root, @root_of(@positions[replaced]))
  }

  @files[root].name = new_name
  @names.swap_remove(name)
  @names.put(new_name, id)
}

// Makes one file of two, and returns the one that stands for both. That's the deeper, so that no
// chain is longer than the logarithm of the number of Files.
fn join(edit files: List<File>, edit roots: ProofOnly<List<Size>>, a: Size, b: Size) -> Size {
  proved require are_roots_of(roots, files) and a != b and a < files.size and b < files.size
  proved require roots[a] == a and roots[b] == b
  claim are_roots_of(roots, files) and files.size == old files.size and (result == a or result == b)
  claim every at, was in old roots {
    roots[at] == if was == a or was == b { result } else { was }
  }

  claim every at, file in files {
    file.name == if at != result and (at == a or at == b) { none } else { (old files)[at].name }
  }

  (root, other) = if files[a].depth > files[b].depth { (a, b) } else { (b, a) }
  files[root].depth = max(files[root].depth, files[other].depth + 1)
  files[other] = File { name: none, joined: root }
  roots = proof_only(roots.map(was => if was == other { root } else { was }))
  root
}

fn Files.root_of(self, position: Size) -> Size {
  proved require position < @files.size
  claim result == @roots[position]

  var at = position
  while @files[at].joined is some(next) { at = next }

  at
}

// Forgets the versions and files that have gone. It waits until they're half of all that's here, so
// on average it adds a fixed time to each call.
fn Files.sweep(edit self, versions: Versions) {
  proved require every _, id in @names { versions.has(id) }
  claim identical(@names, old @names)
  claim every id: VersionId {
    @file_of(id) == if versions.has(id) { (old self).file_of(id) } else { none }
  }

  var positions = Map<VersionId, Size>()
  positions.reserve(@positions.size)  // It will fill up again.
  for id, _ in @positions {
    invariant every done, at in positions {
      versions.has(done) and at < @names.size and @file_of(done) == @names.key_at(at)
    }

    invariant every other, _ in @positions {
      _rest.has(other) or positions.has(other) or not versions.has(other) or @file_of(other) is none
    }

    if versions.has(id) and @name_of(id) is some(name) {
      positions[id] = @names.position(name) else panic("a file's name is in use")
    }
  }

  @files = @names.map((name, _) => File { name })
  @roots = proof_only(List.filled_by(@files.size, at => Size(at)))
  @positions = positions
}

// The rest is only for claims, and is never compiled.

// The name of the file that a version belongs to.
pub spec fn Files.file_of(self, id: VersionId) -> Text? {
  claim if result is some(name) { @names.has(name) }

  position = try @positions.get(id)
  (try @files.get(try @roots.get(position))).name
}

pub spec fn Files.is_current(self, id: VersionId) -> Bool {
  @file_of(id) is some(name) and @names.get(name) == id
}

// Apart from a new one, each version belongs where it did, or has gone and been forgotten.
pub spec fn Files.keeps_owners(self, before: Files, versions: Versions, added: VersionId) -> Bool {
  every id: VersionId {
    id == added
      or @file_of(id) == before.file_of(id)
      or (not versions.has(id) and @file_of(id) is none)
  }
}

// All the versions of one file now belong to another, or to none, and the rest are where they were.
pub spec fn Files.has_moved(self, before: Files, name: Str, new_name: Str?) -> Bool {
  every id: VersionId {
    if before.file_of(id) == name {
      @file_of(id) == new_name
    } else {
      @file_of(id) == before.file_of(id)
    }
  }
}

spec fn are_roots_of(roots: [Size], files: [File]) -> Bool {
  roots.size == files.size and every at, file in files {
    roots[at] < files.size
      and files[roots[at]].joined is none
      and if file.joined is some(next) {
        next < files.size and roots[at] == roots[next]
      } else {
        roots[at] == at
      }
  }
}
