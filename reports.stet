// Describes files and old versions to the caller.
import ./files { Files }
import ./versions { Recipe, Version, VersionId, Versions }

pub type State = original | stored | emptied

pub data FileInfo {
  version: VersionId,
  size: Size,
  state: State,
  // This is none for an original.
  recipe: Recipe?,
}

// A version that has lost its name, and is kept because a recipe needs it.
pub data OldVersion {
  version: VersionId,
  // The name of the file that it belongs to, or none if that has been removed.
  file: Text?,
  state: State,
  // The blocks that it has on the disk, and that no newer version shares.
  blocks: Size,
}

pub fn describe(id: VersionId, version: Version) -> FileInfo {
  state = state_of(version)
  match version {
    :original(contents) => FileInfo { version: id, size: contents.size, state, recipe: none }
    :derived(derived) => FileInfo {
      version: id,
      size: derived.fingerprint.size,
      state,
      recipe: derived.recipe,
    }
  }
}

// Returns the versions that aren't any file's current one, oldest first.
pub fn old_versions(versions: Versions, files: Files) -> List<OldVersion> {
  claim every id: VersionId {
    result.any(kept => kept.version == id) == (versions.has(id) and not files.is_current(id))
  }

  claim every kept in result { is_description(kept, versions, files) }

  var found = List<OldVersion>(), newer_blocks = Set<u32>()
  ids = versions.ids()
  for at, id in reverse ids {
    invariant every other: VersionId {
      found.any(kept => kept.version == other)
        == (ids[at..].has(other) and not files.is_current(other))
    }

    invariant every kept in found { is_description(kept, versions, files) }
    invariant every block: u32 {
      newer_blocks.has(block) == any newer in ids[at..] { versions.holds(newer, block) }
    }

    version = versions.at(id)
    prove every block in version.blocks() {
      newer_blocks.has(block) == versions.newer_one_holds(id, block)
    }

    if files.current_name(id) is none {
      found.push(OldVersion {
        version: id,
        file: files.name_of(id),
        state: state_of(version),
        blocks: version.blocks().count(block => not newer_blocks.has(block)),
      })
    }

    newer_blocks.extend(version.blocks())
  }

  found.reverse()
  found
}

fn state_of(version: Version) -> State {
  match version {
    :original(_) => :original
    :derived(derived) => if derived.contents is none { :emptied } else { :stored }
  }
}

// The rest is only for claims, and is never compiled.

// It gives the version's file, and counts the blocks that no newer version shares.
pub spec fn is_description(kept: OldVersion, versions: Versions, files: Files) -> Bool {
  kept.file == files.file_of(kept.version)
    and versions.get(kept.version) is some(version)
    and kept.blocks
      == version.blocks().count(block => not versions.newer_one_holds(kept.version, block))
}
