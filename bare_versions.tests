// Adds versions that take no blocks, for the tests of the modules that only need ids and links.
import ./blocks { Disk }
import ./fingerprint { Fingerprint }
import ./versions { Derived, Recipe, VersionId, Versions }

pub fn add_original(edit versions: Versions) -> VersionId {
  var disk = Disk.new(0, 1)
  versions.add(:original(disk.store("")))
}

// It's recorded as having made these bytes.
pub fn add_emptied(
  edit versions: Versions,
  take inputs: List<VersionId> = [],
  made: [u8] = [],
) -> VersionId {
  recipe = Recipe { command: "", inputs, work: 1 }
  versions.add(:derived(Derived { recipe, fingerprint: Fingerprint.of(made), contents: none }))
}
