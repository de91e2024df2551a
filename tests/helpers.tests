import remake { FileSystem, Recipe, State, VersionId }

// Runs a recipe by putting its command in front of its inputs.
pub fn join(command: Str, inputs: [List<u8>]) -> List<u8> {
  var bytes = copy command.bytes
  for input in inputs { bytes.extend(input) }
  bytes
}

// The failure of a test's routine.
pub data Crashed {}

// Runs a recipe as `join` does, unless it has the command that crashes.
pub fn join_unless(crashes: Str, command: Str, inputs: [List<u8>]) -> List<u8> {
  if command == crashes { fail Crashed {} }
  join(command, inputs)
}

pub fn recipe(command: Str, take inputs: List<VersionId>, work: u32 = 1) -> Recipe {
  Recipe { command, inputs, work }
}

// Runs any recipe by making one block of four bytes.
pub fn one_block(_command: Str, _inputs: [List<u8>]) -> List<u8> { [0, 0, 0, 0] }

pub fn first_input(_command: Str, inputs: [List<u8>]) -> List<u8> { inputs[0] }

// Writes an original of that many blocks of four bytes.
pub fn write_blocks(edit files: FileSystem, name: Str, count: Size) {
  files.write(name, List.filled(4 * count, u8(0)))
}

pub fn numbered(word: Str, count: Size) -> List<Text> { List.filled_by(count, n => "{word} {n}") }

// Derives each file from the one before, and returns the last one's version.
pub fn add_chain(edit files: FileSystem, first: VersionId, links: [Text]) -> ignorable VersionId {
  var last = first
  for name in links { last = files.derive(name, recipe(name, [last]), one_block) }
  last
}

// All but three of its 100,000 links are emptied.
pub fn chain_on_a_full_disk() -> FileSystem {
  var files = FileSystem.new(100_001, 4)
  add_chain(edit files, files.write("photo", "AAAA"), numbered("link", 100_000))
  write_blocks(edit files, "scan", 99_997)
  files
}

// Has a poster that was saved through a temporary name for each proof, which names that version.
pub fn poster_with_proofs(proofs: [Text]) -> FileSystem {
  var files = FileSystem.new(250_000, 4)
  for name in proofs {
    version = files.write("tmp", "AAAA")
    files.rename("tmp", "poster")
    files.derive(name, recipe("", [version]), first_input)
  }

  files
}

// Has a chain that's out of date, since its photo has been replaced. The old photo is returned too.
pub fn chain_with_a_new_photo(links: [Text]) -> (FileSystem, VersionId) {
  var files = FileSystem.new(250_000, 4)
  photo = files.write("photo", "AAAA")
  add_chain(edit files, photo, links)
  files.write("photo", "BBBB")
  (files, photo)
}

pub fn emptied(files: FileSystem) -> List<Text> {
  files.list().filter(name => files.info(name)?.state == :emptied)
}

// All that a caller can see without opening a file.
pub fn describe(files: FileSystem) -> Text {
  infos = files.list().map(name => (name, files.info(name), files.rebuild_work(name)))
  "{infos} {files.old_versions()} {files.free_blocks()}"
}

pub fn read(edit files: FileSystem, name: Str) -> Text { files.open(name, join).utf8_lossy() }

// Opens a file, and returns the commands that ran.
pub fn commands_to_open(edit files: FileSystem, name: Str) -> List<Text> {
  var commands = List<Text>()
  _ = files.open(name, (command, inputs) => {
    commands.push(command)
    join(command, inputs)
  })

  commands
}

// Refreshes files, and returns the commands that ran and the names that were remade.
pub fn refresh(
  edit files: FileSystem,
  names: [Text],
  run: fn(Str, [List<u8>]) -> List<u8>,
) -> (List<Text>, List<Text>) {
  var commands = List<Text>()
  remade = files.refresh(names, (command, inputs) => {
    commands.push(command)
    run(command, inputs)
  })

  (commands, remade)
}

// The originals "poster" and "logo", a render of the poster, and two exports of the render.
pub fn poster_and_exports(capacity: u32 = 100) -> FileSystem {
  var files = FileSystem.new(capacity, 4)
  poster = files.write("poster", "AAAAAAAA")
  logo = files.write("logo", "LL")
  render = files.derive("render", recipe("r", [poster]), join)
  files.derive("web", recipe("w", [render, logo]), join)
  files.derive("thumb", recipe("t", [render]), join)
  files
}

pub fn version_of(files: FileSystem, name: Str) -> VersionId {
  files.version(name) else panic("the test made this file")
}

// Gives each old version's file, state and blocks.
pub fn old_files(files: FileSystem) -> List<(Text?, State, Int)> {
  files.old_versions().map(kept => (kept.file, kept.state, Int(kept.blocks)))
}
