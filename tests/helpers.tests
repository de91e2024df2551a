import remake { FileSystem, Recipe, VersionId }

// Runs a recipe by putting its command in front of its inputs.
pub fn join(command: Str, inputs: [List<u8>]) -> List<u8> {
  var bytes = copy command.bytes
  for input in inputs { bytes.extend(input) }
  bytes
}

pub fn recipe(command: Str, take inputs: List<VersionId>, work: u32 = 1) -> Recipe {
  Recipe { command, inputs, work }
}

pub fn emptied(files: FileSystem) -> List<Text> {
  files.list().filter(name => files.info(name)?.state == :emptied)
}

// Opens a file, and returns the commands that ran.
pub fn commands_to_open(edit files: FileSystem, name: Str) -> List<Text> {
  var commands = List<Text>()
  _ = files.open(name, (command, inputs) => {
    commands.push(command)
    join(command, inputs)
  })

  commands
}
