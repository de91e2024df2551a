import remake { Recipe, VersionId }

// Runs a recipe by putting its command in front of its inputs.
pub fn join(command: Str, inputs: [List<u8>]) -> List<u8> {
  var bytes = copy command.bytes
  for input in inputs { bytes.extend(input) }
  bytes
}

pub fn recipe(command: Str, take inputs: List<VersionId>, work: u32 = 1) -> Recipe {
  Recipe { command, inputs, work }
}
