// This file is only here for its proofs, and the package's users can't import it.
//
// A function that takes a closure is proved for the closures that it's given. These calls give it
// one that may return any bytes or fail, differently each time.
import ./remake { FileSystem, Recipe }

pub port AnyRoutine {
  run(command: Str) -> List<u8>?
}

pub data RoutineFailed {}

fn run_any(command: Str, _inputs: [List<u8>]) -> List<u8> {
  AnyRoutine.run(command) else fail RoutineFailed {}
}

pub fn derive_with_any_routine(edit files: FileSystem, name: Str, take recipe: Recipe) {
  files.derive(name, recipe, (command, inputs) => run_any(command, inputs))
}

pub fn open_with_any_routine(edit files: FileSystem, name: Str) -> List<u8> {
  files.open(name, (command, inputs) => run_any(command, inputs))
}
