// Makes the claims hold for any routine that a caller may pass. Users of the package never see it.
//
// A function that takes a closure is only proved for the closures that it's given. The calls here
// give each such function one that may return any bytes or fail, differently each time. So a new
// public call that takes a routine needs one here too.
import ./remake { FileSystem, Recipe }

pub port AnyRoutine {
  run(command: Str) -> List<u8>?
}

pub data RoutineFailed {}

fn run_any(command: Str, _inputs: [List<u8>]) -> List<u8> {
  AnyRoutine.run(command) else fail RoutineFailed {}
}

pub fn derive_with_any_routine(edit files: FileSystem, name: Str, take recipe: Recipe) {
  files.derive(name, recipe, (command, inputs) => run_any(command, inputs))
}

pub fn open_with_any_routine(edit files: FileSystem, name: Str) -> List<u8> {
  files.open(name, (command, inputs) => run_any(command, inputs))
}

pub fn refresh_with_any_routine(edit files: FileSystem, names: [Text]) -> List<Text> {
  files.refresh(names, (command, inputs) => run_any(command, inputs))
}

// This says in the package's own calls, with no term of the proofs, what the claims add up to: an
// original reads as it was written, whatever is then done with another file on the same disk.
pub fn original_outlives_other_calls(
  edit files: FileSystem,
  name: Str,
  bytes: [u8],
  other: Str,
  other_bytes: [u8],
  offset: Size,
  take recipe: Recipe,
) -> Bool {
  require name != other
  claim succeeds and result

  _ = files.write(name, bytes) catch _ { return true }
  _ = files.derive(other, recipe, (command, inputs) => run_any(command, inputs)) catch _ {}
  _ = files.write(other, other_bytes) catch _ {}
  _ = files.write_at(other, offset, other_bytes) catch _ {}
  files.remove(other) catch _ {}
  files.open(name, (command, inputs) => run_any(command, inputs)) == bytes
}

// Nor does skipping ever lose a save: after a write and another, a file reads as the second, and
// has kept its version just if the two were the same.
pub fn second_write_is_never_lost(
  edit files: FileSystem,
  name: Str,
  first: [u8],
  second: [u8],
) -> Bool {
  claim succeeds and result

  earlier = files.write(name, first) catch _ { return true }
  later = files.write(name, second) catch _ { return first != second }
  files.open(name, (command, inputs) => run_any(command, inputs)) == second
    and (later == earlier) == (first == second)
}
