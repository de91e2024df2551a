// An input that doesn't fit on the disk is held in memory from when it's rebuilt until its last
// use. So the order in which a rebuild runs its recipes decides how much it holds at once.
import remake { FileSystem, Recipe, VersionId }

// A derived file. Its inputs are earlier files in the same list, by position.
data File { size: Size, inputs: List<Int> = [] }

fn add(edit files: List<File>, size: Size, take inputs: List<Int> = []) -> ignorable Int {
  files.push(File { size, inputs })
  files.size - 1
}

fn position_in(command: Str) -> Int { command.to_int() else panic("a command is a position") }

// Makes the files on a disk with no room, opens the last, and returns the order that they ran in.
fn rebuild_order(files: [File]) -> List<Int> {
  var disk = FileSystem.new(0), ids = List<VersionId>(), ran = List<Int>()
  for at, file in files {
    recipe = Recipe { command: "{at}", inputs: file.inputs.map(input => ids[input]), work: 1 }
    ids.push(disk.derive("{at}", recipe, (command, _) => {
      List.filled(files[position_in(command)].size, u8(0))
    }))
  }

  _ = disk.open("{files.size - 1}", (command, _) => {
    ran.push(position_in(command))
    List.filled(files[position_in(command)].size, u8(0))
  })

  ran
}

// The most bytes that are in memory while one of these runs: its own, and those still to be used.
fn most_held(files: [File], order: [Int]) -> Int {
  var most = 0
  for at, running in order {
    wanted = Set.of(order[at..].flat_map(later => files[later].inputs))
    held = order[..at].filter(made => wanted.has(made)).sum(made => files[made].size)
    most = max(most, held + files[running].size)
  }

  most
}

test "a contact sheet holds one render at a time, though the renders were all made first" {
  var files = List<File>()
  renders = List.filled_by(50, _ => add(edit files, 1000))
  thumbnails = renders.map(render => add(edit files, 1, [render]))
  add(edit files, 1, thumbnails)
  expect most_held(files, rebuild_order(files)) == 1000 + 50
}
