// An input that doesn't fit on the disk is held in memory from when it's rebuilt until its last
// use. So the order in which a rebuild runs its recipes decides how much it holds at once.
import random
import remake { FileSystem, Recipe, VersionId }

// A derived file. Its inputs are earlier files in the same list, by position.
data File { size: Size, inputs: List<Int> = [] }

fn add(edit files: List<File>, size: Size, take inputs: List<Int> = []) -> ignorable Int {
  files.push(File { size, inputs })
  files.size - 1
}

fn position_in(command: Str) -> Int { command.to_int() else panic("a command is a position") }

// Makes the files on a disk with no room, opens the last, and returns the order that they ran in.
fn rebuild_order(files: [File]) -> List<Int> {
  var disk = FileSystem.new(0), ids = List<VersionId>(), ran = List<Int>()
  for at, file in files {
    recipe = Recipe { command: "{at}", inputs: file.inputs.map(input => ids[input]), work: 1 }
    ids.push(disk.derive("{at}", recipe, (command, _) => {
      List.filled(files[position_in(command)].size, u8(0))
    }))
  }

  _ = disk.open("{files.size - 1}", (command, _) => {
    ran.push(position_in(command))
    List.filled(files[position_in(command)].size, u8(0))
  })

  ran
}

// The most bytes that are in memory while one of these runs: its own, and those still to be used.
fn most_held(files: [File], order: [Int]) -> Int {
  var most = 0
  for at, running in order {
    wanted = Set.of(order[at..].flat_map(later => files[later].inputs))
    held = order[..at].filter(made => wanted.has(made)).sum(made => files[made].size)
    most = max(most, held + files[running].size)
  }

  most
}

test "a contact sheet holds one render at a time, though the renders were all made first" {
  var files = List<File>()
  renders = List.filled_by(50, _ => add(edit files, 1000))
  thumbnails = renders.map(render => add(edit files, 1, [render]))
  add(edit files, 1, thumbnails)
  expect most_held(files, rebuild_order(files)) == 1000 + 50
}

test "a template that all the layers share doesn't have them all made at once" {
  var files = List<File>()
  template = add(edit files, 10)
  fronts = List.filled_by(50, _ => add(edit files, 1000, [template]))
  backs = List.filled_by(50, _ => add(edit files, 1000, [template]))
  cards = List.filled_by(50, n => add(edit files, 1, [fronts[n], backs[n]]))
  add(edit files, 1, cards)
  expect most_held(files, rebuild_order(files)) <= 10 + 2 * 1000 + 50
}

// Returns the same files, made in another order. Each still comes after its inputs.
fn shuffled(files: [File], seed: u64) -> List<File> {
  var rng = random.new(seed), result = List<File>(), moved_to = Map<Int, Int>()
  loop {
    ready = List
      .filled_by(files.size, at => at)
      .filter(at => not moved_to.has(at) and files[at].inputs.all(input => moved_to.has(input)))
    next = rng.choice(ready) else return result
    moved_to[next] = add(edit result, files[next].size, files[next].inputs.map(at => moved_to[at]))
  }
}

// A drawn file, with the numbers that pick its two inputs.
data Stage { size: u8, first: u8, second: u8 }

// Adds a source, and a file for each stage that's made from one or two of those before it.
fn add_stages(edit files: List<File>, stages: [Stage]) -> List<Int> {
  var made: List<Int> = [add(edit files, 100)]
  for stage in stages {
    inputs = [stage.first, stage.second].map(pick => made[Int(pick) % made.size])
    made.push(add(edit files, Int(stage.size) + 1, inputs))
  }

  made
}

test "a batch holds one photo's files at a time" (stages: [Stage; 3], seed: u64) {
  // Each of a photo's four files has a thumbnail on a sheet of its own kind, and those are bound.
  var files = List<File>()
  photos = List.filled_by(8, _ => add_stages(edit files, stages))
  sheets = List.filled_by(4, kind => {
    thumbnails = photos.map(photo => add(edit files, 1, [photo[kind]]))
    add(edit files, 1, thumbnails)
  })

  add(edit files, 1, sheets)
  one_photo = photos[0].sum(at => files[at].size)
  files = shuffled(files, seed)
  expect most_held(files, rebuild_order(files)) <= one_photo + 8 * 4 + 4
}

// The least that it takes to make these inputs one after another, and then a file of this size.
fn least_held(files: [File], inputs: [Int], size: Int) -> Int {
  inputs
      .map(first => {
        File { size: first_size, inputs: first_inputs } = files[first]
        rest = least_held(files, inputs.filter(other => other != first), size)
        max(least_held(files, first_inputs, first_size), first_size + rest)
      })
      .min()
    else size
}

test "where no input is shared, the inputs are made in the best order" (drawn: [(u8, u8); 8]) {
  // Each file picks one later file to be an input of.
  var files = drawn.map(((size, _)) => File { size: Int(size) + 1 })
  root = add(edit files, 1)
  for at, (_, pick) in drawn { files[at + 1 + Int(pick) % (root - at)].inputs.push(at) }
  expect most_held(files, rebuild_order(files)) <= least_held(files, files[root].inputs, 1)
}

test "no rebuild holds more than the order that its files were made in" (stages: [Stage; 12]) {
  var files = List<File>()
  _ = add_stages(edit files, stages)
  order = rebuild_order(files)
  expect most_held(files, order) <= most_held(files, order.sorted())
}
