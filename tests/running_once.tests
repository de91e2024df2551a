// However full the disk is, one refresh runs no version's recipe twice.
import remake { FileSystem }
import ./collage { Collage }
import ./helpers { emptied, numbered, one_block, recipe, refresh, write_blocks }

// A render takes 100 blocks, and anything else takes one.
fn run(command: Str, inputs: [List<u8>]) -> List<u8> {
  if command == "render" { List.filled(400, inputs[0][0]) } else { one_block(command, inputs) }
}

fn exports_of_an_emptied_render() -> FileSystem {
  var files = FileSystem.new(903, 4)
  poster = files.write("poster", "AAAA")
  logo = files.write("logo", "LLLL")
  render = files.derive("render", recipe("render", [poster], work: 250), run)
  for name in numbered("export", 800) {
    files.derive(name, recipe(name, [render, logo], work: 5), run)
  }

  write_blocks(edit files, "scan", 50)
  expect emptied(files) == ["render"]
  files
}

fn is_settled(files: FileSystem) -> Bool {
  files.out_of_date().is_empty()
    and files.old_versions().is_empty()
    and files.info("render")?.state == :emptied
    and files.free_blocks() == 51
}

test "a render that 800 exports share is rebuilt and checked once, and not held after the call" {
  var files = exports_of_an_emptied_render()
  files.write("logo", "MMMM")
  exports = files.out_of_date()
  expect files.refresh(exports, (_, _) => List.filled(400, u8(0))) fails :mismatch(_)
  expect files.out_of_date() == exports and exports.size == 800

  (commands, remade) = refresh(edit files, exports, run)
  expect commands.count(command => command == "render") == 1
  expect commands[1..] == exports and remade == exports
  expect is_settled(files) and files.available_blocks() == 851
  expect files.open("render", (_, _) => []) fails :mismatch(_)
}

test "a render that's remade, and then dropped for its exports, isn't rebuilt" {
  var files = exports_of_an_emptied_render()
  files.write("poster", "BBBB")
  (commands, remade) = refresh(edit files, files.out_of_date(), run)
  expect commands.count(command => command == "render") == 1
  expect remade.size == 801 and commands == remade and is_settled(files)
}

test "a render that was stored, and is dropped for its exports, isn't rebuilt" {
  var files = exports_of_an_emptied_render()
  files.write("logo", "MMMM")
  _ = files.open("render", run)
  (commands, remade) = refresh(edit files, files.out_of_date(), run)
  expect commands.count(command => command == "render") == 0
  expect remade.size == 800 and commands == remade and is_settled(files)
}

test "a mosaic and its thumbnails are rebuilt once for all its tiles" {
  var collage = Collage.new(16_003)
  logo = collage.files.write("logo", "LLLL")
  mosaic = collage.add_base(:mosaic, 8000)
  collage.add_tiles(8000, mosaic + [logo], work: 5)
  var files = collage.finish()
  files.write("logo", "MMMM")
  write_blocks(edit files, "scan", 8000)
  expect files.free_blocks() == 0

  (commands, _) = refresh(edit files, numbered("tile", 8000), run)
  expect commands.size == 16_001 and Set.of(commands).size == commands.size
  expect files.free_blocks() == 1 and files.available_blocks() == 8001
}
