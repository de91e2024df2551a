// A design collective's disk fills up. The pictures are text, so that you can see them.
import remake { FileSystem, Recipe }

data UnknownCommand { command: Text }

// The routine that runs recipes. A real one would call an image library.
fn render(command: Str, inputs: [List<u8>]) -> List<u8> {
  Console.print("  (running {command})")
  rows = inputs[0].split('\n').list()
  match command {
    "enlarge" => rows.flat_map(row => List.filled(2, row.flat_map(dot => [dot, dot]))).join("\n")
    "invert" => inputs[0].map(dot => match dot {
      '#' => '.'
      '.' => '#'
      else => dot
    })
    else => fail UnknownCommand { command }
  }
}

fn show(files: FileSystem) {
  for name in files.list() {
    info = files.info(name) else panic("it was just listed")
    work = files.rebuild_work(name).map(amount => ", {amount} to rebuild") else ""
    Console.print("  {name.pad_end(10)}{info.size} bytes, {info.state.name}{work}")
  }

  Console.print("  {files.free_blocks().with_noun("block", "blocks")} free\n")
}

fn main() {
  var files = FileSystem.new(24, block_size: 8)

  Console.print("A logo, a poster of it, and a negative of the poster:")
  logo = files.write("logo", "..#..\n.###.\n#####")
  poster = files.derive("poster", Recipe { command: "enlarge", inputs: [logo], work: 50 }, render)
  files.derive("negative", Recipe { command: "invert", inputs: [poster], work: 5 }, render)
  show(files)

  Console.print("A scan needs room, so the export that's cheaper to remake is emptied:")
  files.write("scan", "s".repeat(64))
  show(files)

  Console.print("The logo is edited, and another scan pushes the poster out:")
  files.write_at("logo", 0, "#.#.#")
  files.write("scan 2", "s".repeat(64))
  show(files)

  Console.print("The negative is rebuilt from the logo as it was:")
  Console.print(files.open("negative", render).utf8_lossy())

  for name in ["scan", "scan 2"] { files.remove(name) }
  out_of_date = files.out_of_date()
  Console.print("\nThe scans go, and what's out of date is refreshed: {out_of_date.join(", ")}")
  files.refresh(out_of_date, render)
  Console.print(files.open("negative", render).utf8_lossy())
}
