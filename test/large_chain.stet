// Refreshes a chain of 1,000 files of 1 MiB, on a disk that has no room for any of them.
import remake { FileSystem, Recipe }

data Wrong { what: Text }

fn check(is_right: Bool, what: Str) {
  if not is_right { fail Wrong { what } }
}

fn next_frame(_command: Str, inputs: [List<u8>]) -> List<u8> {
  List.filled(1 << 20, inputs[0][0] +% 1)
}

fn main() {
  var files = FileSystem.new(600), last = files.write("photo", "A"), ran = Set<Text>()
  links = List.filled_by(1000, n => "link {n}")
  for name in links {
    last = files.derive(name, Recipe { command: name, inputs: [last], work: 1 }, next_frame)
  }

  files.write("photo", "B")
  files.write("scan", List.filled(598 * 4096, u8(0)))
  check(files.available_blocks() == 0, "the scan leaves no room")

  remade = files.refresh(links[999..], (command, inputs) => {
    check(not ran.has(command), "no recipe runs twice")
    ran.add(command)
    next_frame(command, inputs)
  })

  check(remade == links and files.out_of_date().is_empty(), "every link is up to date")
  check(links.all(name => files.info(name)?.state == :emptied), "every link is emptied")
  check(files.old_versions().is_empty() and files.free_blocks() == 1, "the old photo has gone")
}
