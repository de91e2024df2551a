// The reports and a refresh's planning mustn't take time for every pair of files, or fail on a long
// chain. These tests are large enough that code which did would reach a test's limit.
import remake { FileSystem }
import ./helpers { add_chain, numbered, recipe, refresh }

const many = 100_000

fn first_input(_command: Str, inputs: [List<u8>]) -> List<u8> { inputs[0] }

// Saves a poster many times through a temporary name, and makes a proof of each version.
fn add_proofs(edit files: FileSystem, poster: Str, proofs: [Text]) {
  for name in proofs {
    version = files.write("tmp", "AAAA")
    files.rename("tmp", poster)
    files.derive(name, recipe("", [version]), first_input)
  }
}

test "a long chain is reported, and refreshed from first to last" {
  var files = FileSystem.new(250_000, 4)
  links = numbered("link", many)
  photo = files.write("photo", "AAAA")
  add_chain(edit files, photo, links)
  files.write("photo", "BBBB")
  expect files.out_of_date() == links.sorted() and files.made_from(photo) == links.sorted()

  expect files.refresh(each(links[many - 1..], links[..]), first_input) == links
  expect files.old_versions().is_empty() and files.out_of_date().is_empty()
  expect files.open(links[many - 1], first_input) == "BBBB".bytes
}

test "a file's many old versions are reported, and go when their proofs are refreshed" {
  var files = FileSystem.new(250_000, 4)
  proofs = numbered("proof", many)
  add_proofs(edit files, "poster", proofs)
  kept = files.old_versions()
  expect kept.size == many - 1 and kept.all(version => version.file == "poster")
  out_of_date = files.out_of_date()
  expect out_of_date == proofs[..many - 1].sorted()

  // A refresh of one file doesn't take time for all the others.
  for names in out_of_date.chunks(each(many, 1)) {
    expect files.refresh(names, first_input) == names
  }

  expect files.old_versions().is_empty()
}

test "a long chain of steps is remade once, however many ways lead to each" {
  var files = FileSystem.new(250_000, 4), last = files.write("photo", "AAAA")
  for _ in 0..many {
    last = files.derive("print", recipe("", [last, last]), first_input)
  }

  files.derive("export", recipe("", [last]), first_input)
  is_removed = each(false, true)
  if is_removed { files.remove("print") }
  files.write("photo", "BBBB")

  (commands, remade) = refresh(edit files, ["export"], first_input)
  expect remade == if is_removed { ["export"] } else { ["print", "export"] }
  expect commands.size == many + 1 and files.old_versions().size == many - 1 + Int(is_removed)
}

test "a long circle is refused" {
  var files = FileSystem.new(250_000, 4)
  first = files.derive("first", recipe("", [files.write("photo", "AAAA")]), first_input)
  last = add_chain(edit files, first, numbered("link", many))
  files.derive("first", recipe("", [last]), first_input)
  expect files.refresh(["first"], first_input) fails :circle("first")
}

test "renaming a file doesn't visit its old versions, or those of the file that it replaces" {
  var files = FileSystem.new(250_000, 4)
  add_proofs(edit files, "poster", numbered("proof", many))
  for _ in 0..many {
    files.write("other", "BBBB")
    files.rename("poster", "other")
    files.rename("other", "poster")
  }

  expect files.old_versions().count(version => version.file == "poster") == many - 1
}
