import remake { FileSystem, OldVersion }
import ./helpers {
  Crashed, describe, emptied, join, join_unless, old_files, poster_and_exports, read, recipe,
  refresh, version_of,
}

fn refresh_and_crash(edit files: FileSystem, names: [Text], crashes: Str) {
  expect files.refresh(
    names,
    (command, inputs) => join_unless(crashes, command, inputs),
  ) fails Crashed {}
}

fn never_run(_command: Str, _inputs: [List<u8>]) -> List<u8> { panic("no recipe should run") }

test "a refresh remakes what's named and its inputs, and leaves the rest" {
  var files = poster_and_exports()
  poster = version_of(files, "poster")
  render = version_of(files, "render")
  files.write_at("poster", 0, "B")
  expect files.out_of_date() == ["render", "thumb", "web"]
  expect read(edit files, "web") == "wrAAAAAAAALL"
  old_poster = OldVersion { version: poster, file: "poster", state: :original, blocks: 1 }
  expect files.old_versions() == [old_poster]
  expect files.made_from(poster) == ["render", "thumb", "web"]

  expect refresh(edit files, ["web", "logo", "web"], join) == (["r", "w"], ["render", "web"])
  expect read(edit files, "web") == "wrBAAAAAAALL" and read(edit files, "thumb") == "trAAAAAAAA"
  expect files.out_of_date() == ["thumb"]
  old_render = OldVersion { version: render, file: "render", state: :stored, blocks: 3 }
  expect files.old_versions() == [old_poster, old_render]

  expect refresh(edit files, ["thumb"], join) == (["t"], ["thumb"])
  expect files.old_versions().is_empty() and files.made_from(poster).is_empty()
  expect files.free_blocks() == 88 and files.available_blocks() == 97
}

test "a refresh follows a save through a temporary name, but not a name that's used again" {
  var files = poster_and_exports()
  files.rename("poster", "final")
  expect files.out_of_date().is_empty()
  files.write("tmp", "CCCC")
  files.rename("tmp", "final")
  expect files.out_of_date() == ["render", "thumb", "web"]
  files.remove("logo")
  files.write("logo", "MM")
  expect old_files(files) == [("final", :original, 2), (none, :original, 1)]

  expect files.refresh(["web"], join) == ["render", "web"]
  expect read(edit files, "web") == "wrCCCCLL"
}

fn without_render() -> FileSystem {
  var files = poster_and_exports()
  files.remove("render")
  expect files.out_of_date().is_empty()
  files.write("poster", "CCCC")
  expect files.out_of_date() == ["thumb", "web"] and files.free_blocks() == 87
  files
}

test "a shared step is remade once, and goes if a failure leaves it unused" {
  var files = without_render()
  before = describe(files)
  refresh_and_crash(edit files, ["web", "thumb"], crashes: "w")
  expect describe(files) == before

  expect refresh(edit files, ["web", "thumb"], join) == (["r", "w", "t"], ["web", "thumb"])
  expect read(edit files, "thumb") == "trCCCC"
  expect old_files(files) == [(none, :stored, 2)] and files.free_blocks() == 92
}

test "what was remade before a failure stays so" {
  var files = without_render()
  refresh_and_crash(edit files, ["web", "thumb"], crashes: "t")
  expect files.out_of_date() == ["thumb"]
  expect read(edit files, "web") == "wrCCCCLL" and read(edit files, "thumb") == "trAAAAAAAA"
}

test "a file's own earlier version is remade as a step of that file" {
  var files = poster_and_exports()
  files.derive("thumb", recipe("s", [version_of(files, "thumb")]), join)
  expect files.out_of_date().is_empty()
  files.write("poster", "CCCC")

  expect refresh(edit files, ["thumb"], join) == (["r", "t", "s"], ["render", "thumb"])
  expect read(edit files, "thumb") == "strCCCC" and files.out_of_date() == ["web"]
  expect old_files(files)
    == [("poster", :original, 2), ("render", :stored, 3), ("thumb", :stored, 2)]
}

test "a missing name, or else a circle, is refused before anything runs or changes" {
  var files = poster_and_exports()
  files.derive("render", recipe("x", [version_of(files, "web")]), join)
  expect files.out_of_date() == ["render", "thumb", "web"]
  files.derive("icon", recipe("i", [files.write("sketch", "S")]), join)
  files.write("sketch", "T")
  before = describe(files)

  expect files.refresh(["thumb", "nothing"], never_run) fails :missing("nothing")
  expect files.refresh(["thumb"], never_run) fails :circle("render")
  expect files.refresh(["icon", "thumb"], never_run) fails :circle("render")
  expect files.refresh(["logo"], never_run).is_empty() and files.refresh([], never_run).is_empty()
  expect describe(files) == before
}

test "a circle that's entered at a step is refused with a file that's on it" {
  var files = poster_and_exports()
  files.derive("poster copy", recipe("c", [version_of(files, "poster")]), join)
  step = files.derive("step", recipe("s", [version_of(files, "poster copy")]), join)
  files.derive("print", recipe("p", [step]), join)
  files.derive("poster copy", recipe("x", [step]), join)
  files.remove("step")
  expect files.refresh(["print"], never_run) fails :circle("poster copy")
}

test "a circle outlasts a file on it that becomes a step, and ends with the file that closed it" {
  var files = poster_and_exports()
  files.derive("render", recipe("x", [version_of(files, "web")]), join)
  files.remove("web")
  expect files.refresh(["thumb"], never_run) fails :circle("render")

  if each(false, true) {
    files.remove("render")
  } else {
    files.derive("render", recipe("y", []), join)
  }

  files.refresh(files.list(), join)
  expect files.out_of_date().is_empty()
}

test "an emptied input that's up to date is rebuilt and checked, and not remade" {
  var files = poster_and_exports()
  files.write("logo", "MM")
  files.drop_contents("render")
  expect files.out_of_date() == ["web"]
  (render, web) = (files.version("render"), files.version("web"))

  var commands = List<Text>()
  expect files.refresh(["web"], (command, _) => {
    commands.push(command)
    copy "other".bytes
  }) fails :mismatch(_)

  expect commands == ["r"] and emptied(files) == ["render"]
  expect files.version("web") == web and read(edit files, "web") == "wrAAAAAAAALL"

  expect refresh(edit files, ["web"], join) == (["r", "w"], ["web"])
  expect read(edit files, "web") == "wrAAAAAAAAMM" and files.version("render") == render
}

fn first_two(_command: Str, inputs: [List<u8>]) -> List<u8> { copy inputs[0][..2] }

test "refreshing gives back a disk that old versions had filled" {
  var files = FileSystem.new(1000, 1)
  for n in 0..10 {
    files.derive("proof{n}", recipe("", [files.write("poster", "{n}".repeat(100))]), first_two)
  }

  expect files.write("poster", "x".repeat(100)) fails :full(_)
  proofs = List.filled_by(9, n => "proof{n}")
  expect files.out_of_date() == proofs
  expect old_files(files) == List.filled(9, ("poster", :original, 100))

  expect files.refresh(proofs, first_two) == proofs
  expect emptied(files) == ["proof9"] and files.old_versions().is_empty()
  expect files.free_blocks() == 882 and files.available_blocks() == 900
}

test "a full disk doesn't refuse a refresh, and what doesn't fit is emptied" {
  var files = without_render()
  files.write("filler", List.filled(files.available_blocks() * 4, u8(0)))
  files.remove("thumb")
  expect files.refresh(["web"], (command, inputs) => join(command.repeat(9), inputs)) == ["web"]
  expect emptied(files) == ["web"] and files.out_of_date().is_empty()
}

// The card and the web page are out of date, and the render that they share is emptied.
fn with_card_and_new_logo() -> FileSystem {
  var files = poster_and_exports(capacity: 15)
  files.derive("card", recipe("c", [version_of(files, "render"), version_of(files, "logo")]), join)
  files.write("logo", "MM")
  expect emptied(files) == ["render"] and files.free_blocks() == 2
  files
}

test "an input that was held in memory isn't stored when blocks come free" {
  var files = with_card_and_new_logo()
  expect refresh(edit files, ["card", "web"], join) == (["r", "c", "w"], ["card", "web"])
  expect emptied(files) == ["render"] and files.free_blocks() == 3
  expect files.old_versions().is_empty() and read(edit files, "web") == "wrAAAAAAAAMM"
}

test "what a failed refresh held is rebuilt by the next" {
  var files = with_card_and_new_logo()
  card = files.version("card")
  refresh_and_crash(edit files, ["card", "web"], crashes: "w")
  expect files.version("card") != card and files.out_of_date() == ["web"]
  expect emptied(files) == ["render"] and files.free_blocks() == 2

  expect refresh(edit files, ["card", "web"], join) == (["r", "w"], ["web"])
  expect files.free_blocks() == 3 and files.available_blocks() == 12
}

test "a remade input that doesn't fit is held for its export, which takes the old versions' room" {
  var files = poster_and_exports(capacity: 12)
  files.write("logo", "MM")
  files.remove("thumb")
  files.write("poster", "B".repeat(20))
  expect files.free_blocks() == 0 and files.available_blocks() == 3

  expect refresh(edit files, ["web"], join) == (["r", "w"], ["render", "web"])
  expect emptied(files) == ["render"] and files.info("render")?.size == 21
  expect files.info("web")?.state == :stored and read(edit files, "web") == "wr{"B".repeat(20)}MM"
  expect files.old_versions().is_empty()
  expect files.free_blocks() == 0 and files.available_blocks() == 6
}
