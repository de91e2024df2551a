// A file may carry CRCs of its own, and those mustn't hide a wrong rebuild.
import crc
import remake { FileSystem }
import ./helpers { emptied, recipe }

fn with_crc64(bytes: [u8]) -> List<u8> { concat([bytes, crc.crc64(0, bytes).le_bytes()]) }

fn stamped(layout: Str, day: Str, poster: [u8]) -> List<u8> {
  match layout {
    "trailer" => with_crc64(concat([day, poster]))
    "header" => concat([with_crc64(day), poster])
    else => concat(["MAGIC", with_crc64(day), poster])
  }
}

test "an export with its own CRC-64 is refused if it's rebuilt with another stamp" {
  var files = FileSystem.new(100, 4)
  poster = files.write("poster", "AAAAAAAA")
  layouts: List<Text> = ["header", "record", "trailer"]
  for name in layouts {
    files.derive(name, recipe(name, [poster]), (layout, given) => stamped(layout, "Mon ", given[0]))
    files.drop_contents(name)
  }

  name = layouts[each(0..3)]
  expect files.open(name, (layout, given) => stamped(layout, "Tue ", given[0])) fails :mismatch(_)
  expect emptied(files) == layouts
  expect files.open(name, (layout, given) => stamped(layout, "Mon ", given[0]))
    == stamped(name, "Mon ", "AAAAAAAA")
}
