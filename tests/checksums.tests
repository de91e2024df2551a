// A file may carry CRCs of its own, and those mustn't hide a wrong rebuild.
import crc
import remake { FileSystem }
import ./helpers { emptied, recipe }

fn with_crc64(bytes: [u8]) -> List<u8> { concat([bytes, crc.crc64(0, bytes).le_bytes()]) }

fn stamped(layout: Str, day: Str, poster: [u8]) -> List<u8> {
  match layout {
    "trailer" => with_crc64(concat([day, poster]))
    "header" => concat([with_crc64(day), poster])
    else => concat(["MAGIC", with_crc64(day), poster])
  }
}

test "an export with its own CRC-64 is refused if it's rebuilt with another stamp" {
  var files = FileSystem.new(100, 4)
  poster = files.write("poster", "AAAAAAAA")
  layouts: List<Text> = ["header", "record", "trailer"]
  for name in layouts {
    files.derive(name, recipe(name, [poster]), (layout, given) => stamped(layout, "Mon ", given[0]))
    files.drop_contents(name)
  }

  name = layouts[each(0..3)]
  expect files.open(name, (layout, given) => stamped(layout, "Tue ", given[0])) fails :mismatch(_)
  expect emptied(files) == layouts
  expect files.open(name, (layout, given) => stamped(layout, "Mon ", given[0]))
    == stamped(name, "Mon ", "AAAAAAAA")
}

type Crc = crc32 | crc32c | crc64 | crc64_big_endian

// A CRC covers all that's before it, or just the fields since the last CRC.
type Field = bytes(List<u8>) | crc_of_file(Crc) | crc_of_record(Crc)

fn crc_bytes(kind: Crc, bytes: [u8]) -> List<u8> {
  match kind {
    :crc32 => concat([crc.crc32(0, bytes).le_bytes()])
    :crc32c => concat([crc.crc32c(0, bytes).le_bytes()])
    :crc64 => concat([crc.crc64(0, bytes).le_bytes()])
    :crc64_big_endian => concat([crc.crc64(0, bytes).be_bytes()])
  }
}

fn encode(fields: [Field]) -> List<u8> {
  var file = List<u8>(), record_start = 0
  for field in fields {
    match field {
      :bytes(bytes) => file.extend(bytes)
      :crc_of_file(kind) => file.append(crc_bytes(kind, file))
      :crc_of_record(kind) => file.append(crc_bytes(kind, file[record_start..]))
    }

    if field is not :bytes(_) { record_start = file.size }
  }

  file
}

test "a rebuild is accepted just if its bytes are the same, whatever CRCs it has" (
  before: List<Field>,
  stamps: [u32; 2],
  after: List<Field>,
) {
  made = stamps.map(stamp => encode(before + [:bytes(concat([stamp.le_bytes()]))] + after))
  var files = FileSystem.new(0)
  version = files.derive("export", recipe("export", []), (_, _) => made[0])
  files.derive("print", recipe("print", [version]), (_, _) => made[0])

  // The export is rebuilt for its own sake, or as an input.
  opened = files.open(each("export", "print"), (command, _) => {
    if command == "export" { made[1] } else { made[0] }
  }) catch :mismatch(wrong) {
    expect wrong.version == version and made[1] != made[0]
    return
  }

  expect opened == made[0] and made[1] == made[0]
}
