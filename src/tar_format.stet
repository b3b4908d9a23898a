// Writes a tar archive in the POSIX pax format. Each file is `file_header`, its bytes and
// `padding`, and `ending` comes after the last one.

const block = 512
const max_plain_name = 100

// A header has eleven octal digits for this.
pub type FileSize = Int where 0 <= it < 1 << 33

pub const ending: [u8; 1_024] = [0; 1_024]

pub fn padding(size: FileSize) -> List<u8> { List.filled(size.round_up(block) - size, u8(0)) }

pub fn file_header(path: Str, size: FileSize) -> List<u8> {
  if path.size <= max_plain_name and path.is_ascii() { return header_block(path, size, '0') }

  // Any other path goes in an extended header, which applies to the file after it.
  record = path_record(path)
  concat([
    header_block("PaxHeader", record.size, 'x'),
    record,
    padding(record.size),
    header_block(path.first_bytes(max_plain_name), size, '0'),
  ])
}

// A record begins with its own length, which includes the digits that say so.
fn path_record(path: Str) -> Text {
  rest = " path={path}\n"
  var size = rest.size
  while "{size}".size + rest.size != size { size += 1 }
  "{size}{rest}"
}

// No file is executable, since a reviewer is there to read it.
fn header_block(name: Str, size: FileSize, kind: u8) -> List<u8> {
  var header = List.filled(block, u8(0))
  put(edit header, 0, name)
  put(edit header, 100, "0000644")  // mode
  put(edit header, 108, "0000000")  // owner
  put(edit header, 116, "0000000")  // group
  put(edit header, 124, size.to_radix(8, 11))
  put(edit header, 136, "00000000000")  // time
  put(edit header, 148, "        ")     // The checksum counts itself as spaces.
  header[156] = kind
  put(edit header, 257, "ustar\u{0}00")
  checksum = header.sum(byte => Int(byte))
  put(edit header, 148, "{checksum.to_radix(8, 6)}\u{0}")
  header
}

fn put(edit header: [u8], start: Int, field: [u8]) {
  for at, byte in field { header[start + at] = byte }
}
