test "a short path takes one block, with its size and checksum in octal" {
  header = file_header("lib/a.js", 9)
  expect header.size == 512 and header.starts_with("lib/a.js\u{0}")
  expect header[124..136] == "00000000011\u{0}".bytes
  expect header[148..156] == "007261\u{0} ".bytes
}

test "a long or non-ASCII path is given in full before the file's own header" {
  path = each("a".repeat(101), "é", "é".repeat(512))
  header = file_header(path, 0)
  expect header.size % 512 == 0 and header[156] == 'x' and header.contains(" path={path}\n")
  expect header[header.size - 512 + 156] == '0'
}

test "a record states its own length, even where that gains a digit" {
  for size in 1..=1_024 {
    record = path_record("a".repeat(size))
    expect record.cut(' ').0.to_int() == record.size
  }
}

test "a file is padded to a whole block" {
  expect [0, 1, 512, 513].map(size => padding(size).size) == [0, 511, 0, 511]
}
