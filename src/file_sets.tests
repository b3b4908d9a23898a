import ./samples { digest_of }

test "a path is relative, and has one spelling" {
  expect is_path(each("a", "lib/a.js", ".hidden/a..b", "naïve/50% off?.png"))
  expect not is_path(
    each("", "/a", "a/", "a//b", "./a", "a/../b", "..", `a\b`, "a\nb", "a\u{202e}")
  )
}

test "a path has at most 1,024 bytes and 32 parts" {
  expect is_path("a".repeat(1_024)) and not is_path("a".repeat(1_025))
  expect is_path("a/".repeat(31) + "a") and not is_path("a/".repeat(32) + "a")
}

test "a digest is 64 lower-case hex digits" {
  expect is_digest("0f".repeat(32))
  expect not is_digest(each("", "0F".repeat(32), "0g".repeat(32), "0".repeat(63), "0".repeat(65)))
}

test "a row that was saved with a path that some disk can't hold still loads" {
  expect is_path(each("C:/x", "NUL", ".../a", "VENDOR~1/extra.js", "n".repeat(256), `<>"|?*`))
}

test "a set has at most 20,000 files" {
  var files = FileSet()
  for number in 0..20_000 { files["{number}"] = digest_of("a") }
  check_usable(files)
  files["one more"] = digest_of("a")
  expect check_usable(files) fails error.Error { status: 400, .. }
}
