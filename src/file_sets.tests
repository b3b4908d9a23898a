test "a path is relative, and has one spelling" {
  expect is_path(each("a", "lib/a.js", ".hidden/a..b", "naïve/50% off?.png"))
  expect not is_path(
    each("", "/a", "a/", "a//b", "./a", "a/../b", "..", `a\b`, "a\nb", "a\u{202e}")
  )
}

test "a path has at most 1,024 bytes and 32 parts" {
  expect is_path("a".repeat(1_024)) and not is_path("a".repeat(1_025))
  expect is_path("a/".repeat(31) + "a") and not is_path("a/".repeat(32) + "a")
}

test "a digest is 64 lower-case hex digits" {
  expect is_digest("0f".repeat(32))
  expect not is_digest(each("", "0F".repeat(32), "0g".repeat(32), "0".repeat(63), "0".repeat(65)))
}
