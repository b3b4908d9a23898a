import ./file_sets { FilePath, check_usable }
import ./samples { digest_of, files_of }

fn files_at(paths: [Text]) -> FileSet {
  var files = FileSet()
  for path in paths { files[path] = digest_of("a") }
  files
}

fn clash_in(files: FileSet) -> Text? { clashing_path(in_disk_order(files)) }

test "paths that one disk couldn't keep apart clash" {
  listing = each(
    "a=1 a.js=2 a/b=3",
    "A=1 a/b=2",
    "a.js=1 A.js=2",
    "sdk/a=1 sdk/z=2 SDK/extra=3",
    "caf\u{e9}=1 cafe\u{301}=2",
  )
  expect clash_in(files_of(listing)) is not none
}

test "names that some disk merges clash, as files or as folders" {
  (first, second) = each(
    ("\u{df}", "ss"),
    ("\u{1e9e}", "SS"),
    ("\u{fb01}le", "file"),
    ("\u{131}", "i"),
    ("\u{1fb4}", "\u{3b1}\u{345}\u{301}"),
    ("sdk.", "sdk"),
    ("sdk ", "sdk"),
    ("sdk. .", "SDK "),
    ("s\u{200c}dk", "sdk"),
    ("sdk.\u{feff}", "sdk"),
    ("e\u{200d}\u{301}", "\u{e9}"),
  )
  for (ours, theirs) in [("", ""), ("/x", "/y"), ("", "/y"), ("/x", "")] {
    expect clash_in(files_at(["lib/{first}{ours}", "lib/{second}{theirs}"])) is not none
  }
}

test "a letter has one key, in each of its cases and forms" {
  for code in 0..0x2_0000 {
    char = Char.of(u32(code)) else continue
    letter = "{char}"
    for other in [unicode.upper(letter), unicode.lower(letter), unicode.nfd(letter)] {
      if other != letter { expect disk_key(other) == disk_key(letter) }
    }
  }
}

test "paths that only look alike don't clash" {
  expect clash_in(files_of("a/b=1 a.js=2 ab/b=3 a/B.js=4 a/c/d=5 A2/b=6")) is none
  expect clash_in(files_at(["a./x", "a./y", ".a", " a", "a.b", "ab", "\u{e9}", "e"])) is none
}

// The names in a family are the same on some disk.
table Name | spelling: Str | family: Int {
  plain    | "ss"          | 0
  sharp    | "\u{df}"      | 0
  dotted   | "SS."         | 0
  longer   | "ss.js"       | 1
  spaced   | "ss js"       | 2
  composed | "\u{e9}"      | 3
  combined | "E\u{301} "   | 3
}

data SmallPath { top: Name, below: [Name?; 2] }

fn SmallPath.names(self) -> List<Name> { [@top] + @below.filter_map(name => name) }

// Whether one would land on the other, inside it, or in a folder that it spells another way.
fn overlap(ours: [Name], theirs: [Name]) -> Bool {
  for at in 0..min(ours.size, theirs.size) {
    if ours[at] != theirs[at] { return ours[at].family == theirs[at].family }
  }

  ours.size != theirs.size
}

test "a clash is found exactly when some pair of paths overlaps" (generated: [SmallPath; 5]) {
  var paths = List<List<Name>>()
  for path in generated {
    paths.push(path.names())
    files = files_at(paths.map(names => names.map(name => name.spelling).join("/")))
    expect (clash_in(files) is not none)
      == paths.any(ours => paths.any(theirs => overlap(ours, theirs)))
  }
}

test "a drive, a stream, a device, a short name or a name of only dots is refused" {
  path = each(
    "C:/x",
    "c:x",
    "sdk/C:/x",
    "main.js::$DATA",
    ".../a",
    ".. /a",
    "a/ ",
    ".\u{200c}./a",
    "NUL",
    "lib/Con .tar.gz",
    "aux./a",
    "COM1.js",
    "lpt\u{b9}",
    "VENDOR~1/extra.js",
    "lib/a1b2c~12.js.",
  )
  expect check_usable(files_at(["main.js", path])) fails error.Error { status: 400, .. }
}

fn is_accepted(path: Text) -> Bool {
  if FilePath.of(path) is none { return false }
  check_usable(files_at([path])) catch _ { return false }
  true
}

// This is Microsoft's list, from "Naming Files, Paths, and Namespaces".
fn windows_forbids(char: Char) -> Bool { Int(char) < 32 or `<>:"/\|?*`.chars.has(char) }

// That includes ≮, though its key has a <.
test "a character is accepted in any name exactly when Windows stores it and it's safe to print" {
  (before, after) = each(("", "b"), ("a", "b.js"), ("lib/a", ""), ("a", "b/c"), ("é/é", "é/é"))
  for code in 0..0x1_0000 {
    char = Char.of(u32(code)) else continue
    if char == '/' { continue }
    is_storable = not windows_forbids(char) and not char.is_unsafe_to_print()
    expect (char, is_accepted("{before}{char}{after}")) == (char, is_storable)
  }
}

test "a file or a folder is refused exactly when its name is over 255 bytes" {
  (letter, size) = (each("n", "N", "é", "각", "😀", "\u{200d}", ".", " "), each(254..=257))
  filling = letter.repeat((size - 1) / letter.size)
  name = "n".repeat(size - filling.size) + filling
  files = files_at(["main.js", each(name, "lib/{name}", "{name}/a", "{name}/{name}/{name}")])
  if size <= 255 {
    expect check_usable(files) succeeds
  } else {
    expect check_usable(files) fails error.Error { status: 400, .. }
  }
}

test "names that only resemble reserved ones are accepted" {
  path = each(
    "...a/a.",
    "null.js",
    "com/example/Console.class",
    "com10",
    "a.con",
    "Icon~ipad.png",
    "backup~",
    "vendors~12.js",
    "a~1.json",
  )
  expect check_usable(files_at(["main.js", path])) succeeds
}
