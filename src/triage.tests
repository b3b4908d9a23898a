import ./components { Verdict }
import ./samples { catalog_of, component_of, digest_of, files_of }

fn triage_of(files: FileSet, catalog: Catalog, signed: [Text] = []) -> Triage {
  bundle = Bundle(files)
  sort_files(bundle, catalog, locating.locate(bundle, catalog), Map.of(signed, path => (path, "1")))
}

fn sorted(app: Str, components: [(Str, Verdict)]) -> Triage {
  triage_of(files_of(app), catalog_of(components))
}

const sdk = "a=1 lib/b=2"

test "an exact copy of an approved component is cleared, and an altered one beside it isn't" {
  expect sorted("main=0 x/a=1 x/lib/b=2 y/a=1 y/lib/b=9", [(sdk, :approved)])
    == Triage { cleared: ["x/a", "x/lib/b"], needs_review: ["main", "y/a", "y/lib/b"] }
}

test "nothing is cleared if a file is missing, changed, extra, renamed or swapped" {
  app = each(
    "x/a=1",
    "x/a=1 x/lib/b=9",
    "x/a=1 x/lib/b=2 x/lib/deep/.hidden=",
    "x/a=1 x/lib/b=2 x/copy=1",
    "x/a=1 x/lib/c=2",
    "x/a=2 x/lib/b=1",
    "x/a=1 y/lib/b=2",
  )
  expect sorted(app, [(sdk, :approved)]).cleared.is_empty()
}

test "a component without a verdict clears nothing" {
  expect sorted("x/a=1 x/lib/b=2", [(sdk, :pending)]).needs_review == ["x/a", "x/lib/b"]
}

test "a banned file is found under any name, even inside an approved component" {
  expect sorted("logo.png=2 x/a=1 x/c=3", [("a=1 c=3", :approved), (sdk, :banned)])
    == Triage { banned: ["logo.png", "x/a"], cleared: ["x/c"] }
}

test "a banned file is traced to the oldest banned component that has it" {
  catalog = catalog_of([("a=1", :approved), ("x=2 b=1", :banned), ("c=1", :banned)])
  origin = banned_contents(files_of("logo.png=1"), catalog)[digest_of("1")]
  expect origin.component_id == "1" and origin.path == "b"
}

test "a file in two nested components is counted once" {
  expect sorted("x/a=1 x/lib/b=2", [(sdk, :approved), ("b=2", :approved)])
    == Triage { cleared: ["x/a", "x/lib/b"] }
}

test "an approved component is still extra inside another" {
  expect sorted("x/a=1 x/lib/b=2", [("a=1", :approved), ("b=2", :approved)])
    == Triage { cleared: ["x/lib/b"], needs_review: ["x/a"] }
}

test "a signature clears a file that no component does, unless it's banned" {
  catalog = catalog_of([(sdk, :approved), ("spy=3", :banned)])
  files = files_of("main=0 util=4 x/a=1 x/lib/b=2 logo.png=3")
  expect triage_of(files, catalog, ["util", "x/a", "logo.png"]) == Triage {
    cleared: ["util", "x/a", "x/lib/b"],
    banned: ["logo.png"],
    needs_review: ["main"],
    signed: ["util"],
  }
}

// With so few names and contents, generated apps and components often overlap. Files of one size
// have the same contents, and may be empty.
type Name = a | ab | b
type SmallSize = u8 where it < 5
data SmallFile { folder: Name?, name: Name, size: SmallSize }
data SmallComponent { first: SmallFile, others: [SmallFile?; 2], verdict: Verdict }

// An app is built from loose files, and from copies of the generated components.
type Piece = loose(Name?, SmallFile) | copy_of(u8, Name?, Name?)

fn folder_of(name: Name?) -> Text {
  if name is some(known) { "{known.name}/" } else { "" }
}

fn SmallFile.listed(self, under: Str) -> Text {
  "{under}{folder_of(@folder)}{@name.name}.js={"x".repeat(@size)} "
}

fn SmallComponent.listed(self, under: Str) -> Text {
  @first.listed(under) + @others.filter_map(file => file.map(it => it.listed(under))).join("")
}

// The spec's rules, by trying every folder against every component.
fn model(files: FileSet, catalog: Catalog, signed: [Text] = []) -> Triage {
  var expected = Triage {}
  for path, digest in files {
    is_banned = digest != digest_of("")
      and catalog.any((_, it) => it.verdict is :banned and it.files.values().has(digest))
    parts = path.split('/').list()
    var is_approved = false
    for depth in 0..parts.size {
      var inside = FileSet()
      for other, contents in files {
        theirs = other.split('/').list()
        if theirs.size > depth and theirs[..depth] == parts[..depth] {
          inside[theirs[depth..].join("/")] = contents
        }
      }

      if catalog.any((_, it) => it.verdict is :approved and it.files == Frozen.of(inside)) {
        is_approved = true
      }
    }

    if is_banned { expected.banned.push(path) }
    is_cleared = not is_banned and (is_approved or signed.has(path))
    if is_cleared { expected.cleared.push(path) }
    if is_cleared and not is_approved { expected.signed.push(path) }
    if not is_cleared and not is_banned { expected.needs_review.push(path) }
  }

  expected
}

test "triage agrees with a plain model" (
  components: [SmallComponent; 3],
  pieces: [Piece; 5],
  is_signed: [Bool; 4],
) {
  var catalog = Catalog(), listing = ""
  for at, it in components { catalog["{at}"] = component_of(it.listed(""), it.verdict) }
  for piece in pieces {
    listing += match piece {
      :loose(folder, file) => file.listed(folder_of(folder))
      :copy_of(at, outer, inner) => components[at % 3].listed(folder_of(outer) + folder_of(inner))
    }

    files = files_of(listing)
    expect triage_of(files, catalog) == model(files, catalog)

    var signed = List<Text>()
    for at, path in files.keys() {
      if is_signed[at % 4] { signed.push(path) }
    }

    expect triage_of(files, catalog, signed) == model(files, catalog, signed)
  }
}

// Lists a file that's absent, or has one of two contents.
fn maybe(path: Str, choice: Int) -> Text {
  if choice == 0 { "" } else { "{path}={choice} " }
}

test "triage agrees with the model on every app of four possible files" {
  verdict = each(Verdict.all)
  catalog = catalog_of([("a=1 y/a=1", :approved), ("a=1", :approved), ("a=1 b=2", verdict)])
  for code in 1..81 {
    listing = maybe("x/a", code % 3) + maybe("x/b", code / 3 % 3) + maybe("x/y/a", code / 9 % 3)
    files = files_of(listing + maybe("a", code / 27))
    expect triage_of(files, catalog) == model(files, catalog)
  }
}
