import ./components { Verdict }
import ./file_sets
import ./samples { catalog_of, digest_of, files_of }

// Describes each placement as its kind, the component's position and the folder.
fn located(app: Str, components: [Str]) -> List<Text> {
  (files, catalog) =
    (files_of(app), catalog_of(components.map(listing => (listing, Verdict.pending))))
  bundle = Bundle(files)
  locate(bundle, catalog).map(at => {
    kind = tally(bundle, at.folder, catalog[at.component_id].files).kind()
    "{kind.name} {at.component_id} in /{at.folder}"
  })
}

const sdk = "a=1 lib/b=2"

test "a whole copy is found under any name, at any depth, as often as it appears" {
  expect located("a=1 lib/b=2", [sdk]) == ["whole 0 in /"]
  expect located("x/a=1 x/lib/b=2 x2/y/a=1 x2/y/lib/b=2 x.txt=3", [sdk])
    == ["whole 0 in /x/", "whole 0 in /x2/y/"]
}

test "a copy that only lacks files is partial" {
  expect located("x/lib/b=2", [sdk]) == ["partial 0 in /x/"]
}

test "a copy with a changed, extra or renamed file is altered" {
  app = each("x/a=1 x/lib/b=9", "x/a=1 x/lib/b=2 x/lib/deep/c=3", "x/a=1 x/lib/c=2")
  expect located(app, [sdk]) == ["altered 0 in /x/"]
}

test "the end of a longer name isn't a match" { expect located("xa=1 xlib/b=2", [sdk]).is_empty() }

test "an empty file alone doesn't make a folder a partial or an altered copy" {
  app = each("util/py.typed=", "util/py.typed= util/other=2", "util/py.typed= util/track.py=2")
  expect located(app, ["track.py=1 py.typed="]) == []
}

test "a folder that only shares empty files with a component doesn't hide a real copy" {
  expect located("x/a=1 x/b= x/c= x/d=", ["b= c= d= e=2", "a=1 b="]) == ["altered 1 in /x/"]
}

test "only the closest version is reported" {
  versions = ["a=1 b=1 c=1", "a=1 b=2 c=2", "a=1 b=2 c=2 d=2"]
  expect located("x/a=1 x/b=2 x/c=2", versions) == ["whole 1 in /x/"]
  expect located("x/a=1 x/b=2 x/c=9", versions) == ["altered 1 in /x/"]
}

test "of two versions that are equally close, the older is reported" {
  versions = each(["a=1 b=2", "a=1 b=3"], ["a=1 b=3", "a=1 b=2"])
  expect located("x/a=1 x/b=9", versions) == ["altered 0 in /x/"]
}

test "components that are nested, or mixed in one folder, are each reported" {
  expect located("x/a=1 x/y/b=2", ["a=1 y/b=2", "b=2"]) == ["whole 0 in /x/", "whole 1 in /x/y/"]
  expect located("x/a=1 x/b=2", ["a=1", "b=2"]) == ["altered 0 in /x/", "altered 1 in /x/"]
}

test "a comparison names each difference" {
  files = files_of("x/a=1 x/b=9 x/d=4 other=5")
  expect compare(Bundle(files), "x/", files_of("a=1 b=2 c=3"))
    == Comparison { identical: ["a"], changed: ["b"], missing: ["c"], extra: ["d"] }
}

test "a tally counts what a comparison lists" (app: [u8?; 4], component: [u8?; 4]) {
  (files, catalogued) = (files_in("x/", app), files_in("", component))
  Comparison { identical, changed, missing, extra } = compare(Bundle(files), "x/", catalogued)
  expect tally(Bundle(files), "x/", catalogued) == Tally {
    identical: identical.size,
    changed: changed.size,
    missing: missing.size,
    extra: extra.size,
  }
}

fn files_in(folder: Str, contents: [u8?]) -> FileSet {
  var listing = ""
  for name, it in contents {
    if it is some(byte) { listing.add("{folder}{name}={byte % 2} ") }
  }

  files_of(listing)
}

// With so few paths and contents, generated apps and components often overlap.
type Contents = empty | one | two
type SmallComponent = [Contents?; 3] where it.any(file => file is not none)

fn listing_of(paths: [Str], contents: [Contents?]) -> Text {
  var listing = ""
  for at, file in contents {
    if file is some(it) { listing.add("{paths[at]}={"x".repeat(Int(it))} ") }
  }

  listing
}

// `identical` has the app's paths that are unchanged in this copy.
data ModelCopy { placement: Placement, is_whole: Bool, identical: List<Text>, size: Int }

// Finds every copy, by trying each folder against each component.
fn copies_in(files: FileSet, folders: [Str], catalog: Catalog) -> List<ModelCopy> {
  var copies = List<ModelCopy>()
  for component_id, component in catalog {
    for folder in folders {
      inside = file_sets.within(files, folder)
      identical = inside.filter_map((path, digest) => {
        if component.files.get(path) == digest { "{folder}{path}" } else { none }
      })

      is_whole = Frozen.of(inside) == component.files
      if is_whole or identical.any(path => files[path] != digest_of("")) {
        placement = Placement { folder, component_id }
        copies.push(ModelCopy { placement, is_whole, identical, size: component.files.size })
      }
    }
  }

  copies
}

fn ModelCopy.is_closest(self, path: Str, copies: [ModelCopy]) -> Bool {
  @identical.has(path) and copies.filter(it => it.identical.has(path)).all(it => {
    (it.is_whole, it.identical.size, -it.size) <= (@is_whole, @identical.size, -@size)
  })
}

test "just the whole copies, and the closest copy for each file, are located" (
  app: [Contents?; 6],
  components: [SmallComponent; 3],
) {
  files = files_of(listing_of(["a", "b", "x/a", "x/b", "x/y/a", "x/y/b"], app))
  listings = components.map(it => listing_of(["a", "b", "y/a"], it))
  catalog = catalog_of(listings.map(listing => (listing[..], Verdict.pending)))
  (placements, copies) =
    (locate(Bundle(files), catalog), copies_in(files, ["", "x/", "x/y/"], catalog))
  reported = copies.filter(it => placements.has(it.placement))

  // Nothing is reported that isn't a copy.
  expect placements.sorted_by(it => (it.component_id[..], it.folder[..]))
    == reported.map(it => it.placement)
  for it in copies {
    if it.is_whole { expect reported.has(it) }
    for path in it.identical { expect reported.any(other => other.is_closest(path, copies)) }
  }

  for it in reported {
    expect it.is_whole or it.identical.any(path => it.is_closest(path, copies))
  }
}
