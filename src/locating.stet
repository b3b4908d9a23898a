// Finds the catalog's components in an app, whatever their folders are called there.
import json { Json }
import ./bundles { Bundle }
import ./components { Catalog }
import ./file_sets { FileSet, empty_digest, is_folder }

// A partial copy only lacks files. An altered one has a file that's changed or extra.
pub type Kind = whole | partial | altered
pub Kind is Json

// How a folder compares with a component. The paths are relative to the folder.
pub data Comparison {
  identical: List<Text> = [],
  changed: List<Text> = [],
  missing: List<Text> = [],
  extra: List<Text> = [],
}

pub Comparison is Json

pub fn compare(bundle: Bundle, folder: Str, component: FileSet) -> Comparison {
  var comparison = Comparison {}
  for path, digest in component {
    match bundle.files.get("{folder}{path}") {
      none => comparison.missing.push(path)
      some(found) if found == digest => comparison.identical.push(path)
      some(_) => comparison.changed.push(path)
    }
  }

  for path in bundle.paths_in(folder) {
    if not component.has(path[folder.size..]) { comparison.extra.push(path[folder.size..]) }
  }

  comparison
}

// The sizes of a Comparison's lists.
pub data Tally { identical: Int, changed: Int, missing: Int, extra: Int }
pub Tally is Json

pub fn Tally.kind(self) -> Kind {
  if @changed > 0 or @extra > 0 { :altered } else if @missing > 0 { :partial } else { :whole }
}

// A report has one of these for each placement, so this only visits the smaller side. An app may
// have a large component's license in thousands of folders.
pub fn tally(bundle: Bundle, folder: Str, component: FileSet) -> Tally {
  inside = bundle.paths_in(folder)
  matches = if inside.size < component.size {
    inside.filter_map(path => (try component.get(path[folder.size..])) == bundle.files[path])
  } else {
    component.filter_map((path, digest) => (try bundle.files.get("{folder}{path}")) == digest)
  }

  identical = matches.count(is_identical => is_identical)
  Tally {
    identical,
    changed: matches.size - identical,
    missing: component.size - matches.size,
    extra: inside.size - matches.size,
  }
}

// A folder that's a whole copy of a component, or has at least one of its files that isn't empty,
// unchanged and at the right path.
pub data Placement { folder: Text, component_id: Text }

type Candidate { folder: Str, component_id: Str, is_whole: Bool, identical: Size, size: Size }

fn Candidate.rank(self) -> (Bool, Int, Int) { (@is_whole, @identical, -@size) }

// Returns every whole copy, and each other placement that's the best explanation of some file.
// Otherwise one library would be reported once for each of its catalogued versions, and a stock
// license once for every component that has it.
pub fn locate(bundle: Bundle, catalog: Catalog) -> List<Placement> {
  var paths_by_digest = Map<Str, List<Str>>()
  for path, digest in bundle.files { paths_by_digest.get_or_insert(digest, []).push(path) }

  var found = Set<(Str, Str)>(), best = Map<Str, Candidate>()
  for component_id, component in catalog {
    size = component.files.size
    for folder, matches in identical_by_folder(paths_by_digest, component.files) {
      Matches { paths, are_all_empty } = matches
      is_whole = paths.size == size and bundle.paths_in(folder).size == size
      if are_all_empty and not is_whole { continue }
      if is_whole { found.add((folder, component_id)) }
      candidate = Candidate { folder, component_id, is_whole, identical: paths.size, size }
      for path in paths {
        edit leader = best.get_or_insert(path, candidate)
        if candidate.rank() > leader.rank() { leader = candidate }
      }
    }
  }

  for _, candidate in best { found.add((candidate.folder, candidate.component_id)) }
  found.keys().sorted().map(((folder, component_id)) => Placement { folder, component_id })
}

type Matches { paths: List<Str> = [], are_all_empty: Bool = true }

// Returns each folder that the component might be in, with the app's paths that match it there.
fn identical_by_folder(
  paths_by_digest: Map<Str, List<Str>>,
  component: FileSet,
) -> Map<Str, Matches> {
  var by_folder = Map<Str, Matches>()
  for relative, digest in component {
    for path in paths_by_digest.get(digest) else continue {
      if path.strip_suffix(relative) is some(folder) and is_folder(folder) {
        edit matches = by_folder.get_or_insert(folder, Matches {})
        matches.paths.push(path)
        if digest != empty_digest { matches.are_all_empty = false }
      }
    }
  }

  by_folder
}
