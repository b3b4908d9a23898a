// Finds the catalog's components in an app, whatever their folders are called there.
part proofs/locating

import json { Json }
import ./bundles { Bundle }
import ./components { Catalog }
import ./file_sets { FileSet, Folder, empty_digest, is_exact_copy, is_folder }

// A partial copy only lacks files. An altered one has a file that's changed or extra.
pub type Kind = whole | partial | altered
pub Kind is Json

pub spec fn kind_of(files: FileSet, folder: Str, component: FileSet) -> Kind {
  if is_exact_copy(files, folder, component) { return :whole }
  only_lacks_files = every path, digest in files {
    if path.starts_with(folder) { component.get(path[folder.size..]) == digest }
  }

  if only_lacks_files { :partial } else { :altered }
}

// How a folder compares with a component. The paths are relative to the folder.
pub data Comparison {
  identical: List<Text> = [],
  changed: List<Text> = [],
  missing: List<Text> = [],
  extra: List<Text> = [],
}

pub Comparison is Json

pub fn compare(bundle: Bundle, folder: Folder, component: FileSet) -> Comparison {
  claim every path: Text {
    result.identical.has(path)
      == (component.get(path) is some(digest) and bundle.files.get("{folder}{path}") == digest)
  }

  claim every path: Text {
    result.changed.has(path)
      == (component.get(path) is some(digest)
        and bundle.files.get("{folder}{path}") is some(found)
        and found != digest)
  }

  claim every path: Text {
    result.missing.has(path) == (component.has(path) and not bundle.files.has("{folder}{path}"))
  }

  claim every path in result.extra {
    not component.has(path) and bundle.files.has("{folder}{path}")
  }

  claim every path, _ in bundle.files {
    if path.starts_with(folder) and not component.has(path[folder.size..]) {
      result.extra.has(path[folder.size..])
    }
  }

  var comparison = Comparison {}
  for path, digest in component {
    match bundle.files.get("{folder}{path}") {
      none => comparison.missing.push(path)
      some(found) if found == digest => comparison.identical.push(path)
      some(_) => comparison.changed.push(path)
    }
  }

  inside = bundle.paths_in(folder)
  for at, path in inside {
    invariant every it in comparison.extra {
      not component.has(it) and bundle.files.has("{folder}{it}")
    }

    invariant every done in inside[..at] {
      component.has(done[folder.size..]) or comparison.extra.has(done[folder.size..])
    }

    if not component.has(path[folder.size..]) { comparison.extra.push(path[folder.size..]) }
  }

  comparison
}

// The sizes of a Comparison's lists.
pub data Tally { identical: Int, changed: Int, missing: Int, extra: Int }
pub Tally is Json

pub fn Tally.kind(self) -> Kind {
  if @changed > 0 or @extra > 0 { :altered } else if @missing > 0 { :partial } else { :whole }
}

pub spec fn Tally.is_of(self, files: FileSet, folder: Str, component: FileSet) -> Bool {
  @identical == component.count((path, digest) => files.get("{folder}{path}") == digest)
    and @changed == component.count(
      (path, digest) => files.get("{folder}{path}") is some(found) and found != digest
    )
    and @missing == component.count((path, _) => not files.has("{folder}{path}"))
    and @extra == files.count(
      (path, _) => path.starts_with(folder) and not component.has(path[folder.size..])
    )
}

// A report has one of these for each placement, so this only visits the smaller side. An app may
// have a large component's license in thousands of folders.
pub fn tally(bundle: Bundle, folder: Folder, component: FileSet) -> Tally {
  claim result.is_of(bundle.files, folder, component)
  claim result.kind() == kind_of(bundle.files, folder, component)

  inside = bundle.paths_in(folder)
  Overlap { shared, identical } = if inside.size < component.size {
    overlap_by_folder(bundle.files, folder, inside, component)
  } else {
    overlap_by_component(bundle.files, folder, component)
  }

  counted = Tally {
    identical,
    changed: shared - identical,
    missing: component.size - shared,
    extra: inside.size - shared,
  }

  proof overlap_gives_tally(counted, inside, bundle.files, folder, component)
  proof tally_gives_kind(counted, bundle.files, folder, component)
  counted
}

// How many of a component's paths a folder has, and how many of those have the same contents.
data Overlap { shared: Int = 0, identical: Int = 0 }

spec fn is_overlap(
  shared: Int,
  identical: Int,
  files: FileSet,
  folder: Str,
  component: FileSet,
) -> Bool {
  shared == component.count((path, _) => files.has("{folder}{path}"))
    and identical == component.count((path, digest) => files.get("{folder}{path}") == digest)
}

fn overlap_by_component(files: FileSet, folder: Str, component: FileSet) -> Overlap {
  claim is_overlap(result.shared, result.identical, files, folder, component)

  var overlap = Overlap {}
  for path, digest in component {
    invariant overlap.shared + _rest.entry_list().count(it => files.has("{folder}{it.key}"))
      == component.count((it, _) => files.has("{folder}{it}"))
    invariant overlap.identical
        + _rest.entry_list().count(it => files.get("{folder}{it.key}") == it.value)
      == component.count((it, listed) => files.get("{folder}{it}") == listed)

    found = files.get("{folder}{path}") else continue
    overlap.shared += 1
    if found == digest { overlap.identical += 1 }
  }

  overlap
}

fn overlap_by_folder(files: FileSet, folder: Str, inside: [Str], component: FileSet) -> Overlap {
  proved require is_listing(inside, files, folder)
  claim is_overlap(result.shared, result.identical, files, folder, component)

  var overlap = Overlap {}
  for at, path in inside {
    invariant overlap.shared
      == inside[..at].count(it => is_catalogued(files, folder, component, it, false))
    invariant overlap.identical
      == inside[..at].count(it => is_catalogued(files, folder, component, it, true))

    digest = component.get(path[folder.size..]) else continue
    overlap.shared += 1
    if files[path] == digest { overlap.identical += 1 }
  }

  proof shared_from_either_side(inside, files, folder, component, true)
  proof shared_from_either_side(inside, files, folder, component, false)
  overlap
}

// A folder that's a whole copy of a component, or has at least one of its files that isn't empty,
// unchanged and at the right path.
pub data Placement { folder: Folder, component_id: Text }

type Candidate { folder: Str, component_id: Str, is_whole: Bool, identical: Size, size: Size }

fn Candidate.rank(self) -> (Bool, Int, Int) { (@is_whole, @identical, -@size) }

// Returns every whole copy, and each other placement that's the best explanation of some file.
// Otherwise one library would be reported once for each of its catalogued versions, and a stock
// license once for every component that has it.
pub fn locate(bundle: Bundle, catalog: Catalog) -> List<Placement> {
  var paths_by_digest = Map<Str, List<Str>>()
  for path, digest in bundle.files { paths_by_digest.get_or_insert(digest, []).push(path) }

  var found = Set<(Str, Str)>(), best = Map<Str, Candidate>()
  for component_id, component in catalog {
    size = component.files.size
    for folder, matches in identical_by_folder(paths_by_digest, component.files) {
      Matches { paths, are_all_empty } = matches
      is_whole = paths.size == size and bundle.paths_in(folder).size == size
      if are_all_empty and not is_whole { continue }
      if is_whole { found.add((folder, component_id)) }
      candidate = Candidate { folder, component_id, is_whole, identical: paths.size, size }
      for path in paths {
        edit leader = best.get_or_insert(path, candidate)
        if candidate.rank() > leader.rank() { leader = candidate }
      }
    }
  }

  for _, candidate in best { found.add((candidate.folder, candidate.component_id)) }
  found.keys().sorted().map(((folder, component_id)) => Placement { folder, component_id })
}

type Matches { paths: List<Str> = [], are_all_empty: Bool = true }

// Returns each folder that the component might be in, with the app's paths that match it there.
fn identical_by_folder(
  paths_by_digest: Map<Str, List<Str>>,
  component: FileSet,
) -> Map<Str, Matches> {
  var by_folder = Map<Str, Matches>()
  for relative, digest in component {
    for path in paths_by_digest.get(digest) else continue {
      if path.strip_suffix(relative) is some(folder) and is_folder(folder) {
        edit matches = by_folder.get_or_insert(folder, Matches {})
        matches.paths.push(path)
        if digest != empty_digest { matches.are_all_empty = false }
      }
    }
  }

  by_folder
}
