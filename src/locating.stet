// Finds the catalog's components in an app, whatever their folders are called there.
part proofs/locating

import json { Json }
import ./bundles { Bundle, DigestIndex }
import ./components { Catalog }
import ./file_sets { FileSet, Folder, empty_digest, is_exact_copy, is_folder }

// A partial copy only lacks files. An altered one has a file that's changed or extra.
pub type Kind = whole | partial | altered
pub Kind is Json

pub spec fn kind_of(files: FileSet, folder: Str, component: FileSet) -> Kind {
  if is_exact_copy(files, folder, component) { return :whole }
  only_lacks_files = every path, digest in files {
    if path.starts_with(folder) { component.get(path[folder.size..]) == digest }
  }

  if only_lacks_files { :partial } else { :altered }
}

// How a folder compares with a component. The paths are relative to the folder.
pub data Comparison {
  identical: List<Text> = [],
  changed: List<Text> = [],
  missing: List<Text> = [],
  extra: List<Text> = [],
}

pub Comparison is Json

pub fn compare(bundle: Bundle, folder: Folder, component: FileSet) -> Comparison {
  claim every path: Text {
    result.identical.has(path)
      == (component.get(path) is some(digest) and bundle.files.get("{folder}{path}") == digest)
  }

  claim every path: Text {
    result.changed.has(path)
      == (component.get(path) is some(digest)
        and bundle.files.get("{folder}{path}") is some(found)
        and found != digest)
  }

  claim every path: Text {
    result.missing.has(path) == (component.has(path) and not bundle.files.has("{folder}{path}"))
  }

  claim every path in result.extra {
    not component.has(path) and bundle.files.has("{folder}{path}")
  }

  claim every path, _ in bundle.files {
    if path.starts_with(folder) and not component.has(path[folder.size..]) {
      result.extra.has(path[folder.size..])
    }
  }

  var comparison = Comparison {}
  for path, digest in component {
    match bundle.files.get("{folder}{path}") {
      none => comparison.missing.push(path)
      some(found) if found == digest => comparison.identical.push(path)
      some(_) => comparison.changed.push(path)
    }
  }

  inside = bundle.paths_in(folder)
  for at, path in inside {
    invariant every done in inside[..at] {
      component.has(done[folder.size..]) or comparison.extra.has(done[folder.size..])
    }

    if not component.has(path[folder.size..]) { comparison.extra.push(path[folder.size..]) }
  }

  comparison
}

// The sizes of a Comparison's lists.
pub data Tally { identical: Int, changed: Int, missing: Int, extra: Int }
pub Tally is Json

pub fn Tally.kind(self) -> Kind {
  if @changed > 0 or @extra > 0 { :altered } else if @missing > 0 { :partial } else { :whole }
}

pub spec fn Tally.is_of(self, files: FileSet, folder: Str, component: FileSet) -> Bool {
  @identical == component.count((path, digest) => files.get("{folder}{path}") == digest)
    and @changed == component.count(
      (path, digest) => files.get("{folder}{path}") is some(found) and found != digest
    )
    and @missing == component.count((path, _) => not files.has("{folder}{path}"))
    and @extra == files.count(
      (path, _) => path.starts_with(folder) and not component.has(path[folder.size..])
    )
}

// A report has one of these for each placement, so this only visits the smaller side. An app may
// have a large component's license in thousands of folders.
pub fn tally(bundle: Bundle, folder: Folder, component: FileSet) -> Tally {
  claim result.is_of(bundle.files, folder, component)
  claim result.kind() == kind_of(bundle.files, folder, component)

  inside = bundle.paths_in(folder)
  Overlap { shared, identical } = if inside.size < component.size {
    overlap_by_folder(bundle.files, folder, inside, component)
  } else {
    overlap_by_component(bundle.files, folder, component)
  }

  counted = Tally {
    identical,
    changed: shared - identical,
    missing: component.size - shared,
    extra: inside.size - shared,
  }

  proof overlap_gives_tally(counted, inside, bundle.files, folder, component)
  proof tally_gives_kind(counted, bundle.files, folder, component)
  counted
}

// How many of a component's paths a folder has, and how many of those have the same contents.
data Overlap { shared: Int = 0, identical: Int = 0 }

spec fn is_overlap(
  shared: Int,
  identical: Int,
  files: FileSet,
  folder: Str,
  component: FileSet,
) -> Bool {
  shared == component.count((path, _) => files.has("{folder}{path}"))
    and identical == component.count((path, digest) => files.get("{folder}{path}") == digest)
}

fn overlap_by_component(files: FileSet, folder: Str, component: FileSet) -> Overlap {
  claim is_overlap(result.shared, result.identical, files, folder, component)

  var overlap = Overlap {}
  for path, digest in component {
    invariant overlap.shared + _rest.entry_list().count(it => files.has("{folder}{it.key}"))
      == component.count((it, _) => files.has("{folder}{it}"))
    invariant overlap.identical
        + _rest.entry_list().count(it => files.get("{folder}{it.key}") == it.value)
      == component.count((it, listed) => files.get("{folder}{it}") == listed)

    found = files.get("{folder}{path}") else continue
    overlap.shared += 1
    if found == digest { overlap.identical += 1 }
  }

  overlap
}

fn overlap_by_folder(files: FileSet, folder: Str, inside: [Str], component: FileSet) -> Overlap {
  proved require is_listing(inside, files, folder)
  claim is_overlap(result.shared, result.identical, files, folder, component)

  var overlap = Overlap {}
  for at, path in inside {
    invariant overlap.shared
      == inside[..at].count(it => is_catalogued(files, folder, component, it, false))
    invariant overlap.identical
      == inside[..at].count(it => is_catalogued(files, folder, component, it, true))

    digest = component.get(path[folder.size..]) else continue
    overlap.shared += 1
    if files[path] == digest { overlap.identical += 1 }
  }

  proof shared_from_either_side(inside, files, folder, component, true)
  proof shared_from_either_side(inside, files, folder, component, false)
  overlap
}

// A folder that's a whole copy of a component, or has at least one of its files that isn't empty,
// unchanged and at the right path.
pub data Placement { folder: Folder, component_id: Text }

type Candidate { folder: Str, component_id: Str, is_whole: Bool, identical: Size, size: Size }

fn Candidate.rank(self) -> (Bool, Int, Int) { (@is_whole, @identical, -@size) }

// No route catalogs a component without files, of which every unused name would be a copy.
pub spec fn is_whole_copy(files: FileSet, folder: Str, component: FileSet) -> Bool {
  component.size > 0 and is_exact_copy(files, folder, component)
}

spec fn shares_nonempty_file(files: FileSet, folder: Str, component: FileSet) -> Bool {
  any path, digest in component {
    digest != empty_digest and files.get("{folder}{path}") == digest
  }
}

pub spec fn is_copy(files: FileSet, catalog: Catalog, folder: Str, component_id: Str) -> Bool {
  catalog.get(component_id) is some(component)
    and (is_exact_copy(files, folder, component.files)
      or shares_nonempty_file(files, folder, component.files))
}

// Returns every whole copy, and each other placement that's the best explanation of some file.
// Otherwise one library would be reported once for each of its catalogued versions, and a stock
// license once for every component that has it.
pub fn locate(bundle: Bundle, catalog: Catalog) -> List<Placement> {
  claim every component_id, component in catalog {
    every folder: Text {
      if is_whole_copy(bundle.files, folder, component.files) {
        any placement in result {
          placement.folder == folder and placement.component_id == component_id
        }
      }
    }
  }

  claim every placement in result {
    is_copy(bundle.files, catalog, placement.folder, placement.component_id)
  }

  index = DigestIndex(bundle.files)
  spec files = bundle.files
  var found = Set<(Str, Str)>(), best = Map<Str, Candidate>()
  for component_id, component in catalog {
    invariant are_copies(found, best, files, catalog)
    invariant every id, done in catalog {
      every folder: Text {
        if not _rest.has(id) and is_whole_copy(files, folder, done.files) {
          found.has((folder, id))
        }
      }
    }

    size = component.files.size
    by_folder = identical_by_folder(index, component.files)
    spec earlier = found
    prove every folder: Text {
      if is_whole_copy(files, folder, component.files) { by_folder.has(folder) }
    } by {
      whole_by_counts(bundle.paths_in(folder), files, folder, component.files)
    }

    for folder, matches in by_folder {
      invariant are_copies(found, best, files, catalog)
      invariant every place in earlier { found.has(place) }
      invariant every done, _ in by_folder {
        if not _rest.has(done) and is_exact_copy(files, done, component.files) {
          found.has((done, component_id))
        }
      }

      Matches { paths, are_all_empty } = matches
      is_whole = paths.size == size and bundle.paths_in(folder).size == size
      proof whole_by_counts(bundle.paths_in(folder), files, folder, component.files)
      prove is_whole == is_exact_copy(files, folder, component.files)
      if are_all_empty and not is_whole { continue }
      prove is_copy(files, catalog, folder, component_id)
      if is_whole { found.add((folder, component_id)) }
      candidate = Candidate { folder, component_id, is_whole, identical: paths.size, size }
      for path in paths {
        invariant are_copies(found, best, files, catalog)

        edit leader = best.get_or_insert(path, candidate)
        if candidate.rank() > leader.rank() { leader = candidate }
      }
    }
  }

  spec whole = found
  for _, candidate in best {
    invariant are_copies(found, best, files, catalog)
    invariant every place in whole { found.has(place) }

    found.add((candidate.folder, candidate.component_id))
  }

  in_order(found)
}

spec fn are_copies(
  found: Set<(Str, Str)>,
  best: Map<Str, Candidate>,
  files: FileSet,
  catalog: Catalog,
) -> Bool {
  (every place in found { is_copy(files, catalog, place.0, place.1) })
    and every _, candidate in best {
      is_copy(files, catalog, candidate.folder, candidate.component_id)
    }
}

fn in_order(found: Set<(Str, Str)>) -> List<Placement> {
  claim every placement in result { found.has((placement.folder, placement.component_id)) }
  claim every place in found {
    any placement in result {
      placement.folder == place.0 and placement.component_id == place.1
    }
  }

  found.keys().sorted().map(((folder, component_id)) => Placement { folder, component_id })
}

type Matches { paths: List<Str> = [], are_all_empty: Bool = true }

spec fn matched_in(by_folder: Map<Str, Matches>, folder: Str) -> Int {
  if by_folder.get(folder) is some(matches) { matches.paths.size } else { 0 }
}

spec fn are_sound(by_folder: Map<Str, Matches>, files: FileSet, component: FileSet) -> Bool {
  every folder, matches in by_folder {
    is_folder(folder) and (matches.are_all_empty or shares_nonempty_file(files, folder, component))
  }
}

// Returns each folder that the component might be in, with the app's paths that match it there.
fn identical_by_folder(index: DigestIndex, component: FileSet) -> Map<Str, Matches> {
  claim are_sound(result, index.files, component)
  claim every folder: Text {
    if is_folder(folder) {
      matched_in(result, folder)
        == component.count((path, digest) => index.files.get("{folder}{path}") == digest)
    }
  }

  var by_folder = Map<Str, Matches>()
  for relative, digest in component {
    invariant every folder: Text {
      if is_folder(folder) {
        matched_in(by_folder, folder)
            + _rest.entry_list().count(it => index.files.get("{folder}{it.key}") == it.value)
          == component.count((path, listed) => index.files.get("{folder}{path}") == listed)
      }
    }

    add_matches(edit by_folder, index, relative, digest)
  }

  by_folder
}

// Adds each file that has these contents, to the folder that has it at `relative`.
fn add_matches(edit by_folder: Map<Str, Matches>, index: DigestIndex, relative: Str, digest: Str) {
  from index

  claim every folder: Text {
    if is_folder(folder) {
      matched_in(by_folder, folder)
        == matched_in(old by_folder, folder) + Int(index.files.get("{folder}{relative}") == digest)
    }
  }

  claim every folder, matches in by_folder {
    ((old by_folder).has(folder) or is_folder(folder))
      and (matches.are_all_empty
        or (old by_folder).get(folder)?.are_all_empty == false
        or (digest != empty_digest and index.files.get("{folder}{relative}") == digest))
  }

  paths = index.paths_with(digest, relative)
  for at, path in paths {
    invariant every folder: Text {
      if is_folder(folder) {
        matched_in(by_folder, folder)
          == matched_in(old by_folder, folder) + Int(paths[..at].has("{folder}{relative}"))
      }
    }

    edit matches = by_folder.get_or_insert(path.trim_suffix(relative), Matches {})
    matches.paths.push(path)
    if digest != empty_digest { matches.are_all_empty = false }
  }
}
