// Sorts an app's files into cleared, banned and needing review. Nothing here is saved, so a change
// of verdict applies at once to every app, whenever it was submitted.
import ./bundles { Bundle }
import ./components { Catalog }
import ./file_sets { FileSet, empty_digest, has_contents, is_exact_copy, is_folder }
import ./fingerprints { fingerprints_of }
import ./locating { Placement }
import ./signatures { Signatures }

pub data Triage {
  cleared: List<Text> = [],
  banned: List<Text> = [],
  needs_review: List<Text> = [],
  signed: List<Text> = [],  // those of `cleared` that no component clears
}

pub spec fn is_banned(catalog: Catalog, digest: Str) -> Bool {
  digest != empty_digest and any _, component in catalog {
    component.verdict is :banned and has_contents(component.files, digest)
  }
}

spec fn approves(placement: Placement, files: FileSet, catalog: Catalog) -> Bool {
  catalog.get(placement.component_id) is some(component)
    and component.verdict is :approved
    and is_exact_copy(files, placement.folder, component.files)
}

pub spec fn is_approved(
  path: Str,
  files: FileSet,
  catalog: Catalog,
  placements: [Placement],
) -> Bool {
  any placement in placements {
    path.starts_with(placement.folder) and approves(placement, files, catalog)
  }
}

// The placements only say where to look. Each is checked here before it clears anything.
pub fn sort_files(
  bundle: Bundle,
  catalog: Catalog,
  placements: [Placement],
  signatures: Signatures,
) -> Triage {
  // Each of the app's files is in one list, once, and nothing else is in any.
  claim every path: Text {
    result.cleared.count(it => it == path)
        + result.banned.count(it => it == path)
        + result.needs_review.count(it => it == path)
      == if bundle.files.has(path) { 1 } else { 0 }
  }

  claim result.cleared.size + result.banned.size + result.needs_review.size == bundle.files.size

  claim every path, digest in bundle.files { result.banned.has(path) == is_banned(catalog, digest) }
  claim every path, digest in bundle.files {
    result.cleared.has(path)
      == (not is_banned(catalog, digest)
        and (is_approved(path, bundle.files, catalog, placements) or signatures.has(path)))
  }

  claim every path: Text {
    result.signed.count(it => it == path)
      == Int(result.cleared.has(path) and not is_approved(path, bundle.files, catalog, placements))
  }

  bans = banned_contents(bundle.files, catalog)
  approved = approved_paths(bundle, catalog, placements)
  var triage = Triage {}
  for path, digest in bundle.files {
    if bans.has(digest) {
      triage.banned.push(path)
    } else if approved.has(path) {
      triage.cleared.push(path)
    } else if signatures.has(path) {
      triage.cleared.push(path)
      triage.signed.push(path)
    } else {
      triage.needs_review.push(path)
    }
  }

  triage
}

// Where the catalog has a banned file.
pub data Origin { component_id: Str, path: Str }

// Whether that component is banned, and has these contents at that path.
pub spec fn bans_as(catalog: Catalog, component_id: Str, path: Str, digest: Str) -> Bool {
  catalog.get(component_id) is some(component)
    and component.verdict is :banned
    and component.files.get(path) == digest
}

// Returns the digest of each of the app's banned files. If several components have one, it gives
// the oldest. A ban waits while an acceptance runs this, so it reads no files of an unrelated
// component.
pub fn banned_contents(files: FileSet, catalog: Catalog) -> Map<Str, Origin> {
  claim every digest: Text {
    result.has(digest) == (has_contents(files, digest) and is_banned(catalog, digest))
  }

  claim every digest, origin in result {
    bans_as(catalog, origin.component_id, origin.path, digest)
  }

  (digests, prints) = (file_sets.nonempty_digests(files), fingerprints_of(files))
  var bans = Map<Str, Origin>()
  for component_id, component in catalog {
    invariant every digest: Text {
      if bans.has(digest) { digests.has(digest) and is_banned(catalog, digest) }
    }

    invariant every id, done in catalog {
      if not _rest.has(id) and done.verdict is :banned {
        every _, digest in done.files { not digests.has(digest) or bans.has(digest) }
      }
    }

    if component.verdict is not :banned or not prints.has_any(component.fingerprints) { continue }
    spec earlier = bans
    for path, digest in component.files {
      invariant every known: Text {
        if earlier.has(known) { bans.has(known) }
      }

      invariant every done, known in component.files {
        _rest.has(done) or not digests.has(known) or bans.has(known)
      }

      if digests.has(digest) and not bans.has(digest) {
        bans[digest] = Origin { component_id, path }
      }
    }
  }

  bans
}

fn approved_paths(bundle: Bundle, catalog: Catalog, placements: [Placement]) -> Set<Str> {
  claim every path, _ in bundle.files {
    result.has(path) == is_approved(path, bundle.files, catalog, placements)
  }

  var approved = Set<Str>()
  for placement in placements {
    component = catalog[placement.component_id]
    if component.verdict is :approved and holds_exactly(bundle, placement.folder, component.files) {
      for path in bundle.paths_in(placement.folder) { approved.add(path) }
    }
  }

  approved
}

fn holds_exactly(bundle: Bundle, folder: Str, component: FileSet) -> Bool {
  claim result == is_exact_copy(bundle.files, folder, component)

  is_folder(folder)
    and component.all((path, digest) => bundle.files.get("{folder}{path}") == digest)
    and bundle.paths_in(folder).all(path => component.has(path[folder.size..]))
}
