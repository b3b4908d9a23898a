// Sorts an app's files into cleared, banned and needing review. Nothing here is saved, so a change
// of verdict applies at once to every app, whenever it was submitted.
import ./bundles { Bundle }
import ./components { Catalog }
import ./file_sets { FileSet, is_folder }
import ./locating { Placement }

pub data Triage { cleared: List<Text> = [], banned: List<Text> = [], needs_review: List<Text> = [] }

// The placements only say where to look. Each is checked here before it clears anything.
pub fn sort_files(bundle: Bundle, catalog: Catalog, placements: [Placement]) -> Triage {
  (bans, approved) = (banned_contents(catalog), approved_paths(bundle, catalog, placements))
  var triage = Triage {}
  for path, digest in bundle.files {
    if bans.has(digest) {
      triage.banned.push(path)
    } else if approved.has(path) {
      triage.cleared.push(path)
    } else {
      triage.needs_review.push(path)
    }
  }

  triage
}

// Where the catalog has a banned file.
pub data Origin { component_id: Str, path: Str }

// Returns the digest of each banned file. If several components have one, it gives the oldest.
pub fn banned_contents(catalog: Catalog) -> Map<Str, Origin> {
  var bans = Map<Str, Origin>()
  for component_id, component in catalog {
    if component.verdict is not :banned { continue }
    for path, digest in component.files {
      if not bans.has(digest) { bans[digest] = Origin { component_id, path } }
    }
  }

  bans
}

fn approved_paths(bundle: Bundle, catalog: Catalog, placements: [Placement]) -> Set<Str> {
  var approved = Set<Str>()
  for placement in placements {
    component = catalog[placement.component_id]
    if component.verdict is :approved and holds_exactly(bundle, placement.folder, component.files) {
      for path in bundle.paths_in(placement.folder) { approved.add(path) }
    }
  }

  approved
}

fn holds_exactly(bundle: Bundle, folder: Str, component: FileSet) -> Bool {
  is_folder(folder)
    and component.all((path, digest) => bundle.files.get("{folder}{path}") == digest)
    and bundle.paths_in(folder).all(path => component.has(path[folder.size..]))
}
