// What a reviewer is told about an app. Cleared files are only counted.
import json { Json }
import ./bundles { Bundle }
import ./components { Catalog, Component, Verdict }
import ./file_sets { FileSet }
import ./locating { Kind, Placement, Tally }
import ./triage

pub data Report {
  counts: Counts,
  components: List<Finding>,
  banned: List<BannedFile>,
  needs_review: List<Text>,
}

pub Report is Json

pub data Counts { cleared: Size, banned: Size, needs_review: Size }

pub data Finding {
  component_id: Text,
  name: Text,
  version: Text,
  verdict: Verdict,
  folder: Text,
  kind: Kind,
  files: Tally,
}

pub data BannedFile { path: Text, component_id: Text, catalogued_as: Text }

pub fn report_on(files: FileSet, catalog: Catalog) -> Report {
  bundle = Bundle(files)
  placements = locating.locate(bundle, catalog)
  sorted = triage.sort_files(bundle, catalog, placements)
  Report {
    counts: Counts {
      cleared: sorted.cleared.size,
      banned: sorted.banned.size,
      needs_review: sorted.needs_review.size,
    },
    components: placements.map(placement => finding_at(bundle, catalog, placement)),
    banned: explain_bans(files, catalog, sorted.banned),
    needs_review: sorted.needs_review,
  }
}

fn finding_at(bundle: Bundle, catalog: Catalog, placement: Placement) -> Finding {
  Placement { folder, component_id } = placement
  Component { name, version, verdict, files, .. } = catalog[component_id]
  tally = locating.tally(bundle, folder, files)
  Finding { component_id, name, version, verdict, folder, kind: tally.kind(), files: tally }
}

fn explain_bans(files: FileSet, catalog: Catalog, paths: [Text]) -> List<BannedFile> {
  bans = triage.banned_contents(catalog)
  paths.map(path => {
    origin = bans[files[path]]
    BannedFile { path, component_id: origin.component_id, catalogued_as: origin.path }
  })
}
