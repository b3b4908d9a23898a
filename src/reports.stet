// What a reviewer is told about an app. Files that a component clears are only counted.
import json { Json }
import ./bundles { Bundle }
import ./components { Catalog, Component, Verdict }
import ./file_sets { FileSet, empty_digest, has_contents, is_exact_copy }
import ./locating { Kind, Placement, Tally, is_copy, is_whole_copy, kind_of }
import ./signatures { Signatures }
import ./triage { bans_as, is_banned }

pub data Report {
  counts: Counts,
  components: List<Finding>,
  banned: List<BannedFile>,
  needs_review: List<Text>,
  signed: List<SignedFile>,
}

pub Report is Json

pub data Counts { cleared: Size, banned: Size, needs_review: Size }

pub data Finding {
  component_id: Text,
  name: Text,
  version: Text,
  verdict: Verdict,
  folder: Text,
  kind: Kind,
  files: Tally,
}

spec fn is_accurate(finding: Finding, files: FileSet, catalog: Catalog) -> Bool {
  catalog.get(finding.component_id) is some(component)
    and finding.name == component.name
    and finding.version == component.version
    and finding.verdict == component.verdict
    and finding.kind == kind_of(files, finding.folder, component.files)
    and finding.files.is_of(files, finding.folder, component.files)
}

pub data BannedFile { path: Text, component_id: Text, catalogued_as: Text }

spec fn is_listed_as_banned(report: Report, path: Str) -> Bool {
  any file in report.banned { file.path == path }
}

// The component that's named is banned, and has the file's contents at the path that's named.
spec fn is_explained(file: BannedFile, files: FileSet, catalog: Catalog) -> Bool {
  files.get(file.path) is some(digest)
    and bans_as(catalog, file.component_id, file.catalogued_as, digest)
}

pub data SignedFile { path: Text, submission_id: Text }

spec fn is_listed_as_signed(report: Report, path: Str) -> Bool {
  any file in report.signed { file.path == path }
}

pub spec fn is_shown(report: Report, path: Str) -> Bool {
  report.needs_review.has(path) or is_listed_as_banned(report, path)
}

spec fn is_in_approved_copy(path: Str, files: FileSet, catalog: Catalog) -> Bool {
  any _, component in catalog {
    component.verdict is :approved and any folder: Text {
      path.starts_with(folder) and is_exact_copy(files, folder, component.files)
    }
  }
}

pub fn report_on(files: FileSet, catalog: Catalog, signatures: Signatures) -> Report {
  claim result.counts.cleared + result.counts.banned + result.counts.needs_review == files.size
  claim result.counts.banned == result.banned.size
  claim result.counts.needs_review == result.needs_review.size
  claim every path in result.needs_review { not is_listed_as_banned(result, path) }

  // The lists have only the app's files, once each.
  claim every path in result.needs_review {
    files.has(path) and result.needs_review.count(it => it == path) == 1
  }

  claim every file in result.banned {
    files.has(file.path) and result.banned.count(it => it.path == file.path) == 1
  }

  claim every file in result.banned { is_explained(file, files, catalog) }
  claim every path, digest in files {
    is_listed_as_banned(result, path) == is_banned(catalog, digest)
  }

  claim every path, _ in files {
    is_shown(result, path) or is_in_approved_copy(path, files, catalog) or signatures.has(path)
  }

  // Each signed file and each exact copy of an approved component is cleared, apart from any file
  // that's banned.
  claim every path in result.needs_review { not is_in_approved_copy(path, files, catalog) }
  claim every path in result.needs_review { not signatures.has(path) }

  claim every path, digest in files {
    is_listed_as_signed(result, path)
      == (signatures.has(path)
        and not is_banned(catalog, digest)
        and not is_in_approved_copy(path, files, catalog))
  }

  claim every file in result.signed {
    files.has(file.path)
      and signatures.get(file.path) == file.submission_id
      and result.signed.count(it => it.path == file.path) == 1
  }

  claim every finding in result.components { is_accurate(finding, files, catalog) }
  claim every finding in result.components {
    is_copy(files, catalog, finding.folder, finding.component_id)
  }

  claim every component_id, component in catalog {
    every folder: Text {
      if is_whole_copy(files, folder, component.files) {
        any finding in result.components {
          finding.folder == folder and finding.component_id == component_id
        }
      }
    }
  }

  // The harm, whatever the folders are: bytes that nobody approved or signed get past unseen.
  claim every path, digest in files {
    is_shown(result, path) or signatures.has(path) or any _, component in catalog {
      component.verdict is :approved and has_contents(component.files, digest)
    }
  }

  // The harm of a ban that's too wide: an app is blamed for a file that has nothing in it.
  claim every path, digest in files {
    if is_listed_as_banned(result, path) { digest != empty_digest }
  }

  bundle = Bundle(files)
  placements = locating.locate(bundle, catalog)
  sorted = triage.sort_files(bundle, catalog, placements, signatures)

  // The placements miss no approved copy, so checking just those clears the same files.
  prove every path, _ in files {
    triage.is_approved(path, files, catalog, placements)
      == is_in_approved_copy(path, files, catalog)
  }

  // An exact copy has no contents but the component's.
  prove every path, digest in files {
    if is_in_approved_copy(path, files, catalog) {
      any _, component in catalog {
        component.verdict is :approved and has_contents(component.files, digest)
      }
    }
  }

  // A file that needs review is in neither of the other lists.
  prove every path in sorted.needs_review {
    files.has(path) and not sorted.banned.has(path) and not sorted.cleared.has(path)
  }

  Report {
    counts: Counts {
      cleared: sorted.cleared.size,
      banned: sorted.banned.size,
      needs_review: sorted.needs_review.size,
    },
    components: placements.map(placement => finding_at(bundle, catalog, placement)),
    banned: explain_bans(files, catalog, sorted.banned),
    needs_review: sorted.needs_review,
    signed: sorted.signed.map(path => SignedFile { path, submission_id: signatures[path] }),
  }
}

fn finding_at(bundle: Bundle, catalog: Catalog, placement: Placement) -> Finding {
  claim result.folder == placement.folder and result.component_id == placement.component_id
  claim is_accurate(result, bundle.files, catalog)

  Placement { folder, component_id } = placement
  Component { name, version, verdict, files, .. } = catalog[component_id]
  tally = locating.tally(bundle, folder, files)
  Finding { component_id, name, version, verdict, folder, kind: tally.kind(), files: tally }
}

fn explain_bans(files: FileSet, catalog: Catalog, paths: [Text]) -> List<BannedFile> {
  claim result.size == paths.size and every at in 0..paths.size { result[at].path == paths[at] }
  claim every file in result { is_explained(file, files, catalog) }

  bans = triage.banned_contents(files, catalog)
  paths.map(path => {
    origin = bans[files[path]]
    BannedFile { path, component_id: origin.component_id, catalogued_as: origin.path }
  })
}
