// A quick way to tell that two sets of files share no contents.
import ./file_sets { FileSet, empty_digest }

// The start of each digest that isn't empty, in a tenth of the memory that the files take. Sets of
// files with no fingerprint in common share no contents, and telling that only visits the smaller.
pub type Fingerprints = Set<Int>

fn fingerprint(digest: Str) -> Int {
  digest[..15].parse_digits(16) else panic("a digest has 64 hex digits")
}

// Only claims call this. As a spec function, it would leave proofs knowing nothing of the catalog's
// table.
pub fn are_fingerprints_of(prints: Fingerprints, files: FileSet) -> Bool {
  files.all((_, digest) => digest == empty_digest or prints.has(fingerprint(digest)))
}

pub fn fingerprints_of(files: FileSet) -> Fingerprints {
  claim are_fingerprints_of(result, files)

  var prints = Fingerprints()
  for _, digest in files {
    invariant every done, known in files {
      _rest.has(done) or known == empty_digest or prints.has(fingerprint(known))
    }

    if digest != empty_digest { prints.add(fingerprint(digest)) }
  }

  prints.shrink_to_fit()
  prints
}
