// Short ways to write test data. A listing such as "lib/a.js=one b.js=two" gives each file's path
// and its contents.
import codec
import sha256
import ./components { Catalog, Component, StoredComponent, Verdict }
import ./file_sets { Digest, FileSet }

pub fn digest_of(contents: [u8]) -> Digest { codec.hex(sha256.sha256(contents)) }

pub fn contents_of(listing: Str) -> List<(Text, Text)> {
  listing.split(' ').filter(word => word != "").map(word => {
    (path, contents) = word.cut('=')
    (Text(path), Text(contents else panic("a file needs contents")))
  })
}

pub fn files_of(listing: Str) -> FileSet {
  var files = FileSet()
  for (path, contents) in contents_of(listing) { files[path] = digest_of(contents) }
  files
}

// A row with a verdict of its own, as an earlier release saved it.
pub fn stored_component_of(listing: Str, verdict: Verdict = :pending) -> StoredComponent {
  var stored = StoredComponent("sdk", "1", Frozen.of(files_of(listing)))
  stored.verdict = verdict
  stored
}

pub fn component_of(listing: Str, verdict: Verdict) -> Component {
  stored_component_of(listing, verdict).current(none)
}

// The components' ids are "0", "1" and so on.
pub fn catalog_of(components: [(Str, Verdict)]) -> Catalog {
  var catalog = Catalog()
  for at, (listing, verdict) in components { catalog["{at}"] = component_of(listing, verdict) }
  catalog
}
