// Short ways to write test data. A listing such as "lib/a.js=one b.js=two" gives each file's path
// and its contents.
import codec
import sha256
import ./components { Catalog, Component, Verdict }
import ./file_sets { Digest, FileSet }

pub fn digest_of(contents: [u8]) -> Digest { codec.hex(sha256.sha256(contents)) }

pub fn contents_of(listing: Str) -> List<(Text, Text)> {
  listing.split(' ').filter(word => word != "").map(word => {
    (path, contents) = word.cut('=')
    (Text(path), Text(contents else panic("a file needs contents")))
  })
}

pub fn files_of(listing: Str) -> FileSet {
  var files = FileSet()
  for (path, contents) in contents_of(listing) { files[path] = digest_of(contents) }
  files
}

pub fn component_of(listing: Str, verdict: Verdict = :pending) -> Component {
  var component = Component("sdk", "1", Frozen.of(files_of(listing)))
  component.verdict = verdict
  component
}

// The components' ids are "0", "1" and so on.
pub fn catalog_of(components: [(Str, Verdict)]) -> Catalog {
  var catalog = Catalog()
  for at, (listing, verdict) in components { catalog["{at}"] = component_of(listing, verdict) }
  catalog
}
