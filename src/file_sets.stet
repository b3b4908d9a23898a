// Sets of files, as an app's manifest and a catalogued component both list them.
import codec
import error
import sha256
import ./disk_paths

const max_files = 20_000
const max_path_bytes = 1_024
const max_path_parts = 32

// The name or the version of an app or a component.
pub type Label = Text where 1 <= it.char_count() <= 200

// These types allow one spelling only, so that comparing them as text is enough.
pub type Digest = Text where is_digest(it), "must be a SHA-256, as 64 lower-case hex digits"
pub type FilePath = Text where is_path(it), "must be a plain relative path, such as lib/a.js"

// A folder is what its files' paths begin with, so it ends in a slash, and the top one is "".
pub type Folder = Text where is_folder(it), "must be empty or end in a slash, as lib/ does"

pub type FileSet = Map<FilePath, Digest>

// All empty files have this digest, so it's no sign of where one came from.
pub const empty_digest: Text = codec.hex(sha256.sha256(""))

fn is_digest(text: Str) -> Bool {
  text.size == 64 and text.bytes.all(byte => byte is '0'..='9' | 'a'..='f')
}

// Reviewers unpack these paths on their own machines, so none may lead out of its folder.
fn is_path(text: Str) -> Bool {
  text.size <= max_path_bytes
    and text.split('/').count() <= max_path_parts
    and text.split('/').all(part => part != "" and not is_dot_segment(part))
    and text.chars.all(char => char != '\\' and not char.is_unsafe_to_print())
}

// The router counts `..;a` and `a;.` too, so a file with such a name couldn't be downloaded.
fn is_dot_segment(part: Str) -> Bool { part.split(';').any(piece => piece == "." or piece == "..") }

pub fn is_folder(text: Str) -> Bool { text.is_empty() or text.ends_with("/") }

// Whether one of the files has these contents, under whatever name.
pub spec fn has_contents(files: FileSet, digest: Str) -> Bool {
  any _, listed in files { listed == digest }
}

pub fn nonempty_digests(files: FileSet) -> Set<Str> {
  claim every digest: Text {
    result.has(digest) == (digest != empty_digest and has_contents(files, digest))
  }

  var digests = Set<Str>()
  for _, digest in files {
    if digest != empty_digest { digests.add(digest) }
  }

  digests
}

// The folder has each of the component's files, unchanged, and nothing else at any depth.
pub spec fn is_exact_copy(files: FileSet, folder: Str, component: FileSet) -> Bool {
  (folder == "" or folder.ends_with("/"))
    and (every path, digest in component { files.get("{folder}{path}") == digest })
    and every path, _ in files {
      if path.starts_with(folder) { component.has(path[folder.size..]) }
    }
}

// Returns the files that are in `folder` at any depth, by their paths from there.
pub fn within(files: FileSet, folder: Folder) -> FileSet {
  claim is_exact_copy(files, folder, result)

  var inside = FileSet()
  for path, digest in files {
    invariant every relative, listed in inside { files.get("{folder}{relative}") == listed }
    invariant every done, _ in files {
      if not _rest.has(done) and done.starts_with(folder) { inside.has(done[folder.size..]) }
    }

    if path.strip_prefix(folder) is some(relative) { inside[relative] = digest }
  }

  inside
}

// Refuses a set that's empty or too large, or that couldn't be unpacked as it's listed. These
// checks aren't part of FilePath, since rows that were saved before one was added have to load.
pub fn check_usable(files: FileSet) {
  error.check(1 <= files.size <= max_files, "List 1 to 20,000 files.", code: "file_count")
  disk_paths.check_unpackable(files)
}
