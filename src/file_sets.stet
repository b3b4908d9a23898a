// Sets of files, as an app's manifest and a catalogued component both list them.
import codec
import error
import sha256
import unicode

const max_files = 20_000
const max_path_bytes = 1_024
const max_path_parts = 32
const max_name_bytes = 255  // Linux can't store a longer name.

// The name or the version of an app or a component.
pub type Label = Text where 1 <= it.char_count() <= 200

// These types allow one spelling only, so that comparing them as text is enough.
pub type Digest = Text where is_digest(it), "must be a SHA-256, as 64 lower-case hex digits"
pub type FilePath = Text where is_path(it), "must be a plain relative path, such as lib/a.js"

// A folder is what its files' paths begin with, so it ends in a slash, and the top one is "".
pub type Folder = Text where is_folder(it), "must be empty or end in a slash, as lib/ does"

pub type FileSet = Map<FilePath, Digest>

// All empty files have this digest, so it's no sign of where one came from.
pub const empty_digest: Text = codec.hex(sha256.sha256(""))

fn is_digest(text: Str) -> Bool {
  text.size == 64 and text.bytes.all(byte => byte is '0'..='9' | 'a'..='f')
}

// Reviewers unpack these paths on their own machines, so none may lead out of its folder.
fn is_path(text: Str) -> Bool {
  text.size <= max_path_bytes
    and text.split('/').count() <= max_path_parts
    and text.split('/').all(part => part != "" and not is_dot_segment(part))
    and text.chars.all(char => char != '\\' and not char.is_unsafe_to_print())
}

// The router counts `..;a` and `a;.` too, so a file with such a name couldn't be downloaded.
fn is_dot_segment(part: Str) -> Bool { part.split(';').any(piece => piece == "." or piece == "..") }

pub fn is_folder(text: Str) -> Bool { text.is_empty() or text.ends_with("/") }

// Whether one of the files has these contents, under whatever name.
pub spec fn has_contents(files: FileSet, digest: Str) -> Bool {
  any _, listed in files { listed == digest }
}

pub fn nonempty_digests(files: FileSet) -> Set<Str> {
  claim every digest: Text {
    result.has(digest) == (digest != empty_digest and has_contents(files, digest))
  }

  var digests = Set<Str>()
  for _, digest in files {
    if digest != empty_digest { digests.add(digest) }
  }

  digests
}

// The start of each digest that isn't empty, in a tenth of the memory that the files take. Sets of
// files with no fingerprint in common share no contents, and telling that only visits the smaller.
pub type Fingerprints = Set<Int>

fn fingerprint(digest: Str) -> Int {
  digest[..15].parse_digits(16) else panic("a digest has 64 hex digits")
}

// Only claims call this. As a spec function, it would leave proofs knowing nothing of the catalog's
// table.
pub fn are_fingerprints_of(prints: Fingerprints, files: FileSet) -> Bool {
  files.all((_, digest) => digest == empty_digest or prints.has(fingerprint(digest)))
}

pub fn fingerprints_of(files: FileSet) -> Fingerprints {
  claim are_fingerprints_of(result, files)

  var prints = Fingerprints()
  for _, digest in files {
    invariant every done, known in files {
      _rest.has(done) or known == empty_digest or prints.has(fingerprint(known))
    }

    if digest != empty_digest { prints.add(fingerprint(digest)) }
  }

  prints.shrink_to_fit()
  prints
}

// The folder has each of the component's files, unchanged, and nothing else at any depth.
pub spec fn is_exact_copy(files: FileSet, folder: Str, component: FileSet) -> Bool {
  (folder == "" or folder.ends_with("/"))
    and (every path, digest in component { files.get("{folder}{path}") == digest })
    and every path, _ in files {
      if path.starts_with(folder) { component.has(path[folder.size..]) }
    }
}

// Returns the files that are in `folder` at any depth, by their paths from there.
pub fn within(files: FileSet, folder: Folder) -> FileSet {
  claim is_exact_copy(files, folder, result)

  var inside = FileSet()
  for path, digest in files {
    invariant every relative, listed in inside { files.get("{folder}{relative}") == listed }
    invariant every done, _ in files {
      if not _rest.has(done) and done.starts_with(folder) { inside.has(done[folder.size..]) }
    }

    if path.strip_prefix(folder) is some(relative) { inside[relative] = digest }
  }

  inside
}

// Refuses a set that's empty or too large, or that couldn't be unpacked as it's listed. These
// checks aren't part of FilePath, since rows that were saved before one was added have to load.
pub fn check_usable(files: FileSet) {
  error.check(1 <= files.size <= max_files, "List 1 to 20,000 files.", code: "file_count")
  keyed = in_disk_order(files)
  for (key, path) in keyed {
    if key.split('\n').any(part => is_reserved(part))
        or path.split('/').any(name => not is_storable(name)) {
      reserved =
        error.bad_request("Some disks can't hold a file at this path.", code: "path_reserved")
      fail error.with_field(reserved, "files.{path}")
    }
  }

  if clashing_path(keyed) is some(path) {
    clash = error.bad_request("This path would overlap another when unpacked.", code: "path_clash")
    fail error.with_field(clash, "files.{path}")
  }
}

// Returns each path after the keys of its parts. Those are joined by a separator that sorts first,
// so each path is followed by those that would be inside it.
fn in_disk_order(files: FileSet) -> List<(Text, Str)> {
  files.map((path, _) => (path.split('/').map(disk_key).join("\n"), path[..])).sorted()
}

const dropped_by_windows = ascii_set(". ")

// Names that some disk takes for the same have the same key. Disks ignore case and Unicode form,
// some skip invisible characters, and Windows drops the dots and spaces at the end of a name.
fn disk_key(name: Str) -> Text {
  if name.bytes.is_ascii() { return name.trim_end_chars(dropped_by_windows).lower_ascii() }

  var visible = ""
  for char in name.chars {
    // Folding keeps a dotless i apart from i, though both have the capital I.
    if not unicode.is_default_ignorable(char) {
      visible.push_char(if char == 'ı' { 'i' } else { char })
    }
  }

  unicode.nfd(unicode.fold_full(unicode.nfd(visible.trim_end_chars(dropped_by_windows))))
}

const refused_by_windows = ascii_set(`<>"|?*`)

// This goes by the name and not its key, since the key of a harmless ≮ has a <.
fn is_storable(name: Str) -> Bool {
  name.size <= max_name_bytes and name.find_in(refused_by_windows) is none
}

// Whether some disk takes a name with this key for something other than a new file or folder. On
// Windows a colon makes it a drive, as in C:/x, or a hidden stream of another file, as in a.js:x.
fn is_reserved(key: Str) -> Bool {
  key.is_empty() or key.has(':') or is_device(key) or is_short_name(key)
}

// Windows opens the device in any folder, and with any extension, so the bytes would be lost.
fn is_device(key: Str) -> Bool {
  stem = key.cut('.').0.trim_end()
  if (stem.strip_prefix("com") else stem.strip_prefix("lpt")) is some(number) {
    return number is "1" | "2" | "3" | "4" | "5" | "6" | "7" | "8" | "9" | "¹" | "²" | "³"
  }

  stem is "con" | "prn" | "aux" | "nul" | "conin$" | "conout$"
}

// Windows gives a long name a second one, so VENDOR~1/extra.js could land inside vendor-sdk/.
fn is_short_name(key: Str) -> Bool {
  (stem, extension) = key.cut('.')
  stem.cut_last('~').1 is some(number)
    and number.parse_digits(10) is not none
    and stem.char_count() <= 8
    and (extension else "").char_count() <= 3
}

// On a disk that ignores case, A.js would overwrite a.js before a reviewer saw it, and SDK/extra.js
// would land inside an approved sdk/.
fn clashing_path(keyed: [(Text, Str)]) -> Text? {
  for at in 1..keyed.size {
    ((first_key, first), (second_key, second)) = (keyed[at - 1], keyed[at])
    shared = leading_parts_shared(first_key, second_key, '\n')
    if shared == first.split('/').count() or shared != leading_parts_shared(first, second, '/') {
      return second
    }
  }

  none
}

fn leading_parts_shared(first: Str, second: Str, separator: u8) -> Int {
  (ours, theirs) = (first.split(separator).list(), second.split(separator).list())
  var shared = 0
  while shared < min(ours.size, theirs.size) and ours[shared] == theirs[shared] { shared += 1 }
  shared
}
