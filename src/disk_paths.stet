// Which paths Windows, Mac and Linux disks can hold. Reviewers unpack apps on their own machines,
// where a path that's lost, or merged with another, would hide a file from them.
import error
import unicode
import ./file_sets { FileSet }

const max_name_bytes = 255  // Linux can't store a longer name.

pub fn check_unpackable(files: FileSet) {
  keyed = in_disk_order(files)
  for (key, path) in keyed {
    if key.split('\n').any(part => is_reserved(part))
        or path.split('/').any(name => not is_storable(name)) {
      reserved =
        error.bad_request("Some disks can't hold a file at this path.", code: "path_reserved")
      fail error.with_field(reserved, "files.{path}")
    }
  }

  if clashing_path(keyed) is some(path) {
    clash = error.bad_request("This path would overlap another when unpacked.", code: "path_clash")
    fail error.with_field(clash, "files.{path}")
  }
}

// Returns each path after the keys of its parts. Those are joined by a separator that sorts first,
// so each path is followed by those that would be inside it.
fn in_disk_order(files: FileSet) -> List<(Text, Str)> {
  files.map((path, _) => (path.split('/').map(disk_key).join("\n"), path[..])).sorted()
}

const dropped_by_windows = ascii_set(". ")

// Names that some disk takes for the same have the same key. Disks ignore case and Unicode form,
// some skip invisible characters, and Windows drops the dots and spaces at the end of a name.
fn disk_key(name: Str) -> Text {
  if name.bytes.is_ascii() { return name.trim_end_chars(dropped_by_windows).lower_ascii() }

  var visible = ""
  for char in name.chars {
    // Folding keeps a dotless i apart from i, though both have the capital I.
    if not unicode.is_default_ignorable(char) {
      visible.push_char(if char == 'ı' { 'i' } else { char })
    }
  }

  unicode.nfd(unicode.fold_full(unicode.nfd(visible.trim_end_chars(dropped_by_windows))))
}

const refused_by_windows = ascii_set(`<>"|?*`)

// This goes by the name and not its key, since the key of a harmless ≮ has a <.
fn is_storable(name: Str) -> Bool {
  name.size <= max_name_bytes and name.find_in(refused_by_windows) is none
}

// Whether some disk takes a name with this key for something other than a new file or folder. On
// Windows a colon makes it a drive, as in C:/x, or a hidden stream of another file, as in a.js:x.
fn is_reserved(key: Str) -> Bool {
  key.is_empty() or key.has(':') or is_device(key) or is_short_name(key)
}

// Windows opens the device in any folder, and with any extension, so the bytes would be lost.
fn is_device(key: Str) -> Bool {
  stem = key.cut('.').0.trim_end()
  if (stem.strip_prefix("com") else stem.strip_prefix("lpt")) is some(number) {
    return number is "1" | "2" | "3" | "4" | "5" | "6" | "7" | "8" | "9" | "¹" | "²" | "³"
  }

  stem is "con" | "prn" | "aux" | "nul" | "conin$" | "conout$"
}

// Windows gives a long name a second one, so VENDOR~1/extra.js could land inside vendor-sdk/.
fn is_short_name(key: Str) -> Bool {
  (stem, extension) = key.cut('.')
  stem.cut_last('~').1 is some(number)
    and number.parse_digits(10) is not none
    and stem.char_count() <= 8
    and (extension else "").char_count() <= 3
}

// On a disk that ignores case, A.js would overwrite a.js before a reviewer saw it, and SDK/extra.js
// would land inside an approved sdk/.
fn clashing_path(keyed: [(Text, Str)]) -> Text? {
  for at in 1..keyed.size {
    ((first_key, first), (second_key, second)) = (keyed[at - 1], keyed[at])
    shared = leading_parts_shared(first_key, second_key, '\n')
    if shared == first.split('/').count() or shared != leading_parts_shared(first, second, '/') {
      return second
    }
  }

  none
}

fn leading_parts_shared(first: Str, second: Str, separator: u8) -> Int {
  (ours, theirs) = (first.split(separator).list(), second.split(separator).list())
  var shared = 0
  while shared < min(ours.size, theirs.size) and ours[shared] == theirs[shared] { shared += 1 }
  shared
}
