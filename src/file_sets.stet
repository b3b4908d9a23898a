// Sets of files, as an app's manifest and a catalogued component both list them.

pub const max_files = 20_000
const max_path_bytes = 1_024
const max_path_parts = 32

// Both of these types allow one spelling only, so that comparing them as text is enough.
pub type Digest = Text where is_digest(it), "must be a SHA-256, as 64 lower-case hex digits"
pub type FilePath = Text where is_path(it), "must be a plain relative path, such as lib/a.js"

pub type FileSet = Map<FilePath, Digest>

fn is_digest(text: Str) -> Bool {
  text.size == 64 and text.bytes.all(byte => byte is '0'..='9' | 'a'..='f')
}

// Reviewers unpack these paths on their own machines, so none may lead out of its folder.
fn is_path(text: Str) -> Bool {
  text.size <= max_path_bytes
    and text.split('/').count() <= max_path_parts
    and text.split('/').all(part => part != "" and part != "." and part != "..")
    and text.chars.all(char => char != '\\' and not char.is_unsafe_to_print())
}
