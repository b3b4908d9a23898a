// An app's files, arranged so that a folder's can be found without looking at all of them.
import ./file_sets { FileSet }

pub type Bundle { pub readonly files: read FileSet, by_folder: Map<Str, List<Str>> }

pub fn Bundle.new(files: FileSet) -> Bundle {
  var by_folder = Map<Str, List<Str>>()
  for path, _ in files {
    by_folder.get_or_insert("", []).push(path)
    for at, byte in path.bytes {
      if byte == '/' { by_folder.get_or_insert(path[..at + 1], []).push(path) }
    }
  }

  Bundle { files, by_folder }
}

// Returns the whole paths of the files that are in `folder`, at any depth.
pub fn Bundle.paths_in(self, folder: Str) -> [Str] {
  if @by_folder.get(folder) is some(paths) { paths } else { [] }
}
