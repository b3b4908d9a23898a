// An app's files, arranged so that some can be found without looking at all of them.
import ./file_sets { FileSet, is_folder }

pub type Bundle { pub readonly files: read FileSet, by_folder: Map<Str, List<Str>> }
  claim lists_only_its_files(@by_folder, @files)
  claim every path, _ in @files { is_listed(@by_folder, path, path.size) }
  claim has_no_repeats(@by_folder)

spec fn has_no_repeats(by_folder: Map<Str, List<Str>>) -> Bool {
  every _, paths in by_folder { paths.all_distinct(path => path) }
}

spec fn lists_only_its_files(by_folder: Map<Str, List<Str>>, files: FileSet) -> Bool {
  every folder, paths in by_folder {
    every path in paths { files.has(path) and path.starts_with(folder) }
  }
}

// Whether `path` is listed under each of its folders that has at most `size` bytes.
spec fn is_listed(by_folder: Map<Str, List<Str>>, path: Str, size: Int) -> Bool {
  every folder: Text {
    if is_folder(folder) and path.starts_with(folder) and folder.size <= size {
      by_folder.get(folder) is some(paths) and paths.has(path)
    }
  }
}

pub fn Bundle.new(files: FileSet) -> Bundle {
  claim identical(result.files, files)

  var by_folder = Map<Str, List<Str>>()
  for path, _ in files {
    invariant lists_only_its_files(by_folder, files)
    invariant every done, _ in files { _rest.has(done) or is_listed(by_folder, done, done.size) }
    invariant has_no_repeats(by_folder)
    invariant every _, paths in by_folder {
      every listed in paths { not _rest.has(listed) }
    }

    spec earlier = by_folder
    by_folder.get_or_insert("", []).push(path)
    for at, byte in path.bytes {
      invariant lists_only_its_files(by_folder, files)
      invariant is_listed(by_folder, path, at)
      invariant has_no_repeats(by_folder)
      invariant every folder, paths in by_folder {
        every listed in paths {
          (listed == path and folder.size <= at)
            or (earlier.get(folder) is some(then) and then.has(listed))
        }
      }

      invariant every folder, paths in earlier {
        by_folder.get(folder) is some(now) and every listed in paths { now.has(listed) }
      }

      if byte == '/' { by_folder.get_or_insert(path[..at + 1], []).push(path) }
    }
  }

  Bundle { files, by_folder }
}

// Returns the whole paths of the files that are in `folder`, at any depth.
pub fn Bundle.paths_in(self, folder: Str) -> [Str] {
  claim result.all_distinct(path => path)
  claim every path in result { @files.has(path) and path.starts_with(folder) }
  claim every path, _ in @files {
    if is_folder(folder) and path.starts_with(folder) { result.has(path) }
  }

  if @by_folder.get(folder) is some(paths) { paths } else { [] }
}

// Lists each file under its digest and its path from each folder that it's in. Thousands of files
// may have the same contents, so a digest alone would find too many.
pub type DigestIndex { pub readonly files: read FileSet, by_ending: Map<(Str, Str), List<Str>> }
  claim lists_only_matches(@by_ending, @files)
  claim every path, digest in @files { is_indexed(@by_ending, path, digest, path.size) }

// Whether `relative` is the path from one of the folders that this file is in.
spec fn is_ending(relative: Str, path: Str) -> Bool {
  path.strip_suffix(relative) is some(folder) and is_folder(folder)
}

spec fn lists_only_matches(by_ending: Map<(Str, Str), List<Str>>, files: FileSet) -> Bool {
  every key, paths in by_ending {
    paths.all_distinct(path => path)
      and every path in paths { files.get(path) == key.0 and is_ending(key.1, path) }
  }
}

// Whether `path` is listed for each of its folders that has at most `size` bytes.
spec fn is_indexed(
  by_ending: Map<(Str, Str), List<Str>>,
  path: Str,
  digest: Str,
  size: Int,
) -> Bool {
  every relative: Text {
    if is_ending(relative, path) and path.size - relative.size <= size {
      by_ending.get((digest, relative)) is some(paths) and paths.has(path)
    }
  }
}

pub fn DigestIndex.new(files: FileSet) -> DigestIndex {
  claim identical(result.files, files)

  var by_ending = Map<(Str, Str), List<Str>>()
  for path, digest in files {
    invariant lists_only_matches(by_ending, files)
    invariant every done, known in files {
      _rest.has(done) or is_indexed(by_ending, done, known, done.size)
    }

    invariant every _, paths in by_ending {
      every listed in paths { not _rest.has(listed) }
    }

    spec earlier = by_ending
    by_ending.get_or_insert((digest, path), []).push(path)
    for at, byte in path.bytes {
      invariant lists_only_matches(by_ending, files)
      invariant is_indexed(by_ending, path, digest, at)
      invariant every key, paths in by_ending {
        every listed in paths {
          (listed == path and path.size - key.1.size <= at)
            or (earlier.get(key) is some(then) and then.has(listed))
        }
      }

      invariant every key, paths in earlier {
        by_ending.get(key) is some(now) and every listed in paths { now.has(listed) }
      }

      if byte == '/' {
        by_ending.get_or_insert((digest, path[at + 1..]), []).push(path)
      }
    }
  }

  DigestIndex { files, by_ending }
}

// Returns the whole paths of the files that have these contents, at `relative` in some folder.
pub fn DigestIndex.paths_with(self, digest: Str, relative: Str) -> [Str] {
  claim result.all_distinct(path => path)
  claim every path: Text {
    result.has(path) == (@files.get(path) == digest and is_ending(relative, path))
  }

  if @by_ending.get((digest, relative)) is some(paths) { paths } else { [] }
}
