// An app's files, arranged so that some can be found without looking at all of them.
import ./file_sets { FileSet, is_folder }

pub type Bundle { pub readonly files: read FileSet, by_folder: Map<Str, List<Str>> }
  claim lists_only_its_files(@by_folder, @files)
  claim every path, _ in @files { is_listed(@by_folder, path, path.size) }
  claim has_no_repeats(@by_folder)

spec fn has_no_repeats(by_folder: Map<Str, List<Str>>) -> Bool {
  every _, paths in by_folder { paths.all_distinct(path => path) }
}

spec fn lists_only_its_files(by_folder: Map<Str, List<Str>>, files: FileSet) -> Bool {
  every folder, paths in by_folder {
    every path in paths { files.has(path) and path.starts_with(folder) }
  }
}

// Whether `path` is listed under each of its folders that has at most `size` bytes.
spec fn is_listed(by_folder: Map<Str, List<Str>>, path: Str, size: Int) -> Bool {
  every folder: Text {
    if is_folder(folder) and path.starts_with(folder) and folder.size <= size {
      by_folder.get(folder) is some(paths) and paths.has(path)
    }
  }
}

pub fn Bundle.new(files: FileSet) -> Bundle {
  claim identical(result.files, files)

  var by_folder = Map<Str, List<Str>>()
  for path, _ in files {
    invariant lists_only_its_files(by_folder, files)
    invariant every done, _ in files { _rest.has(done) or is_listed(by_folder, done, done.size) }
    invariant has_no_repeats(by_folder)
    invariant every _, paths in by_folder {
      every listed in paths { not _rest.has(listed) }
    }

    spec earlier = by_folder
    by_folder.get_or_insert("", []).push(path)
    for at, byte in path.bytes {
      invariant lists_only_its_files(by_folder, files)
      invariant is_listed(by_folder, path, at)
      invariant has_no_repeats(by_folder)
      invariant every folder, paths in by_folder {
        every listed in paths {
          (listed == path and folder.size <= at)
            or (earlier.get(folder) is some(then) and then.has(listed))
        }
      }

      invariant every folder, paths in earlier {
        by_folder.get(folder) is some(now) and every listed in paths { now.has(listed) }
      }

      if byte == '/' { by_folder.get_or_insert(path[..at + 1], []).push(path) }
    }
  }

  Bundle { files, by_folder }
}

// Returns the whole paths of the files that are in `folder`, at any depth.
pub fn Bundle.paths_in(self, folder: Str) -> [Str] {
  claim result.all_distinct(path => path)
  claim every path in result { @files.has(path) and path.starts_with(folder) }
  claim every path, _ in @files {
    if is_folder(folder) and path.starts_with(folder) { result.has(path) }
  }

  if @by_folder.get(folder) is some(paths) { paths } else { [] }
}

pub type DigestIndex { pub readonly files: read FileSet, by_digest: Map<Str, List<Str>> }
  claim has_no_repeats(@by_digest)
  claim every digest, paths in @by_digest {
    every path in paths { @files.get(path) == digest }
  }
  claim every path, digest in @files { @by_digest.get(digest) is some(paths) and paths.has(path) }

pub fn DigestIndex.new(files: FileSet) -> DigestIndex {
  claim identical(result.files, files)

  var by_digest = Map<Str, List<Str>>()
  for path, digest in files {
    invariant has_no_repeats(by_digest)
    invariant every known, paths in by_digest {
      every listed in paths { files.get(listed) == known and not _rest.has(listed) }
    }

    invariant every done, known in files {
      _rest.has(done) or (by_digest.get(known) is some(paths) and paths.has(done))
    }

    by_digest.get_or_insert(digest, []).push(path)
  }

  DigestIndex { files, by_digest }
}

// Returns the paths of the files that have these contents.
pub fn DigestIndex.paths_with(self, digest: Str) -> [Str] {
  claim result.all_distinct(path => path)
  claim every path: Text { result.has(path) == (@files.get(path) == digest) }

  if @by_digest.get(digest) is some(paths) { paths } else { [] }
}
