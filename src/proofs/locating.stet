// Why counting files is enough to compare a folder with a component.
part of locating

proof fn filter_stays_distinct<T: Exact, K: Exact>(
  items: [T],
  key: fn(T) -> K,
  test: fn(T) -> Bool,
) {
  require items.all_distinct(key)
  claim items.filter(test).all_distinct(key)

  if items.size > 0 {
    spec earlier = items[..items.size - 1]
    filter_stays_distinct(earlier, key, test)
    filter_is(earlier, test)
    prove items == earlier + [items[items.size - 1]]
    filter_join(earlier, [items[items.size - 1]], test)
  }
}

// If each item that's counted has a partner of its own, there are at least as many partners.
proof fn count_at_most<T: Exact, U: Exact, K: Exact>(
  items: [T],
  key: fn(T) -> K,
  test: fn(T) -> Bool,
  others: [U],
  other_key: fn(U) -> K,
  other_test: fn(U) -> Bool,
) {
  require items.all_distinct(key)
  require every item in items {
    if test(item) {
      any other in others { other_test(other) and other_key(other) == key(item) }
    }
  }

  claim items.count(test) <= others.count(other_test)

  filter_stays_distinct(items, key, test)
  filter_is(items, test)
  filter_is(others, other_test)
  pigeonhole(items.filter(test), key, others.filter(other_test).map(other_key))
}

// `inside` has each of the folder's paths, once.
spec fn is_listing(inside: [Str], files: FileSet, folder: Str) -> Bool {
  inside.all_distinct(path => path)
    and (every path in inside { files.has(path) and path.starts_with(folder) })
    and every path, _ in files {
      if path.starts_with(folder) { inside.has(path) }
    }
}

// Whether the app has a file at the component's `path`, and if `must_match` is true, whether its
// contents are `digest`.
spec fn has_at(files: FileSet, folder: Str, path: Str, digest: Str, must_match: Bool) -> Bool {
  files.get("{folder}{path}") is some(found) and (found == digest or not must_match)
}

spec fn is_catalogued(
  files: FileSet,
  folder: Str,
  component: FileSet,
  path: Str,
  must_match: Bool,
) -> Bool {
  path.starts_with(folder)
    and component.get(path[folder.size..]) is some(digest)
    and (files.get(path) == digest or not must_match)
}

// The files that a folder and a component share can be counted from either side.
proof fn shared_from_either_side(
  inside: [Str],
  files: FileSet,
  folder: Str,
  component: FileSet,
  must_match: Bool,
) {
  require is_listing(inside, files, folder)
  claim inside.count(path => is_catalogued(files, folder, component, path, must_match))
    == component.count((path, digest) => has_at(files, folder, path, digest, must_match))

  count_at_most(
    inside,
    path => path.bytes,
    path => is_catalogued(files, folder, component, path, must_match),
    component.entry_list(),
    it => folder.bytes + it.key.bytes,
    it => has_at(files, folder, it.key, it.value, must_match),
  )
  count_at_most(
    component.entry_list(),
    it => folder.bytes + it.key.bytes,
    it => has_at(files, folder, it.key, it.value, must_match),
    inside,
    path => path.bytes,
    path => is_catalogued(files, folder, component, path, must_match),
  )
}

proof fn extra_from_either_side(inside: [Str], files: FileSet, folder: Str, component: FileSet) {
  require is_listing(inside, files, folder)
  claim inside.count(path => not is_catalogued(files, folder, component, path, false))
    == files.count((path, _) => path.starts_with(folder) and not component.has(path[folder.size..]))

  count_at_most(
    inside,
    path => path.bytes,
    path => not is_catalogued(files, folder, component, path, false),
    files.entry_list(),
    it => it.key.bytes,
    it => it.key.starts_with(folder) and not component.has(it.key[folder.size..]),
  )
  count_at_most(
    files.entry_list(),
    it => it.key.bytes,
    it => it.key.starts_with(folder) and not component.has(it.key[folder.size..]),
    inside,
    path => path.bytes,
    path => not is_catalogued(files, folder, component, path, false),
  )
}

proof fn overlap_gives_tally(
  counted: Tally,
  inside: [Str],
  files: FileSet,
  folder: Str,
  component: FileSet,
) {
  require is_listing(inside, files, folder)
  require is_overlap(
    counted.identical + counted.changed,
    counted.identical,
    files,
    folder,
    component,
  )
  require counted.identical + counted.changed + counted.missing == component.size
  require counted.identical + counted.changed + counted.extra == inside.size
  claim counted.is_of(files, folder, component)

  shared_from_either_side(inside, files, folder, component, false)
  extra_from_either_side(inside, files, folder, component)
}

proof fn tally_gives_kind(counted: Tally, files: FileSet, folder: Str, component: FileSet) {
  require is_folder(folder), counted.is_of(files, folder, component)
  claim counted.kind() == kind_of(files, folder, component)

  prove (counted.missing == 0) == every path, _ in component { files.has("{folder}{path}") }
  prove (counted.changed == 0) == every path, digest in component {
    files.get("{folder}{path}") is not some(found) or found == digest
  }

  prove (counted.extra == 0) == every path, _ in files {
    if path.starts_with(folder) { component.has(path[folder.size..]) }
  }

  prove counted.missing >= 0 and counted.changed >= 0 and counted.extra >= 0
  prove is_exact_copy(files, folder, component)
    == (counted.missing == 0 and counted.changed == 0 and counted.extra == 0)
  prove (counted.changed == 0 and counted.extra == 0) == every path, digest in files {
    if path.starts_with(folder) { component.get(path[folder.size..]) == digest }
  }
}

// A folder is an exact copy if each of the component's files is unchanged, and it has no more
// files.
proof fn whole_by_counts(inside: [Str], files: FileSet, folder: Str, component: FileSet) {
  require is_folder(folder), is_listing(inside, files, folder)
  claim is_exact_copy(files, folder, component)
    == (component.count((path, digest) => files.get("{folder}{path}") == digest) == component.size
      and inside.size == component.size)

  shared_from_either_side(inside, files, folder, component, false)
  prove (component.count((path, digest) => files.get("{folder}{path}") == digest) == component.size)
    == every path, digest in component { files.get("{folder}{path}") == digest }
}
