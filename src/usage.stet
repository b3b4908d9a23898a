// Finds the apps that contain a component.
import ./file_sets { FileSet, empty_digest, has_contents, nonempty_digests }
import ./state { State, Submission }

// `matching_files` counts the app's files that have the contents of one of the component's, and
// aren't empty.
pub data Usage { submission_id: Text, matching_files: Size }

pub const max_page_size = 10_000
pub type PageSize = Int where 1 <= it <= max_page_size

// `total` counts the apps on all pages. `next` is the id of this page's last, if more follow it.
pub data UsagePage { apps: List<Usage>, total: Size, next: Text? }

spec fn is_match(component: FileSet, digest: Str) -> Bool {
  digest != empty_digest and has_contents(component, digest)
}

spec fn contains(app: Submission, component: FileSet) -> Bool {
  app.submitted_at is not none and any _, digest in app.files { is_match(component, digest) }
}

spec fn is_affected(state: State, component: FileSet, id: Str) -> Bool {
  state.submissions.row(id) is some(app) and contains(app, component)
}

// A cursor is a submitted app's id, so it lasts for good. Any other text gets the first page, as it
// does on the store's own lists, since skipping apps would be worse than repeating them.
spec fn is_past(state: State, cursor: Str, id: Str) -> Bool {
  if state.submissions.row(cursor) is some(app) and app.submitted_at is not none { id > cursor }
}

// Returns a page of the submitted apps that have one of the component's files that isn't empty,
// under any name. A ban of the component affects exactly these. Anyone can add apps, so this keeps
// nothing for those that aren't on the page.
pub fn apps_containing(state: State, component: FileSet, from: Str, limit: PageSize) -> UsagePage {
  claim every id: Text {
    result.apps.any(usage => usage.submission_id == id)
      == (is_affected(state, component, id)
        and is_past(state, from, id)
        and (result.next is not some(last) or id <= last))
  }

  claim every usage in result.apps {
    state.submissions.row(usage.submission_id) is some(app)
      and usage.matching_files == app.files.count((_, digest) => is_match(component, digest))
  }

  claim result.apps.all_distinct(usage => usage.submission_id)
  claim result.apps.size <= limit
  claim if result.next is some(last) {
    result.apps.size == limit and result.apps[limit - 1].submission_id == last
  }

  claim if result.next is some(last) {
    any id: Text { is_affected(state, component, id) and id > last }
  }

  claim result.total
    == state.submissions.contents().filter((_, app) => contains(app, component)).size()

  digests = nonempty_digests(component)
  is_first_page = state.submissions.get(from)?.submitted_at is none
  var found = List<Usage>(), total: Size = 0, has_more = false
  spec var counted = SpecMap<Text, Submission>()
  for row in state.submissions.all() {
    invariant every id, left in _rest.rows_left() {
      state.submissions.row(id) is some(stored) and identical(stored, left)
    }

    invariant every usage in found {
      is_affected(state, component, usage.submission_id)
        and is_past(state, from, usage.submission_id)
    }

    invariant found.size <= limit and if has_more { found.size == limit }
    invariant every id: Text {
      if is_affected(state, component, id)
          and is_past(state, from, id)
          and not _rest.rows_left().has(id) {
        found.any(usage => usage.submission_id == id)
          or (has_more and id > found[limit - 1].submission_id)
      }
    }

    invariant found.all_distinct(usage => usage.submission_id)
    invariant every usage in found { usage.submission_id <= found[found.size - 1].submission_id }
    invariant every usage in found {
      every id, _ in _rest.rows_left() { usage.submission_id < id }
    }

    invariant if has_more {
      any id: Text {
        is_affected(state, component, id) and id > found[limit - 1].submission_id
      }
    }

    invariant total == counted.size()
    invariant every id: Text {
      counted.has(id) == (is_affected(state, component, id) and not _rest.rows_left().has(id))
    }

    app = row.value()
    if app.submitted_at is none { continue }
    matching_files = count_matching(app.files, digests)
    if matching_files == 0 { continue }

    total += 1
    submission_id = row.key()
    spec counted = counted.with_entry(submission_id, app)
    if not is_first_page and submission_id <= from { continue }
    if found.size < limit {
      found.push(Usage { submission_id, matching_files })
    } else {
      has_more = true
    }
  }

  next: Text? = if has_more { found[limit - 1].submission_id } else { none }
  UsagePage { apps: found, total, next }
}

// What `State.rules` ensures of any later state. Drafts may come, go or be submitted.
spec fn keeps_submitted_apps(earlier: State, later: State) -> Bool {
  every id: Text {
    if earlier.submissions.row(id) is some(app) and app.submitted_at is not none {
      identical(later.submissions.row(id), some(app))
    }
  }
}

// Follows `next` as a client does, reading each page in the next of `states`, and returns the ids,
// or none if the states run out first. It's only here to be proved.
pub fn follow_pages(states: [State], component: FileSet, limit: PageSize) -> List<Text>? {
  proved require every state in states { state.submissions.row("") is none }  // No id is empty.
  proved require every at in 1..states.size { keeps_submitted_apps(states[at - 1], states[at]) }

  claim if result is some(ids) {
    ids.all_distinct(id => id) and every id: Text {
      if is_affected(states[0], component, id) { ids.has(id) }
    }
  }

  var ids = List<Text>(), from = ""
  for at, state in states {
    invariant ids.all_distinct(id => id)
    invariant if at == 0 { from == "" and ids.is_empty() }
    invariant if at > 0 { is_affected(states[at - 1], component, from) }
    invariant every id in ids { id <= from }
    invariant every id: Text {
      if at > 0 and is_affected(states[0], component, id) {
        is_affected(states[at - 1], component, id) and (ids.has(id) or id > from)
      }
    }

    page = apps_containing(state, component, from, limit)
    ids += page.apps.map(usage => usage.submission_id)
    from = page.next else return ids
  }

  none
}

fn count_matching(files: FileSet, digests: Set<Str>) -> Size {
  claim (result > 0) == any _, digest in files { digests.has(digest) }

  files.count((_, digest) => digests.has(digest))
}
