// The stored data, and the rules that every change to it has to follow.
import server/attachments
import server/saved_state { Tx }
import server/store
import ./acceptance { is_all_cleared }
import ./components { Catalog, Component, GivenVerdict, StoredComponent }
import ./file_sets { FileSet, Label, has_contents }
import ./roles { Role }
import ./statuses { Decision, Status }

// One version of an app, which is a draft until it's submitted. Its files are Frozen so that
// reading the row doesn't copy them.
pub data Submission {
  developer: Text,
  app: Label,
  version: Label,
  files: Frozen<FileSet>,
  submitted_at: Moment? = none,
}

// A list that's read from the store grows by doubling, so it may have room for twice its files.
// Each row that has one is read through a stand-in that frees the spare room. Otherwise a restart
// would take up to 30% more memory than the running server did.
pub data SavedSubmission {
  developer: Text,
  app: Label,
  version: Label,
  files: FileSet,
  submitted_at: Moment? = none,
}

pub Submission is StandIn {
  fn stand_in(self) -> SavedSubmission {
    Submission { developer, app, version, files, submitted_at } = self
    SavedSubmission { developer, app, version, files: files.value, submitted_at }
  }

  fn from_stand_in(take saved: SavedSubmission) -> Submission? {
    saved.files.shrink_to_fit()
    SavedSubmission { developer, app, version, files, submitted_at } = take saved
    Submission { developer, app, version, files: Frozen.of(files), submitted_at }
  }
}

pub data SubmissionIndexes {
  developer: store.Index<Text>,
  files_listed: store.Index<Text>,
  submitted_at: store.Index<Moment>,
}

pub SubmissionIndexes is store.Indexes<Text, Submission> {
  fn add_keys(edit self, _id: Text, submission: Submission) {
    @developer.add(submission.developer)
    @files_listed.add_amount(submission.developer, submission.files.size)
    if submission.submitted_at is some(moment) { @submitted_at.add(moment) }
  }
}

pub type State {
  pub submissions: store.Table<Text, Submission, store.InMemory, SubmissionIndexes> = store.Table(),

  // Uploads, by developer and digest, so a new version only needs the files that changed. They
  // aren't shared between developers, who could then submit a file knowing only its digest.
  pub contents: store.Table<(Text, Text), attachments.File> = store.Table(),

  // `State.component` and `State.catalog` give these with their current verdicts.
  pub components: store.Table<Text, StoredComponent> = store.Table(),

  // Each component's latest verdict. A change saves whole rows, so these are kept apart from the
  // lists of files, for which a full store has no room.
  pub verdicts: store.Table<Text, GivenVerdict> = store.Table(),

  // The latest decision on each submitted app that has had one, by the submission's id.
  pub app_decisions: store.Table<Text, Decision> = store.Table(),

  // When each withdrawn app was withdrawn, by the submission's id.
  pub withdrawals: store.Table<Text, Moment> = store.Table(),
}

// Earlier releases saved these two tables under the names on the right, so those can't change. Nor
// can a field be called `decisions`, since that's the saved name of the verdicts.
pub State is store.Tables {
  verdicts as "decisions"
  app_decisions as "reviews"
}

pub fn State.component(self, id: Str) -> Component? {
  @components.get(id).map(stored => stored.current(@verdicts.get(id)))
}

pub fn State.catalog(self) -> Catalog {
  claim every id: Text {
    identical(result.get(id), @components.row(id).map(stored => stored.current(@verdicts.row(id))))
  }

  var catalog = Catalog()
  for id, stored in @components.all().to_map() { catalog[id] = stored.current(@verdicts.get(id)) }
  catalog
}

pub fn State.status_of(self, id: Str, submission: Submission) -> Status {
  if submission.submitted_at is none { return :draft }
  if @withdrawals.has(id) { return :withdrawn }
  @app_decisions.read(id, decision => decision.status) else :waiting
}

// Returns the paths in the manifest whose contents haven't been uploaded yet.
pub fn State.missing_paths(self, submission: Submission) -> List<Text> {
  claim result
    == submission.files.entry_list()
      .filter(it => @contents.row((submission.developer, it.value)) is none)
      .map(it => Text(it.key))

  submission.files.filter_map((path, digest) => {
    if @contents.has((submission.developer, digest)) { none } else { Text(path) }
  })
}

// Returns one of a submitted app's files.
pub fn State.upload_of(self, app: Submission, digest: Str) -> attachments.File {
  claim if @has_true_digests() { result.sha256 == digest }

  @contents.get((app.developer, digest)) else panic("a submitted app has all of its files")
}

// Whether one of the developer's submissions has a file with these contents.
spec fn State.lists(self, developer: Str, digest: Str) -> Bool {
  any id: Text {
    @submissions.row(id) is some(submission)
      and submission.developer == developer
      and has_contents(submission.files, digest)
  }
}

// Returns those of `digests` that none of the developer's submissions lists.
fn State.unlisted(self, developer: Str, take digests: Set<Text>) -> Set<Text> {
  claim every digest: Text {
    result.has(digest) == ((old digests).has(digest) and not @lists(developer, digest))
  }

  for row in @submissions.all_with_key(it => it.developer, developer) {
    invariant every id, left in _rest.rows_left() {
      @submissions.row(id) is some(stored)
        and identical(stored, left)
        and left.developer == developer
    }

    invariant every digest in digests { (old digests).has(digest) }
    invariant every digest in old digests { digests.has(digest) or @lists(developer, digest) }
    invariant every id: Text {
      if @submissions.row(id) is some(done)
          and done.developer == developer
          and not _rest.rows_left().has(id) {
        every digest in digests { not has_contents(done.files, digest) }
      }
    }

    if digests.is_empty() { break }
    submission = row.value()
    remove_contents(edit digests, submission.files)
  }

  digests
}

fn remove_contents(edit digests: Set<Text>, files: FileSet) {
  claim every digest: Text {
    digests.has(digest) == ((old digests).has(digest) and not has_contents(files, digest))
  }

  for _, digest in files { _ = digests.swap_remove(digest) }
}

// Removes each of these uploads, unless one of the developer's submissions lists it.
pub fn State.remove_unlisted(edit self, developer: Str, take digests: Set<Text>) {
  claim every owner: Text {
    every digest: Text {
      if owner == developer
          and (old digests).has(digest)
          and not (old self).lists(developer, digest) {
        @contents.row((owner, digest)) is none
      } else {
        identical(@contents.row((owner, digest)), (old @contents).row((owner, digest)))
      }
    }
  }

  unlisted = @unlisted(developer, digests)
  for digest in unlisted {
    invariant every owner: Text {
      every other: Text {
        if owner == developer and unlisted.has(other) and not _rest.has(other) {
          @contents.row((owner, other)) is none
        } else {
          identical(@contents.row((owner, other)), (old @contents).row((owner, other)))
        }
      }
    }

    @contents.remove((developer, digest))
  }
}

// Returns the digests of the developer's uploads that this change has removed.
fn State.uploads_removed_since(self, before: State, developer: Str) -> Set<Text> {
  claim every digest in result {
    before.contents.row((developer, digest)) is not none
      and @contents.row((developer, digest)) is none
  }

  var removed = Set<Text>()
  _ = @contents.all_changes(before.contents, ((_, digest), _, _) => {
    invariant every gone in removed {
      before.contents.row((developer, gone)) is not none
        and @contents.row((developer, gone)) is none
    }

    key = (developer, digest)
    if before.contents.has(key) and not @contents.has(key) { removed.add(digest) }
    true
  })

  removed
}

// This would fail if `uploads_removed_since` missed an upload that a route had wrongly removed.
spec fn State.keeps_listed_uploads(self, before: State) -> Bool {
  every owner: Text {
    every digest: Text {
      if before.contents.row((owner, digest)) is not none
          and @contents.row((owner, digest)) is none {
        not @lists(owner, digest)
      }
    }
  }
}

// What `upload_of` relies on: a reviewer can download each file, and gets the bytes that the
// manifest names.
spec fn State.has_every_submitted_file(self) -> Bool {
  every id: Text {
    if @submissions.row(id) is some(app) and app.submitted_at is not none {
      every _, digest in app.files { @contents.row((app.developer, digest)) is not none }
    }
  }
}

spec fn State.has_true_digests(self) -> Bool {
  every owner: Text {
    every digest: Text {
      if @contents.row((owner, digest)) is some(file) { file.sha256 == digest }
    }
  }
}

// A second entry could keep a component's files approved after its approval was withdrawn.
spec fn State.has_no_duplicate_component(self) -> Bool {
  every first: Text {
    every second: Text {
      if first != second
          and @components.row(first) is some(one)
          and @components.row(second) is some(other) {
        one.files != other.files
      }
    }
  }
}

spec fn State.accepts_only_cleared_apps(self, before: State) -> Bool {
  every id: Text {
    if @app_decisions.row(id) is some(decision)
        and decision.status is :accepted
        and not identical(before.app_decisions.row(id), some(decision)) {
      @submissions.row(id) is some(app) and is_all_cleared(self, app)
    }
  }
}

// This goes by the status that people are shown, however that's stored.
spec fn State.keeps_apps_withdrawn(self, before: State) -> Bool {
  every id: Text {
    if before.submissions.row(id) is some(was) and before.status_of(id, was) is :withdrawn {
      @submissions.row(id) is some(app)
        and @status_of(id, app) is :withdrawn
        and identical(@app_decisions.row(id), before.app_decisions.row(id))
    }
  }
}

// A withdrawal mustn't hide a rejection, or an acceptance whose signatures still clear files.
spec fn State.has_no_hidden_decision(self) -> Bool {
  every id: Text {
    if @app_decisions.row(id) is some(decision) and decision.status is not :waiting {
      @submissions.row(id) is some(app) and @status_of(id, app) == decision.status
    }
  }
}

pub proof fn new_state_is_valid() {
  claim State {}.has_every_submitted_file()
  claim State {}.has_true_digests()
  claim State {}.has_no_duplicate_component()
  claim State {}.has_no_hidden_decision()
}

pub const database = saved_state.Database<State>.new()

pub State is saved_state.Stored {
  keeps_members = true
  keeps_files = true

  fn rules(before: State, after: State, edit tx: Tx) {
    // A new table won't compile until it's listed here.
    State { submissions, contents, components, verdicts, app_decisions, withdrawals } = after

    only_own = submissions.all_old_rows(before.submissions, row => row.developer == tx.user_id)
      and submissions.all_new_values(
        before.submissions,
        row => row.developer,
        id => id == tx.user_id,
      )
    kept_only_own = tx.keeps_rule("only its developer changes a submission", only_own)
    proved require kept_only_own

    own_uploads = contents.all_changes(before.contents, ((owner, _), _, _) => owner == tx.user_id)
    kept_own_uploads = tx.keeps_rule("only its developer adds or removes an upload", own_uploads)
    proved require kept_own_uploads

    true_digests = contents.all_changes(before.contents, ((_, digest), _, new_file) => {
      new_file is not some(file) or file.sha256 == digest
    })

    kept_true_digests = tx.keeps_rule("an upload is kept under its own digest", true_digests)
    proved require kept_true_digests

    is_final = submissions.all_old_rows(before.submissions, row => row.submitted_at is none)
    kept_is_final = tx.keeps_rule("a submitted app never changes or disappears", is_final)
    proved require kept_is_final

    is_complete = submissions.all_changes(before.submissions, (_, _, new_row) => {
      new_row is not some(row) or row.submitted_at is none or after.missing_paths(row).is_empty()
    })

    kept_is_complete = tx.keeps_rule("an app is submitted with all of its files", is_complete)
    proved require kept_is_complete

    removed = after.uploads_removed_since(before, tx.user_id)
    none_listed = after.unlisted(tx.user_id, removed).has_all(removed)
    kept_none_listed = tx.keeps_rule("an upload stays while it's listed", none_listed)
    proved require kept_none_listed

    tx.guard_rule(
      "a developer lists at most 1,000,000 files",
      submissions.sum_by(it => it.files_listed, tx.user_id) <= 1_000_000,
      message: "Your submissions would list more than 1,000,000 files.",
    )

    // An earlier release had no cap, so this is only about a developer who has just added one. It
    // isn't guarded, so that a scene can save what that release did.
    within_cap = submissions.all_new_values(
      before.submissions,
      row => row.developer,
      id => submissions.count_by(it => it.developer, id) <= 10_000,
    )
    if not tx.skips_proof {
      proved require within_cap
    }

    by_senior = components.all_changes(before.components, (_, _, _) => tx.role >= Role.senior.rank)
      and verdicts.all_changes(before.verdicts, (_, _, _) => tx.role >= Role.senior.rank)
    kept_by_senior = tx.keeps_rule("only a senior reviewer changes the catalog", by_senior)
    proved require kept_by_senior

    same_files = components.all_changes(before.components, (_, old_row, new_row) => {
      old_row is not some(was) or (new_row is some(now) and now.files == was.files)
    })

    kept_same_files = tx.keeps_rule("a component keeps its files for good", same_files)
    proved require kept_same_files

    by_reviewer = app_decisions.all_changes(before.app_decisions, (id, _, _) => {
      tx.role >= Role.reviewer.rank
        and submissions.get(id) is some(app)
        and app.submitted_at is not none
        and app.developer != tx.user_id
    })

    kept_by_reviewer =
      tx.keeps_rule("only a reviewer decides, on someone else's submitted app", by_reviewer)
    proved require kept_by_reviewer

    own_waiting_app = withdrawals.all_changes(before.withdrawals, (id, _, _) => {
      before.submissions.get(id) is some(app)
        and app.developer == tx.user_id
        and before.status_of(id, app) is :waiting | :withdrawn
    })

    kept_own_waiting_app =
      tx.keeps_rule("only its developer withdraws an app, while it's waiting", own_waiting_app)
    proved require kept_own_waiting_app

    stays_withdrawn = withdrawals.all_old_rows(before.withdrawals, _ => false)
    kept_stays_withdrawn = tx.keeps_rule("a withdrawn app stays withdrawn", stays_withdrawn)
    proved require kept_stays_withdrawn

    not_withdrawn =
      app_decisions.all_changes(before.app_decisions, (id, _, _) => not withdrawals.has(id))
    kept_not_withdrawn = tx.keeps_rule("nobody decides on a withdrawn app", not_withdrawn)
    proved require kept_not_withdrawn

    // This isn't guarded, since other writers would wait while the files were sorted again.
    if not tx.skips_proof {
      proved require after.accepts_only_cleared_apps(before)
    }

    // The rules above look at the rows that changed. These say what then holds of all the rows.
    if not tx.skips_proof {
      proved require after.keeps_listed_uploads(before)
      proved require after.keeps_apps_withdrawn(before)
      proved require if before.has_every_submitted_file() { after.has_every_submitted_file() }
      proved require if before.has_true_digests() { after.has_true_digests() }
      proved require if before.has_no_duplicate_component() { after.has_no_duplicate_component() }
      proved require if before.has_no_hidden_decision() { after.has_no_hidden_decision() }
    }
  }
}
