// The stored data. state/rules.stet has the rules that every change to it has to follow.
part state/freeing_uploads, state/rules, state/whole_state

import server/attachments
import server/saved_state { Tx }
import server/store
import ./acceptance { is_all_cleared }
import ./components { Catalog, Component, GivenVerdict, StoredComponent }
import ./file_sets { FileSet, Label, has_contents }
import ./roles { Role }
import ./statuses { Decision, Status }

// One version of an app, which is a draft until it's submitted. Its files are Frozen so that
// reading the row doesn't copy them.
pub data Submission {
  developer: Text,
  app: Label,
  version: Label,
  files: Frozen<FileSet>,
  submitted_at: Moment? = none,
}

// A list that's read from the store grows by doubling, so it may have room for twice its files.
// Each row that has one is read through a stand-in that frees the spare room. Otherwise a restart
// would take up to 30% more memory than the running server did.
pub data SavedSubmission {
  developer: Text,
  app: Label,
  version: Label,
  files: FileSet,
  submitted_at: Moment? = none,
}

pub Submission is StandIn {
  fn stand_in(self) -> SavedSubmission {
    Submission { developer, app, version, files, submitted_at } = self
    SavedSubmission { developer, app, version, files: files.value, submitted_at }
  }

  fn from_stand_in(take saved: SavedSubmission) -> Submission? {
    saved.files.shrink_to_fit()
    SavedSubmission { developer, app, version, files, submitted_at } = take saved
    Submission { developer, app, version, files: Frozen.of(files), submitted_at }
  }
}

pub data SubmissionIndexes {
  developer: store.Index<Text>,
  files_listed: store.Index<Text>,
  submitted_at: store.Index<Moment>,
}

pub SubmissionIndexes is store.Indexes<Text, Submission> {
  fn add_keys(edit self, _id: Text, submission: Submission) {
    @developer.add(submission.developer)
    @files_listed.add_amount(submission.developer, submission.files.size)
    if submission.submitted_at is some(moment) { @submitted_at.add(moment) }
  }
}

pub type State {
  pub submissions: store.Table<Text, Submission, store.InMemory, SubmissionIndexes> = store.Table(),

  // Uploads, by developer and digest, so a new version only needs the files that changed. They
  // aren't shared between developers, who could then submit a file knowing only its digest.
  pub contents: store.Table<(Text, Text), attachments.File> = store.Table(),

  // `State.component` and `State.catalog` give these with their current verdicts.
  pub components: store.Table<Text, StoredComponent> = store.Table(),

  // Each component's latest verdict. A change saves whole rows, so these are kept apart from the
  // lists of files, for which a full store has no room.
  pub verdicts: store.Table<Text, GivenVerdict> = store.Table(),

  // The latest decision on each submitted app that has had one, by the submission's id.
  pub app_decisions: store.Table<Text, Decision> = store.Table(),

  // When each withdrawn app was withdrawn, by the submission's id.
  pub withdrawals: store.Table<Text, Moment> = store.Table(),
}

// Earlier releases saved these two tables under the names on the right, so those can't change. Nor
// can a field be called `decisions`, since that's the saved name of the verdicts.
pub State is store.Tables {
  verdicts as "decisions"
  app_decisions as "reviews"
}

pub fn State.component(self, id: Str) -> Component? {
  @components.get(id).map(stored => stored.current(@verdicts.get(id)))
}

pub fn State.catalog(self) -> Catalog {
  claim every id: Text {
    identical(result.get(id), @components.row(id).map(stored => stored.current(@verdicts.row(id))))
  }

  var catalog = Catalog()
  for id, stored in @components.all().to_map() { catalog[id] = stored.current(@verdicts.get(id)) }
  catalog
}

pub fn State.status_of(self, id: Str, submission: Submission) -> Status {
  if submission.submitted_at is none { return :draft }
  if @withdrawals.has(id) { return :withdrawn }
  @app_decisions.read(id, decision => decision.status) else :waiting
}

// Returns the paths in the manifest whose contents haven't been uploaded yet.
pub fn State.missing_paths(self, submission: Submission) -> List<Text> {
  claim result
    == submission.files.entry_list()
      .filter(it => @contents.row((submission.developer, it.value)) is none)
      .map(it => Text(it.key))

  submission.files.filter_map((path, digest) => {
    if @contents.has((submission.developer, digest)) { none } else { Text(path) }
  })
}

// Returns one of a submitted app's files.
pub fn State.upload_of(self, app: Submission, digest: Str) -> attachments.File {
  claim if @has_true_digests() { result.sha256 == digest }

  @contents.get((app.developer, digest)) else panic("a submitted app has all of its files")
}

pub const database = saved_state.Database<State>.new()
