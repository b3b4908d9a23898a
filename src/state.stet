// The stored data, and the rules that every change to it has to follow.
import server/attachments
import server/saved_state { Tx }
import server/store
import ./file_sets { FileSet }

pub type Label = Text where 1 <= it.char_count() <= 200

// One version of an app. Its files are Frozen so that reading the row doesn't copy them.
pub data Submission { developer: Text, app: Label, version: Label, files: Frozen<FileSet> }

pub data SubmissionIndexes { developer: store.Index<Text> }

pub SubmissionIndexes is store.Indexes<Text, Submission> {
  fn add_keys(edit self, _id: Text, submission: Submission) { @developer.add(submission.developer) }
}

pub type State {
  pub submissions: store.Table<Text, Submission, store.InMemory, SubmissionIndexes> = store.Table(),

  // Uploads, by developer and digest, so a new version only needs the files that changed. They
  // aren't shared between developers, who could then submit a file knowing only its digest.
  pub contents: store.Table<(Text, Text), attachments.File> = store.Table(),
}

pub State is store.Tables

// Returns the paths in the manifest whose contents haven't been uploaded yet.
pub fn State.missing_paths(self, submission: Submission) -> List<Text> {
  submission.files.filter_map((path, digest) => {
    if @contents.has((submission.developer, digest)) { none } else { Text(path) }
  })
}

pub const database = saved_state.Database<State>.new()

pub State is saved_state.Stored {
  keeps_members = true
  keeps_files = true

  fn rules(before: State, after: State, edit tx: Tx) {
    // A new table won't compile until it's listed here.
    State { submissions, contents } = after

    only_own = submissions.all_old_rows(before.submissions, row => row.developer == tx.user_id)
      and submissions.all_new_values(
        before.submissions,
        row => row.developer,
        id => id == tx.user_id,
      )
    tx.guard_rule("only its developer changes a submission", only_own)

    own_uploads = contents.all_changes(before.contents, ((owner, _), _, _) => owner == tx.user_id)
    tx.guard_rule("only its developer adds or removes an upload", own_uploads)

    true_digests = contents.all_changes(before.contents, ((_, digest), _, new_file) => {
      new_file is not some(file) or file.sha256 == digest
    })

    tx.guard_rule("an upload is kept under its own digest", true_digests)
  }
}
