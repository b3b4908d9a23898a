// The stored data, and the rules that every change to it has to follow.
import server/saved_state { Tx }
import server/store
import ./file_sets { FileSet }

pub type Label = Text where 1 <= it.char_count() <= 200

// One version of an app. Its files are Frozen so that reading the row doesn't copy them.
pub data Submission { developer: Text, app: Label, version: Label, files: Frozen<FileSet> }

pub type State { pub submissions: store.Table<Text, Submission> = store.Table() }
pub State is store.Tables

pub const database = saved_state.Database<State>.new()

pub State is saved_state.Stored {
  keeps_members = true

  fn rules(before: State, after: State, edit tx: Tx) {
    // A new table won't compile until it's listed here.
    State { submissions } = after

    only_own = submissions.all_old_rows(before.submissions, row => row.developer == tx.user_id)
      and submissions.all_new_values(
        before.submissions,
        row => row.developer,
        id => id == tx.user_id,
      )
    tx.guard_rule("only its developer changes a submission", only_own)
  }
}
