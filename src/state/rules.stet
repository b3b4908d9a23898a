// The rules that every change to the stored data has to follow, by subject.
part of state

pub State is saved_state.Stored {
  keeps_members = true
  keeps_files = true

  fn rules(before: State, after: State, edit tx: Tx) {
    // A new table won't compile until it's listed here.
    State {
      submissions: _,
      contents: _,
      components: _,
      verdicts: _,
      app_decisions: _,
      withdrawals: _,
    } = after

    submission_rules(before, after, edit tx)
    upload_rules(before, after, edit tx)
    quota_rules(before, after, edit tx)
    catalog_rules(before, after, edit tx)
    decision_rules(before, after, edit tx)
    withdrawal_rules(before, after, edit tx)

    // The rules above look at the rows that changed. These say what then holds of all the rows.
    // Keep them here, since the routes only prove those above if this function has such a line too.
    if not tx.skips_proof {
      proved require after.keeps_listed_uploads(before)
      proved require after.keeps_apps_withdrawn(before)
      proved require if before.has_every_submitted_file() { after.has_every_submitted_file() }
      proved require if before.has_true_digests() { after.has_true_digests() }
      proved require if before.has_no_duplicate_component() { after.has_no_duplicate_component() }
      proved require if before.has_no_hidden_decision() { after.has_no_hidden_decision() }
    }
  }
}

fn submission_rules(before: State, after: State, edit tx: Tx) {
  State { submissions, .. } = after

  only_own = submissions.all_old_rows(before.submissions, row => row.developer == tx.user_id)
    and submissions.all_new_values(before.submissions, row => row.developer, id => id == tx.user_id)
  kept_only_own = tx.keeps_rule("only its developer changes a submission", only_own)
  proved require kept_only_own

  is_final = submissions.all_old_rows(before.submissions, row => row.submitted_at is none)
  kept_is_final = tx.keeps_rule("a submitted app never changes or disappears", is_final)
  proved require kept_is_final

  is_complete = submissions.all_changes(before.submissions, (_, _, new_row) => {
    new_row is not some(row) or row.submitted_at is none or after.missing_paths(row).is_empty()
  })

  kept_is_complete = tx.keeps_rule("an app is submitted with all of its files", is_complete)
  proved require kept_is_complete
}

fn upload_rules(before: State, after: State, edit tx: Tx) {
  State { contents, .. } = after

  own_uploads = contents.all_changes(before.contents, ((owner, _), _, _) => owner == tx.user_id)
  kept_own_uploads = tx.keeps_rule("only its developer adds or removes an upload", own_uploads)
  proved require kept_own_uploads

  true_digests = contents.all_changes(before.contents, ((_, digest), _, new_file) => {
    new_file is not some(file) or file.sha256 == digest
  })

  kept_true_digests = tx.keeps_rule("an upload is kept under its own digest", true_digests)
  proved require kept_true_digests

  removed = after.uploads_removed_since(before, tx.user_id)
  none_listed = after.unlisted(tx.user_id, removed).has_all(removed)
  kept_none_listed = tx.keeps_rule("an upload stays while it's listed", none_listed)
  proved require kept_none_listed
}

// Returns the digests of the developer's uploads that this change has removed.
fn State.uploads_removed_since(self, before: State, developer: Str) -> Set<Text> {
  claim every digest in result {
    before.contents.row((developer, digest)) is not none
      and @contents.row((developer, digest)) is none
  }

  var removed = Set<Text>()
  _ = @contents.all_changes(before.contents, ((_, digest), _, _) => {
    invariant every gone in removed {
      before.contents.row((developer, gone)) is not none
        and @contents.row((developer, gone)) is none
    }

    key = (developer, digest)
    if before.contents.has(key) and not @contents.has(key) { removed.add(digest) }
    true
  })

  removed
}

fn quota_rules(before: State, after: State, edit tx: Tx) {
  State { submissions, .. } = after

  tx.guard_rule(
    "a developer lists at most 1,000,000 files",
    submissions.sum_by(it => it.files_listed, tx.user_id) <= 1_000_000,
    message: "Your submissions would list more than 1,000,000 files.",
  )

  // An earlier release had no cap, so this is only about a developer who has just added one. It
  // isn't guarded, so that a scene can save what that release did.
  within_cap = submissions.all_new_values(
    before.submissions,
    row => row.developer,
    id => submissions.count_by(it => it.developer, id) <= 10_000,
  )
  if not tx.skips_proof {
    proved require within_cap
  }
}

fn catalog_rules(before: State, after: State, edit tx: Tx) {
  State { components, verdicts, .. } = after

  by_senior = components.all_changes(before.components, (_, _, _) => tx.role >= Role.senior.rank)
    and verdicts.all_changes(before.verdicts, (_, _, _) => tx.role >= Role.senior.rank)
  kept_by_senior = tx.keeps_rule("only a senior reviewer changes the catalog", by_senior)
  proved require kept_by_senior

  same_files = components.all_changes(before.components, (_, old_row, new_row) => {
    old_row is not some(was) or (new_row is some(now) and now.files == was.files)
  })

  kept_same_files = tx.keeps_rule("a component keeps its files for good", same_files)
  proved require kept_same_files
}

fn decision_rules(before: State, after: State, edit tx: Tx) {
  State { submissions, app_decisions, .. } = after

  by_reviewer = app_decisions.all_changes(before.app_decisions, (id, _, _) => {
    tx.role >= Role.reviewer.rank
      and submissions.get(id) is some(app)
      and app.submitted_at is not none
      and app.developer != tx.user_id
  })

  kept_by_reviewer =
    tx.keeps_rule("only a reviewer decides, on someone else's submitted app", by_reviewer)
  proved require kept_by_reviewer

  // This isn't guarded, since other writers would wait while the files were sorted again.
  if not tx.skips_proof {
    proved require after.accepts_only_cleared_apps(before)
  }
}

spec fn State.accepts_only_cleared_apps(self, before: State) -> Bool {
  every id: Text {
    if @app_decisions.row(id) is some(decision)
        and decision.status is :accepted
        and not identical(before.app_decisions.row(id), some(decision)) {
      @submissions.row(id) is some(app) and is_all_cleared(self, app)
    }
  }
}

fn withdrawal_rules(before: State, after: State, edit tx: Tx) {
  State { app_decisions, withdrawals, .. } = after

  own_waiting_app = withdrawals.all_changes(before.withdrawals, (id, _, _) => {
    before.submissions.get(id) is some(app)
      and app.developer == tx.user_id
      and before.status_of(id, app) is :waiting | :withdrawn
  })

  kept_own_waiting_app =
    tx.keeps_rule("only its developer withdraws an app, while it's waiting", own_waiting_app)
  proved require kept_own_waiting_app

  stays_withdrawn = withdrawals.all_old_rows(before.withdrawals, _ => false)
  kept_stays_withdrawn = tx.keeps_rule("a withdrawn app stays withdrawn", stays_withdrawn)
  proved require kept_stays_withdrawn

  not_withdrawn =
    app_decisions.all_changes(before.app_decisions, (id, _, _) => not withdrawals.has(id))
  kept_not_withdrawn = tx.keeps_rule("nobody decides on a withdrawn app", not_withdrawn)
  proved require kept_not_withdrawn
}
