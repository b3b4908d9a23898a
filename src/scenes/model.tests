// Runs generated verdicts, decisions and withdrawals on both the server and a plain model.
import json
import server/scenarios { Reply, TestClient }
import ../components { Verdict }
import ../main { with_server }
import ../reports { Report }
import ../statuses { Status }
import ./readings { is_refused }
import ./steps { decide, log_in, post_component, set_verdict, sign_up, submit_app, withdraw }

with scenarios

type Version = Int where 0 <= it <= 2

type Step =
  | accept(Version, [Bool; 3])
  | reject(Version)
  | reopen(Version)
  | withdraw(Version)
  | give_verdict(Verdict)

const model_paths: List<Text> = ["a", "b", "sdk/c"]

// The rules on clearing, deciding and withdrawing, for one app whose versions each have
// `model_paths`. A file's contents are its path, with a ! if it's changed. The catalog has only the
// unchanged sdk/.
type Model {
  is_changed: [[Bool; 3]; 3],
  verdict: Verdict = :pending,
  statuses: [Status; 3] = [:waiting, :waiting, :waiting],
  listed: [[Bool; 3]; 3] = [[false; 3]; 3],
}

fn Model.listing(self, version: Int) -> Text {
  List
    .filled_by(3, at => {
      "{model_paths[at]}={model_paths[at]}{if @is_changed[version][at] { "!" } else { "" }}"
    })
    .join(" ")
}

type Fate = banned | approved | signed_in(Int) | unreviewed

fn Model.fate(self, version: Int, file: Int) -> Fate {
  if model_paths[file] == "sdk/c" and not @is_changed[version][file] {
    if @verdict is :banned { return :banned }
    if @verdict is :approved { return :approved }
  }

  for other in 0..3 {
    if @statuses[other] is :accepted
        and @listed[other][file]
        and @is_changed[other][file] == @is_changed[version][file] {
      return :signed_in(other)
    }
  }

  :unreviewed
}

fn Model.fates(self, version: Int) -> List<Fate> { List.filled_by(3, file => @fate(version, file)) }

// Returns the error's code if the decision is refused.
fn Model.decide(edit self, version: Int, status: Status, listed: [Bool; 3]) -> Text? {
  if @statuses[version] is :withdrawn { return "withdrawn" }
  var after = copy self
  after.statuses[version] = status
  after.listed[version] = listed
  if status is :accepted and after.fates(version).has(:banned) { return "has_banned_files" }
  if status is :accepted and after.fates(version).has(:unreviewed) { return "files_unreviewed" }
  self = after
  none
}

// Returns the error's code if the withdrawal is refused.
fn Model.withdraw(edit self, version: Int) -> Text? {
  if @statuses[version] is :accepted | :rejected { return "cannot_withdraw" }
  @statuses[version] = :withdrawn
  none
}

fn check_outcome(reply: Reply, refusal: Text?) {
  match refusal {
    some(code) => expect is_refused(reply, 409, code)
    none => expect reply.status() == 200
  }
}

fn Model.check_report(self, reviewer: TestClient, apps: [Text], version: Int) {
  reply = reviewer.get("/reviews/{apps[version]}")
  report = json.decode<Report>(reply.body)
  expect reply.text_at("status") == @statuses[version].name
  expect report.counts.cleared == @fates(version).count(fate => fate is :approved | :signed_in(_))
  for file, path in model_paths {
    fate = @fate(version, file)
    expect report.banned.any(it => it.path == path) == (fate is :banned)
    expect report.needs_review.has(path) == (fate is :unreviewed)
    expect report.signed.filter(it => it.path == path).map(it => it.submission_id)
      == if fate is :signed_in(other) { [apps[other]] } else { [] }
  }
}

test "decisions, withdrawals and reports agree with a plain model" (
  is_changed: [[Bool; 3]; 3],
  steps: [Step; 15],
) {
  set_time_limit(120s)
  with_server(() => {
    (ann, admin) = (sign_up("ann"), log_in("admin"))
    var model = Model { is_changed }
    sdk = post_component(admin, "c=sdk/c").text_at("id")
    apps = List.filled_by(3, version => submit_app(ann, model.listing(version)))
    for step in steps {
      (version, status, listed) = match step {
        :accept(at, is_listed) => (at, Status.accepted, is_listed)
        :reject(at) => (at, Status.rejected, [false; 3])
        :reopen(at) => (at, Status.waiting, [false; 3])
        :withdraw(which) => {
          check_outcome(withdraw(ann, apps[which]), model.withdraw(which))
          for at in 0..3 { model.check_report(admin, apps, at) }
          continue
        }
        :give_verdict(verdict) => {
          expect set_verdict(admin, sdk, verdict.name).status() == 200
          model.verdict = verdict
          for at in 0..3 { model.check_report(admin, apps, at) }
          continue
        }
      }

      reviewed = List.filled_by(3, at => at).filter(at => listed[at]).map(at => model_paths[at])
      reply = decide(admin, apps[version], status.name, reviewed)
      check_outcome(reply, model.decide(version, status, listed))
      for at in 0..3 { model.check_report(admin, apps, at) }
    }
  })
}
