// The routes by which senior reviewers catalog components and give them verdicts.
import error
import format { Flat }
import json { Json }
import server/http { Created, Reply, Request, Response }
import server/verbs { Verbs }
import ./access { Reviewer, Senior }
import ./components { Component, GivenVerdict, StoredComponent, Verdict }
import ./file_sets { FileSet, Folder, Label, empty_digest }
import ./pages { Page, Wanted }
import ./room { room_for, staff_need }
import ./route_options
import ./rulings { Reason, Ruling }
import ./state { database, State }
import ./submissions { Summary, summary_of }
import ./usage

pub fn add_routes(edit router: http.Router<Text>) {
  // The routes that write take a Senior, and `State.rules` has the proof for those.
  claim before http.Router.adds(_, route, _) { route.entry is :staff or route.writes }

  router.read("GET /components", list)
  router.with(route_options.long_read, group => {
    group.read("GET /components/:id", show)
    group.read("GET /components/:id/apps", list_apps)
    group.write("PUT /components/:id/verdict", set_verdict)  // A ban reads the same list.
  })

  router.with(route_options.long_write, group => {
    group.write("POST /reviews/:id/components", add_from_folder)
    group.with(route_options.large_body, large => large.write("POST /components", add_from_list))
  })
}

data Entry {
  id: Text,
  name: Text,
  version: Text,
  file_count: Int,
  verdict: Verdict,
  ruling: Ruling?,
}

Entry is Json { writes_null = true }

fn entry_of(state: State, id: Str) -> Entry {
  component = state.component(id) else panic("the component is in this state")
  Component { name, version, files, verdict, ruling, .. } = component
  Entry { id, name, version, file_count: files.size, verdict, ruling }
}

fn list(_: Reviewer, request: Request, wanted: Wanted) -> Page<Entry> {
  database.read(request, state => {
    all = state.components.all()
    pages.of(all.page(wanted.from, wanted.limit, (id, _) => entry_of(state, id)))
  })
}

data Details is Json { component: Entry, files: FileSet }

fn show(_: Reviewer, request: Request, id: Str) -> Response {
  database.read(request, state => {
    component = error.found(state.component(id))
    http.json_of(200, Details { component: entry_of(state, id), files: component.files })
  })
}

data ListedComponent is Json { name: Label, version: Label, files: FileSet }

fn add_from_list(senior: Senior, request: Request, take new: ListedComponent) -> Response {
  ListedComponent { name, version, files } = take new
  request.compute(() => file_sets.check_usable(files))
  add(senior, request, name, version, files)
}

data ComponentInApp is Json { name: Label, version: Label, folder: Folder }

fn add_from_folder(senior: Senior, request: Request, id: Str, new: ComponentInApp) -> Response {
  files = database.read(request, state => {
    file_sets.within(access.submitted_app(state, senior.caller.role, id).files, new.folder)
  })

  error.check(not files.is_empty(), "The app has no such folder.", code: "no_folder")
  add(senior, request, new.name, new.version, files)
}

fn add(
  senior: Senior,
  request: Request,
  name: Label,
  version: Label,
  take files: FileSet,
) -> Response {
  room = room_for(staff_need(files.size))
  frozen = room.freeze(files)
  database.write(request, senior.caller, (state, tx) => {
    access.check_senior(tx.role)
    component = StoredComponent(name, version, frozen else fail room.refusal())

    // A second entry could keep these files approved after the first one's approval was withdrawn.
    if state.components.all().any(row => row.value().files == component.files) {
      fail error.conflict("These files are already in the catalog.", code: "already_catalogued")
    }

    id = tx.new_id()
    state.components.insert(id, component)
    Created(entry_of(state, id)).respond()
  })
}

data NewVerdict is Json { verdict: Verdict, reason: Reason = "" }

data VerdictReply is Json { component: Entry }
data BanReply is Json { component: Entry, first_page: Flat<Apps> }

fn set_verdict(senior: Senior, request: Request, id: Str, new: NewVerdict) -> Response {
  if new.verdict is not :banned { return save_verdict(senior, request, id, new) }
  add_first_page(request, id, save_ban(senior, request, id, new.reason))
}

// The last of a full store's reserve only takes a change of about 1 KB. A ban fits in that if its
// reason is this short.
const short_reason_bytes = 200

// A ban has to work in a full store, so it gives up most of its reason if that doesn't fit.
fn save_ban(senior: Senior, request: Request, id: Str, reason: Reason) -> Response {
  save_verdict(senior, request, id, NewVerdict { verdict: :banned, reason }) catch e {
    if e.status != 507 or reason.size <= short_reason_bytes { fail e }
    short_reason = reason.first_bytes(short_reason_bytes)
    save_verdict(senior, request, id, NewVerdict { verdict: :banned, reason: short_reason })
  }
}

fn save_verdict(senior: Senior, request: Request, id: Str, new: NewVerdict) -> Response {
  room = room_for(:ruling)
  database.write(request, senior.caller, (state, tx) => {
    access.check_senior(tx.role)
    tx.allow_when_full()  // A ban can't wait for more disk.
    component = error.found(state.component(id))
    if new.verdict is :banned and component.files.all((_, digest) => digest == empty_digest) {
      fail error.conflict("All of this component's files are empty.", code: "nothing_to_ban")
    }

    if new.verdict is not :banned { room.check() }
    ruling = Ruling { by: tx.user_id, at: tx.now, reason: new.reason }
    state.verdicts.put(id, GivenVerdict { verdict: new.verdict, ruling })
    http.json_of(200, VerdictReply { component: entry_of(state, id) })
  })
}

// Adds the apps that a ban affects to the reply that saved it. The search reads every app, so it's
// kept out of the change, which other writers wait for.
fn add_first_page(request: Request, id: Str, saved: Response) -> Response {
  if saved.status != 200 { return saved }  // It has no entry to add to.
  entry = entry_in(saved)
  database.read(request, state => {
    component = state.component(id) else panic("a component is never removed")
    first_page = Flat(apps_with(state, component, WantedApps {}))
    http.json_of(200, BanReply { component: entry, first_page })
  })
}

// Only the change's own reply is sure to have the verdict that it saved. The state may have a later
// one by now, and a repeat under an idempotency key gets the stored reply without running the
// change.
fn entry_in(saved: Response) -> Entry {
  body = saved.bytes() else panic("the change's reply has a body")
  reply = json.decode<VerdictReply>(body) catch _ { panic("the change's reply is a VerdictReply") }
  reply.component
}

data WantedApps is http.Query { from: Text = "", limit: usage.PageSize = usage.max_page_size }

data AppWithComponent is Json { submission: Summary, matching_files: Size }
data Apps { apps: List<AppWithComponent>, total: Size, next: Text? }
Apps is Json { writes_null = true }

fn list_apps(_: Reviewer, request: Request, id: Str, wanted: WantedApps) -> Response {
  database.read(request, state => {
    component = error.found(state.component(id))
    http.json_of(200, apps_with(state, component, wanted))
  })
}

fn apps_with(state: State, component: Component, wanted: WantedApps) -> Apps {
  page = usage.apps_containing(state, component.files, wanted.from, wanted.limit)
  apps = page.apps.map(found => {
    app = state.submissions.get(found.submission_id) else panic("it was found in this state")
    AppWithComponent {
      submission: summary_of(state, found.submission_id, app),
      matching_files: found.matching_files,
    }
  })

  Apps { apps, total: page.total, next: page.next }
}
