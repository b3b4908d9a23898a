// A service that stores submitted apps, recognizes the components in them that have been reviewed
// before, and shows reviewers what's left. NOTES.md lists the rules that must always hold.
import cores
import settings
import system
import server/attachments
import server/auth
import server/config
import server/http
import server/members
import server/saved_state
import ./access { NamedAdmin }
import ./accounts
import ./catalog
import ./privacy
import ./reviews
import ./roles { Role }
import ./state { database, State }
import ./submissions

const storage = saved_state.Options {
  files: attachments.Options { max_bytes_per_owner: 50 << 30, max_files_per_owner: 500_000 },
}

fn add_routes(edit router: http.Router<Text>) {
  accounts.add_routes(edit router)
  submissions.add_routes(edit router)
  catalog.add_routes(edit router)
  reviews.add_routes(edit router)
  router.health("/healthz", () => true)
}

fn sign_in(request: http.SignInRequest) -> auth.SignIn<Text> {
  members.identify_caller(request, database.members())
}

fn main() {
  // The tests try smaller quotas, so this checks the real ones.
  claim before saved_state.Database<State>.open(_, options) {
    options.files.max_bytes_per_owner == 50 * 1_024 * 1_024 * 1_024
      and options.files.max_files_per_owner == 500_000
  }

  system.private_file_modes()  // so that this machine's other users can't read what it saves
  serve(storage)
}

fn serve(options: saved_state.Options) {
  host = settings.host("HOST") else "127.0.0.1"
  port = settings.port("PORT") else 8080
  admin_name = settings.text("ADMIN_NAME")
  http_config = http.Config {
    max_body: 65_536,
    staff_role: Role.reviewer.rank,
    logged_params: ["id"],
  }

  // Check the settings first, since opening the data may upgrade it, and that can't be undone.
  http_config.validate(host)
  with saved_state.Store = database.open(options) {
    members.add_admin_from_env("ADMIN_NAME", "ADMIN_PASSWORD", database, role: Role.admin.rank)
    with settings.Given = settings.give(NamedAdmin(database.members(), admin_name else "")) {
      cores.each(config.core_count(port), _ => {
        http.serve(
          host,
          port,
          http_config,
          sign_in,
          http.coded_errors,
          add_routes,
          store: database.upkeep(),
        )
      })
    }
  }
}
