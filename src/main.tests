// The tests here and in scenes/ run the real server on a simulated network, disk and clock. scenes/
// has a file for each subject, and their helpers are in steps, readings and set_ups.
import file_details
import io
import server/scenarios { anonymous, main_host, send_sigterm }

with scenarios

pub fn with_server(scene: fn()) {
  scenarios.run(main, settings: ["ADMIN_NAME=admin", "ADMIN_PASSWORD=admin password"], scene)
}

fn serve_with_small_quotas() -> u8 {
  files = attachments.Options { ..storage.files, max_bytes_per_owner: 10, max_files_per_owner: 3 }
  serve(saved_state.Options { ..storage, files }) catch _ { return 1 }
  0
}

// Each developer may store 10 bytes in 3 files.
pub fn with_small_quotas(scene: fn()) { scenarios.run(serve_with_small_quotas, scene) }

fn main_then_plain_save() -> u8 {
  exit_code = main()
  io.make_folders("data/more") catch _ { return 1 }
  io.save("data/more/copy", "hello") catch _ { return 1 }
  exit_code
}

// The store makes its own files private whatever `main` does, so test/private_files.py can't tell.
test "even a file that the server saves outside the store is private" {
  scenarios.run(main_then_plain_save, () => {
    send_sigterm()
    main_host().run_function(() => {
      expect file_details.metadata("data/more", follow: false)?.mode == 0o700
      expect file_details.metadata("data/more/copy", follow: false)?.mode == 0o600
    })
  })
}

test "the health check needs no token" {
  with_server(() => {
    reply = anonymous().get("/healthz")
    expect reply.status() == 200 and reply.body == "ok"
  })
}
