import sim
import ./components { GivenVerdict, Verdict }
import ./locating
import ./reports
import ./rulings { Ruling }
import ./samples { files_of, stored_component_of }

test "a verdict that's given after the search for components still counts" {
  (earlier, later) = (each(Verdict.all), each(Verdict.all))
  files = Frozen.of(files_of("sdk/a=1"))
  app = Submission { developer: "ann", app: "maps", version: "1", files }
  var state = State {}
  state.components.put("sdk", stored_component_of("a=1", earlier))
  placements = locating.locate(Bundle(files), state.catalog())

  ruling = Ruling { by: "sam", at: Moment.epoch(), reason: "" }
  state.verdicts.put("sdk", GivenVerdict { verdict: later, ruling })
  if later is :approved {
    check_all_cleared(state, app, placements)
  } else {
    expect check_all_cleared(state, app, placements) fails error.Error { status: 409, .. }
  }
}

type FileCount = Int where 1 <= it <= 300

fn bytes_to_triage(state: State, app: Submission) -> Int {
  sim.bytes_allocated(() => {
    _ = reports.report_on(app.files, state.catalog(), Map())
    check_all_cleared(state, app, []) catch _ {}
  })
}

test "files that an app doesn't have cost its report and acceptance no memory, whatever the verdict" (
  components: [(Verdict, FileCount, Bool); 4],
) {
  files = Frozen.of(files_of("main=0 logo.png=spy empty="))
  app = Submission { developer: "ann", app: "maps", version: "1", files }
  var lean = State {}, padded = State {}
  for at, (verdict, count, is_related) in components {
    shared = "marker= spy={if is_related { "spy" } else { "other" }}"
    padding = List.filled_by(count, number => "lib/{number}={at}-{number}").join(" ")
    lean.components.put("{at}", stored_component_of(shared, verdict))
    padded.components.put("{at}", stored_component_of("{shared} {padding}", verdict))
  }

  expect bytes_to_triage(padded, app) == bytes_to_triage(lean, app)
}
