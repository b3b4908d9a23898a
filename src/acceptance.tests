import ./components { Decision, Ruling, Verdict }
import ./locating
import ./samples { component_of, files_of }

test "a verdict that's given after the search for components still counts" {
  (earlier, later) = (each(Verdict.all), each(Verdict.all))
  files = Frozen.of(files_of("sdk/a=1"))
  app = Submission { developer: "ann", app: "maps", version: "1", files }
  var state = State {}
  state.components.put("sdk", component_of("a=1", earlier))
  placements = locating.locate(Bundle(files), state.catalog())

  ruling = Ruling { by: "sam", at: Moment.epoch(), reason: "" }
  state.decisions.put("sdk", Decision { verdict: later, ruling })
  if later is :approved {
    check_all_cleared(state, app, placements)
  } else {
    expect check_all_cleared(state, app, placements) fails error.Error { status: 409, .. }
  }
}
