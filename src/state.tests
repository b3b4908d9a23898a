import ./components { Verdict }
import ./rulings { Ruling }
import ./samples { component_of, stored_component_of }

test "a verdict that an earlier release saved stands until there's a new one" {
  (earlier, later) = (each(Verdict.all), each(Verdict.all))
  var state = State {}
  for id in ["other", "sdk"] {
    state.components.put(id, stored_component_of("{id}=1", earlier))
  }

  expect state.catalog()["sdk"].verdict == earlier and state.component("sdk")?.verdict == earlier

  ruling = Ruling { by: "sam", at: Moment.epoch(), reason: "we read it" }
  state.verdicts.put("sdk", GivenVerdict { verdict: later, ruling })
  var stored = stored_component_of("sdk=1", later)
  stored.ruling = ruling
  ruled = stored.current(none)
  expect state.catalog().values() == [component_of("other=1", earlier), ruled]
  expect state.component("sdk") == ruled
}
