// These break each rule in `State.rules` on purpose. The routes never do, so nothing else would
// notice if a rule were weakened or removed.
import ./railroad { CrewMember }

// Cal's local stands on ashby, and holds barrow too. The extra stands on cove, and holds eden.
fn railroad_at_work() -> State {
  var state = State {}
  for name in ["ashby", "barrow", "cove", "dale", "eden"] {
    state.stretches.put(name, Stretch { ends: ["A"] })
  }

  state.sidings.put("mill", Siding { stretch: "ashby", kind: :industry, length: 100 })
  cal = CrewMember { id: "cal", name: "Cal" }
  state.trains.put("local", Train { at: "ashby", route: [], crew: [cal] })
  state.trains.put("extra", Train { at: "cove", route: [], crew: [] })
  for (stretch, train) in [
    ("ashby", "local"),
    ("barrow", "local"),
    ("cove", "extra"),
    ("eden", "extra"),
  ] {
    state.warrants.put(stretch, train)
  }

  state
}

// Returns the name of the rule that this edit breaks, or "" if Cal may make it in that role.
fn broken_rule(role: access.Role, make_edit: fn(edit State)) -> Text {
  before = railroad_at_work()
  var after = copy before, tx = saved_state.fake_tx("cal", Moment.epoch(), role.rank)
  make_edit(edit after)
  saved_state.run_rules(before, after, edit tx)
  tx.broken_rule.map(failure => failure.text()) else ""
}

test "only the superintendent changes the layout" {
  rule = "only the superintendent changes the layout"
  expect broken_rule(:superintendent, state => state.stretches.remove("dale")) == ""
  expect broken_rule(:dispatcher, state => state.stretches.remove("dale")) == rule
  expect broken_rule(:dispatcher, state => _ = state.sidings.update("mill", it => it.length = 200))
    == rule
}

test "only a dispatcher makes up trains and grants warrants" {
  rule = "only a dispatcher makes up trains and grants warrants"
  expect broken_rule(:dispatcher, state => state.warrants.put("dale", "local")) == ""
  expect broken_rule(:crew, state => state.warrants.put("dale", "local")) == rule
  expect broken_rule(:crew, state => _ = state.trains.update("local", it => it.crew = [])) == rule
}

test "a warrant isn't given to a second train" {
  expect broken_rule(:dispatcher, state => state.warrants.put("barrow", "extra"))
    == "a warrant isn't given to a second train"
}

test "a train holds the stretch that it stands on" {
  rule = "a train holds the stretch that it stands on"
  expect broken_rule(:dispatcher, state => state.warrants.remove("barrow")) == ""
  expect broken_rule(:dispatcher, state => state.warrants.remove("ashby")) == rule
  second = Train { at: each("ashby", "dale"), route: [], crew: [] }
  expect broken_rule(:dispatcher, state => state.trains.put("second", second)) == rule
}

fn place_train(edit state: State, name: Str, stretch: Str) {
  _ = state.trains.update(name, train => train.at = stretch)
}

test "no train moves without a warrant" {
  expect broken_rule(:crew, state => place_train(edit state, "local", "barrow")) == ""
  expect broken_rule(:dispatcher, state => {
    state.warrants.put("dale", "local")
    place_train(edit state, "local", "dale")
  }) == "no train moves without a warrant"
}

test "a crew acts only for its own train" {
  rule = "a crew acts only for its own train"
  expect broken_rule(:crew, state => place_train(edit state, "extra", "eden")) == rule
  expect broken_rule(:crew, state => state.warrants.remove("eden")) == rule
}
