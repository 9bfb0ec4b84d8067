// These break each rule in `State.rules` on purpose. The routes never do, so nothing else would
// notice if a rule were weakened or removed.

// Returns the name of the rule that this edit breaks, or "" if a member of that rank may make it.
fn broken_rule(rank: Int, make_edit: fn(edit State)) -> Text {
  var before = State {}
  before.stretches.put("ashby", Stretch { ends: ["A", "B"] })
  before.sidings.put("mill", Siding { stretch: "ashby", kind: :industry, length: 100 })
  var after = copy before, tx = saved_state.fake_tx("cal", Moment.epoch(), rank)
  make_edit(edit after)
  saved_state.run_rules(before, after, edit tx)
  tx.broken_rule.map(failure => failure.text()) else ""
}

test "only the superintendent changes the layout" {
  rule = "only the superintendent changes the layout"
  expect broken_rule(2, state => state.stretches.remove("ashby")) == ""
  expect broken_rule(1, state => state.stretches.remove("ashby")) == rule
  expect broken_rule(1, state => _ = state.sidings.update("mill", mill => mill.length = 200))
    == rule
}
