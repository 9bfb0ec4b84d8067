import server/scenarios
import ./stretches
import ./testing/club { add_cars, dispatch, outcome, pick_up, report, summary, with_server }
import ./testing/layouts { Club, open_club, open_line }

test "the superintendent keeps the sidings, and anyone can see them" with scenarios {
  with_server(() => {
    Club { sue, dee, cal, .. } = open_club()
    longer = `{"stretch":"barrow","length":120}`
    expect dee.put("/sidings/mill", longer).status() == 403
    expect outcome(sue.put("/sidings/mill", longer)) == "200"
    expect cal.get("/sidings/mill").body
      == `{"name":"mill","stretch":"barrow","kind":"industry","length":120,"room":120,"cars":[]}`
    expect outcome(sue.put("/sidings/spur", `{"stretch":"nowhere","length":9}`))
      == "404 no_such_stretch"
    expect sue.put("/sidings/spur", `{"stretch":"cove","length":0}`).status() == 400
    expect cal.get("/sidings").int_at("sidings.size") == 3
  })
}

test "a full layout takes no new siding, but can still be changed" {
  var state = State {}
  stretches.save(edit state, "ashby", ["A"])
  for i in 0..1_000 { save(edit state, "s{i}", "ashby", :yard, 10) }
  expect save(edit state, "more", "ashby", :yard, 10) fails error.Error { status: 409, .. }
  save(edit state, "s0", "ashby", :yard, 20)
}

test "a siding that's moved to another stretch takes its cars with it" with scenarios {
  with_server(() => {
    sue = open_line([("mill", "b", 50)])
    add_cars(sue, [("M", 50, "mill", "far")])
    dispatch(sue, "a", ["c", "e"])
    expect summary(sue) == "a:; c:; e:"
    expect sue.put("/sidings/mill", `{"stretch":"c","length":50}`).json_at("cars") == `["M"]`
    expect summary(sue) == "a:; c: +M; e: M>far"
    report(sue, "b")
    expect outcome(pick_up(sue, "M")) == "409 out_of_reach"
    report(sue, "c +M")
  })
}
