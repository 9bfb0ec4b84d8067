import server/scenarios
import ./testing/club {
  add_cars, dispatch, enroll, lay_siding, outcome, serve, summary, with_server,
}
import ./testing/layouts { line_with_towns }

with scenarios

test "the cars that wait in the wrong yard are shown to any member" {
  with_server(() => {
    sue = line_with_towns([("K", 50, "west", "farm"), ("J", 50, "west", "farm")])
    expect enroll(sue, "cal", "crew").get("/transfers").body
      == `{"transfers":[{"from":"a","to":"e","cars":["J","K"],"length":100}]}`
  })
}

test "transfers are sorted by both of their stretches, and yards on one stretch share an entry" {
  with_server(() => {
    sue = line_with_towns([
      ("A", 50, "east", "mill"),
      ("B", 50, "mid", "farm"),
      ("D", 50, "mid", "mill"),
    ])
    lay_siding(sue, "annex", "c", "yard", 50)
    add_cars(sue, [("C", 50, "annex", "mill")])
    reply = sue.get("/transfers")
    expect List.filled_by(reply.int_at("transfers.size"), at => reply.json_at("transfers.{at}"))
      == [
        `{"from":"c","to":"a","cars":["C","D"],"length":100}`,
        `{"from":"c","to":"e","cars":["B"],"length":50}`,
        `{"from":"e","to":"a","cars":["A"],"length":50}`,
      ]
  })
}

test "a car waits for no transfer on an industry, in a train, or in a yard that's right for it" {
  with_server(() => {
    sue = line_with_towns([
      ("A", 50, "mill", "farm"),
      ("B", 50, "west", "farm"),
      ("C", 50, "east", "farm"),
      ("D", 50, "west", "mid"),
    ])
    dispatch(sue, "a", [], coupled: ["B"])
    expect sue.get("/transfers").body == `{"transfers":[]}`
  })
}

test "a car waits for a transfer that no track leads to, but not in a yard in its own town" {
  with_server(() => {
    sue = line_with_towns([("K", 50, "west", "farm")])
    expect outcome(serve(sue, "d", "f")) == "404 no_such_stretch"
    expect outcome(sue.put("/stretches/f", `{"ends":["nowhere"]}`)) == "200"
    expect outcome(serve(sue, "d", "f")) == "200"
    expect outcome(sue.delete("/stretches/f")) == "409 in_use"

    lay_siding(sue, "shed", "c", "industry", 40)
    expect outcome(serve(sue, "c", "e")) == "200"
    add_cars(sue, [("P", 50, "mid", "shed")])
    dispatch(sue, "a", ["c", "e"])
    expect summary(sue) == "a:; c:; e:"
    expect sue.get("/transfers").body
      == `{"transfers":[{"from":"a","to":"f","cars":["K"],"length":50}]}`
  })
}
