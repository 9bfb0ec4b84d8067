import server/scenarios
import ./stretches
import ./testing/club { enroll, outcome, with_server }
import ./testing/layouts { Club, make_up_local, open_club }

test "a new train holds the stretch that it stands on, until it ends" with scenarios {
  with_server(() => {
    Club { dee, cal, .. } = open_club()
    extra = `{"name":"extra","at":"ashby"}`
    expect cal.post("/trains", extra).status() == 403
    make_up_local(dee)
    expect cal.get("/trains/local").json_at("warrants") == `["ashby"]`
    expect cal.get("/stretches").text_at("stretches.0.held_by") == "local"
    expect outcome(dee.post("/trains", extra)) == "409 stretch_held"
    expect outcome(dee.post("/trains", `{"name":"local","at":"cove"}`)) == "409 taken"
    expect outcome(dee.delete("/trains/local")) == "204"
    expect outcome(dee.post("/trains", extra)) == "201"
    expect cal.get("/trains").int_at("trains.size") == 1
  })
}

test "new orders change only what they name, and only if all of it exists" with scenarios {
  with_server(() => {
    dee = open_club().dee
    make_up_local(dee)
    expect outcome(dee.patch("/trains/local", `{"route":["nowhere"]}`)) == "404 no_such_stretch"
    expect outcome(dee.patch("/trains/local", `{"route":[],"crew":["zed"]}`))
      == "404 no_such_member"
    train = dee.patch("/trains/local", `{"crew":["cy","CY","cal"]}`)
    expect train.json_at("crew") == `["cy","cal"]` and train.json_at("route") == `["barrow","cove"]`
    expect dee.patch("/trains/local", `{"route":["cove"]}`).json_at("route") == `["cove"]`
  })
}

test "a removed member leaves their crew, and a namesake doesn't join it" with scenarios {
  with_server(() => {
    Club { sue, dee, .. } = open_club()
    make_up_local(dee)
    expect outcome(sue.delete("/members/cal")) == "204"
    expect enroll(sue, "cal", "crew").get("/trains/local").json_at("crew") == "[]"
  })
}

test "a stretch isn't taken up under a train, or from its route" with scenarios {
  with_server(() => {
    Club { sue, dee, .. } = open_club()
    make_up_local(dee)
    for (siding, stretch) in [("yard", "ashby"), ("dock", "cove")] {
      expect outcome(sue.delete("/sidings/{siding}")) == "204"
      expect outcome(sue.delete("/stretches/{stretch}")) == "409 in_use"
    }
  })
}

test "a full layout takes no new train" {
  var state = State {}
  for i in 0..=200 { stretches.save(edit state, "s{i}", ["A"]) }
  for i in 0..200 { make_up(edit state, "t{i}", "s{i}", crew: [], run: "{i}") }
  expect make_up(edit state, "more", "s200", crew: [], run: "200") fails error.Error {
    status: 409,
    ..,
  }
}

test "a train isn't made up under a name that no request could end it by" with scenarios {
  with_server(() => {
    dee = open_club().dee
    for name in [`..\extra`, "extra;.", "\u{FFFD}"] {
      train = json.object().put("name", name).put("at", "ashby")
      expect dee.post("/trains", train.finish()).status() == 400
    }

    make_up_local(dee)
  })
}
