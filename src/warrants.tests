import tasks
import server/scenarios
import ./testing/club { move_to, outcome, warrant, with_server }
import ./testing/layouts { Club, make_up_local, open_club }

with scenarios

test "a train moves one stretch at a time, and only under a warrant" {
  with_server(() => {
    Club { dee, cal, .. } = open_club()
    make_up_local(dee)
    expect outcome(move_to(cal, "barrow")) == "409 no_warrant"
    expect outcome(warrant(dee, "local", ["cove"])) == "200"
    expect outcome(move_to(cal, "cove")) == "409 not_adjoining"
    expect outcome(warrant(dee, "local", ["barrow", "cove"])) == "200"
    expect move_to(cal, "barrow").body
      == `{"name":"local","at":"barrow","route":["cove"],"crew":["cal"],"warrants":["ashby","barrow","cove"],"cars":[]}`
    expect outcome(move_to(cal, "barrow")) == "409 already_there"
    expect move_to(cal, "ashby").json_at("route") == `["cove"]`
  })
}

test "a warrant is granted whole or not at all, and is freed once the train is clear" {
  with_server(() => {
    Club { dee, cal, .. } = open_club()
    make_up_local(dee)
    expect dee.post("/trains", `{"name":"extra","at":"cove"}`).status() == 201
    refusal = warrant(dee, "extra", ["barrow", "ashby"])
    expect outcome(refusal) == "409 stretch_held" and refusal.text_at("field") == "stretches[1]"
    expect dee.get("/trains/extra").json_at("warrants") == `["cove"]`

    expect outcome(warrant(dee, "local", ["barrow"])) == "200"
    expect outcome(cal.delete("/trains/local/warrants/ashby")) == "409 stretch_occupied"
    expect outcome(cal.delete("/trains/local/warrants/cove")) == "409 no_warrant"
    expect outcome(move_to(cal, "barrow")) == "200"
    expect outcome(warrant(dee, "extra", ["ashby"])) == "409 stretch_held"
    expect outcome(cal.delete("/trains/local/warrants/ashby")) == "204"
    expect outcome(warrant(dee, "extra", ["ashby"])) == "200"
  })
}

test "a crew grants no warrants, and acts only for its own train" {
  with_server(() => {
    Club { dee, cal, cy, .. } = open_club()
    make_up_local(dee)
    expect warrant(cal, "local", ["barrow"]).status() == 403
    expect outcome(warrant(dee, "local", ["barrow"])) == "200"
    expect outcome(move_to(cy, "barrow")) == "403 not_your_train"
    expect outcome(cy.delete("/trains/local/warrants/barrow")) == "403 not_your_train"
    expect outcome(move_to(dee, "barrow")) == "200"
  })
}

test "when two dispatchers grant one stretch at once, one train gets it" {
  with_server(() => {
    Club { sue, dee, .. } = open_club()
    make_up_local(dee)
    expect dee.post("/trains", `{"name":"extra","at":"cove"}`).status() == 201
    (local, extra) = simulate(
      only: [],
      () => tasks.all(
        () => outcome(warrant(dee, "local", ["barrow"])),
        () => outcome(warrant(sue, "extra", ["barrow"])),
      ),
    )

    expect [local, extra].sorted() == ["200", "409 stretch_held"]
    expect dee.get("/stretches").text_at("stretches.1.held_by")
      == if local == "200" { "local" } else { "extra" }
  })
}

test "when a warrant is withdrawn as its train enters, only one of those happens" {
  with_server(() => {
    Club { dee, cal, .. } = open_club()
    make_up_local(dee)
    expect outcome(warrant(dee, "local", ["barrow"])) == "200"
    outcomes = simulate(
      only: [],
      () => tasks.all(
        () => outcome(move_to(cal, "barrow")),
        () => outcome(dee.delete("/trains/local/warrants/barrow")),
      ),
    )

    expect outcomes is ("200", "409 stretch_occupied") | ("409 no_warrant", "204")
  })
}
