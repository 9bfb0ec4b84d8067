import server/scenarios { anonymous }
import ./testing/club { outcome, signed_in, with_server }
import ./testing/layouts { open_club }

test "the superintendent lays a stretch, and a stranger can't" with scenarios {
  with_server(() => {
    body = `{"ends":["A","B"]}`
    expect anonymous().put("/stretches/ashby", body).status() == 401
    sue = signed_in("sue")
    expect sue.put("/stretches/ashby", body).body
      == `{"name":"ashby","ends":["A","B"],"sidings":[]}`
    expect sue.put("/stretches/ashby", `{"ends":[]}`).status() == 400
    expect outcome(sue.post("/logout", "")) == "204"
    expect sue.put("/stretches/ashby", body).status() == 401
  })
}

test "a full layout takes no new stretch, but can still be changed" {
  var state = State {}
  for i in 0..1_000 { save(edit state, "s{i}", ["A"]) }
  expect save(edit state, "more", ["A"]) fails error.Error { status: 409, .. }
  save(edit state, "s0", ["B"])
}

test "a stretch can be taken up once it has no sidings" with scenarios {
  with_server(() => {
    sue = open_club().sue
    expect sue.get("/stretches").json_at("stretches.2.sidings") == `["dock"]`
    expect outcome(sue.delete("/stretches/cove")) == "409 in_use"
    expect outcome(sue.delete("/sidings/dock")) == "204"
    expect outcome(sue.delete("/stretches/cove")) == "204"
    expect outcome(sue.delete("/stretches/cove")) == "404 no_such_stretch"
  })
}

test "a stretch is served from one that exists, or from itself, until that's left out"
    with scenarios {
  with_server(() => {
    sue = open_club().sue
    expect outcome(sue.put("/stretches/dale", `{"ends":["D"],"served_from":"moon"}`))
      == "404 no_such_stretch"
    expect sue.get("/stretches").int_at("stretches.size") == 3
    expect sue.put("/stretches/dale", `{"ends":["D"],"served_from":"dale"}`).body
      == `{"name":"dale","ends":["D"],"served_from":"dale","sidings":[]}`
    expect outcome(sue.put("/stretches/dale", `{"ends":["D"],"served_from":"ashby"}`)) == "200"
    expect sue.get("/stretches").text_at("stretches.3.served_from") == "ashby"
    expect sue.put("/stretches/dale", `{"ends":["D"]}`).body
      == `{"name":"dale","ends":["D"],"sidings":[]}`
  })
}

test "a stretch can't be taken up while another is served from it" with scenarios {
  with_server(() => {
    sue = signed_in("sue")
    for name in ["ashby", "barrow"] {
      expect outcome(sue.put("/stretches/{name}", `{"ends":["A"],"served_from":"ashby"}`)) == "200"
    }

    expect outcome(sue.delete("/stretches/ashby")) == "409 in_use"
    expect outcome(sue.delete("/stretches/barrow")) == "204"
    expect outcome(sue.delete("/stretches/ashby")) == "204"
  })
}
