import server/scenarios { anonymous }
import ./club { signed_in, outcome, with_server }

test "the superintendent lays a stretch, and a stranger can't" with scenarios {
  with_server(() => {
    body = `{"ends":["A","B"]}`
    expect anonymous().put("/stretches/ashby", body).status() == 401
    sue = signed_in("sue")
    expect sue.put("/stretches/ashby", body).body == `{"name":"ashby","ends":["A","B"]}`
    expect sue.put("/stretches/ashby", `{"ends":[]}`).status() == 400
    expect outcome(sue.post("/logout", "")) == "204"
    expect sue.put("/stretches/ashby", body).status() == 401
  })
}

test "a full layout takes no new stretch, but can still be changed" {
  var state = State {}
  for i in 0..1_000 { save(edit state, "s{i}", ["A"]) }
  expect save(edit state, "more", ["A"]) fails error.Error { status: 409, .. }
  save(edit state, "s0", ["B"])
}
