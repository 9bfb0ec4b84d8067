// Tests of the whole server. Each feature's own scenes are beside its module.
import json
import tasks
import server/access_test { Customer }
import server/request_search
import server/scenarios { Reply, TestClient, anonymous, power_loss, start }
import ./testing/club { add_car, enroll, move_to, outcome, pick_up, signed_in, spot, with_server }
import ./testing/layouts { open_club, start_session }

test "the railroad and its sessions outlast a power cut" with scenarios {
  with_server(() => {
    cal = start_session().cal
    expect outcome(pick_up(cal, "box")) == "200" and outcome(move_to(cal, "barrow")) == "200"
    expect outcome(spot(cal, "box", "mill")) == "200"
    paths = ["stretches", "sidings", "cars", "trains", "history", "members"]
    before = paths.map(path => cal.get("/{path}").body)

    power_loss()
    start([])
    expect paths.map(path => cal.get("/{path}").body) == before
  })
}

// Every text of up to three characters, from a letter and those that a path treats specially.
fn odd_names() -> List<Text> {
  marks = "a./\\;%?# \u{FFFD}".char_list().map(mark => "{mark}")
  pairs = marks.flat_map(first => marks.map(mark => first + mark))
  marks + pairs + pairs.flat_map(pair => marks.map(mark => pair + mark))
}

// A stretch is added by its path, so it shows which names a path can hold.
test "a car or a train takes just the names that a stretch does, and can be removed by each"
    with scenarios {
  set_time_limit(120s)
  with_server(() => {
    sue = open_club().sue
    for name in odd_names() {
      segment = name.percent_encode()
      fits_path = sue.put("/stretches/{segment}", `{"ends":["Z"]}`).status() == 200
      train = sue.post("/trains", json.object().put("name", name).put("at", "ashby").finish())
      for (kind, added) in [("trains", train), ("cars", add_car(sue, name, 40, "yard"))] {
        expect added.status() == if fits_path { 201 } else { 400 }
        if fits_path { expect sue.delete("/{kind}/{segment}").status() == 204 }
      }
    }
  })
}

fn deliver_box(cal: TestClient) -> Reply {
  spot(cal.with_header("idempotency-key", "box-to-mill"), "box", "mill")
}

// This runs many times, with a crash, a power cut or a bad disk at each write and sync in turn.
test "whatever fails, a delivery is saved whole or not at all, and a retry doesn't repeat it"
    with scenarios {
  set_time_limit(120s)
  with_server(() => {
    cal = start_session().cal
    expect outcome(pick_up(cal, "box")) == "200" and outcome(move_to(cal, "barrow")) == "200"
    replies = simulate(() => tasks.map_index(2, _ => deliver_box(cal)))

    is_delivered = cal.get("/trains/local").json_at("cars") == "[]"
    if replies.any(reply => reply.end is :status(200)) { expect is_delivered }
    expect cal.get("/cars/box").int_at("step") == if is_delivered { 2 } else { 1 }
    expect cal.get("/sidings/mill").int_at("room") == if is_delivered { 60 } else { 100 }

    expect deliver_box(cal).int_at("step") == 2
    expect cal.get("/history?car=box").int_at("reports.size") == 2
  })
}

// Sends each write once, so that the next two tests have a working request to vary. They call this
// twice on one server, so each call lays its own line, with `name` in every name.
fn set_up_line(name: Str) -> Customer {
  sue = signed_in("sue")
  dee = enroll(sue, "{name}-dee", "dispatcher")
  same = `{"old_password":"@-cal password","password":"@-cal password"}`.replace("@", name)
  expect enroll(sue, "{name}-cal", "crew").put("/me/password", same).status() == 200
  cal = signed_in("{name}-cal")
  _ = enroll(sue, "{name}-spare", "crew")
  requests: List<(TestClient, Text, Text, Text)> = [
    (sue, "PUT", "/members/@-spare/role", `{"role":"dispatcher"}`),
    (sue, "PUT", "/members/@-spare/password", `{"password":"@-spare password"}`),
    (sue, "PUT", "/stretches/@-west", `{"ends":["@-A","@-B"]}`),
    (sue, "PUT", "/stretches/@-east", `{"ends":["@-B","@-C"],"served_from":"@-west"}`),
    (sue, "PUT", "/stretches/@-spur", `{"ends":["@-C"]}`),
    (sue, "PUT", "/sidings/@-yard", `{"stretch":"@-west","length":3,"kind":"yard"}`),
    (sue, "PUT", "/sidings/@-mill", `{"stretch":"@-east","length":2}`),
    (sue, "PUT", "/sidings/@-shed", `{"stretch":"@-east","length":1}`),
    (
      sue,
      "POST",
      "/cars",
      `{"name":"@-box","length":1,"place":{"siding":"@-yard"},"waybill":["@-mill","@-yard","@-mill","@-yard"]}`,
    ),
    (
      sue,
      "PATCH",
      "/cars/@-box",
      `{"length":2,"waybill":["@-mill","@-yard","@-mill","@-mill"],"step":1}`,
    ),
    (sue, "PUT", "/sidings/@-ramp", `{"stretch":"@-east","length":1}`),
    (sue, "DELETE", "/sidings/@-ramp", ""),
    (dee, "POST", "/trains", `{"name":"@-extra","at":"@-east"}`),
    (dee, "DELETE", "/trains/@-extra", ""),
    (dee, "POST", "/trains", `{"name":"@-local","at":"@-west","crew":["@-cal"]}`),
    (
      sue,
      "POST",
      "/cars",
      `{"name":"@-cab","length":1,"place":{"train":"@-local"},"waybill":["@-yard","@-mill","@-yard","@-mill"],"step":2}`,
    ),
    (dee, "PATCH", "/trains/@-local", `{"route":["@-east"]}`),
    (dee, "POST", "/trains/@-local/warrants", `{"stretches":["@-east","@-spur"]}`),
    (cal, "DELETE", "/trains/@-local/warrants/@-spur", ""),
    (cal, "POST", "/trains/@-local/pickups", `{"car":"@-box"}`),
    (cal, "POST", "/trains/@-local/moves", `{"to":"@-east"}`),
    (dee, "POST", "/trains/@-local/undo", `{"reason":"too soon"}`),
    (cal, "POST", "/trains/@-local/moves", `{"to":"@-east"}`),
    (cal, "POST", "/trains/@-local/spots", `{"car":"@-box","siding":"@-mill"}`),
    (
      dee,
      "POST",
      "/cars/@-box/corrections",
      `{"place":{"train":"@-local"},"step":1,"reason":"oops"}`,
    ),
    (dee, "POST", "/trains/@-local/corrections", `{"at":"@-west","reason":"oops"}`),
  ]
  for (client, method, path, body) in requests {
    expect client.call(method, path.replace("@", name), body.replace("@", name)).status() < 300
  }

  Customer {
    people: [sue, dee, cal],
    refused: [
      (
        dee,
        "POST PUT PATCH DELETE /* except /trains/* /cars/:car/corrections /me/* /login /logout",
      ),
      (
        cal,
        "POST PUT PATCH DELETE /* except /trains/:train/pickups /trains/:train/spots /trains/:train/moves /trains/:train/warrants/:stretch /me/* /login /logout",
      ),
    ],
  }
}

// The club shares one layout, so this tests the roles, and that a stranger is shown nothing.
test "each route refuses strangers and lower roles" with scenarios {
  set_time_limit(5m)
  access_test.run(with_server, set_up_line, [:shared("/*")])
}

// This sends thousands of generated requests, and fails if one breaks a rule in state.stet, causes
// a panic or gets a 500.
test "no sequence of requests breaks a rule" (seed: request_search.Seed) with scenarios {
  set_time_limit(5m)
  request_search.run(with_server, seed, set_up_line)
}
