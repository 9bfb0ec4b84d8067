import server/scenarios { Reply, TestClient, kill, start }
import ./club {
  Club, correct_onto, enroll, lay_siding, move_to, outcome, report, reroute, serve, signed_in, spot,
  summary, warrant, with_server,
}

with scenarios

// Lays this track, with the 50-foot K on west. Cal's local is made up at a, and holds all of it.
//
//     ----- a ---------- b -------- c ----
//     west yard 100   mill 100   farm 100
fn open_short_line(route: List<Text> = ["b"], coupled: List<Text> = []) -> Club {
  sue = signed_in("sue")
  for (stretch, siding) in [("a", "west"), ("b", "mill"), ("c", "farm")] {
    expect outcome(serve(sue, stretch, none)) == "200"
    lay_siding(sue, siding, stretch, if siding == "west" { "yard" } else { "industry" }, 100)
  }

  car = `{"name":"K","length":50,"place":{"siding":"west"},"waybill":["mill","farm","mill","farm"]}`
  expect outcome(sue.post("/cars", car)) == "201"
  (dee, cal) = (enroll(sue, "dee", "dispatcher"), enroll(sue, "cal", "crew"))
  crew: List<Text> = ["cal"]
  local = json.object().put("name", "local").put("at", "a").put("route", route).put("crew", crew)
  expect outcome(dee.post("/trains", local.put("cars", coupled).finish())) == "201"
  expect outcome(warrant(dee, "local", ["b", "c"])) == "200"
  Club { sue, dee, cal, cy: enroll(sue, "cy", "crew") }
}

fn undo(by: TestClient) -> Reply { by.post("/trains/local/undo", `{"reason":"a slip"}`) }

// K's siding or train, and its step, as in "west 1".
fn find_k(reader: TestClient) -> Text {
  car = json.decode<cars.CarView>(reader.get("/cars/K").body)
  match car.place {
    :siding(name) | :train(name) => "{name} {car.step}"
  }
}

fn everything(reader: TestClient) -> List<Text> {
  paths = ["stretches", "sidings", "cars", "trains", "history", "trains/local/switch-list"]
  paths.map(path => reader.get("/{path}").body)
}

fn expect_refused(dee: TestClient, refusal: Str = "409 nothing_to_undo") {
  before = everything(dee)
  expect outcome(undo(dee)) == refusal
  expect everything(dee) == before
}

test "a pickup is undone once, and the history keeps both" {
  with_server(() => {
    Club { dee, cal, .. } = open_short_line()
    report(cal, "+K")
    expect undo(dee).body == dee.get("/trains/local").body
    expect find_k(dee) == "west 1" and summary(dee) == "a: +K; b: K>mill"

    page = dee.get("/history")
    expect page.int_at("reports.size") == 2
    expect page.text_at("reports.0.correction") == "a slip"
      and page.text_at("reports.0.by") == "dee"
    expect page.text_at("reports.0.move.from.train") == "local"
    expect page.text_at("reports.0.move.to.siding") == "west"
    expect page.text_at("reports.1.move.to.train") == "local"
    expect_refused(dee)
  })
}

test "a spot is undone, and can be reported again" {
  (waybill, step, next_step) =
    each((`["mill","farm","mill","farm"]`, 1, 2), (`["farm","mill","farm","mill"]`, 4, 1))
  with_server(() => {
    Club { sue, dee, cal, .. } = open_short_line()
    expect outcome(sue.patch("/cars/K", "\{\"waybill\":{waybill},\"step\":{step}}")) == "200"
    report(cal, "+K b K>mill")
    expect find_k(dee) == "mill {next_step}"
    expect outcome(undo(dee)) == "200"
    expect find_k(dee) == "local {step}" and summary(dee) == "b: K>mill"
    expect spot(cal, "K", "mill").int_at("step") == next_step
  })
}

test "a move is undone, and its stops go back on the route" {
  (stops, list) = each(("b", "a:; b: K>mill"), ("b b c", "a:; b: K>mill; b:; c:"))
  route = stops.words().map(stop => Text(stop))
  with_server(() => {
    Club { dee, cal, .. } = open_short_line(route)
    report(cal, "+K b")
    train = json.decode<trains.TrainView>(undo(dee).body)
    expect train.at == "a" and train.cars == ["K"] and train.route == route
    expect train.warrants == ["a", "b", "c"] and summary(dee) == list
    expect dee.get("/history?train=local").json_at("reports.0.move")
      == `{"type":"train","train":"local","from":"b","to":"a"}`
    expect_refused(dee)
  })
}

test "a train whose route was done starts a new run after its move is undone" {
  with_server(() => {
    Club { dee, cal, .. } = open_short_line()
    report(cal, "+K b K>mill c")
    train = undo(dee)
    expect train.text_at("at") == "b" and train.json_at("route") == "[]"
    reroute(dee, ["c"])
    expect summary(dee) == "b: +K; c: K>farm"
  })
}

test "the cars that a train is made up with aren't reports" {
  with_server(() => expect_refused(open_short_line(coupled: ["K"]).dee))
}

test "a report can't be undone once the route has been set" {
  with_server(() => {
    Club { dee, cal, .. } = open_short_line()
    report(cal, "+K")
    reroute(dee, ["b"])
    expect_refused(dee)
  })
}

test "a report can't be undone once its car is in another place, or on another step" {
  (reports, siding, step) =
    each(("+K", "farm", 1), ("+K b K>mill", "farm", 2), ("+K b K>mill", "mill", 3))
  with_server(() => {
    Club { dee, cal, .. } = open_short_line()
    report(cal, reports)
    correct_onto(dee, "K", siding, step)
    expect_refused(dee)
    expect find_k(dee) == "{siding} {step}"
  })
}

test "a report can be undone after a refused one, and a restart" {
  with_server(() => {
    Club { dee, cal, .. } = open_short_line()
    report(cal, "+K")
    expect outcome(move_to(cal, "c")) == "409 not_adjoining"
    kill()
    start([])
    expect outcome(undo(dee)) == "200" and find_k(dee) == "west 1"
  })
}

test "an undo needs a dispatcher, a reason and a train" {
  with_server(() => {
    Club { dee, cal, .. } = open_short_line()
    report(cal, "+K")
    expect undo(cal).status() == 403
    expect dee.post("/trains/local/undo", `{"reason":" "}`).status() == 400
    expect outcome(dee.post("/trains/ghost/undo", `{"reason":"a slip"}`)) == "404 no_such_train"
    expect outcome(undo(dee)) == "200"
  })
}
