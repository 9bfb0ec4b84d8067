import tasks
import server/scenarios { Reply, TestClient, kill, start }
import ./club {
  Club, add_cars, correct_onto, enroll, lay_siding, make_up_at, move_to, open_docks, outcome,
  report, reroute, serve, signed_in, spot, summary, warrant, with_server,
}

with scenarios

// Lays this track, with the 50-foot K on west. Cal's local is made up at a, and holds all of it.
//
//     ----- a ---------- b -------- c ----
//     west yard 100   mill 100   farm 100
fn open_short_line(route: List<Text> = ["b"], coupled: List<Text> = []) -> Club {
  sue = signed_in("sue")
  for (stretch, siding) in [("a", "west"), ("b", "mill"), ("c", "farm")] {
    expect outcome(serve(sue, stretch, none)) == "200"
    lay_siding(sue, siding, stretch, if siding == "west" { "yard" } else { "industry" }, 100)
  }

  car = `{"name":"K","length":50,"place":{"siding":"west"},"waybill":["mill","farm","mill","farm"]}`
  expect outcome(sue.post("/cars", car)) == "201"
  (dee, cal) = (enroll(sue, "dee", "dispatcher"), enroll(sue, "cal", "crew"))
  crew: List<Text> = ["cal"]
  local = json.object().put("name", "local").put("at", "a").put("route", route).put("crew", crew)
  expect outcome(dee.post("/trains", local.put("cars", coupled).finish())) == "201"
  expect outcome(warrant(dee, "local", ["b", "c"])) == "200"
  Club { sue, dee, cal, cy: enroll(sue, "cy", "crew") }
}

fn undo(by: TestClient) -> Reply { by.post("/trains/local/undo", `{"reason":"a slip"}`) }

// K's siding or train, and its step, as in "west 1".
fn find_k(reader: TestClient) -> Text {
  car = json.decode<cars.CarView>(reader.get("/cars/K").body)
  match car.place {
    :siding(name) | :train(name) => "{name} {car.step}"
  }
}

fn everything(reader: TestClient) -> List<Text> {
  paths = ["stretches", "sidings", "cars", "trains", "history", "trains/local/switch-list"]
  paths.map(path => reader.get("/{path}").body)
}

fn expect_refused(dee: TestClient, refusal: Str = "409 nothing_to_undo") {
  before = everything(dee)
  expect outcome(undo(dee)) == refusal
  expect everything(dee) == before
}

test "a pickup is undone once, and the history keeps both" {
  with_server(() => {
    Club { dee, cal, .. } = open_short_line()
    report(cal, "+K")
    expect undo(dee).body == dee.get("/trains/local").body
    expect find_k(dee) == "west 1" and summary(dee) == "a: +K; b: K>mill"

    page = dee.get("/history")
    expect page.int_at("reports.size") == 2
    expect page.text_at("reports.0.correction") == "a slip"
      and page.text_at("reports.0.by") == "dee"
    expect page.text_at("reports.0.move.from.train") == "local"
    expect page.text_at("reports.0.move.to.siding") == "west"
    expect page.text_at("reports.1.move.to.train") == "local"
    expect_refused(dee)
  })
}

test "a spot is undone, and can be reported again" {
  (waybill, step, next_step) =
    each((`["mill","farm","mill","farm"]`, 1, 2), (`["farm","mill","farm","mill"]`, 4, 1))
  with_server(() => {
    Club { sue, dee, cal, .. } = open_short_line()
    expect outcome(sue.patch("/cars/K", "\{\"waybill\":{waybill},\"step\":{step}}")) == "200"
    report(cal, "+K b K>mill")
    expect find_k(dee) == "mill {next_step}"
    expect outcome(undo(dee)) == "200"
    expect find_k(dee) == "local {step}" and summary(dee) == "b: K>mill"
    expect spot(cal, "K", "mill").int_at("step") == next_step
  })
}

test "a move is undone, and its stops go back on the route" {
  (stops, list) = each(("b", "a:; b: K>mill"), ("b b c", "a:; b: K>mill; b:; c:"))
  route = stops.words().map(stop => Text(stop))
  with_server(() => {
    Club { dee, cal, .. } = open_short_line(route)
    report(cal, "+K b")
    train = json.decode<trains.TrainView>(undo(dee).body)
    expect train.at == "a" and train.cars == ["K"] and train.route == route
    expect train.warrants == ["a", "b", "c"] and summary(dee) == list
    expect dee.get("/history?train=local").json_at("reports.0.move")
      == `{"type":"train","train":"local","from":"b","to":"a"}`
    expect_refused(dee)
  })
}

test "a train whose route was done starts a new run after its move is undone" {
  with_server(() => {
    Club { dee, cal, .. } = open_short_line()
    report(cal, "+K b K>mill c")
    train = undo(dee)
    expect train.text_at("at") == "b" and train.json_at("route") == "[]"
    reroute(dee, ["c"])
    expect summary(dee) == "b: +K; c: K>farm"
  })
}

test "the cars that a train is made up with aren't reports" {
  with_server(() => expect_refused(open_short_line(coupled: ["K"]).dee))
}

test "a report can't be undone once the route has been set" {
  with_server(() => {
    Club { dee, cal, .. } = open_short_line()
    report(cal, "+K")
    reroute(dee, ["b"])
    expect_refused(dee)
  })
}

test "a report can't be undone once its car is in another place, or on another step" {
  (reports, siding, step) =
    each(("+K", "farm", 1), ("+K b K>mill", "farm", 2), ("+K b K>mill", "mill", 3))
  with_server(() => {
    Club { dee, cal, .. } = open_short_line()
    report(cal, reports)
    correct_onto(dee, "K", siding, step)
    expect_refused(dee)
    expect find_k(dee) == "{siding} {step}"
  })
}

test "a report can be undone after a refused one, and a restart" {
  with_server(() => {
    Club { dee, cal, .. } = open_short_line()
    report(cal, "+K")
    expect outcome(move_to(cal, "c")) == "409 not_adjoining"
    kill()
    start([])
    expect outcome(undo(dee)) == "200" and find_k(dee) == "west 1"
  })
}

test "an undo needs a dispatcher, a reason and a train" {
  with_server(() => {
    Club { dee, cal, .. } = open_short_line()
    report(cal, "+K")
    expect undo(cal).status() == 403
    expect dee.post("/trains/local/undo", `{"reason":" "}`).status() == 400
    expect outcome(dee.post("/trains/ghost/undo", `{"reason":"a slip"}`)) == "404 no_such_train"
    expect outcome(undo(dee)) == "200"
  })
}

fn correct_train(dee: TestClient, at: Str) {
  form = json.object().put("at", at).put("reason", "seen")
  expect outcome(dee.post("/trains/local/corrections", form.finish())) == "200"
}

test "a move can't be undone once the train is elsewhere, but a spot can" {
  with_server(() => {
    Club { dee, cal, .. } = open_short_line()
    report(cal, "+K b")
    correct_train(dee, "c")
    expect_refused(dee)

    report(cal, "K>farm")
    correct_train(dee, "b")
    expect undo(dee).text_at("at") == "b" and summary(dee) == "b: K>mill"
  })
}

test "a report can't be undone once its car is removed, or its train has ended" {
  with_server(() => {
    Club { sue, dee, cal, .. } = open_short_line()
    report(cal, "+K")
    expect outcome(sue.delete("/cars/K")) == "204"
    expect_refused(dee)

    report(cal, "b")
    expect outcome(dee.delete("/trains/local")) == "204"
    expect outcome(dee.post("/trains", `{"name":"local","at":"b"}`)) == "201"
    expect_refused(dee)
  })
}

test "a pickup isn't undone while its siding is full, or gone" {
  with_server(() => {
    Club { sue, dee, cal, .. } = open_short_line()
    report(cal, "+K")
    lay_siding(sue, "west", "a", "yard", 99)
    club.add_bound(sue, "L", "west", "mill")
    expect_refused(dee, "409 siding_full")
    for path in ["cars/L", "sidings/west"] { expect outcome(sue.delete("/{path}")) == "204" }
    expect_refused(dee, "404 no_such_siding")
    lay_siding(sue, "west", "a", "yard", 50)
    expect outcome(undo(dee)) == "200" and find_k(dee) == "west 1"
  })
}

test "a move isn't undone while the train lacks the warrant behind it" {
  with_server(() => {
    Club { dee, cal, .. } = open_short_line()
    report(cal, "b")
    expect outcome(cal.delete("/trains/local/warrants/a")) == "204"
    expect_refused(dee, "409 no_warrant")
    expect outcome(dee.post("/trains", `{"name":"extra","at":"a"}`)) == "201"
    expect_refused(dee, "409 no_warrant")
    expect outcome(dee.delete("/trains/extra")) == "204"
    expect outcome(warrant(dee, "local", ["a"])) == "200"
    expect undo(dee).text_at("at") == "a"
  })
}

test "stops that a correction took off go back on too, unless one has been removed" {
  with_server(() => {
    Club { sue, dee, cal, .. } = open_short_line(["b", "c"])
    report(cal, "+K b")
    for at in ["c", "b"] { correct_train(dee, at) }
    lay_siding(sue, "farm", "b", "industry", 100)
    expect outcome(cal.delete("/trains/local/warrants/c")) == "204"
    expect outcome(sue.delete("/stretches/c")) == "204"
    expect_refused(dee, "404 no_such_stretch")
    expect outcome(serve(sue, "c", none)) == "200"
    expect undo(dee).json_at("route") == `["b","c"]` and summary(dee) == "a:; b: K>mill; c:"
  })
}

test "a train's correction still continues its run, whether it came before or after the undone move" {
  comes_first = each(true, false)
  with_server(() => {
    Club { dee, cal, .. } = open_short_line()
    report(cal, "+K b K>mill")
    if comes_first { correct_train(dee, "b") }
    report(cal, "c")
    if not comes_first { correct_train(dee, "c") }
    expect outcome(undo(dee)) == "200"
    reroute(dee, ["c"])
    expect summary(dee) == "b:; c:"
  })
}

test "an undo keeps later changes to the car and the crew" {
  reports = each("+K", "+K b", "+K b K>mill")
  with_server(() => {
    Club { sue, dee, cal, .. } = open_short_line()
    report(cal, reports)
    changes = `{"length":60,"waybill":["farm","farm","farm","farm"]}`
    expect outcome(sue.patch("/cars/K", changes)) == "200"
    expect outcome(dee.patch("/trains/local", `{"crew":["cy"]}`)) == "200"
    expect undo(dee).json_at("crew") == `["cy"]`
    car = dee.get("/cars/K")
    expect car.int_at("length") == 60 and car.text_at("destination") == "farm"
  })
}

test "a list is still kept after an undo, unless the undone report was what kept it" {
  (reports, expected) = each(("+K", "a: +K +L; b: K>mill L>mill"), ("+K b", "a:; b: K>mill"))
  with_server(() => {
    Club { sue, dee, cal, .. } = open_short_line()
    report(cal, reports)
    club.add_bound(sue, "L", "west", "mill")
    expect outcome(undo(dee)) == "200" and summary(dee) == expected
  })
}

test "of two undos that are sent at once, just one is accepted" {
  set_time_limit(120s)
  with_server(() => {
    Club { sue, dee, cal, .. } = open_short_line()
    report(cal, "+K b")
    outcomes = simulate(only: [], () => tasks.map([sue, dee], by => outcome(undo(by))))
    expect outcomes.sorted() == ["200", "409 nothing_to_undo"]
    expect find_k(dee) == "local 1" and summary(dee) == "a:; b: K>mill"
  })
}

test "an undo that races a report takes back whichever was last" {
  set_time_limit(120s)
  with_server(() => {
    Club { dee, cal, .. } = open_short_line()
    report(cal, "+K b")
    (undone, spotted) = simulate(
      only: [],
      () => tasks.all(() => outcome(undo(dee)), () => outcome(spot(cal, "K", "mill"))),
    )

    expect undone == "200" and find_k(dee) == "local 1"
    expect (spotted, summary(dee)) is ("200", "b: K>mill") | ("409 out_of_reach", "a:; b: K>mill")
  })
}

// Both races with as little set-up as they need, so that many more orders are tried.
test "two undos that race a move never take back the same report" {
  with_server(() => {
    sue = signed_in("sue")
    for stretch in ["a", "b", "c"] { expect outcome(serve(sue, stretch, none)) == "200" }
    expect outcome(sue.post("/trains", `{"name":"local","at":"a"}`)) == "201"
    expect outcome(warrant(sue, "local", ["b", "c"])) == "200"
    report(sue, "b")
    outcomes = simulate(
      only: [],
      () => tasks.map_index(3, at => outcome(if at == 0 { move_to(sue, "c") } else { undo(sue) })),
    )

    expect outcomes[1..].sorted() == ["200", "409 nothing_to_undo"]
    end = sue.get("/trains/local").text_at("at")
    expect (outcomes[0], end) is ("200", "b") | ("409 not_adjoining", "a")
  })
}

test "an undo puts a car on its old step, even of a new waybill" {
  with_server(() => {
    sue = open_docks([("mill", "b", 50), ("shed", "c", 50)])
    add_cars(sue, [("K", 50, "dock", "mill")], then: "far")
    make_up_at(sue, "a", ["b", "c"])
    report(sue, "+K b K>mill")
    expect sue.patch("/cars/K", `{"waybill":["shed","dock","shed","dock"]}`).int_at("step") == 2
    expect outcome(undo(sue)) == "200" and find_k(sue) == "local 1"
    expect sue.get("/cars/K").text_at("destination") == "shed"
    expect summary(sue) == "b:; c: K>shed"
  })
}
