import tasks
import server/scenarios { Reply, TestClient, kill, start }
import ./switch_list
import ./testing/club {
  add_cars, correct_onto, correct_train, dispatch, lay_siding, move_to, outcome, report, reroute,
  signed_in, spot, summary, warrant, with_server,
}
import ./testing/drawn_junction {
  AnyCar, AnySiding, CarNo, Event, Run, StretchNo, happen, lay_out, start_run,
}
import ./testing/layouts { Club, lay_line, open_line, start_session }

with scenarios

fn undo(by: TestClient) -> Reply { by.post("/trains/local/undo", `{"reason":"a slip"}`) }

// The car's siding or train, and its step, as in "yard 1".
fn find(reader: TestClient, name: Str) -> Text {
  car = json.decode<cars.CarView>(reader.get("/cars/{name}").body)
  match car.place {
    :siding(place) | :train(place) => "{place} {car.step}"
  }
}

fn everything(reader: TestClient) -> List<Text> {
  paths = ["stretches", "sidings", "cars", "trains", "history", "trains/local/switch-list"]
  paths.map(path => reader.get("/{path}").body)
}

fn expect_refused(dee: TestClient, refusal: Str = "409 nothing_to_undo") {
  before = everything(dee)
  expect outcome(undo(dee)) == refusal
  expect everything(dee) == before
}

test "a pickup is undone once, and the history keeps both" {
  with_server(() => {
    Club { dee, cal, .. } = start_session(["barrow"])
    report(cal, "+box")
    expect undo(dee).body == dee.get("/trains/local").body
    expect find(dee, "box") == "yard 1" and summary(dee) == "ashby: +box; barrow: box>mill"

    page = dee.get("/history")
    expect page.int_at("reports.size") == 2
    expect page.text_at("reports.0.correction") == "a slip"
      and page.text_at("reports.0.by") == "dee"
    expect page.text_at("reports.0.move.from.train") == "local"
    expect page.text_at("reports.0.move.to.siding") == "yard"
    expect page.text_at("reports.1.move.to.train") == "local"
    expect_refused(dee)
  })
}

test "a spot is undone, and can be reported again" {
  (waybill, step, next_step) =
    each((`["mill","dock","mill","dock"]`, 1, 2), (`["dock","mill","dock","mill"]`, 4, 1))
  with_server(() => {
    Club { sue, dee, cal, .. } = start_session(["barrow"])
    expect outcome(sue.patch("/cars/box", "\{\"waybill\":{waybill},\"step\":{step}}")) == "200"
    report(cal, "+box barrow box>mill")
    expect find(dee, "box") == "mill {next_step}"
    expect outcome(undo(dee)) == "200"
    expect find(dee, "box") == "local {step}" and summary(dee) == "barrow: box>mill"
    expect spot(cal, "box", "mill").int_at("step") == next_step
  })
}

test "a move is undone, and its stops go back on the route" {
  (stops, list) = each(
    ("barrow", "ashby:; barrow: box>mill"),
    ("barrow barrow cove", "ashby:; barrow: box>mill; barrow:; cove:"),
  )
  route = stops.words().map(stop => Text(stop))
  with_server(() => {
    Club { dee, cal, .. } = start_session(route)
    report(cal, "+box barrow")
    train = json.decode<trains.TrainView>(undo(dee).body)
    expect train.at == "ashby" and train.cars == ["box"] and train.route == route
    expect train.warrants == ["ashby", "barrow", "cove"] and summary(dee) == list
    expect dee.get("/history?train=local").json_at("reports.0.move")
      == `{"type":"train","train":"local","from":"barrow","to":"ashby"}`
    expect_refused(dee)
  })
}

test "a train whose route was done starts a new run after its move is undone" {
  with_server(() => {
    Club { dee, cal, .. } = start_session(["barrow"])
    report(cal, "+box barrow box>mill cove")
    train = undo(dee)
    expect train.text_at("at") == "barrow" and train.json_at("route") == "[]"
    reroute(dee, ["cove"])
    expect summary(dee) == "barrow: +box; cove: box>dock"
  })
}

test "the cars that a train is made up with aren't reports" {
  with_server(() => expect_refused(start_session(["barrow"], coupled: ["box"]).dee))
}

test "a report can't be undone once the route has been set" {
  with_server(() => {
    Club { dee, cal, .. } = start_session(["barrow"])
    report(cal, "+box")
    reroute(dee, ["barrow"])
    expect_refused(dee)
  })
}

test "a report can't be undone once its car is in another place, or on another step" {
  (reports, siding, step) = each(
    ("+box", "dock", 1),
    ("+box barrow box>mill", "dock", 2),
    ("+box barrow box>mill", "mill", 3),
  )
  with_server(() => {
    Club { dee, cal, .. } = start_session(["barrow"])
    report(cal, reports)
    correct_onto(dee, "box", siding, step)
    expect_refused(dee)
    expect find(dee, "box") == "{siding} {step}"
  })
}

test "a report can be undone after a refused one, and a restart" {
  with_server(() => {
    Club { dee, cal, .. } = start_session(["barrow"])
    report(cal, "+box")
    expect outcome(move_to(cal, "cove")) == "409 not_adjoining"
    kill()
    start([])
    expect outcome(undo(dee)) == "200" and find(dee, "box") == "yard 1"
  })
}

test "an undo needs a dispatcher, a reason and a train" {
  with_server(() => {
    Club { dee, cal, .. } = start_session(["barrow"])
    report(cal, "+box")
    expect undo(cal).status() == 403
    expect dee.post("/trains/local/undo", `{"reason":" "}`).status() == 400
    expect outcome(dee.post("/trains/ghost/undo", `{"reason":"a slip"}`)) == "404 no_such_train"
    expect outcome(undo(dee)) == "200"
  })
}

test "a move can't be undone once the train is elsewhere, but a spot can" {
  with_server(() => {
    Club { dee, cal, .. } = start_session(["barrow"])
    report(cal, "+box barrow")
    correct_train(dee, "cove")
    expect_refused(dee)

    report(cal, "box>dock")
    correct_train(dee, "barrow")
    expect undo(dee).text_at("at") == "barrow" and summary(dee) == "barrow: box>mill"
  })
}

test "a report can't be undone once its car is removed, or its train has ended" {
  with_server(() => {
    Club { sue, dee, cal, .. } = start_session(["barrow"])
    report(cal, "+box")
    expect outcome(sue.delete("/cars/box")) == "204"
    expect_refused(dee)

    report(cal, "barrow")
    expect outcome(dee.delete("/trains/local")) == "204"
    expect outcome(dee.post("/trains", `{"name":"local","at":"barrow"}`)) == "201"
    expect_refused(dee)
  })
}

test "a pickup isn't undone while its siding is full, or gone" {
  with_server(() => {
    Club { sue, dee, cal, .. } = start_session(["barrow"])
    report(cal, "+box")
    lay_siding(sue, "yard", "ashby", "yard", 79)
    add_cars(sue, [("flat", 40, "yard", "mill")])
    expect_refused(dee, "409 siding_full")
    expect outcome(sue.patch("/cars/box", `{"waybill":["mill","dock","mill","dock"]}`)) == "200"
    for path in ["cars/flat", "sidings/yard"] { expect outcome(sue.delete("/{path}")) == "204" }
    expect_refused(dee, "404 no_such_siding")
    lay_siding(sue, "yard", "ashby", "yard", 40)
    expect outcome(undo(dee)) == "200" and find(dee, "box") == "yard 1"
  })
}

test "a move isn't undone while the train lacks the warrant behind it" {
  with_server(() => {
    Club { dee, cal, .. } = start_session(["barrow"])
    report(cal, "barrow")
    expect outcome(cal.delete("/trains/local/warrants/ashby")) == "204"
    expect_refused(dee, "409 no_warrant")
    expect outcome(dee.post("/trains", `{"name":"extra","at":"ashby"}`)) == "201"
    expect_refused(dee, "409 no_warrant")
    expect outcome(dee.delete("/trains/extra")) == "204"
    expect outcome(warrant(dee, "local", ["ashby"])) == "200"
    expect undo(dee).text_at("at") == "ashby"
  })
}

test "stops that a correction took off go back on too, unless one has been removed" {
  with_server(() => {
    Club { sue, dee, cal, .. } = start_session(["barrow", "cove"])
    report(cal, "+box barrow")
    for at in ["cove", "barrow"] { correct_train(dee, at) }
    lay_siding(sue, "dock", "barrow", "industry", 100)
    expect outcome(cal.delete("/trains/local/warrants/cove")) == "204"
    expect outcome(sue.delete("/stretches/cove")) == "204"
    expect_refused(dee, "404 no_such_stretch")
    expect outcome(sue.put("/stretches/cove", `{"ends":["C","D"]}`)) == "200"
    expect undo(dee).json_at("route") == `["barrow","cove"]`
      and summary(dee) == "ashby:; barrow: box>mill; cove:"
  })
}

test "a train's correction still continues its run, whether it came before or after the undone move" {
  comes_first = each(true, false)
  with_server(() => {
    Club { dee, cal, .. } = start_session(["barrow"])
    report(cal, "+box barrow box>mill")
    if comes_first { correct_train(dee, "barrow") }
    report(cal, "cove")
    if not comes_first { correct_train(dee, "cove") }
    expect outcome(undo(dee)) == "200"
    reroute(dee, ["cove"])
    expect summary(dee) == "barrow:; cove:"
  })
}

test "an undo keeps later changes to the car and the crew" {
  reports = each("+box", "+box barrow", "+box barrow box>mill")
  with_server(() => {
    Club { sue, dee, cal, .. } = start_session(["barrow"])
    report(cal, reports)
    changes = `{"length":60,"waybill":["dock","dock","dock","dock"]}`
    expect outcome(sue.patch("/cars/box", changes)) == "200"
    expect outcome(dee.patch("/trains/local", `{"crew":["cy"]}`)) == "200"
    expect undo(dee).json_at("crew") == `["cy"]`
    car = dee.get("/cars/box")
    expect car.int_at("length") == 60 and car.text_at("destination") == "dock"
  })
}

test "an undo puts a car on its old step, even of a new waybill" {
  with_server(() => {
    sue = open_line([("mill", "b", 50), ("shed", "c", 50)])
    add_cars(sue, [("K", 50, "dock", "mill")], then: "far")
    dispatch(sue, "a", ["b", "c"])
    report(sue, "+K b K>mill")
    expect sue.patch("/cars/K", `{"waybill":["shed","dock","shed","dock"]}`).int_at("step") == 2
    expect outcome(undo(sue)) == "200" and find(sue, "K") == "local 1"
    expect sue.get("/cars/K").text_at("destination") == "shed"
    expect summary(sue) == "b:; c: K>shed"
  })
}

test "a list is still kept after an undo, unless the undone report was what kept it" {
  (reports, expected) = each(
    ("+box", "ashby: +box +flat; barrow: box>mill flat>mill"),
    ("+box barrow", "ashby:; barrow: box>mill"),
  )
  with_server(() => {
    Club { sue, dee, cal, .. } = start_session(["barrow"])
    report(cal, reports)
    add_cars(sue, [("flat", 40, "yard", "mill")])
    expect outcome(undo(dee)) == "200" and summary(dee) == expected
  })
}

test "of two undos that are sent at once, just one is accepted" {
  set_time_limit(120s)
  with_server(() => {
    Club { sue, dee, cal, .. } = start_session(["barrow"])
    report(cal, "+box barrow")
    outcomes = simulate(only: [], () => tasks.map([sue, dee], by => outcome(undo(by))))
    expect outcomes.sorted() == ["200", "409 nothing_to_undo"]
    expect find(dee, "box") == "local 1" and summary(dee) == "ashby:; barrow: box>mill"
  })
}

test "an undo that races a report takes back whichever was last" {
  set_time_limit(120s)
  with_server(() => {
    Club { dee, cal, .. } = start_session(["barrow"])
    report(cal, "+box barrow")
    (undone, spotted) = simulate(
      only: [],
      () => tasks.all(() => outcome(undo(dee)), () => outcome(spot(cal, "box", "mill"))),
    )

    expect undone == "200" and find(dee, "box") == "local 1"
    expect (spotted, summary(dee)) is ("200", "barrow: box>mill")
      | ("409 out_of_reach", "ashby:; barrow: box>mill")
  })
}

// This joins the two races above, with as little set-up as it needs, so that many more orders are
// tried.
test "two undos that race a move never take back the same report" {
  with_server(() => {
    sue = signed_in("sue")
    lay_line(sue, ["a", "b", "c"])
    expect outcome(sue.post("/trains", `{"name":"local","at":"a"}`)) == "201"
    expect outcome(warrant(sue, "local", ["b", "c"])) == "200"
    report(sue, "b")
    outcomes = simulate(
      only: [],
      () => tasks.map_index(3, at => outcome(if at == 0 { move_to(sue, "c") } else { undo(sue) })),
    )

    expect outcomes[1..].sorted() == ["200", "409 nothing_to_undo"]
    end = sue.get("/trains/local").text_at("at")
    expect (outcomes[0], end) is ("200", "b") | ("409 not_adjoining", "a")
  })
}

fn expect_undone(before: State, train: Name, make: fn(edit State) -> Move fails error.Error) {
  var state = copy before
  _ = crew_report.make(edit state, train, none, make) catch _ { return }
  _ = take_back(edit state, train)
  expect state.cars.all().to_list() == before.cars.all().to_list()
  expect state.sidings.all().to_list() == before.sidings.all().to_list()
  expect state.train(train) == before.train(train)
  expect switch_list.for_train(state, train) == switch_list.for_train(before, train)
}

test "whatever came before, undoing a report gives back the cars, the train and its list" (
  any_sidings: [AnySiding; 7],
  any_cars: [AnyCar; 10],
  run: Run,
  steps: [(Event, CarNo, StretchNo); 12],
) {
  var state = lay_out(any_sidings, any_cars)
  train = start_run(edit state, run, "run")
  for (event, car, stretch) in steps {
    warrants.grant(edit state, train, ["{stretch}"])
    expect_undone(state, train, it => warrants.move_train(edit it, train, "{stretch}"))
    expect_undone(state, train, it => switching.pick_up(edit it, train, "{car}"))
    for siding in state.sidings_at(state.train(train).at) {
      expect_undone(state, train, it => switching.spot(edit it, train, "{car}", siding))
    }

    list = switch_list.for_train(state, train)
    _ = happen(edit state, train, event, list) catch _ { continue }
  }
}
