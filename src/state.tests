// These break each rule in `State.rules` on purpose. The routes never do, so nothing else would
// notice if a rule were weakened or removed.
import ./railroad { CarMove, CrewMember, Place, TrainMove, Waybill }

const arrival: Report = Report {
  time: Moment.epoch(),
  by: "Cal",
  move: :train(TrainMove { train: "local", from: "barrow", to: "ashby" }),
}

// Cal's local stands on ashby, and holds barrow too. The extra stands on cove, and holds eden.
// The box is on the mill, the flat is in the local, and the tank is in the extra.
fn railroad_at_work() -> State {
  var state = State {}
  for name in ["ashby", "barrow", "cove", "dale", "eden"] {
    state.stretches.put(name, Stretch { ends: ["A"] })
  }

  state.sidings.put("mill", Siding { stretch: "ashby", kind: :industry, length: 100, occupied: 40 })
  state.sidings.put("dock", Siding { stretch: "barrow", kind: :industry, length: 100 })
  waybill: Waybill = ["mill", "dock", "mill", "dock"]
  state.cars.put("box", Car { length: 40, place: :siding("mill"), waybill })
  state.cars.put("flat", Car { length: 50, place: :train("local"), waybill })
  state.cars.put("tank", Car { length: 30, place: :train("extra"), waybill })
  cal = CrewMember { id: "cal", name: "Cal" }
  state.trains.put("local", Train { at: "ashby", route: [], crew: [cal], run: "1" })
  state.trains.put("extra", Train { at: "cove", route: [], crew: [], run: "1" })
  for (stretch, train) in [
    ("ashby", "local"),
    ("barrow", "local"),
    ("cove", "extra"),
    ("eden", "extra"),
  ] {
    state.warrants.put(stretch, train)
  }

  state.history.put("1", arrival)
  state
}

// Returns the name of the rule that this edit breaks, or "" if Cal may make it in that role.
fn broken_rule(role: access.Role, make_edit: fn(edit State)) -> Text {
  broken_rule_from(railroad_at_work(), role, make_edit)
}

fn broken_rule_from(before: State, role: access.Role, make_edit: fn(edit State)) -> Text {
  var after = copy before, tx = saved_state.fake_tx("cal", Moment.epoch(), role.rank)
  make_edit(edit after)
  saved_state.run_rules(before, after, edit tx)
  tx.broken_rule.map(failure => failure.text()) else ""
}

test "only the superintendent changes the layout" {
  rule = "only the superintendent changes the layout"
  expect broken_rule(:superintendent, state => state.stretches.remove("dale")) == ""
  expect broken_rule(:dispatcher, state => state.stretches.remove("dale")) == rule
  expect broken_rule(:dispatcher, state => _ = state.sidings.update("mill", it => it.length = 200))
    == rule
  expect broken_rule(:dispatcher, state => state.cars.remove("tank")) == rule
}

test "only a dispatcher makes up trains and grants warrants" {
  rule = "only a dispatcher makes up trains and grants warrants"
  expect broken_rule(:dispatcher, state => state.warrants.put("dale", "local")) == ""
  expect broken_rule(:crew, state => state.warrants.put("dale", "local")) == rule
  expect broken_rule(:crew, state => _ = state.trains.update("local", it => it.crew = [])) == rule
}

test "a crew changes its route only by reaching the next stop" {
  rule = "only a dispatcher makes up trains and grants warrants"
  var before = railroad_at_work()
  add_stop_at(edit before, "dale")
  cases: List<(Text, railroad.Route, Text, Text)> = [
    ("barrow", ["dale"], "1", ""),
    ("barrow", [], "1", rule),
    ("barrow", ["dale"], "2", rule),
    ("ashby", ["dale"], "1", rule),
    ("ashby", ["barrow", "dale", "eden"], "1", rule),
  ]
  for (at, route, run, expected) in cases {
    train = Train { ..before.train("local"), at, route, run }
    expect broken_rule_from(before, :crew, state => state.trains.put("local", train)) == expected
    expect broken_rule_from(before, :dispatcher, state => state.trains.put("local", train)) == ""
  }
}

test "a crew ends a correction's hold on its run only by moving" {
  rule = "only a dispatcher makes up trains and grants warrants"
  var before = railroad_at_work()
  _ = before.trains.update("local", train => train.is_corrected = true)
  for (at, is_corrected, expected) in [
    ("barrow", false, ""),
    ("barrow", true, rule),
    ("ashby", false, rule),
  ] {
    train = Train { ..before.train("local"), at, is_corrected }
    expect broken_rule_from(before, :crew, state => state.trains.put("local", train)) == expected
  }
}

test "a warrant isn't given to a second train" {
  expect broken_rule(:dispatcher, state => state.warrants.put("barrow", "extra"))
    == "a warrant isn't given to a second train"
}

test "a train holds the stretch that it stands on" {
  rule = "a train holds the stretch that it stands on"
  expect broken_rule(:dispatcher, state => state.warrants.remove("barrow")) == ""
  expect broken_rule(:dispatcher, state => state.warrants.remove("ashby")) == rule
  second = Train { at: each("ashby", "dale"), route: [], crew: [], run: "1" }
  expect broken_rule(:dispatcher, state => state.trains.put("second", second)) == rule
}

fn place_train(edit state: State, name: Str, stretch: Str) {
  _ = state.trains.update(name, train => train.at = stretch)
}

test "no train moves without a warrant" {
  expect broken_rule(:crew, state => place_train(edit state, "local", "barrow")) == ""
  expect broken_rule(:dispatcher, state => {
    state.warrants.put("dale", "local")
    place_train(edit state, "local", "dale")
  }) == "no train moves without a warrant"
}

test "a crew acts only for its own train" {
  rule = "a crew acts only for its own train"
  expect broken_rule(:crew, state => place_train(edit state, "extra", "eden")) == rule
  expect broken_rule(:crew, state => state.warrants.remove("eden")) == rule
  kept = KeptList { list: railroad.SwitchList { stops: [] }, report: arrival.move }
  expect broken_rule(:crew, state => state.kept_lists.put("local", kept)) == ""
  expect broken_rule(:crew, state => state.kept_lists.put("extra", kept)) == rule
  last = LastReport { change: :car(box_to_step_3, none), earlier_list: kept }
  expect broken_rule(:crew, state => state.last_reports.put("local", last)) == ""
  expect broken_rule(:crew, state => state.last_reports.put("extra", last)) == rule
  expect broken_rule(:crew, state => place_car(edit state, "tank", :train("local"))) == rule
}

fn place_car(edit state: State, name: Str, place: Place) {
  _ = state.cars.update(name, car => car.place = place)
}

const tank_to_local: Move = :car(CarMove {
  car: "tank",
  from: :train("extra"),
  to: :train("local"),
  from_step: 1,
  to_step: 1,
})

test "every car is somewhere" {
  rule = "every car is somewhere"
  expect broken_rule(:dispatcher, state => {
    place_car(edit state, "tank", :train("local"))
    record(edit state, tank_to_local, "seen")
  }) == ""

  nowhere = each(Place.train("ghost"), Place.siding("moon"))
  expect broken_rule(:dispatcher, state => place_car(edit state, "tank", nowhere)) == rule
  expect broken_rule(:superintendent, state => state.trains.remove("extra")) == rule
  expect broken_rule(:superintendent, state => state.sidings.remove("mill")) == rule
}

test "a siding counts its cars' length" {
  rule = "a siding counts its cars' length"
  expect broken_rule(:dispatcher, state => place_car(edit state, "tank", :siding("mill"))) == rule
  expect broken_rule(:dispatcher, state => _ = state.sidings.update("mill", it => it.occupied = 0))
    == rule
}

fn deliver_flat(edit state: State, step: railroad.Step) {
  _ = state.cars.update("flat", car => car = Car { ..car, place: :siding("mill"), step })
  _ = state.sidings.update("mill", mill => mill.occupied += 50)
}

const by_delivery_alone = "a report moves a waybill on by delivering its car, and in no other way"

test "whoever reports a delivery, it moves the waybill on one step" {
  role = each(access.Role.all)
  expect broken_rule(role, state => deliver_flat(edit state, 2)) == ""
  wrong_step = each(1, 3)
  expect broken_rule(role, state => deliver_flat(edit state, wrong_step)) == by_delivery_alone
}

fn set_step(edit state: State, name: Str, step: railroad.Step) {
  _ = state.cars.update(name, car => car.step = step)
}

fn pick_up_box(edit state: State) { take_box_into(edit state, "local") }
fn move_local(edit state: State) { place_train(edit state, "local", "barrow") }
fn release_barrow(edit state: State) { state.warrants.remove("barrow") }

test "whoever sends any other report, it leaves the waybill where it was" {
  role = each(access.Role.dispatcher, access.Role.superintendent)
  report = each(pick_up_box, move_local, release_barrow)
  expect broken_rule(role, state => report(edit state)) == ""
  expect broken_rule(role, state => {
    report(edit state)
    set_step(edit state, "box", 2)
  }) == by_delivery_alone
}

fn lose_tank(edit state: State) { state.cars.remove("tank") }
fn shorten_tank(edit state: State) { _ = state.cars.update("tank", car => car.length = 1) }

fn reroute_tank(edit state: State) {
  _ = state.cars.update("tank", car => car.waybill[0] = "dock")
}

test "not even the superintendent's report loses a car, or changes its length or its waybill" {
  report = each(move_local, release_barrow, record_arrival)
  slip = each(lose_tank, shorten_tank, reroute_tank)
  expect broken_rule(:superintendent, state => slip(edit state)) == ""
  expect broken_rule(:superintendent, state => {
    report(edit state)
    slip(edit state)
  }) == "running trains doesn't add, remove or alter a car"
}

fn record_arrival(edit state: State) { record(edit state, arrival.move, none) }

test "a train's cars don't end with it" {
  expect broken_rule(:superintendent, state => {
    lose_tank(edit state)
    end_extra(edit state, ["cove", "eden"])
  }) == "running trains doesn't add, remove or alter a car"
}

test "only the superintendent sets a waybill's step by hand" {
  expect broken_rule(:superintendent, state => set_step(edit state, "box", 3)) == ""
  expect broken_rule(:dispatcher, state => set_step(edit state, "box", 3))
    == "only the superintendent sets a waybill's step by hand"
}

const box_to_step_3: CarMove = CarMove {
  car: "box",
  from: :siding("mill"),
  to: :siding("mill"),
  from_step: 1,
  to_step: 3,
}

fn record(edit state: State, move: Move, correction: railroad.Reason?) {
  state.history.put("2", Report { ..arrival, move, correction })
}

test "a correction excuses just the step that it records" {
  role = each(access.Role.dispatcher, access.Role.superintendent)
  cases: List<(CarMove, railroad.Reason?, Text)> = [
    (box_to_step_3, "seen", ""),
    (box_to_step_3, none, by_delivery_alone),
    (CarMove { ..box_to_step_3, car: "flat" }, "seen", by_delivery_alone),
    (CarMove { ..box_to_step_3, to: :siding("dock") }, "seen", by_delivery_alone),
    (CarMove { ..box_to_step_3, to_step: 2 }, "seen", by_delivery_alone),
  ]
  for (move, correction, rule) in cases {
    expect broken_rule(role, state => {
      set_step(edit state, "box", 3)
      record(edit state, :car(move), correction)
    }) == rule
  }
}

test "only a dispatcher makes corrections" {
  expect broken_rule(:dispatcher, state => record(edit state, arrival.move, "seen")) == ""
  expect broken_rule(:crew, state => record(edit state, arrival.move, "seen"))
    == "only a dispatcher makes corrections"
}

fn put_on_siding(edit state: State, car: Str, siding: railroad.Name, length: Int) {
  place_car(edit state, car, :siding(siding))
  _ = state.sidings.update(siding, it => it.occupied += length)
}

fn take_box_into(edit state: State, train: railroad.Name) {
  place_car(edit state, "box", :train(train))
  _ = state.sidings.update("mill", mill => mill.occupied = 0)
}

test "a car is picked up and spotted only within its train's reach" {
  rule = "a car is picked up and spotted only within its train's reach"
  role = each(access.Role.dispatcher, access.Role.superintendent)
  expect broken_rule(role, state => take_box_into(edit state, "local")) == ""
  expect broken_rule(role, state => take_box_into(edit state, "extra")) == rule
  expect broken_rule(role, state => put_on_siding(edit state, "flat", "dock", 50)) == rule
  expect broken_rule(role, state => place_car(edit state, "tank", :train("local"))) == rule
  expect broken_rule(role, state => {
    take_box_into(edit state, "local")
    put_on_siding(edit state, "box", "dock", 40)
  }) == rule
}

test "a train doesn't skip a stretch, except by a correction that says so" {
  rule = "a train doesn't skip a stretch"
  var before = railroad_at_work()
  before.stretches.put("barrow", Stretch { ends: ["Y", "Z"] })
  jump = TrainMove { train: "local", from: "ashby", to: "barrow" }
  cases: List<(TrainMove, railroad.Reason?, Text)> = [
    (jump, "seen", ""),
    (jump, none, rule),
    (TrainMove { ..jump, train: "extra" }, "seen", rule),
    (TrainMove { ..jump, to: "dale" }, "seen", rule),
  ]
  for (move, correction, expected) in cases {
    expect broken_rule_from(before, :superintendent, state => {
      move_local(edit state)
      record(edit state, :train(move), correction)
    }) == expected
  }
}

test "a waybill names sidings that exist" {
  rule = "a waybill names sidings that exist"
  step = each(0..4)
  expect broken_rule(:superintendent, state => reroute_box(edit state, step, "dock")) == ""
  expect broken_rule(:superintendent, state => reroute_box(edit state, step, "moon")) == rule
  expect broken_rule(:superintendent, state => state.sidings.remove("dock")) == rule
}

fn reroute_box(edit state: State, step: Size, siding: railroad.Name) {
  _ = state.cars.update("box", car => car.waybill[step] = siding)
}

test "a siding, a route and a warrant name stretches that exist" {
  rule = "a siding, a route and a warrant name stretches that exist"
  use_stretch = each(add_siding_at, add_stop_at, add_warrant_for)
  expect broken_rule(:superintendent, state => use_stretch(edit state, "dale")) == ""
  expect broken_rule(:superintendent, state => use_stretch(edit state, "moon")) == rule
}

test "a stretch isn't removed while something names it" {
  rule = "a siding, a route and a warrant name stretches that exist"
  var before = railroad_at_work()
  use_stretch = each(add_siding_at, add_stop_at, add_warrant_for)
  use_stretch(edit before, "dale")
  expect broken_rule_from(before, :superintendent, state => state.stretches.remove("dale")) == rule
}

fn add_siding_at(edit state: State, stretch: railroad.Name) {
  state.sidings.put("shed", Siding { stretch, kind: :industry, length: 10 })
}

fn add_stop_at(edit state: State, stretch: railroad.Name) {
  _ = state.trains.update("local", train => train.route = ["barrow", stretch])
}

fn add_warrant_for(edit state: State, stretch: railroad.Name) {
  state.warrants.put(stretch, "local")
}

test "a warrant belongs to a train that exists" {
  rule = "a warrant belongs to a train that exists"
  expect broken_rule(:dispatcher, state => state.warrants.put("dale", "ghost")) == rule
  var before = railroad_at_work()
  lose_tank(edit before)
  expect broken_rule_from(before, :superintendent, state => end_extra(edit state, ["cove", "eden"]))
    == ""
  expect broken_rule_from(before, :superintendent, state => end_extra(edit state, ["cove"])) == rule
}

fn end_extra(edit state: State, freed: [Text]) {
  state.trains.remove("extra")
  for stretch in freed { state.warrants.remove(stretch) }
}

test "the history is never rewritten" {
  rule = "the history is never rewritten"
  expect broken_rule(:crew, state => state.history.put("2", arrival)) == ""
  expect broken_rule(:superintendent, state => state.history.remove("1")) == rule
  expect broken_rule(:superintendent, state => _ = state.history.update("1", it => it.by = "Cy"))
    == rule
}

fn serve(edit state: State, name: Str, from: Str) {
  _ = state.stretches.update(name, stretch => stretch.served_from = from)
}

test "a stretch is served from one that exists" {
  rule = "a stretch is served from one that exists"
  expect broken_rule(:superintendent, state => serve(edit state, "ashby", "dale")) == ""
  expect broken_rule(:superintendent, state => serve(edit state, "ashby", "moon")) == rule
  expect broken_rule(:dispatcher, state => serve(edit state, "ashby", "dale"))
    == "only the superintendent changes the layout"

  for (served, expected) in [("ashby", rule), ("dale", "")] {
    var before = railroad_at_work()
    serve(edit before, served, "dale")
    expect broken_rule_from(before, :superintendent, state => state.stretches.remove("dale"))
      == expected
  }
}
