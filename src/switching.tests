import tasks
import server/scenarios
import ./testing/club { add_car, move_to, outcome, signed_in, with_server }
import ./testing/layouts { Club, start_session }

with scenarios

test "a waybill moves on at each delivery, and starts again after the fourth" {
  with_server(() => {
    cal = start_session().cal
    expect outcome(club.pick_up(cal, "box")) == "200"
    round = [
      ("barrow", "mill", 2),
      ("cove", "dock", 3),
      ("barrow", "mill", 4),
      ("ashby", "yard", 1),
    ]
    for (stretch, siding, next_step) in round {
      expect outcome(move_to(cal, stretch)) == "200"
      expect club.spot(cal, "box", siding).int_at("step") == next_step
      expect club.pick_up(cal, "box").int_at("step") == next_step
    }
  })
}

test "a car that's left anywhere else stays on its step" {
  with_server(() => {
    cal = start_session().cal
    expect outcome(club.pick_up(cal, "box")) == "200"
    car = club.spot(cal, "box", "yard")
    expect car.text_at("place.siding") == "yard" and car.int_at("step") == 1
  })
}

test "a spot that doesn't fit is refused, and the car stays in its train and on its step" {
  with_server(() => {
    Club { sue, cal, .. } = start_session()
    expect add_car(sue, "flat", 61, "mill").status() == 201
    expect outcome(club.pick_up(cal, "box")) == "200"
    expect outcome(move_to(cal, "barrow")) == "200"
    refusal = club.spot(cal, "box", "mill")
    expect outcome(refusal) == "409 siding_full"
    expect refusal.text_at("message") == "The car needs 40, and the siding has room for 39."
    car = cal.get("/cars/box")
    expect car.text_at("place.train") == "local" and car.int_at("step") == 1

    expect outcome(sue.patch("/cars/flat", `{"length":60}`)) == "200"
    expect club.spot(cal, "box", "mill").int_at("step") == 2
    expect cal.get("/sidings/mill").int_at("room") == 0
  })
}

test "a crew handles only cars that its own train can reach" {
  with_server(() => {
    Club { sue, cal, cy, .. } = start_session()
    expect add_car(sue, "flat", 50, "mill").status() == 201
    expect outcome(club.pick_up(cal, "flat")) == "409 out_of_reach"
    expect outcome(club.pick_up(cal, "ghost")) == "404 no_such_car"
    expect outcome(club.spot(cal, "box", "yard")) == "409 not_in_train"
    expect outcome(club.pick_up(cy, "box")) == "403 not_your_train"
    expect outcome(club.pick_up(cal, "box")) == "200"
    expect outcome(club.pick_up(cal, "box")) == "409 in_a_train"
    expect outcome(club.spot(cy, "box", "yard")) == "403 not_your_train"
    expect outcome(club.spot(cal, "box", "mill")) == "409 out_of_reach"
  })
}

test "the dispatcher can make up a train with cars from its stretch, or not at all" {
  with_server(() => {
    Club { sue, dee, .. } = start_session()
    expect add_car(sue, "flat", 50, "mill").status() == 201
    expect outcome(dee.delete("/trains/local")) == "204"
    expect outcome(dee.post("/trains", `{"name":"extra","at":"ashby","cars":["box","flat"]}`))
      == "409 out_of_reach"
    expect dee.get("/trains").int_at("trains.size") == 0
    expect dee.post("/trains", `{"name":"extra","at":"ashby","cars":["box"]}`).json_at("cars")
      == `["box"]`
    expect dee.get("/history").int_at("reports.size") == 1
  })
}

test "when two cars are spotted at once in room for one, only one is delivered" {
  with_server(() => {
    Club { sue, dee, cal, .. } = start_session()
    expect add_car(sue, "flat", 70, "yard").status() == 201
    for car in ["box", "flat"] { expect outcome(club.pick_up(cal, car)) == "200" }
    expect outcome(move_to(cal, "barrow")) == "200"
    outcomes = simulate(
      only: [],
      () => tasks.all(
        () => outcome(club.spot(cal, "box", "mill")),
        () => outcome(club.spot(dee, "flat", "mill")),
      ),
    )

    expect outcomes is ("200", "409 siding_full") | ("409 siding_full", "200")
    expect ["box", "flat"].count(car => cal.get("/cars/{car}").int_at("step") == 2) == 1
  })
}

// The same race with as little set-up as it needs, so that many more orders are tried.
test "two spots that race for the last room never both get it" {
  with_server(() => {
    sue = signed_in("sue")
    expect outcome(sue.put("/stretches/barrow", `{"ends":["B"]}`)) == "200"
    expect outcome(sue.put("/sidings/mill", `{"stretch":"barrow","length":40}`)) == "200"
    expect outcome(sue.post("/trains", `{"name":"local","at":"barrow"}`)) == "201"
    car =
      `{"name":"@","length":40,"place":{"train":"local"},"waybill":["mill","mill","mill","mill"]}`
    for name in ["0", "1"] {
      expect outcome(sue.post("/cars", car.replace("@", name))) == "201"
    }

    outcomes =
      simulate(only: [], () => tasks.map_index(2, at => outcome(club.spot(sue, "{at}", "mill"))))
    expect outcomes.sorted() == ["200", "409 siding_full"]
    expect sue.get("/sidings/mill").int_at("cars.size") == 1
  })
}
