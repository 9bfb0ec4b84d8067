import server/scenarios
import ./sidings
import ./stretches
import ./testing/club { add_car, outcome, with_server }
import ./testing/layouts { Club, make_up_local, open_club }

test "a car takes room on its siding until it's removed" with scenarios {
  with_server(() => {
    Club { sue, dee, cal, .. } = open_club()
    expect add_car(dee, "box", 40, "mill").status() == 403
    expect add_car(sue, "box", 40, "mill").body
      == `{"name":"box","length":40,"place":{"siding":"mill"},"waybill":["mill","dock","mill","yard"],"step":1,"destination":"mill"}`
    expect outcome(add_car(sue, "box", 40, "yard")) == "409 taken"
    expect outcome(add_car(sue, "flat", 61, "mill")) == "409 siding_full"
    expect outcome(add_car(sue, "flat", 60, "mill")) == "201"
    expect cal.get("/sidings/mill").json_at("cars") == `["box","flat"]`
    expect outcome(sue.delete("/cars/box")) == "204"
    expect cal.get("/sidings/mill").int_at("room") == 40
    expect cal.get("/cars").int_at("cars.size") == 1
  })
}

test "a longer car or a shorter siding can't overfill it" with scenarios {
  with_server(() => {
    sue = open_club().sue
    expect add_car(sue, "box", 40, "dock").status() == 201
    expect outcome(sue.patch("/cars/box", `{"length":51}`)) == "409 siding_full"
    expect outcome(sue.patch("/cars/box", `{"length":45}`)) == "200"
    expect outcome(sue.put("/sidings/dock", `{"stretch":"cove","length":44}`)) == "409 siding_full"
    expect sue.put("/sidings/dock", `{"stretch":"cove","length":45}`).int_at("room") == 0
  })
}

test "a waybill names four sidings, which can't then be removed" with scenarios {
  with_server(() => {
    sue = open_club().sue
    expect add_car(sue, "box", 40, "yard").status() == 201
    for bad in [`{"waybill":["mill","dock","mill"]}`, `{"step":0}`, `{"step":5}`] {
      expect sue.patch("/cars/box", bad).status() == 400
    }

    expect outcome(sue.patch("/cars/box", `{"waybill":["mill","dock","mill","moon"]}`))
      == "404 no_such_siding"
    expect outcome(sue.delete("/sidings/dock")) == "409 in_use"
    expect sue.patch("/cars/box", `{"step":2}`).text_at("destination") == "dock"
    expect sue.patch("/cars/box", `{"waybill":["mill","mill","mill","mill"]}`).int_at("step") == 2
    expect outcome(sue.delete("/sidings/dock")) == "204"
    expect outcome(sue.delete("/sidings/yard")) == "409 in_use"  // The car stands on it.
  })
}

test "a train can't end with a car in it" with scenarios {
  with_server(() => {
    Club { sue, dee, .. } = open_club()
    caboose =
      `{"name":"cab","length":30,"place":{"train":"local"},"waybill":["yard","yard","yard","yard"]}`
    expect outcome(sue.post("/cars", caboose)) == "404 no_such_train"
    make_up_local(dee)
    expect outcome(sue.post("/cars", caboose)) == "201"
    expect dee.get("/trains/local").json_at("cars") == `["cab"]`
    expect outcome(dee.delete("/trains/local")) == "409 has_cars"
  })
}

test "a full layout takes no new car" {
  var state = State {}
  stretches.save(edit state, "ashby", ["A"])
  sidings.save(edit state, "yard", "ashby", :yard, 1_000_000)
  car = Car { length: 1, place: :siding("yard"), waybill: ["yard", "yard", "yard", "yard"] }
  for i in 0..10_000 { add(edit state, "c{i}", car) }
  expect add(edit state, "more", car) fails error.Error { status: 409, .. }
}
