import server/scenarios { TestClient, power_loss, start }
import ./testing/club {
  add_car, add_cars, dispatch, lay_siding, make_up, move_to, outcome, pick_up, report, reroute,
  serve, spot, summary, warrant, with_server,
}
import ./testing/layouts { Club, line_with_small_yards, line_with_towns, open_line, start_session }

test "a list follows the waybills, and shrinks as the crew reports" with scenarios {
  with_server(() => {
    Club { dee, cal, .. } = start_session()
    expect cal.get("/trains/local/switch-list").json_at("stops.0")
      == `{"stretch":"ashby","pickups":[{"car":"box","siding":"yard","destination":"mill"}],"spots":[]}`
    expect summary(cal) == "ashby: +box; barrow: box>mill; cove:"
    expect outcome(pick_up(cal, "box")) == "200" and outcome(move_to(cal, "barrow")) == "200"
    expect summary(cal) == "barrow: box>mill; cove:"
    expect outcome(spot(cal, "box", "mill")) == "200"

    // The box is now bound for the dock, but it waits for the next run.
    expect summary(cal) == "barrow:; cove:"
    reroute(dee, ["cove", "barrow"])
    expect summary(cal) == "barrow:; cove:; barrow:"
    expect outcome(move_to(cal, "cove")) == "200" and outcome(move_to(cal, "barrow")) == "200"
    reroute(dee, ["barrow", "cove", "cove"])
    expect summary(cal) == "barrow: +box; cove: box>dock; cove:"
    expect move_to(cal, "cove").json_at("route") == "[]"
  })
}

test "an overflow car waits in its train, and then in a yard, until there's room" with scenarios {
  with_server(() => {
    Club { sue, dee, cal, .. } = start_session()
    expect outcome(pick_up(cal, "box")) == "200" and outcome(move_to(cal, "barrow")) == "200"
    expect add_car(sue, "flat", 70, "mill").status() == 201
    expect outcome(sue.patch("/cars/flat", `{"step":2}`)) == "200"  // It's too long for the dock.
    expect summary(cal) == "barrow:; cove:; box stays"

    expect outcome(sue.put("/sidings/yard", `{"stretch":"ashby","length":40,"kind":"yard"}`))
      == "200"
    reroute(dee, ["ashby"])
    expect summary(cal) == "barrow:; ashby: box>yard"
    expect outcome(move_to(cal, "ashby")) == "200"
    expect spot(cal, "box", "yard").int_at("step") == 1

    reroute(dee, ["barrow"])
    expect summary(cal) == "ashby:; barrow:"
    expect outcome(sue.delete("/cars/flat")) == "204"
    expect summary(cal) == "ashby: +box; barrow: box>mill"
  })
}

test "a train that comes back delivers on the way out, and uses the yard on its return"
    with scenarios {
  with_server(() => {
    Club { sue, dee, cal, .. } = start_session()
    expect add_car(sue, "tank", 50, "dock").status() == 201
    expect add_car(sue, "van", 30, "yard").status() == 201
    expect outcome(pick_up(cal, "van")) == "200"
    reroute(dee, ["barrow", "cove", "barrow", "ashby"])
    expect summary(cal)
      == "ashby: +box; barrow: van>mill box>mill; cove: +tank; barrow:; ashby: tank>yard"
    expect outcome(sue.delete("/cars/box")) == "204"
    expect summary(cal) == "ashby:; barrow: van>mill; cove: +tank; barrow: tank>mill; ashby:"
  })
}

test "taking back a mistaken pickup doesn't send the train for a car that it has just delivered"
    with scenarios {
  with_server(() => {
    Club { dee, cal, .. } = start_session()
    expect outcome(pick_up(cal, "box")) == "200" and outcome(move_to(cal, "barrow")) == "200"
    expect outcome(spot(cal, "box", "mill")) == "200" and outcome(pick_up(cal, "box")) == "200"
    correction = `{"place":{"siding":"mill"},"step":2,"reason":"Cal read the wrong card"}`
    expect outcome(dee.post("/cars/box/corrections", correction)) == "200"
    expect summary(cal) == "barrow:; cove:"
  })
}

test "a delivery gets a yard's room ahead of a car that would only wait, unless that's in the train"
    with scenarios {
  is_coupled = each(false, true)
  with_server(() => {
    coupled: List<Text> = if is_coupled { ["W"] } else { [] }
    sue = line_with_small_yards([("W", 50, "dock", "far"), ("D", 50, "farm", "y1")], coupled)
    expect summary(sue) == if is_coupled { "a:; b:; c: W>y1" } else { "a:; b: +D; c: D>y1" }
  })
}

test "a crew that pulls the cars on its list still has a place for each, and can end its train"
    with scenarios {
  with_server(() => {
    sue = line_with_small_yards([("Z", 50, "dock", "far"), ("A", 40, "mill", "far")])
    expect summary(sue) == "a: +Z +A; b:; c: Z>y1 A>y2"
    report(sue, "+Z +A")
    expect summary(sue) == "a:; b:; c: Z>y1 A>y2"

    power_loss()
    start([])
    expect summary(sue) == "a:; b:; c: Z>y1 A>y2"
    report(sue, "b")
    expect summary(sue) == "b:; c: Z>y1 A>y2"
    report(sue, "c")
    expect summary(sue) == "c: Z>y1 A>y2"
    report(sue, "Z>y1 A>y2")
    expect outcome(sue.delete("/trains/local")) == "204"
  })
}

test "a car waits in the yard that's nearest to where its town is served from" with scenarios {
  is_coupled = each(false, true)
  with_server(() => {
    sue = line_with_towns([("M", 50, "mill", "farm")])
    dispatch(sue, "b", ["c", "a"], coupled: if is_coupled { ["M"] } else { [] })
    expect summary(sue) == if is_coupled { "b:; c: M>mid; a:" } else { "b: +M; c: M>mid; a:" }
  })
}

test "a list forwards cars to a nearer yard on the same step, and doesn't bring them back"
    with scenarios {
  with_server(() => {
    sue = line_with_towns([("J", 50, "west", "farm"), ("K", 50, "west", "farm")])
    dispatch(sue, "a", ["c", "e"])
    expect summary(sue) == "a: +J +K; c:; e: J>east K>east"
    report(sue, "+J +K b c d e J>east K>east")
    expect ["J", "K"].all(car => sue.get("/cars/{car}").int_at("step") == 1)
    expect sue.get("/transfers").body == `{"transfers":[]}`
    reroute(sue, ["c", "a"])
    expect summary(sue) == "e:; c:; a:"
  })
}

test "a car is forwarded as far as there's room, unless it can be delivered" with scenarios {
  with_server(() => {
    sue = line_with_towns([("K", 50, "west", "farm")])
    lay_siding(sue, "east", "e", "yard", 40)
    dispatch(sue, "a", ["c", "e"])
    expect summary(sue) == "a: +K; c: K>mid; e:"
    reroute(sue, ["c", "d"])
    expect summary(sue) == "a: +K; c:; d: K>farm"
    reroute(sue, ["c", "e"])
    expect outcome(serve(sue, "d", none)) == "200"
    expect summary(sue) == "a:; c:; e:"
    expect sue.get("/transfers").body == `{"transfers":[]}`
  })
}

test "a transfer gets room after a car from an industry" with scenarios {
  with_server(() => {
    sue = line_with_towns([("K", 50, "west", "farm"), ("M", 50, "mill", "farm")])
    lay_siding(sue, "east", "e", "yard", 50)
    dispatch(sue, "a", ["b", "e"])
    expect summary(sue) == "a:; b: +M; e: M>east"
    reroute(sue, ["b", "c", "e"])
    expect summary(sue) == "a: +K; b: +M; c: K>mid; e: M>east"
  })
}

// Only B fits on mid until T has been transferred, so B is the first to be given it.
test "a car in the train gets a nearer yard ahead of a later one in the train" with scenarios {
  with_server(() => {
    sue = line_with_towns([("A", 40, "dock", "farm"), ("B", 30, "dock", "farm")])
    lay_siding(sue, "mid", "c", "yard", 40)
    lay_siding(sue, "east", "e", "yard", 10)
    add_cars(sue, [("T", 10, "mid", "farm")])
    dispatch(sue, "a", ["c", "e"], coupled: ["A", "B"])
    expect summary(sue) == "a: B>west; c: +T A>mid; e: T>east"
  })
}

test "two full yards trade transfers, if the train comes back" with scenarios {
  with_server(() => {
    sue = line_with_towns([("K", 50, "west", "farm"), ("L", 50, "east", "mill")])
    lay_siding(sue, "west", "a", "yard", 50)
    lay_siding(sue, "east", "e", "yard", 50)
    expect sue.get("/transfers").json_at("transfers")
      == `[{"from":"a","to":"e","cars":["K"],"length":50},{"from":"e","to":"a","cars":["L"],"length":50}]`
    dispatch(sue, "a", ["e"])
    expect summary(sue) == "a:; e:"
    reroute(sue, ["e", "a"])
    expect summary(sue) == "a: +K; e: +L K>east; a: L>west"
    report(sue, "+K b c d e +L K>east d c b a L>west")
    expect sue.get("/transfers").body == `{"transfers":[]}`
  })
}

test "a full yard and a full industry trade a delivery for a wait, if the train comes back"
    with scenarios {
  is_served = each(true, false)
  with_server(() => {
    sue = line_with_towns([("N", 50, "west", "mill"), ("M", 50, "mill", "farm")])
    lay_siding(sue, "west", "a", "yard", 50)
    lay_siding(sue, "mill", "b", "industry", 50)
    if not is_served {
      expect ["b", "d"].all(town => outcome(serve(sue, town, none)) == "200")
    }

    dispatch(sue, "a", ["b"])
    expect summary(sue) == "a:; b:"
    reroute(sue, ["b", "a"])
    expect summary(sue) == "a: +N; b: +M N>mill; a: M>west"
    report(sue, "+N b +M N>mill a M>west")
  })
}

test "a car in the train waits in another yard, so that a standing car can be delivered"
    with scenarios {
  east = each(500, 50)
  with_server(() => {
    sue = open_line([("shed", "d", 100)], yards: [("mid", "b", 90), ("east", "c", east)])
    expect serve(sue, "d", "b").status() == 200 and serve(sue, "e", "c").status() == 200
    add_cars(sue, [("K", 60, "dock", "mid"), ("W", 40, "dock", "shed"), ("T", 50, "mid", "far")])
    dispatch(sue, "a", ["b", "c"], coupled: ["W"])
    if east == 500 {
      expect summary(sue) == "a: +K; b: +T K>mid; c: W>east T>east"
    } else {
      expect summary(sue) == "a:; b: +T W>mid; c: T>east"
    }
  })
}

test "cars wait in another yard, so that a car can have the room that a delivery leaves"
    with scenarios {
  with_server(() => {
    sue = open_line([("shed", "b", 50)], yards: [("mid", "c", 500), ("east", "d", 90)])
    add_cars(sue, [("K", 60, "dock", "east"), ("T", 50, "east", "shed")])
    add_cars(sue, [("W", 40, "dock", "far"), ("U", 50, "shed", "far")])
    dispatch(sue, "a", ["b", "c", "d", "b"], coupled: ["W"])
    expect summary(sue) == "a: +K; b: +U; c: W>mid U>mid; d: +T K>east; b: T>shed"
  })
}

test "a car in the way gets its own destination ahead of another standing car, so the train can end"
    with scenarios {
  with_server(() => {
    sue = open_line([("mill", "b", 60)], yards: [("east", "c", 50)])
    add_cars(sue, [("K", 60, "dock", "mill"), ("M", 50, "mill", "east"), ("X", 50, "dock", "east")])
    dispatch(sue, "a", ["b", "c"], coupled: ["K"])
    expect summary(sue) == "a:; b: +M K>mill; c: M>east"
    report(sue, "b +M K>mill c M>east")
    expect outcome(sue.delete("/trains/local")) == "204"
  })
}

test "a car in the way is pulled to a yard, though it's bound for the siding that it stands on"
    with scenarios {
  with_server(() => {
    sue = open_line([("mill", "b", 60)], yards: [("east", "c", 50)])
    add_cars(sue, [("K", 60, "dock", "mill"), ("M", 50, "mill", "mill")])
    dispatch(sue, "a", ["b", "c"], coupled: ["K"])
    expect summary(sue) == "a:; b: +M K>mill; c: M>east"
    report(sue, "b +M K>mill")
    expect summary(sue) == "b:; c: M>east"
  })
}

test "two cars in the way take whichever yards let a car be delivered" with scenarios {
  (is_coupled, name) = (each(true, false), each("M", "P"))
  with_server(() => {
    sue = open_line([("mill", "b", 100)], yards: [("mid", "c", 40), ("east", "d", 60)])
    add_cars(sue, [("K", 89, "dock", "mill"), (name, 40, "mill", "far"), ("N", 60, "mill", "far")])
    dispatch(sue, "a", ["b", "c", "d"], coupled: if is_coupled { ["K"] } else { [] })
    first_stop = if is_coupled { "a:" } else { "a: +K" }
    pickups = if name == "M" { "+M +N" } else { "+N +P" }
    expect summary(sue) == "{first_stop}; b: {pickups} K>mill; c: {name}>mid; d: N>east"
  })
}

// K is bound for the mill, which M fills. The yard has room for K, and for nothing longer.
fn block_the_mill(length: Int, coupled: List<Text>) -> TestClient {
  sue = open_line([("mill", "b", length)], yards: [("east", "c", 50)])
  add_cars(sue, [("K", 50, "dock", "mill"), ("M", length, "mill", "far")])
  dispatch(sue, "a", ["b", "c"], coupled)
  sue
}

test "a car in the train gives up its place in a yard to the car in its way, if that fits there"
    with scenarios {
  length = each(50, 60)
  with_server(() => {
    expect summary(block_the_mill(length, coupled: ["K"]))
      == if length == 50 { "a:; b: +M K>mill; c: M>east" } else { "a:; b:; c: K>east" }
  })
}

test "a standing car gives up its place in a yard too, and again once it's picked up"
    with scenarios {
  with_server(() => {
    sue = block_the_mill(50, coupled: [])
    expect summary(sue) == "a: +K; b: +M K>mill; c: M>east"
    report(sue, "+K")
    reroute(sue, ["b", "c"])
    expect summary(sue) == "a:; b: +M K>mill; c: M>east"
  })
}

// M has the only yard before N is asked to move, so the mill's car is delivered, first or not.
test "of two cars in the way of two in the train, the one that has the yard keeps it"
    with scenarios {
  (for_k, for_l, expected) = each(
    ("mill", "shed", "a:; b: +M K>mill; c:; d: M>east; L stays"),
    ("shed", "mill", "a:; b: +M L>mill; c:; d: M>east; K stays"),
  )
  with_server(() => {
    sue = open_line([("mill", "b", 60), ("shed", "c", 60)], yards: [("east", "d", 50)])
    add_cars(sue, [("M", 50, "mill", "far"), ("N", 50, "shed", "far")])
    add_cars(sue, [("K", 60, "dock", for_k), ("L", 60, "dock", for_l)])
    dispatch(sue, "a", ["b", "c", "d"], coupled: ["K", "L"])
    expect summary(sue) == expected
  })
}

test "two lists may name the same car, and the first report wins" with scenarios {
  with_server(() => {
    sue = open_line([("mill", "b", 50), ("shed", "c", 50)])
    add_cars(sue, [("M", 50, "mill", "shed")])
    make_up(sue, "a", ["b", "c"])
    expect outcome(sue.post("/trains", `{"name":"extra","at":"c","route":["b","c"]}`)) == "201"
    expect summary(sue) == "a:; b: +M; c: M>shed"
    expect summary(sue, "extra") == "c:; b: +M; c: M>shed"
    expect outcome(warrant(sue, "extra", ["b"])) == "200"
    expect outcome(sue.post("/trains/extra/moves", `{"to":"b"}`)) == "200"
    expect outcome(sue.post("/trains/extra/pickups", `{"car":"M"}`)) == "200"
    expect summary(sue, "extra") == "b:; c: M>shed"
    expect summary(sue) == "a:; b:; c:"
  })
}
