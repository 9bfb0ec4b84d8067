import server/scenarios
import ./testing/club { add_car, correct_onto, move_to, outcome, pick_up, report, reroute, spot, summary, with_server }
import ./testing/layouts { Club, line_with_small_yards, start_session }

with scenarios

test "the dispatcher takes back a delivery that never happened, and the history keeps both" {
  with_server(() => {
    Club { dee, cal, .. } = start_session()
    expect outcome(pick_up(cal, "box")) == "200" and outcome(move_to(cal, "barrow")) == "200"
    expect spot(cal, "box", "mill").int_at("step") == 2

    correction = `{"place":{"train":"local"},"step":1,"reason":"Cal read the wrong card"}`
    expect cal.post("/cars/box/corrections", correction).status() == 403
    expect dee.post("/cars/box/corrections", correction).text_at("destination") == "mill"
    expect cal.get("/sidings/mill").int_at("room") == 100
    expect cal.get("/trains/local").json_at("cars") == `["box"]`
    reports = cal.get("/history?car=box")
    expect reports.int_at("reports.size") == 3
    expect reports.text_at("reports.0.correction") == "Cal read the wrong card"
  })
}

test "a correction can't overfill a siding or lose a car" {
  with_server(() => {
    Club { sue, dee, .. } = start_session()
    expect add_car(sue, "flat", 11, "dock").status() == 201
    for (body, expected) in [
      (`{"place":{"siding":"dock"},"step":2,"reason":"seen"}`, "409 siding_full"),
      (`{"place":{"siding":"moon"},"step":2,"reason":"seen"}`, "404 no_such_siding"),
      (`{"place":{"train":"ghost"},"step":2,"reason":"seen"}`, "404 no_such_train"),
    ] {
      expect outcome(dee.post("/cars/box/corrections", body)) == expected
    }

    no_step = `{"place":{"siding":"mill"},"reason":"seen"}`
    expect dee.post("/cars/box/corrections", no_step).status() == 400
    car = dee.get("/cars/box")
    expect car.text_at("place.siding") == "yard" and car.int_at("step") == 1
  })
}

test "a train can be put on any stretch that it holds, and on no other" {
  with_server(() => {
    Club { dee, cal, .. } = start_session()
    at_cove = `{"at":"cove","reason":"Cal forgot to report"}`
    expect cal.post("/trains/local/corrections", at_cove).status() == 403
    expect dee.post("/trains/local/corrections", at_cove).text_at("at") == "cove"
    expect outcome(cal.delete("/trains/local/warrants/ashby")) == "204"
    expect outcome(dee.post("/trains/local/corrections", `{"at":"ashby","reason":"no, here"}`))
      == "409 no_warrant"
  })
}

test "a train isn't sent back for a car whose delivery was misreported, or not reported" {
  reports = each("+K b K>shed", "+K b")
  with_server(() => {
    sue = line_with_small_yards([("K", 40, "dock", "farm")])
    report(sue, reports)
    correct_onto(sue, "K", "farm", 2)
    expect summary(sue) == "b:; c:"
    reroute(sue, ["c"])
    expect summary(sue) == "b:; c:"
  })
}

test "a car whose pickup is taken back is on the list again" {
  with_server(() => {
    sue = line_with_small_yards([("K", 40, "dock", "farm")])
    report(sue, "+K")
    correct_onto(sue, "K", "dock", 1)
    expect summary(sue) == "a: +K; b: K>farm; c:"
  })
}

test "a delivery counts for no run if neither its pickup nor its spot was reported" {
  with_server(() => {
    sue = line_with_small_yards([("K", 40, "dock", "farm")])
    report(sue, "b")
    correct_onto(sue, "K", "farm", 2)
    expect summary(sue) == "b: +K; c: K>y1"
  })
}

test "a train that's put back from its last stop is still on its run, until it moves again" {
  with_server(() => {
    sue = line_with_small_yards([("K", 40, "dock", "farm")])
    report(sue, "+K b K>farm c")
    expect outcome(sue.post("/trains/local/corrections", `{"at":"b","reason":"too soon"}`)) == "200"
    reroute(sue, ["c"])
    expect summary(sue) == "b:; c:"

    report(sue, "c")
    reroute(sue, ["b", "c"])
    expect summary(sue) == "c:; b: +K; c: K>y1"
  })
}
