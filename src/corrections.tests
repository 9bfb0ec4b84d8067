import error
import server/scenarios
import ./switch_list
import ./testing/club {
  add_car, correct_onto, move_to, outcome, pick_up, report, reroute, spot, summary, with_server,
}
import ./testing/crew { report_pickup, report_spot, travel, work_stop }
import ./testing/drawn_line { DrawnCar, StretchNo, set_up_run }
import ./testing/layouts { Club, line_with_small_yards, start_session }

with scenarios

test "the dispatcher takes back a delivery that never happened, and the history keeps both" {
  with_server(() => {
    Club { dee, cal, .. } = start_session()
    expect outcome(pick_up(cal, "box")) == "200" and outcome(move_to(cal, "barrow")) == "200"
    expect spot(cal, "box", "mill").int_at("step") == 2

    correction = `{"place":{"train":"local"},"step":1,"reason":"Cal read the wrong card"}`
    expect cal.post("/cars/box/corrections", correction).status() == 403
    expect dee.post("/cars/box/corrections", correction).text_at("destination") == "mill"
    expect cal.get("/sidings/mill").int_at("room") == 100
    expect cal.get("/trains/local").json_at("cars") == `["box"]`
    reports = cal.get("/history?car=box")
    expect reports.int_at("reports.size") == 3
    expect reports.text_at("reports.0.correction") == "Cal read the wrong card"
  })
}

test "a correction can't overfill a siding or lose a car" {
  with_server(() => {
    Club { sue, dee, .. } = start_session()
    expect add_car(sue, "flat", 11, "dock").status() == 201
    for (body, expected) in [
      (`{"place":{"siding":"dock"},"step":2,"reason":"seen"}`, "409 siding_full"),
      (`{"place":{"siding":"moon"},"step":2,"reason":"seen"}`, "404 no_such_siding"),
      (`{"place":{"train":"ghost"},"step":2,"reason":"seen"}`, "404 no_such_train"),
    ] {
      expect outcome(dee.post("/cars/box/corrections", body)) == expected
    }

    no_step = `{"place":{"siding":"mill"},"reason":"seen"}`
    expect dee.post("/cars/box/corrections", no_step).status() == 400
    car = dee.get("/cars/box")
    expect car.text_at("place.siding") == "yard" and car.int_at("step") == 1
  })
}

test "a train can be put on any stretch that it holds, and on no other" {
  with_server(() => {
    Club { dee, cal, .. } = start_session()
    at_cove = `{"at":"cove","reason":"Cal forgot to report"}`
    expect cal.post("/trains/local/corrections", at_cove).status() == 403
    expect dee.post("/trains/local/corrections", at_cove).text_at("at") == "cove"
    expect outcome(cal.delete("/trains/local/warrants/ashby")) == "204"
    expect outcome(dee.post("/trains/local/corrections", `{"at":"ashby","reason":"no, here"}`))
      == "409 no_warrant"
  })
}

test "a train isn't sent back for a car whose delivery was misreported, or not reported" {
  reports = each("+K b K>shed", "+K b")
  with_server(() => {
    sue = line_with_small_yards([("K", 40, "dock", "farm")])
    report(sue, reports)
    correct_onto(sue, "K", "farm", 2)
    expect summary(sue) == "b:; c:"
    reroute(sue, ["c"])
    expect summary(sue) == "b:; c:"
  })
}

test "a car whose pickup is taken back is on the list again" {
  with_server(() => {
    sue = line_with_small_yards([("K", 40, "dock", "farm")])
    report(sue, "+K")
    correct_onto(sue, "K", "dock", 1)
    expect summary(sue) == "a: +K; b: K>farm; c:"
  })
}

test "a delivery counts for no run if neither its pickup nor its spot was reported" {
  with_server(() => {
    sue = line_with_small_yards([("K", 40, "dock", "farm")])
    report(sue, "b")
    correct_onto(sue, "K", "farm", 2)
    expect summary(sue) == "b: +K; c: K>y1"
  })
}

test "a train that's put back from its last stop is still on its run, until it moves again" {
  with_server(() => {
    sue = line_with_small_yards([("K", 40, "dock", "farm")])
    report(sue, "+K b K>farm c")
    expect outcome(sue.post("/trains/local/corrections", `{"at":"b","reason":"too soon"}`)) == "200"
    reroute(sue, ["c"])
    expect summary(sue) == "b:; c:"

    report(sue, "c")
    reroute(sue, ["b", "c"])
    expect summary(sue) == "c:; b: +K; c: K>y1"
  })
}

test "correcting a mistaken pickup, spot or step gives the crew its list back" (
  wanted: [DrawnCar; 10],
  route: [StretchNo; 3],
  keeps_lists: Bool,
) {
  var state = set_up_run(wanted, route)
  for stop in switch_list.for_train(state, "0").stops {
    work_stop(edit state, "0", stop)
    if not keeps_lists { state.kept_lists.clear() }
    for name in state.cars.all().keys() { expect_mistakes_corrected(state, name, keeps_lists) }
  }
}

fn expect_mistakes_corrected(state: State, name: Str, keeps_lists: Bool) {
  car = state.car(name)
  expect_corrected(state, name, keeps_lists, it => report_pickup(edit it, "0", name))
  expect_corrected(
    state,
    name,
    keeps_lists,
    it => _ = correct_car(edit it, name, car.place, 5 - car.step),
  )
  for siding in state.sidings_at(state.train("0").at) {
    expect_corrected(state, name, keeps_lists, it => report_spot(edit it, "0", name, siding))
  }
}

fn expect_corrected(
  before: State,
  name: Str,
  keeps_lists: Bool,
  mistake: fn(edit State) fails error.Error,
) {
  var state = copy before
  mistake(edit state) catch _ { return }  // A report that's refused needs no correction.
  if not keeps_lists { state.kept_lists.clear() }
  _ = correct_car(edit state, name, before.car(name).place, before.car(name).step)
  expect switch_list.for_train(state, "0") == switch_list.for_train(before, "0")
}

test "a delivery that's put right by a correction ends as if it had been reported" (
  wanted: [DrawnCar; 10],
  route: [StretchNo; 3],
) {
  var state = set_up_run(wanted, route)
  for stop in switch_list.for_train(state, "0").stops {
    travel(edit state, "0", stop.stretch)
    for job in stop.pickups { report_pickup(edit state, "0", job.car) }
    for job in stop.spots {
      before = copy state
      report_spot(edit state, "0", job.car, job.siding)
      if job.siding != job.destination { continue }

      expect_put_right(before, state, job.car)
      for siding in before.sidings_at(stop.stretch).filter(it => it != job.siding) {
        var mistaken = copy before
        report_spot(edit mistaken, "0", job.car, siding) catch _ { continue }
        expect_put_right(mistaken, state, job.car)
      }
    }
  }
}

fn expect_put_right(mistaken: State, reported: State, name: Str) {
  var state = copy mistaken
  _ = correct_car(edit state, name, reported.car(name).place, reported.car(name).step)

  // A correction keeps no list, so before the crew's first report the train gets a fresh one.
  var expected = copy reported
  if not mistaken.kept_lists.has("0") { expected.kept_lists.clear() }
  expect switch_list.for_train(state, "0") == switch_list.for_train(expected, "0")
  expect state.car(name) == reported.car(name)
}

test "putting a train back and setting its route again gives the crew its list back" (
  wanted: [DrawnCar; 10],
  route: [StretchNo; 3],
) {
  var state = set_up_run(wanted, route)
  for stop in switch_list.for_train(state, "0").stops {
    work_stop(edit state, "0", stop)

    // Setting a route drops the kept list, mistake or not.
    var rerouted = copy state
    rerouted.kept_lists.clear()
    for too_soon in ["0", "1", "2"] {
      var put_back = copy state
      travel(edit put_back, "0", too_soon)
      warrants.grant(edit put_back, "0", [stop.stretch])
      _ = correct_train(edit put_back, "0", stop.stretch)
      trains.set_route(edit put_back, "0", state.train("0").route, "another")
      expect switch_list.for_train(put_back, "0") == switch_list.for_train(rerouted, "0")
    }
  }
}
