// When a train starts a new run, and that it isn't sent back for a car that it left on this one.
// corrections.tests and undo.tests have the runs that a mistake interrupts.
import server/scenarios { TestClient }
import ./corrections
import ./railroad
import ./switch_list
import ./testing/club { add_cars, dispatch, outcome, report, reroute, summary, with_server }
import ./testing/crew { report_pickup, report_spot, travel }
import ./testing/drawn_line { DrawnCar, StretchNo, set_up_run }
import ./testing/layouts { open_line }
import ./trains
import ./warrants

// The local is at its last stop, and has delivered K but not yet J. N has just been added.
fn deliver_at_last_stop() -> TestClient {
  sue = open_line([("mill", "b", 150), ("shed", "b", 150)])
  add_cars(sue, [("K", 50, "dock", "mill")], then: "shed")
  add_cars(sue, [("J", 50, "dock", "mill")], then: "far")
  dispatch(sue, "a", ["b"])
  report(sue, "+K +J b K>mill")
  add_cars(sue, [("N", 50, "shed", "mill")])
  sue
}

test "a list that's refreshed at the last stop leaves alone the cars that were just delivered"
    with scenarios {
  stops = each(0..=2)
  with_server(() => {
    sue = deliver_at_last_stop()
    reroute(sue, List.filled(stops, Text("b")))
    expect summary(sue) == "b: +N J>mill N>mill"
    expect outcome(sue.post("/trains/local/undo", `{"reason":"too soon"}`)) == "409 nothing_to_undo"
  })
}

test "after a refresh, a train starts a new run by going elsewhere or being made up again"
    with scenarios {
  goes_on = each(true, false)
  with_server(() => {
    sue = deliver_at_last_stop()
    reroute(sue, ["b"])
    report(sue, "+N J>mill N>mill")
    reroute(sue, ["b"])
    expect summary(sue) == "b:"
    if goes_on {
      reroute(sue, ["e"])
      expect summary(sue) == "b: +J +K K>shed; e: J>far"
    } else {
      expect outcome(sue.delete("/trains/local")) == "204"
      dispatch(sue, "b", [])
      expect summary(sue) == "b: +K K>shed"
    }
  })
}

test "a refresh that gives a train nowhere new to go never sends it back for a car that it left" (
  wanted: [DrawnCar; 10],
  route: [StretchNo; 3],
) {
  var state = set_up_run(wanted, route), left = Set<Text>()
  for stop in switch_list.for_train(state, "0").stops {
    travel(edit state, "0", stop.stretch)
    for job in stop.pickups { report_pickup(edit state, "0", job.car) }
    for job in stop.spots {
      report_spot(edit state, "0", job.car, job.siding)
      left.add(job.car)
    }

    var refreshed = copy state
    (here, ahead) = (railroad.Name(stop.stretch), state.train("0").route)
    routes: List<railroad.Route> = [ahead, [here] + ahead, [here], [here, here], []]
    for number, stops in routes {
      trains.set_route(edit refreshed, "0", stops, "refresh {number}")
      pickups = switch_list.for_train(refreshed, "0").stops.flat_map(it => it.pickups)
      expect not pickups.any(job => left.has(job.car))
    }
  }
}

type TrainEvent = moved(StretchNo) | corrected(StretchNo) | routed(StretchNo?)

test "a route elsewhere starts a run just when the last is done, with no correction since a move" (
  events: List<TrainEvent>,
) {
  var state = set_up_run([], []), may_start_run = true
  for number, event in events {
    was = state.train("0")
    var run = was.run
    match event {
      :moved(to) => {
        travel(edit state, "0", "{to}")
        if was.at != "{to}" { may_start_run = true }
      }
      :corrected(at) => {
        warrants.grant(edit state, "0", ["{at}"])
        _ = corrections.correct_train(edit state, "0", "{at}")
        may_start_run = false
      }
      :routed(stop) => {
        route: railroad.Route = if stop is some(at) { ["{at}"] } else { [] }
        trains.set_route(edit state, "0", route, "run {number}")
        goes_elsewhere = route.any(it => it != was.at)
        if may_start_run and was.route.is_empty() and goes_elsewhere { run = "run {number}" }
      }
    }

    expect state.train("0").run == run
  }
}
