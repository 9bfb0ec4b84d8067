import tasks
import server/scenarios { TestClient }
import ./distance_rule { only_forwards }
import ./railroad { Name }
import ./stretches
import ./switch_list
import ./switching
import ./testing/club {
  add_cars, correct_onto, dispatch, lay_siding, move_to, outcome, report, reroute, serve, summary,
  warrant, with_server,
}
import ./testing/crew { report_move, report_pickup, report_spot, travel }
import ./testing/drawn_junction {
  AnyCar, AnySiding, Event, Run, StretchNo, cross_off_stop, happen, lay_out, start_run,
}
import ./testing/layouts { line_with_small_yards, line_with_towns, open_line }
import ./trains
import ./warrants

with scenarios

// Z and A fit the two yards only as the first list has them. If it's planned afresh once both are
// in the train, A takes y1. K is to be delivered on the way, and M is too long for either yard.
fn fill_small_yards() -> TestClient {
  line_with_small_yards([
    ("Z", 50, "dock", "far"),
    ("A", 40, "mill", "far"),
    ("K", 30, "dock", "farm"),
    ("M", 60, "mill", "far"),
  ])
}

const both_placed = "c: Z>y1 A>y2"
const replanned = "c: A>y1; Z stays"

test "a kept list reserves nothing, and is planned afresh while another train's car has its room" {
  with_server(() => {
    sue = line_with_small_yards([
      ("Z", 50, "dock", "far"),
      ("A", 40, "mill", "far"),
      ("X", 40, "far", "dock"),
    ])
    report(sue, "+Z +A")
    for it in ["c", "d", "e"] {
      expect outcome(sue.delete("/trains/local/warrants/{it}")) == "204"
    }

    expect outcome(sue.post("/trains", `{"name":"extra","at":"e","cars":["X"]}`)) == "201"
    expect outcome(warrant(sue, "extra", ["d", "c"])) == "200"
    expect outcome(sue.post("/trains/extra/moves", `{"to":"d"}`)) == "200"
    expect outcome(sue.post("/trains/extra/moves", `{"to":"c"}`)) == "200"
    expect summary(sue) == "a:; b:; {both_placed}"
    expect outcome(sue.post("/trains/extra/spots", `{"car":"X","siding":"y2"}`)) == "200"
    expect summary(sue) == "a:; b:; {replanned}"
    expect outcome(sue.post("/trains/extra/pickups", `{"car":"X"}`)) == "200"
    expect summary(sue) == "a:; b:; {both_placed}"
  })
}

test "a kept list gains no jobs until the route is set" {
  with_server(() => {
    sue = line_with_small_yards([("Z", 50, "dock", "far")])
    report(sue, "+Z")
    add_cars(sue, [("N", 40, "farm", "shed")])
    expect summary(sue) == "a:; b:; c: Z>y1"

    // Neither new crew nor a route that's refused drops it.
    expect outcome(sue.patch("/trains/local", `{"crew":["sue"]}`)) == "200"
    expect outcome(sue.patch("/trains/local", `{"route":["moon"]}`)) == "404 no_such_stretch"
    expect summary(sue) == "a:; b:; c: Z>y1"
    reroute(sue, ["b", "c"])
    expect summary(sue) == "a:; b: +N N>shed; c: Z>y1"
  })
}

test "a kept list gains no jobs where the train only passes through, until it's done" {
  with_server(() => {
    sue = line_with_small_yards([("Z", 50, "dock", "far"), ("N", 40, "farm", "shed")])
    reroute(sue, ["c"])
    report(sue, "+Z b")
    expect summary(sue) == "b:; c: Z>y1"
    report(sue, "c")
    add_cars(sue, [("X", 40, "y2", "y2")])
    expect summary(sue) == "c: Z>y1"
    report(sue, "Z>y1")
    expect summary(sue) == "c: +X X>y2"
  })
}

test "reading a list, a refused report and making up a train keep none" {
  with_server(() => {
    sue = line_with_small_yards([("Z", 50, "dock", "far")], coupled: ["Z"])
    expect summary(sue) == "a:; b:; c: Z>y1"
    expect outcome(move_to(sue, "c")) == "409 not_adjoining"
    add_cars(sue, [("N", 40, "farm", "shed")])
    expect summary(sue) == "a:; b: +N N>shed; c: Z>y1"
  })
}

test "a list is planned afresh while the train has a car that it doesn't name" {
  with_server(() => {
    sue = line_with_small_yards([
      ("Z", 50, "dock", "far"),
      ("A", 40, "mill", "far"),
      ("M", 60, "mill", "far"),
    ])
    report(sue, "+Z +A +M")
    expect summary(sue) == "a:; b:; c: A>y1; M stays; Z stays"
    correct_onto(sue, "M", "mill", 1)
    expect summary(sue) == "a:; b:; {both_placed}"
  })
}

test "a car that stays aboard is on a kept list only while it's in the train" {
  with_server(() => {
    sue = line_with_small_yards(
      [("Z", 50, "dock", "far"), ("A", 40, "mill", "far"), ("M", 60, "mill", "far")],
      coupled: ["M"],
    )
    report(sue, "+Z +A")
    expect summary(sue) == "a:; b:; {both_placed}; M stays"
    report(sue, "M>mill")
    expect summary(sue) == "a:; b:; {both_placed}"
  })
}

test "a list is planned afresh if a job that's left can't be done, or its car is bound elsewhere" {
  (method, path, body, expected) = each(
    ("PATCH", "/cars/K", `{"waybill":["shed","y1","shed","y1"]}`, "b: K>shed; {replanned}"),
    ("PATCH", "/cars/K", `{"waybill":["farm","y2","shed","y2"]}`, "b: K>farm; {both_placed}"),
    ("PATCH", "/cars/M", `{"step":2}`, "b: K>farm; {both_placed}"),
    ("PATCH", "/cars/A", `{"length":41}`, "b: K>farm; {replanned}"),
    ("DELETE", "/cars/K", "", "b:; {replanned}"),
    ("DELETE", "/sidings/y2", "", "b: K>farm; {replanned}"),
    ("PUT", "/sidings/y2", `{"stretch":"d","kind":"yard","length":40}`, "b: K>farm; {replanned}"),
  )
  with_server(() => {
    sue = fill_small_yards()
    report(sue, "+K +Z +A b")
    expect sue.call(method, path, body).status() < 300
    expect summary(sue) == expected
  })
}

test "a list is planned afresh if the crew leaves a stop without a car, or with one" {
  (reports, expected) =
    each(("+Z +A b", "b:; {replanned}"), ("+K +Z +A b c", "c: A>y1 K>y2; Z stays"))
  with_server(() => {
    sue = fill_small_yards()
    report(sue, reports)
    expect summary(sue) == expected
  })
}

test "a job stays done if its car is then given a new waybill, or taken off the layout" {
  (method, body) = each(("PATCH", `{"waybill":["shed","shed","shed","shed"]}`), ("DELETE", ""))
  with_server(() => {
    sue = fill_small_yards()
    report(sue, "+K +Z +A b K>farm")
    expect sue.call(method, "/cars/K", body).status() < 300
    expect summary(sue) == "b:; {both_placed}"
  })
}

test "a correction can do a job, or take it back" {
  reports = each("+K +Z +A b K>shed", "+K +Z +A b")
  with_server(() => {
    sue = fill_small_yards()
    report(sue, reports)
    correct_onto(sue, "K", "farm", 2)
    expect summary(sue) == "b:; {both_placed}"
    aboard = `{"place":{"train":"local"},"step":1,"reason":"seen"}`
    expect outcome(sue.post("/cars/K/corrections", aboard)) == "200"
    expect summary(sue) == "b: K>farm; {both_placed}"
  })
}

test "reports that are sent at once all keep the same list" {
  with_server(() => {
    sue = line_with_small_yards([("Z", 50, "dock", "far"), ("A", 40, "mill", "far")])
    _ = simulate(only: [], () => tasks.map(["+Z", "+A"], pickup => report(sue, pickup)))
    expect summary(sue) == "a:; b:; {both_placed}"
  })
}

test "a train's kept list ends with it" {
  var state = State {}
  for name in ["a", "b"] { stretches.save(edit state, name, ["junction"]) }
  trains.make_up(edit state, "local", "a", crew: [], run: "1")
  warrants.grant(edit state, "local", ["b"])
  report_move(edit state, "local", "b")
  expect state.kept_lists.size() == 1
  trains.end(edit state, "local")
  expect state.kept_lists.size() == 0
}

test "a move keeps the list, as does a spot" {
  first_report = each("b", "M>mill")
  with_server(() => {
    sue = line_with_small_yards([("Z", 50, "dock", "far"), ("M", 60, "mill", "far")], coupled: [
      "Z", "M",
    ])
    report(sue, first_report)
    add_cars(sue, [("N", 40, "farm", "shed")])
    expect summary(sue)
      == if first_report == "b" { "b:; c: Z>y1; M stays" } else { "a:; b:; c: Z>y1" }
  })
}

test "a list is planned afresh while it would pull a car from a yard for one that's no nearer" {
  with_server(() => {
    sue = line_with_towns([("M", 50, "mill", "farm")])
    expect outcome(serve(sue, "d", none)) == "200"
    dispatch(sue, "a", ["b", "c", "e"])
    report(sue, "b")
    kept = "b: +M; c:; e: M>east"
    expect summary(sue) == kept

    lay_siding(sue, "mill", "b", "yard", 100)
    expect summary(sue) == "b:; c:; e:"
    expect outcome(serve(sue, "d", "e")) == "200"
    expect summary(sue) == kept
    expect outcome(serve(sue, "d", "a")) == "200"
    expect summary(sue) == "b:; c:; e:"

    // It has to be a yard that the car is left in.
    expect outcome(serve(sue, "d", "e")) == "200"
    lay_siding(sue, "east", "e", "industry", 100)
    lay_siding(sue, "mid", "c", "industry", 100)
    expect summary(sue) == "b:; c:; e:"
  })
}

test "a transfer that's no longer nearer ends a kept list, unless its car is in the train" {
  (reports, expected) = each(("+J", "a: J>west; e:"), ("+J +K", "a:; e: J>east K>east"))
  with_server(() => {
    sue = line_with_towns([("J", 50, "west", "farm"), ("K", 50, "west", "farm")])
    dispatch(sue, "a", ["e"])
    report(sue, reports)
    expect outcome(serve(sue, "d", "a")) == "200"
    expect summary(sue) == expected
  })
}

test "a kept list still sends a car to wait on a yard that has become an industry" {
  with_server(() => {
    sue = open_line([], yards: [("mid", "b", 50), ("east", "c", 50)])
    add_cars(sue, [("K", 50, "dock", "far")])
    dispatch(sue, "a", ["b", "c"])
    expect summary(sue) == "a: +K; b:; c: K>east"
    report(sue, "+K")
    expect sue.put("/sidings/east", `{"stretch":"c","length":50}`).text_at("kind") == "industry"
    expect summary(sue) == "a:; b:; c: K>east"
    reroute(sue, ["b", "c"])
    expect summary(sue) == "a:; b: K>mid; c:"
  })
}

fn has_jobs(list: SwitchList) -> Bool {
  list.stops.any(stop => not stop.pickups.is_empty() or not stop.spots.is_empty())
}

// The crew crosses each job off a printed list. Between stops, they pass through the `detours`.
test "a crew that works its list gets just the rest of it each time that they ask" (
  any_sidings: [AnySiding; 7],
  any_cars: [AnyCar; 10],
  run: Run,
  detours: [StretchNo?; 8],
) {
  var state = lay_out(any_sidings, any_cars), moves = 0
  train = start_run(edit state, run, "run")
  var paper = switch_list.for_train(state, train)
  while has_jobs(paper) {
    expect switch_list.for_train(state, train) == paper
    edit here = paper.stops[0]
    if not here.pickups.is_empty() {
      report_pickup(edit state, train, here.pickups.remove(0).car)
    } else if not here.spots.is_empty() {
      job = here.spots.remove(0)
      report_spot(edit state, train, job.car, job.siding)
    } else {
      to = if detours.get(moves) is some(some(via)) { "{via}" } else { paper.stops[1].stretch }
      travel(edit state, train, to)
      cross_off_stop(edit paper, to)
      moves += 1
    }
  }

  expect state.cars_in(train) == paper.stay_aboard
}

// Whether a list should still be used, found by trying its jobs.
fn still_stands(before: State, train: Name, paper: SwitchList) -> Bool {
  var state = copy before
  for stop in paper.stops {
    travel(edit state, train, stop.stretch)
    for job in stop.pickups {
      _ = switching.pick_up(edit state, train, job.car) catch _ { return false }
    }

    for job in stop.spots {
      if state.cars.get(job.car)?.destination() != job.destination { return false }
      _ = switching.spot(edit state, train, job.car, job.siding) catch _ { return false }
    }
  }

  has_jobs(paper)
    and only_forwards(before, paper)
    and state.cars_in(train).all(car => paper.stay_aboard.has(car))
}

test "whatever the crew and the superintendent do, a list is kept for just as long as it stands" (
  any_sidings: [AnySiding; 7],
  any_cars: [AnyCar; 10],
  run: Run,
  events: [Event; 24],
) {
  var state = lay_out(any_sidings, any_cars), kept: SwitchList? = none
  train = start_run(edit state, run, "run")
  for event in events {
    var afresh = copy state
    afresh.kept_lists.clear()
    var expected = switch_list.for_train(afresh, train)
    if kept is some(paper) and still_stands(state, train, paper) {
      expected = SwitchList {
        ..paper,
        stay_aboard: paper.stay_aboard.filter(car => state.cars_in(train).has(car)),
      }
    }

    expect switch_list.for_train(state, train) == expected and only_forwards(state, expected)
    crossed_off = happen(edit state, train, event, expected) catch _ { continue }
    if crossed_off is not none { kept = crossed_off }
  }
}
