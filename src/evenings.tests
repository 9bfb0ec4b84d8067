// Many evenings' work on one layout, to show that the lists keep its cars moving.
import ./cars
import ./distance_rule { only_forwards }
import ./railroad { Car, Name, SidingKind }
import ./sidings
import ./state { State }
import ./stretches
import ./switch_list
import ./testing/crew { work_stop }
import ./trains

// Makes up a train, has its crew work its list, and ends it. Returns how many cars it delivered.
fn run_turn(edit state: State, from: Name, to: Name, run: Str) -> Int {
  trains.make_up(edit state, "turn", from, crew: [], run)
  trains.set_route(edit state, "turn", [to, from], run)
  list = switch_list.for_train(state, "turn")
  expect only_forwards(state, list)
  for stop in list.stops { work_stop(edit state, "turn", stop) }
  trains.end(edit state, "turn")
  list.stops.sum(stop => stop.spots.count(job => job.siding == job.destination))
}

// Each yard's turn works its own town, and a third train runs between the yards. Every siding is
// full, and every car goes back and forth between the two towns.
test "a full layout with two yards is still delivering cars after many evenings" {
  var state = State {}
  for (name, served_from, kind, size) in [
    ("west", "west", SidingKind.yard, 6),
    ("east", "east", SidingKind.yard, 6),
    ("mill", "west", SidingKind.industry, 2),
    ("farm", "east", SidingKind.industry, 2),
  ] {
    stretches.save(edit state, name, ["junction"], served_from)
    sidings.save(edit state, name, name, kind, size)
  }

  for (name, siding) in state.sidings.all().to_list() {
    for at in 0..siding.length {
      car = Car { length: 1, place: :siding(name), waybill: ["mill", "farm", "mill", "farm"] }
      cars.add(edit state, "{name} {at}", Car { ..car, step: 1 + at % 2 })
    }
  }

  for evening in 0..15 {
    delivered = run_turn(edit state, "west", "mill", "{evening} west")
      + run_turn(edit state, "east", "farm", "{evening} east")
    _ = run_turn(edit state, "west", "east", "{evening} transfer")
    expect delivered == 4
  }
}
