// Generated layouts, on which several trains take turns to work their lists. The proof shows that
// no job is refused, which an empty list would meet too. These also check what each list ought to
// hold.
import error
import ./cars
import ./distance_rule
import ./distances { Distance }
import ./crew_report
import ./plan_rules
import ./planner { Goal, Load, RouteSiding }
import ./railroad { Car, Place, SidingKind, SwitchList }
import ./sidings
import ./stretches
import ./testing/club { pick_up, serve, spot }
import ./testing/crew { report_pickup, report_spot, travel, work_stop }
import ./trains
import ./undo
import ./warrants
import ./testing/drawn_line { DrawnCar, set_up_run }

// Things are named by their numbers. Between runs, each train stands on a stretch of its own.
type StretchNo = Int where 0 <= it <= 4
type SidingNo = Int where 0 <= it <= 6
type TrainNo = Int where 0 <= it <= 2
type Feet = Int where 1 <= it <= 3
type Spare = Int where 0 <= it <= 4

// A siding is longer than its first cars by `spare`, so that room is always tight. Its stretch
// is `served_from` whichever its last siding says.
data AnySiding { stretch: StretchNo, kind: SidingKind, spare: Spare, served_from: StretchNo? }
type Where = on(SidingNo) | aboard(TrainNo)
data AnyCar { length: Feet, place: Where, waybill: [SidingNo; 4] }
data Run { train: TrainNo, start: StretchNo, route: [StretchNo; 5] }

// All of the stretches meet at one junction.
fn lay_out(any_sidings: [AnySiding], any_cars: [AnyCar]) -> State {
  var state = State {}
  for at in 0..5 { stretches.save(edit state, "{at}", ["junction"]) }
  for train in 0..3 {
    stretches.save(edit state, "home {train}", ["junction"])
    trains.make_up(edit state, "{train}", "home {train}", crew: [], run: "")
  }

  for at, siding in any_sidings {
    taken = any_cars.sum(car => if car.place is :on(it) and it == at { car.length } else { 0 })
    sidings.save(edit state, "{at}", "{siding.stretch}", siding.kind, max(taken + siding.spare, 1))
    served_from = siding.served_from.map(from => "{from}")
    stretches.save(edit state, "{siding.stretch}", ["junction"], served_from)
  }

  for number, car in any_cars {
    place: Place = match car.place {
      :on(siding) => :siding("{siding}")
      :aboard(train) => :train("{train}")
    }

    waybill = car.waybill.map(siding => Name("{siding}"))
    cars.add(edit state, "{number}", Car { length: car.length, place, waybill })
  }

  state
}

// Reads the list back as a plan, with its cars in the order that NOTES.md gives, and checks that.
fn expect_fair(state: State, train_name: Str, list: SwitchList) {
  train = state.train(train_name)
  stops = list.stops.map(stop => stop.stretch)
  expect stops == [train.at] + train.route.map(stop => Text(stop))

  // Each siding is a town of its own.
  towns = state.sidings.all().keys()
  var names = List<Text>(), along = List<RouteSiding>()
  for first_stop, stretch in stops {
    for (name, siding) in state.sidings.all().to_list() {
      if siding.stretch != stretch or names.has(name) { continue }
      last_stop = stops.find_last_where(it => it == stretch) else first_stop
      names.push(name)
      distances = towns.map(town => Distance(distance_rule.distance(state, name, town)))
      along.push(RouteSiding {
        kind: siding.kind,
        room: siding.room(),
        first_stop,
        last_stop,
        distances,
      })
    }
  }

  every_car = state.cars.all().to_list()
  var in_order = every_car.filter(((_, car)) => car.is_in(train_name))
  for siding in names {
    in_order.append(
      every_car.filter(((_, car)) => car.is_on(siding) and car.left_on_run != train.run)
    )
  }

  spots = list.stops.flat_map(stop => stop.spots)
  var loads = List<Load>(), goals = List<Goal>()
  for (name, car) in in_order {
    start = names.find_where(siding => car.is_on(siding))
    destination = names.find(car.destination())
    loads.push(Load { length: car.length, start, destination, town: towns.find(car.destination()) })
    end = spots.first_where(job => job.car == name).map(job => names.find(job.siding))
    goals.push(match end {
      some(some(at)) => if destination == at { :deliver(at) } else { :wait_in_yard(at) }
      else => :stay
    })
  }

  expect goals.count(goal => goal is not :stay) == spots.size
  plan_rules.expect_room_used(along, loads, goals)

  // A list doesn't show whether its rules went round in a circle, so planner.tests covers the rest.
  plan_rules.expect_room_in_order(along, loads, goals, train_keeps_yards: true)
  plan_rules.expect_no_delivery_missed(along, loads, goals)
  plan_rules.expect_best_yards(along, loads, goals)
  plan_rules.expect_no_trade_missed(along, loads, goals)
}

test "trains take turns, and each list gives out room in order and can be worked" (
  any_sidings: [AnySiding; 7],
  any_cars: [AnyCar; 10],
  runs: [Run; 4],
) {
  var state = lay_out(any_sidings, any_cars)
  for number, run in runs {
    train = Name("{run.train}")
    travel(edit state, train, "{run.start}")
    trains.set_route(edit state, train, run.route.map(stop => Name("{stop}")), "run {number}")
    list = switch_list.for_train(state, train)
    expect_fair(state, train, list)
    expect only_forwards(state, list)

    for stop in list.stops {
      travel(edit state, train, stop.stretch)
      for job in stop.pickups { _ = switching.pick_up(edit state, train, job.car) }
      for job in stop.spots {
        expect job.destination == state.car(job.car).destination()
        _ = switching.spot(edit state, train, job.car, job.siding)
      }
    }

    expect state.cars_in(train) == list.stay_aboard
    travel(edit state, train, "home {train}")
  }
}

fn has_jobs(list: SwitchList) -> Bool {
  list.stops.any(stop => not stop.pickups.is_empty() or not stop.spots.is_empty())
}

// Crosses off the stop that the train is leaving. Stops in a row on one stretch are reached at
// once.
fn cross_off_stop(edit paper: SwitchList, to: Str) {
  var here = Stop { stretch: to }
  paper.stops.remove(0)
  while paper.stops.first() is some(next) and next.stretch == to {
    here.pickups.extend(next.pickups)
    here.spots.extend(next.spots)
    paper.stops.remove(0)
  }

  paper.stops.insert(0, here)
}

// The crew crosses each job off a printed list. Between stops, they pass through the `detours`.
test "a crew that works its list gets just the rest of it each time that they ask" (
  any_sidings: [AnySiding; 7],
  any_cars: [AnyCar; 10],
  run: Run,
  detours: [StretchNo?; 8],
) {
  var state = lay_out(any_sidings, any_cars), moves = 0
  train = Name("{run.train}")
  travel(edit state, train, "{run.start}")
  trains.set_route(edit state, train, run.route.map(stop => Name("{stop}")), "run")
  var paper = switch_list.for_train(state, train)
  while has_jobs(paper) {
    expect switch_list.for_train(state, train) == paper
    edit here = paper.stops[0]
    if not here.pickups.is_empty() {
      report_pickup(edit state, train, here.pickups.remove(0).car)
    } else if not here.spots.is_empty() {
      job = here.spots.remove(0)
      report_spot(edit state, train, job.car, job.siding)
    } else {
      to = if detours.get(moves) is some(some(via)) { "{via}" } else { paper.stops[1].stretch }
      travel(edit state, train, to)
      cross_off_stop(edit paper, to)
      moves += 1
    }
  }

  expect state.cars_in(train) == paper.stay_aboard
}

type CarNo = Int where 0 <= it <= 9

type Event =
  | next_job
  | pick_up(CarNo)
  | spot(CarNo, SidingNo)
  | move(StretchNo)
  | edit_car(CarNo, Feet, railroad.Step)
  | remove_car(CarNo)
  | serve(StretchNo, StretchNo?)
  | set_kind(SidingNo, SidingKind)

// Whether the list pulls a car from a yard only to deliver it, or to leave it in a nearer yard.
fn only_forwards(state: State, list: SwitchList) -> Bool {
  spots = list.stops.flat_map(stop => stop.spots)
  for pickup in list.stops.flat_map(stop => stop.pickups) {
    if state.siding(pickup.siding).kind is :industry { continue }
    end = (spots.first_where(job => job.car == pickup.car) else return false).siding
    destination = state.car(pickup.car).destination()
    is_nearer = distance_rule.distance(state, end, destination)
      < distance_rule.distance(state, pickup.siding, destination)
    if end != destination and not (state.siding(end).kind is :yard and is_nearer) { return false }
  }

  true
}

// Whether a list should still be used, found by trying its jobs.
fn still_stands(before: State, train: Name, paper: SwitchList) -> Bool {
  var state = copy before
  for stop in paper.stops {
    travel(edit state, train, stop.stretch)
    for job in stop.pickups {
      _ = switching.pick_up(edit state, train, job.car) catch _ { return false }
    }

    for job in stop.spots {
      if state.cars.get(job.car)?.destination() != job.destination { return false }
      _ = switching.spot(edit state, train, job.car, job.siding) catch _ { return false }
    }
  }

  has_jobs(paper)
    and only_forwards(before, paper)
    and state.cars_in(train).all(car => paper.stay_aboard.has(car))
}

// Makes the event happen, and returns the list that's kept if it's a report.
fn happen(edit state: State, train: Name, event: Event, take list: SwitchList) -> SwitchList? {
  match event {
    :next_job => {
      here = list.stops[0]
      next: Event = if here.pickups.first() is some(job) {
        :pick_up(try job.car.to_int())
      } else if here.spots.first() is some(job) {
        :spot(try job.car.to_int(), try job.siding.to_int())
      } else {
        :move(try (try list.stops.get(1)).stretch.to_int())
      }

      return happen(edit state, train, next, list)
    }
    :pick_up(car) => {
      report_pickup(edit state, train, "{car}")
      for edit stop in list.stops { stop.pickups.retain(job => job.car != "{car}") }
    }
    :spot(car, siding) => {
      report_spot(edit state, train, "{car}", "{siding}")
      for edit stop in list.stops {
        stop.spots.retain(job => job.car != "{car}" or job.siding != "{siding}")
      }
    }
    :move(to) => {
      if state.train(train).at == "{to}" { return none }
      travel(edit state, train, "{to}")
      cross_off_stop(edit list, "{to}")
    }
    :edit_car(car, length, step) => {
      cars.save(edit state, "{car}", Car { ..state.car("{car}"), length, step })
      return none
    }
    :remove_car(car) => {
      cars.remove(edit state, "{car}")
      return none
    }
    :serve(stretch, from) => {
      stretches.save(edit state, "{stretch}", ["junction"], from.map(it => "{it}"))
      return none
    }
    :set_kind(number, kind) => {
      siding = state.siding("{number}")
      sidings.save(edit state, "{number}", siding.stretch, kind, siding.length)
      return none
    }
  }

  list
}

test "whatever the crew and the superintendent do, a list is kept for just as long as it stands" (
  any_sidings: [AnySiding; 7],
  any_cars: [AnyCar; 10],
  run: Run,
  events: [Event; 24],
) {
  var state = lay_out(any_sidings, any_cars), kept: SwitchList? = none
  train = Name("{run.train}")
  travel(edit state, train, "{run.start}")
  trains.set_route(edit state, train, run.route.map(stop => Name("{stop}")), "run")
  for event in events {
    var afresh = copy state
    afresh.kept_lists.clear()
    var expected = switch_list.for_train(afresh, train)
    if kept is some(paper) and still_stands(state, train, paper) {
      expected = SwitchList {
        ..paper,
        stay_aboard: paper.stay_aboard.filter(car => state.cars_in(train).has(car)),
      }
    }

    expect switch_list.for_train(state, train) == expected and only_forwards(state, expected)
    crossed_off = happen(edit state, train, event, expected) catch _ { continue }
    if crossed_off is not none { kept = crossed_off }
  }
}

fn expect_undone(
  before: State,
  train: Name,
  make: fn(edit State) -> railroad.Move fails error.Error,
) {
  var state = copy before
  _ = crew_report.make(edit state, train, none, make) catch _ { return }
  _ = undo.take_back(edit state, train)
  expect state.cars.all().to_list() == before.cars.all().to_list()
  expect state.sidings.all().to_list() == before.sidings.all().to_list()
  expect state.train(train) == before.train(train)
  expect switch_list.for_train(state, train) == switch_list.for_train(before, train)
}

test "whatever came before, undoing a report gives back the cars, the train and its list" (
  any_sidings: [AnySiding; 7],
  any_cars: [AnyCar; 10],
  run: Run,
  steps: [(Event, CarNo, StretchNo); 12],
) {
  var state = lay_out(any_sidings, any_cars)
  train = Name("{run.train}")
  travel(edit state, train, "{run.start}")
  trains.set_route(edit state, train, run.route.map(stop => Name("{stop}")), "run")
  for (event, car, stretch) in steps {
    warrants.grant(edit state, train, ["{stretch}"])
    expect_undone(state, train, it => warrants.move_train(edit it, train, "{stretch}"))
    expect_undone(state, train, it => switching.pick_up(edit it, train, "{car}"))
    for siding in state.sidings_at(state.train(train).at) {
      expect_undone(state, train, it => switching.spot(edit it, train, "{car}", siding))
    }

    list = switch_list.for_train(state, train)
    _ = happen(edit state, train, event, list) catch _ { continue }
  }
}

// Makes up a train, has its crew work its list, and ends it. Returns how many cars it delivered.
fn run_turn(edit state: State, from: Name, to: Name, run: Str) -> Int {
  trains.make_up(edit state, "turn", from, crew: [], run)
  trains.set_route(edit state, "turn", [to, from], run)
  list = switch_list.for_train(state, "turn")
  expect only_forwards(state, list)
  for stop in list.stops { work_stop(edit state, "turn", stop) }
  trains.end(edit state, "turn")
  list.stops.sum(stop => stop.spots.count(job => job.siding == job.destination))
}

// Each yard's turn works its own town, and a third train runs between the yards. Every siding is
// full, and every car goes back and forth between the two towns.
test "a full layout with two yards is still delivering cars after many evenings" {
  var state = State {}
  for (name, served_from, kind, size) in [
    ("west", "west", SidingKind.yard, 6),
    ("east", "east", SidingKind.yard, 6),
    ("mill", "west", SidingKind.industry, 2),
    ("farm", "east", SidingKind.industry, 2),
  ] {
    stretches.save(edit state, name, ["junction"], served_from)
    sidings.save(edit state, name, name, kind, size)
  }

  for (name, siding) in state.sidings.all().to_list() {
    for at in 0..siding.length {
      car = Car { length: 1, place: :siding(name), waybill: ["mill", "farm", "mill", "farm"] }
      cars.add(edit state, "{name} {at}", Car { ..car, step: 1 + at % 2 })
    }
  }

  for evening in 0..15 {
    delivered = run_turn(edit state, "west", "mill", "{evening} west")
      + run_turn(edit state, "east", "farm", "{evening} east")
    _ = run_turn(edit state, "west", "east", "{evening} transfer")
    expect delivered == 4
  }
}

test "a crew can work a printed list to its end" (
  wanted: [DrawnCar; 10],
  route: [drawn_line.StretchNo; 3],
) {
  var state = set_up_run(wanted, route)
  list = switch_list.for_train(state, "0")
  for stop in list.stops {
    travel(edit state, "0", stop.stretch)
    for job in stop.pickups {
      expect state.car(job.car).is_on(job.siding)
      report_pickup(edit state, "0", job.car)
    }

    for job in stop.spots {
      step = state.car(job.car).step
      report_spot(edit state, "0", job.car, job.siding)
      expect (state.car(job.car).step != step) == (job.siding == job.destination)
      expect job.siding == job.destination or state.siding(job.siding).kind is :yard
    }
  }

  expect state.cars_in("0") == list.stay_aboard
}

// A list that's planned afresh may share out tight room differently from the last. So a car that
// one list had a place for can end up waiting in the train, and the last list has to say so.
test "a crew that asks again after every job comes to an end, and handles no car twice" (
  wanted: [DrawnCar; 10],
  route: [drawn_line.StretchNo; 3],
  keeps_lists: Bool,
) {
  var state = set_up_run(wanted, route), picked_up = Set<Text>()
  loop {
    if not keeps_lists { state.kept_lists.clear() }
    stops = switch_list.for_train(state, "0").stops
    if stops[0].pickups.first() is some(job) {
      expect not picked_up.has(job.car)
      picked_up.add(job.car)
      report_pickup(edit state, "0", job.car)
    } else if stops[0].spots.first() is some(job) {
      report_spot(edit state, "0", job.car, job.siding)
    } else {
      travel(edit state, "0", (stops.get(1) else break).stretch)
    }
  }

  expect state.cars_in("0") == switch_list.for_train(state, "0").stay_aboard
}
