// Crews work their lists on drawn layouts. The proof shows that no job is refused, which an empty
// list would meet too. These also check what each list ought to hold.
import ./distance_rule { only_forwards }
import ./distances { Distance }
import ./plan_rules
import ./planner { Goal, Load, RouteSiding }
import ./railroad { SwitchList }
import ./testing/crew { report_pickup, report_spot, travel }
import ./testing/drawn_junction { AnyCar, AnySiding, Run, lay_out, start_run }
import ./testing/drawn_line { DrawnCar, StretchNo, set_up_run }

// Reads the list back as a plan, with its cars in the order that NOTES.md gives, and checks that.
fn expect_fair(state: State, train_name: Str, list: SwitchList) {
  train = state.train(train_name)
  stops = list.stops.map(stop => stop.stretch)
  expect stops == [train.at] + train.route.map(stop => Text(stop))

  // Each siding is a town of its own.
  towns = state.sidings.all().keys()
  var names = List<Text>(), along = List<RouteSiding>()
  for first_stop, stretch in stops {
    for (name, siding) in state.sidings.all().to_list() {
      if siding.stretch != stretch or names.has(name) { continue }
      last_stop = stops.find_last_where(it => it == stretch) else first_stop
      names.push(name)
      distances = towns.map(town => Distance(distance_rule.distance(state, name, town)))
      along.push(RouteSiding {
        kind: siding.kind,
        room: siding.room(),
        first_stop,
        last_stop,
        distances,
      })
    }
  }

  every_car = state.cars.all().to_list()
  var in_order = every_car.filter(((_, car)) => car.is_in(train_name))
  for siding in names {
    in_order.append(
      every_car.filter(((_, car)) => car.is_on(siding) and car.left_on_run != train.run)
    )
  }

  spots = list.stops.flat_map(stop => stop.spots)
  var loads = List<Load>(), goals = List<Goal>()
  for (name, car) in in_order {
    start = names.find_where(siding => car.is_on(siding))
    destination = names.find(car.destination())
    loads.push(Load { length: car.length, start, destination, town: towns.find(car.destination()) })
    end = spots.first_where(job => job.car == name).map(job => names.find(job.siding))
    goals.push(match end {
      some(some(at)) => if destination == at { :deliver(at) } else { :wait_in_yard(at) }
      else => :stay
    })
  }

  expect goals.count(goal => goal is not :stay) == spots.size
  plan_rules.expect_room_used(along, loads, goals)
  is_circular = planner.goes_in_circle(along, loads, goals)
  plan_rules.expect_room_in_order(along, loads, goals, train_keeps_yards: is_circular)
  plan_rules.expect_no_delivery_missed(along, loads, goals)
  plan_rules.expect_best_yards(along, loads, goals)
  plan_rules.expect_no_trade_missed(along, loads, goals)
}

test "trains take turns, and each list gives out room in order and can be worked" (
  any_sidings: [AnySiding; 7],
  any_cars: [AnyCar; 10],
  runs: [Run; 4],
) {
  var state = lay_out(any_sidings, any_cars)
  for number, run in runs {
    train = start_run(edit state, run, "run {number}")
    list = switch_list.for_train(state, train)
    expect_fair(state, train, list)
    expect only_forwards(state, list)

    for stop in list.stops {
      travel(edit state, train, stop.stretch)
      for job in stop.pickups { _ = switching.pick_up(edit state, train, job.car) }
      for job in stop.spots {
        expect job.destination == state.car(job.car).destination()
        _ = switching.spot(edit state, train, job.car, job.siding)
      }
    }

    expect state.cars_in(train) == list.stay_aboard
    travel(edit state, train, "home {train}")
  }
}

test "a crew can work a printed list to its end" (wanted: [DrawnCar; 10], route: [StretchNo; 3]) {
  var state = set_up_run(wanted, route)
  list = switch_list.for_train(state, "0")
  for stop in list.stops {
    travel(edit state, "0", stop.stretch)
    for job in stop.pickups {
      expect state.car(job.car).is_on(job.siding)
      report_pickup(edit state, "0", job.car)
    }

    for job in stop.spots {
      step = state.car(job.car).step
      report_spot(edit state, "0", job.car, job.siding)
      expect (state.car(job.car).step != step) == (job.siding == job.destination)
      expect job.siding == job.destination or state.siding(job.siding).kind is :yard
    }
  }

  expect state.cars_in("0") == list.stay_aboard
}

// A list that's planned afresh may share out tight room differently from the last. So a car that
// one list had a place for can end up waiting in the train, and the last list has to say so.
test "a crew that asks again after every job comes to an end, and handles no car twice" (
  wanted: [DrawnCar; 10],
  route: [StretchNo; 3],
  keeps_lists: Bool,
) {
  var state = set_up_run(wanted, route), picked_up = Set<Text>()
  loop {
    if not keeps_lists { state.kept_lists.clear() }
    stops = switch_list.for_train(state, "0").stops
    if stops[0].pickups.first() is some(job) {
      expect not picked_up.has(job.car)
      picked_up.add(job.car)
      report_pickup(edit state, "0", job.car)
    } else if stops[0].spots.first() is some(job) {
      report_spot(edit state, "0", job.car, job.siding)
    } else {
      travel(edit state, "0", (stops.get(1) else break).stretch)
    }
  }

  expect state.cars_in("0") == switch_list.for_train(state, "0").stay_aboard
}
