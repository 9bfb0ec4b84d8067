// The list that a crew has started. Which of its jobs are done is read from where the cars are, so
// a correction can take a job back, or stand in for its report.
import ./distances { Distances }
import ./railroad { Job, KeptList, Move, Stop, SwitchList, Train }
import ./state { State }
import ./workable

// The `list` is the one that stood just before the `report`.
pub fn keep(edit state: State, train: Str, take list: SwitchList, report: Move) {
  state.kept_lists.put(train, KeptList { list, report })
}

// What's left of the train's kept list, or none if its list has to be planned afresh.
pub fn rest(state: State, name: Str, train: Train, distances: Distances) -> SwitchList? {
  claim if result is some(list) { workable.is_workable(state, name, list.stops) }
  claim if result is some(list) { workable.never_shuttles(state, distances, list.stops) }

  list = cross_off(state, name, train, try state.kept_lists.get(name))
  stands = list.stops.any(stop => not stop.pickups.is_empty() or not stop.spots.is_empty())
    and can_be_worked(state, name, list.stops)
    and has_same_destinations(state, list.stops)
    and names_cars_aboard(state, name, list)
    and forwards_yard_cars(state, distances, list.stops)
  if stands { list } else { none }
}

fn cross_off(state: State, name: Str, train: Train, kept: KeptList) -> SwitchList {
  var stops = stops_left(kept.list.stops, train), spotted = Set<Text>()
  for edit stop in stops {
    for job in stop.spots {
      if is_spotted(state, train, kept.report, job) { spotted.add(job.car) }
    }

    stop.spots.retain(job => not spotted.has(job.car))
  }

  for edit stop in stops {
    stop.pickups.retain(job => not spotted.has(job.car) and not is_aboard(state, name, job.car))
  }

  SwitchList {
    stops,
    stay_aboard: kept.list.stay_aboard.filter(car => is_aboard(state, name, car)),
  }
}

// The first is where the train stands, which has no jobs if it's only passing through.
fn stops_left(stops: [Stop], train: Train) -> List<Stop> {
  // Setting the route drops the list, so the route is still the end of its stops.
  next = stops.size - train.route.size

  // Stops in a row on one stretch are all reached at once.
  first = stops[..next].find_last_where(stop => stop.stretch != train.at).map(at => at + 1) else 0
  var left: List<Stop> = [
    Stop {
      stretch: train.at,
      pickups: stops[first..next].flat_map(stop => stop.pickups),
      spots: stops[first..next].flat_map(stop => stop.spots),
    },
  ]

  left.extend(stops[next..])
  left
}

fn is_spotted(state: State, train: Train, last_report: Move, job: Job) -> Bool {
  // A car that has been taken off the layout may have been spotted first.
  car = state.cars.get(job.car)
    else return last_report is :car(move)
      and move.car == job.car
      and move.to is :siding(siding)
      and siding == job.siding

  // A car can stand on its destination without having been delivered.
  car.is_on(job.siding) and (job.siding != job.destination or car.left_on_run == train.run)
}

fn is_aboard(state: State, train: Str, name: Str) -> Bool {
  state.cars.get(name) is some(car) and car.is_in(train)
}

// Every car that a list handles has a spot.
fn has_same_destinations(state: State, stops: [Stop]) -> Bool {
  stops.all(stop => stop.spots.all(job => {
    state.cars.get(job.car) is some(car) and car.destination() == job.destination
  }))
}

fn names_cars_aboard(state: State, train: Str, list: SwitchList) -> Bool {
  var named = Set.of(list.stay_aboard)
  for stop in list.stops {
    for job in stop.spots { named.add(job.car) }
  }

  state.cars_in(train).all(car => named.has(car))
}

// Whether each car that's to be pulled from a yard is to be delivered, or left in a nearer yard.
fn forwards_yard_cars(state: State, distances: Distances, stops: [Stop]) -> Bool {
  claim if result { workable.never_shuttles(state, distances, stops) }

  ends = spotted_on(stops)
  stops.all(stop => stop.pickups.all(job => {
    if not state.is_yard(job.siding) { return true }
    (some(car), some(end)) = (state.cars.get(job.car), ends.get(job.car)) else return false
    end == car.destination()
      or (state.is_yard(end) and distances.is_nearer(end, job.siding, car.destination()))
  }))
}

// The siding that each car is to be left on.
fn spotted_on(stops: [Stop]) -> Map<Text, Text> {
  claim every car, siding in result { workable.has_spot(stops, car, siding) }

  var ends = Map<Text, Text>()
  for stop in stops {
    invariant every car, siding in ends { workable.has_spot(stops, car, siding) }

    for job in stop.spots {
      invariant every car, siding in ends { workable.has_spot(stops, car, siding) }

      ends[job.car] = job.siding
    }
  }

  ends
}

// Whether each of the jobs would be accepted in its turn.
fn can_be_worked(state: State, train: Str, stops: [Stop]) -> Bool {
  claim if result { workable.is_workable(state, train, stops) }

  stops.all(stop => is_in_reach(state, stop))
    and has_cars_in_turn(state, train, stops)
    and fits(state, stops)
}

fn is_in_reach(state: State, stop: Stop) -> Bool {
  stop.pickups.all(job => {
    state.sidings.get(job.siding)?.stretch == stop.stretch
      and state.cars.get(job.car) is some(car)
      and car.is_on(job.siding)
  }) and stop.spots.all(job => state.sidings.get(job.siding)?.stretch == stop.stretch)
}

fn has_cars_in_turn(state: State, train: Str, stops: [Stop]) -> Bool {
  claim if result {
    workable.handles_cars_once(stops) and workable.spots_cars_aboard(state, train, stops)
  }

  var picked_up = Set<Text>(), spotted = Set<Text>()
  for at, stop in stops {
    invariant workable.handles_cars_once(stops[..at])
    invariant workable.spots_cars_aboard(state, train, stops[..at])
    invariant every car: Text {
      picked_up.has(car) == any earlier in 0..at { workable.has_car(stops[earlier].pickups, car) }
    }

    invariant every earlier in 0..at {
      every job in stops[earlier].spots { spotted.has(job.car) }
    }

    is_in_turn = add_new_cars(edit picked_up, stop.pickups)
      and add_new_cars(edit spotted, stop.spots)
      and stop.spots.all(job => picked_up.has(job.car) or is_aboard(state, train, job.car))
    if not is_in_turn { return false }
  }

  true
}

// Returns false if a car has been seen already.
fn add_new_cars(edit seen: Set<Text>, jobs: [Job]) -> Bool {
  claim if result {
    workable.share_no_car(jobs, jobs, true)
      and (every job in jobs { not (old seen).has(job.car) })
      and every car: Text {
        seen.has(car) == ((old seen).has(car) or workable.has_car(jobs, car))
      }
  }

  for done, job in jobs {
    invariant workable.share_no_car(jobs[..done], jobs[..done], true)
    invariant every car: Text {
      seen.has(car) == ((old seen).has(car) or workable.has_car(jobs[..done], car))
    }

    if seen.has(job.car) { return false }
    seen.add(job.car)
  }

  true
}

fn fits(state: State, stops: [Stop]) -> Bool {
  claim if result {
    every done in 0..=stops.size { workable.fits_after(state, stops[..done]) }
  }

  var pulled = Map<Text, Int>(), left = Map<Text, Int>()
  for at, stop in stops {
    invariant every done in 0..=at { workable.fits_after(state, stops[..done]) }
    invariant every name: Text {
      total(pulled, name) - total(left, name) == workable.room_gained(state, stops[..at], name)
    }

    add_lengths(edit pulled, state, stop.pickups)
    add_lengths(edit left, state, stop.spots)
    has_room = stop.spots.all(job => {
      state.sidings.get(job.siding) is some(siding)
        and total(left, job.siding) - total(pulled, job.siding) <= siding.room()
    })

    if not has_room { return false }
  }

  true
}

// Adds each car's length to the total for its job's siding.
fn add_lengths(edit totals: Map<Text, Int>, state: State, jobs: [Job]) {
  claim every name: Text {
    total(totals, name) == total(old totals, name) + workable.length_at(state, jobs, name)
  }

  for done, job in jobs {
    invariant every name: Text {
      total(totals, name) == total(old totals, name) + workable.length_at(state, jobs[..done], name)
    }

    car = state.cars.get(job.car) else panic("a job's car has been found")
    totals.get_or_insert(job.siding, 0) += car.length
  }
}

fn total(totals: Map<Text, Int>, siding: Text) -> Int { totals.get(siding) else 0 }
