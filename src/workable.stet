// What makes a switch list safe to work, and the proof that a crew can work such a list.
import ./distances { Distances }
import ./railroad { Job, Name, Stop, Train }
import ./state { State }
import ./switch_list
import ./switching

pub spec fn is_workable(state: State, train: Str, stops: [Stop]) -> Bool {
  has_jobs_in_reach(state, stops)
    and handles_cars_once(stops)
    and spots_cars_aboard(state, train, stops)
    and every done in 0..=stops.size { fits_after(state, stops[..done]) }
}

// A stop's pickups come before its spots, so a siding is fullest at the end of one.
pub spec fn fits_after(state: State, stops: [Stop]) -> Bool {
  every name: Text {
    if state.sidings.row(name) is some(siding) {
      siding.occupied - room_gained(state, stops, name) <= siding.length
    }
  }
}

pub spec fn has_jobs_in_reach(state: State, stops: [Stop]) -> Bool {
  every stop in stops {
    (every job in stop.pickups {
      is_in_reach(state, stop.stretch, job) and stands_on_siding(state, job)
    }) and every job in stop.spots { is_in_reach(state, stop.stretch, job) }
  }
}

pub spec fn is_in_reach(state: State, stretch: Text, job: Job) -> Bool {
  state.sidings.row(job.siding)?.stretch == stretch
}

pub spec fn stands_on_siding(state: State, job: Job) -> Bool {
  state.cars.row(job.car) is some(car) and car.place is :siding(name) and name == job.siding
}

pub spec fn is_aboard(state: State, train: Str, name: Text) -> Bool {
  state.cars.row(name) is some(car) and car.place is :train(carrier) and carrier == train
}

// No car is picked up twice, or spotted twice.
pub spec fn handles_cars_once(stops: [Stop]) -> Bool {
  every a, one in stops {
    every b, other in stops {
      share_no_car(one.pickups, other.pickups, a == b)
        and share_no_car(one.spots, other.spots, a == b)
    }
  }
}

pub spec fn share_no_car(some_jobs: [Job], others: [Job], is_one_list: Bool) -> Bool {
  every i, job in some_jobs {
    every j, other in others { job.car != other.car or (is_one_list and i == j) }
  }
}

// A car that's spotted was in the train from the start, or has been picked up by then.
pub spec fn spots_cars_aboard(state: State, train: Str, stops: [Stop]) -> Bool {
  every at, stop in stops {
    every job in stop.spots {
      is_aboard(state, train, job.car)
        or any earlier in 0..=at { has_car(stops[earlier].pickups, job.car) }
    }
  }
}

pub spec fn has_car(jobs: [Job], car: Text) -> Bool {
  any job in jobs { job.car == car }
}

// Each car that's pulled from a yard is then spotted on its destination, or in a nearer yard.
pub spec fn never_shuttles(state: State, distances: Distances, stops: [Stop]) -> Bool {
  every stop in stops {
    every pickup in stop.pickups {
      if is_yard(state, pickup.siding) { is_forwarded(state, distances, stops, pickup) }
    }
  }
}

pub spec fn is_forwarded(state: State, distances: Distances, stops: [Stop], pickup: Job) -> Bool {
  any stop in stops {
    any spot in stop.spots {
      spot.car == pickup.car and is_forward(state, distances, pickup, spot.siding)
    }
  }
}

pub spec fn has_spot(stops: [Stop], car: Text, siding: Text) -> Bool {
  any stop in stops {
    any spot in stop.spots { spot.car == car and spot.siding == siding }
  }
}

pub spec fn is_forward(state: State, distances: Distances, pickup: Job, end: Text) -> Bool {
  car = state.cars.row(pickup.car) else return false
  destination = car.waybill[car.step - 1]
  end == destination
    or (is_yard(state, end) and distances.says_nearer(end, pickup.siding, destination))
}

pub spec fn is_yard(state: State, siding: Text) -> Bool { state.sidings.row(siding)?.kind == :yard }

// The length of the cars that these stops take off a siding, less that of those that they leave.
pub spec fn room_gained(state: State, stops: [Stop], siding: Text) -> Int {
  stops.sum(stop => length_at(state, stop.pickups, siding) - length_at(state, stop.spots, siding))
}

pub spec fn length_at(state: State, jobs: [Job], siding: Text) -> Int {
  claim result >= 0

  jobs.sum(job => if job.siding == siding { length_of(state, job.car) } else { 0 })
}

pub spec fn length_of(state: State, name: Text) -> Int {
  claim result >= 0

  if state.cars.row(name) is some(car) { car.length } else { 0 }
}

// Whatever the state, no job on a train's list is refused if the crew does them in turn and nothing
// else changes. This puts the train at each stop, since getting there is up to the dispatcher.
// The server never calls it.
pub fn work_list(edit state: State, train: Name) {
  claim succeeds == ((old state).trains.row(train) is not none)

  list = switch_list.for_train(state, train)
  work(edit state, train, list.stops)
}

fn work(edit state: State, train: Name, stops: [Stop]) {
  proved require state.trains.row(train) is not none and is_workable(state, train, stops)
  claim succeeds

  spec start = state
  for at, stop in stops {
    // Each car is where the rest of the list expects it, and the sidings have filled as planned.
    invariant has_cars_ready(start, state, train, stops, at, 0, 0)
    invariant every name: Text {
      occupied(state, name) == occupied(start, name) - room_gained(start, stops[..at], name)
    }

    state.trains.put(train, Train { ..state.train(train), at: stop.stretch })
    do_pickups(edit state, train, stops, at, proof_only(start))
    do_spots(edit state, train, stops, at, proof_only(start))
  }
}

// `start` is the state that the list was made for.
fn do_pickups(edit state: State, train: Name, stops: [Stop], at: Size, start: ProofOnly<State>) {
  proved require at < stops.size and state.trains.row(train)?.at == stops[at].stretch
  proved require has_jobs_in_reach(start, stops) and handles_cars_once(stops)
  proved require has_same_layout(start, state)
    and has_cars_ready(start, state, train, stops, at, 0, 0)
  claim succeeds and identical(state.trains, (old state).trains)
  claim has_same_layout(start, state)
    and has_cars_ready(start, state, train, stops, at, stops[at].pickups.size, 0)
  claim every name: Text {
    occupied(state, name) == occupied(old state, name) - length_at(start, stops[at].pickups, name)
  }

  for done, job in stops[at].pickups {
    invariant has_same_layout(start, state)
    invariant has_cars_ready(start, state, train, stops, at, done, 0)
    invariant every name: Text {
      occupied(state, name)
        == occupied(old state, name) - length_at(start, stops[at].pickups[..done], name)
    }

    _ = switching.pick_up(edit state, train, job.car)
  }
}

fn do_spots(edit state: State, train: Name, stops: [Stop], at: Size, start: ProofOnly<State>) {
  proved require at < stops.size and state.trains.row(train)?.at == stops[at].stretch
  proved require has_jobs_in_reach(start, stops)
    and handles_cars_once(stops)
    and spots_cars_aboard(start, train, stops)
  proved require has_same_layout(start, state)
    and has_cars_ready(start, state, train, stops, at, stops[at].pickups.size, 0)
  proved require every name: Text {
    if state.sidings.row(name) is some(siding) {
      siding.occupied + length_at(start, stops[at].spots, name) <= siding.length
    }
  }

  claim succeeds and identical(state.trains, (old state).trains)
  claim has_same_layout(start, state) and has_cars_ready(start, state, train, stops, at + 1, 0, 0)
  claim every name: Text {
    occupied(state, name) == occupied(old state, name) + length_at(start, stops[at].spots, name)
  }

  spots = stops[at].spots
  for done, job in spots {
    invariant has_same_layout(start, state)
    invariant has_cars_ready(start, state, train, stops, at, stops[at].pickups.size, done)
    invariant every name: Text {
      occupied(state, name) == occupied(old state, name) + length_at(start, spots[..done], name)
    }

    prove length_at(start, spots[..done], job.siding) + length_of(start, job.car)
      <= length_at(start, spots, job.siding)
    _ = switching.spot(edit state, train, job.car, job.siding)
  }
}

spec fn occupied(state: State, siding: Text) -> Int { state.sidings.row(siding)?.occupied else 0 }

spec fn has_same_layout(start: State, state: State) -> Bool {
  (every name: Text { state.cars.row(name)?.length == start.cars.row(name)?.length })
    and (every name: Text {
      state.sidings.row(name)?.length == start.sidings.row(name)?.length
    })
    and every name: Text {
      state.sidings.row(name)?.stretch == start.sidings.row(name)?.stretch
    }
}

// The crew is at stop `at`, and has done that many of its pickups and spots. Each car that's still
// to be picked up is on its siding. Each that's still to be spotted is aboard, if it started there
// or has been picked up.
spec fn has_cars_ready(
  start: State,
  state: State,
  train: Name,
  stops: [Stop],
  at: Int,
  pickups: Int,
  spots: Int,
) -> Bool {
  every a, stop in stops {
    (every i, job in stop.pickups { is_done(a, i, at, pickups) or stands_on_siding(state, job) })
      and every i, job in stop.spots {
        is_done(a, i, at, spots)
          or is_aboard(state, train, job.car)
          or (not is_aboard(start, train, job.car)
            and is_still_standing(stops, job.car, at, pickups))
      }
  }
}

spec fn is_still_standing(stops: [Stop], car: Text, at: Int, pickups: Int) -> Bool {
  every a, stop in stops {
    every i, job in stop.pickups { job.car != car or not is_done(a, i, at, pickups) }
  }
}

spec fn is_done(stop: Int, job: Int, at: Int, done: Int) -> Bool {
  stop < at or (stop == at and job < done)
}
