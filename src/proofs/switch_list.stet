// The terms and lemmas that show `for_train`'s list to be workable.
part of switch_list

// Each siding is listed with its room, and with two stops that are on its stretch.
spec fn Way.matches(self, state: State) -> Bool {
  every at, listed in @sidings {
    state.sidings.row(@names[at]) is some(siding)
      and listed.room == siding.length - siding.occupied
      and listed.first_stop <= listed.last_stop < @stretches.size
      and @stretches[listed.first_stop] == siding.stretch
      and @stretches[listed.last_stop] == siding.stretch
  }
}

// Each siding is listed with its kind and distances.
spec fn Way.measures(self, state: State, distances: Distances) -> Bool {
  identical(@towns, distances.towns) and every at, listed in @sidings {
    state.sidings.row(@names[at])?.kind == listed.kind
      and listed.distances == (distances.yards.get(@names[at]) else [])
  }
}

spec fn can_handle(state: State, train: Str, way: Way, name: Text, car: Car) -> Bool {
  state.cars.row(name) == car and match car.place {
    :train(carrier) => carrier == train
    :siding(siding) => way.positions.has(siding)
  }
}

spec fn has_no_repeats(cars: [(Text, Car)]) -> Bool {
  every j in 0..cars.size {
    every i in 0..j { cars[i].0 != cars[j].0 }
  }
}

spec fn has_no_job(stops: [Stop], car: Text) -> Bool {
  every stop in stops {
    not workable.has_car(stop.pickups, car) and not workable.has_car(stop.spots, car)
  }
}

// All of `is_workable` but the room, which is known only once every job has been added.
spec fn is_safe_so_far(state: State, train: Str, way: Way, stops: [Stop]) -> Bool {
  stops.size == way.stretches.size
    and (every at, stop in stops { stop.stretch == way.stretches[at] })
    and workable.has_jobs_in_reach(state, stops)
    and workable.handles_cars_once(stops)
    and workable.spots_cars_aboard(state, train, stops)
    and clears_sidings_first(way, stops)
}

spec fn Way.first_stop_at(self, siding: Text) -> Int? {
  Int((try @sidings.get(try @positions.get(siding))).first_stop)
}

// A siding's pickups are all at its first stop, and none of its spots is before that.
spec fn clears_sidings_first(way: Way, stops: [Stop]) -> Bool {
  every at, stop in stops {
    (every job in stop.pickups { way.first_stop_at(job.siding) == at })
      and every job in stop.spots { way.first_stop_at(job.siding) is some(first) and first <= at }
  }
}

proof fn adding_a_pickup(
  state: State,
  train: Str,
  way: Way,
  before: [Stop],
  after: [Stop],
  at: Int,
  job: Job,
) {
  require is_safe_so_far(state, train, way, before) and has_no_job(before, job.car)
  require 0 <= at < before.size and after.size == before.size
  require every i in 0..after.size { i == at or after[i] == before[i] }
  require after[at].stretch == before[at].stretch and after[at].spots == before[at].spots
  require after[at].pickups == before[at].pickups + [job]
  require way.first_stop_at(job.siding) == at and workable.stands_on_siding(state, job)
  require workable.is_in_reach(state, way.stretches[at], job)
  claim is_safe_so_far(state, train, way, after)
  claim every name: Text {
    workable.room_gained(state, after, name)
      == workable.room_gained(state, before, name) + workable.length_at(state, [job], name)
  }

  prove after == before.with_item_at(at, after[at])
}

proof fn adding_a_spot(
  state: State,
  train: Str,
  way: Way,
  before: [Stop],
  after: [Stop],
  at: Int,
  job: Job,
) {
  require is_safe_so_far(state, train, way, before)
  require every stop in before { not workable.has_car(stop.spots, job.car) }
  require 0 <= at < before.size and after.size == before.size
  require every i in 0..after.size { i == at or after[i] == before[i] }
  require after[at].stretch == before[at].stretch and after[at].pickups == before[at].pickups
  require after[at].spots == before[at].spots + [job]
  require way.first_stop_at(job.siding) is some(first) and first <= at
  require workable.is_in_reach(state, way.stretches[at], job)
  require workable.is_aboard(state, train, job.car)
    or any earlier in 0..=at { workable.has_car(before[earlier].pickups, job.car) }
  claim is_safe_so_far(state, train, way, after)
  claim every name: Text {
    workable.room_gained(state, after, name)
      == workable.room_gained(state, before, name) - workable.length_at(state, [job], name)
  }

  prove after == before.with_item_at(at, after[at])
}

// A siding is untouched until its first stop, and only fills up after that. So if its cars fit at
// the end, they fit all along.
proof fn fits_at_each_stop(state: State, way: Way, stops: [Stop]) {
  require way.matches(state) and clears_sidings_first(way, stops)
  require every at, name in way.names {
    way.sidings[at].room + workable.room_gained(state, stops, name) >= 0
  }

  claim every done in 0..=stops.size { workable.fits_after(state, stops[..done]) } by {
    prove every name: Text {
      gained = workable.room_gained(state, stops[..done], name)
      if way.first_stop_at(name) is some(first) and first < done {
        gained >= workable.room_gained(state, stops, name)
      } else {
        gained == 0
      }
    } by {
      if way.first_stop_at(name) is some(first) and first < done {
        without_pickups(state, stops[done..], name)
      } else {
        without_pickups(state, stops[..done], name)
      }
    }
  }
}

proof fn without_pickups(state: State, stops: [Stop], siding: Text) {
  require every stop in stops {
    every job in stop.pickups { job.siding != siding }
  }

  claim workable.room_gained(state, stops, siding) <= 0
  claim if every stop in stops {
    every job in stop.spots { job.siding != siding }
  } {
    workable.room_gained(state, stops, siding) == 0
  }
}
