// A crew's list of cars to pick up and spot. It's planned afresh, unless the crew has started one
// that still stands.
part proofs/switch_list

import server/http { Request, SignedIn }
import server/verbs { Verbs }
import ./distances { Distances }
import ./kept_list
import ./planner { Goal, Load, Plan, RouteSiding }
import ./railroad { Car, Job, Stop, SwitchList, Train }
import ./state { database, State }
import ./workable

pub fn add_routes(edit router: http.Router<Text>) {
  router.read("GET /trains/:train/switch-list", show)
}

// An `earlier` plan only saves time, and is ignored if it's out of date.
pub fn for_train(state: State, train_name: Str, earlier: Plan? = none) -> SwitchList {
  claim succeeds == (state.trains.row(train_name) is not none)
  claim if succeeds { workable.is_workable(state, train_name, result.stops) }
  claim if succeeds {
    state.trains.row(train_name) is some(it)
      and workable.never_shuttles(state, Distances.along(state, it), result.stops)
  }

  train = state.train(train_name)
  distances = Distances.along(state, train)
  kept_list.rest(state, train_name, train, distances)
    else plan_afresh(state, train_name, train, distances, earlier)
}

// A report needs the train's list, but other writers wait for a change, and it's stopped after
// about a second. So `crew_report.handle` calls this first. There's no plan if the list won't need
// one.
pub fn plan_ahead(request: Request, train_name: Str) -> Plan? {
  database.read(request, state => {
    train = try state.trains.get(train_name)
    distances = Distances.along(state, train)
    if kept_list.rest(state, train_name, train, distances) is not none { return none }
    way = Way.of(state, train, distances)
    cars = cars_to_handle(state, train_name, train.run, way)
    Plan.of(way.sidings, cars.map(((_, car)) => way.load_of(car)))
  })
}

fn plan_afresh(
  state: State,
  train_name: Str,
  train: Train,
  distances: Distances,
  earlier: Plan?,
) -> SwitchList {
  claim succeeds and workable.is_workable(state, train_name, result.stops)
  claim if succeeds { workable.never_shuttles(state, distances, result.stops) }

  way = Way.of(state, train, distances)
  cars = cars_to_handle(state, train_name, train.run, way)
  loads = cars.map(((_, car)) => way.load_of(car))
  goals = planner.plan_again(way.sidings, loads, earlier)

  var list = SwitchList { stops: way.stretches.map(stretch => Stop { stretch }) }
  for index, goal in goals {
    // The jobs so far are safe, none is for a car still to come, and they use room as planned.
    invariant is_safe_so_far(state, train_name, way, list.stops)
    invariant workable.never_shuttles(state, distances, list.stops)
    invariant every later in index..cars.size { has_no_job(list.stops, cars[later].0) }
    invariant every at, name in way.names {
      workable.room_gained(state, list.stops, name)
        == range_list(0, index).sum(i => planner.gain_at(loads, goals, i, at))
    }

    (name, car) = cars[index]
    if goal is not :stay {
      add_jobs(
        edit list.stops,
        way,
        name,
        car,
        goal,
        proof_only(state),
        proof_only(Text(train_name)),
        proof_only(distances),
      )
    } else if loads[index].start is none {
      list.stay_aboard.push(name)
    }
  }

  proof fits_at_each_stop(state, way, list.stops)
  list
}

// The train's own cars have first call on any room. It isn't sent back for cars that it has left.
fn cars_to_handle(state: State, train_name: Str, run: Str, way: Way) -> List<(Text, Car)> {
  claim every (name, car) in result { can_handle(state, train_name, way, name, car) }
  claim has_no_repeats(result)

  var cars = state.cars.all_with_key(it => it.train, train_name).to_list()
  for at, siding in way.names {
    invariant every (name, car) in cars { can_handle(state, train_name, way, name, car) }
    invariant every (_, car) in cars {
      if car.place is :siding(name) { way.positions.get(name) is some(earlier) and earlier < at }
    }

    invariant has_no_repeats(cars)

    standing = state.cars.all_with_key(it => it.siding, siding).to_list()
    cars.append(standing.filter(((_, car)) => car.left_on_run != run))
  }

  cars
}

// Adds the spot that meets a car's goal, and its pickup unless it's already in the train.
fn add_jobs(
  edit stops: [Stop],
  way: Way,
  name: Text,
  car: Car,
  goal: Goal,
  state: ProofOnly<State>,
  train: ProofOnly<Text>,
  distances: ProofOnly<Distances>,
) {
  proved require way.measures(state, distances) and workable.never_shuttles(state, distances, stops)
  proved require way.matches(state) and can_handle(state, train, way, name, car)
  proved require planner.suits(way.sidings, way.load_of(car), goal)
  proved require is_safe_so_far(state, train, way, stops) and has_no_job(stops, name)
  claim is_safe_so_far(state, train, way, stops)
  claim workable.never_shuttles(state, distances, stops)
  claim every other: Text {
    if other != name and has_no_job(old stops, other) { has_no_job(stops, other) }
  }

  claim every at, siding in way.names {
    workable.room_gained(state, stops, siding)
      == workable.room_gained(state, old stops, siding) + planner.gain(way.load_of(car), goal, at)
  }

  start = way.load_of(car).start
  pickup_stop = start.map(siding => way.sidings[siding].first_stop) else 0

  // A car is delivered at the first chance. It goes to a yard at the last, in case room opens up.
  (target, spot_stop) = match goal {
    :deliver(siding) => (siding, way.next_stop_for(siding, pickup_stop))
    :wait_in_yard(siding) => (siding, way.sidings[siding].last_stop)
    :stay => return
  }

  job = Job { car: name, siding: way.names[target], destination: car.destination() }
  if start is some(siding) {
    pickup = Job { ..job, siding: way.names[siding] }
    spec added = pickup
    stops[pickup_stop].pickups.push(pickup)
    proof adding_a_pickup(state, train, way, old stops, stops, pickup_stop, added)
  }

  spec before = stops
  spec spot = job
  stops[spot_stop].spots.push(job)
  proof adding_a_spot(state, train, way, before, stops, spot_stop, spot)
}

// What lies ahead of a train. `stretches` has one for each stop. `names` has those of the
// `sidings`, in the order that the train first reaches them, and `positions` finds one by its name.
// `towns` has the town of each siding on the layout that's in one.
type Way {
  stretches: List<Text>,
  towns: Map<Text, Size>,
  names: List<Text> = [],
  sidings: List<RouteSiding> = [],
  positions: Map<Text, Size> = Map(),
}
  claim @names.size == @sidings.size
  claim every at, name in @names { @positions.get(name) == at }
  claim every name, at in @positions { @names.get(at) == name }

fn Way.of(state: State, train: Train, distances: Distances) -> Way {
  claim succeeds and result.matches(state) and result.measures(state, distances)

  var way = Way { stretches: [train.at], towns: distances.towns }
  for stretch in train.route { way.stretches.push(stretch) }
  for stop in 0..way.stretches.size {
    for name in state.sidings_at(way.stretches[stop]) {
      invariant way.matches(state) and every listed in way.sidings { listed.first_stop <= stop }
      invariant way.measures(state, distances)

      if way.positions.get(name) is some(at) {
        way.sidings[at].last_stop = stop
        continue
      }

      siding = state.siding(name)
      way.positions[name] = way.sidings.size
      way.names.push(name)
      way.sidings.push(RouteSiding {
        kind: siding.kind,
        room: siding.room(),
        first_stop: stop,
        last_stop: stop,
        distances: distances.yards.get(name) else [],
      })
    }
  }

  way
}

fn Way.load_of(self, car: Car) -> Load {
  claim planner.is_along(@sidings, result)

  Load {
    length: car.length,
    start: if car.place is :siding(name) { @positions.get(name) } else { none },
    destination: @positions.get(car.destination()),
    town: @towns.get(car.destination()),
  }
}

// The first stop at that siding, from `earliest` on.
fn Way.next_stop_for(self, siding: Size, earliest: Size) -> Size {
  last = @sidings[siding].last_stop
  for stop in max(earliest, @sidings[siding].first_stop)..last {
    if @stretches[stop] == @stretches[last] { return stop }
  }

  last
}

fn show(_: SignedIn<Text>, request: Request, train: Str) -> SwitchList {
  database.read(request, state => for_train(state, train))
}
