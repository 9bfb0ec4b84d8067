// A crew's list of cars to pick up and spot. It's worked out afresh each time, and never stored.
import json { Json }
import server/http { Request, SignedIn }
import server/verbs { Verbs }
import ./planner { Load, Track }
import ./railroad { Car, Train }
import ./state { database, State }

pub fn add_routes(edit router: http.Router<Text>) {
  router.read("GET /trains/:train/switch-list", show)
}

// A spot whose `siding` isn't the car's `destination` leaves it to wait in a yard.
pub data Job { car: Text, siding: Text, destination: Text }

// The pickups come first, since they make room for the spots.
pub data Stop { stretch: Text, pickups: List<Job> = [], spots: List<Job> = [] }

// The first stop is where the train stands. `stay_aboard` has the cars with nowhere to go.
pub data SwitchList is Json { stops: List<Stop>, stay_aboard: List<Text> = [] }

pub fn for_train(state: State, train_name: Str) -> SwitchList {
  train = state.train(train_name)
  way = Way.of(state, train)

  // The train's own cars have first call on any room. It isn't sent back for cars that it has left.
  var cars = state.cars.get_all(state.cars_in(train_name))
  for siding in way.sidings {
    standing = state.cars.get_all(state.cars_on(siding))
    cars.append(standing.filter(((_, car)) => car.left_on_run != train.run))
  }

  var list = SwitchList { stops: way.stretches.map(stretch => Stop { stretch }) }
  loads = cars.map(((_, car)) => way.load_of(car))
  for index, goal in planner.plan(way.tracks, loads) {
    (name, car) = cars[index]
    start = loads[index].start
    pickup_stop = start.map(track => way.tracks[track].first_stop) else 0

    // A car is delivered at the first chance. It goes to a yard at the last, in case room opens up.
    (end, spot_stop) = match goal {
      :deliver(track) => (track, way.next_stop_for(track, pickup_stop))
      :wait_in_yard(track) => (track, way.tracks[track].last_stop)
      :stay => {
        if start is none { list.stay_aboard.push(name) }
        continue
      }
    }

    job = Job { car: name, siding: way.sidings[end], destination: car.destination() }
    list.stops[spot_stop].spots.push(job)
    if start is some(track) {
      list.stops[pickup_stop].pickups.push(Job { ..job, siding: way.sidings[track] })
    }
  }

  list
}

// What lies ahead of a train. `stretches` has one for each stop. `sidings` names the `tracks`, in
// the order that the train first reaches them, and `positions` finds one by its name.
type Way {
  stretches: List<Text>,
  sidings: List<Text> = [],
  tracks: List<Track> = [],
  positions: Map<Text, Size> = Map(),
}
  claim @sidings.size == @tracks.size
  claim every at, name in @sidings { @positions.get(name) == at }
  claim every name, at in @positions { @sidings.get(at) == name }

fn Way.of(state: State, train: Train) -> Way {
  var way = Way { stretches: [train.at] }
  for stretch in train.route { way.stretches.push(stretch) }
  for stop in 0..way.stretches.size {
    for name in state.sidings_at(way.stretches[stop]) {
      if way.positions.get(name) is some(track) {
        way.tracks[track].last_stop = stop
        continue
      }

      siding = state.siding(name)
      way.positions[name] = way.tracks.size
      way.sidings.push(name)
      way.tracks.push(Track {
        kind: siding.kind,
        room: siding.room(),
        first_stop: stop,
        last_stop: stop,
      })
    }
  }

  way
}

fn Way.load_of(self, car: Car) -> Load {
  claim planner.is_along(@tracks, result)

  Load {
    length: car.length,
    start: if car.place is :siding(name) { @positions.get(name) } else { none },
    destination: @positions.get(car.destination()),
  }
}

// The first stop at that track, from `earliest` on.
fn Way.next_stop_for(self, track: Size, earliest: Size) -> Size {
  last = @tracks[track].last_stop
  for stop in earliest..last {
    if @stretches[stop] == @stretches[last] { return stop }
  }

  last
}

fn show(_: SignedIn<Text>, request: Request, train: Str) -> SwitchList {
  database.read(request, state => for_train(state, train))
}
