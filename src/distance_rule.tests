// A yard's distance for a car, as the owner defined it, written without any of distances.stet's
// code.
import ./railroad { SwitchList }
import ./state { State }

// More than any number of moves on these tests' layouts.
pub const farthest = 1_000

pub fn distance(state: State, yard: Str, destination: Str) -> Int {
  (from, town) = (state.siding(yard).stretch, state.siding(destination).stretch)
  to = state.stretch(town).served_from else return 0
  if from == town { return 0 }

  stretches = state.stretches.all().to_list()
  var reached = stretches.filter(((name, _)) => name == from)
  for moves in 0..stretches.size {
    if reached.any(((name, _)) => name == to) { return moves }
    reached = stretches.filter(((_, next)) => reached.any(((_, it)) => it.adjoins(next)))
  }

  farthest
}

// Whether the list pulls a car from a yard only to deliver it, or to leave it in a nearer yard.
pub fn only_forwards(state: State, list: SwitchList) -> Bool {
  spots = list.stops.flat_map(stop => stop.spots)
  for pickup in list.stops.flat_map(stop => stop.pickups) {
    if state.siding(pickup.siding).kind is :industry { continue }
    end = (spots.first_where(job => job.car == pickup.car) else return false).siding
    destination = state.car(pickup.car).destination()
    is_nearer = distance(state, end, destination) < distance(state, pickup.siding, destination)
    if end != destination and not (state.siding(end).kind is :yard and is_nearer) { return false }
  }

  true
}
