// Decides where one train should leave each car along its route.
//
// A crew does its pickups from a siding at its first stop there, and before any spots. So all the
// room that a siding will have is free by the time it's needed, and the plan can ignore time: it
// only has to leave every siding with room for the cars that end up on it.
part planner/arrivals, planner/draft, planner/order, planner/passes, planner/rearranging
part planner/reclaiming, planner/soundness, planner/trades, planner/yards

import ./distances { Distance }
import ./railroad { Length, SidingKind }

pub type Room = Int where it >= 0

// A siding along the route. The train first reaches it at one stop, and last at another. A yard
// has a distance for each town.
pub data Track {
  kind: SidingKind,
  room: Room,
  first_stop: Size,
  last_stop: Size,
  distances: List<Distance> = [],
}

// A car that the train could move. `start` and `destination` are positions in the list of tracks.
// It has no `start` if it's in the train, and no `destination` if that isn't along the route. It
// has no `town` if its destination isn't served from anywhere.
pub data Load { length: Length, start: Size?, destination: Size?, town: Size? = none }

pub type Goal = stay | deliver(track: Size) | wait_in_yard(track: Size)

// Planning can be slow, so this holds the goals along with all that they depend on.
pub type Plan { tracks: List<Track>, loads: List<Load>, goals: List<Goal> }
  claim is_sound(@tracks, @loads, @goals)

pub fn Plan.of(tracks: [Track], loads: [Load]) -> Plan {
  proved require every load in loads { is_along(tracks, load) }

  Plan { tracks: copy tracks, loads: copy loads, goals: plan(tracks, loads) }
}

// The same as `plan`, but quick if the `earlier` one was for these tracks and loads.
pub fn plan_again(tracks: [Track], loads: [Load], earlier: Plan?) -> List<Goal> {
  proved require every load in loads { is_along(tracks, load) }
  claim is_sound(tracks, loads, result)

  if earlier is some(it) and it.tracks == tracks and it.loads == loads { return it.goals }
  plan(tracks, loads)
}

// Returns a goal for each load.
fn plan(tracks: [Track], loads: [Load]) -> List<Goal> {
  proved require every load in loads { is_along(tracks, load) }
  claim is_sound(tracks, loads, result)

  work_out(tracks, loads).goals
}

fn work_out(tracks: [Track], loads: [Load]) -> Draft {
  proved require every load in loads { is_along(tracks, load) }
  claim is_sound(tracks, loads, result.goals)

  var draft = Draft {
    tracks: copy tracks,
    loads: copy loads,
    goals: List.filled(loads.size, Goal.stay),
    room: tracks.map(track => Int(track.room)),
  }

  // Starting with every delivery lets two full sidings trade cars, which no single move could.
  for index, load in loads {
    if draft.destination_ahead(load) is some(track) { draft.assign(index, :deliver(track)) }
  }

  // A car that's turned back takes up its old room again, which may turn back another.
  while draft.turn_back_overflow() {}

  // Transfers come in once the rest is settled, so that they can't use up the tries that it needs.
  var yards = Yards.of(tracks, loads)
  draft.settle(yards)
  yards.allow_transfers(tracks, loads)
  var settled = List<List<Goal>>()
  loop {
    draft.settle(yards)
    while draft.add_trades(yards) { draft.settle(yards) }
    if settled.has(draft.goals) { draft.has_looped = true }
    settled.push(draft.goals)
    if not draft.rearrange(yards) { return draft }
  }
}

// Taking a car to a yard may make room for a delivery, and the other way round. By then a later car
// may have taken part of the room that an earlier one needs, and has to give it back.
fn Draft.settle(edit self, yards: Yards) {
  claim if (old self).fits() { @fits() }

  var offer = @first_offer(yards)
  loop {
    while @add_deliveries() or @add_yard_moves(yards, edit offer) {}
    offer.goals_before_search = copy @goals
    if not (@reclaim_room(yards) or @clear_ways(yards) or @reclaim_yards(yards)) { return }
  }
}
