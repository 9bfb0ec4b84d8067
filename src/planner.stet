// Decides where one train should leave each car along its route.
//
// A crew does its pickups from a siding at its first stop there, and before any spots. So all the
// room that a siding will have is free by the time it's needed, and the plan can ignore time: it
// only has to leave every siding with room for the cars that end up on it.
part planner/arrivals, planner/draft, planner/limits, planner/order, planner/passes
part planner/rearranging, planner/reclaiming, planner/soundness, planner/trades, planner/yards

import ./distances { Distance }
import ./railroad { Length, SidingKind }

pub type Room = Int where it >= 0

// A siding along the route. The train first reaches it at one stop, and last at another. A yard
// has a distance for each town.
pub data RouteSiding {
  kind: SidingKind,
  room: Room,
  first_stop: Size,
  last_stop: Size,
  distances: List<Distance> = [],
}

// A car that the train could move. `start` and `destination` are positions in the list of sidings.
// It has no `start` if it's in the train, and no `destination` if that isn't along the route. It
// has no `town` if its destination isn't served from anywhere.
pub data Load { length: Length, start: Size?, destination: Size?, town: Size? = none }

pub type Goal = stay | deliver(siding: Size) | wait_in_yard(siding: Size)

// Planning can be slow, so this holds the goals along with all that they depend on.
pub type Plan { sidings: List<RouteSiding>, loads: List<Load>, goals: List<Goal> }
  claim is_sound(@sidings, @loads, @goals)

pub fn Plan.of(sidings: [RouteSiding], loads: [Load]) -> Plan {
  proved require every load in loads { is_along(sidings, load) }

  Plan { sidings: copy sidings, loads: copy loads, goals: plan(sidings, loads) }
}

// The same as `plan`, but quick if the `earlier` one was for these sidings and loads.
pub fn plan_again(sidings: [RouteSiding], loads: [Load], earlier: Plan?) -> List<Goal> {
  proved require every load in loads { is_along(sidings, load) }
  claim is_sound(sidings, loads, result)

  if earlier is some(it) and it.sidings == sidings and it.loads == loads { return it.goals }
  plan(sidings, loads)
}

// Returns a goal for each load.
fn plan(sidings: [RouteSiding], loads: [Load]) -> List<Goal> {
  proved require every load in loads { is_along(sidings, load) }
  claim is_sound(sidings, loads, result)

  work_out(sidings, loads).goals
}

fn work_out(sidings: [RouteSiding], loads: [Load]) -> Draft {
  proved require every load in loads { is_along(sidings, load) }
  claim is_sound(sidings, loads, result.goals)

  var draft = Draft {
    sidings: copy sidings,
    loads: copy loads,
    goals: List.filled(loads.size, Goal.stay),
    room: sidings.map(siding => Int(siding.room)),
  }

  // Starting with every delivery lets two full sidings trade cars, which no single move could.
  for index, load in loads {
    if draft.destination_ahead(load) is some(siding) { draft.assign(index, :deliver(siding)) }
  }

  // A car that's turned back takes up its old room again, which may turn back another.
  while draft.turn_back_overflow() {}

  // Transfers come in once the rest is settled, so that they can't use up the tries that it needs.
  var yards = Yards.of(sidings, loads)
  draft.settle(yards)
  yards.allow_transfers(sidings, loads)
  var settled = List<List<Goal>>()
  loop {
    draft.settle(yards)
    while draft.add_trades(yards) { draft.settle(yards) }
    draft.watch_for_circle(edit settled)
    if not draft.rearrange(yards) { return draft }
  }
}

// Taking a car to a yard may make room for a delivery, and the other way round. By then a later car
// may have taken part of the room that an earlier one needs, and has to give it back.
fn Draft.settle(edit self, yards: Yards) {
  claim if (old self).fits() { @fits() }

  var offer = @first_offer(yards)
  loop {
    while @add_deliveries() or @add_yard_moves(yards, edit offer) {}
    offer.goals_before_search = copy @goals
    if not (@reclaim_room(yards) or @clear_ways(yards) or @reclaim_yards(yards)) { return }
  }
}
