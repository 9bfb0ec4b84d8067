// Decides where one train should leave each car along its route.
//
// A crew does its pickups from a siding at its first stop there, and before any spots. So all the
// room that a siding will have is free by the time it's needed, and the plan can ignore time: it
// only has to leave every siding with room for the cars that end up on it.
//
// `work_out` has the stages in order, and these parts of planner/ carry them out:
// - passes.stet gives out the room that's free.
// - reclaiming.stet takes room back from later cars.
// - trades.stet swaps two cars that each need the other's room.
// - rearranging.stet moves several cars at once, for one more delivery.
//
// They all go by order.stet for who gives way, yards.stet for the choice of yard, and limits.stet
// for how long to search. They work on the types in draft.stet and arrivals.stet. soundness.stet
// says what's proved of the result.
part planner/arrivals, planner/draft, planner/limits, planner/order, planner/passes
part planner/rearranging, planner/reclaiming, planner/soundness, planner/trades, planner/yards

import ./distances { Distance }
import ./railroad { Length, SidingKind }

pub type Room = Int where it >= 0

// A siding along the route. The train first reaches it at one stop, and last at another. A yard
// has a distance for each town.
pub data RouteSiding {
  kind: SidingKind,
  room: Room,
  first_stop: Size,
  last_stop: Size,
  distances: List<Distance> = [],
}

// A car that the train could move. `start` and `destination` are positions in the list of sidings.
// It has no `start` if it's in the train, and no `destination` if that isn't along the route. It
// has no `town` if its destination isn't served from anywhere.
pub data Load { length: Length, start: Size?, destination: Size?, town: Size? = none }

pub type Goal = stay | deliver(siding: Size) | wait_in_yard(siding: Size)

// Planning can be slow, so this holds the goals along with all that they depend on.
pub type Plan { sidings: List<RouteSiding>, loads: List<Load>, goals: List<Goal> }
  claim is_sound(@sidings, @loads, @goals)

pub fn Plan.of(sidings: [RouteSiding], loads: [Load]) -> Plan {
  proved require every load in loads { is_along(sidings, load) }

  Plan { sidings: copy sidings, loads: copy loads, goals: plan(sidings, loads) }
}

// The same as `plan`, but quick if the `earlier` one was for these sidings and loads.
pub fn plan_again(sidings: [RouteSiding], loads: [Load], earlier: Plan?) -> List<Goal> {
  proved require every load in loads { is_along(sidings, load) }
  claim is_sound(sidings, loads, result)

  if earlier is some(it) and it.sidings == sidings and it.loads == loads { return it.goals }
  plan(sidings, loads)
}

// Returns a goal for each load.
fn plan(sidings: [RouteSiding], loads: [Load]) -> List<Goal> {
  proved require every load in loads { is_along(sidings, load) }
  claim is_sound(sidings, loads, result)

  work_out(sidings, loads).goals
}

// The stages of a plan, in order.
fn work_out(sidings: [RouteSiding], loads: [Load]) -> Draft {
  proved require every load in loads { is_along(sidings, load) }
  claim is_sound(sidings, loads, result.goals)

  // 1. Make the deliveries that fit with no car going to a yard.
  var draft = Draft.of_deliveries(sidings, loads)

  // 2. Settle the plan without transfers, so that they can't use up the tries that the rest need.
  var yards = Yards.of(sidings, loads)
  draft.settle(yards)

  // This loop ends because each rearrangement costs looks, which are never given back, and none is
  // made after `max_rearranging_looks`. The loop of trades ends likewise, by `max_trade_looks`.
  yards.allow_transfers(sidings, loads)
  var settled = List<List<Goal>>()
  loop {
    // 3. Settle all of the cars, with transfers.
    draft.settle(yards)

    // 4. Trade pairs of cars that block each other. One trade may make room for another.
    while draft.add_trades(yards) { draft.settle(yards) }
    draft.watch_for_circle(edit settled)

    // 5. Rearrange cars for the deliveries that are still left out, and go back to stage 3.
    if not draft.rearrange(yards) { return draft }
  }
}

// Runs the plain passes and then reclaims room, until neither changes anything. Taking a car to a
// yard may make room for a delivery, and the other way round. A pass only betters a car's goal, and
// reclaiming costs tries, so this ends.
fn Draft.settle(edit self, yards: Yards) {
  claim if (old self).fits() { @fits() }

  var offer = @first_offer(yards)
  loop {
    while @add_deliveries() or @add_yard_moves(yards, edit offer) {}
    offer.goals_before_search = copy @goals
    if not (@reclaim_room(yards) or @clear_ways(yards) or @reclaim_yards(yards)) { return }
  }
}
