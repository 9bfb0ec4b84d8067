// A delivery that the quicker passes have left out may still fit if several cars move at once. The
// cars that wait can take other yards, and the cars in its way can be pulled to any that will do.
//
// So two searches clear ways, and neither can stand in for the other. `clear_ways` runs each time
// that a plan is settled, so it has to be quick: it tries other yards only for the last car that it
// pulls, and makes room only by leaving cars where they are. But it follows that through a chain of
// deliveries, which this search doesn't. This one tries every yard for every car, which costs far
// more, so it's kept for the deliveries that a settled plan still lacks.
part of planner

// A search for room to deliver the `car` to that `siding`, which has to end by `last_look`. `home`
// is the siding that the car was to stay on, if any, and `cutoff` is for the cars in its way. A car
// `is_decided` once the branch that's being tried has moved it or passed over it.
type Search {
  car: Size,
  siding: Size,
  home: Size?,
  cutoff: Size,
  occupants: [Occupants],
  yards: read Yards,
  last_look: Int,
  is_decided: List<Bool>,
  needs_more_knock_ons: Bool = false,
}

// A knock-on is a move to a siding that has no room until another car leaves it. The other fields
// count the cars that have been pulled out of the way, and those of them that went to `home`.
type Branch { knock_ons_left: Int, pulled: Int = 0, pulled_home: Int = 0 }

type Outcome = delivered | no_room | unfinished

// Returns whether any more cars were delivered. If so, the plan has to be settled again.
fn Draft.rearrange(edit self, yards: Yards) -> Bool {
  claim if (old self).fits() { @fits() }

  var blocked = List.filled_by(@loads.size, index => Size(index))
  blocked.sort_by(index => @loads[index].start is not none)
  var occupants = @occupants(), round = Round {}, has_changed = false
  while not has_changed and not blocked.is_empty() and @effort.has_looks_for(round) {
    for index in replace(edit blocked, []) {
      if @goals[index] is :deliver(_) or not @effort.has_looks_for(round) { continue }
      match @rearrange_for(index, occupants, yards, @effort.last_look_in(round)) {
        :delivered => {
          // This takes several passes over the cars.
          occupants = @occupants()
          @effort.rearranging_looks += 5 * (@loads.size + @sidings.size)
          has_changed = true
        }
        :no_room => {}
        :unfinished => blocked.push(index)
      }
    }

    round = round.retry()
  }

  if not has_changed { return false }

  // Settling may look at every siding for every car.
  @effort.rearranging_looks += @loads.size * @sidings.size
  @effort.renew_tries()
  true
}

// The cars that are to end on a siding, in the order that they're asked to leave it. `last_start`
// is the last car that stands there, whether or not it's to stay.
type Occupants { arriving: List<Size>, standing: List<Size> = [], last_start: Size = 0 }

fn Draft.occupants(self) -> List<Occupants> {
  var occupants =
    @arrivals(_ => true).map(it => Occupants { arriving: it.cars.map(car => car.0).reversed() })
  for index, load in @loads {
    siding = load.start else continue
    occupants[siding].last_start = index
    if @new_siding(index) is none { occupants[siding].standing.push(index) }
  }

  // A car that's bound for the siding that it stands on would lose its delivery.
  for edit here in occupants { here.standing.sort_by(index => @goals[index] is :deliver(_)) }
  occupants
}

// Tries the ways with the fewest knock-ons first, since they're quick to find and move few cars.
fn Draft.rearrange_for(
  edit self,
  car: Size,
  occupants: [Occupants],
  yards: Yards,
  last_look: Int,
) -> Outcome {
  claim if (old self).fits() { @fits() }

  siding = @destination_ahead(@loads[car]) else return :no_room
  home = if @goals[car] is :stay { @loads[car].start } else { none }
  cutoff = @cutoff_for(car, occupants[siding].last_start)
  is_decided = List.filled(@loads.size, false)
  var search = Search { car, siding, home, cutoff, occupants, yards, last_look, is_decided }
  var branch = Branch { knock_ons_left: 0 }
  search.is_decided[car] = true
  loop {
    if @try_goal(car, :deliver(siding), edit search, branch) { return :delivered }
    if @effort.rearranging_looks >= last_look { return :unfinished }
    if not replace(edit search.needs_more_knock_ons, false) { return :no_room }
    branch.knock_ons_left += 1
  }
}

// Gives the load that goal if the undecided cars can make room, and otherwise changes no goal.
// allow(may-not-terminate): each level decides a car, so the cars limit its depth
fn Draft.try_goal(edit self, index: Size, goal: Goal, edit search: Search, branch: Branch) -> Bool {
  proved require if @loads.get(index) is some(load) { suits(@sidings, load, goal) }
  claim if result { @fits() } else { @goals == old @goals and @room == old @room }

  previous = @goals[index]
  @assign(index, goal)
  siding = @overfull_siding(search, branch) else return true
  if @relieve(siding, edit search, branch) { return true }
  @assign(index, previous)
  false
}

// The search's own siding comes last, so that no car is pulled until the rest is worked out.
fn Draft.overfull_siding(self, search: Search, branch: Branch) -> Size? {
  claim if result is none { @fits() }

  for siding, left in @room {
    if left < 0 and siding != search.siding { return siding }
  }

  if search.home is some(home) and @room_for(home, search, branch) < 0 { return home }
  if @room[search.siding] < 0 { search.siding } else { none }
}

// Only pairs are traded, so several cars in the way can't share the room that the car leaves.
fn Draft.room_for(self, siding: Size, search: Search, branch: Branch) -> Int {
  is_held = branch.pulled_home > 1 and search.home == siding
  @room[siding] - (if is_held { @loads[search.car].length } else { 0 })
}

// Tries each car that could leave that overfull siding, for as long as those left would be enough.
fn Draft.relieve(edit self, siding: Size, edit search: Search, branch: Branch) -> Bool {
  claim if result { @fits() } else { @goals == old @goals and @room == old @room }

  var cars = copy search.occupants[siding].arriving
  if siding == search.siding { cars.extend(search.occupants[siding].standing) }
  @effort.rearranging_looks += 1 + cars.size + @sidings.size / 10
  cars.retain(index => {
    not search.is_decided[index]
      and (@goals[index] is not :deliver(_) or @gives_way_to_rearranging(index, search, branch))
  })

  var spare = @room_for(siding, search, branch) + cars.sum(index => @loads[index].length)
  for index in cars {
    if spare < 0 or @effort.rearranging_looks >= search.last_look { break }
    search.is_decided[index] = true
    if @move_off(index, siding, edit search, branch) { return true }
    spare -= @loads[index].length
  }

  for index in cars { search.is_decided[index] = false }
  false
}

// Tries each place that the load could have in place of that siding.
fn Draft.move_off(
  edit self,
  index: Size,
  siding: Size,
  edit search: Search,
  branch: Branch,
) -> Bool {
  claim if result { @fits() } else { @goals == old @goals and @room == old @room }

  load = @loads[index]
  places = @places_for(index, search, branch)
  @effort.rearranging_looks += places.size
  for place in places {
    if place == siding or @effort.rearranging_looks >= search.last_look { continue }
    goal = if place is some(target) and load.start != target {
      @goal_at(load, target) else continue
    } else {
      Goal.stay
    }

    var next = branch
    if load.start == siding {
      next.pulled += 1
      if place == search.home { next.pulled_home += 1 }
    }

    if place is some(target) and load.length > @room_for(target, search, next) {
      next.knock_ons_left -= 1
    }

    if next.knock_ons_left < 0 {
      search.needs_more_knock_ons = true
    } else if @try_goal(index, goal, edit search, next) {
      return true
    }
  }

  false
}

// The load's destination if that's a yard, then the other yards from the best, and then where it is
// now, if it may be left there. A place that's none is the train.
fn Draft.places_for(self, index: Size, search: Search, branch: Branch) -> List<Size?> {
  load = @loads[index]
  var places = List<Size?>()
  places.reserve(search.yards.best_first(index).size + 2)
  if load.destination is some(target) and @sidings[target].kind is :yard { places.push(target) }
  for yard in search.yards.best_first(index) {
    if load.destination != yard { places.push(yard) }
  }

  if @gives_way_to_rearranging(index, search, branch) { places.push(load.start) }
  places
}
