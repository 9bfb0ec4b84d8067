// What every plan is proved to be. Only claims use these, and they call none of the code that
// plans.
part of planner

pub spec fn is_sound(sidings: [RouteSiding], loads: [Load], goals: [Goal]) -> Bool {
  goals.size == loads.size
    and (every index, load in loads { suits(sidings, load, goals[index]) })
    and every at, siding in sidings { siding.room + room_gained(loads, goals, at) >= 0 }
}

pub spec fn is_along(sidings: [RouteSiding], load: Load) -> Bool {
  (load.start is none or (load.start else 0) < sidings.size)
    and (load.destination is none or (load.destination else 0) < sidings.size)
}

// A car is delivered only to its destination, and waits only in a yard, which is nearer than any
// that it stands in. The train is at that siding once it has the car.
pub spec fn suits(sidings: [RouteSiding], load: Load, goal: Goal) -> Bool {
  :deliver(target) | :wait_in_yard(target) = goal else return true
  siding = sidings.get(target) else return false
  (if load.start is some(start) {
    start < sidings.size and sidings[start].first_stop <= siding.last_stop
  })
    and (load.destination == target) == (goal is :deliver(_))
    and (goal is :deliver(_) or siding.kind is :yard)
    and (if goal is :wait_in_yard(_)
        and load.start is some(start)
        and sidings[start].kind is :yard {
          distances.is_less(siding.distances, sidings[start].distances, load.town)
        })
}

// The length of the cars that leave a siding, less that of those that come to it.
pub spec fn room_gained(loads: [Load], goals: [Goal], siding: Int) -> Int {
  range_list(0, loads.size).sum(index => gain_at(loads, goals, index, siding))
}

pub spec fn gain_at(loads: [Load], goals: [Goal], index: Int, siding: Int) -> Int {
  (some(load), some(goal)) = (loads.get(index), goals.get(index)) else return 0
  gain(load, goal, siding)
}

pub spec fn gain(load: Load, goal: Goal, siding: Int) -> Int {
  :deliver(target) | :wait_in_yard(target) = goal else return 0
  (if load.start is some(start) and start == siding { load.length } else { 0 })
    - (if target == siding { load.length } else { 0 })
}
