// What every plan is proved to be. Only claims use these, and they call none of the code that
// plans.
part of planner

pub spec fn is_sound(tracks: [Track], loads: [Load], goals: [Goal]) -> Bool {
  goals.size == loads.size
    and (every index, load in loads { suits(tracks, load, goals[index]) })
    and every at, track in tracks { track.room + room_gained(loads, goals, at) >= 0 }
}

pub spec fn is_along(tracks: [Track], load: Load) -> Bool {
  (load.start is none or (load.start else 0) < tracks.size)
    and (load.destination is none or (load.destination else 0) < tracks.size)
}

// A car is delivered only to its destination, and waits only in a yard, which is nearer than any
// that it stands in. The train is at that track once it has the car.
pub spec fn suits(tracks: [Track], load: Load, goal: Goal) -> Bool {
  :deliver(end) | :wait_in_yard(end) = goal else return true
  track = tracks.get(end) else return false
  (if load.start is some(start) {
    start < tracks.size and tracks[start].first_stop <= track.last_stop
  })
    and (load.destination == end) == (goal is :deliver(_))
    and (goal is :deliver(_) or track.kind is :yard)
    and (if goal is :wait_in_yard(_) and load.start is some(start) and tracks[start].kind is :yard {
      distances.is_less(track.distances, tracks[start].distances, load.town)
    })
}

// The length of the cars that leave a track, less that of those that come to it.
pub spec fn room_gained(loads: [Load], goals: [Goal], track: Int) -> Int {
  range_list(0, loads.size).sum(index => gain_at(loads, goals, index, track))
}

pub spec fn gain_at(loads: [Load], goals: [Goal], index: Int, track: Int) -> Int {
  (some(load), some(goal)) = (loads.get(index), goals.get(index)) else return 0
  gain(load, goal, track)
}

pub spec fn gain(load: Load, goal: Goal, track: Int) -> Int {
  :deliver(end) | :wait_in_yard(end) = goal else return 0
  (if load.start is some(start) and start == track { load.length } else { 0 })
    - (if end == track { load.length } else { 0 })
}
