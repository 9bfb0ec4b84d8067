// Decides where one train should leave each car along its route.
//
// A crew does its pickups from a siding at its first stop there, and before any spots. So all the
// room that a siding will have is free by the time it's needed, and the plan can ignore time: it
// only has to leave every siding with room for the cars that end up on it.
import ./railroad { Length, SidingKind }

// A siding along the route. The train first reaches it at one stop, and last at another.
pub data Track { kind: SidingKind, room: Int, first_stop: Size, last_stop: Size }

// A car that the train could move. `start` and `destination` are positions in the list of tracks.
// It has no `start` if it's in the train, and no `destination` if that isn't along the route.
pub data Load { length: Length, start: Size?, destination: Size? }

pub type Goal = stay | deliver(track: Size) | wait_in_yard(track: Size)

// Returns a goal for each load. Where there isn't room for all, the earlier loads come first.
pub fn plan(tracks: [Track], loads: [Load]) -> List<Goal> {
  var draft = Draft {
    tracks: copy tracks,
    loads: copy loads,
    goals: List.filled(loads.size, Goal.stay),
  }

  // Starting with every delivery lets two full sidings trade cars, which no single move could.
  for index, load in loads {
    if draft.destination_ahead(load) is some(track) { draft.assign(index, :deliver(track)) }
  }

  // A car that's turned back takes up its old room again, which may turn back another.
  while draft.turn_back_overflow() {}

  // Taking a car to a yard may make room for a delivery, and the other way round.
  while draft.add_deliveries() or draft.add_yard_moves() {}

  draft.goals
}

// Each track's `room` is what it will have once the goals are met.
type Draft { tracks: List<Track>, loads: List<Load>, goals: List<Goal> }

fn Draft.assign(edit self, index: Size, goal: Goal) {
  length = @loads[index].length
  if @final_track(index) is some(track) { @tracks[track].room += length }
  @goals[index] = goal
  if @final_track(index) is some(track) { @tracks[track].room -= length }
}

fn Draft.final_track(self, index: Size) -> Size? {
  match @goals[index] {
    :stay => @loads[index].start
    :deliver(track) | :wait_in_yard(track) => track
  }
}

// Whether the train is at that track once it has the load.
fn Draft.is_ahead(self, load: Load, track: Size) -> Bool {
  start = load.start else return true
  @tracks[start].first_stop <= @tracks[track].last_stop
}

fn Draft.destination_ahead(self, load: Load) -> Size? {
  track = try load.destination
  if @is_ahead(load, track) { track } else { none }
}

// Each of these makes one pass over the loads, and returns whether it changed a goal.

fn Draft.turn_back_overflow(edit self) -> Bool {
  var has_changed = false
  for index in reverse 0..@loads.size {
    if @goals[index] is :deliver(track)
        and @tracks[track].room < 0
        and @loads[index].start != track {
      @assign(index, :stay)
      has_changed = true
    }
  }

  has_changed
}

fn Draft.add_deliveries(edit self) -> Bool {
  var has_changed = false
  for index in 0..@loads.size {
    load = @loads[index]
    track = @destination_ahead(load) else continue
    if @goals[index] is not :deliver(_) and load.length <= @tracks[track].room {
      @assign(index, :deliver(track))
      has_changed = true
    }
  }

  has_changed
}

// A car goes to the last yard with room, so that a train can carry cars from one yard to the next.
// One that's already in a yard waits there.
fn Draft.add_yard_moves(edit self) -> Bool {
  var yards = List<Size>(), has_changed = false
  for index, track in @tracks {
    if track.kind is :yard { yards.push(index) }
  }

  yards.sort_by(yard => -@tracks[yard].last_stop)

  for index in 0..@loads.size {
    load = @loads[index]
    is_in_yard = load.start is some(start) and @tracks[start].kind is :yard
    if is_in_yard or @goals[index] is not :stay { continue }

    yard =
      yards.first_where(it => load.length <= @tracks[it].room and @is_ahead(load, it)) else continue
    @assign(index, :wait_in_yard(yard))
    has_changed = true
  }

  has_changed
}
