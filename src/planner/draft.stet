// A plan that's being worked out, and the places that a load could have in it. Every stage changes
// a goal through `assign`, which keeps count of the room.
part of planner

// `room` is what each track will have once the goals are met. It `has_looped` if it has settled on
// the same goals twice.
type Draft {
  tracks: List<Track>,
  loads: List<Load>,
  goals: List<Goal>,
  room: List<Int>,
  tries: Size = 0,
  looks: Size = 0,
  steps: Int = 0,
  has_looped: Bool = false,
}
  claim @goals.size == @loads.size and @room.size == @tracks.size
  claim every load in @loads { is_along(@tracks, load) }
  claim every index, load in @loads { suits(@tracks, load, @goals[index]) }
  claim every at, track in @tracks { @room[at] == track.room + room_gained(@loads, @goals, at) }

spec fn Draft.fits(self) -> Bool {
  every left in @room { left >= 0 }
}

fn Draft.assign(edit self, index: Size, goal: Goal) {
  proved require if @loads.get(index) is some(load) { suits(@tracks, load, goal) }
  claim @goals == (old @goals).with_item_at(index, goal)
  claim every at, left in @room {
    left
      == (old @room)[at]
        + gain(@loads[index], goal, at)
        - gain(@loads[index], (old @goals)[index], at)
  }

  load = @loads[index]
  if final_track(load, @goals[index]) is some(track) { @room[track] += load.length }
  if final_track(load, goal) is some(track) { @room[track] -= load.length }
  spec before = @goals
  @goals[index] = goal
  prove every at in 0..@room.size {
    room_gained(@loads, @goals, at)
      == room_gained(@loads, before, at) + gain(load, goal, at) - gain(load, before[index], at)
  } by {
    sum_differs_at(
      range_list(0, @loads.size),
      index,
      i => gain_at(@loads, @goals, i, at),
      i => gain_at(@loads, before, i, at),
    )
  }
}

fn final_track(load: Load, goal: Goal) -> Size? {
  match goal {
    :stay => load.start
    :deliver(track) | :wait_in_yard(track) => track
  }
}

// The track that the load is to move to, unless it ends where it starts.
fn Draft.new_track(self, index: Size) -> Size? {
  track = try final_track(@loads[index], @goals[index])
  if @loads[index].start == track { none } else { track }
}

// Whether the train is at that track once it has the load.
fn Draft.is_ahead(self, load: Load, track: Size) -> Bool {
  start = load.start else return true
  @tracks[start].first_stop <= @tracks[track].last_stop
}

fn Draft.destination_ahead(self, load: Load) -> Size? {
  track = try load.destination
  if @is_ahead(load, track) { track } else { none }
}

fn Draft.may_wait_in(self, load: Load, track: Size) -> Bool {
  yard = @tracks[track]
  if yard.kind is not :yard or not @is_ahead(load, track) or load.destination == track {
    return false
  }

  start = load.yard(@tracks) else return true
  yard.distance_for(load) < @tracks[start].distance_for(load)
}

// What it would be for the load to go to that track, if it may.
fn Draft.goal_at(self, load: Load, track: Size) -> Goal? {
  if @destination_ahead(load) == track { return :deliver(track) }
  if @may_wait_in(load, track) { :wait_in_yard(track) } else { none }
}
