fn industry(stop: Size, room: Room) -> Track {
  Track { kind: :industry, room, first_stop: stop, last_stop: stop }
}

fn yard(stop: Size, room: Room) -> Track { Track { ..industry(stop, room), kind: :yard } }

// A 40-foot car.
fn car(start: Size?, destination: Size?) -> Load { Load { length: 40, start, destination } }

test "a car is taken to a destination ahead, but not to one behind" {
  expect plan([industry(0, 40), industry(1, 40)], [car(0, 1), car(1, 0)]) == [:deliver(1), :stay]
}

test "two full sidings trade cars if the train comes back" {
  there_and_back = Track { ..industry(0, 0), last_stop: 2 }
  expect plan([there_and_back, industry(1, 0)], [car(0, 1), car(1, 0)])
    == [:deliver(1), :deliver(0)]
}

test "a car that can't leave holds up each one that wants its room" {
  tracks = [industry(0, 0), industry(1, 0), industry(2, 39)]
  expect plan(tracks, [car(none, 0), car(0, 1), car(1, 2)]) == [:stay, :stay, :stay]
}

test "the earlier car gets the room, and the other waits in the last yard that has some" {
  tracks = [yard(0, 80), industry(1, 40), yard(2, 40), yard(3, 39)]
  expect plan(tracks, [car(none, 1), car(none, 1)]) == [:deliver(1), :wait_in_yard(2)]
}

test "taking one car to a yard makes room to deliver another" {
  tracks = [industry(0, 0), industry(1, 0), yard(2, 80)]
  expect plan(tracks, [car(0, 1), car(1, none)]) == [:deliver(1), :wait_in_yard(2)]
}

test "a car in a yard stays there until it can be delivered" {
  expect plan([yard(0, 0), industry(1, 39), yard(2, 40)], [car(0, 1)]) == [:stay]
}

test "a car that's already on its destination needs no more room" {
  expect plan([industry(0, 0)], [car(none, 0), car(0, 0)]) == [:stay, :deliver(0)]
}

test "an overflow car gets a yard's room ahead of a later car that's bound there" {
  expect plan([industry(0, 0), yard(1, 40)], [car(none, none), car(0, 1)])
    == [:wait_in_yard(1), :stay]
}

test "a delivery isn't turned back for a car that has another yard to wait in" {
  expect plan([yard(0, 40), yard(1, 40)], [car(none, none), car(none, 1)])
    == [:wait_in_yard(0), :deliver(1)]
}

test "a short car doesn't keep room that a pickup would make enough for an earlier one" {
  tracks = [industry(0, 0), industry(0, 10), yard(1, 30)]
  loads = [car(none, 1), Load { ..car(1, none), length: 30 }, Load { ..car(0, 1), length: 10 }]
  expect plan(tracks, loads) == [:deliver(1), :wait_in_yard(2), :stay]
}

test "a later car keeps its room if its move is what lets an earlier one in" {
  tracks = [industry(0, 0), industry(0, 0), yard(1, 40)]
  expect plan(tracks, [car(none, 1), car(0, none), car(1, 2)]) == [:deliver(1), :stay, :deliver(2)]
}

test "a car gets the last yard once another has no more need of it" {
  tracks = [industry(0, 0), yard(1, 40), yard(2, 40)]
  expect plan(tracks, [car(none, 0), car(0, none)]) == [:deliver(0), :wait_in_yard(2)]
}

// The second car needs 31 of the 60 short ones to stay, and the first leaves room for only 30. To
// find that out by trying every choice would take for ever.
test "a search with too many choices gives up, and its plan still fits" {
  var loads: List<Load> = [
    Load { ..car(none, 0), length: 30 },
    Load { ..car(none, none), length: 31 },
  ]
  loads.grow_by(60, Load { ..car(0, 1), length: 1 })
  expect plan([industry(0, 0), yard(1, 60)], loads)
    == [Goal.deliver(0), :stay] + List.filled(60, Goal.deliver(1))
}

type Small = Int where 0 <= it <= 3
data AnyTrack { kind: SidingKind, room: Small, first_stop: Small, later: Small }
data AnyLoad { extra_length: Small, start: Small?, destination: Small? }

fn AnyTrack.track(self) -> Track {
  Track { kind: @kind, room: @room, first_stop: @first_stop, last_stop: @first_stop + @later }
}

fn AnyLoad.load(self) -> Load {
  Load {
    length: 1 + @extra_length,
    start: @start.map(n => Size(n)),
    destination: @destination.map(n => Size(n)),
  }
}

// What each track has left once the goals are met.
fn room_left(tracks: [Track], loads: [Load], goals: [Goal]) -> List<Int> {
  var room = tracks.map(track => Int(track.room))
  for index, load in loads {
    :deliver(end) | :wait_in_yard(end) = goals[index] else continue
    if load.start is some(start) { room[start] += load.length }
    room[end] -= load.length
  }

  room
}

test "no siding overfills, and no car is left short of a place that has room" (
  any_tracks: [AnyTrack; 4],
  any_loads: List<AnyLoad>,
) {
  (tracks, loads) = (any_tracks.map(it => it.track()), any_loads.map(it => it.load()))
  goals = plan(tracks, loads)
  room = room_left(tracks, loads, goals)
  expect room.all(left => left >= 0)
  for index, load in loads {
    picked_up_at = load.start.map(start => tracks[start].first_stop) else 0
    is_in_yard = load.start is some(start) and tracks[start].kind is :yard
    for at, track in tracks {
      is_ahead = picked_up_at <= track.last_stop
      is_open = is_ahead and load.length <= room[at]
      match goals[index] {
        :deliver(end) => if end == at { expect is_ahead and load.destination == at }
        :wait_in_yard(end) => {
          if end == at {
            expect is_ahead and track.kind is :yard and load.destination != at
          }

          expect not is_in_yard and not (is_open and load.destination == at)
        }
        :stay => if is_open {
          expect load.destination != at and (is_in_yard or track.kind is :industry)
        }
      }
    }
  }
}

// The goals that a car would rather have: a delivery, or failing that, a place in a yard.
fn better_goals(tracks: [Track], load: Load, goal: Goal) -> List<Goal> {
  var better = List<Goal>()
  picked_up_at = load.start.map(start => tracks[start].first_stop) else 0
  is_in_yard = load.start is some(start) and tracks[start].kind is :yard
  for at, track in tracks {
    if track.last_stop < picked_up_at { continue }
    if load.destination == at and goal is not :deliver(_) { better.push(:deliver(at)) }
    if track.kind is :yard and goal is :stay and not is_in_yard { better.push(:wait_in_yard(at)) }
  }

  better
}

// Whether the goals would fit if some of the cars from `first` on were left where they are. It
// tries every choice of them.
fn fits_without_some(tracks: [Track], loads: [Load], goals: [Goal], first: Size) -> Bool {
  if first == loads.size {
    return room_left(tracks, loads, goals).all(left => left >= 0)
  }

  if fits_without_some(tracks, loads, goals, first + 1) { return true }
  if goals[first] is :stay { return false }
  var fewer = copy goals
  fewer[first] = :stay
  fits_without_some(tracks, loads, fewer, first + 1)
}

// Fails if a car goes short of room that later cars could have done without.
fn expect_room_in_order(tracks: [Track], loads: [Load], goals: [Goal]) {
  for index, load in loads {
    for goal in better_goals(tracks, load, goals[index]) {
      var changed = copy goals
      changed[index] = goal
      expect not fits_without_some(tracks, loads, changed, index + 1)
    }
  }
}

test "no car goes short of room that later cars could have done without" (
  any_tracks: [AnyTrack; 4],
  any_loads: [AnyLoad; 9],
) {
  (tracks, loads) = (any_tracks.map(it => it.track()), any_loads.map(it => it.load()))
  expect_room_in_order(tracks, loads, plan(tracks, loads))
}

test "a car waits in the last yard that has room for it" (
  any_tracks: [AnyTrack; 4],
  any_loads: List<AnyLoad>,
) {
  (tracks, loads) = (any_tracks.map(it => it.track()), any_loads.map(it => it.load()))
  goals = plan(tracks, loads)
  room = room_left(tracks, loads, goals)
  for index, load in loads {
    :wait_in_yard(end) = goals[index] else continue
    for at, track in tracks {
      if track.kind is :yard and track.last_stop > tracks[end].last_stop {
        expect room[at] < load.length
      }
    }
  }
}
