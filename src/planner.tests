fn industry(stop: Size, room: Int) -> Track {
  Track { kind: :industry, room, first_stop: stop, last_stop: stop }
}

fn yard(stop: Size, room: Int) -> Track { Track { ..industry(stop, room), kind: :yard } }

// A 40-foot car.
fn car(start: Size?, destination: Size?) -> Load { Load { length: 40, start, destination } }

test "a car is taken to a destination ahead, but not to one behind" {
  expect plan([industry(0, 40), industry(1, 40)], [car(0, 1), car(1, 0)]) == [:deliver(1), :stay]
}

test "two full sidings trade cars if the train comes back" {
  there_and_back = Track { ..industry(0, 0), last_stop: 2 }
  expect plan([there_and_back, industry(1, 0)], [car(0, 1), car(1, 0)])
    == [:deliver(1), :deliver(0)]
}

test "a car that can't leave holds up each one that wants its room" {
  tracks = [industry(0, 0), industry(1, 0), industry(2, 39)]
  expect plan(tracks, [car(none, 0), car(0, 1), car(1, 2)]) == [:stay, :stay, :stay]
}

test "the earlier car gets the room, and the other waits in the last yard that has some" {
  tracks = [yard(0, 80), industry(1, 40), yard(2, 40), yard(3, 39)]
  expect plan(tracks, [car(none, 1), car(none, 1)]) == [:deliver(1), :wait_in_yard(2)]
}

test "taking one car to a yard makes room to deliver another" {
  tracks = [industry(0, 0), industry(1, 0), yard(2, 80)]
  expect plan(tracks, [car(0, 1), car(1, none)]) == [:deliver(1), :wait_in_yard(2)]
}

test "a car in a yard stays there until it can be delivered" {
  expect plan([yard(0, 0), industry(1, 39), yard(2, 40)], [car(0, 1)]) == [:stay]
}

test "a car that's already on its destination needs no more room" {
  expect plan([industry(0, 0)], [car(none, 0), car(0, 0)]) == [:stay, :deliver(0)]
}

type Small = Int where 0 <= it <= 3
data AnyTrack { kind: SidingKind, room: Small, first_stop: Small, later: Small }
data AnyLoad { extra_length: Small, start: Small?, destination: Small? }

test "no siding overfills, and no car is left short of a place that has room" (
  any_tracks: [AnyTrack; 4],
  any_loads: List<AnyLoad>,
) {
  tracks = any_tracks.map(it => {
    Track {
      kind: it.kind,
      room: it.room,
      first_stop: it.first_stop,
      last_stop: it.first_stop + it.later,
    }
  })

  loads = any_loads.map(it => {
    Load {
      length: 1 + it.extra_length,
      start: it.start.map(n => Size(n)),
      destination: it.destination.map(n => Size(n)),
    }
  })

  goals = plan(tracks, loads)

  var room = tracks.map(track => track.room)
  for index, load in loads {
    :deliver(end) | :wait_in_yard(end) = goals[index] else continue
    if load.start is some(start) { room[start] += load.length }
    room[end] -= load.length
  }

  expect room.all(left => left >= 0)
  for index, load in loads {
    picked_up_at = load.start.map(start => tracks[start].first_stop) else 0
    is_in_yard = load.start is some(start) and tracks[start].kind is :yard
    for at, track in tracks {
      is_ahead = picked_up_at <= track.last_stop
      is_open = is_ahead and load.length <= room[at]
      match goals[index] {
        :deliver(end) => if end == at { expect is_ahead and load.destination == at }
        :wait_in_yard(end) => {
          if end == at {
            expect is_ahead and track.kind is :yard and load.destination != at
          }

          expect not is_in_yard and not (is_open and load.destination == at)
        }
        :stay => if is_open {
          expect load.destination != at and (is_in_yard or track.kind is :industry)
        }
      }
    }
  }
}
