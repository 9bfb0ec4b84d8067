// The cars that are to move to each track, which are the ones that a search can turn back.
part of planner

// Cars that are bound for one track, earliest first, and their combined length.
type Arrivals { cars: Deque<(Size, Length)> = Deque(), length: Int = 0 }

fn Arrivals.push(edit self, index: Size, length: Length) {
  @cars.push_back((index, length))
  @length += length
}

fn Arrivals.drop_first(edit self) {
  (_, length) = @cars.pop_front() else panic("a car that's bound for a track is listed there")
  @length -= length
}

fn Arrivals.pop(edit self) -> (Size, Length) {
  (index, length) = @cars.pop_back() else panic("there's no length without a car")
  @length -= length
  (index, length)
}

// For each track, the chosen cars that are to move there, in the order that they get room.
fn Draft.arrivals(self, is_chosen: fn(Size) -> Bool) -> List<Arrivals> {
  var arrivals = List.filled(@tracks.size, Arrivals {})
  for turn in Turn.all {
    for index, load in @loads {
      track = @new_track(index) else continue
      if @turn(index) == turn and is_chosen(index) { arrivals[track].push(index, load.length) }
    }
  }

  arrivals
}

// The room that a track would have if none of the `later` cars came to it.
fn Draft.room_without(self, later: [Arrivals], track: Size) -> Int {
  @room[track] + later[track].length
}
