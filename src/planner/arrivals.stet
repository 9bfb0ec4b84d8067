// The cars that are to move to each siding, which are the ones that a search can turn back.
part of planner

// Cars that are bound for one siding, earliest first, and their combined length.
type Arrivals { cars: Deque<(Size, Length)> = Deque(), length: Int = 0 }

fn Arrivals.push(edit self, index: Size, length: Length) {
  @cars.push_back((index, length))
  @length += length
}

fn Arrivals.drop_first(edit self) {
  (_, length) = @cars.pop_front() else panic("a car that's bound for a siding is listed there")
  @length -= length
}

fn Arrivals.pop(edit self) -> (Size, Length) {
  (index, length) = @cars.pop_back() else panic("there's no length without a car")
  @length -= length
  (index, length)
}

// For each siding, the chosen cars that are to move there, in their order in that line.
fn Draft.arrivals(self, is_chosen: fn(Size) -> Bool, line: Line = :usual) -> List<Arrivals> {
  var moves = List<(Turn, Size, Size)>()
  moves.reserve(@loads.size)
  for index in 0..@loads.size {
    siding = @new_siding(index) else continue
    if is_chosen(index) { moves.push((@turn_in(line, index), index, siding)) }
  }

  var arrivals = List.filled(@sidings.size, Arrivals {})
  for turn in Turn.all {
    for (own_turn, index, siding) in moves {
      if own_turn == turn { arrivals[siding].push(index, @loads[index].length) }
    }
  }

  arrivals
}

// The room that a siding would have if none of the `later` cars came to it.
fn Draft.room_without(self, later: [Arrivals], siding: Size) -> Int {
  @room[siding] + later[siding].length
}
