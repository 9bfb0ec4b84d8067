// The plain passes, which need no search. A pass goes over the loads once, and returns whether it
// changed a goal.
part of planner

// Starting with every delivery lets two full sidings swap cars, which no single move could.
fn Draft.of_deliveries(sidings: [RouteSiding], loads: [Load]) -> Draft {
  proved require every load in loads { is_along(sidings, load) }
  claim result.sidings == sidings and result.loads == loads and result.fits()

  var draft = Draft {
    sidings: copy sidings,
    loads: copy loads,
    goals: List.filled(loads.size, Goal.stay),
    room: sidings.map(siding => Int(siding.room)),
  }

  for index, load in loads {
    if draft.destination_ahead(load) is some(siding) { draft.assign(index, :deliver(siding)) }
  }

  // A car that's turned back takes up its old room again, which may turn back another.
  while draft.turn_back_overflow() {}
  draft
}

fn Draft.turn_back_overflow(edit self) -> Bool {
  proved require every goal in @goals { goal is not :wait_in_yard(_) }
  claim every goal in @goals { goal is not :wait_in_yard(_) }
  claim result or @fits()

  var has_changed = false
  for index in reverse 0..@loads.size {
    invariant has_changed or every i in index..@loads.size {
      if @goals[i] is :deliver(siding) { @room[siding] >= 0 or @loads[i].start == siding }
    }

    if @goals[index] is :deliver(siding) and @room[siding] < 0 and @loads[index].start != siding {
      @assign(index, :stay)
      has_changed = true
    }
  }

  // If nothing was turned back, no car is bound for an overfull siding, so there can't be one.
  prove every at in 0..@room.size { has_changed or @room[at] >= 0 } by {
    if not has_changed and @room[at] < 0 {
      sum_le(range_list(0, @loads.size), _ => 0, i => gain_at(@loads, @goals, i, at))
    }
  }

  has_changed
}

fn Draft.add_deliveries(edit self) -> Bool {
  claim if (old self).fits() { @fits() }

  var has_changed = false
  for index in 0..@loads.size {
    (load, goal) = (@loads[index], @goals[index])
    if goal is :deliver(_) { continue }
    siding = @destination_ahead(load) else continue
    if load.length <= @room[siding] or (load.start == siding and goal is :stay) {
      @assign(index, :deliver(siding))
      has_changed = true
    }
  }

  has_changed
}

// Each car takes the best yard that has room, if that's better than the one that it has. The room
// that a transfer leaves behind isn't offered until the next pass, so that earlier cars get it
// first.
fn Draft.add_yard_moves(edit self, yards: Yards, edit offer: Offer) -> Bool {
  claim if (old self).fits() { @fits() }

  (refused, before) = (replace(edit offer.room, copy @room), offer.goals_before_search.take())
  var room = copy @room, has_changed = false
  var opened = yards.from_last.filter(yard => room[yard] > refused[yard])
  for index in offer.cars {
    invariant if (old self).fits() {
      every at, left in room { 0 <= left <= @room[at] }
    }

    if opened.is_empty() and before is none { break }
    (length, goal) = (@loads[index].length, @goals[index])
    if goal is :deliver(_) { continue }
    has_same_goal = if before is some(goals) { goals[index] == goal } else { true }
    if has_same_goal and not opened.any(it => length <= room[it] and @prefers(index, it)) {
      continue
    }

    yard = yards.best_first(index).first_where(it => length <= room[it] and @prefers(index, it))
      else continue
    @assign(index, :wait_in_yard(yard))
    has_changed = true

    room[yard] -= length
    offer.room[yard] = min(offer.room[yard], room[yard])
    if goal is :wait_in_yard(held) {
      room[held] += length
      opened.push_unique(held)
    }

    opened.retain(it => room[it] > refused[it])
  }

  has_changed
}

// What the last pass of `add_yard_moves` offered to the `cars`, in their order. A car has no use
// for a yard that has no more than this `room`, unless a search has since changed its goal. A plan
// can take a pass for each car, so a pass can't afford to look at every yard for every car.
type Offer { cars: List<Size>, room: List<Int>, goals_before_search: List<Goal>? = none }

fn Draft.first_offer(self, yards: Yards) -> Offer {
  var cars = List<Size>()
  for index in 0..@loads.size {
    if not yards.best_first(index).is_empty() { cars.push(index) }
  }

  Offer {
    cars: cars.sorted_by(index => @loads[index].yard(@sidings) is not none),
    room: List.filled(@sidings.size, 0),
  }
}
