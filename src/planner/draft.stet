// A plan that's being worked out, and the places that a load could have in it. Every stage changes
// a goal through `assign`, which keeps count of the room.
part of planner

// `room` is what each siding will have once the goals are met. `watch_for_circle` explains
// `is_in_circle`.
type Draft {
  sidings: List<RouteSiding>,
  loads: List<Load>,
  goals: List<Goal>,
  room: List<Int>,
  effort: Effort = Effort {},
  is_in_circle: Bool = false,
}
  claim @goals.size == @loads.size and @room.size == @sidings.size
  claim every load in @loads { is_along(@sidings, load) }
  claim every index, load in @loads { suits(@sidings, load, @goals[index]) }
  claim every at, siding in @sidings { @room[at] == siding.room + room_gained(@loads, @goals, at) }

spec fn Draft.fits(self) -> Bool {
  every left in @room { left >= 0 }
}

fn Draft.assign(edit self, index: Size, goal: Goal) {
  proved require if @loads.get(index) is some(load) { suits(@sidings, load, goal) }
  claim @goals == (old @goals).with_item_at(index, goal)
  claim every at, left in @room {
    left
      == (old @room)[at]
        + gain(@loads[index], goal, at)
        - gain(@loads[index], (old @goals)[index], at)
  }

  load = @loads[index]
  if final_siding(load, @goals[index]) is some(siding) { @room[siding] += load.length }
  if final_siding(load, goal) is some(siding) { @room[siding] -= load.length }
  spec before = @goals
  @goals[index] = goal
  prove every at in 0..@room.size {
    room_gained(@loads, @goals, at)
      == room_gained(@loads, before, at) + gain(load, goal, at) - gain(load, before[index], at)
  } by {
    sum_differs_at(
      range_list(0, @loads.size),
      index,
      i => gain_at(@loads, @goals, i, at),
      i => gain_at(@loads, before, i, at),
    )
  }
}

fn final_siding(load: Load, goal: Goal) -> Size? {
  match goal {
    :stay => load.start
    :deliver(siding) | :wait_in_yard(siding) => siding
  }
}

// The siding that the load is to move to, unless it ends where it starts.
fn Draft.new_siding(self, index: Size) -> Size? {
  siding = try final_siding(@loads[index], @goals[index])
  if @loads[index].start == siding { none } else { siding }
}

// Whether the train is at that siding once it has the load.
fn Draft.is_ahead(self, load: Load, siding: Size) -> Bool {
  start = load.start else return true
  @sidings[start].first_stop <= @sidings[siding].last_stop
}

fn Draft.destination_ahead(self, load: Load) -> Size? {
  siding = try load.destination
  if @is_ahead(load, siding) { siding } else { none }
}

fn Draft.may_wait_in(self, load: Load, siding: Size) -> Bool {
  yard = @sidings[siding]
  if yard.kind is not :yard or not @is_ahead(load, siding) or load.destination == siding {
    return false
  }

  start = load.yard(@sidings) else return true
  yard.distance_for(load) < @sidings[start].distance_for(load)
}

// What it would be for the load to go to that siding, if it may.
fn Draft.goal_at(self, load: Load, siding: Size) -> Goal? {
  if @destination_ahead(load) == siding { return :deliver(siding) }
  if @may_wait_in(load, siding) { :wait_in_yard(siding) } else { none }
}
