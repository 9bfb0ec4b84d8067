// Two cars that each need the other's room can only move together, which is a trade.
part of planner

// The cars that were `staying` on a siding when the round began. The `willing` ones could go `to`
// the siding that was last asked about, and are in the order that they'd get room there. `arriving`
// is the length of the standing cars that were to come here.
type Partners {
  arriving: Int,
  staying: List<Size> = [],
  to: Size? = none,
  willing: List<Size> = [],
}

// Makes one round of trades, and returns whether there were any. Each has a delivery or a transfer,
// since only a delivery goes to an industry, and cars choose their partners in that order.
fn Draft.add_trades(edit self, yards: Yards) -> Bool {
  claim if (old self).fits() { @fits() }

  @effort.trade_looks += @loads.size * @sidings.size
  var partners = @arrivals(index => @loads[index].start is not none)
    .map(arrivals => Partners { arriving: arrivals.length })
  for index, load in @loads {
    if @goals[index] is :stay and load.start is some(siding) {
      partners[siding].staying.push(index)
    }
  }

  var has_changed = false
  for index in 0..@loads.size {
    siding = @loads[index].destination else continue
    if @trade_onto(index, siding, edit partners) { has_changed = true }
  }

  for index in 0..@loads.size {
    if @goals[index] is not :stay or @turn(index) is not :transfers { continue }
    for yard in yards.best_first(index) {
      if @trade_onto(index, yard, edit partners) { has_changed = true }
    }
  }

  has_changed
}

// Trades the load, if it would stay, for a car on that siding. It prefers one that takes no room
// from later cars.
fn Draft.trade_onto(edit self, index: Size, siding: Size, edit partners: [Partners]) -> Bool {
  claim if (old self).fits() { @fits() }

  load = @loads[index]
  start = load.start else return false
  if @goals[index] is not :stay
      or @effort.is_out_of_trade_looks()
      or @goal_at(load, siding) is none {
    return false
  }

  if partners[siding].to != start {
    partners[siding].willing = @cars_for(start, partners[siding].staying)
    partners[siding].to = start
  }

  (here, there) = (partners[start], partners[siding])
  @effort.trade_looks += there.willing.size
  for other in there.willing {
    extra = @loads[other].length - load.length
    if -@room[siding] <= extra <= @room[start] and @trade(index, other) { return true }
  }

  if here.arriving + there.arriving == 0 { return false }

  // Room that can't be had for one partner can't be had for a later one of the same length.
  var refused = List<Int>()
  for other in there.willing {
    if @effort.is_out_of_tries() { break }
    extra = @loads[other].length - load.length
    may_fit = -@room[siding] - there.arriving <= extra <= @room[start] + here.arriving
    if not may_fit or @goals[other] is not :stay or refused.has(extra) { continue }
    if @trade(index, other) { return true }
    refused.push(extra)
  }

  false
}

// Those of the cars that could go to that siding, in the order that they'd get room there.
fn Draft.cars_for(self, siding: Size, cars: [Size]) -> List<Size> {
  var willing = cars.filter(index => @goal_at(@loads[index], siding) is not none)
  willing.sort_by(index => @loads[index].destination != siding)
  willing
}

// Sends each of two cars that would stay to the other's siding, or else returns false and changes
// nothing.
fn Draft.trade(edit self, first: Size, second: Size) -> Bool {
  claim if (old self).fits() { @fits() }

  if first == second or @goals[first] is not :stay or @goals[second] is not :stay { return false }
  (one, other) = (@loads[first], @loads[second])
  (some(from), some(to)) = (one.start, other.start) else return false
  (some(goal), some(other_goal)) = (@goal_at(one, to), @goal_at(other, from)) else return false
  @assign(first, goal)
  @assign(second, other_goal)
  if @room[from] >= 0 and @room[to] >= 0 { return true }

  // Listing the later cars takes about as long as a try for every ten cars or sidings.
  @effort.tries += (@loads.size + @sidings.size) / 10
  var later = @arrivals(index => @gives_way_to_trade(index, first, second))
  if @make_room(edit later) { return true }
  @assign(second, :stay)
  @assign(first, :stay)
  false
}
