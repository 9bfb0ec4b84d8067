// Which yards a car could wait in, and which of them it would rather have.
part of planner

fn RouteSiding.distance_for(self, load: Load) -> Distance { @distances[load.town else return 0] }

// The best yard has the lowest rank. It's the nearest, and then the last, so that a train carries a
// car as far as it can.
fn RouteSiding.rank_for(self, load: Load) -> (Distance, Int) { (@distance_for(load), -@last_stop) }

// The yard that the load stands in.
fn Load.yard(self, sidings: [RouteSiding]) -> Size? {
  start = try @start
  if sidings[start].kind is :yard { start } else { none }
}

// Whether the load may wait in that yard, and it's better than any that the load has.
fn Draft.prefers(self, index: Size, yard: Size) -> Bool {
  load = @loads[index]
  if @goals[index] is :wait_in_yard(held)
      and @sidings[held].rank_for(load) <= @sidings[yard].rank_for(load) {
    return false
  }

  @may_wait_in(load, yard)
}

// The sidings that are yards. `orders` has them by their rank for each town, and `choices` says
// which of those each load could use.
type Yards { from_last: List<Size>, orders: List<List<Size>> = [], choices: List<Choice> = [] }

// The first `count` yards in that order.
type Choice { order: Size, count: Size }

// A car that stands in a yard has no choices until `allow_transfers`.
fn Yards.of(sidings: [RouteSiding], loads: [Load]) -> Yards {
  var from_last = List<Size>()
  for index, siding in sidings {
    if siding.kind is :yard { from_last.push(index) }
  }

  from_last.sort_by(yard => -sidings[yard].last_stop)
  var yards = Yards { from_last }, order_for = Map<Size?, Size>()
  for load in loads {
    order = order_for.get_or_insert(load.town, yards.orders.size)
    if order == yards.orders.size {
      yards.orders.push(from_last)
      yards.orders[order].sort_by_int(yard => sidings[yard].distance_for(load))
    }

    count = if load.yard(sidings) is none { from_last.size } else { 0 }
    yards.choices.push(Choice { order, count })
  }

  yards
}

fn Yards.allow_transfers(edit self, sidings: [RouteSiding], loads: [Load]) {
  for index, load in loads {
    distance = sidings[load.yard(sidings) else continue].distance_for(load)
    edit choice = @choices[index]
    choice.count =
      @orders[choice.order].partition_point(it => sidings[it].distance_for(load) < distance)
  }
}

fn Yards.best_first(self, index: Size) -> [Size] {
  Choice { order, count } = @choices[index]
  @orders[order][..count]
}

// For each of the yards `from_last`, the most room that it or one before it has. This spares a pass
// from looking at every yard for every car.
fn most_room(yards: Yards, room_in: fn(Size) -> Int) -> List<Int> {
  var most = yards.from_last.map(yard => room_in(yard))
  for at in 1..most.size { most[at] = max(most[at], most[at - 1]) }
  most
}

// Whether a yard ahead of the load has room for it. If the last with room is behind it, they all
// are.
fn Draft.may_find_room(self, load: Load, yards: Yards, most: [Int]) -> Bool {
  most.last() is some(longest)
    and load.length <= longest
    and @is_ahead(load, yards.from_last[most.partition_point(room => room < load.length)])
}
