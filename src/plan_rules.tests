// What NOTES.md and README.md ask of a plan, written without any of the planner's code.
import ./planner { Goal, Load, RouteSiding }

// What each siding has left once the goals are met.
fn room_left(sidings: [RouteSiding], loads: [Load], goals: [Goal]) -> List<Int> {
  var room = sidings.map(siding => Int(siding.room))
  for index, load in loads {
    :deliver(target) | :wait_in_yard(target) = goals[index] else continue
    if load.start is some(start) { room[start] += load.length }
    room[target] -= load.length
  }

  room
}

// Fails if a siding overfills, or a car is left short of a place that has room.
pub fn expect_room_used(sidings: [RouteSiding], loads: [Load], goals: [Goal]) {
  room = room_left(sidings, loads, goals)
  expect room.all(left => left >= 0)
  for index, load in loads {
    for at, siding in sidings {
      is_reached = is_ahead(sidings, load, siding)
      is_open = is_reached and load.length <= room[at]
      match goals[index] {
        :deliver(target) => if target == at { expect is_reached and load.destination == at }
        :wait_in_yard(target) => {
          if target == at {
            expect may_wait_in(sidings, load, siding) and load.destination != at
          }

          expect not (is_open and load.destination == at)
        }
        :stay => if is_open {
          expect load.destination != at and not may_wait_in(sidings, load, siding)
        }
      }
    }
  }
}

// The goals that a car would rather have: a delivery, or failing that, a place in a yard.
fn better_goals(sidings: [RouteSiding], load: Load, goal: Goal) -> List<Goal> {
  var better = List<Goal>()
  for at, siding in sidings {
    if not is_ahead(sidings, load, siding) { continue }
    if load.destination == at and goal is not :deliver(_) { better.push(:deliver(at)) }
    if goal is :stay and may_wait_in(sidings, load, siding) { better.push(:wait_in_yard(at)) }
  }

  better
}

// Room goes to the lowest of these first: the train's own cars, then the others' deliveries, then
// places in a yard for the cars on industries, and last transfers.
fn place_in_line(sidings: [RouteSiding], loads: [Load], index: Size, goal: Goal) -> (Int, Size) {
  start = loads[index].start else return (0, index)
  (if goal is :deliver(_) { 1 } else if sidings[start].kind is :industry { 2 } else { 3 }, index)
}

// Whether the goals would fit if some of the `later` cars were left where they are. It tries every
// choice of them.
fn fits_without_some(sidings: [RouteSiding], loads: [Load], goals: [Goal], later: [Size]) -> Bool {
  first = later.first() else return room_left(sidings, loads, goals).all(left => left >= 0)
  if fits_without_some(sidings, loads, goals, later[1..]) { return true }
  var fewer = copy goals
  fewer[first] = :stay
  fits_without_some(sidings, loads, fewer, later[1..])
}

// The cars that are to move, and whose place in line is after that one.
fn moves_after(
  sidings: [RouteSiding],
  loads: [Load],
  goals: [Goal],
  place: (Int, Size),
) -> List<Size> {
  List
    .filled_by(loads.size, index => Size(index))
    .filter(
      index => goals[index] is not :stay
        and place_in_line(sidings, loads, index, goals[index]) > place
    )
}

fn with_goal(goals: [Goal], index: Size, goal: Goal) -> List<Goal> {
  var changed = copy goals
  changed[index] = goal
  changed
}

// Fails if a car goes short of room that later cars could have done without. Where the rules go
// round in a circle, the `train_keeps_yards`: its cars don't give theirs up to one that has
// another.
pub fn expect_room_in_order(
  sidings: [RouteSiding],
  loads: [Load],
  goals: [Goal],
  train_keeps_yards: Bool,
) {
  for index, load in loads {
    for goal in better_goals(sidings, load, goals[index]) {
      later = moves_after(sidings, loads, goals, place_in_line(sidings, loads, index, goal))
        .filter(it => it != index)
      expect not fits_without_some(sidings, loads, with_goal(goals, index, goal), later)
      if goal is :deliver(target) { expect_no_way_cleared(sidings, loads, goals, index, target) }
    }

    if goals[index] is :wait_in_yard(target) {
      expect_no_yard_lost(sidings, loads, goals, index, target, train_keeps_yards)
    }
  }
}

// Fails if a car that waits on `target` lost a nearer yard to later cars that only wait, or lost to
// transfers a later yard that's as near.
fn expect_no_yard_lost(
  sidings: [RouteSiding],
  loads: [Load],
  goals: [Goal],
  index: Size,
  target: Size,
  train_keeps_yards: Bool,
) {
  load = loads[index]
  waits = moves_after(sidings, loads, goals, place_in_line(sidings, loads, index, goals[index]))
    .filter(it => goals[it] is :wait_in_yard(_))
    .filter(it => not (train_keeps_yards and loads[it].start is none))
  transfers = waits.filter(it => place_in_line(sidings, loads, it, goals[it]).0 == 3)
  for at, siding in sidings {
    if not may_wait_in(sidings, load, siding) or load.destination == at { continue }
    nearer_by = distance(sidings[target], load) - distance(siding, load)
    moved = with_goal(goals, index, :wait_in_yard(at))
    if nearer_by > 0 {
      expect not fits_without_some(sidings, loads, moved, waits)
    } else if nearer_by == 0 and siding.last_stop > sidings[target].last_stop {
      expect not fits_without_some(sidings, loads, moved, transfers)
    }
  }
}

// Fails if a car on `target` would make room for that delivery by going to a yard, and its room
// there has gone to later cars. Unless the delivery is of a car in the train, those are the
// transfers, and the cars that the train reaches after both that car and `target`.
fn expect_no_way_cleared(
  sidings: [RouteSiding],
  loads: [Load],
  goals: [Goal],
  index: Size,
  target: Size,
) {
  last = max(index, loads.find_last_where(load => load.start == target) else return)
  later = moves_after(sidings, loads, goals, (0, loads.size)).filter(it => {
    loads[index].start is none or it > last or place_in_line(sidings, loads, it, goals[it]).0 == 3
  })

  for other, load in loads {
    if load.start != target or goals[other] is not :stay { continue }
    for goal in better_goals(sidings, load, :stay) {
      :wait_in_yard(yard) = goal else continue
      if load.destination == yard { continue }
      cleared = with_goal(goals, other, goal)
      delivered = with_goal(cleared, index, :deliver(target))
      expect not (fits_without_some(sidings, loads, cleared, later)
        and fits_without_some(sidings, loads, delivered, later.filter(it => it != index)))
    }
  }
}

fn distance(siding: RouteSiding, load: Load) -> Int {
  if load.town is some(town) { siding.distances[town] } else { 0 }
}

fn is_ahead(sidings: [RouteSiding], load: Load, siding: RouteSiding) -> Bool {
  (load.start.map(start => sidings[start].first_stop) else 0) <= siding.last_stop
}

// A car that stands in a yard may wait only in a nearer one.
fn may_wait_in(sidings: [RouteSiding], load: Load, siding: RouteSiding) -> Bool {
  if siding.kind is :industry or not is_ahead(sidings, load, siding) { return false }
  from = sidings[load.start else return true]
  from.kind is :industry or distance(siding, load) < distance(from, load)
}

// Fails if a car waits in one yard though there's room in a nearer one ahead, or in a later one
// that's as near.
pub fn expect_best_yards(sidings: [RouteSiding], loads: [Load], goals: [Goal]) {
  room = room_left(sidings, loads, goals)
  for index, load in loads {
    :wait_in_yard(target) = goals[index] else continue
    for at, siding in sidings {
      if siding.kind is not :yard or not is_ahead(sidings, load, siding) { continue }
      nearer_by = distance(sidings[target], load) - distance(siding, load)
      if nearer_by > 0 or (nearer_by == 0 and siding.last_stop > sidings[target].last_stop) {
        expect room[at] < load.length
      }
    }
  }
}

// Fails if two cars stay though they could be traded, as things are or once later cars give way.
// The longer of the two takes room in its own turn.
pub fn expect_no_trade_missed(sidings: [RouteSiding], loads: [Load], goals: [Goal]) {
  for one, long in loads {
    for other, short in loads {
      if goals[one] is not :stay or goals[other] is not :stay or long.length < short.length {
        continue
      }

      for goal in goals_at(sidings, long, short.start) {
        later = moves_after(sidings, loads, goals, place_in_line(sidings, loads, one, goal))
        for other_goal in goals_at(sidings, short, long.start) {
          traded = with_goal(with_goal(goals, one, goal), other, other_goal)
          expect not fits_without_some(sidings, loads, traded, later)
        }
      }
    }
  }
}

fn goals_at(sidings: [RouteSiding], load: Load, siding: Size?) -> List<Goal> {
  better_goals(sidings, load, :stay).filter(goal => match goal {
    :deliver(target) => target == siding
    :wait_in_yard(target) => target == siding and load.destination != target
    :stay => false
  })
}

// Fails if a car isn't delivered, though there'd be a place for every other car if it were.
pub fn expect_no_delivery_missed(sidings: [RouteSiding], loads: [Load], goals: [Goal]) {
  for index, load in loads {
    for goal in better_goals(sidings, load, goals[index]) {
      :deliver(target) = goal else continue
      later = moves_after(sidings, loads, goals, place_in_line(sidings, loads, index, goal))
      var choices = with_other_yards(sidings, loads, goals, later)
      choices[index] = [target]
      expect not any_fit(loads, choices, room_when_empty(sidings, loads))
      expect_no_pulls_missed(sidings, loads, goals, index, target, later)
    }
  }
}

// Fails if that car would fit on `target` once some of the cars there were pulled to yards. Any of
// the `later` cars gives up a place on `target` itself, but only some give way to the pulled cars.
fn expect_no_pulls_missed(
  sidings: [RouteSiding],
  loads: [Load],
  goals: [Goal],
  index: Size,
  target: Size,
  later: [Size],
) {
  last = max(index, loads.find_last_where(load => load.start == target) else return)
  gives_way = later.filter(it => {
    (turn, _) = place_in_line(sidings, loads, it, goals[it])
    is_behind = turn > 0 and (loads[index].start is none or turn == 3 or it > last)
    is_behind or loads[it].start == target or target_of(loads[it], goals[it]) == target
  })

  var choices = with_other_yards(sidings, loads, goals, gives_way), in_the_way = List<Size>()
  for other, load in loads {
    if load.start != target or target_of(load, goals[other]) != target { continue }
    if goals[other] is :stay or later.has(other) {
      choices[other].extend(yards_for(sidings, load))
      in_the_way.push(other)
    }
  }

  choices[index] = [target]
  var room = room_when_empty(sidings, loads)

  // Only pairs are traded, so if the car was to stay, just one of those may count on its room.
  if goals[index] is :stay and loads[index].start is some(home) {
    for partner in in_the_way {
      var traded = copy choices
      for other in in_the_way.filter(it => it != partner) { traded[other].retain(it => it != home) }
      expect not any_fit(loads, traded, room)
    }

    room[home] -= loads[index].length
  }

  expect not any_fit(loads, choices, room)
}

// The sidings that a car could end on. On none, it stays in the train.
type Choices = List<Size?>

fn target_of(load: Load, goal: Goal) -> Size? {
  :deliver(target) | :wait_in_yard(target) = goal else return load.start
  target
}

// The yards that the car could wait in, or be delivered to.
fn yards_for(sidings: [RouteSiding], load: Load) -> Choices {
  better_goals(sidings, load, :stay)
    .map(goal => target_of(load, goal))
    .filter(target => target is some(at) and sidings[at].kind is :yard)
}

// A car that waits could take any of its yards. So could one that's to move and `gives_way`, or it
// could stay where it is.
fn with_other_yards(
  sidings: [RouteSiding],
  loads: [Load],
  goals: [Goal],
  gives_way: [Size],
) -> List<Choices> {
  List.filled_by(loads.size, index => {
    (load, goal) = (loads[index], goals[index])
    if gives_way.has(index) and target_of(load, goal) != load.start {
      [target_of(load, goal), load.start] + yards_for(sidings, load)
    } else if goal is :wait_in_yard(_) {
      yards_for(sidings, load)
    } else {
      [target_of(load, goal)]
    }
  })
}

// What each siding would have with every load taken off it.
fn room_when_empty(sidings: [RouteSiding], loads: [Load]) -> List<Int> {
  List.filled_by(sidings.size, at => {
    sidings[at].room + loads.sum(load => if load.start == at { load.length } else { 0 })
  })
}

// Whether each load can have one of its choices in that room. It tries every way.
fn any_fit(loads: [Load], choices: [Choices], room: [Int]) -> Bool {
  if room.any(left => left < 0) { return false }
  load = loads.first() else return true
  Set.of(choices[0]).any(target => {
    var left = copy room
    if target is some(at) { left[at] -= load.length }
    any_fit(loads[1..], choices[1..], left)
  })
}

// Whether a car goes short of room that it would have if the later cars that want it were left
// where they are, and there's room for them there. It finds less than `expect_room_in_order`, but
// it's quick on any number of cars.
pub fn is_plainly_out_of_order(sidings: [RouteSiding], loads: [Load], goals: [Goal]) -> Bool {
  room = room_left(sidings, loads, goals)
  for index, load in loads {
    for goal in better_goals(sidings, load, goals[index]) {
      target = target_of(load, goal) else continue
      var left = copy room
      for other in moves_after(sidings, loads, goals, place_in_line(sidings, loads, index, goal)) {
        Load { length, start, .. } = loads[other]
        if other == index or target_of(loads[other], goals[other]) != target { continue }
        if start is some(at) {
          if at == target or left[at] < length { continue }
          left[at] -= length
        }

        left[target] += length
      }

      if load.length <= left[target] { return true }
    }
  }

  false
}
