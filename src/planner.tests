import random
import ./plan_rules

fn industry(stop: Size, room: Room) -> RouteSiding {
  RouteSiding { kind: :industry, room, first_stop: stop, last_stop: stop }
}

fn yard(stop: Size, room: Room) -> RouteSiding {
  RouteSiding { ..industry(stop, room), kind: :yard }
}

// A 40-foot car.
fn car(start: Size?, destination: Size?) -> Load { Load { length: 40, start, destination } }

test "a car is taken to a destination ahead, but not to one behind" {
  expect plan([industry(0, 40), industry(1, 40)], [car(0, 1), car(1, 0)]) == [:deliver(1), :stay]
}

test "two full sidings trade cars if the train comes back" {
  there_and_back = RouteSiding { ..industry(0, 0), last_stop: 2 }
  expect plan([there_and_back, industry(1, 0)], [car(0, 1), car(1, 0)])
    == [:deliver(1), :deliver(0)]
}

test "a car that can't leave holds up each one that wants its room" {
  sidings = [industry(0, 0), industry(1, 0), industry(2, 39)]
  expect plan(sidings, [car(none, 0), car(0, 1), car(1, 2)]) == [:stay, :stay, :stay]
}

test "the earlier car gets the room, and the other waits in the last yard that has some" {
  sidings = [yard(0, 80), industry(1, 40), yard(2, 40), yard(3, 39)]
  expect plan(sidings, [car(none, 1), car(none, 1)]) == [:deliver(1), :wait_in_yard(2)]
}

test "taking one car to a yard makes room to deliver another" {
  sidings = [industry(0, 0), industry(1, 0), yard(2, 80)]
  expect plan(sidings, [car(0, 1), car(1, none)]) == [:deliver(1), :wait_in_yard(2)]
}

test "a car in a yard stays there until it can be delivered, if no yard is nearer" {
  expect plan([yard(0, 0), industry(1, 39), yard(2, 40)], [car(0, 1)]) == [:stay]
}

test "a car that's already on its destination needs no more room" {
  expect plan([industry(0, 0)], [car(none, 0), car(0, 0)]) == [:stay, :deliver(0)]
}

test "an overflow car gets a yard's room ahead of a later car that's bound there" {
  expect plan([industry(0, 0), yard(1, 40)], [car(none, none), car(0, 1)])
    == [:wait_in_yard(1), :stay]
}

test "a delivery isn't turned back for a car that has another yard to wait in" {
  expect plan([yard(0, 40), yard(1, 40)], [car(none, none), car(none, 1)])
    == [:wait_in_yard(0), :deliver(1)]
}

test "a short car doesn't keep room that a pickup would make enough for an earlier one" {
  sidings = [industry(0, 0), industry(0, 10), yard(1, 30)]
  loads = [car(none, 1), Load { ..car(1, none), length: 30 }, Load { ..car(0, 1), length: 10 }]
  expect plan(sidings, loads) == [:deliver(1), :wait_in_yard(2), :stay]
}

test "a later car keeps its room if its move is what lets an earlier one in" {
  sidings = [industry(0, 0), industry(0, 0), yard(1, 40)]
  expect plan(sidings, [car(none, 1), car(0, none), car(1, 2)]) == [:deliver(1), :stay, :deliver(2)]
}

test "a car that only waits keeps a yard from a delivery if it makes room for an earlier car" {
  sidings = [industry(0, 0), industry(1, 0), industry(1, 0), yard(2, 40)]
  expect plan(sidings, [car(0, 1), car(1, none), car(2, 3)])
    == [:deliver(1), :wait_in_yard(3), :stay]
}

test "a car that only waits gives way to a delivery, though it would make room for a later one" {
  sidings = [industry(0, 0), industry(1, 0), yard(2, 40)]
  expect plan(sidings, [car(0, 2), car(0, 1), car(1, none)]) == [:deliver(2), :stay, :stay]
}

test "two cars keep a yard from a delivery if they make room for a long car in the train" {
  sidings = [industry(0, 10), industry(1, 0), yard(2, 80)]
  long = Load { ..car(none, 0), length: 90 }
  expect plan(sidings, [long, car(0, none), car(0, none), car(1, 2)])
    == [:deliver(0), :wait_in_yard(2), :wait_in_yard(2), :stay]
}

test "an overflow car gives up its place in a yard to a later car that's in its way" {
  sidings = [industry(0, 0), industry(1, 0), yard(2, 40)]
  expect plan(sidings, [car(each(none, some(Size(0))), 1), car(1, none)])
    == [:deliver(1), :wait_in_yard(2)]
}

test "a car that's bound for where it stands is pulled only for an earlier delivery" {
  sidings = [and_back(industry(0, 0)), industry(1, 0), yard(2, 40)]
  expect plan(sidings, [car(0, 1), car(1, 1)]) == [:deliver(1), :wait_in_yard(2)]
  expect plan(sidings, [car(0, 0), car(1, 0)]) == [:deliver(0), :wait_in_yard(2)]
}

test "of two cars in the way, the yard goes to the one that makes enough room" {
  sidings = [industry(0, 0), industry(1, 10), yard(2, 40)]
  loads = [Load { ..car(0, 1), length: 50 }, short(car(1, none)), car(1, none)]
  expect plan(sidings, loads) == [:deliver(1), :stay, :wait_in_yard(2)]
}

test "a car in the train keeps its only yard from a car that's in the way of a delivery" {
  sidings = [industry(0, 0), industry(1, 10), yard(2, 30)]
  loads = [car(each(none, some(Size(0))), 1), short(car(none, none)), short(car(1, none))]
  expect plan(sidings, loads) == [:stay, :wait_in_yard(2), :stay]
}

test "a car gets the last yard once another has no more need of it" {
  sidings = [industry(0, 0), yard(1, 40), yard(2, 40)]
  expect plan(sidings, [car(none, 0), car(0, none)]) == [:deliver(0), :wait_in_yard(2)]
}

// A yard with that distance for each town.
fn yard_at(stop: Size, room: Room, distances: List<Distance>) -> RouteSiding {
  RouteSiding { ..yard(stop, room), distances }
}

// A 40-foot car that's bound for that town.
fn car_for(town: Size, start: Size?, destination: Size? = none) -> Load {
  Load { ..car(start, destination), town }
}

test "cars take the yards from the nearest, and the later of two that are as near" {
  sidings = [yard_at(0, 40, [1]), yard_at(1, 40, [2]), yard_at(2, 40, [2]), yard_at(3, 40, [3])]
  expect plan(sidings, List.filled(3, car_for(0, none)))
    == [:wait_in_yard(0), :wait_in_yard(2), :wait_in_yard(1)]
}

test "a delivery isn't turned back for a car that has a farther yard to wait in" {
  sidings = [industry(0, 0), yard_at(1, 40, [0]), yard_at(2, 40, [1])]
  expect plan(sidings, [car_for(0, none), car(0, 1)]) == [:wait_in_yard(2), :deliver(1)]
}

// Only the near yard is long enough for the second car.
test "a car in the train takes a nearer yard from another, unless a delivery would then want it" {
  sidings = [industry(0, 0), yard_at(1, 50, [0]), yard_at(2, 40, [1])]
  aboard = [car_for(0, none), Load { ..car_for(0, none), length: 50 }]
  expect plan(sidings, aboard) == [:wait_in_yard(1), :stay]
  expect plan(sidings, [aboard[0], aboard[1], car(0, 1)])
    == [:wait_in_yard(2), :wait_in_yard(1), :stay]
}

// The delivery needs the room of a transfer too. The first car's only other yard has the second.
test "one waiting car moves another on, to make room for a delivery" {
  sidings = [
    industry(0, 0),
    yard_at(1, 30, [3]),
    yard_at(2, 40, [2]),
    yard_at(3, 40, [1]),
    yard_at(4, 10, [0]),
  ]
  loads = [
    car_for(0, none),
    short(car_for(0, none)),
    Load { ..car(0, 3), length: 50 },
    Load { ..car_for(0, 3), length: 10 },
  ]
  expect plan(sidings, loads) == [:wait_in_yard(2), :wait_in_yard(1), :deliver(3), :wait_in_yard(4)]
}

test "a car is transferred only to a yard that's strictly nearer, and ahead" {
  for (distance, goal) in [(1, Goal.wait_in_yard(2)), (2, Goal.stay), (3, Goal.stay)] {
    sidings = [yard_at(0, 40, [0]), yard_at(1, 0, [2]), yard_at(2, 40, [distance])]
    expect plan(sidings, [car_for(0, 1)]) == [goal]
  }
}

// A 30-foot car.
fn short(load: Load) -> Load { Load { ..load, length: 30 } }

test "the room that a transfer leaves goes to a car from an industry before another transfer" {
  sidings = [yard_at(0, 0, [2]), industry(1, 0), yard_at(2, 10, [1]), yard_at(3, 30, [0])]
  expect plan(sidings, [car_for(0, 0), car(1, none), short(car_for(0, 2))])
    == [:stay, :wait_in_yard(2), :wait_in_yard(3)]
}

test "a transfer goes ahead of a car from an industry if it makes room for a delivery" {
  sidings = [industry(0, 0), yard_at(1, 10, [1]), yard_at(2, 30, [0])]
  expect plan(sidings, [car(none, 1), short(car(0, none)), short(car_for(0, 1))])
    == [:deliver(1), :stay, :wait_in_yard(2)]
}

// The third siding has room for the first car only once the last has gone. A short transfer fits
// there before that.
test "a car takes a better yard from a transfer that got there first" {
  distance = each(Distance(1), Distance(2))
  sidings = [
    yard_at(0, 0, [3]),
    yard_at(1, 40, [2]),
    yard_at(2, 30, [distance]),
    yard_at(3, 10, [0]),
  ]
  leaving = Load { ..car_for(0, 2), length: 10 }
  expect plan(sidings, [car_for(0, none), short(car_for(0, 0)), leaving])
    == [:wait_in_yard(2), :wait_in_yard(1), :wait_in_yard(3)]
}

// The train comes back to this siding.
fn and_back(siding: RouteSiding) -> RouteSiding { RouteSiding { ..siding, last_stop: 9 } }

test "two cars aren't traded unless both then fit" {
  for (room, goals) in [(10, [Goal.deliver(1), :wait_in_yard(0)]), (9, [Goal.stay, :stay])] {
    expect plan([and_back(yard(0, room)), industry(1, 0)], [short(car(0, 1)), car(1, none)])
      == goals
  }
}

test "a car is traded into a yard that's no nearer only from an industry" {
  sidings = [and_back(yard_at(0, 0, [1])), yard_at(1, 0, [1])]
  expect plan(sidings, [car(0, 1), car_for(0, 1)]) == [:stay, :stay]
}

test "a delivery gets a partner before a transfer does, and takes the first in line" {
  sidings = [and_back(yard_at(0, 0, [1, 0])), yard_at(1, 0, [0, 1])]
  expect plan(sidings, [car_for(0, 0), car(0, 1), car_for(1, 1)])
    == [:stay, :deliver(1), :wait_in_yard(0)]
  expect plan(sidings, [car(0, 1), car_for(1, 1), car_for(1, 1)])
    == [:deliver(1), :wait_in_yard(0), :stay]
}

test "a trade's longer car takes room from a later car, but not from an earlier one" {
  sidings = [and_back(yard(0, 10)), industry(1, 0), industry(2, 0), industry(3, 0)]
  small = Load { ..car(3, none), length: 10 }
  expect plan(sidings, [short(car(0, 2)), car(2, none), small])
    == [:deliver(2), :wait_in_yard(0), :stay]
  expect plan(sidings, [short(car(0, 2)), car(2, none), Load { ..small, destination: 0 }])
    == [:deliver(2), :wait_in_yard(0), :stay]
  expect plan(sidings, [short(car(0, 2)), Load { ..small, start: 1 }, car(2, none)])
    == [:stay, :wait_in_yard(0), :stay]
}

// A search of drawn plans found this. The 4-foot car needs a later delivery to go back to the yard,
// which has room for that only if the shortest car is the partner.
test "a trade that fails with one partner is tried with a shorter one" {
  sidings = [and_back(industry(1, 0)), yard(2, 1), industry(2, 1)]
  cars: List<(Length, Size?, Size?)> = [
    (1, none, none),
    (2, 0, none),
    (1, 0, 2),
    (1, 0, 2),
    (4, 1, 2),
    (2, 1, 1),
    (3, 1, 1),
    (3, 1, 2),
    (2, 2, none),
    (1, 2, none),
    (3, 2, none),
  ]
  loads = cars.map(((length, start, destination)) => Load { length, start, destination })
  goals = plan(sidings, loads)
  expect goals[4] == :deliver(2)
  plan_rules.expect_no_trade_missed(sidings, loads, goals)
}

test "a long car isn't traded for two short ones, unless one of them has another yard" {
  loads = [Load { ..car(0, 1), length: 60 }, short(car(1, none)), short(car(1, none))]
  sidings = [and_back(yard(0, 0)), industry(1, 0)]
  expect plan(sidings, loads) == [:stay, :stay, :stay]
  expect plan(sidings + [yard(2, 30)], loads) == [:deliver(1), :wait_in_yard(0), :wait_in_yard(0)]
}

test "a trade may make room for another" {
  sidings = [and_back(yard(0, 0)), industry(1, 0), industry(2, 10)]
  expect plan(sidings, [short(car(0, 1)), car(0, 2), car(1, none), short(car(2, none))])
    == [:deliver(1), :deliver(2), :wait_in_yard(0), :wait_in_yard(0)]
}

// The second car needs 31 of the 60 short ones to stay, and the first leaves room for only 30. To
// find that out by trying every choice would take for ever.
test "a search with too many choices gives up, and its plan still fits" {
  var loads: List<Load> = [
    Load { ..car(none, 0), length: 30 },
    Load { ..car(none, none), length: 31 },
  ]
  loads.grow_by(60, Load { ..car(0, 1), length: 1 })
  expect plan([industry(0, 0), yard(1, 60)], loads)
    == [Goal.deliver(0), :stay] + List.filled(60, Goal.deliver(1))
}

// Two full yards trade 30 pairs of transfers. No choice of those makes room for the car on the
// first industry. The car on the second is traded into one yard, and can then take a transfer's
// place in the other, which it's bound for.
test "a car still takes room from a later one after a search has given up" {
  sidings = [and_back(yard_at(0, 0, [1, 0])), industry(1, 0), industry(2, 0), yard_at(3, 0, [0, 1])]
  loads = [car(0, 2)]
    + List.filled(30, car_for(0, 0))
    + [car(1, 3), car(2, 3)]
    + List.filled(30, car_for(1, 3))
  goals = plan(sidings, loads)
  expect goals[30..33] == [:stay, :stay, :deliver(3)]
  expect goals.count(goal => goal is :stay) == 2
}

// The yards end up full, so the first standing car's way can't be cleared. To find that out by
// trying every way to share them would take for ever. The next car just gives up its own place.
test "a delivery with too many ways to try doesn't hold up a later one" {
  sidings = [industry(0, 0), industry(1, 0), industry(2, 0)] + List.filled(4, yard(3, 410))
  tiny = Load { ..car(0, 2), length: 10 }
  loads = List.filled(40, car(none, none))
    + [car(0, 1), tiny, tiny, tiny, tiny, car(1, none), Load { ..car(2, none), length: 10 }]
  goals = plan(sidings, loads)
  expect goals[40] == :stay and goals[41] == :deliver(2) and goals[46] is :wait_in_yard(_)
}

// This is README.md's example of how far the search goes. Only the last yard takes the long car.
test "four cars in the way take their places from other standing cars, among ten yards" {
  sidings = [industry(0, 0), industry(1, 0)] + List.filled(9, yard(2, 40)) + [yard(3, 60)]
  loads = [Load { ..car(none, 1), length: 180 }]
    + List.filled(10, car(0, none))
    + List.filled(3, car(1, none))
    + [Load { ..car(1, none), length: 60 }]
  goals = plan(sidings, loads)
  expect goals[0] == :deliver(1) and goals[14] == :wait_in_yard(11)
  expect goals[1..7].all(goal => goal is :wait_in_yard(_)) and goals[7..11].all(it => it is :stay)
}

type Small = Int where 0 <= it <= 3

data AnySiding {
  kind: SidingKind,
  room: Small,
  first_stop: Small,
  later: Small,
  distances: [Small; 2],
}

type Town = Int where 0 <= it <= 1
data AnyLoad { extra_length: Small, start: Small?, destination: Small?, town: Town? }

fn AnySiding.siding(self) -> RouteSiding {
  RouteSiding {
    kind: @kind,
    room: @room,
    first_stop: @first_stop,
    last_stop: @first_stop + @later,
    distances: @distances.map(n => Distance(n)),
  }
}

fn AnyLoad.load(self) -> Load {
  Load {
    length: 1 + @extra_length,
    start: @start.map(n => Size(n)),
    destination: @destination.map(n => Size(n)),
    town: @town.map(n => Size(n)),
  }
}

test "no siding overfills, and no car is left short of a place that has room" (
  any_sidings: [AnySiding; 4],
  any_loads: List<AnyLoad>,
) {
  (sidings, loads) = (any_sidings.map(it => it.siding()), any_loads.map(it => it.load()))
  plan_rules.expect_room_used(sidings, loads, plan(sidings, loads))
}

// Whether the rules went round in a circle on the way to those goals, which a list doesn't show.
pub fn goes_in_circle(sidings: [RouteSiding], loads: [Load], goals: [Goal]) -> Bool {
  draft = work_out(sidings, loads)
  expect draft.goals == goals
  draft.is_in_circle
}

test "no car goes short of room that later cars could have done without" (
  any_sidings: [AnySiding; 4],
  any_loads: [AnyLoad; 9],
) {
  (sidings, loads) = (any_sidings.map(it => it.siding()), any_loads.map(it => it.load()))
  draft = work_out(sidings, loads)
  plan_rules.expect_room_in_order(
    sidings,
    loads,
    draft.goals,
    train_keeps_yards: draft.is_in_circle,
  )
}

// Most sidings have room for a car or two, and the train comes back to them all, so that there are
// many ways to share them out.
fn roomy(siding: AnySiding) -> RouteSiding {
  and_back(RouteSiding { ..siding.siding(), room: 2 * siding.room })
}

test "no delivery is missed that would fit if the other cars went elsewhere" (
  any_sidings: [AnySiding; 4],
  any_loads: [AnyLoad; 8],
) {
  for sidings in [any_sidings.map(it => it.siding()), any_sidings.map(it => roomy(it))] {
    for size in 3..=8 {
      loads = any_loads[..size].map(it => it.load())
      plan_rules.expect_no_delivery_missed(sidings, loads, plan(sidings, loads))
    }
  }
}

test "no two cars stay that could be traded" (
  any_sidings: [AnySiding; 4],
  any_loads: [AnyLoad; 9],
) {
  (sidings, loads) = (any_sidings.map(it => it.siding()), any_loads.map(it => it.load()))
  plan_rules.expect_no_trade_missed(sidings, loads, plan(sidings, loads))
}

test "a car waits in the nearest yard that has room for it, and of those in the last" (
  any_sidings: [AnySiding; 4],
  any_loads: List<AnyLoad>,
) {
  (sidings, loads) = (any_sidings.map(it => it.siding()), any_loads.map(it => it.load()))
  plan_rules.expect_best_yards(sidings, loads, plan(sidings, loads))
}

test "cars with nowhere else to go take the yards from the last, each in its turn" (
  rooms: [Small; 4],
  extra_lengths: List<Small>,
) {
  sidings = List.filled_by(4, at => yard(at, rooms[at]))
  loads = extra_lengths.map(extra => Load { ..car(none, none), length: 1 + extra })
  var left = sidings.map(siding => Int(siding.room))
  for index, goal in plan(sidings, loads) {
    last = left.find_last_where(room => room >= loads[index].length)
    expect goal == (last.map(at => Goal.wait_in_yard(at)) else :stay)
    if last is some(at) { left[at] -= loads[index].length }
  }
}

test "an earlier plan changes no goal, whatever has changed since" (
  any_sidings: [AnySiding; 4],
  any_loads: [AnyLoad; 6],
  new_siding: AnySiding?,
  new_load: AnyLoad?,
) {
  var sidings = any_sidings.map(it => it.siding()), loads = any_loads.map(it => it.load())
  earlier = Plan.of(sidings, loads)
  if new_siding is some(it) { sidings[0] = it.siding() }
  if new_load is some(it) { loads[0] = it.load() }
  expect plan_again(sidings, loads, earlier) == plan(sidings, loads)
}

// A club's layout, with two sidings at each stop, and little room on any. Every fourth is a yard.
fn crowded(seed: Int, cars: Size) -> (List<RouteSiding>, List<Load>) {
  var rng = random.new(seed)
  sidings = List.filled_by(cars / 6, at => {
    siding = if at % 4 == 0 { yard(at / 2, rng.below(90)) } else { industry(at / 2, rng.below(60)) }
    RouteSiding { ..siding, last_stop: cars - at / 2 }
  })

  lengths: List<Length> = [40, 40, 40, 50, 50, 60]
  loads = List.filled_by(cars, at => Load {
    length: lengths[rng.below(lengths.size)],
    start: if at < 10 { none } else { Size(at * sidings.size / cars) },
    destination: if rng.chance(0.3) { none } else { Size(rng.below(sidings.size)) },
  })

  (sidings, loads)
}

test "a crowded plan that reaches the search's limit still uses its room, and is plainly in order" {
  set_time_limit(120s)
  cars = each(100, 200, 300)
  (sidings, loads) = crowded(seed: cars, cars)
  draft = work_out(sidings, loads)
  expect draft.effort.rearranging_looks >= max_looks_for_retries
  plan_rules.expect_room_used(sidings, loads, draft.goals)
  plan_rules.expect_best_yards(sidings, loads, draft.goals)
  expect not plan_rules.is_plainly_out_of_order(sidings, loads, draft.goals)
}
