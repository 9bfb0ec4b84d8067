import ./cars
import ./distance_rule
import ./railroad { Car, Name, SidingKind }
import ./sidings
import ./stretches
import ./transfers

type StretchNo = Int where 0 <= it <= 6
type EndNo = Int where 0 <= it <= 8
data AnyStretch { ends: [EndNo; 2], branch: EndNo?, served_from: StretchNo?, kind: SidingKind }

// Each stretch has one siding, and both are named by its number.
fn lay_out(any_stretches: [AnyStretch]) -> State {
  var state = State {}
  for at, stretch in any_stretches {
    var ends = stretch.ends.map(end => Name("{end}"))
    if stretch.branch is some(end) { ends.push("{end}") }
    stretches.save(edit state, "{at}", ends)
    sidings.save(edit state, "{at}", "{at}", stretch.kind, 100)
  }

  for at, stretch in any_stretches {
    ends = state.stretch("{at}").ends
    stretches.save(edit state, "{at}", ends, stretch.served_from.map(from => "{from}"))
  }

  state
}

fn train_on(at: Int, route: [Int]) -> Train {
  Train { at: "{at}", route: route.map(stop => Name("{stop}")), crew: [], run: "" }
}

test "a distance counts the moves to just the town's own served_from" {
  var state = State {}
  for at in 0..5 {
    stretches.save(edit state, "{at}", if at < 4 { ["{at}", "{at + 1}"] } else { ["island"] })
    sidings.save(edit state, "{at}", "{at}", :yard, 100)
  }

  stretches.save(edit state, "3", ["3", "4"], "0")
  stretches.save(edit state, "1", ["1", "2"], "3")
  distances = Distances.along(state, train_on(0, [1, 2, 3, 4]))
  expect ["0", "1", "2", "3", "4"].map(yard => distances.of_yard(yard, "1"))
    == [3, 0, 1, 0, unreachable]
  expect distances.of_yard("4", "2") == 0
}

test "each yard on a train's way has the distance that the rule gives" (
  any_stretches: [AnyStretch; 7],
  at: StretchNo,
  route: [StretchNo; 5],
) {
  state = lay_out(any_stretches)
  distances = Distances.along(state, train_on(at, route.map(stop => Int(stop))))
  for yard, stretch in any_stretches {
    for destination in 0..7 {
      moves = distance_rule.distance(state, "{yard}", "{destination}")
      expected = if moves == distance_rule.farthest { unreachable } else { moves }
      is_on_way = stretch.kind is :yard and (yard == at or route.has(yard))
      expect distances.of_yard("{yard}", "{destination}")
        == if is_on_way { some(expected) } else { none }
    }
  }
}

test "a car waits for a transfer just when it's in a yard whose distance isn't 0" (
  any_stretches: [AnyStretch; 7],
  any_cars: [(StretchNo, StretchNo); 10],
) {
  var state = lay_out(any_stretches), expected = List<(Text, Text, Text)>()
  for number, (place, destination) in any_cars {
    waybill = List.filled(4, Name("{destination}"))
    cars.add(edit state, "{number}", Car { length: 1, place: :siding("{place}"), waybill })
    from = any_stretches[destination].served_from else continue
    if any_stretches[place].kind is :yard
        and distance_rule.distance(state, "{place}", "{destination}") != 0 {
      expected.push(("{place}", "{from}", "{number}"))
    }
  }

  found = transfers.waiting(state).flat_map(it => it.cars.map(car => (it.from, it.to, car)))
  expect found == expected.sorted()
}
