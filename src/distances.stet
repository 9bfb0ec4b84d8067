// How far each yard is from where a car should wait for its destination.
import ./railroad { Train }
import ./state { State }

// A number of moves, or `unreachable` if no track leads there.
pub type Distance = Int where it >= 0
pub const unreachable: Distance = Int.max_value()

// A town is a stretch that has a `served_from`. `towns` has the number of each siding's town, if
// it's in one, and `yards` has each yard siding's distance for each town.
pub data Distances { towns: Map<Text, Size> = Map(), yards: Map<Text, List<Distance>> = Map() }

// Covers the yards where the train stands and where it's to stop.
pub fn Distances.along(state: State, train: Train) -> Distances {
  var distances = Distances {}, towns = List<Town>()
  for (name, stretch) in state.stretches.all().to_list() {
    served_from = stretch.served_from else continue
    for siding in state.sidings_at(name) { distances.towns[siding] = towns.size }
    towns.push(Town { stretch: name, served_from })
  }

  network = if towns.is_empty() { Network {} } else { Network.of(state, towns) }
  for stop in Set.of([train.at] + train.route.map(it => Text(it))) {
    yards = state.sidings_at(stop).filter(name => state.is_yard(name))
    if yards.is_empty() { continue }
    for_towns = network.distances_from(stop)
    for yard in yards { distances.yards[yard] = for_towns }
  }

  distances
}

// The yard's distance for a car that's bound for that siding, or none if it isn't a yard on the
// train's way.
pub fn Distances.of_yard(self, yard: Str, destination: Str) -> Distance? {
  for_towns = try @yards.get(yard)
  town = @towns.get(destination) else return 0
  for_towns[town]
}

pub fn Distances.is_nearer(self, yard: Str, other: Str, destination: Str) -> Bool {
  claim if result { @says_nearer(yard, other, destination) }

  @of_yard(yard, destination) is some(one)
    and @of_yard(other, destination) is some(two)
    and one < two
}

pub spec fn Distances.says_nearer(self, yard: Str, other: Str, destination: Str) -> Bool {
  @yards.get(yard) is some(one)
    and @yards.get(other) is some(two)
    and is_less(one, two, @towns.get(destination))
}

// Whether one yard's distance for the town is less than another's. With no town, both are 0.
pub spec fn is_less(one: [Distance], other: [Distance], town: Size?) -> Bool {
  town is some(at) and at < one.size and at < other.size and one[at] < other[at]
}

type Town { stretch: Text, served_from: Text }

// The track, with its stretches and their ends numbered. All 1,000 stretches may share an end, so
// this lists the stretches at each end, and not each stretch's neighbors. `towns` has the numbers
// of each town's stretch and its `served_from`.
type Network {
  numbers: Map<Text, Size> = Map(),
  ends_of: List<List<Size>> = [],
  stretches_at: List<List<Size>> = [],
  towns: List<(Size, Size)> = [],
}

fn Network.of(state: State, towns: [Town]) -> Network {
  var network = Network {}, end_numbers = Map<Text, Size>()
  for number, (name, stretch) in state.stretches.all().to_list() {
    network.numbers[name] = number
    ends = stretch.ends.map(end => end_numbers.get_or_insert(end, end_numbers.size))
    network.stretches_at.grow_to(end_numbers.size, [])
    for end in ends { network.stretches_at[end].push(number) }
    network.ends_of.push(ends)
  }

  network.towns =
    towns.map(town => (network.number(town.stretch), network.number(town.served_from)))
  network
}

fn Network.number(self, stretch: Str) -> Size {
  @numbers.get(stretch) else panic("a stretch isn't removed while anything names it")
}

fn Network.distances_from(self, stretch: Str) -> List<Distance> {
  if @towns.is_empty() { return [] }
  start = @number(stretch)
  moves = @moves_from(start)
  @towns.map(((town, served_from)) => if town == start { 0 } else { moves[served_from] })
}

// The fewest moves to each stretch, by a breadth-first search.
fn Network.moves_from(self, start: Size) -> List<Distance> {
  var moves = List.filled(@ends_of.size, unreachable), reached: List<Size> = [start]
  var is_crossed = List.filled(@stretches_at.size, false), searched = 0
  moves[start] = 0
  while searched < reached.size < moves.size {
    stretch = reached[searched]
    searched += 1
    for end in @ends_of[stretch] {
      if replace(edit is_crossed[end], true) { continue }
      for next in @stretches_at[end] {
        if moves[next] != unreachable { continue }
        moves[next] = moves[stretch] + 1
        reached.push(next)
      }
    }
  }

  moves
}
