// The order of room, which says which car gives way when two want the same place. The loads come in
// the order that the train reaches them, so a lower index is an earlier car.
part of planner

// Room is given out in four turns, and in each of them the earlier loads come first. A yard move
// takes a car from an industry to wait in a yard, and a transfer takes one there from another yard.
type Turn = aboard | deliveries | yard_moves | transfers

fn Draft.turn_of(self, index: Size, goal: Goal) -> Turn {
  start = @loads[index].start else return :aboard
  if goal is :deliver(_) { return :deliveries }
  if @sidings[start].kind is :yard { :transfers } else { :yard_moves }
}

fn Draft.turn(self, index: Size) -> Turn { @turn_of(index, @goals[index]) }

// Whether the load's place in line is after the one that the `other` has with that goal.
fn Draft.is_behind(self, index: Size, other: Size, goal: Goal) -> Bool {
  (Int(@turn(index)), index) > (Int(@turn_of(other, goal)), other)
}

// A pull takes a car out of a delivery's way, and goes out of turn. This says who gives way to it.
// The `cutoff` is the first load that it goes ahead of, from `cutoff_for`.
fn Draft.gives_way_to_pull(self, index: Size, cutoff: Size) -> Bool {
  match @turn(index) {
    :aboard => false
    :deliveries | :yard_moves => index >= cutoff
    :transfers => true
  }
}

// For a `blocked` car in the train, a pull goes ahead of every standing car. For one that stands,
// it goes ahead of those that the train reaches after both that car and the cars in its way. Each
// search counts as in the way just the cars that it could pull.
fn Draft.cutoff_for(self, blocked: Size, last_in_way: Size) -> Size {
  if @loads[blocked].start is none { 0 } else { max(blocked, last_in_way) + 1 }
}

// A cutoff treats deliveries and yard moves alike, so against pulls they share the one turn.
type Line = usual | against_pulls

fn Draft.turn_in(self, line: Line, index: Size) -> Turn {
  turn = @turn(index)
  if line is :against_pulls and turn is :yard_moves { :deliveries } else { turn }
}

// A trade's longer car needs room, which it gets in its own turn. If the first car is delivered,
// the second is pulled out of its way. No car in the train is behind either, since both stand.
fn Draft.gives_way_to_trade(self, index: Size, first: Size, second: Size) -> Bool {
  if index == first or index == second { return false }
  longer = if @loads[first].length > @loads[second].length { first } else { second }
  @is_behind(index, longer, @goals[longer])
    or (@turn(first) is :deliveries and @gives_way_to_pull(index, @cutoff_for(first, second)))
}

// In a rearrangement, any later car gives way to the delivery itself. Once a car has been pulled,
// the room is for that pull, and the cars on the delivery's siding may also take each other's.
fn Draft.gives_way_to_rearranging(self, index: Size, search: Search, branch: Branch) -> Bool {
  if not @is_behind(index, search.car, :deliver(search.siding)) { return false }
  branch.pulled == 0
    or @gives_way_to_pull(index, search.cutoff)
    or @loads[index].start == search.siding
}

// The rules can go round in a circle. A delivery takes a yard from a car in the train that has
// another, a second car in the train that has no other takes it from the delivery, and the first
// takes it back because it's nearer. That last move strands a car, so it's the one to leave out.
// A plan that settles on the same goals twice is in such a circle.
fn Draft.watch_for_circle(edit self, edit settled: List<List<Goal>>) {
  if settled.has(@goals) { @is_in_circle = true }
  settled.push(@goals)
}

// Whether the load gives up its yard to an earlier car that has a worse one.
fn Draft.may_lose_yard(self, index: Size) -> Bool {
  @goals[index] is :wait_in_yard(_) and not (@is_in_circle and @loads[index].start is none)
}
