// The order of room: which car gives way when two want the same place.
part of planner

// Room is given out in four turns, and in each of them the earlier loads come first. A transfer
// takes a car from one yard to wait in another.
type Turn = aboard | deliveries | yard_moves | transfers

fn Draft.turn_of(self, index: Size, goal: Goal) -> Turn {
  start = @loads[index].start else return :aboard
  if goal is :deliver(_) { return :deliveries }
  if @sidings[start].kind is :yard { :transfers } else { :yard_moves }
}

fn Draft.turn(self, index: Size) -> Turn { @turn_of(index, @goals[index]) }

// Cars can take a yard from each other for ever. A delivery takes it from a car in the train that
// has another yard, a second that has no other takes it from the delivery, and the first takes it
// back because it's nearer. That last is the step to leave out, since it strands a car.
fn Draft.may_lose_yard(self, index: Size) -> Bool {
  @goals[index] is :wait_in_yard(_) and not (@has_looped and @loads[index].start is none)
}
