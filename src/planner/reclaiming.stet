// The search that reclaims room. The plain passes give room to any car that fits, so a later car
// may hold room that an earlier one needs. This takes it back, by leaving later cars where they
// are.
part of planner

// A car takes room from later ones to be delivered, or if it has no other place, to wait in a yard.
fn Draft.reclaim_room(edit self, yards: Yards) -> Bool {
  claim if (old self).fits() { @fits() }

  // For each siding, the cars after the current one that are to move there.
  var later = @arrivals(_ => true), has_changed = false
  var most = most_room(yards, it => @room_without(later, it))
  for turn in Turn.all {
    // A car whose goal has changed may now be listed in the wrong turn.
    if has_changed { break }

    for index in 0..@loads.size {
      if @effort.is_out_of_tries() { break }
      load = @loads[index]
      if (load.start is none) != (turn is :aboard) { continue }
      if @turn(index) == turn and @new_siding(index) is some(siding) { later[siding].drop_first() }

      if @goals[index] is :deliver(_) { continue }
      if turn is :aboard | :deliveries and @destination_ahead(load) is some(siding) {
        if load.length <= @room_without(later, siding)
            and @take_room(index, :deliver(siding), edit later) {
          most = most_room(yards, it => @room_without(later, it))
          has_changed = true
        }
      }

      if @goals[index] is not :stay or @turn(index) != turn { continue }
      if not @could_wait(index, yards, most, later) { continue }
      for yard in yards.best_first(index) {
        if @could_wait_in(load, yard, later)
            and @take_room(index, :wait_in_yard(yard), edit later) {
          has_changed = true
          break
        }
      }

      most = most_room(yards, it => @room_without(later, it))
    }
  }

  has_changed
}

// A car that's to wait takes a nearer yard from later cars that would only wait there. It takes one
// that's as near, and later on the route, if a transfer has room there.
fn Draft.reclaim_yards(edit self, yards: Yards) -> Bool {
  claim if (old self).fits() { @fits() }

  if @loads.all(load => load.town is none) { return false }
  var later = @arrivals(index => @may_lose_yard(index)), has_changed = false
  for turn in Turn.all {
    for index in 0..@loads.size {
      :wait_in_yard(held) = @goals[index] else continue
      if @turn(index) != turn { continue }
      if @may_lose_yard(index) { later[held].drop_first() }
      if @take_better_yard(index, held, yards, edit later) { has_changed = true }
    }
  }

  has_changed
}

fn Draft.take_better_yard(
  edit self,
  index: Size,
  held: Size,
  yards: Yards,
  edit later: [Arrivals],
) -> Bool {
  claim if (old self).fits() { @fits() }

  if @effort.is_out_of_tries() { return false }
  @effort.tries += 1
  load = @loads[index]
  rank = @sidings[held].rank_for(load)
  for yard in yards.best_first(index) {
    if @sidings[yard].rank_for(load) >= rank { break }
    (last, _) = later[yard].cars.last() else continue
    is_due = @sidings[yard].distance_for(load) < rank.0 or @turn(last) is :transfers
    if is_due
        and @could_wait_in(load, yard, later)
        and @take_room(index, :wait_in_yard(yard), edit later) {
      return true
    }
  }

  false
}

// Delivers cars by pulling those in their way to yards, with room from the cars that give way to a
// pull. This is the quick way, and rearranging.stet says why there's a slow one too.
fn Draft.clear_ways(edit self, yards: Yards) -> Bool {
  claim if (old self).fits() { @fits() }

  // The cutoff rises from 0. In this line, each car that it passes is the first on its siding's
  // list.
  var later = @arrivals(index => @gives_way_to_pull(index, cutoff: 0), line: :against_pulls)
  in_the_way = @cars_in_the_way(yards, later)
  blocked = @blocked_by_cutoff(in_the_way)

  // The cars that are pulled here aren't in `later`, so the cutoff couldn't pass them.
  if @clear_ways_for(blocked[0], in_the_way, yards, edit later) { return true }

  var has_changed = false
  for passed in 0..@loads.size {
    if @turn_in(:against_pulls, passed) is :deliveries and @new_siding(passed) is some(siding) {
      later[siding].drop_first()
    }

    if @clear_ways_for(blocked[passed + 1], in_the_way, yards, edit later) { has_changed = true }
  }

  has_changed
}

// For each cutoff, the cars that have others in the way of their delivery.
fn Draft.blocked_by_cutoff(self, in_the_way: [Standing]) -> List<List<Size>> {
  var blocked = List.filled(@loads.size + 1, List<Size>())
  for index, load in @loads {
    if @goals[index] is :deliver(_) { continue }
    siding = @destination_ahead(load) else continue
    last = in_the_way[siding].cars.last() else continue
    blocked[@cutoff_for(index, last)].push(index)
  }

  blocked
}

fn Draft.clear_ways_for(
  edit self,
  blocked: [Size],
  in_the_way: [Standing],
  yards: Yards,
  edit later: [Arrivals],
) -> Bool {
  claim if (old self).fits() { @fits() }

  var has_changed = false
  for index in blocked {
    siding = @destination_ahead(@loads[index]) else continue
    Standing { cars, length } = in_the_way[siding]
    spare = @room_without(later, siding) + length - @loads[index].length
    if @clear_way(index, siding, cars, spare, yards, edit later) { has_changed = true }
  }

  has_changed
}

// Cars that stand on one siding, earliest first, and their combined length.
type Standing { cars: List<Size> = [], length: Int = 0 }

// The cars that are to stay on each siding, leaving out those that no yard could take.
fn Draft.cars_in_the_way(edit self, yards: Yards, later: [Arrivals]) -> List<Standing> {
  claim @goals == old @goals and @room == old @room

  most = most_room(yards, it => @room_without(later, it))
  var standing = List.filled(@sidings.size, Standing {})
  for index in 0..@loads.size {
    siding = @loads[index].start else continue
    if @goals[index] is :stay and @could_wait(index, yards, most, later) {
      standing[siding].cars.push(index)
      standing[siding].length += @loads[index].length
    }
  }

  standing
}

// Delivers the load to that siding by sending some of the cars that are `standing` there to yards,
// or else returns false and changes nothing. Up to `spare` of their length could stay.
// allow(may-not-terminate): each level has fewer cars standing
fn Draft.clear_way(
  edit self,
  index: Size,
  siding: Size,
  standing: [Size],
  spare: Int,
  yards: Yards,
  edit later: [Arrivals],
) -> Bool {
  proved require if @loads.get(index) is some(load) { suits(@sidings, load, :deliver(siding)) }
  claim if result { @fits() } else { @goals == old @goals and @room == old @room }

  var left = spare
  for at, other in standing {
    if left < 0 or @effort.is_out_of_tries() { break }

    // Looking through a hundred yards takes about as long as a try.
    @effort.tries += 1 + yards.best_first(other).size / 100
    for yard in yards.best_first(other) {
      if @goals[other] is not :stay or @effort.is_out_of_tries() { break }
      if not @could_wait_in(@loads[other], yard, later) { continue }
      @effort.tries += 1

      @assign(other, :wait_in_yard(yard))
      is_enough = @loads[index].length <= @room_without(later, siding)
      is_delivered = if is_enough {
        @take_room(index, :deliver(siding), edit later)
      } else {
        @clear_way(index, siding, standing[at + 1..], left, yards, edit later)
      }

      if is_delivered { return true }
      @assign(other, :stay)

      // Trying every yard for each of several cars would use up the tries, so `rearrange` does it.
      if not is_enough { break }
    }

    left -= @loads[other].length
  }

  false
}

// Whether some yard could take the load, if the `later` cars gave way. `most` is from `most_room`.
fn Draft.could_wait(edit self, index: Size, yards: Yards, most: [Int], later: [Arrivals]) -> Bool {
  load = @loads[index]
  if yards.best_first(index).is_empty() or not @may_find_room(load, yards, most) { return false }
  if load.yard(@sidings) is none { return true }

  // A transfer needs a nearer yard, and looking for one takes about as long as a try.
  if @effort.is_out_of_tries() { return false }
  @effort.tries += 1
  yards.best_first(index).any(yard => @could_wait_in(load, yard, later))
}

fn Draft.could_wait_in(self, load: Load, yard: Size, later: [Arrivals]) -> Bool {
  load.length <= @room_without(later, yard) and @may_wait_in(load, yard)
}

// Gives the load that goal if the `later` cars can make room for it, and otherwise changes nothing.
fn Draft.take_room(edit self, index: Size, goal: Goal, edit later: [Arrivals]) -> Bool {
  proved require if @loads.get(index) is some(load) { suits(@sidings, load, goal) }
  claim if result { @fits() } else { @goals == old @goals and @room == old @room }

  previous = @goals[index]
  @assign(index, goal)
  if @make_room(edit later) { return true }
  @assign(index, previous)
  false
}

// Turns back some of the `later` cars so that no siding overfills, or else returns false and
// changes nothing.
fn Draft.make_room(edit self, edit later: [Arrivals]) -> Bool {
  claim if result { @fits() } else { @goals == old @goals and @room == old @room }

  siding = @room.find_where(left => left < 0) else return true
  @make_room_on(siding, edit later)
}

// Starts with that overfull siding, and tries its last car first. That may overfill the siding that
// the car stands on.
// allow(may-not-terminate): each level takes a car from `later`, so the cars limit its depth
fn Draft.make_room_on(edit self, siding: Size, edit later: [Arrivals]) -> Bool {
  claim if result { @fits() } else { @goals == old @goals and @room == old @room }

  if @room_without(later, siding) < 0 or @effort.is_out_of_tries() { return false }
  @effort.tries += 1

  // A car that was to wait here may since have been given its delivery.
  (index, length) = later[siding].pop()
  is_tried =
    @new_siding(index) == siding and (not @effort.is_hurried() or @fits_where_it_stands(index))
  if is_tried and @take_room(index, :stay, edit later) { return true }
  is_made = not (is_tried and @effort.is_hurried()) and @make_room_on(siding, edit later)
  later[siding].push(index, length)
  is_made
}

fn Draft.fits_where_it_stands(self, index: Size) -> Bool {
  @loads[index].length <= @room[@loads[index].start else return true]
}
