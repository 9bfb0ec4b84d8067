// Decides where one train should leave each car along its route.
//
// A crew does its pickups from a siding at its first stop there, and before any spots. So all the
// room that a siding will have is free by the time it's needed, and the plan can ignore time: it
// only has to leave every siding with room for the cars that end up on it.
part rearranging, trades

import ./distances { Distance }
import ./railroad { Length, SidingKind }

pub type Room = Int where it >= 0

// A siding along the route. The train first reaches it at one stop, and last at another. A yard
// has a distance for each town.
pub data Track {
  kind: SidingKind,
  room: Room,
  first_stop: Size,
  last_stop: Size,
  distances: List<Distance> = [],
}

// A car that the train could move. `start` and `destination` are positions in the list of tracks.
// It has no `start` if it's in the train, and no `destination` if that isn't along the route. It
// has no `town` if its destination isn't served from anywhere.
pub data Load { length: Length, start: Size?, destination: Size?, town: Size? = none }

fn Track.distance_for(self, load: Load) -> Distance { @distances[load.town else return 0] }

// The yard that the load stands in.
fn Load.yard(self, tracks: [Track]) -> Size? {
  start = try @start
  if tracks[start].kind is :yard { start } else { none }
}

pub type Goal = stay | deliver(track: Size) | wait_in_yard(track: Size)

// Room is given out in four turns, and in each of them the earlier loads come first. A transfer
// takes a car from one yard to wait in another.
type Turn = aboard | deliveries | yard_moves | transfers

// Planning can be slow, so this holds the goals along with all that they depend on.
pub type Plan { tracks: List<Track>, loads: List<Load>, goals: List<Goal> }
  claim is_sound(@tracks, @loads, @goals)

pub fn Plan.of(tracks: [Track], loads: [Load]) -> Plan {
  proved require every load in loads { is_along(tracks, load) }

  Plan { tracks: copy tracks, loads: copy loads, goals: plan(tracks, loads) }
}

// The same as `plan`, but quick if the `earlier` one was for these tracks and loads.
pub fn plan_again(tracks: [Track], loads: [Load], earlier: Plan?) -> List<Goal> {
  proved require every load in loads { is_along(tracks, load) }
  claim is_sound(tracks, loads, result)

  if earlier is some(it) and it.tracks == tracks and it.loads == loads { return it.goals }
  plan(tracks, loads)
}

// Returns a goal for each load.
fn plan(tracks: [Track], loads: [Load]) -> List<Goal> {
  proved require every load in loads { is_along(tracks, load) }
  claim is_sound(tracks, loads, result)

  work_out(tracks, loads).goals
}

fn work_out(tracks: [Track], loads: [Load]) -> Draft {
  proved require every load in loads { is_along(tracks, load) }
  claim is_sound(tracks, loads, result.goals)

  var draft = Draft {
    tracks: copy tracks,
    loads: copy loads,
    goals: List.filled(loads.size, Goal.stay),
    room: tracks.map(track => Int(track.room)),
  }

  // Starting with every delivery lets two full sidings trade cars, which no single move could.
  for index, load in loads {
    if draft.destination_ahead(load) is some(track) { draft.assign(index, :deliver(track)) }
  }

  // A car that's turned back takes up its old room again, which may turn back another.
  while draft.turn_back_overflow() {}

  // Transfers come in once the rest is settled, so that they can't use up the tries that it needs.
  var yards = Yards.of(tracks, loads)
  draft.settle(yards)
  yards.allow_transfers(tracks, loads)
  var settled = List<List<Goal>>()
  loop {
    draft.settle(yards)
    while draft.add_trades(yards) { draft.settle(yards) }
    if settled.has(draft.goals) { draft.has_looped = true }
    settled.push(draft.goals)
    if not draft.rearrange(yards) { return draft }
  }
}

// Taking a car to a yard may make room for a delivery, and the other way round. By then a later car
// may have taken part of the room that an earlier one needs, and has to give it back.
fn Draft.settle(edit self, yards: Yards) {
  claim if (old self).fits() { @fits() }

  var offer = @first_offer(yards)
  loop {
    while @add_deliveries() or @add_yard_moves(yards, edit offer) {}
    offer.goals_before_search = copy @goals
    if not (@reclaim_room(yards) or @clear_ways(yards) or @reclaim_yards(yards)) { return }
  }
}

pub spec fn is_sound(tracks: [Track], loads: [Load], goals: [Goal]) -> Bool {
  goals.size == loads.size
    and (every index, load in loads { suits(tracks, load, goals[index]) })
    and every at, track in tracks { track.room + room_gained(loads, goals, at) >= 0 }
}

pub spec fn is_along(tracks: [Track], load: Load) -> Bool {
  (load.start is none or (load.start else 0) < tracks.size)
    and (load.destination is none or (load.destination else 0) < tracks.size)
}

// A car is delivered only to its destination, and waits only in a yard, which is nearer than any
// that it stands in. The train is at that track once it has the car.
pub spec fn suits(tracks: [Track], load: Load, goal: Goal) -> Bool {
  :deliver(end) | :wait_in_yard(end) = goal else return true
  track = tracks.get(end) else return false
  (if load.start is some(start) {
    start < tracks.size and tracks[start].first_stop <= track.last_stop
  })
    and (load.destination == end) == (goal is :deliver(_))
    and (goal is :deliver(_) or track.kind is :yard)
    and (if goal is :wait_in_yard(_) and load.start is some(start) and tracks[start].kind is :yard {
      distances.is_less(track.distances, tracks[start].distances, load.town)
    })
}

// The length of the cars that leave a track, less that of those that come to it.
pub spec fn room_gained(loads: [Load], goals: [Goal], track: Int) -> Int {
  range_list(0, loads.size).sum(index => gain_at(loads, goals, index, track))
}

pub spec fn gain_at(loads: [Load], goals: [Goal], index: Int, track: Int) -> Int {
  (some(load), some(goal)) = (loads.get(index), goals.get(index)) else return 0
  gain(load, goal, track)
}

pub spec fn gain(load: Load, goal: Goal, track: Int) -> Int {
  :deliver(end) | :wait_in_yard(end) = goal else return 0
  (if load.start is some(start) and start == track { load.length } else { 0 })
    - (if end == track { load.length } else { 0 })
}

// Choosing which later cars give way is a packing problem, which can take exponential time. After
// `full_tries`, the search is hurried: it tries just one choice, of cars that fit where they stand.
// After `max_tries`, no more give way. The plan still fits, but may not be in order.
const full_tries = 100_000
const max_tries = 500_000

// `room` is what each track will have once the goals are met. It `has_looped` if it has settled on
// the same goals twice.
type Draft {
  tracks: List<Track>,
  loads: List<Load>,
  goals: List<Goal>,
  room: List<Int>,
  tries: Size = 0,
  looks: Size = 0,
  steps: Int = 0,
  has_looped: Bool = false,
}
  claim @goals.size == @loads.size and @room.size == @tracks.size
  claim every load in @loads { is_along(@tracks, load) }
  claim every index, load in @loads { suits(@tracks, load, @goals[index]) }
  claim every at, track in @tracks { @room[at] == track.room + room_gained(@loads, @goals, at) }

spec fn Draft.fits(self) -> Bool {
  every left in @room { left >= 0 }
}

fn Draft.assign(edit self, index: Size, goal: Goal) {
  proved require if @loads.get(index) is some(load) { suits(@tracks, load, goal) }
  claim @goals == (old @goals).with_item_at(index, goal)
  claim every at, left in @room {
    left
      == (old @room)[at]
        + gain(@loads[index], goal, at)
        - gain(@loads[index], (old @goals)[index], at)
  }

  load = @loads[index]
  if final_track(load, @goals[index]) is some(track) { @room[track] += load.length }
  if final_track(load, goal) is some(track) { @room[track] -= load.length }
  spec before = @goals
  @goals[index] = goal
  prove every at in 0..@room.size {
    room_gained(@loads, @goals, at)
      == room_gained(@loads, before, at) + gain(load, goal, at) - gain(load, before[index], at)
  } by {
    sum_differs_at(
      range_list(0, @loads.size),
      index,
      i => gain_at(@loads, @goals, i, at),
      i => gain_at(@loads, before, i, at),
    )
  }
}

fn final_track(load: Load, goal: Goal) -> Size? {
  match goal {
    :stay => load.start
    :deliver(track) | :wait_in_yard(track) => track
  }
}

// Whether the train is at that track once it has the load.
fn Draft.is_ahead(self, load: Load, track: Size) -> Bool {
  start = load.start else return true
  @tracks[start].first_stop <= @tracks[track].last_stop
}

fn Draft.turn_of(self, index: Size, goal: Goal) -> Turn {
  start = @loads[index].start else return :aboard
  if goal is :deliver(_) { return :deliveries }
  if @tracks[start].kind is :yard { :transfers } else { :yard_moves }
}

fn Draft.turn(self, index: Size) -> Turn { @turn_of(index, @goals[index]) }

fn Draft.destination_ahead(self, load: Load) -> Size? {
  track = try load.destination
  if @is_ahead(load, track) { track } else { none }
}

// Each of these makes one pass over the loads, and returns whether it changed a goal.

fn Draft.turn_back_overflow(edit self) -> Bool {
  proved require every goal in @goals { goal is not :wait_in_yard(_) }
  claim every goal in @goals { goal is not :wait_in_yard(_) }
  claim result or @fits()

  var has_changed = false
  for index in reverse 0..@loads.size {
    invariant has_changed or every i in index..@loads.size {
      if @goals[i] is :deliver(track) { @room[track] >= 0 or @loads[i].start == track }
    }

    if @goals[index] is :deliver(track) and @room[track] < 0 and @loads[index].start != track {
      @assign(index, :stay)
      has_changed = true
    }
  }

  // If nothing was turned back, no car is bound for an overfull track, so there can't be one.
  prove every at in 0..@room.size { has_changed or @room[at] >= 0 } by {
    if not has_changed and @room[at] < 0 {
      sum_le(range_list(0, @loads.size), _ => 0, i => gain_at(@loads, @goals, i, at))
    }
  }

  has_changed
}

fn Draft.add_deliveries(edit self) -> Bool {
  claim if (old self).fits() { @fits() }

  var has_changed = false
  for index in 0..@loads.size {
    (load, goal) = (@loads[index], @goals[index])
    if goal is :deliver(_) { continue }
    track = @destination_ahead(load) else continue
    if load.length <= @room[track] or (load.start == track and goal is :stay) {
      @assign(index, :deliver(track))
      has_changed = true
    }
  }

  has_changed
}

// Each car takes the best yard that has room, if that's better than the one that it has. The room
// that a transfer leaves behind isn't offered until the next pass, so that earlier cars get it
// first.
fn Draft.add_yard_moves(edit self, yards: Yards, edit offer: Offer) -> Bool {
  claim if (old self).fits() { @fits() }

  (refused, before) = (replace(edit offer.room, copy @room), offer.goals_before_search.take())
  var room = copy @room, has_changed = false
  var opened = yards.from_last.filter(yard => room[yard] > refused[yard])
  for index in offer.cars {
    invariant if (old self).fits() {
      every at, left in room { 0 <= left <= @room[at] }
    }

    if opened.is_empty() and before is none { break }
    (length, goal) = (@loads[index].length, @goals[index])
    if goal is :deliver(_) { continue }
    has_same_goal = if before is some(goals) { goals[index] == goal } else { true }
    if has_same_goal and not opened.any(it => length <= room[it] and @prefers(index, it)) {
      continue
    }

    yard = yards.best_first(index).first_where(it => length <= room[it] and @prefers(index, it))
      else continue
    @assign(index, :wait_in_yard(yard))
    has_changed = true

    room[yard] -= length
    offer.room[yard] = min(offer.room[yard], room[yard])
    if goal is :wait_in_yard(held) {
      room[held] += length
      opened.push_unique(held)
    }

    opened.retain(it => room[it] > refused[it])
  }

  has_changed
}

// What the last pass of `add_yard_moves` offered to the `cars`, in their order. A car has no use
// for a yard that has no more than this `room`, unless a search has since changed its goal. A plan
// can take a pass for each car, so a pass can't afford to look at every yard for every car.
type Offer { cars: List<Size>, room: List<Int>, goals_before_search: List<Goal>? = none }

fn Draft.first_offer(self, yards: Yards) -> Offer {
  var cars = List<Size>()
  for index in 0..@loads.size {
    if not yards.best_first(index).is_empty() { cars.push(index) }
  }

  Offer {
    cars: cars.sorted_by(index => @loads[index].yard(@tracks) is not none),
    room: List.filled(@tracks.size, 0),
  }
}

// A car takes room from later ones to be delivered, or if it has no other place, to wait in a yard.
fn Draft.reclaim_room(edit self, yards: Yards) -> Bool {
  claim if (old self).fits() { @fits() }

  // For each track, the cars after the current one that are to move there.
  var later = @arrivals(_ => true), has_changed = false
  var most = most_room(yards, it => @room_without(later, it))
  for turn in Turn.all {
    // A car whose goal has changed may now be listed in the wrong turn.
    if has_changed { break }

    for index in 0..@loads.size {
      if @tries >= max_tries { break }
      load = @loads[index]
      if (load.start is none) != (turn is :aboard) { continue }
      if @turn(index) == turn and @new_track(index) is some(track) { later[track].drop_first() }

      if @goals[index] is :deliver(_) { continue }
      if turn is :aboard | :deliveries and @destination_ahead(load) is some(track) {
        if load.length <= @room_without(later, track)
            and @take_room(index, :deliver(track), edit later) {
          most = most_room(yards, it => @room_without(later, it))
          has_changed = true
        }
      }

      if @goals[index] is not :stay or @turn(index) != turn { continue }
      if not @could_wait(index, yards, most, later) { continue }
      for yard in yards.best_first(index) {
        if @could_wait_in(load, yard, later)
            and @take_room(index, :wait_in_yard(yard), edit later) {
          has_changed = true
          break
        }
      }

      most = most_room(yards, it => @room_without(later, it))
    }
  }

  has_changed
}

// A car that's to wait takes a nearer yard from later cars that would only wait there. It takes one
// that's as near, and later on the route, if a transfer has room there.
fn Draft.reclaim_yards(edit self, yards: Yards) -> Bool {
  claim if (old self).fits() { @fits() }

  if @loads.all(load => load.town is none) { return false }
  var later = @arrivals(index => @may_lose_yard(index)), has_changed = false
  for turn in Turn.all {
    for index in 0..@loads.size {
      :wait_in_yard(held) = @goals[index] else continue
      if @turn(index) != turn { continue }
      if @may_lose_yard(index) { later[held].drop_first() }
      if @take_better_yard(index, held, yards, edit later) { has_changed = true }
    }
  }

  has_changed
}

// Cars can take a yard from each other for ever. A delivery takes it from a car in the train that
// has another yard, a second that has no other takes it from the delivery, and the first takes it
// back because it's nearer. That last is the step to leave out, since it strands a car.
fn Draft.may_lose_yard(self, index: Size) -> Bool {
  @goals[index] is :wait_in_yard(_) and not (@has_looped and @loads[index].start is none)
}

fn Draft.take_better_yard(
  edit self,
  index: Size,
  held: Size,
  yards: Yards,
  edit later: [Arrivals],
) -> Bool {
  claim if (old self).fits() { @fits() }

  if @tries >= max_tries { return false }
  @tries += 1
  load = @loads[index]
  rank = @tracks[held].rank_for(load)
  for yard in yards.best_first(index) {
    if @tracks[yard].rank_for(load) >= rank { break }
    (last, _) = later[yard].cars.last() else continue
    is_due = @tracks[yard].distance_for(load) < rank.0 or @turn(last) is :transfers
    if is_due
        and @could_wait_in(load, yard, later)
        and @take_room(index, :wait_in_yard(yard), edit later) {
      return true
    }
  }

  false
}

// A car that would only wait goes ahead of others if its move makes room for an earlier delivery.
// Unless that's of a car in the train, it only goes ahead of transfers, and of cars that are
// reached after them both.
fn Draft.clear_ways(edit self, yards: Yards) -> Bool {
  claim if (old self).fits() { @fits() }

  var later = List.filled(@tracks.size, Arrivals {}), has_changed = false
  for is_transfer in [false, true] {
    for index, load in @loads {
      if load.start is none or (@turn(index) is :transfers) != is_transfer { continue }
      if @new_track(index) is some(track) { later[track].push(index, load.length) }
    }
  }

  in_the_way = @cars_in_the_way(yards, later)

  // For each load, the blocked cars that are to be tried once it has been reached.
  var blocked = List.filled(@loads.size, List<Size>())
  for index in 0..@loads.size {
    if @goals[index] is :deliver(_) { continue }
    track = @destination_ahead(@loads[index]) else continue
    last = in_the_way[track].cars.last() else continue
    if @loads[index].start is not none {
      blocked[max(index, last)].push(index)
    } else if @clear_way_for(index, in_the_way, yards, edit later) {
      has_changed = true
    }
  }

  // The cars that were sent to yards aren't listed in `later`.
  if has_changed { return true }

  for reached, indexes in blocked {
    if @turn(reached) is :deliveries | :yard_moves and @new_track(reached) is some(track) {
      later[track].drop_first()
    }

    for index in indexes {
      if @clear_way_for(index, in_the_way, yards, edit later) { has_changed = true }
    }
  }

  has_changed
}

fn Draft.clear_way_for(
  edit self,
  index: Size,
  in_the_way: [Standing],
  yards: Yards,
  edit later: [Arrivals],
) -> Bool {
  claim if (old self).fits() { @fits() }

  track = @destination_ahead(@loads[index]) else return false
  Standing { cars, length } = in_the_way[track]
  spare = @room_without(later, track) + length - @loads[index].length
  @clear_way(index, track, cars, spare, yards, edit later)
}

// The cars that are to stay on each track, leaving out those that no yard could take.
fn Draft.cars_in_the_way(edit self, yards: Yards, later: [Arrivals]) -> List<Standing> {
  claim @goals == old @goals and @room == old @room

  most = most_room(yards, it => @room_without(later, it))
  var standing = List.filled(@tracks.size, Standing {})
  for index in 0..@loads.size {
    track = @loads[index].start else continue
    if @goals[index] is :stay and @could_wait(index, yards, most, later) {
      standing[track].cars.push(index)
      standing[track].length += @loads[index].length
    }
  }

  standing
}

// Delivers the load to that track by sending some of the cars that are `standing` there to yards,
// or else returns false and changes nothing. Up to `spare` of their length could stay.
// allow(may-not-terminate): each level has fewer cars standing
fn Draft.clear_way(
  edit self,
  index: Size,
  track: Size,
  standing: [Size],
  spare: Int,
  yards: Yards,
  edit later: [Arrivals],
) -> Bool {
  proved require if @loads.get(index) is some(load) { suits(@tracks, load, :deliver(track)) }
  claim if result { @fits() } else { @goals == old @goals and @room == old @room }

  var left = spare
  for at, other in standing {
    if left < 0 or @tries >= max_tries { break }

    // Looking through a hundred yards takes about as long as a try.
    @tries += 1 + yards.best_first(other).size / 100
    for yard in yards.best_first(other) {
      if @goals[other] is not :stay or @tries >= max_tries { break }
      if not @could_wait_in(@loads[other], yard, later) { continue }
      @tries += 1

      @assign(other, :wait_in_yard(yard))
      is_enough = @loads[index].length <= @room_without(later, track)
      is_delivered = if is_enough {
        @take_room(index, :deliver(track), edit later)
      } else {
        @clear_way(index, track, standing[at + 1..], left, yards, edit later)
      }

      if is_delivered { return true }
      @assign(other, :stay)

      // Trying every yard for each of several cars would use up the tries, so `rearrange` does it.
      if not is_enough { break }
    }

    left -= @loads[other].length
  }

  false
}

// Whether some yard could take the load, if the `later` cars gave way. `most` is from `most_room`.
fn Draft.could_wait(edit self, index: Size, yards: Yards, most: [Int], later: [Arrivals]) -> Bool {
  load = @loads[index]
  if yards.best_first(index).is_empty() or not @may_find_room(load, yards, most) { return false }
  if load.yard(@tracks) is none { return true }

  // A transfer needs a nearer yard, and looking for one takes about as long as a try.
  if @tries >= max_tries { return false }
  @tries += 1
  yards.best_first(index).any(yard => @could_wait_in(load, yard, later))
}

fn Draft.could_wait_in(self, load: Load, yard: Size, later: [Arrivals]) -> Bool {
  load.length <= @room_without(later, yard) and @may_wait_in(load, yard)
}

// For each track, the chosen cars that are to move there, in the order that they get room.
fn Draft.arrivals(self, is_chosen: fn(Size) -> Bool) -> List<Arrivals> {
  var arrivals = List.filled(@tracks.size, Arrivals {})
  for turn in Turn.all {
    for index, load in @loads {
      track = @new_track(index) else continue
      if @turn(index) == turn and is_chosen(index) { arrivals[track].push(index, load.length) }
    }
  }

  arrivals
}

// The room that a track would have if none of the `later` cars came to it.
fn Draft.room_without(self, later: [Arrivals], track: Size) -> Int {
  @room[track] + later[track].length
}

// Gives the load that goal if the `later` cars can make room for it, and otherwise changes nothing.
fn Draft.take_room(edit self, index: Size, goal: Goal, edit later: [Arrivals]) -> Bool {
  proved require if @loads.get(index) is some(load) { suits(@tracks, load, goal) }
  claim if result { @fits() } else { @goals == old @goals and @room == old @room }

  previous = @goals[index]
  @assign(index, goal)
  if @make_room(edit later) { return true }
  @assign(index, previous)
  false
}

// Turns back some of the `later` cars so that no track overfills, or else returns false and changes
// nothing.
fn Draft.make_room(edit self, edit later: [Arrivals]) -> Bool {
  claim if result { @fits() } else { @goals == old @goals and @room == old @room }

  track = @room.find_where(left => left < 0) else return true
  @make_room_on(track, edit later)
}

// Starts with that overfull track, and tries its last car first. That may overfill the track that
// the car stands on.
// allow(may-not-terminate): each level takes a car from `later`, so the cars limit its depth
fn Draft.make_room_on(edit self, track: Size, edit later: [Arrivals]) -> Bool {
  claim if result { @fits() } else { @goals == old @goals and @room == old @room }

  if @room_without(later, track) < 0 or @tries >= max_tries { return false }
  @tries += 1

  // A car that was to wait here may since have been given its delivery.
  (index, length) = later[track].pop()
  is_tried = @new_track(index) == track and (not @is_hurried() or @fits_where_it_stands(index))
  if is_tried and @take_room(index, :stay, edit later) { return true }
  is_made = not (is_tried and @is_hurried()) and @make_room_on(track, edit later)
  later[track].push(index, length)
  is_made
}

fn Draft.is_hurried(self) -> Bool { @tries > full_tries }

fn Draft.fits_where_it_stands(self, index: Size) -> Bool {
  @loads[index].length <= @room[@loads[index].start else return true]
}

// The track that the load is to move to, unless it ends where it starts.
fn Draft.new_track(self, index: Size) -> Size? {
  track = try final_track(@loads[index], @goals[index])
  if @loads[index].start == track { none } else { track }
}

fn Draft.may_wait_in(self, load: Load, track: Size) -> Bool {
  yard = @tracks[track]
  if yard.kind is not :yard or not @is_ahead(load, track) or load.destination == track {
    return false
  }

  start = load.yard(@tracks) else return true
  yard.distance_for(load) < @tracks[start].distance_for(load)
}

// Whether the load may wait in that yard, and it's better than any that the load has.
fn Draft.prefers(self, index: Size, yard: Size) -> Bool {
  load = @loads[index]
  if @goals[index] is :wait_in_yard(held)
      and @tracks[held].rank_for(load) <= @tracks[yard].rank_for(load) {
    return false
  }

  @may_wait_in(load, yard)
}

// The best yard has the lowest rank. It's the nearest, and then the last, so that a train carries a
// car as far as it can.
fn Track.rank_for(self, load: Load) -> (Distance, Int) { (@distance_for(load), -@last_stop) }

// The tracks that are yards. `orders` has them by their rank for each town, and `choices` says
// which of those each load could use.
type Yards { from_last: List<Size>, orders: List<List<Size>> = [], choices: List<Choice> = [] }

// The first `count` yards in that order.
type Choice { order: Size, count: Size }

// A car that stands in a yard has no choices until `allow_transfers`.
fn Yards.of(tracks: [Track], loads: [Load]) -> Yards {
  var from_last = List<Size>()
  for index, track in tracks {
    if track.kind is :yard { from_last.push(index) }
  }

  from_last.sort_by(yard => -tracks[yard].last_stop)
  var yards = Yards { from_last }, order_for = Map<Size?, Size>()
  for load in loads {
    order = order_for.get_or_insert(load.town, yards.orders.size)
    if order == yards.orders.size {
      yards.orders.push(from_last)
      yards.orders[order].sort_by_int(yard => tracks[yard].distance_for(load))
    }

    count = if load.yard(tracks) is none { from_last.size } else { 0 }
    yards.choices.push(Choice { order, count })
  }

  yards
}

fn Yards.allow_transfers(edit self, tracks: [Track], loads: [Load]) {
  for index, load in loads {
    distance = tracks[load.yard(tracks) else continue].distance_for(load)
    edit choice = @choices[index]
    choice.count =
      @orders[choice.order].partition_point(it => tracks[it].distance_for(load) < distance)
  }
}

fn Yards.best_first(self, index: Size) -> [Size] {
  Choice { order, count } = @choices[index]
  @orders[order][..count]
}

// For each of the yards `from_last`, the most room that it or one before it has. This spares a pass
// from looking at every yard for every car.
fn most_room(yards: Yards, room_in: fn(Size) -> Int) -> List<Int> {
  var most = yards.from_last.map(yard => room_in(yard))
  for at in 1..most.size { most[at] = max(most[at], most[at - 1]) }
  most
}

// Whether a yard ahead of the load has room for it. If the last with room is behind it, they all
// are.
fn Draft.may_find_room(self, load: Load, yards: Yards, most: [Int]) -> Bool {
  most.last() is some(longest)
    and load.length <= longest
    and @is_ahead(load, yards.from_last[most.partition_point(room => room < load.length)])
}

// Cars that stand on one track, earliest first, and their combined length.
type Standing { cars: List<Size> = [], length: Int = 0 }

// Cars that are bound for one track, earliest first, and their combined length.
type Arrivals { cars: Deque<(Size, Length)> = Deque(), length: Int = 0 }

fn Arrivals.push(edit self, index: Size, length: Length) {
  @cars.push_back((index, length))
  @length += length
}

fn Arrivals.drop_first(edit self) {
  (_, length) = @cars.pop_front() else panic("a car that's bound for a track is listed there")
  @length -= length
}

fn Arrivals.pop(edit self) -> (Size, Length) {
  (index, length) = @cars.pop_back() else panic("there's no length without a car")
  @length -= length
  (index, length)
}
