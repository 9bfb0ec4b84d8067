// Generated operating sessions, run on both the real State and a plain model of SPEC.md.
import error
import ./cars
import ./corrections
import ./railroad { Car, Place }
import ./sidings
import ./state { State }
import ./stretches
import ./switch_list
import ./testing/club { correct_train, pick_up, spot }
import ./testing/crew { report_move, report_pickup, report_spot, travel, work_stop }
import ./trains
import ./undo
import ./warrants

// The world is small, so that trains and cars often want the same track. Things are known by their
// numbers. Stretches 0 to 2 are in a line, and siding n is worked from stretch n % 3.
type StretchNo = Int where 0 <= it <= 2
type SidingNo = Int where 0 <= it <= 4
type TrainNo = Int where 0 <= it <= 1
type CarNo = Int where 0 <= it <= 5
type StepNo = Int where 1 <= it <= 4
type Feet = Int where 1 <= it <= 3

const siding_lengths = [7, 3, 4, 3, 6]
const yards = [0, 4]

type Where = on(SidingNo) | aboard(TrainNo)
data ModelCar { length: Feet, place: Where, waybill: [SidingNo; 4], step: StepNo }

type Action =
  | grant(TrainNo, StretchNo)
  | release(TrainNo, StretchNo)
  | move(TrainNo, StretchNo)
  | pick_up(TrainNo, CarNo)
  | spot(TrainNo, CarNo, SidingNo)
  | correct_car(CarNo, Where, StepNo)
  | correct_train(TrainNo, StretchNo)
  | set_route(TrainNo)
  | undo(TrainNo)

// What a report changed, as it was before and after.
type Reported = car(CarNo, ModelCar, ModelCar) | train(Int, Int)

// Each train has its own list of warrants, so nothing here stops two from holding the same one.
type Model {
  cars: List<ModelCar> = [],
  at: [Int; 2] = [0, 2],
  held: [List<Int>; 2] = [[0], [2]],
  last: [Reported?; 2] = [none, none],
}

fn Model.cars_length(self, siding: Int) -> Int {
  @cars.sum(car => if car.place is :on(it) and it == siding { car.length } else { 0 })
}

fn Model.is_sound(self) -> Bool {
  [0, 1, 2, 3, 4].all(siding => @cars_length(siding) <= siding_lengths[siding])
    and not @held[0].any(stretch => @held[1].has(stretch))
    and [0, 1].all(train => @held[train].has(@at[train]))
}

// Returns the model after the action, or none if that has to be refused.
fn Model.after(self, action: Action) -> Model? {
  var next = copy self
  match action {
    :grant(train, stretch) => next.held[train].push_unique(stretch)
    :release(train, stretch) => next.held[train].remove(try @held[train].find(stretch))
    :move(train, stretch) => {
      if (stretch - @at[train]).abs() != 1 { return none }
      next.at[train] = stretch
      next.last[train] = :train(@at[train], stretch)
    }
    :correct_train(train, stretch) => next.at[train] = stretch
    :pick_up(train, number) => {
      :on(siding) = (try @cars.get(number)).place else return none
      if siding % 3 != @at[train] { return none }
      next.cars[number].place = :aboard(train)
      next.last[train] = :car(number, @cars[number], next.cars[number])
    }
    :spot(train, number, siding) => {
      car = try @cars.get(number)
      if car.place != :aboard(train) or siding % 3 != @at[train] { return none }
      next.cars[number].place = :on(siding)
      if siding == car.waybill[car.step - 1] { next.cars[number].step = [2, 3, 4, 1][car.step - 1] }
      next.last[train] = :car(number, car, next.cars[number])
    }
    :correct_car(number, place, step) => {
      car = try @cars.get(number)
      next.cars[number] = ModelCar { ..car, place, step }
    }
    :set_route(train) => next.last[train] = none
    :undo(train) => match try next.last[train].take() {
      :car(number, before, after) if @cars[number] == after => next.cars[number] = before
      :train(before, after) if @at[train] == after => next.at[train] = before
      else => return none
    }
  }

  if next.is_sound() { next } else { none }
}

fn real_place(place: Where) -> Place {
  match place {
    :on(siding) => :siding("{siding}")
    :aboard(train) => :train("{train}")
  }
}

fn act(edit state: State, action: Action) {
  match action {
    :grant(train, stretch) => warrants.grant(edit state, "{train}", ["{stretch}"])
    :release(train, stretch) => warrants.release(edit state, "{train}", "{stretch}")
    :move(train, stretch) => report_move(edit state, "{train}", "{stretch}")
    :pick_up(train, car) => report_pickup(edit state, "{train}", "{car}")
    :spot(train, car, siding) => report_spot(edit state, "{train}", "{car}", "{siding}")
    :correct_car(car, place, step) =>
      _ = corrections.correct_car(edit state, "{car}", real_place(place), step)
    :correct_train(train, stretch) =>
      _ = corrections.correct_train(edit state, "{train}", "{stretch}")
    :set_route(train) => trains.set_route(edit state, "{train}", ["1", "0", "2"], "new")
    :undo(train) => _ = undo.take_back(edit state, "{train}")
  }
}

// Lays the track, makes up both trains, and adds those of the cars that fit.
fn set_up(wanted: [ModelCar]) -> (State, Model) {
  var state = State {}, model = Model {}
  for at in 0..3 { stretches.save(edit state, "{at}", ["{at}", "{at + 1}"]) }
  for at, length in siding_lengths {
    kind = if yards.has(at) { railroad.SidingKind.yard } else { :industry }
    sidings.save(edit state, "{at}", "{at % 3}", kind, length)
  }

  for train, at in model.at {
    trains.make_up(edit state, "{train}", "{at}", crew: [], run: "{train}")
  }

  for car in wanted {
    waybill = car.waybill.map(siding => railroad.Name("{siding}"))
    real = Car { length: car.length, place: real_place(car.place), waybill, step: car.step }
    is_added = {
      cars.add(edit state, "{model.cars.size}", real)
      true
    } catch _ {
      false
    }

    model.cars.push(car)
    expect is_added == model.is_sound()
    if not is_added { _ = model.cars.pop() }
  }

  (state, model)
}

fn expect_same(state: State, model: Model) {
  expect state.cars.size() == model.cars.size
  for number, car in model.cars {
    real = state.car("{number}")
    expect real.place == real_place(car.place) and real.step == car.step
  }

  for siding, length in siding_lengths {
    expect state.siding("{siding}").room() == length - model.cars_length(siding)
  }

  for train, held in model.held {
    expect state.train("{train}").at == "{model.at[train]}"
    expect state.warrants_of("{train}") == held.sorted().map(stretch => "{stretch}")
  }
}

test "the railroad agrees with a plain model" (wanted: [ModelCar; 6], actions: List<Action>) {
  var (state, model) = set_up(wanted)
  for action in actions {
    is_accepted = {
      act(edit state, action)
      true
    } catch _ {
      false
    }

    next = model.after(action)
    expect is_accepted == (next is not none)
    if next is some(changed) { model = changed }
    expect_same(state, model)
  }
}

// Train 0 has the line to itself, and this route.
fn set_up_run(wanted: [ModelCar], route: [StretchNo]) -> State {
  var (state, _) = set_up(wanted.map(car => match car.place {
    :on(_) => car
    :aboard(_) => ModelCar { ..car, place: :aboard(0) }
  }))

  trains.end(edit state, "1")
  trains.set_route(edit state, "0", route.map(stretch => railroad.Name("{stretch}")), "new")
  state
}

test "a crew can work a printed list to its end" (wanted: [ModelCar; 10], route: [StretchNo; 3]) {
  var state = set_up_run(wanted, route)
  list = switch_list.for_train(state, "0")
  for stop in list.stops {
    travel(edit state, "0", stop.stretch)
    for job in stop.pickups {
      expect state.car(job.car).is_on(job.siding)
      report_pickup(edit state, "0", job.car)
    }

    for job in stop.spots {
      step = state.car(job.car).step
      report_spot(edit state, "0", job.car, job.siding)
      expect (state.car(job.car).step != step) == (job.siding == job.destination)
      expect job.siding == job.destination or state.siding(job.siding).kind is :yard
    }
  }

  expect state.cars_in("0") == list.stay_aboard
}

// A list that's planned afresh may share out tight room differently from the last. So a car that
// one list had a place for can end up waiting in the train, and the last list has to say so.
test "a crew that asks again after every job comes to an end, and handles no car twice" (
  wanted: [ModelCar; 10],
  route: [StretchNo; 3],
  keeps_lists: Bool,
) {
  var state = set_up_run(wanted, route), picked_up = Set<Text>()
  loop {
    if not keeps_lists { state.kept_lists.clear() }
    stops = switch_list.for_train(state, "0").stops
    if stops[0].pickups.first() is some(job) {
      expect not picked_up.has(job.car)
      picked_up.add(job.car)
      report_pickup(edit state, "0", job.car)
    } else if stops[0].spots.first() is some(job) {
      report_spot(edit state, "0", job.car, job.siding)
    } else {
      travel(edit state, "0", (stops.get(1) else break).stretch)
    }
  }

  expect state.cars_in("0") == switch_list.for_train(state, "0").stay_aboard
}

test "correcting a mistaken pickup, spot or step gives the crew its list back" (
  wanted: [ModelCar; 10],
  route: [StretchNo; 3],
  keeps_lists: Bool,
) {
  var state = set_up_run(wanted, route)
  for stop in switch_list.for_train(state, "0").stops {
    work_stop(edit state, "0", stop)
    if not keeps_lists { state.kept_lists.clear() }
    for name in state.cars.all().keys() { expect_mistakes_corrected(state, name, keeps_lists) }
  }
}

fn expect_mistakes_corrected(state: State, name: Str, keeps_lists: Bool) {
  car = state.car(name)
  expect_corrected(state, name, keeps_lists, it => report_pickup(edit it, "0", name))
  expect_corrected(
    state,
    name,
    keeps_lists,
    it => _ = corrections.correct_car(edit it, name, car.place, 5 - car.step),
  )
  for siding in state.sidings_at(state.train("0").at) {
    expect_corrected(state, name, keeps_lists, it => report_spot(edit it, "0", name, siding))
  }
}

fn expect_corrected(
  before: State,
  name: Str,
  keeps_lists: Bool,
  mistake: fn(edit State) fails error.Error,
) {
  var state = copy before
  mistake(edit state) catch _ { return }  // A report that's refused needs no correction.
  if not keeps_lists { state.kept_lists.clear() }
  _ = corrections.correct_car(edit state, name, before.car(name).place, before.car(name).step)
  expect switch_list.for_train(state, "0") == switch_list.for_train(before, "0")
}

test "a delivery that's put right by a correction ends as if it had been reported" (
  wanted: [ModelCar; 10],
  route: [StretchNo; 3],
) {
  var state = set_up_run(wanted, route)
  for stop in switch_list.for_train(state, "0").stops {
    travel(edit state, "0", stop.stretch)
    for job in stop.pickups { report_pickup(edit state, "0", job.car) }
    for job in stop.spots {
      before = copy state
      report_spot(edit state, "0", job.car, job.siding)
      if job.siding != job.destination { continue }

      expect_put_right(before, state, job.car)
      for siding in before.sidings_at(stop.stretch).filter(it => it != job.siding) {
        var mistaken = copy before
        report_spot(edit mistaken, "0", job.car, siding) catch _ { continue }
        expect_put_right(mistaken, state, job.car)
      }
    }
  }
}

fn expect_put_right(mistaken: State, reported: State, name: Str) {
  var state = copy mistaken
  _ = corrections.correct_car(edit state, name, reported.car(name).place, reported.car(name).step)

  // A correction keeps no list, so before the crew's first report the train gets a fresh one.
  var expected = copy reported
  if not mistaken.kept_lists.has("0") { expected.kept_lists.clear() }
  expect switch_list.for_train(state, "0") == switch_list.for_train(expected, "0")
  expect state.car(name) == reported.car(name)
}

test "putting a train back and setting its route again gives the crew its list back" (
  wanted: [ModelCar; 10],
  route: [StretchNo; 3],
) {
  var state = set_up_run(wanted, route)
  for stop in switch_list.for_train(state, "0").stops {
    work_stop(edit state, "0", stop)

    // Setting a route drops the kept list, mistake or not.
    var rerouted = copy state
    rerouted.kept_lists.clear()
    for too_soon in ["0", "1", "2"] {
      var put_back = copy state
      travel(edit put_back, "0", too_soon)
      warrants.grant(edit put_back, "0", [stop.stretch])
      _ = corrections.correct_train(edit put_back, "0", stop.stretch)
      trains.set_route(edit put_back, "0", state.train("0").route, "another")
      expect switch_list.for_train(put_back, "0") == switch_list.for_train(rerouted, "0")
    }
  }
}

test "a refresh that gives a train nowhere new to go never sends it back for a car that it left" (
  wanted: [ModelCar; 10],
  route: [StretchNo; 3],
) {
  var state = set_up_run(wanted, route), left = Set<Text>()
  for stop in switch_list.for_train(state, "0").stops {
    travel(edit state, "0", stop.stretch)
    for job in stop.pickups { report_pickup(edit state, "0", job.car) }
    for job in stop.spots {
      report_spot(edit state, "0", job.car, job.siding)
      left.add(job.car)
    }

    var refreshed = copy state
    (here, ahead) = (railroad.Name(stop.stretch), state.train("0").route)
    routes: List<railroad.Route> = [ahead, [here] + ahead, [here], [here, here], []]
    for number, stops in routes {
      trains.set_route(edit refreshed, "0", stops, "refresh {number}")
      pickups = switch_list.for_train(refreshed, "0").stops.flat_map(it => it.pickups)
      expect not pickups.any(job => left.has(job.car))
    }
  }
}

type TrainEvent = moved(StretchNo) | corrected(StretchNo) | routed(StretchNo?)

test "a route elsewhere starts a run just when the last is done, with no correction since a move" (
  events: List<TrainEvent>,
) {
  var state = set_up_run([], []), may_start_run = true
  for number, event in events {
    was = state.train("0")
    var run = was.run
    match event {
      :moved(to) => {
        travel(edit state, "0", "{to}")
        if was.at != "{to}" { may_start_run = true }
      }
      :corrected(at) => {
        warrants.grant(edit state, "0", ["{at}"])
        _ = corrections.correct_train(edit state, "0", "{at}")
        may_start_run = false
      }
      :routed(stop) => {
        route: railroad.Route = if stop is some(at) { ["{at}"] } else { [] }
        trains.set_route(edit state, "0", route, "run {number}")
        goes_elsewhere = route.any(it => it != was.at)
        if may_start_run and was.route.is_empty() and goes_elsewhere { run = "run {number}" }
      }
    }

    expect state.train("0").run == run
  }
}
