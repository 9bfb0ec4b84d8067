// Generated operating sessions, run on both the real State and a plain model of SPEC.md.
import ./corrections
import ./state { State }
import ./testing/crew { report_move, report_pickup, report_spot }
import ./testing/drawn_line {
  DrawnCar, SidingNo, StepNo, StretchNo, TrainNo, Where, real_place, siding_lengths,
}
import ./trains
import ./undo
import ./warrants

type CarNo = Int where 0 <= it <= 5

type Action =
  | grant(TrainNo, StretchNo)
  | release(TrainNo, StretchNo)
  | move(TrainNo, StretchNo)
  | pick_up(TrainNo, CarNo)
  | spot(TrainNo, CarNo, SidingNo)
  | correct_car(CarNo, Where, StepNo)
  | correct_train(TrainNo, StretchNo)
  | set_route(TrainNo)
  | undo(TrainNo)

// What a report changed, as it was before and after.
type Reported = car(CarNo, DrawnCar, DrawnCar) | train(Int, Int)

// Each train has its own list of warrants, so nothing here stops two from holding the same one.
type Model {
  cars: List<DrawnCar> = [],
  at: [Int; 2] = [0, 2],
  held: [List<Int>; 2] = [[0], [2]],
  last: [Reported?; 2] = [none, none],
}

fn Model.cars_length(self, siding: Int) -> Int {
  @cars.sum(car => if car.place is :on(it) and it == siding { car.length } else { 0 })
}

fn Model.is_sound(self) -> Bool {
  [0, 1, 2, 3, 4].all(siding => @cars_length(siding) <= siding_lengths[siding])
    and not @held[0].any(stretch => @held[1].has(stretch))
    and [0, 1].all(train => @held[train].has(@at[train]))
}

// Returns the model after the action, or none if that has to be refused.
fn Model.after(self, action: Action) -> Model? {
  var next = copy self
  match action {
    :grant(train, stretch) => next.held[train].push_unique(stretch)
    :release(train, stretch) => next.held[train].remove(try @held[train].find(stretch))
    :move(train, stretch) => {
      if (stretch - @at[train]).abs() != 1 { return none }
      next.at[train] = stretch
      next.last[train] = :train(@at[train], stretch)
    }
    :correct_train(train, stretch) => next.at[train] = stretch
    :pick_up(train, number) => {
      :on(siding) = (try @cars.get(number)).place else return none
      if siding % 3 != @at[train] { return none }
      next.cars[number].place = :aboard(train)
      next.last[train] = :car(number, @cars[number], next.cars[number])
    }
    :spot(train, number, siding) => {
      car = try @cars.get(number)
      if car.place != :aboard(train) or siding % 3 != @at[train] { return none }
      next.cars[number].place = :on(siding)
      if siding == car.waybill[car.step - 1] { next.cars[number].step = [2, 3, 4, 1][car.step - 1] }
      next.last[train] = :car(number, car, next.cars[number])
    }
    :correct_car(number, place, step) => {
      car = try @cars.get(number)
      next.cars[number] = DrawnCar { ..car, place, step }
    }
    :set_route(train) => next.last[train] = none
    :undo(train) => match try next.last[train].take() {
      :car(number, before, after) if @cars[number] == after => next.cars[number] = before
      :train(before, after) if @at[train] == after => next.at[train] = before
      else => return none
    }
  }

  if next.is_sound() { next } else { none }
}

fn act(edit state: State, action: Action) {
  match action {
    :grant(train, stretch) => warrants.grant(edit state, "{train}", ["{stretch}"])
    :release(train, stretch) => warrants.release(edit state, "{train}", "{stretch}")
    :move(train, stretch) => report_move(edit state, "{train}", "{stretch}")
    :pick_up(train, car) => report_pickup(edit state, "{train}", "{car}")
    :spot(train, car, siding) => report_spot(edit state, "{train}", "{car}", "{siding}")
    :correct_car(car, place, step) =>
      _ = corrections.correct_car(edit state, "{car}", real_place(place), step)
    :correct_train(train, stretch) =>
      _ = corrections.correct_train(edit state, "{train}", "{stretch}")
    :set_route(train) => trains.set_route(edit state, "{train}", ["1", "0", "2"], "new")
    :undo(train) => _ = undo.take_back(edit state, "{train}")
  }
}

// Adds the cars to both, and checks that the railroad refuses just those that don't fit.
fn set_up(wanted: [DrawnCar]) -> (State, Model) {
  var state = drawn_line.lay_out(), model = Model {}
  for car in wanted {
    is_added = drawn_line.try_to_add(edit state, car)
    model.cars.push(car)
    expect is_added == model.is_sound()
    if not is_added { _ = model.cars.pop() }
  }

  (state, model)
}

fn expect_same(state: State, model: Model) {
  expect state.cars.size() == model.cars.size
  for number, car in model.cars {
    real = state.car("{number}")
    expect real.place == real_place(car.place) and real.step == car.step
  }

  for siding, length in siding_lengths {
    expect state.siding("{siding}").room() == length - model.cars_length(siding)
  }

  for train, held in model.held {
    expect state.train("{train}").at == "{model.at[train]}"
    expect state.warrants_of("{train}") == held.sorted().map(stretch => "{stretch}")
  }
}

test "the railroad agrees with a plain model" (wanted: [DrawnCar; 6], actions: List<Action>) {
  var (state, model) = set_up(wanted)
  for action in actions {
    is_accepted = {
      act(edit state, action)
      true
    } catch _ {
      false
    }

    next = model.after(action)
    expect is_accepted == (next is not none)
    if next is some(changed) { model = changed }
    expect_same(state, model)
  }
}

test "a car is added just when the model has room for it" (wanted: [DrawnCar; 10]) {
  (state, model) = set_up(wanted)
  expect_same(state, model)
}
