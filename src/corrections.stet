// Putting a mistaken report right. The dispatcher says where a car or a train really is, and why.
// A correction skips the moves in between, but not the rules on room and warrants.
import json { Json }
import server/http { Request, Response }
import server/verbs { Verbs }
import ./access { Dispatcher }
import ./cars
import ./history
import ./railroad { Car, Move, Name, Place, Reason, Step, TrainMove }
import ./state { database, State }
import ./trains
import ./warrants

pub fn add_routes(edit router: http.Router<Text>) {
  router.write("POST /cars/:car/corrections", post_car)
  router.write("POST /trains/:train/corrections", post_train)
}

pub fn correct_car(edit state: State, name: Str, place: Place, step: Step) -> Move {
  claim succeeds == can_correct_car(old state, name, place)
  claim if fails {
    identical(state, old state)
  } else {
    (old state).cars.row(name) is some(was)
      and state.cars.row(name) is some(now)
      and now == Car { ..was, place, step, left_on_run: now.left_on_run }
      and counts_for_right_run(old state, was, now)
  }

  claim state.cars.differs_only_at((old state).cars, name)

  was = state.car(name)
  var corrected = Car { ..was, place, step }

  if corrected.is_on(was.destination()) and step == was.next_step() {
    // This stands in for the spot that delivered the car.
    if was.place is :train(train) { corrected.left_on_run = state.trains.get(train)?.run }
  } else if was.place is :siding(_) and place != was.place {
    // Taking a car off its siding takes back the spot that left it there.
    corrected.left_on_run = none
  }

  cars.save(edit state, name, corrected)
  history.car_move(name, was, corrected)
}

spec fn counts_for_right_run(state: State, was: Car, now: Car) -> Bool {
  is_delivered = now.place == :siding(was.waybill[was.step - 1]) and now.step == was.step % 4 + 1
  match was.place {
    :train(train) => now.left_on_run
      == if is_delivered { state.trains.row(train)?.run } else { was.left_on_run }
    :siding(_) => now.left_on_run
      == if is_delivered or now.place == was.place { was.left_on_run } else { none }
  }
}

pub spec fn can_correct_car(state: State, name: Str, place: Place) -> Bool {
  car = state.cars.row(name) else return false
  match place {
    :train(train) => state.trains.row(train) is not none
    :siding(siding_name) => state.sidings.row(siding_name) is some(siding)
      and (car.place == place or siding.occupied + car.length <= siding.length)
  }
}

pub fn correct_train(edit state: State, name: Str, at: Str) -> Move {
  claim succeeds == can_correct_train(old state, name, at)
  claim if fails { identical(state, old state) } else { state.trains.row(name)?.at == at }
  claim state.trains.differs_only_at((old state).trains, name)

  var train = state.train(name)
  _ = state.stretch(at)
  warrants.check_held(state, name, at)
  move = TrainMove { train: name, from: train.at, to: at }
  train.arrive(at)
  train.is_corrected = true
  state.trains.put(name, train)
  :train(move)
}

spec fn can_correct_train(state: State, name: Str, at: Str) -> Bool {
  state.trains.row(name) is not none
    and state.stretches.row(at) is not none
    and state.warrants.row(at) == name
}

// The step has no default, since a mistaken spot may have moved the waybill on too.
data CarCorrection is Json { place: Place, step: Step, reason: Reason }

fn post_car(by: Dispatcher, request: Request, car: Str, form: CarCorrection) -> Response {
  database.write(request, by.caller, (state, tx) => {
    move = correct_car(edit state, car, form.place, form.step)
    history.record(edit state, edit tx, move, correction: form.reason)
    http.json_of(200, cars.view(state, car))
  })
}

data TrainCorrection is Json { at: Name, reason: Reason }

fn post_train(by: Dispatcher, request: Request, train: Str, form: TrainCorrection) -> Response {
  database.write(request, by.caller, (state, tx) => {
    move = correct_train(edit state, train, form.at)
    history.record(edit state, edit tx, move, correction: form.reason)
    http.json_of(200, trains.view(state, train))
  })
}
