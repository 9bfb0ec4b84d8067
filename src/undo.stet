// Taking back a train's last report. An undo is a correction, so it keeps to the rules on room and
// warrants.
part proofs/undo

import error
import json { Json }
import server/http { Request, Response }
import server/verbs { Verbs }
import ./access { Dispatcher }
import ./cars
import ./corrections
import ./crew_report
import ./history
import ./railroad { Car, CarMove, LastReport, Move, Name, Reason, Route, Train, TrainMove }
import ./state { database, State }
import ./switching
import ./trains
import ./warrants

pub fn add_routes(edit router: http.Router<Text>) { router.write("POST /trains/:train/undo", post) }

// Saves what a report has replaced, given the state `before` it.
pub fn remember(edit state: State, before: State, name: Str, report: Move) {
  train = before.trains.get(name) else panic("an accepted report's train exists")
  change: railroad.Change = match report {
    :car(move) => {
      car = before.cars.get(move.car) else panic("an accepted report's car exists")
      :car(move, car.left_on_run)
    }
    :train(move) => :train(move, train.route, train.is_corrected)
  }

  state.last_reports.put(name, LastReport { change, earlier_list: before.kept_lists.get(name) })
}

// Returns the move that puts the car or the train back.
pub fn take_back(edit state: State, name: Str) -> Move {
  claim succeeds == can_take_back(old state, name)
  claim if fails { identical(state, old state) } else { state.last_reports.row(name) is none }

  // `State.rules` needs these for the stops that go back on a route.
  claim if succeeds {
    state.trains.row(name) is some(now)
      and (now == (old state).trains.row(name)
        or every stop in now.route { state.stretches.row(stop) is not none })
  }

  claim state.trains.differs_only_at((old state).trains, name)
  claim if (old state).has_what_it_names() { state.has_what_it_names() }

  _ = state.train(name)
  last = state.last_reports.get(name)
    else fail error.conflict("The train has no report to undo.", code: "nothing_to_undo")
  back = match last.change {
    :car(move, left_on_run) => put_car_back(edit state, move, left_on_run)
    :train(move, route, is_corrected) => put_train_back(edit state, name, move, route, is_corrected)
  }

  match last.earlier_list {
    some(kept) => state.kept_lists.put(name, kept)
    none => state.kept_lists.remove(name)
  }

  state.last_reports.remove(name)
  back
}

spec fn can_take_back(state: State, name: Str) -> Bool {
  train = state.trains.row(name) else return false
  last = state.last_reports.row(name) else return false
  match last.change {
    :car(move, _) => state.cars.row(move.car) is some(car)
      and car.place == move.to
      and car.step == move.to_step
      and corrections.can_correct_car(state, move.car, move.from)
    :train(move, route, _) => train.at == move.to
      and state.warrants.row(move.from) == name
      and every stop in route { state.stretches.row(stop) is not none }
  }
}

fn put_car_back(edit state: State, move: CarMove, left_on_run: Text?) -> Move {
  car = state.cars.get(move.car)
    else fail error.conflict("The report's car has been removed.", code: "nothing_to_undo")
  if car.place != move.to or car.step != move.to_step {
    fail error.conflict("The car isn't as the report left it.", code: "nothing_to_undo")
  }

  put_back = Car { ..car, place: move.from, step: move.from_step, left_on_run }
  cars.save(edit state, move.car, put_back)
  history.car_move(move.car, car, put_back)
}

fn put_train_back(
  edit state: State,
  name: Str,
  move: TrainMove,
  route: Route,
  was_corrected: Bool,
) -> Move {
  train = state.train(name)
  if train.at != move.to {
    fail error.conflict("The train isn't where the report left it.", code: "nothing_to_undo")
  }

  warrants.check_held(state, name, move.from)
  for stop in route { _ = state.stretch(stop) }

  // Without the move, a correction on either side of it would still continue the run.
  is_corrected = was_corrected or train.is_corrected
  state.trains.put(name, Train { ..train, at: move.from, route, is_corrected })
  :train(TrainMove { train: name, from: move.to, to: move.from })
}

data UndoForm is Json { reason: Reason }

fn post(by: Dispatcher, request: Request, train: Str, form: UndoForm) -> Response {
  database.write(request, by.caller, (state, tx) => {
    move = take_back(edit state, train)
    history.record(edit state, edit tx, move, correction: form.reason)
    http.json_of(200, trains.view(state, train))
  })
}
