// A crew's reports of the cars that it picks up and spots.
import error
import json { Json }
import server/http { Request, Response, SignedIn }
import server/verbs { Verbs }
import ./cars
import ./crew_report
import ./history
import ./railroad { Car, Move, Name, Train }
import ./state { State }

pub fn add_routes(edit router: http.Router<Text>) {
  router.write("POST /trains/:train/pickups", post_pickup)
  router.write("POST /trains/:train/spots", post_spot)
}

// A crew may pick up any car within reach, whether or not it's on their list.
pub fn pick_up(edit state: State, train_name: Name, car_name: Str) -> Move {
  claim succeeds == can_pick_up(old state, train_name, car_name)
  claim if fails { identical(state, old state) }
  claim if succeeds {
    (old state).cars.row(car_name) is some(was)
      and state.cars.row(car_name) == Car { ..was, place: :train(train_name) }
  }

  claim state.cars.differs_only_at((old state).cars, car_name)
  claim every name: Text {
    state.sidings.row(name)?.stretch == (old state).sidings.row(name)?.stretch
  }

  claim if (old state).holds_its_cars() { state.holds_its_cars() }

  (train, car) = (state.train(train_name), state.car(car_name))
  :siding(siding) =
    car.place else fail error.conflict("That car is already in a train.", code: "in_a_train")
  check_reach(state, train, siding)
  picked_up = Car { ..car, place: :train(train_name) }
  cars.save(edit state, car_name, picked_up)
  history.car_move(car_name, car, picked_up)
}

spec fn can_pick_up(state: State, train_name: Str, car_name: Str) -> Bool {
  state.trains.row(train_name) is some(train)
    and state.cars.row(car_name) is some(car)
    and car.place is :siding(siding_name)
    and state.sidings.row(siding_name) is some(siding)
    and siding.stretch == train.at
}

// Leaves a car on a siding. If that's its destination, it's delivered and its waybill moves on.
pub fn spot(edit state: State, train_name: Str, car_name: Str, siding: Name) -> Move {
  claim succeeds == can_spot(old state, train_name, car_name, siding)
  claim if fails { identical(state, old state) }
  claim if succeeds {
    (old state).cars.row(car_name) is some(was)
      and state.cars.row(car_name) is some(now)
      and now.place == :siding(siding)
      and now.waybill == was.waybill
      and now.step == if was.waybill[was.step - 1] == siding { was.step % 4 + 1 } else { was.step }
  }

  claim state.cars.differs_only_at((old state).cars, car_name)

  (train, car) = (state.train(train_name), state.car(car_name))
  if not car.is_in(train_name) {
    fail error.conflict("That car isn't in the train.", code: "not_in_train")
  }

  check_reach(state, train, siding)
  spotted = car.spotted_on(siding, train.run)
  cars.save(edit state, car_name, spotted)
  history.car_move(car_name, car, spotted)
}

spec fn can_spot(state: State, train_name: Str, car_name: Str, siding_name: Str) -> Bool {
  state.trains.row(train_name) is some(train)
    and state.cars.row(car_name) is some(car)
    and state.sidings.row(siding_name) is some(siding)
    and car.place is :train(carrier)
    and carrier == train_name
    and siding.stretch == train.at
    and siding.occupied + car.length <= siding.length
}

fn check_reach(state: State, train: Train, siding: Str) {
  if state.siding(siding).stretch != train.at {
    fail error.conflict("That siding isn't on the train's stretch.", code: "out_of_reach")
  }
}

data PickupForm is Json { car: Name }

fn post_pickup(
  caller: SignedIn<Text>,
  request: Request,
  train: Name,
  form: PickupForm,
) -> Response {
  crew_report.handle(caller, request, train, it => pick_up(edit it, train, form.car))
}

data SpotForm is Json { car: Name, siding: Name }

fn post_spot(caller: SignedIn<Text>, request: Request, train: Name, form: SpotForm) -> Response {
  crew_report.handle(caller, request, train, it => spot(edit it, train, form.car, form.siding))
}
