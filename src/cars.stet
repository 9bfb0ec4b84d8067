// The cars and their waybills. Every change to a car goes through `save`, which keeps the sidings
// from overfilling.
import error
import json { Json }
import server/http { Created, Reply, Request, Response, SignedIn }
import server/verbs { Verbs }
import ./access { Superintendent }
import ./railroad { Car, Length, NewName, Place, Step, Waybill }
import ./state { database, State }

pub fn add_routes(edit router: http.Router<Text>) {
  router.read("GET /cars", list)
  router.read("GET /cars/:car", show)
  router.write("POST /cars", post)
  router.write("PATCH /cars/:car", patch)
  router.write("DELETE /cars/:car", delete)
}

const max_cars = 10_000

// Stores a new or changed car. If its place doesn't exist or lacks room, nothing changes.
pub fn save(edit state: State, name: Str, car: Car) {
  previous = state.cars.get(name)
  match car.place {
    :train(train) => _ = state.train(train)
    :siding(siding) => {
      own_share = if previous is some(was) and was.is_on(siding) { was.length } else { 0 }
      room = state.siding(siding).room() + own_share
      if car.length > room {
        fail error.conflict(
          "The car needs {car.length}, and the siding has room for {room}.",
          code: "siding_full",
        )
      }
    }
  }

  if previous is some(was) { occupy(edit state, was.place, -was.length) }
  occupy(edit state, car.place, car.length)
  state.cars.put(name, car)
}

fn occupy(edit state: State, place: Place, length: Int) {
  :siding(name) = place else return
  if not state.sidings.update(name, siding => siding.occupied += length) {
    panic("a siding isn't removed while it has cars")
  }
}

pub fn add(edit state: State, name: NewName, car: Car) {
  if state.cars.has(name) { fail error.conflict("A car has that name.", code: "taken") }
  if state.cars.size() >= max_cars {
    fail error.conflict("A layout can have {max_cars} cars.", code: "too_many")
  }

  check_waybill(state, car.waybill)
  save(edit state, name, car)
}

fn check_waybill(state: State, waybill: Waybill) {
  for destination in waybill { _ = state.siding(destination) }
}

pub fn remove(edit state: State, name: Str) {
  car = state.car(name)
  occupy(edit state, car.place, -car.length)
  state.cars.remove(name)
}

pub data CarView is Json {
  name: Text,
  length: Int,
  place: Place,
  waybill: List<Text>,
  step: Int,
  destination: Text,
}

pub fn view(state: State, name: Str) -> CarView {
  car = state.car(name)
  CarView {
    name,
    length: car.length,
    place: car.place,
    waybill: car.waybill,
    step: car.step,
    destination: car.destination(),
  }
}

data CarList is Json { cars: List<CarView> }

fn list(_: SignedIn<Text>, request: Request) -> CarList {
  database.read(request, state => {
    CarList { cars: state.cars.all().keys().map(name => view(state, name)) }
  })
}

fn show(_: SignedIn<Text>, request: Request, car: Str) -> CarView {
  database.read(request, state => view(state, car))
}

data CarForm is Json {
  name: NewName,
  length: Length,
  place: Place,
  waybill: Waybill,
  step: Step = 1,
}

fn post(by: Superintendent, request: Request, form: CarForm) -> Response {
  database.write(request, by.caller, (state, _) => {
    car = Car { length: form.length, place: form.place, waybill: form.waybill, step: form.step }
    add(edit state, form.name, car)
    Created(view(state, form.name)).respond()
  })
}

data CarChanges { length: Length? = none, waybill: Waybill? = none, step: Step? = none }
CarChanges is Json { null_is_none = false }

fn patch(by: Superintendent, request: Request, car: Str, changes: CarChanges) -> Response {
  database.write(request, by.caller, (state, _) => {
    was = state.car(car)
    changed = Car {
      ..was,
      length: changes.length else was.length,
      waybill: changes.waybill else was.waybill,
      step: changes.step else was.step,
    }

    check_waybill(state, changed.waybill)
    save(edit state, car, changed)
    http.json_of(200, view(state, car))
  })
}

fn delete(by: Superintendent, request: Request, car: Str) -> Response {
  database.write(request, by.caller, (state, _) => {
    remove(edit state, car)
    http.empty(204)
  })
}
