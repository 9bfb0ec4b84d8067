// Drawn cars on a fixed line of track, with no server. The world is small, so that trains and cars
// often want the same track. Things are named by their numbers. Stretches 0 to 2 are in a line, and
// siding n is worked from stretch n % 3.
import /src/cars
import /src/railroad { Car, Name, Place, SidingKind }
import /src/sidings
import /src/state { State }
import /src/stretches
import /src/trains

pub type StretchNo = Int where 0 <= it <= 2
pub type SidingNo = Int where 0 <= it <= 4
pub type TrainNo = Int where 0 <= it <= 1
pub type StepNo = Int where 1 <= it <= 4
type Feet = Int where 1 <= it <= 3

pub const siding_lengths = [7, 3, 4, 3, 6]
const yards = [0, 4]

pub type Where = on(SidingNo) | aboard(TrainNo)
pub data DrawnCar { length: Feet, place: Where, waybill: [SidingNo; 4], step: StepNo }

pub fn real_place(place: Where) -> Place {
  match place {
    :on(siding) => :siding("{siding}")
    :aboard(train) => :train("{train}")
  }
}

// Lays the track, and makes up train 0 on stretch 0, and train 1 on stretch 2.
pub fn lay_out() -> State {
  var state = State {}
  for at in 0..3 { stretches.save(edit state, "{at}", ["{at}", "{at + 1}"]) }
  for at, length in siding_lengths {
    kind = if yards.has(at) { SidingKind.yard } else { :industry }
    sidings.save(edit state, "{at}", "{at % 3}", kind, length)
  }

  for train, at in [0, 2] {
    trains.make_up(edit state, "{train}", "{at}", crew: [], run: "{train}")
  }

  state
}

// Gives the car the next number, or returns false if it's refused.
pub fn try_to_add(edit state: State, car: DrawnCar) -> Bool {
  waybill = car.waybill.map(siding => Name("{siding}"))
  real = Car { length: car.length, place: real_place(car.place), waybill, step: car.step }
  cars.add(edit state, "{state.cars.size()}", real) catch _ { return false }
  true
}

// Adds those of the cars that fit. Train 0 has the line to itself, and this route.
pub fn set_up_run(wanted: [DrawnCar], route: [StretchNo]) -> State {
  var state = lay_out()
  trains.end(edit state, "1")
  for car in wanted {
    place: Where = if car.place is :aboard(_) { :aboard(0) } else { car.place }
    _ = try_to_add(edit state, DrawnCar { ..car, place })
  }

  trains.set_route(edit state, "0", route.map(stretch => Name("{stretch}")), "new")
  state
}
