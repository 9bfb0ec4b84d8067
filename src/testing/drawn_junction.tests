// Drawn layouts with little room to spare, and drawn events on them, with no server.
import /src/cars
import /src/railroad { Car, Name, Place, SidingKind, Step, Stop, SwitchList }
import /src/sidings
import /src/state { State }
import /src/stretches
import /src/trains
import ./crew { report_pickup, report_spot, travel }

// Things are named by their numbers. Between runs, each train stands on a stretch of its own.
pub type StretchNo = Int where 0 <= it <= 4
pub type SidingNo = Int where 0 <= it <= 6
type TrainNo = Int where 0 <= it <= 2
type Feet = Int where 1 <= it <= 3
type Spare = Int where 0 <= it <= 4

// A siding is longer than its first cars by `spare`, so that room is always tight. Its stretch
// is `served_from` whichever its last siding says.
pub data AnySiding { stretch: StretchNo, kind: SidingKind, spare: Spare, served_from: StretchNo? }
type Where = on(SidingNo) | aboard(TrainNo)
pub data AnyCar { length: Feet, place: Where, waybill: [SidingNo; 4] }
pub data Run { train: TrainNo, start: StretchNo, route: [StretchNo; 5] }

// All of the stretches meet at one junction.
pub fn lay_out(any_sidings: [AnySiding], any_cars: [AnyCar]) -> State {
  var state = State {}
  for at in 0..5 { stretches.save(edit state, "{at}", ["junction"]) }
  for train in 0..3 {
    stretches.save(edit state, "home {train}", ["junction"])
    trains.make_up(edit state, "{train}", "home {train}", crew: [], run: "")
  }

  for at, siding in any_sidings {
    taken = any_cars.sum(car => if car.place is :on(it) and it == at { car.length } else { 0 })
    sidings.save(edit state, "{at}", "{siding.stretch}", siding.kind, max(taken + siding.spare, 1))
    served_from = siding.served_from.map(from => "{from}")
    stretches.save(edit state, "{siding.stretch}", ["junction"], served_from)
  }

  for number, car in any_cars {
    place: Place = match car.place {
      :on(siding) => :siding("{siding}")
      :aboard(train) => :train("{train}")
    }

    waybill = car.waybill.map(siding => Name("{siding}"))
    cars.add(edit state, "{number}", Car { length: car.length, place, waybill })
  }

  state
}

// Takes the train to its start, sets its route, and returns its name.
pub fn start_run(edit state: State, run: Run, id: Str) -> Name {
  train = Name("{run.train}")
  travel(edit state, train, "{run.start}")
  trains.set_route(edit state, train, run.route.map(stop => Name("{stop}")), id)
  train
}

pub type CarNo = Int where 0 <= it <= 9

pub type Event =
  | next_job
  | pick_up(CarNo)
  | spot(CarNo, SidingNo)
  | move(StretchNo)
  | edit_car(CarNo, Feet, Step)
  | remove_car(CarNo)
  | serve(StretchNo, StretchNo?)
  | set_kind(SidingNo, SidingKind)

// Makes the event happen, and returns the list that's kept if it's a report.
pub fn happen(edit state: State, train: Name, event: Event, take list: SwitchList) -> SwitchList? {
  match event {
    :next_job => {
      here = list.stops[0]
      next: Event = if here.pickups.first() is some(job) {
        :pick_up(try job.car.to_int())
      } else if here.spots.first() is some(job) {
        :spot(try job.car.to_int(), try job.siding.to_int())
      } else {
        :move(try (try list.stops.get(1)).stretch.to_int())
      }

      return happen(edit state, train, next, list)
    }
    :pick_up(car) => {
      report_pickup(edit state, train, "{car}")
      for edit stop in list.stops { stop.pickups.retain(job => job.car != "{car}") }
    }
    :spot(car, siding) => {
      report_spot(edit state, train, "{car}", "{siding}")
      for edit stop in list.stops {
        stop.spots.retain(job => job.car != "{car}" or job.siding != "{siding}")
      }
    }
    :move(to) => {
      if state.train(train).at == "{to}" { return none }
      travel(edit state, train, "{to}")
      cross_off_stop(edit list, "{to}")
    }
    :edit_car(car, length, step) => {
      cars.save(edit state, "{car}", Car { ..state.car("{car}"), length, step })
      return none
    }
    :remove_car(car) => {
      cars.remove(edit state, "{car}")
      return none
    }
    :serve(stretch, from) => {
      stretches.save(edit state, "{stretch}", ["junction"], from.map(it => "{it}"))
      return none
    }
    :set_kind(number, kind) => {
      siding = state.siding("{number}")
      sidings.save(edit state, "{number}", siding.stretch, kind, siding.length)
      return none
    }
  }

  list
}

// Crosses off the stop that the train is leaving. Stops in a row on one stretch are reached at
// once.
pub fn cross_off_stop(edit paper: SwitchList, to: Str) {
  var here = Stop { stretch: to }
  paper.stops.remove(0)
  while paper.stops.first() is some(next) and next.stretch == to {
    here.pickups.extend(next.pickups)
    here.spots.extend(next.spots)
    paper.stops.remove(0)
  }

  paper.stops.insert(0, here)
}
