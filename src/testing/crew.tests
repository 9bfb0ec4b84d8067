// A crew's reports, made on a State with no server. Like a route's, they keep the list and can be
// undone.
import /src/crew_report
import /src/railroad { Name, Stop }
import /src/state { State }
import /src/switching
import /src/warrants

pub fn report_pickup(edit state: State, train: Name, car: Str) {
  _ = crew_report.make(edit state, train, none, it => switching.pick_up(edit it, train, car))
}

pub fn report_spot(edit state: State, train: Name, car: Str, siding: Name) {
  _ = crew_report.make(edit state, train, none, it => switching.spot(edit it, train, car, siding))
}

pub fn report_move(edit state: State, train: Str, to: Str) {
  _ = crew_report.make(edit state, train, none, it => warrants.move_train(edit it, train, to))
}

// Takes the train to a stretch that's at most two moves away. It gets the warrant for each move,
// and releases the one behind.
pub fn travel(edit state: State, train: Str, to: Str) {
  from = state.train(train).at
  if from == to { return }
  (here, there) = (state.stretch(from), state.stretch(to))
  if not here.adjoins(there) {
    laid = state.stretches.all().to_list()
    (via, _) = laid.first_where(((_, it)) => it.adjoins(here) and it.adjoins(there))
      else panic("the stretch is at most two moves away")
    travel(edit state, train, via)
    return travel(edit state, train, to)
  }

  warrants.grant(edit state, train, [to])
  report_move(edit state, train, to)
  warrants.release(edit state, train, from)
}

// Travels to the stop, and reports all of its jobs.
pub fn work_stop(edit state: State, train: Name, stop: Stop) {
  travel(edit state, train, stop.stretch)
  for job in stop.pickups { report_pickup(edit state, train, job.car) }
  for job in stop.spots { report_spot(edit state, train, job.car, job.siding) }
}
