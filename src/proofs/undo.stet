// Proves that an undo reverses any report. The server never calls these.
part of undo

pub type AnyReport = pickup(car: Text) | spot(car: Text, siding: Name) | move(to: Text)

// Sends a report, and undoes it if it's accepted.
pub fn report_and_undo(edit state: State, train: Name, report: AnyReport) {
  proved require state.has_what_it_names() and state.protects_its_trains()
  claim succeeds and is_same_railroad(state, old state)

  _ = crew_report.make(edit state, train, none, it => match report {
    :pickup(car) => switching.pick_up(edit it, train, car)
    :spot(car, siding) => switching.spot(edit it, train, car, siding)
    :move(to) => warrants.move_train(edit it, train, to)
  }) catch _ {
    return
  }

  _ = take_back(edit state, train)
}

// These tables have all that a switch list is worked out from.
spec fn is_same_railroad(one: State, other: State) -> Bool {
  every name: Text {
    one.cars.row(name) == other.cars.row(name)
      and one.trains.row(name) == other.trains.row(name)
      and one.kept_lists.row(name) == other.kept_lists.row(name)
      and one.sidings.row(name) == other.sidings.row(name)
      and one.stretches.row(name) == other.stretches.row(name)
      and one.warrants.row(name) == other.warrants.row(name)
  }
}
