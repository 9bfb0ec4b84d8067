// The stored data, and the rules that every change to it has to follow.
import error
import server/saved_state { Tx }
import server/store
import ./access
import ./railroad { Car, KeptList, LastReport, Move, Report, Siding, Stretch, Train }

pub data SidingIndexes { stretch: store.Index<Text> }

pub SidingIndexes is store.Indexes<Text, Siding> {
  fn add_keys(edit self, _name: Text, siding: Siding) { @stretch.add(siding.stretch) }
}

pub data CarIndexes { siding: store.Index<Text>, train: store.Index<Text> }

pub CarIndexes is store.Indexes<Text, Car> {
  fn add_keys(edit self, _name: Text, car: Car) {
    match car.place {
      :siding(name) => @siding.add(name)
      :train(name) => @train.add(name)
    }
  }
}

pub data WarrantIndexes { train: store.Index<Text> }

pub WarrantIndexes is store.Indexes<Text, Text> {
  fn add_keys(edit self, _stretch: Text, train: Text) { @train.add(train) }
}

pub data ReportIndexes { car: store.Index<Text>, train: store.Index<Text> }

pub ReportIndexes is store.Indexes<Text, Report> {
  fn add_keys(edit self, _id: Text, report: Report) {
    match report.move {
      :train(move) => @train.add(move.train)
      :car(move) => {
        @car.add(move.car)
        if move.from is :train(name) { @train.add(name) }
        if move.to is :train(name) { @train.add(name) }
      }
    }
  }
}

// A row's key is its name, except where a comment says otherwise. Every member may see all of it.
pub type State {
  pub stretches: store.Table<Text, Stretch> = store.Table(),
  pub sidings: store.Table<Text, Siding, store.InMemory, SidingIndexes> = store.Table(),
  pub cars: store.Table<Text, Car, store.InMemory, CarIndexes> = store.Table(),
  pub trains: store.Table<Text, Train> = store.Table(),

  // The train that holds each stretch. A stretch is a key, so it can't have two.
  pub warrants: store.Table<Text, Text, store.InMemory, WarrantIndexes> = store.Table(),

  // The list that each train's crew has started, by the train's name.
  pub kept_lists: store.Table<Text, KeptList> = store.Table(),

  // Each train's last report, by the train's name, until it's undone or the route is set.
  pub last_reports: store.Table<Text, LastReport> = store.Table(),

  // The keys come from `tx.new_id()`, so the oldest is first.
  pub history: store.Table<Text, Report, store.InMemory, ReportIndexes> = store.Table(),
}

pub State is store.Tables

pub const database = saved_state.Database<State>.new()

pub fn State.stretch(self, name: Str) -> Stretch {
  @stretches.get(name) else fail error.new(404, "There's no such stretch.", code: "no_such_stretch")
}

pub fn State.siding(self, name: Str) -> Siding {
  @sidings.get(name) else fail error.new(404, "There's no such siding.", code: "no_such_siding")
}

pub fn State.car(self, name: Str) -> Car {
  @cars.get(name) else fail error.new(404, "There's no such car.", code: "no_such_car")
}

pub fn State.train(self, name: Str) -> Train {
  @trains.get(name) else fail error.new(404, "There's no such train.", code: "no_such_train")
}

pub fn State.is_yard(self, siding: Str) -> Bool { @sidings.get(siding)?.kind == :yard }

pub fn State.sidings_at(self, stretch: Str) -> List<Text> {
  @sidings.all_with_key(it => it.stretch, stretch).keys()
}

pub fn State.cars_on(self, siding: Str) -> List<Text> {
  @cars.all_with_key(it => it.siding, siding).keys()
}

pub fn State.cars_in(self, train: Str) -> List<Text> {
  @cars.all_with_key(it => it.train, train).keys()
}

pub fn State.warrants_of(self, train: Str) -> List<Text> {
  claim every stretch: Text { result.has(stretch) == (@warrants.row(stretch) == train) }

  @warrants.all_with_key(it => it.train, train).keys()
}

pub fn State.has_waybill_to(self, siding: Str) -> Bool {
  @cars.all().values().any(car => car.waybill.any(destination => destination == siding))
}

pub fn State.has_route_to(self, stretch: Str) -> Bool {
  @trains.all().values().any(train => train.route.any(stop => stop == stretch))
}

pub fn State.serves_another(self, stretch: Str) -> Bool {
  @stretches.all()
    .to_list()
    .any(((name, other)) => name != stretch and other.served_from == stretch)
}

pub State is saved_state.Stored {
  keeps_members = true

  // This runs after every change, whichever route made it. If a rule is broken, nothing is saved.
  fn rules(before: State, after: State, edit tx: Tx) {
    // A new table won't compile until it's listed here.
    State {
      stretches: _,
      sidings: _,
      cars: _,
      trains: _,
      warrants: _,
      kept_lists: _,
      last_reports: _,
      history,
    } = after

    // Each handler has already refused the wrong role. These are for the day that one forgets.
    tx.guard_rule(
      "only the superintendent changes the layout",
      access.is_superintendent(tx) or after.has_layout_of(before),
    )
    tx.guard_rule(
      "only a dispatcher makes up trains and grants warrants",
      access.is_dispatcher(tx) or after.has_orders_of(before),
    )
    tx.guard_rule(
      "a crew acts only for its own train",
      access.is_dispatcher(tx) or after.changes_only_own_train(before, tx),
    )
    tx.guard_rule(
      "only a dispatcher makes corrections",
      access.is_dispatcher(tx) or not after.adds_correction(before, _ => true),
    )
    tx.guard_rule(
      "only the superintendent sets a waybill's step by hand",
      access.is_superintendent(tx) or after.follows_waybills(before) or after.has_report(before),
    )

    tx.guard_rule(
      "the history is never rewritten",
      history.all_old_rows(before.history, _ => false),
    )

    tx.guard_rule("every car is somewhere", after.places_cars(before))
    tx.guard_rule("a siding counts its cars' length", after.measures_sidings(before))

    // This holds for every role, since a dispatcher or a superintendent can send a crew's reports.
    kept_steps = tx.keeps_rule(
      "a report moves a waybill on by delivering its car, and in no other way",
      after.follows_waybills(before) or not after.has_report(before),
    )
    proved require kept_steps

    kept_cars = tx.keeps_rule(
      "running trains doesn't add, remove or alter a car",
      after.has_cars_of(before) or not after.runs_trains(before),
    )
    proved require kept_cars

    kept_unshared =
      tx.keeps_rule("a warrant isn't given to a second train", after.shares_no_warrant(before))
    proved require kept_unshared

    kept_covered =
      tx.keeps_rule("a train holds the stretch that it stands on", after.covers_trains(before))
    proved require kept_covered

    kept_warranted =
      tx.keeps_rule("no train moves without a warrant", after.moves_under_warrants(before))
    proved require kept_warranted

    kept_waybills =
      tx.keeps_rule("a waybill names sidings that exist", after.finds_destinations(before))
    proved require kept_waybills

    kept_stretches = tx.keeps_rule(
      "a siding, a route and a warrant name stretches that exist",
      after.finds_stretches(before),
    )
    proved require kept_stretches

    kept_served =
      tx.keeps_rule("a stretch is served from one that exists", after.finds_served_from(before))
    proved require kept_served

    kept_holders =
      tx.keeps_rule("a warrant belongs to a train that exists", after.finds_holders(before))
    proved require kept_holders

    kept_in_reach = tx.keeps_rule(
      "a car is picked up and spotted only within its train's reach",
      after.switches_within_reach(before),
    )
    proved require kept_in_reach

    kept_on_track = tx.keeps_rule("a train doesn't skip a stretch", after.moves_along_track(before))
    proved require kept_on_track

    // The rules above look at one change. These are about the whole railroad, after any changes.
    if not tx.skips_proof {
      proved require if before.holds_its_cars() { after.holds_its_cars() }
      proved require if before.protects_its_trains() { after.protects_its_trains() }
      proved require if before.has_what_it_names() { after.has_what_it_names() }
    }
  }
}

// Every car's place exists, and each siding's total is right.
pub spec fn State.holds_its_cars(self) -> Bool {
  (every name: Text {
    if @cars.row(name) is some(car) {
      match car.place {
        :siding(siding) => @sidings.row(siding) is not none
        :train(train) => @trains.row(train) is not none
      }
    }
  }) and every name: Text { @length_on(name) == (@sidings.row(name)?.occupied else 0) }
}

// The combined length of the cars on a siding.
pub spec fn State.length_on(self, siding: Text) -> Int {
  @cars.sum(car => if car.place is :siding(name) and name == siding { car.length } else { 0 })
}

pub spec fn State.protects_its_trains(self) -> Bool {
  every name: Text {
    if @trains.row(name) is some(train) { @warrants.row(train.at) == name }
  }
}

// No waybill, stretch, siding, route or warrant names something that isn't there.
pub spec fn State.has_what_it_names(self) -> Bool {
  (every name: Text {
    if @cars.row(name) is some(car) {
      every destination in car.waybill { @sidings.row(destination) is not none }
    }
  })
    and (every name: Text {
      if @stretches.row(name)?.served_from is some(other) { @stretches.row(other) is not none }
    })
    and (every name: Text {
      if @sidings.row(name) is some(siding) { @stretches.row(siding.stretch) is not none }
    })
    and (every name: Text {
      if @trains.row(name) is some(train) {
        every stop in train.route { @stretches.row(stop) is not none }
      }
    })
    and every stretch: Text {
      if @warrants.row(stretch) is some(holder) {
        @stretches.row(stretch) is not none and @trains.row(holder) is not none
      }
    }
}

pub proof fn a_new_railroad_is_sound() {
  claim State {}.holds_its_cars() and State {}.protects_its_trains()
  claim State {}.has_what_it_names()
}

pub proof fn no_siding_overfills(state: State, name: Text) {
  require state.holds_its_cars()
  claim if state.sidings.row(name) is some(siding) { state.length_on(name) <= siding.length }
}

pub proof fn no_trains_meet(state: State, one: Text, other: Text) {
  require state.protects_its_trains() and one != other
  claim if state.trains.row(one) is some(train) { state.trains.row(other)?.at != train.at }
}

// Each of these compares the State after a change with the one `before` it.

// This can be broken by saving a car, or by removing the siding or the train that it's in.
fn State.places_cars(self, before: State) -> Bool {
  @cars.all_new_values(
    before.cars,
    car => car.place,
    place => match place {
      :siding(name) => @sidings.has(name)
      :train(name) => @trains.has(name)
    },
  )
    and @sidings.all_changes(before.sidings, (name, _, now) => {
      now is not none or @cars.count_by(it => it.siding, name) == 0
    })
    and @trains.all_changes(before.trains, (name, _, now) => {
      now is not none or @cars.count_by(it => it.train, name) == 0
    })
}

fn State.measures_sidings(self, before: State) -> Bool {
  @cars.totals_match(
    before.cars,
    key: car => if car.place is :siding(name) { Text(name) } else { "" },
    amount: car => if car.place is :siding(_) { car.length } else { 0 },
    totals: @sidings,
    totals_before: before.sidings,
    total: siding => siding.occupied,
  )
}

fn State.shares_no_warrant(self, before: State) -> Bool {
  @warrants.all_changes(before.warrants, (_, was, now) => was is none or now is none or was == now)
}

// This can be broken by placing a train, or by taking a warrant from under one.
fn State.covers_trains(self, before: State) -> Bool {
  @trains.all_changes(before.trains, (name, was, now) => {
    if now is some(train) and was?.at != train.at { @warrants.get(train.at) == name } else { true }
  })
    and @warrants.all_changes(before.warrants, (stretch, was, now) => {
      if was is some(holder) and now != was { @trains.get(holder)?.at != stretch } else { true }
    })
}

// The train has to have held the warrant already, so a change can't grant one as it moves a train.
fn State.moves_under_warrants(self, before: State) -> Bool {
  @trains.all_changes(before.trains, (name, was, now) => match (was, now) {
    (some(start), some(end)) => start.at == end.at or before.warrants.get(end.at) == name
    else => true
  })
}

// A correction is let off this rule and the next, since it skips the moves in between.
fn State.moves_along_track(self, before: State) -> Bool {
  @trains.all_changes(before.trains, (name, was, now) => match (was, now) {
    (some(start), some(end)) =>
      start.at == end.at or @adjoin(start.at, end.at) or @corrects_train(before, name, end)
    else => true
  })
}

fn State.adjoin(self, one: Str, other: Str) -> Bool {
  @stretches.get(one) is some(here) and @stretches.get(other) is some(there) and here.adjoins(there)
}

fn State.switches_within_reach(self, before: State) -> Bool {
  @cars.all_changes(before.cars, (name, was, now) => {
    (some(start), some(end)) = (was, now) else return true
    is_in_reach = match (start.place, end.place) {
      (:siding(siding), :train(train)) | (:train(train), :siding(siding)) => @reaches(train, siding)
      else => start.place == end.place
    }

    is_in_reach or @corrects_car(before, name, end)
  })
}

pub fn State.reaches(self, train: Str, siding: Str) -> Bool {
  @trains.get(train) is some(it) and @sidings.get(siding)?.stretch == it.at
}

// Each of the next four can be broken by saving a name, or by removing the thing that has it.

fn State.finds_destinations(self, before: State) -> Bool {
  @cars.all_new_values(before.cars, car => car.waybill, names => names.all(it => @sidings.has(it)))
    and @sidings.all_changes(before.sidings, (name, _, now) => {
      now is not none or not @has_waybill_to(name)
    })
}

fn State.finds_stretches(self, before: State) -> Bool {
  @sidings.all_new_values(before.sidings, siding => siding.stretch, name => @stretches.has(name))
    and @trains.all_changes(before.trains, (_, was, now) => {
      // A stop that was already on the route is left to the test of removed stretches, below.
      train = now else return true
      train.route.all(
        stop => @stretches.has(stop) or (was is some(start) and start.route.has(stop))
      )
    })
    and @warrants.all_changes(
      before.warrants,
      (name, _, now) => now is none or @stretches.has(name),
    )
    and @stretches.all_changes(before.stretches, (name, _, now) => {
      now is not none
        or (@sidings.count_by(it => it.stretch, name) == 0
          and not @warrants.has(name)
          and not @has_route_to(name))
    })
}

fn State.finds_served_from(self, before: State) -> Bool {
  @stretches.all_changes(before.stretches, (name, _, now) => {
    stretch = now else return not @serves_another(name)
    if stretch.served_from is some(other) { @stretches.has(other) } else { true }
  })
}

fn State.finds_holders(self, before: State) -> Bool {
  @warrants.all_new_values(before.warrants, holder => holder, holder => @trains.has(holder))
    and @trains.all_changes(before.trains, (name, _, now) => {
      now is not none or @warrants.count_by(it => it.train, name) == 0
    })
}

fn State.has_layout_of(self, before: State) -> Bool {
  @stretches.all_changes(before.stretches, (_, was, now) => was == now)
    and @sidings.all_changes(before.sidings, (_, was, now) => {
      was?.stretch == now?.stretch and was?.kind == now?.kind and was?.length == now?.length
    })
    and @has_cars_of(before)
}

fn State.has_cars_of(self, before: State) -> Bool {
  @cars.all_changes(before.cars, (_, was, now) => {
    was?.length == now?.length and was?.waybill == now?.waybill
  })
}

// No warrant is granted, and a train changes only by arriving somewhere.
fn State.has_orders_of(self, before: State) -> Bool {
  @trains.all_changes(before.trains, (_, was, now) => {
    (some(start), some(end)) = (was, now) else return was == now
    var arrived = copy start
    arrived.arrive(end.at)
    end == if end.at == start.at { start } else { arrived }
  }) and @warrants.all_new_values(before.warrants, train => train, _ => false)
}

fn State.follows_waybills(self, before: State) -> Bool {
  @cars.all_changes(before.cars, (name, was, now) => match (was, now) {
    (some(start), some(end)) => {
      is_delivered = start.place is :train(_) and end.is_on(start.destination())
      due_step = if is_delivered { start.step % 4 + 1 } else { start.step }
      end.step == due_step or @corrects_car(before, name, end)
    }
    else => true
  })
}

// Whether the change does anything that a crew's report does. The superintendent's edits don't.
fn State.has_report(self, before: State) -> Bool {
  @runs_trains(before)
    or not @cars.all_changes(before.cars, (_, was, now) => was?.place == now?.place)
}

fn State.runs_trains(self, before: State) -> Bool {
  not (@history.all_changes(before.history, (_, _, _) => false)
    and @trains.all_changes(before.trains, (_, _, _) => false)
    and @warrants.all_changes(before.warrants, (_, _, _) => false))
}

// A correction excuses only the car that it names, and only for the place and step that it gives.
fn State.corrects_car(self, before: State, name: Str, car: Car) -> Bool {
  @adds_correction(before, move => {
    move is :car(it) and it.car == name and it.to == car.place and it.to_step == car.step
  })
}

fn State.corrects_train(self, before: State, name: Str, train: Train) -> Bool {
  @adds_correction(before, move => move is :train(it) and it.train == name and it.to == train.at)
}

fn State.adds_correction(self, before: State, is_wanted: fn(Move) -> Bool) -> Bool {
  not @history.all_changes(before.history, (_, _, now) => {
    report = now else return true
    report.correction is none or not is_wanted(report.move)
  })
}

fn State.changes_only_own_train(self, before: State, tx: Tx) -> Bool {
  @trains.all_old_rows(before.trains, train => access.may_report_for(tx, train))
    and @warrants.all_old_rows(before.warrants, name => before.lets_report(tx, name))
    and @kept_lists.all_changes(before.kept_lists, (name, _, _) => before.lets_report(tx, name))
    and @last_reports.all_changes(before.last_reports, (name, _, _) => before.lets_report(tx, name))
    and @cars.all_changes(before.cars, (_, was, now) => match (was?.place, now?.place) {
      (some(:siding(_)), some(:train(name))) | (some(:train(name)), some(:siding(_))) =>
        before.lets_report(tx, name)
      else => was == now
    })
}

fn State.lets_report(self, tx: Tx, train_name: Str) -> Bool {
  @trains.get(train_name) is some(train) and access.may_report_for(tx, train)
}
