// Making up trains, giving them orders, and ending them.
import error
import json { Json }
import server/http { Created, Reply, Request, Response, SignedIn }
import server/saved_state { Tx }
import server/verbs { Verbs }
import ./access { Dispatcher }
import ./accounts
import ./history
import ./railroad { Car, CrewMember, Name, NewName, Route, Train }
import ./state { database, State }
import ./switching

pub fn add_routes(edit router: http.Router<Text>) {
  router.read("GET /trains", list)
  router.read("GET /trains/:train", show)
  router.write("POST /trains", post)
  router.write("PATCH /trains/:train", patch)
  router.write("DELETE /trains/:train", delete)
}

const max_trains = 200

// Puts a new train on the track. That takes the warrant for the stretch that it stands on.
pub fn make_up(edit state: State, name: NewName, at: Str, take crew: List<CrewMember>, run: Str) {
  _ = state.stretch(at)
  if state.trains.has(name) { fail error.conflict("A train has that name.", code: "taken") }
  if state.warrants.has(at) {
    fail error.conflict("Another train holds that stretch.", code: "stretch_held")
  }

  if state.trains.size() >= max_trains {
    fail error.conflict("A layout can have {max_trains} trains.", code: "too_many")
  }

  state.warrants.insert(at, name)
  state.trains.insert(name, Train { at, route: [], crew, run })
}

// Picks up a new train's first cars.
fn couple(edit state: State, edit tx: Tx, train: Name, cars: [Name]) {
  claim if (old state).holds_its_cars() { state.holds_its_cars() }
  claim has_only_pickups(old state, state, train)

  for car in cars {
    // The proof is slow without this.
    invariant has_only_pickups(old state, state, train)

    move = switching.pick_up(edit state, train, car)
    history.record(edit state, edit tx, move)
  }
}

// Each siding is where it was. So is each car, unless it was within reach and is now in the train.
spec fn has_only_pickups(before: State, after: State, train: Name) -> Bool {
  (every name: Text {
    after.sidings.row(name)?.stretch == before.sidings.row(name)?.stretch
  })
    and every name: Text {
      after.cars.row(name) == before.cars.row(name)
        or (before.cars.row(name) is some(was)
          and was.place is :siding(siding)
          and before.reaches(train, siding)
          and after.cars.row(name) == Car { ..was, place: :train(train) })
    }
}

// This drops the list that the crew has started and the chance to undo, even if the stops are the
// same.
pub fn set_route(edit state: State, name: Str, route: Route, new_run: Str) {
  var train = state.train(name)
  for stop in route { _ = state.stretch(stop) }
  train.set_route(route, new_run)
  state.trains.put(name, train)
  state.kept_lists.remove(name)
  state.last_reports.remove(name)
}

// Takes a train off the track, and frees its warrants.
pub fn end(edit state: State, name: Str) {
  claim if succeeds {
    every stretch: Text {
      held = (old state).warrants.row(stretch)
      state.warrants.row(stretch) == if held == name { none } else { held }
    }
  }

  _ = state.train(name)
  if state.cars.count_by(it => it.train, name) > 0 {
    fail error.conflict("The train still has cars.", code: "has_cars")
  }

  state.trains.remove(name)
  state.kept_lists.remove(name)
  state.last_reports.remove(name)
  freed = state.warrants_of(name)
  for done, next in freed {
    invariant every stretch: Text {
      held = (old state).warrants.row(stretch)
      state.warrants.row(stretch) == if freed[..done].has(stretch) { none } else { held }
    }

    state.warrants.remove(next)
  }
}

pub fn drop_from_crews(edit state: State, member_id: Str) {
  claim every name: Text {
    state.trains.row(name)?.at == (old state).trains.row(name)?.at
  }

  for next in state.trains.all().keys() {
    _ = state.trains.update(next, train => train.crew.retain(member => member.id != member_id))
  }
}

type CrewNames = List<Text> where it.size <= 20, "must list at most 20 members"

fn crew_named(tx: Tx, names: CrewNames) -> List<CrewMember> {
  var crew = List<CrewMember>()
  for name in names {
    member = accounts.find(tx, name)
      else fail error.new(404, "There's no such member.", code: "no_such_member")
    crew.push_unique(CrewMember { id: member.id, name: member.name })
  }

  crew
}

pub data TrainView is Json {
  name: Text,
  at: Text,
  route: List<Text>,
  crew: List<Text>,
  warrants: List<Text>,
  cars: List<Text>,
}

pub fn view(state: State, name: Str) -> TrainView {
  train = state.train(name)
  TrainView {
    name,
    at: train.at,
    route: train.route,
    crew: train.crew.map(member => member.name),
    warrants: state.warrants_of(name),
    cars: state.cars_in(name),
  }
}

data TrainList is Json { trains: List<TrainView> }

fn list(_: SignedIn<Text>, request: Request) -> TrainList {
  database.read(request, state => {
    TrainList { trains: state.trains.all().keys().map(name => view(state, name)) }
  })
}

fn show(_: SignedIn<Text>, request: Request, train: Str) -> TrainView {
  database.read(request, state => view(state, train))
}

// `cars` are picked up from the sidings where the train starts.
data TrainForm is Json {
  name: NewName,
  at: Name,
  route: Route = [],
  crew: CrewNames = [],
  cars: List<Name> = [],
}

fn post(by: Dispatcher, request: Request, form: TrainForm) -> Response {
  database.write(request, by.caller, (state, tx) => {
    run = tx.new_id()
    make_up(edit state, form.name, form.at, crew_named(tx, form.crew), run)
    set_route(edit state, form.name, form.route, run)
    couple(edit state, edit tx, form.name, form.cars)
    Created(view(state, form.name)).respond()
  })
}

data Orders { route: Route? = none, crew: CrewNames? = none }
Orders is Json { null_is_none = false }

fn patch(by: Dispatcher, request: Request, train: Str, orders: Orders) -> Response {
  database.write(request, by.caller, (state, tx) => {
    if orders.route is some(route) { set_route(edit state, train, route, tx.new_id()) }
    if orders.crew is some(names) {
      state.trains.put(train, Train { ..state.train(train), crew: crew_named(tx, names) })
    }

    http.json_of(200, view(state, train))
  })
}

fn delete(by: Dispatcher, request: Request, train: Str) -> Response {
  database.write(request, by.caller, (state, _) => {
    end(edit state, train)
    http.empty(204)
  })
}
