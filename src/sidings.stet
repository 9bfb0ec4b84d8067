// The side tracks that cars stand on.
import error
import json { Json }
import server/http { Request, Response, SignedIn }
import server/verbs { Verbs }
import ./access { Superintendent }
import ./railroad { Length, Name, Siding, SidingKind }
import ./state { database, State }

pub fn add_routes(edit router: http.Router<Text>) {
  router.read("GET /sidings", list)
  router.read("GET /sidings/:siding", show)
  router.write("PUT /sidings/:siding", put)
  router.write("DELETE /sidings/:siding", delete)
}

const max_sidings = 1_000

// Adds a siding, or changes one. Any cars on it stay there.
pub fn save(edit state: State, name: Name, stretch: Str, kind: SidingKind, length: Length) {
  _ = state.stretch(stretch)
  if not state.sidings.has(name) and state.sidings.size() >= max_sidings {
    fail error.conflict("A layout can have {max_sidings} sidings.", code: "too_many")
  }

  occupied = state.sidings.get(name)?.occupied else 0
  if occupied > length {
    fail error.conflict("Its cars need a length of {occupied}.", code: "siding_full")
  }

  state.sidings.put(name, Siding { stretch, kind, length, occupied })
}

pub fn remove(edit state: State, name: Str) {
  // Either test would do, but the proof that no car is lost needs both.
  if state.siding(name).occupied != 0 or state.cars.count_by(it => it.siding, name) > 0 {
    fail error.conflict("A car stands on that siding.", code: "in_use")
  }

  if state.has_waybill_to(name) {
    fail error.conflict("A waybill names that siding.", code: "in_use")
  }

  state.sidings.remove(name)
}

data SidingView is Json {
  name: Text,
  stretch: Text,
  kind: SidingKind,
  length: Int,
  room: Int,
  cars: List<Text>,
}

fn view(state: State, name: Str) -> SidingView {
  siding = state.siding(name)
  SidingView {
    name,
    stretch: siding.stretch,
    kind: siding.kind,
    length: siding.length,
    room: siding.room(),
    cars: state.cars_on(name),
  }
}

data SidingList is Json { sidings: List<SidingView> }

fn list(_: SignedIn<Text>, request: Request) -> SidingList {
  database.read(request, state => {
    SidingList { sidings: state.sidings.all().keys().map(name => view(state, name)) }
  })
}

fn show(_: SignedIn<Text>, request: Request, siding: Str) -> SidingView {
  database.read(request, state => view(state, siding))
}

data SidingForm is Json { stretch: Name, kind: SidingKind = :industry, length: Length }

fn put(by: Superintendent, request: Request, siding: Name, form: SidingForm) -> Response {
  database.write(request, by.caller, (state, _) => {
    save(edit state, siding, form.stretch, form.kind, form.length)
    http.json_of(200, view(state, siding))
  })
}

fn delete(by: Superintendent, request: Request, siding: Str) -> Response {
  database.write(request, by.caller, (state, _) => {
    remove(edit state, siding)
    http.empty(204)
  })
}
