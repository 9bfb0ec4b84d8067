// The stretches of track that trains run on.
import error
import json { Json }
import server/http { Request, Response, SignedIn }
import server/verbs { Verbs }
import ./access { Superintendent }
import ./railroad { Ends, Name, Stretch }
import ./state { database, State }

pub fn add_routes(edit router: http.Router<Text>) {
  router.read("GET /stretches", list)
  router.write("PUT /stretches/:stretch", put)
  router.write("DELETE /stretches/:stretch", delete)
}

const max_stretches = 1_000

// Adds a stretch, or replaces one. Even a new one may be served from itself.
pub fn save(edit state: State, name: Name, ends: Ends, served_from: Text? = none) {
  if served_from is some(other) and other != name { _ = state.stretch(other) }
  if not state.stretches.has(name) and state.stretches.size() >= max_stretches {
    fail error.conflict("A layout can have {max_stretches} stretches.", code: "too_many")
  }

  state.stretches.put(name, Stretch { ends, served_from })
}

pub fn remove(edit state: State, name: Str) {
  _ = state.stretch(name)
  if state.sidings.count_by(it => it.stretch, name) > 0 {
    fail error.conflict("A siding is worked from that stretch.", code: "in_use")
  }

  if state.warrants.has(name) or state.has_route_to(name) {
    fail error.conflict("A train holds that stretch, or is to stop there.", code: "in_use")
  }

  if state.serves_another(name) {
    fail error.conflict("Another stretch is served from that one.", code: "in_use")
  }

  state.stretches.remove(name)
}

data StretchView is Json {
  name: Text,
  ends: List<Text>,
  served_from: Text?,
  sidings: List<Text>,
  held_by: Text?,
}

fn view(state: State, name: Str) -> StretchView {
  stretch = state.stretch(name)
  StretchView {
    name,
    ends: stretch.ends,
    served_from: stretch.served_from,
    sidings: state.sidings_at(name),
    held_by: state.warrants.get(name),
  }
}

data StretchList is Json { stretches: List<StretchView> }

fn list(_: SignedIn<Text>, request: Request) -> StretchList {
  database.read(request, state => {
    StretchList { stretches: state.stretches.all().keys().map(name => view(state, name)) }
  })
}

data StretchForm is Json { ends: Ends, served_from: Name? = none }

fn put(by: Superintendent, request: Request, stretch: Name, form: StretchForm) -> Response {
  database.write(request, by.caller, (state, _) => {
    save(edit state, stretch, form.ends, form.served_from)
    http.json_of(200, view(state, stretch))
  })
}

fn delete(by: Superintendent, request: Request, stretch: Str) -> Response {
  database.write(request, by.caller, (state, _) => {
    remove(edit state, stretch)
    http.empty(204)
  })
}
