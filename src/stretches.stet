// The stretches of track that trains run on.
import error
import json { Json }
import server/http { Request, Response }
import server/verbs { Verbs }
import ./access { Superintendent }
import ./railroad { Ends, Name, Stretch }
import ./state { database, State }

pub fn add_routes(edit router: http.Router<Text>) { router.write("PUT /stretches/:stretch", put) }

const max_stretches = 1_000

// Adds a stretch, or changes its ends.
pub fn save(edit state: State, name: Name, ends: Ends) {
  if not state.stretches.has(name) and state.stretches.size() >= max_stretches {
    fail error.conflict("A layout can have {max_stretches} stretches.", code: "too_many")
  }

  state.stretches.put(name, Stretch { ends })
}

data StretchView is Json { name: Text, ends: List<Text> }
data StretchForm is Json { ends: Ends }

fn put(by: Superintendent, request: Request, stretch: Name, form: StretchForm) -> Response {
  database.write(request, by.caller, (state, _) => {
    save(edit state, stretch, form.ends)
    http.json_of(200, StretchView { name: stretch, ends: form.ends })
  })
}
