// Granting and releasing warrants, and moving trains under them.
import error
import json { Json }
import server/http { Request, Response, SignedIn }
import server/verbs { Verbs }
import ./access { Dispatcher }
import ./crew_report
import ./railroad { Move, Name, TrainMove }
import ./state { database, State }
import ./trains

pub fn add_routes(edit router: http.Router<Text>) {
  router.write("POST /trains/:train/warrants", post_warrants)
  router.write("DELETE /trains/:train/warrants/:stretch", delete_warrant)
  router.write("POST /trains/:train/moves", post_move)
}

// Grants all of the stretches, or none. A refusal says which one another train holds.
pub fn grant(edit state: State, train: Str, stretches: [Name]) {
  claim succeeds == can_grant(old state, train, stretches)
  claim if fails { identical(state, old state) }
  claim if succeeds {
    every stretch in stretches { state.warrants.row(stretch) == train }
  }

  claim every stretch: Text {
    state.warrants.row(stretch) == (old state).warrants.row(stretch)
      or any wanted in stretches { wanted == stretch }
  }

  claim every stretch: Text {
    held = (old state).warrants.row(stretch)
    if held is not none { state.warrants.row(stretch) == held }
  }

  _ = state.train(train)
  for index, stretch in stretches {
    _ = state.stretch(stretch)
    if state.warrants.get(stretch) is some(holder) and holder != train {
      refusal = error.conflict("Another train holds that stretch.", code: "stretch_held")
      fail error.with_field(refusal, "stretches[{index}]")
    }
  }

  for next in stretches {
    if not state.warrants.has(next) { state.warrants.insert(next, train) }
  }
}

spec fn can_grant(state: State, train: Str, stretches: [Name]) -> Bool {
  state.trains.row(train) is not none and every stretch in stretches {
    state.stretches.row(stretch) is not none
      and (state.warrants.row(stretch) is none or state.warrants.row(stretch) == train)
  }
}

pub fn release(edit state: State, train: Str, stretch: Str) {
  claim succeeds == can_release(old state, train, stretch)
  claim if fails { identical(state, old state) } else { state.warrants.row(stretch) is none }
  claim state.warrants.differs_only_at((old state).warrants, stretch)

  if state.train(train).at == stretch {
    fail error.conflict("The train is standing on that stretch.", code: "stretch_occupied")
  }

  check_held(state, train, stretch)
  state.warrants.remove(stretch)
}

spec fn can_release(state: State, name: Str, stretch: Str) -> Bool {
  state.trains.row(name) is some(train)
    and train.at != stretch
    and state.warrants.row(stretch) == name
}

// Moves a train on by one stretch, so that it needs a warrant for each one that it passes through.
// It keeps the warrant behind it, so a move that's reported too soon lets no other train in.
pub fn move_train(edit state: State, name: Str, to: Str) -> Move {
  claim succeeds == can_move(old state, name, to)
  claim if fails { identical(state, old state) } else { state.trains.row(name)?.at == to }
  claim state.trains.differs_only_at((old state).trains, name)
  claim identical(state.warrants, (old state).warrants) and identical(state.cars, (old state).cars)

  var train = state.train(name)
  if to == train.at {
    fail error.conflict("The train is already there.", code: "already_there")
  }

  if not state.stretch(train.at).adjoins(state.stretch(to)) {
    fail error.conflict("That stretch doesn't adjoin the train's.", code: "not_adjoining")
  }

  check_held(state, name, to)
  move = TrainMove { train: name, from: train.at, to }
  train.arrive(to)
  state.trains.put(name, train)
  :train(move)
}

spec fn can_move(state: State, name: Str, to: Str) -> Bool {
  state.trains.row(name) is some(train)
    and to != train.at
    and state.warrants.row(to) == name
    and state.stretches.row(train.at) is some(here)
    and state.stretches.row(to) is some(there)
    and any end in here.ends { there.ends.has(end) }
}

pub fn check_held(state: State, train: Str, stretch: Str) {
  if state.warrants.get(stretch) != train {
    fail error.conflict("The train has no warrant for that stretch.", code: "no_warrant")
  }
}

type StretchNames = List<Name> where 1 <= it.size <= 1_000, "must list 1 to 1,000 stretches"
data WarrantForm is Json { stretches: StretchNames }

fn post_warrants(by: Dispatcher, request: Request, train: Str, form: WarrantForm) -> Response {
  database.write(request, by.caller, (state, _) => {
    grant(edit state, train, form.stretches)
    http.json_of(200, trains.view(state, train))
  })
}

fn delete_warrant(caller: SignedIn<Text>, request: Request, train: Str, stretch: Str) -> Response {
  database.write(request, caller, (state, tx) => {
    access.check_crew(tx, state.train(train))
    release(edit state, train, stretch)
    http.empty(204)
  })
}

data MoveForm is Json { to: Name }

fn post_move(caller: SignedIn<Text>, request: Request, train: Str, form: MoveForm) -> Response {
  crew_report.handle(caller, request, train, it => move_train(edit it, train, form.to))
}
