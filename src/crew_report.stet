// What happens around every pickup, spot and move that a crew reports. `apply` is the report's own
// change to the railroad, such as `switching.pick_up`.
import error
import server/http { Request, Response, SignedIn }
import ./access
import ./cars
import ./history
import ./kept_list
import ./planner { Plan }
import ./railroad { Move }
import ./state { database, State }
import ./switch_list
import ./trains
import ./undo

// All of a route's work. It replies with the car or the train that the report moved.
pub fn handle(
  caller: SignedIn<Text>,
  request: Request,
  train: Str,
  apply: fn(edit State) -> Move fails error.Error,
) -> Response {
  plan = switch_list.plan_ahead(request, train)
  database.write(request, caller, (state, tx) => {
    access.check_crew(tx, state.train(train))
    move = make(edit state, train, plan, apply)
    history.record(edit state, edit tx, move)
    match move {
      :car(it) => http.json_of(200, cars.view(state, it.car))
      :train(it) => http.json_of(200, trains.view(state, it.train))
    }
  })
}

// If the report is accepted, this saves what it takes to undo it, and keeps the list that stood
// just before it. The `plan` only saves time.
pub fn make(
  edit state: State,
  train: Str,
  plan: Plan?,
  apply: fn(edit State) -> Move fails error.Error,
) -> Move {
  list = switch_list.for_train(state, train, plan)
  before = copy state
  move = apply(edit state)
  undo.remember(edit state, before, train, move)
  kept_list.keep(edit state, train, list, move)
  move
}
