// A waybill dispatcher for a model railroad club. railroad.stet has the plain values, state.stet
// has the stored data and its rules, and access.stet has the roles. planner.stet decides where
// cars go, and crew_report.stet takes every report from a crew. Each other module is one feature.
//
// What must never happen, and what stops it:
// - A car is lost, or is in two places. A Car has one Place, and `State.rules` proves that it
//   exists, and that no report or order removes a car.
// - A siding overfills. `State.rules` keeps its total right, and Siding's `where` limits the total.
// - A waybill moves on without a delivery. `switching.spot` claims when it does, and `State.rules`
//   proves that no report moves one otherwise, whoever sends it.
// - Two trains share a stretch. The warrants table has one holder for each, and `State.rules`
//   keeps each train on a stretch that it holds.
// - A train moves without a warrant. `State.rules` refuses that, whichever route tries.
// - A train skips a stretch, or switches a car that's out of reach. `State.rules` proves that only
//   a recorded correction does.
// - Something names a siding, a stretch or a train that's gone. `State.rules` proves that nothing
//   does.
// - A switch list asks for a pickup or a spot that would be refused. `workable.work_list` proves
//   that none does, whether the list is kept or fresh.
// - Lists shuttle a car between yards. `switch_list.for_train` claims that a car is pulled from a
//   yard only to be delivered or brought nearer, and distances.tests checks how near that is.
// - A list misses a delivery that there's room for. `Draft.rearrange` searches for one, and
//   plan_rules.tests tries every way to place the other cars.
// - A crew that follows its list loses a place for a car. Each report goes through
//   `crew_report.make`, and kept_list.tests checks that the crew then gets just the rest.
// - A refreshed list sends a train back for a car that it has left. `Train.set_route` keeps the run
//   unless there's somewhere new to go, and runs.tests refreshes lists at every stop.
// - An undo leaves part of its report behind, or is refused halfway. `undo.report_and_undo` proves
//   that it reverses any report, and `undo.take_back` claims that a refusal changes nothing.
// - Someone acts beyond their role. Each handler names its caller, and `State.rules` checks again.

import cores
import settings
import system
import server/auth
import server/config
import server/http
import server/members
import server/saved_state
import ./access
import ./accounts
import ./cars
import ./corrections
import ./history
import ./sidings
import ./state { database }
import ./stretches
import ./switch_list
import ./switching
import ./trains
import ./transfers
import ./undo
import ./warrants

fn add_routes(edit router: http.Router<Text>) {
  accounts.add_routes(edit router)
  stretches.add_routes(edit router)
  sidings.add_routes(edit router)
  cars.add_routes(edit router)
  trains.add_routes(edit router)
  warrants.add_routes(edit router)
  switch_list.add_routes(edit router)
  transfers.add_routes(edit router)
  switching.add_routes(edit router)
  corrections.add_routes(edit router)
  undo.add_routes(edit router)
  history.add_routes(edit router)
  router.health("/healthz", () => true)
}

fn sign_in(request: http.SignInRequest) -> auth.SignIn<Text> {
  members.identify_caller(request, database.members())
}

fn main() {
  system.private_file_modes()  // so that this machine's other users can't read what it saves
  host = settings.host("HOST") else "127.0.0.1"
  port = settings.port("PORT") else 8080
  http_config = http.Config { max_body: 65_536 }

  // Check the settings first, since opening the data may upgrade it, and that can't be undone.
  http_config.validate(host)
  with saved_state.Store = database.open() {
    members.add_admin_from_env(
      "SUPERINTENDENT_NAME",
      "SUPERINTENDENT_PASSWORD",
      database,
      role: access.superintendent_rank,
    )

    cores.each(config.core_count(port), _ => {
      http.serve(
        host,
        port,
        http_config,
        sign_in,
        http.coded_errors,
        add_routes,
        store: database.upkeep(),
      )
    })
  }
}
