// The record of every move: who reported it, and how things stood before. It's how a mistake is
// traced.
import error
import json { Json }
import server/http { Request, SignedIn }
import server/saved_state { Tx }
import server/verbs { Verbs }
import ./railroad { Car, CarMove, Move, Reason, Report }
import ./state { database, State }

pub fn add_routes(edit router: http.Router<Text>) { router.read("GET /history", list) }

pub fn record(edit state: State, edit tx: Tx, take move: Move, correction: Reason? = none) {
  member = tx.members.get(tx.user_id) else panic("the store refuses a removed member's changes")
  state.history.insert(tx.new_id(), Report { time: tx.now, by: member.name, move, correction })
}

pub fn car_move(name: Str, was: Car, now: Car) -> Move {
  :car(CarMove {
    car: name,
    from: was.place,
    to: now.place,
    from_step: was.step,
    to_step: now.step,
  })
}

data ReportView is Json { time: Moment, by: Text, move: Move, correction: Text? }
data HistoryPage is Json { reports: List<ReportView>, next: Text? }

type PageSize = Int where 1 <= it <= 200

data Wanted is http.Query {
  car: Text? = none,
  train: Text? = none,
  from: Text = "",
  limit: PageSize = 50,
}

// Newest first.
fn list(_: SignedIn<Text>, request: Request, wanted: Wanted) -> HistoryPage {
  database.read(request, state => {
    Wanted { car, train, from, limit } = wanted
    page = match (car, train) {
      (none, none) => state.history.all().reversed().page(from, limit, (_, report) => view(report))
      (some(name), none) => state.history
        .all_with_key(it => it.car, name)
        .reversed()
        .page(from, limit, (_, report) => view(report))
      (none, some(name)) => state.history
        .all_with_key(it => it.train, name)
        .reversed()
        .page(from, limit, (_, report) => view(report))
      else => fail error.bad_request("Ask for a car or a train, and not both.")
    }

    HistoryPage { reports: page.items, next: page.next }
  })
}

fn view(report: Report) -> ReportView {
  ReportView { time: report.time, by: report.by, move: report.move, correction: report.correction }
}
