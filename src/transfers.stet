// The cars that wait in the wrong yard, so that the club knows which transfer trains to run.
import json { Json }
import server/http { Request, SignedIn }
import server/verbs { Verbs }
import ./state { database, State }

pub fn add_routes(edit router: http.Router<Text>) { router.read("GET /transfers", list) }

// The `cars` stand in yards on the stretch `from`, and their destinations are served from `to`.
pub data Transfer is Json { from: Text, to: Text, cars: List<Text> = [], length: Int = 0 }

pub fn waiting(state: State) -> List<Transfer> {
  var transfers = Map<(Text, Text), Transfer>()
  for (name, car) in state.cars.all().to_list() {
    :siding(place) = car.place else continue
    siding = state.siding(place)
    (from, town) = (siding.stretch, state.siding(car.destination()).stretch)
    to = state.stretch(town).served_from else continue
    if siding.kind is not :yard or from == town or from == to { continue }

    edit transfer = transfers.get_or_insert((from, to), Transfer { from, to })
    transfer.cars.push(name)
    transfer.length += car.length
  }

  transfers.values().sorted_by(transfer => (transfer.from[..], transfer.to[..]))
}

data TransferList is Json { transfers: List<Transfer> }

fn list(_: SignedIn<Text>, request: Request) -> TransferList {
  database.read(request, state => TransferList { transfers: waiting(state) })
}
