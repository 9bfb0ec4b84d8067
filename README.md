# waybill

An HTTP service for a model railroad club. It routes cars by four-step waybills, keeps sidings from overfilling, and gives each train sole use of its track.

## Running it

    stet build
    SUPERINTENDENT_NAME=sue SUPERINTENDENT_PASSWORD='a long password' tmp/main

Those two settings add the first superintendent, who adds everyone else. It listens on `HOST` and `PORT` (127.0.0.1 and 8080), and keeps its data in the folder `DATA` (data/). If members reach it by a domain name, put that in `HOSTS`.

In another shell, this lays some track, and takes a boxcar from the yard to a mill:

    URL=http://127.0.0.1:8080
    TOKEN=$(curl -s $URL/login --json '{"name":"sue","password":"a long password"}' | sed 's/.*"token":"\([^"]*\)".*/\1/')
    api() { curl -s -X "$1" "$URL$2" -H "Authorization: Bearer $TOKEN" ${3:+--json "$3"}; echo; }

    api POST /members '{"name":"cal","password":"another long one","role":"crew"}'
    api PUT /stretches/ashby '{"ends":["A","B"]}'
    api PUT /stretches/barrow '{"ends":["B","C"]}'
    api PUT /sidings/yard '{"stretch":"ashby","length":400,"kind":"yard"}'
    api PUT /sidings/mill '{"stretch":"barrow","length":100}'
    api POST /cars '{"name":"ATSF-1234","length":40,"place":{"siding":"yard"},"waybill":["mill","yard","mill","yard"]}'

    api POST /trains '{"name":"local","at":"ashby","route":["barrow"],"crew":["cal"]}'
    api POST /trains/local/warrants '{"stretches":["barrow"]}'

    api GET /trains/local/switch-list
    api POST /trains/local/pickups '{"car":"ATSF-1234"}'
    api POST /trains/local/moves '{"to":"barrow"}'
    api DELETE /trains/local/warrants/ashby
    api POST /trains/local/spots '{"car":"ATSF-1234","siding":"mill"}'

## How it works
- **Track.** A *stretch* is what a warrant covers. Two stretches adjoin if they share the name of an end. Each *siding* is worked from one stretch, and is an `industry` or part of a `yard`. Lengths are whole numbers, in any one unit.
- **Warrants.** A train always holds the stretch that it stands on, from when it's made up. It moves to an adjoining stretch that it holds, and keeps the one behind until that's released.
- **Switch lists.** A train's `route` is the stretches that it's to stop at. Its list gives the pickups and then the spots, for where it stands and for each stop ahead.
- **Overflow cars** stay in their train, on the same step. The list sends them to the last yard on the route that has room, where they wait until a train can deliver them. With no such yard, it names them under `stay_aboard`.
- **Mistaken reports** are corrected by a dispatcher, who says where the car or train really is, and why. The history keeps both the mistake and the correction, with the place and step before each.

## Routes
Each role may do all that those above it in this table may. A `?` marks a field that can be left out.

| Who | Request | Body |
|-|-|-|
| Anyone | `POST /login`, which returns a bearer `token` | `name`, `password` |
| | `GET /healthz` | |
| Any member | `GET /stretches`, `/sidings`, `/cars`, `/trains`, `/members` | |
| | `GET /sidings/:siding`, `/cars/:car`, `/trains/:train` | |
| | `GET /trains/:train/switch-list` | |
| | `GET /history`, newest first. Narrow it by `?car=` or `?train=`, and page it by `?limit=` and `?from=`, which takes the last page's `next` | |
| | `PUT /me/password`, which returns a new `token` | `old_password`, `password` |
| | `POST /logout` | |
| The train's crew | `POST /trains/:train/moves` | `to` |
| | `POST /trains/:train/pickups` | `car` |
| | `POST /trains/:train/spots` | `car`, `siding` |
| | `DELETE /trains/:train/warrants/:stretch` | |
| A dispatcher | `POST /trains` | `name`, `at`, `route?`, `crew?`, `cars?` |
| | `PATCH`, `DELETE /trains/:train` | `route?`, `crew?` |
| | `POST /trains/:train/warrants` | `stretches` |
| | `POST /trains/:train/corrections` | `at`, `reason` |
| | `POST /cars/:car/corrections` | `place`, `step`, `reason` |
| A superintendent | `PUT`, `DELETE /stretches/:stretch` | `ends` |
| | `PUT`, `DELETE /sidings/:siding` | `stretch`, `length`, `kind?` |
| | `POST /cars` | `name`, `length`, `place`, `waybill`, `step?` |
| | `PATCH`, `DELETE /cars/:car` | `length?`, `waybill?`, `step?` |
| | `POST /members` | `name`, `password`, `role` |
| | `PUT /members/:member/role` | `role` |
| | `PUT /members/:member/password` | `password` |
| | `DELETE /members/:member` | |

A `place` is `{"siding":"mill"}` or `{"train":"local"}`, a `step` is 1 to 4, and a `role` is `crew`, `dispatcher` or `superintendent`.

A refused request changes nothing, and gets a code and a sentence, as in `{"error":"siding_full","message":"The car needs 40, and the siding has room for 39."}`. To retry a report safely, send it with an `Idempotency-Key` header.

## What's proved
These hold after any requests to a server that started empty, given that the store works as its authors say. The store also checks each change for them as it's made.
- Every car is on one siding or in one train, and that siding or train exists.
- The cars on a siding are never longer, together, than the siding.
- While one train holds a stretch, no other is given it. Every train holds the stretch that it stands on, so no two stand on the same one.
- A train only ever moves to a stretch that it already held, even by a correction.

These are proved of the functions behind the two reports. That the routes pass them the right names is only tested.
- A spot succeeds exactly when the car is in the train, the siding is on the train's stretch, and the car fits.
- It moves the waybill on one step if the siding is the car's destination, and otherwise leaves it alone. A refused spot changes no car.
- A pickup leaves the waybill alone, and neither report changes another car.

**Checked at every change, and tested:** that nobody acts beyond their role or for another crew's train, that a crew moves a waybill only by delivering its car, and that the history is never rewritten.

**Only tested:** the switch lists, that a train can't skip over a stretch, that pickups are within reach, corrections' effects, sign-in, and what each reply shows. The tests compare generated sessions with a plain model, race crews and dispatchers against each other, crash the server as it saves, and run the largest layout through the built program.
