# waybill

This is an HTTP service for a model railroad club that runs its layout like a real freight line. It tells each train's crew which cars to pick up and where to leave them. It keeps the sidings from overfilling, and it gives each train sole use of its track.

The service uses the railroad's own words:
- A **stretch** is a piece of the track that trains run on. Two stretches adjoin if they share the name of an end.
- A **siding** is a side track of limited length, which a train works from one stretch. It's either an `industry`, where cars are loaded, or part of a `yard`, where they can wait. Lengths are whole numbers, in any one unit.
- A **waybill** lists the four sidings that a car is to visit in turn. Each of those is a **step**, and the siding for the current step is the car's destination. After the fourth step, the waybill starts again.
- A **pickup** takes a car from a siding into a train, and a **spot** leaves it on a siding. A spot on the car's destination is a **delivery**, and moves its waybill on one step.
- A **warrant** is one train's permission to be on a stretch. A train always holds the warrant for the stretch that it stands on. It can only move to an adjoining stretch that it holds, and it keeps the one behind until that's released.
- A **route** is the stretches that a train is to stop at. The train's **switch list** gives the pickups and then the spots, for where it stands and for each stop ahead.

Members have one of three roles. The superintendent keeps the layout, the cars and the accounts. The dispatcher makes up trains and grants warrants. A crew works its train's list, and reports each pickup, spot and move.

## Running it
Build the server, and start it:

    stet build
    SUPERINTENDENT_NAME=sue SUPERINTENDENT_PASSWORD='a long password' tmp/main

Those two settings add the first superintendent, who adds everyone else. The server listens on `HOST` and `PORT` (127.0.0.1 and 8080), and keeps its data in the folder `DATA` (data/). If members reach it by a domain name, put that in `HOSTS`.

## An evening's work
This example takes a boxcar from the yard to a mill, on a server that has no data yet. Run it in another bash shell. Sue sends every request, since a superintendent may also dispatch and report. A line that starts with `#` shows the reply to the request above it.

First, she signs in:

    URL=http://127.0.0.1:8080
    TOKEN=$(curl -s $URL/login --json '{"name":"sue","password":"a long password"}' | sed 's/.*"token":"\([^"]*\)".*/\1/')
    api() { curl -s -X "$1" "$URL$2" -H "Authorization: Bearer $TOKEN" ${3:+--json "$3"}; echo; }

The superintendent adds a member, the layout and a car. That only has to be done once.

    api POST /members '{"name":"cal","password":"another long one","role":"crew"}'
    api PUT /stretches/ashby '{"ends":["A","B"]}'
    api PUT /stretches/barrow '{"ends":["B","C"]}'
    api PUT /sidings/yard '{"stretch":"ashby","length":400,"kind":"yard"}'
    api PUT /sidings/mill '{"stretch":"barrow","length":100}'
    api POST /cars '{"name":"ATSF-1234","length":40,"place":{"siding":"yard"},"waybill":["mill","yard","mill","yard"]}'

The dispatcher makes up a train at ashby, and grants it the warrant for barrow:

    api POST /trains '{"name":"local","at":"ashby","route":["barrow"],"crew":["cal"]}'
    api POST /trains/local/warrants '{"stretches":["barrow"]}'

The crew reads its list, and reports each job as it's done:

    api GET /trains/local/switch-list
    # {"stops":[{"stretch":"ashby","pickups":[{"car":"ATSF-1234","siding":"yard","destination":"mill"}],"spots":[]},{"stretch":"barrow","pickups":[],"spots":[{"car":"ATSF-1234","siding":"mill","destination":"mill"}]}],"stay_aboard":[]}
    api POST /trains/local/pickups '{"car":"ATSF-1234"}'
    api POST /trains/local/moves '{"to":"barrow"}'
    api DELETE /trains/local/warrants/ashby
    api POST /trains/local/spots '{"car":"ATSF-1234","siding":"mill"}'
    # {"name":"ATSF-1234","length":40,"place":{"siding":"mill"},"waybill":["mill","yard","mill","yard"],"step":2,"destination":"yard"}

The car has been delivered, so it's now on step 2, and a later train will take it back to the yard. The dispatcher ends the empty train, which frees its warrants:

    api DELETE /trains/local

## Routes
Each role may do all that those above it in this table may. A `?` marks a field that can be left out.

| Who | Request | Body |
|-|-|-|
| Anyone | `POST /login`, which returns a bearer `token` | `name`, `password` |
| | `GET /healthz` | |
| Any member | `GET /stretches`, `/sidings`, `/cars`, `/trains`, `/members` | |
| | `GET /sidings/:siding`, `/cars/:car`, `/trains/:train` | |
| | `GET /trains/:train/switch-list` | |
| | `GET /transfers`, the cars that wait in the wrong yard | |
| | `GET /history`, newest first. Narrow it by `?car=` or `?train=`, and page it by `?limit=` and `?from=`, which takes the last page's `next` | |
| | `PUT /me/password`, which returns a new `token` | `old_password`, `password` |
| | `POST /logout` | |
| The train's crew | `POST /trains/:train/moves` | `to` |
| | `POST /trains/:train/pickups` | `car` |
| | `POST /trains/:train/spots` | `car`, `siding` |
| | `DELETE /trains/:train/warrants/:stretch` | |
| A dispatcher | `POST /trains` | `name`, `at`, `route?`, `crew?`, `cars?` |
| | `PATCH`, `DELETE /trains/:train` | `route?`, `crew?` |
| | `POST /trains/:train/warrants` | `stretches` |
| | `POST /trains/:train/undo` | `reason` |
| | `POST /trains/:train/corrections` | `at`, `reason` |
| | `POST /cars/:car/corrections` | `place`, `step`, `reason` |
| A superintendent | `PUT`, `DELETE /stretches/:stretch` | `ends`, `served_from?` |
| | `PUT`, `DELETE /sidings/:siding` | `stretch`, `length`, `kind?` |
| | `POST /cars` | `name`, `length`, `place`, `waybill`, `step?` |
| | `PATCH`, `DELETE /cars/:car` | `length?`, `waybill?`, `step?` |
| | `POST /members` | `name`, `password`, `role` |
| | `PUT /members/:member/role` | `role` |
| | `PUT /members/:member/password` | `password` |
| | `DELETE /members/:member` | |

A `place` is `{"siding":"mill"}` or `{"train":"local"}`, a `step` is 1 to 4, and a `role` is `crew`, `dispatcher` or `superintendent`.

A refused request changes nothing, and gets a code and a sentence, as in `{"error":"siding_full","message":"The car needs 40, and the siding has room for 39."}`. To retry a report safely, send it with an `Idempotency-Key` header.

## What a club should know
- **A car can be passed over evening after evening.** Room doesn't go by how long a car has waited, so a car for a busy industry may keep losing it to others.
- **A crowded club layout can reach the limits of the searches that plan a list.** The list still fits, but it may give out room in the wrong order or miss a delivery, and it doesn't say so.
- **A `PUT` replaces the whole siding or stretch.** Leaving out `kind` makes an industry, even of a yard, and leaving out `served_from` clears it.
- **An undo takes the train's newest report.** The crew may have sent another since its mistake, so read `GET /history?train=local` first.
- **Stop the server before you copy its data.** After a kill, a data file that's cut short opens without its later reports, and only the log warns of it. After a clean stop, such a file is refused.
- **`GET /healthz` doesn't show whether data can be saved.** It only says that the server is running, and gets 200 even while nothing can be saved.

## How a switch list is made
Until its crew starts work, a train's list is planned afresh each time that it's read. A fresh list takes each car to its destination, if the train gets there once it has the car, and there's room. When there isn't room for all, it goes first to the cars in the train, then to the other deliveries, then to the cars that are pulled from industries to wait in a yard, and last to transfers between yards. NOTES.md has the details of that order.

A car in the train or on an industry that can't be delivered is sent to wait in a yard, on the same step. It goes to the nearest yard ahead that has room, and of those to the last on the route. If there's no such yard, it stays where it is, and the list names a car that's in the train under `stay_aboard`.

Two cars that would stay are traded if each could go to the other's siding, as a delivery, a wait or a transfer, and both would then fit. The route has to reach each siding once it has the car for it, so the train has to come back, unless both sidings are on one stretch.

### Several yards
A stretch may be `served_from` the one whose yard sends out the trains that work it, and that's what makes one yard nearer than another. A yard's distance for a car is the fewest moves from the yard to the `served_from` of the stretch that the car is bound for, whatever the warrants. It's 0 if the yard is on the stretch that the car is bound for, or if that has no `served_from`. Yards from which no track leads there are the farthest, and equally far.

If a fresh list doesn't deliver a car that stands in a yard, it transfers the car to the nearest yard ahead that has room, so long as that's strictly nearer. The waybill stays on its step. `GET /transfers` has the cars in yards whose distance isn't 0, with an entry for each yard's stretch and `served_from`.

This goes on from the example above. It adds a second yard, which serves the town of dale, and a car for dale that's waiting in the first yard:

    api PUT /stretches/cove '{"ends":["C","D"]}'
    api PUT /stretches/dale '{"ends":["D","E"],"served_from":"cove"}'
    api PUT /sidings/east '{"stretch":"cove","length":400,"kind":"yard"}'
    api PUT /sidings/farm '{"stretch":"dale","length":100}'
    api POST /cars '{"name":"UP-77","length":50,"place":{"siding":"yard"},"waybill":["farm","mill","farm","mill"]}'
    api GET /transfers
    # {"transfers":[{"from":"ashby","to":"cove","cars":["UP-77"],"length":50}]}

A train from ashby to cove is then asked to leave the car on east, though its destination is still farm:

    api POST /trains '{"name":"local","at":"ashby","route":["cove"]}'
    api POST /trains/local/warrants '{"stretches":["barrow","cove"]}'
    api GET /trains/local/switch-list
    # {"stops":[{"stretch":"ashby","pickups":[{"car":"UP-77","siding":"yard","destination":"farm"}],"spots":[]},{"stretch":"cove","pickups":[],"spots":[{"car":"UP-77","siding":"east","destination":"farm"}]}],"stay_aboard":[]}

### Kept lists
A list that a crew has started is kept. Each pickup, spot or move keeps the list that stood just before it. From then on the train's list is that one, less the jobs that are done and the stops that are passed. It gains no jobs, and reserves nothing against other trains. Setting the route, even to the same stops, drops it, and that's how a dispatcher gets a crew a fresh one. The list is also planned afresh while any of these is true:
- The kept list has no job left.
- Its remaining jobs can't all be done, in order, at the stops that are left.
- A car that it has still to handle has a different destination now.
- The train has a car that it has no spot for, and doesn't name under `stay_aboard`.
- It has still to pull a car from a yard, and would neither deliver that car nor leave it in a nearer yard.

### Runs
A run is a train's trip along its route, and a list doesn't send a train back for a car that it left on the same run. Once the route is done, a route that goes somewhere else starts a new run. One that's empty, or names only the stretch where the train stands, refreshes the list and continues the run. To start a new run in place, the dispatcher ends the train and makes it up again.

## Putting a mistake right
An **undo** takes back a train's last accepted pickup, spot or move. Here the crew reports its move too soon, and the dispatcher undoes it:

    api POST /trains/local/moves '{"to":"barrow"}'
    api POST /trains/local/undo '{"reason":"The local is still at ashby"}'
    # {"name":"local","at":"ashby","route":["cove"],"crew":[],"warrants":["ashby","barrow","cove"],"cars":[]}

The car goes back to its place and step, or the train to its stretch and route. The train's list, and whether its next route starts a new run, are as if the report hadn't been sent. An undo gets 409 `nothing_to_undo` in these cases:
- The train has sent no report since it was made up, or since its route was last set. The cars that it's made up with don't count.
- Its last report has already been undone. An undo never reaches further back.
- The car or the train that the report moved is no longer where it left it, or the car is on another step.

For any other mistake, the dispatcher sends a **correction**, which says where the car or the train really is, and why. Putting a train back that way doesn't restore its route, so the dispatcher sets that again. NOTES.md says how a correction bears on a run.

An undo or a correction needs room for the car, or a warrant for the train. The history keeps both the mistake and its correction, with the place and step before each, and it shows an undo as a correction.

## The searches' limits
Sharing out room can take very long, so each of three searches stops at a limit.

**Finding which cars should give way** is counted in tries. After 100,000 tries for a list, which as few as 23 cars can reach, it only looks for a quick way to make room. It stops at 500,000. The list still fits, but its later cars may be out of order.

**Finding trades** stops after 100 million looks at a car or a siding. It only finds pairs.

**Rearranging** is for each delivery that's still left out. It moves the waiting cars to other yards, and pulls the cars in the delivery's way to any yards that will do. It doesn't follow chains of deliveries. It counts its own looks at a car or a siding, and it stops short in these ways:
- Each delivery gets 2,000 looks. One that needs more is tried again, but only until the list has taken a million. The looks multiply with each car that has to move and each yard that it could take, so even a list of ten cars can reach that. With ten yards that other standing cars want, it finds places for four cars in a delivery's way, but may not for five.
- No delivery is tried after three million. Fitting the rest of the list around those that are found takes looks too, and more on a longer list. So 300 crowded cars can reach that, and on the largest layouts this search adds at most about 50 deliveries.
- While there are looks left, the first search's tries start again after each round of deliveries, and count as looks.

## What's proved, and what's only tested
All of the proofs take it that the store works as its authors say. None rules out a panic, or a request that runs out of time.

**For every route.** These hold after any requests to a server that started empty. The store also checks each change for them as it's made. Here, an undo counts as a correction.
- Every car is on one siding or in one train, and that siding or train exists.
- A request that changes a train, a warrant or the history adds no car, removes none, and changes no car's length or four destinations.
- The cars on a siding are never longer, together, than the siding.
- While one train holds a stretch, no other is given it. Every train holds the stretch that it stands on, so no two stand on the same one.
- A train only ever moves to a stretch that it already held, even by a correction.
- A train moves only to an adjoining stretch, and a car only between a train and a siding on that train's stretch, unless the history records the move as a correction.
- Whoever sends a report, it moves a waybill on one step if it delivers the car, and otherwise leaves the step alone. A step is set in just two other ways: by a correction that the history records, or by an edit that moves no car and changes no train, warrant or history.
- A waybill names sidings that exist. A siding, a route, a warrant and a `served_from` name stretches that exist, and a warrant belongs to a train that exists.

**For the function behind each request.** That the routes pass them the right names is only tested. Each of these changes nothing if it's refused.
- A pickup succeeds exactly when the car is on a siding on the train's stretch. It puts the car in the train, and leaves its waybill alone.
- A spot succeeds exactly when the car is in the train, the siding is on the train's stretch, and the car fits. It moves the waybill on one step if the siding is the car's destination, and otherwise leaves it alone. Neither report changes another car.
- A move succeeds exactly when it's to another stretch, which adjoins the train's and which the train holds. It puts the train there, and changes no other train, no car and no warrant.
- A grant succeeds exactly when the train and all of the stretches exist, and no other train holds any of them. The train then holds them all, and no other warrant changes.
- A release succeeds exactly when the train holds the stretch and isn't standing on it. It frees that warrant and no other.
- A car's correction succeeds exactly when the car and the place exist and the car fits there. It puts the car on the place and step that it gives, and changes no other car. A car that's corrected onto its destination and its next step counts as left there by its train's run, or by the run that left it on its siding. That a list then leaves the car alone is only tested.
- A train's correction succeeds exactly when the train holds the stretch. It puts the train there, and changes no other train.
- An undo straight after an accepted report succeeds, and leaves every car, train, siding, stretch, warrant and kept list as it was before the report. That the train then gets the same list from those is only tested.
- A later undo succeeds exactly when the train's last report is still saved, its car or train is as it left it, and that can go back. A car can if its old place exists and has room. A train can if it holds its old stretch, and its old stops exist. A second undo straight afterwards is refused. How long a report stays saved, and what a later undo puts back, are only tested.

**For switch lists.** On any layout, every train gets a list, and none of its pickups or spots is refused if the crew does them in order and nothing else changes meanwhile. A fresh list is proved to be planned that way. A kept list is checked each time that it's used, and the check is proved to pass only such a list. The proof puts the train at each stop, so it says nothing of the warrants or the track for getting there. An empty list would meet it too, so what a list ought to hold is tested, as below.

No list pulls a car from a yard, unless it also spots that car on its destination or in a yard whose distance is strictly less. That's proved of a fresh list, and of the check on a kept one. Working out the distances from the track is only tested.

**Checked at every change, and tested.** Nobody changes the railroad beyond their role or for another crew's train. That includes who may set a route, who may correct or undo, and who may set a step by hand. The history is never rewritten.

**Only tested.** Besides what's named above, these have tests but no proof:
- Tests check which cars a list names, the order in which it gives out room, its choice of yard, the transfers and trades that it finds, and its `stay_aboard`. They check that it misses no delivery that other yards would make room for.
- They check when a list is kept and when it's planned afresh, and that a crew that works it gets just the rest.
- They check how stops come off a route, when a new route starts a new run, and that a refresh doesn't send the train back for a car that it has left.
- They check that each pickup, spot and move is put in the history, and saved for an undo.
- They check when a train, a car or a piece of track may be added or removed, and that every new name can be sent in a path.
- They check sign-in, who may manage members, and what each reply shows, including `GET /transfers`.

The tests compare generated sessions with a plain model, distances with a slow version, and kept lists with a printed one that's crossed off by hand. They check three trains' lists on generated layouts, by trying every choice of later cars to leave standing, and of yards for the cars that wait or are in the way. They take the planner's word for which lists have the circle of rules that NOTES.md describes. They also race crews and dispatchers against each other, crash the server as it saves, and time the largest layouts in the built program.

To run the proofs and the tests, use `stet prove` and `stet test --scripts`. AGENTS.md says where things are in the code.
