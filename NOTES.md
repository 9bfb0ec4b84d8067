# Notes

## Rules that must always hold
1. Every car is in exactly one place: on one siding or in one train. No car gets lost, and no report or order adds or removes one, or changes its length or its four destinations.
2. The cars on a siding are never longer, together, than the siding.
3. A waybill moves on one step when its car is delivered. A refused spot, or any other report, leaves it where it was, whoever sends it.
4. No two trains hold a warrant for the same stretch, or stand on the same stretch.
5. No train moves without a warrant.
6. Only the superintendent changes the layout, only a dispatcher makes up trains, sets their routes, grants warrants and undoes reports, and a crew reports only for its own train.
7. No switch list, kept or fresh, asks for a pickup or a spot that would be refused, as things stand.
8. Except by a correction, a train moves only to an adjoining stretch, and picks up and spots cars only on the stretch where it stands.
9. A waybill names sidings that exist. A siding, a route, a warrant and a `served_from` name stretches that exist, and a warrant belongs to a train that exists.
10. If a crew works its list in order, and nothing else changes, then each time they ask they get just the rest of that list, until it's done.
11. No switch list, kept or fresh, asks for a car to be pulled from a yard, except to deliver it or to leave it in a strictly nearer yard. So lists never shuttle a car between yards.
12. If nothing else has changed since a report, undoing it leaves the cars, the train and its list just as they were before it.
13. An undo that's refused changes nothing.
14. Refreshing a list without giving the train somewhere new to go never sends it back for a car that it has left.
15. Short of the searches' limits, no fresh list misses a delivery that would fit if waiting cars took other yards, or if the cars in its way were pulled to yards as the order of room allows. Chains of deliveries needn't be followed, and only pairs are traded.

## Other rules
These are the rules that neither SPEC.md nor README.md gives.

### Planning a list
- **The order of room.** Within each of README.md's four turns, cars go in the order that the train reaches them. Ties go by the siding's name, and then the car's. No car misses its delivery, or a place in a yard, for room that later cars could have done without. A later car keeps its room only if its own move is what makes room for that car or an earlier one.
- **Cars in a delivery's way** are pulled to yards out of turn, from an industry or a yard, whether they would wait there or be delivered there.
  - For a car in the train, they go ahead of any other standing car. For a standing car, they go ahead of every transfer, of the other cars that would wait from their siding, and of the cars that the train reaches after both their siding and the car to be delivered.
  - They take whichever yards let it be delivered, including the place where it would have waited. They don't take the only yard of a car in the train, or of a car that's already making room for one. So if two are in the way of two different cars in the train, and there's a yard for only one, the one that already has the yard keeps it, even if it's making room for the later car.
  - A car that's bound for the siding that it stands on counts as in the way, if the delivery comes before its own in the order of room. A car that's only in the way through a chain of other deliveries doesn't.
- **The choice of yard.** A car that's to wait gets a nearer yard ahead of later cars that only wait, and a yard that's as near but later on the route ahead of transfers. But no delivery is turned back for a car that has another yard to wait in, even a car in the train, and any number of waiting cars change yards for it. Those rules go round in a circle if a car in the train takes a nearer yard from another, and so leaves it open to a delivery that the other would take it back from. On such a list, no car in the train gives up a yard to one that has a farther yard.
- **Trades.** The car that's first in the order of room gets the first choice of partner. If one is longer, it needs the difference, and gets that room in its own turn, or as a car in the way of the other's delivery. Three or more cars that block each other in a ring may stay, and so may a long car in a yard whose room two short ones would need.
- **Each fresh list stands alone.** Two lists may name the same car, and the first report wins. Where room is tight, a fresh list may leave in the train a car that an earlier one had a place for.
- `GET /transfers` names a car whether or not any track leads to its `served_from`, or any yard has room for it.

### Kept lists
- **Only an accepted report keeps a list.** Making up a train doesn't, even with cars, and nor does a correction.
- **A job is done** when its car is where the list wants it, by a report or by a correction. A pickup is done while its car is in the train, and a spot while the car is on that siding. A delivery also has to count as left there by the train's run. So a correction can take back the last job that was reported, but removing a car that was just spotted doesn't.
- **What's left of a list.** A job that the crew skips is dropped with its stop, and if both jobs for a car were at that stop, the rest of the list stands. Stops in a row on one stretch become one when the train reaches them. A car is under `stay_aboard` only while it's in the train.
- **A changed layout.** Whether a car is to be pulled from a yard for a nearer one goes by the track, the sidings and `served_from` as they are now. Otherwise a kept list may still send a car to wait on a yard that has since become an industry.

### Reports, routes and runs
- **Reports.** A crew may pick up any car within reach, and spot it on any siding there that has room, whatever its list says. A car that's added on its destination, or whose waybill names a siding twice running, isn't delivered until a crew picks it up and spots it again.
- **A slow report.** A report that needs a fresh list takes as long as planning it. If the sidings or cars on the route change meanwhile, it's planned again as the report is saved. Should that take over about a second, which needs thousands of crowded cars, the report gets 422 and can be sent again.
- **Routes.** A route's stops only have to exist, so a list may have a crew pull a car for a stop that no track leads to. A stop comes off the route when the train reaches it in its turn. If one is skipped, or came off through a mistaken report, the dispatcher sets the route again.
- **Warrants.** A request for several is granted whole or not at all. Only a train with no cars can end.
- **The cars that a run has left** stay off its lists, unless another train has spotted one since, or a correction has taken it off that siding. A delivered car doesn't wait to be loaded, so any other run may pull it at once. A correction names no report, so it counts as leaving a car only in these ways:
  - A car in a train that's corrected onto its destination and its next step counts as left there by the run that the train is on now, even if it was delivered on an earlier one.
  - If the car was on a siding, as when neither its pickup nor its spot was reported, that counts only for the run that left it on that siding, if any.
  - A car that's corrected onto any other siding or step isn't covered, such as one that was left to wait in a yard, or whose place and step are corrected one at a time.
- **A train's correction continues its run** through any route that's set after it and before the train's next move. That holds even if it only supplied a missing report of the last stop. If the route had run out, one that goes somewhere else and is set before the correction, or after that move, starts a new run. Here an undo isn't a correction, and a move that's undone isn't a move.

### Corrections and undo
- **A correction** sets the step that it's given, and never moves the waybill on by itself. To swap two cars between full sidings, correct one into a train first.
- **An undo** goes by where the car or train of that name is now, even if it has been elsewhere since the report. So a pickup or a spot can be undone after its train was corrected elsewhere.
  - It keeps any later change to a car's length or destinations, or to a train's crew or warrants. But it puts the car on its old step even of a new waybill, and gives the train the whole route that it had before its move, including any stops that corrections have taken off since.
  - It's refused if the car no longer fits on its siding (`siding_full`), if the train no longer holds the stretch that it came from (`no_warrant`), or if that siding or a stop that's to go back on has been removed (`no_such_siding`, `no_such_stretch`). It can be sent again once that's put right.
  - A report that was saved by a version without undo gets `nothing_to_undo`.
- **The history** has moves and corrections, and all of it is kept. It doesn't have warrants, or the superintendent's edits. A `?from=` that isn't the `next` of a page with the same filter gets the first page.

### The layout and its members
- **Edits.** Changing a car's waybill keeps its step, unless the request gives one. A siding that's moved to another stretch takes its cars with it.
- **Removals.** A siding can't be removed while a car stands on it or a waybill names it. A stretch can't while it has a siding, is under a warrant or is on a route, or while another is served from it.
- **Accounts.** A superintendent manages every account but their own, so there's always one left. They can set another member's password, and so could sign in as that member. A removed member leaves their crews.
- **Names** of track, cars and trains are 1 to 40 characters, with no slash, and their case matters. They have to fit in a path, so no part between backslashes or semicolons is just `.` or `..`, and U+FFFD isn't a name. Members' names ignore case.
- **Sizes.** A layout can have 1,000 stretches, 1,000 sidings, 10,000 cars and 200 trains. A stretch can have 16 ends, a route 200 stops and a crew 20 members. A length is 1 to 1,000,000, and a request's body is at most 64 KiB.
