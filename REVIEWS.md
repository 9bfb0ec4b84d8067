# Reviews

## 2027-01-06, of 8c3a7b1
One small bug, in planning a list. None was found in undo, and nothing panicked or lost data.

### Bug: a car in the train misses a delivery that there's room for
**Input.** Stretches a, b, c and d are in a line, with no `served_from`. The yards are west at a and east at c, and the industries are mill at b and farm at d. Every siding and car is 50 long. K is on west, bound for mill. M is on mill, bound for farm. Make up t at a, with the route b, c and `"cars":["K"]`, and get its switch list.

**Right answer.** Pull M, deliver K to mill, and leave M on east. The cars in the train come first, and NOTES.md says that a car in the way of their delivery "is pulled to a yard ahead of any other standing car". No third car wants the room, and the program accepts those reports if the crew sends them anyway.

**What it did.** The only job is to spot K on east. So the train carries K past its destination, and M stays on mill.

If K is left standing on west, the list is right. But if the crew then picks up K, and the route is set to b, c again, the delivery drops off the list. It's also missed if K stands on west and west is an industry.

The test "an overflow car keeps its place in a yard from a later car that's in its way" expects today's answer. It's counted as a bug all the same, since both cars do worse, and neither README.md nor NOTES.md warns of it.

### For the owner to decide
Each of these was seen, and is as README.md or NOTES.md describes, but could hurt a user. They use the undo ticket's layout.
1. **A fresh list at the last stop sends the crew back for cars that it has just delivered.** Add shed at b, and give K the waybill mill, shed, mill, shed. The crew spots K on mill, and the dispatcher refreshes its list by setting the route to b again. That starts a new run, though t hasn't moved and still has a car to spot, so the list has K pulled from mill for shed.
2. **An undo can take back the wrong report.** The crew picks up K by mistake, and moves to b before the dispatcher acts. The undo gets 200 and takes back the move, so t is recorded at a, with K still aboard. The request can't say which report it means.
3. **An undo overrides the superintendent's later edit.** K is delivered to mill, and is then given a new waybill with `"step":2`. An undo puts it on step 1 of the new waybill. If K is removed instead, and a new K is added on mill on step 2, the undo puts that car in the train.
4. **A spot can be undone from another stretch** (open in NOTES.md). K is spotted on mill at b, and t is corrected to c. An undo puts K in the train at c.
5. **An undo has refusals that the ticket doesn't list.** It gets `no_warrant` once the crew has released the stretch behind (open in NOTES.md), and `siding_full` once another car has taken the room.
6. **Some corrections still send a train back for a delivered car.** With the route b, c, the list has K pulled from mill for farm if K is corrected onto mill and step 2 with neither report sent. So it does if the move to c is reported too soon, and the route is set before t is corrected back.
7. **One long car and two short ones lock each other out.** K is 100 long, and mill has two cars of 50 that are bound for farm. With the route b, a, the list has no jobs, though all three could move. Only pairs are traded.
8. **A list can have a car pulled for a stop that no track leads to,** with no warning when the route is set.
9. **Resizing a yard can turn it into an industry.** `PUT /sidings/west` with just `stretch` and `length` resets its `kind`. README.md shows `kind` as optional, but doesn't give its default.

### What was tried
All of it was on the built server, over HTTP.
- **Lists:** about 42,000 small, crowded layouts, against a separate brute-force check of deliveries, the order of room, the choice of yard, cleared ways and trades. About 5,700 of the lists were worked to the end, and read again after each report.
- **Undo:** about 8,000 undos in 1,000 random sessions with corrections, edits and new routes. The cars, trains, sidings and list always matched those of a second server that never got the undone reports.
- **Callers:** strangers, another train's crew, a demoted dispatcher, repeats with an `Idempotency-Key` across a kill and restart, eight undos at once, two grants at once, and two superintendents removing each other. A restart doesn't bring back a removed or demoted first superintendent.
- **Text:** 34 odd names for cars, trains and members, blank and long reasons, and paging the history.
- **Size:** four layouts of 10,000 cars, with up to 1,000 stretches and sidings, 198 stops, and long names of four-byte characters. No list, report, undo or restart took over half a second.

Damaged data files, and data from older builds, weren't tried.

## 2027-01-06, a second review, of b7c964e
Three more bugs, each of them a delivery that a fresh list misses. Nothing panicked, overfilled a siding or let a caller past their role.

In each case, stretches a to e are in a line, with the industries dock (500 long) at a and far (100) at e. Train t is made up at a. The program accepts the right answer's reports if the crew sends them anyway.

### Bug 1: a delivery loses its room to a car in the train that could wait in another yard
**Input.** The yards are mid (90) at b and east (500) at c, and the industry shed (100) is at d. d is served from b, and e from c. K (60) is on dock, bound for mid. W (40) is on dock, bound for shed. T (50) is on mid, bound for far. Make up t with the route b, c and `"cars":["W"]`, and get its switch list.

**Right answer.** Deliver K to mid, and leave W and T on east. NOTES.md says that "no delivery is turned back for a car that has another yard to wait in, even a car in the train".

**What it did.** W waits on mid, and K is carried past its destination to wait on east with T.

K is delivered if W is left standing on dock, or if there's no T. A like case fails with no `served_from`, where T leaves its yard to be delivered. Of the 2,380 club-sized lists below, 77 missed a delivery that would have fitted if one car in the train had waited in another yard.

### Bug 2: a car is left in the train if the car in its way is bound for the yard
**Input.** The industry mill (60) is at b, and the yard east (50) is at c. K (60) is on dock, bound for mill. M (50) is on mill and X (50) is on dock, both bound for east. Make up t with the route b, c and `"cars":["K"]`, and get its switch list.

**Right answer.** Deliver K to mill and M to east, and leave X standing. The cars in the train come first, and NOTES.md says that a car in the way of their delivery "is pulled to a yard ahead of any other standing car".

**What it did.** It delivers X to east, leaves M on mill, and names K under `stay_aboard`. Once the crew has worked the list, ending the train gets 409 `has_cars`.

The list is right if M is bound for far, and would only wait on east. K is also left aboard if there's no X and M is bound for mill itself: M is pulled and put back, and east stays empty. This differs from the first review's bug, since K fits in no yard. Five of the 2,380 lists had it.

### Bug 3: two cars in the way aren't both pulled, though each has a yard
**Input.** The industry mill (100) is at b, and the yards are mid (40) at c and east (60) at d. K (89) is on dock, bound for mill. M (40) and N (60) are on mill, both bound for far. Make up t with the route b, c, d and `"cars":["K"]`, and get its switch list.

**Right answer.** Deliver K to mill, and leave M on mid and N on east, by both of the rules quoted above. M would rather have the last yard, but it has another to wait in.

**What it did.** It takes M to east, leaves N on mill and mid empty, and names K under `stay_aboard`.

The list is right if M is named P. A comment in the planner suggests that this is meant to save time, but neither README.md nor NOTES.md warns of it, and three cars are far short of the search's limit.

### For the owner to decide
1. **Ordinary layouts reach the search's limit, and the list doesn't say so.** In at least 110 of the 2,380 lists, a standing car missed its delivery for room that later cars could have done without, on layouts of as few as 93 cars. README.md allows that after 100,000 tries, and a scratch build showed that all 104 that were rechecked had passed that. The slowest list took 24 ms.
2. **`GET /healthz` says `ok` while nothing can be saved.** If the data folder is removed, moved or has its files replaced while the server runs, reports get 503, but the health check still gets 200.
3. **After a kill, a data file that's cut short opens without its later reports.** Only the log warns of it. After a clean stop, the same damage is refused. README.md says nothing of backups, so a club may well copy the folder while it's in use.
4. **A kept list can send a car to wait on an industry.** K is picked up to wait on east, and east is then changed to an industry. The list still has K to east, though another yard on the route is empty.
5. **A wrong `?from=` silently starts the history again.** `?from=zz`, or a `next` from a page with another filter, gets 200 and the first page.

### What was tried
- **Club-sized lists:** 238 layouts of up to 288 cars, with ten trains each, one after another. All 2,380 lists were worked to the end, and none of their 257,000 pickups and spots was refused.
- **The planner alone:** 23 million drawn cases of up to 300 cars, in a scratch copy. None panicked or went round in circles.
- **Older builds:** data from ecd0aa5, 4196f3b, 844e178 and cbbba69, each killed in the middle of a run. Its rows, lists, tokens, history pages and idempotency keys all carried over. The first and last of those builds refuse data that they'd have to drop, and leave it whole.
- **Damaged data:** each file cut short, zeroed, changed by a bit or removed, after a kill and after a clean stop. Apart from item 3, the server either refused to start or lost nothing. A linked folder works, and a second server on the same data is refused.
- **Kills:** 30 of them, while eight trains sent 27,000 moves and retried by key. Each train's history had just as many moves as were accepted.
- **Callers:** requests whose body was held back until the sender had been demoted, removed, signed out or given a new password. All were refused.
- **Text:** 9,000 odd names for stretches, sidings and cars, odd JSON and history queries, and README.md's examples. Every name that was accepted could be used in a path and removed.

A full disk wasn't tried.
