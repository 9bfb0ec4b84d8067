# Reviews

## 2027-01-06, of 8c3a7b1
One small bug, in planning a list. None was found in undo, and nothing panicked or lost data.

### Bug: a car in the train misses a delivery that there's room for
**Input.** Stretches a, b, c and d are in a line, with no `served_from`. The yards are west at a and east at c, and the industries are mill at b and farm at d. Every siding and car is 50 long. K is on west, bound for mill. M is on mill, bound for farm. Make up t at a, with the route b, c and `"cars":["K"]`, and get its switch list.

**Right answer.** Pull M, deliver K to mill, and leave M on east. The cars in the train come first, and NOTES.md says that a car in the way of their delivery "is pulled to a yard ahead of any other standing car". No third car wants the room, and the program accepts those reports if the crew sends them anyway.

**What it did.** The only job is to spot K on east. So the train carries K past its destination, and M stays on mill.

If K is left standing on west, the list is right. But if the crew then picks up K, and the route is set to b, c again, the delivery drops off the list. It's also missed if K stands on west and west is an industry.

The test "an overflow car keeps its place in a yard from a later car that's in its way" expects today's answer. It's counted as a bug all the same, since both cars do worse, and neither README.md nor NOTES.md warns of it.

### For the owner to decide
Each of these was seen, and is as README.md or NOTES.md describes, but could hurt a user. They use the undo ticket's layout.
1. **A fresh list at the last stop sends the crew back for cars that it has just delivered.** Add shed at b, and give K the waybill mill, shed, mill, shed. The crew spots K on mill, and the dispatcher refreshes its list by setting the route to b again. That starts a new run, though t hasn't moved and still has a car to spot, so the list has K pulled from mill for shed.
2. **An undo can take back the wrong report.** The crew picks up K by mistake, and moves to b before the dispatcher acts. The undo gets 200 and takes back the move, so t is recorded at a, with K still aboard. The request can't say which report it means.
3. **An undo overrides the superintendent's later edit.** K is delivered to mill, and is then given a new waybill with `"step":2`. An undo puts it on step 1 of the new waybill. If K is removed instead, and a new K is added on mill on step 2, the undo puts that car in the train.
4. **A spot can be undone from another stretch** (open in NOTES.md). K is spotted on mill at b, and t is corrected to c. An undo puts K in the train at c.
5. **An undo has refusals that the ticket doesn't list.** It gets `no_warrant` once the crew has released the stretch behind (open in NOTES.md), and `siding_full` once another car has taken the room.
6. **Some corrections still send a train back for a delivered car.** With the route b, c, the list has K pulled from mill for farm if K is corrected onto mill and step 2 with neither report sent. So it does if the move to c is reported too soon, and the route is set before t is corrected back.
7. **One long car and two short ones lock each other out.** K is 100 long, and mill has two cars of 50 that are bound for farm. With the route b, a, the list has no jobs, though all three could move. Only pairs are traded.
8. **A list can have a car pulled for a stop that no track leads to,** with no warning when the route is set.
9. **Resizing a yard can turn it into an industry.** `PUT /sidings/west` with just `stretch` and `length` resets its `kind`. README.md shows `kind` as optional, but doesn't give its default.

### What was tried
All of it was on the built server, over HTTP.
- **Lists:** about 42,000 small, crowded layouts, against a separate brute-force check of deliveries, the order of room, the choice of yard, cleared ways and trades. About 5,700 of the lists were worked to the end, and read again after each report.
- **Undo:** about 8,000 undos in 1,000 random sessions with corrections, edits and new routes. The cars, trains, sidings and list always matched those of a second server that never got the undone reports.
- **Callers:** strangers, another train's crew, a demoted dispatcher, repeats with an `Idempotency-Key` across a kill and restart, eight undos at once, two grants at once, and two superintendents removing each other. A restart doesn't bring back a removed or demoted first superintendent.
- **Text:** 34 odd names for cars, trains and members, blank and long reasons, and paging the history.
- **Size:** four layouts of 10,000 cars, with up to 1,000 stretches and sidings, 198 stops, and long names of four-byte characters. No list, report, undo or restart took over half a second.

Damaged data files, and data from older builds, weren't tried.
