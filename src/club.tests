// Helpers for the scenes, which run the real server on a simulated network, disk and clock.
import json
import server/scenarios { Reply, TestClient, anonymous, as_user }
import ./main
import ./railroad { SwitchList }

// Sue is the first superintendent.
pub fn with_server(scene: fn()) {
  settings = ["SUPERINTENDENT_NAME=sue", "SUPERINTENDENT_PASSWORD=sue password"]
  scenarios.run(main.main, settings: settings, scene)
}

pub fn signed_in(name: Str) -> TestClient {
  as_user(name)
    .with_login(anonymous().post("/login", "name={name}&password={name}+password", :form))
}

// The status, followed by the error's code if there is one, as in "409 siding_full".
pub fn outcome(reply: Reply) -> Text {
  if reply.status() < 400 {
    "{reply.status()}"
  } else {
    "{reply.status()} {reply.text_at("error")}"
  }
}

// Has Sue add a member, and signs them in.
pub fn enroll(sue: TestClient, name: Str, role: Str) -> TestClient {
  form = json.object().put("name", name).put("password", "{name} password").put("role", role)
  expect sue.post("/members", form.finish()).status() == 201
  signed_in(name)
}

// A superintendent, a dispatcher and two crew members.
pub data Club { sue: TestClient, dee: TestClient, cal: TestClient, cy: TestClient }

// Signs those in, and lays this track:
//
//     A --ashby-- B --barrow-- C --cove-- D
//       yard 200    mill 100     dock 50
pub fn open_club() -> Club {
  sue = signed_in("sue")
  layout = [
    ("stretches", "ashby", `{"ends":["A","B"]}`),
    ("stretches", "barrow", `{"ends":["B","C"]}`),
    ("stretches", "cove", `{"ends":["C","D"]}`),
    ("sidings", "yard", `{"stretch":"ashby","length":200,"kind":"yard"}`),
    ("sidings", "mill", `{"stretch":"barrow","length":100}`),
    ("sidings", "dock", `{"stretch":"cove","length":50}`),
  ]
  for (kind, name, body) in layout { expect sue.put("/{kind}/{name}", body).status() == 200 }

  Club {
    sue,
    dee: enroll(sue, "dee", "dispatcher"),
    cal: enroll(sue, "cal", "crew"),
    cy: enroll(sue, "cy", "crew"),
  }
}

// Cal's train stands on ashby, and is to stop at barrow and cove.
pub fn make_up_local(dee: TestClient) {
  local = `{"name":"local","at":"ashby","route":["barrow","cove"],"crew":["cal"]}`
  expect dee.post("/trains", local).status() == 201
}

pub fn warrant(by: TestClient, train: Str, stretches: List<Text>) -> Reply {
  by.post("/trains/{train}/warrants", json.object().put("stretches", stretches).finish())
}

// Reports a move of the local.
pub fn move_to(by: TestClient, stretch: Str) -> Reply {
  by.post("/trains/local/moves", json.object().put("to", stretch).finish())
}

// The car's waybill is mill, dock, mill, yard.
pub fn add_car(by: TestClient, name: Str, length: Int, siding: Str) -> Reply {
  waybill: List<Text> = ["mill", "dock", "mill", "yard"]
  car = json.object().put("name", name).put("length", length).put("waybill", waybill)
  by.post("/cars", car.object("place", json.object().put("siding", siding)).finish())
}

// Opens the club, with a 40-foot box in the yard, and the local holding all of the track.
pub fn start_session() -> Club {
  club = open_club()
  expect add_car(club.sue, "box", 40, "yard").status() == 201
  make_up_local(club.dee)
  expect warrant(club.dee, "local", ["barrow", "cove"]).status() == 200
  club
}

pub fn pick_up(by: TestClient, car: Str) -> Reply {
  by.post("/trains/local/pickups", json.object().put("car", car).finish())
}

pub fn spot(by: TestClient, car: Str, siding: Str) -> Reply {
  by.post("/trains/local/spots", json.object().put("car", car).put("siding", siding).finish())
}

// The train's list, as in "ashby: +box; barrow: box>mill; cove:".
pub fn summary(reader: TestClient, train: Str = "local") -> Text {
  list = json.decode<SwitchList>(reader.get("/trains/{train}/switch-list").body)
  var lines = list.stops.map(stop => {
    pickups = stop.pickups.map(job => " +{job.car}").join("")
    spots = stop.spots.map(job => " {job.car}>{job.siding}").join("")
    "{stop.stretch}:{pickups}{spots}"
  })

  for car in list.stay_aboard { lines.push("{car} stays") }
  lines.join("; ")
}

pub fn reroute(dee: TestClient, route: List<Text>) {
  expect dee.patch("/trains/local", json.object().put("route", route).finish()).status() == 200
}

// A car's name, its length, the siding that it's on, and its first destination.
pub type Waiting = (Text, Int, Text, Text)

// Its waybill is that destination, y1, that destination again and y1.
pub fn add_waiting(sue: TestClient, car: Waiting) {
  (name, length, siding, destination) = car
  waybill: List<Text> = [destination, "y1", destination, "y1"]
  form = json.object().put("name", name).put("length", length).put("waybill", waybill)
  place = json.object().put("siding", siding)
  expect sue.post("/cars", form.object("place", place).finish()).status() == 201
}

// Has Sue lay this track, on which only y1 and y2 are yards, and add the cars. She then makes up
// the local at a, to stop at b and c, with the cars that are `coupled`. It holds all but d.
//
//     ---- a -------- b -------- c ------- d ----
//      dock 100   farm 100     y1 50    far 100
//      mill 100   shed 100     y2 40
pub fn open_branch(cars: List<Waiting>, coupled: List<Text> = []) -> TestClient {
  sue = signed_in("sue")
  for at, name in ["a", "b", "c", "d"] {
    ends: List<Text> = ["{at}", "{at + 1}"]
    expect sue.put("/stretches/{name}", json.object().put("ends", ends).finish()).status() == 200
  }

  for (name, stretch, kind, length) in [
    ("dock", "a", "industry", 100),
    ("mill", "a", "industry", 100),
    ("farm", "b", "industry", 100),
    ("shed", "b", "industry", 100),
    ("y1", "c", "yard", 50),
    ("y2", "c", "yard", 40),
    ("far", "d", "industry", 100),
  ] {
    lay_siding(sue, name, stretch, kind, length)
  }

  for car in cars { add_waiting(sue, car) }
  route: List<Text> = ["b", "c"]
  local = json.object().put("name", "local").put("at", "a").put("route", route)
  expect sue.post("/trains", local.put("cars", coupled).finish()).status() == 201
  expect warrant(sue, "local", route).status() == 200
  sue
}

// Sends reports for the local, which all have to be accepted. In "+K b K>farm", the crew picks up
// K, moves to b, and spots K on farm.
pub fn report(by: TestClient, reports: Str) {
  for word in reports.words() {
    reply = match (word.strip_prefix("+"), word.cut('>')) {
      (some(car), _) => pick_up(by, car)
      (none, (car, some(siding))) => spot(by, car, siding)
      else => move_to(by, word)
    }

    expect outcome(reply) == "200"
  }
}

pub fn correct_onto(dee: TestClient, car: Str, siding: Str, step: Int) {
  form = json.object().object("place", json.object().put("siding", siding)).put("step", step)
  expect outcome(dee.post("/cars/{car}/corrections", form.put("reason", "seen").finish())) == "200"
}

const line: List<Text> = ["a", "b", "c", "d", "e"]

// Puts a stretch of `open_line`, with that `served_from`.
pub fn serve(sue: TestClient, stretch: Str, from: Text?) -> Reply {
  at = line.find(stretch) else panic("the stretch is on the line")
  ends: List<Text> = ["{at}", "{at + 1}"]
  var form = json.object().put("ends", ends)
  if from is some(name) { form = form.put("served_from", name) }
  sue.put("/stretches/{stretch}", form.finish())
}

pub fn lay_siding(sue: TestClient, name: Str, stretch: Str, kind: Str, length: Int) {
  siding = json.object().put("stretch", stretch).put("kind", kind).put("length", length)
  expect sue.put("/sidings/{name}", siding.finish()).status() == 200
}

// Adds a 50-foot car, whose waybill names only that destination.
pub fn add_bound(sue: TestClient, name: Str, siding: Str, destination: Text) {
  waybill = List.filled(4, destination)
  form = json.object().put("name", name).put("length", 50).put("waybill", waybill)
  place = json.object().put("siding", siding)
  expect sue.post("/cars", form.object("place", place).finish()).status() == 201
}

// Has Sue lay this track, and add the cars, each with its siding and its destination. A siding is
// 100 long, unless it's in `lengths`. The town b is served from a, and d from e.
//
//     --- a ------- b ------- c ------- d ------- e ---
//     west yard    mill    mid yard    farm    east yard
pub fn open_line(cars: List<(Text, Text, Text)>, lengths: List<(Text, Int)> = []) -> TestClient {
  sue = signed_in("sue")
  for stretch in line { expect serve(sue, stretch, none).status() == 200 }
  expect serve(sue, "b", "a").status() == 200 and serve(sue, "d", "e").status() == 200
  for at, name in ["west", "mill", "mid", "farm", "east"] {
    length = lengths.first_where(it => it.0 == name).map(it => it.1) else 100
    lay_siding(sue, name, line[at], if at % 2 == 0 { "yard" } else { "industry" }, length)
  }

  for (name, siding, destination) in cars { add_bound(sue, name, siding, destination) }
  sue
}

// Makes up the local on `open_line`, and grants it the whole line.
pub fn make_up_at(dee: TestClient, at: Str, route: List<Text>, coupled: List<Text> = []) {
  local = json.object().put("name", "local").put("at", at).put("route", route)
  expect dee.post("/trains", local.put("cars", coupled).finish()).status() == 201
  expect warrant(dee, "local", line).status() == 200
}

// Has Sue lay stretches a to e in a line, with the industries dock (500) at a and far (100) at e,
// and these sidings too. Each has its name, its stretch and its length.
pub fn open_docks(
  industries: List<(Text, Text, Int)>,
  yards: List<(Text, Text, Int)> = [],
) -> TestClient {
  sue = signed_in("sue")
  for stretch in line { expect serve(sue, stretch, none).status() == 200 }
  lay_siding(sue, "dock", "a", "industry", 500)
  lay_siding(sue, "far", "e", "industry", 100)
  for (name, stretch, length) in industries { lay_siding(sue, name, stretch, "industry", length) }
  for (name, stretch, length) in yards { lay_siding(sue, name, stretch, "yard", length) }
  sue
}

// Each car's waybill goes back and forth between its destination and `then`.
pub fn add_cars(sue: TestClient, cars: List<Waiting>, then: Text = "dock") {
  for (name, length, siding, destination) in cars {
    waybill: List<Text> = [destination, then, destination, then]
    form = json.object().put("name", name).put("length", length).put("waybill", waybill)
    place = json.object().put("siding", siding)
    expect sue.post("/cars", form.object("place", place).finish()).status() == 201
  }
}
