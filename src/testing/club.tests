// Helpers for the scenes, which run the real server on a simulated network, disk and clock. These
// send the club's requests, on any layout. Unless one names a train, it's for the local.
import json { Json }
import server/scenarios { Reply, TestClient, anonymous, as_user }
import /src/main
import /src/railroad { SwitchList }

// Sue is the first superintendent.
pub fn with_server(scene: fn()) {
  settings = ["SUPERINTENDENT_NAME=sue", "SUPERINTENDENT_PASSWORD=sue password"]
  scenarios.run(main.main, settings: settings, scene)
}

pub fn signed_in(name: Str) -> TestClient {
  as_user(name)
    .with_login(anonymous().post("/login", "name={name}&password={name}+password", :form))
}

// The status, followed by the error's code if there is one, as in "409 siding_full".
pub fn outcome(reply: Reply) -> Text {
  if reply.status() < 400 {
    "{reply.status()}"
  } else {
    "{reply.status()} {reply.text_at("error")}"
  }
}

// Has Sue add a member, and signs them in.
pub fn enroll(sue: TestClient, name: Str, role: Str) -> TestClient {
  form = json.object().put("name", name).put("password", "{name} password").put("role", role)
  expect sue.post("/members", form.finish()).status() == 201
  signed_in(name)
}

data LaidStretch { name: Text, ends: List<Text> }
data StretchList is Json { stretches: List<LaidStretch> }

fn laid_stretches(reader: TestClient) -> List<LaidStretch> {
  json.decode<StretchList>(reader.get("/stretches").body).stretches
}

pub fn lay_siding(sue: TestClient, name: Str, stretch: Str, kind: Str, length: Int) {
  siding = json.object().put("stretch", stretch).put("kind", kind).put("length", length)
  expect sue.put("/sidings/{name}", siding.finish()).status() == 200
}

// Sets or clears the `served_from` of a stretch that has been laid.
pub fn serve(sue: TestClient, stretch: Str, from: Text?) -> Reply {
  laid = laid_stretches(sue)
  ends = (laid.first_where(it => it.name == stretch) else panic("the stretch has been laid")).ends
  var form = json.object().put("ends", ends)
  if from is some(name) { form = form.put("served_from", name) }
  sue.put("/stretches/{stretch}", form.finish())
}

pub fn add_car(
  by: TestClient,
  name: Str,
  length: Int,
  siding: Str,
  waybill: List<Text> = ["mill", "dock", "mill", "yard"],
) -> Reply {
  car = json.object().put("name", name).put("length", length).put("waybill", waybill)
  by.post("/cars", car.object("place", json.object().put("siding", siding)).finish())
}

// A car's name, its length, the siding that it's on, and its first destination.
pub type NewCar = (Text, Int, Text, Text)

// Each car's waybill goes back and forth between its destination and `then`.
pub fn add_cars(sue: TestClient, cars: List<NewCar>, then: Text = "dock") {
  for (name, length, siding, first) in cars {
    expect add_car(sue, name, length, siding, [first, then, first, then]).status() == 201
  }
}

// The local holds only the stretch that it stands on.
pub fn make_up(
  dee: TestClient,
  at: Str,
  route: List<Text>,
  coupled: List<Text> = [],
  crew: List<Text> = [],
) {
  local = json.object().put("name", "local").put("at", at).put("route", route)
  expect dee.post("/trains", local.put("cars", coupled).put("crew", crew).finish()).status() == 201
}

pub fn warrant(by: TestClient, train: Str, stretches: List<Text>) -> Reply {
  by.post("/trains/{train}/warrants", json.object().put("stretches", stretches).finish())
}

// Makes up the local, and grants it every stretch of the layout.
pub fn dispatch(dee: TestClient, at: Str, route: List<Text>, coupled: List<Text> = []) {
  make_up(dee, at, route, coupled)
  expect warrant(dee, "local", laid_stretches(dee).map(it => it.name)).status() == 200
}

pub fn reroute(dee: TestClient, route: List<Text>) {
  expect dee.patch("/trains/local", json.object().put("route", route).finish()).status() == 200
}

pub fn move_to(by: TestClient, stretch: Str) -> Reply {
  by.post("/trains/local/moves", json.object().put("to", stretch).finish())
}

pub fn pick_up(by: TestClient, car: Str) -> Reply {
  by.post("/trains/local/pickups", json.object().put("car", car).finish())
}

pub fn spot(by: TestClient, car: Str, siding: Str) -> Reply {
  by.post("/trains/local/spots", json.object().put("car", car).put("siding", siding).finish())
}

// Sends reports, which all have to be accepted. In "+K b K>farm", the crew picks up K, moves to b,
// and spots K on farm.
pub fn report(by: TestClient, reports: Str) {
  for word in reports.words() {
    reply = match (word.strip_prefix("+"), word.cut('>')) {
      (some(car), _) => pick_up(by, car)
      (none, (car, some(siding))) => spot(by, car, siding)
      else => move_to(by, word)
    }

    expect outcome(reply) == "200"
  }
}

pub fn correct_onto(dee: TestClient, car: Str, siding: Str, step: Int) {
  form = json.object().object("place", json.object().put("siding", siding)).put("step", step)
  expect outcome(dee.post("/cars/{car}/corrections", form.put("reason", "seen").finish())) == "200"
}

pub fn correct_train(dee: TestClient, at: Str) {
  form = json.object().put("at", at).put("reason", "seen")
  expect outcome(dee.post("/trains/local/corrections", form.finish())) == "200"
}

// The train's list, as in "ashby: +box; barrow: box>mill; cove:".
pub fn summary(reader: TestClient, train: Str = "local") -> Text {
  list = json.decode<SwitchList>(reader.get("/trains/{train}/switch-list").body)
  var lines = list.stops.map(stop => {
    pickups = stop.pickups.map(job => " +{job.car}").join("")
    spots = stop.spots.map(job => " {job.car}>{job.siding}").join("")
    "{stop.stretch}:{pickups}{spots}"
  })

  for car in list.stay_aboard { lines.push("{car} stays") }
  lines.join("; ")
}
