// Helpers for the scenes, which run the real server on a simulated network, disk and clock.
import json
import server/scenarios { Reply, TestClient, anonymous, as_user }
import ./main

// Sue is the first superintendent.
pub fn with_server(scene: fn()) {
  settings = ["SUPERINTENDENT_NAME=sue", "SUPERINTENDENT_PASSWORD=sue password"]
  scenarios.run(main.main, settings: settings, scene)
}

pub fn signed_in(name: Str) -> TestClient {
  as_user(name)
    .with_login(anonymous().post("/login", "name={name}&password={name}+password", :form))
}

// The status, followed by the error's code if there is one, as in "409 siding_full".
pub fn outcome(reply: Reply) -> Text {
  if reply.status() < 400 {
    "{reply.status()}"
  } else {
    "{reply.status()} {reply.text_at("error")}"
  }
}

// Has Sue add a member, and signs them in.
pub fn enroll(sue: TestClient, name: Str, role: Str) -> TestClient {
  form = json.object().put("name", name).put("password", "{name} password").put("role", role)
  expect sue.post("/members", form.finish()).status() == 201
  signed_in(name)
}

// A superintendent, a dispatcher and two crew members.
pub data Club { sue: TestClient, dee: TestClient, cal: TestClient, cy: TestClient }

// Signs those in, and lays this track:
//
//     A --ashby-- B --barrow-- C --cove-- D
//       yard 200    mill 100     dock 50
pub fn open_club() -> Club {
  sue = signed_in("sue")
  layout = [
    ("stretches", "ashby", `{"ends":["A","B"]}`),
    ("stretches", "barrow", `{"ends":["B","C"]}`),
    ("stretches", "cove", `{"ends":["C","D"]}`),
    ("sidings", "yard", `{"stretch":"ashby","length":200,"kind":"yard"}`),
    ("sidings", "mill", `{"stretch":"barrow","length":100}`),
    ("sidings", "dock", `{"stretch":"cove","length":50}`),
  ]
  for (kind, name, body) in layout { expect sue.put("/{kind}/{name}", body).status() == 200 }

  Club {
    sue,
    dee: enroll(sue, "dee", "dispatcher"),
    cal: enroll(sue, "cal", "crew"),
    cy: enroll(sue, "cy", "crew"),
  }
}

// Cal's train stands on ashby, and is to stop at barrow and cove.
pub fn make_up_local(dee: TestClient) {
  local = `{"name":"local","at":"ashby","route":["barrow","cove"],"crew":["cal"]}`
  expect dee.post("/trains", local).status() == 201
}

pub fn warrant(by: TestClient, train: Str, stretches: List<Text>) -> Reply {
  by.post("/trains/{train}/warrants", json.object().put("stretches", stretches).finish())
}

// Reports a move of the local.
pub fn move_to(by: TestClient, stretch: Str) -> Reply {
  by.post("/trains/local/moves", json.object().put("to", stretch).finish())
}

// The car's waybill is mill, dock, mill, yard.
pub fn add_car(by: TestClient, name: Str, length: Int, siding: Str) -> Reply {
  waybill: List<Text> = ["mill", "dock", "mill", "yard"]
  car = json.object().put("name", name).put("length", length).put("waybill", waybill)
  by.post("/cars", car.object("place", json.object().put("siding", siding)).finish())
}

// Opens the club, with a 40-foot box in the yard, and the local holding all of the track.
pub fn start_session() -> Club {
  club = open_club()
  expect add_car(club.sue, "box", 40, "yard").status() == 201
  make_up_local(club.dee)
  expect warrant(club.dee, "local", ["barrow", "cove"]).status() == 200
  club
}

pub fn pick_up(by: TestClient, car: Str) -> Reply {
  by.post("/trains/local/pickups", json.object().put("car", car).finish())
}

pub fn spot(by: TestClient, car: Str, siding: Str) -> Reply {
  by.post("/trains/local/spots", json.object().put("car", car).put("siding", siding).finish())
}
