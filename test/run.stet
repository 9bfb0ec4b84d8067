// Runs the built server with the largest layout that it allows, on real sockets and files.
// It runs in an empty folder, with the program's path in PROGRAM and its address in URL.
import exec
import json { Json }
import settings
import tasks
import unix
import web

data Login is Json { name: Text, password: Text }
data Session is Json { token: Text }

const name: Literal = "sue"
const password: Literal = "a long password"

const stretches = 1_000
const sidings = 1_000
const cars = 10_000
const trains = 200
const stops = 200

// Starts the server, and waits until it says that it's ready.
fn start() -> exec.Child {
  program = settings.program("PROGRAM") else panic("PROGRAM isn't set")
  options = exec.Start {
    output: :pipe,
    settings: [
      exec.EnvVar { name: "SUPERINTENDENT_NAME", value: "{name}" },
      exec.EnvVar { name: "SUPERINTENDENT_PASSWORD", value: "{password}" },
    ],
    overrides: exec.any_environment(),
  }

  :started(server) = exec.start(program, options) else panic("the server didn't start")
  if Exec.stream(server, :output)?.next() is none { panic("the server didn't start") }
  server
}

// Fails unless the server answers with a 2xx.
fn send(api: web.Client, method: Literal, path: Url, body: Str) {
  _ = api.request(path, web.Request { method, body: :json(body) })
}

// Nobody should have to wait long for a read, on any layout. The build that scripts are given is
// about four times slower than that of `stet build`.
fn read_promptly(api: web.Client, path: Url, what: Str) -> List<u8> {
  began = Clock.monotonic()
  body = api.get(path).body
  took = Clock.monotonic() - began
  Console.print("read {what} in {took}")
  if took > 5s { panic("a read took too long") }
  body
}

// The length of a list in a reply.
fn count(api: web.Client, path: Url, field: Str) -> Int {
  body = read_promptly(api, path, field)
  json.parse(body).at(field).items().count()
}

fn numbers(from: Int, to: Int) -> List<Text> { List.filled_by(to - from, at => "{from + at}") }

// The stretches are in a line. The first 200 have five sidings each, and all of those are full.
// Each car is bound for the siding before its own, and those on the first are to stay there.
fn lay_out(api: web.Client) {
  _ = tasks.map_index(stretches, max_tasks: 32, at => {
    send(api, "PUT", "/stretches/{at}", json.object().put("ends", numbers(at, at + 2)).finish())
  })

  _ = tasks.map_index(sidings, max_tasks: 32, at => {
    siding = json.object().put("stretch", "{at / 5}").put("length", 400)
    kind = if at % 2 == 0 { "yard" } else { "industry" }
    send(api, "PUT", "/sidings/{at}", siding.put("kind", kind).finish())
  })

  _ = tasks.map_index(cars, max_tasks: 32, at => {
    add_car(api, at, Car { length: 40, on: at / 10, bound_for: max(at / 10 - 1, 0) })
  })
}

fn add_car(api: web.Client, number: Int, car: Car) {
  form = json.object()
    .put("name", short_name(number))
    .put("length", car.length)
    .put("waybill", List.filled(4, "{car.bound_for}"))
    .object("place", json.object().put("siding", "{car.on}"))
  send(api, "POST", "/cars", form.finish())
}

// Short enough that one request can name every car.
fn short_name(car: Int) -> Text { car.to_radix(36, 3) }

fn run_trains(api: web.Client) {
  way_freight = json.object().put("name", "way").put("at", "0").put("route", numbers(1, stops + 1))
  send(api, "POST", "/trains", way_freight.finish())
  if count(api, "/trains/way/switch-list", "stops") != stops + 1 { panic("a stop is missing") }

  send(
    api,
    "POST",
    "/trains/way/warrants",
    json.object().put("stretches", numbers(0, stretches)).finish(),
  )

  // With every siding on one stretch, the planner tries to deliver every car, and then has to turn
  // them back a siding at a time.
  _ = tasks.map_index(sidings, max_tasks: 32, at => {
    send(api, "PUT", "/sidings/{at}", `{"stretch":"0","length":400,"kind":"yard"}`)
  })

  if count(api, "/trains/way/switch-list", "stay_aboard") != 0 { panic("a car is stranded") }
  _ = api.request("/trains/way", web.Request { method: "DELETE" })

  every_car = List.filled_by(cars, at => short_name(at))
  drag = json.object().put("name", "drag").put("at", "0").put("cars", every_car)
  began = Clock.monotonic()
  send(api, "POST", "/trains", drag.put("route", numbers(1, stops + 1)).finish())
  Console.print("made up a train of every car in {Clock.monotonic() - began}")
  if count(api, "/trains/drag/switch-list", "stay_aboard") != 0 { panic("a car has no spot") }

  _ = tasks.map_index(trains - 1, max_tasks: 32, at => {
    send(api, "POST", "/trains", json.object().put("name", "{at}").put("at", "{at + 1}").finish())
  })
}

// Binds the whole drag for one yard, all of which its first car needs in order to wait there. That
// turns back every other car, which is the planner's deepest search.
fn crowd_one_yard(api: web.Client) {
  send(api, "PUT", "/sidings/0", `{"stretch":"0","length":400000,"kind":"yard"}`)
  _ = tasks.map_index(cars, max_tasks: 32, at => {
    (length, siding) = if at == 0 { (400_000, "1") } else { (40, "0") }
    changes = json.object().put("length", length).put("waybill", List.filled(4, Text(siding)))
    send(api, "PATCH", "/cars/{short_name(at)}", changes.finish())
  })

  // The other 999 yards hold ten cars each.
  if count(api, "/trains/drag/switch-list", "stay_aboard") != 9 {
    panic("the long car has no spot")
  }
}

// The drag is to run from stretch 0 to 1 and back, so a siding on stretch 2 is out of its way.
data Siding { stretch: Int, kind: Text, length: Int }
data Car { length: Int, on: Int, bound_for: Int }

// Changes every siding, and replaces every car.
fn rearrange(api: web.Client, siding_at: fn(Int) -> Siding, car_at: fn(Int) -> Car) {
  send(api, "PATCH", "/trains/drag", `{"route":["1","0"]}`)
  (new_sidings, new_cars) =
    (List.filled_by(sidings, at => siding_at(at)), List.filled_by(cars, at => car_at(at)))
  _ = tasks.map_index(cars, max_tasks: 32, at => {
    _ = api.request("/cars/{short_name(at)}", web.Request { method: "DELETE" })
  })

  _ = tasks.map_index(sidings, max_tasks: 32, at => {
    Siding { stretch, kind, length } = new_sidings[at]
    siding = json.object().put("stretch", "{stretch}").put("kind", kind).put("length", length)
    send(api, "PUT", "/sidings/{at}", siding.finish())
  })

  _ = tasks.map_index(cars, max_tasks: 32, at => add_car(api, at, new_cars[at]))
}

// Fails unless the drag's list has that many spots.
fn check_list(api: web.Client, spots: Int) {
  body = read_promptly(api, "/trains/drag/switch-list", "{spots} spots")
  list = json.parse(body)
  found = list.at("stops").items().map(stop => stop.at("spots").items().count()).sum()
  if found != spots { panic("a list has the wrong number of spots") }
}

// A report keeps the drag's list, so the first has to plan it. The second finds it kept.
fn report_promptly(api: web.Client, spots: Int) {
  stop = json.parse(api.get("/trains/drag/switch-list").body).root().at("stops").item(0).tree()
  for at in 0..2 {
    car = stop.at("pickups").item(at).at("car").text()
    post_promptly(api, "pickups", json.object().put("car", car).finish())
  }

  check_list(api, spots)
}

fn post_promptly(api: web.Client, what: Str, body: Str) {
  began = Clock.monotonic()
  send(api, "POST", "/trains/drag/{what}", body)
  took = Clock.monotonic() - began
  Console.print("posted to {what} in {took}")
  if took > 5s { panic("a report or an undo took too long") }
}

// 499 yards trade all of their cars with 499 industries, through room for one. Each move makes room
// for just the next, so the planner needs a pass for each. The last two sidings are out of the way.
fn trade_through_one_gap(api: web.Client) {
  rearrange(
    api,
    at => Siding {
      stretch: at / 499,
      kind: if at < 499 { "yard" } else { "industry" },
      length: if at == 0 { 440 } else { 400 },
    },
    at => Car { length: 40, on: at / 10, bound_for: min(at / 10 + 499, 999) },
  )
  check_list(api, 9_980)
  report_promptly(api, 9_980)
}

// Each of 500 industries has a car that's bound for the next, and fits there only if a short, later
// car gives way. The last goes to a yard, and then the planner needs a pass for each of the others.
// The rest of the cars stand on siding 998, and are too long for the other 497 yards.
fn give_way_in_a_chain(api: web.Client) {
  rearrange(
    api,
    at => match at {
      0..=499 => Siding { stretch: 1, kind: "industry", length: 2_002 - 2 * at }
      500 => Siding { stretch: 0, kind: "yard", length: 1_002 }
      998 => Siding { stretch: 1, kind: "industry", length: 1_000_000 }
      999 => Siding { stretch: 2, kind: "industry", length: 1 }
      else => Siding { stretch: 0, kind: "yard", length: 1 }
    },
    at => match at {
      0..=499 => Car {
        length: 2_000 - 2 * at,
        on: at,
        bound_for: if at < 499 { at + 1 } else { 999 },
      }
      500..=999 => Car { length: 2, on: 998, bound_for: at - 500 }
      else => Car { length: 40, on: 998, bound_for: 999 }
    },
  )
  check_list(api, 501)  // One short car keeps its room, on the first industry.
}

// The cars on siding 499 fill 499 yards, nine to each. The first gives up its place to the car in
// its way. Each car on siding 998 has one in its way too, and the search for a place for that
// shuffles the yards until it has no looks left.
fn shuffle_full_yards(api: web.Client) {
  rearrange(
    api,
    at => match at {
      0..=498 => Siding { stretch: 0, kind: "yard", length: 399 }
      499 => Siding { stretch: 0, kind: "industry", length: 1_000_000 }
      998 => Siding { stretch: 1, kind: "industry", length: 1_000_000 }
      999 => Siding { stretch: 2, kind: "industry", length: 1 }
      else => Siding { stretch: 1, kind: "industry", length: 40 }
    },
    at => match at {
      0 => Car { length: 40, on: 499, bound_for: 500 }
      1..=498 => Car { length: 40, on: 499 + at, bound_for: 999 }
      499..=4_999 => Car { length: 40, on: 499, bound_for: 999 }
      else => Car { length: 40, on: 998, bound_for: 501 + at % 497 }
    },
  )
  check_list(api, 499 * 9 + 1)
  report_promptly(api, 499 * 9 + 1)
}

// Every stretch gets 16 ends, and a `served_from` of its own. Stretch 0 is on one line with the
// even stretches, and 1 on another with the odd ones. The two lines meet only at 0 and 1.
fn serve_every_stretch(api: web.Client) {
  _ = tasks.map_index(stretches, max_tasks: 32, at => {
    var ends = List.filled_by(16, end => "{at + 2 * end}")
    if at < 2 { ends[0] = "junction" }
    form = json.object().put("ends", ends).put("served_from", "{at}")
    send(api, "PUT", "/stretches/{at}", form.finish())
  })
}

// The 250 yards on each of the drag's two stretches are full of cars that are nearer in the
// other's, and bound for 500 towns. With no `gap`, they're all traded. With room for one car, each
// transfer makes room for just the next, so the planner needs a pass for each.
fn swap_two_yards(api: web.Client, gap: Int) {
  rearrange(
    api,
    at => if at < 500 {
      Siding { stretch: at / 250, kind: "yard", length: if at == 0 { 800 + gap } else { 800 } }
    } else {
      Siding { stretch: at, kind: "industry", length: 40 }
    },
    at => Car { length: 40, on: at / 20, bound_for: 501 + at % 250 * 2 - at / 5_000 },
  )
  if count(api, "/transfers", "transfers") != 500 { panic("a transfer is missing") }
  check_list(api, 10_000)
  report_promptly(api, 10_000)
}

fn main() {
  url = settings.url("URL") else panic("URL isn't set")
  var api = web.Client { site: web.site(url) }, server = start()
  token = api.post_json<Session>("/login", json.encode(Login { name, password })).token
  api.auth = web.bearer_from_secret(copy token, url)
  lay_out(api)
  run_trains(api)
  crowd_one_yard(api)
  give_way_in_a_chain(api)
  shuffle_full_yards(api)
  serve_every_stretch(api)
  for gap in [0, 40] { swap_two_yards(api, gap) }
  trade_through_one_gap(api)
  list = api.get("/trains/drag/switch-list").body
  post_promptly(api, "pickups", json.object().put("car", short_name(100)).finish())

  // It's all really on the disk.
  _ = exec.stop(server, :kill, 0s)
  server = start()
  for (kind, size) in [
    ("stretches", stretches),
    ("sidings", sidings),
    ("cars", cars),
    ("trains", trains),
  ] {
    if count(api, "/{kind}", kind) != size { panic("some rows are lost") }
  }

  if count(api, "/history?train=drag&limit=200", "reports") != 200 { panic("the history is lost") }

  check_list(api, 9_980)
  post_promptly(api, "undo", `{"reason":"the wrong car"}`)
  if api.get("/trains/drag/switch-list").body != list { panic("an undo left the list changed") }

  // On Windows, :term is a kill.
  stopped = exec.stop(server, :term, 10s)
  if stopped is not :exited(0) and Process.system() is not :windows {
    panic("the server didn't stop cleanly")
  }
}
