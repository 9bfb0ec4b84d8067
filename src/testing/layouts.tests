// The two layouts that scenes run on. Use the club's for roles and single reports, and the line for
// switch lists.
import json
import server/scenarios { TestClient }
import ./club { NewCar, add_car, add_cars, dispatch, enroll, lay_siding, make_up, serve, signed_in, warrant }

// A superintendent, a dispatcher and two crew members.
pub data Club { sue: TestClient, dee: TestClient, cal: TestClient, cy: TestClient }

// Signs those in, and lays this track:
//
//     A --ashby-- B --barrow-- C --cove-- D
//       yard 200    mill 100     dock 50
pub fn open_club() -> Club {
  sue = signed_in("sue")
  lay_line(sue, ["ashby", "barrow", "cove"])
  lay_siding(sue, "yard", "ashby", "yard", 200)
  lay_siding(sue, "mill", "barrow", "industry", 100)
  lay_siding(sue, "dock", "cove", "industry", 50)
  Club {
    sue,
    dee: enroll(sue, "dee", "dispatcher"),
    cal: enroll(sue, "cal", "crew"),
    cy: enroll(sue, "cy", "crew"),
  }
}

// Cal's train stands on ashby, and is to stop at barrow and cove.
pub fn make_up_local(dee: TestClient) { make_up(dee, "ashby", ["barrow", "cove"], crew: ["cal"]) }

// Opens the club, with a 40-foot box in the yard, and Cal's local holding all of the track.
pub fn start_session(route: List<Text> = ["barrow", "cove"], coupled: List<Text> = []) -> Club {
  club = open_club()
  expect add_car(club.sue, "box", 40, "yard").status() == 201
  make_up(club.dee, "ashby", route, coupled, crew: ["cal"])
  expect warrant(club.dee, "local", ["barrow", "cove"]).status() == 200
  club
}

// A siding's name, its stretch and its length.
pub type NewSiding = (Text, Text, Int)

// Has Sue lay this track, and these sidings too.
//
//     A ---a--- B ---b--- C ---c--- D ---d--- E ---e--- F
//      dock 500                                far 100
pub fn open_line(industries: List<NewSiding>, yards: List<NewSiding> = []) -> TestClient {
  sue = signed_in("sue")
  lay_line(sue, ["a", "b", "c", "d", "e"])
  lay_siding(sue, "dock", "a", "industry", 500)
  lay_siding(sue, "far", "e", "industry", 100)
  for (name, stretch, length) in industries { lay_siding(sue, name, stretch, "industry", length) }
  for (name, stretch, length) in yards { lay_siding(sue, name, stretch, "yard", length) }
  sue
}

// The line, with two small yards at c. The local is at a, to stop at b and c, and a car that's
// delivered is then bound for y1.
pub fn line_with_small_yards(cars: List<NewCar>, coupled: List<Text> = []) -> TestClient {
  sue = open_line([("mill", "a", 100), ("farm", "b", 100), ("shed", "b", 100)], yards: [
    ("y1", "c", 50),
    ("y2", "c", 40),
  ])
  add_cars(sue, cars, then: "y1")
  dispatch(sue, "a", ["b", "c"], coupled)
  sue
}

// The line, with three yards and two towns: b is served from a, and d from e.
pub fn line_with_towns(cars: List<NewCar>) -> TestClient {
  sue = open_line([("mill", "b", 100), ("farm", "d", 100)], yards: [
    ("west", "a", 100),
    ("mid", "c", 100),
    ("east", "e", 100),
  ])
  expect serve(sue, "b", "a").status() == 200 and serve(sue, "d", "e").status() == 200
  add_cars(sue, cars)
  sue
}

// Lays the stretches end to end, between the ends A, B and so on.
pub fn lay_line(sue: TestClient, stretches: List<Text>) {
  for at, name in stretches {
    ends = "ABCDEF"[at..at + 2].char_list().map(letter => "{letter}")
    expect sue.put("/stretches/{name}", json.object().put("ends", ends).finish()).status() == 200
  }
}
