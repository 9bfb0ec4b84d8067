// The things that a model railroad is made of, as plain values.
import json { Json }
import unicode

// People read these aloud and put them in paths, as in "ATSF 1234" or "Barrow-Mill".
pub type Name = Text
  where is_name(it), "must be 1 to 40 characters, with no slash and no space at either end"

fn is_name(text: Str) -> Bool {
  1 <= text.char_count() <= 40
    and unicode.trim(text) == text
    and text is not "." | ".."
    and not text.chars.any(c => c == '/' or c.is_unsafe_to_print())
}

// What a car or a train is named when it's added. Later requests have the name in their path, so
// one that the server won't read there could never be removed. Name is saved, and can't be
// narrowed.
pub type NewName = Name where fits_in_path(it), "must be a name that can be sent in a path"

fn fits_in_path(name: Str) -> Bool {
  name != "\u{FFFD}" and not name.split_in(ascii_set("\\;")).any(piece => piece is "." | "..")
}

pub type Ends = List<Name> where 1 <= it.size <= 16, "must list 1 to 16 ends"

// A piece of running track, which is what a warrant covers. Its `ends` are the names of the points
// where it stops. Most have two, and a junction or a crossing has more. It's `served_from` the
// stretch whose yard sends out the trains that work it.
pub data Stretch { ends: Ends, served_from: Text? = none }

pub fn Stretch.adjoins(self, other: Stretch) -> Bool { @ends.any(end => other.ends.has(end)) }

// In whatever unit the club measures in, such as scale feet.
pub type Length = Int where 1 <= it <= 1_000_000

// Cars that can't reach their destination yet wait on a yard's sidings.
pub type SidingKind = industry | yard
pub SidingKind is Json

// A side track, which is worked from one stretch. `occupied` is its cars' combined length.
pub data Siding { stretch: Text, kind: SidingKind, length: Length, occupied: Int = 0 }
  where occupied <= length

pub fn Siding.room(self) -> Int { @length - @occupied }

// The stretches that a train has still to stop at, in order. It may pass through others on the way.
pub type Route = List<Name> where it.size <= 200, "must list at most 200 stops"

pub data CrewMember { id: Text, name: Text }

// `at` is the stretch that it stands on, and `run` is an id for its trip along the route.
// `is_corrected` says that it was put there by a correction, and hasn't moved since.
pub data Train {
  at: Text,
  route: Route,
  crew: List<CrewMember>,
  run: Text,
  is_corrected: Bool = false,
}

// Reaching the next stop takes it off the route.
pub fn Train.arrive(edit self, stretch: Str) {
  @at = stretch
  @route = stops_ahead(@route, stretch)
  @is_corrected = false
}

// Changing the route on the way continues the run. Once the route is done, one that goes somewhere
// is a new run, unless it follows a correction: a mistaken report may have taken the last stop off.
pub fn Train.set_route(edit self, route: Route, new_run: Str) {
  ahead = stops_ahead(route, @at)
  if @route.is_empty() and not ahead.is_empty() and not @is_corrected { @run = new_run }
  @route = ahead
}

fn stops_ahead(route: Route, at: Str) -> Route {
  reached = route.find_where(stop => stop != at) else route.size
  copy route[reached..]
}

// A car has just one of these, so it can't be in two places.
pub type Place = siding(Name) | train(Name)
pub Place is Json

// The sidings that a car goes to in turn. After the fourth, it starts again.
pub type Waybill = List<Name> where it.size == 4, "must list four sidings"
pub type Step = Int where 1 <= it <= 4

// `left_on_run` is the run that last spotted it, by a report or by a correction.
pub data Car {
  length: Length,
  place: Place,
  waybill: Waybill,
  step: Step = 1,
  left_on_run: Text? = none,
}

pub fn Car.destination(self) -> Name { @waybill[@step - 1] }

pub fn Car.next_step(self) -> Step {
  if @step == 4 { 1 } else { @step + 1 }
}

// The car as it is once it has been left on that siding.
pub fn Car.spotted_on(self, siding: Name, run: Str) -> Car {
  step = if siding == @destination() { @next_step() } else { @step }
  Car { ..self, place: :siding(siding), step, left_on_run: run }
}

pub fn Car.is_on(self, siding: Str) -> Bool { @place is :siding(name) and name == siding }
pub fn Car.is_in(self, train: Str) -> Bool { @place is :train(name) and name == train }

// A spot whose `siding` isn't the car's `destination` leaves it to wait in a yard.
pub data Job { car: Text, siding: Text, destination: Text }

// The pickups come first, since they make room for the spots.
pub data Stop { stretch: Text, pickups: List<Job> = [], spots: List<Job> = [] }

// The first stop is where the train stands. `stay_aboard` has the cars with nowhere to go.
pub data SwitchList { stops: List<Stop>, stay_aboard: List<Text> = [] }
pub SwitchList is Json

// The list that stood just before a train's last `report`.
pub data KeptList { list: SwitchList, report: Move }

// What it takes to undo a report. `earlier_list` is the kept list that the report replaced.
pub data LastReport { change: Change, earlier_list: KeptList? }

// A report's move, with the earlier values of the other fields that it can change.
pub type Change =
  | car(move: CarMove, left_on_run: Text?)
  | train(move: TrainMove, route: Route, is_corrected: Bool)

pub data CarMove { car: Text, from: Place, to: Place, from_step: Step, to_step: Step }
pub data TrainMove { train: Text, from: Text, to: Text }

pub type Move = car(CarMove) | train(TrainMove)
pub Move is Json { tag = :member("type") }

pub type Reason = Text where not it.is_blank() and it.size <= 1_000, "must be 1 to 1,000 bytes"

// One line of the history. `by` is a member's name, and only a correction has a `correction`.
pub data Report { time: Moment, by: Text, move: Move, correction: Reason? = none }
