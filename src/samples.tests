// What several modules' tests share.
import ./fabs { Event }
import ./lots { Lot }
import ./notation
import ./routes { Limit, ReworkLoop, Route }
import ./wafers { OverrunId, Waiver }

pub fn at(elapsed: Duration) -> Moment { Moment.epoch() + elapsed }

pub fn names(words: Str) -> Set<Text> {
  var all = Set<Text>()
  for word in words.words() { all.add(word) }
  all
}

// The limit `surface` overlaps the other two.
pub fn litho() -> Route {
  limits = [
    Limit { name: "surface", from: "clean", to: "etch", max_wait: 12h, max_waiver: 2h },
    Limit { name: "resist", from: "coat", to: "expose", max_wait: 2h, max_waiver: 30m },
    Limit { name: "image", from: "expose", to: "develop", max_wait: 1h },
  ]

  loops = [
    ReworkLoop {
      name: "recoat",
      back_to: "coat",
      until: "etch",
      steps: ["strip"],
      repairs: ["resist", "image"],
      allowed: 2,
    },
    ReworkLoop {
      name: "reclean",
      back_to: "clean",
      until: "etch",
      repairs: ["surface"],
      allowed: 1,
    },
  ]

  steps: List<Text> = ["clean", "coat", "expose", "develop", "etch"]
  Route("litho", steps, limits, loops) catch e { panic("{e}") }
}

pub fn waiver(limit: Str, number: Int, up_to: Duration, wafers: Str) -> Waiver {
  Waiver { overrun: OverrunId { limit, number }, up_to, wafers: names(wafers) }
}

// Begins and finishes each step in no time.
pub fn run(edit lot: Lot, steps: Str, elapsed: Duration) {
  for step in steps.words() {
    lot.make_move(:begin(step), at(elapsed))
    lot.make_move(:finish(step), at(elapsed))
  }
}

pub fn lot_after(steps: Str) -> Lot {
  var lot = Lot(Frozen.of(litho()), names("W1 W2 W3"))
  run(edit lot, steps, 0s)
  lot
}

// The route `r`, with the steps `a b c d` and these lines of times, limits and loops.
pub fn route_with(rules: [Str]) -> Route {
  notation.read_routes("route r\nsteps a b c d\n{rules.join("\n")}")[0]
}

// A lot of two wafers on that route, which has been through the steps in `after` in no time.
pub fn lot_on(rules: [Str], after: Str = "") -> Lot {
  var lot = Lot(Frozen.of(route_with(rules)), names("W1 W2"))
  run(edit lot, after, 0s)
  lot
}

// Reads a history in short form. A line has a time on the first day, a lot, and one or more of its
// actions, as in `01:30 A begin a, finish a`.
pub fn events_of(history: Str) -> List<Event> {
  var events = List<Event>()
  for line in history.lines() {
    (time, some(rest)) = line.cut(' ') else panic("a line begins with a time")
    (lot, some(actions)) = rest.cut(' ') else panic("a lot comes after the time")
    for action in actions.split(',') {
      event = notation.read_event("1970-01-01T{time}:00Z {lot} {action}")
      events.push(event else panic("the line isn't blank"))
    }
  }

  events
}
