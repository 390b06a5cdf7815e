// What several modules' tests share.
import ./lots { Lot }
import ./routes { Limit, ReworkLoop, Route }
import ./wafers { OverrunId, Waiver }

pub fn at(elapsed: Duration) -> Moment { Moment.epoch() + elapsed }

pub fn names(words: Str) -> Set<Text> {
  var all = Set<Text>()
  for word in words.words() { all.add(word) }
  all
}

// The limit `surface` overlaps the other two.
pub fn litho() -> Route {
  limits = [
    Limit { name: "surface", from: "clean", to: "etch", max_wait: 12h, max_waiver: 2h },
    Limit { name: "resist", from: "coat", to: "expose", max_wait: 2h, max_waiver: 30m },
    Limit { name: "image", from: "expose", to: "develop", max_wait: 1h },
  ]

  loops = [
    ReworkLoop {
      name: "recoat",
      back_to: "coat",
      until: "etch",
      steps: ["strip"],
      repairs: ["resist", "image"],
      allowed: 2,
    },
    ReworkLoop {
      name: "reclean",
      back_to: "clean",
      until: "etch",
      repairs: ["surface"],
      allowed: 1,
    },
  ]

  steps: List<Text> = ["clean", "coat", "expose", "develop", "etch"]
  Route("litho", steps, limits, loops) catch e { panic("{e}") }
}

pub fn waiver(limit: Str, number: Int, up_to: Duration, wafers: Str) -> Waiver {
  Waiver { overrun: OverrunId { limit, number }, up_to, wafers: names(wafers) }
}

// Begins and finishes each step in no time.
pub fn run(edit lot: Lot, steps: Str, elapsed: Duration) {
  for step in steps.words() {
    lot.make_move(:begin(step), at(elapsed))
    lot.make_move(:finish(step), at(elapsed))
  }
}

pub fn lot_after(steps: Str) -> Lot {
  var lot = Lot(Frozen.of(litho()), names("W1 W2 W3"))
  run(edit lot, steps, 0s)
  lot
}
