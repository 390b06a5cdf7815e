import ./notation
import ./samples { at, names, run }

// A new lot on the route `a b c d`, with these times, limits and loops.
fn lot_on(rules: [Str]) -> Lot {
  route = notation.read_routes("route r\nsteps a b c d\n{rules.join("\n")}")[0]
  Lot(Frozen.of(route), names("W1 W2"))
}

test "a step ends after its time, or now if that's later" {
  var lot = lot_on(["takes a 1h"])
  expect step_end(lot, at(0s)) is none
  lot.make_move(:begin("a"), at(1h))
  expect step_end(lot, at(90m)) == at(2h)
  expect step_end(lot, at(3h)) == at(3h)
  lot.make_move(:finish("a"), at(90m))
  expect step_end(lot, at(90m)) is none
  lot.make_move(:begin("b"), at(100m))
  expect step_end(lot, at(100m)) == at(100m)
}

test "a split keeps the step's beginning, and a merge takes the later one" {
  var early = lot_on(["takes b 2h"])
  run(edit early, "a", 0s)
  var late = early.split(names("W2"))
  early.make_move(:begin("b"), at(1h))
  late.make_move(:begin("b"), at(2h))
  var merged = if each(true, false) { early.merged_with(late) } else { late.merged_with(early) }
  expect step_end(merged, at(2h)) == at(4h)
  child = merged.split(names("W1"))
  expect step_end(child, at(3h)) == at(4h)
}
