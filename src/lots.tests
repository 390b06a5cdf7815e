import ./samples { at, litho, lot_after, lot_on, names, run, waiver }
import ./wafers { WaiverError }

test "the deadline comes from whichever limit runs out first" {
  var lot = lot_after("")
  expect lot.deadline() is none
  run(edit lot, "clean", 0s)
  expect lot.deadline() == at(12h)
  run(edit lot, "coat", 9h)
  expect lot.deadline() == at(11h)
  run(edit lot, "expose", 11h)
  run(edit lot, "develop", 11h)
  expect lot.deadline() == at(12h)
  run(edit lot, "etch", 12h)
  expect lot.deadline() is none
}

test "a clock starts when its step ends, and a longer one runs on through other steps" {
  var lot = lot_after("clean")
  lot.make_move(:begin("coat"), at(1h))
  expect lot.deadline() == at(12h)
  lot.make_move(:finish("coat"), at(2h))
  expect lot.deadline() == at(4h)
  lot.make_move(:begin("expose"), at(3h))
  expect lot.wafers[0].total_overrun(at(13h)) == 1h
}

test "a move has to follow the route" {
  var lot = lot_after("clean")
  expect lot.make_move(:begin("expose"), at(0s)) fails :not_next("expose", "coat")
  expect lot.make_move(:finish("coat"), at(0s)) fails :not_in_step("coat")
  lot.make_move(:begin("coat"), at(0s))
  expect lot.make_move(:begin("expose"), at(0s)) fails :in_step("coat")
  expect lot.make_move(:finish("clean"), at(0s)) fails :not_in_step("clean")
  expect lot_after("clean coat expose develop etch clean") fails :route_finished
}

// The outstanding overruns of each wafer.
fn Lot.outstanding(self, elapsed: Duration) -> List<Text> {
  @wafers.map(wafer => {
    wafer.waits
      .filter(wait => wait.is_outstanding(at(elapsed)))
      .map(wait => "{wait.id()}")
      .join(" ")
  })
}

test "a waiver covers only the overrun and the wafers that it names" {
  var lot = lot_after("clean")
  run(edit lot, "coat", 10h)
  lot.waive(waiver("resist", 1, 30m, "W1 W3"), at(12h + 10m))
  expect lot.outstanding(12h + 10m) == ["surface#1", "surface#1 resist#1", "surface#1"]
}

test "a waiver moves a running clock's deadline, and runs out there" {
  var lot = lot_after("clean coat")
  lot.waive(waiver("resist", 1, 20m, "W1 W2 W3"), at(2h + 10m))
  expect lot.deadline() == at(2h + 20m)
  expect lot.outstanding(2h + 20m) == ["", "", ""]
  expect lot.outstanding(2h + 21m) == ["resist#1", "resist#1", "resist#1"]
  lot.waive(waiver("resist", 1, 30m, "W2"), at(2h + 21m))
  expect lot.outstanding(2h + 30m) == ["resist#1", "", "resist#1"]
}

test "an overrun can be waived after its clock has stopped, and still counts in the total" {
  var lot = lot_after("clean coat")
  lot.make_move(:begin("expose"), at(2h + 10m))
  lot.waive(waiver("resist", 1, 10m, "W1"), at(5h))
  expect lot.outstanding(6h) == ["", "resist#1", "resist#1"]
  expect lot.wafers[0].total_overrun(at(6h)) == 10m
}

test "a waiver has to fit an overrun that has begun" {
  var lot = lot_after("clean coat")
  late = at(2h + 10m)
  expect lot.waive(waiver("resist", 1, 30m, "W1"), at(2h)) fails WaiverError.no_such_overrun("W1")
  expect lot.waive(waiver("resist", 2, 30m, "W1"), late) fails WaiverError.no_such_overrun("W1")
  expect lot.waive(waiver("resist", 1, 9m, "W1"), late) fails WaiverError.too_short("W1")
  expect lot.waive(waiver("resist", 1, 31m, "W1"), late) fails WaiverError.above_max_waiver
  expect lot.waive(waiver("resist", 1, 30m, "W1 W9"), late) fails LotError.not_in_lot("W9")
  expect lot.waive(waiver("resist", 1, 30m, ""), late) fails LotError.no_wafers_named
}

test "a rework repairs its own limits, and the other clocks run on" {
  var lot = lot_after("clean coat")
  lot.make_move(:rework("recoat"), at(3h))
  expect lot.outstanding(3h) == ["", "", ""]
  expect lot.deadline() == at(12h)
  run(edit lot, "strip coat", 4h)
  expect lot.deadline() == at(6h)
  expect lot.wafers[0].total_overrun(at(6h)) == 1h
  expect lot.waive(waiver("resist", 1, 30m, "W1"), at(6h)) fails WaiverError.no_such_overrun("W1")
}

test "repeating a step doesn't restart a clock that the loop doesn't repair" {
  var lot = lot_after("clean coat")
  lot.make_move(:rework("reclean"), at(1h))
  run(edit lot, "clean coat", 90m)
  expect lot.deadline() == at(2h)
}

test "a waiver doesn't carry over to the next overrun of its limit" {
  var lot = lot_after("clean coat")
  lot.waive(waiver("resist", 1, 30m, "W1 W2 W3"), at(2h + 10m))
  lot.make_move(:rework("recoat"), at(2h + 20m))
  run(edit lot, "strip coat", 3h)
  expect lot.outstanding(5h + 1m) == ["resist#2", "resist#2", "resist#2"]
}

test "each wafer keeps its own rework count through splits and merges" {
  var lot = lot_after("clean")
  var child = lot.split(names("W2"))
  for _ in 0..2 {
    child.make_move(:rework("recoat"), at(1h))
    run(edit child, "strip", 1h)
  }

  lot = lot.merged_with(child)
  expect not lot.wafers.any(wafer => wafer.is_overworked)
  lot.make_move(:rework("recoat"), at(2h))
  expect lot.wafers.map(wafer => (wafer.name, wafer.reworks.size, wafer.is_overworked))
    == [("W1", 1, false), ("W3", 1, false), ("W2", 3, true)]
}

test "a rework needs a loop that's open to a lot between steps" {
  var lot = lot_after("clean coat expose develop")
  expect lot.make_move(:rework("polish"), at(0s)) fails :unknown_loop("polish")
  lot.make_move(:begin("etch"), at(0s))
  expect lot.make_move(:rework("recoat"), at(0s)) fails :in_step("etch")
  lot.make_move(:finish("etch"), at(0s))
  expect lot.make_move(:rework("recoat"), at(0s)) fails :loop_out_of_reach("recoat")
}

// Each wafer's running clocks, with the hour that each started.
fn Lot.clocks(self) -> List<Text> {
  @wafers.map(wafer => {
    wafer.waits
      .filter(wait => wait.stopped is none)
      .map(wait => "{wait.limit.name}@{wait.started.seconds() / 3600}")
      .join(" ")
  })
}

test "rejoining starts clocks in the route's order, and leaves a running one alone" {
  rules = [
    "limit ac from a to c within 1h",
    "limit xb from x to b within 1h",
    "limit ab from a to b within 1h",
    "limit ad from a to d within 9h",
    "limit bc from b to c within 1h",
    "loop redo via x back-to b allowed 1",
  ]

  var lot = lot_on(rules, after: "a b c")
  lot.make_move(:rework("redo"), at(1h))
  run(edit lot, "x", 2h)
  expect lot.clocks()[each(0, 1)] == "ad@0 ac@2 xb@2 ab@2"
}

test "a lot rejoins only when the steps of all its reworks are finished" {
  rules = [
    "limit ab from a to b within 1h",
    "loop long via x,y back-to c allowed 1",
    "loop direct back-to b allowed 1",
  ]

  var lot = lot_on(rules, after: "a b c")
  for name in ["long", "direct"] { lot.make_move(:rework(name), at(1h)) }
  run(edit lot, "x", 2h)
  lot.make_move(:begin("y"), at(3h))
  expect lot.deadline() is none
  var child = lot.split(names("W2"))
  child.make_move(:finish("y"), at(4h))
  expect child.clocks() == ["ab@4"]
}

test "a wafer still rejoins if it's merged, in its last rework step, with one on the route" {
  rules = [
    "limit ac from a to c within 9h",
    "loop touch-up via b back-to c allowed 1",
    "loop direct back-to b allowed 1",
  ]

  var lot = lot_on(rules, after: "a b c")
  var child = lot.split(names("W2"))
  lot.make_move(:rework("direct"), at(1h))
  child.make_move(:rework("touch-up"), at(1h))
  lot.make_move(:begin("b"), at(2h))
  child.make_move(:begin("b"), at(2h))
  var merged = if each(true, false) { lot.merged_with(child) } else { child.merged_with(lot) }
  merged.make_move(:finish("b"), at(3h))
  expect merged.clocks().sorted() == ["ac@1", "ac@3"]
}

test "a cancel leaves a lot just as it was before it began the step, however often" {
  route = litho()
  loops = ["recoat", "restrip"].map(name => ReworkLoop { ..route.loops[0], name })
  var lot = Lot(Frozen.of(Route("litho", route.steps, route.limits, loops)), names("W1 W2 W3"))
  run(edit lot, each("", "clean", "clean coat", "clean coat expose develop"), 0s)
  for rework in loops[..each(0..3)] {
    if lot.place.position > 0 { lot.make_move(:rework(rework.name), at(0s)) }
  }

  before = copy lot
  step = lot.route.next_step(lot.place) else panic("it isn't at the end")
  for elapsed in [1h, 3h, 20h] {
    lot.make_move(:begin(step), at(elapsed))
    lot.cancel(step)
    expect lot == before
  }
}

test "a lot rejoins its route when its last rework step is finished, and not when it's cancelled" {
  rules = ["limit ab from a to b within 1h", "loop redo via x back-to b allowed 1"]
  var lot = lot_on(rules, after: "a b c")
  lot.make_move(:rework("redo"), at(1h))
  lot.make_move(:begin("x"), at(2h))
  lot.cancel("x")
  expect lot.deadline() is none
  run(edit lot, "x", 3h)
  expect lot.clocks() == ["ab@3", "ab@3"]
}

// One lot, and the two that merged into it as they were before they began b. That's a route step
// for W1, and the last rework step for W2.
fn merged_in_b() -> (Lot, Lot, Lot) {
  rules = [
    "limit ab from a to b within 9h",
    "loop touch-up via b back-to c allowed 1",
    "loop direct back-to b allowed 2",
  ]

  var on_route = lot_on(rules, after: "a b c")
  var reworked = on_route.split(names("W2"))
  on_route.make_move(:rework("direct"), at(1h))
  reworked.make_move(:rework("touch-up"), at(1h))
  var lots = [copy on_route, copy reworked]
  for edit lot in lots { lot.make_move(:begin("b"), at(2h)) }
  kept = each(0, 1)
  (lots[kept].merged_with(lots[1 - kept]), on_route, reworked)
}

test "a step that's a rework step for only some wafers can be finished, but not cancelled" {
  var (lot, _, _) = merged_in_b()
  before = copy lot
  expect lot.cancel("c") fails :not_in_step("c")
  expect lot.cancel("b") fails :partly_reworking("b")
  expect lot == before
  lot.make_move(:finish("b"), at(3h))
  expect run(edit lot, "c d", 3h) succeeds
}

test "wafers that are split again before a cancel each go back to their own place" {
  var (lot, on_route, reworked) = merged_in_b()
  var child = lot.split(names("W2"))
  lot.cancel("b")
  child.cancel("b")
  expect lot == on_route
  expect child == reworked
}
