import ./samples { at, litho, names }

fn Fab.record(edit self, elapsed: Duration, lot: Str, action: Action) {
  @apply(Event { at: at(elapsed), lot, action })
}

// Begins and finishes each step in no time.
fn Fab.run(edit self, elapsed: Duration, lot: Str, steps: Str) {
  for step in steps.words() {
    @record(elapsed, lot, :move(:begin(step)))
    @record(elapsed, lot, :move(:finish(step)))
  }
}

// Lot A has been cleaned, and lot B hasn't.
fn two_lots() -> Fab {
  var fab = Fab()
  fab.add_route(litho())
  fab.record(0s, "A", :start("litho", names("A1 A2 A3")))
  fab.record(0s, "B", :start("litho", names("B1 B2")))
  fab.run(1h, "A", "clean")
  fab
}

test "each lot has its own clocks" {
  var fab = two_lots()
  fab.run(2h, "B", "clean coat")
  expect fab.lots["A"].deadline() == at(13h)
  expect fab.lots["B"].deadline() == at(4h)
}

test "a new lot needs a new name, a route and new wafers" {
  var fab = two_lots()
  expect fab.record(1h, "A", :start("litho", names("C1"))) fails FabError.lot_exists("A")
  expect fab.record(1h, "C", :start("x", names("C1"))) fails FabError.unknown_route("x")
  expect fab.record(1h, "C", :start("litho", names(""))) fails FabError.no_wafers
  expect fab.record(1h, "C", :start("litho", names("C1 A2"))) fails FabError.wafer_exists("A2")
  expect fab.add_route(litho()) fails :route_exists("litho")
}

test "an event names a lot, and can't go back in time" {
  var fab = two_lots()
  expect fab.run(1h, "C", "clean") fails FabError.unknown_lot("C")
  expect fab.run(59m, "B", "clean") fails FabError.before_last_event(at(1h))
  expect fab.run(1h, "B", "clean") succeeds
}

test "a split lot keeps its clocks" {
  var fab = two_lots()
  fab.record(5h, "A", :split("C", names("A3 A1")))
  expect fab.lots["C"].wafers.map(wafer => wafer.name) == ["A1", "A3"]
  expect fab.lots["A"].wafers.map(wafer => wafer.name) == ["A2"]
  expect fab.lots[each("A", "C")].deadline() == at(13h)
}

test "a merged lot has the earlier deadline, and each wafer keeps its own" {
  var fab = two_lots()
  fab.run(4h, "B", "clean")
  fab.record(5h, "B", :merge("A"))
  expect not fab.lots.has("A")
  expect fab.lots["B"].deadline() == at(13h)
  fab.record(6h, "B", :split("A", names("B1 B2")))
  expect fab.lots["A"].deadline() == at(16h)
}

test "a split needs a new name, and some of the lot's wafers" {
  var fab = two_lots()
  expect fab.record(1h, "A", :split("B", names("A1"))) fails FabError.lot_exists("B")
  expect fab.record(1h, "A", :split("C", names("A1 B1"))) fails LotError.not_in_lot("B1")
  expect fab.record(1h, "A", :split("C", names(""))) fails LotError.no_wafers_named
  expect fab.record(1h, "A", :split("C", names("A1 A2 A3"))) fails LotError.nothing_left
}

test "a merge needs two lots at the same place on the same route" {
  var fab = two_lots()
  expect fab.record(1h, "A", :merge("A")) fails FabError.merge_with_itself
  expect fab.record(1h, "A", :merge("C")) fails FabError.unknown_lot("C")
  expect fab.record(1h, "A", :merge("B")) fails LotError.different_places
  fab.record(1h, "B", :move(:begin("clean")))
  expect fab.record(1h, "A", :merge("B")) fails LotError.different_places

  fab.add_route(Route("other", litho().steps, [], []))
  fab.record(1h, "C", :start("other", names("C1")))
  fab.run(1h, "C", "clean")
  expect fab.record(1h, "A", :merge("C")) fails LotError.different_places
}

test "holds follow the wafers, and are released one lot at a time" {
  var fab = two_lots()
  fab.record(2h, "A", :hold("particles"))
  expect fab.record(2h, "A", :hold("particles")) fails LotError.already_held("particles")
  fab.record(2h, "A", :split("C", names("A1")))
  fab.record(3h, "A", :release("particles"))
  expect fab.record(3h, "A", :release("particles")) fails LotError.not_held("particles")
  fab.record(4h, "A", :merge("C"))
  expect fab.lots["A"].holds == names("particles")
  expect fab.lots["A"].deadline() == at(13h)
}

test "a lot with two holds stays put until both are released" {
  var fab = two_lots()
  for hold in ["particles", "audit"] { fab.record(2h, "A", :hold(hold)) }
  (first, second) = each(("particles", "audit"), ("audit", "particles"))
  fab.record(3h, "A", :release(first))
  expect fab.lots["A"].holds == names(second)
  expect fab.status("A", at(3h)).moves.is_empty()
  fab.record(3h, "A", :release(second))
  expect fab.status("A", at(3h)).moves.has(:begin("coat"))
}

test "wafers that are split off after a rework still have its steps to do" {
  var fab = two_lots()
  fab.run(1h, "A", "coat")
  fab.record(4h, "A", :move(:rework("recoat")))
  fab.record(4h, "A", :split("C", names("A1")))
  lot = each("A", "C")
  expect fab.run(4h, lot, "coat") fails LotError.not_next("coat", "strip")
  expect fab.run(4h, lot, "strip coat") succeeds
}

test "a lot that has yet to be stripped can't merge with one that won't be" {
  var fab = two_lots()
  fab.run(1h, "B", "clean coat")
  fab.record(4h, "B", :move(:rework("recoat")))
  (kept, joining) = each(("A", "B"), ("B", "A"))
  expect fab.record(4h, kept, :merge(joining)) fails LotError.different_places
  fab.run(4h, "B", "strip")
  expect fab.record(4h, kept, :merge(joining)) succeeds
}

test "a scrapped wafer no longer sets the deadline, and can't come back" {
  var fab = two_lots()
  fab.run(4h, "B", "clean")
  fab.record(5h, "B", :merge("A"))
  fab.record(6h, "B", :scrap(names("A1 A2 A3")))
  expect fab.lots["B"].deadline() == at(16h)
  expect fab.record(6h, "B", :scrap(names("A1"))) fails LotError.not_in_lot("A1")
  expect fab.record(6h, "A", :start("litho", names("A1"))) fails FabError.wafer_exists("A1")
  fab.record(7h, "B", :scrap(names("B1 B2")))
  expect fab.lots.is_empty()
  expect fab.scrapped.map(scrapped => scrapped.wafer.name) == ["A1", "A2", "A3", "B1", "B2"]
}

test "a status says how long a lot has left, and what it needs" {
  fab = two_lots()
  expect fab.status("A", at(14h)) == Status {
    need: :waiver,
    wafer_needs: [("A1", :waiver), ("A2", :waiver), ("A3", :waiver)],
    moves: [:rework("recoat"), :rework("reclean")],
    deadline: at(13h),
    time_left: -1h,
    forecast: Forecast {
      step_end: none,
      start_by: forecasts.StartBy { at: at(13h), limit: "surface" },
      reworks: [],
    },
  }

  expect fab.status("A", at(10h)).time_left == 3h
  expect fab.status("B", at(10h)).time_left is none
  expect fab.status("A", at(59m)) fails :before_last_event(at(1h))
  expect fab.status("C", at(1h)) fails :unknown_lot("C")
}

test "a late move is replayed as a breach, and its overrun stays outstanding" {
  var fab = two_lots()
  fab.run(1h, "A", "coat")
  expect fab.breaches.is_empty()
  fab.run(4h, "A", "expose")
  objections: List<Objection> = [:needs_engineer(["A1", "A2", "A3"])]
  expect fab.breaches == [Breach { at: at(4h), lot: "A", move: :begin("expose"), objections }]
  expect fab.status("A", at(4h)).need == :rework
}

test "a cancel needs a lot that's in that step" {
  var fab = two_lots()
  expect fab.record(1h, "C", :cancel("coat")) fails FabError.unknown_lot("C")
  expect fab.record(1h, "A", :cancel("clean")) fails LotError.not_in_step("clean")
  expect fab.record(1h, "A", :cancel("coat")) fails LotError.not_in_step("coat")
  fab.record(1h, "A", :move(:begin("coat")))
  expect fab.record(1h, "A", :cancel("clean")) fails LotError.not_in_step("clean")
  fab.record(1h, "A", :cancel("coat"))
  expect fab.record(1h, "A", :cancel("coat")) fails LotError.not_in_step("coat")
  expect fab.record(1h, "A", :move(:finish("coat"))) fails LotError.not_in_step("coat")
}

test "a wafer that was in time for a cancelled step can be late for it after all" {
  var fab = two_lots()
  fab.run(1h, "A", "coat")
  fab.record(2h, "A", :move(:begin("expose")))
  fab.record(3h + 10m, "A", :cancel("expose"))
  expect fab.breaches.is_empty()
  expect fab.status("A", at(3h + 10m)).deadline == at(3h)
  expect fab.status("A", at(3h + 10m)).need == :waiver
  fab.run(3h + 20m, "A", "expose")
  expect fab.breaches.map(breach => breach.at) == [at(3h + 20m)]
  expect fab.lots["A"].wafers[0].total_overrun(at(4h)) == 20m
}

test "lots that merged during a step get their own clocks back from a cancel" {
  var fab = two_lots()
  fab.run(1h, "A", "coat")
  fab.run(2h, "B", "clean coat")
  for lot in ["A", "B"] { fab.record(3h + 10m, lot, :move(:begin("expose"))) }
  fab.record(3h + 20m, "B", :merge("A"))
  fab.record(3h + 30m, "B", :cancel("expose"))
  expect fab.lots["B"].wafers.map(wafer => wafer.deadline() else panic("it's waiting"))
    == [at(4h), at(4h), at(3h), at(3h), at(3h)]
}

test "a cancel reopens a loop that its step had closed, which can save a wafer" {
  var fab = two_lots()
  fab.run(1h, "A", "coat")
  fab.run(4h, "A", "expose develop")
  fab.record(4h, "A", :move(:begin("etch")))
  expect fab.status("A", at(4h)).need == :scrap
  fab.record(4h, "A", :cancel("etch"))
  expect fab.status("A", at(4h)).need == :rework
}

test "a loop can't be repeated on hold, with no allowance left, or by way of another loop" {
  var fab = two_lots()
  fab.record(1h, "B", :move(:rework("reclean")))
  expect fab.record(1h, "B", :move(:rework("reclean"))) fails LotError.repeated_rework("reclean")

  fab.record(1h, "A", :move(:rework("recoat")))
  fab.record(1h, "A", :hold("audit"))
  expect fab.record(1h, "A", :move(:rework("recoat"))) fails LotError.repeated_rework("recoat")
  expect fab.breaches.is_empty()

  fab.add_route(Route("other", ["a"], [], ["x", "y"].map(name => {
    routes.ReworkLoop { name, back_to: "a", allowed: 2 }
  })))

  fab.record(1h, "C", :start("other", names("C1")))
  for name in ["x", "y"] { fab.record(1h, "C", :move(:rework(name))) }
  expect fab.record(1h, "C", :move(:rework("x"))) fails LotError.repeated_rework("x")
}
