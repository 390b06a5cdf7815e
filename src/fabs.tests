import ./samples { at, litho, names }

fn Fab.record(edit self, elapsed: Duration, lot: Str, action: Action) {
  @apply(Event { at: at(elapsed), lot, action })
}

// Begins and finishes each step in no time.
fn Fab.run(edit self, elapsed: Duration, lot: Str, steps: Str) {
  for step in steps.words() {
    @record(elapsed, lot, :move(:begin(step)))
    @record(elapsed, lot, :move(:finish(step)))
  }
}

// Lot A has been cleaned, and lot B hasn't.
fn two_lots() -> Fab {
  var fab = Fab()
  fab.add_route(litho())
  fab.record(0s, "A", :start("litho", names("A1 A2 A3")))
  fab.record(0s, "B", :start("litho", names("B1 B2")))
  fab.run(1h, "A", "clean")
  fab
}

test "each lot has its own clocks" {
  var fab = two_lots()
  fab.run(2h, "B", "clean coat")
  expect fab.lots["A"].deadline() == at(13h)
  expect fab.lots["B"].deadline() == at(4h)
}

test "a new lot needs a new name, a route and new wafers" {
  var fab = two_lots()
  expect fab.record(1h, "A", :start("litho", names("C1"))) fails FabError.lot_exists("A")
  expect fab.record(1h, "C", :start("x", names("C1"))) fails FabError.unknown_route("x")
  expect fab.record(1h, "C", :start("litho", names(""))) fails FabError.no_wafers
  expect fab.record(1h, "C", :start("litho", names("C1 A2"))) fails FabError.wafer_exists("A2")
  expect fab.add_route(litho()) fails :route_exists("litho")
}

test "an event names a lot, and can't go back in time" {
  var fab = two_lots()
  expect fab.run(1h, "C", "clean") fails FabError.unknown_lot("C")
  expect fab.run(59m, "B", "clean") fails FabError.before_last_event(at(1h))
  expect fab.run(1h, "B", "clean") succeeds
}
