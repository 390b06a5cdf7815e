import ./samples { at, lot_on, names, run, waiver }

test "a step ends after its time, or now if that's later" {
  var lot = lot_on(["takes a 1h"])
  expect step_end(lot, at(0s)) is none
  lot.make_move(:begin("a"), at(1h))
  expect step_end(lot, at(90m)) == at(2h)
  expect step_end(lot, at(3h)) == at(3h)
  lot.make_move(:finish("a"), at(90m))
  expect step_end(lot, at(90m)) is none
  lot.make_move(:begin("b"), at(100m))
  expect step_end(lot, at(100m)) == at(100m)
}

test "a split keeps the step's beginning, and a merge takes the later one" {
  var early = lot_on(["takes b 2h"])
  run(edit early, "a", 0s)
  var late = early.split(names("W2"))
  early.make_move(:begin("b"), at(1h))
  late.make_move(:begin("b"), at(2h))
  var merged = if each(true, false) { early.merged_with(late) } else { late.merged_with(early) }
  expect step_end(merged, at(2h)) == at(4h)
  child = merged.split(names("W1"))
  expect step_end(child, at(3h)) == at(4h)
}

fn forecast_at(lot: Lot, elapsed: Duration) -> Forecast {
  Forecast(lot, verdicts.allowed_moves(lot, at(elapsed)), at(elapsed))
}

fn due(elapsed: Duration, limit: Str) -> StartBy { StartBy { at: at(elapsed), limit } }

test "a lot has to start in time for the steps that it has yet to begin" {
  var lot = lot_on(["takes a 1m b 1h c 2h d 4h", "limit ad from a to d within 10h"])
  expect forecast_at(lot, 0s).start_by is none
  run(edit lot, "a", 0s)
  expect forecast_at(lot, 0s).start_by == due(7h, "ad")
  lot.make_move(:begin("b"), at(1h))
  expect forecast_at(lot, 1h).start_by == due(8h, "ad")
  lot.make_move(:finish("b"), at(1h))
  run(edit lot, "c", 1h)
  expect forecast_at(lot, 20h).start_by == due(10h, "ad")
}

test "a tie goes to the route's first limit, and not to the first clock to start" {
  var lot =
    lot_on(["takes c 1h", "limit bc from b to c within 2h", "limit ad from a to d within 4h"])

  run(edit lot, "a", 0s)
  run(edit lot, "b", 1h)
  expect forecast_at(lot, 1h).start_by == due(3h, "bc")
}

test "a waiver moves the start-by time once every wafer has it" {
  var lot = lot_on(["takes b 30m", "limit ac from a to c within 1h waivable 2h"])
  run(edit lot, "a", 0s)
  (first, second) = each(("W1", "W2"), ("W2", "W1"))
  lot.waive(waiver("ac", 1, 2h, first), at(61m))
  expect forecast_at(lot, 61m).start_by == due(30m, "ac")
  lot.waive(waiver("ac", 1, 1h, second), at(61m))
  expect forecast_at(lot, 61m).start_by == due(90m, "ac")
}

test "rework steps count, up to the first that stops the clock" {
  var lot = lot_on([
    "takes b 1h c 2h x 10m",
    "limit ac from a to c within 5h",
    "loop redo via x,x,c,x back-to b allowed 1",
  ])

  run(edit lot, "a", 0s)
  lot.make_move(:rework("redo"), at(0s))
  expect forecast_at(lot, 0s).start_by == due(4h + 40m, "ac")
}

test "a start-by time is right even if its deadline is too far off to be a Moment" {
  var lot = lot_on(["takes b 30000y", "limit ac from a to c within 30000y1h"])
  run(edit lot, "a", 0s)
  expect forecast_at(lot, 0s).start_by == due(1h, "ac")
}

test "a clock is missed just after its start-by time, and can be waived up to its limit" {
  var lot = lot_on(["takes b 1h", "limit ac from a to c within 2h waivable 30m"])
  run(edit lot, "a", 0s)
  wait = lot.wafers[0].waits[0]
  expect miss_at_best(lot, wait, at(1h)) is none
  expect miss_at_best(lot, wait, at(1h + 1us)) == Miss { overrun: 1us, is_too_long_to_waive: false }
  expect miss_at_best(lot, wait, at(90m)) == Miss { overrun: 30m, is_too_long_to_waive: false }
  expect miss_at_best(lot, wait, at(90m + 1us))?.is_too_long_to_waive == true
}

test "nothing is forecast for a late clock that the lot could stop now, or that has stopped" {
  var lot =
    lot_on(["takes b 1h", "limit ac from a to c within 2h", "loop redo back-to a allowed 1"])
  run(edit lot, "a b", 0s)
  expect miss_at_best(lot, lot.wafers[0].waits[0], at(5h)) is none
  run(edit lot, "c", 5h)
  lot.make_move(:rework("redo"), at(5h))
  expect miss_at_best(lot, lot.wafers[0].waits[0], at(5h)) is none
}

test "one wafer may set a rework's start-by time, and another be the one that it would lose" {
  var older = lot_on([
    "takes x 90m",
    "limit ac from a to c within 2h waivable 1h",
    "loop redo via x back-to b allowed 1",
  ])

  var newer = older.split(names("W2"))
  run(edit older, "a", 0s)
  run(edit newer, "a", 45m)
  older.waive(waiver("ac", 1, 1h, "W1"), at(2h + 10m))
  var lot = if each(true, false) { older.merged_with(newer) } else { newer.merged_with(older) }
  if each(true, false) { lot.hold("review") }
  expect forecast_at(lot, 2h + 10m).reworks
    == [ReworkForecast { loop_name: "redo", start_by: due(75m, "ac"), too_long_to_waive: ["ac"] }]
}
