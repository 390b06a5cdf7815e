import ./routes { Route }
import ./samples { at, litho, lot_after, names, run, waiver }

fn needs(lot: Lot, elapsed: Duration) -> List<Need> {
  lot.wafers.map(wafer => wafer_need(lot, wafer, at(elapsed)))
}

// A lot that's waiting to be coated, in which W3 has no recoats left.
fn partly_reworked() -> Lot {
  var lot = lot_after("clean")
  var child = lot.split(names("W3"))
  for _ in 0..2 {
    child.make_move(:rework("recoat"), at(0s))
    run(edit child, "strip", 0s)
  }

  lot.merged_with(child)
}

test "a waiting lot needs nothing, then a waiver, then rework" {
  lot = lot_after("clean coat")
  expect [2h, 2h + 1us, 150m, 150m + 1us].map(elapsed => lot_need(lot, at(elapsed)))
    == [:nothing, :waiver, :waiver, :rework]
}

test "each wafer has its own need, and the lot has the worst" {
  var lot = partly_reworked()
  run(edit lot, "coat", 0s)
  lot.waive(waiver("resist", 1, 30m, "W1"), at(130m))
  expect needs(lot, 130m) == [:nothing, :waiver, :waiver]
  expect needs(lot, 3h) == [:rework, :rework, :scrap]
  expect lot_need(lot, at(3h)) == :scrap
}

test "an overrun can be reworked until the loop closes" {
  var lot = lot_after("clean coat")
  run(edit lot, "expose", 3h)
  lot.make_move(:begin("develop"), at(3h))
  expect lot_need(lot, at(3h)) == :rework
  lot.make_move(:finish("develop"), at(3h))
  lot.make_move(:begin("etch"), at(3h))
  expect lot_need(lot, at(3h)) == :scrap
}

test "two overruns may need two loops" {
  var lot = lot_after("clean coat")
  for name in ["recoat", "reclean"] {
    expect lot_need(lot, at(15h)) == :rework
    lot.make_move(:rework(name), at(15h))
  }

  expect lot_need(lot, at(15h)) == :nothing
}

test "a wafer that was reworked once too often needs scrapping" {
  var lot = partly_reworked()
  lot.make_move(:rework("recoat"), at(0s))
  expect needs(lot, 0s) == [:nothing, :nothing, :scrap]
}

test "a lot may continue until its deadline, and again once it's waived" {
  var lot = lot_after("clean coat")
  expect allowed_moves(lot, at(2h)) == [:begin("expose"), :rework("recoat"), :rework("reclean")]
  expect allowed_moves(lot, at(130m)) == [:rework("recoat"), :rework("reclean")]
  lot.waive(waiver("resist", 1, 30m, "W1 W3"), at(130m))
  expect objections_to(lot, :begin("expose"), at(130m)) == [:needs_engineer(["W2"])]
  _ = lot.split(names("W2"))
  expect allowed_moves(lot, at(130m)).has(:begin("expose"))
}

test "a held lot may only finish the step that it's in" {
  var lot = lot_after("clean")
  lot.make_move(:begin("coat"), at(0s))
  lot.hold("particles")
  expect allowed_moves(lot, at(0s)) == [:finish("coat")]
  lot.make_move(:finish("coat"), at(0s))
  expect allowed_moves(lot, at(0s)).is_empty()
  expect objections_to(lot, each(Move.begin("expose"), :rework("recoat")), at(0s)) == [:on_hold]
}

test "one wafer with no reworks left keeps its lot out of that loop" {
  lot = partly_reworked()
  expect objections_to(lot, :rework("recoat"), at(0s)) == [:no_reworks_left(["W3"])]
  expect allowed_moves(lot, at(0s)) == [:begin("coat"), :rework("reclean")]
}

test "a lot may not take a loop that puts its remedy out of reach" {
  lot = lot_after("clean coat")
  expect objections_to(lot, :rework("reclean"), at(3h)) == [:beyond_saving(["W1", "W2", "W3"])]
  expect allowed_moves(lot, at(3h)) == [:rework("recoat")]
}

test "a rework has every reason against it, with each wafer under the first that fits" {
  var lot = Lot(Frozen.of(litho()), names("late"))
  run(edit lot, "clean coat", 0s)
  for (name, loop_name, times, coated) in [
    ("lost", "recoat", 2, 0h),
    ("good", "recoat", 0, 2h),
    ("spent", "reclean", 2, 0h),
  ] {
    var other = Lot(lot.route, names(name))
    run(edit other, "clean", 0s)
    for _ in 0..times {
      other.make_move(:rework(loop_name), at(0s))
      run(edit other, if loop_name == "recoat" { "strip" } else { "clean" }, 0s)
    }

    run(edit other, "coat", coated)
    lot = lot.merged_with(other)
  }

  lot.hold("audit")
  expect objections_to(lot, :rework("reclean"), at(3h))
    == [:on_hold, :no_reworks_left(["spent"]), :already_lost(["lost"]), :beyond_saving(["late"])]
}

test "a lot at the end of its route has no moves" {
  lot = lot_after("clean coat expose develop etch")
  expect allowed_moves(lot, at(0s)).is_empty()
  expect objections_to(lot, :begin("clean"), at(0s)) fails :route_finished
}

test "a wafer isn't scrapped if one loop leads back to another that repairs it" {
  route = litho()
  early_reclean = ReworkLoop { ..route.loops[1], until: "coat" }
  loops = [copy route.loops[0], early_reclean]
  var lot = Lot(Frozen.of(Route("litho", route.steps, route.limits, loops)), names("W1"))
  run(edit lot, "clean coat expose develop", 0s)
  expect lot_need(lot, at(15h)) == :rework
  expect allowed_moves(lot, at(15h)) == [:rework("recoat")]
  lot.make_move(:rework("recoat"), at(15h))
  lot.make_move(:rework("reclean"), at(15h))
  expect allowed_moves(lot, at(15h)) == [:begin("strip")]
}

test "one loop may open another that goes back to the same step, whichever is listed first" {
  long = ReworkLoop { name: "long", back_to: "a", allowed: 1 }
  short = ReworkLoop { name: "short", back_to: "a", until: "b", repairs: ["ab"], allowed: 1 }
  loops = each([long, short], [short, long])
  limits = [routes.Limit { name: "ab", from: "a", to: "b", max_wait: 1h }]
  var lot = Lot(Frozen.of(Route("r", ["a", "b"], limits, loops)), names("W1"))
  run(edit lot, "a", 0s)
  run(edit lot, "b", 2h)
  expect lot_need(lot, at(2h)) == :rework
}

test "a remedy may be three loops away, if the wafer has an allowance for each" {
  middle_allowance = each(0, 1)
  loops = [
    ReworkLoop { name: "first", back_to: "c", allowed: 1 },
    ReworkLoop { name: "middle", back_to: "b", until: "c", allowed: middle_allowance },
    ReworkLoop { name: "last", back_to: "a", until: "b", repairs: ["ab"], allowed: 1 },
  ]

  limits = [routes.Limit { name: "ab", from: "a", to: "b", max_wait: 1h }]
  var lot = Lot(Frozen.of(Route("r", ["a", "b", "c"], limits, loops)), names("W1"))
  run(edit lot, "a", 0s)
  run(edit lot, "b c", 2h)
  expect lot_need(lot, at(2h)) == if middle_allowance == 1 { :rework } else { :scrap }
}
