// Replays random histories, and compares the factory with the model or with another factory.
import random { Rng }
import ./check_fab { expect_agreement }
import ./check_report { expect_true_report }
import ./fabs { Event, Fab, Status }
import ./model_fab { ModelFab, Plan }
import ./random_histories { History, Kind, history_on, random_history }
import ./random_histories { add_step_times, pick, random_plan, random_span, route_of }
import ./report { Report }
import ./routes { Limit, ReworkLoop }
import ./samples { route_with }

fn fab_with(plans: [Plan]) -> Fab {
  var fab = Fab()
  for plan in plans { fab.add_route(route_of(plan)) }
  fab
}

// Applies the event, or else says why it was refused.
fn refusal(edit fab: Fab, event: Event) -> Text? {
  fab.apply(event) catch e { return "{e}" }
  none
}

// Compares the factory with the model after every event. Their reports are compared from time to
// time, and at the end.
fn compare_with_model(edit rng: Rng, history: History) {
  var fab = fab_with(history.plans), model = ModelFab { plans: history.plans }
  for index, turn in history.turns {
    can_happen = model.can_happen(turn.event)
    expect (refusal(edit fab, turn.event) is none) == can_happen

    if can_happen { model.apply(turn.event) }
    expect_agreement(fab, model, turn.now)
    if rng.below(5) == 0 or index == history.turns.size - 1 {
      later = turn.now + random_span(edit rng, 6)
      expect_true_report(Report(fab, later), model, later)
    }
  }
}

test "a factory agrees with its wafers' diaries" (seed: u64) {
  set_time_limit(120s)
  var rng = random.new(seed)
  history = random_history(edit rng)
  compare_with_model(edit rng, history)
}

// These lots get further along their routes.
test "the model agrees when no step is cancelled" (seed: u64) {
  set_time_limit(120s)
  var rng = random.new(seed)
  history = random_history(edit rng, Kind.all.filter(kind => kind != :cancel))
  compare_with_model(edit rng, history)
}

test "the model agrees when one event starts clocks both by finishing a step and by rejoining" {
  route = route_with([
    "limit ab from a to b within 1h",
    "limit xd from x to d within 1h",
    "limit ac from a to c within 1h",
    "loop redo via x back-to b allowed 1",
  ])

  plan = Plan { name: route.name, steps: route.steps, limits: route.limits, loops: route.loops }
  opening = """
    00:00 A start r W1, begin a, finish a, begin b, finish b, begin c, finish c
    00:00 A rework redo, begin x, finish x
    """
  var rng = random.new(0)
  history = history_on(edit rng, [plan], opening, count: 0)
  compare_with_model(edit rng, history)
}

// Random histories never get here by themselves.
test "the model agrees after a merge in a step that's a rework step for only some wafers" (
  seed: u64,
) {
  set_time_limit(120s)
  var rng = random.new(seed), plan = random_plan(edit rng, "route0")
  plan.loops.push(ReworkLoop { name: "loop3", back_to: "c", steps: ["b"], allowed: 2 })

  (kept, joining) = pick(edit rng, [("A", "B"), ("B", "A")])
  var opening = """
    00:00 A start route0 1 2 3 4, begin a, finish a, split B 3 4, begin b
    00:00 B begin b, finish b, rework loop3, begin b
    00:00 {kept} merge {joining}
    """
  if rng.below(2) == 0 { opening.add(", split C 3 4, cancel b\n00:00 C cancel b") }

  history = history_on(edit rng, [plan], opening, count: 30)
  compare_with_model(edit rng, history)
}

// Few random histories take one loop on top of another that has long steps.
test "the model agrees when reworks pile up, with limits from their steps" (seed: u64) {
  set_time_limit(120s)
  var rng = random.new(seed), plan = random_plan(edit rng, "route0")
  for (step, to) in [("x", "c"), ("y", "d")] {
    (max_wait, max_waiver) = (random_span(edit rng, 6), random_span(edit rng, 3))
    plan.limits.insert(rng.below(5), Limit {
      name: "from-{step}",
      from: step,
      to,
      max_wait,
      max_waiver,
    })
  }

  vias: List<List<Text>> = [["x"], ["y", "x"], ["x", "c", "y"], ["strip"]]
  for edit rework in plan.loops {
    rework = ReworkLoop { name: rework.name, back_to: "b", steps: pick(edit rng, vias), allowed: 2 }
    if rework.steps.has("x") and rng.below(2) == 0 { rework.repairs.push("from-x") }
  }

  plan.loops.push(ReworkLoop {
    name: "loop3",
    back_to: "a",
    steps: ["x", "y", "strip"],
    allowed: 1,
  })

  add_step_times(edit rng, edit plan, ["x", "y", "strip"])
  opening = "00:00 A start route0 1 2, begin a, finish a, rework loop{rng.below(3)}"
  history = history_on(edit rng, [plan], opening, count: 20)
  compare_with_model(edit rng, history)
}

test "step times only advise" (seed: u64) {
  var rng = random.new(seed)
  history = random_history(edit rng)
  var timed = fab_with(history.plans)
  var plain = fab_with(history.plans.map(plan => Plan { ..plan, step_times: Map() }))
  for turn in history.turns {
    expect refusal(edit timed, turn.event) == refusal(edit plain, turn.event)
    expect timed.breaches == plain.breaches
    expect timed.lots.keys() == plain.lots.keys()
    for name, _ in plain.lots {
      status = plain.status(name, turn.now)
      expect Status { ..timed.status(name, turn.now), forecast: status.forecast } == status
    }
  }

  end = history.turns[history.turns.size - 1].now
  expect Report(timed, end).needs_engineer == Report(plain, end).needs_engineer
}

test "an event that's given twice in a row has the effect of one" (seed: u64) {
  var rng = random.new(seed)
  history = random_history(edit rng)
  var once = fab_with(history.plans), twice = fab_with(history.plans)
  for turn in history.turns {
    expect refusal(edit twice, turn.event) == refusal(edit once, turn.event)
    _ = refusal(edit twice, turn.event)
    expect twice == once
  }
}
