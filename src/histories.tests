// Random routes and histories, compared with the factory of model_fab.tests after every event.
import random { Rng }
import ./check_fab { expect_agreement }
import ./check_report { expect_true_report }
import ./fabs { Action, Event, Fab, Status }
import ./model_fab { ModelFab, ModelWafer, Plan }
import ./report { Report }
import ./routes { Limit, ReworkLoop, Route }
import ./samples { at, events_of, names, route_with }
import ./wafers { OverrunId, Waiver }

const steps: List<Text> = ["a", "b", "c", "d", "e"]
const lot_names: List<Text> = ["A", "B", "C", "D"]
const hold_names: List<Text> = ["audit", "particles"]

fn pick<T: Copy>(edit rng: Rng, items: [T]) -> T { items[rng.below(items.size)] }

// Every time is a multiple of ten minutes, so that ties are common.
fn random_span(edit rng: Rng, bound: Int) -> Duration { 10m * rng.below(bound) }

// Every route has the same steps, so that lots on different ones often seem to be at one place.
fn random_plan(edit rng: Rng, name: Str) -> Plan {
  var limits = List<Limit>(), loops = List<ReworkLoop>()
  for number in 0..4 {
    from = rng.below(4)
    limits.push(Limit {
      name: "limit{number}",
      from: if number == 0 { "strip" } else { copy steps[from] },
      to: if number == 0 { "e" } else { pick(edit rng, steps[from + 1..]) },
      max_wait: random_span(edit rng, 12),
      max_waiver: random_span(edit rng, 8),
    })
  }

  for number in 0..3 {
    first = rng.below(4)
    last = first + rng.below(6 - first)
    var detour: List<Text> = if number < 2 { ["strip"] } else { [] }
    if rng.below(4) == 0 { detour.push(pick(edit rng, steps[first..])) }
    repeated = detour + steps[first..last]
    loops.push(ReworkLoop {
      name: "loop{number}",
      back_to: steps[first],
      until: steps.get(last),
      steps: detour,
      repairs: limits
        .filter(limit => repeated.has(limit.from) and rng.below(4) > 0)
        .map(limit => copy limit.name),
      allowed: rng.below(4),
    })
  }

  Plan { name, steps, limits, loops }
}

// Some routes get no step times. The others get those of a few tries that their limits have room
// for.
fn add_step_times(edit rng: Rng, edit plan: Plan, via_steps: [Text] = ["strip"]) {
  if rng.below(4) == 0 { return }
  for _ in 0..10 {
    var longer = copy plan
    longer.step_times[pick(edit rng, steps + via_steps)] = random_span(edit rng, 7)
    if longer.limits.any(limit => longer.is_too_slow_for(limit)) {
      expect route_of(longer) fails :too_slow(_)
    } else {
      plan = longer
    }
  }
}

fn route_of(plan: Plan) -> Route {
  Route(plan.name, plan.steps, plan.limits, plan.loops, plan.step_times)
}

// Most of these are possible, and many of those break the rules.
fn random_action(edit rng: Rng, members: [ModelWafer]) -> Action {
  var wafers = Set.of(members.filter(_ => rng.below(2) == 0).map(wafer => copy wafer.name))
  if rng.below(10) == 0 or members.is_empty() { wafers.add("{rng.below(8)}") }

  first = members.first() else return :start("route{rng.below(3)}", wafers)
  match rng.below(24) {
    0..=1 => :split(pick(edit rng, lot_names), wafers)
    2..=6 => :merge(pick(edit rng, lot_names))
    7 => :hold(pick(edit rng, hold_names))
    8..=10 => :release(pick(edit rng, hold_names))
    11..=12 => :move(:rework("loop{rng.below(4)}"))
    13..=16 => {
      overrun = OverrunId { limit: "limit{rng.below(4)}", number: pick(edit rng, [1, 1, 2]) }
      :waive(Waiver { overrun, up_to: random_span(edit rng, 8), wafers })
    }
    17 => {
      step = pick(edit rng, steps + ["strip"])
      pick<Action>(edit rng, [
        :move(:begin(step)),
        :move(:finish(step)),
        :scrap(wafers),
        :start("route0", names("9")),
      ])
    }
    else => if first.progress.in_step is some(step) {
      :move(:finish(step))
    } else {
      :move(:begin(first.progress.next_step() else "a"))
    }
  }
}

// A few are for a lot that doesn't exist yet, or are out of order.
fn random_event(edit rng: Rng, model: ModelFab, now: Moment) -> Event {
  is_any_lot = model.wafers.is_empty() or rng.below(12) == 0
  lot = pick(edit rng, if is_any_lot { copy lot_names } else { model.lot_names() })
  actor = if rng.below(20) == 0 { pick(edit rng, lot_names) } else { copy lot }
  when = if rng.below(30) == 0 { now - 10m } else { now }
  Event { at: when, lot: actor, action: random_action(edit rng, model.members(lot)) }
}

// A cancel for one of the lots. Most are of the step that it's in, if it's in one.
fn random_cancel(edit rng: Rng, model: ModelFab, now: Moment) -> Event {
  lot = pick(edit rng, lot_names)
  in_step = model.members(lot).first()?.progress.in_step
  any_step = pick(edit rng, steps + ["strip"])
  step = if rng.below(8) == 0 { any_step } else { in_step else any_step }
  Event { at: now, lot, action: :cancel(step) }
}

fn random_event_or_cancel(edit rng: Rng, model: ModelFab, now: Moment) -> Event {
  if rng.below(5) == 0 {
    random_cancel(edit rng, model, now)
  } else {
    random_event(edit rng, model, now)
  }
}

test "a factory agrees with its wafers' diaries" (seed: u64) {
  set_time_limit(120s)
  compare_history(seed)
}

test "they agree when one event starts clocks both by finishing a step and by rejoining" {
  route = route_with([
    "limit ab from a to b within 1h",
    "limit xd from x to d within 1h",
    "limit ac from a to c within 1h",
    "loop redo via x back-to b allowed 1",
  ])

  plan = Plan { name: route.name, steps: route.steps, limits: route.limits, loops: route.loops }
  var fab = Fab(), model = ModelFab { plans: [plan] }
  fab.add_route(route)
  history = """
    00:00 A start r W1, begin a, finish a, begin b, finish b, begin c, finish c
    00:00 A rework redo, begin x, finish x
    """
  replay(edit fab, edit model, history)
  expect_true_report(Report(fab, at(0s)), model, at(0s))
}

test "they agree when steps are cancelled" (seed: u64) {
  set_time_limit(120s)
  compare_history(seed, has_cancels: true)
}

// Random histories never get here by themselves.
test "they agree after a merge in a step that's a rework step for only some wafers" (seed: u64) {
  set_time_limit(120s)
  var rng = random.new(seed), fab = Fab(), plan = random_plan(edit rng, "route0")
  plan.loops.push(ReworkLoop { name: "loop3", back_to: "c", steps: ["b"], allowed: 2 })
  fab.add_route(route_of(plan))

  var model = ModelFab { plans: [plan] }
  (kept, joining) = pick(edit rng, [("A", "B"), ("B", "A")])
  var history = """
    00:00 A start route0 1 2 3 4, begin a, finish a, split B 3 4, begin b
    00:00 B begin b, finish b, rework loop3, begin b
    00:00 {kept} merge {joining}
    """
  if rng.below(2) == 0 { history.add(", split C 3 4, cancel b\n00:00 C cancel b") }

  replay(edit fab, edit model, history)
  compare_events(edit rng, edit fab, edit model, 30, has_cancels: true)
}

// Few random histories take one loop on top of another that has long steps.
test "they agree when reworks pile up, with limits from their steps" (seed: u64) {
  set_time_limit(120s)
  var rng = random.new(seed), fab = Fab(), plan = random_plan(edit rng, "route0")
  for (step, to) in [("x", "c"), ("y", "d")] {
    (max_wait, max_waiver) = (random_span(edit rng, 6), random_span(edit rng, 3))
    plan.limits.insert(rng.below(5), Limit {
      name: "from-{step}",
      from: step,
      to,
      max_wait,
      max_waiver,
    })
  }

  vias: List<List<Text>> = [["x"], ["y", "x"], ["x", "c", "y"], ["strip"]]
  for edit rework in plan.loops {
    rework = ReworkLoop { name: rework.name, back_to: "b", steps: pick(edit rng, vias), allowed: 2 }
    if rework.steps.has("x") and rng.below(2) == 0 { rework.repairs.push("from-x") }
  }

  plan.loops.push(ReworkLoop {
    name: "loop3",
    back_to: "a",
    steps: ["x", "y", "strip"],
    allowed: 1,
  })

  add_step_times(edit rng, edit plan, ["x", "y", "strip"])
  fab.add_route(route_of(plan))

  var model = ModelFab { plans: [plan] }
  history = "00:00 A start route0 1 2, begin a, finish a, rework loop{rng.below(3)}"
  replay(edit fab, edit model, history)
  compare_events(edit rng, edit fab, edit model, 20, has_cancels: true)
}

fn replay(edit fab: Fab, edit model: ModelFab, history: Str) {
  for event in events_of(history) {
    fab.apply(event)
    model.apply(event)
  }

  expect_agreement(fab, model, at(0s))
}

fn compare_history(seed: u64, has_cancels: Bool = false) {
  var rng = random.new(seed), fab = Fab()
  var model = ModelFab { plans: [random_plan(edit rng, "route0"), random_plan(edit rng, "route1")] }
  var times_rng = random.new(~seed)  // With its own, a seed has the same history with any times.
  for edit plan in model.plans {
    add_step_times(edit times_rng, edit plan)
    fab.add_route(route_of(plan))
  }

  first = Event { at: at(0s), lot: "A", action: :start("route0", names("1 2 3 4")) }
  fab.apply(first)
  model.apply(first)
  compare_events(edit rng, edit fab, edit model, 150, has_cancels)
}

fn compare_events(
  edit rng: Rng,
  edit fab: Fab,
  edit model: ModelFab,
  count: Int,
  has_cancels: Bool,
) {
  var now = at(0s)
  for _ in 0..count {
    if rng.below(3) == 0 { now += random_span(edit rng, 4) }
    event = if has_cancels {
      random_event_or_cancel(edit rng, model, now)
    } else {
      random_event(edit rng, model, now)
    }

    can_happen = model.can_happen(event)
    var is_accepted = true
    fab.apply(event) catch _ { is_accepted = false }
    expect is_accepted == can_happen

    if can_happen { model.apply(event) }
    expect_agreement(fab, model, now)
    if rng.below(5) == 0 {
      later = now + random_span(edit rng, 6)
      expect_true_report(Report(fab, later), model, later)
    }
  }
}

test "step times only advise" (seed: u64) {
  var rng = random.new(seed), plain = Fab(), timed = Fab(), now = at(0s)
  var model = ModelFab { plans: [random_plan(edit rng, "route0"), random_plan(edit rng, "route1")] }
  for edit plan in model.plans {
    plain.add_route(route_of(plan))
    add_step_times(edit rng, edit plan)
    timed.add_route(route_of(plan))
  }

  for _ in 0..150 {
    if rng.below(3) == 0 { now += random_span(edit rng, 4) }
    event = random_event_or_cancel(edit rng, model, now)
    if model.can_happen(event) { model.apply(event) }
    expect refusal(edit timed, event) == refusal(edit plain, event)
    expect timed.breaches == plain.breaches
    expect timed.lots.keys() == plain.lots.keys()
    for name, _ in plain.lots {
      status = plain.status(name, now)
      expect Status { ..timed.status(name, now), forecast: status.forecast } == status
    }
  }

  expect Report(timed, now).needs_engineer == Report(plain, now).needs_engineer
}

test "an event that's given twice in a row has the effect of one" (seed: u64) {
  var rng = random.new(seed), once = Fab(), twice = Fab(), now = at(0s)
  var model = ModelFab { plans: [random_plan(edit rng, "route0"), random_plan(edit rng, "route1")] }
  for plan in model.plans {
    once.add_route(route_of(plan))
    twice.add_route(route_of(plan))
  }

  for _ in 0..150 {
    if rng.below(3) == 0 { now += random_span(edit rng, 4) }
    event = random_event_or_cancel(edit rng, model, now)
    if model.can_happen(event) { model.apply(event) }
    expect refusal(edit twice, event) == refusal(edit once, event)
    _ = refusal(edit twice, event)
    expect twice == once
  }
}

fn refusal(edit fab: Fab, event: Event) -> Text? {
  fab.apply(event) catch e { return "{e}" }
  none
}
