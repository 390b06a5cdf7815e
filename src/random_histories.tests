// Draws random routes and histories. The events are chosen by looking at the model alone.
import random { Rng }
import ./fabs { Action, Event }
import ./model_fab { ModelFab, ModelWafer, Plan }
import ./routes { Limit, ReworkLoop, Route }
import ./samples { at, events_of, names }
import ./wafers { OverrunId, Waiver }

const steps: List<Text> = ["a", "b", "c", "d", "e"]
const lot_names: List<Text> = ["A", "B", "C", "D"]
const hold_names: List<Text> = ["audit", "particles"]

pub fn pick<T: Copy>(edit rng: Rng, items: [T]) -> T { items[rng.below(items.size)] }

// Every time is a multiple of ten minutes, so that ties are common.
pub fn random_span(edit rng: Rng, bound: Int) -> Duration { 10m * rng.below(bound) }

// Every route has the same steps, so that lots on different ones often seem to be at one place.
pub fn random_plan(edit rng: Rng, name: Str) -> Plan {
  var limits = List<Limit>(), loops = List<ReworkLoop>()
  for number in 0..4 {
    from = rng.below(4)
    limits.push(Limit {
      name: "limit{number}",
      from: if number == 0 { "strip" } else { copy steps[from] },
      to: if number == 0 { "e" } else { pick(edit rng, steps[from + 1..]) },
      max_wait: random_span(edit rng, 12),
      max_waiver: random_span(edit rng, 8),
    })
  }

  for number in 0..3 {
    first = rng.below(4)
    last = first + rng.below(6 - first)
    var detour: List<Text> = if number < 2 { ["strip"] } else { [] }
    if rng.below(4) == 0 { detour.push(pick(edit rng, steps[first..])) }
    repeated = detour + steps[first..last]
    loops.push(ReworkLoop {
      name: "loop{number}",
      back_to: steps[first],
      until: steps.get(last),
      steps: detour,
      repairs: limits
        .filter(limit => repeated.has(limit.from) and rng.below(4) > 0)
        .map(limit => copy limit.name),
      allowed: rng.below(4),
    })
  }

  Plan { name, steps, limits, loops }
}

// Some routes get no step times. The others get those of a few tries that their limits have room
// for.
pub fn add_step_times(edit rng: Rng, edit plan: Plan, via_steps: [Text] = ["strip"]) {
  if rng.below(4) == 0 { return }
  for _ in 0..10 {
    var longer = copy plan
    longer.step_times[pick(edit rng, steps + via_steps)] = random_span(edit rng, 7)
    if longer.limits.any(limit => longer.is_too_slow_for(limit)) {
      expect route_of(longer) fails :too_slow(_)
    } else {
      plan = longer
    }
  }
}

pub fn route_of(plan: Plan) -> Route {
  Route(plan.name, plan.steps, plan.limits, plan.loops, plan.step_times)
}

// What an event may be, and how often it's drawn.
pub table Kind | weight: Size {
  step         | 6  // begins the lot's next step, or finishes the one that it's in
  cancel       | 4
  rework       | 2
  split        | 2
  merge        | 5
  hold         | 1
  release      | 3
  waive        | 4
  stray        | 1  // a step that may not be next, a scrap or a second start
}

// Most of these are possible, and many of those break the rules.
fn random_action(edit rng: Rng, kinds: [Kind], members: [ModelWafer]) -> Action {
  var wafers = Set.of(members.filter(_ => rng.below(2) == 0).map(wafer => copy wafer.name))
  if rng.below(10) == 0 or members.is_empty() { wafers.add("{rng.below(8)}") }

  first = members.first() else return :start("route{rng.below(3)}", wafers)
  match pick(edit rng, kinds.flat_map(kind => List.filled(kind.weight, kind))) {
    :step => if first.progress.in_step is some(step) {
      :move(:finish(step))
    } else {
      :move(:begin(first.progress.next_step() else "a"))
    }
    :cancel => {
      any_step = pick(edit rng, steps + ["strip"])
      :cancel(if rng.below(8) == 0 { any_step } else { first.progress.in_step else any_step })
    }
    :rework => :move(:rework("loop{rng.below(4)}"))
    :split => :split(pick(edit rng, lot_names), wafers)
    :merge => :merge(pick(edit rng, lot_names))
    :hold => :hold(pick(edit rng, hold_names))
    :release => :release(pick(edit rng, hold_names))
    :waive => {
      overrun = OverrunId { limit: "limit{rng.below(4)}", number: pick(edit rng, [1, 1, 2]) }
      :waive(Waiver { overrun, up_to: random_span(edit rng, 8), wafers })
    }
    :stray => {
      step = pick(edit rng, steps + ["strip"])
      pick<Action>(edit rng, [
        :move(:begin(step)),
        :move(:finish(step)),
        :scrap(wafers),
        :start("route0", names("9")),
      ])
    }
  }
}

// A few are for a lot that doesn't exist yet, or are out of order.
fn random_event(edit rng: Rng, model: ModelFab, kinds: [Kind], now: Moment) -> Event {
  is_any_lot = model.wafers.is_empty() or rng.below(12) == 0
  lot = pick(edit rng, if is_any_lot { copy lot_names } else { model.lot_names() })
  actor = if rng.below(20) == 0 { pick(edit rng, lot_names) } else { copy lot }
  when = if rng.below(30) == 0 { now - 10m } else { now }
  Event { at: when, lot: actor, action: random_action(edit rng, kinds, model.members(lot)) }
}

// An event to try at `now`, which may not be the time that it says.
pub data Turn { now: Moment, event: Event }

pub data History { plans: List<Plan>, turns: List<Turn> }

// The events of `opening`, which have to be possible, and then `count` random ones.
pub fn history_on(
  edit rng: Rng,
  plans: [Plan],
  opening: Str,
  count: Int,
  kinds: [Kind] = Kind.all,
) -> History {
  var model = ModelFab { plans: copy plans }, turns = List<Turn>(), now = at(0s)
  for event in events_of(opening) {
    expect model.can_happen(event)
    model.apply(event)
    now = event.at
    turns.push(Turn { now, event })
  }

  for _ in 0..count {
    if rng.below(3) == 0 { now += random_span(edit rng, 4) }
    event = random_event(edit rng, model, kinds, now)
    if model.can_happen(event) { model.apply(event) }
    turns.push(Turn { now, event })
  }

  History { plans: copy plans, turns }
}

// A history on two random routes, either of which may have step times.
pub fn random_history(edit rng: Rng, kinds: [Kind] = Kind.all) -> History {
  var plans = [random_plan(edit rng, "route0"), random_plan(edit rng, "route1")]
  for edit plan in plans { add_step_times(edit rng, edit plan) }
  history_on(edit rng, plans, "00:00 A start route0 1 2 3 4", 150, kinds)
}
