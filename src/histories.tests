// Random routes and histories, compared with the factory of model_fab.tests after every event.
import random { Rng }
import time
import ./fabs { Action, Event, Fab, Status }
import ./lots { Lot, Move }
import ./model { Run }
import ./model_fab { ModelBreach, ModelFab, ModelWafer, Plan }
import ./report { Report }
import ./routes { Limit, ReworkLoop, Route }
import ./samples { at, events_of, names }
import ./verdicts { Need }
import ./wafers { OverrunId, Waiver }

const steps: List<Text> = ["a", "b", "c", "d", "e"]
const lot_names: List<Text> = ["A", "B", "C", "D"]
const hold_names: List<Text> = ["audit", "particles"]

fn pick<T: Copy>(edit rng: Rng, items: [T]) -> T { items[rng.below(items.size)] }

// Every time is a multiple of ten minutes, so that ties are common.
fn random_span(edit rng: Rng, bound: Int) -> Duration { 10m * rng.below(bound) }

// Every route has the same steps, so that lots on different ones often seem to be at one place.
fn random_plan(edit rng: Rng, name: Str) -> Plan {
  var limits = List<Limit>(), loops = List<ReworkLoop>()
  for number in 0..4 {
    from = rng.below(4)
    limits.push(Limit {
      name: "limit{number}",
      from: if number == 0 { "strip" } else { copy steps[from] },
      to: if number == 0 { "e" } else { pick(edit rng, steps[from + 1..]) },
      max_wait: random_span(edit rng, 12),
      max_waiver: random_span(edit rng, 8),
    })
  }

  for number in 0..3 {
    first = rng.below(4)
    last = first + rng.below(6 - first)
    var detour: List<Text> = if number < 2 { ["strip"] } else { [] }
    if rng.below(4) == 0 { detour.push(pick(edit rng, steps[first..])) }
    repeated = detour + steps[first..last]
    loops.push(ReworkLoop {
      name: "loop{number}",
      back_to: steps[first],
      until: steps.get(last),
      steps: detour,
      repairs: limits
        .filter(limit => repeated.has(limit.from) and rng.below(4) > 0)
        .map(limit => copy limit.name),
      allowed: rng.below(4),
    })
  }

  Plan { name, steps, limits, loops }
}

// Some routes get no step times. The others get those of a few tries that their limits have room
// for.
fn add_step_times(edit rng: Rng, edit plan: Plan, via_steps: [Text] = ["strip"]) {
  if rng.below(4) == 0 { return }
  for _ in 0..10 {
    var longer = copy plan
    longer.step_times[pick(edit rng, steps + via_steps)] = random_span(edit rng, 7)
    if longer.limits.any(limit => longer.is_too_slow_for(limit)) {
      expect route_of(longer) fails :too_slow(_)
    } else {
      plan = longer
    }
  }
}

fn route_of(plan: Plan) -> Route {
  Route(plan.name, plan.steps, plan.limits, plan.loops, plan.step_times)
}

// Most of these are possible, and many of those break the rules.
fn random_action(edit rng: Rng, members: [ModelWafer]) -> Action {
  var wafers = Set.of(members.filter(_ => rng.below(2) == 0).map(wafer => copy wafer.name))
  if rng.below(10) == 0 or members.is_empty() { wafers.add("{rng.below(8)}") }

  first = members.first() else return :start("route{rng.below(3)}", wafers)
  match rng.below(24) {
    0..=1 => :split(pick(edit rng, lot_names), wafers)
    2..=6 => :merge(pick(edit rng, lot_names))
    7 => :hold(pick(edit rng, hold_names))
    8..=10 => :release(pick(edit rng, hold_names))
    11..=12 => :move(:rework("loop{rng.below(4)}"))
    13..=16 => {
      overrun = OverrunId { limit: "limit{rng.below(4)}", number: pick(edit rng, [1, 1, 2]) }
      :waive(Waiver { overrun, up_to: random_span(edit rng, 8), wafers })
    }
    17 => {
      step = pick(edit rng, steps + ["strip"])
      pick<Action>(edit rng, [
        :move(:begin(step)),
        :move(:finish(step)),
        :scrap(wafers),
        :start("route0", names("9")),
      ])
    }
    else => if first.progress.in_step is some(step) {
      :move(:finish(step))
    } else {
      :move(:begin(first.progress.next_step() else "a"))
    }
  }
}

// A few are for a lot that doesn't exist yet, or are out of order.
fn random_event(edit rng: Rng, model: ModelFab, now: Moment) -> Event {
  is_any_lot = model.wafers.is_empty() or rng.below(12) == 0
  lot = pick(edit rng, if is_any_lot { copy lot_names } else { model.lot_names() })
  actor = if rng.below(20) == 0 { pick(edit rng, lot_names) } else { copy lot }
  when = if rng.below(30) == 0 { now - 10m } else { now }
  Event { at: when, lot: actor, action: random_action(edit rng, model.members(lot)) }
}

// A cancel for one of the lots. Most are of the step that it's in, if it's in one.
fn random_cancel(edit rng: Rng, model: ModelFab, now: Moment) -> Event {
  lot = pick(edit rng, lot_names)
  in_step = model.members(lot).first()?.progress.in_step
  any_step = pick(edit rng, steps + ["strip"])
  step = if rng.below(8) == 0 { any_step } else { in_step else any_step }
  Event { at: now, lot, action: :cancel(step) }
}

fn random_event_or_cancel(edit rng: Rng, model: ModelFab, now: Moment) -> Event {
  if rng.below(5) == 0 {
    random_cancel(edit rng, model, now)
  } else {
    random_event(edit rng, model, now)
  }
}

// Finds a wafer's need by taking the library's advice: every waiver, and then every series of the
// reworks that it offers.
fn need_by_search(lot: Lot, name: Str, now: Moment) -> Need {
  var alone = copy lot
  if lot.wafers.size > 1 { alone = alone.split(names(name)) }
  for hold in lot.holds { alone.release(hold) }
  if lot.place.in_step is some(step) { alone.make_move(:finish(step), now) }
  if verdicts.lot_need(alone, now) == :nothing { return :nothing }

  for wait in copy alone.wafers[0].waits {
    waiver = Waiver { overrun: wait.id(), up_to: wait.limit.max_waiver, wafers: names(name) }
    alone.waive(waiver, now) catch _ {}
  }

  if is_fit_after_reworks(alone, 0, now) { return :waiver }
  if is_fit_after_reworks(alone, 3, now) { :rework } else { :scrap }
}

fn is_fit_after_reworks(lot: Lot, most: Int, now: Moment) -> Bool {
  if verdicts.lot_need(lot, now) == :nothing { return true }
  if most == 0 { return false }
  for move in verdicts.allowed_moves(lot, now) {
    var after = copy lot
    after.make_move(move, now)
    if is_fit_after_reworks(after, most - 1, now) { return true }
  }

  false
}

// Really makes the moves from `start` on, with no waiting, and watches the clocks that are running.
fn meets_every_deadline(lot: Lot, plan: Plan, start: Moment) -> Bool {
  var moved = copy lot, time = start
  var clocks = lot.wafers.flat_map(wafer => wafer.waits.filter(wait => wait.stopped is none))
  if lot.place.in_step is some(step) { moved.make_move(:finish(step), time) }
  loop {
    step = copy (moved.route.next_step(moved.place) else return clocks.is_empty())
    if clocks.any(clock => clock.is_outstanding(time)) { return false }
    moved.make_move(:begin(step), time)
    clocks.retain(clock => clock.limit.to != step)
    time += plan.time_of(step)
    moved.make_move(:finish(step), time)
  }
}

// Really takes the loop and then every step, with no waiting, and names the limits that this takes
// too far over to waive.
fn lost_by_rework(lot: Lot, plan: Plan, loop_name: Str, now: Moment) -> List<Text> {
  var moved = copy lot, time = now, lost = Set<Text>()
  moved.make_move(:rework(loop_name), now)
  while moved.route.next_step(moved.place) is some(next) {
    step = copy next
    for wait in moved.wafers.flat_map(wafer => copy wafer.waits) {
      if wait.stopped is none and wait.needs_repair(time) { lost.add(wait.limit.name) }
    }

    moved.make_move(:begin(step), time)
    time += plan.time_of(step)
    moved.make_move(:finish(step), time)
  }

  plan.limits.map(limit => copy limit.name).filter(name => lost.has(name))
}

fn expect_agreement(fab: Fab, model: ModelFab, now: Moment) {
  expect fab.lots.keys().sorted() == model.lot_names().sorted()
  expect fab.breaches.map(breach => (breach.at, copy breach.lot, copy breach.move))
    == model.breaches.map(breach => (breach.at, copy breach.lot, copy breach.move))
  expect fab.scrapped.map(gone => (gone.wafer.name, gone.lot, gone.at)).sorted()
    == model.scrapped.map(((when, wafer)) => (wafer.name, wafer.lot, when)).sorted()

  for name, lot in fab.lots {
    expect_same_lot(lot, fab.status(name, now), model.members(name), now)
  }
}

fn expect_same_lot(lot: Lot, status: Status, members: [ModelWafer], now: Moment) {
  expect lot.wafers.map(wafer => copy wafer.name) == members.map(wafer => copy wafer.name)

  limits = members[0].plan.limits
  expect status.deadline == model_fab.earliest_deadline(members)
  expect status.need == model_fab.worst_need(members, now)
  expect status.moves == model_fab.allowed_moves(members, now)
  expect status.forecast.step_end == members[0].step_end(now)
  expect status.forecast.start_by.map(start => (start.at, copy start.limit))
    == model_fab.start_by(members)
  if status.forecast.start_by is some(start) {
    expect meets_every_deadline(lot, members[0].plan, start.at)
    expect not meets_every_deadline(lot, members[0].plan, start.at + 1us)
  }

  for rework in status.forecast.reworks {
    expect rework.too_long_to_waive == lost_by_rework(lot, members[0].plan, rework.loop_name, now)
  }

  for move in model_fab.possible_moves(members) {
    expect verdicts.objections_to(lot, move, now).is_empty() == status.moves.has(move)
  }

  // No clock is left running with nothing to stop it.
  if members[0].progress.next_step() is none { expect status.deadline is none }

  for index, wafer in lot.wafers {
    member = members.first_where(member => member.name == wafer.name) else panic("compared above")
    expect lot.route.name == member.plan.name
    expect lot.place.in_step == member.progress.in_step
    expect lot.place.detour == member.progress.rework_steps
    expect steps[lot.place.position..] == member.progress.route_steps
    expect lot.holds == member.holds

    expect wafer.waits.filter_map(wait => wait.deadline()).sorted()
      == member.diary.deadlines(limits).sorted()
    expect wafer.total_overrun(now) == member.diary.total_overrun(limits, now)
    expect wafer.reworks == member.diary.reworks().map(rework => copy rework.name)
    (_, need) = status.wafer_needs[index]
    expect need == member.need(now)
    expect need == need_by_search(lot, wafer.name, now)
  }
}

table need_words(need: Need) -> Str {
  :nothing => "nothing"
  :waiver  => "a waiver"
  :rework  => "rework"
  :scrap   => "scrapping"
}

fn move_words(move: Move) -> Text {
  match move {
    :begin(step) => "begin {step}"
    :finish(step) => "finish {step}"
    :rework(name) => "rework {name}"
  }
}

// Reads the report as an engineer would, from the most urgent lot down.
fn expect_true_report(report: Report, model: ModelFab, now: Moment) {
  lots = model.lot_names().sorted_by(name => {
    members = model.members(name)
    start_by = model_fab.start_by(members).map(((start, _)) => start) else now + 1000h
    (-Int(model_fab.worst_need(members, now)), start_by, copy name)
  })

  sections = report.text.split_text("\n\n").filter(section => section.starts_with("Lot "))
  expect sections.size == lots.size
  for index, name in lots {
    var lines = sections[index].lines()
    members = model.members(name)
    if not members[0].plan.step_times.is_empty() {
      expect lines.remove(3) == start_line(members, now)
      for rework in model_fab.loops_but_for_holds(members, now) {
        expect lines.remove(4) == rework_line(members, rework, now)
      }
    }

    expect not lines.any(line => line.starts_with("  start by") or line.starts_with("  if rework"))
    expect_true_section(lines, members, now)
    expect_true_waits(lines, members, now)
    expect_true_remedies(lines, members, now)
  }

  expect report.needs_engineer == model.wafers.any(wafer => wafer.need(now) != :nothing)

  (_, breaches) = report.text.cut_text("\nMoves that broke the rules\n")
  expect (breaches else "") == model.breaches.map(breach => breach_line(breach)).join("")
}

fn start_line(members: [ModelWafer], now: Moment) -> Text {
  (start, limit) = model_fab.start_by(members) else return "  start by  none"
  line = "  start by  {start_words(start, limit, now)}"
  step = members[0].progress.in_step else return line
  end = members[0].step_end(now) else panic("it's in a step")
  if end > now and end > start { "{line}; in {step} until {time.Timestamp.of(end)}" } else { line }
}

fn rework_line(members: [ModelWafer], rework: ReworkLoop, now: Moment) -> Text {
  due = model_fab.start_by(model_fab.sent_around(members, rework))
    .map(((start, limit)) => "start by {start_words(start, limit, now)}")
  line = "  if rework {rework.name}: {due else "no deadline"}"
  lost = model_fab.too_long_to_waive(members, rework, now)
  if lost.is_empty() { line } else { "{line}; too long to waive: {lost.join(" ")}" }
}

fn start_words(start: Moment, limit: Str, now: Moment) -> Text {
  side = if start < now { "ago" } else { "left" }
  "{time.Timestamp.of(start)} ({span_words((start - now).abs())} {side}) for {limit}"
}

fn breach_line(breach: ModelBreach) -> Text {
  reasons = breach.reasons.join("; ")
  "  {time.Timestamp.of(breach.at)} {breach.lot} {move_words(breach.move)}: {reasons}\n"
}

fn expect_true_section(lines: [Str], members: [ModelWafer], now: Moment) {
  expect lines[0].starts_with("Lot {members[0].lot} on {members[0].plan.name}, ")
  expect lines[1] == "  needs     {need_words(model_fab.worst_need(members, now))}"
  if model_fab.earliest_deadline(members) is some(due) {
    expect lines[2].starts_with("  deadline  {time.Timestamp.of(due)} (")
    expect lines[2].ends_with(if due < now { " ago)" } else { " left)" })
  } else {
    expect lines[2] == "  deadline  none"
  }

  moves = model_fab.allowed_moves(members, now).map(move => move_words(move))
  expect lines[3] == "  may       {if moves.is_empty() { "not move" } else { moves.join(", or ") }}"

  var holds = Set<Text>(), verdicts_given = List<(Text, Text)>()
  for line in lines[4..] {
    if line.strip_prefix("  held for  ") is some(list) { holds = names(list.replace(",", "")) }
    if not line.starts_with("    ") and line.cut_text(": ") is (wafers, some(notes)) {
      for wafer in wafers.words() { verdicts_given.push((wafer, notes.cut(';').0)) }
    }
  }

  expect holds == members[0].holds
  expect verdicts_given.sorted()
    == members
      .map(wafer => {
        need = wafer.need(now)
        verdict: Text = if need == :nothing { "good" } else { "needs {need_words(need)}" }
        (copy wafer.name, verdict)
      })
      .sorted()
}

// Under each wafer are all of its clocks and overruns, in the order that they started, and no
// others.
fn expect_true_waits(lines: [Str], members: [ModelWafer], now: Moment) {
  for wafer in members {
    var listed = List<Text>(), is_its = false
    for line in lines[4..] {
      (subject, some(notes)) = line.cut_text(": ") else continue
      if not line.starts_with("    ") {
        is_its = names(subject).has(wafer.name)
      } else if is_its {
        // A forecast ends its line, even after any remedies.
        expect not notes.contains("at best")
          or notes.cut_last(';').1?.starts_with(" at best") == true
        facts = notes.split_text("; ").filter(note => not is_about_remedies(note))
        listed.push("{subject.trim()}: {facts.join("; ")}")
      }
    }

    runs = wafer.diary.all_runs(wafer.plan.limits).sorted_by(run => run.started_by)
    expect listed == runs.map(run => run_words(wafer, run, now))
  }
}

fn is_about_remedies(note: Str) -> Bool {
  note == "no remedy" or note.starts_with("waive up to ") or note.starts_with("rework ")
}

fn run_words(wafer: ModelWafer, run: Run, now: Moment) -> Text {
  var name = copy run.limit.name, facts = List<Text>()
  if run.excess(now) > 0s {
    name.add("#{run.number}")
    counting = if run.end is none { " and counting" } else { "" }
    facts.push("{span_words(run.excess(now))} over{counting}")
  }

  if run.waived > 0s { facts.push("waived up to {span_words(run.waived)}") }
  if run.is_repaired { facts.push("repaired") }
  due = run.start + run.limit.max_wait + run.waived
  if run.end is none and now <= due {
    facts.push("begin {run.limit.to} by {time.Timestamp.of(due)} ({span_words(due - now)} left)")
  }

  if run.end is none {
    arrival = wafer.arrival(run.limit.to, wafer.step_end(now) else now)
    warning = if run.excess(arrival) > run.limit.max_waiver { ", too long to waive" } else { "" }
    if arrival > now and arrival > due {
      facts.push("at best {span_words(run.excess(arrival))} over{warning}")
    }
  }

  "{name}: {facts.join("; ")}"
}

fn span_words(span: Duration) -> Text {
  match (span.seconds() / 3600, span.seconds() / 60 % 60) {
    (0, 0) => "0s"
    (0, minutes) => "{minutes}m"
    (hours, 0) => "{hours}h"
    (hours, minutes) => "{hours}h{minutes}m"
  }
}

// A remedy is listed just when it would help to save the wafer.
fn expect_true_remedies(lines: [Str], members: [ModelWafer], now: Moment) {
  var listed = List<(Text, Text, Text)>(), wafers = Set<Text>()
  for line in lines[4..] {
    (subject, some(notes)) = line.cut_text(": ") else continue
    if not line.starts_with("    ") { wafers = names(subject) }
    for note in notes.replace(", or ", "; ").split_text("; ") {
      remedy = if note.starts_with("waive up to ") { "waive" } else { note }
      if remedy != "waive" and not remedy.starts_with("rework ") { continue }
      for wafer in wafers { listed.push((wafer, subject.trim(), remedy)) }
    }
  }

  expected = members.flat_map(wafer => {
    wafer.remedies(now).map(((overrun, remedy)) => (copy wafer.name, copy overrun, copy remedy))
  })

  expect listed.sorted() == expected.sorted()
}

test "a factory agrees with its wafers' diaries" (seed: u64) {
  set_time_limit(120s)
  compare_history(seed)
}

test "they agree when one event starts clocks both by finishing a step and by rejoining" {
  compare_history(2568)
}

test "they agree when steps are cancelled" (seed: u64) {
  set_time_limit(120s)
  compare_history(seed, has_cancels: true)
}

// Random histories never get here by themselves.
test "they agree after a merge in a step that's a rework step for only some wafers" (seed: u64) {
  set_time_limit(120s)
  var rng = random.new(seed), fab = Fab(), plan = random_plan(edit rng, "route0")
  plan.loops.push(ReworkLoop { name: "loop3", back_to: "c", steps: ["b"], allowed: 2 })
  fab.add_route(route_of(plan))

  var model = ModelFab { plans: [plan] }
  (kept, joining) = pick(edit rng, [("A", "B"), ("B", "A")])
  var history = """
    00:00 A start route0 1 2 3 4, begin a, finish a, split B 3 4, begin b
    00:00 B begin b, finish b, rework loop3, begin b
    00:00 {kept} merge {joining}
    """
  if rng.below(2) == 0 { history.add(", split C 3 4, cancel b\n00:00 C cancel b") }

  replay(edit fab, edit model, history)
  compare_events(edit rng, edit fab, edit model, 30, has_cancels: true)
}

// Few random histories take one loop on top of another that has long steps.
test "they agree when reworks pile up, with limits from their steps" (seed: u64) {
  set_time_limit(120s)
  var rng = random.new(seed), fab = Fab(), plan = random_plan(edit rng, "route0")
  for (step, to) in [("x", "c"), ("y", "d")] {
    (max_wait, max_waiver) = (random_span(edit rng, 6), random_span(edit rng, 3))
    plan.limits.insert(rng.below(5), Limit {
      name: "from-{step}",
      from: step,
      to,
      max_wait,
      max_waiver,
    })
  }

  vias: List<List<Text>> = [["x"], ["y", "x"], ["x", "c", "y"], ["strip"]]
  for edit rework in plan.loops {
    rework = ReworkLoop { name: rework.name, back_to: "b", steps: pick(edit rng, vias), allowed: 2 }
    if rework.steps.has("x") and rng.below(2) == 0 { rework.repairs.push("from-x") }
  }

  plan.loops.push(ReworkLoop {
    name: "loop3",
    back_to: "a",
    steps: ["x", "y", "strip"],
    allowed: 1,
  })

  add_step_times(edit rng, edit plan, ["x", "y", "strip"])
  fab.add_route(route_of(plan))

  var model = ModelFab { plans: [plan] }
  history = "00:00 A start route0 1 2, begin a, finish a, rework loop{rng.below(3)}"
  replay(edit fab, edit model, history)
  compare_events(edit rng, edit fab, edit model, 20, has_cancels: true)
}

fn replay(edit fab: Fab, edit model: ModelFab, history: Str) {
  for event in events_of(history) {
    fab.apply(event)
    model.apply(event)
  }

  expect_agreement(fab, model, at(0s))
}

fn compare_history(seed: u64, has_cancels: Bool = false) {
  var rng = random.new(seed), fab = Fab()
  var model = ModelFab { plans: [random_plan(edit rng, "route0"), random_plan(edit rng, "route1")] }
  var times_rng = random.new(~seed)  // With its own, a seed has the same history with any times.
  for edit plan in model.plans {
    add_step_times(edit times_rng, edit plan)
    fab.add_route(route_of(plan))
  }

  first = Event { at: at(0s), lot: "A", action: :start("route0", names("1 2 3 4")) }
  fab.apply(first)
  model.apply(first)
  compare_events(edit rng, edit fab, edit model, 150, has_cancels)
}

fn compare_events(
  edit rng: Rng,
  edit fab: Fab,
  edit model: ModelFab,
  count: Int,
  has_cancels: Bool,
) {
  var now = at(0s)
  for _ in 0..count {
    if rng.below(3) == 0 { now += random_span(edit rng, 4) }
    event = if has_cancels {
      random_event_or_cancel(edit rng, model, now)
    } else {
      random_event(edit rng, model, now)
    }

    can_happen = model.can_happen(event)
    var is_accepted = true
    fab.apply(event) catch _ { is_accepted = false }
    expect is_accepted == can_happen

    if can_happen { model.apply(event) }
    expect_agreement(fab, model, now)
    if rng.below(5) == 0 {
      later = now + random_span(edit rng, 6)
      expect_true_report(Report(fab, later), model, later)
    }
  }
}

test "step times only advise" (seed: u64) {
  var rng = random.new(seed), plain = Fab(), timed = Fab(), now = at(0s)
  var model = ModelFab { plans: [random_plan(edit rng, "route0"), random_plan(edit rng, "route1")] }
  for edit plan in model.plans {
    plain.add_route(route_of(plan))
    add_step_times(edit rng, edit plan)
    timed.add_route(route_of(plan))
  }

  for _ in 0..150 {
    if rng.below(3) == 0 { now += random_span(edit rng, 4) }
    event = random_event_or_cancel(edit rng, model, now)
    if model.can_happen(event) { model.apply(event) }
    expect refusal(edit timed, event) == refusal(edit plain, event)
    expect timed.breaches == plain.breaches
    expect timed.lots.keys() == plain.lots.keys()
    for name, _ in plain.lots {
      status = plain.status(name, now)
      expect Status { ..timed.status(name, now), forecast: status.forecast } == status
    }
  }

  expect Report(timed, now).needs_engineer == Report(plain, now).needs_engineer
}

test "an event that's given twice in a row has the effect of one" (seed: u64) {
  var rng = random.new(seed), once = Fab(), twice = Fab(), now = at(0s)
  var model = ModelFab { plans: [random_plan(edit rng, "route0"), random_plan(edit rng, "route1")] }
  for plan in model.plans {
    once.add_route(route_of(plan))
    twice.add_route(route_of(plan))
  }

  for _ in 0..150 {
    if rng.below(3) == 0 { now += random_span(edit rng, 4) }
    event = random_event_or_cancel(edit rng, model, now)
    if model.can_happen(event) { model.apply(event) }
    expect refusal(edit twice, event) == refusal(edit once, event)
    _ = refusal(edit twice, event)
    expect twice == once
  }
}

fn refusal(edit fab: Fab, event: Event) -> Text? {
  fab.apply(event) catch e { return "{e}" }
  none
}
