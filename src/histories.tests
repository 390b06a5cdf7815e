// Random routes and histories, compared with the diaries of model.tests after every event.
import random { Rng }
import ./fabs { Action, Event, Fab }
import ./lots { Lot, Move }
import ./model { Diary, Entry }
import ./routes { Limit, ReworkLoop, Route }
import ./samples { at, names }
import ./verdicts { Need }
import ./wafers { OverrunId, Waiver }

const steps: List<Text> = ["a", "b", "c", "d", "e"]
const lot_names: List<Text> = ["A", "B", "C"]

fn pick<T: Copy>(edit rng: Rng, items: [T]) -> T { items[rng.below(items.size)] }

// Every time is a multiple of ten minutes, so that ties are common.
fn random_span(edit rng: Rng, bound: Int) -> Duration { 10m * rng.below(bound) }

fn random_route(edit rng: Rng) -> Route {
  var limits = List<Limit>(), loops = List<ReworkLoop>()
  for number in 0..4 {
    from = rng.below(4)
    limits.push(Limit {
      name: "limit{number}",
      from: if number == 0 { "strip" } else { copy steps[from] },
      to: if number == 0 { "e" } else { pick(edit rng, steps[from + 1..]) },
      max_wait: random_span(edit rng, 12),
      max_waiver: random_span(edit rng, 8),
    })
  }

  for number in 0..3 {
    first = rng.below(4)
    last = first + rng.below(6 - first)
    detour: List<Text> = if number < 2 { ["strip"] } else { [] }
    repeated = detour + steps[first..last]
    loops.push(ReworkLoop {
      name: "loop{number}",
      back_to: steps[first],
      until: steps.get(last),
      steps: detour,
      repairs: limits
        .filter(limit => repeated.has(limit.from) and rng.below(4) > 0)
        .map(limit => copy limit.name),
      allowed: rng.below(4),
    })
  }

  Route("route", steps, limits, loops)
}

// Most of these are possible, and many of those break the rules.
fn random_action(edit rng: Rng, lot: Lot) -> Action {
  some_wafers = Set.of(lot.wafers.filter(_ => rng.below(2) == 0).map(wafer => copy wafer.name))
  match rng.below(20) {
    0..=1 => :split(pick(edit rng, lot_names), some_wafers)
    2..=5 => :merge(pick(edit rng, lot_names))
    6 => :hold("hold")
    7..=8 => :release("hold")
    9..=10 => :move(:rework("loop{rng.below(3)}"))
    11..=14 => {
      overrun = OverrunId { limit: "limit{rng.below(4)}", number: pick(edit rng, [1, 1, 2]) }
      :waive(Waiver { overrun, up_to: random_span(edit rng, 8), wafers: some_wafers })
    }
    15 if rng.below(6) == 0 => :scrap(some_wafers)
    else => if lot.place.in_step is some(step) {
      :move(:finish(step))
    } else {
      :move(:begin(lot.route.next_step(lot.place) else "a"))
    }
  }
}

data ModelWafer { name: Text, lot: Text, is_held: Bool = false, diary: Diary = Diary {} }

// Applies an event that the library has accepted.
fn follow(edit model: List<ModelWafer>, route: Route, event: Event) {
  if event.action is :scrap(wafers) { model.retain(wafer => not wafers.has(wafer.name)) }
  if event.action is :merge(other) {
    for edit wafer in model {
      if wafer.lot == other { wafer.lot = event.lot }
    }
  }

  is_held = model.any(wafer => wafer.lot == event.lot and wafer.is_held)
  for edit wafer in model {
    if wafer.lot != event.lot { continue }
    var entry: Entry? = none
    match event.action {
      :start(_, _) | :scrap(_) => {}
      :merge(_) => wafer.is_held = is_held
      :hold(_) => wafer.is_held = true
      :release(_) => wafer.is_held = false
      :split(lot, wafers) => if wafers.has(wafer.name) { wafer.lot = lot }
      :move(:begin(step)) => entry = :began(step)
      :move(:finish(step)) => entry = :finished(step)
      :move(:rework(name)) => for rework in route.loops {
        if rework.name == name { entry = :reworked(rework) }
      }
      :waive(waiver) => if waiver.wafers.has(wafer.name) {
        entry = :waived(waiver.overrun.limit, waiver.overrun.number, waiver.up_to)
      }
    }

    if entry is some(written) { wafer.diary.entries.push((event.at, written)) }
  }
}

fn is_valid_waiver(model: [ModelWafer], route: Route, waiver: Waiver, now: Moment) -> Bool {
  limit = route.limits.first_where(limit => limit.name == waiver.overrun.limit) else return false
  named = model.filter(wafer => waiver.wafers.has(wafer.name))
  not named.is_empty()
    and named.all(wafer => wafer.diary.can_waive(limit, waiver.overrun.number, waiver.up_to, now))
}

// Finds a wafer's need by trying things: every waiver, and then every series of allowed reworks.
fn need_by_search(lot: Lot, name: Str, now: Moment) -> Need {
  var alone = copy lot
  if lot.wafers.size > 1 { alone = alone.split(names(name)) }
  if not alone.holds.is_empty() { alone.release("hold") }
  if lot.place.in_step is some(step) { alone.make_move(:finish(step), now) }
  if verdicts.lot_need(alone, now) == :nothing { return :nothing }

  for wait in copy alone.wafers[0].waits {
    waiver = Waiver { overrun: wait.id(), up_to: wait.limit.max_waiver, wafers: names(name) }
    alone.waive(waiver, now) catch _ {}
  }

  if is_fit_after_reworks(alone, 0, now) { return :waiver }
  if is_fit_after_reworks(alone, 3, now) { :rework } else { :scrap }
}

fn is_fit_after_reworks(lot: Lot, most: Int, now: Moment) -> Bool {
  if verdicts.lot_need(lot, now) == :nothing { return true }
  if most == 0 { return false }
  for move in verdicts.allowed_moves(lot, now) {
    var after = copy lot
    after.make_move(move, now)
    if is_fit_after_reworks(after, most - 1, now) { return true }
  }

  false
}

fn expect_agreement(fab: Fab, model: [ModelWafer], route: Route, now: Moment) {
  expect fab.lots.values().sum(lot => lot.wafers.size) == model.size
  for name, lot in fab.lots {
    status = fab.status(name, now)
    members = model.filter(wafer => wafer.lot == name)
    expect lot.wafers.map(wafer => copy wafer.name).sorted()
      == members.map(wafer => copy wafer.name)
    expect status.deadline == members.flat_map(wafer => wafer.diary.deadlines(route.limits)).min()

    is_ready = lot.place.in_step is none and route.next_step(lot.place) is not none
    is_free = members.all(wafer => not wafer.is_held and wafer.diary.is_fit(route.limits, now))
    expect status.moves.any(move => move is :begin(_)) == (is_ready and is_free)

    // No clock is left running with nothing to stop it.
    if route.next_step(lot.place) is none { expect status.deadline is none }

    for index, wafer in lot.wafers {
      member = members.first_where(member => member.name == wafer.name) else panic("compared above")
      expect wafer.total_overrun(now) == member.diary.total_overrun(route.limits, now)
      expect wafer.reworks == member.diary.reworks().map(rework => copy rework.name)
      (_, need) = status.wafer_needs[index]
      expect (need == :nothing) == member.diary.is_fit(route.limits, now)
      expect need == need_by_search(lot, wafer.name, now)
    }
  }
}

test "a factory agrees with its wafers' diaries" (seed: u64) {
  set_time_limit(120s)
  var rng = random.new(seed), fab = Fab(), now = at(0s)
  route = random_route(edit rng)
  fab.add_route(route)
  fab.apply(Event { at: now, lot: "A", action: :start("route", names("1 2 3 4")) })
  var model = ["1", "2", "3", "4"].map(name => ModelWafer { name, lot: "A" })

  for _ in 0..100 {
    if fab.lots.is_empty() { break }
    if rng.below(3) == 0 { now += random_span(edit rng, 4) }
    lot = pick(edit rng, fab.lots.keys())
    event = Event { at: now, lot, action: random_action(edit rng, fab.lots[lot]) }
    was_allowed = event.action is :move(move) and fab.status(lot, now).moves.has(move)
    breaches = fab.breaches.size

    var is_accepted = true
    fab.apply(event) catch _ { is_accepted = false }
    if was_allowed { expect is_accepted }
    if event.action is :waive(waiver) {
      expect is_accepted == is_valid_waiver(model, route, waiver, now)
    }

    is_breach = is_accepted and event.action is :move(_) and not was_allowed
    expect fab.breaches.size == breaches + if is_breach { 1 } else { 0 }

    if is_accepted { follow(edit model, route, event) }
    expect_agreement(fab, model, route, now)
  }
}
