// Compares a factory with the model's, and checks its advice by really taking it.
import ./fabs { Fab, Status }
import ./lots { Lot }
import ./model_fab { ModelFab, ModelWafer, Plan }
import ./samples { names }
import ./verdicts { Need }
import ./wafers { Waiver }

// Finds a wafer's need by taking the library's advice: every waiver, and then every series of the
// reworks that it offers.
fn need_by_search(lot: Lot, name: Str, now: Moment) -> Need {
  var alone = copy lot
  if lot.wafers.size > 1 { alone = alone.split(names(name)) }
  for hold in lot.holds { alone.release(hold) }
  if lot.place.in_step is some(step) { alone.make_move(:finish(step), now) }
  if verdicts.lot_need(alone, now) == :nothing { return :nothing }

  for wait in copy alone.wafers[0].waits {
    waiver = Waiver { overrun: wait.id(), up_to: wait.limit.max_waiver, wafers: names(name) }
    alone.waive(waiver, now) catch _ {}
  }

  if is_fit_after_reworks(alone, 0, now) { return :waiver }
  if is_fit_after_reworks(alone, 3, now) { :rework } else { :scrap }
}

fn is_fit_after_reworks(lot: Lot, most: Int, now: Moment) -> Bool {
  if verdicts.lot_need(lot, now) == :nothing { return true }
  if most == 0 { return false }
  for move in verdicts.allowed_moves(lot, now) {
    var after = copy lot
    after.make_move(move, now)
    if is_fit_after_reworks(after, most - 1, now) { return true }
  }

  false
}

// Really makes the moves from `start` on, with no waiting, and watches the clocks that are running.
fn meets_every_deadline(lot: Lot, plan: Plan, start: Moment) -> Bool {
  var moved = copy lot, time = start
  var clocks = lot.wafers.flat_map(wafer => wafer.waits.filter(wait => wait.stopped is none))
  if lot.place.in_step is some(step) { moved.make_move(:finish(step), time) }
  loop {
    step = copy (moved.route.next_step(moved.place) else return clocks.is_empty())
    if clocks.any(clock => clock.is_outstanding(time)) { return false }
    moved.make_move(:begin(step), time)
    clocks.retain(clock => clock.limit.to != step)
    time += plan.time_of(step)
    moved.make_move(:finish(step), time)
  }
}

// Really takes the loop and then every step, with no waiting, and names the limits that this takes
// too far over to waive.
fn lost_by_rework(lot: Lot, plan: Plan, loop_name: Str, now: Moment) -> List<Text> {
  var moved = copy lot, time = now, lost = Set<Text>()
  moved.make_move(:rework(loop_name), now)
  while moved.route.next_step(moved.place) is some(next) {
    step = copy next
    for wait in moved.wafers.flat_map(wafer => copy wafer.waits) {
      if wait.stopped is none and wait.needs_repair(time) { lost.add(wait.limit.name) }
    }

    moved.make_move(:begin(step), time)
    time += plan.time_of(step)
    moved.make_move(:finish(step), time)
  }

  plan.limits.map(limit => copy limit.name).filter(name => lost.has(name))
}

pub fn expect_agreement(fab: Fab, model: ModelFab, now: Moment) {
  expect fab.lots.keys().sorted() == model.lot_names().sorted()
  expect fab.breaches.map(breach => (breach.at, copy breach.lot, copy breach.move))
    == model.breaches.map(breach => (breach.at, copy breach.lot, copy breach.move))
  expect fab.scrapped.map(gone => (gone.wafer.name, gone.lot, gone.at)).sorted()
    == model.scrapped.map(((when, wafer)) => (wafer.name, wafer.lot, when)).sorted()

  for name, lot in fab.lots {
    expect_same_lot(lot, fab.status(name, now), model.members(name), now)
  }
}

fn expect_same_lot(lot: Lot, status: Status, members: [ModelWafer], now: Moment) {
  expect lot.wafers.map(wafer => copy wafer.name) == members.map(wafer => copy wafer.name)

  limits = members[0].plan.limits
  expect status.deadline == model_fab.earliest_deadline(members)
  expect status.need == model_fab.worst_need(members, now)
  expect status.moves == model_fab.allowed_moves(members, now)
  expect status.forecast.step_end == members[0].step_end(now)
  expect status.forecast.start_by.map(start => (start.at, copy start.limit))
    == model_fab.start_by(members)
  if status.forecast.start_by is some(start) {
    expect meets_every_deadline(lot, members[0].plan, start.at)
    expect not meets_every_deadline(lot, members[0].plan, start.at + 1us)
  }

  for rework in status.forecast.reworks {
    expect rework.too_long_to_waive == lost_by_rework(lot, members[0].plan, rework.loop_name, now)
  }

  for move in model_fab.possible_moves(members) {
    expect verdicts.objections_to(lot, move, now).is_empty() == status.moves.has(move)
  }

  // No clock is left running with nothing to stop it.
  if members[0].progress.next_step() is none { expect status.deadline is none }

  for index, wafer in lot.wafers {
    member = members.first_where(member => member.name == wafer.name) else panic("compared above")
    expect lot.route.name == member.plan.name
    expect lot.place.in_step == member.progress.in_step
    expect lot.place.detour == member.progress.rework_steps
    expect member.plan.steps[lot.place.position..] == member.progress.route_steps
    expect lot.holds == member.holds

    expect wafer.waits.filter_map(wait => wait.deadline()).sorted()
      == member.diary.deadlines(limits).sorted()
    expect wafer.total_overrun(now) == member.diary.total_overrun(limits, now)
    expect wafer.reworks == member.diary.reworks().map(rework => copy rework.name)
    (_, need) = status.wafer_needs[index]
    expect need == member.need(now)
    expect need == need_by_search(lot, wafer.name, now)
  }
}
