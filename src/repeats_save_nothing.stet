// Refusing a repeated rework costs no wafer. A loop can only help by repairing an overrun, or by
// going back to where another loop is open, and a repeat would do neither.
part of lots

pub proof fn repeat_saves_nothing(lot: Lot, rework: ReworkLoop) {
  require lot.place.in_step is none and lot.route.loops.has(rework)
  require lot.route.is_open(lot.place.position, rework) and not lot.offers(:rework(rework.name))

  claim every wafer in lot.wafers {
    lot.route.steps.find(rework.back_to) == lot.place.position
      and is_all_repaired(wafer.waits, rework)
  }
}

// The wafer is at least as far back as the loop goes, and all that the loop repairs is repaired.
// Both would hold after a cancel. No clock can start meanwhile, unless the loop has no steps of its
// own.
spec fn has_had_all_of(rework: ReworkLoop, route: Route, place: Place, wafer: Wafer) -> Bool {
  opaque
  begun = if place.in_step is none or wafer.is_off_route { 0 } else { 1 }
  (rework.steps.is_empty() or wafer.is_off_route)
    and route.steps.find(rework.back_to) is some(first)
    and place.position - begun <= first
    and is_all_repaired(wafer.waits_if_cancelled(), rework)
}

spec fn is_all_repaired(waits: [wafers.Wait], rework: ReworkLoop) -> Bool {
  every wait in waits {
    if rework.repairs.has(wait.limit.name) { wait.is_repaired }
  }
}

// Rejoining the route starts no clock that a recent loop repairs, since the lot is too far back.
proof fn rework_undoes_no_repair(lot: Lot, name: Text, place: Place, after: [Wafer], now: Moment) {
  spec started = lot.limits_started_by(:rework(name), place)

  require lot.offers(:rework(name)) and lot.leads_to(:rework(name), place)
  require after.size == lot.wafers.size and every i, wafer in lot.wafers {
    after[i].has_no_stops()
      and after[i].is_off_route == not place.detour.is_empty()
      and every taken in lot.route.loops {
        if taken.name == name { is_reworked(wafer, after[i], taken, started, now) }
      }
  }

  claim every wafer in after {
    every rework in lot.route.loops {
      if wafer.recent_reworks.has(rework.name) { has_had_all_of(rework, lot.route, place, wafer) }
    }
  }

  if lot.route.loops.first_where(rework => rework.name == name) is some(taken) {
    prove every i in 0..after.size {
      every rework in lot.route.loops {
        if after[i].recent_reworks.has(rework.name) { is_all_repaired(after[i].waits, rework) }
      }
    } by {
      prove every limit in started { not rework.repairs.has(limit.name) }
      prove rework == taken or is_all_repaired(lot.wafers[i].waits, rework)
      stays_repaired(lot.wafers[i], after[i], taken, started, rework, now)
    }
  }
}

proof fn stays_repaired(
  before: Wafer,
  after: Wafer,
  taken: ReworkLoop,
  started: [Limit],
  rework: ReworkLoop,
  now: Moment,
) {
  require is_reworked(before, after, taken, started, now)
  require rework == taken or is_all_repaired(before.waits, rework)
  require every limit in started { not rework.repairs.has(limit.name) }

  claim is_all_repaired(after.waits, rework)
}
