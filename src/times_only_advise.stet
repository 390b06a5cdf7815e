// Step times are only advice. Two lots that differ in nothing else get the same verdicts.
part of verdicts

pub proof fn times_change_no_verdict(lot: Lot, other: Lot, now: Moment) {
  require have_same_rules(lot.route, other.route)
  require other.wafers == lot.wafers
    and other.place == lot.place
    and identical(other.holds, lot.holds)

  claim other.deadline() == lot.deadline()
  claim every wafer in lot.wafers { wafer_need(other, wafer, now) == wafer_need(lot, wafer, now) }
  claim lot_need(other, now) == lot_need(lot, now)
  claim may_continue(other, now) == may_continue(lot, now)
  claim every move: Move { other.offers(move) == lot.offers(move) }

  prove every wafer in lot.wafers {
    every rework in lot.route.loops {
      is_in_reach(other.route, other.place.position, wafer, rework)
        == is_in_reach(lot.route, lot.place.position, wafer, rework)
    }
  } by {
    reaches_the_same(lot, other, wafer)
  }
}

spec fn have_same_rules(route: Route, other: Route) -> Bool {
  other.steps == route.steps and other.limits == route.limits and other.loops == route.loops
}

proof fn reaches_the_same(lot: Lot, other: Lot, wafer: Wafer) {
  require have_same_rules(lot.route, other.route) and other.place == lot.place
  claim every rework in lot.route.loops {
    is_in_reach(other.route, other.place.position, wafer, rework)
      == is_in_reach(lot.route, lot.place.position, wafer, rework)
  }

  spec start = lot.place.position
  spec left = loops_left(lot.route, wafer)
  prove every end in 0..=start {
    other.route.leads_back(start, end, left) == lot.route.leads_back(start, end, left)
  } by {
    leads_back_the_same(lot.route, other.route, start, end, left)
  }
}

proof fn leads_back_the_same(
  route: Route,
  other: Route,
  start: Size,
  end: Size,
  loops: [ReworkLoop],
) {
  require other.steps == route.steps
  claim other.leads_back(start, end, loops) == route.leads_back(start, end, loops)
  decreases max(start - end, 0)

  prove every before in end + 1..=start {
    other.leads_back(start, before, loops) == route.leads_back(start, before, loops)
  } by {
    leads_back_the_same(route, other, start, before, loops)
  }
}
