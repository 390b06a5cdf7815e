// A lot is no worse off for having begun a step that's then cancelled, apart from the time it lost.
part of lots

// **A cancel undoes a begin,** so the lot has the same steps to do, reworks open and clocks
// running. The conditions are what `Fab.apply` claims of each.
pub proof fn cancel_undoes_begin(before: Lot, during: Lot, after: Lot, step: Text, now: Moment) {
  require not before.wafers.is_empty() and identical(during.route, before.route)
  require before.offers(:begin(step)) and before.leads_to(:begin(step), during.place)
  require before.moves_every_wafer(:begin(step), during, now) and during.cancels_to(step, after)

  claim after.place == before.place and after.wafers == before.wafers
}

// **A cancel takes no rework away,** whatever lot a wafer is in by then. `during` is any that it
// could have reached by splits, merges, holds and waivers, which keep its place and its reworks.
pub proof fn cancel_keeps_reworks(
  before: Lot,
  during: Lot,
  after: Lot,
  step: Text,
  i: Size,
  j: Size,
) {
  require before.offers(:begin(step)) and before.leads_to(:begin(step), during.place)
  require i < before.wafers.size and j < during.wafers.size
  require identical(during.route, before.route)
    and during.wafers[j].name == before.wafers[i].name
    and during.wafers[j].is_off_route == before.wafers[i].is_off_route
    and has_same_reworks(before.wafers[i], during.wafers[j])
  require during.cancels_to(step, after)

  claim after.place == before.place
    and after.wafers[j].name == before.wafers[i].name
    and has_same_reworks(before.wafers[i], after.wafers[j])
}

spec fn has_same_reworks(before: Wafer, after: Wafer) -> Bool {
  after.reworks == before.reworks
    and after.recent_reworks == before.recent_reworks
    and after.is_overworked == before.is_overworked
}
