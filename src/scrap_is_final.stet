// Scrapping a wafer can't be undone. These lemmas say that none is scrapped needlessly, and don't
// depend on how remedies are found: a wafer that's marked for scrap stays marked, whatever is
// tried. Their conditions are what `Fab.apply` claims of each event, so they cover any series of
// these. A cancel isn't among them: it's not a remedy that can be chosen, and it may reopen a loop.
part of verdicts

pub proof fn no_waiver_saves_scrap(before: Lot, after: Lot, waiver: Waiver, now: Moment) {
  require identical(after.route, before.route) and after.place == before.place
  require lots.has_only_waiver(before.wafers, after.wafers, waiver)

  claim every i, wafer in before.wafers {
    if wafer_need(before, wafer, now) == :scrap {
      wafer_need(after, after.wafers[i], now) == :scrap
    }
  }
}

pub proof fn no_rework_saves_scrap(before: Lot, after: Lot, name: Text, i: Size, now: Moment) {
  require identical(after.route, before.route) and before.offers(:rework(name))
  require before.leads_to(:rework(name), after.place)
  require before.moves_every_wafer(:rework(name), after, now) and i < before.wafers.size

  claim if wafer_need(before, before.wafers[i], now) == :scrap {
    wafer_need(after, after.wafers[i], now) == :scrap
  }

  if before.route.loops.first_where(rework => rework.name == name) is some(taken) {
    spec wafer = before.wafers[i]
    spec reworked = after.wafers[i]
    prove before.route.is_open(before.place.position, taken)
    spec started = before.limits_started_by(:rework(name), after.place)
    prove wafers.is_reworked(wafer, reworked, taken, started, now)

    if not reworked.is_overworked {
      // The loop was in reach, so it can't be one that repairs the overrun.
      prove is_in_reach(before.route, before.place.position, wafer, taken)

      // Nor does it bring any other loop into reach.
      prove every end in 0..=after.place.position {
        if after.route.leads_back(after.place.position, end, loops_left(after.route, reworked)) {
          before.route.leads_back(before.place.position, end, loops_left(before.route, wafer))
        }
      } by {
        series_extends(
          before.route,
          before.place.position,
          taken,
          after.place.position,
          end,
          loops_left(before.route, wafer),
          loops_left(after.route, reworked),
        )
      }

      prove every rework in before.route.loops {
        if is_in_reach(after.route, after.place.position, reworked, rework) {
          is_in_reach(before.route, before.place.position, wafer, rework)
        }
      }

      prove every wait in wafer.waits {
        if not is_covered(wait, wait.limit.max_waiver, now)
            and not can_be_repaired(before.route, before.place.position, wafer, wait) {
          reworked.waits.has(wait)
            and not can_be_repaired(after.route, after.place.position, reworked, wait)
        }
      }
    }
  }
}

// A series of loops that goes on from where `taken` leads is also a series from before it.
proof fn series_extends(
  route: Route,
  start: Size,
  taken: ReworkLoop,
  middle: Size,
  end: Size,
  loops: [ReworkLoop],
  rest: [ReworkLoop],
) {
  require loops.has(taken) and every rework in rest { loops.has(rework) }
  require route.is_open(start, taken) and route.steps.find(taken.back_to) == middle
  claim if route.leads_back(middle, end, rest) { route.leads_back(start, end, loops) }
  decreases max(middle - end, 0)

  prove every before in end + 1..=middle {
    if route.leads_back(middle, before, rest) { route.leads_back(start, before, loops) }
  } by {
    series_extends(route, start, taken, middle, before, loops, rest)
  }
}

// A lot has to finish its step before it can be reworked.
pub proof fn finishing_saves_no_scrap(before: Lot, after: Lot, step: Text, i: Size, now: Moment) {
  require identical(after.route, before.route) and before.leads_to(:finish(step), after.place)
  require before.moves_every_wafer(:finish(step), after, now) and i < before.wafers.size

  claim if wafer_need(before, before.wafers[i], now) == :scrap {
    wafer_need(after, after.wafers[i], now) == :scrap
  }
}

pub proof fn waiting_saves_no_scrap(lot: Lot, wafer: Wafer, now: Moment, later: Moment) {
  require now <= later

  claim if wafer_need(lot, wafer, now) == :scrap { wafer_need(lot, wafer, later) == :scrap }
}
