// What a forecast means, in terms of each wafer's own clocks and of a walk through the steps ahead.
// Times here are exact numbers of microseconds.
part of forecasts

// Setting off from `place` at `start` and never waiting, the lot is in time for this clock.
spec fn is_met(route: Route, place: Place, wait: Wait, start: Int) -> Bool {
  route.steps_ahead(place).has(wait.limit.to)
    and overrun_from(route, place, wait, start) <= wait.waived.micros()
}

spec fn overrun_from(route: Route, place: Place, wait: Wait, start: Int) -> Int {
  waited = start + route.time_before(place, wait.limit.to) - wait.started.micros()
  waited - wait.limit.max_wait.micros()
}

// When the step that the lot is in will have had its time.
spec fn step_end_micros(lot: Lot) -> Int? {
  (some(step), some(began)) = (lot.place.in_step, lot.step_began) else return none
  began.micros() + routes.total_time([step], lot.route.step_times)
}

spec fn is_counted(wait: Wait, repairs: [Text]) -> Bool {
  wait.stopped is none and not repairs.has(wait.limit.name)
}

// Setting off then meets every clock that's counted, and any later misses one of the limit that's
// named. If there's no time, no clock is counted.
spec fn is_start_by(start_by: StartBy?, lot: Lot, place: Place, repairs: [Text]) -> Bool {
  start = start_by else return every wafer in lot.wafers {
    every wait in wafer.waits { not is_counted(wait, repairs) }
  }

  at = start.at.micros()
  is_soon_enough = every wafer in lot.wafers {
    every wait in wafer.waits {
      if is_counted(wait, repairs) { is_met(lot.route, place, wait, at) }
    }
  }

  is_last_chance = any wafer in lot.wafers {
    any wait in wafer.waits {
      is_counted(wait, repairs)
        and wait.limit.name == start.limit
        and (at == last_micros
          or overrun_from(lot.route, place, wait, at + 1) > wait.waived.micros())
    }
  }

  (is_soon_enough or at == -last_micros) and is_last_chance
}

// A Moment goes this far each side of 1970, and a start-by time that's further off stops there.
const last_micros = 1 << 59

// The limits are just those that would go further over than may be waived, on a clock that's
// counted or on one that a rework step has yet to start.
spec fn names_all_lost_clocks(
  limits: [Text],
  lot: Lot,
  place: Place,
  repairs: [Text],
  now: Moment,
) -> Bool {
  every name: Text {
    spec has_lost_running_clock = any wafer in lot.wafers {
      any wait in wafer.waits {
        is_counted(wait, repairs)
          and wait.limit.name == name
          and overrun_from(lot.route, place, wait, now.micros()) > wait.limit.max_waiver.micros()
      }
    }

    limits.has(name)
      == (has_lost_running_clock or any limit in lot.route.limits {
        limit.name == name and detour_starts_lost_clock(lot.route, place, limit)
      })
  }
}

// Some rework step that's still to do starts a clock for the limit that can only be lost.
spec fn detour_starts_lost_clock(route: Route, place: Place, limit: Limit) -> Bool {
  any index in 0..place.detour.size { step_starts_lost_clock(route, place, index, limit) }
}

// This rework step is the limit's first, and the steps from there to its second take too long.
spec fn step_starts_lost_clock(route: Route, place: Place, index: Int, limit: Limit) -> Bool {
  after = after_steps(place, index + 1)
  place.detour.get(index) == limit.from
    and route.steps_ahead(after).has(limit.to)
    and route.time_before(after, limit.to) > limit.max_wait.micros() + limit.max_waiver.micros()
}

// Where a lot waits once it has done this many of its rework steps.
spec fn after_steps(place: Place, count: Int) -> Place {
  Place { detour: place.detour[count.clamp(0, place.detour.size)..], position: place.position }
}

proof fn step_adds_its_time(route: Route, place: Place, index: Size, to: Text) {
  require index < place.detour.size

  spec step = place.detour[index]
  spec rest = route.time_before(after_steps(place, index + 1), to)
  claim route.time_before(after_steps(place, index), to)
    == if step == to { 0 } else { micros_for(step, route.step_times) + rest }
}

// Each wait that's counted has its limit's clock, and each clock has the earliest of their times.
spec fn stands_for(clocks: [LimitClock], lot: Lot, repairs: [Text]) -> Bool {
  has_every_limit = every wafer in lot.wafers {
    every wait in wafer.waits {
      if is_counted(wait, repairs) {
        any clock in clocks {
          clock.limit == wait.limit
            and clock.deadline <= exact_deadline(wait)
            and clock.started <= wait.started
        }
      }
    }
  }

  has_every_limit
    and every clock in clocks { not repairs.has(clock.limit.name) and is_from(lot, clock) }
}

// The limit is one of the route's, and the deadline and the start are each that of one of the lot's
// running clocks for it.
spec fn is_from(lot: Lot, clock: LimitClock) -> Bool {
  spec name = clock.limit.name
  has_deadline = any wafer in lot.wafers {
    any wait in wafer.waits {
      wait.stopped is none and wait.limit.name == name and exact_deadline(wait) == clock.deadline
    }
  }

  has_start = any wafer in lot.wafers {
    any wait in wafer.waits {
      wait.stopped is none and wait.limit.name == name and wait.started == clock.started
    }
  }

  lot.route.limits.has(clock.limit) and has_deadline and has_start
}

// Each running clock's limit has a deadline and a start that are no later than its own.
spec fn covers(clocks: Map<Text, LimitClock>, waits: [Wait]) -> Bool {
  every wait in waits {
    if wait.stopped is none {
      clocks.get(wait.limit.name) is some(clock)
        and clock.deadline <= exact_deadline(wait)
        and clock.started <= wait.started
    }
  }
}

// Setting off now and never waiting, the lot takes this clock further over than may be waived.
spec fn loses_running_clock(route: Route, place: Place, clock: LimitClock, now: Moment) -> Bool {
  waited = now.micros() + route.time_before(place, clock.limit.to) - clock.started.micros()
  waited > clock.limit.max_wait.micros() + clock.limit.max_waiver.micros()
}

// With no step times, a lot's start-by time is its deadline.
pub proof fn untimed_start_is_deadline(lot: Lot, forecast: Forecast) {
  require lot.route.step_times.is_empty() and is_start_by(forecast.start_by, lot, lot.place, [])
  claim forecast.start_by?.at == lot.deadline()

  prove every step: Text { lot.route.time_before(lot.place, step) == 0 }
}
