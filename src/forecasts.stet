// What the step times say about a lot's way ahead, at best. It's only advice, so no need, move or
// breach may depend on anything here.
import ./lots { Lot, Move }
import ./routes { Limit, Micros, Place, ReworkLoop, Route, Span, micros_for }
import ./verdicts
import ./wafers { Wait }

part start_by_is_exact

pub data Forecast {
  step_end: Moment?,   // when the step that the lot is in will end, or none if it's between steps
  start_by: StartBy?,  // none if no clock is running

  // Each rework that the lot may take, or might but for holds. Empty if the route has no step
  // times.
  reworks: List<ReworkForecast>,
}

// The last moment at which a lot can begin its next step, and the limit that makes it so.
pub data StartBy { at: Moment, limit: Text }

// If the lot took a loop now.
pub data ReworkForecast {
  loop_name: Text,
  start_by: StartBy?,  // for the running clocks that the loop doesn't repair

  // The limits that would go further over than may be waived, on one of those clocks or on one that
  // a rework step has yet to start.
  too_long_to_waive: List<Text>,
}

// `moves` are those that the lot may make now, which are too slow to work out twice.
internal fn Forecast.new(lot: Lot, moves: [Move], now: Moment) -> Forecast {
  // **Start by.** A lot that sets off by then and never waits meets every running clock, and one
  // that sets off any later misses one.
  claim is_start_by(result.start_by, lot, lot.place, [])

  // **Reworks.** The same goes for a lot that's just been sent around a loop, and each limit that
  // it would then be too late to waive is named.
  claim every forecast in result.reworks {
    any rework in lot.route.loops {
      rework.name == forecast.loop_name
        and lot.route.after_rework(lot.place, rework) is some(place)
        and is_start_by(forecast.start_by, lot, place, rework.repairs)
        and names_all_lost_clocks(forecast.too_long_to_waive, lot, place, rework.repairs, now)
    }
  }

  clocks = limit_clocks(lot)
  Forecast {
    step_end: step_end(lot, now),
    start_by: start_by(lot, lot.place, clocks),
    reworks: loops_to_forecast(lot, moves, now)
      .map(rework => if_reworked(lot, rework, clocks, now)),
  }
}

fn loops_to_forecast(lot: Lot, moves: [Move], now: Moment) -> List<ReworkLoop> {
  if lot.route.step_times.is_empty() { return [] }

  unheld = if lot.holds.is_empty() {
    copy moves
  } else {
    verdicts.allowed_moves(lot.released(), now)
  }

  lot.route.loops.filter(
    rework => unheld.any(move => move is :rework(name) and name == rework.name)
  )
}

fn if_reworked(lot: Lot, rework: ReworkLoop, clocks: [LimitClock], now: Moment) -> ReworkForecast {
  proved require stands_for(clocks, lot, [])
  claim result.loop_name == rework.name
  claim lot.route.after_rework(lot.place, rework) is some(after)
    and is_start_by(result.start_by, lot, after, rework.repairs)
    and names_all_lost_clocks(result.too_long_to_waive, lot, after, rework.repairs, now)

  place = lot.route.after_rework(lot.place, rework) else panic("the lot may take the loop")
  repaired = Set.of(rework.repairs)
  running = clocks.filter(clock => not repaired.has(clock.limit.name))
  prove stands_for(running, lot, rework.repairs)
  ReworkForecast {
    loop_name: rework.name,
    start_by: start_by(lot, place, running),
    too_long_to_waive: too_long_to_waive(lot, place, running, now),
  }
}

// Stands for the running clocks of one limit, on all of a lot's wafers.
data LimitClock {
  limit: read Limit,
  deadline: Micros,  // the earliest, with any waiver
  started: Moment,   // the earliest, which may be another wafer's
}

// These are in the route's order of limits.
fn limit_clocks(lot: Lot) -> List<LimitClock> {
  from lot

  claim stands_for(result, lot, [])

  by_name = clocks_by_limit(lot)
  var clocks = List<LimitClock>()
  for done, limit in lot.route.limits {
    invariant every clock in clocks { by_name.get(clock.limit.name) == clock }
    invariant every earlier in lot.route.limits[..done] {
      if by_name.get(earlier.name) is some(clock) { clocks.has(clock) }
    }

    if by_name.get(limit.name) is some(clock) { clocks.push(clock) }
  }

  clocks
}

fn clocks_by_limit(lot: Lot) -> Map<Text, LimitClock> {
  from lot

  claim every wafer in lot.wafers { covers(result, wafer.waits) }
  claim every name, clock in result { clock.limit.name == name and is_from(lot, clock) }

  var clocks = Map<Text, LimitClock>()
  for wafer in lot.wafers {
    for done, wait in wafer.waits {
      invariant covers(clocks, wafer.waits[..done])

      if wait.stopped is not none { continue }
      own = LimitClock { limit: wait.limit, deadline: exact_deadline(wait), started: wait.started }
      edit clock = clocks.get_or_insert(wait.limit.name, own)
      clock.deadline = min(clock.deadline, own.deadline)
      clock.started = min(clock.started, own.started)
    }
  }

  clocks
}

// A running clock's deadline. `Wait.deadline` gives a Moment, which stops 18,000 years from 1970,
// so taking step times from that could give the wrong start-by time.
fn exact_deadline(wait: Wait) -> Micros {
  wait.started.micros() + wait.limit.max_wait.micros() + wait.waived.micros()
}

// Negative if it's in time.
fn overrun_at(arrival: Micros, limit: Limit, started: Moment) -> Micros {
  arrival - started.micros() - limit.max_wait.micros()
}

// A tie goes to the first of the clocks.
fn start_by(lot: Lot, place: Place, clocks: [LimitClock]) -> StartBy? {
  claim every repairs: List<Text> {
    if stands_for(clocks, lot, repairs) { is_start_by(result, lot, place, repairs) }
  }

  times = clocks.map(clock => clock.deadline - time_to_reach(lot.route, place, clock.limit))
  first = try times.find_min_by(time => time)
  StartBy { at: moment_at(times[first]), limit: clocks[first].limit.name }
}

// The limits that would have a clock lost, if the lot set off from `place` now. A clock is lost if
// it goes further over than may be waived. It may be running already, or be yet to start.
fn too_long_to_waive(lot: Lot, place: Place, clocks: [LimitClock], now: Moment) -> List<Text> {
  claim every repairs: List<Text> {
    if stands_for(clocks, lot, repairs) { names_all_lost_clocks(result, lot, place, repairs, now) }
  }

  var lost_running = Set<Text>()
  for done, clock in clocks {
    invariant every name: Text {
      lost_running.has(name) == any earlier in clocks[..done] {
        earlier.limit.name == name and loses_running_clock(lot.route, place, earlier, now)
      }
    }

    arrival = now.micros() + time_to_reach(lot.route, place, clock.limit)
    if overrun_at(arrival, clock.limit, clock.started) > clock.limit.max_waiver.micros() {
      lost_running.add(clock.limit.name)
    }
  }

  lot.route.limits.filter_map(limit => {
    is_lost = lost_running.has(limit.name) or would_lose_unstarted_clock(lot.route, place, limit)
    if is_lost { copy limit.name } else { none }
  })
}

// Whether a rework step that's still to do would start a clock for the limit, and then lose it.
// Each loop's own steps fit their limits, but another loop's can come between.
fn would_lose_unstarted_clock(route: Route, place: Place, limit: Limit) -> Bool {
  claim result == detour_starts_lost_clock(route, place, limit)

  if not place.detour.has(limit.from) { return false }

  // From the end of each rework step to the limit's second step.
  var gap = route.time_until(Place { position: place.position }, limit.to)
  for index, step in reverse place.detour {
    invariant (gap is not none) == route.steps_ahead(after_steps(place, index)).has(limit.to)
    invariant if gap is some(time) {
      time == route.time_before(after_steps(place, index), limit.to)
    }

    proof step_adds_its_time(route, place, index, limit.to)
    if step == limit.from
        and gap is some(time)
        and time > limit.max_wait.micros() + limit.max_waiver.micros() {
      return true
    }

    gap = if step == limit.to {
      0
    } else {
      gap.map(time => time + micros_for(step, route.step_times))
    }
  }

  false
}

// How long the steps take before the one that stops a running clock.
fn time_to_reach(route: Route, place: Place, limit: Limit) -> Micros {
  claim route.steps_ahead(place).has(limit.to) and result == route.time_before(place, limit.to)

  route.time_until(place, limit.to) else panic("a route is refused if a clock could never stop")
}

// A running clock that can't be met, with its whole overrun at best, whether or not that's waived.
pub data Miss { overrun: Span, is_too_long_to_waive: Bool }

// None unless this is a running clock whose second step the lot can't reach until after both now
// and its deadline.
pub fn miss_at_best(lot: Lot, wait: Wait, now: Moment) -> Miss? {
  // **Clocks that can't be met.** One is given just when even the soonest start is too late for it.
  spec start = max(step_end_micros(lot) else now.micros(), now.micros())
  spec overrun_at_best = overrun_from(lot.route, lot.place, wait, start)
  claim (result is not none)
    == (wait.stopped is none
      and lot.route.steps_ahead(lot.place).has(wait.limit.to)
      and not is_met(lot.route, lot.place, wait, start)
      and start + lot.route.time_before(lot.place, wait.limit.to) > now.micros())
  claim if result is some(miss) {
    miss.overrun.micros() == min(overrun_at_best, 2 * last_micros)
      and miss.is_too_long_to_waive == (overrun_at_best > wait.limit.max_waiver.micros())
  }

  if wait.stopped is not none { return none }
  arrival = ready_at(lot, now) + (try lot.route.time_until(lot.place, wait.limit.to))
  if arrival <= max(now.micros(), exact_deadline(wait)) { return none }

  overrun = overrun_at(arrival, wait.limit, wait.started)
  Miss {
    overrun: duration_of(overrun),
    is_too_long_to_waive: overrun > wait.limit.max_waiver.micros(),
  }
}

fn step_end(lot: Lot, now: Moment) -> Moment? {
  if lot.place.in_step is none { none } else { moment_at(ready_at(lot, now)) }
}

// The soonest that the lot could begin its next step.
fn ready_at(lot: Lot, now: Moment) -> Micros {
  (some(step), some(began)) = (lot.place.in_step, lot.step_began) else return now.micros()
  max(began.micros() + micros_for(step, lot.route.step_times), now.micros())
}

// Like any arithmetic on times, these two stop at the ends of their types' ranges.
fn moment_at(micros: Micros) -> Moment { Moment.epoch() + duration_of(micros) }

fn duration_of(micros: Micros) -> Duration {
  Int(micros.clamp(Int.min_value(), Int.max_value())) * 1us
}
