// What the step times say about a lot's way ahead, at best. It's only advice, so no need, move or
// breach may depend on anything here.
import ./lots { Lot, Move }
import ./routes { Limit, Micros, Place, ReworkLoop, Route, Span, micros_for }
import ./verdicts
import ./wafers { Wait }

pub data Forecast {
  step_end: Moment?,   // when the step that the lot is in will end, or none if it's between steps
  start_by: StartBy?,  // none if no clock is running

  // Each rework that the lot may take, or might but for holds. Empty if the route has no step
  // times.
  reworks: List<ReworkForecast>,
}

// The last moment at which a lot can begin its next step, and the limit that makes it so.
pub data StartBy { at: Moment, limit: Text }

// If the lot took a loop now, counting only the running clocks that the loop doesn't repair.
pub data ReworkForecast {
  loop_name: Text,
  start_by: StartBy?,
  too_long_to_waive: List<Text>,  // the limits that would go further over than may be waived
}

// `moves` are those that the lot may make now, which are too slow to work out twice.
internal fn Forecast.new(lot: Lot, moves: [Move], now: Moment) -> Forecast {
  clocks = limit_clocks(lot)
  Forecast {
    step_end: step_end(lot, now),
    start_by: start_by(lot.route, lot.place, clocks),
    reworks: loops_to_forecast(lot, moves, now)
      .map(rework => if_reworked(lot, rework, clocks, now)),
  }
}

fn loops_to_forecast(lot: Lot, moves: [Move], now: Moment) -> List<ReworkLoop> {
  if lot.route.step_times.is_empty() { return [] }

  unheld = if lot.holds.is_empty() {
    copy moves
  } else {
    verdicts.allowed_moves(lot.released(), now)
  }

  lot.route.loops.filter(
    rework => unheld.any(move => move is :rework(name) and name == rework.name)
  )
}

fn if_reworked(lot: Lot, rework: ReworkLoop, clocks: [LimitClock], now: Moment) -> ReworkForecast {
  place = lot.route.after_rework(lot.place, rework) else panic("the lot may take the loop")
  repaired = Set.of(rework.repairs)
  running = clocks.filter(clock => not repaired.has(clock.limit.name))
  too_long = running.filter(clock => {
    arrival = now.micros() + time_to_reach(lot.route, place, clock.limit)
    overrun_at(arrival, clock.limit, clock.started) > clock.limit.max_waiver.micros()
  })

  ReworkForecast {
    loop_name: rework.name,
    start_by: start_by(lot.route, place, running),
    too_long_to_waive: too_long.map(clock => copy clock.limit.name),
  }
}

// Stands for the running clocks of one limit, on all of a lot's wafers.
data LimitClock {
  limit: read Limit,
  deadline: Micros,  // the earliest, with any waiver
  started: Moment,   // the earliest, which may be another wafer's
}

// These are in the route's order of limits.
fn limit_clocks(lot: Lot) -> List<LimitClock> {
  from lot

  var earliest = Map<Text, (Micros, Moment)>()
  for wafer in lot.wafers {
    for wait in wafer.waits {
      if wait.stopped is not none { continue }
      edit times = earliest.get_or_insert(wait.limit.name, (deadline_of(wait), wait.started))
      times = (min(times.0, deadline_of(wait)), min(times.1, wait.started))
    }
  }

  var clocks = List<LimitClock>()
  for limit in lot.route.limits {
    (deadline, started) = earliest.get(limit.name) else continue
    clocks.push(LimitClock { limit, deadline, started })
  }

  clocks
}

fn deadline_of(wait: Wait) -> Micros {
  wait.started.micros() + wait.limit.max_wait.micros() + wait.waived.micros()
}

// Negative if it's in time.
fn overrun_at(arrival: Micros, limit: Limit, started: Moment) -> Micros {
  arrival - started.micros() - limit.max_wait.micros()
}

// A tie goes to the first of the clocks.
fn start_by(route: Route, place: Place, clocks: [LimitClock]) -> StartBy? {
  times = clocks.map(clock => clock.deadline - time_to_reach(route, place, clock.limit))
  first = try times.find_min_by(time => time)
  StartBy { at: moment_at(times[first]), limit: clocks[first].limit.name }
}

// How long the steps take before the one that stops a running clock.
fn time_to_reach(route: Route, place: Place, limit: Limit) -> Micros {
  route.time_until(place, limit.to) else panic("a route is refused if a clock could never stop")
}

// A running clock that can't be met, with its whole overrun at best, whether or not that's waived.
pub data Miss { overrun: Span, is_too_long_to_waive: Bool }

// None unless this is a running clock whose second step the lot can't reach until after both now
// and its deadline.
pub fn miss_at_best(lot: Lot, wait: Wait, now: Moment) -> Miss? {
  if wait.stopped is not none { return none }
  arrival = ready_at(lot, now) + (try lot.route.time_until(lot.place, wait.limit.to))
  if arrival <= max(now.micros(), deadline_of(wait)) { return none }

  overrun = overrun_at(arrival, wait.limit, wait.started)
  Miss {
    overrun: duration_of(overrun),
    is_too_long_to_waive: overrun > wait.limit.max_waiver.micros(),
  }
}

fn step_end(lot: Lot, now: Moment) -> Moment? {
  if lot.place.in_step is none { none } else { moment_at(ready_at(lot, now)) }
}

// The soonest that the lot could begin its next step.
fn ready_at(lot: Lot, now: Moment) -> Micros {
  (some(step), some(began)) = (lot.place.in_step, lot.step_began) else return now.micros()
  max(began.micros() + micros_for(step, lot.route.step_times), now.micros())
}

// Like any arithmetic on times, these two stop at the ends of their types' ranges.
fn moment_at(micros: Micros) -> Moment { Moment.epoch() + duration_of(micros) }

fn duration_of(micros: Micros) -> Duration {
  Int(micros.clamp(Int.min_value(), Int.max_value())) * 1us
}
