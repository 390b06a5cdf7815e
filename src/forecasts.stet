// What the step times say about a lot's way ahead, at best. It's only advice, so no need, move or
// breach may depend on anything here.
import ./lots { Lot }
import ./routes { Micros, micros_for }

pub data Forecast {
  step_end: Moment?,  // when the step that the lot is in will end, or none if it's between steps
}

internal fn Forecast.new(lot: Lot, now: Moment) -> Forecast {
  Forecast { step_end: step_end(lot, now) }
}

fn step_end(lot: Lot, now: Moment) -> Moment? {
  if lot.place.in_step is none { none } else { moment_at(ready_at(lot, now)) }
}

// The soonest that the lot could begin its next step.
fn ready_at(lot: Lot, now: Moment) -> Micros {
  (some(step), some(began)) = (lot.place.in_step, lot.step_began) else return now.micros()
  max(began.micros() + micros_for(step, lot.route.step_times), now.micros())
}

// Like any arithmetic on a Moment, this stops at 18,000 years from 1970.
fn moment_at(micros: Micros) -> Moment {
  Moment.epoch() + Int(micros.clamp(Int.min_value(), Int.max_value())) * 1us
}
