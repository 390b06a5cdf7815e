// What a lot needs from an engineer, and what it may do next.
import ./lots { Lot }
import ./routes { ReworkLoop }
import ./wafers { Wafer, Wait }

// From the mildest to the worst.
pub type Need = nothing | waiver | rework | scrap

fn worst(needs: [Need]) -> Need {
  if needs.has(:scrap) { return :scrap }
  if needs.has(:rework) { return :rework }
  if needs.has(:waiver) { :waiver } else { :nothing }
}

// The loops that would repair this wait, and that its wafer may take from where its lot is.
pub fn repairing_loops(lot: Lot, wafer: Wafer, wait: Wait) -> List<ReworkLoop> {
  claim result.is_empty() == not can_be_repaired(lot, wafer, wait)

  lot.route.loops.filter(rework => {
    rework.repairs.has(wait.limit.name)
      and wafer.has_rework_left(rework)
      and lot.route.after_rework(lot.place, rework) is not none
  })
}

// The mildest remedy that would be enough for one wait.
pub fn wait_need(lot: Lot, wafer: Wafer, wait: Wait, now: Moment) -> Need {
  claim (result == :nothing) == is_covered(wait, wait.waived, now)
  claim (result is :nothing | :waiver)
    == is_covered(wait, max(wait.waived, wait.limit.max_waiver), now)
  claim if result is :rework | :scrap { (result == :rework) == can_be_repaired(lot, wafer, wait) }

  if not wait.is_outstanding(now) { return :nothing }
  if wait.overrun(now) <= wait.limit.max_waiver { return :waiver }
  if repairing_loops(lot, wafer, wait).is_empty() { :scrap } else { :rework }
}

pub fn wafer_need(lot: Lot, wafer: Wafer, now: Moment) -> Need {
  // **Needs.** A wafer needs the mildest remedy that would deal with all of its overruns.
  claim (result == :nothing) == is_fit(wafer, now)
  claim (result is :nothing | :waiver)
    == (not wafer.is_overworked
      and every wait in wafer.waits { is_covered(wait, wait.limit.max_waiver, now) })

  // **No needless scrap.**
  claim (result != :scrap)
    == (not wafer.is_overworked and every wait in wafer.waits {
      is_covered(wait, wait.limit.max_waiver, now) or can_be_repaired(lot, wafer, wait)
    })

  if wafer.is_overworked { return :scrap }
  worst(wafer.waits.map(wait => wait_need(lot, wafer, wait, now)))
}

pub fn lot_need(lot: Lot, now: Moment) -> Need {
  // **The worst wafer.** A lot needs whatever the worst of its wafers needs.
  claim every wafer in lot.wafers { Int(wafer_need(lot, wafer, now)) <= Int(result) }
  claim result == :nothing or any wafer in lot.wafers { wafer_need(lot, wafer, now) == result }

  worst(lot.wafers.map(wafer => wafer_need(lot, wafer, now)))
}

// The claims are in these terms, which work from the recorded times and not by the code above.

// The wait has been repaired, or is past its limit by no more than `slack`.
spec fn is_covered(wait: Wait, slack: Duration, now: Moment) -> Bool {
  waited = (wait.stopped else now).micros() - wait.started.micros()
  wait.is_repaired or waited <= wait.limit.max_wait.micros() + slack.micros()
}

spec fn is_fit(wafer: Wafer, now: Moment) -> Bool {
  not wafer.is_overworked and every wait in wafer.waits { is_covered(wait, wait.waived, now) }
}

spec fn can_be_repaired(lot: Lot, wafer: Wafer, wait: Wait) -> Bool {
  any rework in lot.route.loops {
    rework.repairs.has(wait.limit.name)
      and wafer.reworks.count_of(rework.name) < rework.allowed
      and lot.route.after_rework(lot.place, rework) is not none
  }
}
