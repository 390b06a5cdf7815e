// What a lot needs from an engineer, and what it may do next.
import ./lots { Lot, LotError, Move }
import ./routes { ReworkLoop, Route }
import ./wafers { Wafer, Wait, Waiver }

part scrap_is_final

// From the mildest to the worst.
pub type Need = nothing | waiver | rework | scrap

fn worst(needs: [Need]) -> Need {
  if needs.has(:scrap) { return :scrap }
  if needs.has(:rework) { return :rework }
  if needs.has(:waiver) { :waiver } else { :nothing }
}

// The loops that a wafer may take, either from where its lot is or once other loops have taken it
// back far enough.
pub fn loops_in_reach(lot: Lot, wafer: Wafer) -> List<read ReworkLoop> {
  from lot

  claim every rework in lot.route.loops { result.has(rework) == is_in_reach(lot, wafer, rework) }
  claim every rework in result { lot.route.loops.has(rework) }

  // Taking every open loop in this order never jumps over one that could have been taken.
  var loops = List<read ReworkLoop>(), position = lot.place.position
  for done, rework in lot.route.loops_latest_first {
    invariant has_taken_all(lot, wafer, done, position)
    invariant every taken in loops {
      lot.route.loops.has(taken) and is_in_reach(lot, wafer, taken)
    }

    invariant every earlier in lot.route.loops_latest_first[..done] {
      if is_in_reach(lot, wafer, earlier) { loops.has(earlier) }
    }

    proof is_open_in_its_turn(lot, wafer, done, position)
    if not wafer.has_rework_left(rework) { continue }
    position = lot.route.return_position(position, rework) else continue
    loops.push(rework)
  }

  loops
}

// A series of loops leads to `position`. That's as far back as any of the first `done` loops that
// are in reach would go, and isn't past where the others go back to.
spec fn has_taken_all(lot: Lot, wafer: Wafer, done: Int, position: Size) -> Bool {
  lot.route.leads_back(lot.place.position, position, loops_left(lot, wafer))
    and every i, rework in lot.route.loops_latest_first {
      lot.route.steps.find(rework.back_to) is some(first)
        and if i < done {
          if is_in_reach(lot, wafer, rework) { position <= first }
        } else {
          position == lot.place.position or first <= position
        }
    }
}

proof fn is_open_in_its_turn(lot: Lot, wafer: Wafer, done: Size, position: Size) {
  require done < lot.route.loops_latest_first.size and has_taken_all(lot, wafer, done, position)

  spec rework = lot.route.loops_latest_first[done]
  claim if is_in_reach(lot, wafer, rework) { lot.route.is_open(position, rework) }

  spec start = lot.place.position
  spec left = loops_left(lot, wafer)
  if lot.route.steps.find(rework.back_to) is some(first) {
    // The loops that lead to any later position have had their turn.
    prove every end in first + 1..=start {
      if lot.route.leads_back(start, end, left) { position <= end }
    } by {
      unfold lot.route.leads_back(start, end, left) 1
    }
  }
}

pub fn wafer_need(lot: Lot, wafer: Wafer, now: Moment) -> Need {
  // **Needs.** A wafer needs the mildest remedy that would deal with all of its overruns.
  claim (result == :nothing) == is_fit(wafer, now)
  claim (result is :nothing | :waiver)
    == (not wafer.is_overworked
      and every wait in wafer.waits { is_covered(wait, wait.limit.max_waiver, now) })

  // **No needless scrap.**
  claim (result != :scrap)
    == (not wafer.is_overworked and every wait in wafer.waits {
      is_covered(wait, wait.limit.max_waiver, now) or can_be_repaired(lot, wafer, wait)
    })

  if wafer.is_good(now) { return :nothing }
  if wafer.is_overworked { return :scrap }
  if not wafer.waits.any(wait => wait.needs_repair(now)) { return :waiver }

  loops = loops_in_reach(lot, wafer)
  is_repairable = wafer.waits.all(wait => {
    not wait.needs_repair(now) or loops.any(rework => rework.repairs.has(wait.limit.name))
  })

  if is_repairable { :rework } else { :scrap }
}

pub fn lot_need(lot: Lot, now: Moment) -> Need {
  // **The worst wafer.** A lot needs whatever the worst of its wafers needs.
  claim every wafer in lot.wafers { Int(wafer_need(lot, wafer, now)) <= Int(result) }
  claim result == :nothing or any wafer in lot.wafers { wafer_need(lot, wafer, now) == result }

  worst(lot.wafers.map(wafer => wafer_need(lot, wafer, now)))
}

// Why a move that the route offers mustn't be made.
pub type Objection =
  | on_hold
  | needs_engineer(wafers: List<Text>)
  | no_reworks_left(wafers: List<Text>)
  | beyond_saving(wafers: List<Text>)  // They'd need scrapping after the rework.

// Returns none if the lot may make the move, and fails if the route doesn't offer it.
pub fn objection_to(lot: Lot, move: Move, now: Moment) -> Objection? fails LotError {
  claim if succeeds and move is :begin(_) { (result is none) == may_continue(lot, now) }
  claim if succeeds and move is :rework(name) and result is none { may_rework(lot, name) }

  _ = lot.place_after(move)
  match move {
    :begin(_) => objection_to_beginning(lot, now)
    :finish(_) => none  // Wafers can't be left in a tool, even on hold.
    :rework(name) => objection_to_rework(lot, name, now)
  }
}

fn objection_to_beginning(lot: Lot, now: Moment) -> Objection? {
  if not lot.holds.is_empty() { return :on_hold }
  unfit = names_where(lot, wafer => not wafer.is_good(now))
  if unfit.is_empty() { none } else { :needs_engineer(unfit) }
}

fn objection_to_rework(lot: Lot, name: Str, now: Moment) -> Objection? {
  if not lot.holds.is_empty() { return :on_hold }
  rework = lot.loop_named(name)
  spent = names_where(lot, wafer => not wafer.has_rework_left(rework))
  if not spent.is_empty() { return :no_reworks_left(spent) }

  // A long loop can take a wafer back past the only loop that would have saved it.
  var after = copy lot
  after.make_move(:rework(name), now)
  lost = names_where(after, wafer => wafer_need(after, wafer, now) == :scrap)
  if lost.is_empty() { none } else { :beyond_saving(lost) }
}

fn names_where(lot: Lot, matches: pure fn(Wafer) -> Bool) -> List<Text> {
  lot.wafers.filter_map(wafer => if matches(wafer) { copy wafer.name } else { none })
}

// The moves that the whole lot may make now. If only some wafers are in the way, split them off.
pub fn allowed_moves(lot: Lot, now: Moment) -> List<Move> {
  // **No spoiled wafer continues,** and none is reworked too often.
  claim every move in result {
    match move {
      :begin(_) => may_continue(lot, now)
      :finish(_) => true
      :rework(name) => may_rework(lot, name)
    }
  }

  // **No step is skipped.** It's only told to make a move that's open from where it is.
  claim every move in result { lot.offers(move) }

  // **No good lot is stopped,** and none is left in a tool.
  claim every step: Text {
    if may_continue(lot, now) and lot.offers(:begin(step)) { result.has(:begin(step)) }
  }

  claim if lot.place.in_step is some(step) { result.has(:finish(step)) }

  if lot.place.in_step is some(step) { return [:finish(step)] }

  var moves = List<Move>()
  if lot.route.next_step(lot.place) is some(step) and objection_to_beginning(lot, now) is none {
    moves.push(:begin(step))
  }

  for rework in lot.route.loops {
    move: Move = :rework(rework.name)
    objection = objection_to(lot, move, now) catch _ { continue }  // The loop isn't open from here.
    if objection is none { moves.push(move) }
  }

  moves
}

// The claims are in these terms, which work from the recorded times and not by the code above.

// The wait has been repaired, or is past its limit by no more than `slack`.
spec fn is_covered(wait: Wait, slack: Duration, now: Moment) -> Bool {
  waited = (wait.stopped else now).micros() - wait.started.micros()
  wait.is_repaired or waited <= wait.limit.max_wait.micros() + slack.micros()
}

spec fn is_fit(wafer: Wafer, now: Moment) -> Bool {
  not wafer.is_overworked and every wait in wafer.waits { is_covered(wait, wait.waived, now) }
}

pub spec fn may_continue(lot: Lot, now: Moment) -> Bool {
  lot.holds.is_empty() and every wafer in lot.wafers { is_fit(wafer, now) }
}

pub spec fn may_rework(lot: Lot, name: Text) -> Bool {
  lot.holds.is_empty() and any rework in lot.route.loops {
    rework.name == name
      and every wafer in lot.wafers { wafer.reworks.count_of(name) < rework.allowed }
  }
}

spec fn loops_left(lot: Lot, wafer: Wafer) -> [ReworkLoop] {
  lot.route.loops.filter(rework => wafer.reworks.count_of(rework.name) < rework.allowed)
}

spec fn is_in_reach(lot: Lot, wafer: Wafer, rework: ReworkLoop) -> Bool {
  wafer.reworks.count_of(rework.name) < rework.allowed and any position in 0..=lot.place.position {
    lot.route.leads_back(lot.place.position, position, loops_left(lot, wafer))
      and lot.route.is_open(position, rework)
  }
}

spec fn can_be_repaired(lot: Lot, wafer: Wafer, wait: Wait) -> Bool {
  any rework in lot.route.loops {
    rework.repairs.has(wait.limit.name) and is_in_reach(lot, wafer, rework)
  }
}
