// What a lot needs from an engineer, and what it may do next.
import ./lots { Lot, LotError, Move }
import ./routes { ReworkLoop, Route, Span }
import ./wafers { Wafer, Wait, Waiver }

part scrap_is_final, times_only_advise

// From the mildest to the worst.
pub type Need = nothing | waiver | rework | scrap

fn worst(needs: [Need]) -> Need {
  if needs.has(:scrap) { return :scrap }
  if needs.has(:rework) { return :rework }
  if needs.has(:waiver) { :waiver } else { :nothing }
}

// The names of the loops that a wafer may take, either from the position `start` or once other
// loops have taken it back far enough.
pub fn loops_in_reach(route: Route, start: Size, wafer: Wafer) -> Set<Text> {
  claim every rework in route.loops {
    result.has(rework.name) == is_in_reach(route, start, wafer, rework)
  }

  claim every name in result {
    any rework in route.loops { rework.name == name }
  }

  // Taking every open loop in this order never jumps over one that could have been taken.
  var loops = Set<Text>(), position = start
  for done, rework in route.loops_latest_first {
    invariant has_taken_all(route, start, wafer, done, position)
    invariant every name in loops {
      any taken in route.loops {
        taken.name == name and is_in_reach(route, start, wafer, taken)
      }
    }

    invariant every earlier in route.loops_latest_first[..done] {
      if is_in_reach(route, start, wafer, earlier) { loops.has(earlier.name) }
    }

    proof is_open_in_its_turn(route, start, wafer, done, position)
    if not wafer.has_rework_left(rework) { continue }
    position = route.return_position(position, rework) else continue
    loops.add(rework.name)
  }

  loops
}

// A series of loops leads to `position`. That's as far back as any of the first `done` loops that
// are in reach would go, and isn't past where the others go back to.
spec fn has_taken_all(route: Route, start: Size, wafer: Wafer, done: Int, position: Size) -> Bool {
  route.leads_back(start, position, loops_left(route, wafer))
    and every i, rework in route.loops_latest_first {
      route.steps.find(rework.back_to) is some(first)
        and if i < done {
          if is_in_reach(route, start, wafer, rework) { position <= first }
        } else {
          position == start or first <= position
        }
    }
}

proof fn is_open_in_its_turn(route: Route, start: Size, wafer: Wafer, done: Size, position: Size) {
  require done < route.loops_latest_first.size
    and has_taken_all(route, start, wafer, done, position)

  spec rework = route.loops_latest_first[done]
  claim if is_in_reach(route, start, wafer, rework) { route.is_open(position, rework) }

  spec left = loops_left(route, wafer)
  if route.steps.find(rework.back_to) is some(first) {
    // The loops that lead to any later position have had their turn.
    prove every end in first + 1..=start {
      if route.leads_back(start, end, left) { position <= end }
    } by {
      unfold route.leads_back(start, end, left) 1
    }
  }
}

pub fn wafer_need(lot: Lot, wafer: Wafer, now: Moment) -> Need {
  // **Needs.** A wafer needs the mildest remedy that would deal with all of its overruns.
  claim (result == :nothing) == is_fit(wafer, now)
  claim (result is :nothing | :waiver)
    == (not wafer.is_overworked
      and every wait in wafer.waits { is_covered(wait, wait.limit.max_waiver, now) })

  // **No needless scrap.**
  claim (result != :scrap)
    == (not wafer.is_overworked and every wait in wafer.waits {
      is_covered(wait, wait.limit.max_waiver, now)
        or can_be_repaired(lot.route, lot.place.position, wafer, wait)
    })

  need_at(lot.route, lot.place.position, wafer, now)
}

fn need_at(route: Route, position: Size, wafer: Wafer, now: Moment) -> Need {
  if wafer.is_good(now) { return :nothing }
  if wafer.is_overworked { return :scrap }
  if not wafer.waits.any(wait => wait.needs_repair(now)) { return :waiver }

  loops = loops_in_reach(route, position, wafer)
  is_repairable = wafer.waits.all(wait => {
    not wait.needs_repair(now) or route.is_repaired_by(wait.limit.name, loops)
  })

  if is_repairable { :rework } else { :scrap }
}

pub fn lot_need(lot: Lot, now: Moment) -> Need {
  // **The worst wafer.** A lot needs whatever the worst of its wafers needs.
  claim every wafer in lot.wafers { Int(wafer_need(lot, wafer, now)) <= Int(result) }
  claim result == :nothing or any wafer in lot.wafers { wafer_need(lot, wafer, now) == result }

  worst(lot.wafers.map(wafer => wafer_need(lot, wafer, now)))
}

// A way to deal with one overrun.
internal type Remedy = waive(up_to: Span) | rework(loop_name: Str)

// Any waiver that would cover an outstanding overrun, and then each of the wafer's `loops_in_reach`
// that repairs it.
internal fn remedies_for(wait: Wait, route: Route, loops: Set<Text>, now: Moment) -> List<Remedy> {
  from route

  var remedies = List<Remedy>()
  if not wait.is_outstanding(now) { return remedies }
  if not wait.needs_repair(now) { remedies.push(:waive(wait.limit.max_waiver)) }
  for name in route.loops_repairing(wait.limit.name) {
    if loops.has(name) { remedies.push(:rework(name)) }
  }

  remedies
}

// A reason why a move that the route offers mustn't be made.
pub type Objection =
  | on_hold
  | needs_engineer(wafers: List<Text>)
  | no_reworks_left(wafers: List<Text>)
  | already_lost(wafers: List<Text>)   // They need scrapping, with or without the rework.
  | beyond_saving(wafers: List<Text>)  // They'd only need scrapping after the rework.

// Every reason against a move, in the order above, with each wafer under the first that fits it.
// The list is empty if the lot may make the move. Fails if the route doesn't offer it.
pub fn objections_to(lot: Lot, move: Move, now: Moment) -> List<Objection> fails LotError {
  claim succeeds == lot.offers(move)
  claim if succeeds and move is :begin(_) { result.is_empty() == may_continue(lot, now) }
  claim if succeeds and move is :finish(_) { result.is_empty() }
  claim if succeeds and move is :rework(name) and result.is_empty() { may_rework(lot, name) }

  // **Blame.** A hold is always given, as is every wafer that's at fault, and no other.
  claim if succeeds and move is not :finish(_) { result.has(:on_hold) == not lot.holds.is_empty() }
  claim if succeeds and move is :begin(_) {
    every name: Text {
      blames(result, name)
        == any wafer in lot.wafers { wafer.name == name and not is_fit(wafer, now) }
    }
  }

  claim if succeeds and move is :rework(_) {
    spec after = lot_after_move(lot, move, now)
    every name: Text {
      blames(result, name) == is_lost(after, after.wafers, name, now)
    }
  }

  _ = lot.place_after(move)
  if move is :finish(_) { return [] }  // Wafers can't be left in a tool, even on hold.

  var objections = List<Objection>()
  if not lot.holds.is_empty() { objections.push(:on_hold) }
  if move is :rework(name) {
    after = lot_after_move(lot, move, now)
    return objections + losses_in_rework(lot, after, lot.loop_named(name), now)
  }

  unfit = names_where(lot, wafer => not wafer.is_good(now))
  if not unfit.is_empty() { objections.push(:needs_engineer(unfit)) }
  objections
}

// The wafers that would need scrapping after a rework, grouped by why.
fn losses_in_rework(lot: Lot, after: Lot, rework: ReworkLoop, now: Moment) -> List<Objection> {
  proved require after.wafers.size == lot.wafers.size
  claim result.is_empty() == every wafer in after.wafers { wafer_need(after, wafer, now) != :scrap }
  claim not result.has(:on_hold)
  claim every name: Text {
    blames(result, name) == is_lost(after, after.wafers, name, now)
  }

  var spent = List<Text>(), already_lost = List<Text>(), newly_lost = List<Text>()
  for index, wafer in after.wafers {
    invariant every name: Text {
      (spent.has(name) or already_lost.has(name) or newly_lost.has(name))
        == is_lost(after, after.wafers[..index], name, now)
    }

    if wafer_need(after, wafer, now) != :scrap { continue }
    if not lot.wafers[index].has_rework_left(rework) {
      spent.push(wafer.name)
    } else if wafer_need(lot, lot.wafers[index], now) == :scrap {
      already_lost.push(wafer.name)
    } else {  // A long loop can take a wafer back past the only loop that would have saved it.
      newly_lost.push(wafer.name)
    }
  }

  var objections = List<Objection>()
  if not spent.is_empty() { objections.push(:no_reworks_left(spent)) }
  if not already_lost.is_empty() { objections.push(:already_lost(already_lost)) }
  if not newly_lost.is_empty() { objections.push(:beyond_saving(newly_lost)) }
  objections
}

// Whether a loop is open and has nothing against it. Every status asks this of every loop, so it
// stops as soon as it knows, where `objections_to` would go on to find every reason. `unfit` stands
// for all the wafers that need an engineer, since no other could be lost by a rework that it has
// left.
fn is_allowed(lot: Lot, unfit: [read Wafer], rework: ReworkLoop, now: Moment) -> Bool {
  place = lot.place_after(:rework(rework.name)) catch _ { return false }
  if not lot.holds.is_empty() { return false }
  if not lot.wafers.all(wafer => wafer.has_rework_left(rework)) { return false }

  // The rework needn't be tried. Its loop is open where it leads, so its own repairs count there.
  unfit.all(wafer => need_at(lot.route, place.position, wafer, now) != :scrap)
}

// All that a wafer's need and remedies depend on. Most of a lot's wafers have the same, so
// `distinct_unfit` and the report's `group_wafers` only work them out for one. If a verdict or a
// wafer's lines in the report come to read another field, it has to be added here.
internal data Condition { waits: List<Wait>, reworks: List<Text>, is_overworked: Bool }

internal fn Condition.new(wafer: Wafer) -> Condition {
  Condition { waits: wafer.waits, reworks: wafer.reworks, is_overworked: wafer.is_overworked }
}

// The wafers that need an engineer, leaving out any that's just like an earlier one.
fn distinct_unfit(lot: Lot, now: Moment) -> List<read Wafer> {
  from lot

  var unfit = List<read Wafer>(), seen = Set<Condition>()
  for wafer in lot.wafers {
    if not wafer.is_good(now) and seen.add(Condition(wafer)) { unfit.push(wafer) }
  }

  unfit
}

fn lot_after_move(lot: Lot, move: Move, now: Moment) -> Lot {
  proved require lot.offers(move)
  claim lot.moves_every_wafer(move, result, now)
  claim lot.leads_to(move, result.place) and identical(result.route, lot.route)

  var after = copy lot
  after.make_move(move, now) catch _ { panic("the route offers the move") }
  after
}

fn names_where(lot: Lot, matches: pure fn(Wafer) -> Bool) -> List<Text> {
  lot.wafers.filter_map(wafer => if matches(wafer) { copy wafer.name } else { none })
}

// The moves that the whole lot may make now. If only some wafers are in the way, split them off.
pub fn allowed_moves(lot: Lot, now: Moment) -> List<Move> {
  // **No spoiled wafer continues,** and none is reworked too often.
  claim every move in result {
    match move {
      :begin(_) => may_continue(lot, now)
      :finish(_) => true
      :rework(name) => may_rework(lot, name)
    }
  }

  // **No step is skipped.** It's only told to make a move that's open from where it is.
  claim every move in result { lot.offers(move) }

  // **No good lot is stopped,** and none is left in a tool.
  claim every step: Text {
    if may_continue(lot, now) and lot.offers(:begin(step)) { result.has(:begin(step)) }
  }

  claim if lot.place.in_step is some(step) { result.has(:finish(step)) }

  if lot.place.in_step is some(step) { return [:finish(step)] }

  var moves = List<Move>()
  can_continue = lot.holds.is_empty() and lot.wafers.all(wafer => wafer.is_good(now))
  if can_continue and lot.route.next_step(lot.place) is some(step) { moves.push(:begin(step)) }
  unfit = distinct_unfit(lot, now)
  for rework in lot.route.loops {
    if is_allowed(lot, unfit, rework, now) { moves.push(:rework(rework.name)) }
  }

  moves
}

// The claims are in these terms, which work from the recorded times and not by the code above.

// The wait has been repaired, or is past its limit by no more than `slack`.
spec fn is_covered(wait: Wait, slack: Duration, now: Moment) -> Bool {
  waited = (wait.stopped else now).micros() - wait.started.micros()
  wait.is_repaired or waited <= wait.limit.max_wait.micros() + slack.micros()
}

spec fn is_fit(wafer: Wafer, now: Moment) -> Bool {
  not wafer.is_overworked and every wait in wafer.waits { is_covered(wait, wait.waived, now) }
}

pub spec fn may_continue(lot: Lot, now: Moment) -> Bool {
  lot.holds.is_empty() and every wafer in lot.wafers { is_fit(wafer, now) }
}

pub spec fn may_rework(lot: Lot, name: Text) -> Bool {
  lot.holds.is_empty() and any rework in lot.route.loops {
    rework.name == name
      and every wafer in lot.wafers { wafer.reworks.count_of(name) < rework.allowed }
  }
}

spec fn is_lost(lot: Lot, among: [Wafer], name: Text, now: Moment) -> Bool {
  any wafer in among { wafer.name == name and wafer_need(lot, wafer, now) == :scrap }
}

spec fn blames(objections: [Objection], name: Text) -> Bool {
  any objection in objections { objection.named().has(name) }
}

spec fn Objection.named(self) -> [Text] {
  match self {
    :on_hold => []
    :needs_engineer(names)
      | :no_reworks_left(names)
      | :already_lost(names)
      | :beyond_saving(names) => names
  }
}

spec fn loops_left(route: Route, wafer: Wafer) -> [ReworkLoop] {
  route.loops.filter(rework => wafer.reworks.count_of(rework.name) < rework.allowed)
}

spec fn is_in_reach(route: Route, start: Size, wafer: Wafer, rework: ReworkLoop) -> Bool {
  wafer.reworks.count_of(rework.name) < rework.allowed and any position in 0..=start {
    route.leads_back(start, position, loops_left(route, wafer)) and route.is_open(position, rework)
  }
}

spec fn can_be_repaired(route: Route, start: Size, wafer: Wafer, wait: Wait) -> Bool {
  any rework in route.loops {
    rework.repairs.has(wait.limit.name) and is_in_reach(route, start, wafer, rework)
  }
}
