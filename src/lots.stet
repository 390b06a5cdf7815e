// A lot: wafers that move along a route together.
import ./routes { Limit, Place, ReworkLoop, Route }
import ./wafers { Wafer, Waiver, has_begun, has_finished, has_rejoined, has_resumed }
import ./wafers { has_started, is_only_waived, is_reworked, is_timing }

part cancel_undoes_begin, repeats_save_nothing

pub type Lot {
  pub readonly route: Frozen<Route>,
  pub readonly wafers: List<Wafer>,
  pub readonly place: Place = Place {},
  pub readonly step_began: Moment? = none,  // when it began the step that it's in
  pub readonly holds: Set<Text> = Set(),
}
  // **No wait goes untimed.** On its route, a wafer between a limit's steps has that clock running.
  claim every wafer in @wafers {
    every limit in @route.limits {
      if not wafer.is_off_route
          and @route.is_inside(@place.position, limit)
          and @place.in_step != limit.from {
        is_timing(wafer.waits, limit)
      }
    }
  }

  // Each clock is for one of the route's own limits.
  claim every wafer in @wafers {
    every wait in wafer.waits { @route.limits.has(wait.limit) }
  }

  // Both would still hold after a cancel, which takes a wafer on its route back by one step.
  claim every wafer in @wafers {
    if @place.in_step is some(step) and not wafer.is_off_route {
      @route.steps.get(@place.position - 1) == step and every limit in @route.limits {
        if @route.is_inside(@place.position - 1, limit) {
          is_timing(wafer.waits_if_cancelled(), limit)
        }
      }
    }
  }

  claim every wafer in @wafers {
    every wait in wafer.waits_if_cancelled() { @route.limits.has(wait.limit) }
  }

  // Between steps, there's nothing for a cancel to undo.
  claim if @place.in_step is none {
    every wafer in @wafers { wafer.has_no_stops() }
  }

  // It has a beginning just when it's in a step.
  claim (@step_began is none) == (@place.in_step is none)

  // Its place shows whether its wafers are off their route, except in a step with no rework steps
  // to follow. That may be the last rework step of some, and a route step of the same name for
  // others.
  claim if @place.in_step is none or not @place.detour.is_empty() {
    every wafer in @wafers { wafer.is_off_route == not @place.detour.is_empty() }
  }

  // A loop that a wafer has taken since it last finished a step has no more to give it.
  claim every wafer in @wafers {
    every rework in @route.loops {
      if wafer.recent_reworks.has(rework.name) { has_had_all_of(rework, @route, @place, wafer) }
    }
  }

pub type Move = begin(step: Text) | finish(step: Text) | rework(loop_name: Text)

// Why something can't have happened to a lot.
pub type LotError =
  | in_step(Text)
  | not_in_step(Text)
  | not_next(step: Text, next: Text)
  | route_finished
  | unknown_loop(Text)
  | loop_out_of_reach(Text)
  | repeated_rework(loop_name: Text)
  | no_wafers_named
  | not_in_lot(wafer: Text)
  | nothing_left
  | partly_reworking(step: Text)
  | different_places
  | already_held(Text)
  | not_held(Text)

pub LotError is Shown {
  fn text(self) -> Text {
    match self {
      :in_step(step) => "it hasn't finished {step}"
      :not_in_step(step) => "it isn't in step {step}"
      :not_next(step, next) => "its next step is {next}, not {step}"
      :route_finished => "it has finished its route"
      :unknown_loop(name) => "its route has no loop {name}"
      :loop_out_of_reach(name) => "loop {name} can't be taken from where it is"
      :repeated_rework(name) => "it has already taken loop {name}, and has finished no step since"
      :no_wafers_named => "no wafers are named"
      :not_in_lot(wafer) => "it has no wafer {wafer}"
      :nothing_left => "a split has to leave it a wafer"
      :partly_reworking(step) =>
        "{step} is a rework step for only some of its wafers, so split it first"
      :different_places => "lots can only merge at the same place on the same route"
      :already_held(hold) => "it already has the hold {hold}"
      :not_held(hold) => "it has no hold {hold}"
    }
  }
}

internal fn Lot.new(route: Frozen<Route>, names: Set<Text>) -> Lot {
  Lot { route, wafers: names.map(name => Wafer(name)) }
}

// Where a move would take the lot. Fails if the route doesn't offer that move.
internal fn Lot.place_after(self, move: Move) -> Place {
  claim succeeds == @offers(move)
  claim if succeeds { @leads_to(move, result) }

  match move {
    :begin(step) => {
      @check_between_steps()
      next = @route.next_step(@place) else fail LotError.route_finished
      if step != next { fail LotError.not_next(step, next) }
      @route.after_beginning(@place)
    }
    :finish(step) => {
      @check_in_step(step)
      Place { ..@place, in_step: none }
    }
    :rework(name) => {
      @check_between_steps()
      place =
        @route.after_rework(@place, @loop_named(name)) else fail LotError.loop_out_of_reach(name)
      if @wafers.all(wafer => wafer.recent_reworks.has(name)) {
        fail LotError.repeated_rework(name)
      }

      place
    }
  }
}

// Whether the move could be made from where the lot is, rightly or wrongly.
pub spec fn Lot.offers(self, move: Move) -> Bool {
  match move {
    :begin(step) => @place.in_step is none and @route.steps_ahead(@place).first() == step
    :finish(step) => @place.in_step == step
    :rework(name) => @place.in_step is none
      and (any wafer in @wafers { not wafer.recent_reworks.has(name) })
      and any rework in @route.loops {
        rework.name == name and @route.is_open(@place.position, rework)
      }
  }
}

// A step comes off the list only by being begun. A rework adds its own steps after those of any
// earlier one, and then repeats the route's.
pub spec fn Lot.leads_to(self, move: Move, after: Place) -> Bool {
  match move {
    :begin(step) => after.in_step == step
      and @route.steps_ahead(@place) == [step] + @route.steps_ahead(after)
      and after.position == @place.position + if @place.detour.is_empty() { 1 } else { 0 }
    :finish(_) => after == Place { ..@place, in_step: none }
    :rework(name) => after.in_step is none and every rework in @route.loops {
      if rework.name == name {
        after.detour == @place.detour + rework.steps
          and @route.steps.get(after.position) == rework.back_to
          and after.position <= @place.position
      }
    }
  }
}

fn Lot.check_between_steps(self) {
  if @place.in_step is some(current) { fail LotError.in_step(current) }
}

fn Lot.check_in_step(self, step: Str) {
  if @place.in_step != step { fail LotError.not_in_step(step) }
}

internal fn Lot.loop_named(self, name: Str) -> read ReworkLoop fails LotError {
  @route.loops.first_where(rework => rework.name == name) else fail LotError.unknown_loop(name)
}

// Records a move that was made, whether or not it should have been.
internal fn Lot.make_move(edit self, move: Move, now: Moment) {
  claim succeeds == (old self).offers(move)
  claim if fails { identical(self, old self) }
  claim if succeeds { (old self).leads_to(move, @place) }
  claim if succeeds { (old self).moves_every_wafer(move, self, now) }
  claim if succeeds {
    every i, wafer in old @wafers {
      @wafers[i].is_off_route
        == ((wafer.is_off_route or move is :rework(_)) and not (old self).rejoins(move, @place))
    }
  }

  claim if succeeds {
    @step_began == if move is :begin(_) { some(now) } else { none }
  }

  claim identical(@route, old @route) and identical(@holds, old @holds)

  place = @place_after(move)
  match move {
    :begin(step) => @begin_step(step, place, now)
    :finish(step) => @finish_step(step, place, now)
    :rework(name) => @rework(name, place, now)
  }
}

// Each of these three makes one kind of move, to the place that `place_after` gave.

fn Lot.begin_step(edit self, step: Text, take place: Place, now: Moment) {
  proved require @offers(:begin(step)) and @leads_to(:begin(step), place)
  claim @place == place and @step_began == now
  claim (old self).moves_every_wafer(:begin(step), self, now)

  // Any limit that the lot is still inside doesn't end here, so its clock runs on.
  prove every limit in @route.limits {
    if @place.detour.is_empty() and @route.is_inside(place.position, limit) and limit.from != step {
      @route.is_inside(@place.position, limit) and limit.to != step
    }
  }

  for edit wafer in @wafers { wafer.begin_step(step, now) }
  @place = place
  @step_began = now
}

fn Lot.finish_step(edit self, step: Text, take place: Place, now: Moment) {
  proved require @offers(:finish(step)) and @leads_to(:finish(step), place)
  claim @place == place and @step_began is none
  claim (old self).moves_every_wafer(:finish(step), self, now)

  is_last_rework_step = place.detour.is_empty() and @has_wafer_off_route()
  for edit wafer in @wafers { wafer.finish_step() }
  if is_last_rework_step {
    rejoin_route(edit @wafers, @route, place.position, finished: step, now)
  } else {
    start_clocks_from(edit @wafers, @route, step, now)
  }

  @place = place
  @step_began = none
}

fn Lot.rework(edit self, name: Text, take place: Place, now: Moment) {
  proved require @offers(:rework(name)) and @leads_to(:rework(name), place)
  claim succeeds and @place == place and @step_began is none
  claim (old self).moves_every_wafer(:rework(name), self, now)

  spec before = self
  rework = copy @loop_named(name)
  for edit wafer in @wafers { wafer.rework(rework, now) }
  if place.detour.is_empty() {
    rejoin_route(edit @wafers, @route, place.position, finished: none, now)
  }

  proof rework_undoes_no_repair(before, name, place, @wafers, now)
  @place = place
}

fn Lot.has_wafer_off_route(self) -> Bool { @wafers.any(wafer => wafer.is_off_route) }

// Starts the clocks of the limits that run from a step that the wafers have finished.
fn start_clocks_from(edit wafers: List<Wafer>, route: Route, step: Text, now: Moment) {
  proved require every wafer in wafers { wafer.has_no_stops() }
  claim wafers.size == old wafers.size and every i, wafer in old wafers {
    has_started(wafer, wafers[i], route.limits.filter(limit => limit.from == step), now)
  }

  for limit in route.limits {
    if limit.from != step { continue }
    for edit wafer in wafers { wafer.start_clock(limit, now) }
  }
}

// Puts the wafers back on their route, and starts the clocks of the limits that they're then
// inside. Those of a step that they've just `finished` start in the same pass, to keep the route's
// order.
fn rejoin_route(
  edit wafers: List<Wafer>,
  route: Route,
  position: Size,
  finished: Str?,
  now: Moment,
) {
  proved require every wafer in wafers { wafer.has_no_stops() }
  claim have_rejoined(old wafers, wafers, to_time(route.limits, route, position, finished), now)

  for edit wafer in wafers { wafer.rejoin_route() }
  for index, limit in route.limits {
    invariant have_rejoined(
      old wafers,
      wafers,
      to_time(route.limits[..index], route, position, finished),
      now,
    )

    if finished != limit.from and not route.is_timed_at(position, index) { continue }
    for edit wafer in wafers { wafer.start_clock(limit, now) }
  }
}

spec fn have_rejoined(before: [Wafer], after: [Wafer], limits: [Limit], now: Moment) -> Bool {
  after.size == before.size
    and every i, wafer in before { has_rejoined(wafer, after[i], limits, now) }
}

// Which of these limits a lot has to be timed for when it rejoins its route.
spec fn to_time(limits: [Limit], route: Route, position: Size, finished: Str?) -> [Limit] {
  limits.filter(limit => finished == limit.from or route.is_inside(position, limit))
}

// A lot rejoins its route with the move that leaves it no rework steps to finish.
spec fn Lot.rejoins(self, move: Move, after: Place) -> Bool {
  (move is :rework(_) or any wafer in @wafers { wafer.is_off_route })
    and after.in_step is none
    and after.detour.is_empty()
}

pub spec fn Lot.limits_started_by(self, move: Move, after: Place) -> [Limit] {
  @route.limits.filter(limit => {
    move == :finish(limit.from)
      or (@rejoins(move, after) and @route.is_inside(after.position, limit))
  })
}

// Beginning a step stops each wafer's clocks, finishing one or rejoining the route starts them, and
// a rework is counted on each.
pub spec fn Lot.moves_every_wafer(self, move: Move, after: Lot, now: Moment) -> Bool {
  spec limits = @limits_started_by(move, after.place)
  after.wafers.size == @wafers.size and every i, wafer in @wafers {
    match move {
      :begin(step) => has_begun(wafer, after.wafers[i], step, now)
      :finish(_) => has_finished(wafer, after.wafers[i], limits, now)
      :rework(name) => every rework in @route.loops {
        if rework.name == name { is_reworked(wafer, after.wafers[i], rework, limits, now) }
      }
    }
  }
}

// Takes the lot out of a step that never ran, and leaves it waiting for that step again.
internal fn Lot.cancel(edit self, step: Str) {
  proved require not @wafers.is_empty()
  claim succeeds == (old self).can_cancel(step)
  claim if fails { identical(self, old self) }
  claim if succeeds { (old self).cancels_to(step, self) }

  @check_in_step(step)

  // Otherwise its wafers began the step from two places, and it can only go back to one.
  is_rework_step = @wafers.all(wafer => wafer.is_off_route)
  if not is_rework_step and @has_wafer_off_route() { fail LotError.partly_reworking(step) }

  for edit wafer in @wafers { wafer.cancel_step() }
  if is_rework_step { @place.detour.insert(0, step) } else { @place.position -= 1 }
  @place.in_step = none
  @step_began = none
}

// It's in the step, which is a rework step for all of its wafers or for none.
pub spec fn Lot.can_cancel(self, step: Str) -> Bool {
  @place.in_step == step
    and (@wafers.all(wafer => wafer.is_off_route) or @wafers.all(wafer => not wafer.is_off_route))
}

// The step is first among those still to do, as a rework step for just the wafers that it was one
// for. Each wafer has the clocks that it had before the step, and the holds are as they were.
pub spec fn Lot.cancels_to(self, step: Text, after: Lot) -> Bool {
  identical(after.route, @route)
    and identical(after.holds, @holds)
    and after.step_began is none
    and after.place.in_step is none
    and @route.steps_ahead(after.place) == [step] + @route.steps_ahead(@place)
    and after.wafers.size == @wafers.size
    and every i, wafer in @wafers {
      has_resumed(wafer, after.wafers[i])
        and after.place.position == @place.position - (if wafer.is_off_route { 0 } else { 1 })
    }
}

// A hold doesn't stop any clock, since the wafers go on spoiling.
internal fn Lot.hold(edit self, hold: Str) {
  if @holds.has(hold) { fail LotError.already_held(hold) }
  @holds.add(hold)
}

internal fn Lot.release(edit self, hold: Str) {
  if not @holds.has(hold) { fail LotError.not_held(hold) }
  @holds.swap_remove(hold)
}

// The lot as it would be with no holds.
internal fn Lot.released(self) -> Lot { Lot { ..self, holds: Set() } }

// Moves the named wafers to a new lot, at the same place and with the same holds.
internal fn Lot.split(edit self, names: Set<Text>) -> Lot {
  claim if succeeds { not @wafers.is_empty() and not result.wafers.is_empty() }

  @check_has(names)
  if @wafers.all(wafer => names.has(wafer.name)) { fail LotError.nothing_left }

  leaving = @wafers.filter(wafer => names.has(wafer.name))
  prove names.keys().first() is some(name) and any wafer in leaving { wafer.name == name }
  @wafers.retain(wafer => not names.has(wafer.name))
  Lot { route: @route, wafers: leaving, place: @place, step_began: @step_began, holds: @holds }
}

// Removes the named wafers, which may be all of them, and returns them.
internal fn Lot.scrap(edit self, names: Set<Text>) -> List<Wafer> {
  @check_has(names)
  leaving = @wafers.filter(wafer => names.has(wafer.name))
  @wafers.retain(wafer => not names.has(wafer.name))
  leaving
}

// Returns one lot with the wafers and the holds of both.
internal fn Lot.merged_with(self, other: Lot) -> Lot {
  proved require other.route.name != @route.name or identical(other.route, @route)

  if other.route.name != @route.name or other.place != @place { fail LotError.different_places }

  Lot {
    ..self,
    wafers: @wafers + other.wafers,
    step_began: @step_began.map(began => max(began, other.step_began else began)),
    holds: @holds.union(other.holds),
  }
}

// Waives an overrun on all of the wafers that the waiver names, or else fails and waives none.
internal fn Lot.waive(edit self, waiver: Waiver, now: Moment) {
  claim succeeds == (old self).can_waive(waiver, now)
  claim if fails { identical(self, old self) }
  claim if succeeds { has_only_waiver(old @wafers, @wafers, waiver) }

  @check_has(waiver.wafers)
  var waived = copy @wafers
  for edit wafer in waived {
    if waiver.wafers.has(wafer.name) { wafer.waive(waiver.overrun, waiver.up_to, now) }
  }

  @wafers = waived
}

pub spec fn Lot.can_waive(self, waiver: Waiver, now: Moment) -> Bool {
  @has_wafers(waiver.wafers) and every wafer in @wafers {
    if waiver.wafers.has(wafer.name) { wafer.can_waive(waiver.overrun, waiver.up_to, now) }
  }
}

// The wafers that the waiver names have its overrun waived, and the others are as they were.
pub spec fn has_only_waiver(before: [Wafer], after: [Wafer], waiver: Waiver) -> Bool {
  after.size == before.size and every i, wafer in before {
    if waiver.wafers.has(wafer.name) {
      is_only_waived(wafer, after[i], waiver.overrun, waiver.up_to)
    } else {
      after[i] == wafer
    }
  }
}

// There's at least one name, and each is that of one of its wafers.
pub spec fn Lot.has_wafers(self, names: Set<Text>) -> Bool {
  not names.is_empty() and every name in names {
    any wafer in @wafers { wafer.name == name }
  }
}

fn Lot.check_has(self, names: Set<Text>) {
  claim succeeds == @has_wafers(names)

  if names.is_empty() { fail LotError.no_wafers_named }
  present = Set.of(@wafers.map(wafer => wafer.name))
  for name in names {
    if not present.has(name) { fail LotError.not_in_lot(name) }
  }
}

// The earliest deadline of any clock that's running on any of its wafers. It may have passed.
pub fn Lot.deadline(self) -> Moment? {
  // **Earliest deadline.** No wafer's clock runs out before the lot's deadline, and one does then.
  claim every wafer in @wafers {
    every wait in wafer.waits {
      if wait.deadline() is some(own) { result is some(earliest) and earliest <= own }
    }
  }

  claim if result is some(earliest) {
    any wafer in @wafers {
      any wait in wafer.waits { wait.deadline() == earliest }
    }
  }

  @wafers.filter_map(wafer => wafer.deadline()).min()
}
