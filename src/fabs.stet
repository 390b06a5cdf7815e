// The factory, as its history has left it. This is where a caller of the library starts.
import time
import ./forecasts { Forecast }
import ./lots { Lot, LotError, Move, has_only_waiver }
import ./routes { Place, Route }
import ./verdicts { Need, Objection }
import ./wafers { Wafer, Waiver, WaiverError }

pub data Event { at: Moment, lot: Text, action: Action }

pub type Action =
  | start(route: Text, wafers: Set<Text>)
  | move(Move)
  | cancel(step: Text)
  | split(new_lot: Text, wafers: Set<Text>)
  | merge(joining_lot: Text)
  | hold(Text)
  | release(Text)
  | waive(Waiver)
  | scrap(wafers: Set<Text>)

spec fn Event.names_lot(self, name: Text) -> Bool {
  name == @lot or (@action is :split(other, _) | :merge(other) and name == other)
}

// A wafer as it was when it left its lot. Ask about its overruns as of `at`.
pub data Scrapped { at: Moment, lot: Text, wafer: Wafer }

// A move that was made when it shouldn't have been, with every reason why not.
pub data Breach { at: Moment, lot: Text, move: Move, objections: List<Objection> }

// How a lot stands at some moment.
pub data Status {
  need: Need,
  wafer_needs: List<(Text, Need)>,  // each wafer's name and need
  moves: List<Move>,                // what the whole lot may do next
  deadline: Moment?,                // none if no clock is running
  time_left: Duration?,             // negative once the deadline has passed
  forecast: Forecast,
}

pub type Fab {
  routes: Map<Text, Frozen<Route>> = Map(),
  pub readonly lots: Map<Text, Lot> = Map(),
  pub readonly scrapped: List<Scrapped> = [],
  pub readonly breaches: List<Breach> = [],
  started_wafers: Set<Text> = Set(),
  pub readonly latest: Moment? = none,  // the time of the last event
}
  // Lots whose routes have the same name are on the same route.
  claim every name, route in @routes { route.name == name }
  claim every _, lot in @lots { identical(@routes.get(lot.route.name), some(lot.route)) }

  // A lot goes when its last wafer does.
  claim every _, lot in @lots { not lot.wafers.is_empty() }

pub type FabError =
  | route_exists(Text)
  | unknown_route(Text)
  | lot_exists(Text)
  | unknown_lot(Text)
  | wafer_exists(Text)
  | no_wafers
  | merge_with_itself
  | before_last_event(Moment)

pub FabError is Shown {
  fn text(self) -> Text {
    match self {
      :route_exists(route) => "there's already a route {route}"
      :unknown_route(route) => "there's no route {route}"
      :lot_exists(lot) => "there's already a lot {lot}"
      :unknown_lot(lot) => "there's no lot {lot}"
      :wafer_exists(wafer) => "wafer {wafer} has already been started"
      :no_wafers => "a lot needs a wafer"
      :merge_with_itself => "a lot can't merge with itself"
      :before_last_event(latest) => "it's before the last event, at {time.Timestamp.of(latest)}"
    }
  }
}

pub fn Fab.new() -> Fab { Fab {} }

pub fn Fab.add_route(edit self, take route: Route) fails FabError {
  // **Routes.** A route is kept as it was given, and never replaces another.
  claim succeeds == not (old @routes).has(route.name)
  claim if succeeds { identical(@routes[route.name], Frozen.of(route)) }
  claim every name: Text {
    (succeeds and name == route.name) or identical(@routes.get(name), (old @routes).get(name))
  }

  claim identical(self, Fab { ..old self, routes: @routes })

  if @routes.has(route.name) { fail FabError.route_exists(route.name) }
  @routes.put(copy route.name, Frozen.of(route))
}

// Replays one event. Events have to come in order of time, and may share a moment.
pub fn Fab.apply(edit self, event: Event) fails FabError | LotError | WaiverError {
  // **Refusals.** An event is refused just when it can't have happened, and then changes nothing.
  claim succeeds == ((old @latest else event.at) <= event.at and (old self).can_happen(event))
  claim if fails { identical(self, old self) }
  claim if succeeds { @latest == event.at }

  // **New lots.** A lot starts at the first step of its route, with fresh wafers and no hold.
  claim if succeeds and event.action is :start(route, names) {
    identical(@lots[event.lot].route, (old @routes)[route])
      and @lots[event.lot].wafers == names.map(name => Wafer(name))
      and @lots[event.lot].place == Place {}
      and @lots[event.lot].holds.is_empty()
      and @started_wafers.has_all(names)
  }

  // A wafer's name is never free again, so its clocks can't be reset by starting it twice.
  claim @started_wafers.has_all(old @started_wafers)

  // **Moves.** A move reaches every wafer of its lot, skips no step of the route or of a rework,
  // and lifts no hold.
  claim if succeeds and event.action is :move(move) {
    spec before = (old @lots)[event.lot]
    before.moves_every_wafer(move, @lots[event.lot], event.at)
      and before.leads_to(move, @lots[event.lot].place)
      and identical(@lots[event.lot].route, before.route)
      and @lots[event.lot].holds == before.holds
  }

  // **No move counts twice.** If its line is given again, that's refused.
  claim if succeeds and event.action is :move(_) { not @can_happen(event) }

  // **Cancels.** A cancelled step is still to do, and no clock is reset or rework forgotten.
  claim if succeeds and event.action is :cancel(step) {
    (old @lots)[event.lot].cancels_to(step, @lots[event.lot])
  }

  // **Splits.** Each wafer ends up in one of the two lots exactly as it was. Both are held, and
  // have the same steps still to do.
  claim if succeeds and event.action is :split(new_lot, names) {
    spec before = (old @lots)[event.lot]
    not (old @lots).has(new_lot)
      and @lots[new_lot].wafers == before.wafers.filter(wafer => names.has(wafer.name))
      and @lots[event.lot].wafers == before.wafers.filter(wafer => not names.has(wafer.name))
      and @lots[new_lot].holds == before.holds
      and @lots[event.lot].holds == before.holds
      and is_at_same_place(@lots[new_lot], before)
      and is_at_same_place(@lots[event.lot], before)
  }

  // **Merges.** The lot has the wafers of both, exactly as they were, and just the holds of both.
  // No wafer has skipped a step or gained one.
  claim if succeeds and event.action is :merge(joining_lot) {
    spec kept = (old @lots)[event.lot]
    spec joined = (old @lots)[joining_lot]
    not @lots.has(joining_lot)
      and @lots[event.lot].wafers == kept.wafers + joined.wafers
      and @lots[event.lot].holds.has_all(kept.holds)
      and @lots[event.lot].holds.has_all(joined.holds)
      and (every hold in @lots[event.lot].holds { kept.holds.has(hold) or joined.holds.has(hold) })
      and is_at_same_place(@lots[event.lot], kept)
      and @lots[event.lot].place == joined.place
      and @lots[event.lot].route.name == joined.route.name
  }

  // **Waivers.** A waiver changes only the overrun and the wafers that it names.
  claim if succeeds and event.action is :waive(waiver) {
    has_only_waiver((old @lots)[event.lot].wafers, @lots[event.lot].wafers, waiver)
      and @lots[event.lot].holds == (old @lots)[event.lot].holds
      and is_at_same_place(@lots[event.lot], (old @lots)[event.lot])
  }

  // **Holds.** A hold doesn't stop or change any clock. Only the one that's named is placed or
  // lifted.
  claim if succeeds and event.action is :hold(named) | :release(named) {
    spec before = (old @lots)[event.lot]
    @lots[event.lot].wafers == before.wafers
      and is_at_same_place(@lots[event.lot], before)
      and every hold: Text {
        @lots[event.lot].holds.has(hold)
          == if hold == named { event.action is :hold(_) } else { before.holds.has(hold) }
      }
  }

  // **Scrapping.** The named wafers go on record as they were, and the others carry on.
  claim if succeeds and event.action is :scrap(names) {
    spec before = (old @lots)[event.lot]
    spec leaving = before.wafers.filter(wafer => names.has(wafer.name))
    spec staying = before.wafers.filter(wafer => not names.has(wafer.name))
    @scrapped
        == old @scrapped + leaving.map(wafer => Scrapped { at: event.at, lot: event.lot, wafer })
      and @lots.has(event.lot) == (staying.size > 0)
      and if @lots.get(event.lot) is some(after) {
        after.wafers == staying and after.holds == before.holds and is_at_same_place(after, before)
      }
  }

  // **A step's beginning.** A split gives it to both lots, and a merge takes the later of the two.
  claim if succeeds
      and (old @lots).get(event.lot) is some(before)
      and @lots.get(event.lot) is some(after) {
    match event.action {
      :move(:begin(_)) => after.step_began == event.at
      :move(_) | :cancel(_) => after.step_began is none
      :split(new_lot, _) =>
        after.step_began == before.step_began and @lots[new_lot].step_began == before.step_began
      :merge(joining_lot) => if (before.step_began, (old @lots)[joining_lot].step_began)
          is (some(one), some(other)) {
        after.step_began == max(one, other)
      }
      else => after.step_began == before.step_began
    }
  }

  // **Breaches.** Beginning a step is recorded as a breach just when the lot wasn't fit to
  // continue. So is a rework on hold, or one too many.
  claim if succeeds and event.action is :move(:begin(_)) {
    (@breaches.size == old @breaches.size)
      == verdicts.may_continue((old @lots)[event.lot], event.at)
  }

  claim if succeeds and event.action is :move(:rework(name)) {
    @breaches.size > old @breaches.size or verdicts.may_rework((old @lots)[event.lot], name)
  }

  claim if @breaches.size > old @breaches.size {
    @breaches.size == old @breaches.size + 1
      and @breaches.last() is some(breach)
      and breach.at == event.at
      and breach.lot == event.lot
      and event.action == :move(breach.move)
      and breach.objections == verdicts.objections_to((old @lots)[event.lot], breach.move, event.at)
  }

  // **Records.** No breach or scrapped wafer is forgotten, and no other event adds one.
  claim (old @breaches).is_prefix_of(@breaches)
  claim event.action is :move(:begin(_) | :rework(_)) or @breaches == old @breaches
  claim event.action is :scrap(_) or @scrapped == old @scrapped

  // **Other lots.** An event leaves alone the routes, and the lots that it doesn't name.
  claim identical(@routes, old @routes)
  claim every name: Text {
    event.names_lot(name) or identical(@lots.get(name), (old @lots).get(name))
  }

  @check_time(event.at)
  match event.action {
    :start(route, wafers) => @start_lot(event.lot, route, wafers)
    :move(move) => @move_lot(event.lot, move, event.at)
    :cancel(step) => @lot(event.lot).cancel(step)
    :split(new_lot, wafers) => @split(event.lot, new_lot, wafers)
    :merge(joining_lot) => @merge(event.lot, joining_lot)
    :hold(hold) => @lot(event.lot).hold(hold)
    :release(hold) => @lot(event.lot).release(hold)
    :waive(waiver) => @lot(event.lot).waive(waiver, event.at)
    :scrap(wafers) => @scrap(event.lot, wafers, event.at)
  }

  @latest = event.at
}

spec fn Fab.can_happen(self, event: Event) -> Bool {
  if event.action is :start(route, names) { return @can_start(event.lot, route, names) }

  @lots.get(event.lot) is some(lot) and match event.action {
    :start(_, _) => false
    :move(move) => lot.offers(move)
    :cancel(step) => lot.can_cancel(step)
    :split(new_lot, names) => not @lots.has(new_lot)
      and lot.has_wafers(names)
      and any wafer in lot.wafers { not names.has(wafer.name) }
    :merge(joining_lot) => joining_lot != event.lot
      and @lots.get(joining_lot) is some(other)
      and other.route.name == lot.route.name
      and other.place == lot.place
    :hold(hold) => not lot.holds.has(hold)
    :release(hold) => lot.holds.has(hold)
    :waive(waiver) => lot.can_waive(waiver, event.at)
    :scrap(names) => lot.has_wafers(names)
  }
}

spec fn Fab.can_start(self, lot: Str, route: Str, names: Set<Text>) -> Bool {
  not @lots.has(lot)
    and @routes.has(route)
    and not names.is_empty()
    and every name in names { not @started_wafers.has(name) }
}

// The same route, the same step of it, and the same rework steps still to do.
spec fn is_at_same_place(lot: Lot, other: Lot) -> Bool {
  identical(lot.route, other.route) and lot.place == other.place
}

// How a lot will stand at `now` if nothing more happens. That can't be before the last event.
pub fn Fab.status(self, name: Str, now: Moment) -> Status fails FabError {
  claim succeeds == (@lots.has(name) and (@latest else now) <= now)
  claim if succeeds {
    result.need == verdicts.lot_need(@lots[name], now)
      and result.moves == verdicts.allowed_moves(@lots[name], now)
      and result.deadline == @lots[name].deadline()
      and result.forecast == Forecast(@lots[name], result.moves, now)
  }

  claim if succeeds {
    result.wafer_needs.size == @lots[name].wafers.size and every i, wafer in @lots[name].wafers {
      result.wafer_needs[i] == (wafer.name, verdicts.wafer_need(@lots[name], wafer, now))
    }
  }

  claim if succeeds {
    result.time_left == result.deadline.map(deadline => deadline - now)
  }

  @check_time(now)
  lot = @lot(name)
  deadline = lot.deadline()
  moves = verdicts.allowed_moves(lot, now)
  forecast = Forecast(lot, moves, now)
  Status {
    need: verdicts.lot_need(lot, now),
    wafer_needs: lot.wafers.map(wafer => (copy wafer.name, verdicts.wafer_need(lot, wafer, now))),
    moves,
    deadline,
    time_left: deadline.map(moment => moment - now),
    forecast,
  }
}

fn Fab.check_time(self, now: Moment) {
  if @latest is some(latest) and now < latest { fail FabError.before_last_event(latest) }
}

fn Fab.lot(self, name: Str) -> edit Lot fails FabError {
  @lots.get(name) else fail FabError.unknown_lot(name)
}

fn Fab.start_lot(edit self, name: Str, route_name: Str, wafers: Set<Text>) {
  claim succeeds == (old self).can_start(name, route_name, wafers)
  claim if fails { identical(self, old self) }
  claim identical(self, Fab { ..old self, lots: @lots, started_wafers: @started_wafers })
  claim every other: Text {
    other == name or identical(@lots.get(other), (old @lots).get(other))
  }

  claim @started_wafers.has_all(old @started_wafers)
  claim if succeeds {
    @lots.has(name)
      and identical(@lots[name], Lot((old @routes)[route_name], wafers))
      and @started_wafers.has_all(wafers)
  }

  if @lots.has(name) { fail FabError.lot_exists(name) }
  route = @routes.get(route_name) else fail FabError.unknown_route(route_name)
  if wafers.is_empty() { fail FabError.no_wafers }

  // Starting a wafer again would give it fresh clocks.
  for wafer in wafers {
    if @started_wafers.has(wafer) { fail FabError.wafer_exists(wafer) }
  }

  @lots[name] = Lot(route, wafers)
  @started_wafers.add_all(wafers)
}

fn Fab.move_lot(edit self, name: Str, move: Move, now: Moment) {
  objections = verdicts.objections_to(@lot(name), move, now)
  @lot(name).make_move(move, now)
  if not objections.is_empty() {
    @breaches.push(Breach { at: now, lot: name, move, objections })
  }
}

fn Fab.split(edit self, name: Str, new_name: Str, wafers: Set<Text>) {
  if @lots.has(new_name) { fail FabError.lot_exists(new_name) }
  new_lot = @lot(name).split(wafers)
  @lots[new_name] = new_lot
}

fn Fab.merge(edit self, name: Str, joining_name: Str) {
  if name == joining_name { fail FabError.merge_with_itself }
  merged = @lot(name).merged_with(@lot(joining_name))
  @lots[name] = merged
  @lots.swap_remove(joining_name)
}

fn Fab.scrap(edit self, name: Str, wafers: Set<Text>, now: Moment) {
  removed = @lot(name).scrap(wafers)
  @scrapped += removed.map(wafer => Scrapped { at: now, lot: name, wafer })
  if @lots[name].wafers.is_empty() { @lots.swap_remove(name) }
}
