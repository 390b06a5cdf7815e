// The factory, as its history has left it. This is where a caller of the library starts.
import time
import ./lots { Lot, LotError, Move }
import ./routes { Route }

pub data Event { at: Moment, lot: Text, action: Action }

pub type Action = start(route: Text, wafers: Set<Text>) | move(Move)

pub type Fab {
  routes: Map<Text, Frozen<Route>> = Map(),
  pub readonly lots: Map<Text, Lot> = Map(),
  started_wafers: Set<Text> = Set(),
  pub readonly latest: Moment? = none,  // the time of the last event
}

pub type FabError =
  | route_exists(Text)
  | unknown_route(Text)
  | lot_exists(Text)
  | unknown_lot(Text)
  | wafer_exists(Text)
  | no_wafers
  | before_last_event(Moment)

pub FabError is Shown {
  fn text(self) -> Text {
    match self {
      :route_exists(route) => "there's already a route {route}"
      :unknown_route(route) => "there's no route {route}"
      :lot_exists(lot) => "there's already a lot {lot}"
      :unknown_lot(lot) => "there's no lot {lot}"
      :wafer_exists(wafer) => "wafer {wafer} has already been started"
      :no_wafers => "a lot needs a wafer"
      :before_last_event(latest) => "it's before the last event, at {time.Timestamp.of(latest)}"
    }
  }
}

pub fn Fab.new() -> Fab { Fab {} }

pub fn Fab.add_route(edit self, take route: Route) {
  if @routes.has(route.name) { fail FabError.route_exists(route.name) }
  @routes.put(copy route.name, Frozen.of(route))
}

// Replays one event. Events have to come in order of time, and may share a moment.
pub fn Fab.apply(edit self, event: Event) fails FabError | LotError {
  // **Refusals.** An event that's refused changes nothing.
  claim if fails { identical(self, old self) }

  @check_time(event.at)
  match event.action {
    :start(route, wafers) => @start_lot(event.lot, route, wafers)
    :move(move) => @lot(event.lot).make_move(move, event.at)
  }

  @latest = event.at
}

fn Fab.check_time(self, now: Moment) {
  if @latest is some(latest) and now < latest { fail FabError.before_last_event(latest) }
}

fn Fab.lot(self, name: Str) -> edit Lot fails FabError {
  @lots.get(name) else fail FabError.unknown_lot(name)
}

fn Fab.start_lot(edit self, name: Str, route_name: Str, wafers: Set<Text>) {
  if @lots.has(name) { fail FabError.lot_exists(name) }
  route = @routes.get(route_name) else fail FabError.unknown_route(route_name)
  if wafers.is_empty() { fail FabError.no_wafers }

  // Starting a wafer again would give it fresh clocks.
  for wafer in wafers {
    if @started_wafers.has(wafer) { fail FabError.wafer_exists(wafer) }
  }

  @lots[name] = Lot(route, wafers)
  @started_wafers.add_all(wafers)
}
