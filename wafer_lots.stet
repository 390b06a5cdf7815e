// What another project gets from `import wafer_lots`. The modules in src/ are private to this one.
pub module

import ./src/fabs
import ./src/forecasts
import ./src/lots
import ./src/notation
import ./src/report
import ./src/routes
import ./src/verdicts
import ./src/wafers

// What the yield engineers supply.
pub type Route = routes.Route
pub type Limit = routes.Limit
pub type ReworkLoop = routes.ReworkLoop
pub type Span = routes.Span

// The factory, and its history.
pub type Fab = fabs.Fab
pub type Event = fabs.Event
pub type Action = fabs.Action
pub type Move = lots.Move
pub type Waiver = wafers.Waiver
pub type OverrunId = wafers.OverrunId

// How things stand.
pub type Status = fabs.Status
pub type Need = verdicts.Need
pub type Objection = verdicts.Objection
pub type Lot = lots.Lot
pub type Place = routes.Place
pub type Wafer = wafers.Wafer
pub type Wait = wafers.Wait
pub type Breach = fabs.Breach
pub type Scrapped = fabs.Scrapped
pub type Report = report.Report

// What the step times say about the way ahead.
pub type Forecast = forecasts.Forecast
pub type StartBy = forecasts.StartBy
pub type ReworkForecast = forecasts.ReworkForecast
pub type Miss = forecasts.Miss

// Why something was refused.
pub type RouteError = routes.RouteError
pub type FabError = fabs.FabError
pub type LotError = lots.LotError
pub type WaiverError = wafers.WaiverError
pub type RoutesError = notation.RoutesError
pub type SyntaxError = notation.SyntaxError

// Reads routes, in the notation that README.md describes.
pub fn read_routes(text: Str) -> List<Route> fails RoutesError { notation.read_routes(text) }

// Reads one line of a history. Returns none if it's blank or a comment.
pub fn read_event(line: Str) -> Event? fails SyntaxError { notation.read_event(line) }

// Every reason against a move, so empty if the lot may make it. Fails if the route doesn't offer
// it.
pub fn objections_to(lot: Lot, move: Move, now: Moment) -> List<Objection> fails LotError {
  verdicts.objections_to(lot, move, now)
}

// How far one of the lot's running clocks will go over at best. None unless the lot can't reach its
// second step until after both now and its deadline.
pub fn miss_at_best(lot: Lot, wait: Wait, now: Moment) -> Miss? {
  forecasts.miss_at_best(lot, wait, now)
}
