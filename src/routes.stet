// What the yield engineers supply: a route's steps, and the waiting limits between them.

pub type Span = Duration where it >= 0s

// A wafer that has finished the step `from` has to begin the step `to` within `max_wait`.
pub data Limit {
  name: Text,
  from: Text,
  to: Text,
  max_wait: Span,
  max_waiver: Span = 0s,  // the longest overrun that an engineer may waive
}

pub type Route {
  pub readonly name: Text,
  pub readonly steps: List<Text>,
  pub readonly limits: List<Limit>,
}

pub type RouteError = no_steps | repeated_name(Text) | unknown_step(Text) | endless_limit(Text)

pub RouteError is Shown {
  fn text(self) -> Text {
    match self {
      :no_steps => "it has no steps"
      :repeated_name(name) => "the name {name} is used twice"
      :unknown_step(step) => "it has no step {step}"
      :endless_limit(limit) => "limit {limit} can start with its second step no longer ahead"
    }
  }
}

pub fn Route.new(name: Str, steps: [Text], limits: [Limit]) -> Route {
  if steps.is_empty() { fail RouteError.no_steps }
  check_distinct(steps)
  check_distinct(limits.map(limit => limit.name))
  for limit in limits { check_limit(limit, [copy steps]) }
  Route { name, steps: copy steps, limits: copy limits }
}

fn check_distinct(names: [Text]) {
  var seen = Set<Text>()
  for name in names {
    if not seen.add(name) { fail RouteError.repeated_name(name) }
  }
}

// Each path is a series of steps that a lot may follow to the end of the route. A clock that
// started with its second step behind it would never stop, and so would spoil a good wafer.
fn check_limit(limit: Limit, paths: [List<Text>]) {
  for step in [limit.from, limit.to] {
    if not paths.any(path => path.has(step)) { fail RouteError.unknown_step(step) }
  }

  for path in paths {
    start = path.find_last_where(step => step == limit.from) else continue
    if not path[start + 1..].has(limit.to) { fail RouteError.endless_limit(limit.name) }
  }
}

// Where a lot is on its route.
pub data Place {
  in_step: Text? = none,  // the step that it has begun and not finished
  position: Size = 0,     // the position in the route of the next step to begin
}

// The next step to begin, or none at the end of the route.
pub fn Route.next_step(self, place: Place) -> Text? { @steps.get(place.position) }

pub fn Route.after_beginning(self, place: Place) -> Place {
  Place { in_step: @next_step(place), position: place.position + 1 }
}
