// Why a route is refused.
part of routes

pub type RouteError =
  | no_steps
  | repeated_name(Text)
  | unknown_step(Text)
  | unknown_limit(Text)
  | unwaivable_name(limit: Text)
  | endless_limit(Text)
  | too_slow(limit: Text)
  | forward_loop(Text)
  | false_repair(rework: Text, limit: Text)

pub RouteError is Shown {
  fn text(self) -> Text {
    match self {
      :no_steps => "it has no steps"
      :repeated_name(name) => "the name {name} is used twice"
      :unknown_step(step) => "it has no step {step}"
      :unknown_limit(limit) => "it has no limit {limit}"
      :unwaivable_name(limit) => "limit {limit} begins with #, so a history couldn't waive it"
      :endless_limit(limit) => "limit {limit} can start with its second step no longer ahead"
      :too_slow(limit) => "the steps inside limit {limit} take longer than it allows"
      :forward_loop(rework) => "loop {rework} closes before the step that it goes back to"
      :false_repair(rework, limit) => "loop {rework} doesn't repeat the step that starts {limit}"
    }
  }
}

fn check_distinct(names: [Text]) {
  claim succeeds == are_distinct(names)

  var seen = Set<Text>()
  for name in names {
    if not seen.add(name) { fail RouteError.repeated_name(name) }
  }
}

// A history names an overrun by its limit, and would take a word that begins with # for a comment.
fn check_can_be_named(limit: Limit) {
  if limit.name.starts_with("#") { fail RouteError.unwaivable_name(limit.name) }
}

// Each path is a series of steps that a lot may follow to the end of the route. A clock that
// started with its second step behind it would never stop, and so would spoil a good wafer.
fn check_clock_stops(limit: Limit, paths: [List<Text>]) {
  for path in paths {
    start = path.find_last_where(step => step == limit.from) else continue
    if not path[start + 1..].has(limit.to) { fail RouteError.endless_limit(limit.name) }
  }
}

// A lot that never waits has to meet the limit, wherever it finishes the limit's first step.
fn Route.check_can_be_met(self, limit: Limit) {
  var starts = List<Place>()
  if @steps.find(limit.from) is some(first) { starts.push(Place { position: first + 1 }) }
  for rework in @loops {
    (position, _) = @loop_ranges[rework.name]
    for index, step in rework.steps {
      if step != limit.from { continue }
      starts.push(Place { detour: copy rework.steps[index + 1..], position })
    }
  }

  for place in starts {
    if @time_until(place, limit.to) is some(time) and time > limit.max_wait.micros() {
      fail RouteError.too_slow(limit.name)
    }
  }
}

fn check_is_known(step: Str, paths: [List<Text>]) {
  if not paths.any(path => path.has(step)) { fail RouteError.unknown_step(step) }
}

// A loop can only make a wait good by repeating the step that started it.
fn check_repairs(rework: ReworkLoop, steps: [Text], limits: [Limit]) {
  proved require are_distinct(steps) and are_distinct(limits.map(limit => limit.name))
  claim if succeeds { repeats_what_it_repairs(rework, steps, limits) }

  (first, last) = loop_range(steps, rework)
  for name in rework.repairs {
    limit = limits.first_where(limit => limit.name == name) else fail RouteError.unknown_limit(name)
    if not rework.steps.has(limit.from) and not steps[first..last].has(limit.from) {
      fail RouteError.false_repair(rework.name, name)
    }
  }
}
