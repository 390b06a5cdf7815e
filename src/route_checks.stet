// Why a route is refused.
part of routes

pub type RouteError =
  | no_steps
  | repeated_name(Text)
  | unknown_step(Text)
  | unknown_limit(Text)
  | unwaivable_name(limit: Text)
  | endless_limit(Text)
  | too_slow(limit: Text)
  | forward_loop(Text)
  | false_repair(rework: Text, limit: Text)

pub RouteError is Shown {
  fn text(self) -> Text {
    match self {
      :no_steps => "it has no steps"
      :repeated_name(name) => "the name {name} is used twice"
      :unknown_step(step) => "it has no step {step}"
      :unknown_limit(limit) => "it has no limit {limit}"
      :unwaivable_name(limit) => "limit {limit} begins with #, so a history couldn't waive it"
      :endless_limit(limit) => "limit {limit} can start with its second step no longer ahead"
      :too_slow(limit) => "the steps inside limit {limit} take longer than it allows"
      :forward_loop(rework) => "loop {rework} closes before the step that it goes back to"
      :false_repair(rework, limit) => "loop {rework} doesn't repeat the step that starts {limit}"
    }
  }
}

fn check_names(steps: [Text], limits: [Limit], loops: [ReworkLoop]) {
  if steps.is_empty() { fail RouteError.no_steps }
  check_distinct(steps)
  check_distinct(limits.map(limit => limit.name))
  check_distinct(loops.map(rework => rework.name))
}

fn check_distinct(names: [Text]) {
  claim succeeds == are_distinct(names)

  var seen = Set<Text>()
  for name in names {
    if not seen.add(name) { fail RouteError.repeated_name(name) }
  }
}

// Only a route's first fault is given, so the order here decides which message its author sees.
fn check_rules(
  steps: [Text],
  limits: [Limit],
  loops: [ReworkLoop],
  step_times: Map<Text, Span>,
  layout: Layout,
) {
  proved require are_distinct(steps) and are_distinct(limits.map(limit => limit.name))
  proved require layout.is_of(steps, limits, loops)
  claim if succeeds {
    every rework in loops {
      layout.loop_stretches.has(rework.name) and repeats_what_it_repairs(rework, steps, limits)
    }
  }

  for rework in loops { check_goes_back(rework, layout) }

  paths = paths_through(steps, loops, layout)
  for limit in limits {
    check_can_be_named(limit)
    for step in [limit.from, limit.to] { check_is_known(step, paths) }
    check_clock_stops(limit, paths)
  }

  for rework in loops {
    check_repairs(rework, layout.loop_stretches[rework.name], steps, limits)
  }

  for step, _ in step_times { check_is_known(step, paths) }
}

// A loop's two ends are among the route's own steps, and in order.
fn check_goes_back(rework: ReworkLoop, layout: Layout) {
  claim if succeeds { layout.loop_stretches.has(rework.name) }

  if not layout.positions.has(rework.back_to) { fail RouteError.unknown_step(rework.back_to) }
  if rework.until is some(step) and not layout.positions.has(step) {
    fail RouteError.unknown_step(step)
  }

  open = layout.loop_stretches[rework.name]
  if open.last < open.first { fail RouteError.forward_loop(rework.name) }
}

// The series of steps that a lot may follow to the end: from the start, and from each loop.
fn paths_through(steps: [Text], loops: [ReworkLoop], layout: Layout) -> List<List<Text>> {
  var paths: List<List<Text>> = [copy steps]
  for rework in loops {
    paths.push(rework.steps + steps[layout.loop_stretches[rework.name].first..])
  }

  paths
}

// A history names an overrun by its limit, and would take a word that begins with # for a comment.
fn check_can_be_named(limit: Limit) {
  if limit.name.starts_with("#") { fail RouteError.unwaivable_name(limit.name) }
}

fn check_is_known(step: Str, paths: [List<Text>]) {
  if not paths.any(path => path.has(step)) { fail RouteError.unknown_step(step) }
}

// A clock that started with its second step behind it would never stop, and so would spoil a good
// wafer.
fn check_clock_stops(limit: Limit, paths: [List<Text>]) {
  for path in paths {
    start = path.find_last_where(step => step == limit.from) else continue
    if not path[start + 1..].has(limit.to) { fail RouteError.endless_limit(limit.name) }
  }
}

// A loop can only make a wait good by repeating the step that started it.
fn check_repairs(rework: ReworkLoop, open: Stretch, steps: [Text], limits: [Limit]) {
  proved require are_distinct(steps) and are_distinct(limits.map(limit => limit.name))
  proved require is_open_over(rework, open, steps)
  claim if succeeds { repeats_what_it_repairs(rework, steps, limits) }

  for name in rework.repairs {
    limit = limits.first_where(limit => limit.name == name) else fail RouteError.unknown_limit(name)
    if not rework.steps.has(limit.from) and not steps[open.first..open.last].has(limit.from) {
      fail RouteError.false_repair(rework.name, name)
    }
  }
}

// A lot that never waits has to meet the limit, wherever it finishes the limit's first step.
fn Route.check_can_be_met(self, limit: Limit) {
  var starts = List<Place>()
  if @layout.positions.get(limit.from) is some(first) { starts.push(Place { position: first + 1 }) }
  for rework in @loops {
    position = @layout.loop_stretches[rework.name].first
    for index, step in rework.steps {
      if step != limit.from { continue }
      starts.push(Place { detour: copy rework.steps[index + 1..], position })
    }
  }

  for place in starts {
    if @time_until(place, limit.to) is some(time) and time > limit.max_wait.micros() {
      fail RouteError.too_slow(limit.name)
    }
  }
}
