// What the yield engineers supply: a route's steps, step times, waiting limits and rework loops.

part route_checks, route_layout

pub type Span = Duration where it >= 0s

// Step times are added up in microseconds, since a sum of Durations stops at 36,000 years, and the
// difference between two such sums would then be wrong.
pub type Micros = i128

// A wafer that has finished the step `from` has to begin the step `to` within `max_wait`.
pub data Limit {
  name: Text,
  from: Text,
  to: Text,
  max_wait: Span,
  max_waiver: Span = 0s,  // the longest overrun that an engineer may waive
}

// Sends a lot through `steps` and then back to the route's step `back_to`. A lot can take it from
// when it's waiting for `back_to` until it begins `until`, or to the end of the route if that's
// none.
pub data ReworkLoop {
  name: Text,
  back_to: Text,
  until: Text? = none,
  steps: List<Text> = [],
  repairs: List<Text> = [],  // the limits whose clocks it stops, and whose overruns it makes good
  allowed: Size,             // how many times each wafer may take it
}

pub type Route {
  pub readonly name: Text,
  pub readonly steps: List<Text>,
  pub readonly limits: List<Limit>,
  pub readonly loops: List<ReworkLoop>,
  pub readonly step_times: Map<Text, Span>,  // the shortest time of each step that takes any

  // The rest is worked out from those, so that a replay or a report doesn't have to search them.
  layout: Layout,
  times_before: List<Micros>,       // for each position, how long the steps before it take
  repairers: Map<Text, Set<Text>>,  // the loops that repair each limit, in order
  internal readonly loops_latest_first: List<ReworkLoop>,
}
  // A name stands for one step, one limit or one loop.
  claim are_distinct(@steps)
  claim are_distinct(@limits.map(limit => limit.name))
  claim are_distinct(@loops.map(rework => rework.name))

  // The layout is that of its steps, and has every loop.
  claim @layout.is_of(@steps, @limits, @loops)
  claim every rework in @loops { @layout.loop_stretches.has(rework.name) }

  // The saved times are those that its steps take.
  claim are_running_totals(@times_before, @steps, @step_times)

  // A loop repeats the first step of each limit that it repairs.
  claim every rework in @loops { repeats_what_it_repairs(rework, @steps, @limits) }

  // Each limit's saved repairers are the loops that list it.
  claim are_repairers(@repairers, @loops)

  // The same loops, sorted by where they go back to and then by where they close.
  claim every rework in @loops { @loops_latest_first.has(rework) }
  claim every rework in @loops_latest_first { @loops.has(rework) }
  claim every i, rework in @loops_latest_first {
    every j in 0..i {
      @layout.loop_stretches[@loops_latest_first[j].name] >= @layout.loop_stretches[rework.name]
    }
  }

spec fn are_distinct(names: [Text]) -> Bool {
  every i in 0..names.size {
    every j in 0..i { names[i] != names[j] }
  }
}

spec fn repeats_what_it_repairs(rework: ReworkLoop, steps: [Text], limits: [Limit]) -> Bool {
  every limit in limits {
    if rework.repairs.has(limit.name) and not rework.steps.has(limit.from) {
      (steps.find(rework.back_to), steps.find(limit.from)) is (some(first), some(from))
        and first <= from
    }
  }
}

spec fn are_repairers(repairers: Map<Text, Set<Text>>, loops: [ReworkLoop]) -> Bool {
  opaque
  every limit: Text, name: Text {
    has_repairer(repairers, limit, name)
      == any rework in loops { rework.name == name and rework.repairs.has(limit) }
  }
}

spec fn has_repairer(repairers: Map<Text, Set<Text>>, limit: Text, name: Text) -> Bool {
  repairers.get(limit) is some(names) and names.has(name)
}

spec fn are_running_totals(totals: [Micros], steps: [Text], step_times: Map<Text, Span>) -> Bool {
  opaque
  totals.size == steps.size + 1
    and every i, total in totals { total == total_time(steps[..i], step_times) }
}

// How many microseconds the steps take, one after another.
pub spec fn total_time(steps: [Text], step_times: Map<Text, Span>) -> Int {
  steps.sum(step => if step_times.get(step) is some(time) { time.micros() } else { 0 })
}

pub fn Route.new(
  name: Str,
  steps: [Text],
  limits: [Limit],
  loops: [ReworkLoop],
  step_times: Map<Text, Span> = Map(),
) -> Route fails RouteError {
  // **As supplied.** No step, limit, loop or step time is dropped or changed.
  claim if succeeds {
    result.name == name
      and result.steps == steps
      and result.limits == limits
      and result.loops == loops
      and result.step_times == step_times
  }

  check_names(steps, limits, loops)
  layout = Layout(steps, limits, loops)
  check_rules(steps, limits, loops, step_times, layout)

  loops_latest_first = loops.sorted_by(rework => layout.loop_stretches[rework.name]).reversed()
  route = Route {
    name,
    steps: copy steps,
    limits: copy limits,
    loops: copy loops,
    step_times,
    layout,
    times_before: running_totals(steps, step_times),
    repairers: repairers_of(loops),
    loops_latest_first,
  }

  // This check walks the route as a lot would, so it has to come last.
  for limit in limits { route.check_can_be_met(limit) }
  route
}

fn repairers_of(loops: [ReworkLoop]) -> Map<Text, Set<Text>> {
  claim are_repairers(result, loops)

  var repairers = Map<Text, Set<Text>>()
  for done, rework in loops {
    invariant are_repairers(repairers, loops[..done])

    spec before = repairers
    for added, limit in rework.repairs {
      invariant every other: Text, name: Text {
        has_repairer(repairers, other, name)
          == (has_repairer(before, other, name)
            or (name == rework.name and rework.repairs[..added].has(other)))
      }

      repairers.get_or_insert(limit, Set()).add(rework.name)
    }
  }

  repairers
}

fn running_totals(steps: [Text], step_times: Map<Text, Span>) -> List<Micros> {
  claim are_running_totals(result, steps, step_times)

  var totals: List<Micros> = [0]
  for position, step in steps { totals.push(totals[position] + micros_for(step, step_times)) }
  totals
}

// A step without a time takes none.
pub fn micros_for(step: Str, step_times: Map<Text, Span>) -> Int {
  (step_times.get(step) else 0s).micros()
}

// Where a lot is on its route.
pub data Place {
  in_step: Text? = none,    // the step that it has begun and not finished
  detour: List<Text> = [],  // the steps of rework loops that it has yet to begin, which come first
  position: Size = 0,       // the position of the next of the route's own steps
}

// The next step to begin, or none at the end of the route.
pub fn Route.next_step(self, place: Place) -> Text? {
  place.detour.first() else @steps.get(place.position)
}

// How long the steps take that a lot has yet to begin before it next begins this one. None if it
// isn't ahead. It's asked for every limit and loop of every lot, so it doesn't walk the route.
internal fn Route.time_until(self, place: Place, step: Str) -> Micros? {
  claim (result is not none) == @steps_ahead(place).has(step)
  claim if result is some(time) { time == @time_before(place, step) }

  var detour_time: Micros = 0
  for done, other in place.detour {
    invariant detour_time == total_time(place.detour[..done], @step_times)
    invariant not place.detour[..done].has(step)

    if other == step { return detour_time }
    detour_time += micros_for(other, @step_times)
  }

  position = try @layout.positions.get(step)
  if position < place.position { return none }
  detour_time + @times_before[position] - @times_before[place.position]
}

// Whether any of the loops with these names repairs the limit. It doesn't search their lists, which
// may each have every limit.
internal fn Route.is_repaired_by(self, limit: Str, names: Set<Text>) -> Bool {
  claim result == any rework in @loops { names.has(rework.name) and rework.repairs.has(limit) }

  @repairers.get(limit) is some(repairers) and repairers.has_any(names)
}

// The names of the loops that repair the limit, in the route's order.
internal fn Route.loops_repairing(self, limit: Str) -> List<Str> {
  from self

  repairers = @repairers.get(limit) else return []
  repairers.map(name => name[..])
}

internal fn Route.after_beginning(self, place: Place) -> Place {
  in_step = @next_step(place)
  if place.detour.is_empty() { return Place { in_step, position: place.position + 1 } }
  Place { in_step, detour: copy place.detour[1..], position: place.position }
}

// Where the loop takes a lot, once that has finished any step that it's in. None if the loop can't
// be taken from there. What's left of an earlier loop still has to be done, or the overruns that it
// repaired would have been forgiven for nothing.
internal fn Route.after_rework(self, place: Place, rework: ReworkLoop) -> Place? {
  position = try @return_position(place.position, rework)
  Place { detour: copy place.detour + rework.steps, position }
}

// The position that one of its loops goes back to, or none if that can't be taken from this one.
internal fn Route.return_position(self, position: Size, rework: ReworkLoop) -> Size? {
  claim if @loops.has(rework) {
    result == if @is_open(position, rework) { @steps.find(rework.back_to) } else { none }
  }

  open = try @layout.loop_stretches.get(rework.name)
  if open.has(position) { open.first } else { none }
}

// A lot at this position has got as far as waiting for `back_to`, and hasn't begun `until`.
pub spec fn Route.is_open(self, position: Size, rework: ReworkLoop) -> Bool {
  @steps.find(rework.back_to) is some(first)
    and first <= position <= @steps.size
    and if rework.until is some(step) { @steps.find(step) is some(last) and position <= last }
}

// Whether a lot that rejoins the route at this position has to be timed for `limits[index]`.
internal fn Route.is_timed_at(self, position: Size, index: Size) -> Bool {
  require index < @limits.size
  claim result == @is_inside(position, @limits[index])

  @layout.limit_stretches[index] is some(timed) and timed.has(position)
}

// Among the route's own steps, the limit's first is behind this position and its second is not.
pub spec fn Route.is_inside(self, position: Size, limit: Limit) -> Bool {
  @steps.find(limit.from) is some(first)
    and @steps.find(limit.to) is some(second)
    and first < position <= second
}

// The route's own steps, from this position to the end.
spec fn Route.steps_from(self, position: Size) -> [Text] { @steps[min(position, @steps.size)..] }

// The steps that a lot has yet to begin, in order.
pub spec fn Route.steps_ahead(self, place: Place) -> [Text] {
  place.detour + @steps_from(place.position)
}

// How many microseconds those take, up to the first that has this name.
pub spec fn Route.time_before(self, place: Place, step: Str) -> Int {
  ahead = @steps_ahead(place)
  total_time(ahead[..ahead.find(step) else ahead.size], @step_times)
}

// Some series of these loops, each of them open in its turn, takes a lot from `start` to `end`.
// Each goes further back than the one before, so none is taken twice.
pub spec fn Route.leads_back(self, start: Size, end: Size, loops: [ReworkLoop]) -> Bool {
  claim if result { end <= start }
  decreases max(start - end, 0)

  end == start or any rework in loops {
    @steps.find(rework.back_to) == end and any before in end + 1..=start {
      @is_open(before, rework) and @leads_back(start, before, loops)
    }
  }
}
