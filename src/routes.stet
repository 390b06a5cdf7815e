// What the yield engineers supply: a route's steps, step times, waiting limits and rework loops.

part route_checks

pub type Span = Duration where it >= 0s

// Step times are added up in microseconds, since a sum of Durations stops at 36,000 years, and the
// difference between two such sums would then be wrong.
pub type Micros = i128

// A wafer that has finished the step `from` has to begin the step `to` within `max_wait`.
pub data Limit {
  name: Text,
  from: Text,
  to: Text,
  max_wait: Span,
  max_waiver: Span = 0s,  // the longest overrun that an engineer may waive
}

// Sends a lot through `steps` and then back to the route's step `back_to`. A lot can take it from
// when it's waiting for `back_to` until it begins `until`, or to the end of the route if that's
// none.
pub data ReworkLoop {
  name: Text,
  back_to: Text,
  until: Text? = none,
  steps: List<Text> = [],
  repairs: List<Text> = [],  // the limits whose clocks it stops, and whose overruns it makes good
  allowed: Size,             // how many times each wafer may take it
}

pub type Route {
  pub readonly name: Text,
  pub readonly steps: List<Text>,
  pub readonly limits: List<Limit>,
  pub readonly loops: List<ReworkLoop>,
  pub readonly step_times: Map<Text, Span>,  // the shortest time of each step that takes any
  internal readonly loops_latest_first: List<ReworkLoop>,
  repairers: Map<Text, Set<Text>>,       // the loops that repair each limit, in order
  loop_ranges: Map<Text, (Size, Size)>,  // each loop's `loop_range`, by name
  limit_steps: List<(Size?, Size?)>,     // where each limit's two steps are among the route's own
  step_positions: Map<Text, Size>,
  times_before: List<Micros>,  // for each position, how long the steps before it take
}
  // A name stands for one step, one limit or one loop.
  claim are_distinct(@steps)
  claim are_distinct(@limits.map(limit => limit.name))
  claim are_distinct(@loops.map(rework => rework.name))

  // The saved ranges are those that the loops' steps give.
  claim every rework in @loops {
    @loop_ranges.get(rework.name) is some(range) and is_range_of(rework, range, @steps)
  }

  // So are the saved positions of the limits' steps.
  claim @limit_steps.size == @limits.size and every i, limit in @limits {
    @limit_steps[i] == (@steps.find(limit.from), @steps.find(limit.to))
  }

  // And so are those of all its steps, and the times before each.
  claim are_positions(@step_positions, @steps)
  claim are_running_totals(@times_before, @steps, @step_times)

  // A loop repeats the first step of each limit that it repairs.
  claim every rework in @loops { repeats_what_it_repairs(rework, @steps, @limits) }

  // Each limit's saved repairers are the loops that list it.
  claim are_repairers(@repairers, @loops)

  // The same loops, sorted by where they go back to and then by where they close.
  claim every rework in @loops { @loops_latest_first.has(rework) }
  claim every rework in @loops_latest_first { @loops.has(rework) }
  claim every i, rework in @loops_latest_first {
    every j in 0..i {
      @loop_ranges[@loops_latest_first[j].name] >= @loop_ranges[rework.name]
    }
  }

spec fn are_distinct(names: [Text]) -> Bool {
  every i in 0..names.size {
    every j in 0..i { names[i] != names[j] }
  }
}

spec fn is_range_of(rework: ReworkLoop, range: (Size, Size), steps: [Text]) -> Bool {
  (first, last) = range
  steps.find(rework.back_to) == first
    and if rework.until is some(step) { steps.find(step) == last } else { last == steps.size }
}

spec fn repeats_what_it_repairs(rework: ReworkLoop, steps: [Text], limits: [Limit]) -> Bool {
  every limit in limits {
    if rework.repairs.has(limit.name) and not rework.steps.has(limit.from) {
      (steps.find(rework.back_to), steps.find(limit.from)) is (some(first), some(from))
        and first <= from
    }
  }
}

spec fn are_positions(positions: Map<Text, Size>, steps: [Text]) -> Bool {
  opaque
  every step: Text { positions.get(step) == steps.find(step) }
}

spec fn are_repairers(repairers: Map<Text, Set<Text>>, loops: [ReworkLoop]) -> Bool {
  opaque
  every limit: Text, name: Text {
    has_repairer(repairers, limit, name)
      == any rework in loops { rework.name == name and rework.repairs.has(limit) }
  }
}

spec fn has_repairer(repairers: Map<Text, Set<Text>>, limit: Text, name: Text) -> Bool {
  repairers.get(limit) is some(names) and names.has(name)
}

spec fn are_running_totals(totals: [Micros], steps: [Text], step_times: Map<Text, Span>) -> Bool {
  opaque
  totals.size == steps.size + 1
    and every i, total in totals { total == total_time(steps[..i], step_times) }
}

// How many microseconds the steps take, one after another.
pub spec fn total_time(steps: [Text], step_times: Map<Text, Span>) -> Int {
  steps.sum(step => if step_times.get(step) is some(time) { time.micros() } else { 0 })
}

pub fn Route.new(
  name: Str,
  steps: [Text],
  limits: [Limit],
  loops: [ReworkLoop],
  step_times: Map<Text, Span> = Map(),
) -> Route fails RouteError {
  // **As supplied.** No step, limit, loop or step time is dropped or changed.
  claim if succeeds {
    result.name == name
      and result.steps == steps
      and result.limits == limits
      and result.loops == loops
      and result.step_times == step_times
  }

  if steps.is_empty() { fail RouteError.no_steps }
  check_distinct(steps)
  check_distinct(limits.map(limit => limit.name))
  check_distinct(loops.map(rework => rework.name))

  var paths: List<List<Text>> = [copy steps], loop_ranges = Map<Text, (Size, Size)>()
  for done, rework in loops {
    invariant every earlier in loops[..done] {
      loop_ranges.get(earlier.name) is some(range) and is_range_of(earlier, range, steps)
    }

    (first, last) = loop_range(steps, rework)
    loop_ranges[rework.name] = (first, last)
    paths.push(rework.steps + steps[first..])
  }

  for limit in limits {
    check_can_be_named(limit)
    for step in [limit.from, limit.to] { check_is_known(step, paths) }
    check_clock_stops(limit, paths)
  }

  for rework in loops { check_repairs(rework, steps, limits) }
  for step, _ in step_times { check_is_known(step, paths) }
  loops_latest_first = loops.sorted_by(rework => loop_ranges[rework.name]).reversed()
  route = Route {
    name,
    steps: copy steps,
    limits: copy limits,
    loops: copy loops,
    step_times,
    loops_latest_first,
    repairers: repairers_of(loops),
    loop_ranges,
    limit_steps: limits.map(limit => (steps.find(limit.from), steps.find(limit.to))),
    step_positions: positions_of(steps),
    times_before: running_totals(steps, step_times),
  }

  for limit in limits { route.check_can_be_met(limit) }
  route
}

fn positions_of(steps: [Text]) -> Map<Text, Size> {
  proved require are_distinct(steps)
  claim are_positions(result, steps)

  var positions = Map<Text, Size>()
  for position, step in steps { positions[step] = position }
  positions
}

fn repairers_of(loops: [ReworkLoop]) -> Map<Text, Set<Text>> {
  claim are_repairers(result, loops)

  var repairers = Map<Text, Set<Text>>()
  for done, rework in loops {
    invariant are_repairers(repairers, loops[..done])

    spec before = repairers
    for added, limit in rework.repairs {
      invariant every other: Text, name: Text {
        has_repairer(repairers, other, name)
          == (has_repairer(before, other, name)
            or (name == rework.name and rework.repairs[..added].has(other)))
      }

      repairers.get_or_insert(limit, Set()).add(rework.name)
    }
  }

  repairers
}

fn running_totals(steps: [Text], step_times: Map<Text, Span>) -> List<Micros> {
  claim are_running_totals(result, steps, step_times)

  var totals: List<Micros> = [0]
  for position, step in steps { totals.push(totals[position] + micros_for(step, step_times)) }
  totals
}

// A step without a time takes none.
pub fn micros_for(step: Str, step_times: Map<Text, Span>) -> Int {
  (step_times.get(step) else 0s).micros()
}

// The first and last positions from which a lot can take the loop.
fn loop_range(steps: [Text], rework: ReworkLoop) -> (Size, Size) {
  first = position_of(steps, rework.back_to)
  last = if rework.until is some(step) { position_of(steps, step) } else { steps.size }
  if last < first { fail RouteError.forward_loop(rework.name) }
  (first, last)
}

fn position_of(steps: [Text], step: Str) -> Size {
  steps.find_where(other => other == step) else fail RouteError.unknown_step(step)
}

// Where a lot is on its route.
pub data Place {
  in_step: Text? = none,    // the step that it has begun and not finished
  detour: List<Text> = [],  // the steps of rework loops that it has yet to begin, which come first
  position: Size = 0,       // the position of the next of the route's own steps
}

// The next step to begin, or none at the end of the route.
pub fn Route.next_step(self, place: Place) -> Text? {
  place.detour.first() else @steps.get(place.position)
}

// How long the steps take that a lot has yet to begin before it next begins this one. None if it
// isn't ahead. It's asked for every limit and loop of every lot, so it doesn't walk the route.
internal fn Route.time_until(self, place: Place, step: Str) -> Micros? {
  claim (result is not none) == @steps_ahead(place).has(step)
  claim if result is some(time) { time == @time_before(place, step) }

  var detour_time: Micros = 0
  for done, other in place.detour {
    invariant detour_time == total_time(place.detour[..done], @step_times)
    invariant not place.detour[..done].has(step)

    if other == step { return detour_time }
    detour_time += micros_for(other, @step_times)
  }

  position = try @step_positions.get(step)
  if position < place.position { return none }
  detour_time + @times_before[position] - @times_before[place.position]
}

// Whether any of the loops with these names repairs the limit. It doesn't search their lists, which
// may each have every limit.
internal fn Route.is_repaired_by(self, limit: Str, names: Set<Text>) -> Bool {
  claim result == any rework in @loops { names.has(rework.name) and rework.repairs.has(limit) }

  @repairers.get(limit) is some(repairers) and repairers.has_any(names)
}

// The names of the loops that repair the limit, in the route's order.
internal fn Route.loops_repairing(self, limit: Str) -> List<Str> {
  from self

  repairers = @repairers.get(limit) else return []
  repairers.map(name => name[..])
}

internal fn Route.after_beginning(self, place: Place) -> Place {
  in_step = @next_step(place)
  if place.detour.is_empty() { return Place { in_step, position: place.position + 1 } }
  Place { in_step, detour: copy place.detour[1..], position: place.position }
}

// Where the loop takes a lot, once that has finished any step that it's in. None if the loop can't
// be taken from there. What's left of an earlier loop still has to be done, or the overruns that it
// repaired would have been forgiven for nothing.
internal fn Route.after_rework(self, place: Place, rework: ReworkLoop) -> Place? {
  position = try @return_position(place.position, rework)
  Place { detour: copy place.detour + rework.steps, position }
}

// The position that one of its loops goes back to, or none if that can't be taken from this one.
internal fn Route.return_position(self, position: Size, rework: ReworkLoop) -> Size? {
  claim if @loops.has(rework) {
    result == if @is_open(position, rework) { @steps.find(rework.back_to) } else { none }
  }

  (first, last) = try @loop_ranges.get(rework.name)
  if first <= position <= last { first } else { none }
}

// A lot at this position has got as far as waiting for `back_to`, and hasn't begun `until`.
pub spec fn Route.is_open(self, position: Size, rework: ReworkLoop) -> Bool {
  @steps.find(rework.back_to) is some(first)
    and first <= position <= @steps.size
    and if rework.until is some(step) { @steps.find(step) is some(last) and position <= last }
}

// Whether a lot that rejoins the route at this position has to be timed for `limits[index]`.
internal fn Route.is_timed_at(self, position: Size, index: Size) -> Bool {
  require index < @limits.size
  claim result == @is_inside(position, @limits[index])

  @limit_steps[index] is (some(first), some(second)) and first < position <= second
}

// Among the route's own steps, the limit's first is behind this position and its second is not.
pub spec fn Route.is_inside(self, position: Size, limit: Limit) -> Bool {
  @steps.find(limit.from) is some(first)
    and @steps.find(limit.to) is some(second)
    and first < position <= second
}

// The route's own steps, from this position to the end.
spec fn Route.steps_from(self, position: Size) -> [Text] { @steps[min(position, @steps.size)..] }

// The steps that a lot has yet to begin, in order.
pub spec fn Route.steps_ahead(self, place: Place) -> [Text] {
  place.detour + @steps_from(place.position)
}

// How many microseconds those take, up to the first that has this name.
pub spec fn Route.time_before(self, place: Place, step: Str) -> Int {
  ahead = @steps_ahead(place)
  total_time(ahead[..ahead.find(step) else ahead.size], @step_times)
}

// Some series of these loops, each of them open in its turn, takes a lot from `start` to `end`.
// Each goes further back than the one before, so none is taken twice.
pub spec fn Route.leads_back(self, start: Size, end: Size, loops: [ReworkLoop]) -> Bool {
  claim if result { end <= start }
  decreases max(start - end, 0)

  end == start or any rework in loops {
    @steps.find(rework.back_to) == end and any before in end + 1..=start {
      @is_open(before, rework) and @leads_back(start, before, loops)
    }
  }
}
