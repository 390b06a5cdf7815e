// Where things are along a route. A position is the index of one of the route's own steps, or their
// number at the end. The code looks up every position in the layout. Claims use `steps.find`, so
// that they don't depend on it.
part of routes

// The positions from `first` to `last`, with both ends.
data Stretch { first: Size, last: Size }

Stretch is Ordered

fn Stretch.has(self, position: Size) -> Bool { @first <= position <= @last }

// The stretches are worked out from the positions just once, since every limit is asked about when
// a lot rejoins its route, and every loop for each of a lot's verdicts.
data Layout {
  positions: Map<Text, Size>,
  limit_stretches: List<Stretch?>,     // in the route's order of limits
  loop_stretches: Map<Text, Stretch>,  // by the loop's name
}

// This comes before most of the checks, so it leaves out any loop that names an unknown step.
fn Layout.new(steps: [Text], limits: [Limit], loops: [ReworkLoop]) -> Layout {
  proved require are_distinct(steps) and are_distinct(loops.map(rework => rework.name))
  claim result.is_of(steps, limits, loops)

  positions = positions_of(steps)
  var loop_stretches = Map<Text, Stretch>()
  for done, rework in loops {
    invariant every earlier in loops[..done] {
      if loop_stretches.get(earlier.name) is some(open) { is_open_over(earlier, open, steps) }
    }

    invariant every later in loops[done..] { not loop_stretches.has(later.name) }

    if loop_stretch(rework, positions, steps.size) is some(open) {
      loop_stretches[rework.name] = open
    }
  }

  limit_stretches = limits.map(limit => limit_stretch(limit, positions))
  Layout { positions, limit_stretches, loop_stretches }
}

fn positions_of(steps: [Text]) -> Map<Text, Size> {
  proved require are_distinct(steps)
  claim are_positions(result, steps)

  var positions = Map<Text, Size>()
  for position, step in steps { positions[step] = position }
  positions
}

// Where a lot is past the limit's first step, and has yet to begin its second. None if either is
// only a rework step.
fn limit_stretch(limit: Limit, positions: Map<Text, Size>) -> Stretch? {
  Stretch { first: (try positions.get(limit.from)) + 1, last: try positions.get(limit.to) }
}

// Where a lot can take the loop, which sends it back to the first of those positions.
fn loop_stretch(rework: ReworkLoop, positions: Map<Text, Size>, end: Size) -> Stretch? {
  last = if rework.until is some(step) { try positions.get(step) } else { end }
  Stretch { first: try positions.get(rework.back_to), last }
}

spec fn Layout.is_of(self, steps: [Text], limits: [Limit], loops: [ReworkLoop]) -> Bool {
  are_positions(@positions, steps)
    and @limit_stretches.size == limits.size
    and (every i, limit in limits { is_timed_over(limit, @limit_stretches[i], steps) })
    and every rework in loops {
      if @loop_stretches.get(rework.name) is some(open) { is_open_over(rework, open, steps) }
    }
}

spec fn are_positions(positions: Map<Text, Size>, steps: [Text]) -> Bool {
  opaque
  every step: Text { positions.get(step) == steps.find(step) }
}

spec fn is_timed_over(limit: Limit, stretch: Stretch?, steps: [Text]) -> Bool {
  (some(from), some(to)) =
    (steps.find(limit.from), steps.find(limit.to)) else return stretch is none
  stretch is some(timed) and timed.first == from + 1 and timed.last == to
}

spec fn is_open_over(rework: ReworkLoop, open: Stretch, steps: [Text]) -> Bool {
  steps.find(rework.back_to) == open.first
    and if rework.until is some(step) {
      steps.find(step) == open.last
    } else {
      open.last == steps.size
    }
}
