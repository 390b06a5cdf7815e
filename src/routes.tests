import ./model_fab { Plan, Progress }

fn limit(name: Str, from: Str, to: Str) -> Limit { Limit { name, from, to, max_wait: 1h } }
fn with_limits(limits: [Limit]) -> Route { Route("r", ["a", "b", "c"], limits, []) }

test "limits may overlap" {
  route = with_limits([limit("ab", "a", "b"), limit("ac", "a", "c"), limit("bc", "b", "c")])
  expect route.limits.size == 3
}

test "a route needs steps, and its names have to differ" {
  expect Route("r", [], [], []) fails :no_steps
  expect Route("r", ["a", "b", "a"], [], []) fails :repeated_name("a")
  expect with_limits([limit("x", "a", "b"), limit("x", "b", "c")]) fails :repeated_name("x")
}

test "a limit's name may have a # in it, but not at its start" {
  name = each("#", "#3", "#hot")
  expect with_limits([limit(name, "a", "b")]) fails :unwaivable_name(name)
  expect with_limits([limit("x{name}", "a", "b")]) succeeds
}

test "a limit goes forward between two of the route's steps" {
  expect with_limits([limit("x", "z", "b")]) fails :unknown_step("z")
  expect with_limits([limit("x", "a", "z")]) fails :unknown_step("z")
  expect with_limits([limit("x", "b", each("a", "b"))]) fails :endless_limit("x")
}

test "a lot takes the steps in order" {
  route = with_limits([])
  var place = Place {}
  for step in ["a", "b", "c"] {
    expect route.next_step(place) == step
    place = route.after_beginning(place)
    expect place.in_step == step
  }

  expect route.next_step(place) is none
}

fn redo_b() -> ReworkLoop {
  ReworkLoop { name: "redo", back_to: "b", until: "c", steps: ["x", "y"], allowed: 1 }
}

fn with_loop(rework: ReworkLoop, limits: [Limit] = []) -> Route {
  Route("r", ["a", "b", "c"], limits, [rework])
}

test "a loop goes back between the route's steps" {
  expect with_loop(ReworkLoop { ..redo_b(), back_to: "x" }) fails :unknown_step("x")
  expect with_loop(ReworkLoop { ..redo_b(), until: "z" }) fails :unknown_step("z")
  expect with_loop(ReworkLoop { ..redo_b(), until: "a" }) fails :forward_loop("redo")
  expect Route("r", ["b", "c"], [], [redo_b(), redo_b()]) fails :repeated_name("redo")
}

test "a limit may start at a loop's step, if every lot then reaches its second step" {
  expect with_loop(redo_b(), [limit("l", "x", each("y", "b", "c"))]) succeeds
  expect with_loop(redo_b(), [limit("l", "y", each("x", "a"))]) fails :endless_limit("l")
  expect with_loop(redo_b(), [limit("l", "a", "x")]) fails :endless_limit("l")
}

test "a loop repairs only a limit whose first step it repeats" {
  rework = ReworkLoop { ..redo_b(), repairs: ["l"] }
  expect with_loop(rework, [limit("l", each("x", "b"), "c")]) succeeds
  expect with_loop(rework, [limit("l", "a", "c")]) fails :false_repair("redo", "l")
  expect with_loop(ReworkLoop { ..rework, until: "b" }, [limit("l", "b", "c")]) fails :false_repair(
    "redo",
    "l",
  )
  expect with_loop(rework) fails :unknown_limit("l")
}

test "a loop is open from its first step until its last begins, or else to the end" {
  route = with_loop(redo_b())
  position = each(0..=3)
  expect (route.after_rework(Place { position }, redo_b()) is not none) == (position is 1 | 2)
  unbounded = ReworkLoop { ..redo_b(), until: none }
  expect (with_loop(unbounded).after_rework(Place { position }, unbounded) is not none)
    == (position >= 1)
}

test "a second loop waits for the steps of the first" {
  route = with_loop(redo_b())
  expect route.after_rework(Place { detour: ["y"], position: 1 }, redo_b())
    == Place { detour: ["y", "x", "y"], position: 1 }
}

// Follows every series of moves with up to `reworks` reworks in it.
fn can_strand_clock(plan: Plan, progress: Progress, reworks: Int) -> Bool {
  ahead = progress.rework_steps + progress.route_steps
  if plan.limits.any(limit => progress.in_step == limit.from and not ahead.has(limit.to)) {
    return true
  }

  progress.open_moves(plan).any(move => {
    left = if move is :rework(_) { reworks - 1 } else { reworks }
    var after = copy progress
    after.follow(plan, move)
    left >= 0 and can_strand_clock(plan, after, left)
  })
}

test "a route is refused just when a lot could start a clock that would never stop" {
  steps: List<Text> = ["a", "b", "c"]
  detours: List<List<Text>> = [[], ["x"], ["y"], ["c"], ["y", "x"], ["x", "a"], ["b", "x", "b"]]
  loops = [
    ReworkLoop {
      name: "one",
      back_to: each("a", "b", "c"),
      steps: detours[each(0..7)],
      allowed: 1,
    },
    ReworkLoop { name: "two", back_to: each("a", "c"), until: "c", steps: ["x", "y"], allowed: 1 },
  ]

  for from in steps + ["x", "y"] {
    for to in steps + ["x", "y"] {
      plan = Plan { name: "r", steps, limits: [limit("l", from, to)], loops: copy loops }
      if can_strand_clock(plan, Progress { route_steps: steps }, 2) {
        expect Route("r", steps, plan.limits, loops) fails :endless_limit("l")
      } else {
        expect Route("r", steps, plan.limits, loops) succeeds
      }
    }
  }
}

test "a route is refused just when a lot that never waits would miss a limit" {
  steps: List<Text> = ["a", "b", "c", "d"]
  detours: List<List<Text>> = [[], ["x"], ["a"], ["x", "x"], ["x", "c", "x"], ["b", "x", "a"]]
  loops = [
    ReworkLoop {
      name: "one",
      back_to: each("a", "b", "c"),
      steps: detours[each(0..6)],
      allowed: 1,
    },
    ReworkLoop { name: "two", back_to: "c", steps: ["x", "y"], allowed: 1 },
  ]

  times = Map<Text, Span>.of_pairs([("a", 1m), ("b", 2m), ("c", 4m), ("d", 8m), ("x", 16m)])
  for from in steps + ["x", "y"] {
    for to in steps {
      _ = Route("r", steps, [limit("l", from, to)], loops) catch :endless_limit(_) { continue }
      for minutes in 0..40 {
        limits = [Limit { name: "l", from, to, max_wait: 1m * minutes, max_waiver: 1h }]
        plan = Plan { name: "r", steps, limits: copy limits, loops: copy loops, step_times: times }
        if plan.is_too_slow_for(limits[0]) {
          expect Route("r", steps, limits, loops, times) fails :too_slow("l")
        } else {
          expect Route("r", steps, limits, loops, times) succeeds
        }
      }
    }
  }
}

test "steps that take ages don't hide the times of those after them" {
  ages = 24h * 365 * 30_000
  steps: List<Text> = ["x", "y", "a", "b", "c"]
  times = Map<Text, Span>.of_pairs([("x", ages), ("y", ages), ("b", 1h + 1us)])
  expect Route("r", steps, [limit("l", "a", "c")], [], times) fails :too_slow("l")
}
