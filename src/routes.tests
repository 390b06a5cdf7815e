fn limit(name: Str, from: Str, to: Str) -> Limit { Limit { name, from, to, max_wait: 1h } }
fn with_limits(limits: [Limit]) -> Route { Route("r", ["a", "b", "c"], limits) }

test "limits may overlap" {
  route = with_limits([limit("ab", "a", "b"), limit("ac", "a", "c"), limit("bc", "b", "c")])
  expect route.limits.size == 3
}

test "a route needs steps, and its names have to differ" {
  expect Route("r", [], []) fails :no_steps
  expect Route("r", ["a", "b", "a"], []) fails :repeated_name("a")
  expect with_limits([limit("x", "a", "b"), limit("x", "b", "c")]) fails :repeated_name("x")
}

test "a limit goes forward between two of the route's steps" {
  expect with_limits([limit("x", "z", "b")]) fails :unknown_step("z")
  expect with_limits([limit("x", "a", "z")]) fails :unknown_step("z")
  expect with_limits([limit("x", "b", each("a", "b"))]) fails :endless_limit("x")
}

test "a lot takes the steps in order" {
  route = with_limits([])
  var place = Place {}
  for step in ["a", "b", "c"] {
    expect route.next_step(place) == step
    place = route.after_beginning(place)
    expect place.in_step == step
  }

  expect route.next_step(place) is none
}
