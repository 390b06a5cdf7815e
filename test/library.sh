#!/bin/sh
# Adds the library to a new project, and calls it from there as a user would.
set -eu

project=$(cd "$(dirname "$0")/.." && pwd)
caller=$(mktemp -d)
trap 'rm -rf "$caller"' EXIT
cd "$caller"

stet new . tool empty
stet add "$project" fab/wafer_lots

# README.md's example has to work as it's written.
sed -n '/^```stet$/,/^```$/p' "$project/README.md" | grep -v '^```' > src/example.stet

cat > src/main.stet <<'END'
import fab/wafer_lots { Event, Fab, Limit, OverrunId, Report, ReworkLoop, Route, Waiver }
import fab/wafer_lots { Forecast, Miss, ReworkForecast, Span, StartBy }
import ./example

fn at(elapsed: Duration) -> Moment { Moment.epoch() + elapsed }

fn main() {}

test "a factory can be built from values, and asked about" {
  limit = Limit { name: "resist", from: "coat", to: "expose", max_wait: 2h, max_waiver: 30m }
  recoat = ReworkLoop { name: "recoat", back_to: "coat", repairs: ["resist"], allowed: 1 }
  var fab = Fab()
  fab.add_route(Route("litho", ["coat", "expose"], [limit], [recoat]))
  fab.apply(Event { at: at(0s), lot: "A", action: :start("litho", Set.of(["W1", "W2"])) })
  fab.apply(Event { at: at(0s), lot: "A", action: :move(:begin("coat")) })
  fab.apply(Event { at: at(0s), lot: "A", action: :move(:finish("coat")) })

  now = at(130m)
  overrun = OverrunId { limit: "resist", number: 1 }
  waiver = Waiver { overrun, up_to: 30m, wafers: Set.of(["W1"]) }
  fab.apply(Event { at: now, lot: "A", action: :waive(waiver) })
  expect fab.status("A", now).moves == [:rework("recoat")]
  expect fab.lots["A"].wafers[0].total_overrun(now) == 10m
  expect wafer_lots.objections_to(fab.lots["A"], :begin("expose"), now) == [:needs_engineer(["W2"])]
  expect Report(fab, now).needs_engineer

  fab.apply(Event { at: now, lot: "A", action: :move(:begin("expose")) })
  expect fab.breaches[0].objections == [:needs_engineer(["W2"])]
  expect fab.lots["A"].wafers[0] != fab.lots["A"].wafers[1]
  expect fab.status("B", now) fails wafer_lots.FabError.unknown_lot("B")
}

test "step times can be supplied, and what they say comes back as values" {
  limit = Limit { name: "resist", from: "coat", to: "expose", max_wait: 2h, max_waiver: 30m }
  rebake = ReworkLoop { name: "rebake", back_to: "bake", steps: ["cool"], allowed: 1 }
  times = Map<Text, Span>.of_pairs([("bake", 1h), ("cool", 20m)])
  var fab = Fab()
  fab.add_route(Route("litho", ["coat", "bake", "expose"], [limit], [rebake], times))
  fab.apply(Event { at: at(0s), lot: "A", action: :start("litho", Set.of(["W1"])) })
  fab.apply(Event { at: at(0s), lot: "A", action: :move(:begin("coat")) })
  fab.apply(Event { at: at(0s), lot: "A", action: :move(:finish("coat")) })

  now = at(75m)
  if_rebaked = ReworkForecast {
    loop_name: "rebake",
    start_by: StartBy { at: at(40m), limit: "resist" },
    too_long_to_waive: ["resist"],
  }

  start_by = StartBy { at: at(1h), limit: "resist" }
  expect fab.status("A", now).forecast
    == Forecast { step_end: none, start_by, reworks: [if_rebaked] }

  fab.apply(Event { at: now, lot: "A", action: :move(:begin("bake")) })
  expect fab.status("A", now).forecast.step_end == at(135m)
  expect wafer_lots.miss_at_best(fab.lots["A"], fab.lots["A"].wafers[0].waits[0], now)
    == Miss { overrun: 15m, is_too_long_to_waive: false }
}

test "a cancel is applied like any other event" {
  limit = Limit { name: "resist", from: "coat", to: "expose", max_wait: 2h }
  var fab = Fab()
  fab.add_route(Route("litho", ["coat", "expose"], [limit], []))
  fab.apply(Event { at: at(0s), lot: "A", action: :start("litho", Set.of(["W1"])) })
  fab.apply(Event { at: at(0s), lot: "A", action: :move(:begin("coat")) })
  fab.apply(Event { at: at(0s), lot: "A", action: :move(:finish("coat")) })
  fab.apply(Event { at: at(1h), lot: "A", action: :move(:begin("expose")) })
  fab.apply(Event { at: at(90m), lot: "A", action: :cancel("expose") })
  expect fab.status("A", at(90m)).moves == [:begin("expose")]
  expect fab.status("A", at(90m)).time_left == 30m
}

test "a factory can be read from text" {
  history = "1970-01-01T00:00:00Z A start litho W1"
  status = example.status_after("route litho\nsteps coat", history, "A", at(0s))
  expect status.moves == [:begin("coat")]
}
END

stet test
