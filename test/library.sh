#!/bin/sh
# Adds the library to a new project, and calls it from there as a user would.
set -eu

project=$(cd "$(dirname "$0")/.." && pwd)
caller=$(mktemp -d)
trap 'rm -rf "$caller"' EXIT
cd "$caller"

stet new . tool empty
stet add "$project" fab/wafer_lots

cat > src/main.stet <<'END'
import fab/wafer_lots { Event, Fab, Route }

fn main() {
  var fab = Fab()
  fab.add_route(Route("litho", ["coat", "expose"], [], []))
  fab.apply(Event { at: Moment.epoch(), lot: "A", action: :start("litho", Set.of(["W1"])) })
  Console.print("{fab.status("A", Moment.epoch()).moves.size}")
}
END

test "$(stet run src/main.stet)" = 1
